// Rebuilds that are stopped and run again, or whose partial result is damaged.
import file_details
import system { FakeDisk }
import unix { FakeProcess }
import ./helpers {
  delta_for, expect_finished, forbid_starting_over, new_data, old_data, run, runs_out_of_room,
  set_up, stop_partway,
}

with Fs, Disk, FileInfo, FileControl = FakeDisk.new(), Process = FakeProcess {}

type Damage = cut(size: Size) | lengthen(size: Size) | flip(at: Size) | remove | replace

fn damage_partial_result(damage: Damage) {
  folder = io.Folder.open_to_edit("old.rolldelta-work")
  file = folder.open_to_write("result", create: false)
  match damage {
    :cut(size) => file.resize(size)
    :lengthen(size) => file.add(List.filled(size, u8(0)))
    :flip(at) => file.write_at(at, [~(file.read_exact(at, 1) else panic("it's too short"))[0]])
    :remove => folder.remove_tree("result")
    :replace => {
      folder.remove_tree("result")
      folder.create_new("result", replacing: none).add("another file")
    }
  }
}

// Another program, which damages the partial result once, as soon as that has `size` bytes.
type Meddler { size: Size, damage: Damage? }

Meddler is Disk {
  fn write_at(edit self, f: system.OpenFile, at: Int, data: [u8]) -> Disk.write_at {
    answer = Disk.write_at(f, at, data)
    if at + data.size >= @size and @damage.take() is some(damage) {
      damage_partial_result(damage) catch error { panic("{error}") }
    }

    answer
  }

  forward open, open_like, open_to_change, open_above, save_target, draft, draft_in_turn, draft_like
  forward create_to_replace, publish, copy_range, read_at, read_at_yielding, sync, sync_yielding
  forward resize, reserve, truncate_and_reopen, size, stat_file, lock, is_locked, sync_parent
  forward unlink, keep_open, free_space, close, real_path
}

type Place = Int where 0 <= it < 1000

test "a rebuild leaves the target, with the permissions that it had, and no working files" {
  set_up()
  io.save_private("new", "an earlier version")
  run()
  expect_finished()
  expect file_details.metadata("new", follow: false)?.mode == 0o600
}

test "a second run carries on from the last checkpoint" {
  set_up()
  stop_partway()
  forbid_starting_over()
  run()
  expect_finished()
}

test "it starts over if its progress is refused" {
  set_up()
  stop_partway()
  file: Path = each("new.rolldelta-work/result", "new.rolldelta-work/checkpoint")
  match each(0..4) {
    0 => io.open_to_write(file).write_at(0, [~io.read(file)[0]])
    1 => io.open_to_write(file).resize(50)
    2 => io.save(file, [0; 5000])
    else => io.remove(file)
  }

  run()
  expect_finished()
}

test "it starts over if its progress is from another delta" {
  set_up()
  io.save("delta", delta_for(each(old_data(), List.filled(1500, u8(9)))))
  stop_partway()
  set_up()
  run()
  expect_finished()
}

test "a refused delta leaves the target as it was, and no working files" {
  set_up()
  if each(false, true) { stop_partway() }
  io.save("new", "an earlier version")
  delta = io.read("delta")
  (given, max_size, error) = each(
    (delta[..delta.size - 1].list(), 10_000, PatchError.truncated),
    (concat([delta[..delta.size - 32], [0; 32]]), 10_000, PatchError.digest_mismatch),
    (delta, 900, PatchError.too_large),
  )

  io.save("delta", given)
  expect run(max_size: max_size) fails PatchError(e) and e == error
  expect io.read("new") == "an earlier version".bytes
  expect io.list_names(".") == ["delta", "new", "old"]
}

test "after a power cut at any moment, the progress is sound and a second run finishes" {
  set_time_limit(120s)
  set_up()
  target: Path = each("new", "old")
  changes = each(0..=60)
  Disk.power_loss_after = changes
  was_cut = {
    run(target)
    false
  } catch io.Error(_) {
    true
  }

  if changes == 60 { expect not was_cut }
  Disk.restart(each(0..6))

  folder: Path = "{target}.rolldelta-work"
  if io.exists("{folder}/checkpoint") and io.exists("{folder}/result") {
    kept_size = Checkpoint.read(io.read("{folder}/checkpoint")).kept_size
    expect io.read("{folder}/result").starts_with(new_data()[..kept_size])
  }

  if io.exists("new") { expect io.read("new") == new_data() }
  expect io.read("old") == old_data() or io.read(target) == new_data()

  // Once the working files are gone too, there's nothing left to do.
  if io.exists(folder) or not io.exists(target) or io.read(target) != new_data() {
    expect was_cut
    run(target)
  }

  expect io.read(target) == new_data()
  expect io.list_names(".").all(name => name is "delta" | "new" | "old")
}

test "an update in place fails and keeps the old data if its partial result is damaged" {
  set_up()
  with Disk = Meddler { size: 1000, damage: each(Damage.cut(0), :flip(0)) } {
    expect run("old") fails io.Error { path: "old.rolldelta-work/result", reason: :changed, .. }
  }

  expect io.read("old") == old_data()
  run("old")
  expect io.read("old") == new_data()
  expect io.list_names(".") == ["delta", "old"]
}

// The zeros are there because a hole in the file would read back as those.
test "no damage to the partial result during a run reaches the target" (at: Place) {
  new = each(new_data(), concat([old_data()[..100], [0; 1700]]))
  set_up()
  io.save("delta", delta_for(new))
  if each(false, true) { expect runs_out_of_room("old", room: 700) }
  with Disk = Meddler {
    size: each(1000, 1500, new.size),
    damage: each(Damage.cut(at), :lengthen(at + 1), :flip(at), :remove, :replace),
  } {
    expect run("old") fails io.Error(error) and error.path.starts_with("old.rolldelta-work/result")
  }

  expect io.read("old") == old_data()
  run("old")
  expect io.read("old") == new
  expect io.list_names(".") == ["delta", "old"]
}

// Starting over would fail, since the old data is gone.
test "a run that was stopped after it put its result in place only cleans up" {
  set_up()
  io.save("old", new_data())
  io.make_folders("old.rolldelta-work")
  file_details.chmod("/here", each(0o755, 0o1777))
  if each(false, true) {
    file_details.make_hard_link("old", "old.rolldelta-work/result")
  }

  if each(false, true) { file_details.chown("old.rolldelta-work", 4321, 4321) }
  run("old")
  expect io.read("old") == new_data()
  expect io.list_names(".") == ["delta", "old"]
}
