import file_details
import system { FakeDisk }
import unix { FakeProcess }
import ./helpers {
  Access, delta_for, expect_finished, forbid_starting_over, new_data, old_data, run,
  runs_out_of_room, set_up, stop_partway,
}

with Fs, Disk, FileInfo, FileControl = FakeDisk.new(), Process = FakeProcess {}

test "a rebuild leaves the target, with the permissions that it had, and no working files" {
  set_up()
  io.save_private("new", "an earlier version")
  run()
  expect_finished()
  expect file_details.metadata("new", follow: false)?.mode == 0o600
}

test "a second run carries on from the last checkpoint" {
  set_up()
  stop_partway()
  forbid_starting_over()
  run()
  expect_finished()
}

test "it starts over if its progress is refused" {
  set_up()
  stop_partway()
  file: Path = each("new.rolldelta-work/result", "new.rolldelta-work/checkpoint")
  match each(0..4) {
    0 => io.open_to_write(file).write_at(0, [~io.read(file)[0]])
    1 => io.open_to_write(file).resize(50)
    2 => io.save(file, [0; 5000])
    else => io.remove(file)
  }

  run()
  expect_finished()
}

test "it starts over if its progress is from another delta" {
  set_up()
  io.save("delta", delta_for(each(old_data(), List.filled(1500, u8(9)))))
  stop_partway()
  set_up()
  run()
  expect_finished()
}

test "a refused delta leaves the target as it was, and no working files" {
  set_up()
  if each(false, true) { stop_partway() }
  io.save("new", "an earlier version")
  delta = io.read("delta")
  (given, max_size, error) = each(
    (delta[..delta.size - 1].list(), 10_000, PatchError.truncated),
    (concat([delta[..delta.size - 32], [0; 32]]), 10_000, PatchError.digest_mismatch),
    (delta, 900, PatchError.too_large),
  )

  io.save("delta", given)
  expect run(max_size: max_size) fails PatchError(e) and e == error
  expect io.read("new") == "an earlier version".bytes
  expect io.list_names(".") == ["delta", "new", "old"]
}

test "after a power cut at any moment, the progress is sound and a second run finishes" {
  set_time_limit(120s)
  set_up()
  target: Path = each("new", "old")
  changes = each(0..=60)
  Disk.power_loss_after = changes
  was_cut = {
    run(target)
    false
  } catch io.Error(_) {
    true
  }

  if changes == 60 { expect not was_cut }
  Disk.restart(each(0..6))

  folder: Path = "{target}.rolldelta-work"
  if io.exists("{folder}/checkpoint") and io.exists("{folder}/result") {
    kept_size = Checkpoint.read(io.read("{folder}/checkpoint")).kept_size
    expect io.read("{folder}/result").starts_with(new_data()[..kept_size])
  }

  if io.exists("new") { expect io.read("new") == new_data() }
  expect io.read("old") == old_data() or io.read(target) == new_data()

  // Once the working files are gone too, there's nothing left to do.
  if io.exists(folder) or not io.exists(target) or io.read(target) != new_data() {
    expect was_cut
    run(target)
  }

  expect io.read(target) == new_data()
  expect io.list_names(".").all(name => name is "delta" | "new" | "old")
}

type Damage = cut(size: Size) | lengthen(size: Size) | flip(at: Size) | remove | replace

fn damage_partial_result(damage: Damage) {
  folder = io.Folder.open_to_edit("old.rolldelta-work")
  file = folder.open_to_write("result", create: false)
  match damage {
    :cut(size) => file.resize(size)
    :lengthen(size) => file.add(List.filled(size, u8(0)))
    :flip(at) => file.write_at(at, [~(file.read_exact(at, 1) else panic("it's too short"))[0]])
    :remove => folder.remove_tree("result")
    :replace => {
      folder.remove_tree("result")
      folder.create_new("result", replacing: none).add("another file")
    }
  }
}

// Another program, which damages the partial result once, as soon as that has `size` bytes.
type Meddler { size: Size, damage: Damage? }

Meddler is Disk {
  fn write_at(edit self, f: system.OpenFile, at: Int, data: [u8]) -> Disk.write_at {
    answer = Disk.write_at(f, at, data)
    if at + data.size >= @size and @damage.take() is some(damage) {
      damage_partial_result(damage) catch error { panic("{error}") }
    }

    answer
  }

  forward open, open_like, open_to_change, open_above, save_target, draft, draft_in_turn, draft_like
  forward create_to_replace, publish, copy_range, read_at, read_at_yielding, sync, sync_yielding
  forward resize, reserve, truncate_and_reopen, size, stat_file, lock, is_locked, sync_parent
  forward unlink, keep_open, free_space, close, real_path
}

test "an update in place fails and keeps the old data if its partial result is damaged" {
  set_up()
  with Disk = Meddler { size: 1000, damage: each(Damage.cut(0), :flip(0)) } {
    expect run("old") fails io.Error { path: "old.rolldelta-work/result", reason: :changed, .. }
  }

  expect io.read("old") == old_data()
  run("old")
  expect io.read("old") == new_data()
  expect io.list_names(".") == ["delta", "old"]
}

type Place = Int where 0 <= it < 1000

// The zeros are there because a hole in the file would read back as those.
test "no damage to the partial result during a run reaches the target" (at: Place) {
  new = each(new_data(), concat([old_data()[..100], [0; 1700]]))
  set_up()
  io.save("delta", delta_for(new))
  if each(false, true) { expect runs_out_of_room("old", room: 700) }
  with Disk = Meddler {
    size: each(1000, 1500, new.size),
    damage: each(Damage.cut(at), :lengthen(at + 1), :flip(at), :remove, :replace),
  } {
    expect run("old") fails io.Error(error) and error.path.starts_with("old.rolldelta-work/result")
  }

  expect io.read("old") == old_data()
  run("old")
  expect io.read("old") == new
  expect io.list_names(".") == ["delta", "old"]
}

test "a partial result that has another name isn't written to" {
  set_up()
  stop_partway()
  file_details.make_hard_link("new.rolldelta-work/result", "snapshot")
  before = io.read("snapshot")
  run()
  expect io.read("snapshot") == before
  io.remove("snapshot")
  expect_finished()
}

type Trick =
  | moved_behind_link
  | second_name
  | link_to_target
  | link_to_nothing
  | given_away
  | pipe
  | nested_folder

// Changes what `name` is. Whatever isn't the rebuild's own any more is in the folder "elsewhere".
fn play(trick: Trick, name: Path) {
  match trick {
    :moved_behind_link => {
      io.rename(name, "elsewhere/moved")
      file_details.make_symlink("/here/elsewhere/moved", name)
    }
    :second_name => if not Fs.is_folder(name.display()) {
      file_details.make_hard_link(name, "elsewhere/linked")
    }
    :link_to_target | :link_to_nothing => {
      io.remove_tree(name)
      leads_to: Path = if trick == :link_to_target { "/here/new" } else { "/here/elsewhere/none" }
      file_details.make_symlink(leads_to, name)
    }
    :given_away => file_details.chown(name, 4321, 4321)
    :pipe => {
      io.remove_tree(name)
      file_details.make_pipe(name, 0o600)
    }
    :nested_folder => {
      io.remove_tree(name)
      io.make_folders("{name}/result")
    }
  }
}

fn access_at(path: Path) -> Access {
  Access.of(file_details.metadata(path, follow: false) else panic("there's no {path.display()}"))
}

fn state_of(file: io.File) -> (List<u8>, Access) {
  (file.read_all(), Access.of(file_details.metadata_of(file)))
}

fn files_elsewhere() -> List<(Text, List<u8>, Access)> {
  io.walk("elsewhere", enter: _ => true).map(entry => {
    file = io.open(entry.path)
    (
      entry.name,
      if entry.stat.kind == :file { file.read_all() } else { [] },
      Access.of(file_details.metadata_of(file)),
    )
  })
}

test "whatever is in its working folder, a rebuild finishes and changes no other file" {
  set_up()
  stop_partway()
  io.save_private("new", "an earlier version")
  io.make_folders("elsewhere")
  folder: Path = "new.rolldelta-work"
  left = io.open("{folder}/result")
  name: Path = each(folder, "{folder}/result", "{folder}/checkpoint", "{folder}/sample")
  if not io.exists(name) { io.save(name, "left by an earlier run") }
  trick = each(Trick.all)
  play(trick, name)
  target = io.open("new")
  before = (files_elsewhere(), state_of(target))
  left_before = state_of(left)

  run()
  expect (files_elsewhere(), state_of(target)) == before
  if trick == :given_away and name.display() is "new.rolldelta-work" | "new.rolldelta-work/result" {
    expect state_of(left) == left_before
  }

  expect io.stat_no_follow("new")?.kind == :file
  io.remove_tree("elsewhere")
  expect_finished()
}

test "a working folder that can't be cleared away leaves the target as it was" {
  set_up()
  stop_partway()
  io.save("new", "an earlier version")
  file_details.chown("new.rolldelta-work", 4321, 4321)
  Fs.denied = ["new.rolldelta-work/result"]
  expect run() fails io.Error { reason: :denied, .. }
  expect io.read("new") == "an earlier version".bytes
}

// Starting over would fail, since the old data is gone.
test "a run that was stopped after it put its result in place only cleans up" {
  set_up()
  io.save("old", new_data())
  io.make_folders("old.rolldelta-work")
  file_details.chmod("/here", each(0o755, 0o1777))
  if each(false, true) {
    file_details.make_hard_link("old", "old.rolldelta-work/result")
  }

  if each(false, true) { file_details.chown("old.rolldelta-work", 4321, 4321) }
  run("old")
  expect io.read("old") == new_data()
  expect io.list_names(".") == ["delta", "old"]
}

test "a link to the new data isn't taken for a result that's in place" {
  set_up()
  io.make_folders("new.rolldelta-work")
  io.save("new.rolldelta-work/result", new_data())
  file_details.make_symlink("new.rolldelta-work/result", "new")
  run()
  expect_finished()
}

test "a target that's made private while its rebuild is stopped stays private" {
  set_up()
  stop_partway()
  io.save_private("new", "an earlier version")
  owner = each(0, 4321)
  file_details.chown("new", owner, owner)
  run()
  expect_finished()
  expect access_at("new") == Access { mode: 0o600, user: owner, group: owner }
}

type Mode = Int where 0 <= it <= 0o7777
type Id = Int where 0 <= it <= 2
type Changes = Int where 0 <= it < 50

type Event =
  | create_target(is_up_to_date: Bool)
  | link_target
  | remove_target
  | chmod(Mode)
  | chown(user: Id, group: Id)
  | run_until_disk_is_full
  | run_until_power_cut(Changes)

type History = List<Event> where it.size <= 8

// What a run that began now, and wasn't stopped, would give the target.
fn uninterrupted_access() -> Access {
  if io.exists("new") { file_details.make_hard_link("new", "twin") }
  run("twin")
  access = access_at("twin")
  io.remove("twin")
  access
}

fn play_event(event: Event) {
  is_plain = io.stat_no_follow("new")?.kind == :file
  match event {
    :create_target(is_up_to_date) => {
      io.remove("new")
      io.save("new", if is_up_to_date { new_data() } else { old_data() })
    }
    :link_target => {
      io.remove("new")
      file_details.make_symlink("delta", "new")
    }
    :remove_target => io.remove("new")
    :chmod(mode) => if is_plain { file_details.chmod("new", mode) }
    :chown(user, group) => if is_plain {
      runner = Fs.user
      run_as(0)
      file_details.chown("new", user, group)
      run_as(runner)
    }
    :run_until_disk_is_full => {
      allowed = uninterrupted_access()
      if runs_out_of_room() { expect access_at("new.rolldelta-work/result") == allowed }
    }
    :run_until_power_cut(changes) => {
      Disk.power_loss_after = changes
      run() catch io.Error(_) {}
      Disk.restart(changes)
      Disk.power_loss_after = -1
    }
  }
}

fn expect_uninterrupted_outcome(history: [Event]) {
  for event in history { play_event(event) }
  expected = uninterrupted_access()
  run()
  expect_finished_with(expected)
}

fn expect_finished_with(access: Access) {
  expect io.stat_no_follow("new")?.kind == :file and access_at("new") == access
  Fs.ignores_modes = true
  expect_finished()
}

test "whatever happens to the target between runs, it ends as an uninterrupted run leaves it" (
  history: History,
) {
  run_as(each(0, 1))
  set_up()
  expect_uninterrupted_outcome(history)
}

// With no partial result yet, it looks like a run that has put its result in place.
test "a target that's already up to date also ends as an uninterrupted run leaves it" {
  run_as(each(0, 1))
  set_up()
  expect_uninterrupted_outcome([
    :create_target(true),
    each(Event.chmod(0o4755), :chown(1, 2)),
    :run_until_power_cut(each(0..12)),
  ])
}

test "it carries on after the target's permissions change, in a folder that nobody else can enter" {
  set_up()
  stop_partway()
  expect access_at("new.rolldelta-work").mode == 0o700

  // An earlier version left the folder open.
  file_details.chmod("new.rolldelta-work", 0o2775)
  forbid_starting_over()
  io.save_private("new", "an earlier version")
  expect runs_out_of_room()
  expect access_at("new.rolldelta-work").mode == 0o2700
  run()
  expect_finished_with(Access { mode: 0o600, user: 0, group: 0 })
}

fn run_as(user: Int) {
  Fs.user = user
  Fs.group = user
  Process.own_user = user
}

test "an ordinary user's stopped rebuild of a read-only target carries on" {
  run_as(1)
  set_up()
  io.save("new", "an earlier version")
  file_details.chmod("new", 0o444)
  for _ in 0..each(1, 2) { expect runs_out_of_room() }
  expect access_at("new.rolldelta-work/result").mode == 0o444

  forbid_starting_over()
  run()
  expect_finished_with(Access { mode: 0o444, user: 1, group: 1 })
}

test "no mode of the target keeps a stopped rebuild from finishing" {
  run_as(1)
  set_up()
  expect_uninterrupted_outcome([
    :create_target(false),
    :chmod(each(0o000, 0o200, 0o400, 0o555)),
    :run_until_power_cut(each(0..50)),
  ])
}

test "no mode of a working file keeps a stopped rebuild from finishing" {
  run_as(1)
  set_up()
  stop_partway()
  name: Path = each("new.rolldelta-work/result", "new.rolldelta-work/checkpoint")
  file_details.chmod(name, each(0..8) << 6)
  run()
  expect_finished_with(Access { mode: 0o644, user: 1, group: 1 })
}
