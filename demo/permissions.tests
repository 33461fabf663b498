// The permissions and the owner that a rebuild gives its target, however it's stopped.
import file_details
import io
import system { FakeDisk }
import unix { FakeProcess }
import ./helpers {
  Access, expect_finished, forbid_starting_over, new_data, old_data, run, runs_out_of_room, set_up,
  stop_partway,
}

with Fs, Disk, FileInfo, FileControl = FakeDisk.new(), Process = FakeProcess {}

fn run_as(user: Int) {
  Fs.user = user
  Fs.group = user
  Process.own_user = user
}

fn access_at(path: Path) -> Access {
  Access.of(file_details.metadata(path, follow: false) else panic("there's no {path.display()}"))
}

fn expect_finished_with(access: Access) {
  expect io.stat_no_follow("new")?.kind == :file and access_at("new") == access
  Fs.ignores_modes = true
  expect_finished()
}

type Mode = Int where 0 <= it <= 0o7777
type Id = Int where 0 <= it <= 2
type Changes = Int where 0 <= it < 50

type Event =
  | create_target(is_up_to_date: Bool)
  | link_target
  | remove_target
  | chmod(Mode)
  | chown(user: Id, group: Id)
  | run_until_disk_is_full
  | run_until_power_cut(Changes)

type History = List<Event> where it.size <= 8

// What a run that began now, and wasn't stopped, would give the target.
fn uninterrupted_access() -> Access {
  if io.exists("new") { file_details.make_hard_link("new", "twin") }
  run("twin")
  access = access_at("twin")
  io.remove("twin")
  access
}

fn play_event(event: Event) {
  is_plain = io.stat_no_follow("new")?.kind == :file
  match event {
    :create_target(is_up_to_date) => {
      io.remove("new")
      io.save("new", if is_up_to_date { new_data() } else { old_data() })
    }
    :link_target => {
      io.remove("new")
      file_details.make_symlink("delta", "new")
    }
    :remove_target => io.remove("new")
    :chmod(mode) => if is_plain { file_details.chmod("new", mode) }
    :chown(user, group) => if is_plain {
      runner = Fs.user
      run_as(0)
      file_details.chown("new", user, group)
      run_as(runner)
    }
    :run_until_disk_is_full => {
      allowed = uninterrupted_access()
      if runs_out_of_room() { expect access_at("new.rolldelta-work/result") == allowed }
    }
    :run_until_power_cut(changes) => {
      Disk.power_loss_after = changes
      run() catch io.Error(_) {}
      Disk.restart(changes)
      Disk.power_loss_after = -1
    }
  }
}

fn expect_uninterrupted_outcome(history: [Event]) {
  for event in history { play_event(event) }
  expected = uninterrupted_access()
  run()
  expect_finished_with(expected)
}

test "a target that's made private while its rebuild is stopped stays private" {
  set_up()
  stop_partway()
  io.save_private("new", "an earlier version")
  owner = each(0, 4321)
  file_details.chown("new", owner, owner)
  run()
  expect_finished()
  expect access_at("new") == Access { mode: 0o600, user: owner, group: owner }
}

test "a target that's removed while its rebuild is stopped gets a new file's permissions" {
  set_up()
  io.save_private("new", "an earlier version")
  expect runs_out_of_room()
  io.remove("new")
  run()
  expect_finished_with(Access { mode: 0o644, user: 0, group: 0 })
}

test "whatever happens to the target between runs, it ends as an uninterrupted run leaves it" (
  history: History,
) {
  run_as(each(0, 1))
  set_up()
  expect_uninterrupted_outcome(history)
}

// With no partial result yet, it looks like a run that has put its result in place.
test "a target that's already up to date also ends as an uninterrupted run leaves it" {
  run_as(each(0, 1))
  set_up()
  expect_uninterrupted_outcome([
    :create_target(true),
    each(Event.chmod(0o4755), :chown(1, 2)),
    :run_until_power_cut(each(0..12)),
  ])
}

test "it carries on after the target's permissions change, in a folder that nobody else can enter" {
  set_up()
  stop_partway()
  expect access_at("new.rolldelta-work").mode == 0o700

  // An earlier version left the folder open.
  file_details.chmod("new.rolldelta-work", 0o2775)
  forbid_starting_over()
  io.save_private("new", "an earlier version")
  expect runs_out_of_room()
  expect access_at("new.rolldelta-work").mode == 0o2700
  run()
  expect_finished_with(Access { mode: 0o600, user: 0, group: 0 })
}

test "an ordinary user's stopped rebuild of a read-only target carries on" {
  run_as(1)
  set_up()
  io.save("new", "an earlier version")
  file_details.chmod("new", 0o444)
  for _ in 0..each(1, 2) { expect runs_out_of_room() }
  expect access_at("new.rolldelta-work/result").mode == 0o444

  forbid_starting_over()
  run()
  expect_finished_with(Access { mode: 0o444, user: 1, group: 1 })
}

test "no mode of the target keeps a stopped rebuild from finishing" {
  run_as(1)
  set_up()
  expect_uninterrupted_outcome([
    :create_target(false),
    :chmod(each(0o000, 0o200, 0o400, 0o555)),
    :run_until_power_cut(each(0..50)),
  ])
}

test "no mode of a working file keeps a stopped rebuild from finishing" {
  run_as(1)
  set_up()
  stop_partway()
  name: Path = each("new.rolldelta-work/result", "new.rolldelta-work/checkpoint")
  file_details.chmod(name, each(0..8) << 6)
  run()
  expect_finished_with(Access { mode: 0o644, user: 1, group: 1 })
}
