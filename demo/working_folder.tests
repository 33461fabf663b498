// Rebuilds that find links, or files that aren't their own, in the working folder.
import file_details
import io
import system { FakeDisk }
import unix { FakeProcess }
import ./helpers { Access, expect_finished, new_data, run, set_up, stop_partway }

with Fs, Disk, FileInfo, FileControl = FakeDisk.new(), Process = FakeProcess {}

type Trick =
  | moved_behind_link
  | second_name
  | link_to_target
  | link_to_nothing
  | given_away
  | pipe
  | nested_folder

// Changes what `name` is. Whatever isn't the rebuild's own any more is in the folder "elsewhere".
fn play(trick: Trick, name: Path) {
  match trick {
    :moved_behind_link => {
      io.rename(name, "elsewhere/moved")
      file_details.make_symlink("/here/elsewhere/moved", name)
    }
    :second_name => if not Fs.is_folder(name.display()) {
      file_details.make_hard_link(name, "elsewhere/linked")
    }
    :link_to_target | :link_to_nothing => {
      io.remove_tree(name)
      leads_to: Path = if trick == :link_to_target { "/here/new" } else { "/here/elsewhere/none" }
      file_details.make_symlink(leads_to, name)
    }
    :given_away => file_details.chown(name, 4321, 4321)
    :pipe => {
      io.remove_tree(name)
      file_details.make_pipe(name, 0o600)
    }
    :nested_folder => {
      io.remove_tree(name)
      io.make_folders("{name}/result")
    }
  }
}

fn state_of(file: io.File) -> (List<u8>, Access) {
  (file.read_all(), Access.of(file_details.metadata_of(file)))
}

fn files_elsewhere() -> List<(Text, List<u8>, Access)> {
  io.walk("elsewhere", enter: _ => true).map(entry => {
    file = io.open(entry.path)
    (
      entry.name,
      if entry.stat.kind == :file { file.read_all() } else { [] },
      Access.of(file_details.metadata_of(file)),
    )
  })
}

test "a partial result that has another name isn't written to" {
  set_up()
  stop_partway()
  file_details.make_hard_link("new.rolldelta-work/result", "snapshot")
  before = io.read("snapshot")
  run()
  expect io.read("snapshot") == before
  io.remove("snapshot")
  expect_finished()
}

test "whatever is in its working folder, a rebuild finishes and changes no other file" {
  set_up()
  stop_partway()
  io.save_private("new", "an earlier version")
  io.make_folders("elsewhere")
  folder: Path = "new.rolldelta-work"
  left = io.open("{folder}/result")
  name: Path = each(folder, "{folder}/result", "{folder}/checkpoint", "{folder}/sample")
  if not io.exists(name) { io.save(name, "left by an earlier run") }
  trick = each(Trick.all)
  play(trick, name)
  target = io.open("new")
  before = (files_elsewhere(), state_of(target))
  left_before = state_of(left)

  run()
  expect (files_elsewhere(), state_of(target)) == before
  if trick == :given_away and name.display() is "new.rolldelta-work" | "new.rolldelta-work/result" {
    expect state_of(left) == left_before
  }

  expect io.stat_no_follow("new")?.kind == :file
  io.remove_tree("elsewhere")
  expect_finished()
}

test "a file that's put in the working folder is removed with it" {
  set_up()
  stop_partway()
  io.save("new.rolldelta-work/notes", "not the rebuild's")
  run()
  expect_finished()
}

test "a working folder that can't be cleared away leaves the target as it was" {
  set_up()
  stop_partway()
  io.save("new", "an earlier version")
  file_details.chown("new.rolldelta-work", 4321, 4321)
  Fs.denied = ["new.rolldelta-work/result"]
  expect run() fails io.Error { reason: :denied, .. }
  expect io.read("new") == "an earlier version".bytes
}

test "a link to the new data isn't taken for a result that's in place" {
  set_up()
  io.make_folders("new.rolldelta-work")
  io.save("new.rolldelta-work/result", new_data())
  file_details.make_symlink("new.rolldelta-work/result", "new")
  run()
  expect_finished()
}
