// A small update on a simulated disk, in the files "old" and "delta". Its target is "new".
import io
import rolldelta
import system { FakeDisk }
import unix { FakeProcess, Metadata }
import ../tests/common { diffed, noise }
import ./rebuild { rebuild }

with Fs, Disk, FileInfo, FileControl = FakeDisk.new(), Process = FakeProcess {}

pub fn old_data() -> List<u8> { noise(1, 1500) }
pub fn new_data() -> List<u8> { concat([old_data()[700..], [7; 300], old_data()[..700]]) }
pub fn delta_for(new: [u8]) -> List<u8> { diffed(old_data(), new, 100) }

pub fn set_up() {
  io.save("old", old_data())
  io.save("delta", delta_for(new_data()))
}

// Rebuilds with a checkpoint every 500 bytes.
pub fn run(target: Path = "new", max_size: Size = 10_000) {
  rebuild("old", "delta", target, max_size, interval: 500)
}

// Runs while no file may grow past `room` bytes, and returns whether that stopped it. By default
// there's room for two checkpoints' worth of the result.
pub fn runs_out_of_room(target: Path = "new", room: Size = 1200) -> Bool {
  usual_room = replace(edit Fs.max_file_size, room)
  var was_stopped = false
  run(target) catch io.Error { reason: :too_large, .. } { was_stopped = true }
  Fs.max_file_size = usual_room
  was_stopped
}

pub fn stop_partway() {
  expect runs_out_of_room()
  expect not io.exists("new")
  expect rolldelta.Checkpoint.read(io.read("new.rolldelta-work/checkpoint")).kept_size == 1000
}

// Spoils the old bytes that were copied before the stop. After this a rebuild can only finish by
// carrying on, since starting over would copy them again.
pub fn forbid_starting_over() { io.open_to_write("old").write_at(700, [0; 800]) }

pub fn expect_finished() {
  expect io.read("new") == new_data()
  expect io.list_names(".") == ["delta", "new", "old"]
}

pub data Access { mode: Int, user: Int, group: Int }

pub fn Access.of(file: Metadata) -> Access {
  Access { mode: file.mode, user: file.user, group: file.group }
}
