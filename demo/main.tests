import file_details
import system { FakeDisk }
import unix { FakeProcess }
import server/scenarios
import ../tests/common { diffed, noise }
import ../tests/handmade { Part, delta_with, sha256_delta }

fn make_delta() {
  base = noise(1, 20_000)
  io.save("old", base)
  io.save("new", concat([base[..9000], "a change", base[9000..]]))
  sign("old", "signature")
  diff("signature", "new", "delta")
}

// The files for a scenario, which runs the demo as a command.
fn write_inputs() {
  scenarios.write_file("old", "ABCDEFGHIJKLMNOP")
  scenarios.write_file("delta", diffed("ABCDEFGHIJKLMNOP", "ABCDEFGHIJKLxyz123MNOP", 4))
}

type ShortSize = u8 where 1 <= it <= 64
type ShortInstruction = copy_old(ShortSize) | literal(ShortSize) | zeros(ShortSize)
type Pattern = List<ShortInstruction> where 1 <= it.size <= 4

fn ShortInstruction.part(self) -> Part {
  match self {
    :copy_old(size) => :copy_old(0, size)
    :literal(size) => :literal(List.filled(size, u8(2)))
    :zeros(size) => :zeros(size)
  }
}

// Repeats the pattern up to about 10,000 bytes of new data, and returns that data.
fn save_delta_of(pattern: Pattern) -> List<u8> {
  base = [u8(1); 64]
  parts = pattern.map(instruction => instruction.part())
  once = parts.flat_map(part => part.new_data(base))
  count = Int(10_000).ceil_div(once.size)
  new = once.repeat(count)
  io.save("old", base)
  io.save("delta", sha256_delta(parts.repeat(count), new))
  new
}

fn disk_calls() -> Int {
  Disk.write_at.calls.size
    + Disk.read_at.calls.size
    + Disk.read_at_yielding.calls.size
    + Disk.size.calls.size
    + Disk.stat_file.calls.size
}

test "a file is brought up to date in place, with a small delta"
    with Fs, Disk, FileInfo, FileControl = FakeDisk.new() {
  make_delta()
  patch("old", "delta", "old", 30_000)
  expect io.read("old") == io.read("new")
  expect io.read("delta").size < 4200
}

test "a wrong base leaves the file as it was"
    with Fs, Disk, FileInfo, FileControl = FakeDisk.new() {
  make_delta()
  io.save("old", [0; 20_000])
  expect patch("old", "delta", "old", 30_000) fails rolldelta.PatchError.digest_mismatch
  expect io.read("old") == [0; 20_000]
}

test "a short delta can't make patch write more than its limit"
    with Fs, Disk, FileInfo, FileControl = FakeDisk.new() {
  io.save("old", [0; 1 << 14])
  io.save("delta", delta_with(List.filled(16, Part.copy_old(0, 1 << 14)), [0; 32]))
  expect patch("old", "delta", "new", 30_000) fails rolldelta.PatchError.too_large
  expect io.list_names(".") == ["delta", "old"]
}

test "rebuild replaces a target that's a symbolic link, and patch updates the file behind it"
    with Fs, Disk, FileInfo, FileControl = FakeDisk.new(), Process = FakeProcess {} {
  make_delta()
  io.save("behind", "earlier")
  file_details.make_symlink("behind", "rebuilt")
  rebuild("old", "delta", "rebuilt", 30_000)
  expect io.stat_no_follow("rebuilt")?.kind == :file and io.read("rebuilt") == io.read("new")
  expect io.read("behind") == "earlier".bytes and not io.exists("rebuilt.rolldelta-work")

  file_details.make_symlink("behind", "patched")
  patch("old", "delta", "patched", 30_000)
  expect file_details.link_target("patched") == "behind".bytes
  expect io.read("behind") == io.read("new")
}

test "rebuild finishes after a kill, a power cut or a failing disk" with scenarios {
  scenarios.run(main, autostart: false, () => {
    write_inputs()
    simulate(() => { _ = scenarios.run_command("rebuild old delta new 22") })
    expect scenarios.read_file("new") is none | "ABCDEFGHIJKLxyz123MNOP"
    expect scenarios.run_command("rebuild old delta new 22") == scenarios.CommandResult {}
    expect scenarios.read_file("new") == "ABCDEFGHIJKLxyz123MNOP"
  })
}

test "two rebuilds of one target take turns" with scenarios {
  scenarios.run(main, autostart: false, () => {
    write_inputs()
    scenarios.check_concurrent("rebuild old delta new 22", "rebuild old delta new 21")
  })
}

test "however short the instructions are, rebuild calls the disk about as often as patch" (
  pattern: Pattern,
) with Fs, Disk, FileInfo, FileControl = FakeDisk.new(), Process = FakeProcess {} {
  new = save_delta_of(pattern)
  at_start = disk_calls()
  patch("old", "delta", "patched", new.size)
  by_patch = disk_calls() - at_start
  rebuild("old", "delta", "rebuilt", new.size, interval: 4000)
  by_rebuild = disk_calls() - at_start - by_patch
  expect io.read("rebuilt") == new

  // The rest are for the working folder, two checkpoints and the read of the result.
  expect by_rebuild <= by_patch + 50
}
