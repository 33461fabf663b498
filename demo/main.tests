import random
import system { FakeDisk }
import unix { FakeProcess }
import server/scenarios

fn make_delta() {
  var rng = random.new(1)
  base = rng.bytes(20_000)
  io.save("old", base)
  io.save("new", concat([base[..9000], "a change", base[9000..]]))
  sign("old", "signature")
  diff("signature", "new", "delta")
}

test "a file is brought up to date in place, with a small delta"
    with Fs, Disk, FileInfo, FileControl = FakeDisk.new() {
  make_delta()
  patch("old", "delta", "old", 30_000)
  expect io.read("old") == io.read("new")
  expect io.read("delta").size < 4200
}

test "a wrong base leaves the file as it was"
    with Fs, Disk, FileInfo, FileControl = FakeDisk.new() {
  make_delta()
  io.save("old", [0; 20_000])
  expect patch("old", "delta", "old", 30_000) fails rolldelta.PatchError.digest_mismatch
  expect io.read("old") == [0; 20_000]
}

test "a short delta can't make patch write more than its limit"
    with Fs, Disk, FileInfo, FileControl = FakeDisk.new() {
  io.save("old", [0; 1 << 14])
  whole_base: [u8] = [1, 0, 0x80, 0x80, 1]
  io.save("delta", concat(["RDD1", List.filled(16, whole_base).join(""), [0, 32], [0; 32]]))
  expect patch("old", "delta", "new", 30_000) fails rolldelta.PatchError.too_large
  expect io.list_names(".") == ["delta", "old"]
}

fn write_inputs() {
  new = "ABCDEFGHIJKLxyz123MNOP"
  signature = rolldelta.sign("ABCDEFGHIJKLMNOP", sha256.sha256, 4)
  scenarios.write_file("old", "ABCDEFGHIJKLMNOP")
  scenarios.write_file("delta", rolldelta.diff(signature, new, sha256.sha256, Sha256.new()))
}

test "rebuild finishes after a kill, a power cut or a failing disk" with scenarios {
  scenarios.run(main, autostart: false, () => {
    write_inputs()
    simulate(() => { _ = scenarios.run_command("rebuild old delta new 22") })
    expect scenarios.read_file("new") is none | "ABCDEFGHIJKLxyz123MNOP"
    expect scenarios.run_command("rebuild old delta new 22") == scenarios.CommandResult {}
    expect scenarios.read_file("new") == "ABCDEFGHIJKLxyz123MNOP"
  })
}

test "two rebuilds of one target take turns" with scenarios {
  scenarios.run(main, autostart: false, () => {
    write_inputs()
    scenarios.check_concurrent("rebuild old delta new 22", "rebuild old delta new 21")
  })
}

type ShortSize = u8 where 1 <= it <= 64
type ShortInstruction = copy_old(ShortSize) | literal(ShortSize) | zeros(ShortSize)
type Pattern = List<ShortInstruction> where 1 <= it.size <= 4

// Repeats the pattern up to about 10,000 bytes of new data, and returns that data.
fn save_delta_of(pattern: Pattern) -> List<u8> {
  io.save("old", [1; 64])
  var delta = copy "RDD1".bytes, new = List<u8>()
  while new.size < 10_000 {
    for instruction in pattern {
      (encoded, bytes) = match instruction {
        :copy_old(size) => (concat([[1, 0, size]]), List.filled(size, u8(1)))
        :literal(size) => (concat([[2, size], List.filled(size, u8(2))]), List.filled(size, u8(2)))
        :zeros(size) => (concat([[3, size]]), List.filled(size, u8(0)))
      }

      delta.extend(encoded)
      new.extend(bytes)
    }
  }

  io.save("delta", concat([delta, [0, 32], sha256.sha256(new)]))
  new
}

fn disk_calls() -> Int {
  Disk.write_at.calls.size
    + Disk.read_at.calls.size
    + Disk.read_at_yielding.calls.size
    + Disk.size.calls.size
    + Disk.stat_file.calls.size
}

test "however short the instructions are, rebuild calls the disk about as often as patch" (
  pattern: Pattern,
) with Fs, Disk, FileInfo, FileControl = FakeDisk.new(), Process = FakeProcess {} {
  new = save_delta_of(pattern)
  at_start = disk_calls()
  patch("old", "delta", "patched", new.size)
  by_patch = disk_calls() - at_start
  rebuild("old", "delta", "rebuilt", new.size, interval: 4000)
  by_rebuild = disk_calls() - at_start - by_patch
  expect io.read("rebuilt") == new

  // The rest are for the working folder, two checkpoints and the read of the result.
  expect by_rebuild <= by_patch + 50
}
