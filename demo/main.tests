import random
import system { FakeDisk }
import server/scenarios

fn make_delta() {
  var rng = random.new(1)
  base = rng.bytes(20_000)
  io.save("old", base)
  io.save("new", concat([base[..9000], "a change", base[9000..]]))
  sign("old", "signature")
  diff("signature", "new", "delta")
}

test "a file is brought up to date in place, with a small delta"
    with Fs, Disk, FileInfo, FileControl = FakeDisk.new() {
  make_delta()
  patch("old", "delta", "old", 30_000)
  expect io.read("old") == io.read("new")
  expect io.read("delta").size < 4200
}

test "a wrong base leaves the file as it was"
    with Fs, Disk, FileInfo, FileControl = FakeDisk.new() {
  make_delta()
  io.save("old", [0; 20_000])
  expect patch("old", "delta", "old", 30_000) fails rolldelta.PatchError.digest_mismatch
  expect io.read("old") == [0; 20_000]
}

test "a short delta can't make patch write more than its limit"
    with Fs, Disk, FileInfo, FileControl = FakeDisk.new() {
  io.save("old", [0; 1 << 14])
  whole_base: [u8] = [1, 0, 0x80, 0x80, 1]
  io.save("delta", concat(["RDD1", List.filled(16, whole_base).join(""), [0, 32], [0; 32]]))
  expect patch("old", "delta", "new", 30_000) fails rolldelta.PatchError.too_large
  expect io.list_names(".") == ["delta", "old"]
}

fn write_inputs() {
  new = "ABCDEFGHIJKLxyz123MNOP"
  signature = rolldelta.sign("ABCDEFGHIJKLMNOP", sha256.sha256, 4)
  scenarios.write_file("old", "ABCDEFGHIJKLMNOP")
  scenarios.write_file("delta", rolldelta.diff(signature, new, sha256.sha256, Sha256.new()))
}

test "rebuild finishes after a kill, a power cut or a failing disk" with scenarios {
  scenarios.run(main, autostart: false, () => {
    write_inputs()
    simulate(() => { _ = scenarios.run_command("rebuild old delta new 22") })
    expect scenarios.read_file("new") is none | "ABCDEFGHIJKLxyz123MNOP"
    expect scenarios.run_command("rebuild old delta new 22") == scenarios.CommandResult {}
    expect scenarios.read_file("new") == "ABCDEFGHIJKLxyz123MNOP"
  })
}

test "two rebuilds of one target take turns" with scenarios {
  scenarios.run(main, autostart: false, () => {
    write_inputs()
    scenarios.check_concurrent("rebuild old delta new 22", "rebuild old delta new 21")
  })
}
