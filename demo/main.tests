import random
import system { FakeDisk }

with Fs, Disk, FileInfo, FileControl = FakeDisk.new()

fn make_delta() {
  var rng = random.new(1)
  base = rng.bytes(20_000)
  io.save("old", base)
  io.save("new", concat([base[..9000], "a change", base[9000..]]))
  sign("old", "signature")
  diff("signature", "new", "delta")
}

test "a file is brought up to date in place, with a small delta" {
  make_delta()
  patch("old", "delta", "old")
  expect io.read("old") == io.read("new")
  expect io.read("delta").size < 4200
}

test "a wrong base leaves the file as it was" {
  make_delta()
  io.save("old", [0; 20_000])
  expect patch("old", "delta", "old") fails rolldelta.PatchError.digest_mismatch
  expect io.read("old") == [0; 20_000]
}
