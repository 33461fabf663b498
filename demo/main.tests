import random
import system { FakeDisk }

with Fs, Disk, FileInfo, FileControl = FakeDisk.new()

fn make_delta() {
  var rng = random.new(1)
  base = rng.bytes(20_000)
  io.save("old", base)
  io.save("new", concat([base[..9000], "a change", base[9000..]]))
  sign("old", "signature")
  diff("signature", "new", "delta")
}

test "a file is brought up to date in place, with a small delta" {
  make_delta()
  patch("old", "delta", "old", 30_000)
  expect io.read("old") == io.read("new")
  expect io.read("delta").size < 4200
}

test "a wrong base leaves the file as it was" {
  make_delta()
  io.save("old", [0; 20_000])
  expect patch("old", "delta", "old", 30_000) fails rolldelta.PatchError.digest_mismatch
  expect io.read("old") == [0; 20_000]
}

test "a short delta can't make patch write more than its limit" {
  io.save("old", [0; 1 << 14])
  whole_base: [u8] = [1, 0, 0x80, 0x80, 1]
  io.save("delta", concat(["RDD1", List.filled(16, whole_base).join(""), [0, 32], [0; 32]]))
  expect patch("old", "delta", "new", 30_000) fails rolldelta.PatchError.too_large
  expect io.list_names(".") == ["delta", "old"]
}
