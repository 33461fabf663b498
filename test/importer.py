#!/usr/bin/env python3
"""Proves and runs a program that imports the package.

An importer has to prove a generic type's claims and each `proved require` again, with its own hash
and digest. So a claim that passes here in the package can still stop every user's release.
"""
import os
import subprocess
import tempfile

PROGRAM = """\
import local/rolldelta { Checkpoint, Differ, Digest, Patcher, SignatureReader }
import sha256 { Sha256 }

// Nothing says that this hash or this digest never panics, or that the loop ends.
fn own_hash(bytes: [u8]) -> [u8; 2] {
  var sum = 0, at = 0
  while at != bytes.size {
    sum += bytes[at]
    at += 1
  }

  [bytes[0], u8(sum / 256)]
}

type OwnDigest { total: u32 = 0 }

OwnDigest is Digest {
  fn add(edit self, bytes: [u8]) {
    for byte in bytes { @total += byte }
  }

  fn value(self) -> List<u8> { @total.le_bytes().list() }
}

// Rebuilds with checkpoints, and then once more from the last of them.
fn rebuilt_twice(base: [u8], delta: [u8]) -> List<u8> {
  var patcher = Patcher.new(base.size, OwnDigest {}), result = List<u8>(), saved = List<u8>()
  patcher.push_with_checkpoints(
    delta,
    5000,
    (offset, size) => base.slice(offset, offset + size)?.list(),
    output => match output {
      :new_data(bytes) => result.extend(bytes)
      :checkpoint(bytes) => saved = bytes
    },
  )

  checkpoint = Checkpoint.read(saved)
  var resumed = Patcher.resume(
    checkpoint,
    base.size,
    OwnDigest {},
    (offset, size) => result.slice(offset, offset + size)?.list(),
  )

  result.truncate(checkpoint.kept_size)
  resumed.push(
    delta[checkpoint.delta_position..],
    (offset, size) => base.slice(offset, offset + size)?.list(),
    bytes => result.extend(bytes),
  )

  resumed.finish()
  result
}

// No checkpoint and no length of stream can make a rebuild panic.
fn carry_on(saved: [u8], chunk: [u8], count: Int) {
  claim never panics

  var patcher = Patcher.resume(Checkpoint.read(saved), 0, Sha256.new(), (_, _) => copy chunk)
  for _ in 0..count { patcher.push_with_checkpoints(chunk, 1, (_, _) => none, _ => {}) }
  patcher.finish()
}

// No length of stream can make the count of its zeros overflow.
fn diff_stream(signature: [u8], chunk: [u8], count: Int) {
  claim never panics

  var reader = SignatureReader.new(sha256.sha256)
  reader.push(signature)
  var differ = Differ.new(reader.finish(), Sha256.new())
  for _ in 0..count { _ = differ.push(chunk) }
  _ = differ.finish()
}

fn main() {
  diff_stream("", "", 0) catch _ {}
  carry_on("", "", 0) catch _ {}

  old_map = "Mill Lane, open. ".repeat(1000)
  new_map = "Quay Street, closed. {old_map}"

  signature = rolldelta.sign(old_map, sha256.sha256, block_size: 512)
  delta = rolldelta.diff(signature, new_map, sha256.sha256, Sha256.new())
  Console.print("{rolldelta.patch(old_map, delta, Sha256.new()) == new_map.bytes}")

  own_signature = rolldelta.sign(old_map, own_hash, block_size: 64)
  own_delta = rolldelta.diff(own_signature, new_map, own_hash, OwnDigest {})
  Console.print("{rolldelta.patch(old_map, own_delta, OwnDigest {}) == new_map.bytes}")
  Console.print("{rebuilt_twice(old_map, own_delta) == new_map.bytes}")
}
"""


def stet(*args, **options):
    return subprocess.run(["stet", *args], check=True, text=True, **options)


package = os.getcwd()
with tempfile.TemporaryDirectory() as folder:
    os.chdir(folder)
    stet("new", ".", "tool", "empty")
    stet("add", package, "local/rolldelta")
    with open("src/main.stet", "w") as file:
        file.write(PROGRAM)
    stet("prove", "--thorough")
    assert stet("run", "src/main.stet", stdout=subprocess.PIPE).stdout == "true\n" * 3
