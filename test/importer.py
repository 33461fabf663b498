#!/usr/bin/env python3
"""Proves and runs a program that imports the package.

An importer has to prove a generic type's claims and each `proved require` again, with its own hash
and digest. So a claim that passes here in the package can still stop every user's release.
"""
import os
import subprocess
import tempfile

PROGRAM = """\
import local/rolldelta { Digest }
import sha256 { Sha256 }

// Nothing says that this hash or this digest never panics, or that the loop ends.
fn own_hash(bytes: [u8]) -> [u8; 2] {
  var sum = 0, at = 0
  while at != bytes.size {
    sum += bytes[at]
    at += 1
  }

  [bytes[0], u8(sum / 256)]
}

type OwnDigest { total: u32 = 0 }

OwnDigest is Digest {
  fn add(edit self, bytes: [u8]) {
    for byte in bytes { @total += byte }
  }

  fn value(self) -> List<u8> { @total.le_bytes().list() }
}

fn main() {
  old_map = "Mill Lane, open. ".repeat(1000)
  new_map = "Quay Street, closed. {old_map}"

  signature = rolldelta.sign(old_map, sha256.sha256, block_size: 512)
  delta = rolldelta.diff(signature, new_map, sha256.sha256, Sha256.new())
  Console.print("{rolldelta.patch(old_map, delta, Sha256.new()) == new_map.bytes}")

  own_signature = rolldelta.sign(old_map, own_hash, block_size: 64)
  own_delta = rolldelta.diff(own_signature, new_map, own_hash, OwnDigest {})
  Console.print("{rolldelta.patch(old_map, own_delta, OwnDigest {}) == new_map.bytes}")
}
"""


def stet(*args, **options):
    return subprocess.run(["stet", *args], check=True, text=True, **options)


package = os.getcwd()
with tempfile.TemporaryDirectory() as folder:
    os.chdir(folder)
    stet("new", ".", "tool", "empty")
    stet("add", package, "local/rolldelta")
    with open("src/main.stet", "w") as file:
        file.write(PROGRAM)
    stet("prove", "--thorough")
    assert stet("run", "src/main.stet", stdout=subprocess.PIPE).stdout == "true\ntrue\n"
