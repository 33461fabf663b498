#!/usr/bin/env python3
"""Runs the built demo's `sign`, `diff` and `patch` at sizes that the other tests can't reach."""
import os
import random
import struct

import demo
from demo import MIB, are_equal, write_sparse

BLOCK = 4096


def round_trip():
    demo.run("diff", "signature", "new", "delta")
    demo.run("patch", "old", "delta", "rebuilt", os.path.getsize("new"))
    assert are_equal("new", "rebuilt")
    return os.path.getsize("delta")


def image_with_offsets_over_32_bits():
    """A million equal blocks lie between two pieces of noise, which then change places."""
    rng = random.Random(1)
    first, last, added = rng.randbytes(16 * MIB), rng.randbytes(16 * MIB + 5), rng.randbytes(MIB)
    write_sparse("old", [(0, first), (1 << 32, last)])
    write_sparse("new", [(0, last + added), (100 * MIB + 1, first)])
    demo.run("sign", "old", "signature")
    assert round_trip() < len(added) + 2 * BLOCK


def image_that_grew_by_empty_space():
    """The delta is one copy and one run."""
    image = random.Random(3).randbytes(64 * MIB)
    write_sparse("old", [(0, image)])
    write_sparse("new", [(0, image)])
    os.truncate("new", (64 + 512) * MIB)
    demo.run("sign", "old", "signature")
    assert round_trip() == 50


def signature_that_matches_every_checksum_and_no_hash(byte):
    """Hashing a block of 1 MiB at each byte would take hours. Returns the delta's size."""
    write_sparse("old", [(0, bytes(BLOCK))])
    write_sparse("new", [(0, bytes([byte]) * (64 * MIB))])
    demo.run("sign", "old", "signature")
    with open("signature", "rb") as file:
        hash_fields = file.read()[8:44]
    checksum = 0
    for _ in range(MIB):
        checksum = (checksum + byte) * 0x9E3779B97F4A7C15 % 2**64
    forged_block = b"\1" + struct.pack("<Q", checksum) + bytes(32)
    with open("signature", "wb") as file:
        file.write(b"RDS1" + struct.pack("<I", MIB) + hash_fields)
        file.write(forged_block * 100_000 + b"\0" + struct.pack("<Q", 100_000 * MIB))
    return round_trip()


with demo.built():
    image_with_offsets_over_32_bits()
    image_that_grew_by_empty_space()
    assert signature_that_matches_every_checksum_and_no_hash(0) == 43
    assert 64 * MIB < signature_that_matches_every_checksum_and_no_hash(1) < 65 * MIB
