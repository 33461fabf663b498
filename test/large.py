#!/usr/bin/env python3
"""Runs the built demo at sizes that the other tests can't reach."""
import filecmp
import os
import random
import struct
import subprocess
import tempfile

BLOCK = 4096
MIB = 1 << 20


def demo(*args):
    subprocess.run(["./demo", *args], check=True)


def write_sparse(name, pieces):
    with open(name, "wb") as file:
        for offset, data in pieces:
            file.seek(offset)
            file.write(data)


def round_trip():
    demo("diff", "signature", "new", "delta")
    demo("patch", "old", "delta", "rebuilt", str(os.path.getsize("new")))
    filecmp.clear_cache()
    assert filecmp.cmp("new", "rebuilt", shallow=False)
    return os.path.getsize("delta")


def image_with_offsets_over_32_bits():
    """A million equal blocks lie between two pieces of noise, which then change places."""
    rng = random.Random(1)
    first, last, added = rng.randbytes(16 * MIB), rng.randbytes(16 * MIB + 5), rng.randbytes(MIB)
    write_sparse("old", [(0, first), (1 << 32, last)])
    write_sparse("new", [(0, last + added), (100 * MIB + 1, first)])
    demo("sign", "old", "signature")
    assert round_trip() < len(added) + 2 * BLOCK


def signature_that_matches_every_checksum_and_no_hash():
    """Hashing a block of 1 MiB at each byte would take hours."""
    write_sparse("old", [(0, bytes(BLOCK))])
    write_sparse("new", [(0, bytes(64 * MIB))])
    demo("sign", "old", "signature")
    with open("signature", "rb") as file:
        hash_fields = file.read()[8:44]
    forged_block = b"\1" + bytes(8 + 32)
    with open("signature", "wb") as file:
        file.write(b"RDS1" + struct.pack("<I", MIB) + hash_fields)
        file.write(forged_block * 100_000 + b"\0" + struct.pack("<Q", 100_000 * MIB))
    assert 64 * MIB < round_trip() < 65 * MIB


with tempfile.TemporaryDirectory() as folder:
    subprocess.run(["stet", "build", "demo/main.stet", "-o", f"{folder}/demo"], check=True)
    os.chdir(folder)
    image_with_offsets_over_32_bits()
    signature_that_matches_every_checksum_and_no_hash()
