#!/usr/bin/env python3
"""Runs the built demo at sizes that the other tests can't reach."""
import filecmp
import os
import random
import struct
import subprocess
import tempfile
import time

BLOCK = 4096
MIB = 1 << 20


def demo(*args):
    subprocess.run(["./demo", *args], check=True)


def write_sparse(name, pieces):
    with open(name, "wb") as file:
        for offset, data in pieces:
            file.seek(offset)
            file.write(data)


def round_trip():
    demo("diff", "signature", "new", "delta")
    demo("patch", "old", "delta", "rebuilt", str(os.path.getsize("new")))
    filecmp.clear_cache()
    assert filecmp.cmp("new", "rebuilt", shallow=False)
    return os.path.getsize("delta")


def image_with_offsets_over_32_bits():
    """A million equal blocks lie between two pieces of noise, which then change places."""
    rng = random.Random(1)
    first, last, added = rng.randbytes(16 * MIB), rng.randbytes(16 * MIB + 5), rng.randbytes(MIB)
    write_sparse("old", [(0, first), (1 << 32, last)])
    write_sparse("new", [(0, last + added), (100 * MIB + 1, first)])
    demo("sign", "old", "signature")
    assert round_trip() < len(added) + 2 * BLOCK


def image_that_grew_by_empty_space():
    """The delta is one copy and one run."""
    image = random.Random(3).randbytes(64 * MIB)
    write_sparse("old", [(0, image)])
    write_sparse("new", [(0, image)])
    os.truncate("new", (64 + 512) * MIB)
    demo("sign", "old", "signature")
    assert round_trip() == 50


def signature_that_matches_every_checksum_and_no_hash(byte):
    """Hashing a block of 1 MiB at each byte would take hours. Returns the delta's size."""
    write_sparse("old", [(0, bytes(BLOCK))])
    write_sparse("new", [(0, bytes([byte]) * (64 * MIB))])
    demo("sign", "old", "signature")
    with open("signature", "rb") as file:
        hash_fields = file.read()[8:44]
    checksum = 0
    for _ in range(MIB):
        checksum = (checksum + byte) * 0x9E3779B97F4A7C15 % 2**64
    forged_block = b"\1" + struct.pack("<Q", checksum) + bytes(32)
    with open("signature", "wb") as file:
        file.write(b"RDS1" + struct.pack("<I", MIB) + hash_fields)
        file.write(forged_block * 100_000 + b"\0" + struct.pack("<Q", 100_000 * MIB))
    return round_trip()


REBUILD = ["./demo", "rebuild", "old", "delta", "target", str(256 * MIB)]


def kept_size():
    try:
        with open("target.rolldelta-work/checkpoint", "rb") as file:
            return struct.unpack_from("<Q", file.read(), 4)[0]
    except FileNotFoundError:
        return 0


def kill_rebuild_after_second_checkpoint():
    """On a busy machine the rebuild may finish before it's killed, and is then run again."""
    for _ in range(20):
        with subprocess.Popen(REBUILD) as process:
            while process.poll() is None and kept_size() < 128 * MIB:
                time.sleep(0.001)
            process.kill()
        if not os.path.exists("target"):
            assert process.returncode == -9 and kept_size() >= 128 * MIB
            return
        os.remove("target")
    assert False, "the target was there each time"


def finish_rebuild(expected="old"):
    """Returns how many whole MiB it wrote."""
    names = set(os.listdir()) - {"target.rolldelta-work"}
    with subprocess.Popen(REBUILD) as process:
        os.waitid(os.P_PID, process.pid, os.WEXITED | os.WNOWAIT)
        with open(f"/proc/{process.pid}/io") as file:
            written = int(dict(line.split(":") for line in file)["wchar"])
    assert process.returncode == 0
    assert set(os.listdir()) == names | {"target"}
    filecmp.clear_cache()
    assert filecmp.cmp(expected, "target", shallow=False)
    os.remove("target")
    return written // MIB


def rebuild_that_is_killed():
    rng = random.Random(2)
    write_sparse("old", ((i * MIB, rng.randbytes(MIB)) for i in range(256)))
    demo("sign", "old", "signature")
    demo("diff", "signature", "old", "delta")
    assert os.path.getsize("delta") == 45

    kill_rebuild_after_second_checkpoint()
    left = 256 - kept_size() // MIB
    assert finish_rebuild() == left <= 128

    kill_rebuild_after_second_checkpoint()
    with open("target.rolldelta-work/result", "r+b") as file:
        first = file.read(1)[0]
        file.seek(0)
        file.write(bytes([first ^ 1]))
    assert finish_rebuild() == 256


def rebuild_that_is_killed_inside_a_run():
    write_sparse("old", [])
    write_sparse("new", [(256 * MIB - 1, b"\0")])
    demo("sign", "old", "signature")
    demo("diff", "signature", "new", "delta")
    assert os.path.getsize("delta") == 44

    kill_rebuild_after_second_checkpoint()
    left = 256 - kept_size() // MIB
    assert finish_rebuild(expected="new") == left <= 128


with tempfile.TemporaryDirectory() as folder:
    subprocess.run(["stet", "build", "demo/main.stet", "-o", f"{folder}/demo"], check=True)
    os.chdir(folder)
    image_with_offsets_over_32_bits()
    image_that_grew_by_empty_space()
    assert signature_that_matches_every_checksum_and_no_hash(0) == 43
    assert 64 * MIB < signature_that_matches_every_checksum_and_no_hash(1) < 65 * MIB
    rebuild_that_is_killed()
    rebuild_that_is_killed_inside_a_run()
