#!/usr/bin/env python3
"""Runs the built demo's `rebuild` on a real disk, while things happen to its files."""
import filecmp
import os
import random
import shutil
import signal
import subprocess
import tempfile
import time

MIB = 1 << 20
LIMIT = "8000000000"


def demo(*args):
    subprocess.run(["./demo", *args], check=True)


def make_versions():
    """A and B are the old image with their letter put in at two places."""
    rng = random.Random(1)
    image = b"".join(rng.randbytes(MIB) for _ in range(256))
    with open("old", "wb") as file:
        file.write(image)
    demo("sign", "old", "signature")
    for name in "AB":
        with open(name, "wb") as file:
            file.writelines([name.encode(), image[:100 * MIB], name.encode(), image[100 * MIB:]])
        demo("diff", "signature", name, f"{name}.delta")
        assert os.path.getsize(f"{name}.delta") == 59


def are_equal(first, second):
    filecmp.clear_cache()
    return filecmp.cmp(first, second, shallow=False)


def command(base, version, target):
    return ["./demo", "rebuild", base, f"{version}.delta", target, LIMIT]


def finish(base, version, target):
    subprocess.run(command(base, version, target), check=True)
    assert not os.path.islink(target) and are_equal(version, target)
    assert not os.path.lexists(f"{target}.rolldelta-work")


def paused_update_in_place(image):
    """On a busy machine it may get too far before it's paused, and is then run again."""
    folder = f"{image}.rolldelta-work"
    for _ in range(20):
        shutil.copy("old", image)
        process = subprocess.Popen(command(image, "A", image), stderr=subprocess.PIPE, text=True)
        while process.poll() is None and not os.path.exists(f"{folder}/checkpoint"):
            time.sleep(0.001)
        process.send_signal(signal.SIGSTOP)
        if process.returncode is None:
            os.waitid(os.P_PID, process.pid, os.WSTOPPED | os.WEXITED | os.WNOWAIT)
        if os.path.exists(f"{folder}/result") and os.path.getsize(f"{folder}/result") < 255 * MIB:
            return process
        process.kill()
        process.communicate()
        shutil.rmtree(folder, ignore_errors=True)
    assert False, "it got too far each time"


def partial_result_that_is_damaged_during_a_run():
    for damage in [lambda file: file.truncate(0), lambda file: file.write(b"Z")]:
        process = paused_update_in_place("case/image")
        with open("case/image.rolldelta-work/result", "r+b") as file:
            damage(file)
        process.send_signal(signal.SIGCONT)
        _, message = process.communicate()
        assert process.returncode == 1 and "image.rolldelta-work/result" in message, message
        assert are_equal("old", "case/image")
        finish("case/image", "A", "case/image")


CASES = [
    partial_result_that_is_damaged_during_a_run,
]

with tempfile.TemporaryDirectory() as top:
    subprocess.run(["stet", "build", "demo/main.stet", "-o", f"{top}/demo"], check=True)
    os.chdir(top)
    os.umask(0o022)
    make_versions()
    for case in CASES:
        os.mkdir("case")
        case()
        shutil.rmtree("case")
