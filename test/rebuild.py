#!/usr/bin/env python3
"""Runs the built demo's `rebuild` on a real disk, while things happen to its files."""
import collections
import errno
import filecmp
import hashlib
import os
import random
import resource
import shutil
import signal
import struct
import subprocess
import tempfile
import time
import zlib

MIB = 1 << 20
LIMIT = "8000000000"
OTHER_USER = 4321

Cost = collections.namedtuple("Cost", "seconds written_mib")


def demo(*args):
    subprocess.run(["./demo", *args], check=True)


def make_versions():
    """A and B are the old image with their letter put in at two places."""
    rng = random.Random(1)
    image = b"".join(rng.randbytes(MIB) for _ in range(256))
    with open("old", "wb") as file:
        file.write(image)
    demo("sign", "old", "signature")
    for name in "AB":
        with open(name, "wb") as file:
            file.writelines([name.encode(), image[:100 * MIB], name.encode(), image[100 * MIB:]])
        demo("diff", "signature", name, f"{name}.delta")
        assert os.path.getsize(f"{name}.delta") == 59


def are_equal(first, second):
    filecmp.clear_cache()
    return filecmp.cmp(first, second, shallow=False)


def command(base, version, target):
    return ["./demo", "rebuild", base, f"{version}.delta", target, LIMIT]


def measure(args):
    """Returns the processor time that it took, and how many whole MiB it wrote."""
    with subprocess.Popen(args) as process:
        os.waitid(os.P_PID, process.pid, os.WEXITED | os.WNOWAIT)
        with open(f"/proc/{process.pid}/io") as file:
            written = int(dict(line.split(":") for line in file)["wchar"])
        before = os.times()
    after = os.times()
    assert process.returncode == 0
    seconds = after.children_user + after.children_system - before.children_user - before.children_system
    return Cost(seconds, written // MIB)


def finish(base, version, target):
    cost = measure(command(base, version, target))
    assert not os.path.islink(target) and are_equal(version, target)
    assert not os.path.lexists(f"{target}.rolldelta-work")
    return cost


def stop(base, version, target, size=80 * MIB):
    """A limit on the size of files cuts it off, by default between its first two checkpoints."""
    def limit_file_size():
        resource.setrlimit(resource.RLIMIT_FSIZE, (size, size))
        resource.setrlimit(resource.RLIMIT_CORE, (0, 0))

    run = subprocess.run(command(base, version, target), preexec_fn=limit_file_size, capture_output=True)
    assert run.returncode != 0 and os.path.exists(f"{target}.rolldelta-work/checkpoint")


def mode_and_owner(path):
    found = os.lstat(path)
    return found.st_mode & 0o7777, found.st_uid


def paused_update_in_place(image):
    """On a busy machine it may get too far before it's paused, and is then run again."""
    folder = f"{image}.rolldelta-work"
    for _ in range(20):
        shutil.copy("old", image)
        process = subprocess.Popen(command(image, "A", image), stderr=subprocess.PIPE, text=True)
        while process.poll() is None and not os.path.exists(f"{folder}/checkpoint"):
            time.sleep(0.001)
        process.send_signal(signal.SIGSTOP)
        if process.returncode is None:
            os.waitid(os.P_PID, process.pid, os.WSTOPPED | os.WEXITED | os.WNOWAIT)
        if os.path.exists(f"{folder}/result") and os.path.getsize(f"{folder}/result") < 255 * MIB:
            return process
        process.kill()
        process.communicate()
        shutil.rmtree(folder, ignore_errors=True)
    assert False, "it got too far each time"


def partial_result_that_is_damaged_during_a_run():
    for damage in [lambda file: file.truncate(0), lambda file: file.write(b"Z")]:
        process = paused_update_in_place("case/image")
        with open("case/image.rolldelta-work/result", "r+b") as file:
            damage(file)
        process.send_signal(signal.SIGCONT)
        _, message = process.communicate()
        assert process.returncode == 1 and "image.rolldelta-work/result" in message, message
        assert are_equal("old", "case/image")
        finish("case/image", "A", "case/image")


def folder_that_is_copied_with_hard_links():
    os.mkdir("case/first")
    stop("old", "A", "case/first/image")
    shutil.copytree("case/first", "case/copy", copy_function=os.link)
    finish("old", "A", "case/first/image")
    finish("old", "B", "case/copy/image")
    assert are_equal("A", "case/first/image")


def partial_result_that_is_a_link():
    stop("old", "A", "case/image")
    os.rename("case/image.rolldelta-work/result", "case/moved")
    os.symlink("../moved", "case/image.rolldelta-work/result")
    shutil.copy("case/moved", "case/before")
    finish("old", "A", "case/image")
    assert are_equal("case/before", "case/moved")


def working_folder_that_is_a_link():
    stop("old", "A", "case/image")
    os.rename("case/image.rolldelta-work", "case/moved")
    os.symlink("moved", "case/image.rolldelta-work")
    shutil.copytree("case/moved", "case/before")
    finish("old", "A", "case/image")
    assert sorted(os.listdir("case/moved")) == ["checkpoint", "result"]
    assert all(are_equal(f"case/before/{name}", f"case/moved/{name}") for name in ["checkpoint", "result"])


def working_folder_of_another_user():
    os.chmod("case", 0o1777)
    with open("case/image", "wb"):
        os.chmod("case/image", 0o600)
    folder = "case/image.rolldelta-work"
    os.mkdir(folder)
    checkpoint = b"RDC1" + struct.pack("<7Q", 0, 4, 256 * MIB, 2, 0, 0, 32) + hashlib.sha256().digest()
    with open(f"{folder}/checkpoint", "wb") as file:
        file.write(checkpoint + struct.pack("<I", zlib.crc32(checkpoint)))
    with open(f"{folder}/result", "wb") as planted:
        os.chmod(f"{folder}/result", 0o666)
        for name in [".", "checkpoint", "result"]:
            os.chown(f"{folder}/{name}", OTHER_USER, OTHER_USER)
        finish("old", "A", "case/image")
        assert mode_and_owner("case/image") == (0o600, 0)
        assert os.fstat(planted.fileno()).st_size == 0


def target_that_is_made_private():
    shutil.copy("old", "case/image")
    stop("case/image", "A", "case/image")
    os.chmod("case/image", 0o600)
    finish("case/image", "A", "case/image")
    assert mode_and_owner("case/image") == (0o600, os.geteuid())


def target_that_another_user_creates():
    stop("old", "A", "case/image")
    with open("case/image", "wb"):
        os.chmod("case/image", 0o600)
        os.chown("case/image", OTHER_USER, OTHER_USER)
    finish("old", "A", "case/image")
    assert mode_and_owner("case/image") == (0o600, OTHER_USER)


def target_whose_access_list_changes():
    """Its mode is 0640 both with and without the entry that lets another user read it."""
    name = "system.posix_acl_access"
    nobody = 0xFFFFFFFF
    entries = [(1, 6, nobody), (2, 4, OTHER_USER), (4, 4, nobody), (16, 4, nobody), (32, 0, nobody)]
    access_list = struct.pack("<I", 2) + b"".join(struct.pack("<HHI", *entry) for entry in entries)
    with open("case/image", "wb"):
        os.chmod("case/image", 0o640)
    stop("old", "A", "case/image")
    try:
        os.setxattr("case/image", name, access_list)
    except OSError as error:
        if error.errno == errno.EOPNOTSUPP:
            return print("skipped: this disk has no access lists")
        raise
    finish("old", "A", "case/image")
    assert os.getxattr("case/image", name) == access_list

    stop("old", "B", "case/image")
    os.removexattr("case/image", name)
    finish("old", "B", "case/image")
    assert name not in os.listxattr("case/image")
    assert mode_and_owner("case/image") == (0o640, os.geteuid())


def read_only_target():
    """Modes don't bind root, so demo/rebuild.tests has this as an ordinary user."""
    with open("case/image", "wb"):
        os.chmod("case/image", 0o444)
    stop("old", "A", "case/image")
    stop("old", "A", "case/image")
    assert finish("old", "A", "case/image").written_mib == 192
    assert mode_and_owner("case/image") == (0o444, os.geteuid())


def records_that_are_padded_with_zeros():
    """It compares processor time, since a sync waits for whatever else is using the disk."""
    with open("case/empty", "wb"), open("case/records", "wb") as file:
        file.writelines(b"name%08d" % number + bytes(52) for number in range(4_194_304))
    demo("sign", "case/empty", "case/signature")
    demo("diff", "case/signature", "case/records", "case/records.delta")
    patch = ["./demo", "patch", "case/empty", "case/records.delta", "case/image", LIMIT]
    patching = min(measure(patch).seconds for _ in range(3))
    rebuilding = min(finish("case/empty", "case/records", "case/image").seconds for _ in range(3))
    assert rebuilding < 3 * patching, (rebuilding, patching)

    stop("case/empty", "case/records", "case/image", size=144 * MIB)
    assert finish("case/empty", "case/records", "case/image").written_mib == 128


CASES = [
    partial_result_that_is_damaged_during_a_run,
    folder_that_is_copied_with_hard_links,
    partial_result_that_is_a_link,
    working_folder_that_is_a_link,
    target_that_is_made_private,
    target_whose_access_list_changes,
    read_only_target,
    records_that_are_padded_with_zeros,
]

# Only root can give a file to another user.
if os.geteuid() == 0:
    CASES += [working_folder_of_another_user, target_that_another_user_creates]

with tempfile.TemporaryDirectory() as top:
    subprocess.run(["stet", "build", "demo/main.stet", "-o", f"{top}/demo"], check=True)
    os.chdir(top)
    os.umask(0o022)
    make_versions()
    for case in CASES:
        os.mkdir("case")
        case()
        shutil.rmtree("case")
