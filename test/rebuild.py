#!/usr/bin/env python3
"""Runs the built demo's `rebuild` on a real disk, where it's stopped and things happen to its files."""
import errno
import hashlib
import os
import random
import resource
import shutil
import signal
import struct
import subprocess
import time
import zlib

import demo
from demo import MIB, are_equal, write_sparse

LIMIT = 8_000_000_000
OTHER_USER = 4321


def make_versions():
    """A and B are the old image with their letter put in at two places."""
    rng = random.Random(1)
    image = b"".join(rng.randbytes(MIB) for _ in range(256))
    with open("old", "wb") as file:
        file.write(image)
    demo.run("sign", "old", "signature")
    demo.run("diff", "signature", "old", "old.delta")
    assert os.path.getsize("old.delta") == 45
    for name in "AB":
        with open(name, "wb") as file:
            file.writelines([name.encode(), image[:100 * MIB], name.encode(), image[100 * MIB:]])
        demo.run("diff", "signature", name, f"{name}.delta")
        assert os.path.getsize(f"{name}.delta") == 59


def make_delta(base, version):
    demo.run("sign", base, "case/signature")
    demo.run("diff", "case/signature", version, f"{version}.delta")


def rebuild(base, version, target, limit=LIMIT):
    """The demo's arguments."""
    return ["rebuild", base, f"{version}.delta", target, limit]


def finish(base, version, target, limit=LIMIT):
    """It has to leave an exact target that's a plain file, and no working files."""
    folder, name = os.path.split(target)
    others = set(os.listdir(folder)) - {f"{name}.rolldelta-work"}
    cost = demo.run(*rebuild(base, version, target, limit))
    assert not os.path.islink(target) and are_equal(version, target)
    assert set(os.listdir(folder)) == others | {name}
    return cost


def refusal(*args, code=1):
    """It has to exit with `code`, and create or remove nothing. Returns its message."""
    before = set(os.listdir()), set(os.listdir("case"))
    process = demo.start(*args, stdout=subprocess.PIPE, stderr=subprocess.PIPE, text=True)
    output, message = process.communicate()
    assert process.returncode == code and output == "", (args, message)
    assert (set(os.listdir()), set(os.listdir("case"))) == before
    return message


def stop(base, version, target, size=80 * MIB):
    """A limit on the size of files cuts it off, by default between its first two checkpoints."""
    def limit_file_size():
        resource.setrlimit(resource.RLIMIT_FSIZE, (size, size))
        resource.setrlimit(resource.RLIMIT_CORE, (0, 0))

    process = demo.start(*rebuild(base, version, target), preexec_fn=limit_file_size, stderr=subprocess.DEVNULL)
    assert process.wait() != 0 and os.path.exists(f"{target}.rolldelta-work/checkpoint")


def kept_size(target):
    try:
        with open(f"{target}.rolldelta-work/checkpoint", "rb") as file:
            return struct.unpack_from("<Q", file.read(), 4)[0]
    except FileNotFoundError:
        return 0


def wait_until_kept(process, target, size):
    while process.poll() is None and kept_size(target) < size:
        time.sleep(0.001)


def kill_after_second_checkpoint(base, version, target, limit):
    """On a busy machine the rebuild may finish before it's killed, and is then run again."""
    for _ in range(20):
        with demo.start(*rebuild(base, version, target, limit)) as process:
            wait_until_kept(process, target, 128 * MIB)
            process.kill()
        if not os.path.exists(target):
            assert process.returncode == -9 and kept_size(target) >= 128 * MIB
            return
        os.remove(target)
    assert False, "the target was there each time"


def paused_update_in_place(image):
    """On a busy machine it may get too far before it's paused, and is then run again."""
    folder = f"{image}.rolldelta-work"
    for _ in range(20):
        shutil.copy("old", image)
        process = demo.start(*rebuild(image, "A", image), stderr=subprocess.PIPE, text=True)
        wait_until_kept(process, image, 64 * MIB)
        process.send_signal(signal.SIGSTOP)
        if process.returncode is None:
            os.waitid(os.P_PID, process.pid, os.WSTOPPED | os.WEXITED | os.WNOWAIT)
        if os.path.exists(f"{folder}/result") and os.path.getsize(f"{folder}/result") < 255 * MIB:
            return process
        process.kill()
        process.communicate()
        shutil.rmtree(folder, ignore_errors=True)
    assert False, "it got too far each time"


def mode_and_owner(path):
    found = os.lstat(path)
    return found.st_mode & 0o7777, found.st_uid


def make_small_update():
    letters = b"ABCDEFGHIJKLMNOP" * 1024
    write_sparse("case/old", [(0, letters)])
    write_sparse("case/new", [(0, b"x" + letters)])
    make_delta("case/old", "case/new")


def expect_only_the_rest_is_written(base, version):
    """The version has 256 MiB, and so does the limit."""
    update = (base, version, "case/image", 256 * MIB)
    kill_after_second_checkpoint(*update)
    left = 256 - kept_size("case/image") // MIB
    assert finish(*update).written_mib == left <= 128


def killed_inside_a_copy():
    expect_only_the_rest_is_written("old", "old")


def killed_inside_a_run():
    write_sparse("case/empty", [])
    write_sparse("case/zeros", [(256 * MIB - 1, b"\0")])
    make_delta("case/empty", "case/zeros")
    assert os.path.getsize("case/zeros.delta") == 44
    expect_only_the_rest_is_written("case/empty", "case/zeros")


def partial_result_that_is_damaged_after_a_kill():
    update = ("old", "old", "case/image", 256 * MIB)
    kill_after_second_checkpoint(*update)
    with open("case/image.rolldelta-work/result", "r+b") as file:
        first = file.read(1)[0]
        file.seek(0)
        file.write(bytes([first ^ 1]))
    assert finish(*update).written_mib == 256


def partial_result_that_is_damaged_during_a_run():
    for damage in [lambda file: file.truncate(0), lambda file: file.write(b"Z")]:
        process = paused_update_in_place("case/image")
        with open("case/image.rolldelta-work/result", "r+b") as file:
            damage(file)
        process.send_signal(signal.SIGCONT)
        _, message = process.communicate()
        assert process.returncode == 1 and "image.rolldelta-work/result" in message, message
        assert are_equal("old", "case/image")
        finish("case/image", "A", "case/image")


def folder_that_is_copied_with_hard_links():
    os.mkdir("case/first")
    stop("old", "A", "case/first/image")
    shutil.copytree("case/first", "case/copy", copy_function=os.link)
    finish("old", "A", "case/first/image")
    finish("old", "B", "case/copy/image")
    assert are_equal("A", "case/first/image")


def partial_result_that_is_a_link():
    stop("old", "A", "case/image")
    os.rename("case/image.rolldelta-work/result", "case/moved")
    os.symlink("../moved", "case/image.rolldelta-work/result")
    shutil.copy("case/moved", "case/before")
    finish("old", "A", "case/image")
    assert are_equal("case/before", "case/moved")


def working_folder_that_is_a_link():
    stop("old", "A", "case/image")
    os.rename("case/image.rolldelta-work", "case/moved")
    os.symlink("moved", "case/image.rolldelta-work")
    shutil.copytree("case/moved", "case/before")
    finish("old", "A", "case/image")
    assert sorted(os.listdir("case/moved")) == ["checkpoint", "result"]
    assert all(are_equal(f"case/before/{name}", f"case/moved/{name}") for name in ["checkpoint", "result"])


def working_folder_of_another_user():
    os.chmod("case", 0o1777)
    with open("case/image", "wb"):
        os.chmod("case/image", 0o600)
    folder = "case/image.rolldelta-work"
    os.mkdir(folder)
    checkpoint = b"RDC1" + struct.pack("<7Q", 0, 4, 256 * MIB, 2, 0, 0, 32) + hashlib.sha256().digest()
    with open(f"{folder}/checkpoint", "wb") as file:
        file.write(checkpoint + struct.pack("<I", zlib.crc32(checkpoint)))
    with open(f"{folder}/result", "wb") as planted:
        os.chmod(f"{folder}/result", 0o666)
        for name in [".", "checkpoint", "result"]:
            os.chown(f"{folder}/{name}", OTHER_USER, OTHER_USER)
        finish("old", "A", "case/image")
        assert mode_and_owner("case/image") == (0o600, 0)
        assert os.fstat(planted.fileno()).st_size == 0


def target_that_is_made_private():
    shutil.copy("old", "case/image")
    stop("case/image", "A", "case/image")
    os.chmod("case/image", 0o600)
    finish("case/image", "A", "case/image")
    assert mode_and_owner("case/image") == (0o600, os.geteuid())


def target_that_another_user_creates():
    stop("old", "A", "case/image")
    with open("case/image", "wb"):
        os.chmod("case/image", 0o600)
        os.chown("case/image", OTHER_USER, OTHER_USER)
    finish("old", "A", "case/image")
    assert mode_and_owner("case/image") == (0o600, OTHER_USER)


def target_whose_access_list_changes():
    """Its mode is 0640 both with and without the entry that lets another user read it."""
    name = "system.posix_acl_access"
    nobody = 0xFFFFFFFF
    entries = [(1, 6, nobody), (2, 4, OTHER_USER), (4, 4, nobody), (16, 4, nobody), (32, 0, nobody)]
    access_list = struct.pack("<I", 2) + b"".join(struct.pack("<HHI", *entry) for entry in entries)
    with open("case/image", "wb"):
        os.chmod("case/image", 0o640)
    stop("old", "A", "case/image")
    try:
        os.setxattr("case/image", name, access_list)
    except OSError as error:
        if error.errno == errno.EOPNOTSUPP:
            return print("skipped: this disk has no access lists")
        raise
    finish("old", "A", "case/image")
    assert os.getxattr("case/image", name) == access_list

    stop("old", "B", "case/image")
    os.removexattr("case/image", name)
    finish("old", "B", "case/image")
    assert name not in os.listxattr("case/image")
    assert mode_and_owner("case/image") == (0o640, os.geteuid())


def read_only_target():
    """Modes don't bind root, so demo/rebuild.tests has this as an ordinary user."""
    with open("case/image", "wb"):
        os.chmod("case/image", 0o444)
    stop("old", "A", "case/image")
    stop("old", "A", "case/image")
    assert finish("old", "A", "case/image").written_mib == 192
    assert mode_and_owner("case/image") == (0o444, os.geteuid())


def records_that_are_padded_with_zeros():
    """It compares processor time, since a sync waits for whatever else is using the disk."""
    with open("case/empty", "wb"), open("case/records", "wb") as file:
        file.writelines(b"name%08d" % number + bytes(52) for number in range(4_194_304))
    make_delta("case/empty", "case/records")
    patch = ["patch", "case/empty", "case/records.delta", "case/image", LIMIT]
    patching = min(demo.run(*patch).seconds for _ in range(3))
    rebuilding = min(finish("case/empty", "case/records", "case/image").seconds for _ in range(3))
    assert rebuilding < 3 * patching, (rebuilding, patching)

    stop("case/empty", "case/records", "case/image", size=144 * MIB)
    assert finish("case/empty", "case/records", "case/image").written_mib == 128


def finished_update_in_place_that_is_repeated():
    make_small_update()
    finish("case/old", "case/new", "case/old")
    assert "the result has the wrong digest" in refusal(*rebuild("case/old", "case/new", "case/old"))
    assert are_equal("case/new", "case/old")


def target_with_a_long_name():
    """The working folder's name is 15 bytes longer, and most disks allow 255."""
    longest = os.pathconf("case", "PC_NAME_MAX") - 15
    make_small_update()
    finish("case/old", "case/new", "case/" + "n" * longest)
    refusal(*rebuild("case/old", "case/new", "case/" + "n" * (longest + 1)))


def wrong_arguments():
    files = ["old", "A.delta", "case/image"]
    for args in [[], ["patch", *files], ["patch", *files, "-1"], ["rebuild", *files, "8G"]]:
        assert refusal(*args, code=2).startswith("usage: demo")


CASES = [
    killed_inside_a_copy,
    killed_inside_a_run,
    partial_result_that_is_damaged_after_a_kill,
    partial_result_that_is_damaged_during_a_run,
    folder_that_is_copied_with_hard_links,
    partial_result_that_is_a_link,
    working_folder_that_is_a_link,
    target_that_is_made_private,
    target_whose_access_list_changes,
    read_only_target,
    records_that_are_padded_with_zeros,
    finished_update_in_place_that_is_repeated,
    target_with_a_long_name,
    wrong_arguments,
]

# Only root can give a file to another user.
if os.geteuid() == 0:
    CASES += [working_folder_of_another_user, target_that_another_user_creates]

with demo.built():
    make_versions()
    for case in CASES:
        os.mkdir("case")
        case()
        shutil.rmtree("case")
