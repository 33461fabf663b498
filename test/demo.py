"""Builds and runs the demo for the scripts beside this file. It isn't a script itself."""
import collections
import contextlib
import filecmp
import os
import subprocess
import tempfile

MIB = 1 << 20

Cost = collections.namedtuple("Cost", "seconds written_mib")


@contextlib.contextmanager
def built():
    """Goes to a temporary folder that holds only the built demo."""
    with tempfile.TemporaryDirectory() as folder:
        subprocess.run(["stet", "build", "demo/main.stet", "-o", f"{folder}/demo"], check=True)
        os.chdir(folder)
        os.umask(0o022)
        yield


def start(*args, **options):
    return subprocess.Popen(["./demo", *map(str, args)], **options)


def run(*args):
    """It has to succeed. Returns the processor time that it took, and how many whole MiB it wrote."""
    with start(*args) as process:
        os.waitid(os.P_PID, process.pid, os.WEXITED | os.WNOWAIT)
        with open(f"/proc/{process.pid}/io") as file:
            written = int(dict(line.split(":") for line in file)["wchar"])
        before = children_seconds()
    assert process.returncode == 0, args
    return Cost(children_seconds() - before, written // MIB)


def children_seconds():
    times = os.times()
    return times.children_user + times.children_system


def write_sparse(name, pieces):
    """Each piece is an offset and the bytes that go there."""
    with open(name, "wb") as file:
        for offset, data in pieces:
            file.seek(offset)
            file.write(data)


def are_equal(first, second):
    filecmp.clear_cache()
    return filecmp.cmp(first, second, shallow=False)
