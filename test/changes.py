#!/usr/bin/env python3
"""Changes files in each way after they've been copied, and checks that the new tree has the changes."""
import mmap
import os
import sys
import tempfile
import time

sys.dont_write_bytecode = True
from helpers import *


def add_in_mapping(file):
    with mmap.mmap(file, 0) as pixels:
        pixels[0] += 1


def store_in_mapping(file):
    with mmap.mmap(file, 0) as pixels:
        pixels[0] = 1


def overwrite(file):
    os.pwrite(file, b"P", 0)


def overwrite_keeping_time(file):
    before = os.fstat(file)
    overwrite(file)
    os.utime(file, ns=(before.st_atime_ns, before.st_mtime_ns))


def blank(file):
    size = os.fstat(file).st_size
    os.ftruncate(file, 0)
    os.ftruncate(file, size)


changes = [add_in_mapping, store_in_mapping, overwrite, overwrite_keeping_time, blank]
writer = start(["sleep", "600"])
for number, place in enumerate([".", "/dev/shm"] if os.access("/dev/shm", os.W_OK) else ["."]):
    new_lab(f"lab{number}")
    with tempfile.TemporaryDirectory(dir=place) as disk:
        os.rmdir("old")
        os.symlink(disk, "old")
        for change in changes:
            write(f"old/{change.__name__}", b"pixels")
        time.sleep(0.1)  # A file that has only just changed is read again anyway.
        copy_without_switching(writer)

        for change in changes:
            with open(f"old/{change.__name__}", "r+b") as file:
                change(file.fileno())
        expect(0, move_command(writer))
        original = describe("old")
        stale = [path for path, facts in describe("new").items() if facts != original.pop(path)]
        assert not stale and not original, (place, stale, original)
