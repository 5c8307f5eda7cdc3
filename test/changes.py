#!/usr/bin/env python3
"""Changes a file after it has been copied, and checks that the change is in the new tree."""
import mmap
import os
import sys
import tempfile
import time

sys.dont_write_bytecode = True
from helpers import *


def add_in_mapping(file):
    with mmap.mmap(file, 0) as pixels:
        pixels[0] += 1


writer = start(["sleep", "600"])
new_lab("ram disk")
with tempfile.TemporaryDirectory(dir="/dev/shm" if os.access("/dev/shm", os.W_OK) else ".") as disk:
    os.rmdir("old")
    os.symlink(disk, "old")
    write("old/sum.raw", b"pixels")
    time.sleep(0.1)
    expect(3, move_command(writer, "--max-pause", "1us", "--patience", "0s"))
    with open("old/sum.raw", "r+b") as file:
        add_in_mapping(file.fileno())
    expect(0, move_command(writer))
    assert describe("new") == describe("old")
