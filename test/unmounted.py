#!/usr/bin/env python3
"""Puts other folders at the original's path after a move, as unmounting its disk would."""
import os
import shutil
import sys

sys.dont_write_bytecode = True
from helpers import *

writer = start(["sleep", "600"])


def expect_no_original():
    for command in ["verify", "rescue"]:
        expect(2, [PROGRAM, command, "new"], "no longer there")
    assert expect(0, [PROGRAM, "status", "new"]).endswith("The original is no longer there.\n")


os.makedirs("point/old")
os.makedirs("mnt/old")
write("mnt/old/a", b"frame")
os.symlink("mnt/old", "link")
expect(0, move_command(writer, tree="mnt/old"))
write("mnt/old/late", b"late frame")

os.rename("mnt", "away")
os.rename("point", "mnt")
expect_no_original()
write("mnt/old/a", b"frame")
expect_no_original()

os.rename("mnt", "point")
os.rename("away", "mnt")
expect(4, [PROGRAM, "verify", "new"], "late: late")

# A disk such as ext4 gives a freed inode number to the next folder.
shutil.rmtree("mnt/old")
os.mkdir("mnt/old")
expect_no_original()
