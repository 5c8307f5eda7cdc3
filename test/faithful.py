#!/usr/bin/env python3
"""Moves a tree of awkward things on a real disk, and compares the copy with the original."""
import os
import socket
import struct
import sys

sys.dont_write_bytecode = True
from helpers import *

writer = start(["sleep", "600"])

new_lab("awkward")
for folder in ["old/day1/stack", "old/empty", "old/shared", "old/sealed"]:
    os.makedirs(folder)
write("old/day1/stack/z0.tif", os.urandom(3_000_001))
write(b"old/not utf-8 \xff\xfe", b"a")
write("old/new\nline", b"b")
write("old/" + "n" * 255, b"c")
write("old/nothing")
write("old/zeros", bytes(1 << 20))
write("old/sealed/tool", b"d")
write("old/shared/first", b"e")
with open("old/mosaic.raw", "wb") as mosaic:
    mosaic.truncate(200 << 20)
    mosaic.seek(100 << 20)
    mosaic.write(b"tile")
os.link("old/day1/stack/z0.tif", "old/best.tif")
os.link("old/shared/first", "old/shared/second")
os.symlink("day1/./stack/", "old/latest")
os.symlink(b"nowhere \xff", b"old/dangling")
os.link("old/latest", "old/latest too", follow_symlinks=False)
os.mkfifo("old/trigger", 0o662)
if os.getuid() == 0:
    for path in ["old/sealed/tool", "old/shared", "old/shared/first", "old/dangling"]:
        os.chown(path, 1234, 4321, follow_symlinks=False)
os.utime("old/nothing", ns=(1, -86_400_000_000_001))
os.utime("old/dangling", ns=(5, 123_456_789), follow_symlinks=False)
for path, mode in [("old/sealed/tool", 0o6555), ("old/sealed", 0o555), ("old/shared", 0o3777), ("old", 0o555)]:
    os.chmod(path, mode)

original, untouched = describe("old"), change_times("old")
expect(0, move_command(writer), "moved")
assert is_switched() and describe("new") == original and describe("old") == original
assert os.stat("new/mosaic.raw").st_blocks < 100
assert os.stat("new/zeros").st_blocks * 512 >= os.stat("old/zeros").st_blocks * 512
assert sorted(os.listdir(".")) == ["link", "new", "new.relocation", "old"]
expect(0, move_command(writer), "moved")
assert change_times("old") == untouched

# A rescue of every file is as faithful. No name can break its line, or be too long for a suffix.
os.rename("new", "moved")
os.mkdir("new")
write("new/" + "n" * 255, b"mine")
os.utime("new/" + "n" * 255, (0, 0))
output = expect(0, [PROGRAM, "rescue", "new"], "rescued: new\\x0aline -> new\\x0aline\n")
assert "rescued: not utf-8 \\x{ff}\\x{fe} -> " in output
os.rename("new/" + "n" * 247 + ".rescued", "new/" + "n" * 255)
left_out = {b"", b"empty", b"latest", b"latest too", b"dangling", b"trigger"}
assert describe("new") | {b"": None} == {path: facts for path, facts in original.items() if path not in left_out} | {b"": None}
assert os.stat("new/mosaic.raw").st_blocks < 100 and change_times("old") == untouched
expect(0, [PROGRAM, "verify", "new"], "The original can be deleted.")
for top in ["old", "new", "moved"]:  # So that the test's folder can be removed.
    os.chmod(top, 0o755)
    os.chmod(f"{top}/sealed", 0o755)

new_lab("attributes")
os.mkdir("old/day1")
for name in ["old/day1/plain", "old/day1/tagged", "old/day1/untagged"]:
    write(name, b"pixels")
entries = [(1, 7, -1), (2, 6, 1234), (4, 0, -1), (16, 6, -1), (32, 0, -1)]  # User 1234 may write.
acl = struct.pack("<I", 2) + b"".join(struct.pack("<HHi", *entry) for entry in entries)
try:
    for path in ["old/day1", "old/day1/tagged", "old/day1/untagged"]:
        os.setxattr(path, "user.objective", b"63x")
        os.setxattr(path, "system.posix_acl_access", acl)
    os.setxattr(".", "system.posix_acl_default", acl)  # The copy mustn't inherit this.
    os.setxattr("old/day1", "system.posix_acl_default", acl)
except OSError as error:
    print("this disk has no extended attributes:", error)
else:
    copy_without_switching(writer)
    for path in ["old/day1", "old/day1/untagged"]:
        os.removexattr(path, "user.objective")
    os.removexattr("old/day1/tagged", "system.posix_acl_access")
    expect(0, move_command(writer))
    assert describe("new") == describe("old")
    os.rename("new/day1", "lost")
    expect(0, [PROGRAM, "rescue", "new"])
    assert describe("new/day1") == describe("old/day1")

# A file that was laid out in zeros gets its holes after it has been copied.
new_lab("punched")
write("old/stack.raw", b"frame" + bytes(8 << 20))
copy_without_switching(writer)
os.truncate("old/stack.raw", 5)
os.truncate("old/stack.raw", 8 << 20)
expect(0, move_command(writer))
assert describe("new") == describe("old") and os.stat("new/stack.raw").st_blocks < 100

new_lab("socket")
socket.socket(socket.AF_UNIX).bind("old/control")
expect(2, move_command(writer), "control is a socket")
assert not is_switched()

expect(0, [PROGRAM, "--help"], "usage")
