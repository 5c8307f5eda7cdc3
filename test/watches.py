#!/usr/bin/env python3
"""Moves a tree in which a folder is watched through inotify."""
import os
import sys
import threading

sys.dont_write_bytecode = True
from helpers import *

WATCH = """
import ctypes
libc, IN_CLOSE_WRITE = ctypes.CDLL(None), 8
events = libc.inotify_init()
assert libc.inotify_add_watch(events, b"link/triggers", IN_CLOSE_WRITE) > 0
print("watching", flush=True)
"""

# Saves a frame at each write in that folder.
TRIGGERED = frame_writer("os.read(events, 4096)", SAVE_FRAME, setup=WATCH)


def send_triggers(path):
    while not has_finished.wait(0.5):
        write(path)


new_lab("triggered")
os.mkdir("old/triggers")
writer, has_finished = start_when_ready(TRIGGERED), threading.Event()
threading.Thread(target=send_triggers, args=[os.path.abspath("link/triggers/go")], daemon=True).start()
reason = expect(3, move_command(writer, "--patience", "3s")).partition("backed off: ")[2]
assert reason.startswith(f"process {writer.pid} ") and "old/triggers" in reason, reason
assert os.readlink("link") == "old"
expect_more_frames()
has_finished.set()

new_lab("a stranger's watch")
os.mkdir("old/triggers")
start_when_ready(TRIGGERED)
expect(0, move_command(start(["sleep", "600"])))
