#!/usr/bin/env python3
"""Moves a tree in which a folder is watched through inotify."""
import os
import subprocess
import sys
import threading

sys.dont_write_bytecode = True
from helpers import *

# Saves a frame at each write to the path that it's given.
TRIGGERED = """
import ctypes, os, sys
libc, IN_CLOSE_WRITE = ctypes.CDLL(None), 8
events = libc.inotify_init()
assert libc.inotify_add_watch(events, sys.argv[1].encode(), IN_CLOSE_WRITE) > 0
print("watching", flush=True)
for frame in range(6000):
    os.read(events, 4096)
    open(f"link/{frame}", "w").close()
"""


def start_watcher(path):
    watcher = start([sys.executable, "-c", TRIGGERED, path], stdout=subprocess.PIPE)
    assert watcher.stdout.readline() == "watching\n"
    return watcher


def send_triggers(path):
    while not has_finished.wait(0.5):
        write(path)


new_lab("triggered")
os.mkdir("old/triggers")
writer, has_finished = start_watcher("link/triggers"), threading.Event()
threading.Thread(target=send_triggers, args=[os.path.abspath("link/triggers/go")], daemon=True).start()
reason = expect(3, move_command(writer, "--patience", "3s")).partition("backed off: ")[2]
assert reason.startswith(f"process {writer.pid} ") and "old/triggers" in reason, reason
assert os.readlink("link") == "old"
expect_more_frames()
has_finished.set()

new_lab("a stranger's watch")
os.mkdir("old/triggers")
start_watcher("link/triggers")
expect(0, move_command(start(["sleep", "600"])))
