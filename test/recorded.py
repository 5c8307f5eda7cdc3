#!/usr/bin/env python3
"""Moves a tree under a writer whose session `script` is recording."""
import os
import sys
import time

sys.dont_write_bytecode = True
from helpers import *

# Its output soon fills the terminal, unless `script` goes on reading that.
CHATTY = b"""
import os, time
os.symlink(str(os.getpid()), "pid")
for frame in range(6000):
    open(f"link/{frame}", "w").close()
    print("x" * 89, flush=True)
    time.sleep(0.02)
"""

for place in [Cron, Terminal]:
    new_lab(place.__name__)
    writer = place('script -q -c "exec WRITER" session.txt', CHATTY)
    writer.started.append(writer.parent)
    code, output = outcome_of(move_command(writer, "--patience", "3s"))
    time.sleep(10)
    assert not is_stopped(writer.parent), output
    assert place is Cron or b"Stopped" not in writer.screen, output
    expect_more_frames()
    assert code == 3, output
    writer.close()
