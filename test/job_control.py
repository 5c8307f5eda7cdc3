#!/usr/bin/env python3
"""Moves a tree under a writer that a shell is waiting for, with and without job control."""
import os
import sys
import time

sys.dont_write_bytecode = True
from helpers import *

SIXTY_FRAMES = b"""
import os, time
os.symlink(str(os.getpid()), "pid")
for frame in range(60):
    open(f"link/{frame}", "w").close()
    time.sleep(0.1)
"""

# It says how the writer ended, and how many frames there were by then.
NEXT_STEP = 'echo "next $? after $(ls link/ | wc -l)" > said; mv said next'


def next_step_said():
    wait_until(lambda: os.path.exists("next"))
    with open("next") as file:
        return file.read().strip()


for number, line in enumerate(["set -m; WRITER", "set -m; WRITER & wait $!", "WRITER", "WRITER & wait $!"]):
    new_lab(f"sixty{number}")
    writer = Cron(f"{line}; {NEXT_STEP}", SIXTY_FRAMES)
    time.sleep(1)
    code, output = outcome_of(move_command(writer, "--patience", "3s"))
    assert next_step_said() == "next 0 after 60", (line, next_step_said(), output)
    assert code == (3 if "set -m" in line else 0), (line, output)
    writer.close()
