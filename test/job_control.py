#!/usr/bin/env python3
"""Moves a tree under a writer that a shell is waiting for, with and without job control."""
import itertools
import os
import sys
import time

sys.dont_write_bytecode = True
from helpers import *

# A busy machine's move may outlast the frames, so it then waits to be told.
SIXTY_FRAMES = frame_writer(
    SAVE_FRAME, "time.sleep(0.1)", frames=60, ending='while not os.path.exists("enough"): time.sleep(0.01)'
)

# It says how the writer ended, and how many frames there were by then.
NEXT_STEP = 'echo "next $? after $(ls link/ | wc -l)" > said; mv said next'


def next_step_said():
    wait_until(lambda: os.path.exists("next"))
    with open("next") as file:
        return file.read().strip()


for number, line in enumerate(["set -m; WRITER", "set -m; WRITER & wait $!", "WRITER", "WRITER & wait $!"]):
    new_lab(f"sixty{number}")
    writer = Cron(f"{line}; {NEXT_STEP}", SIXTY_FRAMES)
    time.sleep(1)
    code, output = outcome_of(move_command(writer, "--patience", "3s"))
    write("enough")
    assert next_step_said() == "next 0 after 60", (line, next_step_said(), output)
    assert code == (3 if "set -m" in line else 0), (line, output)
    writer.close()

UNTIL_TOLD = frame_writer('if os.path.exists("enough"): break', SAVE_FRAME, "time.sleep(0.01)")
OTHER_STEP = "sh -c 'for _ in $(seq 6000); do [ -e enough ] && break; sleep 0.01; done'"
STARTS = ["WRITER", "WRITER & wait $!", f"WRITER & {OTHER_STEP}; wait $!"]


def check(name, launch, is_held_back):
    """Whether or not the link is switched, the writer and the shell go on as if there had been no move."""
    new_lab(name)
    writer = launch()
    expect_more_frames()
    code, output = outcome_of(move_command(writer, "--patience", "0s" if is_held_back else "1m"))
    time.sleep(0.1)
    assert not os.path.exists("next"), (name, next_step_said(), output)
    expect_more_frames()
    write("enough")
    assert next_step_said() == f"next 0 after {len(os.listdir('link'))}", (name, next_step_said(), output)

    assert code == (3 if is_held_back else 0), (name, output)
    if is_held_back:
        assert f"warning: process {writer.parent} " in output[: output.index("pass 1")], (name, output)
        assert f"backed off: process {writer.parent} " in output and "woke" not in output, (name, output)
    writer.close()


def typed_script(line, shell, ending):
    write("run.sh", line.replace("WRITER", f"{sys.executable} writer.py").encode())
    return Terminal(f"{shell} run.sh {ending}", UNTIL_TOLD)


def script_as_writer(line):
    launch = Cron(line, UNTIL_TOLD)
    launch.pid = launch.shell
    return launch


for shell, options, (number, begin) in itertools.product(["bash", "dash"], ["set +m", "set -m"], enumerate(STARTS)):
    name, line = f"{shell}, {options}, start {number}", f"{options}; {begin}; {NEXT_STEP}"
    has_jobs = options == "set -m"
    check(f"{name}, typed", lambda: typed_script(line, shell, ""), has_jobs)
    if shell == "bash" or not has_jobs:  # dash only has job control in the foreground of a terminal.
        check(f"{name}, typed with &", lambda: typed_script(line, shell, "&"), has_jobs)
        check(f"{name}, by cron", lambda: Cron(line, UNTIL_TOLD, shell), has_jobs)

for shell in ["bash", "dash"]:
    check(f"{shell}, wait at a prompt", lambda: Terminal(f"{STARTS[1]}; {NEXT_STEP}", UNTIL_TOLD, shell), True)
check("another job at a prompt", lambda: Terminal(f"{STARTS[2]}; {NEXT_STEP}", UNTIL_TOLD), False)

# A group or a session of its own doesn't make the writer a job.
for call in ["setpgrp", "setsid"]:
    code = f"os.{call}()\n{UNTIL_TOLD}"
    check(f"{call} in a script", lambda: Cron(f"WRITER; {NEXT_STEP}", code), False)

# A parent doesn't have to be a shell. This one ends as soon as its wait does.
SERVICE = "import os, subprocess, sys; child = subprocess.Popen(sys.argv[1:], process_group={}).pid; {}"
for group, (number, (wait, is_held_back)) in itertools.product(
    [0, None],
    enumerate(
        [
            ("os.waitpid(child, 0)", False),
            ("os.waitid(os.P_PID, child, os.WEXITED)", False),
            ("os.waitpid(child, os.WUNTRACED)", True),
            ("os.waitid(os.P_PID, child, os.WEXITED | os.WSTOPPED)", True),
        ]
    ),
):
    line = f"{sys.executable} -c '{SERVICE.format(group, wait)}' WRITER; {NEXT_STEP}"
    check(f"service, group {group}, wait {number}", lambda: Cron(line, UNTIL_TOLD), is_held_back)

# The way out that the message gives. The script is then frozen too, before the writer.
for number, begin in enumerate(STARTS):
    check(f"the script's pid, start {number}", lambda: script_as_writer(f"set -m; {begin}; {NEXT_STEP}"), False)
