#!/usr/bin/env python3
"""Keeps logs of real moves, which succeed, back off, are killed or can't write all that they print."""
import os
import re
import resource
import subprocess
import sys
import time

sys.dont_write_bytecode = True
from helpers import *

LOG = ["--log", "move.log"]
STARTED = "started: old -> new"
DATED = re.compile(r"(\d{4}-\d\d-\d\dT\d\d:\d\d:\d\d\.\d{3}Z) (.*)\n")


def dated_lines():
    with open("move.log") as file:
        return [DATED.fullmatch(line).groups() for line in file]


def log_lines():
    return [line for _, line in dated_lines()]


def froze(writer):
    return f"froze the writer (process {writer.pid})"


def expect_logged(code, writer, *options):
    """Runs a move, checks all that it adds to the log, and returns those lines."""
    expected = log_lines() if os.path.exists("move.log") else []
    first = len(expected)
    streams = {"stdout": subprocess.PIPE, "stderr": subprocess.STDOUT}
    result = subprocess.run(move_command(writer, *LOG, *options), **streams, text=True, timeout=300)
    assert result.returncode == code, result
    expected.append(STARTED)
    for line in result.stdout.splitlines():
        if line.startswith(("switched: ", "woke the writer within ")):
            expected.append(froze(writer))
        expected.append(line)
    expected.append(f"ended: exit code {code}")
    assert log_lines() == expected, (log_lines(), expected)
    return expected[first:]


new_lab("rehearsal")
microscope = start_microscope()
time.sleep(0.5)
expect_logged(0, microscope)
status = expect(0, [PROGRAM, "status", "new"]).splitlines()
last_freeze = [date for date, line in dated_lines() if line == froze(microscope)][-1]
assert last_freeze == status[0].split()[-1][:23] + "Z", (last_freeze, status)
assert expect_logged(0, microscope)[1:-1] == status

# The file that the output goes to would get each line twice, but a device keeps nothing.
with open("output", "w") as output:
    assert subprocess.run(move_command(microscope, "--log", "output"), stdout=output, stderr=subprocess.DEVNULL).returncode == 2
assert os.path.getsize("output") == 0
assert expect(0, move_command(microscope, "--log", "/dev/null")).splitlines() == status
expect(2, move_command(microscope, "--log", "/dev/full"), "/dev/full: the disk is full")
stop_microscope(microscope)

# If the output goes to a full disk, the log still has it, and has the exit code that results.
for usual_code, code in [(0, 101), (4, 4)]:
    status = expect(usual_code, [PROGRAM, "status", "new"]).splitlines()
    with open("/dev/full", "w") as full:
        plain, logged = (
            subprocess.run(move_command(microscope, *options), stdout=full, stderr=subprocess.PIPE, text=True)
            for options in [[], LOG]
        )
    assert plain.returncode == logged.returncode == code and plain.stderr == logged.stderr, (plain, logged)
    ending = [STARTED, *status, plain.stderr.splitlines()[-1], f"ended: exit code {code}"]
    assert log_lines()[-len(ending) :] == ending, log_lines()
    write("old/late.tif")

new_lab("backs off")
microscope = start_microscope("--habit", "keeps-log-open")
first_run = expect_logged(3, microscope, "--patience", "2s")
assert first_run[1].startswith("warning: ") and froze(microscope) not in first_run, first_run
assert any(line.startswith("relocate: backed off: ") for line in first_run), first_run
before = dated_lines()
migrator = start(move_command(microscope, *LOG, "--patience", "1m"), stdout=subprocess.PIPE, stderr=subprocess.DEVNULL)
assert any(line.startswith("waiting: ") for line in migrator.stdout)
migrator.kill()
migrator.wait()
second_run = log_lines()[len(before):]
assert dated_lines()[: len(before)] == before and second_run[0] == STARTED, second_run
assert {"pass 1", "waiting"} <= {line.partition(":")[0] for line in second_run}, second_run
assert not any(line.startswith("ended") for line in second_run), second_run
stop_microscope(microscope)

# A process can't be stopped while it waits for a child to start, and this child waits for the pipe.
new_lab("two pauses")
os.mkfifo("pipe")
spawn = "os.posix_spawnp('true', ['true'], {}, file_actions=[(os.POSIX_SPAWN_OPEN, 0, 'pipe', os.O_RDONLY, 0)])"
writer = start([sys.executable, "-S", "-c", f"import os; print(flush=True); {spawn}"], stdout=subprocess.PIPE)
try:
    writer.stdout.readline()
    wait_until(lambda: status_of(writer.pid)[0] == "D")
    assert expect_logged(3, writer, "--max-tries", "2", "--max-pause", "3s").count(froze(writer)) == 2
finally:
    os.close(os.open("pipe", os.O_RDWR))

# The limit on a file's size leaves the log room for one line, and is more than any frame needs.
new_lab("log fails")
microscope = start_microscope()
held = b"kept\n" * (1 << 22)
write("move.log", held)
limit = len(held) + len(f"2027-01-07T04:37:58.476Z {STARTED}\n")
output = expect(0, move_command(microscope, *LOG), preexec_fn=lambda: resource.setrlimit(resource.RLIMIT_FSIZE, (limit, limit)))
assert output.count("the log is incomplete: move.log: it's too large") == 1 and is_switched(), output
with open("move.log", "rb") as file:
    assert file.read(len(held)) == held and DATED.fullmatch(file.read().decode())[2] == STARTED
stop_microscope(microscope)

# Whatever is in the way of the journal, it's that which is blamed.
for number, (code, spoil) in enumerate(
    [
        (1, lambda: (os.mkdir("new.relocation", 0o700), os.mkdir("new.relocation/journal.json"))),
        (1, lambda: os.mkfifo("new.relocation")),
        (2, lambda: (os.mkdir("new.relocation"), os.symlink("/dev/zero", "new.relocation/journal.json"))),
    ]
):
    new_lab(f"spoiled journal {number}")
    spoil()
    assert "new.relocation" in expect_logged(code, start(["sleep", "600"]))[1]

# The warning that one of the move's own folders isn't private is logged like any other line.
for number, folder in enumerate(["new.relocation", "new.relocation/workspace"]):
    new_lab(f"open folder {number}")
    writer = start(["sleep", "600"])
    expect_logged(3, writer, *copy_only())
    os.chmod(folder, 0o755)
    assert f'{folder}" should be private' in expect_logged(0, writer)[1]
