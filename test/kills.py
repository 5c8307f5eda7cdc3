#!/usr/bin/env python3
"""Kills and hangs the migrator and its watchdog while the microscope is frozen."""
import itertools
import os
import random
import signal
import subprocess
import sys
import time

sys.dont_write_bytecode = True
from helpers import *

lab_numbers = itertools.count()


def busy_lab():
    """Has enough names that the scan in a pause is long enough to catch."""
    new_lab(f"lab{next(lab_numbers)}")
    for stack in range(10):
        os.mkdir(f"old/{stack}")
        write(f"old/{stack}/0", b"pixels")
        for frame in range(1, 500):
            os.link(f"old/{stack}/0", f"old/{stack}/{frame}")
    return start_microscope()


def hung_in_pause(limit):
    """Returns a frozen microscope, a migrator that's been stopped before the switch, and its watchdog."""
    for _ in range(20):
        microscope = busy_lab()
        migrator = start(move_command(microscope, "--max-pause", limit), stdout=subprocess.PIPE, process_group=0)
        wait_until(lambda: is_stopped(microscope.pid) or migrator.poll() is not None)
        migrator.send_signal(signal.SIGSTOP)
        wait_until(lambda: migrator.poll() is not None or is_stopped(migrator.pid))
        if is_stopped(microscope.pid) and not is_switched():
            (watchdog,) = children_of(migrator.pid)
            return microscope, migrator, watchdog
        migrator.kill()
        microscope.kill()
    raise AssertionError("no pause was caught")


def children_of(parent):
    for pid in filter(str.isdigit, os.listdir("/proc")):
        try:
            if int(status_of(pid)[1]) == parent:
                yield int(pid)
        except OSError:
            pass


def finish(microscope):
    expect(0, move_command(microscope))
    assert is_switched() and not is_stopped(microscope.pid)
    stop_microscope(microscope)


# A killed migrator's writer is woken at once, and not at the limit. That holds even when a shutdown
# signals the watchdog too.
microscope, migrator, watchdog = hung_in_pause("600s")
for kind in [signal.SIGTERM, signal.SIGHUP, signal.SIGINT, signal.SIGQUIT]:
    os.kill(watchdog, kind)
migrator.kill()
wait_until(lambda: not is_stopped(microscope.pid), 10)
assert not is_switched()
finish(microscope)

# A shell's `kill -9 %1` goes to the migrator's whole group, which the watchdog mustn't be in.
microscope, migrator, _ = hung_in_pause("600s")
os.killpg(migrator.pid, signal.SIGKILL)
wait_until(lambda: not is_stopped(microscope.pid), 10)
migrator.wait()
finish(microscope)

# A hung migrator's writer is woken at the limit, and the late migrator has to start its pause over.
microscope, migrator, _ = hung_in_pause("5s")
wait_until(lambda: not is_stopped(microscope.pid), 7)
assert not os.path.lexists("link.relocating")
time.sleep(0.3)
migrator.send_signal(signal.SIGCONT)
output = migrator.communicate(timeout=300)[0]
assert migrator.returncode == 0 and "woke the writer" in output, output
stop_microscope(microscope)

# Without its watchdog, the migrator wakes the writer itself.
microscope, migrator, watchdog = hung_in_pause("600s")
os.kill(watchdog, signal.SIGKILL)
migrator.send_signal(signal.SIGCONT)
migrator.wait(timeout=300)
assert not is_stopped(microscope.pid)
finish(microscope)

# If both are killed, status says so and the next run wakes it.
microscope, migrator, watchdog = hung_in_pause("600s")
os.kill(watchdog, signal.SIGKILL)
migrator.kill()
migrator.wait()
expect(3, [PROGRAM, "status", "new"], f"wakes process {microscope.pid}")
finish(microscope)

# Each run is killed a little later than the last, until one gets through.
microscope = busy_lab()
delay = 0.005
while not is_switched():
    migrator = start(move_command(microscope), stdout=subprocess.DEVNULL)
    time.sleep(delay)
    migrator.kill()
    assert migrator.wait() in (0, -signal.SIGKILL)
    wait_until(lambda: not is_stopped(microscope.pid), 10)
    assert len(os.listdir("link/9")) == 500
    delay *= random.uniform(1.1, 1.4)
finish(microscope)
