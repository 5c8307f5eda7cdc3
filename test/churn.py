#!/usr/bin/env python3
"""Moves a tree under a writer that renames, links and overwrites at random.

The writer does everything twice, through the link and in a twin that nobody moves. In the end the
two have to match.
"""
import os
import random
import signal
import subprocess
import sys
import time

sys.dont_write_bytecode = True
from helpers import *


def overwrite(path, offset, data):
    file = os.open(path, os.O_WRONLY | os.O_CREAT | os.O_NOFOLLOW, 0o644)
    os.pwrite(file, data, offset)
    os.close(file)


def churn(seed):
    rng, stopping = random.Random(seed), []
    signal.signal(signal.SIGTERM, lambda *_: stopping.append(True))
    print(flush=True)
    while not stopping:
        one, other = ("/".join(rng.choices("abcd", k=rng.randint(1, 4))) for _ in range(2))
        offset, data = rng.choice([0, 5000, 70000]), rng.choice([rng.randbytes(3000), bytes(9000)])
        step = rng.choices(
            [
                lambda top: os.makedirs(f"{top}/{one}"),
                lambda top: overwrite(f"{top}/{one}", offset, data),
                lambda top: os.rename(f"{top}/{one}", f"{top}/{other}"),
                lambda top: os.link(f"{top}/{one}", f"{top}/{other}", follow_symlinks=False),
                lambda top: os.symlink(f"no/{other}", f"{top}/{one}"),
                lambda top: os.chmod(f"{top}/{one}", 0o700 + offset % 64),
                lambda top: os.unlink(f"{top}/{one}"),
                lambda top: os.rmdir(f"{top}/{one}"),
            ],
            weights=[3, 3, 8, 3, 1, 1, 5, 5],
        )[0]
        for top in ["link", "twin"]:
            try:
                step(top)
            except OSError:
                pass
        time.sleep(0.0002)


def without_times(top):
    return {path: about._replace(modified=None) for path, about in describe(top).items()}


if sys.argv[1:]:
    churn(int(sys.argv[1]))
    sys.exit()

for seed in range(3):
    new_lab(f"lab{seed}")
    os.mkdir("twin")
    writer = start([sys.executable, __file__, str(seed)], stdout=subprocess.PIPE)
    writer.stdout.readline()
    time.sleep(0.3)

    copy_without_switching(writer, patience="1s")
    expect(0, move_command(writer, "--max-tries", "100"))
    writer.terminate()
    assert writer.wait() == 0
    assert is_switched() and without_times("new") == without_times("twin"), f"seed {seed}"
