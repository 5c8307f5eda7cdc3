#!/usr/bin/env python3
"""Moves a tree under a writer that was started by `script`."""
import os
import sys
import time

sys.dont_write_bytecode = True
from helpers import *

# Its output soon fills the terminal, unless `script` goes on reading that.
CHATTY = frame_writer(SAVE_FRAME, 'print("x" * 89, flush=True)', "time.sleep(0.02)")

for place in [Cron, Terminal]:
    new_lab(place.__name__)
    writer = place('script -q -c "exec WRITER" session.txt', CHATTY)
    writer.started.append(writer.parent)
    code, output = outcome_of(move_command(writer, "--patience", "3s"))
    time.sleep(10)
    assert not is_stopped(writer.parent), output
    assert place is Cron or b"Stopped" not in writer.screen, output
    expect_more_frames()
    assert code == 3, output
    writer.close()


def ancestors(pid):
    while pid != os.getpid():
        yield pid
        pid = int(status_of(pid)[1])


# Wherever `script` is, and whichever process is given as the writer, nothing is left stopped. Only
# its own child can't be frozen. `generation` counts up from the real writer.
for number, (line, generation, is_held_back) in enumerate(
    [
        ('script -q -c "exec WRITER" session.txt', 0, True),
        ('script -q -c "exec WRITER" session.txt', 1, True),
        ('/usr/bin/script -q -c "exec WRITER" session.txt; true', 2, True),
        ('script -q -c "WRITER; exit" session.txt', 1, True),
        ('script -q -c "WRITER; exit" session.txt', 0, False),
        ("printf '#!/bin/sh\\nWRITER; exit' > script; chmod +x script; ./script", 0, False),
    ]
):
    new_lab(f"lab{number}")
    writer = Cron(line, CHATTY)
    lineage = list(ancestors(writer.pid))
    writer.started, writer.pid = lineage[::-1], lineage[generation]
    code, output = outcome_of(move_command(writer, "--patience", "0s" if is_held_back else "1m"))
    time.sleep(0.2)
    assert not any(is_stopped(pid) for pid in lineage), (line, generation, output)
    expect_more_frames()
    assert code == (3 if is_held_back else 0), (line, generation, output)
    if is_held_back:
        assert any(f"warning: process {pid} (script) " in output.split("pass 1")[0] for pid in lineage), output
        assert "woke" not in output, output
    writer.close()
