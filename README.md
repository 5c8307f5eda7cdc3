# relocate

Moves a microscopy data tree to another disk while images are still arriving. It copies in repeated
passes, freezes the writer for a moment to copy the last changes, switches the link that the writer
writes through, and wakes it. The original is never changed or deleted. It's for Linux.

Build it with `stet build`, which writes tmp/main, and install that file as `relocate`.

## A rehearsal

In an empty folder:

    mkdir old && ln -s old current
    relocate microscope current &
    sleep 3
    relocate move old new --link current --pid $!
    kill $! && wait $!
    relocate status new

The pretend microscope renames folders, makes hard and symbolic links, appends to a log and edits a
sparse mosaic. When it's stopped, it prints its longest stall and checks that every frame is there.
To see a move back off, give it `--habit keeps-log-open`, and give the move `--patience 5s`. With
`--habit remembers-real-path`, it goes on writing to the old tree, which the move then reports.

## A real move

    relocate move TREE DESTINATION --link LINK --pid PID --max-pause 2s

Run it as root, or as the user who owns the files and the writer. DESTINATION is a new name, so for
a disk mounted at /mnt/big, give /mnt/big/data. `relocate move --help` lists the options.

It's safe to interrupt at any time. Run it again to carry on, which is also what to do after a crash
or an error. **Before you delete the original,** let a few more images arrive and run
`relocate status DESTINATION`, which lists whatever has been written to the old tree since.

| Exit code | Meaning |
|-|-|
| 0 | Moved. |
| 1 | An error, such as a full disk. `status` says where the link leads. |
| 2 | Refused, for the reason that it prints. |
| 3 | Not switched. A move has backed off, and says why. |
| 4 | Moved, but something has written to the old tree since. |

## How it works

- **Passes** follow files by inode, so a renamed folder costs one rename. They keep hard and symbolic
  links, holes, named pipes, modes, owners, times, ACLs and `user.*` attributes. Each file that's
  written is synced, read back and checked against a checksum of the original.
- **The journal** and the unfinished copy are in DESTINATION.relocation. The copy takes its real name
  once it's complete. Only the journal stays, for `status`.
- **The forecast** adds the time to scan, to copy new data at the measured rates, and to read changing
  files again. The writer is only frozen if half as much again would fit in `--max-pause`.
- **The /proc check** looks for open files, mappings, and working and root folders in the old tree.
  The writer and its descendants may have none, and other processes may have nothing open to write.
- **The watchdog** is a second process, and it's what stops the writer. It wakes it at the limit, or
  at once if the migrator dies. It first removes the staged link that the switch would rename, so a
  migrator that's late can't switch under a running writer.

## What to expect

On one SSD-backed virtual machine, 500,000 files and 8 GB moved in 80 s and 600 MB of memory, under
a writer of 40 MB/s. The pause was 2.5 s. It includes a scan, at about 3 µs a file, so a tree that
large needs more than the default limit. A small tree's pause is some tens of milliseconds.

- A file that changes is read again in full, holes included. So the move backs off from a single
  huge file that never rests.
- If the migrator and the watchdog are both killed in a pause, the writer stays frozen until the
  next `move`, or `kill -CONT`. The watchdog is also held up if the link's own disk hangs.
- Writers on other machines, and other users' processes unless you're root, can't be seen in /proc.
  Their late writes are only reported.
- A writer that's in the foreground of an interactive shell carries on as a background job.

## What's proved

These are about the order of the program's own calls and its decisions, in calls that don't panic.

- The watchdog sends SIGCONT to every process that it has sent SIGSTOP, whatever it's told. It tries
  to cancel the switch first. The migrator also ends every pause that it arms.
- A try only freezes the writer if the forecast has just been found to fit, and a forecast over the
  limit never fits. Making the forecast is only tested.
- A try only switches the link after the writer was frozen, a look taken after that found no hold by
  its family and no writer in the tree, the copy passed the check against that look, and the pause
  was seen to be still in force. Reading /proc and scanning the trees are only tested.
- If that check passes, then in what was read back from the destination, every folder has the scan's
  names and as many of them, every entry has its kind, mode, owner, modification time and link target,
  every file has its size, and hard links are shared as in the original. The bytes aren't part of this proof.
- The rule for recovery only takes a published copy back if it was found unused and the link doesn't
  lead to it, and only calls a move done if the link leads to our copy. Finding those facts is only
  tested.

**Checked as it runs:** each written file's checksum, and that the destination kept each mode, owner
and time. The read-back may come from the kernel's cache, so it isn't a test of the disk's surface.

**Only tested:** all the rest, including that the original is left alone, that the pause keeps to
its limit, and that the link leads to a complete tree after a crash. The tests in src/ compare trees
after random changes, and run the whole program through simulated kills, power cuts and disk errors.
The scripts in test/ use real disks, processes and signals.
