# relocate

Moves a microscopy data tree to another disk while images are still arriving. It copies in repeated
passes, freezes the writer for a moment to copy the last changes, switches the link that the writer
writes through, and wakes it. The original is never changed or deleted. It's for Linux.

Build it with `stet build`, which writes tmp/main, and install that file as `relocate`.

## A rehearsal

In an empty folder:

    mkdir old && ln -s old current
    relocate microscope current &
    sleep 3
    relocate move old new --link current --pid $!
    kill $! && wait $!
    relocate status new
    relocate verify new

The pretend microscope renames folders, makes hard and symbolic links, appends to a log and edits a
sparse mosaic. When it's stopped, it prints its longest stall and checks that every frame is there.
To see a move back off, give it `--habit keeps-log-open`, and give the move `--patience 5s`. With
`--habit remembers-real-path`, it goes on writing to the old tree, which the move then reports.

## A real move

    relocate move TREE DESTINATION --link LINK --pid PID --max-pause 2s

Run it as root, or as the user who owns the files and the writer. DESTINATION is a new name, so for
a disk mounted at /mnt/big, give /mnt/big/data. `relocate move --help` lists the options.

Anyone who can write to DESTINATION's parent, or to DESTINATION.relocation, is trusted. They could
swap in a link while a move runs, and have it write somewhere else.

It's safe to interrupt at any time. Run it again to carry on, which is also what to do after a crash
or an error. `relocate status DESTINATION` lists whatever has been written to the old tree since, and
warns of symbolic links that still lead there. It doesn't look at the copies.

A move only watches the writer for `--watch`, and frames may be minutes apart. So **run `status` once
the next image is due,** and read its second line, which says whether the writer is running, is
stopped or has exited. An acquisition ends sooner or later, so that doesn't change its exit code.

| Exit code | Meaning |
|-|-|
| 0 | Moved. For `verify`, the original can be deleted, and for `rescue`, it has finished. |
| 1 | An error, such as a full disk. `status` says where the link leads. |
| 2 | Refused, for the reason that it prints. |
| 3 | Not switched. A move has backed off, and says why. |
| 4 | Moved, but something has written to the old tree since. For `verify` and `rescue`, keep the original. |
| 5 | Moved, but the writer had exited or was stopped at the end of `--watch`. This outranks 4. |

## A log of the move

With `--log FILE`, a move adds each line that it prints, on either stream, to the end of FILE, with
the time in UTC. FILE is created if need be, but its folder isn't.

    2027-01-07T04:37:58.102Z started: old -> new
    2027-01-07T04:37:58.131Z pass 1: 15.1 MiB in 47 entries to copy
    2027-01-07T04:37:58.476Z pass 2: 512.2 KiB in 4 entries to copy
    2027-01-07T04:37:58.503Z froze the writer (process 4321)
    2027-01-07T04:37:58.527Z switched: the writer was paused for 22ms
    2027-01-07T04:37:58.530Z moved: /lab/current leads to /lab/new
    2027-01-07T04:38:01.534Z The original is kept, and hasn't changed since the switch.
    2027-01-07T04:38:01.534Z ended: exit code 0

`started`, `froze` and `ended` are only in the log. Every pause has a `froze` line, with the time at
which the writer was frozen, so you can tell whether a late frame was the move's doing.

**Keep FILE outside both trees and DESTINATION.relocation.** One that's in them refuses the move with
2, as does any other that can't be used. If writing to it fails later, the move warns once that `the
log is incomplete`, and goes on without it.

- A run that's killed has no `ended` line, and nor has one whose output is a pipe that has closed.
- Nothing is logged during a pause, which a slow log would lengthen. So if the move is killed in one,
  that pause has no `froze` line.
- The log is synced when the run ends, so a power cut may cost it its latest lines.
- A log isn't seen to be in a tree if it's reached by a second mount of one of the tree's folders. A
  hard link to a file there is found by a scan, which can miss a folder that's being moved.
- If the journal can't be read, the original is only known by TREE and the link.
- If DESTINATION.relocation is another user's, the warning that it isn't private isn't logged.
- Runs can share a log, and their lines are then mixed. Over NFS, they have to be on one machine.

## Before you delete the original

Let a few more images arrive, and run `relocate verify DESTINATION`. The writer can go on working. It
reads every file of the original, and compares it with its *counterparts* in the new tree: the copy
that the move or a rescue made, however that's been renamed, and the file at the same path. No
symbolic link is followed. Each name gets the first verdict that fits, and all but the safe are listed.

| Verdict | When |
|-|-|
| late | It's open for writing, or changes while it's judged. |
| safe | A counterpart begins with all its bytes, as a grown log does. |
| late | It has changed since the switch. |
| damaged | A counterpart's modification time is this file's, or isn't after the switch. |
| edited | There's a counterpart at the same path. **Its old bytes go with the original.** |
| missing | None of those. |

If all are safe or edited, it says that the original can be deleted, which is left to you. Otherwise
run `relocate rescue DESTINATION`, and then `verify` again.

`rescue` copies each late, damaged or missing file into its own folder in the new tree. It follows a
renamed folder that still holds one of its own safe files, and otherwise goes by name. It replaces
nothing, so a file or a folder whose name is taken becomes NAME.rescued, NAME.rescued-2 and so on. A
file that's still being written is left as `busy`. If a rescue is cut short, run it again.

- **Only the folder that was moved counts as the original.** If anything else is at its path, as when
  its disk is unmounted, `verify` and `rescue` refuse, and `status` says that it's no longer there. It's
  known by its inode number and creation time, which outlast a remount or a reboot. A disk that
  renumbers its folders, as FAT and some network disks do, has its real one refused too. Without
  creation times, another folder with the same number passes for it. So does an older one with that
  number after a move by an earlier release, and any folder at all if that left no ledger.
- **Symbolic links, pipes and empty folders aren't judged or rescued. Nor are safe files' names,** so
  a frame that survives as a keyframe doesn't get its name in the stack back. Only bytes are compared,
  and not modes, owners or attributes.
- Keep DESTINATION.relocation until the original is gone. Its ledgers say which copy is whose, at about
  80 bytes a file. A move that was made before there was a `verify` has none, so its files go by path,
  and those in a renamed folder are missing.
- The verdicts are of the moment when each file was read, perhaps from the kernel's cache. A copy that's
  deleted later, even while `verify` goes on, isn't noticed.
- A folder that's moved from one parent to another during every scan may be taken for missing.
- On a disk that doesn't keep creation times, a new file that reuses a deleted copy's inode number is
  taken for that copy. It's still only safe if it has the bytes.
- `rescue` can't copy onto another disk that's mounted inside the new tree. On a disk that has neither
  hard links nor a rename that refuses to replace, it can only look at a name just before it takes it.

## How it works

- **Passes** follow files by inode, so a renamed folder costs one rename. They keep hard and symbolic
  links, holes, named pipes, modes, owners and times, and the ACLs and `user.*` attributes of files
  and folders. Each file that's written is synced, read back and checked against a checksum of the
  original.
- **The journal** and the unfinished copy are in DESTINATION.relocation. The copy takes its real name
  once it's complete. The journal stays, for `status`, and so does the ledger of which copy was made
  for each file, for `verify`.
- **The forecast** adds the time to scan, to copy new data at the measured rates, and to read changing
  files again. The writer is only frozen if half as much again would fit in `--max-pause`.
- **The /proc check** looks for open files, mappings, watches, and working and root folders in the old
  tree. The writer and its descendants may have none. Other processes may have nothing open to write,
  and no named pipe open at all.
- **The watchdog** is a second process, and it's what stops the writer. It wakes it at the limit, or
  at once if the migrator dies. It first removes the staged link that the switch would rename, so a
  migrator that's late can't switch under a running writer.
- **A rescue** makes its copies in DESTINATION.relocation, a batch at a time. It syncs them, reads them
  back and saves a ledger, and only then renames each to a free name in the new tree.

## What to expect

On one SSD-backed virtual machine, 500,000 files and 8 GB moved in 80 s and 600 MB of memory, under
a writer of 40 MB/s. The pause was 2.5 s. It includes a scan, at about 3 µs a file and 10 µs a
folder, so a tree that large needs more than the default limit. A small tree's pause is some tens of
milliseconds. With 200,000 files of 4 kB in the cache, `verify` took 8 s and 380 MB, and rescuing them
all took 35 s.

- A file that changes is read again in full, holes included. So the move backs off from a single
  huge file that never rests. Files on a RAM disk (tmpfs) are all read again in the pause, since
  their change times can't be relied on.
- Holes are found by reading, so one of 20 GiB takes about a minute. On a slow destination they also
  make the copy rate look better than it is, which can waste a pause.
- A folder that's renamed between a scan and its copy waits for the next pass. So the move may back
  off from a large one that's renamed again during every pass.
- If the migrator and the watchdog are both killed in a pause, the writer stays frozen until the
  next `move`, or `kill -CONT`. The watchdog is also held up if the link's own disk hangs.
- A writer that saves images outside the tree, and then renames or links them in, will fail after a
  switch to another disk. Nothing shows how a writer saves, so every move to another file system
  warns of this, and goes on. Check how yours saves, and run `status` once the next image is due.
  Two mounts of one file system, such as a bind mount, fail in the same way, and get no warning.
- The writer is known by its pid and the time from boot to its start. After a reboot, `status` would
  take another process for it if both happened to match.
- Writers on other machines, and other users' processes unless you're root, can't be seen in /proc.
  Their late writes are only reported, and `verify` can't tell that they have a file open.
- A move won't freeze a writer that's in the foreground of a shell. A pause would cost it the
  terminal, and its next read of the keyboard would stop it for good. The move warns of this before
  its first pass, and goes on copying. Send the writer to the background with Ctrl-Z and `bg`, and
  see that it goes on taking images. Otherwise the move backs off in the end.
- A watch is matched by its device and inode numbers. So one on btrfs, which gives /proc another device
  number, isn't seen. Nor is a fanotify mark on a whole disk.
- A viewer that's only waiting to open a named pipe can't be seen, so the move warns of every pipe in
  the tree. Stop such a viewer until after the switch, or the writer may hang on the new pipe.

## If the writer's parent would notice a pause

A process is told when its child stops, and some then go on to their next step, or stop too. The move
doesn't freeze such a writer. It names the parent before its first pass, goes on copying, and backs off
if that lasts. A writer that's started by an ordinary script, a service or `&` at a prompt isn't affected.

| The parent | What to do |
|-|-|
| A script with `set -m`, `sudo`, `su` or `runuser` | Give its pid as `--pid`. It's then frozen before the writer and woken after it. It's also the process that `status` reports on. |
| A shell that's running `wait` at a prompt | Press Ctrl-C there. |
| `script` | Start the acquisition with a shell in between, as in `script -c './acquire; exit'`, and give the writer's own pid. |

This is a guess. **A parent counts if /proc shows it in a wait that a stop would end, or if it's one of
those four programs by name.** An interactive shell that's running another command doesn't count, and
it's known by handling both SIGTERM and SIGTSTP. If /proc shows a wait but not which kind, as for dash's
`wait`, or under Yama unless you're root, it counts if the writer has a process group of its own. So the
move doesn't see:

- another program that learns of a stop from SIGCHLD, or in a second thread, or `su --pty` as `--pid`;
- another user's wait, unless you're root;
- a wait that begins during the pause or later. dash never learns that a job has been woken, so its
  later `wait` would end at once.

## What's proved

These are about the order of the program's own calls and its decisions, in calls that don't panic.
They take the kernel and the disks on trust. Each heading is a rule from NOTES.md, and only the parts
that are listed under it are proved. The writer's *family* is the writer and its descendants.

**1. The writer wakes up.**
- The watchdog sends SIGCONT to every process that it has sent SIGSTOP, whatever it's told. It tries
  to cancel the switch first. The migrator also ends every pause that it arms.
- No pause is armed with more time than `--max-pause`. That the watchdog keeps to it is only tested.
- The journal shows a pause before it's armed, and until it's ended. A run that finds one there wakes
  the family before it changes the journal, though that the signals reach them is only tested.
- The writer is only frozen if it wasn't found to be a shell's foreground job, by a look that's taken
  after the try has waited for a gap. Telling such a job is only tested, and so is that the writer
  stays awake. An `fg` in the few milliseconds between that look and the freeze isn't seen.

**2. The link leads to a complete tree.**
- The link is only switched after the copy has passed the check in 5 and taken the destination's name.
- A pass syncs before it ends or saves a checkpoint, and a resumed run syncs what it finds before it
  trusts it. The switch syncs the link, and so does the watchdog, in case the migrator has died.
- That those syncs cover all that was changed is only tested, and so is the tree after a crash.

**3. No image is left behind.**
- The link is only switched if a look at /proc, taken after the freeze, found that the family was using
  nothing in the old tree, and that nobody had a file there open to write, or a named pipe open at all.
- Just before the switch, the pause had time left, the writer was seen to be stopped, and nothing that
  was frozen with it was seen running. That doesn't show that they stayed stopped: if someone wakes the
  writer and stops it again during the pause, an image can be left behind.
- The family has every descendant that /proc listed. That they're all frozen is only tested, and so is
  reading /proc to find what each is using or watching.

**4. The original isn't changed or deleted, and nor is what's written after the switch.**
- The only paths that a move changes are the destination, the link, the staged link beside it, its
  log, and DESTINATION.relocation with its own names inside. The only folder that it opens to edit is
  its workspace there. The watchdog only removes the staged link.
- A log is only opened once its place has been checked. That the check keeps it out of both trees is
  only tested.
- A move only begins if the destination, its state folder and the link are neither in the original nor
  above it. Resolving those paths, and spelling the move's own names, is only tested.
- A run only changes or takes back a copy if it found the link on the original and the destination
  absent or unused, and hasn't switched the link since. It only records a move as made if it switched
  the link, or found it leading to our copy. Finding those facts is only tested.
- The state folder, the workspace, the journal and the ledger were seen not to be symbolic links
  before a move writes to them.
- The proof is about names. It doesn't cover a mount in the state folder, a link that someone plants
  there while a move runs, or the access times that reading updates.

**5. The copy is faithful.**
- If the last check passes, then in what was read back from the destination, every folder has the last
  scan's names and as many of them, every entry has its kind, mode, owner, modification time and link
  target, every file has its size, and hard links are shared as in the original.
- A file only counts as copied if it's the inode that was scanned, and still had the scan's size and
  change time once it had been read.
- The bytes, holes, ACLs and attributes aren't part of this proof. Nor is the scan, or its noticing a
  folder that moved under it or a file that has changed.

**6. The writer is only frozen when the pause should fit.**
- It's only frozen if the latest forecast, and half as much again, fits in `--max-pause`. The last
  changes are only copied if their forecast fits the time that's left, with the same margin.
- A move freezes it at most `--max-tries` times, and each try begins with seeing that it's alive.
- The forecast is told what each pass planned, what it reports as copied, and the time between its
  scan and the one before. Counting and timing the work and making the forecast are only tested, as
  is that a move ever succeeds.

**7. A writer that hasn't survived is reported.**
- The run that switches the link only exits with 0 if it has found the manager's writer running since.
  That means neither stopped nor exited, so a writer that hangs and takes no images counts as running.
- That it looks at the end of `--watch`, and at the descendants too, is only tested. So are reading
  their states from /proc, the messages, the warnings, and that `--log` leaves the exit code alone.

**8. `status` and `verify` only look.** They change no file. Neither they nor `rescue` send a signal or
run a program.

**9. The original is only cleared if its bytes are in the new tree, apart from edited files.**
- `verify` only exits with 0 if its last scan of the original wasn't disturbed, and each file that it
  judged was at rest, and either was found to have a counterpart with its bytes or counts as edited.
- A file only counts as edited if its change time isn't after the switch, there's a counterpart at its
  path, and every counterpart has another modification time, which is after the switch. A file keeps
  its change time when its folder is moved, so one that came in late that way can pass for edited.
- The comparison of two files only passes if one begins with all the bytes of the other, as long as
  neither changes meanwhile.
- Scanning, listing every file, seeing that one is at rest, finding its counterparts, giving each
  comparison's answer to the right file and printing the verdicts are only tested. So is that `verify`
  ever exits with 0.

**10. `rescue` only adds.**
- The only folders that it opens to edit are the destination and DESTINATION.relocation.
- Apart from its work in DESTINATION.relocation, all that it does is to rename out of its staging
  folder by a call that refuses to replace, and to set a folder's own mode and time.
- That those two folders aren't the original is only tested, and so is that its work in
  DESTINATION.relocation leaves alone a copy that already has a name in the new tree.

**11. A rescued file is whole.**
- A file only gets a name in the new tree once its batch has been committed, which syncs and saves a
  ledger. A copy is only kept if its original still had the scan's size and change time once it was read.
- The copy's bytes and attributes, what that sync covers, the choice of folder and name, the locks and
  finishing after a kill are only tested.

**12. A log keeps what it held.** Only a move opens one, and only the file that `--log` names. The code
that keeps it only writes by appending. That it isn't also one of the files that the move replaces is
only tested.

**13. The log has every line.**
- A line that's handed to the log is appended once, unless the log has warned. Once it has warned, it
  takes no more lines, and no later line brings another warning.
- That every printed line is handed to it, in order, is only tested. So are each line's text and time,
  the log's own three lines, and noticing that it has been removed. A log that's emptied isn't noticed.

**14. The writer and whatever started it carry on.**
- The writer is only frozen if the last look for a waiting parent, and the last for `script`, found none.
  The first of those is taken after the try has waited for a gap.
- Telling such a parent is a guess, and is only tested. So is stopping each parent before its children,
  and that anyone does carry on. `sudo`, `su` and `runuser` have only been tried in a fake /proc.

**15. Only the folder that was moved is cleared.**
- If a move's records say which folder that was, the one that `verify` and `rescue` open has its inode
  number, and its creation time if that's recorded. They look again once the files have been compared,
  and go no further unless it's still at its path.
- Recording the right folder, reading the records back and `status`'s answer are only tested. A remount
  has only been tried on a fake disk.

## What's checked as it runs

- Each written file's checksum, and that the destination kept each mode, owner and time. The read-back
  may come from the kernel's cache, so it isn't a test of the disk's surface.
- The original is only opened to read, and the runtime denies any change through such a handle. The
  limits in package.stet still say `may edit anything`, since they can't name DESTINATION.relocation.

## What's only tested

All the rest. The tests in src/ compare trees after random changes, move folders during a scan, and
hold the forecast to the time that a pass takes. They run the whole program through simulated kills,
hangs, power cuts and disk errors, and `stet test --thorough` tries every single fault in one small
move and one small rescue.

The scripts in test/ use real disks, processes and signals. test/unprivileged.py moves trees without
root's powers. If root starts it, it gives up every capability but keeps its user id, so run the
scripts as an ordinary user to try another id. Nothing has been tried on a network disk.
