# relocate

relocate moves a microscopy data tree to another disk while images are still arriving. The acquisition
software, called the *writer* here, has to save through a symbolic link. relocate copies the tree in
repeated passes, freezes the writer for a moment to copy the last changes, switches the link to the
copy and wakes the writer. It never changes or deletes the original. It runs on Linux.

## Making a move

Build the program with `stet build`, and install tmp/main as `relocate`. Run it as root, or as the
user who owns the files and the writer. You can [rehearse](#a-rehearsal) all of this first.

**1. Move the tree.** DESTINATION is a new name, so for a disk at /mnt/big, give /mnt/big/data.

    relocate move TREE DESTINATION --link LINK --pid PID --max-pause 2s

Read the warnings before the first pass, since you can put most of them right while it copies. If the
pause wouldn't fit in `--max-pause`, or the writer would go on using the old tree, the move backs off
and says why. It's safe to interrupt at any time. Run it again to carry on, which is also what to do
after a crash or an error. `relocate move --help` lists the options.

**2. Run `relocate status DESTINATION` once the next image is due.** A move only watches the writer
for `--watch`, and frames may be minutes apart. The second line says whether the writer is running, is
stopped or has exited, which doesn't change the exit code. The rest lists what has been written to the
old tree since the switch, and warns of symbolic links that still lead there.

**3. Let a few more images arrive, and run `relocate verify DESTINATION`.** The writer can go on
working. This compares every file of the original with its *counterparts* in the new tree, which are
the copy that was made of it, however that's been renamed, and the file at the same path. No symbolic
link is followed. Each name gets the first verdict that fits, and all but the safe are listed.

| Verdict | When |
|-|-|
| late | It's open for writing, or changes while it's judged. |
| safe | A counterpart begins with all its bytes, as a grown log does. |
| late | It has changed since the switch. |
| damaged | A counterpart's modification time is this file's, or isn't after the switch. |
| edited | There's a counterpart at the same path. **Its old bytes go with the original.** |
| missing | None of those fits. |

**4. If any file is late, damaged or missing, run `relocate rescue DESTINATION`,** and then `verify`
again. It copies each into its own folder in the new tree. It follows a renamed folder that still holds
one of its own safe files, and otherwise goes by name. It replaces nothing, so a file or a folder whose
name is taken becomes NAME.rescued, NAME.rescued-2 and so on. A file that's still being written is left
as `busy`. If a rescue is cut short, run it again.

**5. Delete the original yourself,** once `verify` says that you can and you've read the next section.
Keep DESTINATION.relocation until then, since its journal and ledgers say which copy is whose.

| Exit code | Meaning |
|-|-|
| 0 | The tree has moved. For `verify`, the original can be deleted, and for `rescue`, it has finished. |
| 1 | There was an error, such as a full disk. `status` says where the link leads. |
| 2 | The command was refused, for the reason that it prints. |
| 3 | The link isn't switched. A move has backed off, and says why. |
| 4 | It has moved, but the old tree has been written to since. For `verify` and `rescue`, keep the original. |
| 5 | It has moved, but the writer had exited or was stopped at the end of `--watch`. This outranks 4. |

### Before you delete the original

**These limits can cost an image,** and some apply even when `verify` says that the original can be deleted.

- **Look at every file that's listed as edited.** A late frame that came into the old tree by a moved
  folder passes for edited if the new tree has a newer file at its path. So does a file whose copy was
  emptied by accident. In both cases, the only good bytes go with the original.
- **Only the bytes of regular files are judged and rescued.** A late symbolic link, pipe or empty folder
  isn't listed, and nor is a changed mode or owner. Nor is a lost name of a safe file, such as the name
  in its stack of a frame that survives as a keyframe.
- **Mend any symbolic link that's said to lead into the old tree.** That warning doesn't change the exit
  code, and a writer that saves through such a link fails once the original is gone.
- **Make sure that nothing still saves in the old tree.** A move can't see a writer that has remembered
  the real path, one on another machine, or another user's unless you're root. It passes over the
  working folder of a helper that's no longer the writer's descendant. Their frames only show in a later
  `status` or `verify`, which can't tell that an unseen process has a file open.
- **Check how the writer saves.** One that renames or links its images in from outside the tree loses
  them all after a move to another disk, and if it survives the errors, the move and `status` exit
  with 0. Every move to another file system warns of this, but one to a bind mount doesn't.
- **Don't skip `verify`.** A frame can be left in the old tree if something like cpulimit wakes the
  writer and stops it again during the pause, or if the writer is passing open files to a child over a
  socket. The move then lists the frame and exits with 4, though it blames a write by the real path.
- **Leave the link alone until you've finished.** Once it points at the next experiment, `verify` and
  `rescue` only exit with 3, so a late frame can't be found until it's put back.
- **A verdict is of the moment when the file was read,** perhaps from the kernel's cache. A copy that's
  deleted later, even while `verify` goes on, isn't noticed.
- **The original is known by its inode number and creation time.** If anything else is at its path, as
  when its disk is unmounted, `verify` and `rescue` refuse, and `status` says that it's no longer there.
  But without creation times, another folder with that number passes for it. After a move by an earlier
  release, so does an older folder with that number, or any folder if the move left no ledger.

The other [limits](#limits) are below.

## A rehearsal

Run this in a shell, from the top of the project. It moves a tree under a pretend microscope, which
renames folders, makes hard and symbolic links, appends to a log and edits a sparse mosaic.

    stet build
    lab=$(mktemp -d) && cp tmp/main "$lab/relocate" && cd "$lab"
    mkdir old && ln -s old current
    ./relocate microscope current &
    sleep 3
    ./relocate move old new --link current --pid $!
    ./relocate status new
    ./relocate verify new && rm -r old
    kill $! && wait $!

When it's killed, the microscope prints its longest stall and checks that every frame is there. To see
a move back off, give the microscope `--habit keeps-log-open`, and the move `--patience 5s`. With
`--habit remembers-real-path`, it goes on writing to the old tree, which gives you something to rescue.

## If the move won't freeze the writer

The writer's *family* is the writer and its descendants, which are frozen with it. A move waits while
any of them has a file, a mapping, an inotify or fanotify watch, or a working or root folder in the old
tree. It also waits while anyone has a file there open to write, or a named pipe open at all.

Some parents take a frozen child for a finished one, or stop too. The move names the trouble before its
first pass, goes on copying, and backs off if that lasts. A writer that's started by an ordinary script,
a service or `&` at a prompt isn't affected.

| The writer's parent | What to do |
|-|-|
| A shell that has it in the foreground | Press Ctrl-Z, type `bg`, and see that it goes on taking images. |
| A shell that's running `wait` at a prompt | Press Ctrl-C there. |
| `sudo`, `su`, `runuser` or a script with `set -m` | Give the parent's pid as `--pid`. It's then frozen first and woken last, and `status` reports on it. |
| `script` | Start again with a shell in between, as in `script -c './acquire; exit'`, and give the writer's own pid. |

## Keeping a log

With `--log FILE`, a move adds each line that it prints to the end of FILE, with the time in UTC. It
also adds `started` and `ended` lines, and a `froze` line with the time of each freeze, so you can tell
whether a late frame was the move's doing.

    2027-01-07T04:37:58.102Z started: old -> new
    2027-01-07T04:37:58.131Z pass 1: 15.1 MiB in 47 entries to copy
    2027-01-07T04:37:58.503Z froze the writer (process 4321)
    2027-01-07T04:37:58.527Z switched: the writer was paused for 22ms

FILE is created if need be, but its folder isn't. It has to be outside both trees and
DESTINATION.relocation, and a log that can't be used refuses the move. If writing to it fails later,
the move warns once that `the log is incomplete`, and goes on without it.

## Limits

Those that can cost an image are [above](#before-you-delete-the-original).

### The writer and the pause

- If the move and its watchdog are both killed in a pause, the writer stays frozen until the next move,
  or `kill -CONT`. The watchdog is also held up if the link's own disk hangs.
- A writer that's a tmux pane's own command can't be moved, since tmux wakes it at once. Nor can one
  under `strace`, which stalls for the whole limit at every try. The move only says that the writer
  "didn't stop within the limit".
- What a parent will make of a pause is a guess. The move misses a program that learns of a stop from
  SIGCHLD or in a second thread, `su --pty` as `--pid`, and another user's wait unless you're root. It
  also misses an `fg` just before the freeze, and a wait that begins after it. dash never learns that a
  job has been woken, so its later `wait` would end at once.
- A watch on btrfs isn't seen, and nor is a fanotify mark on a whole disk.
- A viewer that's only waiting to open a named pipe can't be seen, so the move warns of every pipe in
  the tree. Stop such a viewer until after the switch, or the writer may hang.
- A writer that hangs counts as running. After a reboot, so does another process that happens to have
  its pid and start time.
- If someone holds a `flock` on the link's folder, the move copies everything, waits a minute in
  silence, and fails, saying that the folder is busy.

### Copying

- The pause includes a scan, at about 3 µs a file and 10 µs a folder. A small tree's pause is some tens
  of milliseconds. On one SSD-backed virtual machine, 500,000 files and 8 GB moved in 80 s and 600 MB of
  memory, under a writer of 40 MB/s, and the pause was 2.5 s.
- A file that changes is read again in full, so the move backs off from a huge file that never rests. It
  may also back off from a large folder that's renamed during every pass. Files on a RAM disk (tmpfs)
  are all read again in the pause.
- One slow pass, as after a `chmod -R`, can use up `--patience`. The move then advises a longer
  `--max-pause`, though running it again is enough.
- Holes are found by reading, so one of 20 GiB takes about a minute, and may make the copy rate look
  better than it is. A file with space reserved past its end can lose its holes, with no warning.
- A move can fail if tens of thousands of hard links to one file change folders. Run it again.
- A named pipe at DESTINATION.relocation/journal.json hangs a move.
- Anyone who can write to DESTINATION's parent, or to DESTINATION.relocation, is trusted. They could
  swap in a link while a move runs, and have it write somewhere else.

### Verifying and rescuing

- With 200,000 files of 4 kB in the cache, `verify` took 8 s and 380 MB, and rescuing them all took
  35 s. It can take minutes if frames are sorted into a subfolder of a large, busy folder while it runs.
- A file may be taken for missing if its folder changes parents during every scan, or has been renamed
  after a move by an earlier release that left no ledger.
- A disk that renumbers its folders, as FAT and some network disks do, has its real original refused.
- On a disk without creation times, a new file that reuses a deleted copy's inode number is taken for
  that copy. It's still only safe if it has the bytes.
- `rescue` brings back files that were deleted on purpose, and an old lock file can stop the acquisition.
- `rescue` can't copy onto another disk that's mounted inside the new tree. On a disk with neither hard
  links nor a rename that refuses to replace, it can only look at a name just before it takes it.

### The log

- A run that's killed, or whose output pipe has closed, has no `ended` line. Nothing is logged during a
  pause, so a move that's killed in one leaves no `froze` line.
- The `froze` line is dated too late if one of the writer's descendants is slow to stop.
- A log that's emptied during a run, as by logrotate's copytruncate, loses lines with no warning. It's
  only synced at the end, so a power cut may cost it lines too.
- A log isn't seen to be in a tree if it's reached by a second mount, or by a hard link in a folder
  that's being moved. If the journal can't be read, the original is only known by TREE and the link.
- If DESTINATION.relocation is another user's, the warning that it isn't private isn't logged.
- Runs that share a log have their lines mixed, and over NFS they have to be on one machine.

## How it works

**Passes** follow files by inode, so a renamed folder costs one rename. They keep hard and symbolic
links, holes, named pipes, modes, owners, modification times, ACLs and `user.*` attributes. The copy is
built in DESTINATION.relocation, and takes its real name once it's complete. A rescue makes its copies
there too, and then renames them into the new tree.

**The forecast** adds the time to scan, to copy new data at the measured rates, and to read changing
files again. **The watchdog** is a second process, which stops the writer and wakes it at the limit, or
at once if the move dies. It first removes the staged link that the switch would rename, so a move
that's late can't switch under a running writer.

## What's proved, and what's only tested

The proofs are about the program's decisions and the order of its own calls, when it doesn't panic. They
take the kernel and the disks on trust. The numbers are those of the rules in NOTES.md.

**The pause (1, 6, 7 and 14).** It's proved that the watchdog sends SIGCONT to all that it has stopped,
after trying to cancel the switch, and that the move ends every pause that it arms. The journal shows a
pause for as long as it lasts, and a run that finds one there signals the family first. The writer is
frozen at most `--max-tries` times, and only if it was last seen alive, the last look found no parent in
the way, and the forecast and half as much again fit in `--max-pause`. The run that switches the link
only exits with 0 if it has seen the writer running since. Reading /proc, judging a parent, making the
forecast, freezing the whole family in order and waking it in time are only tested.

**The switch (2, 3 and 5).** It's proved that the link is only switched if a look after the freeze found
nobody using the old tree in a way that holds a move back, the copy was synced and passed the last
check, and the writer was then seen stopped with time left. That check only passes if what was read back
has the last scan's names, kinds, modes, owners, modification times, file sizes, link targets and hard
links. A file only counts as copied if it still had its scanned size and change time once it was read.
Scanning, finding what's in use, the bytes, holes and attributes, what the syncs cover and the tree
after a crash are only tested.

**The original (4 and 8).** It's proved that a move only changes the destination, the link, the staged
link, its log and its own names in DESTINATION.relocation. It only begins if the destination, that
folder and the link are neither in the original nor above it. It never changes a copy that it has found
in use, or has switched the link to. `status` and `verify` change no file, and neither they nor `rescue`
send a signal or run a program. Resolving paths and finding a copy in use are only tested. The proofs
are about names, so they don't cover mounts, links that are planted during a move, or access times.

**`verify` (9 and 15).** It's proved that it only exits with 0 if its last scan was undisturbed, and each
file that it judged was found at rest, and either had a counterpart with its bytes or counts as edited.
A comparison of two unchanging files only passes if one begins with all the other's bytes. The folder
that it reads has the inode number and creation time that are on record, and is still at its path at the
end. Keeping those records, listing every file, seeing that it's at rest, finding its counterparts,
giving each comparison to the right file and printing the verdicts are only tested.

**`rescue` (10 and 11).** It's proved that, apart from its work in DESTINATION.relocation, it only
renames by a call that refuses to replace, and sets folders' own modes and times. A file only gets a
name once its batch has been synced and put in a ledger. The copy's bytes, what that sync covers, the
choice of folder and name, the locks, finishing after a kill, and that its work in DESTINATION.relocation
leaves both trees alone are only tested.

**The log (12 and 13).** It's proved that only a move opens one, after checking its place, and that the
code that keeps it only appends. Each line that it's handed is added once, unless it has warned. That
it's handed every line, and that the check keeps it out of the trees, are only tested.

**Two things are checked as it runs.** Each file that's written is read back, perhaps from the kernel's
cache, and its checksum, mode, owner and time are compared. The original is only opened to read, and the
runtime denies any change through such a handle.

**All the rest is only tested,** including that a move or a `verify` ever succeeds. The tests in src/
compare trees after random changes, and run the whole program through simulated kills, hangs, power cuts
and disk errors. The scripts in test/ use real disks, processes and signals. `sudo`, `su`, `runuser`,
Yama and remounts have only been tried against fakes, and nothing has been tried on a network disk.
