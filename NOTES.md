# Notes

## Open questions
None.

## What must always hold
1. **The microscope always wakes up,** within my limit, even if the migrator is killed or hangs. If the
   watchdog is killed too, it waits for the next move.
2. **The link always leads to a complete tree,** whenever the program or the machine dies.
3. **No image is left behind.** The link isn't switched while the writer runs, or while it has a
   file, a folder, a mapping or a watch in the old tree.
4. **My original is never changed or deleted,** and nor is anything written after the switch.
5. **The copy is faithful:** the same names, bytes, hard links, symbolic links, holes, modes and
   times, however folders were renamed meanwhile.
6. **The microscope is only frozen when the measurements say that the pause will fit.** If the move
   can't be made, I'm told why.
7. **I'm told if the microscope hasn't survived.** The run that switches the link never exits with 0
   if the writer has exited or is stopped at the end of `--watch`.
8. **`status` and `verify` change nothing, and neither they nor `rescue` signal anybody.**
9. **`verify` only exits with 0 if the new tree has the bytes of every file of the original,** except
   those that it lists as edited.
10. **`rescue` only adds.** It never changes the original, and never replaces, changes or removes a
    file in the new tree, even one that the writer creates at that moment.
11. **No image's name holds part of a file,** even if `rescue` is killed or the disk fills. Running it
    again finishes the job, and rescues nothing twice.
12. **What a log held before a run is still there, unchanged.**
13. **The log has every line that the run printed, once and in order,** unless the run has warned that
    the log is incomplete, or was killed.
14. **After a pause, the writer and whatever started it carry on.**
15. **Only the folder that was moved is ever cleared.**

## Other rules that a user would notice
- The writer's descendants are frozen and checked with it. Each is stopped after its parent, and woken
  before it.
- A shell's foreground job is never frozen, and no option allows it. It's warned of before the first
  pass. The move goes on copying, and switches if the writer is in the background by then. A writer
  that a foreground script has started isn't such a job, since the shell only watches the script.
- Nor is a writer whose parent is waiting to hear that it has stopped, as a `set -m` script or a `wait`
  at a prompt is. The move warns and goes on in the same way, and names that parent. Such a script
  holds the move back even while it's running another step, since it may wait for the writer next.
- Nor is a writer that's the child of `sudo`, `su` or `runuser`, which would stop with it. Nor is a
  family in which anyone is the child of `script`.
- A writer that has remembered the old tree's real path is reported after the switch, by what has
  changed there.
- A symbolic link keeps its text. One that names the old tree, or climbs out of it, gets a warning at
  the start, after the switch and in `status`, which doesn't change the exit code.
- The times that a copy has to keep are modification times.
- The files on a RAM disk are all read again in the pause.
- Those who can write to the destination's parent, or to DESTINATION.relocation, are trusted. A move
  only warns if that folder isn't private.
- A socket or a device in the tree refuses the move, since the copy couldn't be complete.
- A move is refused if the writer's user couldn't enter the destination, or has other mounts there.
- A move is refused if DESTINATION.relocation, or its workspace, journal or ledger, is a link.
- So is one whose DESTINATION.relocation is for another tree or link, or has a copy but no journal.
- A disk that rounds times, or can't keep a mode, an owner or an ACL, fails the move.
- A named pipe loses its own ACL, and may inherit a folder's. An attribute whose name isn't UTF-8 is
  left out. Stet can't read either, and there's no warning.
- A thread's id is refused as `--pid`.
- On a disk that can't be synced whole, such as a FUSE mount, a power cut just after the move may
  cost a symbolic link or a named pipe its own times or owner.
- Other disks that are mounted inside the tree are copied as ordinary folders.
- Holes are found by reading zeros, with no helper in C, so all of a sparse file's zeros become
  holes. Some may still take up space if the file loses all its holes during the move, and then gets
  new ones.
- A hard link to a file outside the tree becomes a separate file.
- Access times are copied as the scan saw them, and aren't checked. Unless a disk is mounted with
  `noatime`, the move's own reading may update them, in the original and in the copy.
- The new link has an absolute target, and the old link's owner.
- If the writer exits before the switch, the move backs off, since a restarted one wouldn't be frozen.
- If it has exited by the end of `--watch`, the move says so, without guessing why, and exits with 5.
  The link stays switched, and late writes are still listed. 5 also outranks an error in finding them.
- A writer that its parent hasn't collected has exited, and a later process with its pid isn't the
  writer. A living one counts as stopped if it or a descendant is. A descendant's exit isn't reported.
- A process that a debugger holds counts as running, since the debugger can resume it at any time.
- Straight after its `moved:` line, and only there, `status` says whether the writer is running, is
  stopped or has exited. That doesn't change its exit code. It's about the process that was frozen for
  the switch, so it still says "has exited" once the acquisition has been started again.
- If the top of the tree and the destination are on different file systems, each run that copies
  warns once, before its first pass, that a writer which renames or links images in will fail.
- If someone else has stopped the writer, the move warns before its first pass. If that lasts, it
  backs off and leaves the writer stopped. But if the last move died or failed during a pause, the
  next one wakes it, since it can't tell whose stop that is.
- An unnamed file (O_TMPFILE) that the writer has open on the old tree's disk counts as in the tree,
  since we can't tell which folder it was made in.
- A watch in the old tree, by inotify or fanotify, holds a move back if it's the writer's or a
  descendant's. Other processes' watches don't count.
- So does any process that has one of the old tree's named pipes open, even to read. Each run that
  copies also names all the tree's pipes in one warning, before its first pass.
- If someone else changes a folder during the last scan, that pause ends without a switch. A change
  after the scan isn't in the copy, and is reported.
- If the writer has several things open in the old tree, the move names one that it never let go of.
- A pause that finds an obstacle ends at once, and counts towards `--max-tries`.
- If the link has been switched back by hand, a later move refuses to touch the destination.
- Running a move that has finished does what `status` does, as long as TREE is still a folder.
- A move's or `status`'s message for exit code 4 points to `verify`. `status` goes on listing late
  writes after they've been rescued.
- Anything at the original's path but the folder that was moved counts as no original, even if it comes
  while `verify` is reading. `verify` and `rescue` refuse, and `status` says that it's no longer there.
  A symbolic link that leads to that very folder is accepted.
- "The switch", for `verify`, is the time in `status`'s `moved:` line.
- A file is judged from the start of `verify` or `rescue` to the end of its comparisons. One that
  appears, changes or is renamed in that time is late by the first rule, and so busy.
- A file that changes after it's been judged, but before `rescue` has copied it, is busy too.
- `verify` and `rescue` print paths without quotes. Control characters, and bytes that aren't UTF-8,
  are escaped. `busy:` lines are on standard output, in order among the `rescued:` lines.
- Both refuse if one tree is the other or is inside it, as by a link or a mount. `rescue` also refuses
  if DESTINATION.relocation leads into either.
- If a move can't save its ledger after the switch, it warns and goes on. A damaged one gets a warning
  from `verify` and `rescue`, which may then take renamed files for missing.
- If the original's folders never keep still for a whole scan, a file may have been missed. `verify`
  then exits with 4 and says why, even if every file that it saw is safe.
- `rescue` is refused while a move runs, which is until the end of `--watch`. A move is refused while
  a rescue runs.
- A folder that's already called NAME.rescued is only used if a rescue made it for that folder.
- If NAME.rescued would be longer than 255 bytes, the end of NAME is cut off to fit.
- Names that are rescued together stay one file. They're never linked to a file that was already in
  the new tree, since that would change it.
- A folder that `rescue` makes gets its original's owner and attributes, and its mode and time once a
  rescue has run to its end. A read-only folder is made writable for a moment, to add to it. If the
  rescue is killed just then, the next one puts the mode back.
- If a move dies just after its switch, the last files that it copied aren't on record. Once their
  folder is renamed, they're found by name, size and modification time, and it may not be followed.
- A log can't be used if its `started:` line can't be written, if it's a named pipe, or if it's the file
  that the run's output is redirected to, which would get each line twice.
- Nor can one that's in the original, the destination or DESTINATION.relocation, even by a symbolic or
  a hard link, or that would take one of the move's own names.
- A log with several hard links is refused if a tree can't be searched for them, and the folder at
  fault is named. A journal that can't be read never refuses a log.
- A log that's removed, renamed or replaced during a run counts as a failed write.
- If a log ends in part of a line, the next run begins on a new one.
- In `started:`, control characters and bytes that aren't UTF-8 are escaped.
- A pause that ends in an error has its `froze` line just before that error. So does one in which the
  writer never stopped, before `woke the writer`, and that's dated when it was told to stop.
- What the watchdog prints counts as the run's. With a log, the migrator prints it once the pause has
  ended, so it's lost if the migrator is killed first.
- If the program panics, the log ends with the panic's report, which has no times, and no `ended:`.
