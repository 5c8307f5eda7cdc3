# Notes

## Open questions
None.

## What must always hold
1. **The microscope always wakes up,** within my limit, even if the migrator is killed or hangs. If the
   watchdog is killed too, it waits for the next move.
2. **The link always leads to a complete tree,** whenever the program or the machine dies.
3. **No image is left behind.** The link isn't switched while the writer runs, or while it has a
   file, a folder, a mapping or a watch in the old tree.
4. **My original is never changed or deleted,** and nor is anything written after the switch.
5. **The copy is faithful:** the same names, bytes, hard links, symbolic links, holes, modes and
   times, however folders were renamed meanwhile.
6. **The microscope is only frozen when the measurements say that the pause will fit.** If the move
   can't be made, I'm told why.
7. **I'm told if the microscope hasn't survived.** The run that switches the link never exits with 0
   if the writer has exited or is stopped at the end of `--watch`.
8. **`status` and `verify` change nothing, and neither they nor `rescue` signal anybody.**
9. **`verify` only exits with 0 if the new tree has the bytes of every file of the original,** except
   those that it lists as edited.
10. **`rescue` only adds.** It never changes the original, and never replaces, changes or removes a
    file in the new tree, even one that the writer creates at that moment.
11. **No image's name holds part of a file,** even if `rescue` is killed or the disk fills. Running it
    again finishes the job, and rescues nothing twice.
12. **What a log held before a run is still there, unchanged.**
13. **The log has every line that the run printed, once and in order,** unless the run has warned that
    the log is incomplete, or was killed.
14. **After a pause, the writer and whatever started it carry on.**
15. **Only the folder that was moved is ever cleared.**

## Other rules that a user would notice

### Beginning a move
- A move is refused if the tree has a socket or a device, if `--pid` is a thread's id, or if the writer's
  user couldn't enter the destination or has other mounts there.
- It's refused if DESTINATION.relocation, or its workspace, journal or ledger, is a link, or if that folder
  is for another tree or link, or has a copy but no journal. One that isn't private only gets a warning.
- It refuses to touch the destination if the link has been switched back by hand.
- Running a move that has finished does what `status` does, as long as TREE is still a folder.
- A move and a rescue each refuse while the other runs. A move runs until the end of `--watch`.
- The warning about another disk goes by the top of the tree. It comes once in each run that copies,
  before the first pass, and so does the one that names all the tree's pipes.
- A symbolic link keeps its text. One that names the old tree, or climbs out of it, gets a warning at the
  start, after the switch and in `status`.

### The copy
- A disk that rounds times, or can't keep a mode, an owner or an ACL, fails the move.
- A named pipe loses its own ACL, and may inherit a folder's. An attribute whose name isn't UTF-8 is left
  out. Neither gets a warning.
- On a disk that can't be synced whole, such as a FUSE mount, a power cut just after the move may cost a
  symbolic link or a named pipe its own times or owner.
- A disk that's mounted inside the tree is copied as an ordinary folder, and a hard link to a file outside
  the tree becomes a separate file.
- All of a sparse file's zeros become holes. Some may still take up space if the file loses all its holes
  during the move, and then gets new ones.
- Access times are copied as the scan saw them, and aren't checked. The move's own reading may update them
  in either tree, unless its disk is mounted with `noatime`.
- The new link has an absolute target, and the old link's owner.

### The pause
- Each of the writer's descendants is stopped after its parent, and woken before it.
- No option allows a shell's foreground job to be frozen. A writer that a foreground script has started
  isn't such a job.
- A parent holds a move back if /proc shows it in a wait that a stop would end, even for another step of
  its script. An interactive shell that's running another command doesn't, and is known by handling both
  SIGTERM and SIGTSTP. If /proc doesn't show which kind of wait it is, as with dash or Yama, it counts if
  the writer has a process group of its own.
- `sudo`, `su` and `runuser` are known by name. So is `script`, which counts as the parent of anyone in
  the family.
- If someone else has stopped the writer, the move warns before its first pass, and backs off without
  waking it if that lasts. But after a move that died or failed in a pause, the next one wakes it.
- An unnamed file (O_TMPFILE) that the writer has open on the old tree's disk counts as in the tree.
- If the writer has several things open in the old tree, the move names one that it never let go of.
- A pause ends at once, and counts towards `--max-tries`, if it finds an obstacle, if someone changes a
  folder during its scan, or if the forecast for the last changes and half as much again wouldn't fit the
  time that's left. A change after that scan isn't in the copy, and is reported.
- If the writer exits before the switch, the move backs off.

### After the switch
- With exit code 5, the move doesn't guess why, leaves the link switched and still lists late writes. 5
  also outranks an error in finding them.
- A writer that its parent hasn't collected has exited, and a later process with its pid isn't the writer.
  A living one counts as stopped if it or a descendant is, but not if a debugger holds it. A descendant's
  exit isn't reported.
- `status` only speaks of the writer after a `moved:` line, and means the process that was frozen for the
  switch. So it still says "has exited" once the acquisition has been started again.
- `status` doesn't look at the copies, so it goes on listing late writes after they've been rescued. Its
  message for exit code 4 points to `verify`, and so does a move's.

### `verify` and `rescue`
- "The switch" is the time in `status`'s `moved:` line.
- A symbolic link to the folder that was moved is accepted as the original. Anything else that takes its
  path is refused, even if it comes while `verify` is reading.
- Both refuse if one tree is the other or is inside it, as by a link or a mount. `rescue` also refuses if
  DESTINATION.relocation leads into either.
- A file is late, and busy, if it appears, changes or is renamed between the start of the command and the
  end of its comparisons. It's also busy if it changes before `rescue` has copied it.
- If the original's folders never keep still for a whole scan, `verify` exits with 4 and says why, even if
  every file that it saw is safe.
- Paths are printed without quotes, and with control characters and bytes that aren't UTF-8 escaped.
  `busy:` lines are on standard output, in order among the `rescued:` lines.
- A move that can't save its ledger after the switch warns and goes on. A damaged ledger gets a warning
  from `verify` and `rescue`, which may then take renamed files for missing.
- If a move dies just after its switch, its last copies are found by name, size and modification time once
  their folder is renamed, and that folder may not be followed.
- A folder that's already called NAME.rescued is only used if a rescue made it for that folder. The end of
  NAME is cut off if the whole would be longer than 255 bytes.
- Names that are rescued together stay one file, but are never linked to one that was already in the new
  tree.
- A folder that `rescue` makes gets its original's owner and attributes, and its mode and time once a rescue
  has run to its end. A read-only folder is made writable for a moment, and if the rescue is killed just
  then, the next one puts the mode back.

### The log
- A log can't be used if its `started:` line can't be written, if it's a named pipe or the file that the
  run's output goes to, if a link puts it in a tree, or if it would take one of the move's own names.
- One with several hard links is refused if a tree can't be searched for them, and the folder at fault is
  named. A journal that can't be read never refuses a log.
- A log that's removed, renamed or replaced during a run counts as a failed write.
- `started:` begins on a new line, and has control characters and bytes that aren't UTF-8 escaped.
- A `froze` line comes just before the line or the error that ends its pause. If the writer never stopped,
  it's dated when the writer was told to.
- What the watchdog prints counts as the run's. With a log, it's printed once the pause has ended, so it's
  lost if the move is killed first.
- If the program panics, the log ends with the panic's report, which has no times, and no `ended:`.
