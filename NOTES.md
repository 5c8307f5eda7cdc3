# Notes

## Open questions
- **Who counts as the writer?** The spec names one process. We also freeze and check its
  descendants, since a helper that kept running could write to the old tree during the pause.
- **What if the writer has remembered the old tree's real path?** /proc can't show that while no
  file is open. We look at the old tree again after the switch, and report what has changed there.
- **What about a symbolic link that names the old tree, or climbs out of it?** The spec says to
  preserve links, so we copy its text as it is. We warn at the start, after the switch and in
  `status`, and the exit code is still 0.
- **Do "times" include access times?** We take it to mean modification times. Reading a copy back
  updates its access time on most disks, and restoring that would add a second sync to the pause.
- **What if the writer saves an image beside the tree, and then renames it in?** On another disk that
  rename fails, so such a writer breaks after the switch. /proc doesn't show the habit, so we don't
  warn. The manager could be asked to confirm that it has no such folder.
- **May a shell's foreground job be frozen?** One that reads the keyboard would stay stopped, and we
  can't tell which do, so we back off from all of them. An option could allow it.
- **Must the writer wake if the watchdog is killed too?** We take the spec to cover the migrator
  alone, so it then waits for the next move. A service manager could be a third guard.
- **Is a RAM disk worth a longer pause?** A write through a mapping may leave no trace there, so the
  pause reads every file on one again. A warning alone would be quicker, and could lose such a write.
- **Are there very large sparse files?** Stet can't ask where the holes are, so a 20 GiB hole takes
  about a minute to read. On a slow destination, holes also make the copy rate look better than it
  is, which can waste a pause. Skipping them would take a helper in C.
- **Can other users write to the destination's parent, or to DESTINATION.relocation?** We trust them,
  and only warn if that folder isn't private. They could swap in a link while root runs a move.
  Refusing would also stop root from carrying on a move that a user began.

## What must always hold
1. **The microscope always wakes up,** within my limit, even if the migrator is killed or hangs.
2. **The link always leads to a complete tree,** whenever the program or the machine dies.
3. **No image is left behind.** The link isn't switched while the writer runs, or while it has a
   file, a folder or a mapping in the old tree.
4. **My original is never changed or deleted,** and nor is anything written after the switch.
5. **The copy is faithful:** the same names, bytes, hard links, symbolic links, holes, modes and
   times, however folders were renamed meanwhile.
6. **The microscope is only frozen when the measurements say that the pause will fit.** If the move
   can't be made, I'm told why.

## Other rules that a user would notice
- A socket or a device in the tree refuses the move, since the copy couldn't be complete.
- A move is refused if the writer's user couldn't enter the destination, or has other mounts there.
- A move is refused if DESTINATION.relocation, or its workspace, journal or ledger, is a link.
- So is one whose DESTINATION.relocation is for another tree or link, or has a copy but no journal.
- A disk that rounds times, or can't keep a mode, an owner or an ACL, fails the move.
- A named pipe loses its own ACL, and may inherit a folder's. An attribute whose name isn't UTF-8 is
  left out. Stet can't read either, and there's no warning.
- A thread's id is refused as `--pid`.
- On a disk that can't be synced whole, such as a FUSE mount, a power cut just after the move may
  cost a symbolic link or a named pipe its own times or owner.
- Other disks that are mounted inside the tree are copied as ordinary folders.
- Holes are found by reading zeros, so all of a sparse file's zeros become holes. Some may still take
  up space if the file loses all its holes during the move, and then gets new ones.
- A hard link to a file outside the tree becomes a separate file.
- Access times are copied as the scan saw them, and aren't checked. Unless a disk is mounted with
  `noatime`, the move's own reading may update them, in the original and in the copy.
- The new link has an absolute target, and the old link's owner.
- If the writer exits, the move backs off, since a restarted one wouldn't be frozen.
- If someone else has stopped the writer, the move backs off and leaves it stopped. But if the last
  move died or failed during a pause, the next one wakes it, since it can't tell whose stop that is.
- An unnamed file (O_TMPFILE) that the writer has open on the old tree's disk counts as in the tree,
  since we can't tell which folder it was made in.
- If someone else changes a folder during the last scan, that pause ends without a switch. A change
  after the scan isn't in the copy, and is reported.
- A pause that finds an obstacle ends at once, and counts towards `--max-tries`.
- If the link has been switched back by hand, a later move refuses to touch the destination.
- Running a move that has finished does what `status` does, as long as the original is there.
