# Notes

## Open questions
- **Who counts as the writer?** The spec names one process. We also freeze and check its
  descendants, since a helper that kept running could write to the old tree during the pause.
- **What if the writer has remembered the old tree's real path?** /proc can't show that while no
  file is open. We look at the old tree again after the switch, and report what has changed there.
- **What about a symbolic link that names the old tree, or climbs out of it?** The spec says to
  preserve links, so we copy its text as it is, and warn.

## What must always hold
1. **The microscope always wakes up,** within my limit, even if the migrator is killed or hangs.
2. **The link always leads to a complete tree,** whenever the program or the machine dies.
3. **No image is left behind.** The link isn't switched while the writer runs, or while it has a
   file, a folder or a mapping in the old tree.
4. **My original is never changed or deleted,** and nor is anything written after the switch.
5. **The copy is faithful:** the same names, bytes, hard links, symbolic links, holes, modes and
   times, however folders were renamed meanwhile.
6. **The microscope is only frozen when the measurements say that the pause will fit.** If the move
   can't be made, I'm told why.
