# Reviews

Bugs 1, 2, 8, 10, 11 and 12 have since been fixed.

## 2027-01-07, at 33a4fde

I ran the built program as root, on ext4 and tmpfs. No mounts, other users or network disks were tried.

These were right: the rehearsal; odd names, modes and times, and paths over 4,096 bytes; 20,000
folders, and 60,000 hard links to one file; links swapped into the new tree; 12 unusable logs, and one
that fills up; and 334 moves under a writer making random changes, most of them killed and resumed,
each compared with a tree that wasn't moved.

Below, `current` leads to `old`, and "move" is `relocate move old new --link current --pid PID`.

### Bugs, worst first

**1. A writer that was started by `script` hangs after the move, which reports success.**
- Input: `script -q -c "exec python3 acq.py" session.txt`, where acq.py saves a frame and prints a line
  of 90 bytes every 20 ms. Move, with acq.py's pid.
- Right: the acquisition goes on, or the move backs off and says why (SPEC.md, and rules 1 and 7).
- Seen: exit code 0. `script` was left stopped, and the writer blocked on its output at frame 246, just
  after `--watch`. It took no frame in the next 15 s, and `status` said "is running", with 0. A SIGCONT
  to `script` got it going. With no move, it never stalled.

**2. `verify` clears an original that it hasn't read.**
- Input: move `mnt/old`, and write `mnt/old/late`. Then put an empty folder, made before the move, at
  that path, as an unmounted disk leaves its mount point. I did it by renaming `mnt` and another parent.
- Right: a refusal, since that isn't the folder that was moved, and `late` has no copy (rule 9).
- Seen: `0 safe, 0 edited, 0 late, 0 damaged, 0 missing`, `The original can be deleted.` and 0, with no
  warning. `status` said that the original "hasn't changed since the switch".

**3. The link is switched to an incomplete tree if the writer is woken and stopped again in a pause.**
- Input: a writer that saves a frame and appends to a 200 MiB stack every 80 ms, under a throttle that
  sends it SIGCONT and SIGSTOP in turn every 30 ms, as cpulimit does. Move.
- Right: that pause ends without a switch, as when the writer is only woken (rules 2 and 3).
- Seen: 2 runs of 6 switched, each with a frame that was only in `old`. They listed it, and exited with 4.

**4. `verify` gives up a late frame as "edited".**
- Input: before the move, save `stage/stack/z0`, outside the tree. After it, `mv stage/stack old/`, and
  save another frame as `current/stack/z0`.
- Right: late, and 4. The file reached the original after the switch, and was never copied or edited.
- Seen: `edited: stack/z0`, `The original can be deleted.` and 0, with only the general warning that the
  original has been written to.

**5. `verify` takes minutes if frames are sorted into a subfolder while it runs.**
- Input: move one folder of 50,000 small files. A writer adds a file there every 50 ms. Once `verify`
  has begun comparing, move the last 100 files of `new` into `new/sorted`.
- Right: about a second, as with just the writer (1.1 s) or just the sorting (1.2 s).
- Seen: the right verdicts after 191 s. Ten files took 18 s.

**6. The log dates a freeze too late if a descendant is slow to stop.**
- Input: a writer that ticks every millisecond, with a child that keeps writing and syncing 1.5 GB
  outside the tree. Move with `--log`.
- Right: `froze` is "dated when the writer was frozen" (the ticket), so that a late frame can be explained.
- Seen: the writer stalled from 03.219 to 03.451. The log had `froze` at 03.446, and then "paused for
  232ms". A frame that was due at 03.300 looks as if it was late before the pause.

**7. A log that's emptied during a run loses lines with no warning.**
- Input: `: > move.log` during `--watch`, as logrotate's copytruncate does.
- Right: `the log is incomplete`, as for one that's removed or replaced (rule 13).
- Seen: no warning, and a log with only the run's last two lines.

**8. `status` reports late writes once the original has been replaced by a link to the new tree.**
- Input: move, `rm -r old; ln -s new old`, write `current/g`, and run `status new`.
- Right: it says that the original is gone, or refuses as `verify` does.
- Seen: `changed in the old tree: g`, "the new one may lack those changes" and 4.

**9. A file with space reserved past its end loses its holes.**
- Input: `old/a` has a byte, a hole of 100 MiB and a byte. `fallocate -n -o 101M -l 101M old/a`, and move.
- Right: the copy has the hole (rule 5).
- Seen: it has 100 MiB of written zeros, with no warning.

### For the owner to decide

Each of these is documented or could be deliberate. I tried each, and it could hurt.
- **A copy that's emptied by accident counts as edited.** After `: > new/t1/z1`, `verify` lists it but
  exits with 0, and `rescue` has nothing to do. The only good copy goes with the original.
- **`verify` clears an original that has a late symbolic link or empty folder,** or the only stack name
  of a frame that survives as a keyframe. It lists none of them.
- **Once the link is pointed at the next experiment, `verify` and `rescue` only exit with 3.** A late
  frame in the original can then be neither found nor rescued until the link is put back.
- **A writer that renames its images in from outside loses them all after a move to another disk.** The
  warning comes before the first pass. If the writer survives the errors, the move and `status` exit with 0.
- **A move that's killed in a pause leaves no `froze` line,** so the log hides that pause.
- **One slow pass can use up `--patience`.** After one `chmod -R` during the first pass over 2 GiB, with
  `--patience 1s`, the move recopied it all and then backed off, advising a longer `--max-pause`. Run
  again, it paused for 10 ms. By default, that takes a pass of over ten minutes.
- **A writer that's a tmux pane's own command can't be moved,** since tmux wakes it at once. All five
  tries end with "the writer didn't stop within the limit", which doesn't say what to change.

## 2027-01-07, a second look, at 7a2c63c

The code is the same as above, so those bugs still stand. I looked at how a writer is started and what
else ties it to the old tree, and at `rescue`. Again I ran as root, with no mounts, other users or
network disks. "Move" is as above.

These were right:
- 18 odd names, each as the tree, the destination, the link and their parent, through all four commands.
- 352 random trees, each changed on both sides after its move and rescued three times. Some 250 of the
  rescues were first killed or given a disk error. No file was lost or changed.
- Rescues while the writer renames, moves and deletes folders, and of 20,000 folders or 60,000 hard links.
- 1,100,000 files in one folder: 100 s to move with `--max-pause 60s`, and 42 s to verify.
- 200 moves among processes that keep forking; moving there, back and there again; a file under a lease;
  extreme durations; and a log with the output closed or full.

### Bugs, worst first

**10. The pause kills a writer that a script with job control is waiting for.**
- Input: run.sh has `set -m; python3 acq.py; echo "next $?"`, where acq.py saves 100 frames, one every
  100 ms. Start `bash run.sh` with no terminal, as cron or a service would. Move, with acq.py's pid.
- Right: the acquisition goes on, or the move backs off without a freeze, as it does from a shell's
  foreground job (rule 1). With no move, it takes all 100 frames.
- Seen: in 3 runs of 3, the script printed `next 147` and ended, and the writer died at frame 10. The move
  gave no warning, said "backed off: the writer has exited", and exited with 3.
- `set -m; python3 acq.py & wait $!; echo "next $?"` on a terminal did the same. If the script's next step
  is slow, or that `wait` is typed at a prompt, the writer lives and the move exits with 0. But the next
  step, which might archive the data, has then begun in the middle of the acquisition.

**11. A writer that feeds a named pipe in the tree hangs after the move, which reports success.**
- Input: `mkfifo old/preview`. A viewer, which isn't the writer's descendant, keeps `current/preview` open
  to read. Every 100 ms the writer saves a frame, and then opens the pipe, writes a line and closes it. Move.
- Right: the acquisition goes on, or the move backs off and names the viewer. Pipes are among what a move
  keeps, and /proc shows that this one is open in the old tree.
- Seen: in 3 runs of 3, exit code 0, and the writer took no frame in the next 10 s, against 100 with no move.
  A viewer that reopens the pipe for each line did the same. The writer was blocked in opening the new
  pipe, nothing was warned of, and `status` said "is running", with 0.

**12. A writer that watches a folder of the tree takes no more images, and the move reports success.**
- Input: the writer has an inotify watch on `current/triggers`, and saves a frame at each event. Another
  process writes `current/triggers/go` every 500 ms. Move.
- Right: it backs off, since "the writer would keep using the old tree" (SPEC.md, and rule 3). The watch is
  on the old folder, and /proc/PID/fdinfo lists it.
- Seen: in 3 runs of 3, exit code 0, and no frame in the next 10 s, against 20 with no move. There was no
  warning, and `status` said "is running", with 0.

**13. The link is switched while the writer is passing open frames to its child.**
- Input: every 200 ms the writer creates a frame, sends its descriptor to a child over a Unix socket
  (`socket.send_fds`), and closes its own. The child fills one every 250 ms, so a few are queued. Move after 3 s.
- Right: no switch while the family has files open in the old tree (rule 3).
- Seen: it switched, and four frames were empty in `new` and whole only in `old`. The move listed them and
  exited with 4, though it blamed a write "by its real path". `verify` called them late.

**14. A move fails when many hard links to one file change folders.**
- Input: on ext4, make `old/a`, `old/b` and 40,000 hard links to `old/dark` in `old/b`. Move with
  `--max-pause 1ms --patience 0s`, which backs off. Rename every link into `old/a`, and move again.
- Right: it moves, as it did when they went from `a` to `b`. The tree never has more than 40,001 links,
  and the disk allows 65,000.
- Seen: exit code 1, with `…/tree/a/32497": the path or the operation is invalid`. One more run moved it.

### For the owner to decide

- **`rescue` brings back a lock file, which stops the acquisition.** The writer creates `acq.lock` with
  O_EXCL for each stack, and removes it afterward. It was there at the switch, so `verify` called it missing
  and advised `rescue`, which put it back. Both then exited with 0, and the writer waited for the lock and
  took no more frames. Nothing lets the manager say that a file was deleted on purpose.
- **A helper that's no longer the writer's descendant goes on saving in the old tree.** One started by
  `(cd current; …) &`, from a shell that then exited, saved a frame every 4 s. The move didn't mention its
  working folder, and exited with 0. Only a later `status` showed the frames.
- **`verify` clears an original that the writer still reaches by a symbolic link.** `old/today` leads to
  `old/day3` by its absolute path, and the writer saves in `current/today` every 5 s. The move and `verify`
  both warn of the link, and both exit with 0. Once I'd deleted the original, the writer crashed.
- **A writer under `strace` is frozen for the whole limit at every try.** It stalled five times for 1.9 s,
  and each time the move said that it "didn't stop within the limit".
- **A `flock` on the link's folder fails the move.** With the writer holding a shared one, the move copied
  everything, waited a minute in silence, and exited with 1, saying only that the folder is "busy".
