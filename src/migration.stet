// A whole move: recover from any earlier run, copy in passes until a try at the switch works, and
// tidy up.
import exec
import file_details
import io
import tasks
import unix
import ./advice
import ./cutover { Obstacle, Switched }
import ./journal { Entry, Seal }
import ./ledger { Ledger }
import ./locks
import ./logbook { Logbook }
import ./mirror { Mirror }
import ./passes { Passes }
import ./pause { Pause }
import ./processes { Pid, ProcessId }
import ./reach
import ./site { Refusal, Site, make_private_folder }
import ./switch
import ./tree
import ./watchdog

pub data Policy { max_pause: Duration, max_tries: Int, patience: Duration }

// The time between passes, once they've stopped gaining on the writer.
const rest = 200ms

pub type Ending = moved(Switched) | already_moved | blocked(Obstacle) | writer_exited

// The only names that a move may create, replace, remove or change. The original isn't among them.
spec fn is_own_name(site: Site, path: Path) -> Bool {
  identical(path, site.state_folder())
    or identical(path, journal.journal_path(site.state_folder()))
    or identical(path, ledger.path_in(site.state_folder()))
    or identical(path, site.workspace())
    or identical(path, site.unfinished_copy())
    or identical(path, site.destination)
    or identical(path, site.link)
    or identical(path, switch.staged(site.link))
}

// A run that has switched the link says so, and names the writer that it was given.
spec fn reports_switch(ending: Ending, pid: Pid) -> Bool {
  not switch.commit returned true or (ending is :moved(switched) and switched.writer.pid == pid)
}

pub fn run(site: Site, pid: Pid, policy: Policy) -> Ending {
  claim Pause.freeze.calls.size <= max(policy.max_tries, 1)
  claim if succeeds { reports_switch(result, pid) }

  // The original is never changed or deleted. These are all the calls that could do it.
  claim never uses files except [
    // These leave a file as it is, or start the watchdog.
    files.read,
    io.sync,
    io.sync_parent,
    io.sync_tree,
    io.Folder.sync_all,
    FileControl.sync_filesystem,
    tree.reopen,
    exec.start_detached,

    // These take an open file or folder, and the runtime denies them unless it was opened to edit.
    io.Folder.create_new,
    io.Folder.make_folders,
    io.Folder.open_to_write,
    io.Folder.remove,
    io.Folder.rename,
    io.File.resize,
    io.File.write_at,
    file_details.set_metadata,
    FileControl.any_link_in,
    FileControl.link_in,
    FileControl.make_pipe_in,
    FileControl.set_attribute,

    // This adds to the log, if the caller has opened one.
    Logbook.add,

    // These take a path, and each has a claim below.
    io.Folder.open_to_edit,
    io.lock,
    io.make_private_folders,
    io.save,
    io.remove,
    io.remove_folder_if_empty,
    io.rename,
    io.rename_new,
    file_details.chmod,
    file_details.chown,
    file_details.make_symlink,
  ]

  claim before io.Folder.open_to_edit(path) { identical(path, site.workspace()) }
  claim before io.make_private_folders(path, _) { is_own_name(site, path) }
  claim before io.save(path, _, _) { is_own_name(site, path) }
  claim before io.remove(path, _) { is_own_name(site, path) }
  claim before io.remove_folder_if_empty(path, _) { is_own_name(site, path) }
  claim before io.rename(from, to, _) { is_own_name(site, from) and is_own_name(site, to) }
  claim before io.rename_new(from, to, _) { is_own_name(site, from) and is_own_name(site, to) }
  claim before file_details.chmod(path, _) { is_own_name(site, path) }
  claim before file_details.chown(path, _, _) { is_own_name(site, path) }
  claim before file_details.make_symlink(_, path) { is_own_name(site, path) }

  // Those that would follow a link only get a name that was seen not to be one.
  claim before io.Folder.open_to_edit(path) {
    any io.stat_no_follow(seen) returned found { identical(seen, path) and found?.kind != :link }
  }

  claim before io.make_private_folders(path, _) {
    any io.stat_no_follow(seen) returned found { identical(seen, path) and found?.kind != :link }
  }

  claim before io.save(path, _, _) {
    any io.stat_no_follow(seen) returned found { identical(seen, path) and found?.kind != :link }
  }

  // A lock on a folder creates no file, and nor does one on an invalid path.
  claim before io.lock(path, _, _) { path.bytes.ends_with("/") or not path.is_valid() }

  refuse_link(site.state_folder())
  refuse_link(site.workspace())
  refuse_link(journal.journal_path(site.state_folder()))
  refuse_link(ledger.path_in(site.state_folder()))

  // A first run that's refused leaves nothing behind.
  if not io.exists(site.state_folder()) {
    _ = next_step(site, none)
    _ = find_writer(site, pid)
  }

  make_private_folder(site.state_folder())
  _lock = locks.for_move(site)
  recover_and_move(site, pid, policy)
}

// A save replaces the file that a link leads to, and a pass empties the folder.
fn refuse_link(path: Path) {
  if io.stat_no_follow(path)?.kind == :link {
    fail Refusal { reason: "{path.display()} is a symbolic link, which a move won't write through" }
  }
}

fn recover_and_move(site: Site, pid: Pid, policy: Policy) -> Ending {
  claim Pause.freeze.calls.size <= max(policy.max_tries, 1)
  claim if succeeds { reports_switch(result, pid) }

  // If the last run died during a pause, its writer is woken before the journal forgets that.
  claim before journal.write(_, _, _) {
    every read_journal(_) returned earlier {
      if earlier is some(entry) and entry.phase is :pausing | :switching(_) {
        wake_family(_, entry.writer) returned _
      }
    }
  }

  // Nothing that's written after the switch is lost. Passes only run on a copy that the link
  // doesn't lead to and nobody has used, and the destination keeps its name from then on.
  claim before Mirror.apply(_, _, _, _, _, _) {
    not switch.commit returned true
      and last journal.next_step(link, destination) returned _
      and link == :to_original
      and destination is :absent | :unused_copy
  }

  claim before Site.take_back_copy(_) {
    not switch.commit returned true
      and last journal.next_step(link, destination) returned _
      and link == :to_original
      and destination is :absent | :unused_copy
  }

  // A move is only recorded as made if the link was switched, or was found to lead to the copy.
  claim before finish(_, _, _) {
    switch.commit returned true or last journal.next_step returned :finish
  }

  earlier = read_journal(site)
  if earlier is some(entry) and entry.phase is :pausing | :switching(_) {
    wake_family(site, entry.writer)
  }

  match next_step(site, earlier?.phase) {
    :copy_on => {}
    :take_back => site.take_back_copy()
    :finish => {
      entry = earlier else panic("only a journal can show that the destination is ours")
      finish(site, entry.writer, entry.phase.seal() else panic("and only by its seal"))
      return :already_moved
    }
    :refuse(_) => panic("next_step fails instead")
  }

  writer = find_writer(site, pid)
  journal.write(site, writer, :copying)
  ending = copy_and_switch(site, writer, policy)
  if ending is :moved(switched) { finish(site, writer, switched.seal) }
  ending
}

fn read_journal(site: Site) -> Entry? {
  folder = site.state_folder().display()
  entry = journal.read(site.state_folder()) else {
    if io.exists(site.workspace()) {
      fail Refusal { reason: "{folder} has a workspace but no journal" }
    }

    return none
  }

  if entry.tree != site.tree.display() or entry.link != site.link.display() {
    fail Refusal { reason: "{folder} belongs to a move of {entry.tree}, by the link {entry.link}" }
  }

  entry
}

fn next_step(site: Site, phase: journal.Phase?) -> journal.NextStep {
  link = site.link_state()
  step = journal.next_step(link, journal.destination_state(site, phase, link))
  if step is :refuse(objection) { fail Refusal { reason: objection.message } }
  step
}

// The last run died during a pause, and its watchdog may have been killed with it.
fn wake_family(site: Site, writer: ProcessId) {
  _lock = site.lock_link()
  watchdog.release(site.link, writer.family().map(member => member.id()))
}

fn find_writer(site: Site, pid: Pid) -> ProcessId {
  writer = processes.find(pid)
    else fail Refusal { reason: "no process has the pid {pid}, and a thread's id won't do" }
  if writer.family().any(member => member.pid == Process.pid()) {
    fail Refusal { reason: "process {pid} started this program, which would be frozen with it" }
  }

  reach.check(pid, site.destination)
  writer
}

fn copy_and_switch(site: Site, writer: ProcessId, policy: Policy) -> Ending {
  claim Pause.freeze.calls.size <= max(policy.max_tries, 1)
  claim if succeeds { reports_switch(result, writer.pid) }

  // If it has been restarted, the new process wouldn't be frozen.
  claim before cutover.attempt(_, _, _) {
    last ProcessId.state(writer) returned :running | :stopped
  }

  var passes = Passes.open(site, writer), tries = 0, reported = ""
  var least_backlog = Int.max_value(), last_gain = Clock.monotonic()
  loop {
    invariant Pause.freeze.calls.size <= tries < max(policy.max_tries, 1)
    invariant not switch.commit returned true and passes.writer == writer

    number = passes.count + 1
    look = passes.run(look => {
      if number == 1 { advice.print(advice.warnings(site, writer, look)) }

      if look.bytes() < least_backlog {
        Console.line("pass {number}: {look.plan.workload()} to copy")
      }
    })

    is_gaining = look.bytes() < least_backlog
    if is_gaining {
      (least_backlog, last_gain) = (look.bytes(), Clock.monotonic())
    }

    if writer.state() == :exited {
      passes.save_ledger()
      return :writer_exited
    }

    cutover.Attempt { outcome, paused_for } = cutover.attempt(edit passes, look, policy.max_pause)
    obstacle = match take outcome {
      :switched(switched) => {
        Console.line("switched: the writer was paused for {(paused_for else 0s).round_up(1ms)}")
        save_last_ledger(edit passes)
        return :moved(switched)
      }
      :backed_off(:unmeasured) => continue
      :backed_off(obstacle) => obstacle
    }

    if paused_for is some(length) {
      tries += 1
      Console.line(
        "woke the writer within {min(length, policy.max_pause).round_up(1ms)}: {obstacle}"
      )
    } else if obstacle.topic() != reported {
      Console.line("waiting: {obstacle}")
    }

    reported = obstacle.topic()
    if tries >= policy.max_tries
        or (not is_gaining and Clock.monotonic() - last_gain >= policy.patience) {
      passes.save_ledger()

      // A writer that exits during a try would otherwise be blamed for not stopping.
      return if writer.state() == :exited { :writer_exited } else { :blocked(obstacle) }
    }

    // After a wasted pause, the writer gets at least as long to catch up.
    if not is_gaining or paused_for is not none { _ = tasks.sleep(max(rest, paused_for else 0s)) }
  }
}

// The ledger tells `verify` which copy was made for each file. It's saved once the writer is awake,
// so that the pause is no longer. The move has been made by then, so a failure doesn't end it.
fn save_last_ledger(edit passes: Passes) {
  passes.save_ledger() catch e {
    advice.print(["verify may take some renamed files for missing: {e}"])
  }
}

// Records the switch, and removes the workspace.
fn finish(site: Site, writer: ProcessId, seal: Seal) {
  // The run that switched the link may not have got as far as syncing it.
  claim before journal.write(_, _, _) { io.sync_parent(site.link) returned _ }

  io.sync_parent(site.link)
  journal.write(site, writer, :switched(seal))
  if io.exists(site.workspace()) {
    var leftovers = Mirror.open(site.workspace(), Ledger {})
    leftovers.discard(leftovers.workspace.shelved_names())
    _ = io.remove_folder_if_empty(site.workspace())
  }
}
