// relocate moves a data tree to another disk while a process keeps writing to it.
import cli
import io
import system
import tasks
import ./advice
import ./aftermath { Moved }
import ./audit
import ./cutover { Switched }
import ./forecast
import ./locks
import ./log_place
import ./logbook { LogFile, Logbook, LoggedErrors, LoggedOutput }
import ./microscope { Habit }
import ./migration { Policy }
import ./original
import ./passes { Passes }
import ./pause { Pause }
import ./processes { Pid, ProcessId }
import ./rescue
import ./site { Refusal, Site }
import ./tree as trees
import ./verdict { Verdict }
import ./watchdog

// Moves a data tree while images are still arriving in it.
data Relocate { command: Command }

type Command =
  // copy the tree, and switch the link to the copy
  | move(tree: cli.File, destination: cli.File, Move)
  // say how far a move has got, and what has become of the writer and the old tree since
  | status(destination: cli.File)
  // compare the original with the new tree, and say whether it can be deleted
  | verify(destination: cli.File)
  | rescue(destination: cli.File)  // copy to the new tree the files that only the original has
  | microscope(link: cli.File, Microscope)  // write pretend images through a link, to rehearse
  | watchdog(link: cli.File, microseconds: Int)  // (started by move, to wake the writer)

data Move {
  link: cli.File,            // the symbolic link that the writer writes through
  pid: Pid,                  // the writer's process
  max_pause: Limit = 2s,     // the longest that the writer may be frozen at a time
  max_tries: Count = 5,      // give up after this many pauses that end without a switch
  patience: Patience = 10m,  // give up after this long without gaining on the writer
  watch: Patience = 3s,      // how long after the switch to look for late writes to the old tree
  log: cli.File?,            // add all that's printed to this file, with the time of each line
}

data Microscope {
  interval: Limit = 100ms,    // the time between frames
  frame_kib: FrameKib = 512,  // the size of a frame
  frames: Count?,             // stop after this many, and not only at Ctrl-C
  habit: Habit = :tidy,       // a way to misbehave
}

type FrameKib = Int where 1 <= it <= 1 << 20  // A frame is made in memory.
type Limit = Duration where it > 0s, "has to be more than 0s"
type Patience = Duration where it >= 0s, "can't be negative"
type Count = Int where it >= 1

Relocate is cli.Cli { command as "COMMAND" }

Move is cli.Cli {
  link as "--link LINK"
  pid as "--pid PID"
  max_pause as "--max-pause DURATION"
  patience as "--patience DURATION"
  watch as "--watch DURATION"
  log as "--log FILE"
}

Microscope is cli.Cli { interval as "--interval DURATION", habit as "--habit" }

const failed = 1
const refused = 2
const not_switched = 3
const left_behind = 4
const not_running = 5
const output_lost = 101

// Whatever becomes of the move, the log says so.
fn logged_move(tree: cli.File, destination: cli.File, options: Move, file: Path) -> u8 {
  // Nothing is changed until the log's place has been checked, and no move begins until it's open.
  claim before LogFile.open(path, _) {
    any log_place.check(checked, _, _, _) returned _ { identical(checked, path) }
  }

  claim before move(_, _, _) { LogFile.open returned _ }

  log_place.check(file, tree.path(), destination.path(), options.link.path())
  names = system.unquoted_line("{tree.text()} -> {destination.text()}")
  var log = LogFile.open(file, "started: {names}")
  code = with Logbook = edit log { move_on_record(tree.path(), destination.path(), options) }
  log.close("ended: exit code {code}")
  code
}

fn move_on_record(tree: Path, destination: Path, options: Move) -> u8 {
  with Console = LoggedOutput {}, Log = LoggedErrors {} {
    code = move(tree, destination, options) catch e { report_failure(e is Refusal(_), "{e}") }

    // The runtime would otherwise do this once main had returned, which is too late for the log.
    if Stdout.flush() is :done { return code }
    Log.line("The program couldn't write its standard output.")
    if code == 0 { output_lost } else { code }
  }
}

fn move(tree: Path, destination: Path, options: Move) -> u8 {
  // The writer is only frozen if the latest forecast fits the limit that the manager gave.
  claim before Pause.freeze(_, _) {
    last Passes.expected_pause returned expected
      and forecast.has_margin(expected, options.max_pause)
  }

  claim before Pause.arm(_, time_limit) { time_limit <= options.max_pause }

  // It's one run that limits the number of freezes.
  claim before migration.run(_, pid, policy) {
    not migration.run called and pid == options.pid and policy.max_tries == options.max_tries
  }

  // The run that switches the link only reports success if it has seen the writer running since.
  claim if succeeds and result == 0 {
    after migration.run returned :moved(switched) {
      ProcessId.state(switched.writer) returned :running
    }
  }

  site = Site.new(original.path_meant_by(tree, destination), destination, options.link.path())
  policy = Policy {
    max_pause: options.max_pause,
    max_tries: options.max_tries,
    patience: options.patience,
  }

  reason: LogLine = match migration.run(site, options.pid, policy) {
    :moved(switched) => {
      _lock = locks.for_watch(site.state_folder())
      Console.line("moved: {site.link.display()} leads to {site.destination.display()}")
      advice.print(advice.stray_links(switched.look.source, site.tree, site.destination))
      return watch(site, switched, options.watch)
    }
    :already_moved => return status(destination)
    :blocked(obstacle) => "{obstacle}"
    :writer_exited => "the writer has exited"
  }

  Log.line("relocate: backed off: {reason}")
  io.report(
    not_switched,
    "The link is unchanged. The copy so far is kept, and the next move carries on from it.",
  )
}

// Waits, and then reports on the old tree and the writer. Trouble with the writer outranks the
// rest.
fn watch(site: Site, switched: Switched, length: Duration) -> u8 {
  claim if succeeds and result == 0 { ProcessId.state(switched.writer) returned :running }

  _ = tasks.sleep(length)

  // The scan may be slow or fail. By coming second, it also finds all that a dead writer wrote.
  health = processes.health_of(switched.writer)
  code = report_late_changes(
    aftermath.changed_since_scan(site.tree, switched.look.source)
  ) catch e {
    io.report(failed, "relocate: {e}")
  }

  match health {
    :running => code
    :stopped(process) => io.report(
      not_running,
      "relocate: {process} has stopped since the switch. Type fg in its shell, or send it SIGCONT",
    )
    :exited => io.report(
      not_running,
      "relocate: the writer (process {switched.writer.pid}) has exited since the switch. If the acquisition wasn't due to end, start it again",
    )
  }
}

fn report_late_changes(paths: [Text]) -> u8 {
  if paths.is_empty() {
    Console.print("The original is kept, and hasn't changed since the switch.")
    return 0
  }

  for path in paths { Console.line("changed in the old tree: {path}") }
  io.report(
    left_behind,
    "relocate: something has written to the old tree by its real path, and the new one may lack those changes. Run relocate verify to find out",
  )
}

fn status(destination: Path) -> u8 {
  // It changes nothing and signals nobody, so a stopped writer stays stopped. Only a move that has
  // called it can have a log.
  claim never uses files except [files.read, Logbook.add]
  claim never uses ProcessControl
  claim never uses programs

  moved = switched_move(destination) else return not_switched
  stray_links = moved.stray_links(trees.scan(io.Folder.open_to_read(moved.destination)))
  late_changes = moved.late_changes()
  health = match processes.health_of(moved.writer) {
    :running => "is running"
    :stopped(_) => "is stopped"
    :exited => "has exited"
  }

  Console.print("moved: the writer was paused for the switch at {moved.frozen_at}")
  Console.print("the writer (process {moved.writer.pid}) {health}")
  advice.print(stray_links)
  report_late_changes(late_changes else {
    Console.print("The original is no longer there.")
    return 0
  })
}

// If the link doesn't lead to the destination, this says how far the move has got, and returns
// none.
fn switched_move(destination: Path) -> Moved? {
  match aftermath.progress(site.absolute(destination)) {
    :switched(moved) => return moved
    :copying => Console.print(
      "not switched: the link hasn't been touched, and a move carries on from the copy so far"
    )
    :in_pause(pid) => Console.print(
      "not switched: a pause began. If no move is running, run it again, which wakes process {pid} if need be"
    )
    :link_changed => Console.print("switched once, but the link no longer leads to the destination")
  }

  none
}

fn verify(destination: Path) -> u8 {
  claim never uses files except [files.read]
  claim never uses ProcessControl
  claim never uses programs

  // The original is only cleared if its last scan has no gaps, and each file there has its bytes in
  // the new tree or is listed as edited.
  claim if succeeds and result == 0 {
    any audit.run(moved) returned found {
      found.original.scan.disturbed_at is none and every finding in found.findings {
        not finding.is_busy
          and (finding.counterparts.any(counterpart => counterpart.has_bytes)
            or finding.verdict(moved.frozen_at) == :edited)
      }
    }
  }

  moved = switched_move(destination) else return not_switched
  found = audit.run(moved)
  advice.print(moved.stray_links(found.copied.scan))
  if found.original.scan.nodes.any((_, node) => node.has_changed_since(moved.frozen_at)) {
    advice.print(["the original has been written to since the switch. Check that this has stopped"])
  }

  verdicts = found.findings.map(finding => finding.verdict(moved.frozen_at))
  for at, verdict in verdicts {
    if verdict != :safe { print_escaped("{verdict.name}: {found.findings[at].path}") }
  }

  Console.print(
    Verdict.all.map(kind => "{verdicts.count(one => one == kind)} {kind.name}").join(", ")
  )
  if verdicts.any(verdict => verdict.needs_original()) {
    return io.report(
      left_behind,
      "relocate: keep the original. Run relocate rescue, which copies what only it has, and then verify again",
    )
  }

  if found.original.scan.disturbed_at is not none {
    return io.report(
      left_behind,
      "relocate: keep the original, whose folders keep changing, so a file may have been missed. Stop whatever writes there, and then verify or rescue again",
    )
  }

  Console.print("The original can be deleted.")
  0
}

fn rescue_files(destination: Path) -> u8 {
  claim never uses files except [files.read, locks.for_rescue, rescue.run]
  claim never uses ProcessControl
  claim never uses programs
  claim before rescue.run(_, _) { locks.for_rescue returned _ }

  _lock = locks.for_rescue(site.absolute(destination))
  moved = switched_move(destination) else return not_switched
  var has_work = false, has_busy = false
  rescue.run(moved, (path, outcome) => {
    has_work = true
    match outcome {
      :rescued(new_path) => print_escaped("rescued: {path} -> {new_path}")
      :busy => {
        print_escaped("busy: {path}")
        has_busy = true
      }
    }
  })

  if not has_work { Console.print("nothing to rescue") }
  if not has_busy { return 0 }
  io.report(
    left_behind,
    "relocate: keep the original, which is still being written to. Stop that, and run rescue again",
  )
}

// A file's name can't break the line, and isn't quoted or cut short.
fn print_escaped(line: Str) { Console.line(system.unquoted_line(line)) }

fn rehearse(link: Path, options: Microscope) -> u8 {
  Microscope { interval, frame_kib, frames, habit } = options
  report = microscope.run(link, microscope.Settings {
    interval,
    frame_size: frame_kib * 1024,
    frames,
    habit,
  })

  Console.print(
    "took {report.frames.with_noun("frame", "frames")}, and the longest stall was {report.longest_stall.round_up(1ms)}"
  )
  for path in report.missing { Log.line("missing or damaged: {path}") }
  if not report.missing.is_empty() { return failed }
  Console.print("every frame is there")
  0
}

fn run(command: Command) -> u8 {
  // Only a move has a log, and it's the file that the manager named.
  claim before LogFile.open(path, _) {
    command is :move(_, _, options) and options.log is some(file) and identical(path, file.path())
  }

  match command {
    :move(tree, destination, options) if options.log is some(file) =>
      return logged_move(tree, destination, options, file.path())
    :move(tree, destination, options) => return move(tree.path(), destination.path(), options)
    :status(destination) => return status(destination.path())
    :verify(destination) => return verify(destination.path())
    :rescue(destination) => return rescue_files(destination.path())
    :microscope(link, options) => return rehearse(link.path(), options)
    :watchdog(link, microseconds) => watchdog.serve(link.path(), 1us * microseconds)
  }

  0
}

fn report_failure(is_refusal: Bool, reason: LogLine) -> u8 {
  io.report(if is_refusal { refused } else { failed }, "relocate: {reason}")
}

// Nothing else changes a file. All but a rehearsal have claims about which files those are.
claim never uses files except [
  files.read,
  migration.run,
  watchdog.serve,
  rescue_files,
  locks.for_watch,
  rehearse,
  LogFile.open,
  LogFile.add,
  LogFile.close,
]

fn main() -> u8 {
  options = cli.read<Relocate>("relocate") catch e { return cli.report(e) }
  run(options.command) catch e { report_failure(e is Refusal(_), "{e}") }
}
