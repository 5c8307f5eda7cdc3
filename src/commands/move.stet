// The `move` command, with and without a log.
import cli
import io
import system
import tasks
import ../advice
import ../aftermath
import ../cutover { Switched }
import ../forecast
import ../locks
import ../log_place
import ../logbook { LogFile, Logbook, LoggedErrors, LoggedOutput }
import ../migration { Policy }
import ../original
import ../passes { Passes }
import ../pause { Pause }
import ../processes { ProcessId }
import ../site { Refusal, Site }
import ./options { Move }
import ./reporting { failed, not_running, not_switched, output_lost, report_failure }
import ./status

pub fn run(tree: Path, destination: Path, options: Move) -> u8 {
  // The writer is only frozen if the latest forecast fits the limit that the manager gave.
  claim before Pause.freeze(_, _) {
    last Passes.expected_pause returned expected
      and forecast.has_margin(expected, options.max_pause)
  }

  claim before Pause.arm(_, time_limit) { time_limit <= options.max_pause }

  // It's one run that limits the number of freezes.
  claim before migration.run(_, pid, policy) {
    not migration.run called and pid == options.pid and policy.max_tries == options.max_tries
  }

  // The run that switches the link only reports success if it has seen the writer running since.
  claim if succeeds and result == 0 {
    after migration.run returned :moved(switched) {
      ProcessId.state(switched.writer) returned :running
    }
  }

  site = Site.new(original.path_meant_by(tree, destination), destination, options.link.path())
  policy = Policy {
    max_pause: options.max_pause,
    max_tries: options.max_tries,
    patience: options.patience,
  }

  reason: LogLine = match migration.run(site, options.pid, policy) {
    :moved(switched) => {
      _lock = locks.for_watch(site.state_folder())
      Console.line("moved: {site.link.display()} leads to {site.destination.display()}")
      advice.print(advice.stray_links(switched.look.source, site.tree, site.destination))
      return watch(site, switched, options.watch)
    }
    :already_moved => return status.run(destination)
    :blocked(obstacle) => "{obstacle}"
    :writer_exited => "the writer has exited"
  }

  Log.line("relocate: backed off: {reason}")
  io.report(
    not_switched,
    "The link is unchanged. The copy so far is kept, and the next move carries on from it.",
  )
}

// Waits, and then reports on the old tree and the writer. Trouble with the writer outranks the
// rest.
fn watch(site: Site, switched: Switched, length: Duration) -> u8 {
  claim if succeeds and result == 0 { ProcessId.state(switched.writer) returned :running }

  _ = tasks.sleep(length)

  // The scan may be slow or fail. By coming second, it also finds all that a dead writer wrote.
  health = processes.health_of(switched.writer)
  code = status.report_late_changes(
    aftermath.changed_since_scan(site.tree, switched.look.source)
  ) catch e {
    io.report(failed, "relocate: {e}")
  }

  match health {
    :running => code
    :stopped(process) => io.report(
      not_running,
      "relocate: {process} has stopped since the switch. Type fg in its shell, or send it SIGCONT",
    )
    :exited => io.report(
      not_running,
      "relocate: the writer (process {switched.writer.pid}) has exited since the switch. If the acquisition wasn't due to end, start it again",
    )
  }
}

// Whatever becomes of the move, the log says so.
pub fn run_logged(tree: cli.File, destination: cli.File, options: Move, file: Path) -> u8 {
  // Nothing is changed until the log's place has been checked, and no move begins until it's open.
  claim before LogFile.open(path, _) {
    any log_place.check(checked, _, _, _) returned _ { identical(checked, path) }
  }

  claim before run(_, _, _) { LogFile.open returned _ }

  log_place.check(file, tree.path(), destination.path(), options.link.path())
  names = system.unquoted_line("{tree.text()} -> {destination.text()}")
  var log = LogFile.open(file, "started: {names}")
  code = with Logbook = edit log { run_into_log(tree.path(), destination.path(), options) }
  log.close("ended: exit code {code}")
  code
}

fn run_into_log(tree: Path, destination: Path, options: Move) -> u8 {
  with Console = LoggedOutput {}, Log = LoggedErrors {} {
    code = run(tree, destination, options) catch e { report_failure(e is Refusal(_), "{e}") }

    // The runtime would otherwise do this once main had returned, which is too late for the log.
    if Stdout.flush() is :done { return code }
    Log.line("The program couldn't write its standard output.")
    if code == 0 { output_lost } else { code }
  }
}
