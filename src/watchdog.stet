// The watchdog is a second process, and the only one that ever stops the writer. It wakes all that
// it has stopped when its time is up, or as soon as its input closes, which the kernel does for it
// if the migrator dies.
//
// It prints a line once it's ready, and then reads a pid and a start time for each process to stop.
import io
import sockets
import tasks
import unix
import ./processes { Pid, ProcessId }
import ./switch

pub const greeting = "ready\n"

pub fn order_to_stop(process: ProcessId) -> Text { "{process.pid} {process.start_time}\n" }

fn parse_order(line: [u8]) -> ProcessId? {
  (pid, start_time) = line.cut(' ')
  ProcessId { pid: try Pid.of(try pid.to_int()), start_time: try start_time?.to_int() }
}

pub fn serve(link: Path, time_limit: Duration) {
  // The migrator may have died between its rename and its sync. A power cut would then take the
  // link back to a tree that lacks the newest images.
  claim if succeeds {
    after guard(_, _, _) returned _ { io.sync_parent(link) returned _ }
  }

  // All that it changes on the disk is the staged link.
  claim never uses files except [files.read, io.remove, io.sync_parent]
  claim before io.remove(path, _) { identical(path, switch.staged(link)) }

  // A shutdown may signal both processes at once. This one has to outlive the other.
  sockets.ignore_signals([:term, :int, :hup, :quit], () => {
    io.write_stdout(greeting)
    var input = io.stdin()
    guard(link, time_limit, () => input.read_line())
  })

  io.sync_parent(link)
}

// The time limit runs from the first order.
fn guard(link: Path, time_limit: Duration, next_line: fn() -> List<u8>? fails io.Error) {
  // Whatever it's told, and whatever fails, all that it stops is woken.
  claim after signal(process, kind) returned _ {
    if kind == :stop { signal(process, :cont) called }
  }

  // The writer is never woken while a late switch could still follow, unless canceling failed.
  claim before signal(_, kind) { kind == :stop or switch.cancel called }

  var stopped = List<ProcessId>(), deadline = MonotonicTime.distant_future()
  var problem: LogLine? = none
  while problem is none {
    invariant every signal(process, _) returned _ { stopped.has(process) }

    // Whatever ends the wait, be it the time limit or a broken pipe, the answer is to wake them.
    line = (tasks.limit_waits(deadline - Clock.monotonic(), next_line) catch _ { none }) else break
    process = parse_order(line) else break
    deadline = min(deadline, Clock.monotonic() + time_limit)
    if Clock.monotonic() >= deadline { break }
    stopped.push(process)
    problem = signal(process, :stop)
  }

  release(link, stopped)
  if problem is some(message) { Log.line(message) }
}

// Cancels the switch if it hasn't been made, and wakes the processes. Children go first, so that no
// parent sees them stopped. Problems are only printed afterward, since printing can block.
pub fn release(link: Path, family: [ProcessId]) {
  claim before signal(_, _) { switch.cancel called }
  claim every process in family { signal(process, :cont) called }

  var problems = List<LogLine>()
  switch.cancel(link) catch e { problems.push("couldn't cancel the switch: {e}") }
  for _, process in reverse family {
    if signal(process, :cont) is some(problem) { problems.push(problem) }
  }

  for problem in problems { Log.line(problem) }
}

// Returns what went wrong, if the process is there and didn't get the signal.
fn signal(process: ProcessId, kind: unix.SignalKind) -> LogLine? {
  claim ProcessControl.signal_exact(process.pid, process.start_time, kind) called

  match ProcessControl.signal_exact(process.pid, process.start_time, kind) {
    :done | :failed(:missing) => none
    :failed(reason) => "couldn't send {kind} to process {process.pid}: {reason}"
  }
}
