// One pause of the writer, from the migrator's side. The watchdog sends the stop signals, so
// nothing is ever stopped that it doesn't know to wake.
import error
import exec
import net
import system
import tasks
import ./logbook { Logbook }
import ./processes { ProcessId, ProcessInfo }
import ./watchdog

const poll_interval = 500us

// How long the watchdog may take to start, or to exit.
const watchdog_patience = 10s

// The watchdog acts a little early, so that the writer is running again within the limit.
pub fn usable_time(limit: Duration) -> Duration { limit - limit / 20 }

pub type Pause {
  link: Path,
  pub readonly time_limit: Duration,
  watchdog: exec.ChildId,  // not a Child, which would be killed if this were dropped
  orders: net.ConnId,
  errors: net.ConnId?,  // the watchdog's, if they have to pass through this process to be logged
  family: List<ProcessId> = [],
  began: MonotonicTime? = none,
  // When the writer was seen to be frozen, or until then when it was told to stop.
  pub readonly frozen_at: Moment? = none,
}

// Starts a watchdog, and waits until it's ready. Nothing is stopped yet.
pub fn Pause.arm(link: Path, time_limit: Duration) -> Pause {
  claim if succeeds { result.time_limit == time_limit and not result.has_begun() }

  // With its own session and name, it's spared by Ctrl-C, a hangup and `pkill relocate`.
  options = exec.Start {
    input: :pipe,
    output: :pipe,
    error: if Logbook.is_kept() { :pipe } else { :inherit },
    group: :new_session,
    argv0: "pause-watchdog",
    input_permit: exec.any_input(),
  }

  command: Command = "/proc/self/exe watchdog {exec.any_argument(link)} {time_limit.micros()}"
  child = match exec.start_detached(command, options) {
    :started(id) => id
    :not_runnable => fail error.other("the watchdog can't be run")
    :failed(cause) => fail error.other("the watchdog didn't start: {cause}")
  }

  orders = Exec.stream(child, :input) else panic("the input is a pipe")
  output = Exec.stream(child, :output) else panic("the output is a pipe")
  errors = Exec.stream(child, :error)
  {
    greeting = tasks.limit_waits(watchdog_patience, () => output.next())
    error.check(greeting == watchdog.greeting.bytes, "the watchdog didn't report that it was ready")
  } catch e {
    Net.close(orders)
    pass_on(tasks.limit_waits(watchdog_patience, () => read_errors(errors)))
    fail e
  }

  Pause { link, time_limit, watchdog: child, orders, errors }
}

// Returns what the watchdog has written by the time that it exits, or the wait is cut short.
fn read_errors(errors: net.ConnId?) -> List<u8> {
  var written = List<u8>()
  pipe = errors else return written
  while (pipe.next() catch _ { none }) is some(piece) { written.extend(piece) }
  written
}

fn pass_on(errors: [u8]) {
  for line in errors.utf8_lossy().lines() { Log.line(system.unquoted_line(line)) }
}

pub fn Pause.has_begun(self) -> Bool { @began is not none }

fn Pause.elapsed(self) -> Duration {
  if @began is some(began) { Clock.monotonic() - began } else { 0s }
}

// This runs out before the watchdog's time does, since that starts when it gets the first order.
pub fn Pause.time_left(self) -> Duration {
  claim @has_begun() or result == @time_limit
  claim if @began is some(began) {
    last Clock.monotonic returned now and result == @time_limit - (now - began)
  }

  @time_limit - @elapsed()
}

// Stops the writer and its descendants. Returns false if they haven't all stopped in time.
pub fn Pause.freeze(edit self, writer: ProcessId) -> Bool {
  claim if succeeds { @has_begun() }
  claim if succeeds and result { last Pause.is_in_force(_, writer) returned true }

  loop {
    // One of them may have forked just before it stopped, so look until there's nobody new.
    family = writer.family()
    newcomers = eldest(family.filter(member => not @family.has(member.id())))
    @began = @began else Clock.monotonic()
    @frozen_at = @frozen_at else Clock.now()
    if newcomers.is_empty() {
      if not @is_in_force(writer) { return false }
      @frozen_at = Clock.now()
      return true
    }

    @family.extend(newcomers)
    if @time_left() <= 0s { return false }
    @orders.add(newcomers.map(member => watchdog.order_to_stop(member)).join(""))
    while newcomers.any(member => member.state() == :running) {
      has_quit = Exec.has_ended(@watchdog)
      if @time_left() <= 0s { return false }
      error.check(not has_quit, "the watchdog quit before the writer had stopped")
      _ = tasks.sleep(poll_interval)
    }
  }
}

// Leaves out those whose parents are among them. A parent has to be stopped first, or it might see
// its child stop.
fn eldest(members: [ProcessInfo]) -> List<ProcessId> {
  pids = Set.of(members.map(member => member.pid))
  members.filter(member => not pids.has(member.parent)).map(member => member.id())
}

// Its time may have run out, or someone else may have woken the writer, as a shell's `fg` does.
pub fn Pause.is_in_force(self, writer: ProcessId) -> Bool {
  // It's our own stop that holds the writer, so nobody else's can pass for a pause.
  claim if succeeds and result { @family.has(writer) }

  claim if succeeds and result {
    ProcessId.state(writer) returned :stopped
      and every member in @family { ProcessId.state(member) returned :stopped | :exited }
      and last Pause.time_left returned left
      and left > 0s
  }

  @family.has(writer)
    and writer.state() == :stopped
    and @family.all(member => member.state() != :running)
    and @time_left() > 0s
}

// Wakes the family, whether or not the watchdog is still there to. Returns the length of the pause.
pub fn Pause.end(take self) -> Duration {
  claim every member in (old self).family { watchdog.signal(member, :cont) called }

  Net.close(@orders)
  watchdog.release(@link, @family)
  length = @elapsed()

  (errors, ending) =
    tasks.limit_waits(watchdog_patience, () => (read_errors(@errors), exec.wait_for_end(@watchdog)))

  // A watchdog that was slow may still have had an order to carry out.
  if ending is not :exited(0) {
    _ = exec.stop(@watchdog, :kill, 1s)
    watchdog.release(@link, @family)
  }

  pass_on(errors)
  length
}
