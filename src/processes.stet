// Who is running, as /proc tells it.
import io
import system

pub type Pid = Int where it > 1

// With its start time, a pid names one process even after the number has been reused.
pub data ProcessId { pid: Pid, start_time: Int }

pub type State = running | stopped | exited

pub data Status {
  name: Text,
  state: State,
  parent: Int,
  job: Job,
  start_time: Int,
  handled_signals: Int,  // a bit for each that it ignores or catches
}

// A process's group and session, and the group that has its terminal, which is -1 if there's none.
pub data Job { group: Int, session: Int, foreground: Int }

// Whether it has another group in the same session, as a shell's job does.
pub fn Job.is_apart_from(self, parent: Job) -> Bool {
  @session == parent.session and @group != parent.group
}

// Reads /proc/PID/stat. The name may hold spaces and parentheses, so the last `)` ends it.
fn parse_status(line: [u8]) -> Status? {
  (head, tail) = line.cut_last(')')
  fields = (try tail).words().list()
  state: State = match try fields.first() {
    ['T'] => :stopped
    ['Z'] | ['X'] => :exited
    else => :running  // That includes `t`, since a debugger can resume its process at any time.
  }

  Status {
    name: system.decode_file_name(try head.cut('(').1),
    state,
    parent: try fields.get(1)?.to_int(),
    job: Job {
      group: try fields.get(2)?.to_int(),
      session: try fields.get(3)?.to_int(),
      foreground: try fields.get(5)?.to_int(),
    },
    start_time: try fields.get(19)?.to_int(),
    handled_signals: (try fields.get(30)?.to_int()) | (try fields.get(31)?.to_int()),
  }
}

// Returns none if the process or the thread of this folder is gone.
fn status_in(folder: Path) -> Status? {
  line = io.read("{folder}/stat") catch e {
    if e.reason is :missing or not io.exists(folder) { return none }
    fail e
  }

  parse_status(line) else fail io.error("{folder}/stat", :invalid)
}

// The same, and also none if the system hides the process from this user.
pub fn visible_status(pid: Int) -> Status? {
  status_in("/proc/{pid}") catch io.Error { reason: :denied, .. } { none }
}

pub fn is_alive(thread: Path) -> Bool { status_in(thread)?.state is some(:running | :stopped) }

// Lists a folder whose names are numbers. It's empty once its process is gone.
pub fn numbers_in(folder: Path) -> List<Int> {
  names = io.list_names(folder) catch e {
    if e.reason is :missing or not io.exists(folder) { return [] }
    fail e
  }

  names.filter_map(name => name.to_int())
}

// It has to be listed, since /proc also has an unlisted folder for each thread.
pub fn find(pid: Pid) -> ProcessId? {
  claim if succeeds and result is some(process) { process.pid == pid }

  process = (try everyone().first_where(listed => listed.id.pid == pid)).id
  if process.state() == :exited { none } else { process }
}

pub fn ProcessId.threads(self) -> List<(Int, State)> {
  if status_in("/proc/{@pid}")?.start_time != @start_time { return [] }
  numbers_in("/proc/{@pid}/task")
    .filter_map(thread => (thread, (try status_in("/proc/{@pid}/task/{thread}")).state))
}

// A process is only stopped once all its threads are. One that's in a write finishes it first.
pub fn ProcessId.state(self) -> State {
  claim if succeeds and result != :running {
    last ProcessId.threads(self) returned threads
      and every thread in threads { thread.1 != :running }
  }

  states = @threads().map(((_, state)) => state)
  if states.has(:running) { :running } else if states.has(:stopped) { :stopped } else { :exited }
}

pub data Running { id: ProcessId, name: Text, parent: Int, job: Job }

// Leaves out the processes that the system hides from this user.
pub fn everyone() -> List<Running> {
  numbers_in("/proc").filter_map(number => {
    pid = try Pid.of(number)
    status = try visible_status(pid)
    Running {
      id: ProcessId { pid, start_time: status.start_time },
      name: status.name,
      parent: status.parent,
      job: status.job,
    }
  })
}

spec fn family_has_parent(family: [Running], process: Running) -> Bool {
  any member in family { member.id.pid == process.parent }
}

// Returns a process and its descendants, each after its parent.
pub fn family_of(head: ProcessId, everyone: [Running]) -> List<Running> {
  // No descendant is left out, to go on writing during the pause.
  claim every process in everyone {
    if process.id == head or family_has_parent(result, process) { result.has(process) }
  }

  var family = everyone.filter(process => process.id == head), at = 0
  while at < family.size {
    invariant every process in everyone {
      if process.id == head or family_has_parent(family[..at], process) { family.has(process) }
    }

    parent = family[at].id.pid
    family.append(everyone.filter(process => process.parent == parent and process.id != head))
    at += 1
  }

  family
}

pub fn first_stopped(family: [Running]) -> Running? {
  family.first_where(member => member.id.state() == :stopped)
}

// A living writer counts as stopped if it or a descendant is. A descendant's exit is normal.
pub type Health = running | stopped(Running) | exited

pub fn health_of(writer: ProcessId) -> Health {
  claim if succeeds and result is :running { ProcessId.state(writer) returned :running }

  family = family_of(writer, everyone())
  head = family.first() else return :exited
  match writer.state() {
    :exited => :exited
    :stopped => :stopped(head)
    :running => :stopped(first_stopped(family) else return :running)
  }
}

// Whether a shell is waiting for the writer, and would take the terminal back if it saw it stop.
// It reads just those two afresh, which is quick enough to do between a gap and the freeze.
pub fn is_foreground_job(family: [Running]) -> Bool {
  head = family.first() else return false
  writer = visible_status(head.id.pid) else return false
  parent = visible_status(writer.parent) else return false
  writer.job.is_apart_from(parent.job)
    and family.any(member => member.job.group == writer.job.foreground)
}
