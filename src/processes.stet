// Who is running, as /proc tells it.
import io
import system

pub type Pid = Int where it > 1

// With its start time, a pid names one process even after the number has been reused.
pub data ProcessId { pid: Pid, start_time: Int }

pub type State = running | stopped | exited

// What /proc showed of a process, or of one of its threads, when it was read.
pub data ProcessInfo {
  pid: Int,
  start_time: Int,
  name: Text,
  thread_state: State,  // of one thread alone, where `ProcessId.state` asks them all
  parent: Int,
  job: Job,
  handled_signals: Int,  // a bit for each that it ignores or catches
}

// All that `everyone` lists have an id. Process 1 doesn't, since it's only ever met as a parent.
pub fn ProcessInfo.id(self) -> ProcessId { ProcessId { pid: @pid, start_time: @start_time } }

fn ProcessInfo.has_id(self, id: ProcessId) -> Bool {
  @pid == id.pid and @start_time == id.start_time
}

pub ProcessInfo is Shown {
  fn text(self) -> LogLine { label(@pid, @name) }
}

pub fn label(pid: Int, name: Str) -> LogLine { "process {pid} ({name})" }

// A process's group and session, and the group that has its terminal, which is -1 if there's none.
pub data Job { group: Int, session: Int, foreground: Int }

// Whether it has another group in the same session, as a shell's job does.
pub fn Job.is_apart_from(self, parent: Job) -> Bool {
  @session == parent.session and @group != parent.group
}

// Reads /proc/PID/stat. The name may hold spaces and parentheses, so the last `)` ends it.
fn parse_stat(pid: Int, line: [u8]) -> ProcessInfo? {
  (head, tail) = line.cut_last(')')
  fields = (try tail).words().list()
  thread_state: State = match try fields.first() {
    ['T'] => :stopped
    ['Z'] | ['X'] => :exited
    else => :running  // That includes `t`, since a debugger can resume its process at any time.
  }

  ProcessInfo {
    pid,
    start_time: try fields.get(19)?.to_int(),
    name: system.decode_file_name(try head.cut('(').1),
    thread_state,
    parent: try fields.get(1)?.to_int(),
    job: Job {
      group: try fields.get(2)?.to_int(),
      session: try fields.get(3)?.to_int(),
      foreground: try fields.get(5)?.to_int(),
    },
    handled_signals: (try fields.get(30)?.to_int()) | (try fields.get(31)?.to_int()),
  }
}

// Returns none if the process or the thread of this folder is gone.
fn read_stat(folder: Path, pid: Int) -> ProcessInfo? {
  line = io.read("{folder}/stat") catch e {
    if e.reason is :missing or not io.exists(folder) { return none }
    fail e
  }

  parse_stat(pid, line) else fail io.error("{folder}/stat", :invalid)
}

// The same, and also none if the system hides the process from this user.
pub fn look_up(pid: Int) -> ProcessInfo? {
  read_stat("/proc/{pid}", pid) catch io.Error { reason: :denied, .. } { none }
}

// Returns none if the thread is gone.
pub fn thread_state(pid: Int, thread: Int) -> State? {
  read_stat("/proc/{pid}/task/{thread}", thread)?.thread_state
}

// Lists a folder whose names are numbers. It's empty once its process is gone.
pub fn numbers_in(folder: Path) -> List<Int> {
  names = io.list_names(folder) catch e {
    if e.reason is :missing or not io.exists(folder) { return [] }
    fail e
  }

  names.filter_map(name => name.to_int())
}

// It has to be listed, since /proc also has an unlisted folder for each thread.
pub fn find(pid: Pid) -> ProcessId? {
  claim if succeeds and result is some(process) { process.pid == pid }

  process = (try everyone().first_where(listed => listed.pid == pid)).id()
  if process.state() == :exited { none } else { process }
}

pub fn ProcessId.threads(self) -> List<(Int, State)> {
  if read_stat("/proc/{@pid}", @pid)?.start_time != @start_time { return [] }
  numbers_in("/proc/{@pid}/task").filter_map(thread => (thread, try thread_state(@pid, thread)))
}

// A process is only stopped once all its threads are. One that's in a write finishes it first.
pub fn ProcessId.state(self) -> State {
  claim if succeeds and result != :running {
    last ProcessId.threads(self) returned threads
      and every thread in threads { thread.1 != :running }
  }

  states = @threads().map(((_, state)) => state)
  if states.has(:running) { :running } else if states.has(:stopped) { :stopped } else { :exited }
}

// Leaves out the processes that the system hides from this user.
pub fn everyone() -> List<ProcessInfo> {
  numbers_in("/proc").filter_map(number => look_up(try Pid.of(number)))
}

spec fn is_head(process: ProcessInfo, head: ProcessId) -> Bool {
  process.pid == head.pid and process.start_time == head.start_time
}

spec fn family_has_parent(family: [ProcessInfo], process: ProcessInfo) -> Bool {
  any member in family { member.pid == process.parent }
}

// Returns a process and its descendants, each after its parent.
pub fn family_of(head: ProcessId, everyone: [ProcessInfo]) -> List<ProcessInfo> {
  // No descendant is left out, to go on writing during the pause.
  claim every process in everyone {
    if is_head(process, head) or family_has_parent(result, process) { result.has(process) }
  }

  var family = everyone.filter(process => process.has_id(head)), at = 0
  while at < family.size {
    invariant every process in everyone {
      if is_head(process, head) or family_has_parent(family[..at], process) { family.has(process) }
    }

    parent = family[at].pid
    family.append(everyone.filter(process => process.parent == parent and not process.has_id(head)))
    at += 1
  }

  family
}

// Its family as /proc has it now.
pub fn ProcessId.family(self) -> List<ProcessInfo> { family_of(self, everyone()) }

pub fn first_stopped(family: [ProcessInfo]) -> ProcessInfo? {
  family.first_where(member => member.id().state() == :stopped)
}

// A living writer counts as stopped if it or a descendant is. A descendant's exit is normal.
pub type Health = running | stopped(ProcessInfo) | exited

pub fn health_of(writer: ProcessId) -> Health {
  claim if succeeds and result is :running { ProcessId.state(writer) returned :running }

  family = writer.family()
  head = family.first() else return :exited
  match writer.state() {
    :exited => :exited
    :stopped => :stopped(head)
    :running => :stopped(first_stopped(family) else return :running)
  }
}
