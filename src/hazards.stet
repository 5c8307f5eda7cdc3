// Why the writer can't be frozen: what a pause would do to it, or to whatever started it. The
// kernel tells a parent whenever its child stops, and /proc doesn't show what it will make of that,
// so the answers about parents are guesses.
import io
import system
import ./processes { ProcessInfo }

pub type Hazard =
  | under_script(pid: Int)
  | awaited(parent: ProcessInfo)
  | foreground_job
  | already_stopped(ProcessInfo)

pub Hazard is Shown {
  fn text(self) -> LogLine {
    match self {
      :under_script(pid) => "{processes.label(pid, "script")} would stop when its command was frozen, and stay stopped. If there's a shell between it and the writer, give the writer's own pid. Otherwise start the acquisition again with one, as in script -c './acquire; exit'"
      :awaited(parent) => "{parent} is waiting for the writer, and would take a pause for its end or stop too. Give its pid as --pid, so that it's frozen first. Or if it's a wait at a prompt, press Ctrl-C there"
      :foreground_job => "the writer is in the foreground of a shell, which would take the terminal from it in a pause. Press Ctrl-Z there, type bg, and check that it goes on taking images. If it doesn't, type fg"
      :already_stopped(process) =>
        "someone else has stopped {process}, and the switch would wake it"
    }
  }
}

// The end of a pause would undo someone else's stop.
pub fn from_earlier_stop(family: [ProcessInfo]) -> Hazard? {
  :already_stopped(try processes.first_stopped(family))
}

// Why the writer, or whatever started it, wouldn't carry on after a pause.
pub fn from_parent(family: [ProcessInfo]) -> Hazard? {
  // It only finds nothing if each of its three questions did, or there was no parent to ask about.
  claim if succeeds and result is none {
    last find_script returned none
      and (last writer_and_parent returned none
        or (last writer_and_parent returned some(_)
          and last awaits_stop returned false
          and last is_foreground_job returned false))
  }

  if find_script(family) is some(pid) { return :under_script(pid) }
  (writer, parent) = try writer_and_parent(family)
  if awaits_stop(parent, writer) { return :awaited(parent) }
  if is_foreground_job(writer, parent, family) { :foreground_job } else { none }
}

// Reads just those two afresh, which is quick enough to do between a gap and the freeze.
fn writer_and_parent(family: [ProcessInfo]) -> (ProcessInfo, ProcessInfo)? {
  writer = try processes.look_up((try family.first()).pid)
  parent = try processes.look_up(writer.parent)
  (writer, parent)
}

// Returns the pid of a `script` that has a child in the family. It stops itself once it hears that
// its child has stopped, even if it was frozen first and only hears of that after the pause.
fn find_script(family: [ProcessInfo]) -> Int? {
  pids = Set.of(family.map(member => member.parent)).keys()
  pids.first_where(pid => program_of(pid) == "script")
}

// Whether a shell would take the terminal back if it saw the writer stop. The writer's next read of
// the keyboard would then stop it for good.
fn is_foreground_job(writer: ProcessInfo, parent: ProcessInfo, family: [ProcessInfo]) -> Bool {
  writer.job.is_apart_from(parent.job)
    and family.any(member => member.job.group == writer.job.foreground)
}

// Whether the parent is in a wait that the writer's stop would end, as a shell's is under job
// control.
fn awaits_stop(parent: ProcessInfo, writer: ProcessInfo) -> Bool {
  // These three stop when their command does, which /proc may not show.
  program_of(parent.pid) is "sudo" | "su" | "runuser"
    or (is_waiting_for_stops(parent, writer) and not is_running_command(parent))
}

// The bits of SIGTERM and SIGTSTP, which an interactive shell handles both of, and a script seldom.
const interactive_signals = (1 << 14) | (1 << 19)

// Whether it's an interactive shell that has given its terminal to a command, such as this move.
// That's all that it's waiting for.
fn is_running_command(shell: ProcessInfo) -> Bool {
  (shell.handled_signals & interactive_signals) == interactive_signals
    and shell.job.foreground > 0
    and shell.job.foreground != shell.job.group
}

const stops_flag = 2  // WUNTRACED, which waitid calls WSTOPPED

fn is_waiting_for_stops(parent: ProcessInfo, child: ProcessInfo) -> Bool {
  if wait_flags(peek(parent.pid, "syscall")) is some(flags) { return (flags & stops_flag) != 0 }

  // dash and zsh wait for a signal, and Yama hides a call's flags from all but root. Job control
  // then only shows by the child's group.
  sleeping_in = peek(parent.pid, "wchan")
  (sleeping_in.contains("do_wait") or sleeping_in.contains("sigsuspend"))
    and child.job.is_apart_from(parent.job)
}

// Reads /proc/PID/syscall, which has the number of the call that a process is in, and then its
// arguments. Returns none unless that's wait4 or waitid, as x86-64 or ARM64 numbers them.
fn wait_flags(line: [u8]) -> Int? {
  words = line.words().list()
  position = match try words.first()?.to_int() {
    61 | 260 => 3
    247 | 95 => 4
    else => return none
  }

  // The flags are a C int, so the upper half of their register may hold anything.
  words.get(position)?.strip_prefix("0x")?.last_items(8).parse_digits(16)
}

// For a script this is its interpreter, where the process's name would be the script's.
fn program_of(pid: Int) -> Text {
  command = system.decode_file_name(peek(pid, "cmdline").cut(0).0)
  command.cut_last('/').1 else command
}

// It's empty if the process is gone, or the system won't show it.
fn peek(pid: Int, name: Str) -> List<u8> {
  io.read("/proc/{pid}/{name}") catch e {
    if e.reason is :missing | :denied or not io.exists("/proc/{pid}") { return [] }
    fail e
  }
}
