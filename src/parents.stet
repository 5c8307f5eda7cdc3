// Finds a parent that wouldn't carry on after a pause. The kernel tells a parent whenever its child
// stops, and /proc doesn't show what it will make of that, so these are guesses.
import io
import system
import ./processes { Job, ProcessInfo }

// Returns the pid of a `script` that has a child in the family. It stops itself once it hears that
// its child has stopped, even if it was frozen first and only hears of that after the pause.
pub fn recorder(family: [ProcessInfo]) -> Int? {
  pids = Set.of(family.map(member => member.parent)).keys()
  pids.first_where(pid => program_of(pid) == "script")
}

// Returns the writer's parent if it's in a wait that a stop would end, as a shell's is under job
// control. It reads just those two afresh, which is quick enough to do just before the freeze.
pub fn awaiting_stop(family: [ProcessInfo]) -> ProcessInfo? {
  writer = try processes.look_up((try family.first()).pid)
  parent = try processes.look_up(writer.parent)

  // These three stop when their command does, which /proc may not show.
  would_notice = program_of(writer.parent) is "sudo" | "su" | "runuser"
    or (waits_for_stops(writer.parent, parent.job, writer.job) and not is_running_command(parent))
  if would_notice { parent } else { none }
}

// The bits of SIGTERM and SIGTSTP, which an interactive shell handles both of, and a script seldom.
const interactive_signals = (1 << 14) | (1 << 19)

// Whether it's an interactive shell that has given its terminal to a command, such as this move.
// That's all that it's waiting for.
fn is_running_command(shell: ProcessInfo) -> Bool {
  (shell.handled_signals & interactive_signals) == interactive_signals
    and shell.job.foreground > 0
    and shell.job.foreground != shell.job.group
}

const stops_flag = 2  // WUNTRACED, which waitid calls WSTOPPED

fn waits_for_stops(pid: Int, parent: Job, child: Job) -> Bool {
  if wait_flags(peek(pid, "syscall")) is some(flags) { return (flags & stops_flag) != 0 }

  // dash and zsh wait for a signal, and Yama hides a call's flags from all but root. Job control
  // then only shows by the child's group.
  sleeping_in = peek(pid, "wchan")
  (sleeping_in.contains("do_wait") or sleeping_in.contains("sigsuspend"))
    and child.is_apart_from(parent)
}

// Reads /proc/PID/syscall, which has the number of the call that a process is in, and then its
// arguments. Returns none unless that's wait4 or waitid, as x86-64 or ARM64 numbers them.
fn wait_flags(line: [u8]) -> Int? {
  words = line.words().list()
  position = match try words.first()?.to_int() {
    61 | 260 => 3
    247 | 95 => 4
    else => return none
  }

  // The flags are a C int, so the upper half of their register may hold anything.
  words.get(position)?.strip_prefix("0x")?.last_items(8).parse_digits(16)
}

// For a script this is its interpreter, where the process's name would be the script's.
fn program_of(pid: Int) -> Text {
  command = system.decode_file_name(peek(pid, "cmdline").cut(0).0)
  command.cut_last('/').1 else command
}

// It's empty if the process is gone, or the system won't show it.
fn peek(pid: Int, name: Str) -> List<u8> {
  io.read("/proc/{pid}/{name}") catch e {
    if e.reason is :missing | :denied or not io.exists("/proc/{pid}") { return [] }
    fail e
  }
}
