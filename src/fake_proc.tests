// Helpers for tests, which put processes in the fake disk's /proc.
import file_details
import io
import system
import ./processes { Job }

pub const start_time = 777

const no_terminal = Job { group: 0, session: 0, foreground: -1 }

pub fn stat_line(
  pid: Int,
  state: Str,
  parent: Int,
  job: Job = no_terminal,
  ignored_signals: Int = 0,
) -> Text {
  "{pid} (scope {pid}) {state} {parent} {job.group} {job.session} 0 {job.foreground} 0 0 0 0 0 0 0 0 0 20 0 1 0 {start_time} 0 0 0 0 0 0 0 0 0 0 {ignored_signals} 0\n"
}

// Adds a process or changes it. `states` has a letter for each thread, such as S or T.
pub fn set_process(pid: Int, states: [Str], parent: Int = 1) {
  for index, state in states {
    thread: Path = "/proc/{pid}/task/{pid + index}"
    io.make_folders("{thread}/fd")
    io.save("{thread}/stat", stat_line(pid + index, state, parent))
    io.save("{thread}/maps", "")
  }

  io.save("/proc/{pid}/stat", stat_line(pid, states[0], parent))
  io.save("/proc/{pid}/status", "Uid:\t0\t0\t0\t0\nGid:\t0\t0\t0\t0\n")
  io.make_folders("/proc/self")
  io.save("/proc/self/mountinfo", "")
  root = system.any_path("/proc/{pid}/root")
  if not io.exists(root) { file_details.make_symlink("/", root) }
}

// Makes a process the job of a shell, and gives the terminal to one of the two.
pub fn set_job(pid: Int, shell: Int, is_foreground: Bool) {
  job = Job { group: pid, session: shell, foreground: if is_foreground { pid } else { shell } }
  io.make_folders("/proc/{shell}")
  io.save("/proc/{shell}/stat", stat_line(shell, "S", 0, Job { ..job, group: shell }))
  io.save("/proc/{pid}/stat", stat_line(pid, "S", shell, job))
}

// Puts a process in a call of wait4. With 2 among its flags, a child's stop would end that.
pub fn set_wait(pid: Int, flags: Int) {
  io.save("/proc/{pid}/syscall", "61 0xffffffff 0x7ffd1b6bbff0 0x{flags.hex(1)} 0x0 0x0 0x0\n")
  io.save("/proc/{pid}/wchan", "do_wait")
}

// `flags` is in octal, as /proc has it: 0 to read, and 1 to write.
pub fn open_file(pid: Int, number: Int, file: Path, flags: Str) {
  thread: Path = "/proc/{pid}/task/{pid}"
  io.make_folders("{thread}/fdinfo")
  io.save("{thread}/fdinfo/{number}", "pos:\t0\nflags:\t{flags}\n")
  file_details.make_symlink(file, system.any_path("/proc/{pid}/task/{pid}/fd/{number}"))
}

// Gives a process an inotify descriptor, with a watch on each path. A link isn't followed.
pub fn watch(pid: Int, number: Int, paths: [Path]) {
  io.save("/proc/anon_inode", "", durable: false)
  open_file(pid, number, "/proc/anon_inode", "00")
  var info = "pos:\t0\nflags:\t00\nmnt_id:\t21\nino:\t1040\n"
  for at, path in paths {
    about = file_details.metadata(path, false) else panic("the test made it")
    device = (about.device / 256) * (1 << 20) + about.device % 256
    info.add("inotify wd:{at + 1} ino:{about.inode.hex(1)} sdev:{device.hex(1)} mask:8\n")
  }

  io.save("/proc/{pid}/task/{pid}/fdinfo/{number}", info)
}
