import file_details
import system { FakeDisk }
import ./fake_proc { set_job, set_process, set_wait, start_time, stat_line }
import ./processes { Job, ProcessId }

with Fs, Disk, FileInfo, FileControl = FakeDisk.new()

expect wait_flags("61 0xffffffff 0x7ffd1b6bbff0 0xa 0x0 0x0 0x0 0x7ffd 0x7f3a\n") == 10

expect wait_flags("95 0x1 0x32 0x7ffd1b6bbff0 0xffffffff01000004 0x0 0x0 0x7ffd 0x7f3a\n")
  == 0x1000004

expect wait_flags(each("", "running\n", "61", "7 0x7ffd8b29d930 0x3 0x2 0x2\n")) is none

fn writers_family() -> List<ProcessInfo> { ProcessId { pid: 50, start_time }.family() }

fn awaiting_parent() -> Int? {
  (writer, parent) = try writer_and_parent(writers_family())
  if awaits_stop(parent, writer) { parent.pid } else { none }
}

test "if a wait's flags are hidden, it's taken for job control when the writer has its own group" {
  (wchan, is_waiting) =
    each(("do_wait", true), ("sigsuspend.isra.0", true), ("do_select", false), ("0", false))
  (group, session, is_job) = each((50, 40, true), (40, 40, false), (50, 50, false))
  set_process(50, ["S"])
  set_job(50, 40, false)
  io.save("/proc/50/stat", stat_line(50, "S", 40, Job { group, session, foreground: -1 }))
  set_wait(40, flags: 0)
  file_details.chmod("/proc/40/syscall", 0)
  io.save("/proc/40/wchan", wchan)
  expect awaiting_parent() == if is_waiting and is_job { 40 } else { none }
}

test "a wait for stops counts, unless it's an interactive shell's wait for a command" {
  (signals, is_interactive) =
    each((0x384004, true), (0x10004, false), (0x14004, false), (0x290002, false))
  (foreground, flags) = (each(-1, 40, 50, 60), each(0, 2, 10))
  set_process(50, ["S"])
  set_job(50, 40, false)
  io.save(
    "/proc/40/stat",
    stat_line(40, "S", 0, Job { group: 40, session: 40, foreground }, signals),
  )
  set_wait(40, flags)
  is_harmless = flags == 0 or (is_interactive and foreground is 50 | 60)
  expect awaiting_parent() == if is_harmless { none } else { 40 }
}

test "a parent is known by its program, and only `script` counts once it's in the family" {
  command = each("script", "/usr/bin/script", "/bin/sh\0./script", "postscript", "sudo", "/bin/su")
  pid = each(30, 40, 50, 60, 70)
  for member in [30, 40, 50, 60, 70] { set_process(member, ["S"], parent: member - 10) }
  io.save("/proc/{pid}/cmdline", "{command}\0-c\0./acquire\0")

  is_script = command is "script" | "/usr/bin/script" and pid is 40 | 50 | 60
  is_awaiting = command is "sudo" | "/bin/su" and pid == 40
  expect find_script(writers_family()) == if is_script { pid } else { none }
  expect awaiting_parent() == if is_awaiting { pid } else { none }
}

test "a sudo in the background counts, though it handles the signals that an interactive shell does" {
  set_process(50, ["S"])
  set_job(50, 40, false)
  job = Job { group: 40, session: 30, foreground: 30 }
  io.save("/proc/40/stat", stat_line(40, "S", 30, job, ignored_signals: 0x384004))
  io.save("/proc/40/cmdline", "sudo\0./acquire\0")
  expect awaiting_parent() == 40
}
