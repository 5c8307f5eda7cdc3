import system { FakeDisk }
import ./fake_proc { set_process, start_time }

with Fs, Disk, FileInfo, FileControl = FakeDisk.new()

test "a process's name can't pass for its other fields" {
  line = "9 (a) T 1 (b) S 42 9 40 34816 7 0 0 0 0 0 0 0 0 0 20 0 1 0 15667 0 0 0 0 0 0 0 0 0 1 4 2"
  expect parse_stat(9, line) == ProcessInfo {
    pid: 9,
    start_time: 15667,
    name: "a) T 1 (b",
    thread_state: :running,
    parent: 42,
    job: Job { group: 9, session: 40, foreground: 7 },
    handled_signals: 6,
  }

  expect parse_stat(9, each("", "9 (a)", "9 (a) S 42")) is none
}

test "a process is stopped once every thread that's left is" {
  (first, second, expected) = each(
    ("T", "T", State.stopped),
    ("Z", "T", State.stopped),
    ("T", "D", State.running),
    ("T", "t", State.running),
    ("Z", "S", State.running),
    ("Z", "X", State.exited),
  )
  set_process(50, [first, second])
  expect ProcessId { pid: 50, start_time }.state() == expected
}

test "a process whose pid has been reused has exited" {
  set_process(50, ["S"])
  expect find(50) == ProcessId { pid: 50, start_time } and find(51) is none
  expect ProcessId { pid: 50, start_time: start_time - 1 }.state() == :exited
}

test "a family has every descendant, parents first" {
  for (pid, parent) in [(20, 60), (30, 1), (50, 30), (60, 50), (70, 30)] {
    set_process(pid, ["S"], parent)
  }

  family = ProcessId { pid: 50, start_time }.family()
  expect family.map(member => member.pid) == [50, 60, 20]
}
