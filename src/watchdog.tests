import file_details
import io
import system { FakeDisk, FakeLog, FakeStdin, FakeStdout }
import tasks
import unix { FakeProcess }

with Fs, Disk, FileInfo, FileControl = FakeDisk.new(),
  Process, ProcessControl = FakeProcess { live_pids: [50, 60] },
  Stdin = FakeStdin.new(""),
  Log = FakeLog.new()

fn signals_sent() -> Text {
  ProcessControl.sent_signals.map(sent => "{sent.what} {sent.pid}").join(", ")
}

// Guards a staged switch with a limit of 2s, and returns how long that took.
fn run_guard() -> Duration {
  file_details.make_symlink("old", "link")
  switch.stage("link", "new")
  began = Clock.monotonic()
  var input = io.stdin()
  guard("link", 2s, () => input.read_line())
  took = Clock.monotonic() - began
  expect not switch.commit("link")
  took
}

test "when the migrator dies, the family is woken at once, children first" {
  Stdin.input = "50 1\n60 1\n".bytes
  expect run_guard() < 10ms
  expect signals_sent() == "stop 50, stop 60, cont 60, cont 50"
}

test "when the migrator hangs, the limit runs from its first order, and a late one is ignored" {
  Stdin.stays_open = true
  Stdin.after(10s, "50 1\n")
  Stdin.after(11s, "51 1\n")
  Stdin.after(13s, "60 1\n")
  expect 12s <= run_guard() < 12010ms
  expect signals_sent() == "stop 50, cont 50"
}

test "a garbled order ends the pause" {
  Stdin.stays_open = true
  Stdin.input = "50 1\n{each("60", "1 1", "-60 1")}\n".bytes
  expect run_guard() < 10ms and signals_sent() == "stop 50, cont 50"
}

test "a process that can't be stopped ends the pause" {
  Stdin.stays_open = true
  Stdin.input = "50 1\n60 1\n".bytes
  ProcessControl.signal_exact.answer_next(:done)
  ProcessControl.signal_exact.answer_next(:failed(:denied))
  expect run_guard() < 10ms and signals_sent() == "cont 60, cont 50"
  expect Log.lines == ["couldn't send stop to process 60: access is denied"]
}

test "the family is woken even if the switch can't be canceled" {
  file_details.make_symlink("old", "link")
  switch.stage("link", "new")
  Fs.remove.answer_next(:failed(:read_only))
  release("link", [ProcessId { pid: 50, start_time: 1 }])
  expect signals_sent() == "cont 50" and Log.lines.size == 1
}
