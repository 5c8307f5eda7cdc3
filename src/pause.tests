import exec { FakeExec, FakeStreams, Script, Scripts }
import system { FakeDisk }
import tasks
import unix { FakeProcess }
import ./fake_proc { set_process, start_time }

with Fs, Disk, FileInfo, FileControl = FakeDisk.new(),
  Process, ProcessControl = FakeProcess { live_pids: [50, 60] },
  Exec, Scripts = FakeExec.new(),
  Net = FakeStreams.new()

const writer = ProcessId { pid: 50, start_time }

fn armed(watchdog_exits: Bool = false) -> Pause {
  set_process(50, ["S", "D"])
  var script = Script { steps: [:stdout(watchdog.greeting), :read_to_end] }
  if watchdog_exits {
    script = Script { steps: [:stdout(watchdog.greeting), :read_until("\n")], code: 1 }
  }

  Exec.register("/proc/self/exe", script)
  Pause.arm("link", 2s)
}

fn woken() -> List<Int> { ProcessControl.sent_signals.map(sent => sent.pid) }

test "a freeze waits for every thread, and for a child that was forked meanwhile" {
  var pause = armed(), is_frozen = false
  _ = tasks.all(
    () => { is_frozen = pause.freeze(writer) },
    () => {
      _ = tasks.sleep(200ms)
      set_process(60, ["R"], parent: 50)
      set_process(50, ["T", "T"])
      _ = tasks.sleep(200ms)
      set_process(60, ["T"], parent: 50)
    },
  )
  expect is_frozen and pause.is_in_force(writer)

  set_process(60, ["R"], parent: 50)
  expect not pause.is_in_force(writer)
  expect pause.end() >= 400ms and woken() == [60, 50]
}

// The pids that the watchdog has been told to stop.
fn stop_orders() -> List<Int> {
  Exec.stdin_of(0).lines().filter_map(line => line.cut(' ').0.to_int())
}

test "whatever the family's shape, nobody is told to stop while its parent could still see that" {
  parents = Map.of_pairs([(50, 1), (60, 50), (70, each(50, 60)), (80, each(50, 60, 70))])
  var pause = armed(), stopped = Set.of([1])
  for pid, parent in parents { set_process(pid, ["S"], parent) }

  // They obey one at a time, the latest first.
  is_frozen = tasks.cancel_when_with(
    edit stopped,
    () => pause.freeze(writer),
    (edit obeyed) => {
      while tasks.sleep(10ms) is :woke {
        pending = stop_orders().filter(pid => not obeyed.has(pid))
        expect pending.all(pid => obeyed.has(parents[pid]))
        pid = pending.last() else continue
        obeyed.add(pid)
        set_process(pid, ["T", "T"], parents[pid])
      }
    },
  )

  expect is_frozen and stop_orders().sorted() == [50, 60, 70, 80]
}

test "a writer that won't stop is given up on at the limit" {
  var pause = armed()
  expect not pause.freeze(writer)
  expect 2s <= pause.end() < 2010ms and woken() == [50]
}

test "a pause is no longer in force once its time is up" {
  var pause = armed()
  set_process(50, ["T", "T"])
  expect pause.freeze(writer)
  _ = tasks.sleep(2s)
  expect not pause.is_in_force(writer)
}

test "if the watchdog dies, the migrator wakes the writer" {
  var pause = armed(watchdog_exits: true)
  expect pause.freeze(writer) fails
  expect pause.end() < 100ms and woken().has(50)
}

test "a watchdog that hangs may yet stop the writer, so it's woken again once that's been killed" {
  set_process(50, ["S"])
  Exec.register("/proc/self/exe", Script { steps: [:stdout(watchdog.greeting), :sleep(1h)] })
  var pause = Pause.arm("link", 2s)
  expect not pause.freeze(writer)
  expect pause.end() < 2010ms and woken() == [50, 50]
}

test "there's no pause without a watchdog" {
  Exec.register("/proc/self/exe", each(Script { code: 2 }, Script { steps: [:sleep(1h)] }))
  expect Pause.arm("link", 2s) fails
}
