// Moves that are killed, hang, or meet a power cut or a disk error, and the runs that follow them.
import file_details
import io
import sim
import tasks
import unix { FakeProcess }
import server/scenarios {
  CommandResult, current_failure, run_command, start_command, wait, wait_for,
}
import ../machine {
  Trees, beside_writer, cut_power, expect_nothing_lost, is_frozen, is_switched, move_command,
  on_machine, trees, with_lab,
}

with scenarios, Process, ProcessControl = FakeProcess { live_pids: [50] }

fn Trees.without_link_times(self) -> Trees {
  behind_link = @behind_link.map(line => match line.words().list() {
    [path, _, _, kind, mode, user, _, target] if kind == "link" => "{path} {mode} {user} {target}"
    else => copy line
  })

  Trees { ..self, behind_link }
}

fn expect_same_trees(before: Trees) {
  // No call saves a symbolic link's own time on a disk that can't be synced whole.
  if current_failure() is some(:unsupported) {
    expect trees().without_link_times() == before.without_link_times()
  } else {
    expect trees() == before
  }
}

// Runs a move under faults, and then again without them. Last, it cuts the power.
fn check_recovery(faults: [sim.FaultKind], check: fn(CommandResult)) {
  var saved = List<Int>()
  before = trees()

  // The writer is inside, since `simulate` ends with a quiet minute. A writer that filled it with
  // frames would make each run so slow that most faults were left out.
  first_run = simulate(only: faults, () => beside_writer(edit saved, () => {
    result = run_command(move_command)
    wait_for(3s, () => not is_frozen())  // A simulated kill leaves the watchdog's pipe open.
    wait(200ms)
    result
  }))

  check(first_run)
  expect_nothing_lost(saved)
  expect_same_trees(before)

  expect beside_writer(edit saved, () => run_command(move_command)).exit_code == 0
  cut_power()
  expect is_switched() and not is_frozen()
  expect_nothing_lost(saved)
  expect_same_trees(before)
}

test "if either process is killed, the writer wakes and no frame is lost" {
  set_time_limit(120s)
  with_lab(() => check_recovery([:process_crash], migrator => {
    // A few runs kill one after the other, which leaves nobody to wake it until the next move.
    were_both_killed = migrator.exit_code == 137 and Sim.fault_count() > 1
    expect were_both_killed or not is_frozen()
  }))
}

test "what the writer saves after the migrator is killed outlasts a power cut" {
  set_time_limit(120s)
  with_lab(() => check_recovery([:process_crash], _ => cut_power()))
}

test "if a disk or a call fails, the writer wakes and no frame is lost" {
  set_time_limit(120s)
  with_lab(() => check_recovery([:error], _ => { expect not is_frozen() }))
}

test "if both are killed, or the power fails, no frame is lost, and the next run wakes the writer" {
  set_time_limit(120s)
  with_lab(() => check_recovery([:crash, :power_loss], _ => {}))
}

test "wherever the migrator hangs in a pause, the writer wakes within the limit, and loses nothing" {
  delay = 5ms * each(0..=30)
  with_lab(() => {
    var saved = List<Int>()
    beside_writer(edit saved, () => {
      mover = start_command("{move_command} --max-pause 1s")
      while not is_frozen() { _ = tasks.sleep(1ms) }
      _ = tasks.sleep(delay)
      mover.signal(:stop)
      _ = tasks.sleep(1s - delay)
      expect not is_frozen()

      wait(300ms)
      mover.signal(:cont)
      expect mover.wait_for_exit(1m) == 0
    })

    expect is_switched() and not is_frozen()
    expect_nothing_lost(saved)
  })
}

test "however its paths are spelled, the same command finishes a move that died after the switch" {
  tree = each("data", "link", "link/", "/here/alias")
  command = "move {tree} {each("new", "./new/")} --link {each("link", "/here/link/")} --pid 50"
  with_lab(() => {
    on_machine(() => file_details.make_symlink("link", "alias"))
    var saved = List<Int>()
    expect beside_writer(edit saved, () => run_command(command)).exit_code == 0
    on_machine(() => {
      text = io.read_text("new.relocation/journal.json")
      io.save("new.relocation/journal.json", text.replace("switched", "switching"))
    })

    signals = ProcessControl.sent_signals.size
    expect run_command(command).exit_code == 0
    expect ProcessControl.sent_signals[signals..].map(sent => sent.what) == [:cont]
  })
}
