// When a move freezes the writer, what holds it back, and what ends a pause without a switch.
import file_details
import io
import system
import tasks
import unix { FakeProcess }
import server/scenarios {
  main_host, read_file, run_command, set_disk_fault, start_command, wait, write_file,
}
import ../fake_proc
import ../machine {
  beside_writer, freezes, is_frozen, is_switched, move_beside_writer, move_command,
  move_with_surprise, on_machine, open_file_just_in_time, show_state, with_lab,
}

with scenarios, Process, ProcessControl = FakeProcess { live_pids: [50] }

// How the processes may stand when a move begins, whether or not that holds it back.
type Situation =
  | foreground_job
  | background_job
  | awaited_job
  | under_script
  | stopped_writer
  | stopped_child
  | stopped_stranger
  | working_folder
  | open_log
  | watched_folder
  | writing_stranger
  | reading_stranger

fn Situation.arrange(self) {
  fake_proc.set_process(60, ["S"])
  match self {
    :foreground_job | :background_job => fake_proc.set_job(50, 40, self == :foreground_job)
    :awaited_job => {
      fake_proc.set_job(50, 40, false)
      fake_proc.set_wait(40, flags: 2)
    }
    :under_script => {
      fake_proc.set_process(50, ["S"], parent: 60)
      io.save("/proc/60/cmdline", "script\0")
    }
    :stopped_writer => fake_proc.set_process(50, ["T"])
    :stopped_child => fake_proc.set_process(60, ["T"], parent: 50)
    :stopped_stranger => fake_proc.set_process(60, ["T"])
    :working_folder => file_details.make_symlink("/here/data", "/proc/50/task/50/cwd")
    :open_log => fake_proc.open_file(50, 3, "/here/data/a/b", "1")
    :watched_folder => fake_proc.watch(50, 3, ["/here/data/a"])
    :writing_stranger => fake_proc.open_file(60, 3, "/here/data/a/b", "1")
    :reading_stranger => fake_proc.open_file(60, 3, "/here/data/a/b", "0")
  }
}

// Returns once a move is waiting for the writer to close its files.
fn wait_until_staged() {
  while not on_machine(() => io.stat_no_follow("link.relocating") is not none) { wait(10ms) }
}

// The writer is a shell's background job, and has a file open until `delay` has passed. Then
// `change` is made, and the move has to back off without a freeze. Returns what it said.
fn errors_after_change(shell: Int, delay: fn(), change: fn() fails io.Error) -> Text {
  on_machine(() => {
    fake_proc.set_job(50, shell, false)
    fake_proc.open_file(50, 3, "/here/data/a/b", "1")
  })

  mover = start_command(move_command)
  delay()
  on_machine(() => {
    change()
    io.remove("/proc/50/task/50/fd/3")
  })

  expect mover.wait_for_exit(1m) == 3 and freezes() == 0
  mover.stderr()
}

// Returns why a move first waits for a writer that has a/b open throughout. It runs `change` once
// the move has waited a while for a gap.
fn reason_with_open_log(number: Int, change: fn() fails io.Error) -> Text {
  on_machine(() => fake_proc.open_file(50, number, "/here/data/a/b", "1"))
  mover = start_command("move data new --link link --pid 50 --patience 0s")
  wait_until_staged()
  wait(500ms)
  on_machine(change)
  expect mover.wait_for_exit(1m) == 3
  mover.stdout().lines().first_where(line => line.starts_with("waiting: ")) else panic("no reason")
}

test "whatever the limit, no pause is begun that then runs out" {
  limit = 20ms * each(1..=20)
  with_lab(() => {
    result = move_beside_writer("--max-pause {limit}")
    expect not result.stdout.contains("the pause ran out")
    if limit <= 80ms { expect result.exit_code == 3 and freezes() == 0 }
    if limit >= 300ms { expect result.exit_code == 0 and freezes() == 1 }
  })
}

test "a disk that's too slow for the limit never costs the writer a pause" {
  with_lab(() => {
    set_disk_fault(:slow(200ms))
    result = move_beside_writer()
    expect result.exit_code == 3 and freezes() == 0 and not is_switched()
    expect result.stderr.contains("a pause would take about")
  })
}

test "a burst just before the freeze ends the pause at once, and is copied by a pass" {
  with_lab(() => {
    result = move_with_surprise("--max-pause 500ms", () => main_host().edit_disk(disk => {
      for number in 0..60 { disk.files["data/a/burst{number}"] = "pixels".bytes }
    }))

    expect result.stdout.contains("there wasn't time left in the pause")
    expect result.exit_code == 0 and freezes() == 2 and read_file("new/a/burst59") == "pixels"
  })
}

test "a move warns before its first pass of just what it would otherwise back off from at the end" {
  set_time_limit(120s)
  situation = each(Situation.all)
  with_lab(() => {
    on_machine(() => situation.arrange())
    mover = start_command(move_command)
    while not mover.stdout().contains("pass 1") { wait(1ms) }
    before_copy = mover.stderr()

    var saved = List<Int>()
    code = if situation == :stopped_writer {
      mover.wait_for_exit(1m)
    } else {
      beside_writer(edit saved, () => mover.wait_for_exit(1m))
    }

    if mover.stderr().cut_text("backed off: ").1 is some(reason) {
      expect code == 3 and freezes() == 0
      expect before_copy.starts_with("warning: {reason.cut(',').0}")
    } else {
      expect code == 0 and before_copy == ""
    }
  })
}

test "whenever a writer comes to the foreground, and whichever shell it has, it isn't frozen there" {
  shell = each(40, 1)  // It's process 1 in a container.
  is_in_gap = each(true, false)
  delay = if is_in_gap { 100ms } else { 50ms * each(0..=24) }
  with_lab(() => {
    errors = errors_after_change(
      shell,
      () => {
        if is_in_gap { wait_until_staged() }
        wait(delay)
      },
      () => fake_proc.set_job(50, shell, true),
    )

    expect errors.contains("backed off: the writer is in the foreground")
  })
}

test "whenever a parent begins to wait for the writer to stop, it isn't frozen" {
  delay = 100ms * each(0..=12)
  with_lab(() => {
    errors = errors_after_change(40, () => wait(delay), () => fake_proc.set_wait(40, flags: 2))
    expect errors.contains(`backed off: process 40 ("scope 40") is waiting for the writer`)
  })
}

test "a writer that someone else has stopped isn't woken, even after a move is killed" {
  delay = 20ms * each(1..=25)
  with_lab(() => {
    show_state("T")
    mover = start_command(move_command)
    wait(delay)
    mover.signal(:kill)
    wait(1s)

    again = run_command("move data new --link link --pid 50 --patience 0s")
    expect again.exit_code == 3 and again.stderr.contains("someone else has stopped process 50")
    expect ProcessControl.sent_signals.is_empty()
  })
}

test "if the writer exits at any point before its freeze, the move backs off and says so" {
  delay = 10ms * each(5..=26)
  with_lab(() => {
    mover = start_command("{move_command} --max-tries {each(1, 100)}")
    wait(delay)
    show_state("Z")
    expect mover.wait_for_exit(1s) == 3 and mover.stderr().contains("the writer has exited")
    expect not is_switched() and not is_frozen()
  })
}

test "a log that stays open is blamed, and not a frame that's being saved" {
  with_lab(() => {
    reason = reason_with_open_log(4, () => fake_proc.open_file(50, 3, "/here/data/a/a/a", "1"))
    expect reason.contains("data/a/b open")
  })
}

test "whatever else the family takes up or lets go, the hold that lasted is the one that's blamed" {
  (log, is_let_go) = (each(3, 5, 10), each(true, false))
  (pid, name) = (each(50, 60), each("fd/4", "cwd"))
  passing = system.any_path("/proc/{pid}/task/{pid}/{name}")
  with_lab(() => {
    on_machine(() => {
      fake_proc.set_process(60, ["S"], parent: 50)
      fake_proc.open_file(pid, 4, "/here/data/a/a", "0")
      if name == "cwd" { io.rename("/proc/{pid}/task/{pid}/fd/4", passing) }
      if not is_let_go { io.rename(passing, "aside") }
    })

    reason = reason_with_open_log(log, () => if is_let_go {
      io.rename(passing, "aside")
    } else {
      io.rename("aside", passing)
    })

    expect reason.contains("data/a/b open")
  })
}

test "a writer that's always caught with a file open is frozen no more often than --max-tries" {
  tries = each(1, 3)
  with_lab(() => {
    result =
      tasks.cancel_when(() => move_beside_writer("--max-tries {tries}"), open_file_just_in_time)

    expect result.exit_code == 3 and freezes() == tries and not is_switched()
    expect result.stderr.contains("a/b open, and would go on using the old tree")
  })
}

test "a watch that's added just before the freeze stops the switch, even on a new folder" {
  with_lab(() => {
    result = move_with_surprise("--max-tries 1", () => on_machine(() => {
      file_details.make_folder("data/triggers", 0o755, durable: false)
      fake_proc.watch(50, 3, ["/here/data/triggers"])
    }))

    expect result.exit_code == 3 and not is_switched()
    expect result.stderr.contains(`process 50 ("scope 50") is watching /here/data/triggers`)
  })
}

test "a viewer that opens a pipe just before the freeze stops the switch" {
  with_lab(() => {
    on_machine(() => {
      // The fake disk only knows a pipe's real path once it has a second name.
      file_details.make_pipe("data/preview", 0o600)
      file_details.make_hard_link("data/preview", "second name")
      fake_proc.set_process(60, ["S"])
      fake_proc.open_file(60, 3, "/here/data/preview", "0")
      io.rename("/proc/60/task/60/fd/3", "aside")
    })

    result = move_with_surprise("", () => on_machine(() => {
      io.rename("aside", "/proc/60/task/60/fd/3", durable: false)
    }))

    expect result.exit_code == 3 and freezes() == 1 and not is_switched()
    expect result.stderr.contains(`backed off: process 60 ("scope 60") has /here/data/preview open`)
  })
}

test "a folder that someone else moves during the pause is never missing from the new tree" {
  delay = 4ms * each(0..=30)
  with_lab(() => {
    write_file("data/d/stack/z0.tif", "pixels")
    result = move_with_surprise("", () => {
      _ = tasks.sleep(delay)
      on_machine(() => io.rename("data/d/stack", "data/a/stack"))
    })

    // A rename that comes after the last scan isn't repeated in the copy, and is reported.
    if read_file("new/a/stack/z0.tif") == "pixels" {
      expect result.exit_code == 0
    } else {
      expect read_file("new/d/stack/z0.tif") == "pixels" and result.exit_code == 4
    }
  })
}

test "if the switch turns out to be canceled, the copy is taken back and the move tries again" {
  with_lab(() => {
    result = move_with_surprise("", () => on_machine(() => io.remove("link.relocating")))
    expect result.exit_code == 0 and result.stdout.contains("the pause ran out") and freezes() == 2
  })
}

test "between two tries, status shows no pause, and the writer is left to catch up" {
  with_lab(() => {
    mover = start_command("{move_command} --max-pause 1s")  // This writer never obeys SIGSTOP.
    while not mover.stdout().contains("woke the writer") { wait(10ms) }
    wait(800ms)
    expect freezes() == 1 and run_command("status new").stdout.contains("hasn't been touched")
    mover.signal(:kill)
  })
}
