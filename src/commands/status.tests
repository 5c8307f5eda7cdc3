import unix { FakeProcess }
import server/scenarios { CommandResult, main_host, run_command, write_file }
import ../fake_proc
import ../machine {
  Fate, move_beside_writer, move_command, on_machine, run_unchanging, switched_phase, with_files,
  with_lab, with_old_move, write_journal,
}

with scenarios, Process, ProcessControl = FakeProcess { live_pids: [50] }

test "status follows a move, and names what's written to the old tree afterward" {
  with_lab(() => {
    expect run_command("status new").exit_code == 2
    expect move_beside_writer("--max-pause 1ms").exit_code == 3
    expect run_command("status new") is CommandResult { exit_code: 3, stdout, .. }
      and stdout.starts_with("not switched")
    expect move_beside_writer().exit_code == 0 and run_command("status new").exit_code == 0

    on_machine(() => io.open_to_write("data/a/a/a").add("late"))
    late = run_command("status new")
    expect late.exit_code == 4 and late.stdout.ends_with("changed in the old tree: a/a/a\n")

    on_machine(() => io.remove_tree("data"))
    expect run_command("status new").stdout.ends_with("The original is no longer there.\n")
  })
}

test "unless the link leads to the destination, status only says how far the move has got" {
  (phase, line) = each(
    (
      Text(`"copying"`),
      "not switched: the link hasn't been touched, and a move carries on from the copy so far",
    ),
    (
      Text(`"pausing"`),
      "not switched: a pause began. If no move is running, run it again, which wakes process 4321 if need be",
    ),
    (
      switched_phase("2026-03-01T12:00:00.123456Z"),
      "switched once, but the link no longer leads to the destination",
    ),
  )
  with_files([("old/1.tif", "frame")], () => {
    if phase.contains("switched") { write_file("new/1.tif", "frame") }
    write_journal("current", phase)
    expect run_unchanging("status new") == CommandResult { exit_code: 3, stdout: "{line}\n" }
  })
}

test "status says what has become of the writer, with the same exit code and no signal" {
  (writer, child, has_late_write) = (each(Fate.all), each(Fate.all), each(false, true))
  with_lab(() => {
    expect move_beside_writer().exit_code == 0
    on_machine(() => {
      if has_late_write { io.save("data/a/late", "pixels") }
      fake_proc.set_process(60, ["T"])
      writer.befall(50, 1)
      child.befall(70, 50)
    })

    health = if writer.is_fatal() {
      "has exited"
    } else if writer == :stops or child == :stops {
      "is stopped"
    } else {
      "is running"
    }

    signals = ProcessControl.sent_signals.size
    result = run_command("status new")
    expect result.stdout.lines() is [first, second, ..]
      and first.starts_with("moved: ")
      and second == "the writer (process 50) {health}"
    expect result.exit_code == if has_late_write { 4 } else { 0 }
    expect run_command(move_command) == result and ProcessControl.sent_signals.size == signals
  })
}

test "status isn't failed by a hidden process that has the writer's old pid" {
  with_lab(() => {
    expect move_beside_writer().exit_code == 0
    on_machine(() => Fate.replaced.befall(50, 1))
    main_host().edit_disk(disk => { disk.denied = ["/proc/50/stat"] })
    result = run_command("status new")
    expect result.exit_code == 0 and result.stdout.contains("the writer (process 50) has exited")
  })
}

test "status names a writer that has exited, even once the original is gone" {
  with_files([("new/1.tif", "frame")], () => {
    write_journal("new", switched_phase("2026-03-01T12:00:00.123456Z"), pid: 2)
    expect run_command("status new") == CommandResult {
      exit_code: 0,
      stdout: """
        moved: the writer was paused for the switch at 2026-03-01T12:00:00.123456Z
        the writer (process 2) has exited
        The original is no longer there.

        """,
    }
  })
}

test "status names the writer before it lists the late writes" {
  with_old_move(2020, [("new/1.tif", "frame"), ("old/2.tif", "frame")], () => {
    result = run_command("status new")
    expect result.exit_code == 4 and result.stderr.contains("written")
    expect result.stderr.contains("relocate verify")
    expect result.stdout.lines() == [
      "moved: the writer was paused for the switch at 2020-03-01T12:00:00.123456Z",
      "the writer (process 4321) has exited",
      "changed in the old tree: .",
      "changed in the old tree: 2.tif",
    ]
  })
}
