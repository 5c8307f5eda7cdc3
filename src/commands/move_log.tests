// A move's `--log`: where it may be kept, what's in it, and what happens if it fails.
import file_details
import io
import system { FsError }
import tasks
import time
import unix { FakeProcess }
import server/scenarios { CommandResult, read_file, run_command, start_command, wait, write_file }
import ../fake_proc
import ../machine {
  beside_writer, copy_only_command, freezes, is_frozen, is_switched, move_beside_writer,
  move_command, move_with_surprise, on_machine, open_file_just_in_time, run_unchanging,
  start_and_switch, with_files, with_lab,
}

with scenarios, Process, ProcessControl = FakeProcess { live_pids: [50] }

const logged = "--log move.log"

// Checks that each line of a log is dated, and returns them without their times.
fn undated(log: Str) -> List<Text> {
  expect log.ends_with("\n")
  log.lines().map(line => {
    (date, rest) = line.cut(' ')
    expect date.size == 24 and time.parse(date) is some(at) and time.format_ms(at) == date
    Text(rest else "")
  })
}

fn log_lines() -> List<Text> { undated(read_file("move.log") else "") }

const froze = "froze the writer (process 50)"

// The lines of one run hold all that each stream got, once and in order, and nothing else but a
// line for each pause.
fn expect_logged(lines: [Text], result: CommandResult) {
  expect lines.first() == "started: data -> new"
  expect lines.last() == "ended: exit code {result.exit_code}"
  for at in 1..lines.size {
    if lines[at].starts_with("switched: ") or lines[at].starts_with("woke the writer ") {
      expect lines[at - 1] == froze
    }
  }

  printed = lines[1..lines.size - 1].filter(line => line != froze)
  errors = result.stderr.lines()
  expect printed.filter(line => errors.has(line)) == errors.map(line => Text(line))
  expect printed.filter(line => not errors.has(line))
    == result.stdout.lines().map(line => Text(line))
}

fn freezes_logged() -> List<Moment> {
  (read_file("move.log") else "").lines()
    .filter_map(line => time.parse(try line.strip_suffix(" {froze}")))
}

const doomed_move = "move old new --link current --pid 4321"

fn without_link(scene: fn()) {
  with_files([("old/1.tif", "frame"), ("current", "not a link")], scene)
}

type Mishap = write_fails | removed | replaced

// What may be wrong with one of a move's own files.
type Defect = folder | garbled | unreadable | link_loop

fn Defect.arrange(self, path: Path) {
  match self {
    :folder => io.make_folders("{path}/stray")
    :garbled => io.save(path, "\{")
    :unreadable => {
      io.save(path, "")
      file_details.chmod(path, 0)
    }
    :link_loop => file_details.make_symlink(path, path)
  }
}

test "a log that can't be used, or a mistake in the options, is refused, and nothing is created" {
  (command, reason) = each(
    ("{doomed_move} --log nowhere/move.log", "the log can't be kept in nowhere/move.log: no such"),
    ("{doomed_move} --log records", "the log can't be kept in records: it's a folder"),
    ("{doomed_move} --log old/move.log", "that would change"),
    ("{doomed_move} --log move.log --max-tries 0", "--max-tries"),
    ("verify new --log move.log", "unknown option"),
    ("status new --log move.log", "unknown option"),
    ("rescue new --log move.log", "unknown option"),
    ("microscope current --log move.log", "unknown option"),
  )
  without_link(() => {
    write_file("records/january.txt", "kept\n")
    result = run_unchanging(command)
    expect result.exit_code == 2 and result.stdout == "" and result.stderr.contains(reason)
  })
}

test "a log that doesn't take the first line refuses the move" {
  with_lab(() => {
    FileControl.append.answer_next(:failed(:full))
    result = run_command("{move_command} {logged}")
    expect result.exit_code == 2 and result.stderr.contains("move.log: the disk is full")
    expect not on_machine(() => io.exists("new.relocation"))
  })
}

test "however it's spelled, a log can't change the original, or take one of the move's own names" {
  tree = each("data", "link", "mistyped")
  log = each(
    "data/move.log",
    "data/a/b",
    "link/move.log",
    "/here/alias/../move.log",
    "soft",
    "dangling",
    "hard",
    "new",
    "new.relocation",
    "link.relocating",
  )
  with_lab(() => {
    on_machine(() => {
      file_details.make_symlink("data/a", "alias")
      file_details.make_symlink("data/a/b", "soft")
      file_details.make_symlink("alias/move.log", "dangling")
      file_details.make_hard_link("data/a/a/a", "hard")
    })

    result = run_unchanging("move {tree} new/ --link link --pid 50 --log {log}")
    expect result.exit_code == 2 and result.stderr.contains("kept in {log}: that would change")
  })
}

test "after the switch, a log can't change either tree, or the journal" {
  log = each("data/move.log", "new/a/b", "link/move.log", "new.relocation/journal.json", "hard")
  with_lab(() => {
    expect move_beside_writer().exit_code == 0
    on_machine(() => file_details.make_hard_link("new/a/a/a", "hard"))
    result = run_unchanging("move link new --link link --pid 50 --log {log}")
    expect result.exit_code == 2 and result.stderr.contains("that would change")
  })
}

test "a log beside the trees may be reached through a link, even the writer's, or have other names" {
  log = each("data.log", "link/../data.log", "soft", "hard")
  with_lab(() => {
    on_machine(() => {
      file_details.make_symlink("data.log", "soft")
      if log == "hard" {
        io.save("data.log", "")
        file_details.make_hard_link("data.log", "hard")
      }
    })

    result = move_beside_writer("--log {log}")
    expect result.exit_code == 0 and result.stderr == ""
    expect_logged(undated(read_file("data.log") else ""), result)
  })
}

test "a log that might be in a folder that can't be read is refused, and that folder is named" {
  with_lab(() => {
    before = on_machine(() => {
      file_details.make_hard_link("data/a/a/a", "move.log")
      file_details.chmod("data/a/a", 0)
      io.read_text("move.log")
    })

    result = run_command("{move_command} {logged}")
    expect result.exit_code == 2 and result.stderr.contains(`"data/a/a": access is denied`)
    expect on_machine(() => io.read_text("move.log")) == before
  })
}

test "a refusal is added to what the log held, on a line of its own" {
  held = each("kept\n", "kept")
  without_link(() => {
    write_file("move.log", held)
    refusal = `relocate: "current" isn't a symbolic link`
    expect run_command("{doomed_move} {logged}")
      == CommandResult { exit_code: 2, stderr: "{refusal}\n" }
    expect read_file("move.log")?.strip_prefix("kept\n") is some(added)
      and undated(added) == ["started: old -> new", refusal, "ended: exit code 2"]
  })
}

test "a journal that can't be read isn't blamed on the log" {
  without_link(() => {
    write_file("new.relocation/journal.json/stray", "x")
    refusal = `relocate: "current" isn't a symbolic link`
    expect run_command("{doomed_move} {logged}")
      == CommandResult { exit_code: 2, stderr: "{refusal}\n" }
    expect log_lines() == ["started: old -> new", refusal, "ended: exit code 2"]
  })
}

test "an error is logged, and the names are as they were given, on one line" {
  (tree, shown) = each(("./gone/", "./gone/"), ("two\nlines", `two\x0alines`))
  without_link(() => {
    result = run_command("move '{tree}' 'my disk/' --link current --pid 4321 {logged}")
    expect result.exit_code == 1
    expect log_lines()
      == ["started: {shown} -> my disk/", result.stderr.trim(), "ended: exit code 1"]
  })
}

test "whichever of a move's paths leads nowhere, the log says so" {
  path = each("gone/name", "data/a/b/name", "loop/name", "gone/..")
  operands = each("{path} new --link link", "data {path} --link link", "data new --link {path}")
  with_lab(() => {
    on_machine(() => file_details.make_symlink("loop", "loop"))
    plain = run_command("move {operands} --pid 50")
    expect plain.exit_code != 0
    expect run_command("move {operands} --pid 50 --log /tmp/move.log") == plain
    expect undated(read_file("/tmp/move.log") else "")[1..]
      == [plain.stderr.trim(), "ended: exit code {plain.exit_code}"]
  })
}

test "whatever is wrong with a move's own files, it answers as it does without a log, and logs that" {
  (name, defect) = (each("", "/journal.json", "/ledger", "/workspace"), each(Defect.all))
  var results = List<(Int, Text)>()
  for options in ["", " {logged}"] {
    with_lab(() => {
      on_machine(() => {
        if name != "" { io.make_private_folders("new.relocation") }
        defect.arrange(system.any_path("/here/new.relocation{name}"))
      })

      result = run_command(copy_only_command + options)
      results.push((result.exit_code, result.stderr.cut_text("backed off").0))
      if options != "" { expect_logged(log_lines(), result) }
    })
  }

  expect results[1] == results[0]
}

test "the log has all that a move printed, and then what the next run did" {
  with_lab(() => {
    on_machine(() => file_details.make_symlink("/here/data/a", "data/latest"))
    result = move_beside_writer(logged)
    first_run = log_lines()
    expect result.exit_code == 0 and first_run[1].starts_with("warning: the symbolic link latest")
    expect first_run[2].starts_with("pass 1: ")
    expect_logged(first_run, result)

    status = run_command("status new")
    expect run_command("{move_command} {logged}") == status
    expect log_lines()[..first_run.size] == first_run
    expect_logged(log_lines()[first_run.size..], status)
  })
}

test "each line is in the log, with its time, as soon as it's printed" {
  with_lab(() => {
    mover = start_and_switch("--watch 1m {logged}")
    while not mover.stdout().contains("moved:") { wait(1ms) }
    seen_at = Clock.now()
    wait(10s)
    mover.signal(:kill)
    expect log_lines().last() == mover.stdout().lines().last()
    date = read_file("move.log")?.lines().last()?.cut(' ').0 else ""
    expect time.parse(date) is some(at) and seen_at - 20ms <= at <= seen_at
  })
}

test "two moves at once can share a log" {
  with_lab(() => {
    var saved = List<Int>()
    results = beside_writer(
      edit saved,
      () => tasks.map([logged, logged], options => run_command("{move_command} {options}")),
    )

    var expected: List<Text> = [froze]
    for result in results {
      run =
        "started: data -> new\n{result.stdout}{result.stderr}ended: exit code {result.exit_code}"
      for line in run.lines() { expected.push(line) }
    }

    expect results.map(result => result.exit_code).sorted() == [0, 2]
    expect log_lines().sorted() == expected.sorted()
  })
}

test "the freeze for the switch has the time that status gives, and isn't logged during the pause" {
  with_lab(() => {
    result = move_with_surprise(logged, () => {
      before = read_file("move.log")
      while is_frozen() {
        expect read_file("move.log") == before
        _ = tasks.sleep(1ms)
      }
    })

    expect_logged(log_lines(), result)
    switched_at = time.parse(run_command("status new").stdout.lines()[0].cut_last(' ').1 else "")
    expect switched_at is some(at) and freezes_logged() == [at.round_down(1ms)]
  })
}

test "a move that backs off before any pause logs why, and no freeze" {
  with_lab(() => {
    on_machine(() => {
      fake_proc.set_process(60, ["S"])
      fake_proc.open_file(50, 3, "/here/data/a/b", "1")
    })

    result = move_beside_writer(logged)
    expect result.exit_code == 3 and result.stderr.contains("backed off")
    expect_logged(log_lines(), result)
    expect freezes_logged().is_empty()
  })
}

test "each pause that ends without a switch is logged" {
  with_lab(() => {
    result =
      tasks.cancel_when(() => move_beside_writer("--max-tries 2 {logged}"), open_file_just_in_time)

    expect result.exit_code == 3 and result.stdout.count("woke the writer within") == 2
    expect_logged(log_lines(), result)
    expect freezes_logged().size == 2
  })
}

test "a pause in which the writer never stops is dated by its beginning" {
  with_lab(() => {
    mover = start_command("{move_command} --max-tries 1 {logged}")
    while not is_frozen() { wait(1ms) }
    signaled_at = Clock.now()
    expect mover.wait_for_exit(1m) == 3 and mover.stdout().contains("didn't stop within the limit")
    expect freezes_logged() is [at] and signaled_at - 10ms <= at <= signaled_at
  })
}

test "a pause that ends in an error is logged just before it" {
  with_lab(() => {
    result = move_with_surprise(logged, () => write_file("new/taken", "pixels"))
    expect result.exit_code == 1
    expect log_lines().last_items(3) == [froze, result.stderr.trim(), "ended: exit code 1"]
  })
}

test "what the watchdog prints is logged too, in order with the migrator's lines" {
  with_lab(() => {
    for reason in [FsError.denied, :other, :busy] {
      ProcessControl.signal_exact.answer_next(:failed(reason))
    }

    result = move_beside_writer(logged)
    expect result.stderr.count("couldn't send stop") == 1
    expect result.stderr.count("couldn't send cont") == 2
    expect_logged(log_lines(), result)
  })
}

test "a watchdog that fails as it starts has its reason logged" {
  with_lab(() => {
    result = simulate(
      replay: "error(Stdout.write_unbuffered, 1, failed(other))",
      () => move_beside_writer(logged),
    )

    expect result.exit_code == 1 and result.stderr.lines().size == 2
    expect_logged(log_lines(), result)
  })
}

test "if the log fails after its first line, the move warns once, and goes on without it" {
  mishap = each(Mishap.all)
  with_lab(() => {
    mover = start_command("{move_command} {logged}")
    while (read_file("move.log") else "").is_empty() { wait(1ms) }
    match mishap {
      :write_fails => FileControl.append.answer_next(:failed(:full))
      :removed => on_machine(() => io.remove("move.log"))
      :replaced => on_machine(() => io.save("move.log", "another"))
    }

    before = read_file("move.log")
    var saved = List<Int>()
    expect beside_writer(edit saved, () => mover.wait_for_exit(1m)) == 0 and is_switched()
    expect mover.stderr().lines() is [warning]
      and warning.starts_with(`warning: the log is incomplete: "move.log": `)
      and warning.ends_with("the disk is full") == (mishap == :write_fails)
    expect read_file("move.log") == before and mover.stdout().contains("moved:")
  })
}

test "whichever call fails, the log keeps what it held, and has all that was printed or warns" {
  set_time_limit(120s)
  with_lab(() => {
    write_file("move.log", "kept\n")
    var saved = List<Int>()
    result = simulate(
      only: [:error],
      () => beside_writer(edit saved, () => run_command("{move_command} {logged}")),
    )

    added = read_file("move.log")?.strip_prefix("kept\n") else panic("its first line was changed")
    warnings = result.stderr.count("the log is incomplete")
    expect warnings <= 1 and not is_frozen()
    if result.stderr.contains("the log can't be kept") {
      expect result.exit_code == 2 and freezes() == 0
    } else if warnings == 0 {
      expect_logged(undated(added), result)
    } else {
      // A full disk may fail the copy too, but the log is never the reason.
      expect result.stderr.count("move.log") == 1
      expect result.exit_code == 0
        or result.stderr.contains("relocate: ")
        or result.stderr.contains("couldn't write its standard output")
    }
  })
}
