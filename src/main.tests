// These tests run the real main, and its real watchdog, on a simulated machine with a busy writer.
import bytes
import file_details
import io
import sim
import system
import tasks
import unix { FakeProcess }
import server/scenarios {
  CommandResult, main_host, read_file, read_file_bytes, run_command, set_disk_fault, start_command,
  wait, wait_for, write_file,
}
import ./fake_proc
import ./lab
import ./ledger { Ledger }
import ./machine {
  Fate, beside_writer, cut_power, is_frozen, is_switched, move_beside_writer, move_command,
  on_machine, run_unchanging, switched_phase, with_files, with_lab, with_old_move,
  with_spoiled_copy, write_journal,
}

with scenarios, Process, ProcessControl = FakeProcess { live_pids: [50] }

test "status follows a move, and names what's written to the old tree afterward" {
  with_lab(() => {
    expect run_command("status new").exit_code == 2
    expect move_beside_writer("--max-pause 1ms").exit_code == 3
    expect run_command("status new") is CommandResult { exit_code: 3, stdout, .. }
      and stdout.starts_with("not switched")
    expect move_beside_writer().exit_code == 0 and run_command("status new").exit_code == 0

    on_machine(() => io.open_to_write("data/a/a/a").add("late"))
    late = run_command("status new")
    expect late.exit_code == 4 and late.stdout.ends_with("changed in the old tree: a/a/a\n")

    on_machine(() => io.remove_tree("data"))
    expect run_command("status new").stdout.ends_with("The original is no longer there.\n")
  })
}

test "status says what has become of the writer, with the same exit code and no signal" {
  (writer, child, has_late_write) = (each(Fate.all), each(Fate.all), each(false, true))
  with_lab(() => {
    expect move_beside_writer().exit_code == 0
    on_machine(() => {
      if has_late_write { io.save("data/a/late", "pixels") }
      fake_proc.set_process(60, ["T"])
      writer.befall(50, 1)
      child.befall(70, 50)
    })

    health = if writer.is_fatal() {
      "has exited"
    } else if writer == :stops or child == :stops {
      "is stopped"
    } else {
      "is running"
    }

    signals = ProcessControl.sent_signals.size
    result = run_command("status new")
    expect result.stdout.lines() is [first, second, ..]
      and first.starts_with("moved: ")
      and second == "the writer (process 50) {health}"
    expect result.exit_code == if has_late_write { 4 } else { 0 }
    expect run_command(move_command) == result and ProcessControl.sent_signals.size == signals
  })
}

test "status isn't failed by a hidden process that has the writer's old pid" {
  with_lab(() => {
    expect move_beside_writer().exit_code == 0
    on_machine(() => Fate.replaced.befall(50, 1))
    main_host().edit_disk(disk => { disk.denied = ["/proc/50/stat"] })
    result = run_command("status new")
    expect result.exit_code == 0 and result.stdout.contains("the writer (process 50) has exited")
  })
}

test "status names a writer that has exited, even once the original is gone" {
  with_files([("new/1.tif", "frame")], () => {
    write_journal("new", switched_phase("2026-03-01T12:00:00.123456Z"), pid: 2)
    expect run_command("status new") == CommandResult {
      exit_code: 0,
      stdout: """
        moved: the writer was paused for the switch at 2026-03-01T12:00:00.123456Z
        the writer (process 2) has exited
        The original is no longer there.

        """,
    }
  })
}

test "status names the writer before it lists the late writes" {
  with_old_move(2020, [("new/1.tif", "frame"), ("old/2.tif", "frame")], () => {
    result = run_command("status new")
    expect result.exit_code == 4 and result.stderr.contains("written")
    expect result.stderr.contains("relocate verify")
    expect result.stdout.lines() == [
      "moved: the writer was paused for the switch at 2020-03-01T12:00:00.123456Z",
      "the writer (process 4321) has exited",
      "changed in the old tree: .",
      "changed in the old tree: 2.tif",
    ]
  })
}

test "unless the link leads to the destination, status only says how far the move has got" {
  (phase, line) = each(
    (
      Text(`"copying"`),
      "not switched: the link hasn't been touched, and a move carries on from the copy so far",
    ),
    (
      Text(`"pausing"`),
      "not switched: a pause began. If no move is running, run it again, which wakes process 4321 if need be",
    ),
    (
      switched_phase("2026-03-01T12:00:00.123456Z"),
      "switched once, but the link no longer leads to the destination",
    ),
  )
  with_files([("old/1.tif", "frame")], () => {
    if phase.contains("switched") { write_file("new/1.tif", "frame") }
    write_journal("current", phase)
    expect run_unchanging("status new") == CommandResult { exit_code: 3, stdout: "{line}\n" }
  })
}

test "verify lists what's damaged or missing, and changes nothing" {
  with_spoiled_copy(() => {
    result = run_unchanging("verify new")
    expect result.exit_code == 4
      and result.stdout.lines() == [
        "damaged: b.tif",
        "damaged: cut.tif",
        "missing: run.txt",
        "missing: run/c.tif",
        "2 safe, 0 edited, 0 late, 2 damaged, 2 missing",
      ]
    expect result.stderr.contains("keep the original") and result.stderr.contains("rescue")
    expect not result.stderr.contains("warning")
  })
}

test "verify warns of late writes, even if the new tree has them" {
  with_old_move(2020, [("old/1.tif", "frame"), ("new/1.tif", "frame")], () => {
    expect run_command("verify new") == CommandResult {
      stdout: "1 safe, 0 edited, 0 late, 0 damaged, 0 missing\nThe original can be deleted.\n",
      stderr: "warning: the original has been written to since the switch. Check that this has stopped\n",
    }
  })
}

test "verify lists the late files in byte order of their paths" {
  files = [
    ("old/1.tif", "frame 1"),
    ("new/1.tif", "frame 1"),
    ("old/log.csv", "1\n2\n"),
    ("new/log.csv", "1\n3\n"),
    ("old/Z stack/0.tif", "frame 0"),
    ("old/2.tif", "frame 2"),
  ]

  with_old_move(2020, files, () => {
    result = run_unchanging("verify new")
    expect result.exit_code == 4 and result.stderr.contains("written to since the switch")
    expect result.stdout
      == "late: 2.tif\nlate: Z stack/0.tif\nlate: log.csv\n1 safe, 0 edited, 3 late, 0 damaged, 0 missing\n"
  })
}

test "status passes over a damaged ledger, and verify and rescue warn of it and go on" {
  files = [
    ("new.relocation/ledger", "not a ledger"),
    ("old/1.tif", "frame 1"),
    ("new/1.tif", "frame 1"),
    ("old/run/log.csv", "1\n"),
    ("new/run/log.csv", "1\n2\n"),
  ]

  with_old_move(2099, files, () => {
    expect run_unchanging("status new") == CommandResult {
      stdout: """
        moved: the writer was paused for the switch at 2099-03-01T12:00:00.123456Z
        the writer (process 4321) has exited
        The original is kept, and hasn't changed since the switch.

        """,
    }

    for (command, expected) in [
      (
        "verify new",
        "2 safe, 0 edited, 0 late, 0 damaged, 0 missing\nThe original can be deleted.\n",
      ),
      ("rescue new", "nothing to rescue\n"),
    ] {
      result = run_unchanging(command)
      expect result.exit_code == 0 and result.stdout == expected
      expect result.stderr.contains("is damaged")
    }
  })
}

test "a command that has no journal to go by is refused, and says why" {
  with_files([("old/1.tif", "frame")], () => {
    expect run_unchanging("status new") is CommandResult { exit_code: 2, stdout: "", stderr }
      and stderr.contains("no move to")

    write_file("new/2.tif", "frame 2")
    write_file("new.relocation/journal.json", "\{")
    expect run_unchanging("rescue new") is CommandResult { exit_code: 2, stdout: "", stderr }
      and stderr.contains("is damaged")
  })
}

test "where status has no moved: line, verify and rescue answer as it does" {
  phase = each(`"copying"`, `"pausing"`, switched_phase("2026-03-01T12:00:00Z"), "damaged")
  with_old_move(2099, [("old/1.tif", "frame")], () => {
    write_journal("current", phase)
    for destination in ["new", "other"] {
      expected = run_command("status {destination}")
      expect expected.exit_code == if phase == "damaged" or destination == "other" { 2 } else { 3 }
      expect run_command("verify {destination}") == expected
      expect run_command("rescue {destination}") == expected
    }
  })
}

test "both refuse if the original is gone, or if either tree leads into the other" {
  (link, target) = each(("old", "nowhere"), ("old", "new"), ("old", "new/run"), ("new", "old"))
  with_old_move(2099, [("old/run/1.tif", "frame"), ("new/run/1.tif", "frame")], () => {
    on_machine(() => {
      io.remove_tree(system.any_path(link))
      file_details.make_symlink(system.any_path(target), system.any_path(link))
    })

    expect run_command(each("verify new", "rescue new"))
      is CommandResult { exit_code: 2, stdout: "", .. }
  })
}

fn expect_no_original() {
  before = on_machine(() => lab.change_times("new"))
  for command in ["verify new", "rescue new"] {
    result = run_command(command)
    expect result.exit_code == 2 and result.stdout == ""
    expect result.stderr.contains("no longer there")
  }

  status = run_command("status new")
  expect status.exit_code == 0 and status.stdout.ends_with("The original is no longer there.\n")
  expect on_machine(() => lab.change_times("new")) == before
}

test "a file in the original's place isn't the original, even if the move has no record of that" {
  with_old_move(2099, [("new/1.tif", "frame"), ("old", "moved to new in March\n")], () => {
    expect_no_original()
    expect run_command("status new").stdout.lines() == [
      "moved: the writer was paused for the switch at 2099-03-01T12:00:00.123456Z",
      "the writer (process 4321) has exited",
      "The original is no longer there.",
    ]
  })
}

// What may be at the original's path while it's away.
type Impostor =
  | nothing
  | older_folder
  | newer_folder
  | twin
  | own_subfolder
  | locked_folder
  | file
  | pipe
  | link_to_twin
  | link_to_copy
  | link_loop

fn Impostor.arrange(self) {
  match self {
    :nothing => {}
    :older_folder => io.rename("older", "data")
    :newer_folder => io.make_folders("data")
    :twin => io.rename("twin", "data")
    :own_subfolder => io.rename("away/empty", "data")
    :locked_folder => file_details.make_folder("data", 0)
    :file => io.save("data", "moved to new in March")
    :pipe => file_details.make_pipe("data", 0o600)
    :link_to_twin => file_details.make_symlink("twin", "data")
    :link_to_copy => file_details.make_symlink("new", "data")
    :link_loop => file_details.make_symlink("data", "data")
  }
}

// Leaves in the journal only what the last release wrote there.
fn make_journal_older() {
  text = read_file("new.relocation/journal.json") else panic("a move wrote it")
  (before, rest) = text.cut_text(`"frozen_at":"`)
  write_file(
    "new.relocation/journal.json",
    before + `"frozen_at":"` + (rest else "").cut('"').0 + `"}}}`,
  )
}

test "whatever takes the original's path, only the folder that was moved is read or cleared" {
  set_time_limit(120s)
  (impostor, is_earlier_move, has_lost_ledger) =
    (each(Impostor.all), each(false, true), each(false, true))
  if is_earlier_move and has_lost_ledger { return }
  with_lab(() => {
    for folder in ["data", "twin"] { write_file("{folder}/same", "pixels") }
    on_machine(
      () => for folder in ["older", "data/empty"] { io.make_folders(system.any_path(folder)) }
    )
    expect move_beside_writer().exit_code == 0
    if is_earlier_move { make_journal_older() }
    write_file("data/late", "pixels")
    on_machine(() => {
      if has_lost_ledger { io.remove("new.relocation/ledger") }
      io.rename("data", "away")
      impostor.arrange()
    })

    expect_no_original()

    on_machine(() => {
      if impostor != :nothing { io.rename("data", "aside") }
      io.rename("away", "data")
    })

    expect run_command("verify new") is CommandResult { exit_code: 4, stdout, .. }
      and stdout.starts_with("late: late\n")
    expect run_command("status new").exit_code == 4
    expect run_command("rescue new") == CommandResult { stdout: "rescued: late -> late\n" }
  })
}

test "the original is still known once a remount has given its disk another number" {
  with_lab(() => {
    expect move_beside_writer().exit_code == 0
    if each(false, true) { make_journal_older() }
    before = on_machine(() => io.stat("data")?.device)
    main_host().edit_disk(disk => disk.mount("data"))
    expect on_machine(() => io.stat("data")?.device) != before
    expect run_command("verify new").stdout.ends_with("The original can be deleted.\n")
    expect run_command("status new").stdout.ends_with("hasn't changed since the switch.\n")
  })
}

test "an original whose path is taken while verify is reading it isn't cleared" {
  with_lab(() => {
    expect move_beside_writer().exit_code == 0
    set_disk_fault(:stalled("new/a/a/a"))
    verifier = start_command("verify new")
    wait(10s)
    on_machine(() => {
      io.rename("data", "away")
      io.make_folders("data")
    })

    set_disk_fault(:ok)
    expect verifier.wait_for_exit(1m) == 2 and verifier.stderr().contains("no longer there")
  })
}

test "a file that's only reached through a link is missing, and the link is warned of" {
  name = each("run", "run/1.tif")
  with_old_move(2099, [("old/run/1.tif", "frame"), ("new/run/1.tif", "frame")], () => {
    on_machine(() => {
      io.remove_tree(system.any_path("new/{name}"))
      file_details.make_symlink(system.any_path("/here/old/{name}"), system.any_path("new/{name}"))
    })

    result = run_command("verify new")
    expect result.exit_code == 4 and result.stdout.starts_with("missing: run/1.tif\n")
    expect result.stderr.contains("leads into the old tree")
  })
}

test "a file that can't be read is an error, even if there's nothing to compare it with" {
  path = each("old/a.tif", "new/a.tif", "old/run.txt", "old/run")
  with_spoiled_copy(() => {
    on_machine(() => file_details.chmod(system.any_path(path), 0))
    expect run_command(each("verify new", "rescue new"))
      is CommandResult { exit_code: 1, stdout: "", .. }
  })
}

test "verify never clears an original in which a file may be hiding from its scans" {
  with_old_move(2099, [("old/a/1.tif", "frame"), ("new/a/1.tif", "frame")], () => {
    // These make a scan last longer than the time between two changes.
    on_machine(() => for number in 0..30 { io.make_folders("old/a/{number}") })

    result = tasks.cancel_when(
      () => run_command("verify new"),
      () => {
        while tasks.sleep(100us) is :woke { on_machine(() => file_details.chmod("old/a", 0o755)) }
      },
    )

    expect result.exit_code == 4
      and result.stdout == "1 safe, 0 edited, 0 late, 0 damaged, 0 missing\n"
    expect result.stderr.contains("keep the original, whose folders keep changing")
  })
}

// Expects a rescue to print just these paths, to give each new one its original's bytes, and to
// leave every other file as it was.
fn expect_rescue(renamings: [(Str, Str)]) {
  (originals, before) = on_machine(() => (lab.change_times("old"), lab.files_in("new")))
  var expected = CommandResult {}, files = before
  for (path, new_path) in renamings {
    expected.stdout.add("rescued: {path} -> {new_path}\n")
    files[new_path] = read_file_bytes("old/{path}") else panic("the test made it")
  }

  expect run_command("rescue new") == expected
  expect on_machine(() => (lab.change_times("old"), lab.files_in("new"))) == (originals, files)
  expect run_command("rescue new") == CommandResult { stdout: "nothing to rescue\n" }
}

test "rescue brings what's damaged or missing, and then the original can be deleted" {
  with_spoiled_copy(() => {
    expect_rescue([
      ("b.tif", "b.tif.rescued"),
      ("cut.tif", "cut.tif.rescued"),
      ("run.txt", "run.txt"),
      ("run/c.tif", "run/c.tif"),
    ])

    expect run_command("verify new") == CommandResult {
      stdout: "6 safe, 0 edited, 0 late, 0 damaged, 0 missing\nThe original can be deleted.\n",
    }
  })
}

test "a late file, and a folder whose name is taken, get the first free name" {
  files = [
    ("old/1.tif", "frame 1"),
    ("new/1.tif", "frame 1"),
    ("old/2.tif", "frame 2"),
    ("old/log.csv", "1\n2\n"),
    ("new/log.csv", "1\n3\n"),
    ("new/log.csv.rescued", "mine"),
    ("old/run/4.tif", "frame 4"),
    ("old/run/5.tif", "frame 5"),
    ("new/run", "a file"),
  ]

  with_old_move(2020, files, () => expect_rescue([
    ("2.tif", "2.tif"),
    ("log.csv", "log.csv.rescued-2"),
    ("run/4.tif", "run.rescued/4.tif"),
    ("run/5.tif", "run.rescued/5.tif"),
  ]))
}

test "rescue leaves a file that's open for writing, and brings the rest" {
  with_old_move(2020, [("old/a", "1"), ("old/b", "2"), ("old/c", "3"), ("new/d", "4")], () => {
    on_machine(() => {
      fake_proc.set_process(70, ["S"])
      fake_proc.open_file(70, 3, "/here/old/b", "1")
    })

    result = run_command("rescue new")
    expect result.exit_code == 4 and result.stdout == "rescued: a -> a\nbusy: b\nrescued: c -> c\n"
    expect run_command("rescue new") is CommandResult { exit_code: 4, stdout: "busy: b\n", .. }
    expect read_file("new/b") is none and ProcessControl.sent_signals.is_empty()
  })
}

// The new tree's folder a is a link to the original's, where x and y are one file. The folders
// are read-only.
fn with_linked_folder(scene: fn()) {
  files = [("old/a/deep/1", "first"), ("old/a/x", "second"), ("old/b", "third"), ("new/b", "tHird")]
  with_old_move(2099, files, () => {
    on_machine(() => {
      file_details.make_hard_link("old/a/x", "old/a/y")
      file_details.make_symlink("/here/old/a", "new/a")
      for folder in ["old/a/deep", "old/a", "new"] {
        file_details.chmod(system.any_path(folder), 0o555)
      }

      io.sync_tree(".")
    })

    scene()
  })
}

// Runs a rescue under faults, and then again without them. Last, it cuts the power.
fn check_interrupted_rescue(faults: [sim.FaultKind]) {
  original = on_machine(() => lab.change_times("old"))
  whole = Map.of_pairs(
    [
      ("a.rescued/deep/1", "first"),
      ("a.rescued/x", "second"),
      ("a.rescued/y", "second"),
      ("b", "tHird"),
      ("b.rescued", "third"),
    ].map(((path, contents)) => (Text(path), copy contents.bytes))
  )

  first_run = simulate(only: faults, () => run_command("rescue new"))
  expect on_machine(() => lab.files_in("new")).all((path, contents) => whole.get(path) == contents)
  if first_run.exit_code != 0 { expect run_command("rescue new").exit_code == 0 }
  cut_power()

  on_machine(() => {
    expect lab.files_in("new") == whole and io.is_same_file("new/a.rescued/x", "new/a.rescued/y")
    expect io.list_names("new") == ["a", "a.rescued", "b", "b.rescued"]
    expect lab.describe("new/a.rescued") == lab.describe("old/a")
    expect file_details.metadata("new", false)?.mode == 0o555
    expect lab.change_times("old") == original
  })

  expect run_command("rescue new").stdout == "nothing to rescue\n"
  expect run_command("verify new").exit_code == 0
}

test "if a rescue is killed or the power fails, the next one finishes its job" {
  set_time_limit(120s)
  is_like_nfs = each(false, true)
  with_linked_folder(() => {
    main_host().edit_disk(disk => { disk.supports_new_renames = not is_like_nfs })
    check_interrupted_rescue([:crash, :power_loss])
  })
}

test "if a disk or a call fails in a rescue, the next one finishes its job" {
  set_time_limit(120s)
  with_linked_folder(() => check_interrupted_rescue([:error]))
}

test "a rescue that fills the disk gives the room back, and leaves no part of a file" {
  with_old_move(2099, [("old/big", "pixels".repeat(5000)), ("new/other", "")], () => {
    main_host().edit_disk(disk => { disk.free_bytes = 20_000 })
    expect run_command("rescue new") is CommandResult { exit_code: 1, stdout: "", .. }
    expect on_machine(() => lab.files_in(".")).keys().sorted()
      == ["new.relocation/journal.json", "new/other", "old/big"]

    main_host().edit_disk(disk => { disk.free_bytes = 1_000_000 })
    expect_rescue([("big", "big")])
  })
}

test "a rescue is refused from a move's first pass to the end of its watch" {
  with_lab(() => {
    mover = start_command("{move_command} --watch 5s")
    var saved = List<Int>()
    beside_writer(
      edit saved,
      () => for stage in ["pass 1", "moved:"] {
        while not mover.stdout().contains(stage) { wait(1ms) }
        result = run_command("rescue new")
        expect result.exit_code == 2 and result.stderr.contains("a move or another rescue")
      },
    )

    expect run_command("verify new").exit_code == 0 and run_command(move_command).exit_code == 0
    expect mover.wait_for_exit(1m) == 0
    signals = ProcessControl.sent_signals.size
    expect run_command("rescue new") == CommandResult { stdout: "nothing to rescue\n" }
    expect ProcessControl.sent_signals.size == signals
  })
}

test "of two rescues at once, one is refused, and nothing is rescued twice" {
  with_spoiled_copy(() => {
    results = tasks.map(["rescue new", "rescue new"], command => run_command(command))
    expect results.map(result => (result.exit_code, result.stdout.lines().size)).sorted()
      == [(0, 4), (2, 0)]
    expect on_machine(() => lab.files_in("new")).size == 9
  })
}

test "what was copied in the pause is found once it's renamed, even if the move died at the switch" {
  with_lab(() => {
    mover = start_command(move_command)
    var saved = List<Int>()
    beside_writer(edit saved, () => {
      while not is_frozen() { _ = tasks.sleep(1ms) }
      write_file("data/a/a/last", "pixels")
      while not is_switched() { _ = tasks.sleep(1ms) }
      mover.signal(:kill)
      wait_for(3s, () => not is_frozen())
    })

    on_machine(() => {
      ledger = bytes.try_decode<Ledger>(io.read("new.relocation/ledger")) else panic("it's damaged")
      expect ledger.records.all(record => record.original.inode != io.stat("data/a/a/last")?.inode)
      io.rename("new/a/a", "new/a/finished")
    })

    if each(false, true) { expect run_command(move_command).exit_code == 0 }
    expect run_command("verify new").exit_code == 0
  })
}

test "a link in the place of a rescue's own folders can't lead it into the original" {
  (name, code) =
    each(("new.relocation", 2), ("new.relocation/rescuing", 1), ("new.relocation/rescued", 1))
  with_spoiled_copy(() => {
    before = on_machine(() => {
      if name == "new.relocation" {
        io.rename("new.relocation/journal.json", "old/run/journal.json")
        io.remove("new.relocation")
      }

      file_details.make_symlink("/here/old/run", system.any_path(name))
      lab.change_times("old")
    })

    expect run_command("rescue new").exit_code == code
    expect on_machine(() => lab.change_times("old")) == before
  })
}
