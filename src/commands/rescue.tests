import file_details
import sim
import system
import tasks
import unix { FakeProcess }
import server/scenarios {
  CommandResult, main_host, read_file, read_file_bytes, run_command, start_command, wait,
}
import ../fake_proc
import ../lab
import ../machine {
  beside_writer, cut_power, move_command, on_machine, with_lab, with_old_move, with_spoiled_copy,
}

with scenarios, Process, ProcessControl = FakeProcess { live_pids: [50] }

// Expects a rescue to print just these paths, to give each new one its original's bytes, and to
// leave every other file as it was.
fn expect_rescue(renamings: [(Str, Str)]) {
  (originals, before) = on_machine(() => (lab.change_times("old"), lab.files_in("new")))
  var expected = CommandResult {}, files = before
  for (path, new_path) in renamings {
    expected.stdout.add("rescued: {path} -> {new_path}\n")
    files[new_path] = read_file_bytes("old/{path}") else panic("the test made it")
  }

  expect run_command("rescue new") == expected
  expect on_machine(() => (lab.change_times("old"), lab.files_in("new"))) == (originals, files)
  expect run_command("rescue new") == CommandResult { stdout: "nothing to rescue\n" }
}

// The new tree's folder a is a link to the original's, where x and y are one file. The folders
// are read-only.
fn with_linked_folder(scene: fn()) {
  files = [("old/a/deep/1", "first"), ("old/a/x", "second"), ("old/b", "third"), ("new/b", "tHird")]
  with_old_move(2099, files, () => {
    on_machine(() => {
      file_details.make_hard_link("old/a/x", "old/a/y")
      file_details.make_symlink("/here/old/a", "new/a")
      for folder in ["old/a/deep", "old/a", "new"] {
        file_details.chmod(system.any_path(folder), 0o555)
      }

      io.sync_tree(".")
    })

    scene()
  })
}

// Runs a rescue under faults, and then again without them. Last, it cuts the power.
fn check_interrupted_rescue(faults: [sim.FaultKind]) {
  original = on_machine(() => lab.change_times("old"))
  whole = Map.of_pairs(
    [
      ("a.rescued/deep/1", "first"),
      ("a.rescued/x", "second"),
      ("a.rescued/y", "second"),
      ("b", "tHird"),
      ("b.rescued", "third"),
    ].map(((path, contents)) => (Text(path), copy contents.bytes))
  )

  first_run = simulate(only: faults, () => run_command("rescue new"))
  expect on_machine(() => lab.files_in("new")).all((path, contents) => whole.get(path) == contents)
  if first_run.exit_code != 0 { expect run_command("rescue new").exit_code == 0 }
  cut_power()

  on_machine(() => {
    expect lab.files_in("new") == whole and io.is_same_file("new/a.rescued/x", "new/a.rescued/y")
    expect io.list_names("new") == ["a", "a.rescued", "b", "b.rescued"]
    expect lab.describe("new/a.rescued") == lab.describe("old/a")
    expect file_details.metadata("new", false)?.mode == 0o555
    expect lab.change_times("old") == original
  })

  expect run_command("rescue new").stdout == "nothing to rescue\n"
  expect run_command("verify new").exit_code == 0
}

test "rescue brings what's damaged or missing, and then the original can be deleted" {
  with_spoiled_copy(() => {
    expect_rescue([
      ("b.tif", "b.tif.rescued"),
      ("cut.tif", "cut.tif.rescued"),
      ("run.txt", "run.txt"),
      ("run/c.tif", "run/c.tif"),
    ])

    expect run_command("verify new") == CommandResult {
      stdout: "6 safe, 0 edited, 0 late, 0 damaged, 0 missing\nThe original can be deleted.\n",
    }
  })
}

test "a late file, and a folder whose name is taken, get the first free name" {
  files = [
    ("old/1.tif", "frame 1"),
    ("new/1.tif", "frame 1"),
    ("old/2.tif", "frame 2"),
    ("old/log.csv", "1\n2\n"),
    ("new/log.csv", "1\n3\n"),
    ("new/log.csv.rescued", "mine"),
    ("old/run/4.tif", "frame 4"),
    ("old/run/5.tif", "frame 5"),
    ("new/run", "a file"),
  ]

  with_old_move(2020, files, () => expect_rescue([
    ("2.tif", "2.tif"),
    ("log.csv", "log.csv.rescued-2"),
    ("run/4.tif", "run.rescued/4.tif"),
    ("run/5.tif", "run.rescued/5.tif"),
  ]))
}

test "rescue leaves a file that's open for writing, and brings the rest" {
  with_old_move(2020, [("old/a", "1"), ("old/b", "2"), ("old/c", "3"), ("new/d", "4")], () => {
    on_machine(() => {
      fake_proc.set_process(70, ["S"])
      fake_proc.open_file(70, 3, "/here/old/b", "1")
    })

    result = run_command("rescue new")
    expect result.exit_code == 4 and result.stdout == "rescued: a -> a\nbusy: b\nrescued: c -> c\n"
    expect run_command("rescue new") is CommandResult { exit_code: 4, stdout: "busy: b\n", .. }
    expect read_file("new/b") is none and ProcessControl.sent_signals.is_empty()
  })
}

test "if a rescue is killed or the power fails, the next one finishes its job" {
  set_time_limit(120s)
  is_like_nfs = each(false, true)
  with_linked_folder(() => {
    main_host().edit_disk(disk => { disk.supports_new_renames = not is_like_nfs })
    check_interrupted_rescue([:crash, :power_loss])
  })
}

test "if a disk or a call fails in a rescue, the next one finishes its job" {
  set_time_limit(120s)
  with_linked_folder(() => check_interrupted_rescue([:error]))
}

test "a rescue that fills the disk gives the room back, and leaves no part of a file" {
  with_old_move(2099, [("old/big", "pixels".repeat(5000)), ("new/other", "")], () => {
    main_host().edit_disk(disk => { disk.free_bytes = 20_000 })
    expect run_command("rescue new") is CommandResult { exit_code: 1, stdout: "", .. }
    expect on_machine(() => lab.files_in(".")).keys().sorted()
      == ["new.relocation/journal.json", "new/other", "old/big"]

    main_host().edit_disk(disk => { disk.free_bytes = 1_000_000 })
    expect_rescue([("big", "big")])
  })
}

test "a rescue is refused from a move's first pass to the end of its watch" {
  with_lab(() => {
    mover = start_command("{move_command} --watch 5s")
    var saved = List<Int>()
    beside_writer(
      edit saved,
      () => for stage in ["pass 1", "moved:"] {
        while not mover.stdout().contains(stage) { wait(1ms) }
        result = run_command("rescue new")
        expect result.exit_code == 2 and result.stderr.contains("a move or another rescue")
      },
    )

    expect run_command("verify new").exit_code == 0 and run_command(move_command).exit_code == 0
    expect mover.wait_for_exit(1m) == 0
    signals = ProcessControl.sent_signals.size
    expect run_command("rescue new") == CommandResult { stdout: "nothing to rescue\n" }
    expect ProcessControl.sent_signals.size == signals
  })
}

test "of two rescues at once, one is refused, and nothing is rescued twice" {
  with_spoiled_copy(() => {
    results = tasks.map(["rescue new", "rescue new"], command => run_command(command))
    expect results.map(result => (result.exit_code, result.stdout.lines().size)).sorted()
      == [(0, 4), (2, 0)]
    expect on_machine(() => lab.files_in("new")).size == 9
  })
}

test "a link in the place of a rescue's own folders can't lead it into the original" {
  (name, code) =
    each(("new.relocation", 2), ("new.relocation/rescuing", 1), ("new.relocation/rescued", 1))
  with_spoiled_copy(() => {
    before = on_machine(() => {
      if name == "new.relocation" {
        io.rename("new.relocation/journal.json", "old/run/journal.json")
        io.remove("new.relocation")
      }

      file_details.make_symlink("/here/old/run", system.any_path(name))
      lab.change_times("old")
    })

    expect run_command("rescue new").exit_code == code
    expect on_machine(() => lab.change_times("old")) == before
  })
}
