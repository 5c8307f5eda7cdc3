// What `status`, `verify` and `rescue` have to agree on. Each command's own tests are in commands/.
import file_details
import io
import system
import unix { FakeProcess }
import server/scenarios { CommandResult, main_host, read_file, run_command, write_file }
import ./lab
import ./machine {
  move_beside_writer, on_machine, run_unchanging, switched_phase, with_files, with_lab,
  with_old_move, with_spoiled_copy, write_journal,
}

with scenarios, Process, ProcessControl = FakeProcess { live_pids: [50] }

fn expect_no_original() {
  before = on_machine(() => lab.change_times("new"))
  for command in ["verify new", "rescue new"] {
    result = run_command(command)
    expect result.exit_code == 2 and result.stdout == ""
    expect result.stderr.contains("no longer there")
  }

  status = run_command("status new")
  expect status.exit_code == 0 and status.stdout.ends_with("The original is no longer there.\n")
  expect on_machine(() => lab.change_times("new")) == before
}

// What may be at the original's path while it's away.
type Impostor =
  | nothing
  | older_folder
  | newer_folder
  | twin
  | own_subfolder
  | locked_folder
  | file
  | pipe
  | link_to_twin
  | link_to_copy
  | link_loop

fn Impostor.arrange(self) {
  match self {
    :nothing => {}
    :older_folder => io.rename("older", "data")
    :newer_folder => io.make_folders("data")
    :twin => io.rename("twin", "data")
    :own_subfolder => io.rename("away/empty", "data")
    :locked_folder => file_details.make_folder("data", 0)
    :file => io.save("data", "moved to new in March")
    :pipe => file_details.make_pipe("data", 0o600)
    :link_to_twin => file_details.make_symlink("twin", "data")
    :link_to_copy => file_details.make_symlink("new", "data")
    :link_loop => file_details.make_symlink("data", "data")
  }
}

// Leaves in the journal only what the last release wrote there.
fn make_journal_older() {
  text = read_file("new.relocation/journal.json") else panic("a move wrote it")
  (before, rest) = text.cut_text(`"frozen_at":"`)
  write_file(
    "new.relocation/journal.json",
    before + `"frozen_at":"` + (rest else "").cut('"').0 + `"}}}`,
  )
}

test "a command that has no journal to go by is refused, and says why" {
  with_files([("old/1.tif", "frame")], () => {
    expect run_unchanging("status new") is CommandResult { exit_code: 2, stdout: "", stderr }
      and stderr.contains("no move to")

    write_file("new/2.tif", "frame 2")
    write_file("new.relocation/journal.json", "\{")
    expect run_unchanging("rescue new") is CommandResult { exit_code: 2, stdout: "", stderr }
      and stderr.contains("is damaged")
  })
}

test "where status has no moved: line, verify and rescue answer as it does" {
  phase = each(`"copying"`, `"pausing"`, switched_phase("2026-03-01T12:00:00Z"), "damaged")
  with_old_move(2099, [("old/1.tif", "frame")], () => {
    write_journal("current", phase)
    for destination in ["new", "other"] {
      expected = run_command("status {destination}")
      expect expected.exit_code == if phase == "damaged" or destination == "other" { 2 } else { 3 }
      expect run_command("verify {destination}") == expected
      expect run_command("rescue {destination}") == expected
    }
  })
}

test "status passes over a damaged ledger, and verify and rescue warn of it and go on" {
  files = [
    ("new.relocation/ledger", "not a ledger"),
    ("old/1.tif", "frame 1"),
    ("new/1.tif", "frame 1"),
    ("old/run/log.csv", "1\n"),
    ("new/run/log.csv", "1\n2\n"),
  ]

  with_old_move(2099, files, () => {
    expect run_unchanging("status new") == CommandResult {
      stdout: """
        moved: the writer was paused for the switch at 2099-03-01T12:00:00.123456Z
        the writer (process 4321) has exited
        The original is kept, and hasn't changed since the switch.

        """,
    }

    for (command, expected) in [
      (
        "verify new",
        "2 safe, 0 edited, 0 late, 0 damaged, 0 missing\nThe original can be deleted.\n",
      ),
      ("rescue new", "nothing to rescue\n"),
    ] {
      result = run_unchanging(command)
      expect result.exit_code == 0 and result.stdout == expected
      expect result.stderr.contains("is damaged")
    }
  })
}

test "a file that can't be read is an error, even if there's nothing to compare it with" {
  path = each("old/a.tif", "new/a.tif", "old/run.txt", "old/run")
  with_spoiled_copy(() => {
    on_machine(() => file_details.chmod(system.any_path(path), 0))
    expect run_command(each("verify new", "rescue new"))
      is CommandResult { exit_code: 1, stdout: "", .. }
  })
}

test "both refuse if the original is gone, or if either tree leads into the other" {
  (link, target) = each(("old", "nowhere"), ("old", "new"), ("old", "new/run"), ("new", "old"))
  with_old_move(2099, [("old/run/1.tif", "frame"), ("new/run/1.tif", "frame")], () => {
    on_machine(() => {
      io.remove_tree(system.any_path(link))
      file_details.make_symlink(system.any_path(target), system.any_path(link))
    })

    expect run_command(each("verify new", "rescue new"))
      is CommandResult { exit_code: 2, stdout: "", .. }
  })
}

test "a file in the original's place isn't the original, even if the move has no record of that" {
  with_old_move(2099, [("new/1.tif", "frame"), ("old", "moved to new in March\n")], () => {
    expect_no_original()
    expect run_command("status new").stdout.lines() == [
      "moved: the writer was paused for the switch at 2099-03-01T12:00:00.123456Z",
      "the writer (process 4321) has exited",
      "The original is no longer there.",
    ]
  })
}

test "whatever takes the original's path, only the folder that was moved is read or cleared" {
  set_time_limit(120s)
  (impostor, is_earlier_move, has_lost_ledger) =
    (each(Impostor.all), each(false, true), each(false, true))
  if is_earlier_move and has_lost_ledger { return }
  with_lab(() => {
    for folder in ["data", "twin"] { write_file("{folder}/same", "pixels") }
    on_machine(
      () => for folder in ["older", "data/empty"] { io.make_folders(system.any_path(folder)) }
    )
    expect move_beside_writer().exit_code == 0
    if is_earlier_move { make_journal_older() }
    write_file("data/late", "pixels")
    on_machine(() => {
      if has_lost_ledger { io.remove("new.relocation/ledger") }
      io.rename("data", "away")
      impostor.arrange()
    })

    expect_no_original()

    on_machine(() => {
      if impostor != :nothing { io.rename("data", "aside") }
      io.rename("away", "data")
    })

    expect run_command("verify new") is CommandResult { exit_code: 4, stdout, .. }
      and stdout.starts_with("late: late\n")
    expect run_command("status new").exit_code == 4
    expect run_command("rescue new") == CommandResult { stdout: "rescued: late -> late\n" }
  })
}

test "the original is still known once a remount has given its disk another number" {
  with_lab(() => {
    expect move_beside_writer().exit_code == 0
    if each(false, true) { make_journal_older() }
    before = on_machine(() => io.stat("data")?.device)
    main_host().edit_disk(disk => disk.mount("data"))
    expect on_machine(() => io.stat("data")?.device) != before
    expect run_command("verify new").stdout.ends_with("The original can be deleted.\n")
    expect run_command("status new").stdout.ends_with("hasn't changed since the switch.\n")
  })
}
