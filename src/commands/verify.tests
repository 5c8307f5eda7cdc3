import bytes
import file_details
import system
import tasks
import unix { FakeProcess }
import server/scenarios {
  CommandResult, run_command, set_disk_fault, start_command, wait, wait_for, write_file,
}
import ../ledger { Ledger }
import ../machine {
  beside_writer, is_frozen, is_switched, move_beside_writer, move_command, on_machine,
  run_unchanging, with_lab, with_old_move, with_spoiled_copy,
}

with scenarios, Process, ProcessControl = FakeProcess { live_pids: [50] }

test "verify lists what's damaged or missing, and changes nothing" {
  with_spoiled_copy(() => {
    result = run_unchanging("verify new")
    expect result.exit_code == 4
      and result.stdout.lines() == [
        "damaged: b.tif",
        "damaged: cut.tif",
        "missing: run.txt",
        "missing: run/c.tif",
        "2 safe, 0 edited, 0 late, 2 damaged, 2 missing",
      ]
    expect result.stderr.contains("keep the original") and result.stderr.contains("rescue")
    expect not result.stderr.contains("warning")
  })
}

test "verify warns of late writes, even if the new tree has them" {
  with_old_move(2020, [("old/1.tif", "frame"), ("new/1.tif", "frame")], () => {
    expect run_command("verify new") == CommandResult {
      stdout: "1 safe, 0 edited, 0 late, 0 damaged, 0 missing\nThe original can be deleted.\n",
      stderr: "warning: the original has been written to since the switch. Check that this has stopped\n",
    }
  })
}

test "verify lists the late files in byte order of their paths" {
  files = [
    ("old/1.tif", "frame 1"),
    ("new/1.tif", "frame 1"),
    ("old/log.csv", "1\n2\n"),
    ("new/log.csv", "1\n3\n"),
    ("old/Z stack/0.tif", "frame 0"),
    ("old/2.tif", "frame 2"),
  ]

  with_old_move(2020, files, () => {
    result = run_unchanging("verify new")
    expect result.exit_code == 4 and result.stderr.contains("written to since the switch")
    expect result.stdout
      == "late: 2.tif\nlate: Z stack/0.tif\nlate: log.csv\n1 safe, 0 edited, 3 late, 0 damaged, 0 missing\n"
  })
}

test "a file that's only reached through a link is missing, and the link is warned of" {
  name = each("run", "run/1.tif")
  with_old_move(2099, [("old/run/1.tif", "frame"), ("new/run/1.tif", "frame")], () => {
    on_machine(() => {
      io.remove_tree(system.any_path("new/{name}"))
      file_details.make_symlink(system.any_path("/here/old/{name}"), system.any_path("new/{name}"))
    })

    result = run_command("verify new")
    expect result.exit_code == 4 and result.stdout.starts_with("missing: run/1.tif\n")
    expect result.stderr.contains("leads into the old tree")
  })
}

test "what was copied in the pause is found once it's renamed, even if the move died at the switch" {
  with_lab(() => {
    mover = start_command(move_command)
    var saved = List<Int>()
    beside_writer(edit saved, () => {
      while not is_frozen() { _ = tasks.sleep(1ms) }
      write_file("data/a/a/last", "pixels")
      while not is_switched() { _ = tasks.sleep(1ms) }
      mover.signal(:kill)
      wait_for(3s, () => not is_frozen())
    })

    on_machine(() => {
      ledger = bytes.try_decode<Ledger>(io.read("new.relocation/ledger")) else panic("it's damaged")
      expect ledger.records.all(record => record.original.inode != io.stat("data/a/a/last")?.inode)
      io.rename("new/a/a", "new/a/finished")
    })

    if each(false, true) { expect run_command(move_command).exit_code == 0 }
    expect run_command("verify new").exit_code == 0
  })
}

test "verify never clears an original in which a file may be hiding from its scans" {
  with_old_move(2099, [("old/a/1.tif", "frame"), ("new/a/1.tif", "frame")], () => {
    // These make a scan last longer than the time between two changes.
    on_machine(() => for number in 0..30 { io.make_folders("old/a/{number}") })

    result = tasks.cancel_when(
      () => run_command("verify new"),
      () => {
        while tasks.sleep(100us) is :woke { on_machine(() => file_details.chmod("old/a", 0o755)) }
      },
    )

    expect result.exit_code == 4
      and result.stdout == "1 safe, 0 edited, 0 late, 0 damaged, 0 missing\n"
    expect result.stderr.contains("keep the original, whose folders keep changing")
  })
}

test "an original whose path is taken while verify is reading it isn't cleared" {
  with_lab(() => {
    expect move_beside_writer().exit_code == 0
    set_disk_fault(:stalled("new/a/a/a"))
    verifier = start_command("verify new")
    wait(10s)
    on_machine(() => {
      io.rename("data", "away")
      io.make_folders("data")
    })

    set_disk_fault(:ok)
    expect verifier.wait_for_exit(1m) == 2 and verifier.stderr().contains("no longer there")
  })
}
