// A move from start to end: what it refuses, what it warns of, and what it reports after the
// switch.
import bytes
import file_details
import unix { FakeProcess }
import server/scenarios {
  main_host, read_file, read_file_bytes, run_command, set_disk_fault, start_command, wait,
  write_file,
}
import ../fake_proc
import ../lab
import ../ledger { Ledger }
import ../machine {
  Fate, beside_writer, copy_only_command, expect_nothing_lost, freezes, is_frozen, is_switched,
  move_beside_writer, move_command, move_with_surprise, on_machine, show_state, start_and_switch,
  trees, with_lab,
}

with scenarios, Process, ProcessControl = FakeProcess { live_pids: [50] }

const exit_report = "relocate: the writer (process 50) has exited since the switch. If the acquisition wasn't due to end, start it again\n"

test "a busy tree is moved with one short pause" {
  with_lab(() => {
    result = move_beside_writer()
    expect result.exit_code == 0 and is_switched() and freezes() == 1
    expect on_machine(() => io.list_names("new.relocation")) == ["journal.json", "ledger"]
    expect move_beside_writer().exit_code == 0 and freezes() == 1
  })
}

test "the ledger that stays has every copy, and isn't saved while the writer is frozen" {
  with_lab(() => {
    result = move_with_surprise("", () => {
      write_file("data/a/last", "pixels")
      before = read_file_bytes("new.relocation/ledger")
      while is_frozen() {
        expect read_file_bytes("new.relocation/ledger") == before
        _ = tasks.sleep(1ms)
      }
    })

    expect result.exit_code == 0
    on_machine(() => {
      ledger = bytes.try_decode<Ledger>(io.read("new.relocation/ledger")) else panic("it's damaged")
      (original, replica) = (io.stat("data/a/last")?.inode, io.stat("new/a/last")?.inode)
      expect ledger.records.any(
        record => record.original.inode == original and record.replica.id.inode == replica
      )
    })
  })
}

test "a ledger that's left from a finished move doesn't mislead the next" {
  with_lab(() => {
    expect move_beside_writer().exit_code == 0
    on_machine(() => {
      io.remove_tree("new")
      io.remove("link")
      file_details.make_symlink("data", "link")
    })

    before = trees()
    expect move_beside_writer().exit_code == 0 and is_switched() and trees() == before
  })
}

test "a move whose tree was given as the link can be run again" {
  command = move_command.replace("data", "link")
  with_lab(() => {
    var saved = List<Int>()
    expect beside_writer(edit saved, () => run_command(command)).exit_code == 0
    expect run_command(command) == run_command("status new")
  })
}

test "of two moves of one link at once, only one switches it" {
  other = each("new", "other")
  with_lab(() => {
    var saved = List<Int>()
    codes = beside_writer(edit saved, () => tasks.map(["new", other], destination => {
      run_command(move_command.replace("new", destination)).exit_code
    }))

    expect codes.sorted() == [0, 2] and not is_frozen()
    expect_nothing_lost(saved)
  })
}

test "a move that can't begin says why, and leaves nothing behind" {
  (command, reason) = each(
    ("move data taken --link link --pid 50", "already exists"),
    ("move taken new --link link --pid 50", "doesn't lead to the tree"),
    ("move data new --link link --pid 51", "no process has the pid 51"),
    ("move data new --link link --pid 1", "--pid"),
    ("move data new --link link --pid 50 --max-pause 0s", "more than 0s"),
  )
  with_lab(() => {
    before = on_machine(() => {
      io.make_folders("taken")
      io.list_names(".")
    })

    result = run_command(command)
    expect result.exit_code == 2 and result.stderr.contains(reason)
    expect on_machine(() => io.list_names(".")) == before
  })
}

test "a move that the writer itself has started is refused, since it would freeze its own watchdog" {
  with_lab(() => {
    on_machine(() => {
      fake_proc.set_process(60, ["S"], parent: 50)
      fake_proc.set_process(Process.pid(), ["R"], parent: each(50, 60))
    })

    result = run_command(move_command)
    expect result.exit_code == 2 and result.stderr.contains("process 50 started this program")
    expect freezes() == 0
  })
}

test "a link that's been switched back never costs the frames that were saved meanwhile" {
  with_lab(() => {
    expect move_beside_writer().exit_code == 0
    before = on_machine(() => {
      io.remove("link")
      file_details.make_symlink("data", "link")
      lab.describe("new")
    })

    again = run_command(move_command)
    expect again.exit_code == 2 and again.stderr.contains("merge the two by hand")
    expect run_command("status new").stdout.starts_with("switched once")
    expect on_machine(() => lab.describe("new")) == before
  })
}

test "a state folder that isn't this move's is refused, and nothing in it is changed" {
  (tree, link, reason) = each(
    ("other", "link", "belongs to a move of"),
    ("data", "other_link", "belongs to a move of"),
    ("data", "link", "has a workspace but no journal"),
  )
  with_lab(() => {
    expect move_beside_writer("--max-pause 1ms").exit_code == 3
    before = on_machine(() => {
      io.make_folders("other")
      io.remove("link")
      file_details.make_symlink(system.any_path(tree), system.any_path(link))
      if reason.contains("no journal") { io.remove("new.relocation/journal.json") }
      lab.change_times("new.relocation")
    })

    result = run_command("move {tree} new --link {link} --pid 50")
    expect result.exit_code == 2 and result.stderr.contains(reason)
    expect on_machine(() => lab.change_times("new.relocation")) == before
  })
}

test "whichever of a move's own names is a link, and wherever it leads, nothing there is changed" {
  name = each("", "/workspace", "/journal.json", "/ledger")
  target = each(
    "",
    "/data",
    "/data/a",
    "/data/a/b",
    "/data/unused",
    "/other",
    "/other/ledger",
    "/other/unused",
  )
  has_begun = each(true, false)
  with_lab(() => {
    if has_begun { expect run_command(copy_only_command).exit_code == 3 }
    before = on_machine(() => {
      io.make_private_folders("new.relocation")
      io.make_folders("other")
      io.save("other/ledger", "the grant's accounts")
      link = system.any_path("new.relocation{name}")
      io.remove_tree(link)
      if name == "/journal.json" { io.remove_tree("new.relocation/workspace") }
      file_details.make_symlink(system.any_path("/here{target}"), link)
      lab.change_times("data") + lab.change_times("other")
    })

    trees_before = trees()
    expect run_command(move_command).exit_code == 2
    expect on_machine(() => lab.change_times("data") + lab.change_times("other")) == before
    expect move_beside_writer().exit_code == 2 and trees() == trees_before
    expect read_file("data/a/b") == "second frame"
  })
}

test "each run that copies to another disk warns of it once, and goes on" {
  (mount, is_other_disk) = each(("big", true), ("data", true), ("data/a", false), ("spare", false))
  warning = "warning: the destination is on another disk. A writer that saves images outside the tree, and then renames or links them in, will fail after the switch"
  command = move_command.replace("new", "big/new")
  with_lab(() => {
    on_machine(() => {
      io.make_folders("big")
      io.make_folders("spare")
    })

    main_host().edit_disk(disk => disk.mount(mount))
    var saved = List<Int>()
    for (options, code, copies) in [(" --max-pause 1ms", 3, true), ("", 0, true), ("", 0, false)] {
      result = beside_writer(edit saved, () => run_command(command + options))
      expect result.exit_code == code
      expect result.stderr.lines().count(line => line == warning)
        == if is_other_disk and copies { 1 } else { 0 }
    }
  })
}

test "each run that copies names all the tree's pipes once, before its first pass" {
  with_lab(() => {
    on_machine(
      () => for pipe in ["data/preview", "data/a/a/live view"] {
        file_details.make_pipe(system.any_path(pipe), 0o600)
      }
    )

    var saved = List<Int>()
    for (options, code) in [(" --max-pause 1ms", 3), ("", 0)] {
      mover = start_command(move_command + options)
      while not mover.stdout().contains("pass 1") { wait(1ms) }
      expect mover.stderr().lines() is [warning]
        and warning.starts_with(`warning: the tree has named pipes: preview, "a/a/live view".`)
      expect beside_writer(edit saved, () => mover.wait_for_exit(1m)) == code
      expect mover.stderr().count("preview") == 1
    }

    expect run_command(move_command).stderr == ""
  })
}

test "a link to the old tree is warned of even if it's made after the first pass" {
  with_lab(() => {
    result = move_with_surprise(
      "",
      () => on_machine(() => file_details.make_symlink("/here/data/a", "data/latest")),
    )
    expect result.exit_code == 0 and result.stderr.contains("the symbolic link latest")
  })
}

test "a move and its status name each link that needs the original, however it's spelled" {
  target = system.any_path(
    each(
      "/here/data/a",
      "/here//data/a",
      "/here/alias/a",
      "/here/datasheets/../data/a",
      "../data/a",
      "../alias/a",
      "/here/link/a",
      "/here/datasheets",
      "a",
      "latest",
    )
  )

  with_lab(() => {
    on_machine(() => {
      io.make_folders("datasheets")
      file_details.make_symlink("data", "alias")
      file_details.make_symlink(target, "data/latest")
    })

    results = [move_beside_writer(), run_command("status new")]
    needs_original = on_machine(() => {
      did_work = (io.stat("new/latest") catch _ { none }) is not none
      io.remove_tree("data")
      did_work and io.stat("new/latest") is none
    })

    for result in results {
      expect result.exit_code == 0
      expect result.stderr.contains("the symbolic link latest") == needs_original
    }
  })
}

test "a writer that dies just after the switch is reported" {
  with_lab(() => {
    mover = start_and_switch()
    show_state("Z")
    expect mover.wait_for_exit(1m) == 5 and mover.stderr() == exit_report
    expect is_switched()
  })
}

test "a move never reports plain success while any of the writer's family is stopped" {
  pid = each(50, 60)
  with_lab(() => {
    mover = start_and_switch()
    on_machine(() => fake_proc.set_process(pid, ["T"], parent: if pid == 50 { 1 } else { 50 }))
    expect mover.wait_for_exit(1m) == 5 and mover.stderr().contains("process {pid}")
    expect is_switched()
  })
}

test "whatever becomes of the writer and its child, the move says if the acquisition has ended" {
  (writer, child, has_late_write) = (each(Fate.all), each(Fate.all), each(false, true))
  with_lab(() => {
    on_machine(() => fake_proc.set_process(60, ["T"]))  // A stranger is never reported.
    mover = start_and_switch("--watch 2s")
    on_machine(() => {
      if has_late_write { io.save("data/a/late", "pixels") }
      writer.befall(50, 1)
      child.befall(70, 50)
    })

    is_stopped = not writer.is_fatal() and (writer == :stops or child == :stops)
    code = if writer.is_fatal() or is_stopped { 5 } else if has_late_write { 4 } else { 0 }
    expect mover.wait_for_exit(1m) == code and is_switched()
    expect mover.stderr().ends_with(exit_report) == writer.is_fatal()
    expect mover.stderr().contains("has stopped since the switch") == is_stopped
    expect mover.stdout().contains("changed in the old tree: a/late") == has_late_write
  })
}

test "a writer that's stopped at the end of --watch is reported, however long the old tree's scan is" {
  with_lab(() => {
    mover = start_and_switch("--watch 2s")
    show_state("T")
    set_disk_fault(:stalled("data/a/a"))
    wait(3s)
    show_state("S")
    set_disk_fault(:ok)
    expect mover.wait_for_exit(1m) == 5
  })
}

test "a writer's exit is reported even if the old tree can't be scanned any more" {
  (state, code) = each(("Z", 5), ("S", 1))
  with_lab(() => {
    mover = start_and_switch("--watch 2s")
    on_machine(() => io.rename("data", "archive"))
    show_state(state)
    expect mover.wait_for_exit(1m) == code and mover.stderr().contains("no such file or folder")
    expect mover.stderr().ends_with(exit_report) == (state == "Z")
  })
}
