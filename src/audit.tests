import bytes
import system { FakeDisk, FakeLog, FileTime }
import tasks
import unix { FileIdentity }
import ./fake_proc
import ./lab { Step }
import ./ledger { Ledger }

with Fs, Disk, FileInfo, FileControl = FakeDisk.new(), Log = FakeLog {}

// The original has a/a/a, and a/b, which is also b/c.
fn moved_lab() -> Moved {
  lab.make_data()
  lab.move_data()
}

fn verdicts(moved: Moved) -> Text {
  run(moved).findings.map(found => "{found.path} {found.verdict(moved.frozen_at)}").join(", ")
}

const all_safe = "a/a/a safe, a/b safe, b/c safe"

test "a copy is found however it, or its original, has been renamed" {
  moved = moved_lab()
  io.rename("new/a/a/a", "new/best")
  io.rename("new/a", "new/b/monday")
  io.remove("new/b/c")
  expect verdicts(moved) == all_safe

  io.rename("data/a", "data/Z")
  expect verdicts(moved) == "Z/a/a safe, Z/b safe, b/c safe"
}

test "a renamed copy can be damaged, but once it's been edited the original is missing" {
  moved = moved_lab()
  io.rename("new/a/a", "new/a/renamed")
  lab.damage("new/a/renamed/a")
  io.open_to_write("new/a/b").write_at(0, "S")
  io.remove("new/b/c")
  expect verdicts(moved) == "a/a/a damaged, a/b edited, b/c missing"
}

test "with no ledger, files go by path" {
  moved = moved_lab()
  io.rename("new/a", "new/monday")
  io.remove("new.relocation/ledger")
  expect verdicts(moved) == "a/a/a missing, a/b missing, b/c safe"
}

test "a damaged ledger is warned of, and has left out every file" {
  moved = moved_lab()
  io.rename("new/a", "new/monday")
  io.rename("new/monday/a/a", "new/monday/a/renamed")
  io.save("new.relocation/ledger", [0xff])
  expect verdicts(moved) == "a/a/a missing, a/b safe, b/c safe" and Log.lines.size == 1
}

test "the ledger still holds if a reboot has given the disks other numbers" {
  moved = moved_lab()
  io.rename("new/a", "new/monday")
  var ledger = bytes.try_decode<Ledger>(io.read("new.relocation/ledger")) else panic("it's whole")
  for edit record in ledger.records {
    (record.original.device, record.replica.id.device) = (1001, 1002)
  }

  io.save("new.relocation/ledger", bytes.encode(ledger))
  expect verdicts(moved) == all_safe
}

test "a later file that has a copy's inode number isn't that copy" {
  moved = moved_lab()
  io.rename("new/a/a", "new/a/renamed")
  FileInfo.id_of.answer_next(:ok(FileIdentity {
    mount: 1,
    created: FileTime.of(Clock.now()).to_nanos(),
  }))

  expect verdicts(moved) == "a/a/a missing, a/b safe, b/c safe"
}

test "whenever the writer moves a folder during the comparison, its files are safe" {
  moved = moved_lab()
  to = each("new/a/renamed", "new/b/stack", "new/stack")
  began = Clock.monotonic()
  _ = verdicts(moved)
  delay = (Clock.monotonic() - began) * each(0..=80) / 80
  (found, _) = tasks.all(
    () => verdicts(moved),
    () => {
      _ = tasks.sleep(delay)
      io.rename("new/a/a", system.any_path(to), durable: false)
    },
  )

  expect found == all_safe
}

test "whatever is done to either tree, a file is only safe if the new tree has its bytes" (
  steps: List<(Bool, Step)>,
) {
  moved = moved_lab()
  for (is_late, step) in steps {
    step.perform(if is_late { "data" } else { "new" })
  }

  before = lab.change_times(".")
  audit = run(moved)
  findings = audit.findings
  expect lab.change_times(".") == before

  (originals, copies) = (lab.files_in("data"), lab.files_in("new"))
  expect findings.map(found => found.path) == originals.keys().sorted()
  for found in findings {
    contents = originals[found.path]
    is_safe = found.verdict(moved.frozen_at) == :safe
    if is_safe { expect copies.any((_, bytes) => bytes.starts_with(contents)) }
    if copies.get(found.path)?.starts_with(contents) == true { expect is_safe }
  }
}

test "a file is late while anyone has it open for writing, under any of its names" {
  (pid, flags) = (each(50, 70), each("0", "1", "2"))
  moved = moved_lab()
  fake_proc.set_process(pid, ["S"])
  fake_proc.open_file(pid, 3, "/here/data/a/b", flags)
  fake_proc.open_file(pid, 4, "/here/new/a/a/a", "1")  // The new tree is the writer's to use.
  expect verdicts(moved) == if flags == "0" { all_safe } else { "a/a/a safe, a/b late, b/c late" }
}

test "a write to the original at any time until its last comparison makes the file late" {
  (path, is_new) = each(("a/a/a", false), ("a/a/0", true), ("z", true))
  moved = moved_lab()
  reads = Disk.read_at_yielding.calls.size
  _ = verdicts(moved)
  (first_read, read_count) =
    (Disk.read_at_yielding.calls.size, Disk.read_at_yielding.calls.size - reads)
  wanted = first_read + read_count * each(1..=4) / 4
  (audit, _) = tasks.all(
    () => run(moved),
    () => {
      while Disk.read_at_yielding.calls.size < wanted { _ = tasks.sleep(100us) }

      // as it was
      io.open_to_write(system.any_path("data/{path}"), durable: false).write_at(0, "f")
    },
  )

  expect audit.findings.filter(found => found.is_busy).map(found => found.path) == [path]
  expect audit.findings.size == if is_new { 4 } else { 3 }
}

test "a large folder that keeps being moved is judged a part at a time" {
  lab.make_data()
  for number in 0..150 { io.save("data/a/a/{number}", "pixels", durable: false) }
  moved = lab.move_data()
  io.rename("new/a/a", "new/a/stack")
  found = tasks.cancel_when(
    () => verdicts(moved),
    () => {
      var (from, to): (Path, Path) = ("new/a/stack", "new/b/stack")
      while tasks.sleep(25ms) is :woke {
        tasks.uncanceled(1m, () => io.rename(from, to, durable: false))
        swap(edit from, edit to)
      }
    },
  )

  expect found.count(" safe") == 153
}
