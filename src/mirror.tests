import file_details
import io
import system { FakeDisk }
import ./contents { Corrupted }
import ./lab { Step, describe, let_time_pass, mirrored, new_mirror, run_pass }

with Fs, Disk, FileInfo, FileControl = FakeDisk.new()

data Round { before: List<Step>, meanwhile: List<Step>, discards: Bool, reopens: Bool }

test "whatever happened in earlier passes, a quiet one makes a faithful copy" (
  rounds: List<Round>,
) {
  var mirror = mirrored()
  for round in rounds {
    for step in round.before { step.perform() }
    _ = run_pass(edit mirror, round.meanwhile)
    if round.discards { mirror.discard(mirror.workspace.shelved_names()) }
    if round.reopens { mirror = Mirror.open("work", mirror.ledger()) }
  }

  original = describe("data")
  _ = run_pass(edit mirror)
  expect describe("work/tree") == original and describe("data") == original
}

test "a pass after no change has nothing to do" {
  var mirror = new_mirror()
  first = run_pass(edit mirror)
  expect first.new_bytes == 7 * node_cost + "first framesecond frame".size
  expect "{first.workload()}" == "23 B in 7 entries"
  expect run_pass(edit mirror) == Plan {}
}

test "folders that trade places, or turn inside out, aren't copied again" {
  var mirror = mirrored()
  before = io.stat("work/tree/a/a/a")

  io.rename("data/a/a", "data/outer")
  io.rename("data/a", "data/outer/inner")
  io.rename("data/b", "data/a")
  plan = run_pass(edit mirror)
  expect plan.new_bytes == 0 and plan.reread_bytes <= 4 * node_cost
  expect describe("work/tree") == describe("data") and io.stat("work/tree/outer/a") == before
}

test "a folder that one scan misses is brought back from the shelf" {
  var mirror = mirrored()
  io.rename("data/a", "elsewhere")
  _ = run_pass(edit mirror)
  io.rename("elsewhere", "data/b/a")
  expect run_pass(edit mirror).new_bytes == 0 and describe("work/tree") == describe("data")
}

test "a file that was just changed is read again, as its ctime may not show the next change" {
  var mirror = mirrored()
  io.open_to_write("data/a/b").add("!")
  cost = node_cost + "second frame!".size
  expect run_pass(edit mirror).reread_bytes == cost
  let_time_pass()
  expect run_pass(edit mirror).reread_bytes == cost and run_pass(edit mirror).reread_bytes == 0
}

test "a file that's open for writing is read in that pass and the next" {
  var mirror = mirrored()
  id = tree.id_of(file_details.metadata_of(io.open("data/a/b")))
  cost = node_cost + "second frame".size
  expect run_pass(edit mirror, being_written: Set.of([id])).reread_bytes == cost
  expect run_pass(edit mirror).reread_bytes == cost and run_pass(edit mirror).reread_bytes == 0
}

test "a write that the disk loses is noticed" {
  var mirror = new_mirror()
  Disk.write_at.answer_next(:done)
  expect run_pass(edit mirror) fails Corrupted { .. }
}

test "a time has settled after a tick, or two seconds on a disk that keeps whole ones" {
  fine = FileTime.from_seconds(100, 1)
  expect not has_settled(fine, Moment.from_ms(100_050))
    and has_settled(fine, Moment.from_ms(100_051))
  coarse = FileTime.from_seconds(100)
  expect not has_settled(coarse, Moment.from_ms(102_000))
    and has_settled(coarse, Moment.from_ms(103_000))
  expect not has_settled(FileTime.from_seconds(1 << 40), Moment.from_ms(100_000))
}

test "a mirror that's opened from its ledger copies nothing again" {
  var mirror = mirrored()
  io.rename("data/a/b", "data/a/c")
  io.remove("data/b/c")
  let_time_pass()
  _ = run_pass(edit mirror)
  mirror = Mirror.open("work", mirror.ledger())
  expect run_pass(edit mirror) == Plan {}
}

test "an out-of-date ledger and a damaged workspace still lead to a faithful copy" (
  early: List<Step>,
  late: List<Step>,
) {
  var mirror = mirrored()
  ledger = mirror.ledger()
  let_time_pass()
  frame = io.stat("work/tree/a/a/a") else panic("the pass made it")
  io.open_to_write("work/tree/a/a/a").write_at(0, "F")
  file_details.set_times("work/tree/a/a/a", frame.modified, frame.modified)
  io.save("work/tree/stray", "")

  for step in early { step.perform() }
  mirror = Mirror.open("work", ledger)
  _ = run_pass(edit mirror)
  for step in late { step.perform() }
  mirror = Mirror.open("work", ledger)
  _ = run_pass(edit mirror)
  expect describe("work/tree") == describe("data")
}

test "a checkpoint only vouches for what a power cut leaves" {
  var mirror = new_mirror(), saved = Ledger {}
  top = io.Folder.open_to_read("data")
  source = tree.scan(top)
  plan = mirror.plan(source, Clock.now(), Set())
  expect mirror.apply(top, source, plan, 0s, (ledger, copied_bytes) => {
    saved = ledger
    if copied_bytes >= "second frame".size { fail io.error("work", :canceled) }
  }) fails io.Error { reason: :canceled, .. }

  Disk.restart(each(0..5))
  mirror = Mirror.open("work", saved)
  expect run_pass(edit mirror).new_bytes == node_cost + "first frame".size
  expect describe("work/tree") == describe("data")
}

fn tag(path: Str, name: Str) {
  :ok(file) = Disk.open(:path(system.any_path(path)), :manage, :default) else panic("it exists")
  expect FileControl.set_attribute(file, name, "63x") is :done
}

test "extended attributes are copied, and a replica with a stray one is replaced" {
  path = each("a", "a/b")
  var mirror = mirrored()
  tag("work/tree/{path}", "user.stray")
  tag("data/{path}", "user.objective")
  _ = run_pass(edit mirror)
  if each(false, true) { mirror = Mirror.open("work", mirror.ledger()) }
  _ = run_pass(edit mirror)
  expect file_details.attributes(io.open(system.any_path("work/tree/{path}")))
    == ["user.objective".bytes]
  expect describe("work/tree") == describe("data")
}

test "whatever a pass has changed in the copy outlasts a power cut" (
  rounds: List<List<Step>>,
  seed: u8,
) {
  var mirror = mirrored()
  for steps in rounds {
    for step in steps { step.perform() }
    _ = run_pass(edit mirror)
  }

  original = describe("data")
  Disk.restart(seed)
  expect describe("work/tree") == original
}

// The shelf is emptied after the switch, so it mustn't have a second name for what's in use.
test "what's been brought back from the shelf isn't there again after a power cut" {
  path = system.any_path(each("data/a/a", "data/a/a/a"))
  var mirror = mirrored()
  io.rename(path, "elsewhere")
  _ = run_pass(edit mirror)
  io.rename("elsewhere", "data/b/a")
  _ = run_pass(edit mirror)
  Disk.restart(each(0..5))
  expect io.list_names("work") == ["tree"]
}

test "on a disk that doesn't record reads, a file keeps its access time" {
  var mirror = new_mirror()
  file_details.set_times("data/a/b", FileTime.from_seconds(200), FileTime.from_seconds(100))
  _ = run_pass(edit mirror)
  expect file_details.metadata("work/tree/a/b", false)?.accessed == FileTime.from_seconds(100)
}
