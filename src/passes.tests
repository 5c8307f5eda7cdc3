import file_details
import io
import system { FakeDisk, FakeLog, FakeStdout }
import tasks
import ./fake_proc { open_file, set_process, start_time }
import ./lab { Step, describe, let_time_pass }

with Fs, Disk, FileInfo, FileControl = FakeDisk.new(), Stdout, Console = FakeStdout.new()

const copy_path: Path = "new.relocation/workspace/tree"

fn open_passes() -> Passes {
  Passes.open(Site.new("data", "new", "link"), ProcessId { pid: 50, start_time })
}

fn before_first_pass() -> Passes {
  lab.make_data()
  file_details.make_symlink("data", "link")
  set_process(50, ["S"])
  open_passes()
}

fn after_one_pass() -> Passes {
  var passes = before_first_pass()
  _ = passes.next()
  passes
}

fn Passes.next(edit self) -> Size {
  @run(_ => {}).bytes()
}

test "there's a forecast after the second pass" {
  var passes = after_one_pass()
  expect describe(copy_path) == describe("data") and passes.expected_pause() is none
  expect passes.next() == 0 and passes.expected_pause() is not none
}

test "a later run carries on from the ledger" {
  _ = after_one_pass()
  Disk.restart(each(0..3))
  var passes = open_passes()
  expect passes.next() == 0 and describe(copy_path) == describe("data")
}

test "a deleted folder's space is freed by the second pass that misses it" {
  var passes = after_one_pass()
  io.remove_tree("data/a")
  _ = passes.next()
  expect io.list_names("new.relocation/workspace") == ["0", "tree"]
  _ = passes.next()
  expect io.list_names("new.relocation/workspace") == ["tree"]
}

test "a pass mends damage to the copy" {
  var passes = after_one_pass()
  let_time_pass()
  io.remove_tree("{copy_path}/b")
  io.open_to_write("{copy_path}/a/a/a").write_at(0, "?")
  _ = passes.next()
  expect describe(copy_path) == describe("data")
}

test "a file that /proc shows to be open for writing is never taken as settled" {
  var passes = after_one_pass()
  open_file(50, 3, system.any_path(io.real_path("data/a/a/a")), "1")
  expect passes.next() > 0 and passes.next() > 0
}

test "a run that has lost its ledger needs no room for a second copy" {
  _ = after_one_pass()
  io.remove("new.relocation/ledger")
  var passes = open_passes()
  _ = passes.run(_ => {
    expect (io.walk("new.relocation/workspace", _ => true) catch _ { panic("it's there") }).all(
      entry => entry.stat.kind == :folder
    )
  })

  expect describe(copy_path) == describe("data")
}

test "what a killed run left unsynced is made durable before it's relied on" {
  _ = after_one_pass()
  io.rename("{copy_path}/a/a", "{copy_path}/b/a", durable: false)
  found = describe(copy_path)
  _ = open_passes()
  Disk.restart(each(0..3))
  expect describe(copy_path) == found
}

// The proof that the original is left alone rests on this.
test "nothing can be changed through the handles that a pass has on the original" {
  var passes = after_one_pass()
  look = passes.look()
  id = each(look.source.top, look.source.find("a/a") else panic("the lab has it"))
  folder = look.source.open(look.top, id) else panic("nothing has moved")
  name = if id == look.source.top { "a/b" } else { "a" }
  before = lab.change_times("data")

  expect folder.remove(name) fails io.Error { reason: :denied, .. }
  expect folder.rename(name, "other") fails io.Error { reason: :denied, .. }
  expect folder.create_new("other", none) fails io.Error { reason: :denied, .. }
  expect folder.open_to_write(name) fails io.Error { reason: :denied, .. }
  expect file_details.set_metadata(folder, name, mode: 0o600) fails io.Error { reason: :denied, .. }
  expect folder.open(name).write_at(0, "?") fails
  expect FileControl.set_attribute(folder.open(name).handle, "user.x", "?") is :failed(:denied)
  expect lab.change_times("data") == before
}

type Writing = new_frames | same_tiles

// Plays a writer that saves a new frame each second, or that keeps rewriting ten tiles.
fn write_steadily(writing: Writing, first: Int, seconds: Int) {
  for second in first..first + seconds {
    number = if writing == :new_frames { second } else { second % 10 }
    io.open_to_write("data/b/{number}.tif").write_at(0, "frame {second}")
    _ = tasks.sleep(1s)
  }
}

test "under a steady writer, the last changes take about as long as was forecast" {
  (writing, seconds) = (each(Writing.all), each(20, 100))
  var passes = after_one_pass()
  for round in 0..3 {
    write_steadily(writing, round * 20, 20)
    _ = passes.next()
  }

  write_steadily(writing, 60, seconds)
  expected = passes.expected_pause() else panic("there have been several passes")
  began = Clock.monotonic()
  expect passes.catch_up(passes.look(), forever) is none
  took = Clock.monotonic() - began + passes.switch_time
  expect took > 0s and expected * 3 / 4 <= took <= expected * 5 / 4
}

fn save_stack() {
  io.make_folders("data/stack")
  for number in 0..4 {
    Fs.files["data/stack/{number}.tif"] = List.filled(8 << 20, u8(7))
  }
}

test "a stack that's renamed before it's copied doesn't make copying look fast" {
  var passes = after_one_pass()
  save_stack()
  _ = passes.run(_ => io.rename("data/stack", "data/done") catch _ { panic("it's there") })
  look = passes.look()
  expected = passes.rates.time_to_copy(look.bytes()) else panic("a copy has been timed")
  began = Clock.monotonic()
  expect passes.catch_up(look, forever) is none
  expect expected >= Clock.monotonic() - began
}

test "whatever changes under a pass, the copy rate only counts what reached the copy" (
  meanwhile: List<Step>,
) {
  var passes = before_first_pass()
  _ = passes.run(_ => for step in meanwhile { step.perform() })
  made = tree.scan(io.Folder.open_to_read(copy_path)).nodes.values()
  expect passes.rates.copied_bytes == made.sum(
    node => mirror.node_cost + if node.id.kind == :file { node.version.size } else { 0 }
  )
}

test "a damaged ledger vouches for nothing" with Log = FakeLog.new() {
  passes = before_first_pass()
  io.save("new.relocation/ledger", [0xff, 0xff, 0xff])
  expect ledger_to_resume(passes.site) == Ledger {} and Log.lines.size == 1
}
