import io
import system { FakeDisk }
import ./lab { Step, describe, mirrored, run_pass }
import ./mirror { Mirror }

with Fs, Disk, FileInfo, FileControl = FakeDisk.new()

fn scan_data() -> Tree { tree.scan(io.Folder.open_to_read("data")) }

fn Mirror.differs_at(self) -> Text? {
  source = scan_data()
  first_difference(source, @workspace.image, @replicas)?.path(source)
}

test "a copy passes after a quiet pass, and not once it's out of date" (steps: List<Step>) {
  var mirror = mirrored()
  for step in steps {
    lab.let_time_pass()
    step.perform()
    if describe("work/tree") != describe("data") { expect mirror.differs_at() is not none }
    _ = run_pass(edit mirror)
    expect mirror.differs_at() is none
  }
}

// Checks a pass against the scan that it began with, as a pause does. Returns whether the copy
// passed.
fn Mirror.passes_despite(edit self, meanwhile: [Step]) -> Bool {
  lab.let_time_pass()
  (source, as_scanned) = (scan_data(), describe("data"))
  _ = run_pass(edit self, meanwhile)
  has_passed = first_difference(source, @workspace.image, @replicas) is none
  if has_passed { expect describe("work/tree") == as_scanned }
  has_passed
}

test "whatever changes during a pass, a copy that passes is the tree as it was scanned" (
  before: List<Step>,
  meanwhile: List<Step>,
) {
  var mirror = mirrored()
  for step in before { step.perform() }
  _ = mirror.passes_despite(meanwhile)
}

test "a file that changes between the scan and its copy never passes" {
  file = lab.Spot.inner(:a, :b)
  var mirror = mirrored()
  Step.write(file, 1).perform()
  expect not mirror.passes_despite([
    each(
      Step.overwrite_keeping_time(file, 2),
      Step.write(file, 2),
      Step.rename(:deep(:a, :a, :a), file),
    ),
  ])
}

test "a difference is reported by its path" {
  mirror = mirrored()
  io.open_to_write("data/a/a/a").add("!")
  expect mirror.differs_at() == "a/a/a"
}

test "a scan that was disturbed never passes" {
  mirror = mirrored()
  source = Tree { ..scan_data(), disturbed_at: "a/b" }
  expect first_difference(source, mirror.workspace.image, mirror.replicas) == :disturbed("a/b")
}

test "a change to the top folder is reported by a name" {
  lab.make_data()
  expect Difference.disturbed("").path(scan_data()) == "."
}
