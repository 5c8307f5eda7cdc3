import file_details
import io
import system { FakeDisk }
import ./lab { Step }

with Fs, Disk, FileInfo, FileControl = FakeDisk.new()

// The test's data/ plays the published copy, so that the lab's steps can change it.
fn published() -> (Site, Seal) {
  lab.make_data()
  io.make_folders("original")
  io.make_folders("data.relocation")
  file_details.make_symlink("original", "link")
  image = tree.scan(io.Folder.open_to_read("data"))
  original = FolderId { inode: 12, created: FileTime.from_nanos(1_700_000_000_123_456_789) }
  (Site.new("original", "data", "link"), Seal.of(image, image.top, Clock.now(), original))
}

test "the journal reads back, and a damaged one isn't taken for none" {
  (site, seal) = published()
  expect read(site.state_folder()) is none
  phase = each(Phase.copying, Phase.pausing, Phase.switching(seal), Phase.switched(seal))
  write(site, ProcessId { pid: 50, start_time: 7 }, phase)
  expect read(site.state_folder())?.phase == phase

  io.save("data.relocation/journal.json", "\{")
  expect read(site.state_folder()) fails Refusal { .. }
}

test "a published copy only counts as unused if nothing in it has changed" (step: Step) {
  (site, seal) = published()
  expect destination_state(site, :switching(seal), :to_original) == :unused_copy

  before = lab.describe("data")[1..].join("\n")
  step.perform()
  if lab.describe("data")[1..].join("\n") != before {
    expect destination_state(site, :switching(seal), :to_original) == :used_copy
  }
}

test "a folder that was put in the copy's place is foreign" {
  (site, seal) = published()
  expect destination_state(site, each(none, some(Phase.copying)), :to_original) == :foreign
  io.rename("data", "moved")
  expect destination_state(site, :switching(seal), :to_original) == :absent
  io.rename("moved/a", "data")
  expect destination_state(site, :switching(seal), :to_original) == :foreign
}
