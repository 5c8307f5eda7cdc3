import file_details
import io
import system { FakeDisk }
import unix { FakeProcess }

with Fs, Disk, FileInfo, FileControl = FakeDisk.new(), Process = FakeProcess.new()

fn stage_a_switch() {
  for folder in ["old", "new"] { io.make_folders("./{folder}") }
  file_details.make_symlink("old", "link")
  io.sync(".")
  stage("link", "new")
}

test "a switch outlasts a power cut" {
  stage_a_switch()
  expect file_details.link_target("link") == "old"
  expect commit("link")
  Disk.restart(each(0..5))
  expect file_details.link_target("link") == "new"
}

test "a canceled switch can't be made" {
  stage_a_switch()
  cancel("link")
  expect not commit("link") and file_details.link_target("link") == "old"
}

test "someone's file with the staged link's name is left alone" {
  stage_a_switch()
  cancel("link")
  io.save("link.relocating", "mine")
  expect stage("link", "new") fails io.Error { reason: :exists, .. }
  expect io.read("link.relocating") == "mine"
}

// In a sticky folder, the writer couldn't follow a link that had become root's.
test "the new link has the old one's owner" {
  file_details.make_symlink("old", "link")
  file_details.chown("link", 1234, 4321)
  stage("link", "new")
  expect commit("link")
  expect file_details.metadata("link", false).map(about => (about.user, about.group))
    == (1234, 4321)
}
