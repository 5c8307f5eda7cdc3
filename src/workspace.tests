import file_details
import io
import system { FakeDisk }
import ./tree { Node }

with Fs, Disk, FileInfo, FileControl = FakeDisk.new()

fn node_at(name: Str) -> Node {
  tree.read_node(io.Folder.open_to_read("."), name) else panic("the test made it")
}

// A workspace that holds tree/day1/z0.tif, in a folder that's read-only.
fn sample() -> Workspace {
  io.make_folders("work/tree/day1")
  io.save("work/tree/day1/z0.tif", "pixels")
  file_details.chmod("work/tree/day1", 0o555)
  Workspace.open("work")
}

fn Workspace.at(self, path: Str) -> Id { @image.find(path) else panic("the test made it") }

// Lists the paths on the disk, and checks that the picture has the same.
fn Workspace.paths(self) -> Text {
  on_disk = tree.scan(@top)
  expect on_disk.folders == @image.folders
  on_disk.paths_where(node => node.id != on_disk.top).sorted().join(" ")
}

test "a shelved folder comes back under another name, with all that it holds" {
  var workspace = sample()
  day = workspace.at("tree/day1")
  root = workspace.unlock(workspace.at("tree"))
  workspace.shelve(root, "day1")
  expect workspace.paths() == "0 0/z0.tif tree" and workspace.shelved_names() == ["0"]

  workspace.bring(day, root, "monday")
  expect workspace.paths() == "tree tree/monday tree/monday/z0.tif"
}

test "a file is linked to a second name, and only its last name is shelved" {
  var workspace = sample()
  file = workspace.at("tree/day1/z0.tif")
  root = workspace.unlock(workspace.at("tree"))
  workspace.bring(file, root, "best.tif")
  expect io.is_same_file("work/tree/best.tif", "work/tree/day1/z0.tif")

  day = workspace.unlock(workspace.at("tree/day1"))
  workspace.shelve(day, "z0.tif")
  expect workspace.paths() == "tree tree/best.tif tree/day1"
  workspace.shelve(root, "best.tif")
  expect workspace.paths() == "0 tree tree/day1" and workspace.at("0") == file
}

test "a read-only folder can be removed" {
  var workspace = sample()
  root = workspace.unlock(workspace.at("tree"))
  workspace.remove(root, "day1")
  expect workspace.paths() == "tree" and workspace.image.nodes.size == 2
}

test "what's created survives a power cut once it's synced" {
  var workspace = sample()
  io.save("original", "")
  file_details.chmod("original", 0o440)
  original = node_at("original")
  root = workspace.unlock(workspace.at("tree"))
  id = workspace.create(root, "new", original)
  workspace.open_to_write(root, "new").add("pixels")
  workspace.set_attributes(root.folder, "new", original)
  expect workspace.has_attributes_of(id, original)

  workspace.sync()
  Disk.restart(0)
  expect io.read("work/tree/new") == "pixels"
  expect node_at("work/tree/new").attributes == original.attributes
}

test "a disk that quietly ignores modes is noticed" {
  var workspace = sample()
  original = node_at("work/tree/day1")
  root = workspace.unlock(workspace.at("tree"))
  _ = workspace.create(root, "new", original)
  FileControl.chmod_in.answer_next(:done)
  expect workspace.set_attributes(root.folder, "new", original) fails AttributesLost { .. }
}
