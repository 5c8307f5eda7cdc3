import system { FakeDisk }
import tasks

with Fs, Disk, FileInfo, FileControl = FakeDisk.new()

fn top() -> io.Folder { io.Folder.open_to_read("data") }

fn sample() -> LiveTree {
  io.make_folders("data/day1/stack")
  io.make_folders("data/day2/tiles")
  io.save("data/day1/stack/z0.tif", "pixels")
  LiveTree.new(top())
}

fn LiveTree.at(self, path: Str) -> Id { @scan.find(path) else panic("the test made it") }

test "a file is followed through renames, and isn't mistaken for one that has taken its name" {
  var live = sample()
  (stack, frame) = (live.at("day1/stack"), live.at("day1/stack/z0.tif"))
  io.rename("data/day1/stack/z0.tif", "data/day1/stack/best.tif")
  io.rename("data/day1", "data/monday")
  io.make_folders("data/day1/stack")
  for path in ["data/day1/stack/z0.tif", "data/monday/stack/z0.tif"] {
    io.save(system.any_path(path), "other")
  }

  expect live.open_file(top(), frame)?.read_all() == "pixels".bytes
  expect live.path_of(stack) == "monday/stack"
}

test "it takes a new scan to find what has moved to another folder" {
  var live = sample()
  frame = live.at("day1/stack/z0.tif")
  io.rename("data/day1/stack", "data/day2/stack")
  expect live.open_file(top(), frame) is none
  live = LiveTree.new(top())
  expect live.open_file(top(), frame) is not none
}

test "a folder isn't followed out of the tree by a link" {
  var live = sample()
  frame = live.at("day1/stack/z0.tif")
  io.rename("data/day1", "outside")
  file_details.make_symlink("../outside", "data/day1")
  expect live.open_file(top(), frame) is none
}

test "whenever a folder is renamed during a scan, it's found once" {
  var live = sample()
  began = Clock.monotonic()
  live = LiveTree.new(top())
  delay = (Clock.monotonic() - began) * each(0..=60) / 60
  (scanned, _) = tasks.all(
    () => LiveTree.new(top()),
    () => {
      _ = tasks.sleep(delay)
      io.rename("data/day1", "data/monday", durable: false)
      io.rename("data/day2", "data/tuesday", durable: false)
    },
  )

  expect scanned.scan.paths_where(_ => true).size == live.scan.paths_where(_ => true).size
}
