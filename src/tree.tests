import file_details
import io
import system { FakeDisk }
import tasks

with Fs, Disk, FileInfo, FileControl = FakeDisk.new()

fn sample() -> io.Folder {
  io.make_folders("data/day1/stack")
  io.save("data/day1/stack/z0.tif", "pixels")
  file_details.make_hard_link("data/day1/stack/z0.tif", "data/best.tif")
  file_details.make_symlink("day1", "data/latest")
  io.Folder.open_to_read("data")
}

fn Tree.at(self, path: Str) -> Id { @find(path) else panic("the test made it") }

test "a scan finds every name, and follows no link" {
  tree = scan(sample())
  expect tree.paths_where(_ => true).sorted().join(" ")
    == ". best.tif day1 day1/stack day1/stack/z0.tif latest"
  expect tree.nodes[tree.at("latest")].link_target == "day1"
  expect tree.disturbed_at is none
}

test "two hard links are one node" {
  tree = scan(sample())
  expect tree.at("best.tif") == tree.at("day1/stack/z0.tif")
  expect tree.nodes.size == 5
}

test "a renamed folder keeps its identity" {
  top = sample()
  before = scan(top)
  io.rename("data/day1", "data/monday")
  expect scan(top).at("monday/stack") == before.at("day1/stack")
}

test "a folder isn't mistaken for another that has taken its name" {
  top = sample()
  tree = scan(top)
  expect tree.open(top, tree.at("day1/stack"))?.list_names() == ["z0.tif"]

  io.rename("data/day1", "data/monday")
  expect tree.open(top, tree.at("day1/stack")) is none
  io.make_folders("data/day1/stack")
  expect tree.open(top, tree.at("day1/stack")) is none
}

test "a folder that can't be read fails the scan, and isn't taken for empty" {
  top = sample()
  file_details.chmod("data/day1", 0)
  expect scan(top) fails io.Error { reason: :denied, .. }
}

test "whenever a folder is moved during a scan, it's found once or the scan says it was disturbed" {
  (from, to) = each(
    ("day1/stack", "day2/stack"),
    ("day2/tiles", "day1/tiles"),
    ("day2/tiles", "tiles"),
    ("day2", "tuesday"),
  )

  top = sample()
  io.make_folders("data/day2/tiles")
  began = Clock.monotonic()
  path_count = scan(top).paths_where(_ => true).size
  delay = (Clock.monotonic() - began) * each(0..=60) / 60
  _ = tasks.sleep(1s)

  (tree, _) = tasks.all(
    () => scan(top),
    () => {
      _ = tasks.sleep(delay)
      io.rename(system.any_path("data/{from}"), system.any_path("data/{to}"), durable: false)
    },
  )

  found_count = tree.paths_where(_ => true).size
  expect found_count == path_count or (found_count < path_count and tree.disturbed_at is not none)
}
