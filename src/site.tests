import file_details
import io
import system { FakeDisk }

with Fs, Disk, FileInfo, FileControl = FakeDisk.new()

fn site_of(tree: Str, destination: Str, link: Str) -> Site {
  for folder in ["/old/data/day1", "/new", "/lab"] { io.make_folders(operator_path(folder)) }
  io.save("/old/notes", "")
  file_details.make_symlink("../old/data", "/lab/current")
  file_details.make_symlink("/old/data", "/old/data/self")
  Site.new(operator_path(tree), operator_path(destination), operator_path(link))
}

test "paths are resolved, apart from the link itself" {
  site = site_of("/lab/current/", "/lab/../new/data/", "/lab/current/")
  expect [site.tree, site.destination, site.link].map(path => path.display())
    == ["/old/data", "/new/data", "/lab/current"]
  expect site.link_state() == :to_original
}

test "places that overlap, or are of the wrong kind, are refused" {
  (tree, destination, link) = each(
    ("/old/data", "/old/data", "/lab/current"),
    ("/old/data", "/lab/current/day1/copy", "/lab/current"),
    ("/old/data", "/old", "/lab/current"),
    ("/old/data", "/lab/current", "/lab/current"),
    ("/old/data", "/new/data", "/old/data/self"),
    ("/old/data", "/new/data", "/old/data"),
    ("/old/data", "/new/..", "/lab/current"),
    ("/old/notes", "/new/data", "/lab/current"),
    ("/", "/new/data", "/lab/current"),
  )
  expect site_of(tree, destination, link) fails Refusal { .. }
}

test "a read-only copy is published and taken back with its mode" {
  site = site_of("/old/data", "/old/data2", "/lab/current")
  io.make_folders(site.unfinished_copy())
  file_details.chmod(site.unfinished_copy(), 0o555)
  site.publish_copy()
  expect file_details.metadata("/old/data2", false)?.mode == 0o555
  site.take_back_copy()
  expect not io.exists("/old/data2") and io.exists(site.unfinished_copy())
}

test "publishing replaces nothing, not even an empty folder" {
  site = site_of("/old/data", "/new/data", "/lab/current")
  io.make_folders(site.unfinished_copy())
  io.make_folders("/new/data")
  expect site.publish_copy() fails io.Error { reason: :exists, .. }
}

// The link is on another disk, so syncing it does nothing for the name that it leads to.
test "a published copy keeps its name and its mode through a power cut" {
  mode = each(0o755, 0o555)
  site = site_of("/old/data", "/new/data", "/lab/current")
  io.make_folders(site.unfinished_copy())
  file_details.chmod(site.unfinished_copy(), mode)
  io.sync_tree("/new")
  site.publish_copy()
  Disk.restart(each(0..10))
  expect file_details.metadata("/new/data", false)?.mode == mode
  expect not io.exists(site.unfinished_copy())
}
