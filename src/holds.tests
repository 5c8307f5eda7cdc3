import file_details
import io
import system { FakeDisk }
import ./fake_proc { open_file, set_process, start_time }

with Fs, Disk, FileInfo, FileControl = FakeDisk.new()

// Process 50 is the writer, 60 is its helper and 70 is a stranger.
fn scanned_lab() -> Tree {
  for folder in ["/data/day1", "/data2"] { io.make_folders(system.any_path(folder)) }
  for file in ["/data/day1/z0.tif", "/data2/log"] { io.save(system.any_path(file), "") }
  set_process(50, ["S", "S"])
  set_process(60, ["S"], parent: 50)
  set_process(70, ["S"])
  tree.scan(io.Folder.open_to_read("/data"))
}

fn obstacles(scan: Tree) -> Text {
  survey(ProcessId { pid: 50, start_time }, Target { path: "/data", scan })
    .filter(hold => hold.forbids_switch())
    .map(hold => "{hold.process.pid} {hold.grip} {hold.path}")
    .join(", ")
}

test "the writer's family may have nothing open in the tree, and others may only read" {
  scan = scanned_lab()
  (pid, flags) = (each(50, 60, 70), each("0100000", "0100001", "0100002"))
  open_file(pid, 3, "/data/day1/z0.tif", flags)
  is_harmless = pid == 70 and flags == "0100000"
  expect obstacles(scan) == if is_harmless { "" } else { "{pid} open_file /data/day1/z0.tif" }
}

test "a folder whose name only begins like the tree's isn't in it" {
  scan = scanned_lab()
  open_file(50, 3, "/data2/log", "1")
  expect obstacles(scan) == ""
}

test "a file is found if it's newer than the scan, or open by a name outside the tree" {
  scan = scanned_lab()
  io.save("/data/new.tif", "")
  file_details.make_hard_link("/data/day1/z0.tif", "/data2/alias")
  open_file(50, 3, "/data/new.tif", "1")
  open_file(70, 3, "/data2/alias", "1")
  expect obstacles(scan) == "50 open_file /data/new.tif, 70 open_file /data2/alias"
}

test "any thread's working folder counts, but not a stranger's" {
  scan = scanned_lab()
  file_details.make_symlink("/data", "/proc/50/task/51/cwd")
  file_details.make_symlink("/data", "/proc/70/task/70/cwd")
  expect obstacles(scan) == "50 working_folder /data"
}

test "a working or a root folder counts at any depth, in any of the family's threads" {
  scan = scanned_lab()
  io.make_folders("/data/newer_than_scan")
  (pid, thread) = each((50, 50), (50, 51), (60, 60))
  (link, grip) = each(("cwd", Grip.working_folder), ("root", Grip.root_folder))
  folder = each("/data", "/data/day1", "/data/newer_than_scan", "/data2", "/")
  file_details.make_symlink(
    system.any_path(folder),
    system.any_path("/proc/{pid}/task/{thread}/{link}"),
  )
  expect obstacles(scan) == if folder is "/data2" | "/" { "" } else { "{pid} {grip} {folder}" }
}

test "files are found through a later thread once the first has exited" {
  scan = scanned_lab()
  set_process(50, ["Z", "S"])
  io.save("/proc/50/task/51/maps", "1000-2000 r--p 00000000 fe:07 99 /data/day1/z0.tif")
  expect obstacles(scan) == "50 mapping /data/day1/z0.tif"
}

test "a mapping is found by its inode, under a name outside the tree" {
  scan = scanned_lab()
  file = scan.find("day1/z0.tif") else panic("the test made it")
  device = "{(file.device / 256).hex(2)}:{(file.device % 256).hex(2)}"
  io.save("/proc/60/task/60/maps", "1000-2000 r--p 00000000 {device} {file.inode} /mnt/alias")
  expect obstacles(scan) == "60 mapping /mnt/alias"
}

test "an open file whose flags can't be read isn't taken to be closed" {
  scan = scanned_lab()
  open_file(50, 3, "/data/day1/z0.tif", "unknown")
  expect obstacles(scan) == "50 hidden /proc/50/task/50/fdinfo/3"
}

test "a mapping counts unless its file has been deleted" {
  scan = scanned_lab()
  io.save(
    "/proc/70/task/70/maps",
    """
      1000-2000 rw-p 00000000 00:00 0     [heap]
      2000-3000 rw-p 00000000 fe:07 99    /data/day1/private.tif
      3000-4000 rw-s 00000000 fe:07 99    /data/day1/old.tif (deleted)
      4000-5000 rw-s 00000000 fe:07 99    /data/day1/z0.tif
      """,
  )
  expect obstacles(scan) == "70 mapping /data/day1/z0.tif"
}

test "a mapping's device is numbered as stat numbers it" {
  expect parse_mapping("1-2 r--s 0 103:12345 8 /a b") == Mapping {
    file: Id { device: 0x12310345, inode: 8, kind: :file },
    path: "/a b",
    is_writing: false,
  }
}

test "a file that the writer has yet to name counts if it's on the tree's disk" {
  scan = scanned_lab()
  open_file(50, 3, "/data2/log", "020300002")
  expect obstacles(scan) == "50 unnamed_file /proc/50/task/50/fd/3"
}

test "a writer that can't be inspected isn't taken to be clear" {
  scan = scanned_lab()
  file_details.chmod("/proc/60/task/60/fd", 0)
  file_details.chmod("/proc/70/task/70/fd", 0)
  expect obstacles(scan) == "60 hidden /proc/60"
}

test "the family may watch nothing in the tree, of any kind or by any name, and others may" {
  _ = scanned_lab()
  file_details.make_pipe("/data/day1/preview", 0o600)
  file_details.make_symlink("/data2", "/data/latest")
  file_details.make_symlink("/data", "/current")
  file_details.make_hard_link("/data/day1/z0.tif", "/data2/alias")
  scan = tree.scan(io.Folder.open_to_read("/data"))

  pid = each(50, 60, 70)
  (path, in_tree) = each(
    ("/data", "/data"),
    ("/data/day1", "/data/day1"),
    ("/data/day1/z0.tif", "/data/day1/z0.tif"),
    ("/data/day1/preview", "/data/day1/preview"),
    ("/data/latest", "/data/latest"),
    ("/data2/alias", "/data/day1/z0.tif"),
    ("/data2", ""),
    ("/current", ""),
    ("/", ""),
  )
  fake_proc.watch(pid, each(0, 7), ["/data2/log", system.any_path(path)])
  found = survey(ProcessId { pid: 50, start_time }, Target { path: "/data", scan })
    .filter(hold => hold.forbids_switch())
  expect found.map(hold => (hold.process.pid, hold.path))
    == if pid == 70 or in_tree == "" { [] } else { [(pid, in_tree)] }
  expect being_written(found).is_empty()
}

test "a watch on another disk doesn't count, though its inode number is one of the tree's" {
  scan = scanned_lab()
  fake_proc.watch(50, 3, ["/data/day1"])
  info: Path = "/proc/50/task/50/fdinfo/3"
  io.save(info, io.read_text(info).replace("sdev:", "sdev:1"))
  expect obstacles(scan) == ""
}

test "a watch's device and inode are numbered as stat numbers them" {
  expect parse_watch("inotify wd:1 ino:984030 sdev:10312345 mask:100 ignored_mask:0")
    == (0x12310345, 0x984030)
  expect parse_watch("fanotify ino:fffffffffffffffe sdev:2a mflags:0 mask:8") == (42, -2)
  expect parse_watch(each("", "tfd: 5 events: 19 ino:61af sdev:7", "fanotify sdev:2a mask:8"))
    is none
}

test "nobody may have one of the tree's pipes open, in any way or by any name" {
  _ = scanned_lab()
  for pipe in ["/data/day1/preview", "/data2/preview"] {
    file_details.make_pipe(system.any_path(pipe), 0o600)
  }

  file_details.make_hard_link("/data/day1/preview", "/data2/alias")
  scan = tree.scan(io.Folder.open_to_read("/data"))
  (pid, path) = (each(50, 60, 70), each("/data/day1/preview", "/data2/alias", "/data2/preview"))
  open_file(pid, 3, system.any_path(path), each("0100000", "0104000", "0100001", "0100002"))
  expect obstacles(scan) == if path == "/data2/preview" { "" } else { "{pid} open_file {path}" }
}
