import file_details
import io
import system { FakeDisk }
import ./fake_proc { set_process }

with Fs, Disk, FileInfo, FileControl = FakeDisk.new()

fn set_up(user: Int, groups: Str) {
  io.make_folders("/mnt/big")
  set_process(50, ["S"])
  io.save(
    "/proc/50/status",
    "Name:\tscope\nUid:\t0\t0\t0\t{user}\nGid:\t0\t0\t0\t77\nGroups:\t{groups}\n",
  )
}

test "the writer's user has to be able to enter every folder above the destination" {
  (user, groups, mode, is_allowed) = each(
    (1000, "", 0o755, true),
    (1000, "", 0o754, false),
    (1000, "4 0 ", 0o750, true),
    (1000, "4 0 ", 0o705, false),
    (0, "", 0o700, true),
  )
  set_up(user, groups)
  file_details.chmod(system.any_path(each("/mnt", "/mnt/big")), mode)
  if is_allowed {
    check(50, "/mnt/big/data")
  } else {
    expect check(50, "/mnt/big/data") fails Refusal { .. }
  }
}

test "a writer that has another folder at that path, or none, is refused" {
  set_up(0, "")
  io.remove("/proc/50/root")
  io.make_folders(system.any_path(each("/proc/50/root", "/proc/50/root/mnt/big")))
  expect check(50, "/mnt/big/data") fails Refusal { .. }
}
