import file_details
import io
import system { FakeDisk, FakeStdout }
import ./fake_proc { set_process, start_time }
import ./lab
import ./passes { Passes }
import ./processes { ProcessId }

with Fs, Disk, FileInfo, FileControl = FakeDisk.new(), Stdout, Console = FakeStdout.new()

expect climbs_out("latest", "../x") and climbs_out("a/latest", ".././b/../../data/x")
expect not climbs_out("a/latest", "../b") and not climbs_out("latest", "/opt/../../x")

fn warnings_after(change: fn() fails io.Error) -> List<Text> {
  lab.make_data()
  file_details.make_symlink("data", "link")
  set_process(50, ["S"])
  site = Site.new("data", "new", "link")
  var passes = Passes.open(site, ProcessId { pid: 50, start_time })
  change()
  warnings(site, passes.writer, passes.look()).map(warning => "{warning}")
}

test "an ordinary move has no warnings" {
  expect warnings_after(() => {}).is_empty()
}

test "links that won't follow the move, a working folder and a small disk are warned of" {
  expect warnings_after(() => {
    file_details.make_symlink("/here/data", "/proc/50/task/50/cwd")
    file_details.make_symlink("/here/data/a", "data/absolute")
    file_details.make_symlink("/here/data2", "data/other")
    file_details.make_symlink("../calibration", "data/up")
    Fs.free_bytes = 10
  })
    == [
      "process 50 (\"scope 50\") has /here/data as its working folder. The link can't be switched while that lasts",
      "the symbolic link absolute leads into the old tree, and will break when that's deleted",
      "the symbolic link up climbs out of the tree, so the copy's may lead somewhere else",
      "the copy needs about 23 B, and the destination has 10 B free",
    ]
}
