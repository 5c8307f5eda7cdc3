import file_details
import io
import sockets { FakeSignals }
import system { FakeDisk, FakeStdout }
import unix { FakeProcess }

with Fs, Disk, FileInfo, FileControl = FakeDisk.new(),
  Process = FakeProcess { own_pid: 7 },
  Signals = FakeSignals.new(),
  Stdout, Console = FakeStdout.new()

fn acquire(frames: Int?, habit: Habit = :tidy) -> Report {
  io.make_folders("data")
  file_details.make_symlink("data", "link")
  run("link", Settings { interval: 1s, frame_size: 100, frames, habit })
}

test "left alone, it finds all that it saved" {
  expect acquire(25, each(Habit.all)).missing.is_empty()
  expect io.list_names("data/run-7").join(" ")
    == "frames.csv keyframes latest mosaic.raw t0000 t0001 t0002.acquiring"
}

test "a signal stops it between two frames" {
  Signals.after(2500ms, :term)
  report = acquire(none)
  expect report.frames == 3 and report.missing.is_empty()
}

test "it notices a lost frame, a damaged one, a broken hard link and a short log" {
  _ = acquire(12)
  io.remove("data/run-7/t0001.acquiring/z1.raw")
  io.rename("data/run-7/t0000/z3.raw", "data/run-7/t0000/z4.raw")
  io.remove("data/run-7/keyframes/t0000.raw")
  io.copy_file("data/run-7/t0000/z0.raw", "data/run-7/keyframes/t0000.raw")
  io.open_to_write("data/run-7/frames.csv").resize(30)
  expect find_missing("data/run-7", 12, 100).map(path => path.trim_prefix("data/run-7/")).join(" ")
    == "keyframes/t0000.raw t0000/z3.raw t0000/z4.raw t0001.acquiring/z1.raw frames.csv"
}
