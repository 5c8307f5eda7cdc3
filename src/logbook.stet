// The dated log of a move. Two providers stand between the run and its streams, so the log gets
// every line that's printed, whichever module prints it.
import io
import system { LogRecord }
import time
import unix
import ./site { Refusal }

pub port Logbook {
  add(at: Moment, line: Str)  // It prints nothing, except to warn that the log is incomplete.
  is_kept() readonly -> Bool
}

default Logbook = NoLog {}

type NoLog {}

NoLog is Logbook {
  fn add(self, _at: Moment, _line: Str) {}
  fn is_kept(self) -> Bool { false }
}

pub type LogFile {
  file: io.File,
  real_path: Path?,  // none for a device, such as /dev/null, which keeps nothing
  has_failed: Bool = false,
}

// Adds the run's first line. If that can't be done, the move is refused.
pub fn LogFile.open(path: Path, first_line: Str) -> LogFile {
  // What the file held stays. Here and below, the only way that it's written to is by appending.
  claim never uses files except [files.read, FileControl.open_append, FileControl.append]
  claim before FileControl.open_append(at, _) { at is :path(opened) and identical(opened, path) }

  open_and_add(path, first_line) catch e { fail unusable(path, "{e.reason}") }
}

pub fn unusable(path: Path, reason: LogLine) -> Refusal {
  Refusal { reason: "the log can't be kept in {path.display()}: {reason}" }
}

fn open_and_add(path: Path, first_line: Str) -> LogFile {
  // The kernel puts each write at the end, even if another run is adding to the file too.
  file = match FileControl.open_append(:path(path), 0o666) {
    :ok(handle) => io.File.of(handle, path.display())
    :failed(reason) => fail io.error(path, reason)
  }

  // A path that goes through the writer's link may lead somewhere else after the switch.
  real_path: Path? = if file.stat().kind == :file {
    site.operator_path(io.real_path(path))
  } else {
    none
  }

  line_break = if real_path is not none and ends_in_part_of_a_line(path) { "\n" } else { "" }
  log = LogFile { file, real_path }
  log.append(line_break + dated(Clock.now(), first_line))

  // A panic is printed by the runtime, and none of this code runs after it.
  _ = FileControl.set_crash_log(log.file.handle)
  log
}

// A file that may only be written gets the benefit of the doubt.
fn ends_in_part_of_a_line(path: Path) -> Bool {
  file = io.open(path) catch io.Error { reason: :denied, .. } { return false }
  size = file.size()
  size > 0 and file.read_exact(size - 1, 1) != "\n".bytes
}

fn dated(at: Moment, line: Str) -> Text { "{time.format_ms(at)} {line}\n" }

fn LogFile.append(self, text: Str) {
  if FileControl.append(@file.handle, text) is :failed(reason) { fail @file.error(reason) }

  // Writes still succeed once a file has been removed, but nobody could read them.
  if @real_path is some(path) and io.stat(path)?.is_same_file(@file.stat()) != true {
    fail @file.error(:changed)
  }
}

pub LogFile is Logbook {
  fn add(edit self, at: Moment, line: Str) {
    claim never uses files except [files.read, FileControl.append]

    // A line is written once, or else there's a warning. After that, there's neither.
    claim FileControl.append.calls.size <= 1 and Log.line.calls.size <= 1
    claim @has_failed or FileControl.append(data: dated(at, line).bytes) returned :done
    claim @has_failed == (old @has_failed or Log.line called)
    claim if old @has_failed { FileControl.append never called and Log.line never called }

    if @has_failed { return }
    @append(dated(at, line)) catch e { @give_up(e) }
  }

  fn is_kept(self) -> Bool { not @has_failed }
}

fn LogFile.give_up(edit self, cause: io.Error) {
  @has_failed = true
  Log.line("warning: the log is incomplete: {cause}")
}

// Adds the run's last line. Some disks only report a failed write when they're synced.
pub fn LogFile.close(edit self, last_line: Str) {
  claim never uses files except [files.read, FileControl.append, io.File.sync]

  @add(Clock.now(), last_line)
  if @has_failed or @real_path is none { return }
  @file.sync() catch e { @give_up(e) }
}

// Each line is logged before it's printed, so the log has all that was seen of a run that's killed.
pub data LoggedOutput {}
pub data LoggedErrors {}

pub LoggedOutput is Console {
  fn print(self, line: Str) {
    Logbook.add(Clock.now(), line)
    Console.print(line)
  }

  fn line(self, line: LogLine) {
    Logbook.add(Clock.now(), "{line}")
    Console.line(line)
  }
}

pub LoggedErrors is Log {
  fn line(self, line: LogLine) {
    Logbook.add(Clock.now(), "{line}")
    Log.line(line)
  }

  fn record(self, record: LogRecord) { @line("{record}") }

  forward is_enabled
}
