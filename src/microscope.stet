// A pretend microscope, for rehearsals. It does all that makes a move hard, and at the end it looks
// through the link for every frame that it saved.
import file_details
import io
import sockets
import system
import unix

// The last two are bad habits that a move has to notice.
pub type Habit = tidy | keeps_log_open | remembers_real_path

pub data Settings { interval: Duration, frame_size: Size, frames: Int?, habit: Habit }

pub data Report { frames: Int, longest_stall: Duration, missing: List<Text> }

const stack_size = 10
const mosaic_tiles = 64
const tile_spacing = 256 << 10

fn stack_name(stack: Int) -> Text { "t{stack.zero_pad(4)}" }
fn frame_name(frame: Int) -> Text { "z{frame % stack_size}.raw" }

fn log_line(frame: Int) -> Text {
  "{frame},{stack_name(frame / stack_size)}/{frame_name(frame)}\n"
}

// Each frame has its own pixels, which can be worked out again.
fn pixels(frame: Int, size: Size) -> List<u8> {
  seed = u64.wrap(frame + 1) *% 0x9e37_79b9_7f4a_7c15
  List.filled_by(size, at => u8.wrap((seed *% u64(at + 1)) >> 56))
}

// Takes frames until it has enough, or gets SIGINT or SIGTERM.
pub fn run(link: Path, settings: Settings) -> Report {
  name = "run-{Process.pid()}"
  through_link: Path = "{link}/{name}"
  file_details.make_folder(through_link, 0o755, durable: false)
  file_details.make_folder("{through_link}/keyframes", 0o755, durable: false)
  folder = if settings.habit == :remembers_real_path {
    system.any_path(io.real_path(through_link))
  } else {
    through_link
  }

  log = if settings.habit == :keeps_log_open { open_log(folder) } else { none }

  var frames = 0, longest_stall = 0s
  sockets.receive_signals([:int, :term], signals => {
    Console.print("acquiring as process {Process.pid()}")
    while settings.frames != frames {
      began = Clock.monotonic()
      save_frame(folder, frames, settings.frame_size)
      if log is some(file) {
        file.add(log_line(frames))
      } else {
        open_log(folder).add(log_line(frames))
      }

      frames += 1

      signal = signals.next(settings.interval)
      longest_stall = max(longest_stall, Clock.monotonic() - began - settings.interval)
      if signal is not none { break }
    }
  })

  Report { frames, longest_stall, missing: find_missing(through_link, frames, settings.frame_size) }
}

fn open_log(folder: Path) -> io.File { io.open_to_write("{folder}/frames.csv", durable: false) }

// A stack's folder has a temporary name until its last frame.
fn save_frame(folder: Path, frame: Int, size: Size) {
  stack = frame / stack_size
  unfinished: Path = "{folder}/{stack_name(stack)}.acquiring"
  if frame % stack_size == 0 { file_details.make_folder(unfinished, 0o755, durable: false) }
  path: Path = "{unfinished}/{frame_name(frame)}"
  io.open_to_write(path, durable: false).add(pixels(frame, size))
  file_details.chmod(path, 0o444)
  if frame % stack_size == stack_size - 1 { finish_stack(folder, stack) }
}

fn finish_stack(folder: Path, stack: Int) {
  name = stack_name(stack)
  io.rename("{folder}/{name}.acquiring", "{folder}/{name}", durable: false)
  file_details.make_hard_link("{folder}/{name}/{frame_name(0)}", "{folder}/keyframes/{name}.raw")
  io.remove("{folder}/latest", durable: false)
  file_details.make_symlink_below(io.Folder.open_to_edit(folder), "latest", name)

  // The mosaic is mostly holes, and is changed in place.
  io.open_to_write("{folder}/mosaic.raw", durable: false)
    .write_at(stack % mosaic_tiles * tile_spacing, name)
}

fn holds(path: Path, contents: [u8]) -> Bool {
  (io.read(path) catch io.Error { reason: :missing, .. } { return false }) == contents
}

// Returns the files that aren't there as they were saved.
fn find_missing(folder: Path, frames: Int, size: Size) -> List<Text> {
  var missing = List<Text>(), log = ""
  for frame in 0..frames {
    stack = stack_name(frame / stack_size)
    is_finished = frame / stack_size < frames / stack_size
    path: Path = "{folder}/{stack}{if is_finished { "" } else { ".acquiring" }}/{frame_name(frame)}"
    keyframe: Path = "{folder}/keyframes/{stack}.raw"
    if not holds(path, pixels(frame, size)) {
      missing.push(path.display())
    } else if is_finished and frame % stack_size == 0 and not io.is_same_file(path, keyframe) {
      missing.push(keyframe.display())
    }

    log.add(log_line(frame))
  }

  log_path: Path = "{folder}/frames.csv"
  if not holds(log_path, log) { missing.push(log_path.display()) }
  missing
}
