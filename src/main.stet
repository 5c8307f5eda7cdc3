// relocate moves a data tree to another disk while a process keeps writing to it.
import cli
import io
import ./microscope { Habit }
import ./migration { Policy }
import ./processes { Pid }
import ./site { Refusal, Site }
import ./watchdog

// Moves a data tree while images are still arriving in it.
data Relocate { command: Command }

type Command =
  // copy the tree, and switch the link to the copy
  | move(tree: cli.File, destination: cli.File, Move)
  | microscope(link: cli.File, Microscope)       // write pretend images through a link, to rehearse
  | watchdog(link: cli.File, microseconds: Int)  // (started by move, to wake the writer)

data Move {
  link: cli.File,            // the symbolic link that the writer writes through
  pid: Pid,                  // the writer's process
  max_pause: Limit = 2s,     // the longest that the writer may be frozen at a time
  max_tries: Count = 5,      // give up after this many pauses that end without a switch
  patience: Patience = 10m,  // give up after this long without gaining on the writer
}

data Microscope {
  interval: Limit = 100ms,    // the time between frames
  frame_kib: FrameKib = 512,  // the size of a frame
  frames: Count?,             // stop after this many, and not only at Ctrl-C
  habit: Habit = :tidy,       // a way to misbehave
}

type FrameKib = Int where 1 <= it <= 1 << 20  // A frame is made in memory.
type Limit = Duration where it > 0s, "has to be more than 0s"
type Patience = Duration where it >= 0s, "can't be negative"
type Count = Int where it >= 1

Relocate is cli.Cli { command as "COMMAND" }

Move is cli.Cli {
  link as "--link LINK"
  pid as "--pid PID"
  max_pause as "--max-pause DURATION"
  patience as "--patience DURATION"
}

Microscope is cli.Cli { interval as "--interval DURATION", habit as "--habit" }

const failed = 1
const refused = 2
const backed_off = 3

fn move(tree: Path, destination: Path, options: Move) -> u8 {
  site = Site.new(tree, destination, options.link.path())
  policy = Policy {
    max_pause: options.max_pause,
    max_tries: options.max_tries,
    patience: options.patience,
  }

  reason: LogLine = match migration.run(site, options.pid, policy) {
    :moved(_) | :already_moved => {
      Console.line("moved: {site.link.display()} leads to {site.destination.display()}")
      return 0
    }
    :blocked(obstacle) => "{obstacle}"
    :writer_exited => "the writer has exited"
  }

  Log.line("relocate: backed off: {reason}")
  io.report(
    backed_off,
    "The link is unchanged. The copy so far is kept, and the next move carries on from it.",
  )
}

fn rehearse(link: Path, options: Microscope) -> u8 {
  Microscope { interval, frame_kib, frames, habit } = options
  report = microscope.run(link, microscope.Settings {
    interval,
    frame_size: frame_kib * 1024,
    frames,
    habit,
  })

  Console.print(
    "took {report.frames.with_noun("frame", "frames")}, and the longest stall was {report.longest_stall.round_up(1ms)}"
  )
  for path in report.missing { Log.line("missing or damaged: {path}") }
  if not report.missing.is_empty() { return failed }
  Console.print("every frame is there")
  0
}

fn run(command: Command) -> u8 {
  match command {
    :move(tree, destination, options) => return move(tree.path(), destination.path(), options)
    :microscope(link, options) => return rehearse(link.path(), options)
    :watchdog(link, microseconds) => watchdog.serve(link.path(), 1us * microseconds)
  }

  0
}

fn main() -> u8 {
  options = cli.read<Relocate>("relocate") catch e { return cli.report(e) }
  run(options.command) catch e {
    io.report(if e is Refusal(_) { refused } else { failed }, "relocate: {e}")
  }
}
