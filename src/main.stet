// relocate moves a data tree to another disk while a process keeps writing to it.
import cli
import io
import ./migration { Policy }
import ./processes { Pid }
import ./site { Refusal, Site }
import ./watchdog

// Moves a data tree while images are still arriving in it.
data Relocate { command: Command }

type Command =
  // copy the tree, and switch the link to the copy
  | move(tree: cli.File, destination: cli.File, Move)
  | watchdog(link: cli.File, microseconds: Int)  // (started by move, to wake the writer)

data Move {
  link: cli.File,            // the symbolic link that the writer writes through
  pid: Pid,                  // the writer's process
  max_pause: Limit = 2s,     // the longest that the writer may be frozen at a time
  max_tries: Tries = 5,      // give up after this many pauses that end without a switch
  patience: Patience = 10m,  // give up after this long without gaining on the writer
}

type Limit = Duration where it > 0s, "has to be more than 0s"
type Patience = Duration where it >= 0s, "can't be negative"
type Tries = Int where it >= 1

Relocate is cli.Cli { command as "COMMAND" }

Move is cli.Cli {
  link as "--link LINK"
  pid as "--pid PID"
  max_pause as "--max-pause DURATION"
  patience as "--patience DURATION"
}

const failed = 1
const refused = 2
const backed_off = 3

fn move(tree: Path, destination: Path, options: Move) -> u8 {
  site = Site.new(tree, destination, options.link.path())
  policy = Policy {
    max_pause: options.max_pause,
    max_tries: options.max_tries,
    patience: options.patience,
  }

  reason: LogLine = match migration.run(site, options.pid, policy) {
    :moved(_) | :already_moved => {
      Console.line("moved: {site.link.display()} leads to {site.destination.display()}")
      return 0
    }
    :blocked(obstacle) => "{obstacle}"
    :writer_exited => "the writer has exited"
  }

  Log.line("relocate: backed off: {reason}")
  io.report(
    backed_off,
    "The link is unchanged. The copy so far is kept, and the next move carries on from it.",
  )
}

fn run(command: Command) -> u8 {
  match command {
    :move(tree, destination, options) => return move(tree.path(), destination.path(), options)
    :watchdog(link, microseconds) => watchdog.serve(link.path(), 1us * microseconds)
  }

  0
}

fn main() -> u8 {
  options = cli.read<Relocate>("relocate") catch e { return cli.report(e) }
  run(options.command) catch e {
    io.report(if e is Refusal(_) { refused } else { failed }, "relocate: {e}")
  }
}
