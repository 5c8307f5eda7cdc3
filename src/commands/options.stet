// The command line. The comments below are the text of `--help`.
import cli
import ../microscope { Habit }
import ../processes { Pid }

// Moves a data tree while images are still arriving in it.
pub data Relocate { command: Command }

pub type Command =
  // copy the tree, and switch the link to the copy
  | move(tree: cli.File, destination: cli.File, Move)
  // say how far a move has got, and what has become of the writer and the old tree since
  | status(destination: cli.File)
  // compare the original with the new tree, and say whether it can be deleted
  | verify(destination: cli.File)
  | rescue(destination: cli.File)  // copy to the new tree the files that only the original has
  | microscope(link: cli.File, Microscope)  // write pretend images through a link, to rehearse
  | watchdog(link: cli.File, microseconds: Int)  // (started by move, to wake the writer)

pub data Move {
  link: cli.File,            // the symbolic link that the writer writes through
  pid: Pid,                  // the writer's process
  max_pause: Limit = 2s,     // the longest that the writer may be frozen at a time
  max_tries: Count = 5,      // give up after this many pauses that end without a switch
  patience: Patience = 10m,  // give up after this long without gaining on the writer
  watch: Patience = 3s,      // how long after the switch to look for late writes to the old tree
  log: cli.File?,            // add all that's printed to this file, with the time of each line
}

pub data Microscope {
  interval: Limit = 100ms,    // the time between frames
  frame_kib: FrameKib = 512,  // the size of a frame
  frames: Count?,             // stop after this many, and not only at Ctrl-C
  habit: Habit = :tidy,       // a way to misbehave
}

pub type FrameKib = Int where 1 <= it <= 1 << 20  // A frame is made in memory.
pub type Limit = Duration where it > 0s, "has to be more than 0s"
pub type Patience = Duration where it >= 0s, "can't be negative"
pub type Count = Int where it >= 1

pub Relocate is cli.Cli { command as "COMMAND" }

Move is cli.Cli {
  link as "--link LINK"
  pid as "--pid PID"
  max_pause as "--max-pause DURATION"
  patience as "--patience DURATION"
  watch as "--watch DURATION"
  log as "--log FILE"
}

Microscope is cli.Cli { interval as "--interval DURATION", habit as "--habit" }
