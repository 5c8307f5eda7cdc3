// relocate moves a data tree to another disk while a process keeps writing to it.
import cli
import ./commands/microscope
import ./commands/move
import ./commands/options { Command, Relocate }
import ./commands/reporting { report_failure }
import ./commands/rescue
import ./commands/status
import ./commands/verify
import ./locks
import ./logbook { LogFile }
import ./migration
import ./site { Refusal }
import ./watchdog

fn run(command: Command) -> u8 {
  // Only a move has a log, and it's the file that the manager named.
  claim before LogFile.open(path, _) {
    command is :move(_, _, options) and options.log is some(file) and identical(path, file.path())
  }

  match command {
    :move(tree, destination, options) if options.log is some(file) =>
      return move.run_logged(tree, destination, options, file.path())
    :move(tree, destination, options) => return move.run(tree.path(), destination.path(), options)
    :status(destination) => return status.run(destination.path())
    :verify(destination) => return verify.run(destination.path())
    :rescue(destination) => return rescue.run(destination.path())
    :microscope(link, options) => return microscope.run(link.path(), options)
    :watchdog(link, microseconds) => watchdog.serve(link.path(), 1us * microseconds)
  }

  0
}

// Nothing else changes a file. All but a rehearsal have claims about which files those are.
claim never uses files except [
  files.read,
  migration.run,
  watchdog.serve,
  rescue.run,
  locks.for_watch,
  microscope.run,
  LogFile.open,
  LogFile.add,
  LogFile.close,
]

fn main() -> u8 {
  options = cli.read<Relocate>("relocate") catch e { return cli.report(e) }
  run(options.command) catch e { report_failure(e is Refusal(_), "{e}") }
}
