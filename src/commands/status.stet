// The `status` command. The other commands give parts of its answer too.
import io
import ../advice
import ../aftermath { Moved }
import ../logbook { Logbook }
import ../processes
import ../site
import ../tree
import ./reporting { left_behind, not_switched }

pub fn run(destination: Path) -> u8 {
  // It changes nothing and signals nobody, so a stopped writer stays stopped. Only a move that has
  // called it can have a log.
  claim never uses files except [files.read, Logbook.add]
  claim never uses ProcessControl
  claim never uses programs

  moved = switched_move(destination) else return not_switched
  stray_links = moved.stray_links(tree.scan(io.Folder.open_to_read(moved.destination)))
  late_changes = moved.late_changes()
  health = match processes.health_of(moved.writer) {
    :running => "is running"
    :stopped(_) => "is stopped"
    :exited => "has exited"
  }

  Console.print("moved: the writer was paused for the switch at {moved.frozen_at}")
  Console.print("the writer (process {moved.writer.pid}) {health}")
  advice.print(stray_links)
  report_late_changes(late_changes else {
    Console.print("The original is no longer there.")
    return 0
  })
}

// If the link doesn't lead to the destination, this says how far the move has got, and returns
// none.
pub fn switched_move(destination: Path) -> Moved? {
  match aftermath.progress(site.absolute(destination)) {
    :switched(moved) => return moved
    :copying => Console.print(
      "not switched: the link hasn't been touched, and a move carries on from the copy so far"
    )
    :in_pause(pid) => Console.print(
      "not switched: a pause began. If no move is running, run it again, which wakes process {pid} if need be"
    )
    :link_changed => Console.print("switched once, but the link no longer leads to the destination")
  }

  none
}

pub fn report_late_changes(paths: [Text]) -> u8 {
  if paths.is_empty() {
    Console.print("The original is kept, and hasn't changed since the switch.")
    return 0
  }

  for path in paths { Console.line("changed in the old tree: {path}") }
  io.report(
    left_behind,
    "relocate: something has written to the old tree by its real path, and the new one may lack those changes. Run relocate verify to find out",
  )
}
