// The `rescue` command, which lists the files that it brings to the new tree.
import io
import ../locks
import ../rescue
import ../site
import ./reporting { left_behind, not_switched, print_escaped }
import ./status

pub fn run(destination: Path) -> u8 {
  claim never uses files except [files.read, locks.for_rescue, rescue.run]
  claim never uses ProcessControl
  claim never uses programs
  claim before rescue.run(_, _) { locks.for_rescue returned _ }

  _lock = locks.for_rescue(site.absolute(destination))
  moved = status.switched_move(destination) else return not_switched
  var has_work = false, has_busy = false
  rescue.run(moved, (path, outcome) => {
    has_work = true
    match outcome {
      :rescued(new_path) => print_escaped("rescued: {path} -> {new_path}")
      :busy => {
        print_escaped("busy: {path}")
        has_busy = true
      }
    }
  })

  if not has_work { Console.print("nothing to rescue") }
  if not has_busy { return 0 }
  io.report(
    left_behind,
    "relocate: keep the original, which is still being written to. Stop that, and run rescue again",
  )
}
