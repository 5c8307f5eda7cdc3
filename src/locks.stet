// Keeps apart the runs that could change one destination: two moves, two rescues, or one of each.
import io
import ./ledger
import ./site { Refusal, Site }

pub fn for_move(site: Site) -> io.Lock {
  io.lock("{site.state_folder()}/", 0s) catch io.Error { reason: :busy, .. } {
    fail Refusal {
      reason: "another move to {site.destination.display()} is running, or a rescue is",
    }
  }
}

// A move lets go of the state folder before its `--watch`. It then keeps rescues out by a lock on
// its ledger, which is no longer saved by then. It has been made, so a failure here doesn't end it.
pub fn for_watch(state_folder: Path) -> io.Lock? {
  claim never uses files except [io.lock]
  claim before io.lock(path, _, _) { identical(path, ledger.path_in(state_folder)) }

  io.lock(ledger.path_in(state_folder), 1s) catch _ { return none }
}

// It tries both of those. It's none if no move has begun.
pub fn for_rescue(destination: Path) -> io.Lock? {
  // A lock on a folder creates no file, and nor does one on an invalid path.
  claim never uses files except [files.read, io.lock, io.File.lock]
  claim before io.lock(path, _, _) { path.bytes.ends_with("/") or not path.is_valid() }

  state_folder = site.state_folder_of(destination)
  if not io.exists(state_folder) { return none }
  {
    held = io.lock("{state_folder}/", 0s)
    ledger_path = ledger.path_in(state_folder)
    if io.exists(ledger_path) { io.open(ledger_path).lock(0s, shared: true) }
    held
  } catch io.Error { reason: :busy, .. } {
    fail Refusal { reason: "a move or another rescue to {destination.display()} is running" }
  }
}
