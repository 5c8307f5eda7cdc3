// Finds the folder that was moved again, and tells it from anything else that has taken its path.
import io
import system { FileTime }
import ./journal { Entry, Seal }
import ./ledger { Ledger }
import ./site { operator_path }
import ./tree { FolderId }

// The original, as a move's records describe it.
pub data Original {
  path: Path,
  id: FolderId?,  // none if they don't have it
  moved_at: Moment,
}

pub fn Original.of(entry: Entry, seal: Seal, state_folder: Path) -> Original {
  Original {
    path: operator_path(entry.tree),
    id: seal.original else id_in_ledger(state_folder, seal),
    moved_at: seal.frozen_at,
  }
}

// An earlier release only saved the inode number, in the ledger. A damaged one is passed over in
// silence, since `status` has no other use for it.
fn id_in_ledger(state_folder: Path, seal: Seal) -> FolderId? {
  tops = try Ledger.read(ledger.path_in(state_folder))?.tops(seal.inode)
  FolderId { inode: tops.original.inode, created: none }
}

// Returns none unless its path leads to the folder that was moved.
pub fn Original.open(self) -> io.Folder? {
  claim if succeeds and result is some(top) and @id is some(moved) {
    any FolderId.of(opened) returned found {
      identical(opened, top)
        and found.inode == moved.inode
        and (moved.created is none or found.created == moved.created)
    }
  }

  top = io.Folder.open_to_read(@path) catch e {
    // A loop of links is `invalid`, and a mount point may be closed to everyone.
    if tree.is_gone(e) or e.reason is :invalid { return none }
    if @id is some(moved) and io.stat(@path)?.inode != moved.inode { return none }
    fail e
  }

  moved = @id else return top
  if is_same_folder(moved, FolderId.of(top), @moved_at) { top } else { none }
}

// An inode number may be reused, or be another disk's. If the move didn't record when its folder
// was created, that was at least before the switch.
fn is_same_folder(moved: FolderId, found: FolderId, moved_at: Moment) -> Bool {
  if found.inode != moved.inode { return false }
  if moved.created is not none { return found.created == moved.created }
  found.created is not some(created) or created <= FileTime.of(moved_at)
}

// TREE may have been spelled by way of the link. Once that's switched, only the journal knows which
// folder was meant.
pub fn path_meant_by(given: Path, destination: Path) -> Path {
  if not io.is_same_file(given, destination) { return given }
  path_in_journal(site.state_folder_of(site.absolute(destination))) else given
}

pub fn path_in_journal(state_folder: Path) -> Path? {
  operator_path((try journal.read(state_folder)).tree)
}
