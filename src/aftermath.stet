// Looks back on a move. A writer that has remembered the old tree's real path shows nothing in
// /proc between two images, so only a later look at that tree can find it out.
import io
import system { FileTime }
import ./advice
import ./journal { FolderId }
import ./processes { ProcessId }
import ./site { Refusal }
import ./tree { Tree }

// Compares the original with the scan that the switch was based on. A removal shows as a change to
// its folder.
pub fn changed_since_scan(original: Path, frozen: Tree) -> List<Text> {
  tree.scan(io.Folder.open_to_read(original))
    .paths_where(node => frozen.nodes.get(node.id)?.version != node.version)
}

// A move whose link leads to the destination.
pub data Moved {
  original: Path,
  original_id: FolderId?,  // none if the move's records don't have it
  destination: Path,
  writer: ProcessId,
  frozen_at: Moment,
}

// Returns none unless the original's path leads to the folder that was moved.
pub fn Moved.open_original(self) -> io.Folder? {
  claim if succeeds and result is some(top) and @original_id is some(moved) {
    any FolderId.of(opened) returned found {
      identical(opened, top)
        and found.inode == moved.inode
        and (moved.created is none or found.created == moved.created)
    }
  }

  top = io.Folder.open_to_read(@original) catch e {
    // A loop of links is `invalid`, and a mount point may be closed to everyone.
    if tree.is_gone(e) or e.reason is :invalid { return none }
    if @original_id is some(moved) and io.stat(@original)?.inode != moved.inode { return none }
    fail e
  }

  moved = @original_id else return top
  if is_same_folder(moved, FolderId.of(top), @frozen_at) { top } else { none }
}

// An inode number may be reused, or be another disk's. If the move didn't record when its folder
// was created, that was at least before the switch.
fn is_same_folder(moved: FolderId, found: FolderId, frozen_at: Moment) -> Bool {
  if found.inode != moved.inode { return false }
  if moved.created is not none { return found.created == moved.created }
  found.created is not some(created) or created <= FileTime.of(frozen_at)
}

// A later run has only the time to go by. Returns none if the original is gone.
pub fn Moved.late_changes(self) -> List<Text>? {
  tree.scan(try @open_original()).paths_where(node => node.has_changed_since(@frozen_at))
}

pub fn Moved.stray_links(self, copied: Tree) -> List<LogLine> {
  advice.stray_links(copied, @original, @destination)
}

// TREE may have been spelled by way of the link. Once that's switched, only the journal knows which
// folder was meant.
pub fn original_of(given: Path, destination: Path) -> Path {
  if not io.is_same_file(given, destination) { return given }
  entry = journal.read(site.state_folder_of(site.absolute(destination))) else return given
  site.operator_path(entry.tree)
}

pub type Progress = copying | in_pause(writer: Int) | switched(Moved) | link_changed

pub fn progress(destination: Path) -> Progress {
  entry = journal.read(site.state_folder_of(destination))
    else fail Refusal { reason: "no move to {destination.display()} has begun" }
  if entry.phase.seal() is some(seal)
      and io.is_same_file(site.operator_path(entry.link), destination) {
    return :switched(Moved {
      original: site.operator_path(entry.tree),
      original_id: seal.moved_folder(site.state_folder_of(destination)),
      destination,
      writer: entry.writer,
      frozen_at: seal.frozen_at,
    })
  }

  match entry.phase {
    :copying => :copying
    :pausing | :switching(_) => :in_pause(entry.writer.pid)
    :switched(_) => :link_changed
  }
}
