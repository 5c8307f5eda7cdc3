// Looks back on a move: how far it got, and what has happened in the old tree since. A writer that
// has remembered that tree's real path shows nothing in /proc between two images, so only a later
// look there can find it out.
import io
import ./advice
import ./journal
import ./original { Original }
import ./processes { ProcessId }
import ./site { Refusal }
import ./tree { Tree }

// Compares the original with the scan that the switch was based on. A removal shows as a change to
// its folder.
pub fn changed_since_scan(top: Path, frozen: Tree) -> List<Text> {
  tree.scan(io.Folder.open_to_read(top))
    .paths_where(node => frozen.nodes.get(node.id)?.version != node.version)
}

// A move whose link leads to the destination.
pub data Moved { original: Original, destination: Path, writer: ProcessId, frozen_at: Moment }

// A later run has only the time to go by. Returns none if the original is gone.
pub fn Moved.late_changes(self) -> List<Text>? {
  tree.scan(try @original.open()).paths_where(node => node.has_changed_since(@frozen_at))
}

pub fn Moved.stray_links(self, copied: Tree) -> List<LogLine> {
  advice.stray_links(copied, @original.path, @destination)
}

pub type Progress = copying | in_pause(writer: Int) | switched(Moved) | link_changed

pub fn progress(destination: Path) -> Progress {
  entry = journal.read(site.state_folder_of(destination))
    else fail Refusal { reason: "no move to {destination.display()} has begun" }
  if entry.phase.seal() is some(seal)
      and io.is_same_file(site.operator_path(entry.link), destination) {
    return :switched(Moved {
      original: Original.of(entry, seal, site.state_folder_of(destination)),
      destination,
      writer: entry.writer,
      frozen_at: seal.frozen_at,
    })
  }

  match entry.phase {
    :copying => :copying
    :pausing | :switching(_) => :in_pause(entry.writer.pid)
    :switched(_) => :link_changed
  }
}
