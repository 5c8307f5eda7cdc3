// Which files and folders of the new tree were made for which originals, as the ledgers have it.
// They only say where to look. A file is never taken to be safe without reading it.
import io
import system { FileTime, OpenFile }
import unix
import ./advice
import ./aftermath { Moved }
import ./ledger { Ledger, Record }
import ./site
import ./tree { Id, Node, Tree }

pub type Lineage { by_original: Map<Id, List<Record>> }

pub fn Lineage.read(state_folder: Path, original: Tree, copied: Tree) -> Lineage {
  // If a copy's inode number has been given to another, the later record is the true one.
  var by_replica = Map<Id, Record>()
  for path in ledger.all_paths_in(state_folder) {
    for record in records_in(path, original.top, copied.top) {
      edit kept = by_replica.get_or_insert(record.replica.id, record)
      if kept.own_version.changed <= record.own_version.changed { kept = record }
    }
  }

  var by_original = Map<Id, List<Record>>()
  for _, record in by_replica { by_original.get_or_insert(record.original, []).push(record) }
  Lineage { by_original }
}

// A move that died between its switch and saving its ledger has left out the last files that it
// copied. Their copies are known by name, size and modification time. Older moves left no ledger.
pub fn Lineage.fill_gaps(edit self, moved: Moved, original: Tree, copied: Tree) {
  if not io.exists(ledger.path_in(site.state_folder_of(moved.destination))) { return }
  var left_out = Map<(Text, Int, FileTime), List<Node>>()
  for _, listing in original.folders {
    for name, id in listing.entries {
      node = original.nodes[id]
      if id.kind == :file
          and not @by_original.has(id)
          and not node.has_changed_since(moved.frozen_at) {
        left_out.get_or_insert(likeness(name, node), []).push(node)
      }
    }
  }

  if left_out.is_empty() { return }
  var on_record = Set<Id>()
  for _, records in @by_original { on_record.extend(records.map(record => record.replica.id)) }
  for _, listing in copied.folders {
    for name, id in listing.entries {
      if id.kind != :file or on_record.has(id) { continue }
      for node in left_out.get(likeness(name, copied.nodes[id])) else continue {
        @by_original.get_or_insert(node.id, []).push(Record.of(node, copied.nodes[id]))
      }
    }
  }
}

fn likeness(name: Str, node: Node) -> (Text, Int, FileTime) {
  (name, node.version.size, node.attributes.modified)
}

pub fn Lineage.records_of(self, original: Id) -> [Record] { @by_original.get(original) else [] }

fn records_in(path: Path, old_top: Id, new_top: Id) -> List<Record> {
  saved = Ledger.read(path) else {
    advice.print(["{path.display()} is damaged, so renamed files may be taken for missing"])
    return []
  }

  saved.renumbered_records(old_top, new_top)
}

// Whether these are the two that a record is about, and not later ones with their inode numbers.
pub fn is_about(record: Record, original: io.File, replica: io.File) -> Bool {
  existed_by(replica.handle, record.own_version.changed)
    and (record.replica.version is not some(copied) or existed_by(original.handle, copied.changed))
}

// It's true if the disk doesn't say when its files were made.
pub fn existed_by(file: OpenFile, time: FileTime) -> Bool {
  :ok(identity) = FileInfo.id_of(file) else return true
  FileTime.from_nanos(identity.created else return true) <= time
}
