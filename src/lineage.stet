// Which files and folders of the new tree were made for which originals, as the ledgers have it.
// They only say where to look. A file is never taken to be safe without reading it.
import bytes
import io
import system { FileTime, OpenFile }
import unix
import ./advice
import ./journal
import ./mirror { Ledger, Record }
import ./tree { Id, Tree }

// The folder, in the state folder, that has a numbered ledger for each batch of every rescue.
pub const rescues_name = "rescued"

pub type Lineage { by_original: Map<Id, List<Record>> }

pub fn Lineage.read(state_folder: Path, original: Tree, copied: Tree) -> Lineage {
  rescues: Path = "{state_folder}/{rescues_name}"
  names = io.list_names(rescues) catch io.Error { reason: :missing, .. } { [] }
  var paths: List<Path> = [journal.ledger_path(state_folder)]
  for number in names.filter_map(name => name.to_int()).sorted() {
    paths.push("{rescues}/{number}")
  }

  // If a copy's inode number has been given to another, the later record is the true one.
  var by_replica = Map<Id, Record>()
  for path in paths {
    for record in records_in(path, original.top, copied.top) {
      edit kept = by_replica.get_or_insert(record.replica.id, record)
      if kept.own_version.changed <= record.own_version.changed { kept = record }
    }
  }

  var by_original = Map<Id, List<Record>>()
  for _, record in by_replica { by_original.get_or_insert(record.original, []).push(record) }
  Lineage { by_original }
}

pub fn Lineage.records_of(self, original: Id) -> [Record] { @by_original.get(original) else [] }

// A disk may have another number after a reboot. The record of the two tops shows what they had.
fn records_in(path: Path, old_top: Id, new_top: Id) -> List<Record> {
  saved = io.read(path) catch io.Error { reason: :missing, .. } { return [] }
  var ledger = bytes.try_decode<Ledger>(saved) else {
    advice.print(["{path.display()} is damaged, so renamed files may be taken for missing"])
    return []
  }

  tops = copy ledger.records.first_where(record => record.replica.id.inode == new_top.inode)
    else return []
  for edit record in ledger.records {
    if record.original.device == tops.original.device { record.original.device = old_top.device }
    record.replica.id.device = new_top.device
  }

  ledger.records
}

// Whether these are the two that a record is about, and not later ones with their inode numbers.
pub fn is_about(record: Record, original: io.File, replica: io.File) -> Bool {
  existed_by(replica.handle, record.own_version.changed)
    and (record.replica.version is not some(copied) or existed_by(original.handle, copied.changed))
}

// It's true if the disk doesn't say when its files were made.
pub fn existed_by(file: OpenFile, time: FileTime) -> Bool {
  :ok(identity) = FileInfo.id_of(file) else return true
  FileTime.from_nanos(identity.created else return true) <= time
}
