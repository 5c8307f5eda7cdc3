// Which files and folders of the new tree were made for which originals, as the ledger has it.
// It only says where to look. A file is never taken to be safe without reading it.
import bytes
import io
import system { FileTime, OpenFile }
import unix
import ./advice
import ./journal
import ./mirror { Ledger, Record }
import ./tree { Id, Tree }

pub type Lineage { by_original: Map<Id, List<Record>> }

pub fn Lineage.read(state_folder: Path, original: Tree, copied: Tree) -> Lineage {
  var by_original = Map<Id, List<Record>>()
  for record in records_in(journal.ledger_path(state_folder), original.top, copied.top) {
    by_original.get_or_insert(record.original, []).push(record)
  }

  Lineage { by_original }
}

pub fn Lineage.records_of(self, original: Id) -> [Record] { @by_original.get(original) else [] }

// A disk may have another number after a reboot. The record of the two tops shows what they had.
fn records_in(path: Path, old_top: Id, new_top: Id) -> List<Record> {
  saved = io.read(path) catch io.Error { reason: :missing, .. } { return [] }
  var ledger = bytes.try_decode<Ledger>(saved) else {
    advice.print(["{path.display()} is damaged, so renamed files may be taken for missing"])
    return []
  }

  tops = copy ledger.records.first_where(record => record.replica.id.inode == new_top.inode)
    else return []
  for edit record in ledger.records {
    if record.original.device == tops.original.device { record.original.device = old_top.device }
    record.replica.id.device = new_top.device
  }

  ledger.records
}

// Whether these are the two that a record is about, and not later ones with their inode numbers.
pub fn is_about(record: Record, original: io.File, replica: io.File) -> Bool {
  existed_by(replica.handle, record.own_version.changed)
    and (record.replica.version is not some(copied) or existed_by(original.handle, copied.changed))
}

// It's true if the disk doesn't say when its files were made.
pub fn existed_by(file: OpenFile, time: FileTime) -> Bool {
  :ok(identity) = FileInfo.id_of(file) else return true
  FileTime.from_nanos(identity.created else return true) <= time
}
