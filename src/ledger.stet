// Which copy was made for each original, in a form that outlasts a crash. A move keeps one ledger,
// to carry on from, and a rescue adds another for each batch. `verify` reads them all.
import bytes { Bytes }
import io
import ./tree { Id, Node, Version }

// The node that stands for one of the source's, and which version of the original it holds.
pub data Replica { id: Id, version: Version? = none }

// It has the version that the replica itself had, so one that has been touched since isn't trusted.
pub data Record { original: Id, replica: Replica, own_version: Version }

pub fn Record.of(original: Node, made: Node) -> Record {
  Record {
    original: original.id,
    replica: Replica { id: made.id, version: original.version },
    own_version: made.version,
  }
}

pub data Ledger { records: List<Record> = [] }
pub Ledger is Bytes { is_saved = true }

// Where the move's own ledger is.
pub fn path_in(state_folder: Path) -> Path { "{state_folder}/ledger" }

// The folder, in the state folder, that has a numbered ledger for each batch of every rescue.
pub const rescues_name = "rescued"

// The move's, and then the rescues' from the oldest on.
pub fn all_paths_in(state_folder: Path) -> List<Path> {
  rescues: Path = "{state_folder}/{rescues_name}"
  names = io.list_names(rescues) catch io.Error { reason: :missing, .. } { [] }
  var paths: List<Path> = [path_in(state_folder)]
  for number in names.filter_map(name => name.to_int()).sorted() {
    paths.push("{rescues}/{number}")
  }

  paths
}

// One that's missing is empty. Returns none if it's damaged, which each caller has its own answer
// to.
pub fn Ledger.read(path: Path) -> Ledger? {
  saved = io.read(path) catch io.Error { reason: :missing, .. } { return Ledger {} }
  bytes.try_decode<Ledger>(saved)
}

pub fn Ledger.encode(self) -> List<u8> { bytes.encode(self) }
pub fn Ledger.save_in(self, state_folder: Path) { io.save(path_in(state_folder), @encode()) }

// The record of the two trees' tops, given the inode number of the copy's.
pub fn Ledger.tops(self, copy_inode: Int) -> Record? {
  @records.first_where(record => record.replica.id.inode == copy_inode)
}

// A disk may have another number after a reboot. The record of the two tops shows what they had, so
// without it there are no records.
pub fn Ledger.renumbered_records(take self, old_top: Id, new_top: Id) -> List<Record> {
  tops = @tops(new_top.inode) else return []
  var records = take @records
  for edit record in records {
    if record.original.device == tops.original.device { record.original.device = old_top.device }
    record.replica.id.device = new_top.device
  }

  records
}
