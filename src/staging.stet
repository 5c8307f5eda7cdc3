// The private folder in which a rescue makes its copies. Nothing gets a name in the new tree until
// it's whole and durable here, and a ledger says what it was made for.
import file_details
import io
import xxh
import ./contents { Copier }
import ./extended_attributes
import ./ledger { Ledger, Record }
import ./tree { Id, Node }
import ./workspace

// Its name in the state folder.
pub const folder_name = "rescuing"

// Copies are committed in batches, which share their syncs. A kill costs at most one batch.
const batch_records = 256
const batch_bytes = 64 << 20

pub type Staging {
  state: io.Folder,
  pub readonly folder: io.Folder,
  tops: Record,  // Every ledger has this, so that it can be read if the disks' numbers change.
  ledger_count: Int,
  copier: Copier = Copier.new(),
  batch: Batch = Batch {},
}

data Batch {
  records: List<Record> = [],
  size: Int = 0,
  unsynced: List<Text> = [],
  unchecked: List<(Text, u64)> = [],  // with the checksums of their originals
}

// Each path of the original has a name of its own here, which is the same in every run.
pub fn name_for(path: Str) -> Text { "{xxh.xxh64(path)}" }

pub fn Staging.open(take state: io.Folder, old_top: Node, new_top: Node) -> Staging {
  for name in [folder_name, ledger.rescues_name] { state.make_folders(name, 0o700) }
  numbers = state.list_names(ledger.rescues_name).filter_map(name => name.to_int())
  folder = state.subfolder(folder_name)
  Staging { state, folder, tops: Record.of(old_top, new_top), ledger_count: numbers.max() else 0 }
}

// Copies a file, with a hard link for each of its paths. Returns none if it's no longer as it was
// scanned.
pub fn Staging.add_file(edit self, source: io.File, original: Node, paths: [Text]) -> Id? {
  claim if succeeds and result is not none { contents.was_copied_as_scanned(original) }

  name = name_for(paths[0])
  copied = @copier.copy_file(source, @folder.create_new(name, none, 0o600), original)
  if not copied.is_as_scanned {
    @remove(name)
    return none
  }

  for path in paths[1..] {
    file_details.make_hard_link_in(@folder, name, name_for(path))
  }

  @batch.size += original.version.size
  @batch.unchecked.push((name, copied.checksum))
  @finish_node(name, original).id
}

// Makes an empty copy of a folder, with the attributes of `original`.
pub fn Staging.add_folder(edit self, source: io.Folder, original: Node, path: Str) -> Node {
  name = name_for(path)
  @folder.make_folders(name, 0o700, durable: false)

  // What's new has no attribute that can't be removed.
  _ = extended_attributes.mirror(source.handle, @folder.subfolder(name).handle, source.name)
  @finish_node(name, original)
}

// A note is a small file for a later run. This one becomes durable with the batch.
pub fn Staging.add_note(edit self, name: Str, note: [u8]) {
  @folder.save(name, note, durable: false)
  @batch.unsynced.push(name)
}

// This one is durable at once.
pub fn Staging.save_note(self, name: Str, note: [u8]) { @folder.save(name, note) }

fn Staging.finish_node(edit self, name: Str, original: Node) -> Node {
  made = workspace.give_attributes(@folder, name, original)
  @batch.records.push(Record.of(original, made))
  @batch.unsynced.push(name)
  made
}

pub fn Staging.has_full_batch(self) -> Bool {
  @batch.records.size >= batch_records or @batch.size >= batch_bytes
}

pub spec fn Staging.is_committed(self) -> Bool { @batch.records.is_empty() }

// Makes the batch durable, reads back its files and saves its ledger.
pub fn Staging.commit(edit self) {
  claim if succeeds { @is_committed() }
  claim if succeeds and not (old self).is_committed() {
    io.Folder.sync_all returned _ and io.Folder.save(durable: true) returned _
  }

  if @batch.records.is_empty() { return }
  batch = replace(edit @batch, Batch {})
  @folder.sync_all(batch.unsynced + [Text()])
  for (name, checksum) in batch.unchecked { @copier.read_back(@folder.open(name), checksum) }

  @ledger_count += 1
  added = Ledger { records: [@tops] + batch.records }
  @state.save("{ledger.rescues_name}/{@ledger_count}", added.encode())
}

pub fn Staging.remove(self, name: Str) { @folder.remove(name, durable: false) }

// Removes what's here, apart from what `keep` asks for.
pub fn Staging.discard(self, keep: fn(Str, Id) -> Bool) {
  for name in @folder.list_names() {
    node = tree.read_node(@folder, name) else continue
    if not keep(name, node.id) { @remove(name) }
  }

  @folder.sync()
}

pub fn Staging.remove_if_empty(self) { _ = @state.remove_folder_if_empty(folder_name) }
