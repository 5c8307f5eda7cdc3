// Brings the workspace's copy into line with a scan of the source, one pass at a time.
import file_details
import io
import printf
import system { FileTime }
import ./contents { Copier }
import ./extended_attributes
import ./ledger { Ledger, Record, Replica }
import ./tree { Id, Node, Tree, Version }
import ./workspace { Unlocked, Workspace, copy_name }

pub type Mirror {
  pub readonly workspace: Workspace,
  pub readonly replicas: Map<Id, Replica> = Map(),  // by the original's id
  // Originals that could change again with no new version, so the next pass reads them again.
  unsettled: Set<Id> = Set(),
  // Replicas that can't be mended, so the next pass makes new ones.
  spoiled: Set<Id> = Set(),
  // Files that have been written and not yet read back, with the checksums of their originals.
  unchecked: List<(Id, u64)> = [],
  copier: Copier,
}

// What a pass has to do. For timing, a node counts as `node_cost` bytes more than it holds.
pub type Plan {
  pub readonly new_bytes: Size = 0,     // in nodes that have no replica yet
  pub readonly reread_bytes: Size = 0,  // in those that may have changed
  stale: Set<Id> = Set(),
  folders: Set<Id> = Set(),  // those that are stale, or have an entry that's stale or misplaced
  unsettled: Set<Id> = Set(),
}

pub data Workload { nodes: Int, bytes: Int }

pub fn Plan.workload(self) -> Workload {
  Workload { nodes: @stale.size, bytes: @new_bytes + @reread_bytes - @stale.size * node_cost }
}

pub fn size_text(bytes: Int) -> LogLine { system.unquoted_line(printf.format_size(bytes, :binary)) }

pub Workload is Shown {
  fn text(self) -> LogLine {
    "{size_text(@bytes)} in {system.unquoted_line(@nodes.with_noun("entry", "entries"))}"
  }
}

// Creating a file takes about as long as copying this much.
pub const node_cost = 64 << 10

// Scans the workspace, and adopts what the ledger vouches for. Any other file there is copied again
// and not patched, since bytes that a failed sync has lost still read back.
pub fn Mirror.open(path: Path, ledger: Ledger) -> Mirror {
  var mirror = Mirror { workspace: Workspace.open(path), copier: Copier.new() }
  for record in ledger.records {
    id = record.replica.id
    node = mirror.workspace.image.nodes.get(id) else continue
    if id == mirror.workspace.image.top { continue }  // It has a freed folder's inode number.
    if node.version == record.own_version {
      mirror.replicas[record.original] = record.replica
    } else if id.kind == :folder {
      mirror.replicas[record.original] = Replica { id }
    }
  }

  mirror
}

pub fn Mirror.ledger(self) -> Ledger {
  records = @replicas.map((original, replica) => Record {
    original,
    replica: if @unsettled.has(original) { Replica { id: replica.id } } else { replica },
    own_version: @workspace.image.nodes[replica.id].version,
  })

  Ledger { records: records.filter(record => not @spoiled.has(record.replica.id)) }
}

// The kernel's clock for files lags by a tick, and a disk that keeps whole seconds may round by
// two.
pub fn settling_time(changed: FileTime) -> Duration {
  if changed.subsecond_nanos == 0 { 2050ms } else { 50ms }
}

// Whether a change made after `now` is sure to get a later ctime than `changed`.
pub fn has_settled(changed: FileTime, now: Moment) -> Bool {
  changed < FileTime.of(now - settling_time(changed))
}

// A link can't be edited, so a different target means that its inode number has been reused.
fn Mirror.replica_of(self, original: Node) -> Replica? {
  replica = try @replicas.get(original.id)
  is_usable = original.id.kind != :link
    or @workspace.image.nodes[replica.id].link_target == original.link_target
  if is_usable { replica } else { none }
}

// `began` is when the scan began. `being_written` has the files that may have been open for writing
// since: a write sets the ctime before it stores its bytes, and one through a mapping may not set
// it.
pub fn Mirror.plan(edit self, source: Tree, began: Moment, being_written: Set<Id>) -> Plan {
  for id in replace(edit @unsettled, Set()) {
    if edit @replicas.get(id) is some(replica) { replica.version = none }
  }

  if not @spoiled.is_empty() {
    spoiled = replace(edit @spoiled, Set())
    @replicas.retain((_, replica) => not spoiled.has(replica.id))
  }

  var plan = Plan {}
  for id, node in source.nodes {
    replica = @replica_of(node)
    is_open = being_written.has(id)
    if replica is some(known)
        and known.version == node.version
        and not is_open
        and @workspace.has_attributes_of(known.id, node) {
      continue
    }

    plan.stale.add(id)
    if is_open or not has_settled(node.version.changed, began) { plan.unsettled.add(id) }
    cost = node_cost + if id.kind == :file { node.version.size } else { 0 }
    if replica is none { plan.new_bytes += cost } else { plan.reread_bytes += cost }
  }

  // Until it's refreshed, a stale replica can't pass for complete.
  for id in plan.stale {
    if edit @replicas.get(id) is some(replica) { replica.version = none }
  }

  for folder, listing in source.folders {
    if plan.stale.has(folder) or not @has_entries(folder, listing.entries, plan.stale) {
      plan.folders.add(folder)
    }
  }

  plan
}

fn Mirror.has_entries(self, folder: Id, entries: Map<Text, Id>, stale: Set<Id>) -> Bool {
  present = @workspace.image.folders[@replicas[folder].id].entries
  present.size == entries.size
    and entries.all((name, id) => not stale.has(id) and present.get(name) == @replicas[id].id)
}

// Carries out a plan, and returns the work that it did, counted as the plan's is. What has moved or
// changed since the scan is left for the next pass. At each interval, `checkpoint` is given a
// ledger of the durable work, and the bytes copied so far.
//
// Folders are visited from the top down. So each one that gains an entry is already in its final
// place, and no folder is ever moved into itself.
pub fn Mirror.apply(
  edit self,
  top: io.Folder,
  source: Tree,
  plan: Plan,
  checkpoint_interval: Duration,
  checkpoint: fn(Ledger, Int) fails io.Error,
) -> Size {
  // Nothing is vouched for, by returning or in a ledger, until it's been synced and read back.
  claim if succeeds { @is_committed() }
  claim before Mirror.ledger(mirror) { mirror.is_committed() }

  @unsettled = plan.unsettled
  var stale = copy plan.stale
  read_before = @copier.bytes_read
  var next_checkpoint = Clock.monotonic() + checkpoint_interval
  shelf = @workspace.unlock(@workspace.image.top)
  @place(shelf, copy_name, source.nodes[source.top])

  for id, listing in source.folders {
    if not plan.folders.has(id) { continue }
    original = source.open(top, id)
    folder = @workspace.unlock(@replicas[id].id)
    for name in @workspace.image.folders[folder.id].entries.keys() {
      if not listing.entries.has(name) { @workspace.shelve(folder, name) }
    }

    for name, child in listing.entries {
      node = source.nodes[child]
      @place(folder, name, node)
      if child.kind != :folder
          and stale.has(child)
          and original is some(from)
          and @refresh(from, folder, name, node) {
        stale.swap_remove(child)
      }

      if Clock.monotonic() >= next_checkpoint {
        @commit()
        checkpoint(@ledger(), @copier.bytes_read - read_before)
        next_checkpoint = Clock.monotonic() + checkpoint_interval
      }
    }

    from = original else continue
    if extended_attributes.mirror(from.handle, folder.folder.handle, from.name) {
      @replicas[id].version = source.nodes[id].version
    } else {
      @spoiled.add(folder.id)
    }
  }

  // A folder's time changes with its entries, so this comes last.
  for id, _ in source.folders {
    if not @workspace.has_attributes_of(@replicas[id].id, source.nodes[id]) {
      @workspace.set_folder_attributes(@replicas[id].id, source.nodes[id])
    }
  }

  @commit()
  plan.stale.size * node_cost + @copier.bytes_read - read_before
}

// Makes `name` the replica of `original`, which is created empty if there's none.
fn Mirror.place(edit self, folder: Unlocked, name: Str, original: Node) {
  replica = @replica_of(original)?.id
  if @workspace.entry(folder.id, name) is some(present) {
    if present == replica { return }
    @workspace.shelve(folder, name)
  }

  if replica is some(id) {
    @workspace.bring(id, folder, name)
  } else {
    @replicas[original.id] = Replica { id: @workspace.create(folder, name, original) }
  }
}

// Updates the replica of a file, a link or a pipe. Returns false if `name` no longer leads to it.
fn Mirror.refresh(edit self, from: io.Folder, to: Unlocked, name: Str, original: Node) -> Bool {
  // A file only counts as copied if it's still the one that was scanned, once its bytes are read.
  claim if succeeds
      and result
      and original.id.kind == :file
      and @replicas.get(original.id)?.version is not none {
    contents.was_copied_as_scanned(original)
  }

  // Two frames may well have one size and one ctime, so the name has to lead to the same inode too.
  claim before Copier.update(_, _, _, _, _) {
    last file_details.metadata_of<io.File>(_) returned opened
      and opened.device == original.id.device
      and opened.inode == original.id.inode
  }

  var version: Version? = original.version
  if original.id.kind == :file {
    file = from.open(name) catch e {
      if tree.is_gone(e) { return false }
      fail e
    }

    if tree.id_of(file_details.metadata_of(file)) != original.id { return false }
    copied = @copier.copy_file(file, @workspace.open_to_write(to, name), original)
    replica = @replicas[original.id].id
    @unchecked.push((replica, copied.checksum))
    if copied.has_stray_attribute { @spoiled.add(replica) }
    if copied.has_stray_attribute or not copied.is_as_scanned { version = none }
  }

  @workspace.set_attributes(to.folder, name, original)
  @replicas[original.id].version = version
  true
}

spec fn Mirror.is_committed(self) -> Bool { @workspace.is_synced() and @unchecked.is_empty() }

// Makes the work so far durable, and reads back each file that it wrote.
fn Mirror.commit(edit self) {
  claim if succeeds { @is_committed() }

  @workspace.sync()
  for (id, checksum) in replace(edit @unchecked, []) {
    @copier.read_back(@workspace.open_to_read(id), checksum)
  }
}

// Frees the files that stand for nothing in the source. After a crash that may be all of them, and
// the disk may not have room for a second copy.
pub fn Mirror.discard_strays(edit self, source: Tree) {
  @replicas.retain((original, _) => source.nodes.has(original))
  in_use = Set.of(@replicas.map((_, replica) => replica.id))
  for id in @workspace.image.folders.keys() {
    strays = @workspace.image.folders[id].entries.filter_map(
      (name, child) => if child.kind == :folder or in_use.has(child) { none } else { copy name }
    )
    if strays.is_empty() { continue }
    folder = @workspace.unlock(id)
    for name in strays { @workspace.remove(folder, name) }
  }
}

// Frees these shelved entries, unless they've been brought back.
pub fn Mirror.discard(edit self, names: [Text]) {
  if names.is_empty() { return }
  shelf = @workspace.unlock(@workspace.image.top)
  for name in names {
    if @workspace.entry(shelf.id, name) is not none { @workspace.remove(shelf, name) }
  }

  @replicas.retain((_, replica) => @workspace.image.nodes.has(replica.id))
}
