// Copies into the new tree the files that only the original has. They're made in the staging
// folder, and each is then renamed to a name that's free. So the writer can go on working.
import file_details
import io
import system
import ./aftermath { Moved }
import ./audit { Audit }
import ./folder_modes
import ./lineage
import ./live_tree { LiveTree }
import ./site { Refusal }
import ./staging { Staging }
import ./tree { Id, Place }
import ./verdict { Finding }

pub type Outcome = rescued(new_path: Text) | busy

// `report` is told of each path that's rescued or busy, in byte order.
pub fn run(moved: Moved, report: fn(Str, Outcome)) {
  // It only adds to the new tree. These are all the calls that could change a file.
  claim never uses files except [
    // These leave a file as it is.
    files.read,
    io.Folder.sync,
    io.Folder.sync_tree,
    tree.reopen,

    // These work in the state folder, and are given nothing else that was opened to edit.
    Staging.open,
    Staging.add_file,
    Staging.add_folder,
    Staging.add_note,
    Staging.commit,
    Staging.save_note,
    Staging.remove,
    Staging.discard,
    Staging.remove_if_empty,

    // Each of these has a claim of its own.
    io.Folder.open_to_edit,
    Rescue.rename_if_free,
    folder_modes.change_folder,
  ]

  claim before io.Folder.open_to_edit(path) {
    identical(path, moved.destination) or identical(path, site.state_folder_of(moved.destination))
  }

  claim before Staging.open(state, _, _) {
    any io.Folder.open_to_edit(path) returned folder {
      identical(path, site.state_folder_of(moved.destination)) and identical(folder, state)
    }
  }

  found = audit.run(moved)
  state_folder = site.state_folder_of(moved.destination)
  if not io.exists("{state_folder}/{staging.folder_name}")
      and not found.findings.any(finding => finding.verdict(moved.frozen_at).needs_original()) {
    return
  }

  state = io.Folder.open_to_edit(state_folder)
  state_id = tree.id_of(file_details.metadata_of(state))
  (original, copied) = (found.original.scan, found.copied.scan)
  if original.folders.has(state_id) or copied.folders.has(state_id) {
    fail Refusal { reason: "{state.name} leads into one of the trees" }
  }

  staging = Staging.open(state, original.nodes[original.top], copied.nodes[copied.top])
  homes = Map.of_pairs([(original.top, copied.top)])
  safe_copies = safe_copies_by_folder(found.findings, moved.frozen_at)
  new_top = io.Folder.open_to_edit(moved.destination)
  var rescue = Rescue { audit: found, new_top, staging, safe_copies, homes }
  wanted = rescue.resume(moved.frozen_at)
  rescue.bring_all(wanted, report) catch e {
    // The writer needs the room, if the disk is full.
    rescue.clear_staging(true) catch _ {}
    fail e
  }

  rescue.finish()
}

fn safe_copies_by_folder(findings: [Finding], frozen_at: Moment) -> Map<Id, List<Id>> {
  var copies = Map<Id, List<Id>>()
  for finding in findings {
    if finding.verdict(frozen_at) != :safe { continue }
    for found in finding.counterparts {
      if found.has_bytes {
        copies.get_or_insert(finding.place.folder, []).push(found.id)
      }
    }
  }

  copies
}

// The keys of its maps are ids in the original.
type Rescue {
  audit: Audit,
  new_top: io.Folder,
  staging: Staging,
  safe_copies: Map<Id, List<Id>>,  // of the files that are directly in each folder
  homes: Map<Id, Id>,              // the folder of the new tree that takes each folder's files
  staged: Map<Id, Id?> = Map(),    // none for a file that changed before it was copied
  placed: Set<Id> = Set(),         // copies that may have a name in the new tree
}

// Returns the names to rescue, and clears away what an earlier run had begun to copy. If that run
// placed only some names of a file, the rest now count as safe. They're still staged, and are
// wanted.
fn Rescue.resume(edit self, frozen_at: Moment) -> List<Finding> {
  var wanted = List<Finding>(), kept = Set<Text>()
  left = Set.of(@staging.folder.list_names())
  for finding in @audit.findings {
    name = staging.name_for(finding.path)
    if left.has(name)
        and id_in(@staging.folder, name) is some(id)
        and @audit.copied.scan.nodes.has(id)
        and (finding.is_busy
          or finding.counterparts.any(found => found.id == id and found.has_bytes)) {
      kept.add(name)
      @placed.add(id)
      @staged[finding.original.id] = id
    } else if not finding.verdict(frozen_at).needs_original() {
      continue
    }

    wanted.push(finding)
  }

  @staging.discard((name, _) => kept.has(name) or folder_modes.is_chore(name))
  wanted
}

// A file that has a name in the new tree keeps its others here, for the next run to place.
fn Rescue.clear_staging(self, keeps_chores: Bool) {
  @staging.discard((name, id) => @placed.has(id) or (keeps_chores and folder_modes.is_chore(name)))
}

fn Rescue.bring_all(edit self, wanted: [Finding], report: fn(Str, Outcome)) {
  // A file only gets a name once all that's staged is durable and on record.
  claim before Rescue.place_file(rescue, _) { rescue.staging.is_committed() }

  var paths = Map<Id, List<Text>>()
  for finding in wanted {
    paths.get_or_insert(finding.original.id, []).push(finding.path)
  }

  var batch = List<(Int, Bool)>()
  for at, finding in wanted {
    batch.push((at, @stage_file(finding, paths[finding.original.id])))
    if at < wanted.size - 1 and not @staging.has_full_batch() { continue }

    @staging.commit()
    for (index, is_staged) in replace(edit batch, []) {
      outcome: Outcome = if is_staged { :rescued(@place_file(wanted[index])) } else { :busy }
      report(wanted[index].path, outcome)
    }
  }
}

// Returns false if the file is busy. `paths` are all of its names that are to be rescued.
fn Rescue.stage_file(edit self, finding: Finding, paths: [Text]) -> Bool {
  if finding.is_busy { return false }
  id = finding.original.id
  if not @staged.has(id) {
    source = @audit.original.open_file(@audit.old_top, id) else return false
    @staged[id] = @staging.add_file(source, finding.original, paths)
  }

  @staged[id] is not none and @stage_folder(finding.place.folder)
}

// Makes a folder ready, with those above it, in case the new tree turns out not to have them.
// Returns false if one has been moved in the original.
fn Rescue.stage_folder(edit self, id: Id) -> Bool {
  if @homes.has(id) or @staged.has(id) { return true }
  if @followed_folder(id) is some(home) {
    @homes[id] = home
    return true
  }

  if not @stage_folder(@place_of(id).folder) { return false }
  source = @audit.original.open_folder(@audit.old_top, id) else return false
  scan = @audit.original.scan
  @staged[id] = folder_modes.stage_unlocked(edit @staging, source, scan.nodes[id], scan.path_of(id))
  true
}

// Returns the folders in the new tree that a move or a rescue made for this one.
fn Rescue.folders_made_for(edit self, id: Id) -> List<Id> {
  var made = List<Id>()
  for record in copy @audit.lineage.records_of(id) {
    if not @audit.copied.scan.folders.has(record.replica.id) { continue }
    folder = @find_copied(record.replica.id) else continue
    if lineage.existed_by(folder.handle, record.own_version.changed) {
      made.push(record.replica.id)
    }
  }

  made
}

// Returns one of those that still holds a safe file of this folder's, at any depth.
fn Rescue.followed_folder(edit self, id: Id) -> Id? {
  made = @folders_made_for(id)
  if made.is_empty() { return none }
  var own = Set<Id>()
  for folder in @audit.original.scan.folders_from(id) {
    if @safe_copies.get(folder) is some(copies) { own.extend(copies) }
  }

  scan = @audit.copied.scan
  made.first_where(top => scan.folders_from(top).any(folder => {
    scan.folders[folder].entries.any((_, child) => own.has(child))
  }))
}

fn Rescue.place_of(self, folder: Id) -> Place {
  @audit.original.scan.folders[folder].place else panic("the top has a home from the start")
}

// Returns its path in the new tree.
fn Rescue.place_file(edit self, finding: Finding) -> Text {
  folder = @home_of(finding.place.folder)
  (name, _) = @place(finding.path, folder, finding.place.name, (_, _) => false)
  @audit.copied.path_to(Place { folder, name })
}

fn Rescue.home_of(edit self, id: Id) -> Id {
  if @homes.get(id) is some(home) { return home }
  place = @place_of(id)
  folder = @home_of(place.folder)
  earlier = @folders_made_for(id)
  (name, home) = @place(@audit.original.scan.path_of(id), folder, place.name, (name, present) => {
    earlier.has(present) or (present.kind == :folder and name == place.name)
  })

  @audit.copied.note(home, Place { folder, name })
  @homes[id] = home
  home
}

// Gives what was staged for `path` the first free name in a folder of the new tree. It stops early
// at a name whose holder `will_do`. Returns the name and its holder.
fn Rescue.place(
  edit self,
  path: Str,
  folder: Id,
  own_name: Str,
  will_do: fn(Str, Id) -> Bool,
) -> (Text, Id) {
  staged_name = staging.name_for(path)
  made = id_in(@staging.folder, staged_name) else fail @staging.folder.error(staged_name, :missing)
  into = @find_copied(folder)
    else fail io.Error { path: "the new tree's folder for {path}", reason: :changed }

  if made.kind == :file { @placed.add(made) }
  var number = 0
  loop {
    name = name_to_try(own_name, number)
    is_renamed = id_in(into, name) is none
      and folder_modes.unlock_if_denied(
        into,
        @staging,
        () => @rename_if_free(staged_name, into, name),
      )
    holder = if is_renamed { made } else { id_in(into, name) }

    // On NFS a rename is a link and then a removal, so a killed run may have left both names.
    if holder is some(id) and (id == made or will_do(name, id)) {
      if not is_renamed { @staging.remove(staged_name) }

      // Or a power cut could undo this, and keep what's then put in the folder.
      if id.kind == :folder { into.sync() }
      return (name, id)
    }

    number += 1
  }
}

fn id_in(folder: io.Folder, name: Str) -> Id? {
  tree.id_of(try file_details.metadata_in(folder, name))
}

// Opens a folder of the new tree, even if the writer has moved it to another since the last scan.
fn Rescue.find_copied(edit self, folder: Id) -> io.Folder? {
  if @audit.copied.open_any_folder(@new_top, folder) is some(opened) { return opened }
  @audit.copied = LiveTree.new(@audit.new_top)
  @audit.copied.open_any_folder(@new_top, folder)
}

// The kernel checks the name and renames in one step, so nothing is replaced.
fn Rescue.rename_if_free(self, staged_name: Str, into: io.Folder, name: Str) -> Bool {
  claim never uses files except [io.Folder.rename_new]
  claim before io.Folder.rename_new(source, _, _, _, _) { identical(source, @staging.folder) }

  @staging.folder.rename_new(
    staged_name,
    name,
    durable: false,
    into: into,
  ) catch io.Error { reason: :exists, .. } {
    return false
  }

  true
}

const max_name_bytes = 255  // NAME_MAX

// NAME, NAME.rescued, NAME.rescued-2 and so on.
fn name_to_try(own_name: Str, number: Int) -> Text {
  if number == 0 { return own_name }
  suffix = if number == 1 { ".rescued" } else { ".rescued-{number}" }
  var name = Text(own_name)
  while system.raw_name_bytes(name).size + suffix.size > max_name_bytes { _ = name.pop() }
  name + suffix
}

// Makes the new names durable, with those of a run that was killed, and clears the staging folder.
fn Rescue.finish(edit self) {
  folder_modes.restore(@new_top, @staging)
  @new_top.sync_tree()
  @clear_staging(false)
  @staging.remove_if_empty()
}
