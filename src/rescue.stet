// Copies into the new tree the files that only the original has. They're made in the staging
// folder, and each is then renamed to a name that's free. So the writer can go on working.
import file_details
import io
import ./aftermath { Moved }
import ./audit { Audit }
import ./folder_modes
import ./homes { Homes }
import ./live_tree { LiveTree }
import ./placing { NewTree }
import ./site { Refusal }
import ./staging { Staging }
import ./tree { Id, Place }
import ./verdict { Finding }

pub type Outcome = rescued(new_path: Text) | busy

// `report` is told of each path that's rescued or busy, in byte order.
pub fn run(moved: Moved, report: fn(Str, Outcome)) {
  // It only adds to the new tree. These are all the calls that could change a file.
  claim never uses files except [
    // These leave a file as it is.
    files.read,
    io.Folder.sync,
    io.Folder.sync_tree,
    tree.reopen,

    // These work in the state folder, and are given nothing else that was opened to edit.
    Staging.open,
    Staging.add_file,
    Staging.add_folder,
    Staging.add_note,
    Staging.commit,
    Staging.save_note,
    Staging.remove,
    Staging.discard,
    Staging.remove_if_empty,

    // Each of these has a claim of its own.
    io.Folder.open_to_edit,
    placing.rename_if_free,
    folder_modes.change_folder,
  ]

  claim before io.Folder.open_to_edit(path) {
    identical(path, moved.destination) or identical(path, site.state_folder_of(moved.destination))
  }

  claim before Staging.open(state, _, _) {
    any io.Folder.open_to_edit(path) returned folder {
      identical(path, site.state_folder_of(moved.destination)) and identical(folder, state)
    }
  }

  found = audit.run(moved)
  state_folder = site.state_folder_of(moved.destination)
  if not io.exists("{state_folder}/{staging.folder_name}")
      and not found.findings.any(finding => finding.verdict(moved.frozen_at).needs_original()) {
    return
  }

  state = io.Folder.open_to_edit(state_folder)
  state_id = tree.id_of(file_details.metadata_of(state))
  Audit { old_top, original, copied, lineage, findings, .. } = take found
  if original.scan.folders.has(state_id) or copied.scan.folders.has(state_id) {
    fail Refusal { reason: "{state.name} leads into one of the trees" }
  }

  (old_id, new_id) = (original.scan.top, copied.scan.top)
  staging = Staging.open(state, original.scan.nodes[old_id], copied.scan.nodes[new_id])
  homes = Homes.new(old_id, new_id, lineage, findings, moved.frozen_at)
  new_tree = NewTree.new(io.Folder.open_to_edit(moved.destination), copied)
  var rescue = Rescue { old_top, original, new_tree, staging, homes }
  wanted = rescue.resume(findings, moved.frozen_at)
  rescue.bring_all(wanted, report) catch e {
    rescue.give_back_room() catch _ {}
    fail e
  }

  rescue.finish()
}

type Rescue {
  old_top: io.Folder,
  original: LiveTree,
  new_tree: NewTree,
  staging: Staging,
  homes: Homes,
  // Each original's copy, which is none for a file that changed before it was copied.
  staged: Map<Id, Id?> = Map(),
}

// Returns the names to rescue, and clears away what an earlier run had begun to copy. If that run
// placed only some names of a file, the rest now count as safe. They're still staged, and are
// wanted.
fn Rescue.resume(edit self, findings: [Finding], frozen_at: Moment) -> List<Finding> {
  var wanted = List<Finding>(), kept = Set<Text>()
  left = Set.of(@staging.folder.list_names())
  for finding in findings {
    name = staging.name_for(finding.path)
    if left.has(name)
        and tree.id_in(@staging.folder, name) is some(id)
        and @new_tree.live.scan.nodes.has(id)
        and (finding.is_busy
          or finding.counterparts.any(found => found.id == id and found.has_bytes)) {
      kept.add(name)
      @new_tree.note_placed(id)
      @staged[finding.original.id] = id
    } else if not finding.verdict(frozen_at).needs_original() {
      continue
    }

    wanted.push(finding)
  }

  @staging.discard((name, _) => kept.has(name) or folder_modes.is_chore(name))
  wanted
}

// One name to rescue, which is waiting for its batch to be committed.
data Pending { finding: read Finding, is_staged: Bool }

fn Rescue.bring_all(edit self, wanted: [Finding], report: fn(Str, Outcome)) {
  // A file only gets a name once all that's staged is durable and on record.
  claim before Rescue.place_file(rescue, _) { rescue.staging.is_committed() }

  var paths = Map<Id, List<Text>>()
  for finding in wanted {
    paths.get_or_insert(finding.original.id, []).push(finding.path)
  }

  var batch = List<Pending>()
  for at, finding in wanted {
    batch.push(Pending { finding, is_staged: @stage_file(finding, paths[finding.original.id]) })
    if at < wanted.size - 1 and not @staging.has_full_batch() { continue }

    @staging.commit()
    for pending in replace(edit batch, []) {
      outcome: Outcome = if pending.is_staged {
        :rescued(@place_file(pending.finding))
      } else {
        :busy
      }

      report(pending.finding.path, outcome)
    }
  }
}

// Returns false if the file is busy. `paths` are all of its names that are to be rescued.
fn Rescue.stage_file(edit self, finding: Finding, paths: [Text]) -> Bool {
  if finding.is_busy { return false }
  id = finding.original.id
  if not @staged.has(id) {
    source = @original.open_file(@old_top, id) else return false
    @staged[id] = @staging.add_file(source, finding.original, paths)
  }

  @staged[id] is not none and @stage_folder(finding.place.folder)
}

// Makes a folder ready, with those above it, in case the new tree turns out not to have them.
// Returns false if one has been moved in the original.
fn Rescue.stage_folder(edit self, id: Id) -> Bool {
  if @staged.has(id) or @homes.find(id, @original.scan, edit @new_tree) is not none { return true }
  if not @stage_folder(homes.place_of(id, @original.scan).folder) { return false }
  source = @original.open_folder(@old_top, id) else return false
  scan = @original.scan
  @staged[id] = folder_modes.stage_unlocked(edit @staging, source, scan.nodes[id], scan.path_of(id))
  true
}

// Returns its path in the new tree.
fn Rescue.place_file(edit self, finding: Finding) -> Text {
  folder = @homes.settle(finding.place.folder, @original.scan, edit @new_tree, @staging)
  @new_tree.place_file(@staging, finding.path, Place { folder, name: finding.place.name })
}

// After a failure, which may be a full disk, the writer needs the room. The next run needs the
// chores, and the other names of a file that already has one in the new tree.
fn Rescue.give_back_room(self) {
  @staging.discard((name, id) => @new_tree.may_have_placed(id) or folder_modes.is_chore(name))
}

// Makes the new names durable, with those of a run that was killed, and clears the staging folder.
// A busy file that has a name in the new tree keeps its others there, for the next run to place.
fn Rescue.finish(self) {
  folder_modes.restore(@new_tree.top, @staging)
  @new_tree.top.sync_tree()
  @staging.discard((_, id) => @new_tree.may_have_placed(id))
  @staging.remove_if_empty()
}
