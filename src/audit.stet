// Compares each file of the original with its counterparts in the new tree, which is in use.
import file_details
import io
import system
import ./aftermath { Moved }
import ./contents { Copier }
import ./lineage { Lineage }
import ./live_tree { LiveTree }
import ./site { Refusal }
import ./tree { Id, Place, Tree }
import ./verdict { Counterpart, Finding }

// How often the new tree is scanned for a copy that may be moving from folder to folder.
const max_scans = 10

pub data Audit {
  old_top: io.Folder,
  new_top: io.Folder,
  original: LiveTree,
  copied: LiveTree,
  lineage: Lineage,
  findings: List<Finding> = [],  // in byte order of path
}

pub fn run(moved: Moved) -> Audit {
  old_top = io.Folder.open_to_read(moved.original) catch io.Error { reason: :missing, .. } {
    fail Refusal { reason: "the original, {moved.original.display()}, is no longer there" }
  }

  new_top = io.Folder.open_to_read(moved.destination)
  (original, copied) = (LiveTree.new(old_top), LiveTree.new(new_top))

  // Files would be compared with themselves, and deleting the original would delete both.
  if original.scan.folders.any((id, _) => copied.scan.folders.has(id)) {
    fail Refusal { reason: "the original and the new tree share a folder, by a link or a mount" }
  }

  lineage = Lineage.read(site.state_folder_of(moved.destination), original.scan, copied.scan)
  var audit = Audit { old_top, new_top, original, copied, lineage }
  audit.findings = audit.examine_all()
  audit
}

fn Audit.examine_all(edit self) -> List<Finding> {
  var findings = names_in(@original.scan), comparer = Comparer { copier: Copier.new() }
  var unsure = List.filled_by(findings.size, at => at)
  for round in 0..max_scans {
    if unsure.is_empty() { break }
    if round > 0 { @copied = LiveTree.new(@new_top) }
    for at in replace(edit unsure, []) {
      if not @examine(edit findings[at], edit comparer) { unsure.push(at) }
    }
  }

  findings
}

// Adds the counterparts that it can open. Returns false if a new scan might make the file safe.
fn Audit.examine(edit self, edit finding: Finding, edit comparer: Comparer) -> Bool {
  original = @original.open_file(@old_top, finding.original.id) else {
    finding.is_busy = true
    return true
  }

  if not finding.counterparts.any(found => found.is_at_same_path)
      and live_tree.open_regular(@new_top, finding.path) is some(file) {
    finding.counterparts.push(comparer.compare(file, original, true))
  }

  var has_seen_all = true
  for record in @lineage.records_of(finding.original.id) {
    id = record.replica.id
    if finding.counterparts.any(found => found.id == id) { continue }
    if @copied.open_file(@new_top, id) is some(file) {
      if lineage.is_about(record, original, file) {
        finding.counterparts.push(comparer.compare(file, original, false))
      }
    } else if @copied.scan.nodes.has(id) or @copied.scan.disturbed_at is not none {
      has_seen_all = false
    }
  }

  has_seen_all or finding.counterparts.any(found => found.has_bytes)
}

// Returns a blank finding for each name of a regular file.
fn names_in(original: Tree) -> List<Finding> {
  var findings = List<Finding>()
  for folder, listing in original.folders {
    for name, id in listing.entries {
      if id.kind != :file { continue }
      place = Place { folder, name }
      findings.push(Finding { path: original.path_to(place), place, original: original.nodes[id] })
    }
  }

  findings.sort_by(finding => system.raw_name_bytes(finding.path))
  findings
}

// It remembers its answers for an original that has several names, so that's only read once.
type Comparer { copier: Copier, answers: Map<(Id, Id), Bool> = Map() }

fn Comparer.compare(
  edit self,
  file: io.File,
  original: io.File,
  is_at_same_path: Bool,
) -> Counterpart {
  about = file_details.metadata_of(original)
  id = tree.id_of(file_details.metadata_of(file))
  pair = (tree.id_of(about), id)
  has_bytes = @answers.get(pair) else @copier.begins_with(file, original)
  if about.links > 1 { @answers[pair] = has_bytes }

  // The time is read last, so that an edit during the comparison isn't taken for damage.
  Counterpart { id, has_bytes, is_at_same_path, modified: file_details.metadata_of(file).modified }
}
