// Compares each file of the original with its counterparts in the new tree, which is in use.
import file_details
import io
import system
import tasks
import ./aftermath { Moved }
import ./contents { Copier }
import ./holds { Target }
import ./lineage { Lineage }
import ./live_tree { LiveTree }
import ./mirror
import ./original { Original }
import ./site { Refusal }
import ./tree { Id, Place, Tree }
import ./verdict { Counterpart, Finding }

// How many scans in a row may be in vain, if what's in a tree is moving from folder to folder.
const max_scans = 10

pub data Audit {
  old_top: io.Folder,
  new_top: io.Folder,
  original: LiveTree,
  copied: LiveTree,
  lineage: Lineage,
  findings: List<Finding> = [],  // in byte order of path
}

pub fn run(moved: Moved) -> Audit {
  // It's the folder that was moved that's scanned, and it's still at its path at the end.
  claim if succeeds {
    every Original.open(given) returned found {
      identical(given, moved.original) and found is not none
    }
      and any Original.open(_) returned some(top) { identical(top, result.old_top) }
      and after carry_over returned _ { Original.open returned _ }
  }

  old_top = open_original(moved)
  new_top = io.Folder.open_to_read(moved.destination)
  (original, copied) = (LiveTree.new(old_top), LiveTree.new(new_top))

  // Files would be compared with themselves, and deleting the original would delete both.
  if original.scan.folders.any((id, _) => copied.scan.folders.has(id)) {
    fail Refusal { reason: "the original and the new tree share a folder, by a link or a mount" }
  }

  var lineage = Lineage.read(site.state_folder_of(moved.destination), original.scan, copied.scan)
  lineage.fill_gaps(moved, original.scan, copied.scan)
  var audit = Audit { old_top, new_top, original, copied, lineage }
  wait_to_settle(audit.original.scan)
  var being_written = files_being_written(moved, audit.original.scan)
  examined = audit.examine_all()

  // The comparisons can take hours, so it's a last scan that says which files there are to judge.
  for _ in 0..max_scans {
    audit.original = LiveTree.new(audit.old_top)
    if audit.original.scan.disturbed_at is none { break }
  }

  being_written.add_all(files_being_written(moved, audit.original.scan))
  audit.findings = names_in(audit.original.scan)
  carry_over(edit audit.findings, examined, being_written)

  // The manager will delete whatever is at that path by now.
  _ = open_original(moved)
  audit
}

fn open_original(moved: Moved) -> io.Folder {
  moved.original.open() else fail Refusal {
    reason: "the original, {moved.original.path.display()}, is no longer there",
  }
}

// After this, any change to a file gives it another version than the scan has.
fn wait_to_settle(scan: Tree) {
  now = Clock.now()
  var longest = 0s
  for _, node in scan.nodes {
    if not mirror.has_settled(node.version.changed, now) {
      longest = max(longest, mirror.settling_time(node.version.changed))
    }
  }

  _ = tasks.sleep(longest)
}

fn files_being_written(moved: Moved, scan: Tree) -> Set<Id> {
  holds.being_written(holds.survey(moved.writer, Target {
    path: moved.original.path.display(),
    scan,
  }))
}

// A name keeps what was found for it if it's still the same file, unchanged. Any other is busy.
fn carry_over(edit findings: List<Finding>, examined: [Finding], being_written: Set<Id>) {
  claim every finding in findings {
    finding.is_busy
      or (not being_written.has(finding.original.id) and any earlier in examined {
        earlier.original.id == finding.original.id
          and earlier.original.version == finding.original.version
          and earlier.counterparts == finding.counterparts
      })
  }

  positions = Map.of_pairs(List.filled_by(examined.size, at => (copy examined[at].place, at)))
  for edit finding in findings {
    finding.is_busy = true
    earlier = examined[positions.get(finding.place) else continue]
    if earlier.original.id == finding.original.id
        and earlier.original.version == finding.original.version
        and not being_written.has(finding.original.id) {
      (finding.is_busy, finding.counterparts) = (earlier.is_busy, earlier.counterparts)
    }
  }
}

fn Audit.examine_all(edit self) -> List<Finding> {
  var findings = names_in(@original.scan), comparer = Comparer { copier: Copier.new() }
  var unsure = List.filled_by(findings.size, at => at), fruitless_scans = 0
  loop {
    count = unsure.size
    for at in replace(edit unsure, []) {
      if not @examine(edit findings[at], edit comparer) { unsure.push(at) }
    }

    fruitless_scans = if unsure.size < count { 0 } else { fruitless_scans + 1 }
    if unsure.is_empty() or fruitless_scans == max_scans { return findings }
    @copied = LiveTree.new(@new_top)
  }
}

// Adds the counterparts that it can open. Returns false if a new scan might make the file safe.
fn Audit.examine(edit self, edit finding: Finding, edit comparer: Comparer) -> Bool {
  original = @original.open_file(@old_top, finding.original.id) else {
    finding.is_busy = true
    return true
  }

  if not finding.counterparts.any(found => found.is_at_same_path)
      and live_tree.open_regular(@new_top, finding.path) is some(file) {
    finding.counterparts.push(comparer.compare(file, original, true))
  }

  var has_seen_all = true
  for record in @lineage.records_of(finding.original.id) {
    id = record.replica.id
    if finding.counterparts.any(found => found.id == id) { continue }
    if @copied.open_file(@new_top, id) is some(file) {
      if lineage.is_about(record, original, file) {
        finding.counterparts.push(comparer.compare(file, original, false))
      }
    } else if @copied.scan.nodes.has(id) or @copied.scan.disturbed_at is not none {
      has_seen_all = false
    }
  }

  has_seen_all or finding.counterparts.any(found => found.has_bytes)
}

// Returns a blank finding for each name of a regular file.
fn names_in(original: Tree) -> List<Finding> {
  var findings = List<Finding>()
  for folder, listing in original.folders {
    for name, id in listing.entries {
      if id.kind != :file { continue }
      place = Place { folder, name }
      findings.push(Finding { path: original.path_to(place), place, original: original.nodes[id] })
    }
  }

  findings.sort_by(finding => system.raw_name_bytes(finding.path))
  findings
}

// It remembers its answers for an original that has several names, so that's only read once.
type Comparer { copier: Copier, answers: Map<(Id, Id), Bool> = Map() }

fn Comparer.compare(
  edit self,
  file: io.File,
  original: io.File,
  is_at_same_path: Bool,
) -> Counterpart {
  about = file_details.metadata_of(original)
  id = tree.id_of(file_details.metadata_of(file))
  pair = (tree.id_of(about), id)
  has_bytes = @answers.get(pair) else @copier.begins_with(file, original)
  if about.links > 1 { @answers[pair] = has_bytes }

  // The time is read last, so that an edit during the comparison isn't taken for damage.
  Counterpart { id, has_bytes, is_at_same_path, modified: file_details.metadata_of(file).modified }
}
