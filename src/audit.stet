// Compares each file of the original with its counterparts in the new tree, which is in use.
import file_details
import io
import system
import ./aftermath { Moved }
import ./contents { Copier }
import ./live_tree
import ./site { Refusal }
import ./tree { Node, Place, Tree }
import ./verdict { Counterpart, Finding }

pub type Audit {
  pub readonly original: Tree,
  pub readonly copied: Tree,
  pub readonly findings: List<Finding>,  // in byte order of path
}

pub fn run(moved: Moved) -> Audit {
  old_top = io.Folder.open_to_read(moved.original) catch io.Error { reason: :missing, .. } {
    fail Refusal { reason: "the original, {moved.original.display()}, is no longer there" }
  }

  new_top = io.Folder.open_to_read(moved.destination)
  (original, copied) = (tree.scan(old_top), tree.scan(new_top))

  // Files would be compared with themselves, and deleting the original would delete both.
  if original.folders.any((id, _) => copied.folders.has(id)) {
    fail Refusal { reason: "the original and the new tree share a folder, by a link or a mount" }
  }

  var copier = Copier.new(), findings = names_in(original)
  for edit finding in findings {
    file = old_top.open(finding.path)
    if live_tree.open_regular(new_top, finding.path) is some(found) {
      finding.counterparts.push(compare(edit copier, found, file, true))
    }
  }

  Audit { original, copied, findings }
}

// Returns a blank finding for each name of a regular file.
fn names_in(original: Tree) -> List<Finding> {
  var findings = List<Finding>()
  for folder, listing in original.folders {
    for name, id in listing.entries {
      if id.kind != :file { continue }
      place = Place { folder, name }
      findings.push(Finding { path: original.path_to(place), place, original: original.nodes[id] })
    }
  }

  findings.sort_by(finding => system.raw_name_bytes(finding.path))
  findings
}

fn compare(
  edit copier: Copier,
  file: io.File,
  original: io.File,
  is_at_same_path: Bool,
) -> Counterpart {
  has_bytes = copier.begins_with(file, original)

  // This comes second, so that an edit during the comparison isn't taken for damage.
  metadata = file_details.metadata_of(file)
  Counterpart { id: tree.id_of(metadata), has_bytes, is_at_same_path, modified: metadata.modified }
}
