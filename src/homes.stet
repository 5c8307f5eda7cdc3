// Chooses a *home* for each folder of the original, which is the folder of the new tree that takes
// its rescued files.
import ./lineage { Lineage }
import ./placing { NewTree }
import ./staging { Staging }
import ./tree { Id, Place, Tree }
import ./verdict { Finding }

// The keys of its maps are ids in the original.
pub type Homes {
  lineage: Lineage,
  safe_copies: Map<Id, List<Id>>,  // of the files that are directly in each folder
  chosen: Map<Id, Id>,
}

pub fn Homes.new(
  old_top: Id,
  new_top: Id,
  take lineage: Lineage,
  findings: [Finding],
  frozen_at: Moment,
) -> Homes {
  safe_copies = safe_copies_by_folder(findings, frozen_at)
  Homes { lineage, safe_copies, chosen: Map.of_pairs([(old_top, new_top)]) }
}

fn safe_copies_by_folder(findings: [Finding], frozen_at: Moment) -> Map<Id, List<Id>> {
  var copies = Map<Id, List<Id>>()
  for finding in findings {
    if finding.verdict(frozen_at) != :safe { continue }
    for found in finding.counterparts {
      if found.has_bytes {
        copies.get_or_insert(finding.place.folder, []).push(found.id)
      }
    }
  }

  copies
}

// Returns the home that a folder already has, or can be followed to. Otherwise it has to be staged,
// for `settle` to place.
pub fn Homes.find(edit self, id: Id, original: Tree, edit new_tree: NewTree) -> Id? {
  if @chosen.get(id) is some(home) { return home }
  home = try @followed_folder(id, original, edit new_tree)
  @chosen[id] = home
  home
}

// Returns a folder's home. One that has none yet goes by its name, in the home of its parent.
pub fn Homes.settle(
  edit self,
  id: Id,
  original: Tree,
  edit new_tree: NewTree,
  staging: Staging,
) -> Id {
  if @chosen.get(id) is some(home) { return home }
  place = place_of(id, original)
  parent = @settle(place.folder, original, edit new_tree, staging)
  wanted = Place { folder: parent, name: place.name }
  made_earlier = @folders_made_for(id, edit new_tree)
  home = new_tree.place_folder(staging, original.path_of(id), wanted, made_earlier)
  @chosen[id] = home
  home
}

// For a folder that has no home yet.
pub fn place_of(folder: Id, original: Tree) -> Place {
  original.folders[folder].place else panic("the top has a home from the start")
}

// Returns the folders in the new tree that a move or a rescue made for this one.
fn Homes.folders_made_for(self, id: Id, edit new_tree: NewTree) -> List<Id> {
  var made = List<Id>()
  for record in @lineage.records_of(id) {
    if not new_tree.live.scan.folders.has(record.replica.id) { continue }
    folder = new_tree.find_folder(record.replica.id) else continue
    if lineage.existed_by(folder.handle, record.own_version.changed) {
      made.push(record.replica.id)
    }
  }

  made
}

// Returns one of those that still holds a safe file of this folder's, at any depth.
fn Homes.followed_folder(self, id: Id, original: Tree, edit new_tree: NewTree) -> Id? {
  made = @folders_made_for(id, edit new_tree)
  if made.is_empty() { return none }
  var own = Set<Id>()
  for folder in original.folders_from(id) {
    if @safe_copies.get(folder) is some(copies) { own.extend(copies) }
  }

  scan = new_tree.live.scan
  made.first_where(top => scan.folders_from(top).any(folder => {
    scan.folders[folder].entries.any((_, child) => own.has(child))
  }))
}
