// A tree that's in use. Its files and folders are opened by their ids, even if they've been renamed
// since it was scanned.
import file_details
import io
import ./tree { Id, Place, Tree }

// How often a folder is listed, if its entries keep being renamed before they can be opened.
const max_listings = 20

pub type LiveTree {
  pub readonly scan: Tree,
  places: Map<Id, Place>,  // the latest that's known of one name of each node
}

pub fn LiveTree.new(top: io.Folder) -> LiveTree {
  scan = tree.scan(top, max_listings)
  LiveTree { places: places_in(scan), scan }
}

fn places_in(scan: Tree) -> Map<Id, Place> {
  var places = Map<Id, Place>()
  for folder, listing in scan.folders {
    for name, id in listing.entries { places[id] = Place { folder, name } }
  }

  places
}

// Records where a node has just been seen, which the scan may not have.
pub fn LiveTree.note(edit self, id: Id, place: Place) { @places[id] = place }

// Returns where a folder that has just been opened is.
pub fn LiveTree.path_of(self, folder: Id) -> Text {
  if @places.get(folder) is some(place) { @path_to(place) } else { "" }
}

pub fn LiveTree.path_to(self, place: Place) -> Text {
  above = @path_of(place.folder)
  if above.is_empty() { place.name } else { "{above}/{place.name}" }
}

// Opens a folder below the top. Returns none if it's gone, or has moved to another folder, which
// takes a new scan to find.
pub fn LiveTree.open_folder(edit self, top: io.Folder, id: Id) -> io.Folder? {
  @follow(top, id, (parent, name) => tree.open_subfolder(parent, name, id))
}

// The same, but it may also be the top.
pub fn LiveTree.open_any_folder(edit self, top: io.Folder, id: Id) -> io.Folder? {
  if id == @scan.top { tree.reopen(top) } else { @open_folder(top, id) }
}

// The same for a regular file, which is opened to read.
pub fn LiveTree.open_file(edit self, top: io.Folder, id: Id) -> io.File? {
  @follow(top, id, (parent, name) => {
    file = try open_regular(parent, name)
    if tree.id_of(file_details.metadata_of(file)) == id { file } else { none }
  })
}

fn LiveTree.follow<T: Owned>(
  edit self,
  top: io.Folder,
  id: Id,
  open: fn(io.Folder, Str) -> T? fails io.Error,
) -> T? fails io.Error {
  folder = (try @places.get(id)).folder
  below = if folder == @scan.top { none } else { try @open_folder(top, folder) }
  parent = if below is some(opened) { opened } else { top }
  for _ in 0..max_listings {
    if open(parent, (try @places.get(id)).name) is some(opened) { return opened }
    @update_names(folder, parent)
  }

  none
}

// It updates the whole folder, so that many renames or removals there don't each cost a listing.
fn LiveTree.update_names(edit self, folder: Id, opened: io.Folder) {
  before = tree.version_of(file_details.metadata_of(opened))
  var present = Set<Id>()
  for name in opened.list_names() catch io.Error { reason: :missing, .. } { [] } {
    id = tree.id_in(opened, name) else continue
    present.add(id)
    if @places.get(id)?.folder == folder { @places[id].name = name }
  }

  if tree.version_of(file_details.metadata_of(opened)) != before { return }
  for _, id in (@scan.folders.get(folder) else return).entries {
    if not present.has(id) and @places.get(id)?.folder == folder { @places.swap_remove(id) }
  }
}

// Follows no link. It looks first, since opening a named pipe would wake whoever waits on it.
pub fn open_regular(folder: io.Folder, path: Str) -> io.File? {
  {
    if file_details.metadata_in(folder, path)?.kind == :file { folder.open(path) } else { none }
  } catch e {
    if not tree.is_gone(e) { fail e }
    none
  }
}
