// The private folder in which the copy is built. Each change is made through here, and then read
// back into a picture of the folder, so the pause never has to scan the destination.
//
// An entry that's no longer wanted is first *shelved*, which moves it to the top of the workspace.
// If it turns up under another name, it's brought back with one rename, however much it holds.
import file_details
import io
import system
import unix
import ./tree { Id, Listing, Node, Place, Tree }

// The copy's name at the top of the workspace. Every other name there is shelved.
pub const copy_name = "tree"

const private_folder_mode = 0o700
const private_file_mode = 0o600

pub type Workspace {
  top: io.Folder,
  pub readonly image: Tree,
  places: Map<Id, List<Place>>,
  unlocked: Set<Id> = Set(),  // folders whose mode and time are yet to be put back
  unsynced: Set<Id> = Set(),
  shelf_number: Int = 0,
}

// A folder of the workspace that's open for changes.
pub type Unlocked { pub readonly id: Id, pub readonly folder: io.Folder }

pub fn Workspace.open(path: Path) -> Workspace {
  top = io.Folder.open_to_edit(path)
  image = tree.scan(top)
  if image.disturbed_at is some(name) { fail top.error(name, :changed) }

  var places = Map<Id, List<Place>>()
  for folder, listing in image.folders {
    for name, id in listing.entries { places.get_or_insert(id, []).push(Place { folder, name }) }
  }

  Workspace { top, image, places }
}

pub fn Workspace.entry(self, folder: Id, name: Str) -> Id? {
  @image.folders[folder].entries.get(name)
}

pub fn Workspace.shelved_names(self) -> List<Text> {
  @image.folders[@image.top].entries.keys().filter(name => name != copy_name)
}

pub fn Workspace.has_attributes_of(self, id: Id, original: Node) -> Bool {
  @image.nodes[id].attributes == original.attributes and not @unlocked.has(id)
}

fn Workspace.open_folder(self, id: Id) -> io.Folder {
  @image.open(@top, id) else fail @top.error(@image.path_of(id), :changed)
}

// Opens a folder and makes it private, so that even the copy of a read-only folder can be changed.
pub fn Workspace.unlock(edit self, id: Id) -> Unlocked {
  folder = @open_folder(id)
  if @unlocked.add(id) { file_details.set_metadata(folder, mode: private_folder_mode) }
  Unlocked { id, folder }
}

// Creates an empty, private node of the same kind as `original`.
pub fn Workspace.create(edit self, parent: Unlocked, name: Str, original: Node) -> Id {
  folder = parent.folder
  raw_name = system.raw_name_bytes(name)
  match original.id.kind {
    :file => _ = folder.create_new(name, none, private_file_mode)
    :folder => folder.make_folders(name, private_folder_mode, durable: false)
    :link => if FileControl.any_link_in(original.link_target, folder.handle, raw_name)
        is :failed(reason) {
      fail folder.error(name, reason)
    }
    :pipe => if FileControl.make_pipe_in(folder.handle, raw_name, private_file_mode)
        is :failed(reason) {
      fail folder.error(name, reason)
    }
    :socket | :char_device | :block_device | :unknown => fail folder.error(name, :unsupported)
  }

  id = @read_back(folder, name)
  if id.kind == :folder { @image.folders[id] = Listing { place: none } }
  @add_place(id, Place { folder: parent.id, name })
  id
}

// Gives an existing node this name. A folder or a shelved node is moved, and any other is linked.
pub fn Workspace.bring(edit self, id: Id, parent: Unlocked, name: Str) {
  from = copy @places[id][0]
  if id.kind == :folder or from.folder == @image.top {
    return @move(id, @unlock(from.folder), from.name, parent, name)
  }

  old_parent = @unlock(from.folder)
  linked = FileControl.link_in(
    old_parent.folder.handle,
    system.raw_name_bytes(from.name),
    parent.folder.handle,
    system.raw_name_bytes(name),
  )
  if linked is :failed(reason) { fail parent.folder.error(name, reason) }
  @add_place(id, Place { folder: parent.id, name })
  _ = @read_back(parent.folder, name)
}

// Takes a name out of its folder. The node is kept, on the shelf if it has no other name.
pub fn Workspace.shelve(edit self, parent: Unlocked, name: Str) {
  id = @image.folders[parent.id].entries[name]
  if @places[id].size > 1 { return @remove(parent, name) }

  // An earlier run may have left some of these names.
  while @entry(@image.top, "{@shelf_number}") is not none { @shelf_number += 1 }
  shelf = @unlock(@image.top)
  @move(id, parent, name, shelf, "{@shelf_number}")
  @shelf_number += 1
}

fn Workspace.move(edit self, id: Id, from: Unlocked, old_name: Str, to: Unlocked, name: Str) {
  // Moving a folder rewrites its `..`, which takes permission to write it.
  if id.kind == :folder { _ = @unlock(id) }
  from.folder.rename(old_name, name, durable: false, into: to.folder)
  @drop_place(id, Place { folder: from.id, name: old_name })
  @add_place(id, Place { folder: to.id, name })
  _ = @read_back(to.folder, name)
}

// Removes a name, and all that's below it.
pub fn Workspace.remove(edit self, parent: Unlocked, name: Str) {
  id = @image.folders[parent.id].entries[name]
  if id.kind == :folder {
    inside = @unlock(id)
    for child in @image.folders[id].entries.keys() { @remove(inside, child) }
  }

  parent.folder.remove(name, durable: false)
  @drop_place(id, Place { folder: parent.id, name })
  if copy @places[id].first() is some(other) {
    _ = @read_back(@open_folder(other.folder), other.name)  // Its ctime has changed.
  } else {
    @image.nodes.swap_remove(id)
    @image.folders.swap_remove(id)
    @places.swap_remove(id)
    @unlocked.swap_remove(id)
    @unsynced.swap_remove(id)
  }
}

// Opens a file to be rewritten. `set_attributes` has to follow, to restore its mode and time.
pub fn Workspace.open_to_write(self, parent: Unlocked, name: Str) -> io.File {
  file_details.set_metadata(parent.folder, name, mode: private_file_mode)
  parent.folder.open_to_write(name, create: false, durable: false)
}

pub fn Workspace.open_to_read(self, file: Id) -> io.File {
  place = @places[file][0]
  @open_folder(place.folder).open(place.name)
}

pub fn Workspace.set_attributes(edit self, folder: io.Folder, name: Str, original: Node) {
  id = @record(give_attributes(folder, name, original))
  @unlocked.swap_remove(id)
}

// Gives an entry the owner, mode and times of `original`, and returns what it then is.
pub fn give_attributes(folder: io.Folder, name: Str, original: Node) -> Node {
  wanted = original.attributes
  file_details.set_metadata(
    folder,
    name,
    mode: if original.id.kind == :link { none } else { wanted.mode },
    modified: wanted.modified,
    accessed: original.accessed,
    user: wanted.user,
    group: wanted.group,
  )

  // Some disks round a time or ignore a mode, and report no error.
  node = tree.read_node(folder, name) else fail folder.error(name, :changed)
  if node.attributes != wanted { fail AttributesLost { path: folder.name_of(name) } }
  node
}

pub fn Workspace.set_folder_attributes(edit self, id: Id, original: Node) {
  place = copy @places[id][0]
  @set_attributes(@open_folder(place.folder), place.name, original)
}

pub data AttributesLost { path: Text }

pub AttributesLost is Shown {
  fn text(self) -> LogLine {
    "the disk of {@path} can't keep the original's mode, owner or time"
  }
}

pub spec fn Workspace.is_synced(self) -> Bool { @unsynced.is_empty() }

// Makes every change so far durable.
pub fn Workspace.sync(edit self) {
  claim if succeeds { @is_synced() }
  claim if succeeds {
    FileControl.sync_filesystem returned :done or io.Folder.sync_all returned _
  }

  // A link or a pipe can't be opened to sync, so its owner and times are only saved with its disk.
  if not (@unsynced.any(id => id.kind is :link | :pipe) and @sync_whole_disk()) {
    @top.sync_all(@unsynced.filter_map(id => match id.kind {
      :folder => @image.path_of(id)
      :file => @image.path_to(@places[id][0])
      else => none
    }))
  }

  @unsynced.clear()
}

// Returns false on a disk where that can't be relied on, such as a FUSE mount.
fn Workspace.sync_whole_disk(self) -> Bool {
  match FileControl.sync_filesystem(@top.handle) {
    :done => true
    :failed(:invalid) => false
    :failed(reason) => fail @top.error("", reason)
    :timed_out | :canceled | :malformed => fail @top.error("", :canceled)
  }
}

// Puts what the disk now says of an entry in the picture.
fn Workspace.read_back(edit self, folder: io.Folder, name: Str) -> Id {
  @record(tree.read_node(folder, name) else fail folder.error(name, :changed))
}

fn Workspace.record(edit self, node: Node) -> Id {
  @image.nodes[node.id] = node
  @unsynced.add(node.id)
  node.id
}

fn Workspace.add_place(edit self, id: Id, place: Place) {
  @image.folders[place.folder].entries[place.name] = id
  @places.get_or_insert(id, []).push(place)
  @unsynced.add(place.folder)
  if id.kind == :folder { @image.folders[id].place = place }
}

fn Workspace.drop_place(edit self, id: Id, place: Place) {
  @image.folders[place.folder].entries.swap_remove(place.name)
  @places[id].retain(other => other != place)
  @unsynced.add(place.folder)
}
