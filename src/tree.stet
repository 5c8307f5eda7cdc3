// A picture of a folder and all that's below it, as one scan saw it. Files and folders are known by
// their inodes, so one that has been renamed is still the same, and a hard link is a second entry
// for one node.
import file_details
import io
import system { FileTime }
import unix

// The kind is part of the identity, because a freed inode number may come back as another kind.
pub data Id { device: Int, inode: Int, kind: system.FileKind }

pub type Mode = Int where 0 <= it <= 0xfff
pub type OwnerId = Int where 0 <= it < 0xffff_ffff

// What a copy has to share with its original, apart from its contents.
pub data Attributes { mode: Mode, user: OwnerId, group: OwnerId, modified: FileTime }

// This differs after any change to a node. `changed` is the ctime, which no program can set back.
pub data Version { size: Int, changed: FileTime }

pub data Node {
  id: Id,
  version: Version,
  attributes: Attributes,
  accessed: FileTime,
  is_sparse: Bool,
  link_target: List<u8> = [],
}

pub fn Node.has_changed_since(self, time: Moment) -> Bool { @version.changed > FileTime.of(time) }

// One name of a node.
pub data Place { folder: Id, name: Text }

// A folder's entries. Only the top of the tree has no place.
pub data Listing { place: Place?, entries: Map<Text, Id> = Map() }

pub data Tree {
  top: Id,
  nodes: Map<Id, Node> = Map(),
  folders: Map<Id, Listing> = Map(),  // A scan lists each folder before those inside it.
  // A path that changed under the scan. If there is one, the picture may have gaps.
  disturbed_at: Text? = none,
}

pub fn id_of(metadata: unix.Metadata) -> Id {
  Id { device: metadata.device, inode: metadata.inode, kind: metadata.kind }
}

// Returns none if the folder has no such entry. It follows no link.
pub fn id_in(folder: io.Folder, name: Str) -> Id? {
  id_of(try file_details.metadata_in(folder, name))
}

// Tells a folder from any other that takes its path. It has no device number, since a remount or a
// reboot may change that. The creation time is none if it isn't known.
pub data FolderId { inode: Int, created: FileTime? }

pub fn FolderId.of(folder: io.Folder) -> FolderId {
  created: Int? = match FileInfo.id_of(folder.handle) {
    :ok(identity) => identity.created
    :unsupported => none
    :failed(reason) => fail folder.error("", reason)
  }

  FolderId {
    inode: file_details.metadata_of(folder).inode,
    created: created.map(nanos => FileTime.from_nanos(nanos)),
  }
}

// The number that stat gives, as makedev makes it.
pub fn device_number(major: u16, minor: u32) -> Int {
  Int(minor) % 256 + Int(major) * 256 + (Int(minor) / 256) * (1 << 20)
}

// Reads /proc's MAJOR:MINOR.
pub fn parse_device(text: [u8], radix: Int) -> Int? {
  (before, after) = text.cut(':')
  major = try u16.of(try before.parse_digits(radix))
  device_number(major, try u32.of(try after?.parse_digits(radix)))
}

pub fn version_of(metadata: unix.Metadata) -> Version {
  Version { size: metadata.size, changed: metadata.changed }
}

pub fn is_sparse(metadata: unix.Metadata) -> Bool { metadata.blocks < metadata.size.ceil_div(512) }

fn node_of(metadata: unix.Metadata) -> Node {
  Node {
    id: id_of(metadata),
    version: version_of(metadata),
    attributes: Attributes {
      mode: metadata.mode,
      user: metadata.user,
      group: metadata.group,
      modified: metadata.modified,
    },
    accessed: metadata.accessed,
    is_sparse: is_sparse(metadata),
  }
}

// Whether a failure only means that the name was removed or replaced since it was listed.
pub fn is_gone(failure: io.Error) -> Bool {
  failure.reason is :missing | :not_folder | :is_folder | :not_file | :link
}

// Describes one entry of a folder, without following a link. Returns none if it's gone.
pub fn read_node(folder: io.Folder, name: Str) -> Node? {
  var node = node_of(try file_details.metadata_in(folder, name))
  if node.id.kind == :link {
    node.link_target = file_details.link_target_in(folder, name) catch e {
      // The system says `invalid` if the name is no longer a link.
      if is_gone(e) or e.reason is :invalid { return none }
      fail e
    }
  }

  node
}

// Opens a subfolder, if that name still belongs to the folder `id`.
pub fn open_subfolder(parent: io.Folder, name: Str, id: Id) -> io.Folder? {
  folder = parent.subfolder(name) catch e {
    if is_gone(e) { return none }
    fail e
  }

  if id_of(file_details.metadata_of(folder)) == id { folder } else { none }
}

// A folder is listed up to `max_listings` times, to find what was renamed before it could be read.
pub fn scan(top: io.Folder, max_listings: Int = 1) -> Tree uses files.read {
  node = node_of(file_details.metadata_of(top))
  var tree = Tree { top: node.id }
  tree.add_folder(top, node, none, max_listings)

  // What's moved from a folder that's still to be read into one that has been is in neither
  // listing. Only a second look at the folders can show that.
  if tree.folders.keys().first_where(id => tree.has_changed(top, id)) is some(id) {
    tree.disturbed_at = tree.path_of(id)
  }

  tree
}

fn Tree.has_changed(self, top: io.Folder, folder: Id) -> Bool {
  found = file_details.metadata_in(top, @path_of(folder)) catch e {
    if is_gone(e) { return true }
    fail e
  }

  now = found else return true
  id_of(now) != folder or version_of(now) != @nodes[folder].version
}

// Each folder is held open while it's read, so renaming it or one above it disturbs nothing.
fn Tree.add_folder(edit self, folder: io.Folder, node: Node, place: Place?, max_listings: Int) {
  @nodes[node.id] = node
  @folders[node.id] = Listing { place }
  var entries = Map<Text, Id>()
  for round in 0..max_listings {
    names = folder.list_names() catch e {
      if not is_gone(e) { fail e }
      @disturbed_at = @path_of(node.id)
      break
    }

    var is_complete = true
    for name in names {
      if round > 0 and entries.has(name) { continue }
      if @add_entry(folder, Place { folder: node.id, name }, max_listings) is some(id) {
        entries[name] = id
      } else {
        @disturbed_at = @path_to(Place { folder: node.id, name })
        is_complete = false
      }
    }

    if is_complete { break }
  }

  @folders[node.id].entries = entries
}

fn Tree.add_entry(edit self, parent: io.Folder, place: Place, max_listings: Int) -> Id? {
  node = try read_node(parent, place.name)
  if node.id.kind != :folder {
    @nodes[node.id] = node
    return node.id
  }

  // A folder that was moved during the scan may be met twice. It keeps its first place.
  if @folders.has(node.id) { return none }
  @add_folder(try open_subfolder(parent, place.name, node.id), node, place, max_listings)
  node.id
}

// Returns a folder's path from the top, which is empty for the top itself.
pub fn Tree.path_of(self, folder: Id) -> Text {
  if @folders[folder].place is some(place) { @path_to(place) } else { "" }
}

pub fn Tree.path_to(self, place: Place) -> Text {
  above = @path_of(place.folder)
  if above.is_empty() { place.name } else { "{above}/{place.name}" }
}

pub fn Tree.find(self, path: Str) -> Id? {
  var id = @top
  for name in path.split('/') { id = try @folders.get(id)?.entries.get(name) }
  id
}

// Returns a second handle on a folder, with the same rights.
pub fn reopen(folder: io.Folder) -> io.Folder {
  match Disk.open(folder.handle.below([]), :read, :default) {
    :ok(handle) => file_details.folder_of(io.File.of(handle, folder.name))
    :failed(reason) => fail folder.error("", reason)
  }
}

// Opens a folder of this tree, or returns none if it's no longer where the picture has it.
pub fn Tree.open(self, top: io.Folder, folder: Id) -> io.Folder? {
  place = @folders[folder].place else return reopen(top)
  open_subfolder(try @open(top, place.folder), place.name, folder)
}

// Returns a folder and all those below it, or nothing if the scan hasn't got it.
pub fn Tree.folders_from(self, top: Id) -> List<Id> {
  var found: List<Id> = if @folders.has(top) { [top] } else { [] }, at = 0
  while at < found.size {
    for _, id in @folders[found[at]].entries {
      if id.kind == :folder { found.push(id) }
    }

    at += 1
  }

  found
}

// Returns every path whose node passes the test. The top's is ".".
pub fn Tree.paths_where(self, test: fn(Node) -> Bool) -> List<Text> {
  var paths = List<Text>()
  if test(@nodes[@top]) { paths.push(".") }
  for folder, listing in @folders {
    for name, id in listing.entries {
      if test(@nodes[id]) { paths.push(@path_to(Place { folder, name })) }
    }
  }

  paths
}
