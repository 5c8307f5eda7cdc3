// Finds what ties a process to the old tree. A switched link only redirects paths that are looked
// up afterward, so whatever is already open would go on using the old one.
import file_details
import io
import system
import ./processes { ProcessId, ProcessInfo }
import ./tree { Id, Tree }

pub type Grip =
  | open_file
  | mapping
  | working_folder
  | root_folder
  | watch         // by inotify or fanotify
  | unnamed_file  // from O_TMPFILE, which can't be given a name on another disk
  | hidden        // /proc wouldn't say

pub data Hold {
  process: ProcessInfo,
  in_family: Bool,
  grip: Grip,
  path: Text,
  file: Id? = none,
  is_writing: Bool = false,
}

// The writer's family has to be clear of the tree. Anyone else may go on reading it, as a shell or
// a viewer does, since the original is kept. But a pipe's reader would be parted from its writer.
pub fn Hold.forbids_switch(self) -> Bool { @in_family or @is_writing or @file?.kind == :pipe }

pub Hold is Shown {
  fn text(self) -> LogLine {
    match @grip {
      :open_file => "{@process} has {@path} open"
      :mapping => "{@process} has {@path} mapped into its memory"
      :working_folder => "{@process} has {@path} as its working folder"
      :root_folder => "{@process} has {@path} as its root folder"
      :watch => "{@process} is watching {@path}"
      :unnamed_file => "{@process} is writing a file on the old disk that has no name yet ({@path})"
      :hidden => "{@process} can't be inspected ({@path}), which takes its own user or root"
    }
  }
}

// The old tree: its real path, and the latest scan of it.
pub data Target { path: Str, scan: read Tree }

// Returns the holds of every process that this user can see.
pub fn survey(writer: ProcessId, target: Target) -> List<Hold> {
  everyone = processes.everyone()
  family = Set.of(processes.family_of(writer, everyone).map(member => member.id()))
  everyone.flat_map(process => holds_of(process, family.has(process.id()), target))
}

pub fn being_written(holds: [Hold]) -> Set<Id> {
  Set.of(holds.filter(hold => hold.is_writing).filter_map(hold => hold.file))
}

pub fn holds_of(process: ProcessInfo, in_family: Bool, target: Target) -> List<Hold> {
  var search = Search { process, in_family, target }
  pid = process.pid
  search.look_at_threads() catch _ { search.add(:hidden, "/proc/{pid}") }
  search.holds
}

type Search { process: read ProcessInfo, in_family: Bool, target: Target, holds: List<Hold> = [] }

fn Search.add(edit self, grip: Grip, path: Str, file: Id? = none, is_writing: Bool = false) {
  @holds.push(Hold { process: @process, in_family: @in_family, grip, path, file, is_writing })
}

// Each thread may have a working folder of its own. Files and memory are shared, but a thread that
// has exited shows none, even if it was the first.
fn Search.look_at_threads(edit self) {
  var has_seen_files = false
  pid = @process.pid
  for thread in processes.numbers_in("/proc/{pid}/task") {
    if processes.thread_state(pid, thread) is not some(:running | :stopped) { continue }
    folder: Path = "/proc/{pid}/task/{thread}"
    @look_at_folder(:working_folder, "{folder}/cwd")
    @look_at_folder(:root_folder, "{folder}/root")
    if has_seen_files { continue }

    for number in processes.numbers_in("{folder}/fd") {
      @look_at_descriptor(folder, number) catch e {
        // It may have been closed since it was listed.
        if e.reason is not :missing { @add(:hidden, e.path) }
      }
    }

    for line in io.read("{folder}/maps").split('\n') {
      if parse_mapping(line) is some(mapping) { @look_at_mapping(mapping) }
    }

    has_seen_files = true
    if not @in_family { return }
  }
}

// /proc's links lead anywhere by design, and only the kernel makes them.
fn followed(link: Path) -> Path { link.any_links() }

// Returns the path that a link in /proc leads to, if that's in the tree. An inode that the scan saw
// counts under any name, such as a bind mount's, and a path counts even if it's newer than the
// scan.
fn Search.path_in_tree(self, link: Path, id: Id) -> Text? {
  is_known = @target.scan.nodes.has(id)
  if not is_known and not (@in_family and id.kind is :file | :folder) { return none }

  path = io.real_path(followed(link)) catch io.Error { reason: :missing, .. } { link.display() }
  if is_known or @target.path_below(path) is not none { path } else { none }
}

fn Target.path_below(self, path: Str) -> Str? {
  rest = try path.strip_prefix(@path)
  if rest.is_empty() { rest } else { rest.strip_prefix("/") }
}

fn Search.look_at_folder(edit self, grip: Grip, link: Path) {
  id = tree.id_of(file_details.metadata(followed(link), true) else return)
  if @path_in_tree(link, id) is some(path) { @add(grip, path) }
}

const access_flags = 0o3         // O_ACCMODE, which is 0 for O_RDONLY
const unnamed_flag = 0o20000000  // the bit that O_TMPFILE adds to O_DIRECTORY

fn Search.look_at_descriptor(edit self, thread: Path, number: Int) {
  link: Path = "{thread}/fd/{number}"
  metadata = file_details.metadata(followed(link), true) else return
  id = tree.id_of(metadata)
  if @path_in_tree(link, id) is some(path) {
    @add(:open_file, path, id, (flags_of(thread, number) & access_flags) != 0)
  } else if @in_family
      and number > 2
      and id.device == @target.scan.top.device
      and (flags_of(thread, number) & unnamed_flag) != 0 {
    @add(:unnamed_file, link.display())
  } else if @in_family and id.kind is :unknown | :file {  // A watcher has no kind of its own.
    @look_at_watches("{thread}/fdinfo/{number}")
  }
}

fn flags_of(thread: Path, number: Int) -> Int {
  path: Path = "{thread}/fdinfo/{number}"
  for line in io.read(path).split('\n') {
    if line.strip_prefix("flags:")?.trim().parse_digits(8) is some(flags) { return flags }
  }

  fail io.error(path, :invalid)
}

// A watch has no path, so one on something that's newer than the scan waits for the next.
fn Search.look_at_watches(edit self, info: Path) {
  watched = Set.of(
    io.read(info)
      .split('\n')
      .filter_map(line => parse_watch(line))
      .flat_map(((device, inode)) => copyable_kinds.map(kind => Id { device, inode, kind }))
      .filter(id => @target.scan.nodes.has(id))
  )

  if watched.is_empty() { return }
  for path in @target.scan.paths_where(node => watched.has(node.id)) {
    @add(:watch, if path == "." { Text(@target.path) } else { "{@target.path}/{path}" })
  }
}

const copyable_kinds: List<system.FileKind> = [:folder, :file, :link, :pipe]

// Reads a line of /proc/PID/fdinfo/N, and returns the device and the inode if it's about a watch.
fn parse_watch(line: [u8]) -> (Int, Int)? {
  if not line.starts_with("inotify ") and not line.starts_with("fanotify ") { return none }
  inode = try line.words().filter_map(word => word.strip_prefix("ino:")).first()
  device = try line.words().filter_map(word => word.strip_prefix("sdev:")).first()

  // The kernel's own device number has the minor in its low 20 bits.
  number = try u32.of(try device.parse_digits(16))
  (
    tree.device_number(u16(number >> 20), number & 0xf_ffff),
    Int.wrap(try inode.parse_digits_u64(16)),
  )
}

data Mapping { file: Id, path: Text, is_writing: Bool }

// Reads a line of /proc/PID/maps, or returns none if it has no file.
fn parse_mapping(line: [u8]) -> Mapping? {
  path = line[try line.find('/')..]
  [_, rights, _, device, inode, ..] = line.words().list() else return none
  file = Id {
    device: try tree.parse_device(device, 16),
    inode: Int.wrap(try inode.to_u64()),  // as stat's numbers are
    kind: :file,
  }

  Mapping {
    file,
    path: system.decode_file_name(path),
    is_writing: rights.has('w') and rights.has('s'),
  }
}

// On btrfs and overlays, this file gives another device number than stat does, so try the path too.
fn Search.look_at_mapping(edit self, mapping: Mapping) {
  if @target.scan.nodes.has(mapping.file) {
    @add(:mapping, mapping.path, mapping.file, mapping.is_writing)
  } else if @target.path_below(mapping.path) is some(below) and not below.ends_with(" (deleted)") {
    @add(:mapping, mapping.path, @target.scan.find(below), mapping.is_writing)
  }
}
