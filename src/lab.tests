// Helpers for tests: a data tree, random changes to it, and a plain way to compare two trees that
// shares no code with the program.
import codec
import file_details
import io
import system
import tasks
import ./aftermath { Moved }
import ./ledger { Ledger }
import ./mirror { Mirror, Plan }
import ./original { Original }
import ./processes { ProcessId }
import ./tree { Id }

// With so few names, random steps often meet the same ones.
pub type Name = a | b | c
pub type Spot = top(Name) | inner(Name, Name) | deep(Name, Name, Name)

pub type Step =
  | write(Spot, u8)
  | overwrite_keeping_time(Spot, u8)
  | make_folder(Spot)
  | rename(Spot, Spot)
  | hard_link(Spot, Spot)
  | symlink(Spot, Name)
  | make_pipe(Spot)
  | remove(Spot)
  | set_read_only(Spot, Bool)
  | wait

fn Spot.path(self, top: Path) -> Path {
  match self {
    :top(x) => "{top}/{x.name}"
    :inner(x, y) => "{top}/{x.name}/{y.name}"
    :deep(x, y, z) => "{top}/{x.name}/{y.name}/{z.name}"
  }
}

// Makes data/ with folders, files and links, so that most steps find something to act on.
pub fn make_data() {
  io.make_folders("data/a/a")
  io.make_folders("data/b")
  io.save("data/a/a/a", "first frame")
  io.save("data/a/b", "second frame")
  file_details.make_hard_link("data/a/b", "data/b/c")
  file_details.make_symlink("a/a", "data/c")
  let_time_pass()
}

// Waits until the latest changes count as settled.
pub fn let_time_pass() { _ = tasks.sleep(3s) }

fn is_file(spot: Spot, top: Path) -> Bool { io.stat_no_follow(spot.path(top))?.kind == :file }

// A step that the system refuses, such as a rename of nothing, does nothing.
pub fn Step.perform(self, top: Path = "data") {
  @try_to_perform(top) catch _ {}
}

fn Step.try_to_perform(self, top: Path) {
  match self {
    :write(spot, byte) => if is_file(spot, top) or not io.exists(spot.path(top)) {
      io.open_to_write(spot.path(top)).add([byte])
    }
    :overwrite_keeping_time(spot, byte) => if is_file(spot, top) {
      before = file_details.metadata(spot.path(top), false) else return
      io.open_to_write(spot.path(top)).write_at(0, [byte])
      file_details.set_times(spot.path(top), before.modified, before.accessed)
    }
    :make_folder(spot) => io.make_folders(spot.path(top))
    :rename(from, to) => io.rename(from.path(top), to.path(top))
    :hard_link(from, to) => file_details.make_hard_link(from.path(top), to.path(top))
    :symlink(spot, name) => file_details.make_symlink(system.any_path(name.name), spot.path(top))
    :make_pipe(spot) => file_details.make_pipe(spot.path(top), 0o640)
    :remove(spot) => io.remove_tree(spot.path(top))
    :set_read_only(spot, is_on) =>
      file_details.chmod(spot.path(top), if is_on { 0o555 } else { 0o750 })
    :wait => let_time_pass()
  }
}

// One line for each path, with all that a faithful copy has to keep.
pub fn describe(top: Path) -> List<Text> {
  folder = io.Folder.open_to_read(top)
  var first_names = Map<Int, Text>()
  paths = [Text()] + folder.walk(_ => true).map(entry => entry.name)
  paths.map(path => {
    about = file_details.metadata_in(folder, path) else panic("it was just listed")
    contents = match about.kind {
      :file => folder.read(path)
      :link => file_details.link_target_in(folder, path)
      else => []
    }

    same_as = first_names.get_or_insert(about.inode, path)
    "/{path} = /{same_as}: {about.kind} {about.mode} {about.user} {about.modified} {codec.hex(contents)}"
  })
}

// One line for each path, which differs after any change to it, even one that was undone.
pub fn change_times(top: Path) -> List<Text> {
  folder = io.Folder.open_to_read(top)
  ([Text()] + folder.walk(_ => true).map(entry => entry.name)).map(path => {
    about = file_details.metadata_in(folder, path) else panic("it was just listed")
    "/{path} = {about.inode}: {about.changed}"
  })
}

// Makes data/, and a mirror in work/ that has copied none of it yet.
pub fn new_mirror() -> Mirror {
  make_data()
  io.make_folders("work")
  Mirror.open("work", Ledger {})
}

// Runs a pass in which `meanwhile` comes between the scan and the copy, and returns its plan.
pub fn run_pass(
  edit mirror: Mirror,
  meanwhile: [Step] = [],
  being_written: Set<Id> = Set(),
) -> Plan {
  top = io.Folder.open_to_read("data")
  began = Clock.now()
  source = tree.scan(top)
  plan = mirror.plan(source, began, being_written)
  for step in meanwhile { step.perform() }
  _ = mirror.apply(top, source, plan, 1m, (_, _) => {})
  plan
}

// Makes data/, and a mirror whose first pass has copied it to work/tree.
pub fn mirrored() -> Mirror {
  var mirror = new_mirror()
  _ = run_pass(edit mirror)
  mirror
}

// Copies data/ to new/ as a move would, with its ledger, and returns just after the switch.
pub fn move_data() -> Moved {
  io.make_folders("new.relocation/workspace")
  var mirror = Mirror.open("new.relocation/workspace", Ledger {})
  frozen_at = Clock.now()
  _ = run_pass(edit mirror)
  io.save("new.relocation/ledger", mirror.ledger().encode())
  io.rename("new.relocation/workspace/tree", "new")
  io.remove("new.relocation/workspace")
  let_time_pass()
  writer = ProcessId { pid: 50, start_time: 0 }
  original = Original { path: "/here/data", id: none, moved_at: frozen_at }
  Moved { original, destination: "/here/new", writer, frozen_at }
}

// Changes a file's first byte, as a bad disk would.
pub fn damage(path: Path) {
  before = file_details.metadata(path, false) else panic("the test made it")
  io.open_to_write(path).write_at(0, "?")
  file_details.set_times(path, before.modified, before.accessed)
}

// The bytes of each regular file, by path.
pub fn files_in(top: Path) -> Map<Text, List<u8>> {
  folder = io.Folder.open_to_read(top)
  paths = folder.walk(_ => true).map(entry => entry.name)
  Map.of_pairs(paths.filter_map(path => if file_details.metadata_in(folder, path)?.kind == :file {
    (copy path, folder.read(path))
  } else {
    none
  }))
}
