// Helpers for tests: a data tree, random changes to it, and a plain way to compare two trees that
// shares no code with the program.
import codec
import file_details
import io
import system
import tasks

// With so few names, random steps often meet the same ones.
pub type Name = a | b | c
pub type Spot = top(Name) | inner(Name, Name) | deep(Name, Name, Name)

pub type Step =
  | write(Spot, u8)
  | overwrite_keeping_time(Spot, u8)
  | make_folder(Spot)
  | rename(Spot, Spot)
  | hard_link(Spot, Spot)
  | symlink(Spot, Name)
  | make_pipe(Spot)
  | remove(Spot)
  | set_read_only(Spot, Bool)
  | wait

fn Spot.path(self) -> Path {
  match self {
    :top(x) => "data/{x.name}"
    :inner(x, y) => "data/{x.name}/{y.name}"
    :deep(x, y, z) => "data/{x.name}/{y.name}/{z.name}"
  }
}

// Makes data/ with folders, files and links, so that most steps find something to act on.
pub fn make_data() {
  io.make_folders("data/a/a")
  io.make_folders("data/b")
  io.save("data/a/a/a", "first frame")
  io.save("data/a/b", "second frame")
  file_details.make_hard_link("data/a/b", "data/b/c")
  file_details.make_symlink("a/a", "data/c")
  let_time_pass()
}

// Waits until the latest changes count as settled.
pub fn let_time_pass() { _ = tasks.sleep(3s) }

fn is_file(spot: Spot) -> Bool { io.stat_no_follow(spot.path())?.kind == :file }

// A step that the system refuses, such as a rename of nothing, does nothing.
pub fn Step.perform(self) {
  @try_to_perform() catch _ {}
}

fn Step.try_to_perform(self) {
  match self {
    :write(spot, byte) => if is_file(spot) or not io.exists(spot.path()) {
      io.open_to_write(spot.path()).add([byte])
    }
    :overwrite_keeping_time(spot, byte) => if is_file(spot) {
      before = file_details.metadata(spot.path(), false) else return
      io.open_to_write(spot.path()).write_at(0, [byte])
      file_details.set_times(spot.path(), before.modified, before.accessed)
    }
    :make_folder(spot) => io.make_folders(spot.path())
    :rename(from, to) => io.rename(from.path(), to.path())
    :hard_link(from, to) => file_details.make_hard_link(from.path(), to.path())
    :symlink(spot, name) => file_details.make_symlink(system.any_path(name.name), spot.path())
    :make_pipe(spot) => file_details.make_pipe(spot.path(), 0o640)
    :remove(spot) => io.remove_tree(spot.path())
    :set_read_only(spot, is_on) =>
      file_details.chmod(spot.path(), if is_on { 0o555 } else { 0o750 })
    :wait => let_time_pass()
  }
}

// One line for each path, with all that a faithful copy has to keep.
pub fn describe(top: Path) -> List<Text> {
  folder = io.Folder.open_to_read(top)
  var first_names = Map<Int, Text>()
  paths = [Text()] + folder.walk(_ => true).map(entry => entry.name)
  paths.map(path => {
    about = file_details.metadata_in(folder, path) else panic("it was just listed")
    contents = match about.kind {
      :file => folder.read(path)
      :link => file_details.link_target_in(folder, path)
      else => []
    }

    same_as = first_names.get_or_insert(about.inode, path)
    "/{path} = /{same_as}: {about.kind} {about.mode} {about.user} {about.modified} {codec.hex(contents)}"
  })
}

// One line for each path, which differs after any change to it, even one that was undone.
pub fn change_times(top: Path) -> List<Text> {
  folder = io.Folder.open_to_read(top)
  ([Text()] + folder.walk(_ => true).map(entry => entry.name)).map(path => {
    about = file_details.metadata_in(folder, path) else panic("it was just listed")
    "/{path} = {about.inode}: {about.changed}"
  })
}
