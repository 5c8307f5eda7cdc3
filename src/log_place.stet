// Where a log may be kept. Adding to a file in either tree would change the data, and a move may
// replace or remove any of its own names.
import file_details
import io
import system
import unix
import ./journal
import ./live_tree { LiveTree }
import ./logbook
import ./original
import ./site { Refusal, operator_path }
import ./switch
import ./tree as trees

// The paths are as the manager gave them. They haven't been checked yet, since the log has to say
// what's wrong with them.
pub fn check(log: Path, tree: Path, destination: Path, link: Path) {
  claim never uses files except [files.read]

  existing = file_details.metadata(log, true) catch e { fail logbook.unusable(log, "{e.reason}") }

  // Without an answer, the log might be in a tree. The failure may be about any of the paths.
  found = objection(log, existing, places_to_avoid(tree, destination, link)) catch io.Error(e) {
    fail logbook.unusable(log, "couldn't check that it's outside the trees: {e}")
  }

  if found is some(reason) { fail logbook.unusable(log, reason) }
}

fn places_to_avoid(tree: Path, destination: Path, link: Path) -> List<Path> {
  // If TREE is mistyped, the link still leads to the images.
  var places: List<Path> = [tree, destination, link]
  if if_found(() => site.absolute(link)) is some(full) { places.push(switch.staged(full)) }
  if if_found(() => site.absolute(destination)) is some(full) {
    state_folder = site.state_folder_of(full)
    places.push(state_folder)
    if recorded_original(state_folder) is some(path) { places.push(path) }
  }

  places
}

// After the switch, only the journal may know where the original is. If it can't be read, the move
// will say why.
fn recorded_original(state_folder: Path) -> Path? {
  {
    // Reading a pipe or a device might never end.
    if io.stat(journal.journal_path(state_folder))?.kind != :file { return none }
    original.path_in_journal(state_folder)
  } catch _ {
    none
  }
}

fn objection(log: Path, existing: unix.Metadata?, places: [Path]) -> LogLine? {
  // Opening a link that leads to nothing would create its target.
  target = match Disk.save_target(log) {
    :same => log
    :other(path) => operator_path(path)
  }

  for place in places {
    // Only a failure that's about the place may be passed over.
    if if_found(() => io.is_within(place, place)) is none { continue }
    if io.is_within(target, place)
        or (existing is some(file)
          and file.kind == :file
          and file.links > 1
          and has_name_in(place, trees.id_of(file))) {
      return "that would change {place.display()}"
    }
  }

  if existing?.kind == :file
      and (io.is_same_file(log, "/proc/self/fd/1") or io.is_same_file(log, "/proc/self/fd/2")) {
    return "the output already goes there, so it would get each line twice"
  }

  none
}

fn has_name_in(folder: Path, file: trees.Id) -> Bool {
  io.stat(folder)?.kind == :folder and LiveTree(io.Folder.open_to_read(folder)).scan.nodes.has(file)
}

// Returns none if a path that `look` uses leads nowhere. The move will then fail, and say why.
fn if_found<T: Owned>(look: fn() -> T fails io.Error | Refusal) -> T? {
  look() catch e {
    if e is io.Error { reason: :missing | :not_folder | :invalid | :denied, .. } | Refusal(_) {
      return none
    }

    fail e
  }
}
