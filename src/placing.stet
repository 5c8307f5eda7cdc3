// Gives what a rescue has staged a name in the new tree, which is in use. Nothing there is
// replaced.
import io
import system
import ./folder_modes
import ./live_tree { LiveTree }
import ./staging { Staging }
import ./tree { Id, Place }

pub type NewTree {
  pub readonly top: io.Folder,  // opened to edit
  pub readonly live: LiveTree,
  placed: Set<Id> = Set(),  // staged files that may have a name here
}

pub fn NewTree.new(take top: io.Folder, take live: LiveTree) -> NewTree { NewTree { top, live } }

pub fn NewTree.note_placed(edit self, file: Id) { @placed.add(file) }
pub fn NewTree.may_have_placed(self, file: Id) -> Bool { @placed.has(file) }

// Opens a folder, even if the writer has moved it to another since the last scan.
pub fn NewTree.find_folder(edit self, id: Id) -> io.Folder? {
  if @live.open_any_folder(@top, id) is some(opened) { return opened }
  @live = LiveTree.new(@top)
  @live.open_any_folder(@top, id)
}

// Places the file that was staged for `path`, and returns its path in the new tree.
pub fn NewTree.place_file(edit self, from: Staging, path: Str, wanted: Place) -> Text {
  (place, _) = @place(from, path, wanted, (_, _) => false)
  @live.path_to(place)
}

// The same for a folder, whose id it returns. A folder that already has the wanted name will do
// instead, and so will one that was `made_earlier` for the same original.
pub fn NewTree.place_folder(
  edit self,
  from: Staging,
  path: Str,
  wanted: Place,
  made_earlier: [Id],
) -> Id {
  (place, id) = @place(from, path, wanted, (name, holder) => {
    made_earlier.has(holder) or (holder.kind == :folder and name == wanted.name)
  })

  @live.note(id, place)
  id
}

// Gives what was staged for `path` the wanted name, or else the first free one in that folder. It
// stops early at a name whose holder `will_do`. Returns the place and its holder.
fn NewTree.place(
  edit self,
  from: Staging,
  path: Str,
  wanted: Place,
  will_do: fn(Str, Id) -> Bool,
) -> (Place, Id) {
  staged_name = staging.name_for(path)
  made = tree.id_in(from.folder, staged_name) else fail from.folder.error(staged_name, :missing)
  into = @find_folder(wanted.folder)
    else fail io.Error { path: "the new tree's folder for {path}", reason: :changed }

  if made.kind == :file { @note_placed(made) }
  var number = 0
  loop {
    name = name_to_try(wanted.name, number)
    is_renamed = tree.id_in(into, name) is none
      and folder_modes.unlock_if_denied(
        into,
        from,
        () => rename_if_free(from, staged_name, into, name),
      )
    holder = if is_renamed { made } else { tree.id_in(into, name) }

    // On NFS a rename is a link and then a removal, so a killed run may have left both names.
    if holder is some(id) and (id == made or will_do(name, id)) {
      if not is_renamed { from.remove(staged_name) }

      // Or a power cut could undo this, and keep what's then put in the folder.
      if id.kind == :folder { into.sync() }
      return (Place { folder: wanted.folder, name }, id)
    }

    number += 1
  }
}

// The kernel checks the name and renames in one step, so nothing is replaced.
fn rename_if_free(from: Staging, staged_name: Str, into: io.Folder, name: Str) -> Bool {
  claim never uses files except [io.Folder.rename_new]
  claim before io.Folder.rename_new(source, _, _, _, _) { identical(source, from.folder) }

  from.folder.rename_new(
    staged_name,
    name,
    durable: false,
    into: into,
  ) catch io.Error { reason: :exists, .. } {
    return false
  }

  true
}

const max_name_bytes = 255  // NAME_MAX

// NAME, NAME.rescued, NAME.rescued-2 and so on.
fn name_to_try(own_name: Str, number: Int) -> Text {
  if number == 0 { return own_name }
  suffix = if number == 1 { ".rescued" } else { ".rescued-{number}" }
  var name = Text(own_name)
  while system.raw_name_bytes(name).size + suffix.size > max_name_bytes { _ = name.pop() }
  name + suffix
}
