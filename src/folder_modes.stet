// A rescue can't add to a read-only folder, so it unlocks one for a while. It first saves a *chore*
// in the staging folder, so that the mode is put back even if the run is killed.
import bytes { Bytes }
import file_details
import io
import system { FileTime }
import ./lineage
import ./live_tree { LiveTree }
import ./staging { Staging }
import ./tree { Attributes, Id, Mode, Node }

// What a folder of the new tree has to be given back. One that a rescue made gets its time too.
data Chore { inode: Int, seen_at: FileTime, mode: Mode, modified: FileTime? }
Chore is Bytes { is_saved = true }

const chore_suffix = ".chore"

fn Chore.name(self) -> Text { "{@inode}{chore_suffix}" }
pub fn is_chore(name: Str) -> Bool { name.ends_with(chore_suffix) }

fn unlocked(mode: Mode) -> Mode { mode | 0o700 }

// Stages an empty copy of a folder. Its mode and time are left for `restore`, once it's been
// filled.
pub fn stage_unlocked(edit staging: Staging, source: io.Folder, original: Node, path: Str) -> Id {
  Attributes { mode, modified, .. } = original.attributes
  attributes = Attributes { ..original.attributes, mode: unlocked(mode) }
  made = staging.add_folder(source, Node { ..original, attributes }, path)
  chore = Chore { inode: made.id.inode, seen_at: made.version.changed, mode, modified }
  staging.add_note(chore.name(), bytes.encode(chore))
  made.id
}

// Runs `add`, which adds to a folder of the new tree. If that's denied, and the folder is
// read-only, it's run again with the folder unlocked for the moment.
pub fn unlock_if_denied(
  folder: io.Folder,
  staging: Staging,
  add: fn() -> Bool fails io.Error,
) -> Bool {
  add() catch e {
    before = file_details.metadata_of(folder)
    if e.reason != :denied or before.mode == unlocked(before.mode) { fail e }
    chore = Chore {
      inode: before.inode,
      seen_at: before.changed,
      mode: before.mode,
      modified: none,
    }

    staging.save_note(chore.name(), bytes.encode(chore))

    change_folder(folder, unlocked(before.mode))
    is_added = add() catch failure {
      change_folder(folder, before.mode)
      fail failure
    }

    change_folder(folder, before.mode)
    is_added
  }
}

// Does the chores of this run, and of any that was killed.
pub fn restore(new_top: io.Folder, staging: Staging) {
  // One that's torn was never committed, so its folder was never placed.
  chores = staging.folder.list_names()
    .filter(name => is_chore(name))
    .filter_map(name => bytes.try_decode<Chore>(staging.folder.read(name)))
  if chores.is_empty() { return }

  var copied = LiveTree.new(new_top)
  for chore in chores {
    id = Id { ..copied.scan.top, inode: chore.inode }
    folder = copied.open_any_folder(new_top, id) else continue
    if not lineage.existed_by(folder.handle, chore.seen_at) { continue }

    // A mode that someone has set since is left as it is.
    is_unlocked = file_details.metadata_of(folder).mode == unlocked(chore.mode)
    if is_unlocked or chore.modified is not none {
      mode = if is_unlocked { chore.mode } else { none }
      change_folder(folder, mode, chore.modified)
    }
  }
}

fn change_folder(folder: io.Folder, mode: Mode?, modified: FileTime? = none) {
  // It changes the folder itself, and no file in it.
  claim never uses files except [file_details.set_metadata]
  claim before file_details.set_metadata<io.Folder>(_, path, _, _, _, _, _) { path == "" }

  file_details.set_metadata(folder, mode: mode, modified: modified)
}
