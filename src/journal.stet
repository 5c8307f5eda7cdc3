// What a move has saved beside its destination, and what the next run makes of it after a crash.
//
// The link is the truth about whether the switch happened. The journal says whose folder this is,
// who may be frozen, and how to recognize the published copy.
import io
import json { Json }
import system { FileTime }
import ./processes { ProcessId }
import ./site { LinkState, Refusal, Site }
import ./tree { FolderId, Id, Tree }

// Describes the copy as it was when it was found to be complete.
pub data Seal {
  inode: Int,
  modified: FileTime,          // of its top, whose ctime changes when it's published
  newest_change: FileTime,     // the latest ctime in it
  frozen_at: Moment,           // A change to the original after this isn't in the copy.
  original: FolderId? = none,  // what it's a copy of, which earlier releases didn't save
}

pub type Phase = copying | pausing | switching(Seal) | switched(Seal)

pub data Entry { tree: Text, link: Text, writer: ProcessId, phase: Phase }
pub Entry is Json { is_saved = true }

pub fn Seal.of(image: Tree, top: Id, frozen_at: Moment, original: FolderId) -> Seal {
  var newest_change = image.nodes[top].version.changed
  for _, node in image.nodes { newest_change = max(newest_change, node.version.changed) }
  Seal {
    inode: top.inode,
    modified: image.nodes[top].attributes.modified,
    newest_change,
    frozen_at,
    original,
  }
}

fn Seal.is_intact(self, published: Tree) -> Bool {
  published.disturbed_at is none and published.nodes.all((id, node) => {
    if id == published.top {
      node.attributes.modified == @modified
    } else {
      node.version.changed <= @newest_change
    }
  })
}

pub fn Phase.seal(self) -> Seal? {
  match self {
    :copying | :pausing => none
    :switching(seal) | :switched(seal) => seal
  }
}

pub fn journal_path(state_folder: Path) -> Path { "{state_folder}/journal.json" }

pub fn read(state_folder: Path) -> Entry? {
  path = journal_path(state_folder)
  saved = io.read(path) catch io.Error { reason: :missing, .. } { return none }
  json.decode_saved<Entry>(saved) catch e {
    fail Refusal { reason: "{path.display()} is damaged: {e}" }
  }
}

pub fn write(site: Site, writer: ProcessId, phase: Phase) {
  entry = Entry { tree: site.tree.display(), link: site.link.display(), writer, phase }
  io.save(journal_path(site.state_folder()), json.encode(entry))
}

pub type DestinationState =
  | absent
  | unused_copy  // ours, and nothing has written to it since it was published
  | used_copy    // ours, and it may have the only copy of some images
  | foreign

pub fn destination_state(site: Site, phase: Phase?, link: LinkState) -> DestinationState {
  found = io.stat_no_follow(site.destination) else return :absent
  seal = phase?.seal() else return :foreign
  if found.kind != :folder or found.inode != seal.inode { return :foreign }
  if link == :to_destination or phase is some(:switched(_)) { return :used_copy }
  if seal.is_intact(tree.scan(io.Folder.open_to_read(site.destination))) {
    :unused_copy
  } else {
    :used_copy
  }
}

pub table Objection | message: LogLine {
  stray_link        | "the link doesn't lead to the tree"
  destination_taken | "the destination already exists, and has to be a new name"
  switched_back     | "the link leads to the original again, but the destination has been in use, so merge the two by hand"
}

pub type NextStep = copy_on | take_back | finish | refuse(Objection)

pub table next_step(link: LinkState, destination: DestinationState) -> NextStep {
  :to_original    | :absent                    => :copy_on
  :to_original    | :unused_copy               => :take_back
  :to_original    | :used_copy                 => :refuse(:switched_back)
  :to_original    | :foreign                   => :refuse(:destination_taken)
  :to_destination | :unused_copy or :used_copy => :finish
  _               | _                          => :refuse(:stray_link)
}

// Passes overwrite and delete in the copy. So they never get a folder that the link leads to, that
// may have new images or that's someone else's.
claim every link: LinkState, destination: DestinationState {
  if next_step(link, destination) is :take_back {
    link != :to_destination and destination == :unused_copy
  }
}

// A move is never reported as done while the writer still uses the original.
claim every link: LinkState, destination: DestinationState {
  if next_step(link, destination) is :finish { link == :to_destination and destination != :foreign }
}
