// Whether the original of a file is still needed, given what has been found out about it.
import system { FileTime }
import ./tree { Id, Node, Place }

// In the order of the summary.
pub type Verdict = safe | edited | late | damaged | missing

pub fn Verdict.needs_original(self) -> Bool { self is :late | :damaged | :missing }

// A regular file in the new tree that was made for an original, or is at its path.
pub data Counterpart {
  id: Id,
  has_bytes: Bool,  // It begins with all of the original's.
  is_at_same_path: Bool,
  modified: FileTime,
}

// One name of a regular file in the original.
pub data Finding {
  path: Text,
  place: Place,
  original: Node,
  is_busy: Bool = false,  // It was open for writing, or changed while it was judged.
  counterparts: List<Counterpart> = [],
}

pub fn Finding.verdict(self, frozen_at: Moment) -> Verdict {
  claim (result == :safe) == (not @is_busy and any found in @counterparts { found.has_bytes })

  // Bytes are only given up if someone has replaced them since the switch. So a copy that has
  // rotted never passes for an edit, and nor does one that a late write to the original has left
  // behind.
  claim if result == :edited {
    not @is_busy
      and @original.version.changed <= FileTime.of(frozen_at)
      and any found in @counterparts { found.is_at_same_path }
      and every found in @counterparts {
        found.modified > FileTime.of(frozen_at) and found.modified != @original.attributes.modified
      }
  }

  if @is_busy { return :late }
  if @counterparts.any(found => found.has_bytes) { return :safe }
  if @original.has_changed_since(frozen_at) { return :late }
  if @counterparts.any(found => {
    found.modified == @original.attributes.modified or found.modified <= FileTime.of(frozen_at)
  }) {
    return :damaged
  }

  if @counterparts.any(found => found.is_at_same_path) { :edited } else { :missing }
}
