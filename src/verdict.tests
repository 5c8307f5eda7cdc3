import ./tree { Attributes, Version }

const id = Id { device: 1, inode: 1, kind: :file }

// Times are in seconds, and the switch was at 100.
fn judged(
  modified: Int,
  changed: Int,
  counterparts: [Counterpart],
  is_busy: Bool = false,
) -> Verdict {
  original = Node {
    id,
    version: Version { size: 1, changed: FileTime.from_seconds(changed) },
    attributes: Attributes {
      mode: 0,
      user: 0,
      group: 0,
      modified: FileTime.from_seconds(modified),
    },
    accessed: FileTime.from_seconds(0),
    is_sparse: false,
  }

  place = Place { folder: id, name: "a" }
  Finding { path: "a", place, original, is_busy, counterparts }.verdict(Moment.from_seconds(100))
}

fn at_path(modified: Int, has_bytes: Bool = false) -> Counterpart {
  Counterpart { id, has_bytes, is_at_same_path: true, modified: FileTime.from_seconds(modified) }
}

fn renamed(modified: Int, has_bytes: Bool = false) -> Counterpart {
  Counterpart { ..at_path(modified, has_bytes), is_at_same_path: false }
}

test "the verdict is the first that fits" {
  expect judged(50, 50, [at_path(50, true)], is_busy: true) == :late
  expect judged(101, 101, [at_path(50), renamed(200, true)]) == :safe
  expect judged(50, 101, [at_path(50)]) == :late and judged(50, 101, []) == :late
  expect judged(50, 50, [at_path(200), renamed(50)]) == :damaged
  expect judged(50, 50, [at_path(200), renamed(200)]) == :edited
  expect judged(50, 50, [renamed(200)]) == :missing and judged(50, 50, []) == :missing
}

test "the moment of the switch isn't after it" {
  expect judged(50, 100, [at_path(100)]) == :damaged and judged(50, 100, [at_path(101)]) == :edited
}

test "a copy of a file that's dated far in the future is damaged, and not edited" {
  expect judged(1 << 40, 50, [at_path(1 << 40)]) == :damaged
}
