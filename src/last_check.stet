// The check that has the last word before the switch. It takes nothing from the mirror's plans, and
// compares the scan of the frozen source with what was read back from the destination.
import ./ledger { Replica }
import ./tree { Id, Node, Place, Tree }
import ./workspace { copy_name }

pub type Difference =
  | disturbed(Text)  // The source changed here while it was scanned.
  | entries(Id)      // This folder's replica has other names, or they lead to other nodes.
  | node(Id)         // This node's replica is missing, out of date or shared with another.

// The replica holds the scanned version of `original`, and has its kind, owner, mode and time.
pub spec fn is_replicated(original: Node, replica: Replica?, image: Tree) -> Bool {
  replica is some(known)
    and known.version == original.version
    and image.nodes.get(known.id) is some(node)
    and node.id.kind == original.id.kind
    and node.attributes == original.attributes
    and node.link_target == original.link_target
    and (original.id.kind != :file or node.version.size == original.version.size)
}

// The folder's replica has as many entries, and each name leads to the replica of the same node.
pub spec fn is_listed(
  folder: Id,
  entries: Map<Text, Id>,
  replicas: Map<Id, Replica>,
  image: Tree,
) -> Bool {
  replicas.get(folder) is some(known)
    and image.folders.get(known.id) is some(listing)
    and listing.entries.size == entries.size
    and every name, id in entries {
      replicas.get(id) is some(child) and listing.entries.get(name) == child.id
    }
}

// Returns none if the copy is complete.
pub fn first_difference(source: Tree, image: Tree, replicas: Map<Id, Replica>) -> Difference? {
  claim if result is none {
    source.disturbed_at is none
      and replicas.get(source.top) is some(top)
      and image.folders.get(image.top)?.entries.get(copy_name) == top.id
  }

  claim if result is none {
    every id, node in source.nodes { is_replicated(node, replicas.get(id), image) }
  }

  claim if result is none {
    every id, listing in source.folders { is_listed(id, listing.entries, replicas, image) }
  }

  // Two separate files never become one, where a write to either would overwrite the other.
  claim if result is none {
    every one, _ in source.nodes {
      every other, _ in source.nodes {
        if one != other { replicas.get(one)?.id != replicas.get(other)?.id }
      }
    }
  }

  top = replicas.get(source.top) else return :node(source.top)
  if image.folders.get(image.top)?.entries.get(copy_name) != top.id { return :node(source.top) }

  if first_stale_node(source, image, replicas) is some(id) { return :node(id) }
  if has_shared_replica(replicas) { return :node(source.top) }
  for id, listing in source.folders {
    if not has_same_entries(id, listing.entries, replicas, image) { return :entries(id) }
  }

  // This comes last, so that a pass under a busy writer still times the check for the forecast.
  if source.disturbed_at is some(path) { return :disturbed(path) }
  none
}

fn first_stale_node(source: Tree, image: Tree, replicas: Map<Id, Replica>) -> Id? {
  claim (result is none)
    == every id, node in source.nodes { is_replicated(node, replicas.get(id), image) }

  for id, original in source.nodes {
    invariant every done, node in source.nodes {
      _rest.has(done) or is_replicated(node, replicas.get(done), image)
    }

    replica = replicas.get(id) else return id
    node = image.nodes.get(replica.id) else return id
    if replica.version != original.version or node.id.kind != original.id.kind { return id }
    if node.attributes != original.attributes or node.link_target != original.link_target {
      return id
    }

    // A folder's size depends on its disk and its history.
    if original.id.kind == :file and node.version.size != original.version.size { return id }
  }

  none
}

fn has_shared_replica(replicas: Map<Id, Replica>) -> Bool {
  claim if not result {
    every one, first in replicas {
      every other, second in replicas { one == other or first.id != second.id }
    }
  }

  var originals = Map<Id, Id>()
  for id, replica in replicas {
    invariant every done, known in replicas { _rest.has(done) or originals.get(known.id) == done }

    if originals.has(replica.id) { return true }
    originals[replica.id] = id
  }

  false
}

fn has_same_entries(
  folder: Id,
  entries: Map<Text, Id>,
  replicas: Map<Id, Replica>,
  image: Tree,
) -> Bool {
  claim result == is_listed(folder, entries, replicas, image)

  replica = replicas.get(folder) else return false
  present = image.folders.get(replica.id) else return false
  present.entries.size == entries.size
    and entries.all(
      (name, id) => replicas.get(id) is some(child) and present.entries.get(name) == child.id
    )
}

// Returns the path in the source where the difference is.
pub fn Difference.path(self, source: Tree) -> Text {
  match self {
    :disturbed(path) => if path.is_empty() { "." } else { path }
    :entries(id) | :node(id) =>
      source.paths_where(node => node.id == id).first() else panic("the id came from this tree")
  }
}
