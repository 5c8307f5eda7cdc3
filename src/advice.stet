// Warnings for the start of a move. None of them stops it, but the first pass can take hours, and
// that time can be used to put them right.
import system
import unix
import ./mirror { size_text }
import ./passes { Look }
import ./site { Site }
import ./tree { Tree }

pub fn warnings(site: Site, look: Look) -> List<LogLine> {
  var found = List<LogLine>()
  for hold in look.holds {
    if hold.forbids_switch() {
      found.push("{hold}. The link can't be switched while that lasts")
    }
  }

  for path in look.source.paths_where(node => node.id.kind == :link) {
    id = look.source.find(path) else panic("the path came from this tree")
    target = system.decode_file_name(look.source.nodes[id].link_target)
    if "{target}/".starts_with("{site.tree.display()}/") {
      found.push("the symbolic link {path} names the old tree, and will still lead there")
    } else if climbs_out(path, target) {
      found.push("the symbolic link {path} climbs out of the tree, and will lead somewhere else")
    }
  }

  if look.has_files_in_ram {
    found.push(
      "a RAM disk doesn't show which files have changed, so the pause has to read all that are on one"
    )
  }

  if FileInfo.disk_space(site.state_folder()) is :ok(space) and space.total > 0 {
    needed = min(look.plan.workload().bytes, dense_size(look.source))
    if needed > space.available {
      found.push(
        "the copy needs about {size_text(needed)}, and the destination has {size_text(space.available)} free"
      )
    }
  }

  found
}

// Whether the text of a link at `path` goes above the top of the tree.
fn climbs_out(path: Str, target: Str) -> Bool {
  if target.starts_with("/") { return false }
  var depth = path.count("/")
  for name in target.split('/') {
    if name == ".." { depth -= 1 } else if name is not "" | "." { depth += 1 }
    if depth < 0 { return true }
  }

  false
}

fn dense_size(source: Tree) -> Int {
  var total = 0
  for id, node in source.nodes {
    if id.kind == :file and not node.is_sparse { total += node.version.size }
  }

  total
}
