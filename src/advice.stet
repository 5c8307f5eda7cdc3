// Warnings, none of which stops a move.
import io
import system
import unix
import ./hazards
import ./mirror { size_text }
import ./passes { Look }
import ./processes { ProcessId }
import ./site { Site, operator_path }
import ./tree { Tree }

pub fn print(found: [LogLine]) {
  for warning in found { Log.line("warning: {warning}") }
}

// For the start of a move. The first pass can take hours, which can be used to put them right.
pub fn warnings(site: Site, writer: ProcessId, look: Look) -> List<LogLine> {
  var found = List<LogLine>()
  family = writer.family()
  if hazards.from_parent(family) is some(hazard) { found.push("{hazard}") }
  if hazards.from_earlier_stop(family) is some(hazard) {
    found.push("{hazard}. The link can't be switched while that lasts")
  }

  for hold in look.holds {
    if hold.forbids_switch() {
      found.push("{hold}. The link can't be switched while that lasts")
    }
  }

  if pipes_warning(look.source) is some(warning) { found.push(warning) }
  found.append(stray_links(look.source, site.tree, none))
  if io.stat(site.state_folder())?.device != look.source.top.device {
    found.push(
      "the destination is on another disk. A writer that saves images outside the tree, and then renames or links them in, will fail after the switch"
    )
  }

  if look.has_files_in_ram {
    found.push(
      "a RAM disk doesn't show which files have changed, so the pause has to read all that are on one"
    )
  }

  if FileInfo.disk_space(site.state_folder()) is :ok(space) and space.total > 0 {
    needed = min(look.plan.workload().bytes, dense_size(look.source))
    if needed > space.available {
      found.push(
        "the copy needs about {size_text(needed)}, and the destination has {size_text(space.available)} free"
      )
    }
  }

  found
}

// A process that's waiting to open a pipe has no descriptor for it yet, so /proc can't show it.
fn pipes_warning(source: Tree) -> LogLine? {
  paths = source.paths_where(node => node.id.kind == :pipe)
  var warning: LogLine = "the tree has named pipes: {try paths.first()}"
  for path in paths[1..] { warning.add(", {path}") }
  warning.add(
    ". A viewer that's waiting to open one can't be seen, and would be left with the old one. So stop it until after the switch, or the writer may hang"
  )

  warning
}

// The symbolic links in a scan that don't follow the move. Until there's a `switched_copy`, this
// goes by their text, since those that go through the writer's link still lead to the original.
pub fn stray_links(scan: Tree, original: Path, switched_copy: Path?) -> List<LogLine> {
  var found = List<LogLine>()
  for path in scan.paths_where(node => node.id.kind == :link) {
    id = scan.find(path) else panic("the path came from this tree")
    target = system.decode_file_name(scan.nodes[id].link_target)
    if not target.starts_with("/") and not climbs_out(path, target) { continue }
    if "{target}/".starts_with("{original.display()}/")
        or (switched_copy is some(top)
          and leads_into(operator_path("{top.display()}/{path}"), original)) {
      found.push(
        "the symbolic link {path} leads into the old tree, and will break when that's deleted"
      )
    } else if climbs_out(path, target) {
      found.push(
        "the symbolic link {path} climbs out of the tree, so the copy's may lead somewhere else"
      )
    }
  }

  found
}

// A link that can't be followed, such as one in a loop, leads nowhere.
fn leads_into(link: Path, folder: Path) -> Bool {
  io.is_within(link, folder) catch _ { false }
}

// Whether the text of a link at `path` goes above the top of the tree.
fn climbs_out(path: Str, target: Str) -> Bool {
  if target.starts_with("/") { return false }
  var depth = path.count("/")
  for name in target.split('/') {
    if name == ".." { depth -= 1 } else if name is not "" | "." { depth += 1 }
    if depth < 0 { return true }
  }

  false
}

fn dense_size(source: Tree) -> Int {
  var total = 0
  for id, node in source.nodes {
    if id.kind == :file and not node.is_sparse { total += node.version.size }
  }

  total
}
