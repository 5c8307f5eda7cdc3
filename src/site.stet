// The places that a move involves, as absolute paths.
//
// The copy is built in DESTINATION.relocation, and only takes the destination's name once it's
// complete. So no pass, in this run or a later one, can touch a tree that the link leads to.
import file_details
import io
import system
import unix
import ./workspace

pub type Site { pub readonly tree: Path, pub readonly destination: Path, pub readonly link: Path }

// The move can't begin as it was asked for.
pub data Refusal { reason: LogLine }

pub Refusal is Shown {
  fn text(self) -> LogLine { @reason }
}

// For a path that came from the command line, or the real path of one that did.
pub fn operator_path(text: Str) -> Path { system.any_path(text) }

// Resolves the links above a path's last name, which needn't exist and isn't followed.
pub fn absolute(path: Path) -> Path {
  var text = path.display()
  while text.ends_with("/") { _ = text.pop() }
  (parent, name) = match text.cut_last('/') {
    (above, some(last)) => ("{above}/", last)
    (only, none) => ("./", only)
  }

  if name is "" | "." | ".." {
    fail Refusal { reason: "{path.display()} has to end in a name" }
  }

  operator_path("{io.real_path(operator_path(parent)).trim_suffix("/")}/{name}")
}

pub fn state_folder_of(destination: Path) -> Path { "{destination}.relocation" }

spec fn is_below(inner: Path, outer: Path) -> Bool {
  (inner.display() + "/").starts_with(outer.display().trim_suffix("/") + "/")
}

pub fn Site.new(tree: Path, destination: Path, link: Path) -> Site {
  // None of the places that a move changes is in the original, or has the original in it.
  claim if succeeds {
    every place in [result.destination, result.state_folder(), result.link] {
      not is_below(place, result.tree) and not is_below(result.tree, place)
    }
  }

  site = Site {
    tree: operator_path(io.real_path(tree)),
    destination: absolute(destination),
    link: absolute(link),
  }

  if io.stat(site.tree)?.kind != :folder {
    fail Refusal { reason: "{tree.display()} isn't a folder" }
  }

  if io.stat_no_follow(site.link)?.kind != :link {
    fail Refusal { reason: "{link.display()} isn't a symbolic link" }
  }

  places = [site.tree, site.destination, site.state_folder(), site.link].map(path => path.display())
  for i, outer in places {
    for j, inner in places {
      if i != j and "{inner}/".starts_with("{outer.trim_suffix("/")}/") {
        fail Refusal { reason: "{inner} can't be {outer}, or be inside it" }
      }
    }
  }

  site
}

pub fn Site.state_folder(self) -> Path { state_folder_of(@destination) }
pub fn Site.workspace(self) -> Path { "{@state_folder()}/workspace" }
pub fn Site.unfinished_copy(self) -> Path { "{@workspace()}/{workspace.copy_name}" }

// The library warns of a folder that's open to others, but in a way that a log never sees. Another
// user's is still left to it, since it may have to be denied.
pub fn make_private_folder(path: Path) {
  if file_details.metadata(path, false) is some(found)
      and found.kind == :folder
      and (found.mode & 0o077) != 0
      and found.user == Process.user() {
    return Log.line(
      "The folder {path.display()} should be private, but it's open to other users. Run chmod 700 on it."
    )
  }

  io.make_private_folders(path)
}

pub type LinkState = to_original | to_destination | elsewhere

pub fn Site.link_state(self) -> LinkState {
  target = io.stat(@link) else return :elsewhere
  if io.stat(@tree)?.is_same_file(target) == true { return :to_original }
  if io.stat_no_follow(@destination)?.is_same_file(target) == true {
    :to_destination
  } else {
    :elsewhere
  }
}

// Keeps another move of the same link from pausing the writer at the same time. The lock is on the
// link's folder, so it's only held for the pause.
pub fn Site.lock_link(self) -> io.Lock {
  link = @link.display()
  above = link.cut_last('/').0
  folder = operator_path(if above.is_empty() { "/" } else { above })
  io.lock("{folder}/", 1m)
}

pub fn Site.publish_copy(self) { move_folder(@unfinished_copy(), @destination) }
pub fn Site.take_back_copy(self) { move_folder(@destination, @unfinished_copy()) }

// Moving a folder rewrites its `..`, so a read-only one has to be writable for a moment.
fn move_folder(from: Path, to: Path) {
  mode = (file_details.metadata(from, false) else fail io.error(from, :missing)).mode
  if (mode & 0o200) != 0 { return io.rename_new(from, to) }

  file_details.chmod(from, mode | 0o200)
  io.rename_new(from, to)
  file_details.chmod(to, mode)
  io.sync(to)
}
