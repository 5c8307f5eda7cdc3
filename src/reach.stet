// Checks that the writer could follow the link once it's switched. The manager may well be root,
// and see a disk that the writer can't. The switch would then succeed, and every later image would
// fail.
import file_details
import io
import unix
import ./site { Refusal, operator_path }

data Credentials { user: Int, groups: List<Int> }

// Reads /proc/PID/status. The fourth id on a line is the one that's used for files.
fn parse_credentials(status: [u8]) -> Credentials? {
  var user: Int? = none, groups = List<Int>()
  for line in status.split('\n') {
    match line.words().list() {
      [label, _, _, _, id] if label == "Uid:" => user = id.to_int()
      [label, _, _, _, id] if label == "Gid:" => groups.push(try id.to_int())
      [label, ..] if label == "Groups:" => groups.append(line.words().filter_map(id => id.to_int()))
      else => {}
    }
  }

  Credentials { user: try user, groups }
}

fn Credentials.may_enter(self, folder: unix.Metadata) -> Bool {
  bit = if folder.user == @user { 0o100 } else if @groups.has(folder.group) { 0o010 } else { 0o001 }
  @user == 0 or (folder.mode & bit) != 0
}

// An ACL may let in someone whom the mode doesn't, so such a folder gets the benefit of the doubt.
fn has_acl(folder: Path) -> Bool {
  (file_details.attributes(io.open(folder)) catch io.Error { reason: :unsupported, .. } {
    return false
  }).any(name => name == "system.posix_acl_access")
}

// `destination` is absolute, and has no links above it.
pub fn check(pid: Int, destination: Path) {
  status: Path = "/proc/{pid}/status"
  credentials = parse_credentials(io.read(status)) else fail io.error(status, :invalid)
  path = destination.display()
  for at, byte in path.bytes {
    if byte != '/' { continue }
    folder = operator_path(path[..max(at, 1)])
    metadata = file_details.metadata(folder, true) else fail io.error(folder, :missing)
    if not credentials.may_enter(metadata) and not has_acl(folder) {
      fail Refusal {
        reason: "the writer's user, {credentials.user}, may not enter {folder.display()}",
      }
    }
  }

  // A writer in a container has mounts of its own.
  parent = "{path.cut_last('/').0}/"
  seen = io.stat(operator_path("/proc/{pid}/root{parent}")) catch io.Error { reason: :denied, .. } {
    fail Refusal { reason: "process {pid} can't be inspected, which takes its own user or root" }
  }

  if not (seen is some(theirs) and io.stat(operator_path(parent))?.is_same_file(theirs) == true) {
    fail Refusal { reason: "the writer has other mounts, and doesn't see the same {parent}" }
  }
}
