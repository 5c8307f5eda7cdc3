// Copies ACLs and users' own attributes. Without its ACL a copy's mode means something else, and
// the writer may be locked out. Others, such as SELinux labels, belong to the disk that they're on.
import io
import system { FsError, OpenFile }
import unix

const acl_names: List<Text> = ["system.posix_acl_access", "system.posix_acl_default"]

// Setting an ACL that has only its header removes it.
const empty_acl: [u8] = [2, 0, 0, 0]

// Returns users' attributes first, since an ACL may take away the right to set them.
fn names_of(file: OpenFile) -> List<Text> {
  names = match FileInfo.read_attributes(file) {
    :ok(found) => found.map(name => system.decode_file_name(name))
    :failed(:unsupported) => return []
    :failed(reason) => fail reason
  }

  names.filter(name => name.starts_with("user.")) + names.filter(name => acl_names.has(name))
}

fn set(file: OpenFile, name: Str, value: [u8]) {
  if FileControl.set_attribute(file, name, value) is :failed(reason) { fail reason }
}

// Returns false if `to` has an attribute that `from` lacks, and that can't be removed. `path` is
// `from`'s, for an error.
pub fn mirror(from: OpenFile, to: OpenFile, path: Str) -> Bool {
  match_up(from, to) catch reason {
    fail io.Error { path: "the ACL or extended attributes of {path}", reason }
  }
}

fn match_up(from: OpenFile, to: OpenFile) -> Bool fails FsError {
  wanted = names_of(from)
  for name in names_of(to) {
    if wanted.has(name) { continue }
    if not acl_names.has(name) { return false }
    set(to, name, empty_acl)
  }

  for name in wanted {
    match FileInfo.get_attribute(from, name) {
      :ok(value) => set(to, name, value)
      :failed(:missing) => {}  // Its removal gave the file a new version, for the next pass.
      :failed(reason) => fail reason
    }
  }

  true
}
