import file_details
import system { FakeDisk }
import unix { FileIdentity }
import ./lab

with Fs, Disk, FileInfo, FileControl = FakeDisk.new()

test "a folder with the original's inode number has to have been created when it was" {
  lab.make_data()
  var moved = lab.move_data().original
  switched = FileTime.of(moved.moved_at).to_nanos() else panic("it's recent")
  (born, later) = (switched - 5000, switched + 5000)
  (recorded, found, is_original): (Int?, Int?, Bool) = each(
    (some(born), some(born), true),
    (some(born), some(born - 1), false),
    (some(born), some(later), false),
    (some(born), none, false),
    (none, some(born), true),
    (none, some(later), false),
    (none, none, true),
  )

  inode = FolderId.of(io.Folder.open_to_read("data")).inode
  moved.id = FolderId { inode, created: recorded.map(nanos => FileTime.from_nanos(nanos)) }
  FileInfo.id_of.answer_next(:ok(FileIdentity { mount: 1, created: found }))
  expect (moved.open() is not none) == is_original
}

test "an original that can't be looked at isn't taken to be gone" {
  lab.make_data()
  moved = Original { ..lab.move_data().original, id: FolderId.of(io.Folder.open_to_read("data")) }
  if each(false, true) {
    file_details.chmod("data", 0)
  } else {
    FileInfo.id_of.answer_next(:failed(:other))
  }

  expect moved.open() fails
}
