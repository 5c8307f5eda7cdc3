import system { FakeDisk }
import ./contents { Corrupted }
import ./lab
import ./lineage { Lineage }
import ./tree { Tree }

with Fs, Disk, FileInfo, FileControl = FakeDisk.new()

fn scan(path: Path) -> Tree { tree.scan(io.Folder.open_to_read(path)) }
fn Tree.at(self, path: Str) -> Node { @nodes[@find(path) else panic("the test made it")] }

fn open_staging() -> Staging {
  for folder in ["new", "state"] { io.make_folders(system.any_path(folder)) }
  (original, copied) = (scan("data"), scan("new"))
  Staging.open(
    io.Folder.open_to_edit("state"),
    original.nodes[original.top],
    copied.nodes[copied.top],
  )
}

fn recorded_copies(original: Node) -> List<Id> {
  lineage = Lineage.read("state", scan("data"), scan("new"))
  lineage.records_of(original.id).map(record => record.replica.id)
}

test "a copy has its original's attributes and names, and each run's commit is on record" {
  lab.make_data()
  file_details.chmod("data/a/b", 0o440)
  original = scan("data").at("a/b")
  var made = List<Id>()
  for paths in [[Text("a/b"), "b/c"], ["again", "and again"]] {
    var staging = open_staging()
    id = staging.add_file(io.open("data/a/b"), original, paths) else panic("it hasn't changed")
    expect recorded_copies(original) == made
    staging.commit()
    made.push(id)
    expect recorded_copies(original) == made

    for path in paths {
      node = scan("state/rescuing").at(name_for(path))
      expect node.id == id and node.attributes == original.attributes
      expect staging.folder.read(name_for(path)) == "second frame"
    }
  }
}

test "a file that has changed since its scan leaves no copy" {
  lab.make_data()
  var staging = open_staging()
  original = scan("data").at("a/b")
  lab.damage("data/a/b")
  expect staging.add_file(io.open("data/a/b"), original, ["a/b"]) is none
  expect staging.folder.list_names().is_empty()
}

test "a copy that doesn't read back isn't put on record" {
  lab.make_data()
  var staging = open_staging()
  original = scan("data").at("a/b")
  _ = staging.add_file(io.open("data/a/b"), original, ["a/b"])
  lab.damage("state/rescuing/{name_for("a/b")}")
  expect staging.commit() fails Corrupted { .. }
  expect recorded_copies(original).is_empty()
}
