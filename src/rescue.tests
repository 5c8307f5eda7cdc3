import system { FakeDisk }
import tasks
import ./lab { Step }

with Fs, Disk, FileInfo, FileControl = FakeDisk.new()

// The original has a/a/a, a/top, and a/b, which is also b/c.
fn moved_lab() -> Moved {
  lab.make_data()
  io.save("data/a/top", "third frame")
  lab.move_data()
}

fn rescued(moved: Moved) -> Text {
  var lines = List<Text>()
  run(moved, (path, outcome) => match outcome {
    :rescued(new_path) => lines.push("{path} -> {new_path}")
    :busy => lines.push("{path} is busy")
  })

  lines.join(", ")
}

test "a renamed folder is followed if it holds a safe file of its own, at any depth" {
  moved = moved_lab()
  io.rename("new/a", "new/b/monday")
  io.make_folders("new/a")
  io.remove("new/b/monday/b")
  lab.damage("new/b/monday/top")
  expect rescued(moved) == "a/top -> b/monday/top.rescued"
}

test "a renamed folder that only holds other files isn't followed" {
  moved = moved_lab()
  io.rename("new/a", "new/monday")
  io.rename("new/monday/a", "new/monday/stack")
  io.remove("new/monday/stack/a")
  io.rename("new/monday/top", "new/monday/stack/top")
  expect rescued(moved) == "a/a/a -> monday/a/a"
}

test "a folder isn't taken to be where a hard link to one of its files is" {
  moved = moved_lab()
  io.remove_tree("new/a")
  expect rescued(moved) == "a/a/a -> a/a/a, a/top -> a/top"
}

test "a folder that's been renamed in the original is followed too" {
  moved = moved_lab()
  io.rename("data/a", "data/monday")
  io.save("data/monday/late", "pixels")
  expect rescued(moved) == "monday/late -> a/late"
}

test "later rescues use the folder that an earlier one made, and nobody else's" {
  moved = moved_lab()
  io.remove_tree("new/a/a")
  file_details.make_symlink("/here/data/a/a", "new/a/a")
  io.make_folders("new/a/a.rescued")
  expect rescued(moved) == "a/a/a -> a/a.rescued-2/a"

  io.open_to_write("data/a/a/a").add("late")  // Now it holds no safe file.
  expect rescued(moved) == "a/a/a -> a/a.rescued-2/a.rescued"

  io.rename("new/a/a.rescued-2", "new/kept")
  io.save("data/a/a/b", "pixels")
  expect rescued(moved) == "a/a/b -> kept/b"
}

test "whenever the writer takes a name, or renames the folder, it loses nothing to a rescue" {
  (moved, delay, renames) = (moved_lab(), 2ms * each(0..=90), each(false, true))
  io.remove("new/a/top")
  (_, was_free) = tasks.all(
    () => rescued(moved),
    () => {
      _ = tasks.sleep(delay)
      file = io.create_new("new/a/top", none) catch io.Error { reason: :exists, .. } {
        return false
      }

      file.add("the writer's")
      if renames { io.rename("new/a", "new/b/monday", durable: false) }
      true
    },
  )

  folder = if was_free and renames { "b/monday" } else { "a" }
  files = lab.files_in("new")
  expect files["{folder}/top"] == if was_free { "the writer's".bytes } else { "third frame".bytes }
  expect files.count((_, contents) => contents == "third frame") == 1 or was_free
}

test "whatever is done to either tree, a rescue only adds, and leaves nothing for the next" (
  steps: List<(Bool, Step)>,
) {
  moved = moved_lab()
  for (is_late, step) in steps {
    step.perform(if is_late { "data" } else { "new" })
  }

  (original, before) = (lab.change_times("data"), lab.change_times("new"))
  files_before = lab.files_in("new")

  lines = rescued(moved)
  (files, after) = (lab.files_in("new"), lab.change_times("new"))
  expect lab.change_times("data") == original
  for path, contents in files_before {
    expect files[path] == contents
    expect before.filter(line => line.starts_with("/{path} = ")).all(line => after.has(line))
  }

  expect files.size == files_before.size + lines.count(" -> ")
  found = audit.run(moved)
  for finding in found.findings {
    contents = io.Folder.open_to_read("data").read(finding.path)
    expect finding.verdict(moved.frozen_at) == :edited
      or files.any((_, copied) => copied.starts_with(contents))
  }

  expect rescued(moved) == ""
}

test "a folder is brought as faithfully as a move would, even if it and its parent are read-only" {
  lab.make_data()
  io.make_folders("data/a/a/inner")
  io.save("data/a/a/inner/1", "pixels")
  file_details.make_hard_link("data/a/a/inner/1", "data/a/a/2")
  for path in ["data/a/a/inner", "data/a/a", "data/a"] {
    file_details.chmod(system.any_path(path), 0o550)
  }

  moved = lab.move_data()
  file_details.chmod("new/a", 0o750)
  file_details.chmod("new/a/a", 0o750)
  io.rename("new/a/a", "lost")
  file_details.chmod("new/a", 0o550)

  expect rescued(moved) == "a/a/2 -> a/a/2, a/a/a -> a/a/a, a/a/inner/1 -> a/a/inner/1"
  expect lab.describe("new/a/a") == lab.describe("data/a/a")
  expect file_details.metadata("new/a", false)?.mode == 0o550
  expect io.list_names("new.relocation") == ["ledger", "rescued"]
}
