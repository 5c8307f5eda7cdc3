import file_details
import io
import system { FakeDisk }

with Fs, Disk, FileInfo, FileControl = FakeDisk.new()

// The claims on `run` call the same functions as the code does, so they'd share a wrong name.
test "a move's own names are in its state folder, or are beside the link" {
  io.make_folders("/old")
  file_details.make_symlink("/old", "/link")
  site = Site.new("/old", "/new", "/link")
  names = [
    site.state_folder(),
    journal.journal_path(site.state_folder()),
    ledger.path_in(site.state_folder()),
    site.workspace(),
    site.unfinished_copy(),
    switch.staged(site.link),
  ]

  expect names.map(path => path.display()) == [
    "/new.relocation",
    "/new.relocation/journal.json",
    "/new.relocation/ledger",
    "/new.relocation/workspace",
    "/new.relocation/workspace/tree",
    "/link.relocating",
  ]

  _ = site.lock_link()
}
