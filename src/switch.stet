// Switches the link. A new link is staged beside it, and then renamed over it.
//
// The staged link is also a fence. Whoever wakes the writer removes it first, and the kernel puts
// that and the rename in one order. So a migrator that's running late can't switch the link under
// a writer that has been woken.
import file_details
import io
import unix

pub fn staged(link: Path) -> Path { "{link}.relocating" }

pub fn stage(link: Path, target: Path) {
  current = file_details.metadata(link, false) else fail io.error(link, :missing)
  cancel(link)
  file_details.make_symlink(target, staged(link))

  // In a sticky folder, the kernel only lets a link's owner follow it.
  if current.user != Process.user() {
    file_details.chown(staged(link), current.user, current.group)
  }
}

// Makes sure that no switch can follow, until another is staged.
pub fn cancel(link: Path) {
  if io.stat_no_follow(staged(link))?.kind == :link { io.remove(staged(link), durable: false) }
}

// Returns false if the switch has been canceled.
pub fn commit(link: Path) -> Bool {
  // It reports a switch exactly when it has made one, and then that outlasts a power cut.
  claim if succeeds { result == io.rename(to: link) returned _ }
  claim if succeeds {
    after io.rename(_, _, _) returned _ { io.sync_parent(link) returned _ }
  }

  io.rename(staged(link), link, durable: false) catch io.Error { reason: :missing, .. } {
    return false
  }

  io.sync_parent(link)
  true
}
