// Copies and checks one file, for a move or for a rescue.
import file_details
import io
import xxh
import ./extended_attributes
import ./tree { Node }

const chunk_size = 1 << 20
const block_size = 4096  // the smallest hole that Linux's usual file systems keep
const zero_block: [u8; block_size] = [0; block_size]

// Holds the buffers, so that a million small files don't each allocate their own.
pub type Copier {
  wanted: List<u8>,
  present: List<u8>,
  pub readonly bytes_read: Size = 0,  // from all the sources so far
}

pub fn Copier.new() -> Copier {
  Copier { wanted: List.filled(chunk_size, 0), present: List.filled(chunk_size, 0) }
}

pub data CopiedFile {
  checksum: u64,        // for `read_back`, once the copy has been synced
  is_as_scanned: Bool,  // The source hadn't changed by the time that it had been read.
  // The target had one that the source lacks, and that can't be removed.
  has_stray_attribute: Bool,
}

// The file was copied, and then still had the size and the change time that its scan found.
pub spec fn was_copied_as_scanned(original: Node) -> Bool {
  Copier.update(size: original.version.size, keeps_holes: original.is_sparse) returned _
    and after Copier.update(_, _, _, _, _) returned _ {
      any file_details.metadata_of<io.File>(_) returned now {
        now.size == original.version.size and now.changed == original.version.changed
      }
    }
}

// Gives `target` the bytes and the extended attributes of `source`, which was scanned as
// `original`.
pub fn Copier.copy_file(
  edit self,
  source: io.File,
  take target: io.File,
  original: Node,
) -> CopiedFile {
  checksum = @update(source, target, original.version.size, original.is_sparse)
  has_same_attributes = extended_attributes.mirror(source.handle, target.handle, source.name)
  target.close()
  CopiedFile {
    checksum,
    is_as_scanned: tree.version_of(file_details.metadata_of(source)) == original.version,
    has_stray_attribute: not has_same_attributes,
  }
}

// Makes `target` equal to the first `size` bytes of `source`, or to all of it if it has shrunk, and
// returns their checksum. It writes only the blocks that differ, so a stack that has grown costs
// its new frames. If `keeps_holes` is set, a block of zeros is left as a hole.
fn Copier.update(edit self, source: io.File, target: io.File, size: Int, keeps_holes: Bool) -> u64 {
  var checksum = xxh.Xxh64.new(), at = 0, old_size = target.size()

  // If the source had no holes when it was last copied, its zeros were written out.
  has_written_zeros =
    keeps_holes and old_size > 0 and not tree.is_sparse(file_details.metadata_of(target))
  while at < size {
    count = source.read_at(at, edit @wanted[..min(chunk_size, size - at)])
    if count == 0 { break }
    wanted = @wanted[..count]
    checksum.add(wanted)

    var present_size = if at < old_size { target.read_at(at, edit @present[..count]) } else { 0 }
    if keeps_holes and needs_new_hole(wanted, @present[..present_size], has_written_zeros) {
      // A hole can't be punched, so cut the copy off here and write the rest again.
      target.resize(at)
      (old_size, present_size) = (at, 0)
    }

    write_differences(target, at, wanted, @present[..present_size], keeps_holes)
    at += count
    @bytes_read += count
  }

  if target.size() != at { target.resize(at) }
  checksum.digest()
}

pub data Corrupted { path: Text }

pub Corrupted is Shown {
  fn text(self) -> LogLine { "{@path} doesn't read back as it was written" }
}

pub fn Copier.read_back(edit self, file: io.File, checksum: u64) {
  if @checksum(file) != checksum { fail Corrupted { path: file.name } }
}

// Reads a whole file, and returns the checksum that `update` gave for it.
fn Copier.checksum(edit self, file: io.File) -> u64 {
  var checksum = xxh.Xxh64.new(), at = 0
  loop {
    count = file.read_at(at, edit @present)
    checksum.add(@present[..count])
    if count < chunk_size { return checksum.digest() }
    at += count
  }
}

// Whether `file` begins with all the bytes of `prefix`.
pub fn Copier.begins_with(edit self, file: io.File, prefix: io.File) -> Bool {
  claim every whole: List<u8>, start: List<u8> {
    if succeeds and result and io.holds(file.name, whole) and io.holds(prefix.name, start) {
      whole.starts_with(start)
    }
  }

  var at = 0
  loop {
    invariant @wanted.size == (old self).wanted.size and at >= 0
    invariant every whole: List<u8>, start: List<u8> {
      if io.holds(file.name, whole) and io.holds(prefix.name, start) {
        at <= start.size and at <= whole.size and whole[..at] == start[..at]
      }
    }

    count = prefix.read_at(at, edit @wanted)
    if file.read_at(at, edit @present[..count]) < count { return false }
    if @present[..count] != @wanted[..count] { return false }
    if count < @wanted.size { return true }
    at += count
  }
}

// The block that starts at `at`, which is short or empty at the end of `bytes`.
fn block_at(bytes: [u8], at: Size) -> [u8] { bytes[min(at, bytes.size)..].first_items(block_size) }

fn is_zero(block: [u8]) -> Bool { block == zero_block[..block.size] }

fn needs_new_hole(wanted: [u8], present: [u8], has_written_zeros: Bool) -> Bool {
  for at in 0..present.size by block_size {
    if is_zero(block_at(wanted, at)) and (has_written_zeros or not is_zero(block_at(present, at))) {
      return true
    }
  }

  false
}

// Writes each run of blocks that differ with one call.
fn write_differences(target: io.File, offset: Int, wanted: [u8], present: [u8], keeps_holes: Bool) {
  var run_start = 0
  for at in 0..wanted.size by block_size {
    block = block_at(wanted, at)
    if block == block_at(present, at) or (keeps_holes and is_zero(block)) {
      if run_start < at { target.write_at(offset + run_start, wanted[run_start..at]) }
      run_start = at + block.size
    }
  }

  if run_start < wanted.size { target.write_at(offset + run_start, wanted[run_start..]) }
}
