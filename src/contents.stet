// Copies and checks the bytes of one file.
import file_details
import io
import xxh
import ./tree

const chunk_size = 1 << 20
const block_size = 4096  // the smallest hole that Linux's usual file systems keep
const zero_block: [u8; block_size] = [0; block_size]

// Holds the buffers, so that a million small files don't each allocate their own.
pub type Copier {
  wanted: List<u8>,
  present: List<u8>,
  pub readonly bytes_read: Size = 0,  // from all the sources so far
}

pub fn Copier.new() -> Copier {
  Copier { wanted: List.filled(chunk_size, 0), present: List.filled(chunk_size, 0) }
}

// Makes `target` equal to the first `size` bytes of `source`, or to all of it if it has shrunk, and
// returns their checksum. It writes only the blocks that differ, so a stack that has grown costs
// its new frames. If `keeps_holes` is set, a block of zeros is left as a hole.
pub fn Copier.update(
  edit self,
  source: io.File,
  target: io.File,
  size: Int,
  keeps_holes: Bool,
) -> u64 {
  var checksum = xxh.Xxh64.new(), at = 0, old_size = target.size()

  // If the source had no holes when it was last copied, its zeros were written out.
  has_written_zeros =
    keeps_holes and old_size > 0 and not tree.is_sparse(file_details.metadata_of(target))
  while at < size {
    count = source.read_at(at, edit @wanted[..min(chunk_size, size - at)])
    if count == 0 { break }
    wanted = @wanted[..count]
    checksum.add(wanted)

    var present_size = if at < old_size { target.read_at(at, edit @present[..count]) } else { 0 }
    if keeps_holes and needs_new_hole(wanted, @present[..present_size], has_written_zeros) {
      // A hole can't be punched, so cut the copy off here and write the rest again.
      target.resize(at)
      (old_size, present_size) = (at, 0)
    }

    write_differences(target, at, wanted, @present[..present_size], keeps_holes)
    at += count
    @bytes_read += count
  }

  if target.size() != at { target.resize(at) }
  checksum.digest()
}

// Reads a whole file, and returns the checksum that `update` gave for it.
pub fn Copier.checksum(edit self, file: io.File) -> u64 {
  var checksum = xxh.Xxh64.new(), at = 0
  loop {
    count = file.read_at(at, edit @present)
    checksum.add(@present[..count])
    if count < chunk_size { return checksum.digest() }
    at += count
  }
}

// Whether `file` begins with all the bytes of `prefix`.
pub fn Copier.begins_with(edit self, file: io.File, prefix: io.File) -> Bool {
  claim never uses files except [files.read]
  claim every whole: List<u8>, start: List<u8> {
    if succeeds and result and io.holds(file.name, whole) and io.holds(prefix.name, start) {
      whole.starts_with(start)
    }
  }

  var at = 0
  loop {
    invariant @wanted.size == (old self).wanted.size and at >= 0
    invariant every whole: List<u8>, start: List<u8> {
      if io.holds(file.name, whole) and io.holds(prefix.name, start) {
        at <= start.size and at <= whole.size and whole[..at] == start[..at]
      }
    }

    count = prefix.read_at(at, edit @wanted)
    if file.read_at(at, edit @present[..count]) < count { return false }
    if @present[..count] != @wanted[..count] { return false }
    if count < @wanted.size { return true }
    at += count
  }
}

// The block that starts at `at`, which is short or empty at the end of `bytes`.
fn block_at(bytes: [u8], at: Size) -> [u8] { bytes[min(at, bytes.size)..].first_items(block_size) }

fn is_zero(block: [u8]) -> Bool { block == zero_block[..block.size] }

fn needs_new_hole(wanted: [u8], present: [u8], has_written_zeros: Bool) -> Bool {
  for at in 0..present.size by block_size {
    if is_zero(block_at(wanted, at)) and (has_written_zeros or not is_zero(block_at(present, at))) {
      return true
    }
  }

  false
}

// Writes each run of blocks that differ with one call.
fn write_differences(target: io.File, offset: Int, wanted: [u8], present: [u8], keeps_holes: Bool) {
  var run_start = 0
  for at in 0..wanted.size by block_size {
    block = block_at(wanted, at)
    if block == block_at(present, at) or (keeps_holes and is_zero(block)) {
      if run_start < at { target.write_at(offset + run_start, wanted[run_start..at]) }
      run_start = at + block.size
    }
  }

  if run_start < wanted.size { target.write_at(offset + run_start, wanted[run_start..]) }
}
