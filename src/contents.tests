import io
import system { FakeDisk }

with Fs, Disk, FileInfo, FileControl = FakeDisk.new()

// Files are built from a few kinds of run, so that two of them often share blocks.
table Run     | size: Size | byte: u8 {
  pixel       | 1          | 7
  other_pixel | 1          | 9
  block       | block_size | 7
  zero        | 1          | 0
  hole        | block_size | 0
}

fn bytes_of(runs: [Run]) -> List<u8> { runs.flat_map(run => List.filled(run.size, run.byte)) }

// Updates a copy that holds `present`, and returns the size of each write.
fn check_update(wanted: [u8], present: [u8], keeps_holes: Bool) -> List<Int> {
  Fs.files["source"] = wanted
  Fs.files["target"] = present
  var copier = Copier.new()
  checksum = copier.update(io.open("source"), io.open_to_write("target"), wanted.size, keeps_holes)
  expect Fs.files["target"] == wanted
  expect copier.checksum(io.open("target")) == checksum
  Disk.write_at.calls.map(call => call.args.data.size)
}

test "any old copy becomes the source" (wanted: List<Run>, present: List<Run>, keeps_holes: Bool) {
  _ = check_update(bytes_of(wanted), bytes_of(present), keeps_holes)
}

test "a file that has grown costs only its new blocks" {
  present = bytes_of([:block, :block])
  expect check_update(present + bytes_of([:block, :pixel]), present, false) == [block_size + 1]
}

test "zeros are skipped in a sparse file, and written in any other" {
  keeps_holes = each(false, true)
  writes = check_update(bytes_of([:hole, :block, :hole]), [], keeps_holes)
  expect writes == [if keeps_holes { block_size } else { 3 * block_size }]
}

test "a hole that's punched in a later chunk isn't written, and nor is the first chunk" {
  first = List.filled(chunk_size, u8(5))
  present = first + bytes_of([:block, :block])
  expect check_update(first + bytes_of([:hole, :block]), present, true) == [block_size]
}

test "zeros that were written out become a hole once the source has one there" {
  contents = bytes_of([:block, :hole, :hole])
  expect check_update(contents, contents, true) == [block_size]
  expect Disk.resize.calls.map(call => call.args.size) == [0, contents.size]
}

test "a source that has shrunk or grown since the scan is copied no further than either size" {
  Fs.files["source"] = "12345".bytes
  (size, expected) = each((3, "123"), (9, "12345"))
  var copier = Copier.new()
  _ = copier.update(io.open("source"), io.open_to_write("target"), size, false)
  expect Fs.files["target"] == expected
}

test "a file begins with another only if it has every byte" (start: List<Run>, other: List<Run>) {
  prefix = bytes_of(start)
  whole = each(prefix + bytes_of(other), bytes_of(other), copy prefix[..prefix.size / 2])
  (Fs.files["prefix"], Fs.files["whole"]) = (prefix, whole)
  var copier = Copier.new()
  expect copier.begins_with(io.open("whole"), io.open("prefix")) == whole.starts_with(prefix)
}

test "a difference is found on either side of the end of a chunk" {
  size = chunk_size + each(0, 1)
  var whole = List.filled(size, u8(7)), copier = Copier.new()
  (Fs.files["prefix"], Fs.files["same"]) = (whole, whole)
  expect copier.begins_with(io.open("same"), io.open("prefix"))

  if each(true, false) { whole[size - 1] = 9 } else { _ = whole.pop() }
  Fs.files["other"] = whole
  expect not copier.begins_with(io.open("other"), io.open("prefix"))
}
