// Finds the disks that are kept in memory. There a write through a mapping may leave a file's ctime
// as it was, so a scan can't show that the file is unchanged.
import io
import ./tree

// Returns their device numbers.
pub fn find() -> Set<Int> {
  Set.of(io.read("/proc/self/mountinfo").split('\n').filter_map(line => parse_ram_disk(line)))
}

// A space in a path is escaped, so only the separator looks like one.
fn parse_ram_disk(line: [u8]) -> Int? {
  (mount, disk) = line.cut_bytes(" - ")
  kind = try (try disk).words().first()
  if kind != "tmpfs" and kind != "ramfs" { return none }
  tree.parse_device(try mount.words().get(2), 10)
}

expect parse_ram_disk("30 28 0:27 / /dev/shm rw shared:4 - tmpfs buffer rw") == 27
expect parse_ram_disk("32 2 254:0 / /tmpfs rw - ext4 tmpfs rw") is none
