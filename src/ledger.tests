import codec
import system { FileTime }

const earlier_ledger = "81b692a1035922e890d5ab830507503b83a614c0a9fd0182d85de6e8830507503b83a6181ec0a9fd0282b2aefcfa621b00f15365050b82b2aefcfa621b00f15365050b"

test "a ledger that an earlier release saved still reads" {
  version = Version { size: 11, changed: FileTime.from_seconds(1_700_000_000, 5) }
  record = Record {
    original: Id { device: 1, inode: 20, kind: :file },
    replica: Replica { id: Id { device: 2, inode: 30, kind: :file }, version },
    own_version: version,
  }

  saved = codec.from_hex(earlier_ledger) else panic("it's hex")
  expect bytes.try_decode<Ledger>(saved) == Ledger { records: [record] }
}
