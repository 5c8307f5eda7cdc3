import codec

test "a chore that an earlier release saved still reads" {
  saved = codec.from_hex("8405077c0cb0ad77de181e196801621b00f1536505621b00105e5f00")
    else panic("it's hex")
  expect bytes.try_decode<Chore>(saved) == Chore {
    inode: 30,
    seen_at: FileTime.from_seconds(1_700_000_000, 5),
    mode: 0o550,
    modified: FileTime.from_seconds(1_600_000_000),
  }
}
