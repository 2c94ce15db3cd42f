import ./row

fn numbered(key: Int, cell: Str) -> Entry { Entry { key: "{key}", row: ["{cell}"] } }

fn look_up(segment: Segment, file: [u8], key: Str) -> Entry? {
  block = segment.blocks[try segment.find_block(key)]
  entries = block.decode(file[block.offset..block.offset + block.size]) else panic("it's intact")
  copy try find_entry(entries, key)
}

test "every key is found in its block, and no other key is" {
  entries = List.filled_by(600, i => numbered(2 * i + 1, "cell {i}"))
  (segment, file) = encode(1, entries)
  expect segment.blocks.size == 3
  for i, entry in entries {
    expect look_up(segment, file, entry.key) == entry
    expect look_up(segment, file, "{2 * i}") is none
  }

  expect look_up(segment, file, "mug") is none
}

test "a block with any byte changed is refused" {
  (segment, file) = encode(1, [numbered(1, "mug"), Entry { key: "2", row: none }])
  for at in 0..file.size {
    var damaged = copy file
    damaged[at] ^= 1
    expect segment.blocks[0].decode(damaged) is none
  }
}

fn sorted_entries(cells: Map<u8, Text>) -> List<Entry> {
  var entries = cells.map((key, cell) => numbered(key, cell))
  row.sort_by_key(edit entries)
  entries
}

test "a merge keeps the newest entry for each key" (older_keys: List<u8>, newer_keys: List<u8>) {
  older = Map.of(older_keys, key => (key, copy "old"))
  newer = Map.of(newer_keys, key => (key, copy "new"))
  var both = copy older
  for key, cell in newer { both[key] = cell }
  expect merge(sorted_entries(older), sorted_entries(newer)) == sorted_entries(both)
}
