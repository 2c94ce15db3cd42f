// Rows, and the order that their keys are stored in.

// A row's cells, without its key, in the order of its table's columns.
pub type Row = List<Text>

// What a key holds after a change. A row of none means that it was deleted.
pub data Entry { key: Text, row: Row? }

// Keys that are all digits come first, shortest first, so that order 9 is before order 10.
pub fn is_before(a: Str, b: Str) -> Bool { (rank(a), a) < (rank(b), b) }

fn rank(key: Str) -> Int {
  if key.bytes.all(byte => byte.is_digit()) { key.size } else { Int.max_value() }
}

// Each key is there once, and they're in order.
pub spec fn in_key_order(entries: [Entry]) -> Bool {
  every later in 0..entries.size, earlier in 0..later {
    is_before(entries[earlier].key, entries[later].key)
  }
}

pub spec fn has_key(entries: [Entry], key: Str) -> Bool { entries.any(entry => entry.key == key) }

// The row in the newest entry for a key, among layers of entries that are oldest first.
pub spec fn newest(layers: [List<Entry>], key: Str) -> Row? {
  top = try layers.last()
  row_or(top, key, newest(layers[..layers.size - 1], key))
}

// The row in a key's entry, or else the row from the layers below.
pub spec fn row_or(entries: [Entry], key: Str, below: Row?) -> Row? {
  if entries.find_where(entry => entry.key == key) is some(at) { entries[at].row } else { below }
}

pub fn sort_by_key(edit entries: List<Entry>) {
  claim is_permutation(entries, old entries)
  claim if (old entries).all_distinct(entry => entry.key) { in_key_order(entries) }
  claim in_key_order(entries)
    or any at in 1..entries.size { entries[at - 1].key == entries[at].key }

  entries.sort_with((a, b) => is_before(a.key, b.key))
}

pub spec fn are_sorted(rows: [(Text, Row)]) -> Bool {
  every later in 0..rows.size, earlier in 0..later { is_before(rows[earlier].0, rows[later].0) }
}

// Returns the rows that aren't deleted, with their keys.
pub fn present_rows(entries: [Entry]) -> List<(Text, Row)> {
  claim if in_key_order(entries) { are_sorted(result) }
  claim every key: Text, cells: Row {
    if in_key_order(entries) {
      result.has((key, cells)) == (row_or(entries, key, none) == cells)
    }
  }

  entries.filter_map(entry => (copy entry.key, copy try entry.row))
}

expect is_before("9", "10") and is_before("10", "cup") and is_before("cup", "mug")
expect is_before("10", "1a") and not is_before("mug", "mug")
