// Rows, and the order that their keys are stored in.

// A row's cells, without its key, in the order of its table's columns.
pub type Row = List<Text>

// What a key holds after a change. A row of none means that it was deleted.
pub data Entry { key: Text, row: Row? }

// Keys that are all digits come first, shortest first, so that order 9 is before order 10.
pub fn is_before(a: Str, b: Str) -> Bool { (rank(a), a) < (rank(b), b) }

fn rank(key: Str) -> Int {
  if key.bytes.all(byte => byte.is_digit()) { key.size } else { Int.max_value() }
}

pub fn sort_by_key(edit entries: List<Entry>) {
  entries.sort_with((a, b) => is_before(a.key, b.key))
}

expect is_before("9", "10") and is_before("10", "cup") and is_before("cup", "mug")
expect is_before("10", "1a") and not is_before("mug", "mug")
