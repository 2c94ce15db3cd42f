// A segment is a file of entries in key order, which is written once and never changed. It's cut
// into blocks, so that finding a row takes one small read. The index of the blocks, with their
// checksums, is kept apart from the file.
import bytes { Bytes }
import crc
import ./row { Entry, Row, has_key, in_key_order, is_before, row_or }

const entries_per_block = 256

pub data Block { first_key: Text, offset: Size, size: Size, checksum: u32 }
pub data Segment { number: Size, entry_count: Size, blocks: List<Block> }

data BlockContents { entries: List<Entry> }
BlockContents is Bytes { is_saved = true }

// Whether this is the index of a file that has these entries.
pub spec fn Segment.is_index_of(self, entries: [Entry]) -> Bool {
  @entry_count == entries.size
    and @blocks.size == entries.size.ceil_div(entries_per_block)
    and every at, block in @blocks { block.first_key == entries[at * entries_per_block].key }
}

pub spec fn block_start(entries: [Entry], block: Int) -> Int {
  min(max(block, 0) * entries_per_block, entries.size)
}

pub spec fn in_block(entries: [Entry], block: Int) -> [Entry] {
  entries[block_start(entries, block)..block_start(entries, block + 1)]
}

// Returns the index and the file for these entries, which have to be in key order.
pub fn encode(number: Size, entries: [Entry]) -> (Segment, List<u8>) {
  claim result.0.number == number and result.0.is_index_of(entries)

  // Each block reads back as the entries that went into it.
  claim every at, block in result.0.blocks {
    block.decode(result.1[block.offset..block.offset + block.size]) is some(decoded)
      and decoded == in_block(entries, at)
  }

  var blocks = List<Block>(), file = List<u8>()
  for position in 0..entries.size.ceil_div(entries_per_block) {
    invariant every at, block in blocks {
      block.decode(file[block.offset..block.offset + block.size]) is some(decoded)
        and decoded == in_block(entries, at)
    }

    chunk = entries[position * entries_per_block..].first_items(entries_per_block)
    encoded = bytes.encode(BlockContents { entries: copy chunk })
    checksum = crc.crc32c(0, encoded)
    blocks.push(Block { first_key: chunk[0].key, offset: file.size, size: encoded.size, checksum })
    file.extend(encoded)
  }

  (Segment { number, entry_count: entries.size, blocks }, file)
}

// Returns none if these aren't the bytes that were written.
pub fn Block.decode(self, encoded: [u8]) -> List<Entry>? {
  if crc.crc32c(0, encoded) != @checksum { return none }
  contents = try bytes.try_decode<BlockContents>(encoded)
  contents.entries
}

// Returns the position of the only block that could have this key.
pub fn Segment.find_block(self, key: Str) -> Size? {
  claim if result is some(block) { block < @blocks.size }
  claim every entries: List<Entry> {
    if @is_index_of(entries) and in_key_order(entries) and has_key(entries, key) {
      result is some(block) and has_key(in_block(entries, block), key)
    }
  }

  Size.of(@blocks.partition_point(block => not is_before(key, block.first_key)) - 1)
}

// Returns the positions in `keys`, by the block that could have them.
pub fn Segment.group_by_block(self, keys: [Text]) -> Map<Size, List<Size>> {
  claim every key in keys {
    if @find_block(key) is some(block) { result.has(block) }
  }

  claim every block, positions in result {
    every at, key in keys { positions.has(at) == (@find_block(key) == block) }
  }

  var groups = Map<Size, List<Size>>()
  for at, key in keys {
    invariant every i in 0..at {
      if @find_block(keys[i]) is some(block) { groups.has(block) }
    }

    invariant every block, positions in groups {
      every i in 0..keys.size {
        positions.has(i) == (i < at and @find_block(keys[i]) == block)
      }
    }

    if @find_block(key) is some(block) { groups.get_or_insert(block, []).push(at) }
  }

  groups
}

// Looking in the block that the index gives is as good as looking through the whole segment.
pub spec fn Segment.narrows_down(self, entries: [Entry]) -> Bool {
  every key: Text, below: Row? {
    match @find_block(key) {
      some(block) => in_key_order(in_block(entries, block))
        and row_or(entries, key, below) == row_or(in_block(entries, block), key, below)
      none => row_or(entries, key, below) == below
    }
  }
}

pub proof fn index_narrows_down(source: Segment, entries: List<Entry>) {
  require source.is_index_of(entries), in_key_order(entries)
  claim source.narrows_down(entries)
}

// Finds a key among entries that are in key order.
pub fn find_entry(entries: [Entry], key: Str) -> read Entry? {
  claim if result is some(entry) { entry.key == key and entries.has(entry) }
  claim if in_key_order(entries) {
    every entry in entries {
      if entry.key == key { result == entry }
    }
  }

  entry = try entries.get(entries.partition_point(each_entry => is_before(each_entry.key, key)))
  if entry.key == key { entry } else { none }
}

// Merges two lists that are in key order. Where both have a key, the newer entry is kept.
pub fn merge(take older: List<Entry>, take newer: List<Entry>) -> List<Entry> {
  spec are_ordered = in_key_order(old older) and in_key_order(old newer)
  claim if are_ordered { in_key_order(result) }
  claim every entry: Entry {
    if are_ordered {
      result.has(entry)
        == ((old newer).has(entry)
          or ((old older).has(entry) and not has_key(old newer, entry.key)))
    }
  }

  // So the result can stand in for both, on top of any other segments.
  claim every key: Text, below: Row? {
    if are_ordered {
      row_or(result, key, below) == row_or(old newer, key, row_or(old older, key, below))
    }
  }

  var merged = List<Entry>(), pending = Deque.of(newer)
  spec (olds, news) = (old older, old newer)
  for at, entry in take older {
    invariant if are_ordered { has_merged(merged, olds, at, news, news.size - pending.size) }
    invariant pending.size <= news.size and pending.items() == news[news.size - pending.size..]
    invariant if are_ordered and at < olds.size {
      every done in merged { is_before(done.key, olds[at].key) }
    }

    var is_replaced = false
    while pending.first() is some(next) and not is_before(entry.key, next.key) {
      invariant pending.size <= news.size and pending.items() == news[news.size - pending.size..]
      invariant if are_ordered { has_merged(merged, olds, at, news, news.size - pending.size) }
      invariant if are_ordered {
        every done in merged { not is_before(entry.key, done.key) }
      }

      invariant if are_ordered {
        is_replaced == has_key(news[..news.size - pending.size], entry.key)
      }

      if next.key == entry.key { is_replaced = true }
      merged.push(pending.pop_front() else panic("it has a first entry"))
    }

    if not is_replaced { merged.push(entry) }
  }

  merged.append(pending.into_list())
  merged
}

// Whether `merged` is the merge of the entries before `older_at` and `newer_at`.
spec fn has_merged(
  merged: [Entry],
  older: [Entry],
  older_at: Int,
  newer: [Entry],
  newer_at: Int,
) -> Bool {
  0 <= older_at <= older.size
    and 0 <= newer_at <= newer.size
    and in_key_order(merged)
    and every done in merged, i in newer_at..newer.size { is_before(done.key, newer[i].key) }
    and every entry: Entry {
      merged.has(entry)
        == (newer[..newer_at].has(entry)
          or (older[..older_at].has(entry) and not has_key(newer, entry.key)))
    }
}
