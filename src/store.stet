// The tables in a database folder.
//
// Each table is a stack of segment files, in which a newer entry hides an older one. The file
// `manifest` lists the tables and their segments. A change writes new segments and then replaces
// the manifest in one step, so a crash leaves all of the change or none of it.
import bytes { Bytes }
import crc
import io
import ./row { Entry, Row, are_sorted, has_key, in_key_order, is_before, newest, row_or }
import ./segment { Segment, in_block }

const manifest_name = "manifest"
const segment_suffix = ".rows"

// The first column is the key. The segments are oldest first.
pub data Table { columns: List<Text>, segments: List<Segment> = [] }

data Manifest { tables: Map<Text, Table> = Map(), next_segment: Size = 1 }
Manifest is Bytes { is_saved = true }

pub type StoreError =
  | no_database
  | damaged(file: Text)
  | no_table(name: Text)
  | unconfirmed(io.Error)  // Saving the manifest failed, perhaps after it had been replaced.

pub type Access = reading | writing

// An open database. Its lock keeps other commands from changing the folder meanwhile.
pub type Store { folder: io.Folder, lock: io.Lock, manifest: Manifest }

// A proof can't see into a file, so this is the condition of each claim about one: the segment was
// encoded from these entries, and every block that's been read from it was as it was written.
spec fn holds(source: Segment, entries: [Entry]) -> Bool {
  in_key_order(entries)
    and source.is_index_of(entries)
    and every read_block(_, from, block) returned found {
      from != source or found == in_block(entries, block)
    }
}

spec fn all_hold(segments: [Segment], layers: [List<Entry>]) -> Bool {
  layers.size == segments.size and every at, source in segments { holds(source, layers[at]) }
}

pub fn Store.open(path: Path, access: Access) -> Store {
  folder = match access {
    :reading => io.Folder.open_to_read(path)
    :writing => io.Folder.open_to_edit(path)
  }

  lock = folder.lock(shared: access is :reading)
  manifest = read_manifest(folder) else fail StoreError.no_database
  Store { folder, lock, manifest }
}

pub fn Store.open_or_create(path: Path) -> Store {
  folder = io.Folder.open_or_create(path)
  lock = folder.lock()
  if read_manifest(folder) is some(manifest) { return Store { folder, lock, manifest } }

  // With a manifest there from the start, segments without one can only mean damage.
  save_manifest(folder, Manifest {})
  Store { folder, lock, manifest: Manifest {} }
}

// Returns each table's columns, by its name.
pub fn Store.columns(self) -> Map<Text, List<Text>> {
  Map.of_pairs(@manifest.tables.map((name, stored) => (copy name, copy stored.columns)))
}

// Returns all of a table's rows, in key order.
pub fn Store.scan(self, name: Str) -> List<(Text, Row)> {
  claim every layers: List<List<Entry>> {
    if succeeds and all_hold(@manifest.tables[name].segments, layers) {
      are_sorted(result) and every key: Text, cells: Row {
        result.has((key, cells)) == (newest(layers, key) == cells)
      }
    }
  }

  stored = @manifest.tables.get(name) else fail StoreError.no_table(name)
  var entries = List<Entry>()
  for at, older in reverse stored.segments {
    invariant every layers: List<List<Entry>> {
      if all_hold(stored.segments, layers) { stands_in(entries, layers, at, []) }
    }

    entries = merge_down(@read_segment(older), entries)
  }

  row.present_rows(entries)
}

// Returns the row of each key, or none where there isn't one. It reads only the blocks that could
// have those keys.
pub fn Store.find_rows(self, name: Str, keys: [Text]) -> List<Row?> {
  claim if succeeds { result.size == keys.size }
  claim every layers: List<List<Entry>> {
    if succeeds and all_hold(@manifest.tables[name].segments, layers) {
      every at, key in keys { result[at] == newest(layers, key) }
    }
  }

  stored = @manifest.tables.get(name) else fail StoreError.no_table(name)
  var rows = List<Row?>.filled(keys.size, none)
  for done, source in stored.segments {
    invariant every layers: List<List<Entry>> {
      if all_hold(stored.segments, layers) {
        every at, key in keys { rows[at] == newest(layers[..done], key) }
      }
    }

    @overlay(source, keys, edit rows)
  }

  rows
}

// Replaces the row of each key that has an entry in this segment.
fn Store.overlay(self, source: Segment, keys: [Text], edit rows: [Row?]) {
  require rows.size == keys.size
  claim every written: List<Entry> {
    if succeeds and holds(source, written) {
      every at, key in keys { rows[at] == row_or(written, key, (old rows)[at]) }
    }
  }

  prove every written: List<Entry> {
    if source.is_index_of(written) and in_key_order(written) { source.narrows_down(written) }
  } by {
    segment.index_narrows_down(source, written)
  }

  wanted = source.group_by_block(keys)
  file = @folder.open(file_name(source))
  for block, positions in wanted {
    invariant every written: List<Entry> {
      if holds(source, written) {
        every at, key in keys {
          is_pending = source.find_block(key) is some(home) and _rest.has(home)
          rows[at] == if is_pending { (old rows)[at] } else { row_or(written, key, (old rows)[at]) }
        }
      }
    }

    overlay_block(read_block(file, source, block), keys, positions, edit rows)
  }
}

fn overlay_block(entries: [Entry], keys: [Text], positions: [Size], edit rows: [Row?]) {
  require rows.size == keys.size
  claim if in_key_order(entries) {
    every at, key in keys {
      rows[at]
        == if positions.has(at) { row_or(entries, key, (old rows)[at]) } else { (old rows)[at] }
    }
  }

  for done, at in positions {
    invariant if in_key_order(entries) {
      every i, key in keys {
        rows[i]
          == if positions[..done].has(i) {
            row_or(entries, key, (old rows)[i])
          } else {
            (old rows)[i]
          }
      }
    }

    if segment.find_entry(entries, keys[at]) is some(entry) { rows[at] = entry.row }
  }
}

// Saves changes to any number of tables, all or nothing. It saves the manifest even with no
// changes, since the last writer may have died before syncing it.
pub fn Store.commit(edit self, changes: Map<Text, List<Entry>>) {
  proved require every _, changed in changes { changed.all_distinct(entry => entry.key) }

  var next = copy @manifest
  for name, changed in changes {
    edit stored = next.tables.get(name) else fail StoreError.no_table(name)
    entries = @absorb(edit stored.segments, changed)
    stored.segments.push(@write_segment(edit next.next_segment, entries))
  }

  @switch_to(next)
}

// Takes the small segments off the top, and returns the entries of one that stands in for them and
// for the changes.
fn Store.absorb(self, edit segments: List<Segment>, changed: [Entry]) -> List<Entry> {
  claim segments.is_prefix_of(old segments)

  // Each changed key has its new row, and no other row is lost, changed or brought back.
  claim every layers: List<List<Entry>> {
    if succeeds and all_hold(old segments, layers) and changed.all_distinct(entry => entry.key) {
      stands_in(result, layers, segments.size, changed)
    }
  }

  var entries = copy changed
  row.sort_by_key(edit entries)

  // Each segment stays over twice the size of the next, so a table has few of them.
  while segments.last() is some(top) and top.entry_count <= 2 * entries.size {
    invariant segments.is_prefix_of(old segments)
    invariant every layers: List<List<Entry>> {
      if all_hold(old segments, layers) and changed.all_distinct(entry => entry.key) {
        stands_in(entries, layers, segments.size, changed)
      }
    }

    entries = merge_down(@read_segment(top), entries)
    _ = segments.pop()
  }

  // A deletion only has to be kept while there's an older row for it to hide.
  if segments.is_empty() { entries.retain(entry => entry.row is not none) }
  entries
}

// Whether the entries, on top of the layers that are kept, give the same rows as the changes do on
// top of all the layers.
spec fn stands_in(entries: [Entry], layers: [List<Entry>], kept: Int, changed: [Entry]) -> Bool {
  0 <= kept <= layers.size and in_key_order(entries) and every key: Text {
    row_or(entries, key, newest(layers[..kept], key)) == row_or(changed, key, newest(layers, key))
  }
}

fn merge_down(take older: List<Entry>, take newer: List<Entry>) -> List<Entry> {
  // The result stands in for one more layer than `newer` did.
  claim every layers: List<List<Entry>>, kept: Size, changed: List<Entry> {
    if kept > 0
        and stands_in(old newer, layers, kept, changed)
        and in_key_order(old older)
        and layers[kept - 1] == old older {
      stands_in(result, layers, kept - 1, changed)
    }
  }

  segment.merge(older, newer)
}

// Creates a table, or replaces the one that has this name.
pub fn Store.put_table(edit self, name: Str, columns: [Text], entries: [Entry]) {
  proved require in_key_order(entries)

  var next = copy @manifest
  first = @write_segment(edit next.next_segment, entries)
  next.tables[name] = Table { columns, segments: [first] }
  @switch_to(next)
}

// Removes the segments that a merge or a replaced table has left unused. Call it only after a
// change is saved, or a power loss could bring back a manifest that still needs them. A segment
// from a change that was never saved stays until a later change takes its number.
pub fn Store.remove_unused(self) {
  // Nobody loses a row, or a file whose name the store hasn't given out.
  claim before io.Folder.remove(_, removed) {
    every _, stored in @manifest.tables, source in stored.segments { removed != file_name(source) }
  }

  claim before io.Folder.remove(_, removed) {
    any number in 1..@manifest.next_segment { removed == "{number}{segment_suffix}" }
  }

  var used = Set<Text>()
  for _, stored in @manifest.tables {
    invariant every table_name, done in @manifest.tables, source in done.segments {
      _rest.has(table_name) or used.has(file_name(source))
    }

    for source in stored.segments { used.add(file_name(source)) }
  }

  for name in @folder.list_names("") {
    number = segment_number(name) else continue
    if number < @manifest.next_segment and not used.has(name) { @folder.remove(name) }
  }
}

fn Store.switch_to(edit self, take next: Manifest) {
  save_manifest(@folder, next) catch e { fail StoreError.unconfirmed(e) }
  @manifest = next
}

fn Store.write_segment(self, edit next_number: Size, entries: [Entry]) -> Segment {
  (written, contents) = segment.encode(next_number, entries)
  @folder.save(file_name(written), contents)
  next_number += 1
  written
}

fn Store.read_segment(self, source: Segment) -> List<Entry> {
  claim every written: List<Entry> {
    if succeeds and holds(source, written) { result == written }
  }

  file = @folder.open(file_name(source))
  var entries = List<Entry>()
  for block in 0..source.blocks.size {
    invariant every written: List<Entry> {
      if holds(source, written) { entries == written[..segment.block_start(written, block)] }
    }

    entries.append(read_block(file, source, block))
  }

  entries
}

fn read_block(file: io.File, source: Segment, position: Size) -> List<Entry> {
  block = source.blocks[position]
  encoded =
    file.read_exact(block.offset, block.size) else fail StoreError.damaged(file_name(source))
  block.decode(encoded) else fail StoreError.damaged(file_name(source))
}

fn file_name(source: Segment) -> Text { "{source.number}{segment_suffix}" }

// Returns none if no segment could have this file name.
fn segment_number(name: Str) -> Int? {
  number = try name.strip_suffix(segment_suffix)?.to_int()
  if number >= 1 and name == "{number}{segment_suffix}" { number } else { none }
}

// Returns none if the folder has never held a database.
fn read_manifest(folder: io.Folder) -> Manifest? {
  saved = folder.read(manifest_name) catch io.Error { reason: :missing, .. } {
    if folder.list_names("").any(name => segment_number(name) is not none) {
      fail StoreError.damaged(manifest_name)
    }

    return none
  }

  decode_manifest(saved) else fail StoreError.damaged(manifest_name)
}

fn decode_manifest(saved: [u8]) -> Manifest? {
  checksum = try saved.le32(0)
  if crc.crc32c(0, saved[4..]) != checksum { return none }
  bytes.try_decode<Manifest>(saved[4..])
}

fn save_manifest(folder: io.Folder, manifest: Manifest) {
  encoded = bytes.encode(manifest)
  folder.save(manifest_name, concat([crc.crc32c(0, encoded).le_bytes(), encoded]))
}
