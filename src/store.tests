import random
import system { FakeDisk }

with Fs, Disk, FileInfo, FileControl = FakeDisk.new()

type Key = Int where 0 <= it < 12

fn numbered_rows(count: Size) -> List<Entry> {
  List.filled_by(count, key => Entry { key: "{key}", row: ["first"] })
}

fn commit_to_items(take entries: List<Entry>) {
  var database = Store.open("db", :writing)
  database.commit(Map.of_pairs([("items", entries)]))
  database.remove_unused()
}

fn create_items(count: Size) {
  var database = Store.open_or_create("db")
  database.put_table("items", ["id", "value"], numbered_rows(count))
}

fn present_rows(keys: [Text], model: [Row?]) -> List<(Text, Row)> {
  var rows = List<(Text, Row)>()
  for at, cells in model {
    if cells is some(present) { rows.push((keys[at], present)) }
  }

  rows
}

test "the stored rows match a plain list's after each commit" (commits: List<List<(Key, u8?)>>) {
  create_items(9)
  var model = List<Row?>.filled_by(12, key => if key < 9 { ["first"] } else { none })
  keys = List.filled_by(12, key => "{key}")
  for changes in commits {
    var changed = Set<Int>()
    for (key, value) in changes {
      model[key] = if value is some(number) { ["{number}"] } else { none }
      changed.add(key)
    }

    commit_to_items(changed.map(key => Entry { key: keys[key], row: model[key] }))

    database = Store.open("db", :reading)
    expect database.find_rows("items", keys) == model
    expect database.scan("items") == present_rows(keys, model)
  }
}

test "rows are found across several segments of several blocks" (seed: u64) {
  create_items(1_400)
  keys = List.filled_by(1_500, key => "{key}")
  var model = List<Row?>.filled_by(1_500, key => if key < 1_400 { ["first"] } else { none })
  var rng = random.new(seed), order = List.filled_by(1_500, key => key)

  // The first three commits pile up, and the last merges them all.
  for (size, segment_count) in [(600, 2), (257, 3), (20, 4), (200, 1)] {
    rng.shuffle(edit order)
    for key in order[..size] {
      model[key] = if rng.below(3) > 0 { ["{size}"] } else { none }
    }

    commit_to_items(order[..size].map(key => Entry { key: keys[key], row: model[key] }))

    database = Store.open("db", :reading)
    expect database.manifest.tables["items"].segments.size == segment_count
    expect database.find_rows("items", order.map(key => copy keys[key]))
      == order.map(key => copy model[key])
    expect database.scan("items") == present_rows(keys, model)
  }
}

test "small commits leave a large segment alone, and don't pile up files" {
  create_items(1_000)
  large = io.read("db/1.rows")
  for key in 0..100 {
    commit_to_items([Entry { key: "{key * 10}", row: none }])
    expect io.list_names("db").size <= 8
  }

  expect io.read("db/1.rows") == large
  database = Store.open("db", :reading)
  expect database.scan("items").size == 900
  expect database.find_rows("items", ["990", "991", "1000"]) == [none, ["first"], none]
}

test "a commit that fails only takes effect if it says that it may have" {
  create_items(2)
  Fs.failing_changes = [each(0..14)]
  var database = Store.open("db", :writing), allowed: List<Size> = [1]
  database.commit(Map.of_pairs([("items", [Entry { key: "0", row: none }])])) catch e {
    allowed = if e is StoreError(:unconfirmed(_)) { [1, 2] } else { [2] }
  }

  _ = take database
  expect allowed.has(Store.open("db", :reading).scan("items").size)
}

test "a power loss while a database is being made leaves it whole, or ready to be made again" {
  Disk.power_loss_after = each(0..20)
  var is_saved = true
  create_items(3) catch _ { is_saved = false }
  Disk.restart(each(0..10))
  if not is_saved { create_items(3) }
  expect Store.open("db", :reading).scan("items").size == 3
}
