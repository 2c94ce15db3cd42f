// Draws scripts whose waits are hard to blame.
import random

// A script with longer transactions and chains than the model's, and with copies, which are blamed
// on the same lines. A block starts at a row of its own and works down, but now and then it strays.
pub fn tangled_script(seed: u64) -> Text {
  var rng = random.new(seed), text = ""
  (block_count, rarity) = (2 + rng.below(24), 3 + rng.below(30))
  for block in 0..block_count {
    copies = if rng.below(4) == 0 { 2 + rng.below(3) } else { 1 }
    text.add("transaction b{block} at {rng.below(3)} times {copies} every {15 * rng.below(3)} ")
    text.add("limit {rng.below(60)} retry {rng.below(3)};")
    var row = block
    for _ in 0..2 + rng.below(if rng.below(5) == 0 { 10 } else { 2 }) {
      verb = if rng.below(rarity) < 2 { "read" } else { "lock" }
      other = if rng.below(rarity) == 0 { "|{rng.below(block_count)}" } else { "" }
      text.add("{verb} t {row}{other} for {2 + rng.below(4)};")
      if verb == "read" and rng.below(2) == 0 { text.add("lock t {row};") }
      if rng.below(rarity) == 0 { text.add("release t {row};") }
      row = if rng.below(rarity) == 0 { rng.below(block_count) } else { max(row - 1, 0) }
    }

    text.add("commit;")
  }

  text
}
