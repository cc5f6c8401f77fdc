import random
import ./by_hand
import ./helpers { build_in, random_build, random_tree, summary }
import ./seasons { released }

fn restored(season: Int, ranks: [(Text, Int)]) -> Text {
  summary(restore(build_in(season, ranks), released[3]))
}

test "a refund buys a new prerequisite" {
  expect restored(1, [("swordplay", 3), ("parry", 2), ("riposte", 1)]) == "swordplay 4, riposte 1"
}

test "a skill's own ranks can pay for its prerequisite" {
  expect restored(3, [("tracking", 3), ("wolf_companion", 3)])
    == "tracking 3, beast_lore 1, wolf_companion 2"
}

test "a prerequisite isn't bought unless a rank comes with it" {
  expect restored(3, [("tracking", 3), ("wolf_companion", 1)]) == "tracking 3"
}

test "winning a skill back never costs a later one a rank" {
  expect restored(3, [("vigor", 1), ("tracking", 3), ("wolf_companion", 1), ("smithing", 2)])
    == "vigor 1, tracking 3, smithing 2"
}

test "restoring is like working it out by hand, between any two trees" (seed: u64) {
  var rng = random.new(seed)
  for round in 0..20 {
    (from, to) = if round < 2 {
      (released[rng.below(released.size)], released[rng.below(released.size)])
    } else {
      (random_tree(edit rng), random_tree(edit rng))
    }

    original = random_build(from, edit rng)
    expect restore(original, to).ranks.map(rank => Int(rank)) == by_hand.restored(original, to)
    expect restore(original, from) == original
  }
}
