import random
import ./by_hand
import ./helpers { build_in, random_build, random_favorites, random_tree, season_4, summary }
import ./seasons { released }

fn restored(season: Int, ranks: [(Text, Int)], keep: [Text] = []) -> Text {
  summary(restore(build_in(season, ranks), season_4, keep))
}

test "a refund buys a new prerequisite" {
  expect restored(1, [("swordplay", 3), ("parry", 2), ("riposte", 1)]) == "swordplay 4, riposte 1"
}

test "a skill's own ranks can pay for its prerequisite" {
  expect restored(3, [("tracking", 3), ("wolf_companion", 3)])
    == "tracking 3, beast_lore 1, wolf_companion 2"
}

test "a prerequisite isn't bought unless a rank comes with it" {
  expect restored(3, [("tracking", 3), ("wolf_companion", 1)]) == "tracking 3"
}

test "winning a skill back never costs a later one a rank" {
  expect restored(3, [("vigor", 1), ("tracking", 3), ("wolf_companion", 1), ("smithing", 2)])
    == "vigor 1, tracking 3, smithing 2"
}

const fire_and_ice: List<(Text, Int)> = [
  ("focus", 2),
  ("swordplay", 1),
  ("parry", 1),
  ("spark", 2),
  ("fireball", 1),
  ("frostbite", 2),
  ("ice_armor", 1),
]

test "a player chooses between rivals" {
  expect restored(1, fire_and_ice) == "focus 2, swordplay 1, spark 2, fireball 1, frostbite 2"
  expect restored(1, fire_and_ice, ["Ice Armor", "ice armor"])
    == "focus 2, swordplay 1, spark 2, frostbite 2, ice_armor 1"
}

test "the first wrong name is reported, or else the first skill that can't be kept" {
  expect restored(1, fire_and_ice, ["Parry", "vigor", "Nothing"]) fails :not_in_build("vigor")
  expect restored(1, fire_and_ice, ["Ice Armor", "PARRY", "Fireball"]) fails :removed("PARRY")
  expect restored(1, fire_and_ice, ["Ice Armor", "fireball", "Parry"]) fails :does_not_fit(
    "fireball"
  )
  expect restored(
    3,
    [("tracking", 3), ("wolf_companion", 1)],
    ["Wolf Companion"],
  ) fails :does_not_fit("Wolf Companion")
}

test "restoring is like working it out by hand, between any two trees" (seed: u64) {
  var rng = random.new(seed)
  for round in 0..20 {
    (from, to) = if round < 2 {
      (released[rng.below(released.size)], released[rng.below(released.size)])
    } else {
      (random_tree(edit rng), random_tree(edit rng))
    }

    original = random_build(from, edit rng)
    favorites = random_favorites(original, edit rng)
    keep = favorites.map(skill => skill.name.lower_ascii())
    expect restore(original, from, keep) == original

    expected = by_hand.restored(original, to, favorites.map(skill => copy skill.id)) catch e {
      refusal = refusal_of(original, to, keep)
      expect refusal == :removed(keep[e.turn]) or refusal == :does_not_fit(keep[e.turn])
      continue
    }

    expect restore(original, to, keep).ranks.map(rank => Int(rank)) == expected
  }
}

fn refusal_of(original: Build, tree: Tree, keep: [Text]) -> CannotKeep? {
  _ = restore(original, tree, keep) catch e { return e }
  none
}
