import random
import ./helpers { build_in, random_build, random_tree, season_4, summary }
import ./seasons { released }

fn carried(season: Int, ranks: [(Text, Int)]) -> Text {
  summary(carry(build_in(season, ranks), season_4))
}

test "a skill is followed through a move and a new name" {
  expect carried(1, [("focus", 1), ("spark", 4), ("foraging", 2)]) == "focus 1, foraging 2, spark 4"
}

test "a removed skill is lost, and a lower cap is applied" {
  expect carried(1, [("luck", 5), ("swordplay", 1), ("parry", 2)]) == "luck 3, swordplay 1"
}

test "a new prerequisite takes a skill, and those that need it" {
  expect carried(3, [("tracking", 3), ("wolf_companion", 3), ("pack_leader", 1)]) == "tracking 3"
}

test "of two new rivals, the earlier stays" {
  expect carried(2, [
    ("focus", 2),
    ("spark", 2),
    ("fireball", 1),
    ("frostbite", 2),
    ("ice_armor", 1),
  ]) == "focus 2, spark 2, fireball 1, frostbite 2"
}

test "a dearer skill is paid for by refunds, and then by the last skills" {
  caster: List<(Text, Int)> = [("focus", 1), ("spark", 2), ("fireball", 2)]
  expect carried(1, caster) == "focus 1, spark 2, fireball 1"
  expect carried(1, caster + [("luck", 5)]) == "focus 1, luck 3, spark 2, fireball 2"
  expect carried(1, caster + [("tracking", 3)]) == "focus 1, spark 2, fireball 2, tracking 1"
}

// Buys the old ranks again one at a time, as a player would in the game.
fn bought_again(original: Build, tree: Tree) -> List<Int> {
  var owed = Map<Text, Int>(), purse = 0
  for at, skill in original.tree.skills {
    owed[skill.id] = original.ranks[at]
    purse += original.ranks[at] * skill.cost
  }

  if purse > tree.budget { purse = tree.budget }
  var ranks = List.filled(tree.skills.size, 0)
  for at, skill in tree.skills {
    while ranks[at] < (owed.get(skill.id) else 0)
        and ranks[at] < skill.max_rank
        and purse >= skill.cost
        and skill.prerequisites.all(needed => ranks[needed.skill] >= needed.rank)
        and skill.rivals.all(rival => ranks[rival] == 0) {
      ranks[at] += 1
      purse -= skill.cost
    }
  }

  ranks
}

test "carrying is like buying the ranks again, between any two trees" (seed: u64) {
  var rng = random.new(seed)
  for from in [random_tree(edit rng), released[rng.below(released.size)]] {
    original = random_build(from, edit rng)
    for to in [random_tree(edit rng), released[rng.below(released.size)]] {
      expect carry(original, to).ranks.map(rank => Int(rank)) == bought_again(original, to)
    }
  }
}
