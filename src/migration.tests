import random
import ./helpers { build_in, random_build, random_tree, season_4 }
import ./obstacles { Obstacle }
import ./tree { Prerequisite }

// What becomes of the last of these skills in season 4.
fn last_outcome(season: Int, ranks: [(Text, Int)]) -> (Int, Int, List<Obstacle>) {
  (id, _) = ranks[ranks.size - 1]
  migration = Migration(build_in(season, ranks), season_4)
  outcome = migration.outcomes.first_where(each => each.before.id == id) else panic("no such skill")
  (outcome.kept, outcome.refund, outcome.obstacles)
}

test "each kind of loss has its reason and its refund" {
  expect last_outcome(1, [("vigor", 5)]) == (5, 0, [])
  expect last_outcome(1, [("swordplay", 1), ("parry", 2)]) == (0, 2, [:removed])
  expect last_outcome(1, [("luck", 5)]) == (3, 2, [:capped(3)])
  expect last_outcome(3, [("focus", 3), ("agility", 1), ("blink", 1)])
    == (0, 2, [:needs("Agility", 3, 1)])
  expect last_outcome(1, [
    ("focus", 2),
    ("spark", 2),
    ("fireball", 1),
    ("frostbite", 2),
    ("ice_armor", 3),
  ]) == (0, 3, [:rival("Fireball")])
  expect last_outcome(1, [("focus", 1), ("spark", 2), ("fireball", 2)]) == (1, 1, [:out_of_points])
}

test "a new cost changes the refund, though no rank is lost" {
  expect last_outcome(3, [("agility", 1), ("archery", 3), ("volley", 3)]) == (3, 3, [])
  expect last_outcome(1, [("luck", 5), ("focus", 1), ("spark", 2), ("fireball", 2)]) == (2, -2, [])
}

test "a skill can be held back by its cap and by the points at once" {
  // Fireball's new cost uses up three of the points that Haggling had.
  expect last_outcome(1, [("focus", 1), ("spark", 2), ("fireball", 3), ("haggling", 5)])
    == (2, 3, [:capped(3), :out_of_points])
}

test "a skill with several obstacles is told of them all" {
  skills = ["a", "b", "c", "d", "e"].map(id => {
    Skill { id, name: id.upper_ascii(), max_rank: 3, cost: 1 }
  })

  var harder = copy skills
  harder[4].max_rank = 2
  harder[4].prerequisites = [Prerequisite { skill: 0, rank: 1 }, Prerequisite { skill: 1, rank: 2 }]
  harder[4].rivals = [2, 3]
  original = Build(Tree { season: 1, name: "Easy", budget: 9, skills }, [0, 1, 1, 1, 3])
  migration = Migration(original, Tree { season: 2, name: "Hard", budget: 9, skills: harder })
  expect migration.outcomes[4].obstacles
    == [:needs("A", 1, 0), :needs("B", 2, 1), :rival("C"), :rival("D"), :capped(2)]
}

test "every reason that's given is true, between any two trees" (seed: u64) {
  var rng = random.new(seed)
  for _ in 0..20 {
    original = random_build(random_tree(edit rng), edit rng)
    tree = random_tree(edit rng)
    migration = Migration(original, tree)
    carried = migration.carried
    expect carried.spent() + migration.refunded() == original.spent()
    expect migration.refunded() == migration.outcomes.sum(outcome => outcome.refund)
    for outcome in migration.outcomes {
      for obstacle in outcome.obstacles { expect is_true(obstacle, outcome, migration) }
    }
  }
}

fn is_true(obstacle: Obstacle, outcome: Outcome, migration: Migration) -> Bool {
  carried = migration.carried
  skills = carried.tree.skills
  skill = skills.first_where(each => each.id == outcome.before.id) else return obstacle == :removed
  match obstacle {
    :removed => false
    :capped(max_rank) => max_rank == skill.max_rank and max_rank < outcome.had
    :needs(name, needed, has) => has < needed and skill.prerequisites.any(each => {
      skills[each.skill].name == name and each.rank == needed and carried.ranks[each.skill] == has
    })
    :rival(name) => skill.rivals.any(each => skills[each].name == name and carried.ranks[each] > 0)
    :out_of_points =>
      carried.spent() + skill.cost > min(migration.original.spent(), carried.tree.budget)
  }
}
