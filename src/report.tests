import random
import ./helpers { build_in, random_build, random_favorites, random_tree, season_4 }
import ./player { expect_true_report }
import ./tree { Prerequisite, Skill }

fn report_on(season: Int, ranks: [(Text, Int)]) -> Text {
  report(Migration(build_in(season, ranks), season_4), "CODE")
}

test "every kind of change is explained" {
  ranks: List<(Text, Int)> = [
    ("focus", 3),
    ("agility", 1),
    ("luck", 5),
    ("swordplay", 1),
    ("parry", 1),
    ("spark", 2),
    ("fireball", 1),
    ("frostbite", 2),
    ("ice_armor", 1),
    ("blink", 1),
    ("tracking", 3),
    ("wolf_companion", 1),
  ]

  expect report_on(1, ranks) == """
    From season 1, First Light
    Into season 4, The Long Night

    Surviving skills:
      Focus      rank 3 of 5  3 points
      Agility    rank 1 of 5  1 point
      Luck       rank 3 of 3  3 points
      Swordplay  rank 1 of 5  1 point
      Kindle     rank 2 of 5  2 points
      Fireball   rank 1 of 5  3 points
      Frostbite  rank 2 of 5  2 points
      Tracking   rank 3 of 5  3 points

    Changes:
      Luck: down from rank 5 to 3, 2 points back
        It now stops at rank 3.
      Parry: lost at rank 1, 1 point back
        It's no longer in the tree.
      Spark: still rank 2
        It's now called Kindle.
      Fireball: still rank 1, for 1 point more
        A rank now costs 3 points instead of 2.
      Ice Armor: lost at rank 1, 1 point back
        It can no longer be taken with Fireball.
      Blink: lost at rank 1, 2 points back
        It needs Agility at rank 3, and this build has rank 1.
      Wolf Companion: lost at rank 1, 2 points back
        It needs Beast Lore at rank 1, which this build lacks.

    Originally spent: 25 points
    Now spent: 18 points
    Refunded: 7 points

    New code: CODE

    """
}

test "a build that runs out of points is told so" {
  expect report_on(1, [("focus", 1), ("spark", 2), ("fireball", 3)]).contains("""
    Fireball: down from rank 3 to 2
        A rank now costs 3 points instead of 2.
        The build's points ran out, at this season's costs.
    """)
}

test "an empty build has nothing to list" {
  expect report_on(2, [])
    .contains("Surviving skills: none\n\nChanges: none\n\nOriginally spent: 0 points")
}

test "all that a report says is true, between any two trees" (seed: u64) {
  var rng = random.new(seed)
  for _ in 0..20 {
    original = random_build(random_tree(edit rng), edit rng)
    migration = Migration(original, random_tree(edit rng))
    expect_true_report(report(migration, "CODE"), original, migration.carried, "CODE")
  }
}

test "all that a restored build's report says is true, between any two trees" (seed: u64) {
  var rng = random.new(seed)
  for _ in 0..40 {
    original = random_build(random_tree(edit rng), edit rng)
    tree = random_tree(edit rng)
    for keep in [[], random_favorites(original, edit rng).map(skill => copy skill.name)] {
      // restore.tests checks when these two are right.
      migration = Migration(original, tree, :restore(keep)) catch :removed(_) | :does_not_fit(_) {
        continue
      }

      text = report(migration, "CODE")
      expect_true_report(text, original, migration.carried, "CODE", is_restored: true)
    }
  }
}

// Five skills with no rules between them.
const easy = Tree {
  season: 1,
  name: "Easy",
  budget: 15,
  skills: ["A", "B", "C", "D", "E"].map(name => Skill { id: name, name, max_rank: 3, cost: 1 }),
}

test "later rivals follow the earlier ones, and are only given for a restored build" {
  var skills = copy easy.skills
  skills[1].max_rank = 2
  skills[1].rivals = [0]
  skills[2].rivals = [1]
  skills[3].rivals = [1]
  (original, tree) = (Build(easy, [1, 3, 1, 1, 0]), Tree { ..easy, skills })
  expect report(Migration(original, tree, :restore(["D", "C"])), "CODE").contains("""
    B: lost at rank 3, 3 points back
        It can no longer be taken with A.
        It can no longer be taken with C.
        It can no longer be taken with D.
        It now stops at rank 2.

    Bought: none
    """)
  expect report(Migration(original, tree), "CODE").contains("""
    B: lost at rank 3, 3 points back
        It can no longer be taken with A.
        It now stops at rank 2.

    Originally spent
    """)
}

test "a skill's entry stops at its original rank, and the rest is bought" {
  var skills = copy easy.skills[..4]
  skills[1] = Skill { ..skills[1], name: "Big B", cost: 2 }
  skills[1].prerequisites = [Prerequisite { skill: 0, rank: 1 }]
  skills[2].prerequisites = [Prerequisite { skill: 1, rank: 2 }]
  skills[3].prerequisites = [Prerequisite { skill: 1, rank: 2 }]
  skills[3].max_rank = 1
  migration = Migration(Build(easy, [0, 1, 1, 3, 3]), Tree { ..easy, skills }, :restore([]))
  text = report(migration, "CODE")
  expect text.contains("  B: still rank 1, for 1 point more\n")
  expect text.contains("""
    Bought:
      A: rank 0 to 1, 1 point, for Big B
      Big B: rank 1 to 2, 2 points, for C and D

    Originally spent: 8 points
    Now spent: 7 points
    Refunded: 1 point
    """)
}

test "a rank is priced however far over the budget it is, unless a cap or a rival rules it out" {
  var skills = copy easy.skills
  for at in 1..4 {
    skills[at] = Skill { ..skills[at], max_rank: 1000, cost: 1000 }
  }

  for at in 2..5 {
    skills[at].prerequisites = [Prerequisite { skill: at - 1, rank: 1000 }]
  }

  hindrance = each("none", "cap", "rival")
  if hindrance == "cap" { skills[1].max_rank = 999 }
  if hindrance == "rival" { skills[1].rivals = [0] }

  migration = Migration(Build(easy, [1, 0, 0, 0, 3]), Tree { ..easy, skills }, :restore([]))
  price = if hindrance == "none" {
    "    Winning back a rank would take 3,000,001 points.\n"
      + "    That would put the build 2,999,987 points over this season's budget of 15.\n"
  } else {
    ""
  }

  expect report(migration, "CODE").contains("which this build lacks.\n{price}\nBought: none")
}

// Winning E back takes 5 points, and the other skills keep 2, if the budget covers them.
test "a price is judged against every budget around it" {
  var skills = copy easy.skills
  skills[3].cost = 2
  skills[4].prerequisites = [Prerequisite { skill: 3, rank: 2 }]
  original = Build(easy, [1, 1, 0, 0, 1])
  migration = Migration(original, Tree { ..easy, budget: each(0..10), skills }, :restore([]))
  text = report(migration, "CODE")
  expect text.contains("Winning back a rank would take 5 points.")
  expect_true_report(text, original, migration.carried, "CODE", is_restored: true)
}

test "the largest ranks and costs are reported in full" {
  skill = Skill { id: "might", name: "Might", max_rank: 1000, cost: 1000 }
  tree = Tree { season: 1, name: "Vast", budget: 1_000_000, skills: [skill] }
  original = Build(tree, [1000])
  migration = Migration(original, Tree { ..tree, season: 63, budget: each(0, 1999, 1_000_000) })
  expect_true_report(report(migration, "CODE"), original, migration.carried, "CODE")
}

// Random builds are seldom as wide as a tree allows.
test "a build with very many skills has a row or an entry for each" {
  skills = List.filled_by(100, n => Skill { id: "s{n}", name: "Skill {n}", max_rank: 1, cost: 1 })
  tree = Tree { season: 1, name: "Wide", budget: 100, skills }
  original = Build(tree, List.filled(100, 1))
  migration = Migration(original, Tree { ..tree, season: 2, budget: each(0, 50, 100) })
  expect_true_report(report(migration, "CODE"), original, migration.carried, "CODE")
}
