import big { Nat }
import random
import ./build { Build }
import ./codes
import ./digits
import ./old_module { OldBuild, OldModule }
import ./seasons { Seasons, released }
import ./tree { Prerequisite, Rank, Skill, Tree }

// A new season changes every report and new code, and can make a gap in a pasted code doubtful. A
// released one never changes. So tests with exact answers stop at season 4, and stay true when
// seasons are added. Tests that work their answers out use all of `released`.
pub const first_four_seasons: Seasons = copy released[..4]
pub const season_4 = released[3]

// The skills that a build has taken, as in "vigor 2, focus 1".
pub fn summary(build: Build) -> Text {
  var taken = List<Text>()
  for at, rank in build.ranks {
    if rank > 0 { taken.push("{build.tree.skills[at].id} {rank}") }
  }

  taken.join(", ")
}

// The code of a build with no skills, in a season that needn't have been released.
pub fn empty_code(season: Int) -> Text { digits.write(Nat.from_u64(u64(season))) }

// A random build, which may be sparse or may spend its whole budget.
pub fn random_build(tree: Tree, edit rng: random.Rng) -> Build {
  eagerness = rng.below(11)
  var ranks = List<Rank>()
  for _ in tree.skills {
    highest = tree.highest_rank(ranks, tree.budget)
    ranks.push(
      if rng.below(10) < eagerness {
        max(rng.below(highest + 1), rng.below(highest + 1))
      } else {
        0
      }
    )
  }

  Build(tree, ranks)
}

// A code in mixed case, with spaces and dashes anywhere.
pub fn random_paste(code: Str, edit rng: random.Rng) -> Text {
  gaps = ["", "", "", " ", "-", " - ", "--", "  "]
  var pasted = ""
  for character in code.chars {
    pasted.add(gaps[rng.below(gaps.size)])
    pasted.push_char(if rng.below(2) == 0 { character.lower_ascii() } else { character })
  }

  pasted + gaps[rng.below(gaps.size)]
}

// Up to three of a build's skills, in any order, and perhaps with repeats.
pub fn random_favorites(build: Build, edit rng: random.Rng) -> List<Skill> {
  taken = build.tree.skills.filter(skill => build.rank_of(skill.id) > 0)
  if taken.is_empty() { return [] }
  List.filled_by(rng.below(4), _ => taken[rng.below(taken.size)])
}

// A small tree. Any two share most of their ids, but in another order and under other rules.
// Some have other names too, and no name is an id.
pub fn random_tree(edit rng: random.Rng) -> Tree {
  var ids: List<Text> = ["a", "b", "c", "d", "e", "f"]
  rng.shuffle(edit ids)
  sparseness = 3 + rng.below(6)
  var skills = List<Skill>()
  for at, id in ids[..rng.below(ids.size + 1)] {
    name = if rng.below(4) == 0 { "Great {id.upper_ascii()}" } else { id.upper_ascii() }
    var skill = Skill { id, name, max_rank: 1 + rng.below(4), cost: 1 + rng.below(3) }
    for earlier in 0..at {
      match rng.below(sparseness) {
        0 => skill.prerequisites.push(Prerequisite { skill: earlier, rank: 1 + rng.below(2) })
        1 => skill.rivals.push(earlier)
        else => {}
      }
    }

    skills.push(skill)
  }

  Tree { season: 1, name: "Random", budget: rng.below(25), skills }
}

// A build in a released season, from its skills' ids and ranks. The old module makes its code.
pub fn build_in(season: Int, ranks: [(Text, Int)]) -> Build {
  codes.decode(released, OldModule.encode(OldBuild { season, ranks: Map.of_pairs(ranks) }))
}
