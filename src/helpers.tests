import random
import ./build { Build }
import ./tree { Rank, Tree }

// The skills that a build has taken, as in "vigor 2, focus 1".
pub fn summary(build: Build) -> Text {
  var taken = List<Text>()
  for at, rank in build.ranks {
    if rank > 0 { taken.push("{build.tree.skills[at].id} {rank}") }
  }

  taken.join(", ")
}

// A random build, which may be sparse or may spend its whole budget.
pub fn random_build(tree: Tree, edit rng: random.Rng) -> Build {
  eagerness = rng.below(11)
  var ranks = List<Rank>()
  for _ in tree.skills {
    highest = tree.highest_rank(ranks, tree.budget)
    ranks.push(
      if rng.below(10) < eagerness {
        max(rng.below(highest + 1), rng.below(highest + 1))
      } else {
        0
      }
    )
  }

  Build(tree, ranks)
}
