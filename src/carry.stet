// Carries a build into another season's tree.
import ./build { Build, allowance_of }
import ./tree { Rank, Tree }

// Goes through the new tree in order, and keeps as much of each skill as its rules and the
// remaining points allow.
pub fn carry(original: Build, tree: Tree) -> Build {
  claim result.tree == tree

  // **No skill lacks its prerequisites.**
  claim every at, skill in tree.skills {
    every needed in skill.prerequisites {
      if result.ranks[at] > 0 { result.ranks[needed.skill] >= needed.rank }
    }
  }

  // Nobody gains a point or a rank.
  claim result.spending() <= original.spending()
  claim every at, skill in tree.skills { result.ranks[at] <= original.rank_of(skill.id) }

  // A rank is only lost if it can't be kept beside the skills before it.
  claim every at, skill in tree.skills {
    if result.ranks[at] < original.rank_of(skill.id) {
      result.ranks[at] == tree.ceiling(result.ranks[..at], allowance_of(original, tree))
    }
  }

  // Points aren't refunded while they could buy back a lost rank that the rules allow.
  claim every at, skill in tree.skills {
    if result.ranks[at] < original.rank_of(skill.id)
        and skill.allows(result.ranks[at] + 1, result.ranks[..at]) {
      result.spending() + skill.cost > allowance_of(original, tree)
    }
  }

  // A build that's already in this tree loses nothing.
  claim if tree == original.tree { result == original }

  allowance = original.allowance_in(tree)
  var ranks = List<Rank>()
  for at, skill in tree.skills {
    invariant ranks.size == at and tree.allows(ranks) and tree.spending(ranks) <= allowance

    // Each skill so far has its original rank, or else the highest that was open to it.
    invariant every done in 0..at {
      ranks[done]
        == min(original.rank_of(tree.skills[done].id), tree.ceiling(ranks[..done], allowance))
    }

    invariant if tree == original.tree { ranks == original.ranks[..at] }

    rank = min(original.rank_of(skill.id), tree.highest_rank(ranks, allowance))
    prove if tree == original.tree { rank == original.ranks[at] } by {
      tree.allows_start(original.ranks, at + 1)
      tree.allows_one_more(ranks, original.ranks[at])
    }

    proof tree.allows_one_more(ranks, rank)
    ranks.push(rank)
  }

  Build(tree, ranks)
}
