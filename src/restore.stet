// Carries a build into another season's tree, and spends its refund on winning lost skills back.
part proofs/restore

import ./build { Build, allowance_of }
import ./carry { carry }
import ./names { id_named }
import ./raise { an_open_rank_is_too_dear, is_a_raise, is_out_of_reach, raise }
import ./tree { Tree, covers }

// Each of these has the name as it was typed.
pub type CannotKeep = not_in_build(Text) | removed(Text) | does_not_fit(Text)

// `keep` names the skills that go first.
pub fn restore(original: Build, tree: Tree, keep: [Text]) -> Build {
  claim if keep.is_empty() { succeeds }
  claim if succeeds {
    result.tree == tree and result.spending() <= original.spending()
  }

  // Each named skill has a rank.
  claim every name in keep {
    if succeeds {
      id_named(name, original, tree) is some(id) and result.rank_of(id) > 0
    }
  }

  // **A rank is only gained where a surviving original skill needs it.**
  claim every at, skill in tree.skills {
    if succeeds and result.ranks[at] > original.rank_of(skill.id) {
      serves_a_survivor(original, result, at)
    }
  } by {
    a_gain_serves_a_survivor(original, result, at)
  }

  // **With no names, every rank that a plain carry keeps is kept.**
  claim if keep.is_empty() and carry(original, tree) returns carried {
    succeeds and covers(result.ranks, carried.ranks)
  }

  // **No lost rank could still be won back from the refund,** whatever else were bought for it.
  claim if succeeds {
    every at, skill in tree.skills {
      result.ranks[at] >= original.rank_of(skill.id)
        or is_out_of_reach(result, at, allowance_of(original, tree))
    }
  }

  // So the points that are left can't buy a lost rank that no rule stops.
  claim every at, skill in tree.skills {
    if succeeds
        and result.ranks[at] < original.rank_of(skill.id)
        and skill.allows(result.ranks[at] + 1, result.ranks[..at])
        and not result.has_later_rival(at) {
      result.spending() + skill.cost > allowance_of(original, tree)
    }
  } by {
    an_open_rank_is_too_dear(result, at, allowance_of(original, tree))
  }

  // A wrong name is reported even if it comes after a skill that can't be kept.
  ids = keep.map(name => id_named(name, original, tree) else fail CannotKeep.not_in_build(name))

  allowance = original.allowance_in(tree)
  var build = Build(tree, List.filled(tree.skills.size, 0))
  for turn, id in ids {
    invariant build.tree == tree and build.spending() <= allowance
    invariant gains_are_needed(original, build)
    invariant every done in ids[..turn] { build.rank_of(done) > 0 }

    at = tree.position_of(id) else fail CannotKeep.removed(keep[turn])
    build = raise(build, at, original.rank_of(id), allowance)
    if build.ranks[at] == 0 { fail CannotKeep.does_not_fit(keep[turn]) }
  }

  // With no names, the next loop gives just what a plain carry does.
  spec plain = carry(original, tree)
  spec follows_plain = keep.is_empty() and carry(original, tree) returns _

  // Skills that need nothing bought go first, so that winning one back never costs another a rank.
  for at, skill in tree.skills {
    invariant build.tree == tree and build.spending() <= allowance
    invariant gains_are_needed(original, build)
    invariant if follows_plain { is_start_of(plain, build, at) }

    if build.has_prerequisites(at) {
      build = raise(build, at, original.rank_of(skill.id), allowance)
    }

    prove if follows_plain { build.ranks[..at] == plain.ranks[..at] }
    prove if follows_plain { build.ranks[at] <= plain.ranks[at] } by {
      within_the_ceiling(build, at, allowance)
    }

    prove if follows_plain { build.ranks[at] >= plain.ranks[at] } by {
      in_reach_of_a_start(plain, build, at, allowance)
    }
  }

  // One more pass is enough, since a rank that doesn't fit never does once the build has grown.
  for at, skill in tree.skills {
    invariant build.tree == tree and build.spending() <= allowance
    invariant gains_are_needed(original, build)
    invariant every done in 0..at {
      build.ranks[done] >= original.rank_of(tree.skills[done].id)
        or is_out_of_reach(build, done, allowance)
    }

    build = raise(build, at, original.rank_of(skill.id), allowance)
  }

  build
}

// Whether one of the original skills is in the build, and needs every rank of the one at this
// position, directly or through other prerequisites.
pub spec fn serves_a_survivor(original: Build, build: Build, at: Int) -> Bool {
  decreases build.ranks.size - at

  any later, skill in build.tree.skills {
    build.tree.relies_on(build.ranks, later, at)
      and (original.rank_of(skill.id) > 0 or serves_a_survivor(original, build, later))
  }
}
