// Carries a build into another season's tree, and spends its refund on winning lost skills back.
import ./build { Build }
import ./names { id_named }
import ./raise { an_open_rank_is_too_dear, is_out_of_reach, raise }
import ./tree { Tree, covers }

// Each of these has the name as it was typed.
pub type CannotKeep = not_in_build(Text) | removed(Text) | does_not_fit(Text)

// `keep` names the skills that go first.
pub fn restore(original: Build, tree: Tree, keep: [Text]) -> Build {
  claim if keep.is_empty() { succeeds }
  claim if succeeds { result.tree == tree and result.price() <= original.price() }

  // **No lost rank could still be won back from the refund,** whatever else were bought for it.
  claim if succeeds {
    every at, skill in tree.skills {
      result.ranks[at] >= original.rank_of(skill.id)
        or is_out_of_reach(result, at, min(original.price(), tree.budget))
    }
  }

  // So the points that are left can't buy a lost rank that no rule stops.
  claim every at, skill in tree.skills {
    if succeeds
        and result.ranks[at] < original.rank_of(skill.id)
        and skill.allows(result.ranks[at] + 1, result.ranks[..at])
        and not result.has_later_rival(at) {
      result.price() + skill.cost > min(original.price(), tree.budget)
    }
  } by {
    an_open_rank_is_too_dear(result, at, min(original.price(), tree.budget))
  }

  // A wrong name is reported even if it comes after a skill that can't be kept.
  ids = keep.map(name => id_named(name, original, tree) else fail CannotKeep.not_in_build(name))

  // Points that the player hadn't spent stay out of this.
  points = min(original.spent(), tree.budget)
  var build = Build(tree, List.filled(tree.skills.size, 0))
  for turn, id in ids {
    invariant build.tree == tree and build.price() <= points

    at = tree.position_of(id) else fail CannotKeep.removed(keep[turn])
    build = raise(build, at, original.rank_of(id), points)
    if build.ranks[at] == 0 { fail CannotKeep.does_not_fit(keep[turn]) }
  }

  // Skills that need nothing bought go first, so that winning one back never costs another a rank.
  for at, skill in tree.skills {
    invariant build.tree == tree and build.price() <= points

    if build.has_prerequisites(at) { build = raise(build, at, original.rank_of(skill.id), points) }
  }

  for at, skill in tree.skills {
    invariant build.tree == tree and build.price() <= points
    invariant every done in 0..at {
      build.ranks[done] >= original.rank_of(tree.skills[done].id)
        or is_out_of_reach(build, done, points)
    }

    build = raise(build, at, original.rank_of(skill.id), points)
  }

  build
}
