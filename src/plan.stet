// How the player wants a build brought into the new tree.
import ./build { Build, allowance_of }
import ./carry { carry }
import ./restore { restore }
import ./tree { Tree }

pub type Plan = carry | restore(keep: List<Text>)

pub spec fn Plan.names_a_skill(self) -> Bool { self is :restore(keep) and keep.size > 0 }

pub fn Plan.apply(self, original: Build, tree: Tree) -> Build {
  // The claims of `run` use this too, so they couldn't catch a mistake in it.
  claim if self is :carry { succeeds and result == carry(original, tree) }
  claim if succeeds and self is :restore(keep) { result == restore(original, tree, keep) }

  // Points aren't refunded while they could buy back a lost rank that the rules allow.
  claim if succeeds {
    every at, skill in tree.skills {
      if result.ranks[at] < original.rank_of(skill.id)
          and skill.allows(result.ranks[at] + 1, result.ranks[..at])
          and (self is :carry or not result.has_later_rival(at)) {
        result.spending() + skill.cost > allowance_of(original, tree)
      }
    }
  }

  match self {
    :carry => carry(original, tree)
    :restore(keep) => restore(original, tree, keep)
  }
}
