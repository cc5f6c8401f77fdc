// Carries a build into another season's tree, and spends its refund on winning lost skills back.
import ./build { Build }
import ./raise { raise }
import ./tree { Tree }

pub fn restore(original: Build, tree: Tree) -> Build {
  // Points that the player hadn't spent stay out of this.
  points = min(original.spent(), tree.budget)
  var build = Build(tree, List.filled(tree.skills.size, 0))

  // Skills that need nothing bought go first, so that winning one back never costs another a rank.
  for at, skill in tree.skills {
    if build.has_prerequisites(at) { build = raise(build, at, original.rank_of(skill.id), points) }
  }

  for at, skill in tree.skills { build = raise(build, at, original.rank_of(skill.id), points) }
  build
}
