// Carries a build into another season's tree, and spends its refund on winning lost skills back.
import ./build { Build }
import ./names { id_named }
import ./raise { raise }
import ./tree { Tree }

// Each of these has the name as it was typed.
pub type CannotKeep = not_in_build(Text) | removed(Text) | does_not_fit(Text)

// `keep` names the skills that go first.
pub fn restore(original: Build, tree: Tree, keep: [Text]) -> Build {
  // A wrong name is reported even if it comes after a skill that can't be kept.
  ids = keep.map(name => id_named(name, original, tree) else fail CannotKeep.not_in_build(name))

  // Points that the player hadn't spent stay out of this.
  points = min(original.spent(), tree.budget)
  var build = Build(tree, List.filled(tree.skills.size, 0))
  for turn, id in ids {
    at = tree.position_of(id) else fail CannotKeep.removed(keep[turn])
    build = raise(build, at, original.rank_of(id), points)
    if build.ranks[at] == 0 { fail CannotKeep.does_not_fit(keep[turn]) }
  }

  // Skills that need nothing bought go first, so that winning one back never costs another a rank.
  for at, skill in tree.skills {
    if build.has_prerequisites(at) { build = raise(build, at, original.rank_of(skill.id), points) }
  }

  for at, skill in tree.skills { build = raise(build, at, original.rank_of(skill.id), points) }
  build
}
