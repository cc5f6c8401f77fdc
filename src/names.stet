// Finds the skill that a player means by a name.
import ./build { Build }
import ./tree { Tree }

// Returns the id of the original build's skill that has this name in its own season or, failing
// that, in the current tree.
pub fn id_named(name: Str, original: Build, current: Tree) -> Text? {
  id_in(original.tree, name, original) else id_in(current, name, original)
}

fn id_in(tree: Tree, name: Str, original: Build) -> Text? {
  skill = try tree.skills.first_where(each => {
    each.name.equals_no_case_ascii(name) and original.rank_of(each.id) > 0
  })

  skill.id
}
