// A player's ranks in one season's tree.
import ./tree { Points, Rank, Tree }

pub type Build { pub readonly tree: Tree, pub readonly ranks: List<Rank> }
  // **Every build obeys its tree,** whether it was decoded or carried over.
  claim @ranks.size == @tree.skills.size and @tree.allows(@ranks)

pub fn Build.new(take tree: Tree, take ranks: List<Rank>) -> Build {
  proved require ranks.size == tree.skills.size and tree.allows(ranks)

  Build { tree, ranks }
}

pub spec fn Build.spending(self) -> Int { @tree.spending(@ranks) }
pub fn Build.spent(self) -> Points { @tree.spent(@ranks) }

// The most that the original build may spend once it's carried into this tree. Points that the
// player hadn't spent stay out of it.
pub spec fn allowance_of(original: Build, tree: Tree) -> Int {
  min(original.spending(), tree.budget)
}

pub fn Build.allowance_in(self, tree: Tree) -> Points {
  claim result == allowance_of(self, tree)

  min(@spent(), tree.budget)
}

// This is 0 for a skill that the tree doesn't have.
pub fn Build.rank_of(self, id: Str) -> Rank {
  claim every at, skill in @tree.skills {
    if skill.id == id { result == @ranks[at] }
  }

  claim if every skill in @tree.skills { skill.id != id } { result == 0 }

  at = @tree.position_of(id) else return 0
  @ranks[at]
}

// Whether the skill at this position has all that it needs, even if it isn't taken.
pub fn Build.has_prerequisites(self, at: Size) -> Bool {
  proved require at < @ranks.size

  @tree.skills[at].prerequisites.all(needed => @ranks[needed.skill] >= needed.rank)
}

pub spec fn Build.has_later_rival(self, at: Int) -> Bool {
  any later, skill in @tree.skills { @ranks[later] > 0 and skill.rivals.has(at) }
}
