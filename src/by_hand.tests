// Wins skills back slowly, just as README.md words it. It uses nothing from raise.stet or
// restore.stet, and none of the tree's methods, so that it can't share their mistakes.
import ./build { Build }
import ./tree { Tree }

// This is a position in `keep`.
pub data NotKept { turn: Int }

// `keep` has the ids of some of the original skills.
pub fn restored(original: Build, tree: Tree, keep: [Text]) -> List<Int> {
  had = ranks_in(tree, original)
  spending = spent(original.tree, ranks_in(original.tree, original))
  var ranks = List.filled(tree.skills.size, 0)
  for turn, id in keep {
    at = tree.skills.find_where(skill => skill.id == id) else fail NotKept { turn }
    ranks = raised(tree, ranks, at, had[at], spending)
    if ranks[at] == 0 { fail NotKept { turn } }
  }

  for at, skill in tree.skills {
    if skill.prerequisites.all(needed => ranks[needed.skill] >= needed.rank) {
      ranks = raised(tree, ranks, at, had[at], spending)
    }
  }

  for at in 0..tree.skills.size { ranks = raised(tree, ranks, at, had[at], spending) }
  ranks
}

fn raised(tree: Tree, ranks: [Int], at: Int, had: Int, spending: Int) -> List<Int> {
  for rank in reverse 0..had + 1 {
    tried = lifted(tree, ranks, at, rank)
    if obeys(tree, tried) and spent(tree, tried) <= tree.budget and spent(tree, tried) <= spending {
      return tried
    }
  }

  panic("rank 0 changes nothing, so it fits")
}

pub fn lifted(tree: Tree, ranks: [Int], at: Int, rank: Int) -> List<Int> {
  var higher = copy ranks
  if rank <= ranks[at] { return higher }
  higher[at] = rank
  for needed in tree.skills[at].prerequisites {
    higher = lifted(tree, higher, needed.skill, needed.rank)
  }

  higher
}

// Whether these ranks obey every rule but the budget.
pub fn obeys(tree: Tree, ranks: [Int]) -> Bool {
  for at, skill in tree.skills {
    if ranks[at] == 0 { continue }
    if ranks[at] > skill.max_rank { return false }
    if skill.prerequisites.any(needed => ranks[needed.skill] < needed.rank) { return false }
    if skill.rivals.any(rival => ranks[rival] != 0) { return false }
  }

  true
}

pub fn spent(tree: Tree, ranks: [Int]) -> Int {
  var total = 0
  for at, skill in tree.skills { total += ranks[at] * skill.cost }
  total
}

// A build's rank for each skill of a tree, which needn't be its own.
pub fn ranks_in(tree: Tree, build: Build) -> List<Int> {
  var by_id = Map<Text, Int>()
  for at, skill in build.tree.skills { by_id[skill.id] = build.ranks[at] }
  tree.skills.map(skill => by_id.get(skill.id) else 0)
}
