// Raises one skill of a build, along with the prerequisites that it lacks.
import ./build { Build }
import ./tree { Points, Rank }

// Gives the skill at this position the highest rank up to `wanted` that fits, if the whole build
// may cost `points`. A rank only fits if those below it do, so they're bought one at a time.
pub fn raise(build: Build, at: Size, wanted: Rank, points: Points) -> Build {
  proved require at < build.ranks.size and build.price() <= points <= build.tree.budget

  var raised = copy build
  while raised.ranks[at] < wanted {
    ranks = with_next_rank(raised, at) else break
    if build.tree.cost_of(ranks) > points { break }
    raised = Build(build.tree, ranks)
  }

  raised
}

// Returns the further cost of this skill's next rank and all that it lacks, or none if no number of
// points would do.
pub fn cost_of_next_rank(build: Build, at: Size) -> Int? {
  proved require at < build.ranks.size

  ranks = try with_next_rank(build, at)
  build.tree.cost_of(ranks) - build.spent()
}

// Returns the build's ranks with one more of this skill, and all that it lacks, whatever they cost.
// That's none if a cap or a rival rules any of them out.
fn with_next_rank(build: Build, at: Size) -> List<Rank>? {
  proved require at < build.ranks.size

  if build.ranks[at] >= build.tree.skills[at].max_rank { return none }
  ranks = lifted(build, at, build.ranks[at] + 1)
  if build.tree.has_clash(ranks) { none } else { ranks }
}

// Returns the build's ranks with this skill at `rank`, and its prerequisites, and theirs, lifted
// just as far as needed.
fn lifted(build: Build, at: Size, rank: Rank) -> List<Rank> {
  proved require at < build.ranks.size and rank > build.ranks[at]

  var ranks = copy build.ranks
  ranks[at] = rank

  // A skill only needs earlier ones, so its rank is settled by the time that this reaches it.
  for position, skill in reverse build.tree.skills {
    if ranks[position] == 0 { continue }
    for needed in skill.prerequisites {
      ranks[needed.skill] = max(ranks[needed.skill], needed.rank)
    }
  }

  ranks
}
