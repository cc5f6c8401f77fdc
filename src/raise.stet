// Raises one skill of a build, along with the prerequisites that it lacks.
import ./build { Build }
import ./tree { Points, Prerequisite, Rank, covers }

// Whether these ranks have more of this skill than the build does, lower nothing, and obey every
// rule but the budget.
pub spec fn is_a_raise(ranks: [Rank], build: Build, at: Int) -> Bool {
  0 <= at < ranks.size
    and covers(ranks, build.ranks)
    and ranks[at] > build.ranks[at]
    and build.tree.allows_with_any_budget(ranks)
}

// Whether every way to get another rank of this skill would spend more than `allowance` in all.
pub spec fn is_out_of_reach(build: Build, at: Int, allowance: Int) -> Bool {
  every ranks: List<Rank> {
    if is_a_raise(ranks, build, at) { build.tree.spending(ranks) > allowance }
  }
}

// Gives the skill at this position the highest rank up to `wanted` that fits, if the whole build
// may spend `allowance`. A rank only fits if those below it do, so they're bought one at a time.
pub fn raise(build: Build, at: Size, wanted: Rank, allowance: Points) -> Build {
  proved require at < build.ranks.size and build.spending() <= allowance <= build.tree.budget
  claim result.tree == build.tree and result.spending() <= allowance
  claim covers(result.ranks, build.ranks) and result.ranks[at] <= max(build.ranks[at], wanted)
  claim result.ranks[at] >= wanted or is_out_of_reach(result, at, allowance)
  claim only_lifts_what_is_needed(result.ranks, build, at)

  var raised = copy build
  while raised.ranks[at] < wanted {
    invariant raised.tree == build.tree and raised.spending() <= allowance
    invariant covers(raised.ranks, build.ranks) and raised.ranks[at] <= max(build.ranks[at], wanted)
    invariant only_lifts_what_is_needed(raised.ranks, build, at)

    ranks = with_next_rank(raised, at) else break
    if build.tree.spent(ranks) > allowance { break }
    raised = Build(build.tree, ranks)
  }

  raised
}

// Returns the build's ranks with one more of this skill, and all that it lacks, whatever they cost.
// That's none if a cap or a rival rules any of them out.
pub fn with_next_rank(build: Build, at: Size) -> List<Rank>? {
  proved require at < build.ranks.size
  claim if result is some(ranks) {
    is_a_raise(ranks, build, at)
      and ranks[at] == build.ranks[at] + 1
      and only_lifts_what_is_needed(ranks, build, at)
  }

  // If there's any way to get that rank, this is the cheapest.
  claim every other: List<Rank> {
    if is_a_raise(other, build, at) {
      result is some(ranks) and build.tree.spending(ranks) <= build.tree.spending(other)
    }
  } by {
    if result is some(ranks) { build.tree.more_ranks_spend_more(other, ranks) }
  }

  if build.ranks[at] >= build.tree.skills[at].max_rank { return none }
  ranks = lifted(build, at, build.ranks[at] + 1)
  if build.tree.has_clash(ranks) { none } else { ranks }
}

// Returns the build's ranks with this skill at `rank`, and its prerequisites, and theirs, lifted
// just as far as needed.
fn lifted(build: Build, at: Size, rank: Rank) -> List<Rank> {
  proved require at < build.ranks.size and rank > build.ranks[at]
  claim covers(result, build.ranks) and result[at] == rank
  claim only_lifts_what_is_needed(result, build, at)
  claim has_prerequisites_from(0, result, build)
  claim every other: List<Rank> {
    if is_a_raise(other, build, at) and other[at] >= rank { covers(other, result) }
  }

  var ranks = copy build.ranks
  ranks[at] = rank

  // A skill only needs earlier ones, so its rank is settled by the time that this reaches it.
  for position, skill in reverse build.tree.skills {
    // Nothing is lowered, and only skills before `at` are lifted.
    invariant covers(ranks, build.ranks) and ranks[at] == rank
    invariant every later in at + 1..ranks.size { ranks[later] == build.ranks[later] }

    // Any other way to get this rank lifts at least as much.
    invariant every other: List<Rank> {
      if is_a_raise(other, build, at) and other[at] >= rank { covers(other, ranks) }
    }

    if ranks[position] > 0 { meet(skill.prerequisites, edit ranks) }
  }

  ranks
}

fn meet(prerequisites: [Prerequisite], edit ranks: List<Rank>) {
  proved require every needed in prerequisites { needed.skill < ranks.size }
  claim covers(ranks, old ranks)
  claim every needed in prerequisites { ranks[needed.skill] >= needed.rank }
  claim every at, rank in ranks {
    rank == (old ranks)[at]
      or any needed in prerequisites { needed.skill == at and needed.rank == rank }
  }

  for needed in prerequisites { ranks[needed.skill] = max(ranks[needed.skill], needed.rank) }
}

// Apart from the one at `at`, a skill only differs from the build's if all its ranks are needed. So
// none does if that one lacked nothing.
pub spec fn only_lifts_what_is_needed(ranks: [Rank], build: Build, at: Int) -> Bool {
  ranks.size == build.ranks.size and 0 <= at < ranks.size and every other in 0..ranks.size {
    if other != at and ranks[other] != build.ranks[other] {
      build.tree.is_needed(ranks, other) and not build.has_prerequisites(at)
    }
  }
}

spec fn has_prerequisites_from(first: Int, ranks: [Rank], build: Build) -> Bool {
  ranks.size == build.ranks.size and every at, skill in build.tree.skills {
    if at >= first and ranks[at] > 0 {
      every needed in skill.prerequisites { ranks[needed.skill] >= needed.rank }
    }
  }
}

// If no rule stops a rank that's out of reach, then the points can't buy it even by itself.
pub proof fn an_open_rank_is_too_dear(build: Build, at: Int, allowance: Int) {
  require 0 <= at < build.ranks.size and is_out_of_reach(build, at, allowance)
  require build.tree.skills[at].allows(build.ranks[at] + 1, build.ranks[..at])
  require not build.has_later_rival(at)
  claim build.spending() + build.tree.skills[at].cost > allowance

  ranks = build.ranks.with_item_at(at, build.ranks[at] + 1)
  prove is_a_raise(ranks, build, at)
}
