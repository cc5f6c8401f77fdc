// The lemmas behind the claims of `restore`.
part of restore

spec fn gains_are_needed(original: Build, build: Build) -> Bool {
  every at, skill in build.tree.skills {
    build.ranks[at] <= original.rank_of(skill.id) or build.tree.is_needed(build.ranks, at)
  }
}

// The skill that needs a gain is either an original one, or is itself a gain that's later in the
// tree.
proof fn a_gain_serves_a_survivor(original: Build, build: Build, at: Int) {
  require gains_are_needed(original, build) and build.tree.is_needed(build.ranks, at)
  decreases build.ranks.size - at
  claim serves_a_survivor(original, build, at)

  later = range_list(0, build.ranks.size)
      .first_where(each => build.tree.relies_on(build.ranks, each, at))
    else return
  if original.rank_of(build.tree.skills[later].id) == 0 {
    a_gain_serves_a_survivor(original, build, later)
  }
}

// Whether `start` has this many of the first skills as `whole` does, and nothing after them.
spec fn is_start_of(whole: Build, start: Build, size: Int) -> Bool {
  start.tree == whole.tree and every at, rank in start.ranks {
    rank == if at < size { whole.ranks[at] } else { 0 }
  }
}

proof fn within_the_ceiling(build: Build, at: Int, allowance: Int) {
  require 0 <= at < build.ranks.size and build.spending() <= allowance
  claim build.ranks[at] <= build.tree.ceiling(build.ranks[..at], allowance)

  build.tree.allows_one_more(build.ranks[..at], build.ranks[at])
}

// A build that follows an affordable one as far as this skill, and stops there, can afford that
// one's rank.
proof fn in_reach_of_a_start(whole: Build, start: Build, at: Int, allowance: Int) {
  require start.tree == whole.tree and 0 <= at < whole.ranks.size and whole.spending() <= allowance
  require start.ranks[..at] == whole.ranks[..at]
  require every later in at + 1..start.ranks.size { start.ranks[later] == 0 }
  claim start.ranks[at] >= whole.ranks[at]
    or (start.has_prerequisites(at) and not is_out_of_reach(start, at, allowance))

  if start.ranks[at] >= whole.ranks[at] { return }

  // These ranks are a way to get there, and cost no more than the whole.
  prove is_a_raise(start.ranks.with_item_at(at, whole.ranks[at]), start, at)
}
