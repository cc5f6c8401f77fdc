// A season's skill tree, and the rules about which ranks it allows. Here `ranks` has a rank for
// each skill in the tree's order, as far as they've been chosen, with 0 for a skill that isn't
// taken.
//
// Throughout the program, each amount of points has one name:
// - A *cost* is what one rank of a skill takes.
// - A build's *spending* is what all its ranks take. `spending` is the spec, and `spent` the code.
// - The *budget* is the most that any build in a season may spend.
// - An *allowance* is the most that one build may spend. For a build that's being carried over,
//   it's the lesser of the original spending and the budget.
// - A *price* is what winning back a lost rank would add to the spending.

// A code picks its season out of this many. There's no season 0.
pub const season_slots = 64

pub type Season = Int where 1 <= it < season_slots

// These are wide enough for any game, and rule out overflow.
pub type Rank = Int where 0 <= it <= 1000
pub type Cost = Int where 1 <= it <= 1000
pub type Points = Int where 0 <= it <= 1_000_000

// `skill` is a position in the tree.
pub data Prerequisite { skill: Size, rank: Rank }

pub data Skill {
  id: Text,  // This stays the same from season to season, though the name may not.
  name: Text,
  max_rank: Rank,
  cost: Cost,  // Each rank costs this much.
  prerequisites: List<Prerequisite> = [],
  rivals: List<Size> = [],  // The positions of the skills that can't be taken with this one.
}

pub data Tree { season: Season, name: Text, budget: Points, skills: List<Skill> }
  where is_well_formed(skills)

// Each skill has its own id, and depends only on earlier ones. So one pass in order can decide
// them.
pub fn is_well_formed(skills: [Skill]) -> Bool {
  every at in 0..skills.size {
    skills[at].prerequisites.all(needed => needed.skill < at)
      and skills[at].rivals.all(rival => rival < at)
      and every earlier in 0..at { skills[earlier].id != skills[at].id }
  }
}

pub fn Tree.position_of(self, id: Str) -> Size? {
  // The claims about outcomes use this too, so they couldn't catch a mistake in it.
  claim if result is some(at) { at < @skills.size and @skills[at].id == id }
  claim if result is none {
    every skill in @skills { skill.id != id }
  }

  @skills.find_where(skill => skill.id == id)
}

pub spec fn Tree.spending(self, ranks: [Rank]) -> Int {
  range_list(0, min(ranks.size, @skills.size)).sum(at => ranks[at] * @skills[at].cost)
}

// Every skill that's taken is within its cap, has its prerequisites and has none of its rivals, and
// the budget covers them all.
pub spec fn Tree.allows(self, ranks: [Rank]) -> Bool {
  ranks.size <= @skills.size
    and @spending(ranks) <= @budget
    and every at in 0..ranks.size { @skills[at].allows(ranks[at], ranks[..at]) }
}

// Whether these ranks would be a whole build, given an unlimited budget.
pub spec fn Tree.allows_with_any_budget(self, ranks: [Rank]) -> Bool {
  ranks.size == @skills.size
    and every at in 0..ranks.size { @skills[at].allows(ranks[at], ranks[..at]) }
}

// Whether the skill at `later` is taken, and directly needs every rank of the one at `at`.
pub spec fn Tree.relies_on(self, ranks: [Rank], later: Int, at: Int) -> Bool {
  0 <= at < later < min(ranks.size, @skills.size)
    and ranks[later] > 0
    and any needed in @skills[later].prerequisites {
      needed.skill == at and needed.rank == ranks[at]
    }
}

pub spec fn Tree.is_needed(self, ranks: [Rank], at: Int) -> Bool {
  any later in 0..ranks.size { @relies_on(ranks, later, at) }
}

pub spec fn covers(higher: [Rank], lower: [Rank]) -> Bool {
  higher.size == lower.size and every at in 0..lower.size { higher[at] >= lower[at] }
}

pub spec fn Skill.allows(self, rank: Int, earlier: [Rank]) -> Bool {
  rank == 0 or (rank <= @max_rank and @is_open(earlier))
}

pub spec fn Skill.is_open(self, earlier: [Rank]) -> Bool {
  every needed in @prerequisites {
    needed.skill < earlier.size and earlier[needed.skill] >= needed.rank
  } and every rival in @rivals { rival < earlier.size and earlier[rival] == 0 }
}

// The ranks needn't be allowed, so this may be far over the budget.
pub fn Tree.spent(self, ranks: [Rank]) -> Int {
  proved require ranks.size <= @skills.size
  claim result == @spending(ranks)

  var total = 0
  for at, rank in ranks {
    total = total.checked_add(rank * @skills[at].cost) else panic("a tree has trillions of skills")
  }

  total
}

// Whether a skill is over its cap, or is taken with a rival. No higher ranks could mend that.
pub fn Tree.has_clash(self, ranks: [Rank]) -> Bool {
  proved require ranks.size == @skills.size

  any at, skill in @skills {
    ranks[at] > skill.max_rank or (ranks[at] > 0 and skill.rivals.any(rival => ranks[rival] > 0))
  }
}

// What `highest_rank` returns, for use in other spec functions.
pub spec fn Tree.ceiling(self, earlier: [Rank], allowance: Int) -> Int {
  claim result >= 0

  skill = @skills.get(earlier.size) else return 0
  if not skill.is_open(earlier) { return 0 }
  min(skill.max_rank, max(allowance - @spending(earlier), 0) / skill.cost)
}

// Returns the highest rank that the next skill can have, if the whole build may spend `allowance`.
pub fn Tree.highest_rank(self, earlier: [Rank], allowance: Points) -> Rank {
  proved require earlier.size < @skills.size and @allows(earlier)
  proved require @spending(earlier) <= allowance
  claim result == @ceiling(earlier, allowance)
  claim every rank: Rank {
    (rank <= result)
      == (@skills[earlier.size].allows(rank, earlier)
        and @spending(earlier) + rank * @skills[earlier.size].cost <= allowance)
  }

  skill = @skills[earlier.size]
  if skill.prerequisites.any(needed => earlier[needed.skill] < needed.rank) { return 0 }
  if skill.rivals.any(rival => earlier[rival] > 0) { return 0 }
  min(skill.max_rank, (allowance - @spent(earlier)) / skill.cost)
}

// Ranks are allowed exactly when the earlier ones are, and the last is one of those left open.
pub proof fn Tree.allows_one_more(self, earlier: [Rank], rank: Rank) {
  require earlier.size < @skills.size
  claim @spending(earlier + [rank]) == @spending(earlier) + rank * @skills[earlier.size].cost
  claim @allows(earlier + [rank]) == (@allows(earlier) and rank <= @ceiling(earlier, @budget))
}

// The start of an allowed build is allowed too, and spends no more.
pub proof fn Tree.allows_start(self, ranks: [Rank], size: Int) {
  require @allows(ranks), 0 <= size <= ranks.size
  claim @allows(ranks[..size]) and @spending(ranks[..size]) <= @spending(ranks)
}

pub proof fn Tree.more_ranks_spend_more(self, higher: [Rank], lower: [Rank]) {
  require covers(higher, lower)
  claim @spending(higher) >= @spending(lower)
}
