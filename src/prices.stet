// What it would take to win back a lost rank, with the prerequisites that it lacks.
import ./build { Build }
import ./raise { is_a_raise, is_out_of_reach, with_next_rank }
import ./tree { Points, Rank }

pub data Price { points: Int, overrun: Overrun? }

// How far over its season's budget a build would be, if it paid a price.
pub data Overrun { points: Int, budget: Points }

// Whether this is the least that another rank of this skill would add to the build's spending, or
// is none if there's no way to get one.
pub spec fn is_lowest_price(price: Price?, build: Build, at: Int) -> Bool {
  more = price?.points else return every ranks: List<Rank> { not is_a_raise(ranks, build, at) }
  is_out_of_reach(build, at, build.spending() + more - 1)
    and not is_out_of_reach(build, at, build.spending() + more)
}

// Whether there's an overrun just if paying this would break the budget, and it says by how much.
pub spec fn Price.has_its_overrun(self, build: Build) -> Bool {
  excess = build.spending() + @points - build.tree.budget
  overrun = @overrun else return excess <= 0
  excess > 0 and overrun.points == excess and overrun.budget == build.tree.budget
}

// This is none if no number of points would do.
pub fn price_of_next_rank(build: Build, at: Size) -> Price? {
  proved require at < build.ranks.size
  claim is_lowest_price(result, build, at)
  claim if result is some(price) { price.has_its_overrun(build) }

  ranks = try with_next_rank(build, at)
  (total, budget) = (build.tree.spent(ranks), build.tree.budget)
  Price {
    points: total - build.spent(),
    overrun: if total > budget { Overrun { points: total - budget, budget } } else { none },
  }
}
