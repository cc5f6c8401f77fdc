// What became of one skill of the original build.
import ./build { Build }
import ./obstacles { Obstacle, obstacles }
import ./plan { Plan }
import ./prices { Price, is_lowest_price, price_of_next_rank }
import ./tree { Rank, Skill }

// What one skill's ranks can cost, either way.
pub type Refund = Int where -1_000_000 <= it <= 1_000_000

pub data Outcome {
  before: Skill,
  after: Skill?,
  had: Rank,
  kept: Rank,      // Any ranks above `had` are a purchase, and aren't counted here.
  refund: Refund,  // This is negative if what's kept has become dearer.
  obstacles: List<Obstacle>,
  price: Price?,  // What it would take to win back rank 1.
}

// Whether this has the carried build's skill and rank, up to the original rank, and refunds what's
// no longer spent on those.
pub spec fn Outcome.matches(self, carried: Build) -> Bool {
  paid = @had * @before.cost
  at = carried.tree.position_of(@before.id)
    else return @after is none and @kept == 0 and @refund == paid

  skill = carried.tree.skills[at]
  @after == skill and @kept == min(carried.ranks[at], @had) and @refund == paid - @kept * skill.cost
}

pub spec fn Outcome.has_its_reasons(self, carried: Build, plan: Plan) -> Bool {
  if @kept >= @had { return @obstacles.is_empty() }
  at = carried.tree.position_of(@before.id) else return @obstacles == [:removed]
  every obstacle: Obstacle {
    @obstacles.has(obstacle) == obstacle.holds_back(carried, at, @had, plan)
  }
}

// Only a restored build's lost skills are priced, and only those that lack a prerequisite.
pub spec fn Outcome.has_its_price(self, carried: Build, plan: Plan) -> Bool {
  at = carried.tree.position_of(@before.id) else return @price is none
  lacks_one = any needed in carried.tree.skills[at].prerequisites {
    carried.ranks[needed.skill] < needed.rank
  }

  if plan is :carry or @kept >= @had or not lacks_one { return @price is none }
  is_lowest_price(@price, carried, at)
}

// What a build spends on the skill that has this id, up to the rank that it `had`.
pub spec fn points_in(build: Build, id: Str, had: Int) -> Int {
  range_list(0, build.ranks.size).sum(at => {
    skill = build.tree.skills[at]
    if skill.id == id { min(build.ranks[at], had) * skill.cost } else { 0 }
  })
}

pub fn outcome_of(before: Skill, had: Rank, carried: Build, plan: Plan) -> Outcome {
  claim result.before == before and result.had == had
  claim result.kept == min(carried.rank_of(before.id), had)
  claim result.refund == had * before.cost - points_in(carried, before.id, had)
  claim result.matches(carried)

  // Every lost rank has a reason.
  claim result.obstacles.is_empty() == (result.kept >= had)
  claim result.has_its_reasons(carried, plan)
  claim result.has_its_price(carried, plan)
  claim if result.price is some(price) { price.has_its_overrun(carried) }

  paid = had * before.cost
  at = carried.tree.position_of(before.id) else return Outcome {
    before,
    after: none,
    had,
    kept: 0,
    refund: paid,
    obstacles: if had > 0 { [:removed] } else { [] },
    price: none,
  }

  after = carried.tree.skills[at]
  kept = min(carried.ranks[at], had)
  is_priced = plan is :restore(_) and had > 0 and not carried.has_prerequisites(at)
  Outcome {
    before,
    after,
    had,
    kept,
    refund: paid - kept * after.cost,
    obstacles: if kept < had { obstacles(carried, at, had, plan) } else { [] },
    price: if is_priced { price_of_next_rank(carried, at) } else { none },
  }
}
