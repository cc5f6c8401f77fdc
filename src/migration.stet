// A build before and after it's carried over, with what became of each skill, and why.
import ./build { Build, allowance_of }
import ./obstacles { Obstacle, obstacles }
import ./plan { Plan }
import ./purchases { Purchase, points_bought, purchases }
import ./raise { price_of_next_rank, is_lowest_price }
import ./tree { Cost, Rank, Skill, Tree }

// What one skill's ranks can cost, either way.
pub type Refund = Int where -1_000_000 <= it <= 1_000_000

pub data Outcome {
  before: Skill,
  after: Skill?,
  had: Rank,
  kept: Rank,      // Any ranks above `had` are a purchase, and aren't counted here.
  refund: Refund,  // This is negative if what's kept has become dearer.
  obstacles: List<Obstacle>,
  price: Int?,  // What winning back rank 1 would take, with the prerequisites that it lacks.
}

// Whether this has the carried build's skill and rank, up to the original rank, and refunds what's
// no longer spent on those.
pub spec fn Outcome.matches(self, carried: Build) -> Bool {
  paid = @had * @before.cost
  at = carried.tree.position_of(@before.id)
    else return @after is none and @kept == 0 and @refund == paid

  skill = carried.tree.skills[at]
  @after == skill and @kept == min(carried.ranks[at], @had) and @refund == paid - @kept * skill.cost
}

pub spec fn Outcome.has_its_reasons(self, carried: Build, plan: Plan) -> Bool {
  if @kept >= @had { return @obstacles.is_empty() }
  at = carried.tree.position_of(@before.id) else return @obstacles == [:removed]
  every obstacle: Obstacle {
    @obstacles.has(obstacle) == obstacle.holds_back(carried, at, @had, plan)
  }
}

// Only a restored build's lost skills are priced, and only those that lack a prerequisite.
pub spec fn Outcome.has_its_price(self, carried: Build, plan: Plan) -> Bool {
  at = carried.tree.position_of(@before.id) else return @price is none
  lacks_one = any needed in carried.tree.skills[at].prerequisites {
    carried.ranks[needed.skill] < needed.rank
  }

  if plan is :carry or @kept >= @had or not lacks_one { return @price is none }
  is_lowest_price(@price, carried, at)
}

// There's an outcome for each skill of the original tree, in its order.
pub type Migration {
  pub readonly original: Build,
  pub readonly plan: Plan,
  pub readonly carried: Build,
  pub readonly outcomes: List<Outcome>,
  pub readonly bought: List<Purchase>,
}
  // **Spent plus refunded points equal the original spending,** and the player never owes any.
  claim @carried.spending() + net_refund(@outcomes, @bought) == @original.spending()
  claim net_refund(@outcomes, @bought) >= 0

  // Each of the player's skills has its outcome.
  claim @outcomes.size == @original.ranks.size
  claim every at, outcome in @outcomes {
    outcome.before == @original.tree.skills[at] and outcome.had == @original.ranks[at]
  }

  claim every outcome in @outcomes {
    outcome.kept == min(@carried.rank_of(outcome.before.id), outcome.had)
      and outcome.matches(@carried)
  }

  // Every rank that's gained is a purchase, and a plain carry has none.
  claim @bought == purchases(@original, @carried)
  claim if @plan is :carry {
    @bought.is_empty()
      and every outcome in @outcomes { @carried.rank_of(outcome.before.id) <= outcome.had }
  }

  // **Every reason for a loss is given, and no other.**
  claim every outcome in @outcomes {
    outcome.obstacles.is_empty() == (outcome.kept >= outcome.had)
      and outcome.has_its_reasons(@carried, @plan)
  }

  // The price of winning a rank back is the least that would do it, and is given if any would.
  claim every outcome in @outcomes { outcome.has_its_price(@carried, @plan) }

  // The points are only blamed if those that are left can't buy one more rank.
  claim every outcome in @outcomes {
    if outcome.obstacles.has(:out_of_points) {
      outcome.after is some(skill)
        and @carried.spending() + skill.cost > allowance_of(@original, @carried.tree)
    }
  }

pub spec fn net_refund(outcomes: [Outcome], bought: [Purchase]) -> Int {
  outcomes.sum(outcome => outcome.refund) - bought.sum(purchase => purchase.points)
}

pub fn Migration.new(original: Build, tree: Tree, plan: Plan = :carry) -> Migration {
  claim succeeds or plan.names_a_skill()
  claim if succeeds {
    result.original == original
      and result.plan == plan
      and result.carried.tree == tree
      and result.carried == plan.apply(original, tree)
  }

  carried = plan.apply(original, tree)
  var outcomes = List<Outcome>()
  for at, skill in original.tree.skills {
    invariant outcomes.size == at
    invariant outcomes.sum(outcome => outcome.refund)
      == original.tree.spending(original.ranks[..at])
        - points_kept(original, carried, original.tree.skills[..at])

    proof one_more_skill(original, carried, original.tree.skills[..at], skill)
    outcomes.push(outcome_of(skill, original.ranks[at], carried, plan))
  }

  proof every_rank_is_kept_or_bought(original, carried)
  Migration { original, plan, carried, outcomes, bought: purchases(original, carried) }
}

pub fn Migration.refunded(self) -> Int {
  claim result >= 0 and @carried.spending() + result == @original.spending()
  claim result == net_refund(@outcomes, @bought)

  @original.spent() - @carried.spent()
}

fn outcome_of(before: Skill, had: Rank, carried: Build, plan: Plan) -> Outcome {
  claim result.before == before and result.had == had
  claim result.kept == min(carried.rank_of(before.id), had)
  claim result.refund == had * before.cost - points_in(carried, before.id, had)
  claim result.matches(carried)

  // Every lost rank has a reason.
  claim result.obstacles.is_empty() == (result.kept >= had)
  claim result.has_its_reasons(carried, plan)
  claim result.has_its_price(carried, plan)

  paid = had * before.cost
  at = carried.tree.position_of(before.id) else return Outcome {
    before,
    after: none,
    had,
    kept: 0,
    refund: paid,
    obstacles: if had > 0 { [:removed] } else { [] },
    price: none,
  }

  after = carried.tree.skills[at]
  kept = min(carried.ranks[at], had)
  is_priced = plan is :restore(_) and had > 0 and not carried.has_prerequisites(at)
  Outcome {
    before,
    after,
    had,
    kept,
    refund: paid - kept * after.cost,
    obstacles: if kept < had { obstacles(carried, at, had, plan) } else { [] },
    price: if is_priced { price_of_next_rank(carried, at) } else { none },
  }
}

// What a build spends on the skill that has this id, up to the rank that it `had`.
spec fn points_in(build: Build, id: Str, had: Int) -> Int {
  range_list(0, build.ranks.size).sum(at => {
    skill = build.tree.skills[at]
    if skill.id == id { min(build.ranks[at], had) * skill.cost } else { 0 }
  })
}

// What a build spends on the skills that have these skills' ids, up to their original ranks.
spec fn points_kept(original: Build, build: Build, skills: [Skill]) -> Int {
  range_list(0, build.ranks.size).sum(at => {
    skill = build.tree.skills[at]
    kept = min(build.ranks[at], original.rank_of(skill.id))
    if skills.any(other => other.id == skill.id) { kept * skill.cost } else { 0 }
  })
}

proof fn one_more_skill(original: Build, build: Build, skills: [Skill], next: Skill) {
  require every skill in skills { skill.id != next.id }
  claim points_kept(original, build, skills + [next])
    == points_kept(original, build, skills) + points_in(build, next.id, original.rank_of(next.id))
}

proof fn every_rank_is_kept_or_bought(original: Build, build: Build) {
  claim build.spending()
    == points_kept(original, build, original.tree.skills) + points_bought(original, build)
}
