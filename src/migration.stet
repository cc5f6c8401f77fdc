// A build before and after it's carried over, with each skill's outcome and what was bought.
part proofs/migration

import ./build { Build, allowance_of }
import ./outcomes { Outcome, outcome_of, points_in }
import ./plan { Plan }
import ./purchases { Purchase, points_bought, purchases }
import ./tree { Skill, Tree }

// There's an outcome for each skill of the original tree, in its order.
pub type Migration {
  pub readonly original: Build,
  pub readonly plan: Plan,
  pub readonly carried: Build,
  pub readonly outcomes: List<Outcome>,
  pub readonly bought: List<Purchase>,
}
  // **Spent plus refunded points equal the original spending,** and the player never owes any.
  claim @carried.spending() + net_refund(@outcomes, @bought) == @original.spending()
  claim net_refund(@outcomes, @bought) >= 0

  // Each of the player's skills has its outcome.
  claim @outcomes.size == @original.ranks.size
  claim every at, outcome in @outcomes {
    outcome.before == @original.tree.skills[at] and outcome.had == @original.ranks[at]
  }

  claim every outcome in @outcomes {
    outcome.kept == min(@carried.rank_of(outcome.before.id), outcome.had)
      and outcome.matches(@carried)
  }

  // Every rank that's gained is a purchase, and a plain carry has none.
  claim @bought == purchases(@original, @carried)
  claim if @plan is :carry {
    @bought.is_empty()
      and every outcome in @outcomes { @carried.rank_of(outcome.before.id) <= outcome.had }
  }

  // **Every reason for a loss is given, and no other.**
  claim every outcome in @outcomes {
    outcome.obstacles.is_empty() == (outcome.kept >= outcome.had)
      and outcome.has_its_reasons(@carried, @plan)
  }

  // The price of winning a rank back is the least that would do it, and is given if any would.
  claim every outcome in @outcomes { outcome.has_its_price(@carried, @plan) }

  // **A price has an overrun just if paying it would break the budget.**
  claim every outcome in @outcomes {
    if outcome.price is some(price) { price.has_its_overrun(@carried) }
  }

  // The points are only blamed if those that are left can't buy one more rank.
  claim every outcome in @outcomes {
    if outcome.obstacles.has(:out_of_points) {
      outcome.after is some(skill)
        and @carried.spending() + skill.cost > allowance_of(@original, @carried.tree)
    }
  }

pub spec fn net_refund(outcomes: [Outcome], bought: [Purchase]) -> Int {
  outcomes.sum(outcome => outcome.refund) - bought.sum(purchase => purchase.points)
}

pub fn Migration.new(original: Build, tree: Tree, plan: Plan = :carry) -> Migration {
  claim succeeds or plan.names_a_skill()
  claim if succeeds {
    result.original == original
      and result.plan == plan
      and result.carried.tree == tree
      and result.carried == plan.apply(original, tree)
  }

  carried = plan.apply(original, tree)
  var outcomes = List<Outcome>()
  for at, skill in original.tree.skills {
    invariant outcomes.size == at
    invariant outcomes.sum(outcome => outcome.refund)
      == original.tree.spending(original.ranks[..at])
        - points_kept(original, carried, original.tree.skills[..at])

    proof one_more_skill(original, carried, original.tree.skills[..at], skill)
    outcomes.push(outcome_of(skill, original.ranks[at], carried, plan))
  }

  proof every_rank_is_kept_or_bought(original, carried)
  Migration { original, plan, carried, outcomes, bought: purchases(original, carried) }
}

pub fn Migration.refunded(self) -> Int {
  claim result >= 0 and @carried.spending() + result == @original.spending()
  claim result == net_refund(@outcomes, @bought)

  @original.spent() - @carried.spent()
}
