// A build before and after it's carried over, with what became of each skill, and why.
import ./build { Build }
import ./carry { carry }
import ./tree { Cost, Rank, Skill, Tree }

// Why ranks were lost. The names are those of the new tree.
pub type Obstacle =
  | removed
  | capped(max_rank: Rank)
  | needs(name: Text, needed: Rank, has: Rank)
  | rival(name: Text)
  | out_of_points

// What one skill's ranks can cost, either way.
pub type Refund = Int where -1_000_000 <= it <= 1_000_000

pub data Outcome {
  before: Skill,
  after: Skill?,
  had: Rank,
  kept: Rank,
  refund: Refund,  // This is negative if what's kept has become dearer.
  obstacles: List<Obstacle>,
}

// Whether this keeps the skill at a position of the carried build from the rank that it `had`.
pub spec fn Obstacle.holds_back(self, carried: Build, at: Int, had: Int) -> Bool {
  (skills, ranks) = (carried.tree.skills, carried.ranks)
  skill = skills.get(at) else return false
  match self {
    :removed => false
    :capped(max_rank) => max_rank == skill.max_rank and had > max_rank
    :needs(name, needed, has) => has < needed and any each in skill.prerequisites {
      skills[each.skill].name == name and each.rank == needed and ranks[each.skill] == has
    }
    :rival(name) => any rival in skill.rivals { skills[rival].name == name and ranks[rival] > 0 }
    :out_of_points => skill.allows(ranks[at] + 1, ranks[..at])
  }
}

// Whether this has the skill and the rank of the carried build, and refunds what's no longer spent.
pub spec fn Outcome.matches(self, carried: Build) -> Bool {
  paid = @had * @before.cost
  at = carried.tree.position_of(@before.id)
    else return @after is none and @kept == 0 and @refund == paid

  skill = carried.tree.skills[at]
  @after == skill and @kept == carried.ranks[at] and @refund == paid - @kept * skill.cost
}

pub spec fn Outcome.has_its_reasons(self, carried: Build) -> Bool {
  if @kept >= @had { return @obstacles.is_empty() }
  at = carried.tree.position_of(@before.id) else return @obstacles == [:removed]
  every obstacle: Obstacle {
    @obstacles.has(obstacle) == obstacle.holds_back(carried, at, @had)
  }
}

// There's an outcome for each skill of the original tree, in its order.
pub type Migration {
  pub readonly original: Build,
  pub readonly carried: Build,
  pub readonly outcomes: List<Outcome>,
}
  // **Spent plus refunded points equal the original spending,** and the player never owes any.
  claim @carried.price() + @outcomes.sum(outcome => outcome.refund) == @original.price()
  claim @outcomes.sum(outcome => outcome.refund) >= 0

  // Each of the player's skills has its outcome.
  claim @outcomes.size == @original.ranks.size
  claim every at, outcome in @outcomes {
    outcome.before == @original.tree.skills[at] and outcome.had == @original.ranks[at]
  }

  claim every outcome in @outcomes {
    outcome.kept == @carried.rank_of(outcome.before.id) and outcome.matches(@carried)
  }

  // No rank is gained.
  claim every outcome in @outcomes { outcome.kept <= outcome.had }

  // **Every reason for a loss is given, and no other.**
  claim every outcome in @outcomes {
    outcome.obstacles.is_empty() == (outcome.kept >= outcome.had)
      and outcome.has_its_reasons(@carried)
  }

  // The points are only blamed if those that are left can't buy one more rank.
  claim every outcome in @outcomes {
    if outcome.obstacles.has(:out_of_points) {
      outcome.after is some(skill)
        and @carried.price() + skill.cost > min(@original.price(), @carried.tree.budget)
    }
  }

pub fn Migration.new(original: Build, tree: Tree) -> Migration {
  claim result.original == original and result.carried.tree == tree
  claim result.carried == carry(original, tree)

  carried = carry(original, tree)
  var outcomes = List<Outcome>()
  for at, skill in original.tree.skills {
    invariant outcomes.size == at
    invariant outcomes.sum(outcome => outcome.refund)
      == original.tree.price(original.ranks[..at]) - points_in(carried, original.tree.skills[..at])

    proof one_more_skill(carried, original.tree.skills[..at], skill)
    outcomes.push(outcome_of(skill, original.ranks[at], carried))
  }

  Migration { original, carried, outcomes }
}

pub fn Migration.refunded(self) -> Int {
  claim result >= 0 and @carried.price() + result == @original.price()
  claim result == @outcomes.sum(outcome => outcome.refund)

  @original.spent() - @carried.spent()
}

fn outcome_of(before: Skill, had: Rank, carried: Build) -> Outcome {
  claim result.before == before and result.had == had and result.kept == carried.rank_of(before.id)
  claim result.refund == had * before.cost - points_in(carried, [before])
  claim result.matches(carried)

  // Every lost rank has a reason.
  claim result.obstacles.is_empty() == (result.kept >= had)
  claim result.has_its_reasons(carried)

  paid = had * before.cost
  at = carried.tree.position_of(before.id) else return Outcome {
    before,
    after: none,
    had,
    kept: 0,
    refund: paid,
    obstacles: if had > 0 { [:removed] } else { [] },
  }

  after = carried.tree.skills[at]
  kept = carried.ranks[at]
  Outcome {
    before,
    after,
    had,
    kept,
    refund: paid - kept * after.cost,
    obstacles: if kept < had { obstacles(carried, at, had) } else { [] },
  }
}

// Lists all that keeps the skill at this position from the rank that it had.
fn obstacles(carried: Build, at: Size, had: Rank) -> List<Obstacle> {
  proved require at < carried.ranks.size and carried.ranks[at] < had
  claim not result.is_empty()
  claim every obstacle: Obstacle {
    result.has(obstacle) == obstacle.holds_back(carried, at, had)
  }

  skills = carried.tree.skills
  skill = skills[at]
  var found = List<Obstacle>()
  for needed in skill.prerequisites {
    invariant every obstacle in found {
      obstacle is :needs(_, _, _) and obstacle.holds_back(carried, at, had)
    }

    has = carried.ranks[needed.skill]
    if has < needed.rank {
      found.push(:needs(skills[needed.skill].name, needed.rank, has))
    }
  }

  for done, rival in skill.rivals {
    invariant every each in skill.prerequisites {
      has = carried.ranks[each.skill]
      if has < each.rank { found.has(:needs(skills[each.skill].name, each.rank, has)) }
    }

    invariant every each in skill.rivals[..done] {
      if carried.ranks[each] > 0 { found.has(:rival(skills[each].name)) }
    }

    if carried.ranks[rival] > 0 { found.push(:rival(skills[rival].name)) }
  }

  is_open = found.is_empty()
  prove is_open == skill.is_open(carried.ranks[..at])
  if had > skill.max_rank { found.push(:capped(skill.max_rank)) }

  // Only the points can hold an open skill below its cap.
  if is_open and carried.ranks[at] < skill.max_rank { found.push(:out_of_points) }
  found
}

// What a build spends on the skills that have these skills' ids.
spec fn points_in(build: Build, skills: [Skill]) -> Int {
  range_list(0, build.ranks.size).sum(at => {
    skill = build.tree.skills[at]
    if skills.any(other => other.id == skill.id) { build.ranks[at] * skill.cost } else { 0 }
  })
}

proof fn one_more_skill(build: Build, skills: [Skill], next: Skill) {
  require every skill in skills { skill.id != next.id }
  claim points_in(build, skills + [next]) == points_in(build, skills) + points_in(build, [next])
}
