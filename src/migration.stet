// A build before and after it's carried over, with what became of each skill, and why.
import ./build { Build }
import ./carry { carry }
import ./tree { Cost, Rank, Skill, Tree }

// Why ranks were lost. The names are those of the new tree.
pub type Obstacle =
  | removed
  | capped(max_rank: Rank)
  | needs(name: Text, needed: Rank, has: Rank)
  | rival(name: Text)
  | out_of_points

pub data Outcome {
  before: Skill,
  after: Skill?,
  had: Rank,
  kept: Rank,
  refund: Int,  // This is negative if what's kept has become dearer.
  obstacles: List<Obstacle>,
}

// There's an outcome for each skill of the original tree, in its order.
pub type Migration {
  pub readonly original: Build,
  pub readonly carried: Build,
  pub readonly outcomes: List<Outcome>,
}
  // **Spent plus refunded points equal the original spending,** and the player never owes any.
  claim @carried.price() + @outcomes.sum(outcome => outcome.refund) == @original.price()
  claim @outcomes.sum(outcome => outcome.refund) >= 0

pub fn Migration.new(original: Build, tree: Tree) -> Migration {
  claim result.original == original and result.carried.tree == tree
  claim result.carried == carry(original, tree)

  // Each of the player's skills has its outcome, with a reason if it lost a rank.
  claim result.outcomes.size == original.ranks.size
  claim every at, outcome in result.outcomes {
    outcome.before == original.tree.skills[at]
      and outcome.had == original.ranks[at]
      and outcome.kept == result.carried.rank_of(outcome.before.id)
      and outcome.obstacles.is_empty() == (outcome.kept >= outcome.had)
  }

  carried = carry(original, tree)
  var outcomes = List<Outcome>()
  for at, skill in original.tree.skills {
    invariant outcomes.size == at
    invariant outcomes.sum(outcome => outcome.refund)
      == original.tree.price(original.ranks[..at]) - points_in(carried, original.tree.skills[..at])

    proof one_more_skill(carried, original.tree.skills[..at], skill)
    outcomes.push(outcome_of(skill, original.ranks[at], carried))
  }

  Migration { original, carried, outcomes }
}

pub fn Migration.refunded(self) -> Int {
  claim result >= 0 and @carried.price() + result == @original.price()

  @outcomes.sum(outcome => outcome.refund)
}

fn outcome_of(before: Skill, had: Rank, carried: Build) -> Outcome {
  claim result.before == before and result.had == had and result.kept == carried.rank_of(before.id)
  claim result.refund == had * before.cost - points_in(carried, [before])

  // Every lost rank has a reason.
  claim result.obstacles.is_empty() == (result.kept >= had)

  paid = had * before.cost
  at = carried.tree.position_of(before.id) else return Outcome {
    before,
    after: none,
    had,
    kept: 0,
    refund: paid,
    obstacles: if had > 0 { [:removed] } else { [] },
  }

  after = carried.tree.skills[at]
  kept = carried.ranks[at]
  Outcome {
    before,
    after,
    had,
    kept,
    refund: paid - kept * after.cost,
    obstacles: if kept < had { obstacles(carried, at, had) } else { [] },
  }
}

// Lists all that keeps the skill at this position from the rank that it had.
fn obstacles(carried: Build, at: Size, had: Rank) -> List<Obstacle> {
  proved require at < carried.ranks.size and carried.ranks[at] < had
  claim not result.is_empty()

  skills = carried.tree.skills
  skill = skills[at]
  var found = List<Obstacle>()
  for needed in skill.prerequisites {
    has = carried.ranks[needed.skill]
    if has < needed.rank {
      found.push(:needs(skills[needed.skill].name, needed.rank, has))
    }
  }

  for rival in skill.rivals {
    if carried.ranks[rival] > 0 { found.push(:rival(skills[rival].name)) }
  }

  is_open = found.is_empty()
  if had > skill.max_rank { found.push(:capped(skill.max_rank)) }

  // Only the points can hold an open skill below its cap.
  if is_open and carried.ranks[at] < skill.max_rank { found.push(:out_of_points) }
  found
}

// What a build spends on the skills that have these skills' ids.
spec fn points_in(build: Build, skills: [Skill]) -> Int {
  range_list(0, build.ranks.size).sum(at => {
    skill = build.tree.skills[at]
    if skills.any(other => other.id == skill.id) { build.ranks[at] * skill.cost } else { 0 }
  })
}

proof fn one_more_skill(build: Build, skills: [Skill], next: Skill) {
  require every skill in skills { skill.id != next.id }
  claim points_in(build, skills + [next]) == points_in(build, skills) + points_in(build, [next])
}
