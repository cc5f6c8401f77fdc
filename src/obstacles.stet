// The reasons that a skill lost ranks.
import ./build { Build }
import ./plan { Plan }
import ./tree { Rank }

// The names are those of the new tree.
pub type Obstacle =
  | removed
  | capped(max_rank: Rank)
  | needs(name: Text, needed: Rank, has: Rank)
  | rival(name: Text)
  | out_of_points

// Whether this keeps the skill at a position of the carried build from the rank that it `had`.
pub spec fn Obstacle.holds_back(self, carried: Build, at: Int, had: Int, plan: Plan) -> Bool {
  (skills, ranks) = (carried.tree.skills, carried.ranks)
  skill = skills.get(at) else return false
  match self {
    :removed => false
    :capped(max_rank) => max_rank == skill.max_rank and had > max_rank
    :needs(name, needed, has) => has < needed and any each in skill.prerequisites {
      skills[each.skill].name == name and each.rank == needed and ranks[each.skill] == has
    }
    :rival(name) => any rival in skill.rivals { skills[rival].name == name and ranks[rival] > 0 }
      or later_rivals(carried, at, plan).has(name)
    :out_of_points =>
      skill.allows(ranks[at] + 1, ranks[..at]) and later_rivals(carried, at, plan).is_empty()
  }
}

// Lists all that keeps the skill at this position from the rank that it had.
pub fn obstacles(carried: Build, at: Size, had: Rank, plan: Plan) -> List<Obstacle> {
  proved require at < carried.ranks.size and carried.ranks[at] < had
  claim not result.is_empty()
  claim every obstacle: Obstacle {
    result.has(obstacle) == obstacle.holds_back(carried, at, had, plan)
  }

  skills = carried.tree.skills
  skill = skills[at]
  var found = List<Obstacle>()
  for needed in skill.prerequisites {
    invariant every obstacle in found {
      obstacle is :needs(_, _, _) and obstacle.holds_back(carried, at, had, plan)
    }

    has = carried.ranks[needed.skill]
    if has < needed.rank {
      found.push(:needs(skills[needed.skill].name, needed.rank, has))
    }
  }

  for done, rival in skill.rivals {
    invariant every each in skill.prerequisites {
      has = carried.ranks[each.skill]
      if has < each.rank { found.has(:needs(skills[each.skill].name, each.rank, has)) }
    }

    invariant every each in skill.rivals[..done] {
      if carried.ranks[each] > 0 { found.has(:rival(skills[each].name)) }
    }

    if carried.ranks[rival] > 0 { found.push(:rival(skills[rival].name)) }
  }

  later = later_rivals(carried, at, plan)
  found.append(later.map(name => Obstacle.rival(name)))
  is_open = found.is_empty()
  prove is_open == (skill.is_open(carried.ranks[..at]) and later.is_empty())
  if had > skill.max_rank { found.push(:capped(skill.max_rank)) }

  // Only the points can hold an open skill below its cap.
  if is_open and carried.ranks[at] < skill.max_rank { found.push(:out_of_points) }
  found
}

// Names the build's skills that come after the one at this position, and rule it out. A plain carry
// decides each skill before its later rivals, so there they're never a reason.
fn later_rivals(carried: Build, at: Size, plan: Plan) -> List<Text> {
  // The claims about obstacles use this too, so they couldn't catch a mistake in it.
  claim result.is_empty() == (plan is :carry or not carried.has_later_rival(at))
  claim if plan is :restore(_) {
    every name: Text {
      result.has(name) == any later, skill in carried.tree.skills {
        skill.name == name and carried.ranks[later] > 0 and skill.rivals.has(at)
      }
    }
  }

  if plan is :carry { return [] }
  var names = List<Text>()
  for later, skill in carried.tree.skills {
    if carried.ranks[later] > 0 and skill.rivals.has(at) { names.push(skill.name) }
  }

  names
}
