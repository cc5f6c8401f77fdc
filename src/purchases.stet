// The ranks in a new build that the player never had.
import ./build { Build }
import ./tree { Points, Rank }

// The names and the points are those of the new tree.
pub data Purchase { name: Text, had: Rank, rank: Rank, points: Points, needed_by: List<Text> }

pub fn purchases(original: Build, carried: Build) -> List<Purchase> {
  // **There's a purchase for each skill above its original rank, in the tree's order, and no
  // other.**
  spec skills = carried.tree.skills
  spec gained =
    range_list(0, skills.size).filter(at => carried.ranks[at] > original.rank_of(skills[at].id))
  claim result.size == gained.size
  claim every line, at in gained {
    result[line].name == skills[at].name
      and result[line].had == original.rank_of(skills[at].id)
      and result[line].rank == carried.ranks[at]
      and result[line].points == (result[line].rank - result[line].had) * skills[at].cost
  }

  claim result.sum(purchase => purchase.points) == points_bought(original, carried)

  var found = List<Purchase>()
  for at, skill in carried.tree.skills {
    (had, rank) = (original.rank_of(skill.id), carried.ranks[at])
    if rank > had {
      found.push(Purchase {
        name: skill.name,
        had,
        rank,
        points: (rank - had) * skill.cost,
        needed_by: needing(carried, at, had),
      })
    }
  }

  found
}

// What the new build spends on ranks above the original ones.
pub spec fn points_bought(original: Build, carried: Build) -> Int {
  range_list(0, carried.ranks.size).sum(at => {
    skill = carried.tree.skills[at]
    max(carried.ranks[at] - original.rank_of(skill.id), 0) * skill.cost
  })
}

// Names the build's skills that directly need the one at this position above the rank that it
// `had`.
fn needing(build: Build, at: Size, had: Rank) -> List<Text> {
  var names = List<Text>()
  for position, skill in build.tree.skills {
    if build.ranks[position] > 0
        and skill.prerequisites.any(needed => needed.skill == at and needed.rank > had) {
      names.push(skill.name)
    }
  }

  names
}
