// The ranks in a new build that the player never had.
import ./build { Build }
import ./tree { Points, Rank }

// The names and the points are those of the new tree.
pub data Purchase { name: Text, had: Rank, rank: Rank, points: Points, needed_by: List<Text> }

pub fn purchases(original: Build, carried: Build) -> List<Purchase> {
  var found = List<Purchase>()
  for at, skill in carried.tree.skills {
    (had, rank) = (original.rank_of(skill.id), carried.ranks[at])
    if rank > had {
      found.push(Purchase {
        name: skill.name,
        had,
        rank,
        points: (rank - had) * skill.cost,
        needed_by: needing(carried, at, had),
      })
    }
  }

  found
}

// Names the build's skills that directly need the one at this position above the rank that it
// `had`.
fn needing(build: Build, at: Size, had: Rank) -> List<Text> {
  var names = List<Text>()
  for position, skill in build.tree.skills {
    if build.ranks[position] > 0
        and skill.prerequisites.any(needed => needed.skill == at and needed.rank > had) {
      names.push(skill.name)
    }
  }

  names
}
