import ./tree { Prerequisite, Skill, Tree }

fn skill(id: Str, needs: [(Size, Rank)], rivals: List<Size> = []) -> Skill {
  prerequisites = needs.map(((at, rank)) => Prerequisite { skill: at, rank })
  Skill { id, name: id, max_rank: 3, cost: 2, prerequisites, rivals }
}

const sample = Tree {
  season: 1,
  name: "Sample",
  budget: 20,
  skills: [
    skill("root", []),
    skill("branch", [(0, 2)]),
    skill("leaf", [(1, 1), (0, 1)]),
    skill("axe", [], rivals: [1]),
    skill("beyond", [(0, 4)]),
    skill("free", [(1, 0)]),
  ],
}

fn raised(ranks: List<Rank>, at: Size, wanted: Rank, allowance: Points) -> List<Rank> {
  raise(Build(sample, ranks), at, wanted, allowance).ranks
}

test "prerequisites, and theirs, are lifted just as far as needed" {
  expect raised([0, 0, 0, 0, 0, 0], 2, 2, 20) == [2, 1, 2, 0, 0, 0]
  expect raised([3, 0, 0, 0, 0, 0], 2, 2, 20) == [3, 1, 2, 0, 0, 0]

  // Needing rank 0 of a skill doesn't bring in what that one needs.
  expect raised([0, 0, 0, 0, 0, 0], 5, 1, 20) == [0, 0, 0, 0, 0, 1]
}

test "a skill stops at its cap, or where the points run out" {
  expect raised([0, 0, 0, 0, 0, 0], 2, 5, 20) == [2, 1, 3, 0, 0, 0]
  expect raised([0, 0, 0, 0, 0, 0], 2, 5, 10) == [2, 1, 2, 0, 0, 0]
  expect raised([0, 0, 0, 0, 0, 0], 2, 5, 9) == [2, 1, 1, 0, 0, 0]
}

test "nothing changes if no higher rank fits" {
  expect raised([0, 0, 0, 0, 0, 0], 2, 1, 7) == [0, 0, 0, 0, 0, 0]   // It's a point short.
  expect raised([0, 0, 0, 1, 0, 0], 2, 1, 20) == [0, 0, 0, 1, 0, 0]  // What it needs has a rival.
  expect raised([2, 1, 0, 0, 0, 0], 3, 1, 20) == [2, 1, 0, 0, 0, 0]  // It has one itself.
  expect raised([0, 0, 0, 0, 0, 0], 4, 1, 20) == [0, 0, 0, 0, 0, 0]  // It needs more than a cap.
  expect raised([3, 0, 0, 0, 0, 0], 0, 1, 20) == [3, 0, 0, 0, 0, 0]  // It's higher already.
}
