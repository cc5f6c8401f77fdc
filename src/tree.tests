const sample = Tree {
  season: 1,
  name: "Sample",
  budget: 10,
  skills: [
    Skill { id: "root", name: "Root", max_rank: 5, cost: 1 },
    Skill {
      id: "left",
      name: "Left",
      max_rank: 3,
      cost: 2,
      prerequisites: [Prerequisite { skill: 0, rank: 2 }],
    },
    Skill { id: "right", name: "Right", max_rank: 4, cost: 3, rivals: [1] },
  ],
}

test "earlier choices decide how high a skill can go" {
  expect sample.highest_rank([], 10) == 5   // its cap
  expect sample.highest_rank([1], 10) == 0  // its prerequisite is a rank short
  expect sample.highest_rank([2], 10) == 3
  expect sample.highest_rank([5], 10) == 2     // 5 points buy two ranks
  expect sample.highest_rank([2, 1], 10) == 0  // its rival is taken
  expect sample.highest_rank([2, 0], 8) == 2
  expect sample.highest_rank([2, 0], 7) == 1
}

expect sample.spent([2, 3]) == 8
expect sample.spent([5, 3, 4]) == 23  // These ranks are over the budget.
