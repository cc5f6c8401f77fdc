// Reads one season that has these skills.
fn read_skills(skills: Str) -> Seasons {
  read_seasons([concat([`{"season":1,"name":"Test","budget":9,"skills":[`, skills, "]}"])])
}

fn entry(id: Str, more: Str = "") -> Text {
  "\{\"id\":\"{id}\",\"name\":\"A skill\",\"max_rank\":3,\"cost\":1{more}}"
}

expect released.map(tree => tree.name)
  == ["First Light", "The Drowned Coast", "Age of Embers", "The Long Night"]

test "ids become positions" {
  skills = [entry("a"), entry("b"), entry("c", `,"requires":{"b":2},"excludes":["a"]`)]
  last = read_skills(skills.join(","))[0].skills[2]
  expect last.prerequisites == [Prerequisite { skill: 1, rank: 2 }] and last.rivals == [0]
}

test "a tree with a mistake is refused" {
  expect read_skills("{entry("a")},{entry("a")}") fails Mistake.repeated_id("a")
  expect read_skills(entry("a", `,"requires":{"a":1}`)) fails Mistake.not_an_earlier_skill("a")
  expect read_skills(
    "{entry("a", `,"excludes":["b"]`)},{entry("b")}"
  ) fails Mistake.not_an_earlier_skill("b")
  expect read_skills(entry("a", `,"require":{}`)) fails json.Error { .. }
}

test "seasons are numbered from 1, with no gaps" {
  expect read_seasons([]) fails Mistake.no_seasons
  expect read_seasons([
    concat([`{"season":2,"name":"Test","budget":9,"skills":[]}`]),
  ]) fails Mistake.misnumbered(2)
}
