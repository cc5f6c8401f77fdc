import random
import ./helpers { first_four_seasons, random_tree }

fn season_file(season: Int, skills: Str = "") -> List<u8> {
  concat([`{"season":`, "{season}", `,"name":"Test","budget":9,"skills":[`, skills, "]}"])
}

// Reads one season that has these skills.
fn read_skills(skills: Str) -> Seasons { read_seasons([("01.json", season_file(1, skills)[..])]) }

fn entry(id: Str, more: Str = "") -> Text {
  "\{\"id\":\"{id}\",\"name\":\"A skill\",\"max_rank\":3,\"cost\":1{more}}"
}

expect first_four_seasons.map(tree => tree.name)
  == ["First Light", "The Drowned Coast", "Age of Embers", "The Long Night"]

test "ids become positions" {
  skills = [entry("a"), entry("b"), entry("c", `,"requires":{"b":2},"excludes":["a"]`)]
  last = read_skills(skills.join(","))[0].skills[2]
  expect last.prerequisites == [Prerequisite { skill: 1, rank: 2 }] and last.rivals == [0]
}

test "a tree with a mistake is refused" {
  expect read_skills("{entry("a")},{entry("a")}") fails Mistake.repeated_id("a")
  expect read_skills(entry("a", `,"requires":{"a":1}`)) fails Mistake.not_an_earlier_skill("a")
  expect read_skills(
    "{entry("a", `,"excludes":["b"]`)},{entry("b")}"
  ) fails Mistake.not_an_earlier_skill("b")
  expect read_skills(entry("a", `,"require":{}`)) fails json.Error { .. }
}

test "seasons are numbered from 1, with no gaps" {
  expect read_seasons([]) fails Mistake.no_seasons
  expect read_seasons([("01.json", season_file(2)[..])]) fails Mistake.misnumbered(2)
}

// The old module goes by the names, so a file under any other would be a season that it lacks.
test "a file is read just if it's named for its season" (extra: Text) {
  name = each("02.json", "02.json{extra}", "02{extra}", "{extra}02.json", "02.JSON", "new/02.json")
  (first, second) = (season_file(1), season_file(2))
  if name == "02.json" {
    expect read_seasons([("01.json", first[..]), (name[..], second[..])]).size == 2
  } else {
    expect read_seasons([("01.json", first[..]), (name[..], second[..])]) fails Mistake.misnamed(
      name
    )
  }
}

test "a new season is refused until it has a fingerprint" {
  next = files.size + 1
  copied = files[3].1.replace(`"season": 4`, "\"season\": {next}")
  name = "{next.zero_pad(2)}.json"
  named_files = files[..] + [(name[..], copied[..])]
  to_add = fingerprint(read_seasons(named_files)[next - 1])
  expect read_released(named_files, fingerprints) fails Mistake.no_fingerprint(next, to_add)

  recorded = fingerprints + [to_add]
  expect read_released(named_files, recorded).size == next

  edited = copied.replace(`"Vigor", "max_rank": 5`, `"Vigor", "max_rank": 4`)
  expect read_released(files[..] + [(name[..], edited[..])], recorded) fails Mistake.edited(next)
}

type Edit = budget | order | removal | id | cap | cost | needed_rank | needed_skill | rival

test "a fingerprint changes with any rule" {
  tree = released[1]
  skills = tree.skills
  var edited = copy skills, budget = tree.budget
  harpoon = position(skills, "harpoon")
  match each(Edit.all) {
    :budget => budget += 1
    :order => edited.swap(skills.size - 2, skills.size - 1)
    :removal => edited.truncate(skills.size - 1)
    :id => edited[harpoon].id = "spear"
    :cap => edited[harpoon].max_rank += 1
    :cost => edited[harpoon].cost += 1
    :needed_rank => edited[harpoon].prerequisites[0].rank += 1
    :needed_skill => edited[harpoon].prerequisites[0].skill -= 1
    :rival => edited[harpoon].rivals.push(position(skills, "luck"))
  }

  expect fingerprint(Tree { ..tree, budget, skills: edited }) != fingerprints[1]
}

// Reads the real files, with other contents for the one at this position.
fn read_edited(edited_at: Int, edited: [u8]) -> Seasons {
  var named_files = List<(Str, [u8])>()
  for at, (name, bytes) in files {
    named_files.push((name, if at == edited_at { edited } else { bytes }))
  }

  read_released(named_files, fingerprints)
}

test "the real files are refused if a name in them has changed" {
  swapped = files[3].1.replace("Vigor", "?").replace("Focus", "Vigor").replace("?", "Focus")
  expect read_edited(3, swapped) fails Mistake.edited(4)
  expect read_edited(2, files[2].1.replace("Lockpicking", "Haggling")) fails Mistake.edited(3)
  expect read_edited(0, files[0].1.replace("First Light", "Last Light")) fails Mistake.edited(1)
}

test "the real files are refused if any number in them has changed" (seed: u64) {
  var rng = random.new(seed)
  file = rng.below(files.size)
  var edited = copy files[file].1, at = 0
  while not edited[at].is_digit() { at = rng.below(edited.size) }
  edited[at] = '0' + u8((Int(edited[at] - '0') + 1 + rng.below(9)) % 10)
  expect read_edited(file, edited) fails _
}

// This doesn't go by the fields, so it covers any that are added later.
test "the real files are refused if any word in them has changed" {
  file = each(0..files.size)
  original = files[file].1
  for at in 1..original.size {
    if original[at - 1].is_letter() and not original[at].is_letter() {
      expect read_edited(file, concat([original[..at], "s", original[at..]])) fails _
    }
  }
}

test "any other name gives another fingerprint" (seed: u64, name: Text) {
  var rng = random.new(seed)
  tree = random_tree(edit rng)
  expect (fingerprint(Tree { ..tree, name }) == fingerprint(tree)) == (name == tree.name)
  for at, skill in tree.skills {
    var skills = copy tree.skills
    skills[at].name = name
    expect (fingerprint(Tree { ..tree, skills }) == fingerprint(tree)) == (name == skill.name)
  }
}

test "the real files are refused if the latest are missing" {
  expect read_released(files, fingerprints) == released
  expect read_released(files[..each(0..files.size)], fingerprints) fails _
}
