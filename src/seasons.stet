// Every season's tree. They're read from the old module's own files when the program is built, so
// the two can't drift apart. A malformed tree, or one that doesn't have its fingerprint, stops the
// build.
import codec
import json { Json }
import sha256
import ./tree { Cost, Points, Prerequisite, Rank, Season, Skill, Tree, is_well_formed }

// Season n is at position n - 1, and the last is the current one.
pub type Seasons = List<Tree>
  where it.size > 0 and every at in 0..it.size { it[at].season == at + 1 }

const files = embed "../legacy/sharecodes/seasons/"

// A fingerprint of each released tree. These never change: if one stops matching, players' codes
// have changed their meaning, so undo the edit and start a new season instead.
const fingerprints: List<Text> = [
  "2b9f391d5332bc4a",
  "b44420b7fdf5197e",
  "1a61c15d7508e255",
  "e0257c5e966fc9c8",
]

pub const released: Seasons = read_released(files, fingerprints) catch e {
  if e is Mistake.no_fingerprint(season, to_add) {
    panic("a season has no fingerprint, so add this one to `fingerprints`: {season}, {to_add}")
  }

  panic("a season's file is wrong: {e}")
}

data SeasonFile is Json { season: Season, name: Text, budget: Points, skills: List<SkillEntry> }

data SkillEntry is Json {
  id: Text,
  name: Text,
  max_rank: Rank,
  cost: Cost,
  requires: Map<Text, Rank> = Map(),
  excludes: List<Text> = [],
}

type Mistake =
  | repeated_id(Text)
  | not_an_earlier_skill(Text)
  | misnamed(file: Text)
  | misnumbered(season: Int)
  | no_seasons
  | missing(season: Int)
  | edited(season: Int)
  | no_fingerprint(season: Int, to_add: Text)

fn read_released(named_files: [(Str, [u8])], recorded: [Text]) -> Seasons {
  // **Every season has its fingerprint, and every fingerprint its season.**
  claim if succeeds {
    result.size == recorded.size and every at, tree in result { fingerprint(tree) == recorded[at] }
  }

  seasons = read_seasons(named_files)
  for at, expected in recorded {
    tree = seasons.get(at) else fail Mistake.missing(at + 1)
    if fingerprint(tree) != expected { fail Mistake.edited(tree.season) }
  }

  if seasons.get(recorded.size) is some(tree) {
    fail Mistake.no_fingerprint(tree.season, fingerprint(tree))
  }

  seasons
}

// This covers all that decides what a code means to a player, so the names are in it too.
fn fingerprint(tree: Tree) -> Text {
  var lines: List<Text> = ["{sized(tree.name)}, budget {tree.budget}"]
  for skill in tree.skills {
    needs = skill.prerequisites.map(needed => "{sized(tree.skills[needed.skill].id)}:{needed.rank}")
    rivals = skill.rivals.map(rival => sized(tree.skills[rival].id))
    links = "needs {needs.sorted().join(" ")}, rivals {rivals.sorted().join(" ")}"
    terms = "cap {skill.max_rank}, cost {skill.cost}"
    lines.push("{sized(skill.id)}, {sized(skill.name)}, {terms}, {links}")
  }

  codec.hex(sha256.sha256(lines.join("\n"))[..8])
}

// A name or an id can hold any text, so its size says where it ends.
fn sized(text: Str) -> Text { "{text.size}:{text}" }

fn read_seasons(named_files: [(Str, [u8])]) -> Seasons {
  var trees = List<Tree>()
  for (name, bytes) in named_files {
    season = trees.size + 1
    if name != "{season.zero_pad(2)}.json" { fail Mistake.misnamed(name) }
    file = json.decode_strict<SeasonFile>(bytes)
    if file.season != season { fail Mistake.misnumbered(file.season) }
    trees.push(Tree {
      season: file.season,
      name: file.name,
      budget: file.budget,
      skills: linked(file.skills),
    })
  }

  Seasons.of(trees) else fail Mistake.no_seasons
}

// Replaces the ids that skills refer to with positions.
fn linked(entries: [SkillEntry]) -> List<Skill> {
  claim if succeeds { is_well_formed(result) }

  var skills = List<Skill>()
  for entry in entries {
    if skills.any(skill => skill.id == entry.id) { fail Mistake.repeated_id(entry.id) }
    prerequisites =
      entry.requires.map((id, rank) => Prerequisite { skill: position(skills, id), rank })
    rivals = entry.excludes.map(id => position(skills, id))
    skills.push(Skill {
      id: entry.id,
      name: entry.name,
      max_rank: entry.max_rank,
      cost: entry.cost,
      prerequisites,
      rivals,
    })
  }

  skills
}

fn position(earlier: [Skill], id: Str) -> Size {
  earlier.find_where(skill => skill.id == id) else fail Mistake.not_an_earlier_skill(id)
}
