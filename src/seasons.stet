// Every season's tree. They're read from the old module's own files when the program is built, so
// the two can't drift apart, and a mistake in a tree stops the build.
import json { Json }
import ./tree { Cost, Points, Prerequisite, Rank, Season, Skill, Tree, is_well_formed }

// Season n is at position n - 1, and the last is the current one.
pub type Seasons = List<Tree>
  where it.size > 0 and every at in 0..it.size { it[at].season == at + 1 }

const files = embed "../legacy/sharecodes/seasons/"

pub const released: Seasons = read_released(files) catch e {
  panic("a season's file is wrong: {e}")
}

data SeasonFile is Json { season: Season, name: Text, budget: Points, skills: List<SkillEntry> }

data SkillEntry is Json {
  id: Text,
  name: Text,
  max_rank: Rank,
  cost: Cost,
  requires: Map<Text, Rank> = Map(),
  excludes: List<Text> = [],
}

type Mistake =
  | repeated_id(Text)
  | not_an_earlier_skill(Text)
  | misnamed(file: Text)
  | misnumbered(season: Int)
  | no_seasons

fn read_released(named_files: [(Str, [u8])]) -> Seasons { read_seasons(named_files) }

fn read_seasons(named_files: [(Str, [u8])]) -> Seasons {
  var trees = List<Tree>()
  for (name, bytes) in named_files {
    season = trees.size + 1
    if name != "{season.zero_pad(2)}.json" { fail Mistake.misnamed(name) }
    file = json.decode_strict<SeasonFile>(bytes)
    if file.season != season { fail Mistake.misnumbered(file.season) }
    trees.push(Tree {
      season: file.season,
      name: file.name,
      budget: file.budget,
      skills: linked(file.skills),
    })
  }

  Seasons.of(trees) else fail Mistake.no_seasons
}

// Replaces the ids that skills refer to with positions.
fn linked(entries: [SkillEntry]) -> List<Skill> {
  claim if succeeds { is_well_formed(result) }

  var skills = List<Skill>()
  for entry in entries {
    if skills.any(skill => skill.id == entry.id) { fail Mistake.repeated_id(entry.id) }
    prerequisites =
      entry.requires.map((id, rank) => Prerequisite { skill: position(skills, id), rank })
    rivals = entry.excludes.map(id => position(skills, id))
    skills.push(Skill {
      id: entry.id,
      name: entry.name,
      max_rank: entry.max_rank,
      cost: entry.cost,
      prerequisites,
      rivals,
    })
  }

  skills
}

fn position(earlier: [Skill], id: Str) -> Size {
  earlier.find_where(skill => skill.id == id) else fail Mistake.not_an_earlier_skill(id)
}
