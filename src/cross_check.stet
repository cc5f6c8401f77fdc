// Checks a code and its build against the old Python module.
import ./build { Build }
import ./old_module { OldBuild, OldModule }

pub type Disagreement =
  | refused(code: Text, message: Text)
  | other_build(code: Text)
  | other_code(code: Text, old_code: Text)

// Succeeds if the old module reads this code as this build, and writes this build as this code.
pub fn confirm(code: Str, build: Build) {
  claim if succeeds {
    any OldModule.decode(asked) returned answer { asked == code and answer == as_old(build) }
      and any OldModule.encode(asked) returned answer { asked == as_old(build) and answer == code }
  }

  // It only fails if the old module does, or gives another answer.
  claim if fails {
    OldModule.decode(code) failed _
      or OldModule.encode(as_old(build)) failed _
      or any OldModule.decode(asked) returned answer { asked == code and answer != as_old(build) }
      or any OldModule.encode(asked) returned answer { asked == as_old(build) and answer != code }
  }

  expected = as_old(build)
  decoded = OldModule.decode(code) catch e { fail Disagreement.refused(code, e.message) }
  if decoded != expected { fail Disagreement.other_build(code) }
  encoded = OldModule.encode(expected) catch e { fail Disagreement.refused(code, e.message) }
  if encoded != code { fail Disagreement.other_code(code, encoded) }
}

fn as_old(build: Build) -> OldBuild {
  // It has each skill that's taken, at its rank, and nothing else.
  claim result.season == build.tree.season
  claim every id: Text { (result.ranks.get(id) else 0) == build.rank_of(id) }
  claim every _, rank in result.ranks { rank > 0 }

  var ranks = Map<Text, Int>()
  for at, rank in build.ranks {
    if rank > 0 { ranks[build.tree.skills[at].id] = rank }
  }

  OldBuild { season: build.tree.season, ranks }
}
