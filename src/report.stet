// The text that a player reads.
import unicode
import ./build { Build }
import ./migration { Migration, Obstacle, Outcome }
import ./tree { Tree }

pub fn report(migration: Migration, new_code: Str) -> Text {
  (original, carried) = (migration.original, migration.carried)
  sections = [
    "From {title(original.tree)}\nInto {title(carried.tree)}\n",
    section("Surviving skills", surviving_skills(carried)),
    section("Changes", migration.outcomes.map(outcome => change(outcome)).join("")),
    "Originally spent: {points(original.spent())}\nNow spent: {points(carried.spent())}\nRefunded: {points(migration.refunded())}\n",
    "New code: {new_code}\n",
  ]

  sections.join("\n")
}

fn title(tree: Tree) -> Text { "season {tree.season}, {tree.name}" }
fn points(count: Int) -> Text { count.with_noun("point", "points") }

fn section(heading: Str, lines: Str) -> Text {
  if lines.is_empty() { "{heading}: none\n" } else { "{heading}:\n{lines}" }
}

fn surviving_skills(build: Build) -> Text {
  var rows = List<List<Text>>()
  for at, skill in build.tree.skills {
    rank = build.ranks[at]
    if rank > 0 {
      rows.push(["  {skill.name}", "rank {rank} of {skill.max_rank}", points(rank * skill.cost)])
    }
  }

  unicode.format_table(rows, [])
}

// This is empty for a skill that wasn't taken, or that's just as it was.
fn change(outcome: Outcome) -> Text {
  notes = new_terms(outcome) + outcome.obstacles.map(obstacle => explain(obstacle))
  if outcome.had == 0 or notes.is_empty() { return "" }

  var text = "  {outcome.before.name}: {headline(outcome)}\n"
  for note in notes { text.add("    {note}\n") }
  text
}

fn headline(outcome: Outcome) -> Text {
  ranks = if outcome.kept == outcome.had {
    "still rank {outcome.had}"
  } else if outcome.kept == 0 {
    "lost at rank {outcome.had}"
  } else {
    "down from rank {outcome.had} to {outcome.kept}"
  }

  if outcome.refund > 0 { return "{ranks}, {points(outcome.refund)} back" }
  if outcome.refund < 0 { return "{ranks}, for {points(-outcome.refund)} more" }
  ranks
}

fn new_terms(outcome: Outcome) -> List<Text> {
  before = outcome.before
  after = outcome.after else return []
  var notes = List<Text>()
  if after.name != before.name { notes.push("It's now called {after.name}.") }
  if after.cost != before.cost {
    notes.push("A rank now costs {points(after.cost)} instead of {before.cost}.")
  }

  notes
}

fn explain(obstacle: Obstacle) -> Text {
  match obstacle {
    :removed => "It's no longer in the tree."
    :capped(max_rank) => "It now stops at rank {max_rank}."
    :needs(name, needed, 0) => "It needs {name} at rank {needed}, which this build lacks."
    :needs(name, needed, has) => "It needs {name} at rank {needed}, and this build has rank {has}."
    :rival(name) => "It can no longer be taken with {name}."
    :out_of_points => "The build's points ran out, at this season's costs."
  }
}
