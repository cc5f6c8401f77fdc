// The text that a player reads.
import unicode
import ./build { Build }
import ./migration { Migration }
import ./obstacles { Obstacle }
import ./outcomes { Outcome }
import ./prices { Price }
import ./purchases { Purchase }
import ./tree { Skill, Tree }

pub fn report(migration: Migration, new_code: Str) -> Text {
  // **The totals that are shown add up, and the code that's shown is the new one.**
  claim result.bytes.ends_with(
    closing_lines(migration.original.spending(), migration.carried.spending(), new_code)
  )

  // It lists the carried build's skills, and what became of each of the player's own.
  claim result.contains(unicode.format_table(skill_rows(migration.carried), []))
  claim result.contains(changes(migration.outcomes))
  claim if migration.plan is :restore(_) { result.contains(receipt(migration.bought)) }

  (original, carried) = (migration.original, migration.carried)
  var sections: List<Text> = [
    "From {title(original.tree)}\nInto {title(carried.tree)}\n",
    section("Surviving skills", unicode.format_table(skill_rows(carried), [])),
    section("Changes", changes(migration.outcomes)),
  ]

  if migration.plan is :restore(_) { sections.push(section("Bought", receipt(migration.bought))) }
  sections.push(closing(migration, new_code))
  sections.join("\n")
}

fn closing(migration: Migration, new_code: Str) -> Text {
  claim result
    == closing_lines(migration.original.spending(), migration.carried.spending(), new_code)

  """
    Originally spent: {points(migration.original.spent())}
    Now spent: {points(migration.carried.spent())}
    Refunded: {points(migration.refunded())}

    New code: {new_code}

    """
}

pub spec fn closing_lines(originally: Int, now: Int, new_code: [u8]) -> [u8] {
  spending = "Originally spent: " + in_points(originally) + "\nNow spent: " + in_points(now)
  spending + "\nRefunded: " + in_points(originally - now) + "\n\nNew code: " + new_code + "\n"
}

spec fn in_points(count: Int) -> [u8] {
  decimal_with_commas(count) + if count == 1 { " point" } else { " points" }
}

fn title(tree: Tree) -> Text { "season {tree.season}, {tree.name}" }
fn points(count: Int) -> Text { count.with_noun("point", "points") }

fn section(heading: Str, lines: Str) -> Text {
  claim result.contains(lines)

  if lines.is_empty() { "{heading}: none\n" } else { "{heading}:\n{lines}" }
}

fn skill_rows(build: Build) -> List<List<Text>> {
  // **There's a row for each skill that's taken, and no other.**
  spec taken = range_list(0, build.ranks.size).filter(at => build.ranks[at] > 0)
  claim result.size == taken.size
  claim every line, at in taken {
    is_row_for(result[line], build.tree.skills[at], build.ranks[at])
  }

  var rows = List<List<Text>>()
  for at, skill in build.tree.skills {
    rank = build.ranks[at]
    if rank > 0 {
      rows.push(["  {skill.name}", "rank {rank} of {skill.max_rank}", points(rank * skill.cost)])
    }
  }

  rows
}

spec fn is_row_for(row: [Text], skill: Skill, rank: Int) -> Bool {
  row.size == 3
    and row[0] == "  " + skill.name
    and row[1] == "rank " + signed_decimal(rank) + " of " + signed_decimal(skill.max_rank)
    and row[2] == in_points(rank * skill.cost)
}

fn changes(outcomes: [Outcome]) -> Text {
  claim every outcome in outcomes { result.contains(change(outcome)) }

  outcomes.map(outcome => change(outcome)).join("")
}

// This is empty for a skill that wasn't taken, or that's just as it was.
fn change(outcome: Outcome) -> Text {
  claim if outcome.had > 0 {
    every obstacle in outcome.obstacles { result.contains(explain(obstacle)) }
  }

  claim if is_news(outcome) and outcome.price is some(price) {
    every line in price_lines(price) { result.contains(line) }
  }

  claim result.is_empty()
    or result.starts_with("  " + outcome.before.name + ": " + headline(outcome))
  claim result.is_empty() == not is_news(outcome)

  var notes = new_terms(outcome) + outcome.obstacles.map(obstacle => explain(obstacle))
  if outcome.had == 0 or notes.is_empty() { return "" }
  if outcome.price is some(price) { notes.append(price_lines(price)) }

  var text = "  {outcome.before.name}: {headline(outcome)}\n"
  for at, note in notes {
    invariant every done in notes[..at] { text.contains(done) }

    text.add("    {note}\n")
  }

  text
}

spec fn is_news(outcome: Outcome) -> Bool {
  before = outcome.before
  has_new_terms =
    outcome.after is some(after) and (after.name != before.name or after.cost != before.cost)
  outcome.had > 0 and (has_new_terms or outcome.obstacles.size > 0)
}

// **No rank or point is lost, and none is refunded, without a word.**
pub proof fn every_change_is_news(migration: Migration) {
  claim every outcome in migration.outcomes {
    if outcome.kept < outcome.had or (outcome.had > 0 and outcome.refund != 0) { is_news(outcome) }
  }
}

fn headline(outcome: Outcome) -> Text {
  ranks = if outcome.kept == outcome.had {
    "still rank {outcome.had}"
  } else if outcome.kept == 0 {
    "lost at rank {outcome.had}"
  } else {
    "down from rank {outcome.had} to {outcome.kept}"
  }

  if outcome.refund > 0 { return "{ranks}, {points(outcome.refund)} back" }
  if outcome.refund < 0 { return "{ranks}, for {points(-outcome.refund)} more" }
  ranks
}

fn new_terms(outcome: Outcome) -> List<Text> {
  before = outcome.before
  after = outcome.after else return []
  var notes = List<Text>()
  if after.name != before.name { notes.push("It's now called {after.name}.") }
  if after.cost != before.cost {
    notes.push("A rank now costs {points(after.cost)} instead of {before.cost}.")
  }

  notes
}

fn explain(obstacle: Obstacle) -> Text {
  // Any text contains an empty one, so the claims above rely on this.
  claim not result.is_empty()

  match obstacle {
    :removed => "It's no longer in the tree."
    :capped(max_rank) => "It now stops at rank {max_rank}."
    :needs(name, needed, 0) => "It needs {name} at rank {needed}, which this build lacks."
    :needs(name, needed, has) => "It needs {name} at rank {needed}, and this build has rank {has}."
    :rival(name) => "It can no longer be taken with {name}."
    :out_of_points => "The build's points ran out, at this season's costs."
  }
}

fn price_lines(price: Price) -> List<Text> {
  // **A price is followed by a warning just if it has an overrun.**
  claim result.size == if price.overrun is none { 1 } else { 2 }
  claim if price.overrun is some(overrun) {
    result[1].bytes.starts_with("That would put the build " + in_points(overrun.points))
  }

  var lines: List<Text> = ["Winning back a rank would take {points(price.points)}."]
  if price.overrun is some(overrun) {
    (over, budget) = (points(overrun.points), overrun.budget.with_commas())
    lines.push("That would put the build {over} over this season's budget of {budget}.")
  }

  lines
}

fn receipt(bought: [Purchase]) -> Text {
  claim every purchase in bought { result.contains(receipt_line(purchase)) }

  bought.map(purchase => receipt_line(purchase)).join("")
}

fn receipt_line(purchase: Purchase) -> Text {
  claim result.starts_with("  " + purchase.name + ": ")

  ranks = "rank {purchase.had} to {purchase.rank}"
  "  {purchase.name}: {ranks}, {points(purchase.points)}, for {purchase.needed_by.join(" and ")}\n"
}
