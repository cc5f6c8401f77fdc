// Reads a report as a player would, and checks it against two builds. It uses nothing from
// migration.stet, purchases.stet or report.stet, so that it can't share their mistakes.
import ./build { Build }
import ./by_hand { lifted, obeys, ranks_in }
import ./tree { Skill }

// Expects the report to show `carried` and its code, and just how it differs from `original`.
pub fn expect_true_report(
  text: Str,
  original: Build,
  carried: Build,
  new_code: Str,
  is_restored: Bool = false,
) {
  var parts = text.split_text("\n\n").list(), bought = List<Bought>()
  if is_restored {
    bought = lines_under("Bought", parts.remove(3)).map(line => read_bought(line))
  }

  [seasons, surviving, changes, totals, code] = parts else {
    panic("a report has five parts, besides what's bought")
  }

  expect seasons.lines() == [
    "From season {original.tree.season}, {original.tree.name}",
    "Into season {carried.tree.season}, {carried.tree.name}",
  ]

  rows = lines_under("Surviving skills", surviving).map(line => read_row(line))
  entries = read_entries(lines_under("Changes", changes))
  expect rows == rows_of(carried)
  expect entries == entries_between(original, carried, is_restored)
  expect bought == bought_between(original, carried)
  expect code == "New code: {new_code}\n"

  // The numbers on the page add up.
  spent = rows.sum(row => row.points)
  refunded = entries.sum(entry => entry.refund) - bought.sum(line => line.points)
  expect spent + refunded == spending_of(original) and refunded >= 0
  expect totals.lines() == [
    "Originally spent: {points(spent + refunded)}",
    "Now spent: {points(spent)}",
    "Refunded: {points(refunded)}",
  ]
}

data Row { name: Text, rank: Int, max_rank: Int, points: Int }
data Entry { name: Text, had: Int, kept: Int, refund: Int, notes: List<Text> = [] }
data Bought { name: Text, had: Int, rank: Int, points: Int, needed_by: List<Text> }

fn lines_under(heading: Str, part: Str) -> List<Str> {
  if part == "{heading}: none" { return [] }
  below = part.strip_prefix("{heading}:\n") else panic("a part starts with its heading")
  below.lines()
}

fn number(word: Str) -> Int {
  word.replace(",", "").to_int() else panic("it should be a number")
}

fn read_row(line: Str) -> Row {
  (name, some(rest)) = line.cut_text("  rank ") else panic("a row has a rank")
  [rank, "of", max_rank, cost, "point" | "points"] = rest.words().list() else panic("an odd row")
  Row { name: name.trim(), rank: number(rank), max_rank: number(max_rank), points: number(cost) }
}

fn read_entries(lines: [Str]) -> List<Entry> {
  var entries = List<Entry>()
  for line in lines {
    if line.starts_with("    ") {
      entries[entries.size - 1].notes.push(line.trim())
    } else {
      entries.push(read_headline(line))
    }
  }

  entries
}

fn read_headline(line: Str) -> Entry {
  (name, some(rest)) = line.cut_text(": ") else panic("a change starts with a name")
  (ranks, amount) = rest.cut_text(", ")
  (had, kept) = match ranks.words().list() {
    ["still", "rank", rank] => (number(rank), number(rank))
    ["lost", "at", "rank", rank] => (number(rank), 0)
    ["down", "from", "rank", from, "to", to] => (number(from), number(to))
    else => panic("an odd change of rank")
  }

  refund = match (amount else "").words().list() {
    [] => 0
    [count, "point" | "points", "back"] if number(count) > 0 => number(count)
    ["for", count, "point" | "points", "more"] if number(count) > 0 => -number(count)
    else => panic("an odd refund")
  }

  Entry { name: name.trim(), had, kept, refund }
}

fn read_bought(line: Str) -> Bought {
  (name, some(rest)) = line.cut_text(": ") else panic("a purchase starts with a name")
  (amounts, some(names)) = rest.cut_text(", for ") else panic("a purchase is for something")
  ["rank", had, "to", rank, cost, "point" | "points"] =
    amounts.words().list() else panic("an odd purchase")

  Bought {
    name: name.trim(),
    had: number(had),
    rank: number(rank),
    points: number(cost),
    needed_by: names.split_text(" and ").map(each => "{each}"),
  }
}

fn points(count: Int) -> Text {
  if count == 1 { "1 point" } else { "{count.with_commas()} points" }
}

fn spending_of(build: Build) -> Int { rows_of(build).sum(row => row.points) }

fn rows_of(build: Build) -> List<Row> {
  var rows = List<Row>()
  for at, skill in build.tree.skills {
    rank = build.ranks[at]
    rows.push(Row { name: skill.name, rank, max_rank: skill.max_rank, points: rank * skill.cost })
  }

  rows.filter(row => row.rank > 0)
}

fn bought_between(original: Build, carried: Build) -> List<Bought> {
  (skills, had) = (carried.tree.skills, ranks_in(carried.tree, original))
  var lines = List<Bought>()
  for at, skill in skills {
    rank = carried.ranks[at]
    cost = (rank - had[at]) * skill.cost
    lines.push(Bought { name: skill.name, had: had[at], rank, points: cost, needed_by: [] })
    for needed in skill.prerequisites.filter(each => rank > 0 and each.rank > had[each.skill]) {
      lines[needed.skill].needed_by.push(skill.name)
    }
  }

  lines.filter(line => line.rank > line.had)
}

fn entries_between(original: Build, carried: Build, is_restored: Bool) -> List<Entry> {
  var entries = List<Entry>()
  for at, skill in original.tree.skills {
    if original.ranks[at] > 0 {
      entries.push(entry_for(skill, original.ranks[at], carried, is_restored))
    }
  }

  entries.filter(entry => entry.kept != entry.had or entry.refund != 0 or entry.notes.size > 0)
}

fn entry_for(before: Skill, had: Int, carried: Build, is_restored: Bool) -> Entry {
  var entry = Entry { name: before.name, had, kept: 0, refund: had * before.cost }
  at = carried.tree.skills.find_where(skill => skill.id == before.id)
    else return Entry { ..entry, notes: ["It's no longer in the tree."] }

  after = carried.tree.skills[at]
  entry.kept = min(carried.ranks[at], had)
  entry.refund -= entry.kept * after.cost
  if after.name != before.name { entry.notes.push("It's now called {after.name}.") }
  if after.cost != before.cost {
    entry.notes.push("A rank now costs {points(after.cost)} instead of {before.cost}.")
  }

  if entry.kept < had { entry.notes.append(reasons(carried, at, had, is_restored)) }
  entry
}

fn reasons(carried: Build, at: Int, had: Int, is_restored: Bool) -> List<Text> {
  (skills, ranks) = (carried.tree.skills, carried.ranks)
  skill = skills[at]
  var notes = List<Text>()
  for needed in skill.prerequisites.filter(each => ranks[each.skill] < each.rank) {
    has = ranks[needed.skill]
    ending = if has == 0 { "which this build lacks" } else { "and this build has rank {has}" }
    notes.push("It needs {skills[needed.skill].name} at rank {needed.rank}, {ending}.")
  }

  for rival in skill.rivals.filter(each => ranks[each] > 0) {
    notes.push("It can no longer be taken with {skills[rival].name}.")
  }

  for later in at + 1..skills.size {
    if is_restored and ranks[later] > 0 and skills[later].rivals.any(rival => rival == at) {
      notes.push("It can no longer be taken with {skills[later].name}.")
    }
  }

  allowed = if notes.is_empty() { min(had, skill.max_rank) } else { 0 }
  if had > skill.max_rank { notes.push("It now stops at rank {skill.max_rank}.") }
  if ranks[at] < allowed {
    notes.push("The build's points ran out, at this season's costs.")
  }

  if is_restored and notes.any(note => note.starts_with("It needs ")) {
    won = lifted(carried.tree, ranks_in(carried.tree, carried), at, 1)
    if obeys(carried.tree, won) {
      notes.append(quote(carried, by_hand.spent(carried.tree, won)))
    }
  }

  notes
}

// What a player is told about winning back a rank, if the whole build would then spend `total`.
fn quote(carried: Build, total: Int) -> List<Text> {
  budget = carried.tree.budget
  price = "Winning back a rank would take {points(total - spending_of(carried))}."
  if total <= budget { return [price] }
  over = points(total - budget)
  [price, "That would put the build {over} over this season's budget of {budget.with_commas()}."]
}
