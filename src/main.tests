// These run the real main with the real Python, except where `answer_next` stands in for it.
import glue
import random
import system { FakeEnv, FakeLog, FakeStdout }
import ./by_hand
import ./carry { carry }
import ./helpers { empty_code, first_four_seasons, random_build, random_favorites, random_paste }
import ./old_module { OldBuild, OldModule }
import ./pasted { tidy }
import ./player { expect_true_report }

with Env = FakeEnv.new(), Log = FakeLog.new(), Stdout, Console = FakeStdout.new()

fn run_on(code: Str, options: [Text] = []) -> u8 {
  Env.arguments = [code]
  Env.arguments.extend(options)
  main()
}

test "an old code is carried over, and the old module is asked about both codes" {
  run(first_four_seasons, "5HM4YR", :carry)
  expect Log.lines.is_empty()
  expect Stdout.out == """
    From season 1, First Light
    Into season 4, The Long Night

    Surviving skills:
      Swordplay  rank 3 of 5  3 points

    Changes:
      Parry: lost at rank 2, 2 points back
        It's no longer in the tree.
      Riposte: lost at rank 1, 2 points back
        It needs Swordplay at rank 4, and this build has rank 3.

    Originally spent: 7 points
    Now spent: 3 points
    Refunded: 4 points

    New code: 34ERH6

    """
  expect OldModule.decode.calls.map(call => call.args.code) == ["5HM4YR", "34ERH6"]
}

test "any code's report shows the build that's in the new code" (seed: u64) {
  var rng = random.new(seed)
  for tree in released {
    original = random_build(tree, edit rng)
    Stdout.out.clear()
    expect run_on(codes.encode(original)) == 0 and Log.lines.is_empty()

    printed = Stdout.out.utf8_lossy()
    (_, some(new_code)) = printed.trim_end().cut_text("New code: ") else panic("no new code")
    in_new_code = codes.decode(released, new_code)
    expect in_new_code == carry(original, released[released.size - 1])
    expect_true_report(printed, original, in_new_code, new_code)
  }
}

test "a current code comes back as it was" (seed: u64) {
  var rng = random.new(seed)
  code = codes.encode(random_build(released[released.size - 1], edit rng))
  expect run_on(code) == 0
  expect Stdout.out.contains("Changes: none\n")
  expect Stdout.out.ends_with("Refunded: 0 points\n\nNew code: {code}\n")
}

test "a bad code is refused, with the reason" {
  (code, message) = each(
    ("5HM4YS", "the check character doesn't match, so look for a typo"),
    ("5hm-4yx", "the check character doesn't match, so look for a typo"),
    ("5hm_4yr", "a code has only the digits 2 to 9, and letters other than I, L and O"),
    ("", "a code has at least two characters"),
    (" - ", "a code has at least two characters"),
    ("6 - ", "a code has at least two characters"),
    ("5HM-YR", "the check character doesn't match, so look for a typo"),  // 5HM4YR fills its gap.
    ("267S", "no code starts with 2"),
    (" 2-67s", "no code starts with 2"),
    ("3222222222222222222222222222222N", "the code has more choices than season 1's tree offers"),
  )

  expect run_on(code) == 1
  expect Stdout.out.is_empty() and Log.lines == ["sharecode: {message}"]
}

test "a code from a later season is refused" {
  last = released.size
  expect run_on(empty_code(last + 1)) == 1 and Stdout.out.is_empty()
  expect Log.lines
    == ["sharecode: the code is for season {last + 1}, but only seasons 1 to {last} are known"]
}

test "nothing is printed if the old module disagrees about the given code" {
  OldModule.decode.answer_next(OldBuild { season: 2, ranks: Map() })
  expect run_on("3N") == 3 and Stdout.out.is_empty()
  expect Log.lines == ["sharecode: the old module reads 3N as another build"]
}

test "nothing is printed if the old module disagrees about the new code" {
  OldModule.encode.answer_next("3N")
  OldModule.encode.answer_next("67H")
  expect run_on("3N") == 3 and Stdout.out.is_empty()
  expect Log.lines == ["sharecode: the old module writes {empty_code(released.size)} as 67H"]
}

test "nothing is printed if the old module fails at any of its four calls" {
  failure = glue.LibraryError { message: "KeyError: 4" }
  failing_call = each(0..4)
  if failing_call >= 2 {
    OldModule.decode.answer_next(OldBuild { season: 1, ranks: Map() })
    OldModule.encode.answer_next("3N")
  }

  if failing_call % 2 == 0 {
    OldModule.decode.answer_next(failure)
  } else {
    OldModule.encode.answer_next(failure)
  }

  code = if failing_call < 2 { "3N" } else { empty_code(released.size) }
  expect run_on("3N") == 3 and Stdout.out.is_empty()
  expect Log.lines == ["sharecode: the old module refuses {code}: KeyError: 4"]
}

test "a missing code is a mistake in the command line" { expect main() == 2 }

test "a refund wins a skill back" {
  run(first_four_seasons, "5HM4YR", :restore([]))
  expect Stdout.out == """
    From season 1, First Light
    Into season 4, The Long Night

    Surviving skills:
      Swordplay  rank 4 of 5  4 points
      Riposte    rank 1 of 3  2 points

    Changes:
      Parry: lost at rank 2, 2 points back
        It's no longer in the tree.

    Bought:
      Swordplay: rank 3 to 4, 1 point, for Riposte

    Originally spent: 7 points
    Now spent: 6 points
    Refunded: 1 point

    New code: 5MDEPY

    """
  expect OldModule.decode.calls.map(call => call.args.code) == ["5HM4YR", "5MDEPY"]
}

test "several skills are won back, until the points run out" {
  run(first_four_seasons, "66CMCMDW44", :restore([]))
  expect Stdout.out == """
    From season 2, The Drowned Coast
    Into season 4, The Long Night

    Surviving skills:
      Focus           rank 3 of 5  3 points
      Agility         rank 3 of 5  3 points
      Swordplay       rank 4 of 5  4 points
      Riposte         rank 2 of 3  4 points
      Blink           rank 1 of 1  2 points
      Tracking        rank 3 of 5  3 points
      Beast Lore      rank 1 of 3  1 point
      Wolf Companion  rank 3 of 3  6 points

    Changes:
      Parry: lost at rank 2, 2 points back
        It's no longer in the tree.
      Pack Leader: lost at rank 1, 4 points back
        The build's points ran out, at this season's costs.

    Bought:
      Agility: rank 1 to 3, 2 points, for Blink
      Swordplay: rank 1 to 4, 3 points, for Riposte
      Beast Lore: rank 0 to 1, 1 point, for Wolf Companion

    Originally spent: 26 points
    Now spent: 26 points
    Refunded: 0 points

    New code: XSFZWTDFHE

    """
}

test "a named skill goes first, and the one that it crowds out is priced" {
  run(first_four_seasons, "66CMCMDW44", :restore(["Pack Leader"]))
  expect Stdout.out == """
    From season 2, The Drowned Coast
    Into season 4, The Long Night

    Surviving skills:
      Focus           rank 3 of 5  3 points
      Agility         rank 1 of 5  1 point
      Swordplay       rank 4 of 5  4 points
      Riposte         rank 2 of 3  4 points
      Tracking        rank 3 of 5  3 points
      Beast Lore      rank 1 of 3  1 point
      Wolf Companion  rank 3 of 3  6 points
      Pack Leader     rank 1 of 1  4 points

    Changes:
      Parry: lost at rank 2, 2 points back
        It's no longer in the tree.
      Blink: lost at rank 1, 2 points back
        It needs Agility at rank 3, and this build has rank 1.
        Winning back a rank would take 4 points.

    Bought:
      Swordplay: rank 1 to 4, 3 points, for Riposte
      Beast Lore: rank 0 to 1, 1 point, for Wolf Companion

    Originally spent: 26 points
    Now spent: 26 points
    Refunded: 0 points

    New code: 33YRPEZS6Z8

    """
}

test "names choose between rivals, in any case and from either season" {
  run(first_four_seasons, "372K6WF9", :restore(["ice armor", "Kindle", "SPARK"]))
  expect Stdout.out == """
    From season 1, First Light
    Into season 4, The Long Night

    Surviving skills:
      Focus      rank 2 of 5  2 points
      Kindle     rank 2 of 5  2 points
      Frostbite  rank 2 of 5  2 points
      Ice Armor  rank 2 of 3  2 points

    Changes:
      Spark: still rank 2
        It's now called Kindle.
      Fireball: lost at rank 3, 6 points back
        A rank now costs 3 points instead of 2.
        It can no longer be taken with Ice Armor.
      Wildfire: lost at rank 1, 2 points back
        It needs Fireball at rank 3, which this build lacks.

    Bought: none

    Originally spent: 16 points
    Now spent: 8 points
    Refunded: 8 points

    New code: 367QBM2N

    """
}

test "a named skill is paid for before a dearer one" {
  run(first_four_seasons, "9VKSDNK", :restore(["Tracking"]))
  expect Stdout.out == """
    From season 1, First Light
    Into season 4, The Long Night

    Surviving skills:
      Focus     rank 1 of 5  1 point
      Kindle    rank 2 of 5  2 points
      Fireball  rank 2 of 5  6 points
      Tracking  rank 3 of 5  3 points

    Changes:
      Spark: still rank 2
        It's now called Kindle.
      Fireball: down from rank 3 to 2
        A rank now costs 3 points instead of 2.
        The build's points ran out, at this season's costs.

    Bought: none

    Originally spent: 12 points
    Now spent: 12 points
    Refunded: 0 points

    New code: AGZ6D59

    """
}

test "winning back a rank takes all the prerequisites that it lacks" {
  run(first_four_seasons, "486EBTXY", :restore([]))
  expect Stdout.out == """
    From season 1, First Light
    Into season 4, The Long Night

    Surviving skills:
      Focus     rank 1 of 5  1 point
      Kindle    rank 2 of 5  2 points
      Fireball  rank 5 of 5  15 points

    Changes:
      Spark: still rank 2
        It's now called Kindle.
      Fireball: still rank 5, for 5 points more
        A rank now costs 3 points instead of 2.
      Tracking: lost at rank 3, 3 points back
        The build's points ran out, at this season's costs.
      Wolf Companion: lost at rank 1, 2 points back
        It needs Tracking at rank 3, which this build lacks.
        It needs Beast Lore at rank 1, which this build lacks.
        Winning back a rank would take 6 points.

    Bought: none

    Originally spent: 18 points
    Now spent: 18 points
    Refunded: 0 points

    New code: 48ZAK9F

    """
}

test "a price that's over the budget says so" {
  run(first_four_seasons, "4K66T6NXQC9YMY", :restore([]))
  expect Stdout.out == """
    From season 3, Age of Embers
    Into season 4, The Long Night

    Surviving skills:
      Vigor        rank 1 of 5  1 point
      Focus        rank 5 of 5  5 points
      Agility      rank 2 of 5  2 points
      Foraging     rank 5 of 5  5 points
      Herbalism    rank 2 of 5  2 points
      Swordplay    rank 4 of 5  4 points
      Riposte      rank 1 of 3  2 points
      Cleave       rank 3 of 3  3 points
      Whirlwind    rank 1 of 1  3 points
      Kindle       rank 3 of 5  3 points
      Fireball     rank 5 of 5  15 points
      Frostbite    rank 5 of 5  5 points
      Blizzard     rank 1 of 1  5 points
      Tidecall     rank 3 of 5  3 points
      Archery      rank 5 of 5  5 points
      Tracking     rank 4 of 5  4 points
      Poison Tips  rank 1 of 3  1 point

    Changes:
      Wolf Companion: lost at rank 1, 2 points back
        It needs Beast Lore at rank 1, which this build lacks.
        Winning back a rank would take 3 points.
        That would put the build 1 point over this season's budget of 70.

    Bought: none

    Originally spent: 70 points
    Now spent: 68 points
    Refunded: 2 points

    New code: 4Y4846TE9PEGV

    """
}

test "a price that just reaches the budget is only quoted" {
  run(first_four_seasons, "66EV96M5XVV5D", :restore([]))
  expect Stdout.out == """
    From season 3, Age of Embers
    Into season 4, The Long Night

    Surviving skills:
      Vigor        rank 2 of 5  2 points
      Focus        rank 3 of 5  3 points
      Agility      rank 3 of 5  3 points
      Luck         rank 2 of 3  2 points
      Foraging     rank 1 of 5  1 point
      Herbalism    rank 2 of 5  2 points
      Swordplay    rank 2 of 5  2 points
      Shield Wall  rank 3 of 3  3 points
      Last Stand   rank 1 of 1  3 points
      Kindle       rank 4 of 5  4 points
      Fireball     rank 5 of 5  15 points
      Frostbite    rank 5 of 5  5 points
      Blizzard     rank 1 of 1  5 points
      Tidecall     rank 2 of 5  2 points
      Blink        rank 1 of 1  2 points
      Flame Blade  rank 1 of 3  2 points
      Archery      rank 1 of 5  1 point
      Tracking     rank 3 of 5  3 points
      Snare        rank 1 of 3  1 point
      Poison Tips  rank 3 of 3  3 points
      Lockpicking  rank 3 of 5  3 points

    Changes:
      Wolf Companion: lost at rank 1, 2 points back
        It needs Beast Lore at rank 1, which this build lacks.
        Winning back a rank would take 3 points.

    Bought: none

    Originally spent: 69 points
    Now spent: 67 points
    Refunded: 2 points

    New code: CUSJTG85HUXW7

    """
}

test "each price is judged alone against the budget" {
  run(first_four_seasons, "3E4XVEKVS3NDP", :restore([]))
  expect Stdout.out == """
    From season 2, The Drowned Coast
    Into season 4, The Long Night

    Surviving skills:
      Vigor      rank 5 of 5  5 points
      Focus      rank 3 of 5  3 points
      Agility    rank 3 of 5  3 points
      Foraging   rank 2 of 5  2 points
      Swordplay  rank 4 of 5  4 points
      Riposte    rank 3 of 3  6 points
      Berserk    rank 3 of 3  6 points
      Kindle     rank 2 of 5  2 points
      Fireball   rank 5 of 5  15 points
      Frostbite  rank 5 of 5  5 points
      Blizzard   rank 1 of 1  5 points
      Blink      rank 1 of 1  2 points
      Tracking   rank 5 of 5  5 points

    Changes:
      Parry: lost at rank 2, 2 points back
        It's no longer in the tree.
      Spark: still rank 2
        It's now called Kindle.
      Fireball: still rank 5, for 5 points more
        A rank now costs 3 points instead of 2.
      Wolf Companion: lost at rank 3, 6 points back
        It needs Beast Lore at rank 1, which this build lacks.
        Winning back a rank would take 3 points.
      Pack Leader: lost at rank 1, 4 points back
        It needs Wolf Companion at rank 3, which this build lacks.
        Winning back a rank would take 11 points.
        That would put the build 4 points over this season's budget of 70.

    Bought:
      Agility: rank 1 to 3, 2 points, for Blink
      Swordplay: rank 1 to 4, 3 points, for Riposte

    Originally spent: 65 points
    Now spent: 63 points
    Refunded: 2 points

    New code: 4DC6K78D5QMZ

    """
}

test "a price is judged against the budget with --keep too" {
  run(first_four_seasons, "AD6RYWHPQ9RNCM", :restore(["Smithing"]))
  expect Stdout.out == """
    From season 3, Age of Embers
    Into season 4, The Long Night

    Surviving skills:
      Vigor           rank 5 of 5  5 points
      Focus           rank 5 of 5  5 points
      Agility         rank 1 of 5  1 point
      Luck            rank 1 of 3  1 point
      Foraging        rank 1 of 5  1 point
      Swordplay       rank 4 of 5  4 points
      Cleave          rank 3 of 3  3 points
      Shield Wall     rank 3 of 3  3 points
      Last Stand      rank 1 of 1  3 points
      Kindle          rank 3 of 5  3 points
      Fireball        rank 4 of 5  12 points
      Wildfire        rank 1 of 3  2 points
      Flame Blade     rank 3 of 3  6 points
      Tracking        rank 5 of 5  5 points
      Snare           rank 3 of 3  3 points
      Hawk Companion  rank 3 of 3  6 points
      Smithing        rank 5 of 5  5 points

    Changes:
      Blink: lost at rank 1, 2 points back
        It needs Agility at rank 3, and this build has rank 1.
        Winning back a rank would take 4 points.
        That would put the build 2 points over this season's budget of 70.

    Bought: none

    Originally spent: 70 points
    Now spent: 68 points
    Refunded: 2 points

    New code: D8QGDW72HWQ3WS

    """
}

test "any code is restored as its options ask, and the report shows the new code's build" (
  seed: u64,
) {
  var rng = random.new(seed)
  current = released[released.size - 1]
  for tree in released {
    original = random_build(tree, edit rng)
    favorites = random_favorites(original, edit rng)
    var options = List<Text>()
    for skill in favorites { options.append(["--keep", skill.name]) }
    if favorites.is_empty() or rng.below(2) == 0 { options.push("--restore") }
    Stdout.out.clear()
    exit_code = run_on(codes.encode(original), options)

    expected = by_hand.restored(original, current, favorites.map(skill => copy skill.id)) catch _ {
      expect exit_code == 5 and Stdout.out.is_empty()
      continue
    }

    expect exit_code == 0
    printed = Stdout.out.utf8_lossy()
    (_, some(new_code)) = printed.trim_end().cut_text("New code: ") else panic("no new code")
    in_new_code = codes.decode(released, new_code)
    expect by_hand.ranks_in(current, in_new_code) == expected
    expect_true_report(printed, original, in_new_code, new_code, is_restored: true)
  }
}

test "a bad code is refused first, then a wrong name, and then a skill that can't be kept" {
  (code, first, second, exit_code, message) = each(
    ("5HM4YS", "Parry", "Fireball", 1, "the check character doesn't match, so look for a typo"),
    ("5HM4YR", "Parry", "Fireball", 2, `this build has no skill called "Fireball"`),
    ("5HM4YR", "", "Fireball", 2, `this build has no skill called ""`),
    ("5HM4YR", "pARRY", "Parry", 5, `can't keep "pARRY", since it's no longer in the tree`),
  )

  expect run_on(code, ["--keep", first, "--keep", second]) == exit_code
  expect Stdout.out.is_empty() and Log.lines == ["sharecode: {message}"]
}

test "a skill can't be kept beside one that needs its rival" {
  run(first_four_seasons, "372K6WF9", :restore([
    "Wildfire", "Ice Armor",
  ])) catch CannotKeep(problem) {
    expect refuse_name(problem) == 5
  }

  expect Stdout.out.is_empty()
  expect Log.lines == [
    `sharecode: can't keep "Ice Armor", since the tree's rules and the points left allow no rank`,
  ]
}

test "nothing is printed if the old module disagrees about a restored build's code" {
  OldModule.encode.answer_next("3N")
  OldModule.encode.answer_next("67H")
  expect run_on("3N", ["--restore"]) == 3 and Stdout.out.is_empty()
}

// What the program prints for a code that it accepts.
fn report_for(code: Str, options: [Text] = []) -> Text {
  Stdout.out.clear()
  expect run_on(code, options) == 0 and Log.lines.is_empty()
  Stdout.out.utf8_lossy()
}

// The first four seasons accept this text, though a later one may give it a doubtful gap.
fn expect_read_as(pasted: Str, code: Str, options: [Text] = []) {
  expect accept(first_four_seasons, pasted) == code
  if could_be_a_longer_code(pasted) {
    expect released.size > 4 and run_on(pasted, options) == 1 and Log.lines == [doubtful_gap]
    Log.lines.clear()
  } else {
    expect report_for(pasted, options) == report_for(code, options)
  }
}

// The tests above and the next one have these codes' whole reports.
test "a pasted code gets the report of the plain one" {
  expect_read_as(each("5hm4yr", "5HM4YR ", "5h-m4yr"), "5HM4YR")
  expect_read_as("-5hmg4yr-", "5HMG4YR")
  expect_read_as("dbvy-vpc9-y6q9-me", "DBVYVPC9Y6Q9ME")
  expect_read_as("66CMC-MDW44", "66CMCMDW44", ["--restore"])
  expect_read_as(" 9vks - Dnk ", "9VKSDNK", ["--keep", "tracking"])
  expect report_for("9VKSDNK", ["--keep", "tracking"])
    == report_for("9VKSDNK", ["--keep", "Tracking"])
}

test "a large code is read from its groups, and the old module is asked about both plain codes" {
  run(first_four_seasons, tidy("dbvy-vpc9-y6q9-me"), :carry)
  expect Stdout.out == """
    From season 1, First Light
    Into season 4, The Long Night

    Surviving skills:
      Vigor        rank 3 of 5  3 points
      Focus        rank 3 of 5  3 points
      Agility      rank 2 of 5  2 points
      Luck         rank 2 of 3  2 points
      Foraging     rank 1 of 5  1 point
      Herbalism    rank 2 of 5  2 points
      Swordplay    rank 3 of 5  3 points
      Cleave       rank 2 of 3  2 points
      Shield Wall  rank 1 of 3  1 point
      Kindle       rank 3 of 5  3 points
      Fireball     rank 1 of 5  3 points
      Frostbite    rank 2 of 5  2 points
      Flame Blade  rank 1 of 3  2 points
      Archery      rank 3 of 5  3 points
      Volley       rank 1 of 3  1 point
      Tracking     rank 3 of 5  3 points
      Snare        rank 1 of 3  1 point
      Poison Tips  rank 1 of 3  1 point
      Lockpicking  rank 3 of 5  3 points
      Haggling     rank 2 of 3  2 points

    Changes:
      Parry: lost at rank 2, 2 points back
        It's no longer in the tree.
      Riposte: lost at rank 1, 2 points back
        It needs Swordplay at rank 4, and this build has rank 3.
      Spark: still rank 3
        It's now called Kindle.
      Fireball: still rank 1, for 1 point more
        A rank now costs 3 points instead of 2.
      Ice Armor: lost at rank 1, 1 point back
        It can no longer be taken with Fireball.
      Blink: lost at rank 1, 2 points back
        It needs Agility at rank 3, and this build has rank 2.
      Volley: still rank 1, 1 point back
        A rank now costs 1 point instead of 2.
      Wolf Companion: lost at rank 1, 2 points back
        It needs Beast Lore at rank 1, which this build lacks.

    Originally spent: 52 points
    Now spent: 43 points
    Refunded: 9 points

    New code: QYB3GA3MHKMBC

    """
  expect OldModule.decode.calls.map(call => call.args.code) == ["DBVYVPC9Y6Q9ME", "QYB3GA3MHKMBC"]
}

test "any code gets the same report however it's pasted, unless a gap could be a character" (
  seed: u64,
) {
  var rng = random.new(seed)
  code = codes.encode(random_build(released[rng.below(released.size)], edit rng))
  pasted = random_paste(code, edit rng)

  // After `--`, a code that starts with a dash isn't taken for an option.
  if could_be_a_longer_code(pasted) {
    expect run_on("--", [pasted]) == 1 and Stdout.out.is_empty() and Log.lines == [doubtful_gap]
  } else {
    expect report_for("--", [pasted]) == report_for(code)
    expect report_for("--restore", ["--", pasted]) == report_for(code, ["--restore"])
  }
}

// Tries each of a code's characters in place of each space and dash.
fn could_be_a_longer_code(pasted: Str) -> Bool {
  for at, gap in pasted.bytes {
    if gap is not (' ' | '-') { continue }
    for character in "23456789ABCDEFGHJKMNPQRSTUVWXYZ".chars {
      filled = "{pasted[..at]}{character}{pasted[at + 1..]}"
      _ = codes.decode(released, tidy(filled)) catch _ { continue }
      return true
    }
  }

  false
}

const doubtful_gap =
  "sharecode: a space or a dash may be a typo, so check for a missing character, "
    + "and give the code without spaces or dashes"

// These could be 5HMG4YR and 4672 as well as 5HM4YR and 467.
test "a space or a dash that could stand for a character is refused, before any name is looked up" {
  code =
    each("5HM-4YR", "5HM 4YR", " 5hm 4yr", "5hm - 4yr", "5hm-4yr", "-5hm4yr-", "467 ", " 5h-m4yr")
  expect run_on(code, each([], ["--keep", "Nothing"])) == 1
  expect Stdout.out.is_empty() and Log.lines == [doubtful_gap]
  expect OldModule.decode never called
}

test "spaces and dashes that can't stand for a character are skipped" {
  run(first_four_seasons, tidy("5h-mg4 yr"), :carry)
  expect Stdout.out == """
    From season 3, Age of Embers
    Into season 4, The Long Night

    Surviving skills:
      Focus      rank 4 of 5  4 points
      Agility    rank 4 of 5  4 points
      Swordplay  rank 3 of 5  3 points
      Cleave     rank 1 of 3  1 point
      Kindle     rank 2 of 5  2 points
      Fireball   rank 2 of 5  6 points
      Frostbite  rank 1 of 5  1 point

    Changes: none

    Originally spent: 21 points
    Now spent: 21 points
    Refunded: 0 points

    New code: G2CRTZ4

    """
  expect_read_as("5h-mg4 yr", "5HMG4YR")
}

test "no other character is skipped, or read as a code's" {
  // Beyond ASCII, these look like spaces and dashes, or are S and K in another case.
  stray = each(
    "0",
    "1",
    "i",
    "I",
    "l",
    "L",
    "o",
    "O",
    "\t",
    "\n",
    "\r",
    "_",
    ".",
    "é",
    "\u{a0}",
    "\u{200b}",
    "\u{2010}",
    "\u{2013}",
    "\u{2212}",
    "ß",
    "ſ",
    "\u{212a}",
  )

  expect run_on(each("{stray}9vksdnk", "9vk{stray}dnk", "9vksdnk{stray}", " {stray}")) == 1
  expect Stdout.out.is_empty()
  expect Log.lines
    == ["sharecode: a code has only the digits 2 to 9, and letters other than I, L and O"]
}

test "an argument that looks like an option isn't read as a code" {
  expect run_on(each("--5hm4yr", "-dbvy-vpc9-y6q9-me", "---")) == 2 and Stdout.out.is_empty()
}

test "a name keeps its spaces and dashes" {
  name = each("Ice-Armor", "IceArmor", " Ice Armor")
  expect run_on("372k-6wf9", ["--keep", name]) == 2 and Stdout.out.is_empty()
  expect Log.lines == ["sharecode: this build has no skill called \"{name}\""]
}
