// These run the real main with the real Python, except where `answer_next` stands in for it.
import glue
import random
import system { FakeEnv, FakeLog, FakeStdout }
import ./by_hand
import ./carry { carry }
import ./helpers { empty_code, first_four_seasons, random_build, random_favorites }
import ./old_module { OldBuild, OldModule }
import ./player { expect_true_report }

with Env = FakeEnv.new(), Log = FakeLog.new(), Stdout, Console = FakeStdout.new()

pub fn run_on(code: Str, options: [Text] = []) -> u8 {
  Env.arguments = [code]
  Env.arguments.extend(options)
  main()
}

// What the program prints for a code that it accepts.
pub fn report_for(code: Str, options: [Text] = []) -> Text {
  Stdout.out.clear()
  expect run_on(code, options) == 0 and Log.lines.is_empty()
  Stdout.out.utf8_lossy()
}

// Takes the same steps as `main`, but with only the first four seasons. It fails where `main`
// would report a refused code or a disagreement.
pub fn run_in_season_4(code: Str, options: [Text] = []) -> u8 {
  Env.arguments = [code]
  Env.arguments.extend(options)
  parsed = cli.read<Options>("sharecode")
  plain_code = accept(first_four_seasons, parsed.code)
  run(first_four_seasons, plain_code, parsed.plan()) catch CannotKeep(problem) {
    return refuse_name(problem)
  }

  0
}

test "any code's report shows the build that's in the new code" (seed: u64) {
  var rng = random.new(seed)
  for tree in released {
    original = random_build(tree, edit rng)
    Stdout.out.clear()
    expect run_on(codes.encode(original)) == 0 and Log.lines.is_empty()

    printed = Stdout.out.utf8_lossy()
    (_, some(new_code)) = printed.trim_end().cut_text("New code: ") else panic("no new code")
    in_new_code = codes.decode(released, new_code)
    expect in_new_code == carry(original, released[released.size - 1])
    expect_true_report(printed, original, in_new_code, new_code)
  }
}

test "a current code comes back as it was" (seed: u64) {
  var rng = random.new(seed)
  code = codes.encode(random_build(released[released.size - 1], edit rng))
  expect run_on(code) == 0
  expect Stdout.out.contains("Changes: none\n")
  expect Stdout.out.ends_with("Refunded: 0 points\n\nNew code: {code}\n")
}

test "a bad code is refused, with the reason" {
  (code, message) = each(
    ("5HM4YS", "the check character doesn't match, so look for a typo"),
    ("5hm-4yx", "the check character doesn't match, so look for a typo"),
    ("5hm_4yr", "a code has only the digits 2 to 9, and letters other than I, L and O"),
    ("", "a code has at least two characters"),
    (" - ", "a code has at least two characters"),
    ("6 - ", "a code has at least two characters"),
    ("5HM-YR", "the check character doesn't match, so look for a typo"),  // 5HM4YR fills its gap.
    ("267S", "no code starts with 2"),
    (" 2-67s", "no code starts with 2"),
    ("3222222222222222222222222222222N", "the code has more choices than season 1's tree offers"),
  )

  expect run_on(code) == 1
  expect Stdout.out.is_empty() and Log.lines == ["sharecode: {message}"]
}

test "a code from a later season is refused" {
  last = released.size
  expect run_on(empty_code(last + 1)) == 1 and Stdout.out.is_empty()
  expect Log.lines
    == ["sharecode: the code is for season {last + 1}, but only seasons 1 to {last} are known"]
}

test "nothing is printed if the old module disagrees about the given code" {
  OldModule.decode.answer_next(OldBuild { season: 2, ranks: Map() })
  expect run_on("3N") == 3 and Stdout.out.is_empty()
  expect Log.lines == ["sharecode: the old module reads 3N as another build"]
}

test "nothing is printed if the old module disagrees about the new code" {
  OldModule.encode.answer_next("3N")
  OldModule.encode.answer_next("67H")
  expect run_on("3N") == 3 and Stdout.out.is_empty()
  expect Log.lines == ["sharecode: the old module writes {empty_code(released.size)} as 67H"]
}

test "nothing is printed if the old module fails at any of its four calls" {
  failure = glue.LibraryError { message: "KeyError: 4" }
  failing_call = each(0..4)
  if failing_call >= 2 {
    OldModule.decode.answer_next(OldBuild { season: 1, ranks: Map() })
    OldModule.encode.answer_next("3N")
  }

  if failing_call % 2 == 0 {
    OldModule.decode.answer_next(failure)
  } else {
    OldModule.encode.answer_next(failure)
  }

  code = if failing_call < 2 { "3N" } else { empty_code(released.size) }
  expect run_on("3N") == 3 and Stdout.out.is_empty()
  expect Log.lines == ["sharecode: the old module refuses {code}: KeyError: 4"]
}

test "a missing code is a mistake in the command line" { expect main() == 2 }

test "any code is restored as its options ask, and the report shows the new code's build" (
  seed: u64,
) {
  var rng = random.new(seed)
  current = released[released.size - 1]
  for tree in released {
    original = random_build(tree, edit rng)
    favorites = random_favorites(original, edit rng)
    var options = List<Text>()
    for skill in favorites { options.append(["--keep", skill.name]) }
    if favorites.is_empty() or rng.below(2) == 0 { options.push("--restore") }
    Stdout.out.clear()
    exit_code = run_on(codes.encode(original), options)

    expected = by_hand.restored(original, current, favorites.map(skill => copy skill.id)) catch _ {
      expect exit_code == 5 and Stdout.out.is_empty()
      continue
    }

    expect exit_code == 0
    printed = Stdout.out.utf8_lossy()
    (_, some(new_code)) = printed.trim_end().cut_text("New code: ") else panic("no new code")
    in_new_code = codes.decode(released, new_code)
    expect by_hand.ranks_in(current, in_new_code) == expected
    expect_true_report(printed, original, in_new_code, new_code, is_restored: true)
  }
}

test "a bad code is refused first, then a wrong name, and then a skill that can't be kept" {
  (code, first, second, exit_code, message) = each(
    ("5HM4YS", "Parry", "Fireball", 1, "the check character doesn't match, so look for a typo"),
    ("5HM4YR", "Parry", "Fireball", 2, `this build has no skill called "Fireball"`),
    ("5HM4YR", "", "Fireball", 2, `this build has no skill called ""`),
    ("5HM4YR", "pARRY", "Parry", 5, `can't keep "pARRY", since it's no longer in the tree`),
  )

  expect run_on(code, ["--keep", first, "--keep", second]) == exit_code
  expect Stdout.out.is_empty() and Log.lines == ["sharecode: {message}"]
}

test "a skill can't be kept beside one that needs its rival" {
  expect run_in_season_4("372K6WF9", ["--keep", "Wildfire", "--keep", "Ice Armor"]) == 5
  expect Stdout.out.is_empty()
  expect Log.lines == [
    `sharecode: can't keep "Ice Armor", since the tree's rules and the points left allow no rank`,
  ]
}

test "nothing is printed if the old module disagrees about a restored build's code" {
  OldModule.encode.answer_next("3N")
  OldModule.encode.answer_next("67H")
  expect run_on("3N", ["--restore"]) == 3 and Stdout.out.is_empty()
}
