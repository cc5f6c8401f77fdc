// These run the real main with the real Python, except where `answer_next` stands in for it.
import glue
import random
import system { FakeEnv, FakeLog, FakeStdout }
import ./carry { carry }
import ./helpers { empty_code, random_build }
import ./old_module { OldBuild, OldModule }
import ./player { expect_true_report }

with Env = FakeEnv.new(), Log = FakeLog.new(), Stdout, Console = FakeStdout.new()

fn run_on(code: Str) -> u8 {
  Env.arguments = [code]
  main()
}

test "an old code is carried over, and the old module is asked about both codes" {
  run(copy released[..4], "5HM4YR")
  expect Log.lines.is_empty()
  expect Stdout.out == """
    From season 1, First Light
    Into season 4, The Long Night

    Surviving skills:
      Swordplay  rank 3 of 5  3 points

    Changes:
      Parry: lost at rank 2, 2 points back
        It's no longer in the tree.
      Riposte: lost at rank 1, 2 points back
        It needs Swordplay at rank 4, and this build has rank 3.

    Originally spent: 7 points
    Now spent: 3 points
    Refunded: 4 points

    New code: 34ERH6

    """
  expect OldModule.decode.calls.map(call => call.args.code) == ["5HM4YR", "34ERH6"]
}

test "any code's report shows the build that's in the new code" (seed: u64) {
  var rng = random.new(seed)
  for tree in released {
    original = random_build(tree, edit rng)
    Stdout.out.clear()
    expect run_on(codes.encode(original)) == 0 and Log.lines.is_empty()

    printed = Stdout.out.utf8_lossy()
    (_, some(new_code)) = printed.trim_end().cut_text("New code: ") else panic("no new code")
    in_new_code = codes.decode(released, new_code)
    expect in_new_code == carry(original, released[released.size - 1])
    expect_true_report(printed, original, in_new_code, new_code)
  }
}

test "a current code comes back as it was" (seed: u64) {
  var rng = random.new(seed)
  code = codes.encode(random_build(released[released.size - 1], edit rng))
  expect run_on(code) == 0
  expect Stdout.out.contains("Changes: none\n")
  expect Stdout.out.ends_with("Refunded: 0 points\n\nNew code: {code}\n")
}

test "a bad code is refused, with the reason" {
  (code, message) = each(
    ("5HM4YS", "the check character doesn't match, so look for a typo"),
    ("5hm4yr", "a code has only the digits 2 to 9, and capital letters other than I, L and O"),
    ("5HM4YR ", "a code has only the digits 2 to 9, and capital letters other than I, L and O"),
    ("", "a code has at least two characters"),
    ("267S", "no code starts with 2"),
    ("3222222222222222222222222222222N", "the code has more choices than season 1's tree offers"),
  )

  expect run_on(code) == 1
  expect Stdout.out.is_empty() and Log.lines == ["sharecode: {message}"]
}

test "a code from a later season is refused" {
  last = released.size
  expect run_on(empty_code(last + 1)) == 1 and Stdout.out.is_empty()
  expect Log.lines
    == ["sharecode: the code is for season {last + 1}, but only seasons 1 to {last} are known"]
}

test "nothing is printed if the old module disagrees about the given code" {
  OldModule.decode.answer_next(OldBuild { season: 2, ranks: Map() })
  expect run_on("3N") == 3 and Stdout.out.is_empty()
  expect Log.lines == ["sharecode: the old module reads 3N as another build"]
}

test "nothing is printed if the old module disagrees about the new code" {
  OldModule.encode.answer_next("3N")
  OldModule.encode.answer_next("67H")
  expect run_on("3N") == 3 and Stdout.out.is_empty()
  expect Log.lines == ["sharecode: the old module writes {empty_code(released.size)} as 67H"]
}

test "nothing is printed if the old module fails at any of its four calls" {
  failure = glue.LibraryError { message: "KeyError: 4" }
  failing_call = each(0..4)
  if failing_call >= 2 {
    OldModule.decode.answer_next(OldBuild { season: 1, ranks: Map() })
    OldModule.encode.answer_next("3N")
  }

  if failing_call % 2 == 0 {
    OldModule.decode.answer_next(failure)
  } else {
    OldModule.encode.answer_next(failure)
  }

  code = if failing_call < 2 { "3N" } else { empty_code(released.size) }
  expect run_on("3N") == 3 and Stdout.out.is_empty()
  expect Log.lines == ["sharecode: the old module refuses {code}: KeyError: 4"]
}

test "a missing code is a mistake in the command line" { expect main() == 2 }
