// Helpers that run the real main with the real Python, and tests of it on random builds. Its tests
// on chosen codes are in command/, with a file for each subject.
import random
import system { FakeEnv, FakeLog, FakeStdout }
import ./by_hand
import ./carry { carry }
import ./helpers { first_four_seasons, random_build, random_favorites }
import ./player { expect_true_report }

with Env = FakeEnv.new(), Log = FakeLog.new(), Stdout, Console = FakeStdout.new()

pub fn run_on(code: Str, options: [Text] = []) -> u8 {
  Env.arguments = [code]
  Env.arguments.extend(options)
  main()
}

// What the program prints for a code that it accepts.
pub fn report_for(code: Str, options: [Text] = []) -> Text {
  Stdout.out.clear()
  expect run_on(code, options) == 0 and Log.lines.is_empty()
  Stdout.out.utf8_lossy()
}

// Takes the same steps as `main`, but with only the first four seasons. It fails where `main`
// would report a refused code or a disagreement.
pub fn run_in_season_4(code: Str, options: [Text] = []) -> u8 {
  Env.arguments = [code]
  Env.arguments.extend(options)
  parsed = cli.read<Options>("sharecode")
  plain_code = accept(first_four_seasons, parsed.code)
  run(first_four_seasons, plain_code, parsed.plan()) catch CannotKeep(problem) {
    return refuse_name(problem)
  }

  0
}

// Returns the build in the new code that was printed, and expects the report to be true of it.
fn read_back(original: Build, is_restored: Bool) -> Build {
  printed = Stdout.out.utf8_lossy()
  (_, some(new_code)) = printed.trim_end().cut_text("New code: ") else panic("no new code")
  in_new_code = codes.decode(released, new_code)
  expect_true_report(printed, original, in_new_code, new_code, is_restored)
  in_new_code
}

test "any code's report shows the build that's in the new code" (seed: u64) {
  var rng = random.new(seed)
  for tree in released {
    original = random_build(tree, edit rng)
    Stdout.out.clear()
    expect run_on(codes.encode(original)) == 0 and Log.lines.is_empty()
    expect read_back(original, is_restored: false) == carry(original, released[released.size - 1])
  }
}

test "a current code comes back as it was" (seed: u64) {
  var rng = random.new(seed)
  code = codes.encode(random_build(released[released.size - 1], edit rng))
  expect run_on(code) == 0
  expect Stdout.out.contains("Changes: none\n")
  expect Stdout.out.ends_with("Refunded: 0 points\n\nNew code: {code}\n")
}

test "any code is restored as its options ask, and the report shows the new code's build" (
  seed: u64,
) {
  var rng = random.new(seed)
  current = released[released.size - 1]
  for tree in released {
    original = random_build(tree, edit rng)
    favorites = random_favorites(original, edit rng)
    var options = List<Text>()
    for skill in favorites { options.append(["--keep", skill.name]) }
    if favorites.is_empty() or rng.below(2) == 0 { options.push("--restore") }
    Stdout.out.clear()
    exit_code = run_on(codes.encode(original), options)

    expected = by_hand.restored(original, current, favorites.map(skill => copy skill.id)) catch _ {
      expect exit_code == 5 and Stdout.out.is_empty()
      continue
    }

    expect exit_code == 0
    expect by_hand.ranks_in(current, read_back(original, is_restored: true)) == expected
  }
}

test "a missing code is a mistake in the command line" { expect main() == 2 }
