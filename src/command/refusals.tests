// The exit code and the message for a code or a NAME that's refused.
import system { FakeEnv, FakeLog, FakeStdout }
import ../helpers { empty_code }
import ../main { run_in_season_4, run_on }
import ../seasons { released }

with Env = FakeEnv.new(), Log = FakeLog.new(), Stdout, Console = FakeStdout.new()

test "a bad code is refused, with the reason" {
  (code, message) = each(
    ("5HM4YS", "the check character doesn't match, so look for a typo"),
    ("5hm-4yx", "the check character doesn't match, so look for a typo"),
    ("5hm_4yr", "a code has only the digits 2 to 9, and letters other than I, L and O"),
    ("", "a code has at least two characters"),
    (" - ", "a code has at least two characters"),
    ("6 - ", "a code has at least two characters"),
    ("5HM-YR", "the check character doesn't match, so look for a typo"),  // 5HM4YR fills its gap.
    ("267S", "no code starts with 2"),
    (" 2-67s", "no code starts with 2"),
    ("3222222222222222222222222222222N", "the code has more choices than season 1's tree offers"),
    ("54ABCT2YSGYXDSU6S88Z35Q", "the code has more choices than season 1's tree offers"),
  )

  expect run_on(code) == 1
  expect Stdout.out.is_empty() and Log.lines == ["sharecode: {message}"]
}

test "a code from a later season is refused" {
  last = released.size
  (code, season) = each((empty_code(last + 1), last + 1), ("43G", 63))
  expect run_on(code) == 1 and Stdout.out.is_empty()
  expect Log.lines
    == ["sharecode: the code is for season {season}, but only seasons 1 to {last} are known"]
}

test "a bad code is refused first, then a wrong name, and then a skill that can't be kept" {
  (code, first, second, exit_code, message) = each(
    ("5HM4YS", "Parry", "Fireball", 1, "the check character doesn't match, so look for a typo"),
    ("5HM4YR", "Parry", "Fireball", 2, `this build has no skill called "Fireball"`),
    ("5HM4YR", "", "Fireball", 2, `this build has no skill called ""`),
    ("5HM4YR", "pARRY", "Parry", 5, `can't keep "pARRY", since it's no longer in the tree`),
  )

  expect run_on(code, ["--keep", first, "--keep", second]) == exit_code
  expect Stdout.out.is_empty() and Log.lines == ["sharecode: {message}"]
}

test "a skill that's gone from the tree can't be kept" {
  expect run_in_season_4("5HM4YR", ["--keep", "parry"]) == 5 and Stdout.out.is_empty()
  expect Log.lines == [`sharecode: can't keep "parry", since it's no longer in the tree`]
}

test "a skill can't be kept beside one that needs its rival" {
  expect run_in_season_4("372K6WF9", ["--keep", "Wildfire", "--keep", "Ice Armor"]) == 5
  expect Stdout.out.is_empty()
  expect Log.lines == [
    `sharecode: can't keep "Ice Armor", since the tree's rules and the points left allow no rank`,
  ]
}
