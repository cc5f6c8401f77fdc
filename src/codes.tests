import random
import ./helpers { first_four_seasons, random_build, summary }
import ./seasons { released }

// The old module made these. If one fails after a tree was edited, that edit broke players' codes.
test "codes are read against their own season" {
  (code, season, skills) = each(
    ("3N", 1, ""),
    ("6C", 4, ""),
    ("67H", 1, "vigor 2"),
    ("5HM4YR", 1, "swordplay 3, parry 2, riposte 1"),
    ("7NMHNCD", 2, "focus 2, tidecall 3, undertow 1"),
    ("Z7KPEH", 2, "vigor 1, agility 1, archery 2, harpoon 1, tracking 2"),
    ("55ZXZ5N", 3, "vigor 1, smithing 5"),
    ("3E5EVC4", 4, "tracking 2, beast_lore 3"),
  )

  build = decode(released, code)
  expect build.tree.season == season and summary(build) == skills
  expect encode(build) == code
}

// These pin the part of the format in which the points that are left narrow the last choices.
test "a code that spends its whole budget keeps its meaning" {
  (code, last_skills) = each(
    ("5Y2TWDFUHW", "wildfire 3, flame_blade 2, archery 1"),
    ("DJD6WG55XG73", "tracking 5, hawk_companion 1, foraging 1"),
    ("FCE7RDE6W", "wildfire 3, phoenix 1, blink 1"),
    ("4HYX35RUYK76U", "volley 3, tracking 5, snare 2"),
  )

  build = decode(released, code)
  expect build.spent() == build.tree.budget and summary(build).ends_with(last_skills)
}

test "a code can be wider than 64 bits" {
  code = "4MBWJ7UDPAS8G84"
  expect digits.read(code).bit_length() > 64
  expect summary(decode(released, code))
    .ends_with("snare 2, hawk_companion 2, haggling 1, smithing 2")
  expect encode(decode(released, code)) == code
}

test "a well-spelled number that isn't a build is refused" {
  expect decode(first_four_seasons, "79") fails NotABuild.unknown_season(5)
  expect decode(released, "44D") fails NotABuild.unknown_season(0)
  expect decode(released, "3222222222222222222222222222222N") fails NotABuild.too_many_choices(1)
}

test "any build reads back" (seed: u64) {
  var rng = random.new(seed)
  for tree in released {
    build = random_build(tree, edit rng)
    expect decode(released, encode(build)) == build
  }
}

// The format can't prevent this, as NOTES.md says. Both codes are valid, so neither can be refused.
test "an extra or a missing character can give another build" {
  expect decode(released, "5HM4YR").tree.season == 1
  expect decode(released, "5HMG4YR").tree.season == 3
}
