// Whole reports, without options.
import system { FakeEnv, FakeLog, FakeStdout }
import ../main { run_in_season_4 }
import ../old_module { OldModule }

with Env = FakeEnv.new(), Log = FakeLog.new(), Stdout, Console = FakeStdout.new()

test "an old code is carried over, and the old module is asked about both codes" {
  expect run_in_season_4("5HM4YR") == 0
  expect Log.lines.is_empty()
  expect Stdout.out == """
    From season 1, First Light
    Into season 4, The Long Night

    Surviving skills:
      Swordplay  rank 3 of 5  3 points

    Changes:
      Parry: lost at rank 2, 2 points back
        It's no longer in the tree.
      Riposte: lost at rank 1, 2 points back
        It needs Swordplay at rank 4, and this build has rank 3.

    Originally spent: 7 points
    Now spent: 3 points
    Refunded: 4 points

    New code: 34ERH6

    """
  expect OldModule.decode.calls.map(call => call.args.code) == ["5HM4YR", "34ERH6"]
}

test "a large code is read from its groups, and the old module is asked about both plain codes" {
  expect run_in_season_4("dbvy-vpc9-y6q9-me") == 0
  expect Stdout.out == """
    From season 1, First Light
    Into season 4, The Long Night

    Surviving skills:
      Vigor        rank 3 of 5  3 points
      Focus        rank 3 of 5  3 points
      Agility      rank 2 of 5  2 points
      Luck         rank 2 of 3  2 points
      Foraging     rank 1 of 5  1 point
      Herbalism    rank 2 of 5  2 points
      Swordplay    rank 3 of 5  3 points
      Cleave       rank 2 of 3  2 points
      Shield Wall  rank 1 of 3  1 point
      Kindle       rank 3 of 5  3 points
      Fireball     rank 1 of 5  3 points
      Frostbite    rank 2 of 5  2 points
      Flame Blade  rank 1 of 3  2 points
      Archery      rank 3 of 5  3 points
      Volley       rank 1 of 3  1 point
      Tracking     rank 3 of 5  3 points
      Snare        rank 1 of 3  1 point
      Poison Tips  rank 1 of 3  1 point
      Lockpicking  rank 3 of 5  3 points
      Haggling     rank 2 of 3  2 points

    Changes:
      Parry: lost at rank 2, 2 points back
        It's no longer in the tree.
      Riposte: lost at rank 1, 2 points back
        It needs Swordplay at rank 4, and this build has rank 3.
      Spark: still rank 3
        It's now called Kindle.
      Fireball: still rank 1, for 1 point more
        A rank now costs 3 points instead of 2.
      Ice Armor: lost at rank 1, 1 point back
        It can no longer be taken with Fireball.
      Blink: lost at rank 1, 2 points back
        It needs Agility at rank 3, and this build has rank 2.
      Volley: still rank 1, 1 point back
        A rank now costs 1 point instead of 2.
      Wolf Companion: lost at rank 1, 2 points back
        It needs Beast Lore at rank 1, which this build lacks.

    Originally spent: 52 points
    Now spent: 43 points
    Refunded: 9 points

    New code: QYB3GA3MHKMBC

    """
  expect OldModule.decode.calls.map(call => call.args.code) == ["DBVYVPC9Y6Q9ME", "QYB3GA3MHKMBC"]
}

test "spaces and dashes that can't stand for a character are skipped" {
  expect run_in_season_4("5h-mg4 yr") == 0
  expect Stdout.out == """
    From season 3, Age of Embers
    Into season 4, The Long Night

    Surviving skills:
      Focus      rank 4 of 5  4 points
      Agility    rank 4 of 5  4 points
      Swordplay  rank 3 of 5  3 points
      Cleave     rank 1 of 3  1 point
      Kindle     rank 2 of 5  2 points
      Fireball   rank 2 of 5  6 points
      Frostbite  rank 1 of 5  1 point

    Changes: none

    Originally spent: 21 points
    Now spent: 21 points
    Refunded: 0 points

    New code: G2CRTZ4

    """
}

test "a code from the current season has no changes" {
  expect run_in_season_4("8B9PNAXWJ") == 0
  expect Stdout.out == """
    From season 4, The Long Night
    Into season 4, The Long Night

    Surviving skills:
      Focus           rank 5 of 5  5 points
      Luck            rank 3 of 3  3 points
      Starfall        rank 1 of 1  5 points
      Tracking        rank 3 of 5  3 points
      Beast Lore      rank 1 of 3  1 point
      Wolf Companion  rank 2 of 3  4 points

    Changes: none

    Originally spent: 21 points
    Now spent: 21 points
    Refunded: 0 points

    New code: 8B9PNAXWJ

    """
}

test "a skill that's held back by its cap and by the points is told of both" {
  expect run_in_season_4("GK2SG4HM") == 0
  expect Stdout.out == """
    From season 1, First Light
    Into season 4, The Long Night

    Surviving skills:
      Focus     rank 1 of 5  1 point
      Luck      rank 3 of 3  3 points
      Kindle    rank 2 of 5  2 points
      Fireball  rank 4 of 5  12 points
      Haggling  rank 2 of 3  2 points

    Changes:
      Luck: down from rank 4 to 3, 1 point back
        It now stops at rank 3.
      Spark: still rank 2
        It's now called Kindle.
      Fireball: still rank 4, for 4 points more
        A rank now costs 3 points instead of 2.
      Haggling: down from rank 5 to 2, 3 points back
        It now stops at rank 3.
        The build's points ran out, at this season's costs.

    Originally spent: 20 points
    Now spent: 20 points
    Refunded: 0 points

    New code: SBRDYAR8

    """
}
