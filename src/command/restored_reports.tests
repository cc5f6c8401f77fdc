// Whole reports, with --restore or --keep.
import system { FakeEnv, FakeLog, FakeStdout }
import ../main { run_in_season_4 }
import ../old_module { OldModule }

with Env = FakeEnv.new(), Log = FakeLog.new(), Stdout, Console = FakeStdout.new()

test "a refund wins a skill back" {
  expect run_in_season_4("5HM4YR", ["--restore"]) == 0
  expect Stdout.out == """
    From season 1, First Light
    Into season 4, The Long Night

    Surviving skills:
      Swordplay  rank 4 of 5  4 points
      Riposte    rank 1 of 3  2 points

    Changes:
      Parry: lost at rank 2, 2 points back
        It's no longer in the tree.

    Bought:
      Swordplay: rank 3 to 4, 1 point, for Riposte

    Originally spent: 7 points
    Now spent: 6 points
    Refunded: 1 point

    New code: 5MDEPY

    """
  expect OldModule.decode.calls.map(call => call.args.code) == ["5HM4YR", "5MDEPY"]
}

test "several skills are won back, until the points run out" {
  expect run_in_season_4("66CMCMDW44", ["--restore"]) == 0
  expect Stdout.out == """
    From season 2, The Drowned Coast
    Into season 4, The Long Night

    Surviving skills:
      Focus           rank 3 of 5  3 points
      Agility         rank 3 of 5  3 points
      Swordplay       rank 4 of 5  4 points
      Riposte         rank 2 of 3  4 points
      Blink           rank 1 of 1  2 points
      Tracking        rank 3 of 5  3 points
      Beast Lore      rank 1 of 3  1 point
      Wolf Companion  rank 3 of 3  6 points

    Changes:
      Parry: lost at rank 2, 2 points back
        It's no longer in the tree.
      Pack Leader: lost at rank 1, 4 points back
        The build's points ran out, at this season's costs.

    Bought:
      Agility: rank 1 to 3, 2 points, for Blink
      Swordplay: rank 1 to 4, 3 points, for Riposte
      Beast Lore: rank 0 to 1, 1 point, for Wolf Companion

    Originally spent: 26 points
    Now spent: 26 points
    Refunded: 0 points

    New code: XSFZWTDFHE

    """
}

test "a named skill goes first, and the one that it crowds out is priced" {
  expect run_in_season_4("66CMCMDW44", ["--keep", "Pack Leader"]) == 0
  expect Stdout.out == """
    From season 2, The Drowned Coast
    Into season 4, The Long Night

    Surviving skills:
      Focus           rank 3 of 5  3 points
      Agility         rank 1 of 5  1 point
      Swordplay       rank 4 of 5  4 points
      Riposte         rank 2 of 3  4 points
      Tracking        rank 3 of 5  3 points
      Beast Lore      rank 1 of 3  1 point
      Wolf Companion  rank 3 of 3  6 points
      Pack Leader     rank 1 of 1  4 points

    Changes:
      Parry: lost at rank 2, 2 points back
        It's no longer in the tree.
      Blink: lost at rank 1, 2 points back
        It needs Agility at rank 3, and this build has rank 1.
        Winning back a rank would take 4 points.

    Bought:
      Swordplay: rank 1 to 4, 3 points, for Riposte
      Beast Lore: rank 0 to 1, 1 point, for Wolf Companion

    Originally spent: 26 points
    Now spent: 26 points
    Refunded: 0 points

    New code: 33YRPEZS6Z8

    """
}

test "names choose between rivals, in any case and from either season" {
  expect run_in_season_4("372K6WF9", ["--keep", "ice armor", "--keep", "Kindle", "--keep", "SPARK"])
    == 0
  expect Stdout.out == """
    From season 1, First Light
    Into season 4, The Long Night

    Surviving skills:
      Focus      rank 2 of 5  2 points
      Kindle     rank 2 of 5  2 points
      Frostbite  rank 2 of 5  2 points
      Ice Armor  rank 2 of 3  2 points

    Changes:
      Spark: still rank 2
        It's now called Kindle.
      Fireball: lost at rank 3, 6 points back
        A rank now costs 3 points instead of 2.
        It can no longer be taken with Ice Armor.
      Wildfire: lost at rank 1, 2 points back
        It needs Fireball at rank 3, which this build lacks.

    Bought: none

    Originally spent: 16 points
    Now spent: 8 points
    Refunded: 8 points

    New code: 367QBM2N

    """
}

test "a named skill is paid for before a dearer one" {
  expect run_in_season_4("9VKSDNK", ["--restore", "--keep", "Tracking"]) == 0
  expect Stdout.out == """
    From season 1, First Light
    Into season 4, The Long Night

    Surviving skills:
      Focus     rank 1 of 5  1 point
      Kindle    rank 2 of 5  2 points
      Fireball  rank 2 of 5  6 points
      Tracking  rank 3 of 5  3 points

    Changes:
      Spark: still rank 2
        It's now called Kindle.
      Fireball: down from rank 3 to 2
        A rank now costs 3 points instead of 2.
        The build's points ran out, at this season's costs.

    Bought: none

    Originally spent: 12 points
    Now spent: 12 points
    Refunded: 0 points

    New code: AGZ6D59

    """
}

test "winning back a rank takes all the prerequisites that it lacks" {
  expect run_in_season_4("486EBTXY", ["--restore"]) == 0
  expect Stdout.out == """
    From season 1, First Light
    Into season 4, The Long Night

    Surviving skills:
      Focus     rank 1 of 5  1 point
      Kindle    rank 2 of 5  2 points
      Fireball  rank 5 of 5  15 points

    Changes:
      Spark: still rank 2
        It's now called Kindle.
      Fireball: still rank 5, for 5 points more
        A rank now costs 3 points instead of 2.
      Tracking: lost at rank 3, 3 points back
        The build's points ran out, at this season's costs.
      Wolf Companion: lost at rank 1, 2 points back
        It needs Tracking at rank 3, which this build lacks.
        It needs Beast Lore at rank 1, which this build lacks.
        Winning back a rank would take 6 points.

    Bought: none

    Originally spent: 18 points
    Now spent: 18 points
    Refunded: 0 points

    New code: 48ZAK9F

    """
}

test "an empty build has nothing to list or to buy" {
  expect run_in_season_4("3N", ["--restore"]) == 0
  expect Stdout.out == """
    From season 1, First Light
    Into season 4, The Long Night

    Surviving skills: none

    Changes: none

    Bought: none

    Originally spent: 0 points
    Now spent: 0 points
    Refunded: 0 points

    New code: 6C

    """
}

test "a code that starts with a dash can follow --" {
  expect run_in_season_4("--restore", ["--", "-5hmg4yr-"]) == 0
  expect Stdout.out == """
    From season 3, Age of Embers
    Into season 4, The Long Night

    Surviving skills:
      Focus      rank 4 of 5  4 points
      Agility    rank 4 of 5  4 points
      Swordplay  rank 3 of 5  3 points
      Cleave     rank 1 of 3  1 point
      Kindle     rank 2 of 5  2 points
      Fireball   rank 2 of 5  6 points
      Frostbite  rank 1 of 5  1 point

    Changes: none

    Bought: none

    Originally spent: 21 points
    Now spent: 21 points
    Refunded: 0 points

    New code: G2CRTZ4

    """
}
