// Whole reports in which a price comes near the season's budget, or goes over it.
import system { FakeEnv, FakeLog, FakeStdout }
import ../main { run_in_season_4 }

with Env = FakeEnv.new(), Log = FakeLog.new(), Stdout, Console = FakeStdout.new()

test "a price that's over the budget says so" {
  expect run_in_season_4("4K66T6NXQC9YMY", ["--restore"]) == 0
  expect Stdout.out == """
    From season 3, Age of Embers
    Into season 4, The Long Night

    Surviving skills:
      Vigor        rank 1 of 5  1 point
      Focus        rank 5 of 5  5 points
      Agility      rank 2 of 5  2 points
      Foraging     rank 5 of 5  5 points
      Herbalism    rank 2 of 5  2 points
      Swordplay    rank 4 of 5  4 points
      Riposte      rank 1 of 3  2 points
      Cleave       rank 3 of 3  3 points
      Whirlwind    rank 1 of 1  3 points
      Kindle       rank 3 of 5  3 points
      Fireball     rank 5 of 5  15 points
      Frostbite    rank 5 of 5  5 points
      Blizzard     rank 1 of 1  5 points
      Tidecall     rank 3 of 5  3 points
      Archery      rank 5 of 5  5 points
      Tracking     rank 4 of 5  4 points
      Poison Tips  rank 1 of 3  1 point

    Changes:
      Wolf Companion: lost at rank 1, 2 points back
        It needs Beast Lore at rank 1, which this build lacks.
        Winning back a rank would take 3 points.
        That would put the build 1 point over this season's budget of 70.

    Bought: none

    Originally spent: 70 points
    Now spent: 68 points
    Refunded: 2 points

    New code: 4Y4846TE9PEGV

    """
}

test "a price that just reaches the budget is only quoted" {
  expect run_in_season_4("66EV96M5XVV5D", ["--restore"]) == 0
  expect Stdout.out == """
    From season 3, Age of Embers
    Into season 4, The Long Night

    Surviving skills:
      Vigor        rank 2 of 5  2 points
      Focus        rank 3 of 5  3 points
      Agility      rank 3 of 5  3 points
      Luck         rank 2 of 3  2 points
      Foraging     rank 1 of 5  1 point
      Herbalism    rank 2 of 5  2 points
      Swordplay    rank 2 of 5  2 points
      Shield Wall  rank 3 of 3  3 points
      Last Stand   rank 1 of 1  3 points
      Kindle       rank 4 of 5  4 points
      Fireball     rank 5 of 5  15 points
      Frostbite    rank 5 of 5  5 points
      Blizzard     rank 1 of 1  5 points
      Tidecall     rank 2 of 5  2 points
      Blink        rank 1 of 1  2 points
      Flame Blade  rank 1 of 3  2 points
      Archery      rank 1 of 5  1 point
      Tracking     rank 3 of 5  3 points
      Snare        rank 1 of 3  1 point
      Poison Tips  rank 3 of 3  3 points
      Lockpicking  rank 3 of 5  3 points

    Changes:
      Wolf Companion: lost at rank 1, 2 points back
        It needs Beast Lore at rank 1, which this build lacks.
        Winning back a rank would take 3 points.

    Bought: none

    Originally spent: 69 points
    Now spent: 67 points
    Refunded: 2 points

    New code: CUSJTG85HUXW7

    """
}

test "each price is judged alone against the budget" {
  expect run_in_season_4("3E4XVEKVS3NDP", ["--restore"]) == 0
  expect Stdout.out == """
    From season 2, The Drowned Coast
    Into season 4, The Long Night

    Surviving skills:
      Vigor      rank 5 of 5  5 points
      Focus      rank 3 of 5  3 points
      Agility    rank 3 of 5  3 points
      Foraging   rank 2 of 5  2 points
      Swordplay  rank 4 of 5  4 points
      Riposte    rank 3 of 3  6 points
      Berserk    rank 3 of 3  6 points
      Kindle     rank 2 of 5  2 points
      Fireball   rank 5 of 5  15 points
      Frostbite  rank 5 of 5  5 points
      Blizzard   rank 1 of 1  5 points
      Blink      rank 1 of 1  2 points
      Tracking   rank 5 of 5  5 points

    Changes:
      Parry: lost at rank 2, 2 points back
        It's no longer in the tree.
      Spark: still rank 2
        It's now called Kindle.
      Fireball: still rank 5, for 5 points more
        A rank now costs 3 points instead of 2.
      Wolf Companion: lost at rank 3, 6 points back
        It needs Beast Lore at rank 1, which this build lacks.
        Winning back a rank would take 3 points.
      Pack Leader: lost at rank 1, 4 points back
        It needs Wolf Companion at rank 3, which this build lacks.
        Winning back a rank would take 11 points.
        That would put the build 4 points over this season's budget of 70.

    Bought:
      Agility: rank 1 to 3, 2 points, for Blink
      Swordplay: rank 1 to 4, 3 points, for Riposte

    Originally spent: 65 points
    Now spent: 63 points
    Refunded: 2 points

    New code: 4DC6K78D5QMZ

    """
}

test "a price is judged against the budget with --keep too" {
  expect run_in_season_4("AD6RYWHPQ9RNCM", ["--keep", "Smithing"]) == 0
  expect Stdout.out == """
    From season 3, Age of Embers
    Into season 4, The Long Night

    Surviving skills:
      Vigor           rank 5 of 5  5 points
      Focus           rank 5 of 5  5 points
      Agility         rank 1 of 5  1 point
      Luck            rank 1 of 3  1 point
      Foraging        rank 1 of 5  1 point
      Swordplay       rank 4 of 5  4 points
      Cleave          rank 3 of 3  3 points
      Shield Wall     rank 3 of 3  3 points
      Last Stand      rank 1 of 1  3 points
      Kindle          rank 3 of 5  3 points
      Fireball        rank 4 of 5  12 points
      Wildfire        rank 1 of 3  2 points
      Flame Blade     rank 3 of 3  6 points
      Tracking        rank 5 of 5  5 points
      Snare           rank 3 of 3  3 points
      Hawk Companion  rank 3 of 3  6 points
      Smithing        rank 5 of 5  5 points

    Changes:
      Blink: lost at rank 1, 2 points back
        It needs Agility at rank 3, and this build has rank 1.
        Winning back a rank would take 4 points.
        That would put the build 2 points over this season's budget of 70.

    Bought: none

    Originally spent: 70 points
    Now spent: 68 points
    Refunded: 2 points

    New code: D8QGDW72HWQ3WS

    """
}
