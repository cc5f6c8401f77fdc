# sharecode

Players of a game swap short share codes, each of which holds a character's skills. The skill tree changes every
season, so an old build may no longer fit. This program reads a code against its own season's tree, and carries
the build into the current one. It prints the skills that survive, what changed and why, the refunded points and
a new code. It replaces the studio's old Python decoder, which it still asks about both codes.

## Carrying a build over
To build the program, you need Stet, Python 3.11 or later and a C compiler. Run `stet build` in this folder. That
writes the program to tmp/main, along with a folder, tmp/main.foreign, which has to stay beside it. Then give it
a code:

    $ tmp/main 5HM4YR
    From season 1, First Light
    Into season 4, The Long Night

    Surviving skills:
      Swordplay  rank 3 of 5  3 points

    Changes:
      Parry: lost at rank 2, 2 points back
        It's no longer in the tree.
      Riposte: lost at rank 1, 2 points back
        It needs Swordplay at rank 4, and this build has rank 3.

    Originally spent: 7 points
    Now spent: 3 points
    Refunded: 4 points

    New code: 34ERH6

`DBVYVPC9Y6Q9ME` is a larger build to try.

## Pasting a code
A code can be in any case, and spaces and plain dashes in it are skipped. So `tmp/main dbvy-vpc9-y6q9-me` and
`tmp/main "5hm4 yr "` get the same reports as the two codes above. The rest has to be the digits 2 to 9,
and letters other than I, L and O. The new code is always in capitals, with nothing between them.

A space or a dash could also be a typo for a character. So a code is refused if a code's character in place of
any one of them, even at either end, would give a valid code of any known season. `5HM-4YR` is refused, since it
could be `5HMG4YR`.

The code is one argument, so one with spaces needs quotes. One that starts with a dash can be taken for an
option, unless `--` comes before it.

## Winning skills back
`--restore` spends the refund on the prerequisites that lost skills now need. `tmp/main 5HM4YR --restore`
keeps Riposte, and says what that took:

    Bought:
      Swordplay: rank 3 to 4, 1 point, for Riposte

`--keep NAME` restores too, and puts that skill first, which chooses between rivals, or between skills that
the points can't all pay for. It can be repeated, as in `tmp/main 372K6WF9 --keep "ice armor" --keep Kindle`.
NAME is one of the build's skills, by its name in the code's season or else its current one, ignoring the
case of A to Z.

To *raise* a skill is to give it the highest rank, up to its original one, that fits once its prerequisites,
and theirs, are lifted just as far as needed. It fits if the build obeys the current tree and spends no more
than the original did. Nothing is ever lowered. The program starts from an empty build, and takes three steps:
1. It raises each named skill, in the order given. One that's gone from the tree, or gets no rank, can't be kept.
2. It raises each original skill whose prerequisites are met by its turn, in the current tree's order.
3. It raises every original skill, in that order again.

"Changes" then counts each skill only up to its original rank, and names a rival wherever it is in the tree.
If a lost skill lacks a prerequisite, and more points could win a rank back, its entry says how many. That's
the rank's *price*. If "Now spent" plus that price is more than the season's budget, the next line says so. Each
price is judged alone. The report of `tmp/main 4K66T6NXQC9YMY --restore` has both lines:

    Winning back a rank would take 3 points.
    That would put the build 1 point over this season's budget of 70.

## Exit codes
| Code | Meaning |
|-|-|
| 0 | The report, or the help, was printed. |
| 1 | The code was refused. |
| 2 | The command line is wrong, a NAME isn't in the build, or the old module can't start. |
| 3 | The old module disagrees. |
| 4 | The report couldn't be written. |
| 5 | A named skill can't be kept. |
| 101 | The old module crashed, or the help couldn't be written. |

## Limits
- An extra or a missing character isn't always caught: 5HM4YR and 5HMG4YR are both valid, and so are
  467 and 4672. The format stays, since the old module must read every code. A stray 2 at the end,
  even after a space, is the likeliest to slip through: `"467 2"` is read as 4672.
- A few good pasted codes are refused, such as `" 5hm 4yr"`, since a space or a dash in them could stand for a
  character. Each new season adds a few more. To have one read, give it without its spaces and dashes.
- A tree with a skill that can never be taken is accepted, since we follow the game's trees as they ship.

## The old module
legacy/sharecodes is the old encoder and decoder, and its first comment describes the format. Before a report is
printed, it has to read each of the two codes as the same build that this program does, and write that build as
the same code. You can also use it to make a code:

    $ PYTHONPATH=legacy python3 -c 'import sharecodes; print(sharecodes.encode(1, {"vigor": 2}))'
    67H

## Starting a season
Both programs take their trees from legacy/sharecodes/seasons.
1. Add the next file there, named for its season, such as 05.json. A skill's `requires` and `excludes` can name
   only skills above it.
2. Run `stet build`. It stops, and its message shows the new season's fingerprint.
3. Add that to `fingerprints` in src/seasons.stet, and build again.

Never change the rules, the order or the names in a released tree, since that changes what its codes mean. A new
name, for a season or a skill, waits for the next season. The old module reads the same files, so it couldn't
notice such an edit. Instead, every build checks each tree against its fingerprint, and stops if one differs or
is missing. slow/seasons.sh tries all this on a copy of the project.

## What's proved
`stet prove` proves these for every code and for any trees, and not just the four here. They cover the runs that
finish without a crash.

- **Codes keep their meaning.** A valid code, decoded and encoded again, is the same text, and the new code holds
  exactly the carried build. Capitals, spaces and dashes never change an accepted code's report.
- **Typos are caught.** A code with a bad check character is refused. One wrong character, or two neighbors
  swapped, never turns an accepted code into another, even if either is a space or a dash. A valid code is
  accepted, unless one of its spaces or dashes could stand for a character.
- **The new build is legal.** No skill lacks its prerequisites, is over its cap or is taken with a rival, and the
  build is within the budget.
- **The points add up.** Spent plus refunded points equal the original spending, and the total refund is never
  negative. The report ends with those totals and the new code.
- **Nothing is lost needlessly.** Without options, no rank is gained, and one is only lost if it can't be kept
  beside the skills before it. `--restore` alone keeps at least those ranks. With either option, no lost rank
  could still be won back from the refund within the budget, and a rank is only gained if one of the player's
  surviving skills needs it, directly or through other prerequisites.
- **Every loss is explained.** The program finds each reason for a loss, and no false one. It correctly works out
  each skill's refund, the ranks and points that were bought, each lowest price, and how far over the budget a
  price would go.
- **There's no report unless the old module agrees** about both codes. An accepted code always gets one, unless
  the old module fails or disagrees, a NAME is refused or the report can't be written.

## What's only tested
`stet test --scripts` runs the tests. They cover what the proofs leave out:
- The report's wording and layout are only tested, as is most of the work of printing what was worked out. The
  tests read whole reports back, and check every skill, number and reason, for random builds and trees.
- A restored build is compared with a slow model of the three steps above, which also shows when a NAME is
  refused. Finding the skill that a NAME means, and the skills that a purchase is for, is only tested.
- Reading the seasons' files is only tested, and so is that any edit to a rule or a name changes a fingerprint.
- The Python module is tested by itself, and both decoders are tested to refuse the same codes.
- Reading the command line, the error messages and which exit code each error gets are only tested.
- That the program finishes without a crash is only tested. Its own indexes and sums are proved safe, but that
  leaves out the libraries, the Python, running out of memory and five explicit `panic` calls.

The tests of the whole command are in src/main.tests and src/command/, and each other module's are beside it.
