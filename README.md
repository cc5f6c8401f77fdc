# sharecode

Reads a player's character build share code against its own season's skill tree, and carries the
build into the current one. It prints the skills that survive, what changed and why, the refunded
points and a new code. It replaces the studio's old Python decoder, which it still asks about both codes.

Build it with `stet build`, which needs Python 3.11 or later and a C compiler. Keep the folder
main.foreign beside the program.

    $ tmp/main 5HM4YR
    From season 1, First Light
    Into season 4, The Long Night

    Surviving skills:
      Swordplay  rank 3 of 5  3 points

    Changes:
      Parry: lost at rank 2, 2 points back
        It's no longer in the tree.
      Riposte: lost at rank 1, 2 points back
        It needs Swordplay at rank 4, and this build has rank 3.

    Originally spent: 7 points
    Now spent: 3 points
    Refunded: 4 points

    New code: 34ERH6

`DBVYVPC9Y6Q9ME` is a larger build to try. The exit code is 1 for a code that isn't valid, 2 for a
wrong command line or an old module that can't start, 3 if the old module disagrees, 4 if the report
couldn't be written, and 101 if the old module crashed or the help couldn't be written.

## The old module and the seasons
legacy/sharecodes is the old encoder and decoder, and its first comment describes the format. To make a code:

    $ PYTHONPATH=legacy python3 -c 'import sharecodes; print(sharecodes.encode(1, {"vigor": 2}))'
    67H

Both programs take their trees from legacy/sharecodes/seasons. To start a season, add the next file,
such as 05.json, and build again. A skill's `requires` and `excludes` can name only skills above it.
Never change the rules or the order in a released tree, since that changes what its codes mean.
src/seasons.stet has a fingerprint of each tree, so such an edit stops the build. A new season can be
built, but fails the tests until you add its fingerprint, which the failure shows.
slow/seasons.sh tries all this on a copy of the project. The gate doesn't run it.

## What's proved
These hold for any trees, and not just the four here.

**Codes**
- A valid code, decoded and encoded again, is the same text. Every build's code is accepted by the
  decoder, and gives that build, so the new code holds exactly the carried build.
- A code with a bad check character is refused, as is a valid code with one character replaced or two
  neighbors swapped. An extra or a missing character isn't always caught (see NOTES.md).

**Carrying a build over**
- No carried skill lacks its prerequisites, is over its cap or is taken with a rival, and the build is
  within the budget.
- A skill's refund is what it cost, less what it costs now. The points now spent and the refunds add up
  to the original spending, and the total refund is never negative.
- No rank is gained. A skill only loses ranks if it's gone from the tree, or if the rules and the points
  left by the skills before it allow no more. A current build loses nothing.
- Every loss has a reason. Each cap, prerequisite or rival that stands in the way is listed, and no other
  is. The points are blamed just if no rule stops the next rank, and then those that are left can't buy it.

**The report**
- It ends with the original spending, the carried build's cost, their difference as the refund, and the
  carried build's code.
- Its table is made from one row for each carried skill, with the right name, rank, cap and points.
- Each of the player's skills that lost a rank, or whose points changed, has an entry, with a sentence
  for each of its reasons.
- These proofs stop short of the table's layout, the headings, and the words and numbers in those entries.
  Nor do they rule out extra text before the totals.

**The command**
- Apart from the help, it writes nothing to standard output but a report on the code as it was typed, and
  only after the check below. Each skill's id and rank is passed to that check, and only the Python can
  answer it.
- Every valid code gets one report and the exit code 0, unless the old module fails or gives another answer,
  or the report can't be written. Once the command line is accepted, 0 always means a report.
- No index, sum or conversion in this project's Stet code can panic. That leaves out the libraries, a
  crash of the Python, running out of memory, and four explicit `panic` calls in src/digits.stet. The other
  proofs are about runs that don't panic.

## What's checked on every build
Each season's file is named for its season, and no released tree is missing, or has other rules or another
order than its fingerprint says.

## What's checked on every run
Before a report is printed, the old module has to read each of the two codes as the same build, and
write that build as the same code. Both programs read the same trees, so this can't notice an edit to one.

## What's only tested
- That a fingerprint changes with any rule, and that some known codes keep their meaning.
- The report's whole text. src/player.tests reads it back, and checks every skill, number and reason, for
  random builds in every season and between random trees.
- That the seasons' files are read correctly.
- The Python module itself, that both decoders refuse the same codes for the same reasons, and that the
  built program prints no report if its Python differs or is missing.
- The error messages, and which of the other exit codes each has.
