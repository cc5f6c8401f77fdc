# sharecode

Reads a player's character build share code against its own season's skill tree, and carries the
build into the current one. It prints the skills that survive, what changed and why, the refunded
points and a new code. It replaces the studio's old Python decoder, which it still asks about both codes.

Build it with `stet build`, which needs Python 3.11 or later and a C compiler. Keep the folder
main.foreign beside the program.

    $ tmp/main 5HM4YR
    From season 1, First Light
    Into season 4, The Long Night

    Surviving skills:
      Swordplay  rank 3 of 5  3 points

    Changes:
      Parry: lost at rank 2, 2 points back
        It's no longer in the tree.
      Riposte: lost at rank 1, 2 points back
        It needs Swordplay at rank 4, and this build has rank 3.

    Originally spent: 7 points
    Now spent: 3 points
    Refunded: 4 points

    New code: 34ERH6

`DBVYVPC9Y6Q9ME` is a larger build to try. The exit code is 1 for a code that's refused, 2 for a
wrong command line, a NAME that isn't in the build or an old module that can't start, 3 if the old module
disagrees, 4 if the report couldn't be written, 5 if a named skill can't be kept, and 101 if the old module
crashed or the help couldn't be written.

## Pasting a code
A code can be in any case, and spaces and plain dashes in it are skipped. So these get the same report as
`DBVYVPC9Y6Q9ME` and `5HM4YR`:

    $ tmp/main dbvy-vpc9-y6q9-me
    $ tmp/main "5hm4 yr "

A space or a dash could also be a typo for a character. So a code is refused if a code's character in place of
any one of them, even at either end, would give a valid code of any known season. `5HM-4YR` is refused, since it
could be `5HMG4YR`.

The code is one argument, so one with spaces needs quotes. One that starts with a dash can be taken for an
option, unless `--` comes before it. The new code is always in capitals, with nothing between them.

## Winning skills back
`--restore` spends the refund on the prerequisites that lost skills now need. `tmp/main 5HM4YR --restore`
keeps Riposte, and says what that took:

    Bought:
      Swordplay: rank 3 to 4, 1 point, for Riposte

`--keep NAME` restores too, and puts that skill first, which chooses between rivals, or between skills that
the points can't all pay for. It can be repeated, as in `tmp/main 372K6WF9 --keep "ice armor" --keep Kindle`.
NAME is one of the build's skills, by its name in the code's season or else its current one, ignoring the
case of A to Z.

To *raise* a skill is to give it the highest rank, up to its original one, that fits once its prerequisites,
and theirs, are lifted just as far as needed. It fits if the build obeys the current tree and costs no more
than the original did. Nothing is ever lowered. Starting from an empty build, the program raises:
1. each named skill, in the order given. One that's gone from the tree, or gets no rank, can't be kept.
2. each original skill whose prerequisites are met by its turn, in the current tree's order.
3. every original skill, in that order again.

"Changes" then counts each skill only up to its original rank, and names a rival wherever it is in the tree.
If a lost skill lacks a prerequisite, and more points could win a rank back, its entry says how many.
If "Now spent" plus that price is more than the season's budget, the next line says so. Each price is judged alone.

    Winning back a rank would take 3 points.
    That would put the build 1 point over this season's budget of 70.

## Limits
- An extra or a missing character isn't always caught: 5HM4YR and 5HMG4YR are both valid, and so are
  467 and 4672. The format stays, since the old module must read every code. A stray 2 at the end,
  even after a space, is the likeliest to slip through: `"467 2"` is read as 4672.
- A few good pasted codes are refused, such as `" 5hm 4yr"`, since a space or a dash in them could stand for a
  character. Each new season adds a few more. To have one read, give it without its spaces and dashes.
- A tree with a skill that can never be taken is accepted, since we follow the game's trees as they ship.

## The old module and the seasons
legacy/sharecodes is the old encoder and decoder, and its first comment describes the format. To make a code:

    $ PYTHONPATH=legacy python3 -c 'import sharecodes; print(sharecodes.encode(1, {"vigor": 2}))'
    67H

Both programs take their trees from legacy/sharecodes/seasons. To start a season, add the next file,
such as 05.json, and build again. A skill's `requires` and `excludes` can name only skills above it.
Never change the rules, the order or the names in a released tree, since that changes what its codes mean. A new
name, for a season or a skill, waits for the next season.
src/seasons.stet has a fingerprint of each tree, so such an edit stops the build. A new season stops it
too, until you add its fingerprint, which the message shows.
slow/seasons.sh tries all this on a copy of the project. The gate doesn't run it.

## What's proved
These hold for any trees, and not just the four here. Two gaps apply throughout:
- The proofs are about runs that finish without a panic. That the program finishes is only tested.
- Refunds, reasons, prices and purchases are proved to be worked out correctly. That they're printed correctly
  is only tested, apart from what's under "The report".

**Codes**
- A pasted code is read as its *plain* code: the same text with a to z as capitals, and without its spaces and
  dashes. A code that's already plain is left as it is. Apart from spaces and dashes, any character but the
  digits 2 to 9 and the ASCII letters other than I, L and O gets a code refused.
- A valid plain code, decoded and encoded again, is the same text.
- Every build's code decodes to that build, so the new code holds exactly the carried build.
- A code with a bad check character is refused.
- Pasted text is accepted just if its plain code is valid, and no code's character in place of one of its spaces
  or dashes would give a valid code too.
- One wrong character, or two neighbors swapped, never turns an accepted code into another, even if either
  character is a space or a dash. One that's simply extra or missing can (see Limits).

**Carrying a build over, with or without options**
- No carried skill lacks its prerequisites, is over its cap or is taken with a rival, and the build is
  within the budget.
- Spent plus refunded points equal the original spending, and the total refund is never negative.
- A skill's refund is what it cost, less what its kept ranks cost now. The total refund is the sum of these,
  less what's bought.
- Every loss has a reason. Each cap, prerequisite or rival that's in the way is a reason, and no other is.
- Running out of points is a reason only when no rule stops the next rank, and the points left can't buy it.

**Without options**
- No rank is gained, and a build from the current season loses nothing.
- A skill only loses ranks if it's gone from the tree, or if the rules and the points left by the skills
  before it allow no more. So a rival that's later in the tree is never a reason.

**With `--restore` or `--keep`**
- A rank is only gained where a surviving original skill needs it, directly or through other prerequisites.
- With `--restore` alone, every rank that would be kept without it is kept.
- No lost rank could still be won back from the refund and within the budget, prerequisites included.
- If there's a report, the skill that was found for each NAME has a rank. Finding it is only tested.
- A lost skill that lacks a prerequisite is priced at the fewest points that would win a rank back, ignoring
  the budget. It has no price if a cap or a rival rules that out, and no other skill has one.
- A price gets a warning just if it and the build's spending come to more than the budget, and the warning has
  the right number of points.
- Each skill above its original rank counts as bought, with the right name, ranks and points, and no other does.

**The report**
- It ends with the original spending, the carried build's cost, their difference as the refund, and the
  carried build's code.
- Its table is made from one row for each carried skill, with the right name, rank, cap and points.
- Each of the player's skills that lost a rank, or whose points changed, has an entry, with a sentence
  for each of its reasons. Each purchase has a line.
- The rest is only tested: what those entries and lines say, that a price and its warning are shown, which
  seasons are named, the headings and layout, and that nothing else comes before the totals.

**The command, apart from `--help` and a wrong command line**
- Nothing is looked up or reported unless the pasted text is accepted. The old module and the report are then
  only given the plain code, so how it was pasted can't change the report.
- It writes nothing to standard output but a report on that plain code, and only after the old Python module
  has agreed on every skill and rank of both codes.
- Every accepted code gets one report and the exit code 0, unless the old module fails or gives another answer,
  the report can't be written, or a NAME is refused. The exit code 0 always means a report.
- No index, sum or conversion in this project's Stet code can panic. That leaves out the libraries, a
  crash of the Python, running out of memory, and four explicit `panic` calls in src/digits.stet and one in
  src/tree.stet.

## What's checked on every build
Each season's file is named for its season, and has a fingerprint. No released tree is missing, or has other
rules, another order or other names than its fingerprint says.

## What's checked on every run
Before a report is printed, the old module has to read each of the two codes as the same build, and
write that build as the same code. It's given the plain code, since it can't read a pasted one. Both programs
read the same trees, so this can't notice an edit to one.

## What's only tested
- That a fingerprint changes with any rule or name, and that some known codes keep their meaning.
- The report's whole text. src/player.tests reads it back, and checks every skill, number and reason, for
  random builds in every season and between random trees.
- That a restored build is just the one that the three steps give, and when a NAME is refused. src/by_hand.tests
  works the steps out slowly, for random builds and trees.
- Which skill a NAME means, and which skills a purchase is said to be for.
- That the seasons' files are read correctly.
- The Python module itself, that both decoders refuse the same codes for the same reasons, and that the
  built program prints no report if its Python differs or is missing.
- Which arguments are taken for options.
- The error messages, and which of the other exit codes each has.
