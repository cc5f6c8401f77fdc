# Notes

## Open questions
None.

## Rules that must always hold
1. My code, decoded and encoded again in its own season, is the same text, in capitals and without any spaces
   or dashes.
2. No skill in my new build lacks its prerequisites, or breaks another rule of the current tree.
3. My spent and refunded points add up to what I had spent, and the refund is never negative.
4. A code with a bad check character is refused. Replacing any one character of an accepted code, as I pasted
   it, never gets me another build, even if either character is a space or a dash. Nor does swapping two
   neighbors. A character that's simply extra or missing can, since the format has to stay.
5. Without `--restore` or `--keep`, I never gain a rank that I didn't have, and I only lose one that can't be
   kept beside the skills before it in the current tree.
6. The new code holds exactly the build that I'm shown.
7. I'm shown nothing unless the old Python module agrees about both codes.
8. My code means the same build for good. No program can be built while a season lacks its fingerprint, or
   differs from it in rules, order or names.
9. For each lost rank, I'm told every rule that's in its way, or else that the points ran out. A rival that's
   later in the tree only counts as in its way with `--restore` or `--keep`.
10. I get a rank that I never had only where one of my surviving original skills needs it, directly or through
    other prerequisites.
11. With `--restore` alone, I keep every rank that I'd have kept without it.
12. With `--restore` or `--keep`, no lost rank could still be won back from my refund, prerequisites included.
13. When my pasted code is accepted, I get exactly the report of that code in capitals, without its spaces and
    dashes.
14. Every code that was accepted before pasted codes were read gives the same report as it did then, apart
    from the line that rule 15 adds.
15. I'm told whenever a quoted price would break the season's budget, and only then.

## Other rules
- The current season is the one with the highest number.
- A fingerprint leaves out a file's layout, and the order within a skill's `requires` or `excludes`.
- A skill is the same skill in two seasons if it has the same id, even if its name has changed.
- If two of a build's skills have become rivals, the one that gets a rank first is kept. Without options,
  that goes by the current tree's order.
- The original spending is one pool, which pays for skills in the current tree's order. So a dearer skill uses
  up refunds first, and then crowds out skills at the end of the tree, unless `--keep` names them.
- Without `--restore` or `--keep`, a missing prerequisite is never bought, even if the refund would pay for it.
- If the current budget is below the original spending, the excess counts as refunded, and wins nothing back.
- The points are only given as a reason for a loss if no other rule stops the skill's next rank.
- A budget of 1,000 or more is shown with commas, as points are.
- A lower cap is listed after all rivals, later ones included.
- If two of a build's skills share a name, NAME means the earlier one, in the tree whose names matched.
- In a code, a to z count as their capitals, and spaces and plain dashes are skipped. Any other character that
  isn't a code's is refused, as are tabs and everything beyond ASCII. What's left is judged as any code is.
- A code whose space or dash could stand for a character is refused before the old module is asked about it.
- The old module is asked about the code in capitals, without its spaces and dashes, and a message that it
  disagrees shows the code that way.
- The old module is asked about the given code before any NAME is looked up, so exit code 3 can come before
  2 or 5.
