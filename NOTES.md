# Notes

## Rules that must always hold
1. My code is read as its *plain* code: a to z count as their capitals, and spaces and plain dashes are skipped.
   Any other character that isn't a code's is refused, even a tab or one beyond ASCII. If what I pasted is
   accepted, I get exactly the plain code's report. The old module, and any message that it disagrees, get the
   plain code too.
2. A valid plain code, decoded and encoded again in its own season, is the same text.
3. A code with a bad check character is refused. Replacing any one character of an accepted code, as I pasted
   it, never gets me another build, even if either character is a space or a dash. Nor does swapping two
   neighbors. A character that's simply extra or missing can, since the format has to stay.
4. My code means the same build for good. No program can be built while a season lacks its fingerprint, or
   differs from it in rules, order or names.
5. No skill in my new build lacks its prerequisites, or breaks another rule of the current tree.
6. My spent and refunded points add up to what I had spent, and the refund is never negative.
7. I get a rank that I never had only with `--restore` or `--keep`, and only where one of my surviving original
   skills needs it, directly or through other prerequisites.
8. Without options, I only lose a rank that can't be kept beside the skills before it in the current tree.
   With `--restore` alone, I keep every rank that I'd have kept without it.
9. With `--restore` or `--keep`, no lost rank could still be won back from my refund, prerequisites included.
10. For each lost rank, I'm told every rule that's in its way, or else that the points ran out, which is only
    said if no rule stops the skill's next rank. A rival that's later in the tree only counts as in its way with
    `--restore` or `--keep`.
11. I'm told whenever a quoted price would break the season's budget, and only then.
12. The new code holds exactly the build that I'm shown.
13. I'm shown nothing unless the old Python module agrees about both codes.

## Other rules
- The current season is the one with the highest number.
- A fingerprint leaves out a file's layout, and the order within a skill's `requires` or `excludes`.
- A skill is the same skill in two seasons if it has the same id, even if its name has changed.
- If two of a build's skills have become rivals, the one that gets a rank first is kept. Without options,
  that goes by the current tree's order.
- The original spending is one pool, which pays for skills in the current tree's order. So a dearer skill uses
  up refunds first, and then crowds out skills at the end of the tree, unless `--keep` names them.
- If the current budget is below the original spending, the excess counts as refunded, and wins nothing back.
- A budget of 1,000 or more is shown with commas, as points are.
- A lower cap is listed after all rivals, later ones included.
- If two of a build's skills share a name, NAME means the earlier one, in the tree whose names matched.
- A code is judged first, its spaces and dashes included. Then the old module is asked about it, and only then
  is any NAME looked up. So exit code 1 comes before 3, and 3 can come before 2 or 5.
