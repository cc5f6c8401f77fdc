# Notes

## Open questions
- **Should an extra or a missing character be caught too?** Rule 4 holds for a wrong character and for
  swapped neighbors. But about one in 1,000 typos that add or drop a character gives another valid code,
  as 5HM4YR (season 1) and 5HMG4YR (season 3) show. A stray 2 at the end is the worst, since it always
  passes the check, and gives another build about once in 40, as 467 and 4672 show. Each new season makes
  these likelier. No decoder can refuse a valid code, so closing this needs a new format for new codes,
  with a length or a longer check.
- **Who pays when a skill has become dearer?** Spent plus refunded points have to equal the original
  spending, so a build can't draw on points that it had left unspent, or on a larger budget. Here the
  original spending is one pool, which pays for skills in the current tree's order. So a dearer skill
  uses up refunds first, and then crowds out skills at the end of the tree. 9VKSDNK keeps Fireball and
  loses all of Tracking, which hasn't changed, with 58 of the budget's 70 points unspent. The alternative
  is to cut the dearer skill first, and keep the others.
- **Should the points be given as a reason for a skill that's blocked anyway?** Here they aren't. 486EBTXY
  is told that Wolf Companion lacks two prerequisites, but not that no points are left for it either.
- **Should a tree be refused if one of its skills can never be taken?** Here it's built, even if a skill
  needs rank 6 of one that stops at 5, and once it's released it can't be mended.
- **Are lower-case codes valid?** Here they aren't, since a valid code has to encode back to the same
  text. Nor are codes with spaces or dashes.

## Rules that must always hold
1. My code, decoded and encoded again in its own season, is the same text.
2. No skill that carries over lacks its prerequisites, or breaks another rule of the current tree.
3. My spent and refunded points add up to what I had spent, and the refund is never negative.
4. A code with a bad check character is refused, so one typo never gives me another build. An extra or a
   missing character is the exception, which is an open question above.
5. I never gain a rank that I didn't have, and I only lose one that can't be kept beside the skills before
   it in the current tree. I'm told every rule that's in its way, or else that the points ran out.
6. The new code holds exactly the build that I'm shown.
7. I'm shown nothing unless the old Python module agrees about both codes.
8. My code means the same build for good, so a released tree's rules and order never change.

## Other rules
- The current season is the one with the highest number.
- A skill is the same skill in two seasons if it has the same id, even if its name has changed.
- If two of a build's skills have become rivals, the one that's earlier in the current tree is kept.
- A missing prerequisite is never bought for the player, even if the refund would pay for it.
- If the current budget is below the original spending, the excess counts as refunded.
- The points are only given as a reason for a loss if no other rule stops the skill's next rank.
