# Reviews

## 2027-01-07, at 009853d
**No bug found.**

### What was tried
- 6,000 random builds from all four seasons, pasted in mixed case with spaces and dashes, with and without
  `--restore` and `--keep`. Each whole report, or refusal of a NAME, matched a separate model of the rules.
- 3,600 more against three random fifth seasons, in a copy, with shuffled skills, shared names, caps of 0,
  prerequisites at rank 0, and smaller and larger budgets. Those matched too.
- 2,000 random texts, most with a good check character. It accepted just those that the old module does.
- Odd arguments: empty, only dashes, a leading dash, tabs, line ends, non-ASCII, invalid UTF-8, a code pasted
  twice, odd NAMEs and misspelled options. The longest code takes 1 s, and 60,000 `--keep`s take 0.3 s.
- Running it through a link, from an oddly named folder, beside planted Python modules, with an empty or wrong
  environment, with closed or full streams, 40 times at once, and on its own new code.
- A new season's file with a byte order mark, a cost of 1.0, a repeated key or a misspelled key. Each stops
  the build.

### For the owner to decide
These are known gaps, and follow the tickets, but each could mislead a player.
1. **A stray 2 at the end of a code gives another build about once in 40** (83 of 3,350 codes), with exit code 0.
   ZK3HKP7 is an 8-point build from season 4, and ZK3HKP72 is a 28-point one from season 1. Any other extra or
   missing character does so about once in 1,000. You've settled that the format stays, but spaces are now
   skipped, so a 2 that follows the code in chat joins it: `"467 2"` used to be refused, and is now read as 4672.
2. **A space or a dash in a character's place can give another build.** `5HM-4YR` gets the report of 5HM4YR
   (season 1, 7 points), even if 5HMG4YR (season 3, 21 points) was meant. This is NOTES.md's open question.
3. **The price of winning a rank back can be over the season's budget, and the report doesn't say so.**
   `4K66T6NXQC9YMY --restore` spends 68 points, and says of Wolf Companion "Winning back a rank would take
   3 points." That makes 71, and the budget is 70, so the player would have to give something else up.
