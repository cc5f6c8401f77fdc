# Reviews

## 2027-01-07, at 009853d
**No bug found.**

### What was tried
- 6,000 random builds from all four seasons, pasted in mixed case with spaces and dashes, with and without
  `--restore` and `--keep`. Each whole report, or refusal of a NAME, matched a separate model of the rules.
- 3,600 more against three random fifth seasons, in a copy, with shuffled skills, shared names, caps of 0,
  prerequisites at rank 0, and smaller and larger budgets. Those matched too.
- 2,000 random texts, most with a good check character. It accepted just those that the old module does.
- Odd arguments: empty, only dashes, a leading dash, tabs, line ends, non-ASCII, invalid UTF-8, a code pasted
  twice, odd NAMEs and misspelled options. The longest code takes 1 s, and 60,000 `--keep`s take 0.3 s.
- Running it through a link, from an oddly named folder, beside planted Python modules, with an empty or wrong
  environment, with closed or full streams, 40 times at once, and on its own new code.
- A new season's file with a byte order mark, a cost of 1.0, a repeated key or a misspelled key. Each stops
  the build.

### For the owner to decide
These are known gaps, and follow the tickets, but each could mislead a player.
1. **A stray 2 at the end of a code gives another build about once in 40** (83 of 3,350 codes), with exit code 0.
   ZK3HKP7 is an 8-point build from season 4, and ZK3HKP72 is a 28-point one from season 1. Any other extra or
   missing character does so about once in 1,000. You've settled that the format stays, but spaces are now
   skipped, so a 2 that follows the code in chat joins it: `"467 2"` used to be refused, and is now read as 4672.
2. **A space or a dash in a character's place can give another build.** `5HM-4YR` gets the report of 5HM4YR
   (season 1, 7 points), even if 5HMG4YR (season 3, 21 points) was meant. This is NOTES.md's open question.
3. **The price of winning a rank back can be over the season's budget, and the report doesn't say so.**
   `4K66T6NXQC9YMY --restore` spends 68 points, and says of Wolf Companion "Winning back a rank would take
   3 points." That makes 71, and the budget is 70, so the player would have to give something else up.

## 2027-01-07, second review, at 2c2f0e5
**No bug found.** This looked where the review above didn't.

### What was tried
- 4,706 runs on chosen builds, from all four seasons: each skill at each rank with just its prerequisites, pairs
  of skills that the changes affect, and full builds, with no option, `--restore`, and `--keep` in different
  orders. Each new code or refusal matched a model written from the ticket, and each report's table, changes and
  purchases added up to its totals.
- The limits, in a copy: 63 seasons (a 64th stops the build), a tree with no skills, a chain of 1,000 skills, and
  100 skills of 1,000 ranks. None took a second.
- Trees with accents, Chinese, emoji, braces and quotes in their names, odd ids, and a skill that can't be taken.
- Building again after a season's file is added, removed, or edited with its size and time unchanged. No stale
  tree was used. A file that's cut short, doubled, linked, in a subfolder or out of sequence stops the build.
- The shipped Python with files cut short or missing, and an old module that's noisy, slow, gives nonsense or
  dies on the second code. Each gave the right report or none. One that hangs was still waited for after 8 s.
- Running it during 12 rebuilds in place. 12 of 96 runs stopped with an error, and printed no report.
- Other spellings of the options, codes that start with `-h` or a negative number, a shell loop that reads
  standard input, a deleted working folder, and few file descriptors. slow/seasons.sh passes.

### For the owner to decide
Both are deliberate, and neither affects the four trees as they are.
1. **A new season's codes can change their meaning until its fingerprint is added.** With a copy of season 4 as
   05.json, 5HM4YR gets the new code 34ERJ3, which is Swordplay at rank 3. Lower Vigor's cap to 4 in that file
   and build again, and 34ERJ3 is another build, with Vigor, Focus and Agility, "Changes: none" and exit code 0.
   Neither build warns of it. Only the tests do, so a program that's handed out untested could issue such codes.
2. **A released tree's names can be edited, even so as to mislead.** The fingerprint has only the rules and the
   order. With the names Vigor and Focus swapped in 04.json, the build passes, and 6A8 is shown as Focus at
   rank 2, though it was Vigor.
