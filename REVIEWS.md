# Reviews

## 2027-01-08, after the pass rates (4924765)
Three bugs, none of them in the pass rates, the panels or the decisions. The people below are those of `hiring_team()` in src/team.tests, unless a case says otherwise.

### Bugs, worst first
**1. A half-written scorecard loses its marks if one of its skills is dropped or renamed while its author is elsewhere.**
- **Input:** Ann opens Kim's scorecard, chooses Fail for Coding and Pass for Writing, and goes to another screen without filing. Mia removes Coding from the job. Ann opens the scorecard again.
- **Right answer:** Writing still has her Pass. NOTES.md says that a half-written scorecard stays on the device until it's saved, canceled or discarded, and Writing hasn't changed. It's kept if she stays on the scorecard during the same edit, or if Mia drops a skill that she hadn't marked.
- **What it did:** every skill is back at "Not tested". The page says "You typed this earlier, and it hasn't been saved", as it does for a scorecard that it has restored, and nothing says that a mark is gone. Renaming Coding empties the form too. If she had written evidence for Writing or an overall impression, those fields are also blank, and their text is listed under "These couldn't be put back" for her to copy. The passes and fails aren't in that list.

**2. On a job with 12 skills, renaming one stops an open scorecard from being filed.**
- **Input:** the job has 12 skills. Ann opens Kim's scorecard, and chooses Pass for Coding and Fail for Writing. Mia renames Coding to "Programming". Ann's Coding row now says "This can no longer be marked. Choose Not tested to file the rest." She does that, and presses "File scorecard".
- **Right answer:** her Fail for Writing is filed, as the page has just promised. That happens with 11 skills, and NOTES.md allows 12, and edits at any time.
- **What it did:** it shows 13 rows, and refuses with "Lines: This can't have more than 12." No row can be removed. If she had written evidence for Coding, a reload doesn't help either. She got through only by choosing Pass for Coding again, emptying its evidence, choosing Not tested and reloading, none of which the page suggests.

**3. An invisible character still lets someone take a current colleague's name.**
- **Input:** Ann, named "ann", has passed Kim on Coding and Design. On his account, Bo sets his name to `ann\u{2800}` (a blank Braille cell). Cy sets his to `\u{202e}nna` (a right-to-left override). Bo has failed Kim on Coding, and Cy on Design.
- **Right answer:** both are refused with "A colleague has that name", as `ann\u{200b}` is. NOTES.md says that nobody takes a current colleague's name, and that names are the same if they differ only in invisible characters. Its one exception is a letter from another alphabet, which neither uses.
- **What it did:** both are saved, as is `ann\u{1}`. In Chromium, Kim's page then has three scorecards by "ann", and Coding and Design each read "ann Pass, ann Fail". The pass rates list "ann" twice for a skill. Only the avatars differ.

### Gaps for the owner to decide
README.md or NOTES.md names each of these, so they aren't counted as bugs. I tried each, and each could hurt someone.
- **An advisory mark opens all the others.** Cy, the only one qualified for Design, filed a throwaway mark for Coding, read Ann's scorecard with its advisory Fail for Design, and then failed Design. That counted, and settled the skill. Should only a counted mark open them?
- **An admin who interviews can look first.** One handed the job to a second account, read the marks, handed it back and filed. The mark counted, had no label, and turned "Failed" into "Disputed 1–1". The only trace was a past manager's name.
- **A manager can decide around an untested skill.** Mia dropped Design, made Lee an offer, declined Pat, and put Design back. Lee was hired with a warning. Pat's decline has no warning, and only its record shows that Design was missing.
- **Names can also be borrowed in two ways that the rules allow.** "ann" with a Cyrillic "а" was accepted beside Ann. And once Ann was disabled, Bo took her exact name, so Kim's page had two people's scorecards under "ann".
- **A sealed decision can be partly worked out.** With one opening, Ann saw Lee hired, so she could tell that Pat, whose interviews had ended and whom she hadn't filed for, held no offer.
- **An interviewer's "Team" figure isn't the manager's.** Mia saw 2 of 4 for Coding where Bo saw 0 of 1. His tab says why. This is the open question in NOTES.md.
- **Erasing leaves copies.** Just afterward, the candidate's name was still in the server's files. An interviewer's unfiled notes on them also stay on that interviewer's device.

### What else I tried, and found right
- **Panels and pass rates,** on the built server, against a separate brute-force model: 17,710 plans from random marks, requests, limits and ways of saying no. Each was the best panel by NOTES.md and agreed with its card, and each reader's figures matched.
- **Size:** 300 candidates and 12 skills, with 11 spreads of 50 colleagues and 9 limits on skills. The slowest board took 0.6 s. With five full scorecards each and 60-letter Cyrillic names, the board and the figures each took under 0.2 s. Also 50 scorecards of the greatest length for one candidate, and going away from, and closing, a job with 3,000 candidates.
- **Callers:** a stranger and someone signed out, 20 offers at once for 3 openings, a restart, repeated, withdrawn and disabled invitations, and ADMIN_EMAIL set to a colleague's address.
- **The page:** odd skill names, a due date in 9999, a job or a scorecard changed from two tabs, dialogs left open during a change, a 29-day-old draft, an open tab through a killed server and lost requests, a phone's width, and 1,500 random steps.
