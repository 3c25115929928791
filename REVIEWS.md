# Reviews

## 2027-01-08, after the pass rates (4924765)
Three bugs, none of them in the pass rates, the panels or the decisions. The people below are those of `hiring_team()` in src/team.tests, unless a case says otherwise.

### Bugs, worst first
**1. A half-written scorecard loses its marks if one of its skills is dropped or renamed while its author is elsewhere.**
- **Input:** Ann opens Kim's scorecard, chooses Fail for Coding and Pass for Writing, and goes to another screen without filing. Mia removes Coding from the job. Ann opens the scorecard again.
- **Right answer:** Writing still has her Pass. NOTES.md says that a half-written scorecard stays on the device until it's saved, canceled or discarded, and Writing hasn't changed. It's kept if she stays on the scorecard during the same edit, or if Mia drops a skill that she hadn't marked.
- **What it did:** every skill is back at "Not tested". The page says "You typed this earlier, and it hasn't been saved", as it does for a scorecard that it has restored, and nothing says that a mark is gone. Renaming Coding empties the form too. If she had written evidence for Writing or an overall impression, those fields are also blank, and their text is listed under "These couldn't be put back" for her to copy. The passes and fails aren't in that list.

**2. On a job with 12 skills, renaming one stops an open scorecard from being filed.**
- **Input:** the job has 12 skills. Ann opens Kim's scorecard, and chooses Pass for Coding and Fail for Writing. Mia renames Coding to "Programming". Ann's Coding row now says "This can no longer be marked. Choose Not tested to file the rest." She does that, and presses "File scorecard".
- **Right answer:** her Fail for Writing is filed, as the page has just promised. That happens with 11 skills, and NOTES.md allows 12, and edits at any time.
- **What it did:** it shows 13 rows, and refuses with "Lines: This can't have more than 12." No row can be removed. If she had written evidence for Coding, a reload doesn't help either. She got through only by choosing Pass for Coding again, emptying its evidence, choosing Not tested and reloading, none of which the page suggests.

**3. An invisible character still lets someone take a current colleague's name.**
- **Input:** Ann, named "ann", has passed Kim on Coding and Design. On his account, Bo sets his name to `ann\u{2800}` (a blank Braille cell). Cy sets his to `\u{202e}nna` (a right-to-left override). Bo has failed Kim on Coding, and Cy on Design.
- **Right answer:** both are refused with "A colleague has that name", as `ann\u{200b}` is. NOTES.md says that nobody takes a current colleague's name, and that names are the same if they differ only in invisible characters. Its one exception is a letter from another alphabet, which neither uses.
- **What it did:** both are saved, as is `ann\u{1}`. In Chromium, Kim's page then has three scorecards by "ann", and Coding and Design each read "ann Pass, ann Fail". The pass rates list "ann" twice for a skill. Only the avatars differ.

### Gaps for the owner to decide
README.md or NOTES.md names each of these, so they aren't counted as bugs. I tried each, and each could hurt someone.
- **An advisory mark opens all the others.** Cy, the only one qualified for Design, filed a throwaway mark for Coding, read Ann's scorecard with its advisory Fail for Design, and then failed Design. That counted, and settled the skill. Should only a counted mark open them?
- **An admin who interviews can look first.** One handed the job to a second account, read the marks, handed it back and filed. The mark counted, had no label, and turned "Failed" into "Disputed 1–1". The only trace was a past manager's name.
- **A manager can decide around an untested skill.** Mia dropped Design, made Lee an offer, declined Pat, and put Design back. Lee was hired with a warning. Pat's decline has no warning, and only its record shows that Design was missing.
- **Names can also be borrowed in two ways that the rules allow.** "ann" with a Cyrillic "а" was accepted beside Ann. And once Ann was disabled, Bo took her exact name, so Kim's page had two people's scorecards under "ann".
- **A sealed decision can be partly worked out.** With one opening, Ann saw Lee hired, so she could tell that Pat, whose interviews had ended and whom she hadn't filed for, held no offer.
- **An interviewer's "Team" figure isn't the manager's.** Mia saw 2 of 4 for Coding where Bo saw 0 of 1. His tab says why. This is the open question in NOTES.md.
- **Erasing leaves copies.** Just afterward, the candidate's name was still in the server's files. An interviewer's unfiled notes on them also stay on that interviewer's device.

### What else I tried, and found right
- **Panels and pass rates,** on the built server, against a separate brute-force model: 17,710 plans from random marks, requests, limits and ways of saying no. Each was the best panel by NOTES.md and agreed with its card, and each reader's figures matched.
- **Size:** 300 candidates and 12 skills, with 11 spreads of 50 colleagues and 9 limits on skills. The slowest board took 0.6 s. With five full scorecards each and 60-letter Cyrillic names, the board and the figures each took under 0.2 s. Also 50 scorecards of the greatest length for one candidate, and going away from, and closing, a job with 3,000 candidates.
- **Callers:** a stranger and someone signed out, 20 offers at once for 3 openings, a restart, repeated, withdrawn and disabled invitations, and ADMIN_EMAIL set to a colleague's address.
- **The page:** odd skill names, a due date in 9999, a job or a scorecard changed from two tabs, dialogs left open during a change, a 29-day-old draft, an open tab through a killed server and lost requests, a phone's width, and 1,500 random steps.

## 2027-01-08, a second look (26a0459)
Three new bugs, of which only the first is serious, and more ways into bugs 1 and 3 above. No code has changed, so those three are still open, and the numbers go on from them. The people are again those of `hiring_team()`.

### Bugs, worst first
**4. A half-written scorecard is erased if its author's session ends by itself.**
- **Input:** Ann signed in 20 minutes short of 30 days ago, which is how long a session lasts, however much it's used. She opens Kim's scorecard, chooses Pass for Coding, writes its evidence and an overall impression, and closes the tab. Half an hour later she opens the scorecard's address, is asked to sign in, and does.
- **Right answer:** it's all still there. NOTES.md says that it stays on the device until it's saved, canceled or discarded, or its author signs out, and she did none of those. It's kept if she comes back before the session ends, or signs in again in a tab that has stayed open.
- **What it did:** every skill is at "Not tested", and the text is gone, with nothing left to copy. The page says only "Your last change may not have been saved before you left. Please check." It's also lost if she reloads at "Your session has ended", or presses "Continue as a visitor" there. In Chromium, on the built server, it was lost in the same way after she changed her password from another device.

**5. A request can be due yesterday.**
- **Input:** at 09:00 UTC on March 1, in a browser on UTC, Mia enters February 28 under "Scorecards due", and presses "Ask this panel".
- **Right answer:** "That date has already passed", as she's told for February 27. NOTES.md says that a due date can't be in the past, and gives no leeway.
- **What it did:** the panel is asked, and the same page at once shows each request as "Overdue: Feb 28". An interviewer who's asked with that date is mailed, and finds it already overdue. That date was still taken at 11:58 UTC, and refused at 12:01, so this covers most of the working day in Asia, and the morning in Europe.

**6. Some links to a résumé are saved, and then never shown.**
- **Input:** in a candidate's profile, Mia enters `https://user:pw@x.example/cv` or `https://x.example/a\b` as the link, and saves.
- **Right answer:** either the page has its "Résumé" button, or the form refuses the link and says why. README.md says that a link is how a résumé reaches the interviewers.
- **What it did:** it's saved with no message, and the candidate's page has no button and no link. Also, a good link of over 1,000 bytes is refused with "Enter a link that begins with https://.", which it does.

### More ways into the earlier bugs
- **Bug 1 needs only a change of case.** Mia respelled Coding as "CODING" while Ann was on another screen, and Ann's Pass was gone. NOTES.md calls that the same skill.
- **Bug 1 has a twin in the job's form.** Mia changed the title, added Di to Design, and left without saving. Design's "What it takes to pass" was then changed from elsewhere. When she came back both edits were gone, and "These couldn't be put back" listed only the title.
- **Bug 3 also works by spacing and by case,** which NOTES.md says make no difference. Bo took `an\u{200a}n` (a hair space), and in Chromium Pat's Coding read "ann Pass, ann Fail". "a nn" was accepted beside "ann" too, and so was "IŞIK" beside "Işık".

### Gaps for the owner to decide
- **Any hiring manager can be their own interviewer.** README.md names this gap. Mia invited a second address of hers as "Dana", qualified it, passed Pat on every skill and made the offer. The record shows three counted passes, and no admin was involved. Should an admin approve invitations?
- **Someone who has never joined is suggested like anyone else.** Nine days after Mia invited Zed, whose link had by then expired, he was suggested, asked and shown under "Waiting for". Nothing on that page says that he can't sign in.
- **One manager can end another's requests.** Max, who has no part in Mia's job, withdrew Zed's invitation. Her request went with it, Design had nobody to judge it, and she wasn't mailed.

### What else I tried, and found right
- **People changing under a job,** on the built server: 12,000 random steps that mixed handovers, demotions, disabling, going away, closing and erasing with marks, requests and decisions. Who could see a candidate, their marks and their history always matched a separate model. Every suggested panel could be asked, no call got a 500, and everyone's boards, marks and figures were the same after each of seven kills.
- **Two admins** demoting or disabling each other at once, 60 times. One was always left.
- **Mail,** through a small real relay: accented and odd addresses, a line break in one, a mailbox that's refused, full or hanging among good ones, and a kill while the relay was down. Nobody else's mail was held up, and what was queued came once.
- **The store:** each file cut in half or removed, the folder reached through a link, and a second server on it. It either refused to start or had everything.
- **Size:** with 300 candidates and 50 colleagues, the slowest board took 1.3 s, where the limits keep any panel from covering everything. With 300 colleagues it took up to 5.6 s. The first screen's query took 24 s for a manager of all 20 of those jobs, and other calls didn't wait for it.
- **The page:** lost replies, double presses and Back around a decision or a scorecard, closing a job as a candidate arrives, the table through a rename, and a second person at the same browser, who saw neither the first one's draft nor, by Back, their marks.
