# Notes

## Open questions
None.

## Rules that must always hold
An indented line is a detail that a user would notice. It's kept beside its rule, but a ticket may change it.

Who may see and do what:
- **An interviewer** sees the jobs that list them as qualified for a skill, and those jobs' candidates. They file scorecards for those candidates.
- **A hiring manager** can also open jobs and invite interviewers. Only a job's own manager changes it, adds its candidates, asks for interviews and decides.
- **An admin** is a hiring manager who also gives roles, disables accounts and hands a job to another manager. Being an admin shows them no candidates and no marks, though they can take over a job that they don't interview for.
- **Anyone else** sees nothing. Nobody joins without an invitation.
- Nobody who manages a job, or has managed it, is one of its interviewers. They may interview for other people's jobs.

The brief's rules:
- An interviewer can't see anyone else's marks for a candidate, or anything worked out from them, until they've filed their own scorecard for that candidate. Until then they learn only that interviews have ended, and not whether by an offer, a decline or a withdrawal.
- Nobody gets an offer, or is declined, while a required skill has no mark from someone who is qualified to judge it.
- A job never has more offers than openings. An accepted offer still counts, and the openings can't be lowered below the offers.

Marks and decisions:
- A scorecard marks at least one skill, and an interviewer marks each of a candidate's skills once.
- Nobody files in another's name, and nobody changes a scorecard, not even its author. It goes only if the candidate is erased.
- A mark never counts if its author could already see a qualified colleague's mark for that skill, and a skill with any qualified mark is never untested.
- Nobody is hired without an offer.
- Every new offer or decline has a true record of what it rested on, which nobody can alter. It goes only if the candidate is erased.
- Only a job's current manager sees those records, the warnings that come from them, and the reasons for decisions.
- No pass rate includes an advisory mark, a mark from another job or for an erased candidate, or one that's sealed from whoever is looking. No mark is in one twice.
  - Under each skill, a job's "Skills and interviewers" tab shows how many of each interviewer's counted marks are passes, as in "Passed 2 of 3", and the total, as in "Team: passed 3 of 6". Where there are no counted marks, there's no figure.
  - The figures go by which marks count now, at every stage and even once the job is closed, and an open tab keeps up. Someone who has left isn't listed, but their counted marks are in the total.
  - An interviewer's figures cover only the candidates whom they've filed for, and their tab says so.

Panels:
- Nobody is suggested, can be asked, or is awaited for a skill where their mark wouldn't count.
- No request is made or enlarged beyond the job's limits at that moment, and no suggestion would go beyond them.
- Every untested or disputed skill is awaited, suggested, held up by the limits or reported as having nobody to judge it, and a manager's card and the candidate's page agree on the last two.
- An interviewer learns nothing from this about sealed marks, or about who else has been asked and for what, even after filing.
- Nobody turns a request down or stands aside in another's name. Whoever has stood aside from a candidate is never suggested, asked or awaited for them, never marks them, never sees their marks and is never handed their job. That's undone only by erasing the candidate.
  - An interviewer can stand aside, asked or not, while interviews are open and before they've filed. They confirm first, and it replaces any turn-down of theirs. The candidate stays on their board, marked "You stood aside".
  - Someone who turns a request down isn't suggested for that candidate again, but may still file. Asking them by hand clears the turn-down, but a panel that was suggested before it is refused.
  - Both take an optional reason of up to 200 characters, outlast edits to the job and reopened interviews, and go when the candidate is erased. The candidate's page always lists them for the job's current manager, and an interviewer sees only their own.
  - An admin whose handover is refused is told that the person has stood aside, but not from whom.

What people enter:
- A job lists each skill once, and each of that skill's interviewers once.
- Nobody takes a current colleague's name.
  - Two names are the same if their letters, accents and digits are, in the same order and whatever the case. Nothing invisible counts, and a full-width or raised letter or digit counts as the plain one.
  - A new name is refused if it has no letter or digit, or has an invisible character that sets the direction of text.
  - Someone who is enabled again, or an admin whom the settings add, gets a number if their name is taken, as in "Admin (2)".
- Every link that's accepted gets its "Résumé" button.
  - A link is refused, with the reason, if it's over 1,000 bytes, doesn't begin with https:// or http://, names no valid site, or has a login, a backslash or a control character.
- A half-written scorecard waits for its author until they file it, discard it or sign out, and no edit to the job stops them from filing their marks for the skills that remain. Nobody else is ever shown it, and signing out erases it from the device.
  - It follows its skills by name, and no mark moves to a different skill. One that can no longer be marked is listed first, with its mark and evidence, and its author chooses "Not tested" for it to file the rest.
  - It outlasts a session that ends without "Sign out", and other people's visits to that browser. One that nobody has opened for six months is erased.
  - A half-written job is kept in the same way, until it's saved, canceled or discarded. It's put back whole or not at all, as when a skill that it edits has been changed from elsewhere. Its form then says that none of its edits was put back, and lists their text.

## Other rules that a user would notice
Marks:
- A job lists up to 12 skills, and names that differ only in case are the same skill. Marks belong to the name, so a renamed skill starts untested, and gets its marks back if the name is put back.
- An interviewer needn't be asked before they file, may mark a skill that they aren't qualified for, and can file again for skills that they haven't marked.
- A mark is advisory if its author isn't qualified, or added it later when a qualified colleague had already marked that skill. The scorecard warns them beforehand, and the mark is shown with the reason that it doesn't count. A later mark that does count is labeled as made after seeing the others.
- "Qualified" always goes by the job's current list, even for someone who has left. So editing the list can change which marks count, however long ago they were saved.
- A skill is disputed while its counted marks are tied. A majority settles it, and it then reads "Passed 2–1".

Suggested panels:
- A panel is for the untested and disputed skills that nobody has been asked to test. It covers as many untested ones as the limits allow, and then as many disputed ones. After that it's as short as it can be, and then prefers people who haven't seen the marks, and then those with the fewest interviews to do. Within it, as many skills as the limits allow go to people who haven't seen the marks.
- A skill that's left out, but would get someone if there were no limits, is "held up by the limits". Its card is in "Needs a panel", even for a tie.
- A tie goes only to someone who hasn't filed. Without such a person it's reported as having nobody to judge it.
- A manager's card in any lane names those skills, as in "Held up by the limits: Design" and "Nobody to judge: Coding".
- A panel counts the requests that have been made, and not other candidates' suggestions. So asking one panel may change the next.
- A workload leaves out the jobs that the manager who is looking interviews for, so a colleague may look less busy to them than they are.

Requests:
- Anyone who isn't away and hasn't left can be suggested or asked, even before they've accepted their invitation.
- A request is mailed to its interviewer. It tells them which skills to test, but not why, or who else has interviewed, so a follow-up looks just like a first interview.
- A due date is refused only once it has passed in every time zone, and a late scorecard is still taken.
- A request ends when its interviewer files or leaves, or when the manager cancels it or decides. It also ends when they turn it down, stand aside or go away, and the job's manager is then mailed a link, with no names or reasons. That's whoever manages it when the mail goes out, and nobody if they've been disabled or demoted.
- A skill leaves a request once the interviewer's mark for it couldn't count, and an empty request ends. Neither comes back unless the manager asks again.
- Someone's account page says how many requests going away would end. Coming back restores none.

A job's limits:
- Its manager may limit the skills in one request (1 to 12), and the open requests that one colleague holds for that job (1 to 99). Blank means no limit, and a new job's form starts at 3 and 5. Its page shows them to all of its team. They limit only what's asked, and never what's filed or counts.
- Asking is refused whole, naming the person and the limit, if it would add a skill or a request beyond a limit. Adding skills to a request isn't a second request, so only the limit on skills applies.
- Lowering a limit leaves existing requests alone, and their due dates can still be changed.

Decisions:
- A disputed or failed skill doesn't stop an offer, since it has been judged. The manager is warned, and decides.
- A candidate can be marked as withdrawn before every skill has been judged. Nothing is ever sent to a candidate.
- No scorecard is taken after a decision. The manager can reopen interviews, or take back an offer that hasn't been accepted.
- An offer that's taken back or turned down frees its opening, as does a hire who withdraws.
- A manager may change a job's skills and interviewers at any time. A decision stands, even if its marks no longer count.
- The candidate's history shows each offer's and decline's record: the job's skills, each one's result, and each of its marks, with author, verdict and whether it counted.
- While a candidate holds an offer or is hired, their page and the dialog for "They accepted" warn of each skill that has been added or dropped since their latest offer, or whose counted passes or failures now differ. The warning says how the skill stands now, and blocks nothing. A renamed skill is one dropped and another added, and a new order brings no warning.
- Only a declined or withdrawn candidate can be erased. That can take a day to reach the server's files, and doesn't reach backups.

Jobs and people:
- Someone who is taken off all of a job's skills loses sight of it, even of what they filed.
- Closing a job withdraws everyone who is still interviewing, and reopening it doesn't bring them back. Its offers stay, and can be accepted or turned down, but not taken back until it's reopened.
- A job's page names its past managers to everyone who can see the job: each once, earliest first, leaving out its current manager.
- Any hiring manager may withdraw an interviewer's invitation, which ends their requests without mail.
- People are shown by the name that they have now, in a record and among past managers too, and even after they've left.

What an earlier release saved:
- A job from before limits has none, and a decision from before records has none and brings no warning.
- When the server starts, requests lose the skills where a mark wouldn't count, and those to anyone who is away end, without mail.
- A link that would now be refused has no button, and has to be replaced or cleared when its profile is next saved.
- A half-written scorecard that began with a line for every skill isn't put back if a skill that it marks has been dropped or respelled. Its form says so, and lists its text.
