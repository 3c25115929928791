# Notes

## Open questions
None.

## Rules that must always hold
Who may see and do what:
- **An interviewer** sees the jobs that list them as qualified for a skill, and those jobs' candidates. They file scorecards for those candidates.
- **A hiring manager** can also open jobs and invite interviewers. Only a job's own manager changes it, adds its candidates, asks for interviews and decides.
- **An admin** is a hiring manager who also gives roles, disables accounts and hands a job to another manager. Being an admin shows them no candidates and no marks, though they can take over a job that they don't interview for. They're trusted not to read the marks through a second account.
- **Anyone else** sees nothing. Nobody joins without an invitation.

The brief's rules:
- I can't see anyone else's marks for a candidate, or anything worked out from them, until I've filed my own scorecard for that candidate. A decision is worked out from them, so until then I learn only that interviews have ended, and not whether by an offer, a decline or a withdrawal.
- Nobody gets an offer, or is declined, while a required skill has no mark from someone who is qualified to judge it.
- A job never has more offers than openings. An accepted offer still counts, and the openings can't be lowered below the offers.

What keeps those honest:
- A scorecard marks at least one skill, so a blank one can't be used to peek.
- Nobody files in my name, and nobody changes what I've filed, not even me. It goes only if the candidate is erased.
- I mark each of a candidate's skills once, so I can't outvote a colleague.
- A mark never counts if its author could already see a qualified colleague's mark for that skill, and a skill with any qualified mark is never untested.
- Every new offer or decline has a true record of what it rested on, which nobody can alter. It goes only if the candidate is erased.
- Only a job's current manager sees those records, and the warnings that come from them. No interviewer learns anything from one.
- Nobody who manages a job, or has managed it, is one of its interviewers. They may interview for other people's jobs.
- Nobody takes a current colleague's name.
- A job lists each skill once, and each of that skill's interviewers once.
- Nobody is hired without an offer.
- Every link that's accepted gets its "Résumé" button.
- Nobody is suggested, can be asked, or is awaited for a skill where their mark wouldn't count.

Half-written scorecards:
- What I've entered on a scorecard waits for me until I file it, discard it or sign out, and no edit to the job stops me from filing my marks for the skills that remain.
- Nobody else is ever shown my half-written scorecard, and signing out erases it from the device.

Panels that people can staff:
- Whoever has stood aside from a candidate is never suggested, asked or awaited for them, never marks them and never sees their marks. So the job can't be handed to them.
- Nobody stands aside or turns a request down in another's name, and nobody undoes standing aside. It goes only if the candidate is erased.
- No request is made or enlarged beyond the job's limits at that moment, and no suggestion would go beyond them.
- Every untested or disputed skill is awaited, suggested, held up by the limits or reported as having nobody to judge it, and none of this tells an interviewer anything about sealed marks or who else was asked.
- A manager's card and the candidate's page agree on which skills are held up, and which have nobody to judge them.

Pass rates:
- No figure includes an advisory mark, a mark from another job or a mark for an erased candidate, and no mark is counted twice.
- No figure includes a mark that's sealed from whoever is looking. So an interviewer's cover only the candidates whom they've filed for.

## Other rules that a user would notice
Marks:
- An interviewer may mark a skill that they aren't qualified for. That mark is advisory, and doesn't count.
- An interviewer needn't be asked before they file, and can file again for skills that they haven't marked. Such a later mark is advisory if a qualified colleague had already marked that skill. Otherwise it's the skill's earliest qualified mark, so it counts, and is labeled as made after seeing the others.
- An advisory mark is taken, counts as filing, and is shown with the reason that it doesn't count toward its skill. The scorecard warns its author beforehand.
- "Qualified" always goes by the job's current list, even for someone who has left the company. So editing the list can change which marks count, however long ago they were saved.
- A skill is disputed while its counted marks are tied. A majority settles it, and it then reads "Passed 2–1", so the disagreement stays in view.
- Marks belong to a skill's name. A renamed skill starts untested, and gets its marks back if the name is put back.
- A half-written scorecard follows its skills by name too, whatever their case. One that can no longer be marked is listed first, with its mark and evidence, and its author chooses "Not tested" for it to file the rest. No mark moves to a different skill.
- A half-written job is put back whole or not at all, as when a skill that it edits has been changed from elsewhere. Its form then says that none of its edits was put back, and lists their text. The same goes for a scorecard that an earlier release began, if a skill that it marks has been dropped or respelled.
- A half-written job or scorecard stays on the device until it's saved, canceled or discarded, or its author presses "Sign out" there. It outlasts a session that ends in any other way, and other people's visits to that browser. One that nobody has opened for six months is erased.

Pass rates:
- Under each skill, a job's "Skills and interviewers" tab shows how many of each interviewer's counted marks are passes, as in "Passed 2 of 3", and the skill's total, as in "Team: passed 3 of 6". Where there are no counted marks, there's no figure.
- They cover the job's candidates at every stage, even once it's closed. They go by which marks count now, so they follow edits to the job, and an open tab keeps up.
- Someone who has left isn't listed, but their marks are in the total for as long as they count.
- The manager and the interviewers both get them, and an interviewer's tab says which candidates theirs cover, since they can differ from the manager's. They affect neither the order of the names nor who is suggested.

Follow-ups:
- A suggested panel is for the untested and disputed skills that nobody has been asked to test. It covers as many untested ones as the limits allow, and then as many disputed ones. After that it's as short as it can be, and then prefers people who haven't seen the marks, and then those with the fewest interviews to do. Within it, as many skills as the limits allow go to people who haven't seen the marks.
- A skill that's left out, but would get someone if there were no limits, is "held up by the limits". Its card is in "Needs a panel", even for a tie, which the manager may still decide on.
- A tie goes only to someone who hasn't filed. Without such a person it's reported as having nobody to judge it, and the manager may decide.
- On the manager's board, a card in any lane names those skills, as in "Held up by the limits: Design" and "Nobody to judge: Coding". An interviewer's cards never do.
- A request tells its interviewer which skills to test, so they could guess that those aren't settled. It doesn't say why, or who else has interviewed, and a follow-up looks just like a first interview.
- An interviewer never sees who else has been asked, or for what, even after filing.
- A workload leaves out the jobs that the manager who is looking interviews for, or they could tell who had been asked there. So a colleague may look less busy to them than they are.
- Someone who is away or has left isn't suggested, and can't be asked. Someone who hasn't accepted their invitation is suggested and asked like anyone else.
- A request is mailed to its interviewer. It ends when they file, turn it down, stand aside, go away or leave, or when the manager cancels it or decides. Its due date is refused only once it has passed in every time zone, and a late scorecard is still taken.
- A skill leaves a request once the interviewer's mark for it couldn't count, and an empty request ends. Neither comes back unless the manager asks again. Requests that an earlier release saved are trimmed when the server starts.

A job's limits:
- Its manager may limit the skills in one request (1 to 12), and the open requests that one colleague holds for that job (1 to 99). Blank means no limit. A new job's form starts at 3 and 5, and a job that an earlier release saved has none. Its page shows them to all of its team.
- Asking is refused whole, naming the person and the limit, if it would add a skill or a request beyond a limit. Adding skills to a request isn't a second request, so only the limit on skills applies, even to someone who now holds too many.
- Lowering a limit leaves existing requests alone, and their due dates can still be changed. Limits never restrict what someone files, or what counts.
- A panel counts the requests that have been made, and not other candidates' suggestions. So asking one panel may change the next.

Saying no:
- An interviewer can turn down their request. They aren't suggested for that candidate again, but may still file. Asking them by hand clears the turn-down, but a panel that was suggested before it is refused.
- An interviewer can stand aside from a candidate, asked or not, while interviews are open and before they've filed for them. They confirm first. It takes the place of their turn-down, if they had one. The candidate stays on their board, marked "You stood aside".
- Both take an optional reason of up to 200 characters, outlast edits to the job and reopened interviews, and go when the candidate is erased. The candidate's page lists them for the job's current manager, even after interviews have ended. An interviewer sees only their own.
- An admin who tries to hand a job to someone who has stood aside is told that they have, but not from whom.
- Going away ends all of someone's requests, and their account page says beforehand how many. Coming back restores none. Anyone whom an earlier release saved as away loses theirs when the server starts, without mail.
- For each request that ends in one of these three ways, the job's manager is mailed a link, with no names or reasons. That's whoever manages it when the mail goes out, and nobody if they've been disabled or demoted.

Decisions:
- A disputed or failed skill doesn't stop an offer, since it has been judged. The manager is warned, and decides.
- A candidate who drops out, or is no longer needed, can be marked as withdrawn before every skill has been judged.
- A manager may change a job's skills and interviewers at any time. A decision stands, even if its marks no longer count.
- The candidate's history shows each offer's and decline's record: the job's skills, each one's result, and each of its marks, with author, verdict and whether it counted.
- While a candidate holds an offer or is hired, their page and the dialog for "They accepted" warn of each skill that has been added or dropped since their latest offer, or whose counted passes or failures now differ. The warning says how the skill stands now, which for a dropped one is that it's no longer required. It blocks nothing.
- Changing only a name's case, or the skills' order, brings no warning. Any other new name is one skill dropped and another added.
- A decision that was saved before records were kept has none, and brings no warning.
- No scorecard is taken after a decision. The manager can reopen interviews, or take back an offer that hasn't been accepted.
- An offer that's taken back or turned down frees its opening, as does a hire who withdraws.
- Only the job's manager sees the reasons for decisions. Nothing is ever sent to a candidate.
- Only a declined or withdrawn candidate can be erased, and their scorecards and records go too. That can take a day to reach the server's files, and doesn't reach backups.
- An interviewer who sees a candidate erased can tell that they hold no offer, though not why. So can one who sees every opening go to candidates whom they did file for.

Jobs and people:
- A job lists up to 12 skills. Names that differ only in case are the same skill.
- Someone who is taken off all of a job's skills loses sight of it, even of what they filed.
- Closing a job withdraws everyone who is still interviewing, and leaves its offers. Reopening it doesn't bring them back.
- A closed job's offer can be marked as turned down. It can't be taken back until the job is reopened, since that would reopen interviews.
- A job's page names its past managers to everyone who can see the job: each once, earliest first, leaving out its current manager.
- An invitation needs no admin's approval. Any hiring manager may withdraw an interviewer's invitation, which ends their requests without mail.
- People are shown by the name that they have now, in a record and among past managers too, and even after they've left.
- Colleagues' names are the same if their letters, accents and digits are the same, in the same order, whatever the case. Nothing else counts, and nor does anything invisible. A full-width or raised letter or digit counts as the plain one. Candidates' and skills' names don't go by this.
- A résumé's link is refused, with the reason, if it's over 1,000 bytes, doesn't begin with https:// or http://, names no valid site, or has a login, a backslash or a control character. Such a link that an earlier release saved has no button, and has to be replaced or cleared when its profile is next saved.
- A colleague's new name is refused if it has no letter or digit, or has an invisible character that sets the direction of text. Saved names stay, even where two are now the same.
- Someone who is enabled again, or an admin whom the settings add, gets a number if their name is taken, as in "Admin (2)".
