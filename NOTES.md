# Notes

## Open questions
The brief leaves these open. Each says what the app does today. **Please answer 9, 10 and 11 before a release,** since each is a way around what one of the brief's rules is for.

1. **May a hiring manager interview for their own job?** No. They see every mark, so they could never judge blind. That also goes for anyone who has managed the job before. They may interview for other people's jobs.
2. **When is a dispute over?** A skill is disputed while its qualified marks are tied. A majority settles it, and it then reads "Passed 2–1", so the disagreement stays in view.
3. **Does a disputed or failed skill stop an offer?** No, since it has been judged. The manager is warned, and decides.
4. **May a manager decline before every skill has been judged?** No. A candidate who drops out, or is no longer needed, can be marked as withdrawn at any time.
5. **Does asking for a follow-up give away a result?** The interviewer has to be told which skills to test, and could guess that those aren't settled. They aren't told why, or who else has interviewed, and a follow-up looks just like a first interview. The alternative is always to ask for all the skills that they're qualified for.
6. **Is a decision a "result drawn from the marks"?** Yes. An interviewer who hasn't filed learns only that interviews have ended, and not whether that was by an offer, a decline or a withdrawal.
7. **Does erasing a candidate give away a result?** Only someone who is declined or withdrawn can be erased. So an interviewer who sees them go can tell that they hold no offer, though not why. Nobody can file for them by then. The alternative is to hide a candidate from those who haven't filed as soon as interviews end. They can also tell as much by seeing every opening go to candidates whom they did file for.
8. **Should a workload count every job?** It leaves out the jobs that the manager who is looking interviews for, or they could tell who had been asked there. So a colleague may look less busy to them than they are.
9. **Should a mark count if its author had seen the others?** It does, and it's labeled. So someone who is asked to break a tie can file one mark for another skill, even an advisory one, read everything, and then cast the deciding vote. The alternatives are to make later marks advisory, which can leave a small team with nobody to judge a skill, or to refuse a first scorecard that has no qualified mark.
10. **May a manager change the requirements once marks are in?** Yes, and no history shows it. So they can drop an untested skill, make an offer, put the skill back and hire. They can also cancel a Fail by taking its author off the skill, or make an advisory Pass count by adding its author. The alternatives are to record the skills and tallies with each decision, or to fix them at a candidate's first scorecard.
11. **Is an admin trusted to stay blind?** Yes. One who interviews for a job can hand it to a second account of their own, read the marks and hand it back, and no screen shows that afterward. The alternatives are to show a job's past managers, or to stop an admin from handing over a job that they interview for, which only helps if they can't make another admin.
12. **Can an offer be taken back once its job is closed?** Not until the job is reopened, since that would reopen interviews. It can be marked as turned down.

## Rules that must always hold
Who may see and do what:
- **An interviewer** sees the jobs that list them as qualified for a skill, and those jobs' candidates. They file scorecards for those candidates.
- **A hiring manager** can also open jobs and invite interviewers. Only a job's own manager changes it, adds its candidates, asks for interviews and decides.
- **An admin** is a hiring manager who also gives roles, disables accounts and hands a job to another manager. Being an admin shows them no candidates and no marks, though they can take over a job that they don't interview for.
- **Anyone else** sees nothing. Nobody joins without an invitation.

The brief's rules:
- I can't see anyone else's marks for a candidate, or anything worked out from them, until I've filed my own scorecard for that candidate.
- Nobody gets an offer, or is declined, while a required skill has no mark from someone who is qualified to judge it.
- A job never has more offers than openings. An accepted offer still counts, and the openings can't be lowered below the offers.

What keeps those honest:
- A scorecard marks at least one skill, so a blank one can't be used to peek.
- Nobody files in my name, and nobody changes what I've filed, not even me. It goes only if the candidate is erased.
- I mark each of a candidate's skills once, so I can't outvote a colleague.
- Nobody who manages a job, or has managed it, is one of its interviewers.
- Nobody takes a current colleague's name.
- A job lists each skill once, and each of that skill's interviewers once.
- Nobody is hired without an offer.
- A suggested panel only has people who are qualified for the skills that it gives them.

## Other rules that a user would notice
- An interviewer may mark a skill that they aren't qualified for. That mark is shown as advisory, and doesn't count.
- A mark counts while its author is on the skill's list of qualified interviewers, even after they've left the company.
- Marks belong to a skill's name. A renamed skill starts untested, and gets its marks back if the name is put back.
- An offer stands if the job's skills change afterward.
- A job lists up to 12 skills. Names that differ only in case are the same skill.
- An interviewer needn't be asked before they file. They can file again for skills that they haven't marked, and those marks are labeled as made after seeing the others.
- A half-written job or scorecard stays on the device until it's saved, canceled or discarded, or its author signs out.
- Someone who is taken off all of a job's skills loses sight of it, even of what they filed.
- A suggested panel covers the untested and disputed skills that nobody has been asked to test. A tie goes to someone who hasn't seen the marks, if there is one. Given that, the panel is as short as it can be, and then prefers people who haven't seen the marks, and then those with the fewest interviews to do. If several of the panel could test a skill, it goes to one who hasn't seen the marks.
- An interviewer never sees who else has been asked, or for what, even after filing.
- Someone who is away or has left isn't suggested, and can't be asked.
- A request is mailed to its interviewer. It ends when they file, leave or stop being qualified, or when the manager cancels it or decides. Its due date can't be in the past, and a late scorecard is still taken.
- No scorecard is taken after a decision. The manager can reopen interviews, or take back an offer that hasn't been accepted.
- An offer that's taken back or turned down frees its opening, as does a hire who withdraws.
- Only the job's manager sees the reasons for decisions. Nothing is ever sent to a candidate.
- Closing a job withdraws everyone who is still interviewing, and leaves its offers. Reopening it doesn't bring them back.
- A declined or withdrawn candidate can be erased, with their scorecards. That can take a day to reach the server's files, and doesn't reach backups.
- Colleagues' names are the same if they differ only in case, spacing or invisible characters. A look-alike letter from another alphabet makes a different name. Someone who is enabled again, or an admin whom the settings add, gets a number if their name is taken, as in "Admin (2)".
