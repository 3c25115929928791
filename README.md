# Shortlist

A hiring board that shows which required skills a candidate's interviews have left untested or disputed, and suggests the shortest panel of qualified colleagues to follow up, within the job's limits on what one person is asked for. A colleague can turn a request down, stand aside from a candidate whom they know, or go away. Interviewers file pass-or-fail scorecards without seeing each other's, and the hiring manager decides once every skill has been judged. A mark that's made after reading a qualified colleague's doesn't count, and each offer or decline keeps a record of what it rested on. A job's page shows how often each interviewer passes people. NOTES.md has the rules.

    stet build
    ADMIN_EMAIL=you@example.com ADMIN_PASSWORD=… SMTP=log tmp/main

Then sign in at http://127.0.0.1:8080, invite colleagues under People, and open a job. With `SMTP=log`, each invitation's link is printed and not mailed. To work on it, use `stet run --watch` and `stet test`, which need Node 22.15 or later.

## What's proved and what's tested
The proofs are about the server. **What the screens show, and the mail, are only tested.** Below, "proved for every change" means that nothing anyone sends to the server can break the rule.

### Decisions
| Rule | How we know |
|-|-|
| No offer or decline is made while a required skill lacks a qualified mark | Proved for every change, by the skills and interviewers that the job has at that moment. Its manager can drop a skill, decide and put it back, which the records and warnings below are for |
| Each new offer or decline has a true record of the job's skills, results and marks | Proved for every change. That the history gives it back as it was saved is only tested |
| A decision and its record never change, unless the candidate is erased | Proved for every change |
| An offer or a hire has a warning just when the skills or their counts differ from its record | The comparison is proved. That it uses the latest offer's record, and what each warning says, are only tested |
| Offers, including accepted ones, never outnumber the openings | Proved for every change |
| Nobody is hired without an offer | Proved for every change |

### Who sees and does what
| Rule | How we know |
|-|-|
| Until they file, an interviewer is told nothing of a candidate's marks, or of which decision ended the interviews. Any one mark counts as filing, even an advisory one | Proved for the candidate's page, the boards, the pass rates, the list of jobs, the account page, and whether and why a scorecard is refused. Other calls are only tested |
| No interviewer is told a decision's reason or record, or who else has been asked or has said no | Proved for those same places. But an admin whose handover is refused learns that the person has stood aside from someone |
| Only a job's manager and interviewers see it and its candidates. An admin also sees its title and manager | The check on who may look is proved. That every call goes through it is only tested |
| Only a job's interviewers file, each in their own name. A scorecard never changes, unless its candidate is erased | Proved for every change |
| Only a job's manager changes it or its candidates, or asks for interviews. An admin can hand it over | Proved for every change. Who may shorten or end a request is only tested |
| Nobody interviews for a job that they've managed | Proved for every change |
| A job's page names everyone else who has managed it | It's proved that none is forgotten, or left off the list. That each is named once, earliest first, is only tested |
| A job lists no skill twice, and nobody twice for one skill | Proved for every change to its skills |
| Nobody takes a current colleague's name | Proved for every change, and for an admin whom the settings add. Which names count as the same, and which new ones are refused, are only tested. Look-alike letters, such as a Latin and a Cyrillic "a", count as different, and so do the Turkish "ı" and "I". Names that were saved earlier stay, even if they clash |
| Every link that's accepted gets its "Résumé" button | It's proved for every change that a new link passes the test that the page draws the button by, and that the server's check refuses no link that does. The button itself, and the reasons for refusing, are only tested |
| A scorecard isn't blank, nobody marks a skill twice, and an interviewer changes nobody's name or availability but their own | Checked on every change, and tested |

The first two rules don't stop an interviewer from guessing. Being asked for a skill hints that it isn't settled. And if a candidate is erased, or every opening goes to others, then that candidate holds no offer.

### Counting marks
| Rule | How we know |
|-|-|
| A skill's result counts each qualified mark and no others, but leaves out one whose author could already see a qualified mark for that skill. A skill with any qualified mark is never untested | The counting is proved, and so is that a board's card counts the right scorecards. That a candidate's page and a scorecard's warning use the right ones is only tested |
| A pass rate has each counted mark once, from this job's candidates whose marks the reader may see. It has no advisory mark, and none from another job or for an erased candidate | Proved for each interviewer's figure and for the team's. That the manager's figures cover every candidate is only tested |
| No card is "Ready to decide" while a skill is untested | Proved. The other lanes are only tested |

### Requests and suggested panels
| Rule | How we know |
|-|-|
| Every untested or disputed skill is awaited, suggested, held up by the limits, or reported as having nobody to judge it | Proved, as is that whoever is awaited has been asked. That a request ends or loses a skill when it should, as when its interviewer goes away, is only tested |
| A panel has only people who are available, who haven't said no to that candidate, and whose mark would count. A skill is reported as having nobody only if there's no such person | Proved. That no panel is shorter, who is preferred for it, and the workloads are only tested |
| No suggestion would go beyond the job's limits, counting the requests already made | Proved for the candidate's page. That the board's card suggests the same people is only tested |
| A skill is held up only if someone could judge it, but none of them could be asked for it on top of the panel | That the panel leaves none of them with room is checked on every call, and the rest is proved. That no other panel would cover more, with untested skills first, is only tested, against every other choice for small teams |
| A manager's card and the candidate's page agree on which skills are held up, and which have nobody to judge them | Proved |
| A skill doesn't go to someone who has seen the marks if another of the panel has room to judge it blind | Proved for the step that shares out the skills. That the suggestion keeps to that sharing, and that no reshuffle would have more judged blind, are only tested |
| No request is made or enlarged beyond the job's limits at that moment | Proved for every change |
| Nobody can be asked for a skill where their mark wouldn't count | The check on a request is proved. That asking goes through it, and whom the manager is offered, are only tested |
| Whoever has stood aside from a candidate is never asked or awaited for them, never marks them, and is never handed their job | Proved for every change, as is that nobody stands aside who has filed for the candidate or manages them. So the marks stay sealed from them |
| Nobody stands aside or turns a request down in another's name. Standing aside is never undone, and a turn-down lasts until they're asked again or stand aside, unless the candidate is erased | Proved for every change. That erasing removes both, and that nobody stands aside once interviews have ended, are only tested |

### Half-written scorecards
These are kept in the browser, so all of this is only tested.

| Rule | How we know |
|-|-|
| What I've entered waits for me, and no edit to the job stops me from filing my marks for the skills that remain | src/half_written.tests draws edits to the job while the scorecard is open, left or closed. It also tries each way for a session to end, for a half-written job too |
| Nobody else is shown it, and signing out erases it from the device | The same file has a second person use the browser, and signs out from several places. test/sign_out.py reads all of the site's storage in Chromium |

A draft isn't encrypted. If a session ends without "Sign out", someone who opens that browser's developer tools could read it.

### What the proofs leave out
A server that refused every change would keep the rules about changes too. So src/model.tests plays generated marks, requests, ways of saying no, decisions and edits to a job, and checks that just the fair ones are taken, and that the counts, pass rates, requests, panels and records stay right. src/upgrade.tests starts on stores that earlier releases saved. test/busy_board.py checks that a board of 300 candidates, 12 skills and 50 colleagues comes back within two seconds, and test/pass_rates.py that it and the pass rates do when every candidate has five scorecards. Other tests use the page as each kind of person, and cover stale screens, races, lost replies and restarts.

The proofs trust Stet's store and sign-in, and its ways of comparing names and checking links. They say nothing of a call that crashes, or of timing, such as noticing when something is saved. No rule can stop someone who invites a second account of their own.

**Admins are trusted.** One who interviews for a job can hand it to a second account, read the marks and hand it back, and their own marks then count as if they hadn't looked. Nothing stops that. The only trace is that the job's page names that account as a past manager, to everyone who can see the job.

## Where things are
- **src/** is the server. Start at records.stet and state.stet for the data, rules.stet for what every change obeys, and access.stet for who may see what. privacy.stet says what's hidden from an interviewer, and proves that it stays so. follow_ups.stet makes a manager's plan, for which set_cover.stet chooses the people and sharing.stet gives them their skills. pass_rates.stet adds up each interviewer's marks.
- **site/** is the page, which starts in site/src/app.stet.
- **share/** has the types that both use.
- **fixtures/** has those earlier releases' stores and a browser's draft, and **test/** has scripts that run the built server.

The page uses Stet's look, data tables, tabs, dialogs, menus, toasts, tooltips and MultiSelect. It leaves out extra/sortable, since a card's lane follows from the marks and can't be dragged; uploads, since a résumé is a link to wherever it's already kept; and shortcuts, since no action is frequent enough to need a key.

## Putting it online
For a hosting service, run `stet release --verify --target x86_64-linux-gnu` and then `stet deploy docker`, which adds a Dockerfile and out/backup. Ship everything in out/, and give it these settings. `stet doc DEPLOY BACKUPS` has the rest.
- HOST=0.0.0.0 serves other machines, and PORT is 8080 by default. HOSTS lists the names that people call it by, separated by commas, such as notes.example.com or a router's nas.lan or nas.fritz.box. The server refuses any other, apart from an address or a local name such as localhost.
- STET_BEHIND_PROXY=https says that a proxy in front of it handles TLS. With no proxy, as on a local network, set it to `none`. Passwords and cookies then travel unencrypted.
- DATA is the folder that it saves in, which has to be on a disk that lasts. After the first start, set DATA_THERE=1, so that it won't start empty if that disk is missing. Back it up with `out/backup --from FOLDER --to NEW_FOLDER`, and never with cp.
- ADMIN_EMAIL and ADMIN_PASSWORD add an admin. Use an address that's yours, since its mail can reset the password. If no admin can sign in, a new address adds another. Any admin can demote or disable the others.
- SMTP is the mail relay's HOST:PORT, and SMTP_LOGIN is user:password@HOST if it needs a login. MAIL_FROM is the sender's address, and SITE_URL is where a mail's links lead.

Once an offer or a decline has been saved with its record, a release from before records won't start on that data. The same goes for a release from before limits, once a limit has been set or someone has said no. So take a backup before you upgrade from either.
