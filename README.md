# Shortlist

A hiring board that shows which required skills a candidate's interviews have left untested or disputed, and suggests the shortest panel of qualified colleagues to follow up. Interviewers file pass-or-fail scorecards without seeing each other's, and the hiring manager decides once every skill has been judged. NOTES.md has the rules, and the questions that the brief left open.

    stet build
    ADMIN_EMAIL=you@example.com ADMIN_PASSWORD=… SMTP=log tmp/main

Then sign in at http://127.0.0.1:8080, invite colleagues under People, and open a job. With `SMTP=log`, each invitation's link is printed and not mailed. To work on it, use `stet run --watch` and `stet test`, which need Node 22.15 or later.

## What's proved and what's tested
| Rule | How we know |
|-|-|
| No offer or decline is made while a required skill lacks a qualified mark | Proved for every mutation, by the skills and interviewers that the job has at that moment. Its manager can change those before and after (NOTES.md, question 10) |
| Offers, including accepted ones, never outnumber the openings | It's proved that every mutation which makes an offer or changes the openings leaves enough of them, and that the count is of just that job's offered and hired candidates |
| Nobody is hired without an offer | Proved for every mutation |
| An interviewer who hasn't filed learns nothing of a candidate's marks, or of which decision ended the interviews. No interviewer learns the reason for a decision, or who else has been asked | It's proved that none of those makes a difference to any query of a candidate's page, to a board, to the list of jobs, or to whether and why a scorecard is refused. Other queries and mutations are tested, by playing a scene twice with a different secret. Any one mark counts as filing, and what the manager then chooses to do isn't covered (NOTES.md, questions 5, 7 and 9) |
| Only a job's manager and interviewers see it and its candidates | Proved for the functions in access.stet that find them. That every export goes through those is only tested. An admin also sees each job's title and manager |
| Only a job's interviewers file, each in their own name, and a scorecard never changes unless its candidate is erased | Proved for every mutation |
| Only a job's manager changes it or its candidates, or asks for interviews, apart from an admin handing it over | Proved for every mutation |
| Nobody interviews for a job that they've managed | Proved for every mutation |
| A job lists no skill twice, and nobody twice for one skill | Proved for every mutation that changes its skills |
| Nobody takes a current colleague's name | Proved for every mutation, and for an admin whom the settings add. Which names count as the same is only tested |
| A scorecard isn't blank, nobody marks a skill twice, and an interviewer changes nobody's name or availability but their own | Checked at run time, and tested |
| A tally counts just the qualified interviewers' passes and failures for its skill | Proved for the function that counts. It's also proved that a board's card gives it the right job and scorecards, but for a candidate's page that's only tested |
| Every untested or disputed skill is awaited, suggested, or reported as having nobody to judge it | Proved for the query that gives a manager the plan, as is that whoever is awaited has been asked. That a request ends when it should is only tested |
| A panel has only people who are qualified, available and haven't marked the skill, and a skill is reported as having nobody only if there's no such person | Proved for the same query. That no panel is shorter, who is preferred for it, and the workloads are only tested |
| A skill doesn't go to someone who has seen the marks if another of the panel could judge it blind | Proved for the function that shares out the skills. That the plan shows its answer is only tested |
| No card is "Ready to decide" while a skill is untested | Proved for the function that makes a card. The other lanes are only tested |

A server that refused every change would keep the rules about mutations too. So src/model.tests plays generated marks, requests, decisions and edits to a job, and checks that just the fair ones are taken.

The proofs trust Stet's store and sign-in, and its way of comparing names. They say nothing of a call that panics, or of timing, such as noticing when something is saved. Nothing about the page is proved. Tests use it as each kind of person, and cover stale screens, races, lost replies and restarts. No rule can stop someone who invites a second account of their own.

**Admins are trusted.** One who interviews for a job can hand it to a second account, read the marks and hand it back, and their own marks then count as if they hadn't looked. Nothing stops that. The only trace is that the job's page names that account as a past manager, to everyone who can see the job.

## Where things are
- **src/** is the server. Start at records.stet and state.stet for the data, rules.stet for what every change obeys, and access.stet for who may see what. privacy.stet says what's hidden from an interviewer, and proves that it stays so.
- **site/** is the page, which starts in site/src/app.stet.
- **share/** has the types that both use.

The page uses Stet's look, data tables, tabs, dialogs, menus, toasts, tooltips and MultiSelect. It leaves out extra/sortable, since a card's lane follows from the marks and can't be dragged; uploads, since a résumé is a link to wherever it's already kept; and shortcuts, since no action is frequent enough to need a key.

## Putting it online
For a hosting service, run `stet release --verify --target x86_64-linux-gnu` and then `stet deploy docker`, which adds a Dockerfile and out/backup. Ship everything in out/, and give it these settings. `stet doc DEPLOY BACKUPS` has the rest.
- HOST=0.0.0.0 serves other machines, and PORT is 8080 by default. HOSTS lists the names that people call it by, separated by commas, such as notes.example.com or a router's nas.lan or nas.fritz.box. The server refuses any other, apart from an address or a local name such as localhost.
- STET_BEHIND_PROXY=https says that a proxy in front of it handles TLS. With no proxy, as on a local network, set it to `none`. Passwords and cookies then travel unencrypted.
- DATA is the folder that it saves in, which has to be on a disk that lasts. After the first start, set DATA_THERE=1, so that it won't start empty if that disk is missing. Back it up with `out/backup --from FOLDER --to NEW_FOLDER`, and never with cp.
- ADMIN_EMAIL and ADMIN_PASSWORD add an admin. Use an address that's yours, since its mail can reset the password. If no admin can sign in, a new address adds another. Any admin can demote or disable the others.
- SMTP is the mail relay's HOST:PORT, and SMTP_LOGIN is user:password@HOST if it needs a login. MAIL_FROM is the sender's address, and SITE_URL is where a mail's links lead.
