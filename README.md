# Shortlist

Shortlist is a web app that helps a team to finish a candidate's interviews before it decides on them. A hiring manager lists the skills that a job needs, and who is qualified to judge each. Interviewers mark the candidate as passing or failing, without seeing each other's marks first. The app shows which skills are still untested or disputed, and suggests the shortest panel of colleagues to follow up. Once every skill has been judged, the manager makes an offer or declines.

SPEC.md is the owner's brief, and NOTES.md has the rules in detail.

## Try it
Build the server and start it, from this folder.

    stet build
    ADMIN_EMAIL=you@example.com ADMIN_PASSWORD=a-long-password SMTP=log tmp/main

It saves its data in data/, and `SMTP=log` makes it print each mail instead of sending it. Open http://127.0.0.1:8080, and sign in with that address and password. You're an admin, which makes you a hiring manager too. Use a private window for your colleagues, so that you stay signed in.

1. **Invite two interviewers.** Under "People", press "Invite a colleague", enter Ann and ann@example.com, and press "Invite". Do the same for Bo, at bo@example.com. Among its other lines, the server prints an invitation for each, with a link that begins `http://127.0.0.1:8080/reset#`.
2. **Open a job.** Under "Hiring", press "Open a job", and give it the title Engineer. Name its first skill Coding, and choose Ann under "Qualified to judge it". Press "Add a skill", name that one Design, and choose both Ann and Bo. Press "Open the job".
3. **Add a candidate.** Press "Add a candidate", enter Kim, and press "Add". Both of her skills are untested, so "Make an offer" is disabled.
4. **File Ann's scorecard.** In the private window, open Ann's link, choose a password of at least 8 characters, and sign in with it. Open Engineer and then Kim, and press "Write your scorecard". Choose "Pass" for Coding only, and press "File scorecard" and then "File them". Sign out.
5. **Ask a follow-up panel.** In your own window, Kim's page now says that Coding is passed and Design is untested. It suggests Bo for Design, since he hasn't seen the marks and Ann has. Press "Ask this panel".
6. **File Bo's scorecard.** In the private window, join by the link in Bo's invitation, and open Kim. The page says "Marks are sealed", so he can't see Ann's yet. File a "Pass" for Design, as Ann did for Coding.
7. **Make the offer.** In your own window, reload Kim's page, since a decision is stopped once if marks have come in while the page was open. Press "Make an offer" and then "Confirm". The page says "Offer made" and "0 openings left".

## What's proved and what's only tested
The proofs are about the server. **What the screens show, the mail and half-written forms are only tested,** and so is any rule that isn't called proved here. "For every change" means that nothing anyone sends to the server can break the rule.

### The brief's three rules
1. **Until they file, an interviewer sees nobody else's marks for a candidate, or anything drawn from them,** such as which decision ended the interviews. That's proved for the candidate's page, the boards, the pass rates, the list of jobs, the account page, and whether and why a scorecard is refused. Other calls are only tested.
2. **No offer or decline is made while a required skill lacks a qualified mark.** That's proved for every change, by the skills and interviewers that the job has at that moment.
3. **Offers, including accepted ones, never outnumber the openings.** That's proved for every change.

### Also proved for every change
- Nobody is hired without an offer, and each new offer or decline saves a true record of the job's skills, results and marks. A decision, its record and a scorecard never change, unless the candidate is erased.
- Only a job's manager changes it or its candidates, or asks for interviews, though an admin can hand it over. Only its interviewers file, each in their own name, and none of them has ever managed it.
- No request is made or enlarged beyond the job's limits at that moment.
- Nobody says no in another's name. Whoever has stood aside from a candidate is never asked for them, never marks them and is never handed their job. Unless the candidate is erased, that's never undone, and a turn-down lasts until its author is asked again or stands aside.
- Nobody takes a current colleague's name, no new list of skills has a skill twice or anyone twice for one skill, and every new link passes the test that its button is drawn by. Which colleagues' names count as the same is only tested.

### Proved in part
- **Access.** The check on who may see a job and its candidates is proved, but that every call goes through it is only tested. In the places that the first rule lists, it's proved that no interviewer is told a decision's reason or record, or who else was asked or said no. It's also proved that a job's list of past managers leaves nobody out.
- **Counting.** It's proved that a skill's result and a pass rate count just the marks that should count, that a board's card counts the right scorecards, and that no card is "Ready to decide" while a skill is untested. That a candidate's page and a scorecard's warning use the right scorecards, and that a manager's pass rates cover every candidate, are only tested.
- **Panels.** It's proved that every untested or disputed skill is awaited, suggested, held up by the limits or reported as having nobody, and that a card and its candidate's page agree on the last two. The page's panel is proved to keep to the limits, and to have only people who are available, haven't said no and whose marks would count. A skill is proved to be reported as having nobody only if there's no such person. That a skill is held up only when none of them has room is checked on every call. That no panel is shorter or covers more, who is preferred for it, and the workloads are only tested.
- **Requests.** The check that refuses a request whose mark wouldn't count is proved. That asking goes through it, and when and by whom a request is shortened or ended, are only tested.
- **Warnings.** The comparison of a job's skills and counts with an offer's record is proved. That it uses the latest offer's record, and that the history gives a record back as it was saved, are only tested.

Three rules aren't proved, but are checked on every change: a scorecard isn't blank, nobody marks a skill twice, and an interviewer changes nobody's name or availability but their own.

### How the rest is tested
A server that refused every change would keep the rules about changes too. So src/model.tests plays generated steps against a plain model, and checks that just the fair ones are taken, and that the answers stay right. Other tests use the page as each kind of person, follow the steps above, and cover stale screens, races, lost replies, restarts and what earlier releases saved. Panels are compared with every other choice for small teams. The scripts in test/ check that a board or the pass rates for 300 candidates, 12 skills and 50 colleagues come back within two seconds, and that signing out leaves no draft in Chromium's storage.

### Known limits
- **Admins are trusted.** One who interviews for a job can hand it to a second account, read the marks and hand it back, and their own marks then count as if they hadn't looked. The only trace is that the job's page names that account as a past manager. Nor can any rule stop a manager who invites a second account of their own.
- **Any one mark counts as filing,** even an advisory one, and opens all the others.
- **An interviewer can still guess.** Being asked for a skill hints that it isn't settled. If a candidate is erased, or every opening goes to others, then that candidate holds no offer. An admin whose handover is refused learns that the person has stood aside from someone.
- **A manager can drop a skill, decide and put it back.** The decision's record shows that, and an offer then carries a warning.
- **Names can still look alike.** A Latin and a Cyrillic "a" count as different, and so do the Turkish "ı" and "I". A name is free again once its owner has left, and names that were saved earlier stay, even if they clash.
- **A half-written form isn't encrypted.** If a session ends without "Sign out", someone who opens that browser's developer tools could read it. Erasing a candidate doesn't reach such drafts.
- **Larger teams are slower.** A board has taken over 5 seconds with 300 colleagues, and a manager's first screen 24 seconds with 20 of the largest jobs.
- **The proofs trust Stet's store and sign-in,** and its ways of comparing names and checking links. They say nothing of a call that crashes, or of timing, such as noticing when something is saved.

## Working on it
Use `stet run --watch` and `stet test`, which need Node 22.15 or later. AGENTS.md says what a change has to keep to.

- **src/** is the server. Start at records.stet and state.stet for the data, rules.stet for what every change obeys, and access.stet for who may see what. privacy.stet says what's hidden from an interviewer, and proves that it stays so. follow_ups.stet makes a manager's plan, and panel.stet chooses its people.
- **site/** is the page, which starts in site/src/app.stet.
- **share/** has the types that both use.
- **fixtures/** has the stores and the browsers' drafts that earlier releases saved, and **test/** has scripts that run the built server.

The page uses Stet's look, data tables, tabs, dialogs, menus, toasts, tooltips and MultiSelect. It leaves out extra/sortable, since a card's lane follows from the marks and can't be dragged; uploads, since a résumé is a link to wherever it's already kept; and shortcuts, since no action is frequent enough to need a key.

## Putting it online
For a hosting service, run `stet release --verify --target x86_64-linux-gnu` and then `stet deploy docker`, which adds a Dockerfile and out/backup. Ship everything in out/, and give it these settings. `stet doc DEPLOY BACKUPS` has the rest.
- HOST=0.0.0.0 serves other machines, and PORT is 8080 by default. HOSTS lists the names that people call it by, separated by commas, such as notes.example.com or a router's nas.lan or nas.fritz.box. The server refuses any other, apart from an address or a local name such as localhost.
- STET_BEHIND_PROXY=https says that a proxy in front of it handles TLS. With no proxy, as on a local network, set it to `none`. Passwords and cookies then travel unencrypted.
- DATA is the folder that it saves in, which has to be on a disk that lasts. After the first start, set DATA_THERE=1, so that it won't start empty if that disk is missing. Back it up with `out/backup --from FOLDER --to NEW_FOLDER`, and never with cp.
- ADMIN_EMAIL and ADMIN_PASSWORD add an admin. Use an address that's yours, since its mail can reset the password. If no admin can sign in, a new address adds another. Any admin can demote or disable the others.
- SMTP is the mail relay's HOST:PORT, and SMTP_LOGIN is user:password@HOST if it needs a login. MAIL_FROM is the sender's address, and SITE_URL is where a mail's links lead.

Once an offer or a decline has been saved with its record, a release from before records won't start on that data. The same goes for a release from before limits, once a limit has been set or someone has said no. So take a backup before you upgrade from either.
