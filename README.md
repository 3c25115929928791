# Shortlist

A hiring board that shows which required skills a candidate's interviews have left untested or disputed, and suggests the shortest panel of qualified colleagues to follow up. Interviewers file pass-or-fail scorecards without seeing each other's, and the hiring manager decides once every skill has been judged. NOTES.md has the rules, and the questions that the brief left open.

    stet build
    ADMIN_EMAIL=you@example.com ADMIN_PASSWORD=… SMTP=log tmp/main

Then sign in at http://127.0.0.1:8080, invite colleagues under People, and open a job. With `SMTP=log`, each invitation's link is printed and not mailed. To work on it, use `stet run --watch` and `stet test`, which need Node 22.15 or later.

## What's proved and what's tested
| Rule | How we know |
|-|-|
| No offer or decline is made while a required skill lacks a qualified mark | Proved for every mutation. Matching a mark to a skill by its name is only tested |
| Offers, including accepted ones, never outnumber the openings | Proved for every mutation. That the index which counts offers has the right candidates in it is only tested |
| An interviewer who hasn't filed learns nothing of a candidate's marks | It's proved that the marks make no difference to any query of the candidate's page, or to their card on the board. Other queries and mutations are tested, by playing a scene twice with different marks |
| Nor can they tell an offer from a decline or a withdrawal | Only tested, in the same way |
| Only a job's interviewers file, each in their own name, and a scorecard never changes unless its candidate is erased | Proved for every mutation. Finding who a job's interviewers are is only tested |
| Only a job's manager changes it or its candidates, apart from an admin handing it over | Proved for every mutation |
| Nobody interviews for a job that they've managed | It's proved that every mutation passes the check for this. The check itself is only tested |
| Nobody marks a skill twice, and only a job's manager asks for interviews | Checked at every change, and tested |
| A panel has only qualified people, and leaves a skill out only if nobody can take it | Proved for the function that picks it. Which skills and people it's given, and that no panel is shorter, are only tested |

The proofs trust Stet's store and sign-in, and say nothing of timing. Nothing about the page is proved. Tests use it as each kind of person, and cover stale screens, races, lost replies and restarts. No rule can stop someone who invites a second account of their own.

## Where things are
- **src/** is the server. Start at records.stet and state.stet for the data, rules.stet for what every change obeys, and access.stet for who may see what. privacy.stet has the proof that marks stay sealed.
- **site/** is the page, which starts in site/src/app.stet.
- **share/** has the types that both use.

The page uses Stet's look, data tables, tabs, dialogs, menus, toasts, tooltips and MultiSelect. It leaves out extra/sortable, since a card's lane follows from the marks and can't be dragged; uploads, since a résumé is a link to wherever it's already kept; and shortcuts, since no action is frequent enough to need a key.

## Putting it online
For a hosting service, run `stet release --verify --target x86_64-linux-gnu` and then `stet deploy docker`, which adds a Dockerfile and out/backup. Ship everything in out/, and give it these settings. `stet doc DEPLOY BACKUPS` has the rest.
- HOST=0.0.0.0 serves other machines, and PORT is 8080 by default. HOSTS lists the names that people call it by, separated by commas, such as notes.example.com or a router's nas.lan or nas.fritz.box. The server refuses any other, apart from an address or a local name such as localhost.
- STET_BEHIND_PROXY=https says that a proxy in front of it handles TLS. With no proxy, as on a local network, set it to `none`. Passwords and cookies then travel unencrypted.
- DATA is the folder that it saves in, which has to be on a disk that lasts. After the first start, set DATA_THERE=1, so that it won't start empty if that disk is missing. Back it up with `out/backup --from FOLDER --to NEW_FOLDER`, and never with cp.
- ADMIN_EMAIL and ADMIN_PASSWORD add an admin. Use an address that's yours, since its mail can reset the password. If no admin can sign in, a new address adds another. Any admin can demote or disable the others.
- SMTP is the mail relay's HOST:PORT, and SMTP_LOGIN is user:password@HOST if it needs a login. MAIL_FROM is the sender's address, and SITE_URL is where a mail's links lead.
