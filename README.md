# Second Look

A small forum that finds out whether its moderators agree. Members post and flag, and a moderator keeps or removes each flagged post under the house rule that it was flagged for. Every third case also goes to a second moderator, blind. The lead settles any split with a note, which moderators then see beside that rule. A chart shows, for each rule and each pair of moderators, how often they agreed and who was stricter.

    ADMIN_EMAIL=lead@example.com ADMIN_PASSWORD=choose-your-own stet run

Open http://127.0.0.1:8080 and sign in with those details, as the lead. Write a house rule, and appoint two moderators under People. Anyone can join as a member. With no mail settings, the codes and invitations are printed in the terminal. It needs Node 22.15 or later to build.

NOTES.md has the rules in full, and the questions that the brief left open.

## What's proved, and what's tested
`stet prove` shows that no mutation can break these:
- A moderator never gives two verdicts on one case, or one on their own post. Only moderators give verdicts, each from their own account.
- A verdict is never changed or taken back, even when the lead settles its case.
- A split is settled at most once, by a lead who gave neither verdict. After that, only its note can change.
- Cases are numbered in turn, and keep their post and their rule.
- Only a lead changes the house rules. Nobody posts or flags from another's account, and a post is never edited.

These are proved in part:

| Rule | Proved | Only tested |
|-|-|-|
| The first verdict is blind | A query can open a sealed verdict only for the moderator who gave it | That giving a verdict copies it nowhere else. A test plays both verdicts, and compares what everyone else is sent |
| A double check shows no outcome early | Every third case has no outcome until two different moderators have answered, and a split has none until it's settled. This rests on a case's stage fitting its number, which is checked whenever a case is made | That the forum hides a post just when a case's outcome says to |
| Agreement comes from the original verdicts | For any list of cases, each rule's and pair's counts match those verdicts, and settling a case changes nothing that's counted | Finding a period's cases, the totals by rule and by moderator, and the chart |

Everything else is only tested, including the page, the accounts, and that a removed post, a flagger and a post's judges stay hidden. `stet test --scripts` runs those tests, which include people acting at once, lost replies and crashes. Whoever runs the server can read its data and its log, and so could see who flagged what.

## Reading the code
Start with src/cases.stet, which has the life of a case. src/state.stet and src/case_rules.stet have what's saved and how it may change, src/access.stet says who may see and do what, and src/counting.stet counts agreement. The screens are in site/src/.

The page uses Stet's data table, pagination, dialogs, menus, tabs, toasts, avatars and relative times. The chart is drawn by hand, since there's no part for one. The topics, the queue and a member's flags are lists and not data tables, since each has a fixed order and no columns. We left out tooltips, since every figure is printed on the chart, and keyboard shortcuts, since a stray key shouldn't give a verdict that can't be undone.

## Putting it online
Stet's pages are experimental, and `stet doc KNOWN.pages` lists their known bugs.

For a hosting service, run `stet release --verify --target x86_64-linux-gnu` and then `stet deploy docker`, which adds a Dockerfile and out/backup. Ship everything in out/, and give it these settings. `stet doc DEPLOY BACKUPS` has the rest.
- HOST=0.0.0.0 serves other machines, and PORT is 8080 by default. HOSTS lists the names that people call it by, separated by commas, such as notes.example.com or a router's nas.lan or nas.fritz.box. The server refuses any other, apart from an address or a local name such as localhost.
- STET_BEHIND_PROXY=https says that a proxy in front of it handles TLS. With no proxy, as on a local network, set it to `none`. Passwords and cookies then travel unencrypted.
- DATA is the folder that it saves in, which has to be on a disk that lasts. After the first start, set DATA_THERE=1, so that it won't start empty if that disk is missing. Back it up with `out/backup --from FOLDER --to NEW_FOLDER`, and never with cp.
- ADMIN_EMAIL and ADMIN_PASSWORD add the first lead. Use an address that's yours, since its mail can reset the password. If no lead can sign in, a new address adds another. Leads can demote or disable each other.
- SMTP is the mail relay's HOST:PORT, and SMTP_LOGIN is user:password@HOST if it needs a login. MAIL_FROM is the sender's address, and SITE_URL is where a mail's links lead.
