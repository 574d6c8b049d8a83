# Second Look

A small forum that finds out whether its moderators agree. Members post and flag, and a moderator keeps or removes each flagged post under the house rule that it was flagged for, with a remark for the team if they like. Every third case also goes to a second moderator, blind. The lead settles any split with a note, which moderators then see beside that rule. What the moderators decide can be appealed to the lead, once. A chart shows, for each rule and each pair of moderators, how often they agreed and who was stricter.

    ADMIN_EMAIL=lead@example.com ADMIN_PASSWORD=choose-your-own stet run

Open http://127.0.0.1:8080 and sign in with those details, as the lead. Write a house rule, and appoint two moderators under People. Anyone can join as a member. With no mail settings, the codes and invitations are printed in the terminal. It needs Node 22.15 or later to build.

A lead should know these. NOTES.md has the rules in full.
- **A member may make 50 posts and 20 flags in any 24 hours.** Change those under Limits, in your menu. The limits are for each account, so someone with many addresses gets more.
- **Appeals wait for you under Appeals.** An author has 30 days to appeal a removal, and anyone else can appeal a keep at any time, which counts as a flag. Your decision is final, and the appellant reads your note.
- **You can't decide an appeal about your own post or verdict.** If you're the only lead, it waits until you appoint another.
- **A moderator's remark says why.** You read it in the case's record and on Splits and Appeals, and the search on Cases finds it. A double check's first remark is sealed with its verdict, so you can't read or find it until the second is in.
- **A post by a lead or a moderator has a badge** with that role. Anyone can take any name, so tell members to go by the badge.
- **Only a lead enables a disabled account,** though a moderator can disable a member.
- **A moderator who counts can tell which cases are double-checked,** since it's always every third. If Cases lists 1, 2 and 4, the one that's left in their queue is number 3.
- **A reworded rule is the same rule,** with the same cases and the same figures in the chart. For a fresh start, retire it and add another, under a different title.

## What's proved, and what's tested
`stet prove` shows that no mutation can break these. They're also checked at every change.
- A moderator never gives two verdicts on one case, or one on their own post. Only moderators give verdicts, each from their own account. A sealed verdict belongs to whoever gave it, and names them.
- A verdict is never changed or taken back, even when a lead settles its case or overturns it. Nor is its remark, and none is added later.
- An outcome changes only by an appeal, at most once, and only by a lead who neither judged the case nor wrote the post. After the decision, only its note can change.
- A case is appealed at most once, and only if the moderators decided it by one verdict or two that match. Only its author appeals a removal, within 30 days. Only someone else appeals a keep, while the post is up and the rule isn't retired. An appeal's reason is never changed.
- A split is settled at most once, by a lead who gave neither verdict. After that, only its note can change.
- Cases are numbered in turn, and keep their post and their rule.
- A post has at most one case under each rule. A unique index holds it to that too.
- Only a lead changes the house rules. Nobody posts or flags from another's account, and a post is never edited.
- Only a lead changes the limits. A post or a flag is dated when it's made.
- A new post is saved with a badge just when its author is a lead or a moderator, and it's that role's.

These are proved in part:

| Rule | Proved | Only tested |
|-|-|-|
| A fair request is accepted | A verdict, a settlement, an appeal or its decision is accepted just when the rules allow it, and saves the choice that was made or the reason that was given. A verdict is saved with the remark that was sent, or with none if that's blank. Making an appeal opens no case and changes no outcome. The first fair flag on a post under a rule opens that case, if it's within the limit | Joining an open case, the other mutations, the words of a refusal, and where an appeal is offered, with what deadline |
| A member is held to the limits, and no further | No change adds more of a member's posts or flags than they have left. What's counted is just their own, from the last 24 hours. A topic, or a reply to a topic that's up, is accepted just when its author is on the team or has some left. A member's appeal of a keep needs a flag left and saves one, and an appeal of a removal does neither | Counting those rows and taking them from the limit, the time that a refusal gives, and that nobody else learns of it |
| A badge is true | The list of topics, a topic's page and a case's record are sent the badge that was saved with each post | Drawing it, that no name covers it, and that the queue has none. That no name looks like it was only checked by eye |
| A ban lasts until a lead lifts it | One mutation can enable an account, and it does so only for a lead | That an invitation, a password reset or joining again doesn't get around it, and what People offers |
| No case is lost | A moderator's queue lists only cases that they may judge, and all of those unless it's full, at 50. Each has the flagged post's own words and its case's rule. The lead's list of splits has just the unsettled ones. A page of appeals has only waiting ones, each with its own post and rule | That those lists answer at all, that paging misses no appeal, their order, their counts, and the rest of what's shown of each |
| The first verdict is blind | Giving it saves its choice and its remark in none of the app's tables but the sealed one. Neither changes any reply or refusal to anyone else, whatever their role, in the 18 queries that src/sealing.stet lists, which include the search on Cases | The same for the mutations, the list of people and the lead's staffing alert. That giving it changes no reply to another moderator. They can still guess from the cases' numbers that it was given |
| A double check shows no outcome early | Every third case has no outcome until two different moderators have answered, and a split has none until it's settled. A member's flag and a case's status show just that outcome, as it stands after any appeal | Which flags and cases each person is shown |
| A post is hidden just when one of its cases stands at removal | A topic's page, a member's flags and their appeals leave out its words just then, for all but its author, and its marker names the rule of such a case. The same decides which topics are listed, and the checks on a new flag or reply | Searching and paging, and so that a page leaves out nothing else. That the mutations make those checks, that a restored post is in its old place, and that no other route tells a member its words |
| Agreement comes from the original verdicts | The report counts each double check whose second verdict is in the period, once, and no others, whatever became of any appeal. Every count in it matches those two verdicts: the total, each rule's, each pair's, each pair's under each rule, and how often each moderator was stricter or gentler. Each row has the right rule, and its moderators' names, perhaps with a tag. A percentage is less than a point out, and the chart's sentence names whichever of a pair was stricter more often | That the tags tell namesakes apart, the order of the lists, a pair's heading, and drawing the chart |
| Appeals are counted apart | Each rule and each moderator with an appeal that was decided in the period is listed once, with how many were decided and how many overturned | That the report answers at all, its names, and drawing it |
| A remark says why, and does no more | A case's record, Splits and Appeals are sent each verdict that isn't sealed, with its own remark and its moderator's name, perhaps with a tag. Two cases that differ only in their remarks have the same outcome, and add the same to the count of agreement | That no member can read or find a remark, that none joins a rule's notes, what a search finds, that a moderator reads their own sealed remark, the form, and drawing it |
| A reason is for leads and the appellant | The list of waiting appeals and a case's record give a reason only to a lead | That Activity gives each person just their own appeals, and that no other route has a reason |

**Every proof stops** at the functions that it names, and says nothing of a call that panics. It takes Stet's word for the store, and for who is signed in with what role. The rules about changes don't cover rows that another release saved.

**These are checked at run time:** that only the team sets someone else's name, the limits on what people type, and that a case's stage fits its number and any appeal, which the proofs about outcomes rest on. So is that a sealed case and its sealed verdict have the same moderator, which is checked on older rows too.

Everything else is only tested, including the page, the accounts, who may call what, which notes a rule shows, and that a flagger, the appellant of a keep, a post's judges and the lead who decides an appeal stay hidden from those who mustn't know them. `stet test --thorough --scripts` runs those tests, which include lost replies, crashes, and nine races that are each run about 200 times. test/load.py, which needs Python 3.9 and Linux, holds every query of the built server to a second of CPU, for the longest request, for a search of 2,000 of the longest remarks, and after floods of 15,000 flags and of 2,000 appeals under the highest limits. It leaves out a search of the table of cases after those floods, which reads every flagged post and takes a few seconds. Nothing checks whether a reply's timing gives a secret away. Whoever runs the server can read its data and its log, and so could see who flagged or appealed what, and who has reached a limit.

## Reading the code
Start with src/cases.stet, which has the life of a case. src/state.stet and src/case_rules.stet have what's saved and how it may change, src/access.stet says who may see and do what, src/appeals.stet and src/appeal_queue.stet have the two sides of an appeal, src/limits.stet counts what a member has posted and flagged, and src/counting.stet counts agreement. src/removal.stet, src/sealing.stet and src/proofs/ are only for the proofs. The screens are in site/src/.

The page uses Stet's data table, pagination, dialogs, menus, tabs, toasts, avatars and relative times. The chart is drawn by hand, since there's no part for one. The topics, the queue, the appeals and a member's flags are lists and not data tables, since each has a fixed order and no columns. We left out tooltips, since every figure is printed on the chart, and keyboard shortcuts, since a stray key shouldn't give a verdict that can't be undone.

## Putting it online
Stet's pages are experimental, and `stet doc KNOWN.pages` lists their known bugs.

For a hosting service, run `stet release --verify --target x86_64-linux-gnu` and then `stet deploy docker`, which adds a Dockerfile and out/backup. Ship everything in out/, and give it these settings. `stet doc DEPLOY BACKUPS` has the rest.
- HOST=0.0.0.0 serves other machines, and PORT is 8080 by default. HOSTS lists the names that people call it by, separated by commas, such as notes.example.com or a router's nas.lan or nas.fritz.box. The server refuses any other, apart from an address or a local name such as localhost.
- STET_BEHIND_PROXY=https says that a proxy in front of it handles TLS. With no proxy, as on a local network, set it to `none`. Passwords and cookies then travel unencrypted.
- DATA is the folder that it saves in, which has to be on a disk that lasts. After the first start, set DATA_THERE=1, so that it won't start empty if that disk is missing. Back it up with `out/backup --from FOLDER --to NEW_FOLDER`, and never with cp.
- ADMIN_EMAIL and ADMIN_PASSWORD add the first lead. Use an address that's yours, since its mail can reset the password. If no lead can sign in, a new address adds another. Leads can demote or disable each other.
- SMTP is the mail relay's HOST:PORT, and SMTP_LOGIN is user:password@HOST if it needs a login. MAIL_FROM is the sender's address, and SITE_URL is where a mail's links lead.
