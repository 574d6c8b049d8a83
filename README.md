# Second Look

A small forum that finds out whether its moderators agree. Members post and flag, and a moderator keeps or removes each flagged post under the house rule that it was flagged for, with a remark for the team if they like. Every third case also goes to a second moderator, blind. The lead settles any split with a note, which moderators then see beside that rule. What the moderators decide can be appealed to the lead, once. A chart shows, for each rule and each pair of moderators, how often they agreed and who was stricter.

    ADMIN_EMAIL=lead@example.com ADMIN_PASSWORD=choose-your-own stet run

Open http://127.0.0.1:8080 and sign in with those details, as the lead. Write a house rule, and appoint two moderators under People. Anyone can join as a member. With no mail settings, the codes and invitations are printed in the terminal. It needs Node 22.15 or later to build.

A lead should know these. NOTES.md has the rules in full.
- **A member may make 50 posts and 20 flags in any 24 hours.** Change those under Limits, in your menu. The limits are for each account, so someone with many addresses gets more.
- **Appeals wait for you under Appeals.** An author has 30 days to appeal a removal, and anyone else can appeal a keep at any time, which counts as a flag. Your decision is final, and the appellant reads your note.
- **You can't decide an appeal about your own post or verdict.** If you're the only lead, it waits until you appoint another.
- **A moderator's remark says why.** You read it in the case's record and on Splits and Appeals, and the search on Cases finds it. A double check's first remark is sealed with its verdict, so you can't read or find it until the second is in.
- **A post by a lead or a moderator has a badge** with that role. Anyone can take any name, so tell members to go by the badge.
- **Only a lead enables a disabled account,** though a moderator can disable a member.
- **Disabling someone, or giving them a lower role, withdraws the invitations that they sent.** An invitee who is disabled stays so, and their invitation is withdrawn when you enable them. Accepted invitations stay, and so does any role that they gave out, so look over People afterward.
- **Check the invitations that were waiting when you upgraded.** An earlier release didn't save who sent them, so they outlast their sender. Under People, withdraw each one that's marked "invited", or send it again if you trust it.
- **A moderator who counts can tell which cases are double-checked,** since it's always every third. If Cases lists 1, 2 and 4, the one that's left in their queue is number 3.
- **A reworded rule is the same rule,** with the same cases and the same figures in the chart. For a fresh start, retire it and add another, under a different title.

These are meant to work as they do, but may catch you out.
- **A lead can remove a kept post alone,** by appealing the keep and overturning it. Its author can't appeal then, since a case is appealed only once.
- **A lead can settle a split about their own post.**
- **With only two moderators, nobody can remove one's post if its case is a third one.** It stays up until you appoint another moderator.
- **A moderator can stop an appeal of their own verdict by disabling the author.** The 30 days don't pause, you aren't told, and People doesn't say who disabled them.
- **A moderator can read the remarks on their own post,** each under its writer's name.
- **A ban is for one spelling of an address.** Once ann@example.com is disabled, ann+1@example.com can still join, with limits of its own.
- **A look-alike letter gets no tag.** Namesakes are tagged on the team's screens, but "Bo" with a Cyrillic o isn't taken for one. Check the address before you disable someone.
- **The server's log names whoever sends a flag,** by their account's id and the time.
- **Splits isn't paged,** and your menu fetches it for its count. Thousands of unsettled splits would slow every screen of yours.
- **A rule's title with one very long word can overflow a phone's screen,** so put spaces in it.

## What's proved, and what's tested
`stet prove` shows that no request can break these. They're also checked at every change.
- A moderator never gives two verdicts on one case, or one on their own post. Only moderators give verdicts, and each verdict, sealed or not, is saved as its giver's own.
- A verdict is never changed or taken back, even when a lead settles its case or overturns it. Nor is its remark, and none is added later.
- Once a case has an outcome, that changes only by an appeal, at most once, and only by a lead who neither judged the case nor wrote the post. After the decision, only its note can change.
- A case is appealed at most once, and only if the moderators decided it by one verdict or two that match. Only its author appeals a removal, within 30 days. Only someone else appeals a keep, while the post is up and the rule isn't retired. An appeal's reason is never changed.
- A split is settled at most once, by a lead who gave neither verdict. After that, only its note can change.
- Cases are numbered in turn, and keep their post and their rule.
- A post has at most one case under each rule.
- Only a lead changes the house rules. Nobody posts or flags from another's account, and a post is never edited.
- Only a lead changes the limits. A post or a flag is dated when it's made.
- An invitation's sender is saved as whoever sent it. The count of how often someone has been disabled or demoted, which is what ends their invitations, never goes down.
- A new post is saved with a badge just when its author is a lead or a moderator, and it's that role's.

These are proved in part:

| Rule | Proved | Only tested |
|-|-|-|
| A fair request is accepted | A verdict, a settlement, an appeal or its decision is accepted just when the rules allow it. Its choice, remark, note or reason is saved as it was sent, and a blank remark as none. Making an appeal opens no case and changes no outcome. The first fair flag on a post under a rule opens that case, if it's within the limit | Joining an open case, every other kind of request, the words of a refusal, and where an appeal is offered, with what deadline |
| A member is held to the limits, and no further | A member never posts or flags more than they have left, and no post is refused for the limit while they have some left. Only their own posts and flags from the last 24 hours count. An appeal of a keep uses up a flag, and an appeal of a removal doesn't | The sum that says how many are left, the time that a refusal gives, and that nobody else learns of it |
| A badge is true | The list of topics, a topic's page and a case's record are sent the badge that was saved with each post | That no name covers it, and that the queue has none. That no name looks like it was only checked by eye |
| A ban lasts until a lead lifts it | There's one way to enable an account, and only a lead can use it | That an invitation, ousting its sender, a password reset or joining again doesn't get around it |
| An invitation ends with its sender | Disabling or demoting someone ends each standing invitation that's saved as theirs, in the same change, and no other code disables anyone. The check on a mailed link refuses just the invitations that have ended in that way | That every invitation is saved with its sender, that every link goes through that check, that other people's invitations stay, that People leaves out the ended ones, and that their addresses are freed |
| No case is lost | A moderator's queue has only cases that they may judge, and has all of them unless it's full. Splits has just the unsettled splits, and Appeals has only waiting appeals. In the queue and on Appeals, each case comes with its own post and rule | That a full queue has the oldest 50, that no waiting appeal is left out, and that a split comes with its own post and rule |
| The first verdict is blind | Its choice and its remark are saved only in the table of sealed verdicts. Whatever they say, everyone else gets the same answers from the 18 queries in src/sealing.stet, which include the search on Cases | That nothing else gives them away: the reply to a change, the list of people or the lead's staffing alert. That another moderator isn't told that a verdict has been given, though they can guess it from the cases' numbers |
| A double check shows no outcome early | Every third case has no outcome until two different moderators have answered, and a split has none until it's settled. The code that words a case's status, or the result of a member's flag, gives just that outcome, as it stands after any appeal | That Cases, a case's record and Activity pass that on unchanged, and which cases and flags each person is shown |
| A post is hidden just when one of its cases stands at removal | On a topic's page, a post's words are left out just then, for all but its author, and the marker names a rule that removed it. A removed topic isn't listed and takes no replies. The code that makes a row for a member's flag or appeal leaves the words out too | That Activity sends only those rows, that nothing else tells a member the words, that a removed post can't be flagged, and that a restored topic is back in its place |
| Agreement comes from the original verdicts | Each double check whose second verdict is in the period is counted once, and nothing else is, whatever a lead decided. Every count matches those two verdicts: in all, by rule, by pair, by both, and how often each moderator was stricter or gentler. Each row has the right rule and moderators. A percentage is less than a point out, and the chart's sentence names the stricter of a pair | A pair's heading, and the figures in that sentence |
| Appeals are counted apart | Each rule and each moderator with an appeal that was decided in the period is listed once, with how many were decided and how many overturned | The names beside those counts |
| A remark says why, and does no more | A case's record, Splits and Appeals are sent each verdict that isn't sealed, with its own remark and its moderator's name. Two cases that differ only in their remarks have the same outcome, and count the same toward agreement | That no member can read or find a remark, that none joins a rule's notes, what a search finds, and that a moderator reads their own sealed remark |
| A reason is for leads and the appellant | Appeals and a case's record give a reason only to a lead | That it's that case's reason, that Activity gives each person just their own appeals, and that nothing else has a reason |

**The proofs share these gaps.**
- **The page.** Apart from the chart's percentages and its sentence, the proofs are about the server. The forms, the question before discarding one, and how everything is drawn, are only tested. That includes each figure on the chart being whole.
- **Lists.** That a list loads at all is mostly only tested, and so are its order, its count, its search and its pages.
- **Roles.** The proofs take Stet's word for the store, and for who is signed in with what role. That only a lead gives out roles is only tested.
- **Names.** Two people can have the same name. That the tags on the team's screens tell them apart is only tested. So is leaving out the characters that set the direction of writing, and that two house rules can't take the same title.
- **Panics and old data.** No proof says anything of a call that panics, and the rules about changes don't cover rows that another release saved.

**These are checked at run time, and not proved:**
- Only the team sets someone else's name.
- What people type is within its length limit.
- Only every third case is double-checked, and only a case that the moderators decided has an appeal. The proofs about outcomes rest on this check.
- A sealed case and its sealed verdict have the same moderator. This is checked on older rows too.

**Everything else is only tested,** by `stet test --thorough --scripts`. That includes the accounts, who may call what, and which notes a rule shows. It also includes hiding who flagged a post, who appealed a keep, who judged a post and which lead decided an appeal. The tests have lost replies, crashes, and ten races that are each run about 200 times.

test/load.py, which needs Python 3.9 and Linux, holds every query of the built server to a second of CPU. It tries the longest request, a search of 2,000 of the longest remarks, and floods of 15,000 flags and of 2,000 appeals. It also disables a lead who has sent 20,000 invitations. It doesn't try a flood of splits, which aren't paged, or a search on Cases after a flood, which takes a few seconds.

Nothing checks whether a reply's timing gives a secret away. Whoever runs the server can read its data and its log, and so could see who flagged or appealed what, and who has reached a limit.

## Reading the code
Start with src/cases.stet, which has the life of a case. src/state.stet and src/case_rules.stet have what's saved and how it may change, src/access.stet says who may see and do what, src/appeals.stet and src/appeal_queue.stet have the two sides of an appeal, src/invitations.stet ends an ousted sender's invitations, src/limits.stet counts what a member has posted and flagged, and src/counting.stet counts agreement. src/removal.stet, src/sealing.stet and src/proofs/ are only for the proofs. The screens are in site/src/.

The page uses Stet's data table, pagination, dialogs, menus, tabs, toasts, avatars and relative times. The chart is drawn by hand, since there's no part for one. The topics, the queue, the appeals and a member's flags are lists and not data tables, since each has a fixed order and no columns. We left out tooltips, since every figure is printed on the chart, and keyboard shortcuts, since a stray key shouldn't give a verdict that can't be undone.

## Putting it online
Stet's pages are experimental, and `stet doc KNOWN.pages` lists their known bugs.

For a hosting service, run `stet release --verify --target x86_64-linux-gnu` and then `stet deploy docker`, which adds a Dockerfile and out/backup. Ship everything in out/, and give it these settings. `stet doc DEPLOY BACKUPS` has the rest.
- HOST=0.0.0.0 serves other machines, and PORT is 8080 by default. HOSTS lists the names that people call it by, separated by commas, such as notes.example.com or a router's nas.lan or nas.fritz.box. The server refuses any other, apart from an address or a local name such as localhost.
- STET_BEHIND_PROXY=https says that a proxy in front of it handles TLS. With no proxy, as on a local network, set it to `none`. Passwords and cookies then travel unencrypted.
- DATA is the folder that it saves in, which has to be on a disk that lasts. After the first start, set DATA_THERE=1, so that it won't start empty if that disk is missing. Back it up with `out/backup --from FOLDER --to NEW_FOLDER`, and never with cp.
- ADMIN_EMAIL and ADMIN_PASSWORD add the first lead. Use an address that's yours, since its mail can reset the password. If no lead can sign in, a new address adds another. Leads can demote or disable each other.
- SMTP is the mail relay's HOST:PORT, and SMTP_LOGIN is user:password@HOST if it needs a login. MAIL_FROM is the sender's address, and SITE_URL is where a mail's links lead.
