# Second Look

Second Look is a small forum that finds out whether its moderators agree.

Members post, and flag posts that break a house rule. A flag opens a *case*, and a moderator gives a *verdict* on it, to keep the post or remove it. Every third case is a *double check*: it also goes to a second moderator, who can't see the first verdict. If the two differ, that's a *split*, which the lead settles with a note for next time. What the moderators decide without the lead can be appealed, once.

A chart shows, for each rule and each pair of moderators, how often they agreed and who was stricter. So the lead can see which rules the team applies differently.

## Try it
You need Stet, and Node 22.15 or later. Run this in the project's folder:

    ADMIN_EMAIL=lead@example.com ADMIN_PASSWORD=choose-your-own stet run

Then open http://127.0.0.1:8080. You'll play four people in turn. To change who you are, choose **Sign out** in the menu at the top right. No mail is sent, and the terminal prints it instead.

1. **Write a rule.** Sign in as lead@example.com, with the password choose-your-own. Under **Rules**, press **New rule**, and add "Be kind", which means "No insults."
2. **Appoint two moderators.** In the menu at the top right, choose **People**, and press **Invite someone**. Invite Mo, at mo@example.com, as a moderator. Do the same for Nia, at nia@example.com.
3. **Accept the invitations.** The terminal prints a link for each. Open each link, set a password such as a-password, and press **Sign in with it**, which takes you to the form for signing in.
4. **Post as a member.** Press **Create an account** there, and join as Ann, at ann@example.com, with the code that the terminal prints. Under **Forum**, start three topics called One, Two and Three.
5. **Flag the posts.** Sign in as Mo. Open One, Two and Three in that order, and flag each under "Be kind". That opens three cases.
6. **Judge them.** Still as Mo, go to **Queue** and press **Start reviewing**. Keep the first two posts, and remove the third.
7. **Take the second look.** Sign in as Nia. Her queue has only the third case, and doesn't show Mo's verdict. Keep the post.
8. **Settle the split.** Sign in as the lead. **Splits** shows both verdicts. Choose **Keep**, write the note "Blunt is fine.", and press **Settle case 3**. The team now sees that note beside the rule.
9. **Read the chart.** **Agreement** shows "Be kind" at 0%, since its one double check was a split, and says "Mo was stricter, 1 to 0". Settling it didn't change those figures.

The forum is saved in the folder data/. To start again, stop the server and delete that folder.

## What a lead should know
NOTES.md has the rules that always hold, and the smaller ones that aren't here.
- **Anyone can join as a member,** with a code that's mailed to their address.
- **A member may make 50 posts and 20 flags in any 24 hours.** Change those under Limits, in your menu. The limits are for each account, so someone with many addresses gets more.
- **Appeals wait for you under Appeals.** An author has 30 days to appeal a removal, and anyone else can appeal a keep at any time, which counts as a flag. Your decision is final, and the appellant reads your note.
- **You can't decide an appeal about your own post or verdict.** If you're the only lead, it waits until you appoint another.
- **A moderator can add a remark to a verdict, to say why.** You read it in the case's record and on Splits and Appeals, and the search on Cases finds it. A double check's first remark is sealed with its verdict, so you can't read or find it until the second is in.
- **A post by a lead or a moderator has a badge** with that role. Anyone can take any name, so tell members to go by the badge.
- **Only a lead enables a disabled account,** though a moderator can disable a member.
- **When you disable someone, or give them a lower role, the invitations that they sent lapse.** An invitee who is disabled stays so, and their lapsed invitation is withdrawn when you enable them. Accepted invitations stay, and so does any role that they gave out, so look over People afterward.
- **A moderator who counts can tell which cases are double-checked,** since it's always every third. If Cases lists 1, 2 and 4, the one that's left in their queue is number 3.
- **A reworded rule is the same rule,** with the same cases and the same figures in the chart. For a fresh start, retire it and add another, under a different title.

These are meant to work as they do, but may catch you out.
- **A lead can remove a kept post alone,** by appealing the keep and overturning it. Its author can't appeal then, since a case is appealed only once.
- **A lead can settle a split about their own post.**
- **With only two moderators, nobody can remove one's post if its case is a third one.** It stays up until you appoint another moderator.
- **A moderator can stop an appeal of their own verdict by disabling the author.** The 30 days don't pause, you aren't told, and People doesn't say who disabled them.
- **A moderator can read the remarks on their own post,** each under its writer's name.
- **A ban is for one spelling of an address.** Once ann@example.com is disabled, ann+1@example.com can still join, with limits of its own.
- **A look-alike letter gets no tag.** Namesakes are tagged on the team's screens, but "Bo" with a Cyrillic o isn't taken for one. Check the address before you disable someone.
- **The server's log names whoever sends a flag,** by their account's id and the time.
- **Splits isn't paged,** and your menu fetches it for its count. Thousands of unsettled splits would slow every screen of yours.
- **People isn't paged either,** since the server sends the whole list, and invitations have no limit. With 150,000 of them waiting, that list is 77 MB.
- **A rule's title with one very long word can overflow a phone's screen,** so put spaces in it.
- **Characters that set the direction of writing still work in a rule's title,** though not in a name. A title that's typed backward after U+202E can look like another rule's. Only a lead can write one.

## What's proved, and what's only tested
What's proved holds for every request, and `stet prove` checks that. What's only tested has been tried on examples, by `stet test --thorough --scripts`.

### Cases, verdicts and splits
**These are proved.** Cases are numbered in turn, and keep their post and their rule. A post has at most one case under each rule, which the first fair flag opens if it's within the limit. Only moderators give verdicts, in their own name, and never twice on one case or on their own post. A verdict and its remark are never changed or taken back, and no remark is added later. A split is settled at most once, by a lead who gave neither verdict, and then only its note can change.

A verdict, a settlement, an appeal or its decision is accepted just when the rules allow it, and is saved as it was sent, though a blank remark is saved as none. A moderator's queue has only cases that they may judge, with their own posts and rules, and has all of them unless it's full. Splits has just the unsettled splits.

**It's only tested** that a flag joins an open case, that a full queue has the oldest 50, that a split comes with its own post and rule, and which notes a rule shows.

### The blind second look
**These are proved.** A double check's first verdict and its remark are saved only in the table of sealed verdicts. Whatever they say, everyone else gets the same answers from the 18 queries in src/sealing.stet, which include the search on Cases. Every third case has no outcome until two different moderators have answered, and a split has none until it's settled. The code that words a case's status, or a flag's result, gives just the outcome as it stands.

**It's only tested** that the reply to a change, the list of people and the lead's staffing alert give no sealed verdict away, and that another moderator isn't told of one, though they can guess from the cases' numbers. Tests alone also show that Cases, a case's record and Activity pass the outcome on unchanged, and which cases and flags each person is shown.

### The chart
**These are proved.** Each double check whose second verdict is in the period is counted once, and nothing else is, whatever a lead decided. Every count matches those two verdicts, and each row has the right rule and moderators. A percentage is less than a point out, and the chart's sentence names the stricter of a pair. The counts of the period's decided and overturned appeals are right for each rule and each moderator.

**It's only tested** that a pair's heading, the figures in that sentence and the names beside the counts of appeals are right, and that each figure is drawn whole.

### Appeals
**These are proved.** A case is appealed at most once, and only if the moderators decided it without the lead. Only its author appeals a removal, within 30 days. Only someone else appeals a keep, while the post is up and the rule isn't retired. Making an appeal opens no case and changes no outcome, and its reason is never changed. An outcome changes only by an appeal, at most once, and only by a lead who neither judged the case nor wrote the post. Then only the note can change. The Appeals screen has only waiting appeals, with their own posts and rules. It and a case's record give a reason only to a lead.

**It's only tested** where an appeal is offered and with what deadline, and that no waiting appeal is left out. Tests alone also show that a reason is that case's own, that Activity gives each person just their own appeals, and that nothing else has a reason.

### Remarks
**These are proved.** A case's record, Splits and Appeals are sent each verdict that isn't sealed, with its own remark and its moderator's name. A remark changes no outcome and no count of agreement.

**It's only tested** that no member can read or find a remark, that none joins a rule's notes, that a moderator reads their own sealed remark, and what a search finds.

### Posts and house rules
**These are proved.** Only a lead changes the house rules. Nobody posts or flags from another's account, and a post is never edited. A new post is saved with its author's badge just when they're a lead or a moderator, and the list of topics, a topic's page and a case's record are sent that badge. A topic's page leaves out a post's words just when one of its cases stands at removal, for all but its author, and names a rule that removed it. The code that makes a row for a member's flag or appeal leaves them out too. A removed topic isn't listed and takes no replies.

**It's only tested** that Activity sends only those rows, and that nothing else tells a member a removed post's words. Tests alone also show that a removed post can't be flagged, that a restored topic is back in its place, that two house rules can't take one title, that no name covers a badge, and that the queue has no badges. That no name looks like a badge was only checked by eye.

### Limits
**These are proved.** Only a lead changes the limits, and a post or a flag is dated when it's made. A member never posts or flags more than they have left, and no post is refused for the limit while they have some left. Only their own posts and flags from the last 24 hours count. An appeal of a keep uses up a flag, and an appeal of a removal doesn't.

**It's only tested** that the sum of how many are left is right, that a refusal gives the right time, and that nobody else learns of it.

### Bans and invitations
**These are proved.** There's one way to enable an account, and only a lead can use it. An invitation's saved sender is whoever sent it. Disabling or demoting someone makes each standing invitation that's saved as theirs lapse in the same change, by a count that never goes down, and no other code disables anyone. The check on a mailed link refuses just the lapsed invitations.

**It's only tested** that a ban outlasts an invitation, the ousting of its sender, a password reset and joining again. Tests alone also show that every invitation is saved with its sender, that every link goes through that check, that other people's invitations stay, that People leaves out the lapsed ones, and that their addresses are freed.

### What the proofs leave out
The proofs take Stet's word for the store, and for who is signed in with what role. None says anything of a call that panics. The proved rules about how saved rows may change are also checked at every change, but they don't cover rows that another release saved.

Four rules are checked at run time, and aren't proved:
- Only the team sets someone else's name, though the job that clears a lapsed invitation removes its invitee's.
- What people type is within its length limit.
- Only every third case is double-checked, and only a case that the moderators decided has an appeal. The proofs about outcomes rest on this check.
- A sealed case and its sealed verdict have the same moderator. This is checked on older rows too.

Everything else is only tested. That includes these:
- **The page.** Apart from the chart's percentages and its sentence, the proofs are about the server. They don't cover the forms, the question before discarding one, or how anything is drawn.
- **Requests and lists.** Unless a topic above says so, no proof shows that a fair request is accepted, and none checks the words of a refusal. That a list loads at all is mostly only tested, and so are its order, its count, its search and its pages.
- **Accounts.** Tests check the accounts, who may call what, and that only a lead gives out roles.
- **Names.** Two people can have the same name. Tests show that the tags on the team's screens tell them apart, and that a name is shown without the characters that set the direction of writing.
- **Who did what.** Tests show that it stays hidden who flagged a post, who appealed a keep, who judged a post and which lead decided an appeal.

The tests have lost replies, crashes, and ten races that are each run about 200 times. test/load.py, which needs Python 3.9 and Linux, holds every query of the built server to a second of CPU. It tries the longest request, a search of 2,000 of the longest remarks, and floods of 15,000 flags and of 2,000 appeals. It also disables a lead who has sent 20,000 invitations. It doesn't try a flood of splits, which aren't paged, or a search on Cases after a flood, which takes a few seconds.

Nothing checks whether a reply's timing gives a secret away. Whoever runs the server can read its data and its log, and so could see who flagged or appealed what, and who has reached a limit.

## Putting it online
Stet's pages are experimental, and `stet doc KNOWN.pages` lists their known bugs.

For a hosting service, run `stet release --verify --target x86_64-linux-gnu` and then `stet deploy docker`, which adds a Dockerfile and out/backup. Ship everything in out/, and give it these settings. `stet doc DEPLOY BACKUPS` has the rest.
- HOST=0.0.0.0 serves other machines, and PORT is 8080 by default. HOSTS lists the names that people call it by, separated by commas, such as notes.example.com or a router's nas.lan or nas.fritz.box. The server refuses any other, apart from an address or a local name such as localhost.
- STET_BEHIND_PROXY=https says that a proxy in front of it handles TLS. With no proxy, as on a local network, set it to `none`. Passwords and cookies then travel unencrypted.
- DATA is the folder that it saves in, which has to be on a disk that lasts. After the first start, set DATA_THERE=1, so that it won't start empty if that disk is missing. Back it up with `out/backup --from FOLDER --to NEW_FOLDER`, and never with cp.
- ADMIN_EMAIL and ADMIN_PASSWORD add the first lead. Use an address that's yours, since its mail can reset the password. If no lead can sign in, a new address adds another. Leads can demote or disable each other.
- SMTP is the mail relay's HOST:PORT, and SMTP_LOGIN is user:password@HOST if it needs a login. MAIL_FROM is the sender's address, and SITE_URL is where a mail's links lead.

### Upgrading
A forum that an earlier release saved opens as it is. If that release didn't yet save who sent an invitation, check the invitations that were waiting, since those outlast their sender. Under People, withdraw each one that's marked "invited", or send it again if you trust it.

## Reading the code
Start with src/cases.stet, which has the life of a case. Then read src/state.stet for what's saved and how it may change, and src/access.stet for who may see and do what. Each of those two has its parts in a folder of the same name, and src/case_rules.stet says what one change may do to a case.

Most other files in src/ have one feature's queries and mutations, with their tests beside them. src/counting.stet counts agreement. src/removal.stet, src/sealing.stet and src/proofs/ are only for the proofs. The screens are in site/src/, and AGENTS.md has the habits to keep when you change anything.

The page uses Stet's data table, pagination, dialogs, menus, tabs, toasts, avatars and relative times. The chart is drawn by hand, since there's no part for one. The topics, the queue, the appeals and a member's flags are lists and not data tables, since each has a fixed order and no columns. We left out tooltips, since every figure is printed on the chart, and keyboard shortcuts, since a stray key shouldn't give a verdict that can't be undone.
