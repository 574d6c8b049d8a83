# Notes

## Open questions for the owner
There are none.

## Rules that always hold
Who may see and do what:
- A **visitor** can only join or sign in.
- A **member** reads the forum and the house rules, posts, replies, flags other people's posts, and appeals. They see what became of their own flags, posts and appeals, but never who judged them.
- A **moderator** is a member who also gives verdicts, and sees the lead's notes, the chart, and the cases that they've judged or that need no more verdicts. They can invite members and disable them.
- A **lead** is a member who also writes the house rules, sets the limits, gives out roles, settles splits and decides appeals. They see every case, the notes and the chart. They give no verdicts, so a forum needs a lead and at least two moderators. Only a lead enables a disabled account, whoever disabled it, and People offers that only to leads.

Cases:
1. A post is judged under the house rule that it was flagged for, and has at most one case under each rule.
2. Every third case, in the order that they were opened, needs verdicts from two moderators. The others need one.
3. A moderator never reviews the same case twice, and never judges their own post.
4. The first verdict of a double check is sealed, and so is its remark. Until the second is in, nobody else can find out what it was or whether it has a remark, not even the lead or by searching, and the case has no outcome.
5. Only a moderator gives a verdict, and only in their own name. A verdict is never changed or taken back.
6. When the two verdicts match, that's the outcome, unless it's overturned on appeal. When they differ, there's none until a lead settles the split, with a note.
7. Only a split is settled, only once, and only by a lead who gave neither verdict.
8. Agreement is counted only from the two original verdicts, whatever the lead decides afterward.

The forum:

9. A post is hidden just when one of its cases stands at removal, and its marker names such a rule. Only its author and the team can read it then.
10. Nobody posts or flags from someone else's account, and nobody is shown who flagged a post.
11. A post is never edited, so both moderators judge the same words.
12. Only a lead changes the house rules, and a rule is never deleted.

Badges:

13. A post has a badge, Lead or Moderator, just when its author wrote it in that role. Posts that were saved before there were badges have none.
14. The badge is shown wherever the post's author is named, and no name looks like it, on a phone either. The queue shows nothing about an author.

Limits:

15. A member may make at most 50 posts and 20 flags in any 24 hours. Only a lead changes those numbers, each to a whole number from 1 to 100,000, and the change applies at once.
16. No member's post or flag is accepted beyond the limit then in force, even when requests arrive together, and none is refused for the limit while they're under it.
17. Topics and replies both count as posts, even once removed. A flag that joins an open case counts, and so does an appeal of a keep, as a flag. An appeal of a removal doesn't, and nor does a refused request. Each stops counting exactly 24 hours after it was made, and a restart forgets nothing.
18. Moderators and leads have no limit. The present role decides, so someone who has just left the team has all of their last 24 hours counted.
19. Only the member learns that they've reached a limit.

Appeals:

20. A case that the moderators decided, by one verdict or two that match, can be appealed once. An open case or a split, settled or not, can't be.
21. Only the author appeals a removal, until exactly 30 days after it, even if the rule has been retired. Anyone but the author can appeal a keep, at any time, if the post is up and the rule isn't retired.
22. An appeal has a reason of 1 to 1,000 characters, not blank, which only leads and the appellant can read. Nobody is shown who appealed a keep.
23. An appeal opens no case and takes no number. While it waits, the outcome stands, and it goes on even if the post is removed under another rule.
24. An outcome changes only by an appeal, at most once, and only by a lead who neither judged the case nor wrote the post. Having made the appeal is no bar. The decision is final.
25. No appeal changes a verdict or an agreement figure, or shows who flagged a post.

Remarks:

26. A verdict may have a remark of up to 280 characters. A blank one counts as none, and with a longer one the verdict is refused.
27. A remark is its moderator's own words. It's saved together with its verdict or not at all, and is never added later, changed or taken back.
28. No member can read a remark or find one by searching, even on their own post, flag or appeal, or one that they wrote as a moderator.
29. A remark changes no outcome and no figure on the chart, and doesn't join a rule's notes.

Invitations:

30. Nobody gets a role from an invitation whose sender was disabled or demoted before it was accepted, even when the two happen together. The one exception is an invitation from before senders were saved, until it's sent again.
31. When someone is disabled or given a lower role, every unaccepted invitation that they sent is withdrawn in the same step. Enabling or promoting them doesn't bring it back. One that was sent again belongs to its last sender, and accepted ones stay.
32. Only a lead lifts a ban. So an invitee who is disabled when their sender goes stays disabled, and their address isn't freed. Enabling a disabled invitee withdraws their invitation only if its sender was ousted since sending it.

The chart:

33. No figure on the chart is shown in part. One that won't fit its part of a bar is left out, and the sentence below still gives the counts.

## Other rules that a user would notice
- A moderator may judge a post that they flagged, since that's how they act on what they come across.
- A split whose moderator has become a lead goes to another lead. A lead may settle a split about their own post.
- A case that no moderator may take waits. The post stays up, and the lead is told to appoint another moderator.
- Moderators share one queue, oldest first. If two of them answer a case that needs one verdict, the first counts and the second is told.
- The queue doesn't show a case's number, its author, whether it's double-checked or whether it has a verdict already. A moderator who counts can still tell which cases are the third ones.
- People see what their present role allows. A lead can see that a case has a sealed verdict, so one who then becomes a moderator may remember that, though never what it said.
- A member who is at a limit is told the limit and when they can go on, by their own clock and rounded up to a second, and keeps what they typed. If the request would be refused anyway, as a repeated flag is, they're given that reason instead.
- A flag for a post and a rule that already have an open case joins that case. If the post was kept or restored under that rule, the flag is refused, and an appeal is offered if one can be made.
- A case goes on even if its post has been removed under another rule.
- A reworded rule is the same rule. A post that was kept under it can't be flagged under it again, and the chart adds up its verdicts under its present title. A case keeps the wording from when it was opened.
- A retired rule takes no new flags. Its open cases go on, and it stays in the chart.
- When a topic's first post is removed, the topic leaves the list, loses its title and takes no more replies. Its replies can still be read at its address. If it's restored, it's back in its old place, with its title, and takes replies.
- Any lead can reword a note later, even one who couldn't have decided the case, but can't change the decision. An appeal's note can be reworded in its case's record.
- A double check's 30 days for an appeal run from its second verdict. Activity shows the deadline by the author's own clock, for each rule that the post was removed under.
- A refused appeal says why, and keeps what was typed. It doesn't tell an open case or an unsettled split from no case at all, and doesn't tell an author that their post was flagged and kept.
- Leads see the waiting appeals oldest first, with a count in the main menu. One who can't decide an appeal is told that it waits for another lead. If two answer, the first counts and the second is told.
- On Activity, an appellant sees their reason, and then the decision and its note, without the lead's name. The case's flaggers and the post's author see that an outcome changed on appeal. Someone who flagged a kept post also sees that it's been appealed already.
- The note from an overturned appeal joins its rule's notes for next time, and an upheld one's doesn't.
- The team sees each appeal in its case's record, with who decided it and the note, and can filter the cases by appeal.
- Below the chart are the appeals that were decided in the period, and how many were overturned, for each rule and each moderator that has any. A double check counts once for its rule, and once for each of its moderators.
- The verdict's form says that a remark is for the team, and starts empty for each case. If the remark is too long it says so, and keeps the choice and what was typed. A blank remark counts as none however long it is, and any other is saved just as it was typed.
- A case's record, Splits and Appeals show each remark in full under its moderator's name, as plain text with its line breaks. While a verdict is sealed, its own moderator reads their remark in the record, below "You said".
- The search on Cases looks in a case's number, its post, its rule's title and the remarks that the searcher can read in its record. It ignores case and accents, and each word may be found in a different place.
- In a split, the stricter moderator is the one who said remove.
- The chart dates a double check by its second verdict. It never rounds to 100% if there was a split, or to 0% if there was an agreement, and it marks a rule or a pair that has fewer than five double checks.
- A removed reply leaves a marker with its author and the rule, and still counts among its topic's replies.
- Only a lead can withdraw a disabled person's invitation, since that frees their address to join or be invited again.
- If an ousted sender had more than 200 invitations, all the links end at once and People leaves them all out, but it may be a few seconds before the later addresses are free to join.
- Giving an invitee another role on People doesn't send the invitation again, so it still belongs to its sender.
- On Activity, a removed post is headed by its topic's title, unless that's hidden from its author.
- Once something has been typed or changed in the form for a topic, an appeal, a new or reworded rule or an invitation, a click outside or Escape asks before discarding it. Declining keeps everything. Cancel discards at once. A form that's untouched, or back as it began, closes with no question, and so does a flag's.
- A house rule can't take another's title, even a retired one's. In comparing titles, any run of blanks counts as one space, and as none at either end. U+2800 and the Hangul fillers are blanks. Other invisible characters and capitals are ignored, but accents count.
- Rules that were saved with matching titles go on working. Each can keep its title while its text is reworded, or take one that's free.
- A badge comes before the name, in the list of topics, on a topic's page and in a case's record. The name there is drawn without color, even its emoji.
- Anyone can change their own name, even to someone else's. If two people's names differ only in case, accents, spacing or invisible characters, the team's screens add a tag to each, as in Sam#5c2b, and People shows whose it is. A name with a # in it always gets one. Look-alike letters from another alphabet aren't noticed. The blank Braille cell, U+2800, counts as spacing.
- Characters whose only job is to set the direction of writing are left out wherever a name is drawn, whenever it was saved. So they have no effect on it or on the words around it. Hebrew and Arabic names still read from right to left.
- Topics, replies, the waiting appeals, and a member's flags, appeals and removed posts come 25 to a page. A search of the topics ignores case, accents and spaces at either end.
