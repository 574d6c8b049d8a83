# Notes

## Open questions for the owner
There are none.

## Rules that always hold
Who may do what:

1. A **visitor** can only join or sign in. A **member** reads the forum and the house rules, posts, replies, flags other people's posts, and appeals, always from their own account. They see what became of their own flags, posts and appeals.
2. A **moderator** is a member who also gives verdicts, and can invite members and disable them. They see the lead's notes, the chart, and the cases that they've judged or that need no more verdicts.
3. A **lead** is a member who also writes the house rules, sets the limits, gives out roles, settles splits and decides appeals. Nobody else does those. A lead sees every case, the notes and the chart, but gives no verdicts, so a forum needs a lead and at least two moderators.

Cases:

4. A post is judged under the house rule that it was flagged for, and has at most one case under each rule. A post is never edited, and a house rule is never deleted.
5. Every third case, in the order that they were opened, needs verdicts from two moderators, and the others need one. A moderator judges in their own name, never twice on one case, and never on their own post.
6. A verdict may have a remark of up to 280 characters, in its moderator's own words. The two are saved together or not at all, and neither is ever changed or taken back. No remark is added later.
7. One verdict, or two that match, give a case its outcome. A split has none until it's settled, once, with a note, by a lead who gave neither verdict. Once there is an outcome, only an appeal changes it.
8. Agreement is counted only from the two original verdicts, whatever is remarked, settled or appealed. No figure on the chart is shown in part.
9. A post is hidden just when one of its cases stands at removal, and its marker names such a rule. Only its author and the team can read it then.

Appeals:

10. A case that the moderators decided can be appealed once, with a reason of 1 to 1,000 characters that isn't blank. An open case or a split, settled or not, can't be.
11. Only the author appeals a removal, until exactly 30 days after it, even if the rule has been retired. Anyone but the author can appeal a keep, at any time, if the post is up and the rule isn't retired.
12. An appeal opens no case, and the outcome stands while it waits. It's decided once and for good, by a lead who neither judged the case nor wrote the post. Having made the appeal is no bar.

Secrets:

13. The first verdict of a double check is sealed, with its remark. Until the second is in, the case has no outcome, and nobody else can find out what the verdict was or whether it has a remark, not even the lead or by searching.
14. Nobody is shown who flagged a post or who appealed a keep. Only leads and the appellant can read an appeal's reason.
15. No member is shown who judged a case, or can read or find a remark, even on their own post, flag or appeal, or one that they wrote as a moderator.

Badges and limits:

16. A post has a badge, Lead or Moderator, just when its author wrote it in that role, unless it's from before there were badges. The badge is shown wherever the author is named, and no name looks like it, on a phone either.
17. A member's post or flag is refused for the limit just when they've reached the one then in force, even when requests arrive together, and only they learn of it. Moderators and leads have no limit.
18. Topics and replies count as posts, even once removed. A flag that joins an open case counts, and so does an appeal of a keep, as a flag. An appeal of a removal doesn't, and nor does a refused request. Each stops counting exactly 24 hours after it was made, and a restart forgets nothing.

Bans and invitations:

19. Only a lead lifts a ban, whoever imposed it. Freeing a banned address would lift it too, so a disabled invitee stays, even if their invitation lapses, until a lead enables them or withdraws it. Enabling them withdraws it only if it has lapsed.
20. When someone is disabled or demoted, every unaccepted invitation that they were the last to send lapses in the same step, for good. Nobody gets a role from one, even if they accept at that moment. The one exception is an invitation from before senders were saved, until it's sent again.

## Other rules that a user would notice
Flags and verdicts:
- A flag for a post and a rule that already have an open case joins that case. If the post was kept or restored under that rule, the flag is refused, and an appeal is offered if one can be made.
- Moderators share one queue, oldest first. It doesn't show a case's number, anything about its author, whether it's double-checked or whether it has a verdict already. A moderator may judge a post that they flagged.
- If two people answer what needs only one, whether it's a case or an appeal, the first counts and the second is told.
- A case that no moderator may take waits. The post stays up, and the lead is told to appoint another moderator.
- A case or an appeal goes on even if its post has been removed under another rule.
- The verdict's form says that a remark is for the team, and starts empty for each case. A remark that's too long refuses the verdict, and the form keeps both. A blank one counts as none however long it is. Any other is saved as it was typed, and shown in full under its moderator's name, as plain text with its line breaks. While it's sealed, its moderator reads it in the record, below "You said".
- The search on Cases looks in a case's number, its post, its rule's title and the remarks that the searcher can read. It ignores case and accents, each word may be found in a different place, and a case's number only matches whole.

Appeals and notes:
- A double check's 30 days for an appeal run from its second verdict. Activity shows the deadline by the author's own clock, for each rule that the post was removed under.
- A refused appeal says why, and keeps what was typed. It doesn't tell an open case or an unsettled split from no case at all, and doesn't tell an author that their post was flagged and kept.
- Leads see the waiting appeals oldest first, with a count in the main menu. One who may not decide an appeal or settle a split is told that it's for another lead.
- On Activity, an appellant sees their reason, and then the decision and its note, without the lead's name. The case's flaggers and the post's author see that an outcome changed on appeal. Someone who flagged a kept post also sees that it's been appealed already.
- The team sees each appeal in its case's record, with who decided it and the note, and can filter the cases by appeal.
- A rule's notes for next time are those from its settled splits and its overturned appeals, and no others.
- Any lead can reword a note later, even one who couldn't have decided the case. An appeal's note can be reworded in its case's record.

The chart:
- In a split, the stricter moderator is the one who said remove. A double check is dated by its second verdict.
- The chart never rounds to 100% if there was a split, or to 0% if there was an agreement. It marks a rule or a pair that has fewer than five double checks. A figure that won't fit its part of a bar is left out, and the sentence below still gives the counts.
- In the counts of appeals below the chart, a double check counts once for its rule, and once for each of its moderators.

House rules:
- A case keeps its rule's wording from when it was opened, while the chart uses the present title. A retired rule takes no new flags, but its open cases go on, and it stays in the chart.
- A house rule can't take another's title, even a retired one's. In comparing titles, any run of blanks counts as one space, and as none at either end. U+2800 and the Hangul fillers are blanks. Other invisible characters and capitals are ignored, but accents count. A rule that was saved with a matching title can keep it while its text is reworded.

The forum:
- When a topic's first post is removed, the topic loses its title, and its replies can still be read at its address. If it's restored, it has its title and its old place again, and takes replies. A removed reply leaves a marker with its author and the rule, and still counts among its topic's replies.
- On Activity, a removed post is headed by its topic's title, unless that's hidden from its author.
- Topics, replies, the waiting appeals, and a member's flags, appeals and removed posts come 25 to a page. A search of the topics ignores case, accents and spaces at either end.
- Each limit is a whole number from 1 to 100,000, and a change applies at once. A member who is at one is told the limit and when they can go on, by their own clock and rounded up to a second, and keeps what they typed. If the request would be refused anyway, as a repeated flag is, they're given that reason instead.
- Once the form for a topic, an appeal, a new or reworded rule or an invitation has been changed, a click outside or Escape asks before discarding it. Declining keeps everything, and Cancel discards at once. A form that's untouched, or back as it began, closes with no question, and so does a flag's.

People:
- Someone's present role decides what they see and whether they have limits. So someone who has just left the team has all of their last 24 hours counted. A lead can see that a case has a sealed verdict, and one who then becomes a moderator may remember that.
- If two people's names differ only in case, accents, spacing (which includes U+2800) or invisible characters, the team's screens add a tag to each, as in Sam#5c2b, and People shows whose it is. A name with a # in it always gets one. Characters that only set the direction of writing are left out wherever a name is drawn, whenever it was saved.
- A badge comes before the author's name, which is drawn without color, even its emoji.
- People offers to enable an account only to a lead. Giving an invitee another role there doesn't send the invitation again, so it still belongs to its sender.
- People leaves out a lapsed invitation at once, unless its invitee is disabled. If its sender had more than 200, it may be a few seconds before the later addresses are free to join.
