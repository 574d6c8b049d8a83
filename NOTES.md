# Notes

## Open questions for the owner
There are none.

## Rules that always hold
Who may see and do what:
- A **visitor** can only join or sign in.
- A **member** reads the forum and the house rules, posts, replies, and flags other people's posts. They see what became of their own flags and posts, but never who judged them.
- A **moderator** is a member who also gives verdicts, and sees the lead's notes, the chart, and the cases that they've judged or that need no more verdicts. They can invite members and disable them.
- A **lead** is a member who also writes the house rules, sets the limits, gives out roles and settles splits. They see every case, the notes and the chart. They give no verdicts, so a forum needs a lead and at least two moderators. Only a lead enables a disabled account, whoever disabled it, and People offers that only to leads.

Cases:
1. A post is judged under the house rule that it was flagged for, and has at most one case under each rule.
2. Every third case, in the order that they were opened, needs verdicts from two moderators. The others need one.
3. A moderator never reviews the same case twice, and never judges their own post.
4. The first verdict of a double check is sealed. Until the second is in, nobody else can find out what it was, not even the lead, and the case has no outcome.
5. Only a moderator gives a verdict, and only in their own name. A verdict is never changed or taken back.
6. When the two verdicts match, that's the outcome. When they differ, there's none until a lead settles the split, with a note.
7. Only a split is settled, only once, and only by a lead who gave neither verdict.
8. Agreement is counted only from the two original verdicts, whatever the lead decides afterward.

The forum:

9. A post stays up until one of its cases ends in removal. From then on only its author and the team can read it.
10. Nobody posts or flags from someone else's account, and nobody is shown who flagged a post.
11. A post is never edited, so both moderators judge the same words.
12. Only a lead changes the house rules, and a rule is never deleted.

Badges:

13. A post has a badge, Lead or Moderator, just when its author wrote it in that role. Posts that were saved before there were badges have none.
14. The badge is shown wherever the post's author is named, and no name looks like it, on a phone either. The queue shows nothing about an author.

Limits:

15. A member may make at most 50 posts and 20 flags in any 24 hours. Only a lead changes those numbers, each to a whole number from 1 to 100,000, and the change applies at once.
16. No member's post or flag is accepted beyond the limit then in force, even when requests arrive together, and none is refused for the limit while they're under it.
17. Topics and replies both count as posts, even once removed. A flag that joins an open case counts, and a refused request doesn't. Each stops counting exactly 24 hours after it was made, and a restart forgets nothing.
18. Moderators and leads have no limit. The present role decides, so someone who has just left the team has all of their last 24 hours counted.
19. Only the member learns that they've reached a limit.

## Other rules that a user would notice
- A moderator may judge a post that they flagged, since that's how they act on what they come across.
- A split whose moderator has become a lead goes to another lead. A lead may settle a split about their own post.
- A case that no moderator may take waits. The post stays up, and the lead is told to appoint another moderator.
- Moderators share one queue, oldest first. If two of them answer a case that needs one verdict, the first counts and the second is told.
- The queue doesn't show a case's number, its author, whether it's double-checked or whether it has a verdict already. A moderator who counts can still tell which cases are the third ones.
- People see what their present role allows. A lead can see that a case has a sealed verdict, so one who then becomes a moderator may remember that, though never what it said.
- A member who is at a limit is told the limit and when they can go on, by their own clock and rounded up to a second, and keeps what they typed. If the request would be refused anyway, as a repeated flag is, they're given that reason instead.
- A flag for a post and a rule that already have an open case joins that case. If the post was kept under that rule, the flag is refused.
- A case goes on even if its post has been removed under another rule.
- A reworded rule is the same rule. A post that was kept under it can't be flagged under it again, and the chart adds up its verdicts under its present title. A case keeps the wording from when it was opened.
- A retired rule takes no new flags. Its open cases go on, and it stays in the chart.
- When a topic's first post is removed, the topic leaves the list, loses its title and takes no more replies. Its replies can still be read at its address.
- A lead can reword a note later, but can't change the decision.
- In a split, the stricter moderator is the one who said remove.
- The chart dates a double check by its second verdict. It never rounds to 100% if there was a split, or to 0% if there was an agreement, and it marks a rule or a pair that has fewer than five double checks.
- A removed reply leaves a marker with its author and the rule, and still counts among its topic's replies.
- Only a lead can withdraw a disabled person's invitation, since that frees their address to join or be invited again.
- Two house rules can't share a title.
- A badge comes before the name, in the list of topics, on a topic's page and in a case's record. The name there is drawn without color, even its emoji.
- Anyone can change their own name, even to someone else's. If two people's names differ only in case, accents, spacing or invisible characters, the team's screens add a tag to each, as in Sam#5c2b, and People shows whose it is. A name with a # in it always gets one. Look-alike letters from another alphabet aren't noticed.
- Topics, replies, a member's flags and their removed posts come 25 to a page. A search of the topics ignores case, accents and spaces at either end.
