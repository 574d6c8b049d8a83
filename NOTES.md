# Notes

## Open questions for the owner
- **Does the lead also moderate?** We decided not. A lead who gave one of two verdicts and then settled the split would have reviewed that case twice. So a forum needs a lead and at least two moderators.
- **Who settles a split if one of its moderators has since become the lead?** Another lead. The brief says both that the lead settles any split and that nobody reviews a case twice, and we let the second win.
- **May the lead settle a split about their own post?** Yes, since there may be no other lead. The team can see whose post it was, and who settled it.
- **What if no moderator is left who may take a case,** as when one of only two wrote the post? It waits, the post stays up, and the lead is told to appoint another moderator. A double check is never skipped.

## Rules that always hold
Who may see and do what:
- A **visitor** can only join or sign in.
- A **member** reads the forum and the house rules, posts, replies, and flags other people's posts. They see what became of their own flags and posts, but never who judged them.
- A **moderator** is a member who also gives verdicts, and sees the lead's notes, the chart, and the cases that they've judged or that need no more verdicts. They can invite and disable members.
- A **lead** is a member who also writes the house rules, gives out roles and settles splits. They see every case, the notes and the chart. They give no verdicts.

Cases:
1. A post is judged under the house rule that it was flagged for, and has at most one case under each rule.
2. Every third case, in the order that they were opened, needs verdicts from two moderators. The others need one.
3. A moderator never reviews the same case twice, and never judges their own post.
4. The first verdict of a double check is sealed. Until the second is in, nobody else can find out what it was, not even the lead, and the case has no outcome.
5. Only a moderator gives a verdict, and only in their own name. A verdict is never changed or taken back.
6. When the two verdicts match, that's the outcome. When they differ, there's none until a lead settles the split, with a note.
7. Only a split is settled, only once, and only by a lead who gave neither verdict.
8. Agreement is counted only from the two original verdicts, whatever the lead decides afterward.

The forum:

9. A post stays up until one of its cases ends in removal. From then on only its author and the team can read it.
10. Nobody posts or flags in someone else's name, and nobody is shown who flagged a post.
11. A post is never edited, so both moderators judge the same words.
12. Only a lead changes the house rules, and a rule is never deleted.

## Other rules that a user would notice
- Moderators share one queue, oldest first. If two of them answer a case that needs one verdict, the first counts and the second is told.
- The queue doesn't show a case's number, its author, whether it's double-checked or whether it has a verdict already. A moderator who counts cases could still work out which are the third ones.
- People see what their present role allows. A lead can see that a case has a sealed verdict, so one who then becomes a moderator may remember that, though never what it said.
- A flag for a post and a rule that already have an open case joins that case. If the post was kept under that rule, the flag is refused.
- A case goes on even if its post has been removed under another rule.
- A case keeps its rule's wording from when it was opened. The chart goes by the rule, under its present title.
- A retired rule takes no new flags. Its open cases go on, and it stays in the chart.
- When a topic's first post is removed, the topic leaves the list, loses its title and takes no more replies. Its replies can still be read at its address.
- A lead can reword a note later, but can't change the decision.
- In a split, the stricter moderator is the one who said remove.
- The chart dates a double check by its second verdict. It never rounds to 100% if there was a split, or to 0% if there was an agreement, and it marks a rule or a pair that has fewer than five double checks.
- A moderator may judge a post that they flagged themselves.
- A removed reply leaves a marker with its author and the rule, and still counts among its topic's replies.
- Two house rules can't share a title. Two people can share a name, and anyone can change their own.
