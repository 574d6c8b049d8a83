# Reviews

## 2027-01-08, at 3f17368 (after remarks)
I found three small bugs, all in how names and titles are shown. I found none in verdicts, remarks, appeals, limits or the chart's counts.

### What I tried
- **The built server against a model of NOTES.md:** 7,500 random requests from seven people, with changes of role, a rule retired and restored, and kills. Each was accepted or refused as the model said, and the chart's rows and the records matched. No reply gave a remark, a sealed remark, a reason or a removed post to someone who mustn't have it. A visitor was refused by all 20 queries.
- **At once:** four verdicts on each of 150 cases and then a kill, and 90 posts against a limit of 50.
- **Edges:** both sides of the 30 days, for an appeal and for the chart. Remarks and searches in seven scripts, and with emoji, odd spaces and control characters. Wrong ids and extreme pages. Inviting over someone else's invitation or account.
- **In Chromium:** a remark through a live update, Back, an outage, an ended session, a double click and another moderator's answer. Settling one split with another's note half typed. The longest names, titles, notes and remarks at 360 and 1,200 pixels.

### Bugs, worst first
1. **An invisible character gets a namesake past the tag.**
   - Input: with Bo on the forum, Ann changes her name to `Bo` followed by U+2800, a blank Braille cell. A post of hers is flagged and removed.
   - Right: both get a tag, as they do if she chooses plain `Bo`. NOTES.md promises one when names differ only in "spacing or invisible characters", so that the team knows whose post or verdict it is.
   - Seen: the record says "Posted by Bo", and People has two rows called "Bo", all with no tag. A moderator could disable the wrong one.
   - The same goes for a moderator. If Mo becomes `Nia` and U+2800, a split's record shows "Nia" saying keep and "Nia" saying remove, each with a remark. U+202E followed by `aiN` is also drawn as "Nia", with no tag.
2. **A name can turn the chart's sentence backward.**
   - Input: Mo is the stricter in 12 of 13 splits with Nia, and changes his name to `Mo` followed by U+202E, the right-to-left override. The lead opens Agreement.
   - Right: "Mo was stricter, 12 to 1". The chart is there to say who was stricter, and that person shouldn't be able to garble it.
   - Seen: "Mo1 ot 21 ,retcirts saw". The bars are still right.
3. **A rule's title with one long word makes a phone scroll sideways.**
   - Input: a post is removed under `Werbung/Eigenwerbung/Selbstdarstellung`, or under a title of 60 Ws. Its topic is opened 360 pixels wide.
   - Right: the title wraps, as it does on Rules, Activity and Splits. Both titles are allowed.
   - Seen: the marker "Removed under …" runs out of its box, and the page is 369 or 939 pixels wide. With the Ws, Agreement's "By pair" is 831 wide.

### For the owner to decide
README.md, NOTES.md or the last closing note already names each of these. I tried them, and each could hurt someone.
- **A lead can remove a kept post alone, and its author can't appeal.** The lead appealed a keep and overturned it. Ann was then told "This case has been appealed already." Should a lead's own appeal wait for another lead?
- **A lead can settle a split about their own post,** and I kept one that way. They can't decide an appeal about it.
- **A moderator reads the remarks on their own post.** Mo read Nia's "Mo again", under her name. The form only tells her that members can't read it.
- **A look-alike letter gets no tag.** `Bо`, with a Cyrillic о, does the same harm as bug 1.
- **A moderator can tell that they're the second.** Nia's Cases listed 1 to 8 and 10, so the one in her queue was 9, a double check. She learned nothing of its first verdict.
- **The server's log names whoever sends a flag,** by account id and time.
- **Splits isn't paged.** 300 splits opened in a second. 5,000, with the longest posts and remarks, made a reply of 116 MB, and the lead's menu fetches that list for its count. A search of those 15,000 cases took about 2 seconds.
