# Reviews

## 2027-01-08, at 3f17368 (after remarks)
I found three small bugs, all in how names and titles are shown. I found none in verdicts, remarks, appeals, limits or the chart's counts.

### What I tried
- **The built server against a model of NOTES.md:** 7,500 random requests from seven people, with changes of role, a rule retired and restored, and kills. Each was accepted or refused as the model said, and the chart's rows and the records matched. No reply gave a remark, a sealed remark, a reason or a removed post to someone who mustn't have it. A visitor was refused by all 20 queries.
- **At once:** four verdicts on each of 150 cases and then a kill, and 90 posts against a limit of 50.
- **Edges:** both sides of the 30 days, for an appeal and for the chart. Remarks and searches in seven scripts, and with emoji, odd spaces and control characters. Wrong ids and extreme pages. Inviting over someone else's invitation or account.
- **In Chromium:** a remark through a live update, Back, an outage, an ended session, a double click and another moderator's answer. Settling one split with another's note half typed. The longest names, titles, notes and remarks at 360 and 1,200 pixels.

### Bugs, worst first
1. **An invisible character gets a namesake past the tag.**
   - Input: with Bo on the forum, Ann changes her name to `Bo` followed by U+2800, a blank Braille cell. A post of hers is flagged and removed.
   - Right: both get a tag, as they do if she chooses plain `Bo`. NOTES.md promises one when names differ only in "spacing or invisible characters", so that the team knows whose post or verdict it is.
   - Seen: the record says "Posted by Bo", and People has two rows called "Bo", all with no tag. A moderator could disable the wrong one.
   - The same goes for a moderator. If Mo becomes `Nia` and U+2800, a split's record shows "Nia" saying keep and "Nia" saying remove, each with a remark. U+202E followed by `aiN` is also drawn as "Nia", with no tag.
2. **A name can turn the chart's sentence backward.**
   - Input: Mo is the stricter in 12 of 13 splits with Nia, and changes his name to `Mo` followed by U+202E, the right-to-left override. The lead opens Agreement.
   - Right: "Mo was stricter, 12 to 1". The chart is there to say who was stricter, and that person shouldn't be able to garble it.
   - Seen: "Mo1 ot 21 ,retcirts saw". The bars are still right.
3. **A rule's title with one long word makes a phone scroll sideways.**
   - Input: a post is removed under `Werbung/Eigenwerbung/Selbstdarstellung`, or under a title of 60 Ws. Its topic is opened 360 pixels wide.
   - Right: the title wraps, as it does on Rules, Activity and Splits. Both titles are allowed.
   - Seen: the marker "Removed under …" runs out of its box, and the page is 369 or 939 pixels wide. With the Ws, Agreement's "By pair" is 831 wide.

### For the owner to decide
README.md, NOTES.md or the last closing note already names each of these. I tried them, and each could hurt someone.
- **A lead can remove a kept post alone, and its author can't appeal.** The lead appealed a keep and overturned it. Ann was then told "This case has been appealed already." Should a lead's own appeal wait for another lead?
- **A lead can settle a split about their own post,** and I kept one that way. They can't decide an appeal about it.
- **A moderator reads the remarks on their own post.** Mo read Nia's "Mo again", under her name. The form only tells her that members can't read it.
- **A look-alike letter gets no tag.** `Bо`, with a Cyrillic о, does the same harm as bug 1.
- **A moderator can tell that they're the second.** Nia's Cases listed 1 to 8 and 10, so the one in her queue was 9, a double check. She learned nothing of its first verdict.
- **The server's log names whoever sends a flag,** by account id and time.
- **Splits isn't paged.** 300 splits opened in a second. 5,000, with the longest posts and remarks, made a reply of 116 MB, and the lead's menu fetches that list for its count. A search of those 15,000 cases took about 2 seconds.

## 2027-01-08, at 695ab47 (a second review of the same code)
I looked where the review above didn't, and found three more small bugs. Its own three still stand, since the code hasn't changed. I found none in accounts, mail or saved data.

### What I tried
- **Accounts and mail:** joining over an invitation, an account or a ban. A disabled invitee's link, a restart after the first lead was disabled, and another ADMIN_EMAIL. A relay that was down through a restart, and then refused one address of three.
- **Saved data:** forums from 716fef9 and c864740, each with a sealed verdict, a split and a note, were upgraded whole. Both old builds then refused the newer data. A second server on one folder was refused. A journal that was cut short gave a warning, and a damaged or empty one stopped the start.
- **At once:** 300 replies, each of which was on the page that its writer was sent to. Sixteen new rules with one title, and sixteen rewordings of one note, where one of each was accepted.
- **In Chromium:** half-typed replies, flags, appeals, rules and notes, through a live change, a reload, a sign-out or a change of user. A reply whose answer was lost, with and without a kill. Nine tabs, a ban or a new role with a tab open, joining, odd limits and bad addresses. The chart with five moderators and 400 double checks, at 360 and 1,200 pixels.
- **Not tried:** backups, since `stet deploy docker` needs Stet's extra tools, which I didn't have.

### Bugs, worst first
1. **A click beside the form throws away a new topic or an appeal.**
   - Input: Ann opens New topic, types a title and 3,000 characters, and clicks once on the page behind it. Or, 360 pixels wide, she types an appeal's reason and clicks just above that form.
   - Right: the form stays, asks first or keeps her words. She didn't press Cancel, and the page saves her typing elsewhere, as by quoting a reply whose topic has just been removed.
   - Seen: the form closes with no warning, and is empty when she opens it again. Nothing quotes the text, even after a reload.
2. **Two house rules can share a title, if one has an extra space.**
   - Input: the lead adds `No spam`, and then `No  spam`, with two spaces. A no-break space in place of the space, or U+200B at the end, is accepted too.
   - Right: "There's already a rule with that title", as for other capitals or a space at either end. NOTES.md says that two rules can't share a title, and the chart has to say which rule divides the team.
   - Seen: both are added. The flag's form offers "No spam" twice, and the chart has "No spam" at 45% and "No spam" at 86%, with nothing to tell them apart.
3. **On a phone, the chart's bar shows 13 as 1.**
   - Input: under one rule, Mo and Nia agree on 255 of 300 double checks. Mo is the stricter in 13, and Nia in 32. The lead opens Agreement 360 pixels wide.
   - Right: Mo's end of the bar says 13, or has no figure if that won't fit.
   - Seen: the bar reads "1", "255" and "32 →". The 3 and most of Mo's arrow are cut off, and nothing shows that a digit is missing. The sentence below it is right.

### For the owner to decide
These add to the list above. I tried each, and README.md or NOTES.md names all but the first.
- **A disabled lead's invitations still work.** Lee invited a second address as a lead, and was then disabled. The link still made that account a lead, which may disable the others. People lists the invitation, but not who sent it. Should disabling someone end the invitations that they sent?
- **With two moderators, nobody can remove a moderator's post if its case is a third one.** Nia said remove to Mo's post. It stayed up, and the lead couldn't settle it. It waits for a third moderator, though NOTES.md says that a forum needs only two.
- **A moderator can stop an appeal of their own verdict.** Mo removed Ann's post and disabled her, so she couldn't appeal, and her 30 days don't pause. People doesn't say who disabled her, and the lead isn't told.
- **A ban is for one spelling of an address.** Once ann@example.com was disabled, ann+1@example.com joined and posted. Many mail services deliver both to one inbox. Each such account has its own limits too.
