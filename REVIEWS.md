# Reviews

## January 8, 2027: after quotes (c0706a0)

I read the server and the page, and tried them in scenes, in Chromium (also at 320 and 360 px) and on the built server:
- **Quotes:** of text with a byte order mark, carriage returns, a NUL, 10,000 control characters or an emoji across the cut. Also two edits before sending, a double press, a slow or lost reply, a reload, another thread, and links within and across pages.
- **Rules and removals:** an edit left open past midnight, a removal dialog left open through an edit, dialogs reopened for another post or rule, dates in the years 0 and 9999, rules of several lines, and a clock that's set back.
- **The built server:** a visitor, a repeated request, extreme page numbers, four people quoting at once, and `kill -9` and a restart. A search of 400 of the longest posts took 30 ms.

I found no lost post, false quote, wrong citation or leak of private text. There are two small bugs.

### Bugs
1. **A member can take someone else's name by adding a hair space.**
   - Input: on Your account, Ann changes her name to "Own", U+200A, "er". The owner is "Owner". U+202F and a plain space are accepted too, as is "BoLee" beside "Bo Lee".
   - Right answer: it's refused. NOTES.md says "Case, spacing and hidden characters don't make a name different". README.md allows lookalike names, but this one has the very same letters.
   - What happened: it was saved, and in Chromium her posts read "Owner". A quote of one reads "Owner wrote in post 2", and has no badge to tell them apart.
2. **An edit can leave a won appeal's protection in place.** This is very unlikely, since it all has to happen within a minute.
   - Input: Ann edits her post, and the server's clock is set back 50 seconds. Before it catches up, Mo removes the post under rule 1, Ann appeals, Mo concedes, and Ann edits it to "Idiots."
   - Right answer: it can be removed under rule 1. NOTES.md says "Any edit ends a won appeal's protection".
   - What happened: rule 1 was still ruled out for the new text.

### For the owner to decide
I saw each of these. All but the last two are named in NOTES.md or README.md.
- **Correcting a temporary rule makes it permanent, with no warning.** On March 1 the owner schedules rule 3 for March 9, and its repeal for March 12. On March 6 the repeal shows as "Fixed". They correct the rule's wording and accept the suggested day. It now starts on March 14, and the repeal is gone. Neither the dialog nor the message after it says so.
- **Words that are edited out stay in a quote, where an appeal doesn't see them.** Ann writes "Bo is an idiot.", Bo quotes it, and Ann edits it away. Mo removes her post to hide the quote, and she appeals. The Appeals screen shows only her harmless text. Once the appeal is allowed the insult is public again, and her post is safe from that rule. In the same way, an author can't take back a phone number that has been quoted.
- **A second report keeps no copy of the new text.** Bo reports Ann's post, she edits in an insult, he reports it again, and she puts the old text back. The Reports screen has his new reason, but no copy of the insult.
- **A draft with a quote doesn't come back in the box** after a reload or Back. It's in a notice, to be copied by hand. A draft with no quote does come back.
- **With the clock set back over a week, a post's rules can change.** Rule 1 was reworded on March 9, and Ann posted on March 10. With the clock at March 1, the owner called that rewording off.
- **A post can have too many reports to keep.** With 700 accounts' reports of 500 control characters each, "Keep the post" said "the request is too large", and they stayed in the queue.
- **A quote that's chosen while the last reply is still being sent is dropped** when that one is saved, with no message. Words that were typed meanwhile stay.
- **A title or a post can be invisible.** One that's only U+3164, U+200E or a soft hyphen isn't refused as blank.

## January 8, 2027: a second look (94802b6)

The code is the same, so this went where the first review didn't. I used scenes, Chromium and the built server:
- **Accounts:** inviting an address that's taken or already invited, an expired invitation, a link opened while someone else is signed in, a new password, and being disabled or demoted with a page open. Also two owners demoting each other at once, 150 times, and a restart with the first owner disabled.
- **Screens:** the opening form, every time zone on offer, the marked changes to a wording, the log's filters, searches with punctuation and in other scripts, and bad addresses. Also saving a post unchanged, the longest names and texts at 360 px, and 150 random steps on each of seven screens in each role.
- **An upgrade** from a release before report copies, appeals and quotes (439ec32), with a reply half typed. Nothing was lost, and that release then refused the newer data, as README.md says.
- **Size:** 20,000 posts, 3,000 removals and 2,000 reports. No call that I timed took 100 ms.

I couldn't try a backup, since `stet deploy docker` needs a tool that this machine lacks. I found no lost post, wrong citation or leak of private text. There are three bugs.

### Bugs
1. **One post can freeze its thread and the Reports screen.** It takes a member who means harm, but anyone may join.
   - Input: Bo replies with a letter and then 9,900 of U+1F3FD, an emoji's skin tone. Ann reports it.
   - Right answer: it's refused, or the screens open as usual, since a moderator needs them to remove it. A post of 9,000 ordinary emoji opens in under two seconds.
   - What happened: the server answered at once, but in Chromium the thread froze for 48 seconds, and was 183,000 px wide. Removing the post took another 26 seconds. With five such posts reported, the Reports screen froze for over two minutes.
2. **A moderator can concede an appeal that they were never told of.**
   - Input: Mo removes Ann's post under rule 1, and later presses Restore. While he's being asked to confirm, Ann appeals. He confirms 20 seconds later.
   - Right answer: he's stopped or warned, since a concession can't be undone. If the appeal comes first, the question says "This concedes the appeal", and that the post can't be removed under that rule again.
   - What happened: it still said only "The log will show the removal as overturned." The log then showed that Mo had conceded, the rulebook counted a won appeal, and the post was safe from rule 1.
3. **A name can be invisible, or be someone else's with a hidden character.** This is like the first review's hair space, but has no space in it.
   - Input: Ann changes her name to "Owner" followed by U+FFFC, or to U+FFFC alone.
   - Right answer: both are refused. NOTES.md says "hidden characters don't make a name different, and a name can't be invisible".
   - What happened: both were saved. Chromium draws nothing for that character, so with the first her posts read "Owner".

### For the owner to decide
I saw each of these. The first five follow from rules in NOTES.md.
- **A moderator can keep their removal from being appealed, by disabling its author.** Mo removes Ann's post and disables her. The owner enables her 15 days later. Her appeal is refused as too late, and her first screen says nothing of the removal.
- **A report loses its evidence if the post is edited while the reason is being typed.** Bo opens Report on Ann's post, she edits it, and he sends. He's thanked, with no warning, and the moderator gets only the new text.
- **Replying marks unseen posts as read.** Bo opens the first page of a thread of 65 posts, and replies. That takes him to the third page, and the 30 posts on the second no longer count as new.
- **A disabled member can come straight back,** by joining as bo+2@example.com in place of bo@example.com.
- **A search ignores its eleventh word without saying so,** and shows posts that lack it.
- **Typing can vanish with no message.** Ann opens a long thread from the list, starts an edit, and presses page 2 and then page 1. Her edit is gone, though going Back twice quotes it in a notice. Escape also discards an appeal's grounds without asking.
- **A slow double click on "Keep the post" clears two posts' reports,** since the next one moves under the pointer. That happened with clicks 650 ms apart, but not 400 ms. It can't be undone.
- **A rule with a repeal scheduled has no Reword button,** however far off that is. The owner has to press "Bring back" and choose an earlier day.
- **The log's Rule filter goes by title,** so two rules with the same title are one choice. Its Appeal filter has only Waiting and Closed, and not the outcomes.
