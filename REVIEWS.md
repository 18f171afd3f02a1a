# Reviews

## January 8, 2027: after quotes (c0706a0)

I read the server and the page, and tried them in scenes, in Chromium (also at 320 and 360 px) and on the built server:
- **Quotes:** of text with a byte order mark, carriage returns, a NUL, 10,000 control characters or an emoji across the cut. Also two edits before sending, a double press, a slow or lost reply, a reload, another thread, and links within and across pages.
- **Rules and removals:** an edit left open past midnight, a removal dialog left open through an edit, dialogs reopened for another post or rule, dates in the years 0 and 9999, rules of several lines, and a clock that's set back.
- **The built server:** a visitor, a repeated request, extreme page numbers, four people quoting at once, and `kill -9` and a restart. A search of 400 of the longest posts took 30 ms.

I found no lost post, false quote, wrong citation or leak of private text. There are two small bugs.

### Bugs
1. **A member can take someone else's name by adding a hair space.**
   - Input: on Your account, Ann changes her name to "Own", U+200A, "er". The owner is "Owner". U+202F and a plain space are accepted too, as is "BoLee" beside "Bo Lee".
   - Right answer: it's refused. NOTES.md says "Case, spacing and hidden characters don't make a name different". README.md allows lookalike names, but this one has the very same letters.
   - What happened: it was saved, and in Chromium her posts read "Owner". A quote of one reads "Owner wrote in post 2", and has no badge to tell them apart.
2. **An edit can leave a won appeal's protection in place.** This is very unlikely, since it all has to happen within a minute.
   - Input: Ann edits her post, and the server's clock is set back 50 seconds. Before it catches up, Mo removes the post under rule 1, Ann appeals, Mo concedes, and Ann edits it to "Idiots."
   - Right answer: it can be removed under rule 1. NOTES.md says "Any edit ends a won appeal's protection".
   - What happened: rule 1 was still ruled out for the new text.

### For the owner to decide
I saw each of these. All but the last two are named in NOTES.md or README.md.
- **Correcting a temporary rule makes it permanent, with no warning.** On March 1 the owner schedules rule 3 for March 9, and its repeal for March 12. On March 6 the repeal shows as "Fixed". They correct the rule's wording and accept the suggested day. It now starts on March 14, and the repeal is gone. Neither the dialog nor the message after it says so.
- **Words that are edited out stay in a quote, where an appeal doesn't see them.** Ann writes "Bo is an idiot.", Bo quotes it, and Ann edits it away. Mo removes her post to hide the quote, and she appeals. The Appeals screen shows only her harmless text. Once the appeal is allowed the insult is public again, and her post is safe from that rule. In the same way, an author can't take back a phone number that has been quoted.
- **A second report keeps no copy of the new text.** Bo reports Ann's post, she edits in an insult, he reports it again, and she puts the old text back. The Reports screen has his new reason, but no copy of the insult.
- **A draft with a quote doesn't come back in the box** after a reload or Back. It's in a notice, to be copied by hand. A draft with no quote does come back.
- **With the clock set back over a week, a post's rules can change.** Rule 1 was reworded on March 9, and Ann posted on March 10. With the clock at March 1, the owner called that rewording off.
- **A post can have too many reports to keep.** With 700 accounts' reports of 500 control characters each, "Keep the post" said "the request is too large", and they stayed in the queue.
- **A quote that's chosen while the last reply is still being sent is dropped** when that one is saved, with no message. Words that were typed meanwhile stay.
- **A title or a post can be invisible.** One that's only U+3164, U+200E or a soft hyphen isn't refused as blank.
