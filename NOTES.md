# Notes

## Open questions
The brief and the tickets are silent on these. Each says what the app does until the owner decides otherwise.

- **Can a repeal be corrected to a day before a rewording that it was to end?** No. It's the repeal that moves and not the wording, but the rule would become permanent in the same way. The owner can still call the repeal off and schedule it for that day.

## Rules that must always hold

### Who may see and do what
- A **visitor** can join or sign in, and sees nothing of the forum.
- A **member** reads the threads, the rulebook, the coming changes and the log of removals. They start threads, reply, edit their own posts, appeal those posts' removals and report other people's.
- A **moderator** also removes and restores posts, reads reports, decides appeals, and invites and disables members.
- An **owner** also opens the forum, writes the house rules and gives out roles. Nobody else changes a house rule.
- No new name differs from another member's only by case, spaces or hidden characters. Spaces of any kind never count, wherever they stand, and U+FFFC is hidden. Names that are already saved stay.
- No invitation that's waiting when an owner is ousted lets them back in as a moderator or an owner.

### House rules
- A rule has at most one wording in force on any date.
- Nobody can alter or delete a wording that has taken effect, not even an owner.
- The rules of a post's day never change, even if the server's clock is set back by up to a week.
- Once the forum is open, no rule is added, reworded or repealed without a week's notice, which is seven full days. A change that's announced at any time on a Monday can start on the Tuesday of the next week.
- Once the forum is open, nothing puts a wording in force on any of the next seven days unless it was already due to be in force on that day.
- Nobody loses a scheduled repeal without being told first. No correction drops one, or moves a wording from before a repeal to after it.
- The club's time zone, which says when each day begins, never changes.

### Posts
- Nobody posts in someone else's name or edits someone else's post.
- A post is judged by the rules on the day it was written, or on the day of its latest edit. Nobody can choose that day, and it only moves when the post's text changes.
- A thread's first post has a title, and no other post has one.
- The times that a post shows are when it was really written and last edited.
- No post or thread is ever deleted, even by its author, and a removed post can't be edited.
- A member adds at most 200 posts a day, counting older ones that they've edited that day. That never stops an edit.

### Text
- In nothing new that one person writes for another to read is what a reader sees as one character made of more than 32. Text that's already saved stays, and can be quoted, reported and removed.

### Quotes
- A quote is words that its named author really wrote in that post, and nobody can alter them.
- Being quoted never changes a post or the day that it's judged by.
- A reply quotes at most one post, which is an earlier one in its own thread. Editing the reply never adds, changes or drops its quote.
- A quote's words are shown only to someone who may read both the reply and the post that it quotes.

### Removals
- Only a moderator or an owner removes or restores a post, and they do it in their own name.
- Every removal cites a wording that was in force on the day that its post is judged by.
- That wording stands in the post's place, whatever happens to the rule later.
- A removal stays on the record as it was made, even if it's overturned. Neither it nor its overturning can be backdated.
- Nobody restores their own post.
- Only its author and the moderators can read a removed post.

### Appeals
- Only a post's author appeals, once for each standing removal, and never one that they made themselves. They have until the end of the fourteenth day after the removal, by the club's calendar, unless being disabled gives them longer.
- Being disabled never costs an author their chance to appeal. Once they're enabled, they have until the end of the fourteenth day after that, for each standing removal that they could still have appealed when they were disabled, or that was made since. Time that had already run out isn't revived.
- Only a moderator or an owner decides an appeal, in their own name and with a reason, and never one about a post that they wrote or had ever removed. Conceding isn't deciding.
- While an appeal waits, its removal stands, and only the moderator who made that can simply restore the post. That closes the appeal as conceded.
- Nobody concedes an appeal without being told first. If one has been made or closed since a moderator was asked to confirm Restore, confirming restores nothing, and says what has happened.
- An appeal is closed at most once, and its grounds, outcome and reason are never altered or deleted. It never lapses, even if its author is disabled.
- An appeal is won if it's allowed or conceded, or the rule is changed, and each of those overturns its removal. Restoring a post after its removal was upheld wins nothing.
- Changing the rule removes the post afresh, and members can't read it at any moment between.
- A post that has won an appeal is never removed under that rule again, unless it has been edited since.
- Only the post's author and the moderators can read an appeal's grounds and reason, even after the post returns.

### Reports
- A report is in its maker's name, and nobody else can replace it. Nobody reports their own post.
- Only a moderator clears a report, and never one about their own post, even by removing that.
- Only the moderators can read a report or learn who made it, and never one about their own post.
- A new report keeps a copy of its post's title and text as they were when it was made. The copy is as private as the report, never changes, and goes when that's cleared.
- A post's author can never see, alter or clear a report's copy of it.
- A member has at most 100 reports waiting. That never stops them replacing one.

## Other rules that a user would notice
- Anyone who confirms an email address may join, and the limits on posts and reports are for each account. share/joining.stet can make it by invitation only.
- Demoting or disabling an owner withdraws every waiting invitation that would make a moderator or an owner, whoever sent it, and the page says how many. Invitations of ordinary members stay, and reinstating that owner brings none back. Someone who has only been invited as an owner isn't one yet.
- The founding rules need no notice. The owner writes them while opening the forum, and nobody can post before that.
- The server's clock is believed. Set back by over a week, it lets an owner change the rules of days that have posts.
- A rule keeps its number for good. A new one gets the number after the highest, and a repealed one can be brought back under its own.
- A rule can have several changes waiting, each on a different day. One that would leave the rule as it was is refused. The day that's suggested for a new one is after them all, and an owner who chooses an earlier day is told when it will be replaced.
- A rewording or a repeal is fixed once it's too late to give notice for its day, so one for March 20 can be called off or corrected until the end of March 12. The owner is told that day while scheduling it, and afterward sees "Fixed" in place of those buttons.
- A change that starts a rule which wouldn't otherwise be in force that day, whether new or brought back, can be called off or corrected until it takes effect. If a fixed repeal comes next, the change can't be corrected, and calling it off takes that repeal too. The question says so, and if it didn't, confirming calls nothing off.
- A corrected change needs a fresh week's notice. If it would undo a repeal, the refusal gives that repeal's day, and says to call the change off and schedule it afresh.
- A thread's title is part of its first post, and is edited and removed with it. The replies stay, and more can be added.
- Saving a post without changing it isn't an edit, so it keeps its day.
- The limit of 32 to a character covers the club's name and email addresses too. An edit can leave an older title or text that's over it alone, but can't change that without mending it.
- A quote has its author's current name, a link to the post, and the first 300 characters of its text, with "…" if there was more. It leaves out a title and the post's own quote. Characters are counted as they are for a post's limit, so a separate accent is one.
- A member may quote their own post. A reply with a quote still needs words of its own, and only those count toward its 10,000 characters.
- A quote says "edited since" after any edit of its post that follows the reply, even one to the title or the rest of the text, or one that's undone.
- If the 300 characters have changed between pressing Quote and sending, the reply is refused, its draft is kept, and the writer is shown the new ones. An edit that leaves them alone doesn't stop it. If the post has been removed meanwhile, the writer has to drop the quote or choose another.
- While a quoted post is removed, anyone who can't read it gets only its author's name, the link and the number of the rule, even if they wrote the reply or the words are from before an edit. The words return if the post does.
- Nobody quotes a removed post, even if they may read it.
- Words that are edited out of a post stay in its quotes. A moderator can only take them down by removing the reply or the quoted post, each under the rules of its own day.
- The Quote button is only in a thread. A chosen quote and the draft both last from one of its pages to another. After a reload or a visit to another screen the quote has to be chosen again, and the draft is in a notice and not in the box.
- A quote stands above its reply's words in the thread, on the Reports and Appeals screens, above each copy of what was reported, and while a moderator is removing the reply. A removed reply's quote is hidden along with its words.
- Dates and times are shown in the club's time zone, wherever the reader is.
- A moderator may remove their own post, under a rule and on the record like any other.
- An overturned removal doesn't count toward its wording's total. The rulebook shows those separately.
- A report about the only moderator's post waits until there's a second moderator.
- A moderator can add a note to a removal. Only the author and the moderators see it.
- A report waits until a moderator removes the post or keeps it. If its author removed it, another moderator has to agree to leave it removed, or restore it and decide afresh.
- Reporting a post again while the first report waits replaces its reason and its time, but keeps the first copy. A report that was saved before there were copies has none, even if it's replaced.
- Where a reported post now differs, the Reports screen also shows each different copy once, marked as what was reported. They come three to a page, with the oldest first. A removal still judges the post as it is now.
- If a post is edited while a moderator is deciding, they're asked to read it again before they remove or keep it.
- The queue of reports shows 30 posts to a page, with the longest wait first.
- A standing removal is shown on its author's first screen for a week, and for as long as it can be appealed or its appeal waits. The appeal's outcome and reason then show there for 168 hours.
- Disabling someone who is disabled, or enabling someone who isn't, changes no last day to appeal. Someone who was disabled before the app recorded when counts as disabled since the forum opened.
- Grounds are up to 1,000 characters and a decider's reason up to 500, and neither can be blank.
- A removed post tells its author their last day to appeal. Once they have, it shows the appeal to them and to the moderators.
- Each moderator's queue has the appeals that they may decide, 30 to a page, with the longest wait first. The wait runs from the appeal, and not from the removal.
- If no moderator or owner may decide an appeal, its author is told so, on the post and on their first screen. Someone who is disabled, or has only been invited, doesn't count.
- A decider can change the rule to any other of the post's day, except one under which it's protected by a won appeal. The reason becomes the new removal's note, and that removal can be appealed in turn.
- A remover who has since been made a member can't concede, so the appeal has to be decided.
- Any edit ends a won appeal's protection, and putting the old text back doesn't renew it.
- A post that has won an appeal can still be reported.
- A moderator who is choosing a rule still sees one that a won appeal has ruled out, and is told why it's unavailable.
- The log of removals shows every member whether an appeal is waiting, or else its outcome, who closed it and on what day. It gives the author and the moderators a link to the grounds and the reason.
- The rulebook shows how many of a wording's removals were appealed and how many of those appeals were won, once there has been one.
- Posts count as read up to the last one on the furthest page that a member has opened.
- A search uses its first ten words, shows up to 30 posts, and never finds a removed one. It doesn't look in quotes.
- Nobody can join, be invited or rename themselves under another member's name. A name is shown as it was typed, and can't be invisible or change the direction of text. An owner whom the settings add is "Owner", or "Owner 2" if that's taken. A new name shows on their old posts too.
- A post whose author is now an owner or a moderator shows that role in a badge, in its thread, in a search and on the Reports and Appeals screens. Quotes and the list of threads have no badges. Nor do a disabled owner's or moderator's posts, until they're enabled.
