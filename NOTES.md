# Notes

No question about the spec is open. "Moderator" includes an owner throughout.

## Rules that must always hold

### Who may see and do what
- A **visitor** can join or sign in, and sees nothing of the forum.
- A **member** reads the threads, the rulebook, the coming changes and the log of removals. They start threads, reply, edit their own posts, appeal those posts' removals and report other people's.
- A **moderator** also removes and restores posts, reads reports, decides appeals, and invites and disables members.
- An **owner** also opens the forum, writes the house rules and gives out roles. Nobody else changes a house rule.
- Whoever posts, reports, removes, restores, appeals or decides does so in their own name.
- No invitation that's waiting when an owner is ousted lets them back in as a moderator or an owner.

### House rules
- A rule has at most one wording in force on any date, and nobody can alter or delete a wording that has taken effect.
- The rules of a post's day never change, even if the server's clock is set back by up to a week.
- Once the forum is open, adding, rewording or repealing a rule takes seven full days of notice, so a change that's announced on a Monday can start on the Tuesday of the next week. Not even calling off or correcting a change puts a wording in force on one of those days unless it was already due to be.
- Nobody loses a scheduled repeal without being told first. No correction drops one, moves a wording from before a repeal to after it, or moves a repeal to a day before a rewording that it was to end.
- The club's time zone, which says when each day begins, never changes.

### Posts
- Only its author edits a post, and not while it's removed. No post or thread is ever deleted.
- A post is judged by the rules on the day it was written, or on the day of its latest edit. Nobody can choose that day, and it only moves when the post's title or text changes.
- A thread's first post has a title, and no other post has one.
- The times that a post shows are when it was really written and last edited.
- A member adds at most 200 posts a day, counting older ones that they've edited that day. That never stops an edit.

### Text and names
- No new text that one person writes for another to read has a character that's made of more than 32.
- No new name differs from another member's only by case, by spaces of any kind and in any place, or by hidden characters such as U+FFFC.

### Quotes
- A reply quotes at most one post, which is an earlier one in its own thread and isn't removed at the time. The quote is words that its named author really wrote there.
- Nobody adds, alters or drops a quote once its reply is saved. Being quoted never changes a post or the day that it's judged by.
- A quote's words are shown only to someone who may read both the reply and the post that it quotes, even if they wrote the reply or the words are from before an edit.

### Removals
- Every removal cites a wording that was in force on the day that its post is judged by. That wording stands in the post's place, whatever happens to the rule later.
- A removal stays on the record as it was made, even if it's overturned. Neither it nor its overturning can be backdated.
- Nobody restores their own post.
- Only its author and the moderators can read a removed post, or the note on its removal.

### Appeals
- Only a post's author appeals, once for each standing removal, and never one that they made themselves. They have until the end of the fourteenth day after the removal, by the club's calendar.
- Being disabled never costs an author their chance to appeal. Enabling them extends their time to the end of the fourteenth day after that, for each standing removal that they could still have appealed when they were disabled, or that was made since. Time that had already run out isn't revived.
- A moderator decides an appeal with a reason, and never one about a post that they wrote or had ever removed.
- While an appeal waits, its removal stands, and only the moderator who made that can simply restore the post. That concedes the appeal, which isn't deciding it.
- Nobody concedes an appeal without being told first. If one has been made or closed since a moderator was asked to confirm Restore, confirming restores nothing, and says what has happened.
- An appeal is closed at most once, and its grounds, outcome and reason are never altered or deleted. It never lapses, even if its author is disabled.
- An appeal is won if it's allowed or conceded, or the rule is changed, and each of those overturns its removal. Restoring a post after its removal was upheld wins nothing.
- Changing the rule removes the post afresh, and members can't read it at any moment between.
- A post that has won an appeal is never removed under that rule again, unless it has been edited since.
- Only the post's author and the moderators can read an appeal's grounds and reason, even after the post returns.

### Reports
- Nobody reports their own post, or replaces someone else's report.
- A new report keeps a copy of its post's title and text as they are then. The copy never changes, even if the report is replaced, and it goes when the report is cleared.
- Only a moderator who didn't write the post can read its reports or their copies, learn who made them, or clear them. Removing their own post doesn't get a moderator around that.
- A member has at most 100 reports waiting. That never stops them replacing one.

## Other rules that a user would notice

### Accounts
- Anyone who confirms an email address may join, and the limits on posts and reports are for each account. share/joining.stet can make it by invitation only.
- Demoting or disabling an owner withdraws for good every waiting invitation that would make a moderator or an owner, whoever sent it, and the page says how many. Someone who has only been invited as an owner isn't one yet.
- A name is shown as it was typed, on its member's old posts and quotes too, and can't be invisible or change the direction of text. An owner whom the settings add is "Owner", or "Owner 2" if that's taken.
- A badge shows its author's role now, in a thread, in a search and on the Reports and Appeals screens, but not in the list of threads. Someone who is disabled has none.

### House rules
- The founding rules need no notice. The owner writes them while opening the forum, and nobody can post before that.
- A new rule gets the number after the highest in the rulebook, and keeps it. A repealed one can be brought back under its own.
- A rule can have several changes waiting, each on a different day. One that would leave the rule as it was is refused. The day that's suggested for a new one is after them all, and an owner who chooses an earlier day is told when it will be replaced.
- A rewording or a repeal is fixed once it's too late to give notice for its day, so one for March 20 can be called off or corrected until the end of March 12. The owner is told that day while scheduling it, and afterward sees "Fixed" in place of those buttons.
- A change that starts a rule which wouldn't otherwise be in force that day, whether new or brought back, can be called off or corrected until it takes effect. If a fixed repeal comes next, the change can't be corrected, and calling it off takes that repeal too. The question says so, and if it didn't, confirming calls nothing off.
- A corrected change needs a fresh week's notice. If it would undo a repeal, the refusal gives that repeal's day, and says to call the change off and schedule it afresh.

### Posts
- Dates and times are shown in the club's time zone, wherever the reader is.
- A thread's title is part of its first post, and is edited and removed with it. The replies stay, and more can be added.
- Saving a post without changing it isn't an edit, so it keeps its day.
- An edit can leave an older title or text that's over the limit of 32 alone, but can't change that without mending it.
- Posts count as read up to the last one on the furthest page that a member has opened.
- A search shows up to 30 posts. It never finds a removed one, and doesn't look in quotes.

### Quotes
- A quote has its author's name, a link to the post, and the first 300 characters of its text, with "…" if there was more. It leaves out a title and the post's own quote. A separate accent counts as a character, as it does for a post's limit.
- A member may quote their own post. A reply with a quote needs words of its own, and only those count toward its 10,000 characters.
- A quote says "edited since" after any edit of its post that follows the reply, even one to the title or the rest of the text, or one that's undone.
- If the 300 characters have changed between pressing Quote and sending, the reply is refused, its draft is kept, and the writer is shown the new ones. If the post has been removed meanwhile, the writer has to drop the quote or choose another.
- For as long as a quoted post is removed, anyone who can't read it gets only its author's name, the link and the number of the rule. Anyone who can't read a removed reply gets none of its quote.
- The Quote button is only in a thread. A chosen quote and the draft both last from one of its pages to another.
- A quote stands above its reply's words in the thread, on the Reports and Appeals screens, above each copy of what was reported, and while a moderator is removing the reply.

### Reports and removals
- A report waits until a moderator removes the post or keeps it, so one about the only moderator's post waits until there's a second moderator. If its author removed it, another moderator has to agree to leave it removed, or restore it and decide afresh.
- Reporting a post again while the first report waits replaces its reason and its time.
- Where a reported post now differs, the Reports screen also shows each different copy once, marked as what was reported. They come three to a page, with the oldest first. A report that was saved before there were copies has none.
- If a post is edited while a moderator is deciding, they're asked to read it again before they remove or keep it.
- The queues of reports and of appeals each show 30 posts to a page, with the longest wait first. A moderator's queue has only the appeals that they may decide, and the wait runs from the appeal.
- A moderator may remove their own post, under a rule and on the record like any other, and can add a note to any removal.
- An overturned removal doesn't count toward its wording's total, and the rulebook shows those separately. Once a wording's removals have been appealed, it also shows how many were, and how many of those appeals were won.

### Appeals
- A standing removal is shown on its author's first screen for a week, and for as long as it can be appealed or its appeal waits. The appeal's outcome and reason then show there for 168 hours.
- A removed post tells its author their last day to appeal. Once they have, it shows the appeal to them and to the moderators.
- Disabling someone who is disabled, or enabling someone who isn't, changes no last day to appeal. Someone who was disabled before the app recorded when counts as disabled since the forum opened.
- Grounds are up to 1,000 characters and a decider's reason up to 500, and neither can be blank.
- If no moderator may decide an appeal, its author is told so, on the post and on their first screen. Someone who is disabled, or has only been invited, doesn't count.
- A decider can change the rule to any other of the post's day, except one under which it's protected by a won appeal. The reason becomes the new removal's note, and that removal can be appealed in turn.
- A remover can't concede while they're only a member, so the appeal then has to be decided.
- An edit of the title or the text ends a won appeal's protection, and putting the old words back doesn't restore it. The exception is a clock that's set back by under a minute, which README.md lists among the known limits.
- A moderator who is choosing a rule sees one that a won appeal has ruled out, and is told why it's unavailable.
- The log of removals shows every member whether an appeal is waiting, or else its outcome, who closed it and on what day. It gives the author and the moderators a link to the grounds and the reason.
