# Notes

## Open questions
There are none.

## Rules that always hold

### Who may see and do what
- A visitor sees nothing but the sign-in form. Nobody joins without an invitation from a chair.
- A board member sees every campaign, prospect, asker and answer, with what was pledged. They add prospects, and take on those that nobody is asking.
- Only a chair starts, plans, closes or reopens a campaign, invites or disables people, or sees their email addresses.
- Every chair runs every campaign.
- Disabling or demoting a chair withdraws every unused invitation that they sent, just as withdrawing it by hand does, and whoever did it is told whose they were. An invitation belongs to the chair who sent it last. Enabling or promoting the sender brings none back. People who have joined stay, and so do invitations that have no known sender.
- Nobody takes, or is invited under, a name that another account has, even a disabled one. Two people whom an earlier build gave one name keep it until one of them changes it.
- Only a prospect's asker or a chair reads or writes the notes on them. Nobody else can tell whether there are any, from a button, a message, a refusal, a date or the order of a list.
- Notes pass to whoever takes a prospect on. So the notes on a prospect who is free to be taken on say "Anyone on the board who takes them on can read these."

### Asking
- A prospect has one asker at a time.
- Nobody but a chair takes a prospect away from their asker, or gives one to someone else.
- Only a prospect's asker or a chair records, corrects or takes back the answer.
- While an answer stands, the prospect keeps their asker, even one who has gone, and can't be removed.
- No change leaves an unanswered prospect newly with an asker who has gone, which means that they're disabled, or their invitation was withdrawn.
- A prospect's details are edited by their asker or a chair. Whoever added them may too, while nobody is asking them and they haven't been asked.
- A prospect is removed by a chair. A member removes one only if they added them, are their asker now, no pledge or refusal was ever recorded for them, and every note now on them is that member's own.
- Nobody but a chair can make another person's note disappear, or remove a prospect who has ever answered.
- Nobody is put on a campaign's list twice. A pair that an earlier build let in stays until one is renamed or removed.
- A campaign holds at most 10,000 prospects, answered or not. An addition that would pass that is refused, saying how many more fit. Add many then adds none, and the names that it would skip don't count. A campaign that's already over the limit keeps its names and takes no more.
- "Add many" saves the names that it was given, with every apostrophe in any column, and nothing from past the third column.
- Every change of asker or answer goes in the history, under the name of whoever made it. The history is never rewritten.
- A closed campaign's plan, names and answers don't change.
- A new or changed name of a prospect, a campaign or a person is refused, as an empty one is, if it has only spaces and characters that can't be seen. One that's already saved stays until someone changes it.
- Every prospect is in a campaign, and everyone who was ever on the board keeps a name.
- Everything that an earlier build saved still opens, with nothing lost.

### Last activity
- Every prospect has a last activity, and it's the time of something that really happened to that prospect.
- It's the time of the newest entry that the reader has on that prospect's page: a line of history, or a note if they may read the notes. Nothing else is activity, and a deleted note no longer counts.
- A note counts toward "Last activity" only for someone who may read it.
- The download gives the same dates as the list that it came from.

### Counting
- Each pledge fills one place, at the highest level that its amount reaches, whatever was hoped for.
- A pledge at a full level stays there, as an extra place. So the lower levels may still ask for names after the goal is reached, unless spare names and money are used.
- A pledge below the lowest level counts as money, and fills no place.
- A prospect who hasn't answered counts once, at the highest level that the hoped-for amount reaches, or at a lower one that borrows them. They never count higher.
- A prospect who has pledged or declined no longer counts as a prospect. So one who gives less than hoped fills a lower level, and reopens the gap above.
- The names that a level still needs are the open places that it keeps times its prospects per gift, less the names that count there, and never fewer than none.
- No two levels of a campaign have the same amount.

### Using spare names and money
- The choice, and each level's "Always fill", are part of the plan, under all its rules. With the choice off, nothing is borrowed, every open place is kept, and the marks change no figure.
- A level's spare names are those beyond what its open places take. From the top down, each level that lacks names borrows as many as it lacks from the spare ones above it, nearest level first. They count at the borrower's amount and odds. Borrowing happens once, before any place is dropped.
- An open place without a full set of names is uncovered. An "Always fill" level keeps all its places. The money to find is the goal, less the pledges, the covered places, and those levels' uncovered places.
- From the top down, each other level keeps as many uncovered places as fit within the money still to find. If money is left and it has another, it keeps that too, unless the unmarked levels below, by this same rule, would make up the rest with no more new names than that place needs. The rest are "Not needed", and are no gap.
- The board is never told to stop too soon. Once it adds the names asked for, pledged plus likely reaches the goal, or every open place is covered.
- Turning the choice on never raises a level's need.
- The choice only changes the counting. Pledges fill the same places, and every prospect keeps their hoped-for amount, asker, history and level in the list.

## Other rules that a user would notice
- Amounts are whole US dollars.
- Two names, of prospects or of people, are the same if they differ only in capitals, in the kind or number of spaces around their words, in a letter's form, as with a ligature, or in invisible marks and fillers, such as U+3164. All quotation marks and apostrophes, single or double, are one mark, along with U+0060, U+00B4, U+02BB and U+2032. All hyphens, dashes and minus signs are one mark, apart from the soft hyphen, which is invisible. The letters i, I, ı and İ are one letter. A filler is ignored, and isn't a space, so "Vera Lee" with one in place of its space is another name. Control characters and blanks such as U+2800 count as spaces. A missing mark, other accents, periods and the order of words count. Names are saved as they were written. To list two people who share a name, add something that tells them apart.
- When someone is disabled, or their invitation is withdrawn, their unanswered prospects lose their asker. Their pledges and refusals stay theirs, even when one answer is corrected to another. Taking such an answer back frees the prospect, unless the asker has been enabled again. The history then has a line for each of the two changes, under the chair's name.
- A gift table has 1 to 15 levels, and needn't add up to the goal. Changing it moves every prospect and pledge to the level that it now reaches.
- A prospect who is hoped for less than the lowest level counts at no level. The pyramid says how many such prospects and pledges there are.
- "Likely from our names" counts a level's amount for each open place that has a full set of names, after any borrowing. A part of a set counts for nothing.
- The widest gap is at the level where the most planned dollars have neither a pledge nor a full set of names, leaving out places that aren't needed. A tie goes to the higher level.
- "Use spare names and money" and "Always fill" start unticked, and added and suggested levels are unmarked. Marks are remembered while the choice is off, but are only shown while it's on.
- With the choice on, the four figures, the bar, the headline and the campaign's card follow that count, and a line under the headline says so. "Has" and "to spare" are after borrowing, and "takes" leaves out places that aren't needed. A level that has such places and needs no names says "No more needed".
- No particular prospect is the spare one. While a level lends names, each of its unanswered prospects' pages says "Listed at the $100,000 level, where 1 spare name counts lower.", with the pyramid's number.
- With the choice off, the pyramid of an open campaign that would need fewer names with it on tells everyone how many. That count uses the remembered marks.
- A campaign's end date is only a reminder, and may be in the past. Pledges are still taken after it.
- "Add many" takes up to 500 lines. It adds none if one can't be read, and skips names that are already listed. A typed line can have only one amount, and a comma, colon, semicolon or dash before it isn't part of the name. If any row has text after its third column, even a row that's skipped, the result says "Columns after the third were left out."
- Where an adder can't remove an unanswered prospect of an open campaign, the page tells them to take the prospect on first if nobody is asking, and that a chair must if they're asking themselves.
- There's no bulk removal, so prospects are removed one at a time.
- A note is deleted only by a chair, by its author while they're the asker, or along with its prospect. Notes can still be kept in a closed campaign.
- Escape, or a click outside a dialog, asks before it drops what was entered. Cancel doesn't, and nor does a reload or Back. Leaving a half-written note asks too. The answer dialog asks whenever the choice or the typed amount differs from how it opened, even if the amount can't be read. Commas alone are no difference.
- Leaving or reloading Plan with unsaved changes asks first, and staying keeps them. Added, removed and suggested levels count as changes, and so does either checkbox. The question before closing a campaign warns of them too.
- Plan shows the goal and the levels' amounts with commas when it opens, after saving, and for suggested levels. Commas alone are no unsaved change. What's being typed is left as it is. An amount that's edited is refused if a comma is then out of place, or if the browser's language uses a decimal comma and one is left in.
- "Last activity" is the last column of Prospects, and is on a phone's cards too. It has the date by the reader's own calendar, written like a follow-up date, and sorts by the exact time. Search and the filters don't look at it.
- The newest entry is the one that was saved last, even if the server's clock has been set back since an earlier one.
- Anyone on the board can download the list that they see. Its last column is "Last activity", with dates like 2027-03-09. Such a date may be a note's, but nothing else of a note is in it.
- People can change their own name, and the history then shows the new one on all of their lines. Nobody can be called "Nobody" or "No asker". A withdrawn invitation frees its name.
