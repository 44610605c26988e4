# Notes

## Rules that always hold

### People
- A visitor sees nothing but the sign-in form. Nobody joins without an invitation from a chair.
- A board member sees every campaign, prospect, asker and answer, with what was pledged. They add prospects, and take on those that nobody is asking.
- Only a chair starts, plans, closes or reopens a campaign, invites or disables people, or sees their email addresses. Every chair runs every campaign.
- Disabling or demoting a chair withdraws every unused invitation that they were the last to send, just as withdrawing it by hand does, and whoever did it is told whose they were. Enabling or promoting the sender brings none back.
- Nobody takes, or is invited under, a name that another account has, even a disabled one. Everyone who was ever on the board keeps a name.

### Prospects
- Every prospect is in a campaign, and nobody is put on a campaign's list twice.
- A campaign holds at most 10,000 prospects, answered or not. An addition that would pass that is refused, saying how many more fit. "Add many" then adds none, and the names that it would skip don't count.
- "Add many" saves the names that it was given, with every apostrophe in any column, and nothing from past the third column.
- A prospect has one asker at a time. Nobody but a chair takes them away from their asker, or gives them to someone else.
- Only a prospect's asker or a chair records, corrects or takes back the answer.
- A prospect's details are edited by their asker or a chair. Whoever added them may too, while nobody is asking them and they haven't been asked.
- Nobody removes a prospect while their answer stands. Otherwise a chair may. A member may only if they added the prospect, are their asker now, no pledge or refusal was ever recorded for them, and every note now on them is that member's own.
- While an answer stands, the prospect keeps their asker, even if it's corrected to another answer.
- No change leaves an unanswered prospect newly with an asker who has gone, which means that they're disabled, or their invitation was withdrawn. So when someone goes, their unanswered prospects lose their asker. Taking back an answer frees the prospect too, if the asker is still gone, and the history then has a line for each of the two changes, under the chair's name.

### Private notes
- Only a prospect's asker or a chair reads or writes the notes on them. Nobody else can tell whether there are any, from a button, a message, a refusal, a date such as "Last activity", or the order of a list.
- Notes pass to whoever takes a prospect on. So the notes on a prospect who is free to be taken on say "Anyone on the board who takes them on can read these."
- A note is deleted only by a chair, by its author while they're the asker, or along with its prospect. Nobody but a chair can make another person's note disappear.

### What's saved
- Every change of asker or answer goes in the history, under the name of whoever made it. The history is never rewritten.
- Every prospect has a last activity. It's the time of the newest entry that the reader has on that prospect's page, whether a line of history or a note, and the download gives the same dates as its list. Nothing else is activity, and a deleted note no longer counts.
- A closed campaign's plan, names and answers don't change. Its plan includes "Use spare names and money" and each "Always fill".
- A new or changed name of a prospect, a campaign or a person is refused, as an empty one is, if it has only spaces and characters that can't be seen.
- Everything that an earlier build saved still opens, with nothing lost.

### Counting
- Each pledge fills one place, at the highest level that its amount reaches, whatever was hoped for. At a full level it stays there, as an extra place. Below the lowest level it counts as money, and fills no place.
- A prospect who hasn't answered counts once, at the highest level that the hoped-for amount reaches, or at a lower one that borrows them. They never count higher, and one who has pledged or declined no longer counts as a prospect.
- The names that a level still needs are the open places that it keeps times its prospects per gift, less the names that count there, and never fewer than none.
- No two levels of a campaign have the same amount.
- Without spare names and money, nothing is borrowed, every open place is kept, and "Always fill" changes no figure. So the lower levels may still ask for names after the goal is reached.
- With them, the count follows the steps in README.md. That never raises a level's need, and changes no pledge's place, nor any prospect's hoped-for amount, asker, history or level in the list.
- The board is never told to stop too soon. Once it adds the names asked for, pledged plus likely reaches the goal, or every open place is covered.

## Other rules that a user would notice

### Names
- Two names, of prospects or of people, are the same if they differ only in capitals, in the kind or number of spaces around their words, in a letter's form, as with a ligature, or in invisible marks and fillers, such as U+3164. A filler isn't a space, so "Vera Lee" with one in place of its space is another name. Control characters and blanks such as U+2800 count as spaces.
- All quotation marks and apostrophes, single or double, are one mark, along with U+0060, U+00B4, U+02BB and U+2032. All hyphens, dashes and minus signs are one mark, apart from the soft hyphen, which is invisible. The letters i, I, ı and İ are one letter.
- A missing mark, other accents, periods and the order of words make another name. Names are saved as they were written. To list two people who share a name, add something that tells them apart.
- People can change their own name, and the history then shows the new one on all of their lines. Nobody can be called "Nobody" or "No asker". A withdrawn invitation frees its name.

### Plan
- A gift table needn't add up to the goal. Changing it moves every prospect and pledge to the level that it now reaches.
- A campaign's end date is only a reminder, and may be in the past. Pledges are still taken after it.
- "Use spare names and money" and "Always fill" start unticked, and added and suggested levels are unmarked. The marks are only shown while spare names and money are in use, and are remembered otherwise.
- Leaving or reloading Plan with unsaved changes asks first, and staying keeps them. Added, removed and suggested levels count as changes, and so does either checkbox. The question before closing a campaign warns of them too.
- Plan shows the goal and the levels' amounts with commas when it opens, after saving, and for suggested levels, but not as they're typed. Commas alone are no unsaved change. An amount that's edited is refused if a comma is then out of place, or if the browser's language uses a decimal comma and one is left in.

### Pyramid
- A prospect who is hoped for less than the lowest level counts at no level. The pyramid says how many such prospects and pledges there are.
- Of two levels that tie for the widest gap, the higher is named.
- With spare names and money, the four figures, the bar, the headline and the campaign's card follow that count, and a line under the headline says so. "Has", "to spare" and "Likely from our names" are after borrowing, and "takes" leaves out places that aren't needed. A level that has such places and needs no names says "No more needed".
- Without them, the pyramid of an open campaign that would need fewer names with them tells everyone how many. That count uses the remembered marks.

### Prospects
- "Add many" adds none if one line can't be read, and skips names that are already listed. A typed line can have only one amount, and a comma, colon, semicolon or dash before it isn't part of the name. If any row has text after its third column, even a row that's skipped, the result says "Columns after the third were left out."
- "Last activity" is the last column of Prospects, and is on a phone's cards too. It has the date by the reader's own calendar, written like a follow-up date, and sorts by the exact time. Search and the filters don't look at it. The newest entry is the one that was saved last, even if the server's clock has been set back since an earlier one.
- Anyone on the board can download the list that they see. Its last column is "Last activity", with dates like 2027-03-09. Such a date may be a note's, but nothing else of a note is in it.
- No particular prospect is the spare one. While a level lends names, each of its unanswered prospects' pages says "Listed at the $100,000 level, where 1 spare name counts lower.", with the pyramid's number.
- Where an adder can't remove an unanswered prospect of an open campaign, the page tells them to take the prospect on first if nobody is asking, and that a chair must if they're asking themselves.
- Notes can still be written and deleted in a closed campaign.
- Escape, or a click outside a dialog, asks before it drops what was entered. Cancel doesn't, and nor does a reload or Back. Leaving a half-written note asks too. The answer dialog asks whenever the choice or the typed amount differs from how it opened, even if the amount can't be read. Commas alone are no difference.
