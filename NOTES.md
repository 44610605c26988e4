# Notes

## Open questions
The brief leaves these open. Each says what the app does until the owner decides otherwise.

- **Should a chair be able to remove many prospects at once?** They can't. So a campaign that one member has filled is cleared a name at a time, and one that already has some 100,000 long names still can't show its list.
- **Should every character that makes a name blank also be ignored when names are compared?** Control characters and a few blank symbols, such as braille's U+2800, aren't. So "Vera" followed by one can be listed beside "Vera".
- **Should a reload or Back ask first while a dialog is half filled in?** It doesn't. After a reload of Add many, the page only quotes what was typed.

## Rules that always hold

### Who may see and do what
- A visitor sees nothing but the sign-in form. Nobody joins without an invitation from a chair.
- A board member sees every campaign, prospect, asker and answer, with what was pledged. They add prospects, and take on those that nobody is asking.
- Only a chair starts, plans, closes or reopens a campaign, invites or disables people, or sees their email addresses.
- Every chair runs every campaign.
- Disabling or demoting a chair withdraws every unused invitation that they sent, just as withdrawing it by hand does, and whoever did it is told whose they were. An invitation belongs to the chair who sent it last. Enabling or promoting the sender brings none back. People who have joined stay, and so do invitations that have no known sender.
- Nobody takes, or is invited under, a name that another account has, even a disabled one. Two people whom an earlier build gave one name keep it until one of them changes it.
- Only a prospect's asker or a chair reads or writes the notes on them. Nobody else can tell whether there are any, from a button, a message or a refusal.
- Notes pass to whoever takes a prospect on. So the notes on a prospect who is free to be taken on say "Anyone on the board who takes them on can read these."

### Asking
- A prospect has one asker at a time.
- Nobody but a chair takes a prospect away from their asker, or gives one to someone else.
- Only a prospect's asker or a chair records, corrects or takes back the answer.
- A prospect who has answered keeps their asker, and can't be removed.
- A prospect's details are edited by their asker or a chair. Whoever added them may too, while nobody is asking them and they haven't been asked.
- A prospect is removed by a chair. A member removes one only if they added them, are their asker now, no pledge or refusal was ever recorded for them, and every note now on them is that member's own.
- Nobody but a chair can make another person's note disappear, or remove a prospect who has ever answered.
- Nobody is put on a campaign's list twice. A pair that an earlier build let in stays until one is renamed or removed.
- A campaign holds at most 10,000 prospects, answered or not. An addition that would pass that is refused, saying how many more fit. Add many then adds none, and the names that it would skip don't count. A campaign that's already over the limit keeps its names and takes no more.
- Every change of asker or answer goes in the history, under the name of whoever made it. The history is never rewritten.
- A closed campaign's plan, names and answers don't change.
- A new or changed name of a prospect, a campaign or a person is refused, as an empty one is, if it has only spaces and characters that can't be seen. One that's already saved stays until someone changes it.
- Every prospect is in a campaign, and everyone who was ever on the board keeps a name.
- Everything that an earlier build saved still opens, with nothing lost.

### Counting
- Each pledge fills one place, at the highest level that its amount reaches, whatever was hoped for.
- A pledge at a full level stays there, as an extra place. So the lower levels may still ask for names after the goal is reached.
- A pledge below the lowest level counts as money, and fills no place.
- A prospect who hasn't answered counts once, at the highest level that the hoped-for amount reaches.
- A prospect who has pledged or declined no longer counts as a prospect. So one who gives less than hoped fills a lower level, and reopens the gap above.
- The names that a level still needs are its open places times its prospects per gift, less its prospects, and never fewer than none.
- No two levels of a campaign have the same amount.

## Other rules that a user would notice
- Amounts are whole US dollars.
- Two names are the same if they differ only in capitals, in the kind or number of spaces around their words, in the style of a quotation mark or a dash, in a letter's form, as with a ligature, or in invisible marks and fillers, such as U+3164. Accents, periods and the order of words count. To list two people who share a name, add something that tells them apart.
- When someone is disabled, or their invitation is withdrawn, their unanswered prospects lose their asker. Their pledges stay theirs.
- A gift table has 1 to 15 levels, and needn't add up to the goal. Changing it moves every prospect and pledge to the level that it now reaches.
- A prospect who is hoped for less than the lowest level counts at no level. The pyramid says how many such prospects and pledges there are.
- "Likely from our names" counts a level's amount for each open place that has a full set of prospects. A part of a set counts for nothing, and spare names don't help another level.
- The widest gap is at the level where the most planned dollars have neither a pledge nor a full set of names. A tie goes to the higher level.
- A campaign's end date is only a reminder, and may be in the past. Pledges are still taken after it.
- "Add many" takes up to 500 lines. It adds none if one can't be read, and skips names that are already listed. A typed line can have only one amount, and a comma, colon, semicolon or dash before it isn't part of the name.
- Where an adder can't remove an unanswered prospect of an open campaign, the page tells them to take the prospect on first if nobody is asking, and that a chair must if they're asking themselves.
- A note is deleted only by a chair, by its author while they're the asker, or along with its prospect. Notes can still be kept in a closed campaign.
- Escape, or a click outside a dialog, asks before it drops what was entered. Cancel doesn't. Leaving a half-written note asks too.
- Leaving or reloading Plan with unsaved changes asks first, and staying keeps them. Added, removed and suggested levels count as changes. The question before closing a campaign warns of them too.
- Anyone on the board can download the list that they see. It has no notes in it.
- People can change their own name, and the history then shows the new one on all of their lines. Nobody can be called "Nobody" or "No asker". A withdrawn invitation frees its name.
