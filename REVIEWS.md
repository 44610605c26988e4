# Reviews

## 2027-01-08, at d57dab8
Two small bugs. I found no lost saved data, no wrong sum or date, and no way to read a hidden note.

### What I tried
All on the built server, by its calls and in Chromium.
- **Last activity:** hidden notes, a closed campaign, three time zones, sorting within one second, search, the download and a phone's cards. Another's note doesn't wake a member's open page. I didn't move the server's clock, or open an earlier build's data.
- **Plan:** commas in English, German and French browsers, reloading mid-edit, two chairs changing, suggesting and removing levels at once, and the largest table.
- **Counting:** 600 drawn campaigns with spare names and money all matched a model of the rule that I wrote in Python.
- **People and races:** a stranger, a disabled or demoted chair's invitations, two chairs disabling each other, three people adding and taking on one name at once, and double clicks.
- **Text and size:** about 30 odd pastes, names that look alike, and formulas in the download. I gave one member 10,000 prospects with a note each, disabled them, and killed and restarted the server.

### Bugs, worst first
1. **A prospect can be listed twice under names that NOTES.md calls the same.**
   - Input: in one campaign, Ann adds `Robert "Bob" Lee` and Bo adds `Robert „Bob“ Lee`, each for $50,000 with "I'll ask them myself".
   - Right: Bo is refused, as he is for `Robert “Bob” Lee`. Names that differ only in capitals, or in the style of a quotation mark or a dash, are the same, and nobody is put on the list twice.
   - Seen: both are added, with different askers, and the pyramid counts two names. These pairs get in too:
     - `Robert "Bob" Lee`, and `Robert 'Bob' Lee` or `Robert «Bob» Lee`
     - `O'Brien`, and `O´Brien` (U+00B4), `O′Brien` (U+2032) or `O‛Brien` (U+201B)
     - `Ann-Lee`, and `Ann−Lee` (U+2212) or `Ann﹘Lee` (U+FE58)
     - `Ayşe Işık` and `AYŞE IŞIK`, or `İpek` and `ipek`
2. **The answer dialog drops some entries without asking.**
   - Input: on an unanswered prospect, press "Record answer". Choose "They declined", or type a pledge that the field can't read, such as `$25,000`, `25,000.00` or `2500.50`. Then press Escape, or click outside.
   - Right: "Discard what you've entered?", since NOTES.md says that either one asks before it drops what was entered. It does ask for a pledge of `25,000`, and Edit asks for `$25,000`.
   - Seen: the dialog closes with no question or message. The entry is gone, and no answer is recorded.

### For the owner to decide
1. **A member can appear as someone else.** Bo renames himself `nnA` between U+202E and U+202C, which reverse how it's drawn. His lines of history then read "Ann recorded a pledge of $12,000 from Vera." `Аnn` with a Cyrillic А is accepted too. NOTES.md doesn't call these the same name, and it takes intent.
2. **Spare names and money can ask for names when there are enough.** Take a goal of $10,000, one $10,000 place at 10 names, two $5,000 places at 2 names each, and four prospects at $10,000. The pyramid asks for 6 more names, with $0 likely, though those four would cover both $5,000 places. This follows the rule, and README.md warns of it.
3. **Commas make an amount on Plan awkward to edit.** Typing a 0 after `500,000`, or a 1 before it, is refused with "Enter a whole number.", which doesn't point to the comma. In a German or French browser, even changing it to `600,000` is refused. Nothing wrong was saved.
4. **An ask that's kept up only in notes looks quiet to other members.** This is NOTES.md's open question. The opposite happens too: disabling an asker gives their unanswered prospects today's date, even in a closed campaign, so a forgotten ask looks fresh.
5. **A phone has no Download button,** though NOTES.md says that anyone on the board can download the list.
6. **Add many reads `Vera US$5,000` as a prospect called "Vera US",** with no warning.

## 2027-01-08, second review, at 6b8ab47
One small bug. The code hasn't changed since the review above, so its findings stand, and I looked where it didn't.

### What I tried
All on the built server, by its calls and in Chromium.
- **Earlier builds:** data saved at 8cbd79b, 9331fa5 and e0870de opened whole, with real dates, and with sessions and invitations that still worked. Blank and doubled names from then could still be edited.
- **The store:** five kills during 3,142 additions by three people lost none. A second server on the folder, a changed byte and a missing file were refused. A log that was cut short opened up to the cut, with a warning.
- **Accounts and mail:** used, replaced and disabled links, a changed password, a link opened in another's browser, and a request from another site. I demoted and disabled people with notes on screen. A mail relay was down, deferred one address and refused another, across a restart.
- **Slow and lost replies:** a note, a campaign and a paste were each saved once, even across a restart. I also typed during a save, lost a prospect or closed the campaign mid-edit, and edited and answered as two people at once.
- **The page's own counting:** about 80 drawn campaigns agreed with the server's count on the stones, the names needed and the line about what spare names would save.
- **Text and size:** 30 more pastes, 15 ways to write an amount in seven languages, search and sorting with accents, Board's links for odd names, HTML in names, and 320-pixel screens. With 10,000 prospects, 3,000 asks and 3,000 notes on one name, the slowest screen opened in about 2 s.
- **Not tried:** moving the built server's clock, and out/backup, which this machine's toolchain doesn't supply.

### Bugs
1. **Add many drops an apostrophe from the start of a name, and so can list a prospect twice.**
   - Input: Ann adds `'Iolani School` for $50,000 by "Add a prospect", with "I'll ask them myself". Bo types `'Iolani School $50,000` in Add many. Both use the keyboard's plain apostrophe.
   - Right: nothing is added, and Bo reads "Already on the list: 'Iolani School." The names are identical, and NOTES.md says that Add many skips names that are already listed. "Add a prospect" does refuse him.
   - Seen: `Iolani School` is added, with no warning. Bo takes it on, so the school has two askers, and the $50,000 level says "Has 2".
   - Names that aren't yet listed are changed too. The typed lines `'t Hooft $500`, `'89 Reunion Fund $5,000` and `'Bud' Jones $600` save `t Hooft`, `89 Reunion Fund` and `Bud' Jones`.
   - In a spreadsheet's row, `'Iolani School` is kept, but `'89 Fund` becomes `89 Fund`, and `'78 classmate` in the third column becomes `78 classmate`.

### For the owner to decide
1. **Taking back an answer can leave the ask with someone who has gone.** Cy records that Vera declined, and is later disabled. A chair corrects the answer to "They're thinking it over". Vera counts at $50,000 again, with Cy as her asker, and nothing on her page, Prospects or Board says that he has left. Bo's My asks says "Nobody is waiting for an asker.", and taking her on is refused with "Cy is the one asking Vera." It's the same after a withdrawn invitation. A chair can choose another asker, but isn't prompted to. NOTES.md frees a leaver's prospects only at the time that they leave.
2. **Add many shows a spreadsheet's further columns to the whole board.** The dialog mentions three columns, but any others are joined onto "How we know them" without a word. A row of `Walt`, `5000`, `Neighbor` and `Is ill, ask gently` shows everyone "Neighbor Is ill, ask gently". A row of the app's own download, pasted into a new campaign, gives "Rotary Pledged 25000 25000 Ann 2027-01-08".
3. **Renaming gets round the rule that only a chair removes a prospect who has answered.** Bo records that Yuri declined, and a chair notes "Do not contact". Bo renames him Zoe, hoped for $5. Yuri can then be added afresh, with no refusal or note. The new line of history says only "Bo edited the details of Zoe.", though the older lines on that page still name Yuri.
4. **Board can show two people under one name.** A chair records a pledge for the invited Wanda's prospect, withdraws her invitation, and invites Wanda at another address. Board then has two rows called Wanda, and the pledge stays in the row of the one who never joined. This follows NOTES.md, but it's just what correcting a mistyped address does.
5. **A range on a typed line can become part of the name.** `Vera 5,000-$10,000` adds "Vera 5,000" at $10,000, with no warning. `Vera $5,000-$10,000` is refused.
