# Reviews

## 2027-01-08, at d57dab8
Two small bugs. I found no lost saved data, no wrong sum or date, and no way to read a hidden note.

### What I tried
All on the built server, by its calls and in Chromium.
- **Last activity:** hidden notes, a closed campaign, three time zones, sorting within one second, search, the download and a phone's cards. Another's note doesn't wake a member's open page. I didn't move the server's clock, or open an earlier build's data.
- **Plan:** commas in English, German and French browsers, reloading mid-edit, two chairs changing, suggesting and removing levels at once, and the largest table.
- **Counting:** 600 drawn campaigns with spare names and money all matched a model of the rule that I wrote in Python.
- **People and races:** a stranger, a disabled or demoted chair's invitations, two chairs disabling each other, three people adding and taking on one name at once, and double clicks.
- **Text and size:** about 30 odd pastes, names that look alike, and formulas in the download. I gave one member 10,000 prospects with a note each, disabled them, and killed and restarted the server.

### Bugs, worst first
1. **A prospect can be listed twice under names that NOTES.md calls the same.**
   - Input: in one campaign, Ann adds `Robert "Bob" Lee` and Bo adds `Robert „Bob“ Lee`, each for $50,000 with "I'll ask them myself".
   - Right: Bo is refused, as he is for `Robert “Bob” Lee`. Names that differ only in capitals, or in the style of a quotation mark or a dash, are the same, and nobody is put on the list twice.
   - Seen: both are added, with different askers, and the pyramid counts two names. These pairs get in too:
     - `Robert "Bob" Lee`, and `Robert 'Bob' Lee` or `Robert «Bob» Lee`
     - `O'Brien`, and `O´Brien` (U+00B4), `O′Brien` (U+2032) or `O‛Brien` (U+201B)
     - `Ann-Lee`, and `Ann−Lee` (U+2212) or `Ann﹘Lee` (U+FE58)
     - `Ayşe Işık` and `AYŞE IŞIK`, or `İpek` and `ipek`
2. **The answer dialog drops some entries without asking.**
   - Input: on an unanswered prospect, press "Record answer". Choose "They declined", or type a pledge that the field can't read, such as `$25,000`, `25,000.00` or `2500.50`. Then press Escape, or click outside.
   - Right: "Discard what you've entered?", since NOTES.md says that either one asks before it drops what was entered. It does ask for a pledge of `25,000`, and Edit asks for `$25,000`.
   - Seen: the dialog closes with no question or message. The entry is gone, and no answer is recorded.

### For the owner to decide
1. **A member can appear as someone else.** Bo renames himself `nnA` between U+202E and U+202C, which reverse how it's drawn. His lines of history then read "Ann recorded a pledge of $12,000 from Vera." `Аnn` with a Cyrillic А is accepted too. NOTES.md doesn't call these the same name, and it takes intent.
2. **Spare names and money can ask for names when there are enough.** Take a goal of $10,000, one $10,000 place at 10 names, two $5,000 places at 2 names each, and four prospects at $10,000. The pyramid asks for 6 more names, with $0 likely, though those four would cover both $5,000 places. This follows the rule, and README.md warns of it.
3. **Commas make an amount on Plan awkward to edit.** Typing a 0 after `500,000`, or a 1 before it, is refused with "Enter a whole number.", which doesn't point to the comma. In a German or French browser, even changing it to `600,000` is refused. Nothing wrong was saved.
4. **An ask that's kept up only in notes looks quiet to other members.** This is NOTES.md's open question. The opposite happens too: disabling an asker gives their unanswered prospects today's date, even in a closed campaign, so a forgotten ask looks fresh.
5. **A phone has no Download button,** though NOTES.md says that anyone on the board can download the list.
6. **Add many reads `Vera US$5,000` as a prospect called "Vera US",** with no warning.
