# Enough Names for the Goal

This web app shows a fundraising board where its campaign will run out of people to ask. The chair plans how many gifts are needed at each size, and how many prospects it usually takes to get one. Board members add prospects, take responsibility for asking them, and record their answers. The app draws the campaign as a pyramid, and shows how many more names each level needs.

## Running it
You need Stet, and Node 22.15 or later. Run this in the project's folder:

    ADMIN_EMAIL=you@example.com ADMIN_PASSWORD='a long password' stet run --watch

The app is then at http://127.0.0.1:8081, and that email address and password are the first chair's.

## An example
1. Open http://127.0.0.1:8081, and sign in as `you@example.com` with `a long password`.
2. Press "Start a campaign". Call it `New roof`, give it a goal of `100,000`, and press "Start".
3. Plan opens with six suggested levels. Remove the last three, fill in the others like this, and press "Save the plan".

   | Gift of at least | Gifts needed | Prospects per gift |
   |-|-|-|
   | 50,000 | 1 | 4 |
   | 10,000 | 3 | 3 |
   | 5,000 | 4 | 2 |

4. Open Pyramid. The levels need 1 × 4, 3 × 3 and 4 × 2 names, which is 21 in all.
5. Press "Add a prospect". Enter `Vera`, hoping for `50,000`, tick "I'll ask them myself", and press "Add".
6. Open Prospects, press "Add many", enter these lines, and press "Add them".

       Abe $10,000
       Bea $10,000
       Cy $10,000

   Pyramid now asks for 3, 6 and 8 more names, or 17 in all.
7. Vera gives less than you hoped. Open My asks, press "Record answer" beside her name, enter a pledge of `12,000`, and press "Save".
8. Open Pyramid again. It shows this:

   | Level | Pledged | Names | Still needed |
   |-|-|-|-|
   | $50,000 | 0 of 1 | Has 0, takes 4 | 4 more names |
   | $10,000 | 1 of 3 | Has 3, takes 6 | 3 more names |
   | $5,000 | 0 of 4 | Has 0, takes 8 | 8 more names |

Vera's pledge fills a place at $10,000, and she no longer counts as a prospect, so the top level is back to needing 4 names. Two places are open at $10,000, and Abe, Bea and Cy are enough names for one of them. So $12,000 is pledged, $10,000 is likely from our names, and $78,000 of the goal is out of reach so far. The campaign needs 15 more names.

## Working as a board
A chair invites the board from People. Until mail is set up, each invitation's link is printed in the terminal.

Everyone sees every campaign, with its prospects and pledges. A prospect has one asker at a time, and only that person or a chair can record the answer or read the notes. My asks lists your own prospects, and Board shows who is doing what.

"Add many" takes typed lines, or a spreadsheet's rows with a name, an amount and how you know them.

Prospects shows each name's last activity, and can be sorted by it to find the asks that have gone quiet. A note counts only for those who may read it, so a chair and the asker may see a later date than the rest of the board.

NOTES.md has the rules in full.

## How it counts
Each planned gift is a place. A pledge fills one place, at the highest level that its amount reaches. A prospect who hasn't answered counts as a name at the highest level that the hoped-for amount reaches. An open place is covered when it has a full set of names, which is its level's prospects per gift. "Likely from our names" counts the level's amount for each covered place, and nothing for a part of a set.

### Using spare names and money
Ordinarily each level is counted by itself, and asks for the names that would fill all of its open places. A chair can tick "Use spare names and money" on Plan, and the campaign is then counted like this:

1. **Spare names count lower.** A level's spare names are those beyond what its open places take. From the top down, each level that lacks names borrows them from above, nearest level first. They count at the borrower's amount and odds. This happens once, before the next steps.
2. **"Always fill" levels keep all their places.** The chair marks these on Plan. An open place without a full set of names is uncovered. The money to find is the goal, less the pledges, the covered places, and these levels' uncovered places.
3. **The other levels keep only what that money needs.** From the top down, each keeps as many uncovered places as fit within the money still to find. If some is left, it keeps one more, unless the unmarked levels below, by this same rule, would make up the rest with no more new names than that place needs. Its other uncovered places are "Not needed", and are no gap.
4. **A level needs** the names that would complete the places that it keeps.

Say that $12,000 is left to find, and there are no prospects. A $10,000 place takes 3 names, and a $5,000 place takes 2. One $10,000 place fits. The last $2,000 takes 2 names at $5,000, against 3 for a second $10,000 place, so the board is asked for 3 and 2.

This only changes the counting. Pledges fill the same places, and Prospects lists everyone at their own level.

## Limits
- Amounts are whole US dollars, and a gift table has 1 to 15 levels.
- A campaign holds at most 10,000 prospects. Notes, history and campaigns are unlimited.
- "Add many" takes up to 500 lines at a time. Prospects can only be removed one at a time.
- In "Add many", a typed line's name is whatever comes before its dollar sign. So `Vera US$5,000` adds "Vera US", and `Vera 5,000-$10,000` adds "Vera 5,000" at $10,000.
- "Add many" leaves out any columns after the third. It keeps every apostrophe, including one that the download put before a cell so that a spreadsheet wouldn't run or convert it.
- Using spare names and money needn't find the fewest names possible. It keeps the larger gifts first, even where smaller ones have better odds, and a level may borrow names that would have done more lower down.
- An asker may rename a prospect who has answered. The old name can then be added afresh, with none of its answer or notes, even if they had declined.
- Names that only look alike are different, such as Ann with a Latin A and with a Cyrillic one. So is `nnA` between invisible marks that draw it backward. A member could use either to appear as someone else.
- Board can show two people under one name. That happens if an invitee has a pledge, and their invitation is withdrawn and sent to another address. The pledge stays in the first one's row.
- Disabling an asker counts as activity for their unanswered prospects, even in a closed campaign. So a forgotten ask can look fresh.
- Download needs a wide screen, so a phone doesn't offer it.
- Stet's pages are experimental, and `stet doc KNOWN.pages` lists their known bugs.

## What's proved
`stet prove --thorough` proves what follows. The proofs trust Stet's store and sign-in, and say nothing of a call that panics. How the page reads what's typed, and how it words and draws the results, is only tested.

### Every change
These hold for every change that anyone makes, and the server also checks them as it saves. They don't cover rows that an earlier build saved.
- Nobody but a chair takes a prospect from their asker, or gives one to someone else. A prospect's record has room for only one asker.
- Only the asker or a chair records or changes an answer.
- While an answer stands, the prospect keeps their asker and can't be removed.
- No change to a prospect leaves them unanswered and newly with an asker who is disabled or whose invitation was withdrawn, whether it chooses the asker or takes back an answer. That assumes that whoever makes the change hasn't gone, which is only tested.
- A prospect is edited only by their asker, a chair, or whoever added them while they have no asker and haven't been asked. They're removed only by a chair, or by an adder who is asking them.
- Nobody but a chair makes another person's note disappear, or removes a prospect whose history has a pledge or a refusal.
- Only a chair changes a campaign. A closed one's plan, names and answers don't change.
- No prospect is added to a campaign that doesn't exist, and no campaign is removed while it has any. A person's name is never removed.
- No addition takes a campaign past 10,000 prospects, or goes into one that's already past that.
- Every change to a prospect adds a line to their history, in the name of whoever made it. Each line is true of its change, has that change's time, and is never altered. Its wording is only tested, and so is that a change to several things gets a line about each of them.
- Only the asker or a chair writes notes on a prospect, and the notes go when the prospect does.

### What's accepted
- Taking a prospect on, handing one back and recording an answer are accepted exactly when the campaign is open, the person may do it, and their screen is up to date. So is a chair's choice of asker, which also has to be someone who is still on the board, or nobody. Each saves what was asked, and changes nothing else about that prospect or any other, except that taking back an answer frees the prospect exactly when their asker has gone.
- Removing a prospect is accepted exactly when the campaign is open, no answer stands, the screen is up to date, and the person may do it. A chair may. A member may if they added the prospect, are asking them and wrote every note on them, and no pledge or refusal was ever recorded.
- Who may ask, answer or edit is just as "Every change" says, and no stricter.
- Disabling someone, or withdrawing their invitation, frees all of their unanswered prospects. Disabling or demoting a chair does that for each of their waiting invitees that's found. No other prospect changes. Finding those invitees, and ending their links, is only tested.

For everything else, such as adding or editing a prospect, saving a plan or writing a note, it's only tested that a valid request is accepted, and that what's saved is what was entered.

### The counting
Each pyramid that the server sends is counted from its campaign's saved plan, and from all of that campaign's prospects and no others. It uses spare names and money just when the plan says so. Otherwise no name is borrowed and every open place is kept, whatever is marked. The list of campaigns leaves none out.
- Each pledge is counted once, at the highest level that its amount reaches, or else under them all. The pledged total is the sum of the pledges.
- Before any borrowing, each unanswered prospect is counted once in the same way, by the amount that's hoped for. Nobody who has answered is counted as a prospect.
- The names that a level needs are the fewest that would fill its kept places at its odds, and the campaign needs the sum of those.
- The forecast is the pledged total plus "Likely from our names", which counts a level's amount for each open place that has a full set of names.
- The widest gap is at the level where the most dollars are in kept places that lack a full set of names. There's none exactly when no level needs a name.
- An open campaign is told that its goal is reached exactly when the pledges come to the goal. Short of that, it's told that there are enough names exactly when the forecast comes to the goal. Otherwise it's told the forecast, and any widest gap.
- A share of the goal is rounded down, so it's never 100% too soon.

With spare names and money in use:
- No prospect is lost, counts twice, or counts above the level that their hoped-for amount reaches. The pledges stay where they were.
- A level lends only what it can spare, and borrows only what it lacks. Higher levels borrow first, nearer ones lend first, and no name stays spare above a level that lacks one.
- An "Always fill" level keeps all its places.
- Once the board adds the names asked for, at the levels that ask, pledged plus likely reaches the goal, or every open place is covered.
- No level needs more names than it would without spare names and money.
- An unmarked level asks for names only if the pledges and kept places would miss the goal with one place fewer there.

Which of the places that could make up the goal are kept, as step 3 above chooses them, is only tested. So is the line that says how many names a campaign would need with spare names and money.

Each column of the board's table comes to the campaign's own figure, whoever has left. That each name and pledge is in the right person's row is only tested.

### Last activity
- The time that the server sends with each prospect is that of their newest line of history, or of a newer note on them if the reader is a chair or their asker. Newest means saved last.
- Every prospect that this build saves has a history, and so a last activity.

That a note is saved with the right time is only tested. So are the reader's calendar, the sorting, and that the download has the list's dates.

### Private notes
- A prospect's notes are given only to a chair, or to whoever is their asker at the time. So any member can read the notes on a free prospect by taking them on.
- Whatever anyone else looks up, they get the same reply or refusal whether or not there are notes, and whatever the notes say. That includes the list with its last activity.

That covers each query that a member can call today, as listed in src/privacy.stet, apart from fetching the accounts for the board's table. That the reply to a change gives away no note is only tested. Nothing checks how long a reply takes, or when an open page hears of a change.

## What's checked at run time
- Nobody is listed twice, which a rule checks on every save. Which names count as the same is only tested, against Unicode's tables of quotation marks, dashes, capitals and forms.
- Nobody is given a name that another account has, which a rule checks on every save.
- No new or changed name is blank, which a rule checks on every save. Which characters can't be seen is only tested.
- A gift table has 1 to 15 levels, of different amounts, which its type checks.
- Only an uncovered place is ever "Not needed", which the type of a counted level checks.

## What's only tested
`stet test --thorough --scripts` runs the tests, which cover the rest.
- src/scenes/model.tests plays generated steps on the server and on a plain model. It compares the list of prospects, the rows of the board's table, each reader's last activity, the pyramid and each refusal.
- share/spare.tests compares which places are kept with a plain model. It tries generated gift tables, with every goal from one that's reached to one that's beyond the plan.
- src/scenes/people_model.tests compares whose invitations go with a chair against a plain model, over generated steps.
- src/pasting.tests compares what "Add many" saves with what it was given, over generated lists.
- What the page shows is compared with answers that were worked out by hand, including the example above. Nothing about the screens is proved, though the compiler checks that each of Stet's plain dialogs is drawn through `FormDialog`. src/scenes/typing.tests tries each control of each of those.
- Tests show that visitors and people who have left get nothing, and that only a chair manages people or sees their email addresses.
- Tests show that an addition which fits is accepted, and that a refusal says how many more fit. Others check the suggested gift table and the pyramid's stones.
- Races are tried in a sample of their possible orders. The tests also try screens that are out of date, lost replies, crashes, and a campaign of 10,000 names on the built server.

## Reading the code
- share/ has the arithmetic, in gift_table.stet, pyramid.stet, spare.stet and outlook.stet. The lemmas for spare.stet are in share/proofs/.
- src/ is the server. state.stet has the saved data, rules.stet has the rules that every change follows, and naming.stet compares names. access.stet and permissions.stet say who may do what.
- src/scenes/ tests the page as several people, and src/helpers/ has what the tests share.
- site/ is the page, which starts in site/src/app.stet.

The page uses Stet's look, data tables, dialogs, menus, toasts, tooltips and icons. It leaves out three parts that might fit. The plan's levels are a form's rows and not a data table's grid, since they're added, removed and saved together. A campaign's sections are links and not tabs, since each has an address. The asker is chosen from a menu and not a combobox, since a board is small. The server splits a pasted list itself, in src/sheet.stet, since the data table's reader drops some apostrophes.

## Putting it online
For a hosting service, run `stet release --verify --target x86_64-linux-gnu` and then `stet deploy docker`, which adds a Dockerfile and out/backup. Ship everything in out/, and give it these settings. `stet doc DEPLOY BACKUPS` has the rest.
- HOST=0.0.0.0 serves other machines, and PORT is 8080 by default. HOSTS lists the names that people call it by, separated by commas, such as notes.example.com or a router's nas.lan or nas.fritz.box. The server refuses any other, apart from an address or a local name such as localhost.
- STET_BEHIND_PROXY=https says that a proxy in front of it handles TLS. With no proxy, as on a local network, set it to `none`. Passwords and cookies then travel unencrypted.
- DATA is the folder that it saves in, which has to be on a disk that lasts. After the first start, set DATA_THERE=1, so that it won't start empty if that disk is missing. Back it up with `out/backup --from FOLDER --to NEW_FOLDER`, and never with cp.
- ADMIN_EMAIL and ADMIN_PASSWORD add a chair, who is called Chair, or Chair 2 if that's taken, until they change that under Your account. The server starts without them, but a new one then has nobody who can sign in. Chairs can demote or disable each other. Use an address that's yours, since its mail can reset the password. If no chair can sign in, a new address adds another.
- SMTP is the mail relay's HOST:PORT, and SMTP_LOGIN is user:password@HOST if it needs a login. MAIL_FROM is the sender's address, and SITE_URL is where a mail's links lead.

## Upgrading
This build opens everything that an earlier one saved. Back up first anyway, since you may not be able to go back. A build from before invitations had a sender won't start once one has been saved, and a build from before "Use spare names and money" refuses campaigns that were saved with its fields.

The proofs don't cover what an earlier build saved, and some of it may break today's rules:
- An old invitation has no known sender, so it isn't withdrawn when its chair is disabled or demoted. Look for Invited under People when a chair goes. Sending it again gives it a sender.
- An unanswered prospect may have an asker who has gone. They stay that way until a chair chooses another.
- A campaign that has over 10,000 prospects keeps them, and takes no more.
- Two prospects may have names that now count as the same. Both stay until one is renamed or removed. Two people likewise keep one name until either changes it.
- A name that can't be seen stays until someone changes it.
