# Enough Names for the Goal

A gift table for a fundraising board. The chair plans how many gifts are needed at each size, and how many prospects it takes to get one. Board members add prospects, take them on, keep private notes and record the answers. The app draws each campaign as a pyramid, and shows how many more names each level needs. NOTES.md has the rules.

    ADMIN_EMAIL=you@example.com ADMIN_PASSWORD='a long password' stet run --watch

Open http://127.0.0.1:8081 and sign in with those, as the first chair. Start a campaign, and invite the board from People. Until mail is set up, each invitation's link is printed in the terminal. The server starts without those settings too, but then nobody can sign in. It takes Node 22.15 or later to run this way, or to test.

Disabling or demoting a chair withdraws the unused invitations that they sent. Invitations from before the app recorded this have no known sender, and stay until they're withdrawn by hand, so look for Invited under People when a chair goes. Sending one again gives it a sender.

Taking back an answer frees the prospect if their asker is disabled, or had their invitation withdrawn. Prospects whom an earlier build left with such an asker stay that way until a chair chooses another.

A campaign holds at most 10,000 prospects. One that already had more keeps them, and takes no more. Notes, history and campaigns are unlimited.

"Add many" takes typed lines, or a spreadsheet's rows with a name, an amount and how you know them. It leaves out any further columns, and says so if they had text. It keeps every apostrophe, including one that the download put before a cell so that a spreadsheet wouldn't run or convert it.

Prospects shows each name's last activity, and can be sorted by it to find the asks that have gone quiet. A note counts only for those who may read it, so a chair and the asker may see a later date than the rest of the board.

## Limits
- In "Add many", a typed line's name is whatever comes before its dollar sign. So `Vera US$5,000` adds "Vera US".
- An asker may rename a prospect who has answered.
- Names that only look alike are different, such as Ann with a Latin A and with a Cyrillic one.
- Download needs a wide screen.

## Using spare names and money
Ordinarily each level is counted by itself, and asks for the names that would fill all of its open places. A chair can tick "Use spare names and money" on Plan, and the campaign is then counted like this:

1. **Spare names count lower.** A level's spare names are those beyond what its open places take. From the top down, each level that lacks names borrows them from above, nearest level first. They count at the borrower's amount and odds. This happens once, before the next steps.
2. **"Always fill" levels keep all their places.** An open place without a full set of names is uncovered. The money to find is the goal, less the pledges, the covered places, and these levels' uncovered places.
3. **The other levels keep only what that money needs.** From the top down, each keeps as many uncovered places as fit within the money still to find. If some is left, it keeps one more, unless the unmarked levels below, by this same rule, would make up the rest with no more new names than that place needs. Its other uncovered places are "Not needed".
4. **A level needs** the names that would complete the places that it keeps.

Say that $12,000 is left to find, and there are no prospects. A $10,000 place takes 3 names, and a $5,000 place takes 2. One $10,000 place fits. The last $2,000 takes 2 names at $5,000, against 3 for a second $10,000 place, so the board is asked for 3 and 2.

**This count needn't find the fewest names possible.** It keeps the larger gifts first, even where smaller ones have better odds, and a level may borrow names that would have done more lower down. Only the counting changes: pledges fill the same places, and Prospects lists everyone at their own level.

## What's proved
`stet prove --thorough` proves what follows. The proofs trust Stet's store and sign-in, and say nothing of a call that panics. How the page reads what's typed, and how it words and draws the results, is only tested.

### Every change
These hold for every change that anyone makes, and the server also checks them as it saves. They don't cover rows that an earlier build saved.
- Nobody but a chair takes a prospect from their asker, or gives one to someone else. A prospect's record has room for only one asker.
- Only the asker or a chair records or changes an answer.
- While an answer stands, the prospect keeps their asker and can't be removed.
- No change to a prospect leaves them unanswered and newly with an asker who is disabled or whose invitation was withdrawn, whether it chooses the asker or takes back an answer. That assumes that whoever makes the change hasn't gone, which is only tested.
- A prospect is edited only by their asker, a chair, or whoever added them while they have no asker and haven't been asked. They're removed only by a chair, or by an adder who is asking them.
- Nobody but a chair makes another person's note disappear, or removes a prospect whose history has a pledge or a refusal.
- Only a chair changes a campaign. A closed one's plan, names and answers don't change.
- No prospect is added to a campaign that doesn't exist, and no campaign is removed while it has any. A person's name is never removed.
- No addition takes a campaign past 10,000 prospects, or goes into one that's already past that.
- Every change to a prospect adds a line to their history, in the name of whoever made it. Each line is true of its change, has that change's time, and is never altered. Its wording is only tested, and so is that a change to several things gets a line about each of them.
- Only the asker or a chair writes notes on a prospect, and the notes go when the prospect does.

### What's accepted
- Taking a prospect on, handing one back and recording an answer are accepted exactly when the campaign is open, the person may do it, and their screen is up to date. So is a chair's choice of asker, which also has to be someone who is still on the board, or nobody. Each saves what was asked, and changes nothing else about that prospect or any other, except that taking back an answer frees the prospect exactly when their asker has gone.
- Removing a prospect is accepted exactly when the campaign is open, no answer stands, the screen is up to date, and the person may do it. A chair may. A member may if they added the prospect, are asking them and wrote every note on them, and no pledge or refusal was ever recorded.
- Who may ask, answer or edit is just as "Every change" says, and no stricter.
- Disabling someone, or withdrawing their invitation, frees all of their unanswered prospects. Disabling or demoting a chair does that for each of their waiting invitees that's found. No other prospect changes. Finding those invitees, and ending their links, is only tested.

For everything else, such as adding or editing a prospect, saving a plan or writing a note, it's only tested that a valid request is accepted, and that what's saved is what was entered.

### The counting
Each pyramid that the server sends is counted from its campaign's saved plan, and from all of that campaign's prospects and no others. It uses spare names and money just when the plan says so. Otherwise no name is borrowed and every open place is kept, whatever is marked. The list of campaigns leaves none out.
- Each pledge is counted once, at the highest level that its amount reaches, or else under them all. The pledged total is the sum of the pledges.
- Before any borrowing, each unanswered prospect is counted once in the same way, by the amount that's hoped for. Nobody who has answered is counted as a prospect.
- The names that a level needs are the fewest that would fill its kept places at its odds, and the campaign needs the sum of those.
- The forecast is the pledged total plus "Likely from our names", which counts a level's amount for each open place that has a full set of names.
- The widest gap is at the level where the most dollars are in kept places that lack a full set of names. There's none exactly when no level needs a name.
- An open campaign is told that its goal is reached exactly when the pledges come to the goal. Short of that, it's told that there are enough names exactly when the forecast comes to the goal. Otherwise it's told the forecast, and any widest gap.
- A share of the goal is rounded down, so it's never 100% too soon.

With spare names and money in use:
- No prospect is lost, counts twice, or counts above the level that their hoped-for amount reaches. The pledges stay where they were.
- A level lends only what it can spare, and borrows only what it lacks. Higher levels borrow first, nearer ones lend first, and no name stays spare above a level that lacks one.
- An "Always fill" level keeps all its places.
- Once the board adds the names asked for, at the levels that ask, pledged plus likely reaches the goal, or every open place is covered.
- No level needs more names than it would with the choice off.
- An unmarked level asks for names only if the pledges and kept places would miss the goal with one place fewer there.

Which of the places that could make up the goal are kept, as step 3 above chooses them, is only tested. So is the line that says how many names a campaign would need with the choice on.

Each column of the board's table comes to the campaign's own figure, whoever has left. That each name and pledge is in the right person's row is only tested.

### Last activity
- The time that the server sends with each prospect is that of their newest line of history, or of a newer note on them if the reader is a chair or their asker. Newest means saved last.
- Every prospect has a history, and so a last activity. Earlier builds wrote the history too, but the proof doesn't cover what they saved.

That a note is saved with the right time is only tested. So are the reader's calendar, the sorting, and that the download has the list's dates.

### Private notes
- A prospect's notes are given only to a chair, or to whoever is their asker at the time. So any member can read the notes on a free prospect by taking them on.
- Whatever anyone else looks up, they get the same reply or refusal whether or not there are notes, and whatever the notes say. That includes the list with its last activity.

That covers each query that a member can call today, as listed in src/privacy.stet, apart from fetching the accounts for the board's table. That the reply to a change gives away no note is only tested. Nothing checks how long a reply takes, or when an open page hears of a change.

## What's checked at run time
- Nobody is listed twice, which a rule checks on every save. Which names count as the same is only tested, against Unicode's tables of quotation marks, dashes, capitals and forms.
- Nobody is given a name that another account has, which a rule checks on every save.
- No new or changed name is blank, which a rule checks on every save. Which characters can't be seen is only tested.
- A gift table has 1 to 15 levels, of different amounts, which its type checks.
- Only an uncovered place is ever "Not needed", which the type of a counted level checks.

## What's only tested
`stet test --thorough --scripts` runs the rest:
- The list of prospects and the rows of the board's table. src/scenes/model.tests compares them, each reader's last activity, the pyramid and each refusal with a plain model, over generated steps.
- Which places are kept. share/spare.tests compares that with a plain model, for generated gift tables and every goal from one that's reached to one that's beyond the plan.
- That an addition which fits is accepted, and that a refusal says how many more fit.
- The suggested gift table, and the pyramid's stones.
- Reading a pasted list. src/pasting.tests compares what's saved with what was given, over generated lists.
- All that the page shows, against answers worked out by hand. Nothing about the screens is proved, though the compiler checks that each of Stet's plain dialogs is drawn through `FormDialog`. src/scenes/typing.tests tries each control of each of those.
- That visitors and people who have left get nothing, and that only a chair manages people or sees their email addresses.
- Whose invitations go with a chair. src/scenes/people_model.tests compares that with a plain model, over generated steps.
- Races, in a sample of their possible orders.
- Screens that are out of date, lost replies, crashes, and a campaign of 10,000 names on the built server.

## Reading the code
- share/ has the arithmetic, in gift_table.stet, pyramid.stet, spare.stet and outlook.stet. The lemmas for spare.stet are in share/proofs/.
- src/ is the server. state.stet and rules.stet have the data and its rules, and access.stet and permissions.stet say who may do what. src/scenes/ tests the page as several people.
- site/ is the page, which starts in site/src/app.stet.

The page uses Stet's look, data tables, dialogs, menus, toasts, tooltips and icons. It leaves out three parts that might fit. The plan's levels are a form's rows and not a data table's grid, since they're added, removed and saved together. A campaign's sections are links and not tabs, since each has an address. The asker is chosen from a menu and not a combobox, since a board is small. The server splits a pasted list itself, in src/sheet.stet, since the data table's reader drops some apostrophes.

## Putting it online
Stet's pages are experimental, and `stet doc KNOWN.pages` lists their known bugs.

For a hosting service, run `stet release --verify --target x86_64-linux-gnu` and then `stet deploy docker`, which adds a Dockerfile and out/backup. Ship everything in out/, and give it these settings. `stet doc DEPLOY BACKUPS` has the rest.
- HOST=0.0.0.0 serves other machines, and PORT is 8080 by default. HOSTS lists the names that people call it by, separated by commas, such as notes.example.com or a router's nas.lan or nas.fritz.box. The server refuses any other, apart from an address or a local name such as localhost.
- STET_BEHIND_PROXY=https says that a proxy in front of it handles TLS. With no proxy, as on a local network, set it to `none`. Passwords and cookies then travel unencrypted.
- DATA is the folder that it saves in, which has to be on a disk that lasts. After the first start, set DATA_THERE=1, so that it won't start empty if that disk is missing. Back it up with `out/backup --from FOLDER --to NEW_FOLDER`, and never with cp. Once an invitation's sender has been saved, a build from before that was recorded won't start on the folder. A build from before "Use spare names and money" likewise refuses campaigns that were saved with its fields, so back up before upgrading.
- ADMIN_EMAIL and ADMIN_PASSWORD add a chair, who is called Chair, or Chair 2 if that's taken, until they change that under Your account. Chairs can demote or disable each other. Use an address that's yours, since its mail can reset the password. If no chair can sign in, a new address adds another.
- SMTP is the mail relay's HOST:PORT, and SMTP_LOGIN is user:password@HOST if it needs a login. MAIL_FROM is the sender's address, and SITE_URL is where a mail's links lead.
