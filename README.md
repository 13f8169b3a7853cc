# Where the Frames Went

A migratory beekeeper's record of the frames that move between her hives. When she marks a hive as suspect from a certain day, the app follows its frames through every later move. Her crew sees which hives to keep off the truck, each with the chain of moves that explains why, and taps the rest as they go on. A move's day or number of frames can be corrected, and the old version stays readable. She works off an outbreak a yard at a time, with a round of inspections and one clearing for the hives that are ready, and records the hives that she has had to destroy.

It's written in Stet, and needs Node 22.15 or later. To start it, give the beekeeper's sign-in:

    ADMIN_EMAIL=you@example.com ADMIN_PASSWORD=a-long-password stet run --watch

Then open http://127.0.0.1:8081, add some hives, and invite the crew from People, in the account menu. Until mail is set up, their invitations are printed. With no settings the server still starts, but nobody can sign in.

NOTES.md has the rules and the open questions. To read the code, begin with src/hold_rule.stet, which says when a hive is held, src/trace.stet, which finds those hives, and src/state.stet, which says how the record may change. The screens are in site/src/.

Two limits are worth knowing:
- **Letters that merely look alike still differ.** Capitals, extra spaces and invisible characters make no difference to a tag or a yard. But "O1" and "01" are two hives, and so are "H1" with a Latin letter and with a Cyrillic one.
- **A clearing takes the date on the beekeeper's device.** Suppose that the crew's date is ahead of hers, and they take frames from the hive just before she clears it, but record that afterward. The move is dated after the day of the clearing, so it isn't followed, and the hive that got the frames isn't held. To catch it, mark the giver as suspect again, from the day of its clearing.

## What's proved
`stet prove` shows these for any records at all.

**Which hives are held** (src/hold_rule.stet)
- The trace holds a hive exactly when it's suspect, or a chain of moves reaches it in date order from on or after the suspect day, and the beekeeper has neither cleared that nor destroyed the hive. Chains go on through a destroyed hive. Struck-out moves, the old versions of corrected ones, withdrawn suspicions, and frames that left a hive after the day of its clearing don't count.
- Adding a move never releases a hive. One that was never suspect and never got a frame is never held.

**What the server tells the crew** (src/shown_rule.stet, and the queries' claims)
- The hold list has every held hive once, with its real tag and yard, and no other hive. No chain that holds a hive is shorter than the one that it shows.
- Each hive on it is given the first of these that fits: suspect, signs of disease, doubtful, ready, or its due day. One that's called ready is still held and isn't a suspect, and its latest inspection was healthy, at least 21 days after the last move of every chain that holds it.
- Each chain, there and for a hive's own screen, goes from a suspect all the way to that hive, by recorded moves in date order, with their real tags, days and numbers of frames. On the hold list, a chain of over ten moves is cut to its true first two and last two, with the true count of those between. A hive's own screen is sent a whole chain for every reason that it's held.
- No hive is missing from the tiles, and no truck from the list that the warnings come from.
- A hive's tile, a truck's manifest, the warning to take a hive off a truck, and the reply to a new move or a correction each call a hive held exactly when it is. A trace does too. A trace, the list of hives and a hive's own screen are told that it's destroyed exactly when it is, and a trace calls the rest cleared.
- A tile, and the hold list, are sent a warning exactly for a hive that isn't held, retired or destroyed, and whose latest inspection found signs of disease.
- An inspection's note makes no difference to the history that the crew is sent, or to a refusal of it (src/privacy.stet). One function alone can open a note, and does so only for a beekeeper.

**What no call can do,** even one that's added later (src/state.stet)
- Mark a held hive as loaded, send off a truck that has one, or change a truck that has left.
- Load a destroyed hive, or destroy one that's on a waiting truck.
- Date a move into a hive after its destruction, whichever of the two is recorded first.
- Release a hive, if the caller is crew.
- Clear a hive, raise or withdraw a suspicion, record an inspection, or record or strike out a destruction, unless the caller is a beekeeper.
- Save a clearing for anything but a hold that there then was on the hive that it names.
- Release a hive by clearing others, given that no move has a suspicion's id, which is checked.
- Rewrite or erase a move, inspection, suspicion, clearing or destruction, or date one on a day that hasn't begun anywhere.
- Mark a move as corrected, unless it's the caller's own or she's a beekeeper, it stops counting just then, and a new move with its hives and its note takes its place.
- Sign one of those, a striking out, a correction, a loading or a departure with any name but the caller's, or any time but the server's.

**What today's calls do** (the mutations' claims)
- A move between two hives, or a suspicion of one, is accepted exactly when its day has begun and isn't before 2000, unless the move goes into a hive after its destruction. It's saved as it was typed.
- Recording an inspection or a round, striking out an inspection, or editing a hive, holds and releases no hive. Recording a move releases none, even if the beekeeper does it. Raising a suspicion or striking out a move changes no other move, suspicion or clearing.
- A clearing answers just the reasons that the screen sent back, and the screen was given a chain for each. It frees that hive. Its day is the device's, which has to be today somewhere, or that of a later move out that isn't struck out. It's accepted if the reasons are current and those days have begun.
- The form for clearing together is sent just a yard's ready hives, each with its inspection's day, and the true suspect and last move of every chain that holds it.
- Clearing together frees exactly the hives that the screen sent back, and gives each the clearing that it would have had alone, given that no move has a suspicion's id. It's accepted only if each is then ready, and held for just the reasons that were sent. It's always accepted if there's at least one, they're all so, and the days are right as for one hive.
- A hive's destruction is accepted exactly when its day has begun and isn't before 2000, and the hive isn't destroyed, on a waiting truck or given frames after that day. It's saved as it was typed, and can be struck out once. Neither changes which chains hold any other hive.
- Withdrawing a suspicion frees no hive that the screen didn't list.
- Striking out a move frees exactly the hives that the screen sent back. Its form is sent exactly those that it would free, with their real tags.
- A correction stops the old version from counting, and adds one new one, with the day and number that were typed, the same hives and note, and the caller's name. No other move, suspicion, clearing or destruction changes. One that isn't saved changes nothing.
- A correction is refused if the move no longer counts, so no version is corrected twice. It's also refused if it's the crew's and the move is someone else's, if it changes nothing, if a new move couldn't have its day, or if it's the crew's and would release a hive. It's refused for nothing else.
- The beekeeper's correction releases only hives that the screen sent back. If it would release another, nothing is saved, and she's sent exactly those that it would release, with their real tags.
- Free hives that are standing in the yard can be loaded onto a waiting truck that has room. Just those go on, and never one that's retired, destroyed or on another truck. No other truck changes. One can be taken off until the truck leaves.
- A truck leaves only for the destination, and with the hives, that the screen sent back. Those hives go to that yard, and no others move.

### Where the proofs stop
- They end at the server's replies. What a page draws from those, and what it sends back, is only tested.
- They take Stet's store and sign-in on trust, and the server's clock. Those about days are for a clock between 1970 and the year 9000.
- They're about calls that return. So even a call that's "accepted" may be stopped by a panic, by a check in the next section, or by the server's limits on memory and time. It then saves nothing.
- "What no call can do" is about this build's changes, and says nothing of rows that were saved earlier. Most of it is put in the words of src/rules.stet, and that those refuse enough is only tested, by breaking each rule in src/state.tests.

## What's checked on every change
The store refuses a change that breaks one of these, and they're tested too.

- A hive is on one waiting truck at most, has one destruction at most that isn't struck out, and shares its tag with no other.
- A new tag, yard or destination has no invisible character or extra space, unless it's a yard that an old record has. No new tag differs from another hive's only by those.
- Every move, inspection, suspicion, clearing and destruction is about a hive that exists.
- No move has a suspicion's id.
- The crew moves a hive to another yard only by sending off its truck.
- Only a beekeeper can set someone else's name.

## What's only tested
`stet test --scripts` runs the tests. Its scripts need Python 3 and Chromium. It plays the outbreak below with 16,000 moves. For all 24,000, run `stet build` and then slow/largest_outbreak.py.

- The hold list's counts of other chains and of ready hives, a trace's count of destroyed hives, and the name shown beside each entry.
- That a fair striking out, withdrawal or departure is accepted, that the form for clearing together is sent at all, that an inspection is saved as it was typed, and that a round gives one to each ticked hive or to none.
- Which moves have a "Correct" button, that an old version is marked "Corrected", and that a cleared hive is held again by a new version of its move.
- Which hives and moves a trace lists, or the forecast for a new suspicion, a hive's history, and searching and sorting.
- Which characters count as invisible or as spaces, and that an old record with twin tags still opens.
- That strangers get nothing, and that the crew sees no email addresses.
- All that the screens show, including the picture, the time on a printout, which hives are ticked and that a destroyed hive has no tile, and that an open form or yard stays open through other people's changes.
- Old screens, two people at once, lost replies, crashes, a clock that's set back, an outbreak with 150 suspects among 3,000 hives and 24,000 moves, a yard of 1,000 that's cleared together, and a frame that's passed down a line of 3,000.

src/drawn_season.tests also has three people make 140 drawn calls to the server, with several suspicions, corrections, old screens and restarts. After each, it compares the server with a plain model of the record, src/notebook.tests. That model has one time zone, no retired hives, and no inspections that are struck out.

Holds are worked out afresh for each call, so a large outbreak is slower. The one above takes about a quarter of a second for a screen, and a second to clear a hive, or to correct or strike out a move. Clearing 937 of its hives together, with their 72,000 chains, takes the server three seconds. A few times as many chains would be over its limits for one call. Nothing is saved then, and the yard has to be cleared in parts.

Nothing can be recorded without a connection. A screen that can't keep up to date says so.

## Ready-made parts
The page uses Stet's look, data_table, combobox, dialog, tabs, menus, toasts and icons. It leaves out four that might have fitted:
- **tree_view,** since frames can reach a hive by several routes, and so a trace isn't a tree.
- **zoomable,** since it would shrink a trace's tags past reading on a phone. The picture scrolls sideways, and keeps them in view.
- **data_table's selection,** for a round and for clearing together, since those lists have no columns to sort, and a search or a page could hide a hive that's ticked.
- **MultiSelect,** since hives are loaded and ticked in gloves, by tapping large tiles or lines and not by typing.

## Putting it online
Stet's pages are experimental.

For a hosting service, run `stet release --verify --target x86_64-linux-gnu` and then `stet deploy docker`, which adds a Dockerfile and out/backup. Ship everything in out/, and give it these settings. `stet doc DEPLOY BACKUPS` has the rest.
- HOST=0.0.0.0 serves other machines, and PORT is 8080 by default. HOSTS lists the names that people call it by, separated by commas, such as bees.example.com or a router's nas.lan or nas.fritz.box. The server refuses any other, apart from an address or a local name such as localhost.
- STET_BEHIND_PROXY=https says that a proxy in front of it handles TLS. With no proxy, as on a local network, set it to `none`. Passwords and cookies then travel unencrypted.
- DATA is the folder that it saves in, which has to be on a disk that lasts. After the first start, set DATA_THERE=1, so that it won't start empty if that disk is missing. Back it up with `out/backup --from FOLDER --to NEW_FOLDER`, and never with cp.
- ADMIN_EMAIL and ADMIN_PASSWORD add the beekeeper. Use an address that's hers, since its mail can reset the password. If no beekeeper can sign in, a new address adds another. Beekeepers can demote or disable each other.
- SMTP is the mail relay's HOST:PORT, and SMTP_LOGIN is user:password@HOST if it needs a login. MAIL_FROM is the sender's address, and SITE_URL is where a mail's links lead.
