# Where the Frames Went

This is a web app for a beekeeper who trucks her hives from yard to yard, and for her crew. They strengthen weak hives by moving frames of comb from strong ones, and a frame can carry disease with it. The app records those moves, so that when one hive turns out to be sick, they know which others to keep off the truck.

The beekeeper marks the sick hive as *suspect* from a certain day. The app follows its frames through every later move, and *holds* each hive that they reached. The crew sees the held hives, each with the *chain* of moves that explains why, and can't mark one as loaded until the beekeeper has *cleared* it.

## Try it
The app is written in Stet, and needs Node 22.15 or later. In this example, the screens give dates as a browser in American English does.

1. **Start it.** Run this in the project's folder, which makes the beekeeper's account and saves the record in data/.

       ADMIN_EMAIL=you@example.com ADMIN_PASSWORD=a-long-password stet run --watch

   Open http://127.0.0.1:8081, and sign in with that address and password.

2. **Add hives.** Go to Hives, and press "Add hives". Give the tag `H1`, `5` for "How many" and the yard `Home yard`, and press "Add". The screen says "5 hives in 1 yard", and lists H1 to H5.

3. **Record moves.** Go to Moves. Fill in the form from each of these rows, and press "Record move". After the first, the screen says "The move is recorded for Feb 5, 2026."

   | From hive | To hive | Frames | Moved on |
   |-|-|-|-|
   | H1 | H4 | 2 | February 5, 2026 |
   | H1 | H2 | 2 | February 10, 2026 |
   | H2 | H3 | 2 | February 12, 2026 |

4. **Mark a suspect.** Go to Hives, open H1, and press "Mark as suspect". Choose February 9, 2026, and the form says "Its frames reach 2 other hives: H2, H3." It leaves out H4, which got its frames before that day. Give the reason `Ropy brood`, and press "Hold and trace". The next screen is "Where H1's frames went", and says "3 hives reached".

5. **Read the hold list.** Go to Held, which says "Home yard 3 held, 0 ready". H1 is marked "Suspect". H2 says "Inspect from Mar 3, 2026" and H3 says "Inspect from Mar 5, 2026", which is 21 days after each got its frames. H3's card has this chain, with the reason and who recorded each move:

   > H1 is suspect from Feb 9, 2026
   >
   > H2 got 2 frames from H1 on Feb 10, 2026
   >
   > H3 got 2 frames from H2 on Feb 12, 2026

6. **Load a truck.** Go to Trucks, and press "Plan a truck". Call it `Flatbed`, going to `Orchard` and taking `10` hives, and press "Start loading". The tiles for H1, H2 and H3 say "Held", and those for H4 and H5 say "Free". Tap H4 and H5, and the screen says "2 of 10 loaded". Tapping H2 doesn't load it, but says "Keep H2 off the truck" and shows its chain. Press "Close".

7. **Clear a hive.** Go to Hives, open H2, and press "Clear this hive". Give the reason `Tested clean`, and press "Clear it". The screen says "H2 is cleared." Held now lists just H1 and H3, since H3 already had the frames and has to be cleared too.

8. **Send the truck off.** Go to Trucks, open Flatbed, tap H2, and press "Send off". It asks "Send 3 hives to Orchard?" Press "Send it", and the manifest says "3 hives from Home yard, loaded by Beekeeper".

On a hive's own screen, the beekeeper can clear it at any time, as in step 7, or record that she has destroyed it. In a larger outbreak she works from Held, a yard at a time. "Record a round" saves the hives that she found healthy, and "Clear ready hives" then clears those that have had their 21 days. A move with the wrong day or number of frames can be corrected on Moves, and its old version stays readable.

To invite the crew, open People, in the account menu. Until mail is set up, the server prints their invitations. If it's first started without ADMIN_EMAIL and ADMIN_PASSWORD, nobody can sign in.

## How far to trust it
**The server's main rules are proved,** which means that they hold for any record at all, and not just for those that were tried.
- A hive is held exactly when it's a suspect or a suspect's frames have reached it, and the beekeeper hasn't cleared that or destroyed the hive.
- The hold list that the server sends has every held hive and no other, each with a true chain.
- The server never marks a held hive as loaded, or sends off a truck that has one, however old the caller's screen is.
- Nothing that the crew does releases a hive, and a clearing releases only the hives that the beekeeper confirmed.

**Everything that you see is only tested.** That includes the screens, the forms and the printouts, and that a form sends back just what its reader saw. Signing in, searching, and what happens after a crash or a lost reply are only tested too.

"What's proved", below, gives the whole list and what the proofs take on trust. The two sections after it have the rest.

## Limits worth knowing
- **Letters that merely look alike still differ.** Capitals, extra spaces and invisible characters make no difference to a tag or a yard. But "O1" and "01" are two hives, and so are "H1" with a Latin letter and with a Cyrillic one.
- **A clearing takes the date on the beekeeper's device.** Suppose that the crew's date is ahead of hers, and they take frames from the hive just before she clears it, but record that afterward. The move is dated after the day of the clearing, so it isn't followed, and the hive that got the frames isn't held. To catch it, mark the giver as suspect again, from the day of its clearing.
- **Changing a suspect day holds cleared hives again,** since it's done by marking the hive anew and withdrawing the old suspicion, and the clearings answered only the old one.
- **Correcting only a move's number of frames can hold hives that got frames after a clearing,** since no clearing covers the move's new version.
- **The crew can shorten a held hive's 21 days** by dating their own move back, so long as the hive stays held.
- **"Tick all" in a round ticks sick hives too,** and the question for "Send off" doesn't name the sick hives that are on the truck.
- **Renaming a hive leaves no record,** and the new tag shows on the manifests of trucks that have already left.
- **A disabled beekeeper's invitations still work,** unless someone deletes them in People.
- **A search doesn't find every word that a row shows.** On Hives it misses "Signs of disease" and a truck's name, and on Moves it misses "Suspect frames" and a day. So an empty answer doesn't mean that no hive is sick.
- **An open "Load all free hives" question doesn't learn of new signs of disease.** It names only the hives that had them when it was asked.

## What's proved
`stet prove` shows these for any records at all. They're about the server, and not about what the screens draw.

**Which hives are held** (src/hold_rule.stet and src/release_proof.stet)
- A hive is held exactly when it has a reason to be that the beekeeper hasn't cleared, and it isn't destroyed. A reason is its own suspicion, or a move into it that ends a chain. A chain leads from a suspect by moves in date order, beginning on or after the suspect day.
- Struck-out moves, the old versions of corrected ones, and withdrawn suspicions don't count. Chains go on through a destroyed hive.
- A cleared reason doesn't follow the frames that leave the hive after the day of its clearing. Any other reason still does, including a new suspicion or a corrected move.
- Adding a move never releases a hive. One that was never suspect and never got a frame is never held.

**What the server tells the crew** (src/shown_rule.stet, and the queries' claims)
- The hold list has every held hive once, with its real tag and yard, and no other hive. The chain that it gives is a shortest one.
- Each hive on it is given the first of these that fits: suspect, signs of disease, doubtful, ready, or its due day. One that's called ready is still held and isn't a suspect, and its latest inspection was healthy, at least 21 days after the last move of every chain that holds it.
- A hive's own screen is sent a whole chain for every reason that it's held. Each goes from a suspect to that hive, by recorded moves in date order, with their real tags, days and numbers of frames.
- The hold list's chains are just as true. One of over ten moves is cut to its first two and last two, with the right count of those between.
- The list of hives, which the tiles are drawn from, has every hive. The list of trucks has every truck, and names just the held hives on each.
- A hive is called held exactly when it is: on its tile, on a manifest, in a trace that lists it, and in the reply to a new move or a correction.
- A hive is called destroyed exactly when it is: in the list of hives, on its own screen, and in a trace that lists it. A trace calls a hive cleared only if it's neither held nor destroyed.
- A hive has a warning exactly when its latest inspection found signs of disease, and it isn't held, retired or destroyed.
- Nothing that the crew is sent of a hive's history depends on an inspection's note (src/privacy.stet). One function alone can open a note, and does so only for a beekeeper.

**What no call can do,** even one that's added later (src/state.stet)
- Mark a held hive as loaded, send off a truck that has one, or change a truck that has left.
- Load a destroyed hive, or destroy one that's on a waiting truck.
- Date a move into a hive after its destruction, whichever of the two is recorded first.
- Release a hive, if the caller is crew. Their correction of a day can still make one ready to clear sooner.
- Clear a hive, raise or withdraw a suspicion, record an inspection, or record or strike out a destruction, unless the caller is a beekeeper.
- Clear a hive of a reason that isn't holding it.
- Release a hive by clearing others.
- Rewrite or erase a move, inspection, suspicion, clearing or destruction, or date one on a day that hasn't begun anywhere.
- Correct someone else's move, if the caller is crew.
- Mark a move as corrected, unless it stops counting just then, and a new move with its hives and its note takes its place.
- Sign an entry, a striking out, a correction, a loading or a departure with any name but the caller's, or any time but the server's.

**What today's calls do** (the mutations' claims)

When someone confirms a decision, their screen sends back the hives or the reasons that it was about. Below, those are "confirmed". A "fair day" is one that has begun somewhere, and isn't before 2000.

- A move between two hives, or a suspicion of one, is accepted exactly when its day is fair, unless the move goes into a hive after its destruction. It's saved as it was typed.
- Recording an inspection or a round, striking out an inspection, or editing a hive, holds and releases no hive. Recording a move releases none, even if the beekeeper does it. Raising a suspicion or striking out a move changes no other move, suspicion or clearing.
- A clearing frees its hive, and answers just the reasons that were confirmed. The hive's screen is given just the reasons that hold it to confirm, and is sent a chain for each.
- A clearing takes the device's date, which has to be today somewhere, or the day of the hive's last move out if that's later and still counts. It's accepted if the reasons are still the same and that day has begun.
- The form for clearing together is sent just a yard's ready hives, each with its inspection's day, and the true suspect and last move of every chain that holds it.
- Clearing together frees exactly the hives that were confirmed, and gives each the clearing that it would have had alone. It's accepted only if each is then ready, and held for just the confirmed reasons. It always is if there's at least one, they're all so, and the days are right as for one hive.
- A hive's destruction is accepted exactly when its day is fair, and the hive isn't destroyed, on a waiting truck or given frames after that day. It's saved as it was typed, and can be struck out once. Neither changes which chains hold any other hive.
- Withdrawing a suspicion frees no hive but those that were confirmed. Its form shows only how many those are.
- Striking out a move frees exactly the hives that were confirmed. Its form is sent exactly those that it would free, with their real tags.
- A correction stops the old version from counting, and adds one new one, with the day and number that were typed, the same hives and note, and the caller's name. One that isn't saved changes nothing.
- A correction changes no other move, suspicion, clearing or destruction. But it may hold cleared hives again, even if only its number changed.
- A correction is refused if the move no longer counts, if it changes nothing, or if a new move couldn't have its day. The crew's is also refused if the move is someone else's, or if it would release a hive. It's refused for nothing else.
- The beekeeper's correction releases only hives that she has confirmed. If it would release another, nothing is saved, and she's sent exactly those that it would release, with their real tags.
- Free hives that are standing in the yard can be loaded onto a waiting truck that has room. Just those go on, and never one that's retired, destroyed or on another truck. No other truck changes. One can be taken off until the truck leaves.
- A truck leaves only for the destination, and with the hives, that were confirmed. Those hives go to that yard, and no others move.

### Where the proofs stop
- They end at the server's replies. That a screen shows those rightly, and sends back just what its reader saw, is only tested.
- They take Stet's store and sign-in on trust, and the server's clock. Those about days are for a clock between 1970 and the year 9000.
- Those that say a clearing releases no other hive, and what clearing together saves, assume that no move has a suspicion's id. That's checked on every change.
- A call that's "accepted" is still refused if its caller may not make it, or if a field is past its limit, as 100 frames is. It may also be stopped by a panic, by a check in the next section, or by the server's limits on memory and time. It then saves nothing.
- Most of "What no call can do" is proved by showing that every call passes the checks in src/rules.stet. That those checks say what the list says is only tested, by breaking each rule in src/state.tests. None of it covers what an earlier release saved.

## What's checked on every change
The store refuses a change that breaks one of these, and they're tested too.

- A hive is on one waiting truck at most, has one destruction at most that isn't struck out, and shares its tag with no other.
- A new tag, yard or destination has no invisible character or extra space, unless it's a yard that an old record has. No new tag differs from another hive's only by those.
- Every move, inspection, suspicion, clearing and destruction is about a hive that exists.
- No move has a suspicion's id.
- The crew moves a hive to another yard only by sending off its truck.
- Only a beekeeper can set someone else's name.

## What's only tested
`stet test --scripts` runs the tests. Its scripts need Python 3 and Chromium. It plays the outbreak below with 16,000 moves. For all 24,000, run `stet build` and then slow/largest_outbreak.py. slow/slow_signal.py prints from Chromium on a signal that only trickles, in real time.

- The hold list's counts of other chains and of ready hives, and the name shown beside each entry.
- The list of traces, with its counts of held and destroyed hives and its "All cleared", and the order of the list of trucks.
- Whether a hive that's neither held nor destroyed is called free, loaded or retired.
- That a fair striking out, withdrawal or departure is accepted, that a withdrawal lifts its holds, and that the form for clearing together is sent at all.
- That an inspection is saved as it was typed, that striking it out stops it from counting, and that a round gives one to each ticked hive or to none.
- The list of moves, including which say "Suspect frames" or "Corrected", and which have a "Correct" button.
- That a cleared hive is held again by a new version of its move.
- Which hives and moves a trace lists, or the forecast for a new suspicion, a hive's history, and searching and sorting.
- Which characters count as invisible or as spaces, and that an old record with twin tags still opens.
- That strangers get nothing, that the crew sees no email addresses, and inviting, disabling and enabling people.
- The example above, which src/readme.tests follows step by step.
- All that the screens show, including the day that a move's form suggests, its warning of a held giver, the picture, what fits on paper, the time on a printout, which hives are ticked and that a destroyed hive has no tile, and that an open form or yard stays open through other people's changes.
- Old screens, two people at once, lost replies, crashes, a clock that's set back, an outbreak with 150 suspects among 3,000 hives and 24,000 moves, a yard of 1,000 that's cleared together, and a frame that's passed down a line of 3,000.

src/drawn_season.tests also has three people make 140 drawn calls to the server, with several suspicions, corrections, old screens and restarts. After each, it compares the server with a plain model of the record, src/notebook.tests. That model has one time zone, no retired hives, and no inspections that are struck out.

Holds are worked out afresh for each call, so a large outbreak is slower. The one above takes about a quarter of a second for a screen, and a second to clear a hive, or to correct or strike out a move. Clearing 937 of its hives together, with their 72,000 chains, takes the server three seconds. A few times as many chains would be over its limits for one call. Nothing is saved then, and the yard has to be cleared in parts.

Nothing can be recorded without a connection, and a screen that has lost its own says so. On one that's only slow, the hold list, a trace and a truck say that they're behind, and other screens don't. Those three ask the server every ten seconds for a 32-bit fingerprint of what they should show, which in the outbreak above takes it up to 0.7 seconds. Their printouts are dated by the last time that it matched. That misses one thing: a change that's made and exactly undone between two of the answers. If it then reaches the screen late, the paper has it with too late a time, until the undoing comes too.

## Reading the code
Begin with src/hold_rule.stet, which says when a hive is held, src/trace.stet, which finds those hives, and src/state.stet, which says how the record may change. The screens are in site/src/. AGENTS.md says where everything else is, and NOTES.md has the rules that must always hold, and the smaller ones that this page leaves out.

## Ready-made parts
The page uses Stet's look, data_table, combobox, dialog, tabs, menus, toasts and icons. It leaves out five that might have fitted:
- **tree_view,** since frames can reach a hive by several routes, and so a trace isn't a tree.
- **zoomable,** since it would shrink a trace's tags past reading on a phone. The picture scrolls sideways, and keeps them in view.
- **data_table's selection,** for a round and for clearing together, since those lists have no columns to sort, and a search or a page could hide a hive that's ticked.
- **data_table,** for a trace's table on paper, since drawing thousands of its rows at once would hold up the screen for seconds.
- **MultiSelect,** since hives are loaded and ticked in gloves, by tapping large tiles or lines and not by typing.

## Putting it online
Stet's pages are experimental.

For a hosting service, run `stet release --verify --target x86_64-linux-gnu` and then `stet deploy docker`, which adds a Dockerfile and out/backup. Ship everything in out/, and give it these settings. `stet doc DEPLOY BACKUPS` has the rest.
- HOST=0.0.0.0 serves other machines, and PORT is 8080 by default. HOSTS lists the names that people call it by, separated by commas, such as bees.example.com or a router's nas.lan or nas.fritz.box. The server refuses any other, apart from an address or a local name such as localhost.
- STET_BEHIND_PROXY=https says that a proxy in front of it handles TLS. With no proxy, as on a local network, set it to `none`. Passwords and cookies then travel unencrypted.
- DATA is the folder that it saves in, which has to be on a disk that lasts. After the first start, set DATA_THERE=1, so that it won't start empty if that disk is missing. Back it up with `out/backup --from FOLDER --to NEW_FOLDER`, and never with cp.
- ADMIN_EMAIL and ADMIN_PASSWORD add the beekeeper. Use an address that's hers, since its mail can reset the password. If no beekeeper can sign in, a new address adds another. Beekeepers can demote or disable each other.
- SMTP is the mail relay's HOST:PORT, and SMTP_LOGIN is user:password@HOST if it needs a login. MAIL_FROM is the sender's address, and SITE_URL is where a mail's links lead.
