# Where the Frames Went

A migratory beekeeper's record of the frames that move between her hives. When she marks a hive as suspect from a certain day, the app follows its frames through every later move. Her crew sees which hives to keep off the truck, each with the chain of moves that explains why, and taps the rest as they go on.

It's written in Stet, and needs Node 22.15 or later. To start it, give the beekeeper's sign-in:

    ADMIN_EMAIL=you@example.com ADMIN_PASSWORD=a-long-password stet run --watch

Then open http://127.0.0.1:8081, add some hives, and invite the crew from People, in the account menu. Until mail is set up, their invitations are printed. With no settings the server still starts, but nobody can sign in.

NOTES.md has the rules and the open questions. To read the code, begin with src/hold_rule.stet, which says when a hive is held, src/trace.stet, which finds those hives, and src/state.stet, which says how the record may change. The screens are in site/src/.

## What's proved
`stet prove` shows these for any records at all. It takes Stet's store and sign-in on trust.

- The trace holds a hive exactly when it's suspect, or a chain of moves reaches it in date order from on or after the suspect day, and the beekeeper hasn't cleared that. Each chain that it gives is such a chain. Struck-out moves, withdrawn suspicions, and frames that left a hive after the day of its clearing don't count.
- Adding a move never releases a hive. One that was never suspect and never got a frame is never held.
- No call marks a held hive as loaded, or sends off a truck that has one. A truck that has left never changes.
- Only a beekeeper can clear a hive, raise or withdraw a suspicion, record an inspection, or read its saved notes.
- No move, inspection, suspicion or clearing is ever rewritten or erased, or made in someone else's name.

## What's checked on every change
The store refuses a change that breaks one of these, and they're tested too.

- The crew can't release a hive by striking out a move.
- Clearing one hive releases no other.
- A hive is on one waiting truck at most, and no two hives share a tag.

## What's only tested
`stet test --scripts` runs the tests. Its scripts need Python 3 and Chromium.

- That a free hive can be loaded, and that a move or a suspect day is saved as it was typed.
- That a clearing covers only the reasons that the beekeeper saw.
- That strangers get nothing, and that the crew sees no email addresses.
- All that the screens show, including how the trace becomes the hold list and the picture.
- Old screens, two people at once, lost replies, crashes, and a season of 3,000 hives and 12,000 moves.

Nothing can be recorded without a connection. A screen that can't keep up to date says so.

## Ready-made parts
The page uses Stet's look, data_table, combobox, dialog, tabs, menus, toasts and icons. It leaves out three that might have fitted:
- **tree_view,** since frames can reach a hive by several routes, and so a trace isn't a tree.
- **zoomable,** since it would shrink a trace's tags past reading on a phone. The picture scrolls sideways, and keeps them in view.
- **MultiSelect,** since hives are loaded in gloves, by tapping large tiles and not by typing.

## Putting it online
Stet's pages are experimental.

For a hosting service, run `stet release --verify --target x86_64-linux-gnu` and then `stet deploy docker`, which adds a Dockerfile and out/backup. Ship everything in out/, and give it these settings. `stet doc DEPLOY BACKUPS` has the rest.
- HOST=0.0.0.0 serves other machines, and PORT is 8080 by default. HOSTS lists the names that people call it by, separated by commas, such as bees.example.com or a router's nas.lan or nas.fritz.box. The server refuses any other, apart from an address or a local name such as localhost.
- STET_BEHIND_PROXY=https says that a proxy in front of it handles TLS. With no proxy, as on a local network, set it to `none`. Passwords and cookies then travel unencrypted.
- DATA is the folder that it saves in, which has to be on a disk that lasts. After the first start, set DATA_THERE=1, so that it won't start empty if that disk is missing. Back it up with `out/backup --from FOLDER --to NEW_FOLDER`, and never with cp.
- ADMIN_EMAIL and ADMIN_PASSWORD add the beekeeper. Use an address that's hers, since its mail can reset the password. If no beekeeper can sign in, a new address adds another. Beekeepers can demote or disable each other.
- SMTP is the mail relay's HOST:PORT, and SMTP_LOGIN is user:password@HOST if it needs a login. MAIL_FROM is the sender's address, and SITE_URL is where a mail's links lead.
