# Reviews

## 2027-01-08, of 1f7ddb5

I found four bugs, all in the page. Nothing that I tried let a held hive be marked loaded, let the crew release one, or made two versions of a move count.

**Tried on the built server:** a stranger, the crew calling the beekeeper's routes, six corrections racing a loading (40 times), a repeat after a kill, a log cut short, and 24,000 moves with 150 and 900 suspects. **Tried in scenes and Chromium:** odd tags, numbers, days and addresses; corrections that meet clearings, destructions, open forms, lost replies and restarts; midnight and both ends of the time zones; a phone; and printing.

### Bugs, worst first

**1. A space after a held hive's tag loses the warning not to take its frames.**
- **Input:** H1 is suspect. On Moves, type `H1 ` in "From hive", with a space after it, as a phone's keyboard adds. Fill in "To hive".
- **Right answer:** "H1 is held, so leave its frames in it", as for `H1` or ` h1`. NOTES.md says that the form warns if the giver is held, and that spaces at a tag's ends don't count.
- **What it did:** It gave no warning, and yet took the tag for H1 and recorded the move. The crew hears of the hold only afterward, from the message about the hive that got the frames.

**2. A waiting truck's manifest prints with no time, and never says "Out of date".**
- **Input:** Load H6 on a truck, and lose the signal on that screen. The beekeeper marks H6 as suspect. Ten minutes later, print from the browser's menu.
- **Right answer:** "Out of date", and when the screen was last up to date. NOTES.md says that a printed manifest begins so, and one does once its truck has left.
- **What it did:** The paper has the manifest, H6 as "Loaded" and other hives as "Free", with neither line. The screen's own notice that it's out of date is left off the paper too.

**3. A printed trace cuts its picture off at the paper's edge, and doesn't say so.**
- **Input:** H1 gives to H2, H2 to H3, and so on to H31, a day apart. H1 is suspect from before the first. Print the trace on Letter paper from Chromium.
- **Right answer:** All 30 moves, since NOTES.md says that the picture has the first 40, or else a line that says what's missing.
- **What it did:** It printed 18. H20 to H31 are held, but have blank rows, with no arrow or red lane, as if no frames had reached them. The table prints only its first 25 hives, so the paper never calls H26 to H31 held.

**4. An open "Load all free hives" question doesn't name a hive that's found sick meanwhile.**
- **Input:** Press "Load all free hives", with H6 among them. The beekeeper records signs of disease in H6. Wait a minute, with a good signal, and press "They're on".
- **Right answer:** The question names H6 before it's loaded. NOTES.md excuses only a screen that hasn't heard of the inspection, and this one had: H6's tile, behind the question, said "Signs of disease".
- **What it did:** The question stayed "Are all 3 free hives at Home on the truck?", and H6 was loaded.

### For the owner to decide
Each of these may be meant, and could still hurt. I saw each happen.

1. **Correcting only a number of frames can hold hives that got frames after a clearing.** H1, a suspect, gave to H2 on January 10. H2 is cleared on March 1, and gives to H4 on March 3. The crew corrects January's move from 2 frames to 3. H2 is held again, as NOTES.md's third question says, but so is H4, and the message names only H2. Changing it back frees neither, and clearing H2 again doesn't free H4.
2. **The crew can shorten a hive's 21 days.** H4 is held by moves of January 12 and 20, and was healthy on February 2. The crew corrects the 20th to before the suspect day. H4 goes from "Inspect from Feb 10" to "Ready to clear", and the hold list doesn't say why.
3. **The crew can strike out a move that carried suspect frames, in two steps.** Once the hives that it reached are cleared, they correct it to before the suspect day, and then strike it out. A late record of frames that left one of those hives before its clearing then holds nothing.
4. **The form for a move keeps a past day until midnight.** Record a late move for January 5. Six hours later, record today's move out of a hive that's suspect from February 10, and leave the day alone. It's saved for January 5, and holds nothing. The ticket says that the form suggests today, and NOTES.md doesn't give this rule.
5. **A hive with signs of disease can leave with no question asked.** That's so if it's found sick after it's loaded, since "Send off" doesn't name it, or if it's tapped on a screen that has missed the news.
6. **A late record can miss its chain,** in three ways that README.md or NOTES.md gives. It's dated a day after its giver's clearing, by a device whose date is ahead. Or it names a tag that a destroyed hive has given up to a new one. Or it names a tag that only looks the same, such as "H1" with a Cyrillic letter, which can be added beside the Latin one.
7. **Very large outbreaks meet the server's limits.** With 900 suspects and 24,000 moves, clearing 345 hives together was refused. README.md says to clear in parts, but each hive has to be unticked by itself. And if 4,000 moves go through one hive, such as a store of combs, 150 suspects make each screen take six seconds, and that hive's own screen fails for lack of memory.

## 2027-01-08, a second look, of 99dc717

The code is the same as above, so those four bugs are still there. I looked where that review didn't, and found two more, both in the page. Nothing that I tried loaded a held hive, released one wrongly, lost a record or showed the crew a note.

**Tried on the built server and in Chromium:** records saved by three earlier releases; a hold list left open through an upgrade; two beekeepers demoting each other at once (60 times); a slow signal; taps on a phone; and a round and a clearing among 1,819 held hives. **Tried in scenes:** invitations that are repeated, withdrawn or expired; people demoted or disabled with a screen open; signing in again; searching and sorting; accented tags; a truck that changes under an open question; and clearing together with lost or late calls. **Not tried:** out/backup, since the tool that it needs isn't on this machine.

### Bugs, worst first

**1. On a slow signal, an old hold list prints as up to date, even one that says "No hive is held".**
- **Input:** There are 3,000 hives and 24,000 moves, and none is held. Open the hold list in Chromium, and then slow its connection to 1 KB a second without breaking it, as a proxy can. At 6:12:40, mark a suspect whose frames hold 1,819 hives. Print at 6:14:57.
- **Right answer:** "Out of date", and about 6:12. NOTES.md says that the paper gives the time when its screen was last up to date, within a minute, and warns if that's over two minutes ago.
- **What it did:** The paper said "Last up to date on Jan 8, 2027, 6:14 PM", "Free to load 3000" and "No hive is held", with no warning. Its time kept up with the clock until the holds arrived, five and a half minutes after the marking. The screen never said that it was behind, though README.md says that it does. The same went on for over two and a half minutes at 2 KB a second, and for four minutes with 608 held hives at 0.5 KB.

**2. Searching the hives for "Signs of disease" finds none.**
- **Input:** Record signs of disease in H6, and load H3 on the truck "Flatbed". On Hives, their rows say "Signs of disease" and "On Flatbed". Search for `Signs of disease`, `disease` or `Flatbed`.
- **Right answer:** H6, or H3 for the last. The search finds "Healthy", "Doubtful" and "Held" in the same two columns, so its reader will take an empty answer to mean that no hive is sick.
- **What it did:** It said "No results". H6 is found by `sick`, which isn't in its row. Likewise, on Moves, `Suspect` and `Jan 3` don't find a row that shows "Suspect frames" and "Jan 3".

### For the owner to decide
Each of these may be meant, and could still hurt. I saw each happen.

1. **Changing a suspect day undoes that suspicion's clearings.** H1, H2 and H3 are cleared, and H2 gives to H6 two days later. She moves H1's day from February 10 to the 11th as NOTES.md says, by marking it again and withdrawing the old one. All three are held again, and so is H6, which had never been.
2. **The form for a move doesn't warn of a giver with signs of disease, or a destroyed suspect.** Neither is held. Frames from the first are recorded with no word of it, though loading that hive asks first. For the second, the crew hears only afterward that the hive that got them is held.
3. **A new hold moves a truck's tiles, so a tap can load the wrong hive.** On a phone, a loaded hive becomes held, and its warning pushes the tiles down by nearly two rows. A second later, a tap where H10 had been loaded H2. A tap after 0.3 seconds was rightly dropped.
4. **"Tick all" in a round also ticks the hives with signs of disease.** One of those that's past its due day is then "Ready to clear". It starts ticked in the form for clearing together, which doesn't mention the disease.
5. **Editing a hive leaves no record, and changes the manifest of a truck that has left.** H6 leaves on a truck, and she then renames it X9 and changes its yard. The manifest says X9, and the hive's history doesn't have the old tag, the change of yard or who made it.
6. **A disabled beekeeper's invitations still work.** She invites another address as a beekeeper, and is then disabled. Its link still makes a beekeeper's account, unless someone finds it in People and deletes it.
7. **Once the notice that a screen is out of date is dismissed, it stays away.** Ten minutes later, still with no signal, the hold list looks current. Its printout does say "Out of date".
