# Notes

## Open questions
There are none.

## Who may see and do what
- **A stranger** sees the sign-in form, and nothing else. Nobody joins without the beekeeper's invitation.
- **The crew** see every hive, move, inspection, suspicion, destruction and truck. They add hives, record moves and correct their own, plan trucks, load and unload hives, and send trucks off.
- **The beekeeper** does all that too. She alone corrects other people's moves, records inspections and rounds, marks a hive as suspect, clears hives, withdraws a suspicion, records or strikes out a destruction, edits or retires a hive, and manages accounts. She alone sees inspection notes and email addresses.

## Rules that always hold
1. A hive is held only if it's the suspect, or a chain of moves leads to it from the suspect, in date order, beginning on or after the suspect day.
2. Every hive that such a chain reaches is held until the beekeeper lets it go or records it as destroyed, however late the moves were recorded. A chain doesn't go on from a hive after the day that it was cleared there.
3. Only the beekeeper can clear a hive. Nothing that the crew does takes a hive off the hold list.
4. A clearing never releases a hive that it doesn't name, and never covers a suspicion, or a move into a hive, that the beekeeper hadn't seen or that wasn't holding it then.
5. A held hive can't be marked loaded, however old the screen is.
6. A truck never leaves with a held hive on it.
7. A hive is on one truck at a time, and a truck that has left never changes.
8. No move, inspection, suspicion, clearing or destruction is rewritten or erased. A mistake is struck out or corrected, and stays readable.
9. Each of those, and each striking out, correction, loading and departure, has the name of whoever really made it, and the time that they did. None is dated in the future.
10. Striking out or correcting a move releases no hive that its form didn't name, however old the screen is.
11. An inspection never holds or releases a hive. A ready hive is still held.
12. The hold list has every held hive, however long its chain.
13. Clearing together releases exactly the hives that were ticked, each ready at that moment, or else none, however old the screen is.
14. Destroying a hive, or striking that out, changes no other hive's holds.
15. A destroyed hive is never held, warned of or on a waiting truck.
16. No move that counts goes into a hive after the day of its destruction.
17. Only one version of a move ever counts, even if two people correct it at once or a reply is lost.
18. A correction that's refused changes nothing.
19. A move's form warns whenever its screen knows that the hive it takes for the giver is held.
20. A printed hold list, trace or truck has every change that was saved over a minute before the time that it gives.
21. No printed trace shows a hive as untouched when suspect frames reached it.

## Other rules
- A move has a date and no time, so two on one day count in either order.
- A move is recorded even if its hives are held, loaded or retired, or its giver is destroyed. The form warns as soon as it takes what's typed for a held hive.
- The form for a move suggests today. After a move is recorded for a past day, it suggests that day for ten minutes, by the device's clock and even past midnight. That day then stays for as long as anything is filled in, and for a minute after it's all wiped, in case it's typed again. The message that a move is recorded names its day, unless that's today.
- The crew can strike out their own moves, except those that have carried suspect frames. The beekeeper can strike out any.
- The form for striking out a move names, in tag order, the hives that would stop being held, or says that none would. If any would, it says to record the right move first. If they've changed when it's confirmed, even in view of its reader, nothing is struck out, and it shows the new list and keeps the reason.
- A move that still counts can be corrected from the list of moves, with no reason. That changes its day, its number of frames or both, which are checked as for a new move. Its hives and note stay. The new version has the name of whoever corrected it, and is theirs to correct or strike out. They're told if the hive that got the frames is then held.
- The old version stays in the list and in both hives' histories, crossed through, with its recorder's name and "Corrected by" whoever did that. A form that was opened on it, to correct it or strike it out, is refused, and so is a correction of a move that has been struck out.
- The crew can correct a move of their own that has carried suspect frames, unless that would release a hive. Just that correction is refused, and is left to the beekeeper. If hers would release any, nothing is saved until its form has named each such hive, in tag order, and she has confirmed that. If there are more by then, it asks again.
- A clearing doesn't outlast a correction of the move that it answered. The hive is held again if the new version brings it suspect frames, even if only their number changed.
- After signs of disease, the app asks the beekeeper for a suspect day. She may cancel that.
- A hive that isn't held, retired or destroyed has a warning if its latest inspection found signs of disease, even if it has been cleared since. "Latest" goes by the day inspected, then by the order recorded, and skips those struck out.
- That hive's tile says "Signs of disease", loaded or not. The hold list names it and its yard, apart from the held hives and outside their count. Tapping it asks first, and the question for "Load all free hives" names it. The server doesn't refuse it, so a screen that hasn't heard of the inspection loads it without asking.
- A held hive is due 21 days after the latest move that ends a chain now holding it. The hold list gives everyone, on paper too, the first of these that fits: "Suspect", if its own suspicion holds it; "Signs of disease" or "Doubtful", if its latest inspection found that, however long ago; "Ready to clear", if that was healthy, and on or after its due day; or "Inspect from" its due day. A yard's heading counts its ready hives, even if there are none.
- A round gives each ticked hive an ordinary healthy inspection, with one day and note, and no count of bees. All are saved or none, and it needs a tick. Its form has a yard's held hives, and none starts ticked. One that's released, moved or destroyed while the form is open stays in it, and can still be inspected.
- The form for clearing together has a yard's ready hives, ticked, each with its inspection's day, and the suspect and last move of every chain that holds it. Chains that end in the same move share a line. Each ticked hive gets an ordinary clearing, with the one reason, and it needs a tick.
- If a ticked hive has stopped being ready, or its reasons have changed, even in view of the form's reader, none is cleared. The form shows the new list, and keeps the reason and the ticks. A hive that joins an open form, or comes back to it, is unticked. On its own screen, a hive can be cleared whether or not it's ready.
- Withdrawing a suspicion lifts all of its holds at once. To change its day, mark the hive again and then withdraw the old one.
- A clearing needs a reason, takes the date on the beekeeper's device, and can't be undone. Mark the hive as suspect instead. That date has to be today somewhere.
- Hives that already have a cleared hive's frames stay held until each is cleared. Frames that leave it on the very day of its clearing still carry the suspicion.
- A cleared hive is held again by a new suspicion, or by another move of suspect frames into it or a new version of one, even one that's dated before the clearing. A late record further up its chain doesn't hold it again. So if A gave to B and B to C, and C is cleared, a late record that A gave to B twice leaves C free.
- "Today" is the date on the person's device. The server accepts a day once it has begun anywhere on Earth, and none before 2000.
- If a move out of a hive is already dated later than the beekeeper's today, a clearing takes that move's date, unless it's struck out. If that day hasn't begun anywhere, as when the server's clock was fast, the clearing is refused until it has or she strikes the move out.
- Tags and yards are the same in capitals or small letters, and a yard keeps its first spelling. Up to 500 hives can be added at once, with tags that count up.
- A tag, a yard or a destination loses its invisible characters, and each run of white space becomes one space, before it's saved or compared. One with nothing left is refused, and so is one that's too long as it's typed. The tables' search boxes still read text as it's typed.
- Twins that were saved before that rule stay two hives, and either can be edited or renamed. Their tag is taken in every spelling.
- Yards that an old record has split in that way stay apart. A hive that's added, edited or trucked there goes to the tidy spelling, if any hive has that.
- A hive is never deleted. A retired one can't be loaded, and is still traced and held. One that's on a truck can't be retired.
- Any hive can be recorded as destroyed, with a day and a reason that everyone sees, unless it's on a waiting truck or already destroyed. It then has no tile, and no form names it as one that would be held or released. Its own screen, the list of hives and the traces say "Destroyed", even if it's retired or was cleared. Its tag stays taken, unless the beekeeper renames it, which frees the old tag as for any hive.
- A destruction isn't a clearing. Chains go on through the hive, moves out of it are followed whatever their day, and it can still be inspected or marked as suspect. If the destruction is struck out, the hive is whatever the rest of the record makes it.
- A move into a hive that's dated after its destruction is refused, and so is a destruction that's dated before a move into it, unless that's struck out. Both say to check the tag. A correction to such a day is refused too, and says to check the day. The same day is accepted.
- A hive that's held after it was loaded has to be taken off before its truck can leave. If the truck has left, the hive is held in its new yard.
- Loading several hives loads all of them or none. A hive that has changed yards since the screen showed it is refused.
- A truck's screen stays at one yard until its reader picks another, even if that yard is emptied.
- Taking a hive off a truck, or canceling a truck, leaves no record. A truck's planned day can be any day, and limits nothing.
- A truck takes no more hives than it has room for, which is at most 1,000. It can't leave empty, and can only be canceled when it's empty.
- When a truck is sent off, its hives are at once counted as being in the yard that it's going to.
- The hold list shows a hive's shortest chain. If that has over ten moves, it shows the suspect, the first two and last two moves, and how many lie between, which links to the hive's own screen. That screen shows a whole chain for each suspicion and each move that brought it.
- A printed hold list, trace or truck, waiting or departed, begins with the date and time when its screen was last known to be up to date, within a minute, by the device's clock. If that's over two minutes ago, or the clock has been set back past it, the paper says "Out of date" above that, and the screen says that it's behind. That line can't be dismissed, and moves nothing else. A screen that has only just opened waits for the server's first answer, or three seconds, before it says so. A change that makes no difference to a screen doesn't put it behind. Printing is never refused.
- A trace's picture has its first 40 moves on screen, and its first 10 on paper. If it lacks any, it says how many it has of the total, and has no row for a hive that only the others reach. The table below it has every hive: a page at a time on screen, and all of them on paper, in the screen's order.
- An entry shows its maker's present name. Only a beekeeper can change hers, and two people may have the same one.
