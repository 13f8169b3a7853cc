# Notes

## Rules that always hold

### Who may see and do what
1. A stranger sees the sign-in form, and nothing else. Nobody joins without the beekeeper's invitation.
2. The crew see every hive, move, inspection, suspicion, destruction and truck. They add hives, record moves and correct their own, plan trucks, load and unload hives, and send trucks off. Nothing that they do takes a hive off the hold list.
3. The beekeeper does all that too. She alone corrects other people's moves, records inspections and rounds, marks a hive as suspect, clears hives, withdraws a suspicion, records or strikes out a destruction, edits or retires a hive, and manages accounts. She alone sees inspection notes and email addresses.

### Holds
4. A hive is held only if it's the suspect, or a chain of moves leads to it from the suspect, in date order, beginning on or after the suspect day. A chain doesn't go on from a hive after the day that it was cleared there.
5. Every such hive is held, and is on the hold list, until the beekeeper lets it go or records it as destroyed, however long its chain is and however late its moves were recorded.
6. Clearing, striking out a move or correcting one releases no hive that its form didn't name, however old the screen is. Clearing together releases exactly the hives that were ticked, each ready at that moment, or else none.
7. A clearing never covers a suspicion, or a move into a hive, that the beekeeper hadn't seen or that wasn't holding it then.
8. An inspection never holds or releases a hive. A ready hive is still held.
9. A destroyed hive is never held, warned of or on a waiting truck, and no move that counts goes into it after the day of its destruction. Destroying it, or striking that out, changes no other hive's holds.

### Trucks
10. A held hive can't be marked loaded, however old the screen is, and a truck never leaves with one on it.
11. A hive is on one truck at a time, and a truck that has left never changes.

### The record
12. No move, inspection, suspicion, clearing or destruction is rewritten or erased. A mistake is struck out or corrected, and stays readable.
13. Each of those, and each striking out, correction, loading and departure, has the name of whoever really made it, and the time that they did. None is dated in the future.
14. Only one version of a move ever counts, even if two people correct it at once or a reply is lost. A correction that's refused changes nothing.

### Screens and paper
15. A move's form warns whenever its screen knows that the hive it takes for the giver is held, as soon as it takes what's typed for that hive.
16. A printed hold list, trace or truck has every change that was saved over a minute before the time that it gives.
17. No printed trace shows a hive as untouched when suspect frames reached it.

## Other rules
These are the ones that neither SPEC.md nor README.md gives.

### Hives and names
- Up to 500 hives can be added at once, with tags that count up.
- A tag, a yard or a destination loses its invisible characters, and each run of white space becomes one space, before it's saved or compared. One with nothing left is refused, and so is one that's too long as it's typed. A yard keeps its first spelling.
- Tags or yards that an old record has in two such spellings stay apart. Either twin can be edited or renamed, and their tag is taken in every spelling. A hive that's added, edited or trucked to such a yard goes to the tidy spelling, if any hive has that.
- A hive is never deleted. A retired one is still traced and held, and one that's on a truck can't be retired.
- An entry shows its maker's present name. Only a beekeeper can change hers, and two people may have the same one.

### Moves
- A move has a date and no time, so two on one day count in either order.
- "Today" is the date on the person's device, and the form for a move suggests it. After a move is recorded for a past day, it suggests that day for ten minutes, by the device's clock and even past midnight. That day then stays for as long as anything is filled in, and for a minute after it's all wiped, in case it's typed again. The message that a move is recorded names its day, unless that's today.
- The crew can strike out their own moves, except those that have carried suspect frames. The beekeeper can strike out any.
- A move is corrected from the list of moves, with no reason. The new version is its corrector's to correct or strike out, and they're told if the hive that got the frames is then held.
- The old version stays in the list and in both hives' histories, crossed through, with its recorder's name and "Corrected by" whoever did that. A form that was opened to strike it out is refused.
- The forms for striking out and correcting name the hives that they would release in tag order. The one for striking out says so if there are none, and otherwise says to record the right move first. If its hives have changed when it's confirmed, even in view of its reader, it shows the new list and keeps the reason.

### Inspections
- After signs of disease, the app asks the beekeeper for a suspect day. She may cancel that.
- A hive's latest inspection goes by the day inspected, then by the order recorded, and skips those struck out.
- A hive that has a warning of disease keeps it even if it has been cleared since. Its tile says "Signs of disease", loaded or not, and the hold list names it and its yard, apart from the held hives and outside their count. Tapping it asks first, and the question for "Load all free hives" names it. The server doesn't refuse it, so a screen that hasn't heard of the inspection loads it without asking.
- A round gives each ticked hive a healthy inspection, with one day and note, and no count of bees. It needs a tick. Its form has a yard's held hives, and none starts ticked. One that's released, moved or destroyed while the form is open stays in it, and can still be inspected.

### The hold list and clearing
- A held hive is due 21 days after the latest move that ends a chain now holding it. The hold list gives everyone, on paper too, the first of these that fits: "Suspect", if its own suspicion holds it; "Signs of disease" or "Doubtful", if its latest inspection found that, however long ago; "Ready to clear", if that was healthy, and on or after its due day; or "Inspect from" its due day. A yard's heading counts its ready hives, even if there are none.
- Where the hold list cuts a long chain short, the count of the moves between links to the hive's own screen.
- A clearing needs a reason, and can't be undone. Mark the hive as suspect instead.
- A clearing is dated by the beekeeper's device, or by the hive's last move out if that's later and isn't struck out. If that move's day hasn't begun anywhere, as when the server's clock was fast, the clearing is refused until it has or she strikes the move out. Frames that leave on the very day of the clearing still carry the suspicion.
- A cleared hive is held again by a new suspicion, or by another move of suspect frames into it or a new version of one, even one that's dated before the clearing. A late record further up its chain doesn't hold it again. So if A gave to B and B to C, and C is cleared, a late record that A gave to B twice leaves C free.
- The form for clearing together starts with its hives ticked, needs a tick, and takes one reason for all. Chains that end in the same move share a line. If a ticked hive has stopped being ready, or its reasons have changed, even in view of the form's reader, it shows the new list, and keeps the reason and the ticks. A hive that joins an open form, or comes back to it, is unticked.
- Withdrawing a suspicion lifts all of its holds at once.

### Destroyed hives
- Everyone sees a destruction's day and reason. The hive can still be inspected or marked as suspect, and moves out of it are followed whatever their day. If the destruction is struck out, the hive is whatever the rest of the record makes it.
- No form names a destroyed hive as one that would be held or released. It's called "Destroyed" even if it's retired or was cleared, and its tag stays taken until the beekeeper renames it.
- A move and a destruction whose days clash are refused with advice to check the tag, and a correction with advice to check the day. The same day doesn't clash.

### Trucks
- A hive that's held after it was loaded has to be taken off before its truck can leave. If the truck has left, the hive is held in its new yard.
- Loading several hives loads all of them or none. A hive that has changed yards since the screen showed it is refused.
- A truck's screen stays at one yard until its reader picks another, even if that yard is emptied.
- Taking a hive off a truck, or canceling a truck, leaves no record. A truck's planned day can be any day, and limits nothing.
- A truck takes no more hives than it has room for, which is at most 1,000. It can't leave empty, and can only be canceled when it's empty.

### Printing
- A printed hold list, trace or truck, waiting or departed, begins with the date and time when its screen was last known to be up to date, within a minute, by the device's clock. If that's over two minutes ago, or the clock has been set back past it, the paper says "Out of date" above that. It can still be printed.
- The screen then says that it's behind, in a line that can't be dismissed and moves nothing else. A screen that has only just opened waits for the server's first answer, or three seconds, before it says so. A change that makes no difference to a screen doesn't put it behind.
- A trace's picture has its first 40 moves on screen, and its first 10 on paper. If it lacks any, it says how many it has of the total, and has no row for a hive that only the others reach. The table below it has every hive: a page at a time on screen, and all of them on paper, in the screen's order.
