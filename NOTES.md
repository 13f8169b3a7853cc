# Notes

## Open questions
- **Should yards that were split by spacing or invisible characters be joined at once?** The ones that an old record has stay apart, as its twin hives do. A hive that's added, edited or trucked there goes to the tidy spelling if any hive has that, so saving each hive's form joins them. An upgrade could rewrite them all, but an older release couldn't then open the record.

## Who may see and do what
- **A stranger** sees the sign-in form, and nothing else. Nobody joins without the beekeeper's invitation.
- **The crew** see every hive, move, inspection, suspicion and truck. They add hives, record moves, plan trucks, load and unload hives, and send trucks off.
- **The beekeeper** does all that too. She alone records inspections, marks a hive as suspect, clears a hive, withdraws a suspicion, edits or retires a hive, and manages accounts. She alone sees inspection notes and email addresses.

## Rules that always hold
1. A hive is held only if it's the suspect, or a chain of moves leads to it from the suspect, in date order, beginning on or after the suspect day.
2. Every hive that such a chain reaches is held until the beekeeper lets it go, however late the moves were recorded. A chain doesn't go on from a hive after the day that it was cleared there.
3. Only the beekeeper can clear a hive. Nothing that the crew does takes a hive off the hold list.
4. Clearing one hive never releases another, and never covers a suspicion, or a move into that hive, that the beekeeper hadn't seen or that wasn't holding it then.
5. A held hive can't be marked loaded, however old the screen is.
6. A truck never leaves with a held hive on it.
7. A hive is on one truck at a time, and a truck that has left never changes.
8. No move, inspection, suspicion or clearing is rewritten or erased. A mistake is struck out, and stays readable.
9. Each of those, and each striking out, loading and departure, has the name of whoever really made it, and the time that they did. None is dated in the future.
10. Striking out a move releases no hive that its form didn't name, however old the screen is.
11. An inspection never holds or releases a hive.
12. The hold list has every held hive, however long its chain.

## Other rules
- A move has a date and no time, so two on one day count in either order.
- A move is recorded even if its hives are held, loaded or retired. The form warns if the giver is held.
- The crew can strike out their own moves, except those that have carried suspect frames. The beekeeper can strike out any.
- The form for striking out a move names, in tag order, the hives that would stop being held, or says that none would. If any would, it says to record the right move first. If they've changed when it's confirmed, even in view of its reader, nothing is struck out, and it shows the new list and keeps the reason.
- After signs of disease, the app asks the beekeeper for a suspect day. She may cancel that.
- A hive that's neither held nor retired has a warning if its latest inspection found signs of disease, even if it has been cleared since. "Latest" goes by the day inspected, then by the order recorded, and skips those struck out.
- That hive's tile says "Signs of disease", loaded or not. The hold list names it and its yard, apart from the held hives and outside their count. Tapping it asks first, and the question for "Load all free hives" names it. The server doesn't refuse it, so a screen that hasn't heard of the inspection loads it without asking.
- Withdrawing a suspicion lifts all of its holds at once. To change its day, mark the hive again and then withdraw the old one.
- A clearing needs a reason, takes the date on the beekeeper's device, and can't be undone. Mark the hive as suspect instead. That date has to be today somewhere.
- Hives that already have a cleared hive's frames stay held until each is cleared. Frames that leave it on the very day of its clearing still carry the suspicion.
- A cleared hive is held again by a new suspicion, or by another move of suspect frames into it, even one that's dated before the clearing. A late record further up its chain doesn't hold it again. So if A gave to B and B to C, and C is cleared, a late record that A gave to B twice leaves C free.
- "Today" is the date on the person's device. The server accepts a day once it has begun anywhere on Earth, and none before 2000.
- If a move out of a hive is already dated later than the beekeeper's today, a clearing takes that move's date, unless it's struck out. If that day hasn't begun anywhere, as when the server's clock was fast, the clearing is refused until it has or she strikes the move out.
- Tags and yards are the same in capitals or small letters, and a yard keeps its first spelling. Up to 500 hives can be added at once, with tags that count up.
- A tag, a yard or a destination loses its invisible characters, and each run of white space becomes one space, before it's saved or compared. One with nothing left is refused, and so is one that's too long as it's typed. The tables' search boxes still read text as it's typed.
- Twins that were saved before that rule stay two hives, and either can be edited or renamed. Their tag is taken in every spelling.
- A hive is never deleted. A retired one can't be loaded, and is still traced and held. One that's on a truck can't be retired.
- A hive that's held after it was loaded has to be taken off before its truck can leave. If the truck has left, the hive is held in its new yard.
- Loading several hives loads all of them or none. A hive that has changed yards since the screen showed it is refused.
- A truck's screen stays at one yard until its reader picks another, even if that yard is emptied.
- Taking a hive off a truck, or canceling a truck, leaves no record. A truck's planned day can be any day, and limits nothing.
- A truck takes no more hives than it has room for, which is at most 1,000. It can't leave empty, and can only be canceled when it's empty.
- When a truck is sent off, its hives are at once counted as being in the yard that it's going to.
- The hold list shows a hive's shortest chain. If that has over ten moves, it shows the suspect, the first two and last two moves, and how many lie between, which links to the hive's own screen. That screen shows a whole chain for each suspicion and each move that brought it.
- A printed hold list, trace or manifest begins with the date and time when its screen was last known to be up to date, within a minute, by the device's clock. If that's over two minutes ago, or the clock has been set back past it, the paper says "Out of date" above that. Printing is never refused.
- A trace's picture has its first 40 moves. The table below it has every hive, a page at a time, and only that page is printed.
- An entry shows its maker's present name. Only a beekeeper can change hers, and two people may have the same one.
