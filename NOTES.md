# Notes

## Open questions about the spec
- **How is a driver told about pumped oil if they're the one who was disabled or given another role?** Only a driver is shown news, and a restaurant may see nothing of another, so it waits until they can sign in as a driver again. That's before they can start a route. The alternative is to mail it.
- **Should an old "Yes, I'm back" be refused if it's the same route, but has collected more since?** The ticket says that it counts for the route that its screen showed, so it ends that route, with whatever is now aboard. The alternative is to compare the stops too, as for a dispatcher.

## Rules that must always hold

### Who may see and do what
- Nobody joins alone. A **restaurant** is invited by a dispatcher, or had an account before that was so. It keeps its own details, and posts, edits and withdraws its own drums. It sees who is coming for them and when, and nothing of any other restaurant.
- A **driver** is someone whom a dispatcher has invited or made one. They see the drums that nobody has taken, and their own route and collections. Only they can add a drum to their route or collect it, and only they can add an unloading, remove it or mark it done.
- A **dispatcher** keeps the districts, the travel times, the loading and unloading times and the depot's time zone. They see every drum and route, and can put a driver's drums back on the board or withdraw a drum.
- An **admin** is a dispatcher who can also appoint dispatchers and admins.
- Only someone who is a restaurant has drums on the board, and only a driver has a route.
- A restaurant's address, phone and directions to its back door are shown only to itself, to dispatchers, and to a driver who has one of its drums to collect. Taking the drum is enough, and no screen shows that a driver took one and released it.
- Someone who has been disabled can't do anything, even from a screen that's still open.

### Offers
- A drum is offered, and can be taken, only if, from where the driver last said they were, every stop still ahead stays within its door's hours, no load overfills the tank, and the driver is back at the depot on time.
- A drum that would work at any position still ahead, in any load, is offered with no new unloading, at the position with the smallest detour.
- Only a drum that works at none is tried at each with one new unloading, directly after it or directly before it. If any of those works, the one with the smallest detour is offered. Taking it adds both stops or neither.
- The quoted detour is exactly the change in the route's minutes, unloading included, wherever the truck is. If the quote or its unloading has changed by the time the driver takes it, they're told, and nothing is taken.
- Offers are listed by liters per extra minute, best first.
- A truck that's between places has no offers, can't take a drum or set off, and is nobody's best fit, until its driver gives a place, arrives, collects or unloads. A truck is between places if it has set off for the depot and that hasn't been undone, or had set off for a stop that was then withdrawn, released or removed, by anyone.
- Nothing is planned for a minute that has already passed, but for loading or unloading that has begun.
- A driver who arrives and loads within a door's hours, and says so, is never shown as late for it.

### Drums
- When two drivers take the same drum, only one gets it, and the other is told.
- Until it's collected, a drum that's taken is on its driver's route, just as it was posted, and on nobody else's.
- Once a driver has said that they've arrived for a drum, nobody else takes it off their route, except by ending the route, or by disabling someone or changing their role. If one of those does, or midnight, the driver is told that any oil pumped from it is in no record and isn't counted in their tank.
- Every drum and stop is in a district that exists, and so is a truck's given place, unless it's the depot.
- A collection is recorded once, and never changed.
- Its liters are exactly those that its driver entered, and everyone who can see it sees the same figure.
- If an entry is refused, the driver is told why, nothing is recorded, and the drum stays on their route.

### Routes
- A route begins empty, on the depot's date, and keeps that day. Before midnight, only its driver or a dispatcher can end it.
- A collected stop stays on its route until the route ends.
- The stops ahead keep their order, whatever is added or removed.
- Only its driver says when a truck sets off, undoes that, or says that it has arrived. Each counts only for the drive to the stop that was next, or to the depot if there was none.
- Undoing a drive, or finishing or ending a route, counts only for the drive or the route that its screen showed. Otherwise it's refused with a reason, and changes nothing.
- Only its driver gives a truck's place, which is a district or the depot. That cancels setting off or arriving, and holds until their next place, collection or unloading.

### Loads
An **unloading** is a stop at the depot that empties the tank. A **load** is the drums between two unloadings, or the route's ends.
- No load that's still to be emptied exceeds the tank, whatever is taken, released, removed, pumped or collected out of order.
- Every liter pumped on a route is either aboard or in exactly one finished unloading.
- An unloading is only marked done when it's the next stop. That can't be undone, and a repeated press never marks another.
- An unloading stays when the drums around it go. It can only be removed if its two loads fit in the tank together.

### Searches
- A search never matches something that its row doesn't show. A column that has been hidden isn't searched.

## Other rules that a user would notice
- The rest of a route is planned from now, and from the place that its driver last gave, or else the last collection, or the depot if they've collected nothing since they left it or unloaded. The offers say which. Once the driver presses Set off, their next stop is fixed, and the time since then counts toward the drive. They lose that credit if they undo it, which they can't once that stop has left the route.
- Each setting off is a new drive, even to the same stop in the same minute. "I haven't left" is refused once its drive is over, as when they've arrived or have already undone it.
- A driver with no stops ahead can set off for the depot, or undo that. The time since then counts toward the drive home. The page leaves that button out if the drive takes no time.
- A driver can say that they've arrived at their next stop, with or without setting off. Nothing then goes before it, and its restaurant sees that they're there, as does the dispatcher, under that drum on the route's card. Loading begins at the latest of that minute, the door's opening and the start of their hours. The truck leaves when loading ends, or now if that's later, and the stop is late only if that's after closing.
- An arrival counts for one drum. A driver with two at one door collects the first, and then says that they've arrived for the second.
- A driver sets off for an unloading, undoes that and arrives, as for any stop. It begins as loading does, but the depot is always open. Marking it done ends their earlier reports, and leaves the truck at the depot, empty.
- If a stop that the truck has arrived at is withdrawn, released or removed, its district, or the depot, counts as a place given. Collecting any drum ends an arrival. To undo one, a driver gives a place.
- A driver who is between places is asked where they are, and the dispatcher sees that it isn't known. Any stops that they still have are timed from their last known place, and from now, and a cut in their hours is tested against those times.
- A driver can give a place at any time, even one that makes their route late. It counts in the route's minutes like a stop with no loading. Giving the depot doesn't empty the tank.
- Two stops in a row at one restaurant, in one district, have no drive between them. That also holds if the first is collected, unless a place has been given since.
- A route's minutes are its driving, loading and unloading, from the depot back to the depot. Their caption mentions unloading only if the route has one, done or ahead. Waiting isn't in the minutes or in a detour, but it counts toward every deadline, and an offer says how long the wait at its door would be.
- The dispatcher sets one loading time for every drum, which starts at 10 minutes and may be 0. Loading has to begin and end while the door is open.
- The dispatcher sets one unloading time, from 0 to 120 minutes, which starts at 20. The final return takes none.
- While a waiting drum's door is open for less than the loading time, its restaurant is warned that no driver can be offered it, and is told the loading time. On a day when the clocks change, that goes by the door's real minutes.
- A change to a travel time, or to the loading or unloading time, is always saved. A route that no longer works keeps its drums, and its driver and the dispatcher are warned. The same goes for a driver who falls behind, or who releases or removes a stop that was on a shortcut.
- Hours can't run past midnight, for a door or for a driver. The refusal of hours that end at 00:00 says to enter 23:59.
- Seconds don't count. The minute that's under way is still to come, so loading can end up to 59 seconds after a door closes.
- On a night when the clocks change, hours begin and end when the depot's clock first reaches that time, or jumps past it. Drives take their real minutes.
- Of two positions with the same detour, the one that gets the driver back sooner is offered, then the earlier position, and then the one with the drum before its unloading.
- An offer with an unloading says where that goes, and is ranked with the others. The dispatcher's best fit counts such offers, and marks them.
- Travel times are used as they're entered, so a detour can be zero or less. Such drums are listed first, as Free, by their liters and then by the minutes that they save. Drums with the same rate are listed oldest first.
- A driver also sees the drums that don't fit, each with a reason. One that's bigger than the tank would overfill it. One has "no room, and no time to unload" if no load ahead has room for it, or if the only positions where it would be on time have none.
- A driver may collect their drums in any order, early or late. One that's beyond an unloading joins the current load, so it can only be collected if that has room for what was pumped, counting its stops still ahead. Otherwise they're told to unload first.
- A driver who marks a drum collected is asked for the liters pumped, which is a whole number from 1, and may be less or more than was posted. The box starts at the posted liters, so a right guess takes two presses, on a phone too.
- An entry that the tank can't hold is refused, and the driver is told how much room it has. If it's only the rest of the load that wouldn't fit, they're told to release one of its drums first, and can take it again afterwards if it's offered.
- Once a drum is collected, the pumped liters stand for it among the stops, in what's aboard, in its unloading, in every total and in offers. Until then it counts as posted. Loading takes the same time, whatever is pumped.
- The record shows the pumped liters, with the posted ones beside them if they differ. A collection from before drivers were asked has just its posted liters.
- A search of the record for a day, as the record writes it, finds just that day's rows. Any other finds the rows that show each of its words. A day among other words, as in "luigi Mar 2", counts as that day too, unless the row has it in a name. The totals follow the search and the filters.
- The record's When sorts by the day and then the time shown.
- A search of the waiting drums finds the rows that show each of its words in their restaurant, address, phone, district, liters, door hours or smallest detour.
- An unloading is shown as not needed while its two loads fit in the tank together. A driver can't finish with one ahead.
- A drum that has room is still offered with an unloading if it works in no other way, as when going by the depot is quicker than the direct drive. That unloading is shown as not needed, though removing it makes the route late.
- The driver and the dispatcher see each unloading's liters and time, among the stops and on the day's bar. That's when it begins, or once it's done, when it was marked. They also see the liters aboard, and the day's total.
- The day's total is every drum on the route, whether unloaded, aboard or still ahead. It begins again at 0 L on a driver's next route.
- A driver reads a restaurant's directions on the lines that they were entered on, and a long one wraps.
- On a phone, the next stop's buttons stay just above the bottom bar while "Your stops" is open.
- Past the first 20, offers are drawn as the driver scrolls to them, so a phone's Find may miss those.
- A driver can't shrink their tank below a load that hasn't been emptied, and can only cut their hours if the route then works. One that's running late can still be given more time.
- A driver who has finished a route can start another that day. Every route starts at the depot, with an empty tank. If a dispatcher or midnight ends a route that has oil aboard, its driver is told to empty the tank first.
- At the depot's midnight, every route ends, and its uncollected drums go back on the board. A door's hours hold every day until its drum is collected.
- A drum that's taken can't be edited, but can be withdrawn. While its driver has arrived for it, its restaurant's withdrawal and a dispatcher's release are refused, saying that they're there. The driver can still release it, and their other drums aren't held.
- A driver is told whenever a drum leaves their route and it wasn't their doing. That stays until they dismiss it, or take the drum again.
- A dispatcher's withdrawal of a drum, or ending of a route, is refused if the drum's liters or hours, or the route's stops, have changed since they were shown.
- Disabling someone, or changing their role, ends their route and withdraws their drums.
- A restaurant can have 20 drums on the board, and can't change district while it has any.
- A district can't be removed while a restaurant is in it, or a route that's still open has collected in it or has it as its given place. A restaurant that's disabled or has another role doesn't count, and if it comes back to find its district gone, it has to choose another before it posts. The time zone can't be changed while any route is open.
