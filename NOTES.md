# Notes

## Rules that must always hold

### Who may see and do what
- Nobody joins without a dispatcher's invitation, and someone who has been disabled can't do anything, even from a screen that's still open.
- A **restaurant** keeps its own details, and posts, edits and withdraws its own drums. It sees who is coming for them and when. It sees nothing of any other restaurant, except in the record of what it collected if it was once a driver.
- A **driver** sees the drums that nobody has taken, and their own route and collections. Only they can add a drum to their route or collect it, and only they can add an unloading, remove it or mark it done.
- A **dispatcher** keeps the districts, the travel times, the loading and unloading times and the depot's time zone, and says who drives. They see every drum and route, and can put a driver's drums back on the board or withdraw a drum.
- An **admin** is a dispatcher who can also appoint dispatchers and admins.
- Only a restaurant has drums on the board, and only a driver has a route. Disabling someone, or changing their role, ends their route and withdraws their drums.
- A restaurant's address, phone and directions to its back door are shown only to itself, to dispatchers, and to a driver who has one of its drums to collect.

### Offers
An **unloading** is a stop at the depot that empties the tank. A **load** is the drums between two unloadings, or the route's ends.
- A drum is offered, and can be taken, only if, from where the driver last said they were, every stop still ahead stays within its door's hours, no load overfills the tank, and the driver is back at the depot on time.
- A drum that would work at any position still ahead, in any load, is offered with no new unloading. Only one that works at none is tried at each with one new unloading, directly after it or directly before it. Either way, the smallest detour is offered, and taking it adds all of its stops or none.
- The quoted detour is exactly the change in the route's minutes, unloading included, wherever the truck is. If the quote or its unloading has changed by the time the driver takes it, they're told, and nothing is taken.
- Offers are listed by liters per extra minute, best first.
- Nothing is planned for a minute that has already passed, but for loading or unloading that has begun.

### Drums
- When two drivers take the same drum, only one gets it, and the other is told.
- Until it's collected, a drum that's taken is on its driver's route, just as it was posted, and on nobody else's.
- Every drum and stop is in a district that exists, and so is a truck's given place, unless it's the depot.
- A collection is recorded once, and never changed. Its liters are exactly those that its driver entered, and everyone who can see it sees the same figure.
- If an entry is refused, the driver is told why, nothing is recorded, and the drum stays on their route.

### Routes and loads
- A route begins empty, on the depot's date, and keeps that day. Before midnight, only its driver or a dispatcher can end it.
- A collected stop stays on its route until the route ends. The stops ahead keep their order, whatever is added or removed.
- No load that's still to be emptied exceeds the tank, whatever is taken, released, removed, pumped or collected out of order, and however the tank's size is changed.
- Every liter pumped on a route is either aboard or in exactly one finished unloading.
- An unloading is only marked done when it's the next stop. That can't be undone, and a repeated press never marks another.
- An unloading stays when the drums around it go. It can only be removed if its two loads fit in the tank together.

### Where a truck is
- Only its driver says when a truck sets off, undoes that, or says that it has arrived. Each counts only for the drive to the stop that was next, or to the depot if there was none. Nothing goes before a stop that the truck has set off for or reached.
- Only its driver gives a truck's place, which is a district or the depot. That cancels setting off or arriving, and holds until their next place, collection or unloading.
- A truck is **between places** if it has set off for the depot and that hasn't been undone, or had set off for a stop that was then withdrawn, released or removed, by anyone. It has no offers, can't take a drum or set off, and is nobody's best fit, until its driver gives a place, arrives, collects or unloads.
- **Arriving** covers the next stop alone, and needs no setting off.
  - Loading begins at the latest of that minute, the door's opening and the start of the driver's hours. The truck leaves when loading ends, or now if that's later, and the stop is late only if that's after closing. So a driver who arrives and loads within a door's hours, and says so, is never shown as late for it.
  - The restaurant and the dispatcher see that the driver is there, and their withdrawal or release of that drum is refused, saying so. Nobody but the driver takes it off the route, except by ending the route, or by disabling someone or changing their role.
  - If one of those does, or midnight, the driver is told that any oil pumped from it is in no record and isn't counted in their tank. If it's they who were disabled or given another role, that waits until they can sign in as a driver.
  - An arrival ends when the driver collects any drum, unloads or gives a place. It also ends if its stop leaves the route, and that stop's district, or the depot, then counts as a place given.

### Screens
- **A press counts only for what its screen showed.** Otherwise it's refused with a reason, and changes nothing.
  - "I haven't left" counts for one drive, until that's over or undone. Each setting off is a new drive, even to the same stop in the same minute.
  - "Yes, I'm back" counts for one route, whatever that has collected since. A dispatcher's End route counts for one route with just the stops that were shown.
  - A dispatcher's withdrawal counts for a drum with just the liters and hours that were shown.
- **A search finds just the rows that show each of its words,** in the columns that aren't hidden.
  - For a waiting drum, those are its restaurant, address, phone, district, liters, door hours and smallest detour.
  - In the record, a search for a day, as the record writes it, finds just that day's rows. A day among other words, as in "luigi Mar 2", counts as that day too, unless the row has it in a name. The totals follow the search and the filters.

## Other rules that a user would notice

### Times
- A route's minutes are its driving, loading and unloading, from the depot back to the depot. Their caption mentions unloading only if the route has one, done or ahead. Waiting isn't in the minutes or in a detour, but it counts toward every deadline, and an offer says how long the wait at its door would be.
- The dispatcher sets one loading time for every drum, whatever is pumped, and one unloading time. Each is from 0 to 120 minutes, and they start at 10 and 20. Loading has to begin and end while the door is open. The depot is always open, and the final return takes no unloading time.
- Two stops in a row at one restaurant, in one district, have no drive between them. That also holds if the first is collected, unless a place has been given since.
- A change to a travel time, or to the loading or unloading time, is always saved. A route that no longer works keeps its drums, and its driver and the dispatcher are warned. The same goes for a driver who falls behind, or who releases or removes a stop that was on a shortcut.
- Hours can't run past midnight, for a door or for a driver. The refusal of hours that end at 00:00 says to enter 23:59. A door's hours hold every day until its drum is collected.
- Seconds don't count. The minute that's under way is still to come, so loading can end up to 59 seconds after a door closes.
- On a night when the clocks change, hours begin and end when the depot's clock first reaches that time, or jumps past it. Drives take their real minutes.

### Offers
- Of two positions with the same detour, the one that gets the driver back sooner is offered, then the earlier position, and then the one with the drum before its unloading.
- Travel times are used as they're entered, so a detour can be zero or less. Such drums are listed first, as Free, by their liters and then by the minutes that they save. Drums with the same rate are listed oldest first.
- An offer with an unloading says where that goes. The dispatcher's best fit counts such offers, and marks them.
- A drum that has room is still offered with an unloading if it works in no other way, as when going by the depot is quicker than the direct drive. That unloading is shown as not needed, though removing it makes the route late.
- A driver also sees the drums that don't fit, each with a reason. One that's bigger than the tank would overfill it. One has "no room, and no time to unload" if no load ahead has room for it, or if the only positions where it would be on time have none.
- Past the first 20, offers are drawn as the driver scrolls to them, so a phone's Find may miss those.

### On the road
- The rest of a route is planned from now, and from the place that its driver last gave, or else the last collection, or the depot if they've collected nothing since they left it or unloaded. The offers say which.
- Once the driver presses Set off, the time since then counts toward the drive. They lose that credit if they undo it, which they can't once that stop has left the route. With no stops ahead they can set off for the depot in the same way, though the page leaves that button out if the drive takes no time.
- A driver sets off for an unloading and arrives at it as for any stop. Marking it done ends their earlier reports, and leaves the truck at the depot, empty.
- A driver can give a place at any time, even one that makes their route late. It counts in the route's minutes like a stop with no loading.
- A driver who is between places is asked where they are, and the dispatcher sees that it isn't known. Any stops that they still have are timed from their last known place, and from now, and a cut in their hours is tested against those times.
- A driver can only cut their hours if the route then works. One that's running late can still be given more time.
- A driver is told whenever a drum leaves their route and it wasn't their doing. That stays until they dismiss it, or take the drum again.
- A driver can't finish with a stop ahead, even an unloading. Once they've finished they can start another route that day, at the depot and with an empty tank.
- At the depot's midnight, every route ends, and its uncollected drums go back on the board. If a dispatcher or midnight ends a route that has oil aboard, its driver is told to empty the tank first.

### Collecting
- A driver who marks a drum collected is asked for the liters pumped, which is a whole number from 1, and may be less or more than was posted. The box starts at the posted liters, so a right guess takes two presses, on a phone too.
- Once a drum is collected, the pumped liters stand for it among the stops, in what's aboard, in its unloading, in every total and in offers. Until then it counts as posted.
- A driver may collect their drums in any order, early or late. One that's beyond an unloading joins the current load, so it can only be collected if that has room for what was pumped, counting its stops still ahead. Otherwise they're told to unload first.
- An entry that the tank can't hold is refused, and the driver is told how much room it has. If it's only the rest of the load that wouldn't fit, they're told to release one of its drums first, and can take it again afterwards if it's offered.
- The record shows the pumped liters, with the posted ones beside them if they differ. A collection from before drivers were asked has just its posted liters. The record's When sorts by the day and then the time shown.

### A route's screens
- The driver and the dispatcher see each unloading's liters and time, among the stops and on the day's bar. That's when it begins, or once it's done, when it was marked. It's shown as not needed while its two loads fit in the tank together.
- They also see the liters aboard, and the day's total. That's every drum on this route, whether unloaded, aboard or still ahead, so it begins again at 0 L on a driver's next.
- A driver reads a restaurant's directions on the lines that they were entered on, and a long one wraps.
- On a phone, the next stop's buttons stay just above the bottom bar while "Your stops" is open.

### Restaurants and districts
- A restaurant can have 20 drums on the board, and can't change district while it has any. A drum that's taken can't be edited, but can be withdrawn until its driver arrives for it.
- While a waiting drum's door is open for less than the loading time, its restaurant is warned that no driver can be offered it, and is told the loading time. On a day when the clocks change, that goes by the door's real minutes.
- A district can't be removed while a restaurant is in it, or a route that's still open has collected in it or has it as its given place. A restaurant that's disabled or has another role doesn't count, and if it comes back to find its district gone, it has to choose another before it posts.
- The time zone can't be changed while any route is open.
