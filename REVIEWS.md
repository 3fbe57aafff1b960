# Reviews

## 2027-01-08, of f8b4cd4

Two bugs, both small. None was found in the planner, the pumped liters or who may see what.

### What I tried
- **The built server against a model** written from NOTES.md. About 11,000 random steps gave the same offers, order, times, refusals and records, with ties, drives of 0 minutes, unloadings and drums collected out of order.
- **Strangers, repeats and restarts:** calls from the wrong role, invitations to addresses in use, six drivers taking one drum, six figures sent at once for one drum, a `kill -9`, and midnight.
- **The box for liters:** `12,5`, `1.000`, `1e2`, `1,000` and other scripts' digits, and a reload, a lost connection, a restart, a withdrawal or being disabled while it's open.
- **The page in Chromium,** at a phone's size and a desktop's: double taps on the offers' and stops' buttons, long and odd names, 120 districts, 2,000 drums and a route of 52 stops.

I didn't try a change of the clocks, data from an earlier release, or a real phone.

The cases below have TICKET.md's travel times, and Ann with her 1,000 L tank. Luigi is in Harbor, and Rosa is in Market.

### Bugs

**1. "I haven't left", on a screen that's out of date, cancels a later drive.**
- Input: at 09:30 Ann has 300 L at Rosa's and then 200 L at Luigi's, and sets off for Rosa's. Her second screen shows that, and goes offline. On her first, she collects Rosa's drum at 09:50 and sets off for Luigi's. At 10:02 she presses "I haven't left" under Rosa's stop on the second screen, which then comes back online. A 100 L drum is waiting in Market, with a door until 10:20.
- Right: it's refused, and she's still on the way to Luigi's. NOTES.md says that setting off, undoing that and arriving each count "only for the drive to the stop that was next". "I've arrived", pressed on that same screen, is refused with "That's no longer your next stop."
- Seen: it's accepted with no message, and cancels the drive to Luigi's, which that screen never showed. She's 2 minutes from Harbor, but is planned from Market, and is offered the Market drum "+15, at 10:07", which she can't load by 10:20. Luigi's "on the way, due at 10:04" becomes "coming at about 10:16".

**2. The record's When column ignores the time that it shows.**
- Input: collect drums at 09:30 and 10:30 on March 1, and again on March 2. Under Collected, press When, to sort it oldest first.
- Right: Mar 1 09:30, Mar 1 10:30, Mar 2 09:30, Mar 2 10:30, since the column shows both and is marked as ascending.
- Seen: Mar 1 10:30, Mar 1 09:30, Mar 2 10:30, Mar 2 09:30. With one day's collections, the press changes no row. A search for `09:30` also finds nothing, though one for `Mar 1` works.

### For the owner to decide
Each of these follows NOTES.md, or isn't covered by it, but could hurt someone. I saw each one.

1. **Oil that's been pumped can become impossible to record.** Ann has arrived for 800 L at Luigi's, and pumps it. Before she marks it, Luigi withdraws the drum, beside "ann is here", and is only told "ann will be told not to come". Her entry is refused, no record is made, her tank counts as empty, and she's offered 900 L with no unloading. If a dispatcher ends her route at that point, she isn't told to empty the tank either. The ticket says that every liter pumped is aboard or unloaded. Should a drum stay collectable once its driver has arrived?
2. **The true figure can be refused where a false one is accepted.** This is NOTES.md's open question. With 700 L and 300 L in one load, 701 for the first is refused until she releases the second, but 700 goes through with one press. The record then has the guess again.
3. **"Unload first" can be advice that she can't follow.** Her stops are 300 L at Rosa's, an unloading, and 800 L at Luigi's. She goes to Luigi's first, with an empty tank, and enters 800. She's told "There's no room for that drum in this load. Unload first." Marking the unloading done is refused, since it isn't next. Nothing tells her to release Rosa's drum.
4. **An old "Are you back at the depot?" ends a newer route.** She leaves that question open on one screen. On another she finishes, starts a new route and collects 900 L. The question is still there, and Yes ends the new route. Her next route counts the tank as empty, and is offered 1,000 L.
5. **The record knows a restaurant only by its present name.** Rosa can rename herself "luigi", and the dispatcher's record then shows her past collections under that name, with nothing to tell them from Luigi's. Two branches of a chain look alike in the same way.
6. **A wrong figure is for good.** 17, typed for a drum posted as 200 L, is accepted with no warning, and nobody can correct it, as the ticket asks.
7. **Any driver can read a gate's code,** by taking a drum that's offered and releasing it. No screen shows afterwards that they did.
8. **A route's minutes forget a place that was given.** After she gave Hills between two collections in Harbor, her route was 134 minutes. It fell to 62 when she collected the second drum, so it can't serve as a record of the day's driving.

## 2027-01-08, a second review, of 55627d8

Three more bugs, all small, and all in what the page shows. None changes what's saved. The code is the same as in the review above, so its bugs and questions still stand.

### What I tried
I looked where that review didn't.
- **Data from earlier releases.** I built 888431c, e97ebcd, 16fbf56, d9bde35 and 267d1b2, left four routes half driven in each, and finished them on this one. I also went through all five in turn. Stops, reports and records were kept, and each older release then refused to start on the new data, and left it whole.
- **A change of the clocks,** with a truck on the road, in Berlin (both ways), Lord Howe, Havana, Nuuk and Santiago. The driver's and the restaurant's times were right.
- **Accounts:** expired, repeated, withdrawn and disabled invitations, odd addresses, two admins demoting each other at once, restarts with ADMIN_EMAIL set to a member's address, a change of role under an open screen, and a session that ends while liters are being entered.
- **The dispatcher's and the restaurant's screens:** two people editing one travel time, questions left open while their row changes, lost replies, odd months and time zones, the record's search and filters, the search of waiting drums, widths from 320 to 820, and 1,800 random steps in Chromium.
- **The data folder:** missing, in use by another server, cut short and with a byte changed. The server refuses to start, unless only the last write is cut, which it drops and logs.
- **Size:** 15,000 collections in a month, 50 routes and 2,000 drums. The totals of liters collected were right, and the dispatcher's Today and Collected each opened in under a second.

I didn't try a real phone or a real mail relay. Nor did I try `stet deploy docker` or a backup, since this copy of Stet lacks the tool for them.

The cases have the same people and travel times as above.

### Bugs

**1. A search of the record for one day can total the whole month.**
- Input: collect 300 L on March 1, 400 L on March 2 and 500 L on March 3, 2027, each at 09:00. Under Collected, search for `Mar 2`, and then for `Mar 7`.
- Right: one drum of 400 L, and then none. Only one row shows a 2, and none shows a 7. The totals follow the search, and that's the only way to get an earlier day's total.
- Seen: both give all three rows, and "1,200 L" for 3 drums. So do `Mar 3`, `Mar 20` and `Mar 27`. `Mar 1` gives the right 300 L here, so the search looks as if it can be trusted.

**2. The dispatcher's search of waiting drums misses what a row shows, and matches what it doesn't.**
- Input: on March 1, Luigi posts 20 L, and Rosa posts 300 L with a door from 11:00. Her row shows "1 rosa Street · 555 0100", "11:00–18:00" and "ann, +31 min". Under "Waiting for a driver", search for `Street`, `555`, `11:00` or `ann`. Then search for `20`, or for `Mar`, as the start of Market.
- Right: each of the first four finds her row, which shows it. `20` finds only Luigi's, and `Mar` only hers.
- Seen: the first four find no rows, so a dispatcher who looks up a caller's street or number sees no drum waiting. `20` and `Mar` each list both rows.

**3. A restaurant's directions lose their line breaks, which can garble a gate's code.**
- Input: Luigi enters two lines under "How to find the back door": `1. Green gate, code 4412` and `2. Second door on the left`. Ann takes his drum.
- Right: she sees two lines, as he entered them in a box that takes several.
- Seen: one line, "1. Green gate, code 4412 2. Second door on the left".

### For the owner to decide
These are new, and I saw each one. Most are gaps that NOTES.md or README.md names.

1. **A driver who has gone home is still "coming".** Ann's hours end at 16:00, and she leaves a drum on her route whose door is open until 22:00. At 19:00 Luigi reads "ann is coming at about 19:20", and at 20:00, "about 20:20". A driver who works until 23:00 isn't offered the drum. The dispatcher is warned, but Luigi isn't. Should he be told once her hours are over?
2. **A dispatcher can't see that a driver is at the door.** Ann has pressed "I've arrived" for 800 L. Her card on Today doesn't say so, and Release only asks "Take 800 L at luigi off ann's route?" The drum is then offered to another driver. Midnight also puts a drum back while its driver is there, and closes her box for the liters. These are two more ways into question 1 above, and they can send a second truck to an empty drum.
3. **"Not needed" can be on an unloading that the route depends on.** Make Hills 5 minutes from the depot and 30 from Market, and unloading 4 minutes. Ann has a drum in Market with a door until 09:20, and takes one in Hills with a door until 09:50, which is offered by way of the depot. That unloading is marked "Not needed". Remove takes one press, with no question, and she's then told that the route misses the door in Hills.
4. **A driver can't record an unloading that wasn't planned.** Ann has 700 L aboard and 300 L ahead, and empties her tank as she passes the depot. Giving the depot as her place leaves 700 L aboard, and she can't finish with a stop ahead. If the drum then holds 400 L, her entry is refused with "Your tank only has room for 300 L".
5. **A driver who loads two drums at one door is told to release one.** Luigi has two, with a door until 09:40. Ann arrives at 09:20 and pumps both before she marks either, which ends in time. At 09:39 she's told that the route misses his door, and to release a drum. He reads both "ann is here" and "ann is running late". README.md warns of this, but drivers don't see that.
6. **A driver who is made a restaurant keeps their record as a driver,** with other restaurants' names and liters. NOTES.md gives a driver their own collections, but says that a restaurant sees "nothing of any other restaurant".
7. **The record can't tell apart the two hours that share a name when the clocks go back.** In Berlin on October 31, a collection at the first 02:40 is listed as newer than one made 30 minutes later, at the second 02:10.
