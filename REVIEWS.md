# Reviews

## 2027-01-08, of f8b4cd4

Two bugs, both small. None was found in the planner, the pumped liters or who may see what.

### What I tried
- **The built server against a model** written from NOTES.md. About 11,000 random steps gave the same offers, order, times, refusals and records, with ties, drives of 0 minutes, unloadings and drums collected out of order.
- **Strangers, repeats and restarts:** calls from the wrong role, invitations to addresses in use, six drivers taking one drum, six figures sent at once for one drum, a `kill -9`, and midnight.
- **The box for liters:** `12,5`, `1.000`, `1e2`, `1,000` and other scripts' digits, and a reload, a lost connection, a restart, a withdrawal or being disabled while it's open.
- **The page in Chromium,** at a phone's size and a desktop's: double taps on the offers' and stops' buttons, long and odd names, 120 districts, 2,000 drums and a route of 52 stops.

I didn't try a change of the clocks, data from an earlier release, or a real phone.

The cases below have TICKET.md's travel times, and Ann with her 1,000 L tank. Luigi is in Harbor, and Rosa is in Market.

### Bugs

**1. "I haven't left", on a screen that's out of date, cancels a later drive.**
- Input: at 09:30 Ann has 300 L at Rosa's and then 200 L at Luigi's, and sets off for Rosa's. Her second screen shows that, and goes offline. On her first, she collects Rosa's drum at 09:50 and sets off for Luigi's. At 10:02 she presses "I haven't left" under Rosa's stop on the second screen, which then comes back online. A 100 L drum is waiting in Market, with a door until 10:20.
- Right: it's refused, and she's still on the way to Luigi's. NOTES.md says that setting off, undoing that and arriving each count "only for the drive to the stop that was next". "I've arrived", pressed on that same screen, is refused with "That's no longer your next stop."
- Seen: it's accepted with no message, and cancels the drive to Luigi's, which that screen never showed. She's 2 minutes from Harbor, but is planned from Market, and is offered the Market drum "+15, at 10:07", which she can't load by 10:20. Luigi's "on the way, due at 10:04" becomes "coming at about 10:16".

**2. The record's When column ignores the time that it shows.**
- Input: collect drums at 09:30 and 10:30 on March 1, and again on March 2. Under Collected, press When, to sort it oldest first.
- Right: Mar 1 09:30, Mar 1 10:30, Mar 2 09:30, Mar 2 10:30, since the column shows both and is marked as ascending.
- Seen: Mar 1 10:30, Mar 1 09:30, Mar 2 10:30, Mar 2 09:30. With one day's collections, the press changes no row. A search for `09:30` also finds nothing, though one for `Mar 1` works.

### For the owner to decide
Each of these follows NOTES.md, or isn't covered by it, but could hurt someone. I saw each one.

1. **Oil that's been pumped can become impossible to record.** Ann has arrived for 800 L at Luigi's, and pumps it. Before she marks it, Luigi withdraws the drum, beside "ann is here", and is only told "ann will be told not to come". Her entry is refused, no record is made, her tank counts as empty, and she's offered 900 L with no unloading. If a dispatcher ends her route at that point, she isn't told to empty the tank either. The ticket says that every liter pumped is aboard or unloaded. Should a drum stay collectable once its driver has arrived?
2. **The true figure can be refused where a false one is accepted.** This is NOTES.md's open question. With 700 L and 300 L in one load, 701 for the first is refused until she releases the second, but 700 goes through with one press. The record then has the guess again.
3. **"Unload first" can be advice that she can't follow.** Her stops are 300 L at Rosa's, an unloading, and 800 L at Luigi's. She goes to Luigi's first, with an empty tank, and enters 800. She's told "There's no room for that drum in this load. Unload first." Marking the unloading done is refused, since it isn't next. Nothing tells her to release Rosa's drum.
4. **An old "Are you back at the depot?" ends a newer route.** She leaves that question open on one screen. On another she finishes, starts a new route and collects 900 L. The question is still there, and Yes ends the new route. Her next route counts the tank as empty, and is offered 1,000 L.
5. **The record knows a restaurant only by its present name.** Rosa can rename herself "luigi", and the dispatcher's record then shows her past collections under that name, with nothing to tell them from Luigi's. Two branches of a chain look alike in the same way.
6. **A wrong figure is for good.** 17, typed for a drum posted as 200 L, is accepted with no warning, and nobody can correct it, as the ticket asks.
7. **Any driver can read a gate's code,** by taking a drum that's offered and releasing it. No screen shows afterwards that they did.
8. **A route's minutes forget a place that was given.** After she gave Hills between two collections in Harbor, her route was 134 minutes. It fell to 62 when she collected the second drum, so it can't serve as a record of the day's driving.
