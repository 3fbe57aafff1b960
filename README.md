# Oil on Your Way

A pickup board for used cooking oil, written in Stet. Restaurants post drums. Each driver is offered the ones that fit today's route, best liters per extra minute first, and takes, releases and collects them. A drum that fits in no other way is offered with an unloading at the depot, so a route can have several loads. On collecting a drum, its driver enters the liters that were really pumped, which stand for it from then on. A dispatcher keeps the travel times and watches the day. NOTES.md has the rules, and the questions that the spec leaves open.

The app doesn't track a truck. Its driver says when they set off, arrive, collect and unload, and which district they're in. **Offers are only as true as the driver's last report.** One who drives off without saying so is still planned from where they were.

**Drivers: press "I've arrived" for each drum, even at one door.** Collect the first, and then press it again for the second. If you don't, the second can show as late near closing time.

**Press it before you pump, too.** The restaurant then can't withdraw that drum, and a dispatcher can't release it. A driver who hasn't said that they've arrived isn't covered. The drum still goes if the route is ended, at midnight, or if its driver or its restaurant is disabled or given another role. Any oil pumped from it is then in no record and isn't counted in the tank, and the driver is told so.

## Starting it

    ADMIN_EMAIL=you@example.com ADMIN_PASSWORD=a-long-password stet run --watch

That needs Node 22.15 or later, and prints any mail in place of sending it. Sign in at http://127.0.0.1:8081. Under Travel times, set the depot's time zone and the minutes to load and unload, and add your districts, and under People, invite your restaurants and drivers. Nobody can join without that. Any admin can demote or disable another.

To check a change, run `stet prove --thorough` and `stet test --thorough --scripts`. Some tests need Chromium, and one needs Python.

## What's proved, and what's only tested

The proofs are about the server. What the page shows and sends is only tested. Below, a *load* is the drums that are in the tank together, and a truck is *between places* if it has set off for the depot to finish, or for a stop that has since left its route.

**Proved of offers,** against src/definitions.stet and src/board_definitions.stet:
- A drum is only offered if, from the driver's last report, every stop ahead stays within its hours, no load overfills the tank, and the route ends on time.
- Every waiting drum that fits somewhere ahead is offered, once, with its smallest detour. The others are listed as not fitting.
- An offer adds an unloading, just before or after its drum, only if the drum fits nowhere without one.
- Offers are in order of liters per extra minute. None is below one that's plainly worse, with no more liters for no fewer minutes.
- A truck that's between places is offered nothing, and can take nothing. No drum goes before a stop that a truck has set off for or reached.
- An offer can be taken if nothing has changed and no time has passed. The drum and any unloading go where it said, and the route's minutes change by exactly the quoted detour.
- Those minutes count driving, loading, unloading and the way through a place that the driver has given. Two stops in a row at one door have no drive between them.

**Proved of what a driver does:**
- They can release any drum that they have, and no other. Their unloadings stay.
- They can collect a drum of theirs if, and only if, what was pumped fits in the tank with what's aboard and the current load's other drums. So a drum in that load is never refused if it held no more than was posted.
- A collection is saved with exactly the liters that they sent, and with the posted ones too. The liters that were sent are added to the route's collected liters. A refused entry changes nothing.
- They can mark an unloading done if, and only if, it's their next stop, so a second press is refused. They can remove one if, and only if, every load fits without it.
- They can say that they've arrived at their next stop, and at no other. If that leaves time to load its drum, the stop isn't marked late before its door closes, for them, the dispatcher or the restaurant.
- Once they've arrived at a stop, a restaurant's withdrawal or a dispatcher's release leaves them at it, with its drum on their route. A dispatcher can release any other.
- They can undo a drive if, and only if, they're still on the one that their call names. They can finish a route if, and only if, it's the one that their call names and has no stops ahead. A refusal changes nothing. A dispatcher can only end the route that their call names, too.
- The liters given as aboard and as unloaded add up to what the route has collected.

**Proved of every change that's saved,** and checked on every write as well:
- A drum is only taken while it's waiting, by the person who gets it, and only if their route then works.
- A taken drum is on its driver's route once, as it was posted, and on no other. No load that's still to be emptied is more than its tank. A new version of the server won't start on data that breaks either rule.
- A route begins empty and keeps its day and its id, and no two of its drives have one number. Its stops ahead keep their order, and while it lasts only its driver adds or removes an unloading.
- While a route lasts, every drum that it has collected is aboard, or in exactly one finished unloading. Only collecting adds to what's aboard, and finishing an unloading takes all of it. A finished unloading never changes.
- Only its driver says when a truck sets off or arrives, and that doesn't carry over to its next stop. Only they give its place, which holds until their next place, collection or unloading.
- If a truck's next stop is withdrawn, released or removed, one that had set off is between places, and one that had arrived is planned from that district, or the depot.
- A collection is of a drum that its driver had, has the liters that went aboard, and is never changed.
- Only a restaurant changes its details, or posts or edits its drums. Only a dispatcher changes the districts, the travel times or the depot's settings.
- Only a route's driver sets its tank and hours, and they can only cut the hours if the route then works.
- Before midnight, nobody who is signed in can release another driver's drum or end their route, unless they're a dispatcher. That doesn't cover a restaurant's withdrawal of its own drum.

**Proved of the record:** whoever is sent a collection gets the pumped liters that were saved, and the posted ones if they differ. That they get each of their collections, once, is only tested.

**Proved of private data:** only one function can read a restaurant's address, phone and directions. It answers only that restaurant, a dispatcher, or a driver with a stop ahead there. Any driver can become one, by taking a drum that they're offered.

**Where the proofs stop:**
- They know only the oil that's been entered. A drum counts as posted until it's marked collected. If it leaves the route before then, as when the route is ended, any oil that was pumped from it is in no record and no load, so an offer could overfill the real tank.
- They take the travel times and a driver's reports to be true, and a new route's truck to be at the depot with an empty tank.
- They count whole minutes, and ignore seconds. They take it as given when a route's day ends and how the clocks change in it.
- They trust Stet's store, and don't cover a call that panics.

**Only checked, on every write:** that nobody else takes away a drum that its driver has arrived for in any other way, unless the route ends or the restaurant is disabled or has another role, and that the driver is then told about the oil. Also that every two districts have a travel time, that every drum, stop and given place is in a district that exists, that a drum is only posted by someone who is still a restaurant and a route only started by a driver, and that a job or a visitor doesn't end a route or free its drums early. That a new unloading's id isn't already among the stops ahead is checked each time a drum is taken. Each rule, proved or not, is also tested by breaking it on purpose.

**Only tested:**
- Finding a day's end and its change of the clocks, which is tried around each of 2027's changes in every time zone, and ending routes at midnight.
- That travel times, posted liters and hours are saved as they were entered.
- That the box for pumped liters sends what was typed, that only a whole number from 1 gets through, and that loading takes as long whatever is pumped.
- That the figures above reach each screen as they were worked out, and that a stop or a route that's late is marked as late.
- The record's names, times and totals, the dispatcher's liters collected today, and the liters that a driver is told are left in the tank.
- That a new route gets a new id, and that a press names the drive or the route that its screen showed.
- That a press of Set off is saved, and that routes from earlier releases are read as they were.
- That a driver can't finish with an unloading ahead, and is only told to empty the tank if there's oil in it.
- The names, arrival times and reasons that are shown, a planned unloading's liters and whether it's shown as needed, the dispatcher's best fits, the warning about a door that's too short, how ties are broken, the news, and the whole page.
- That a search finds just the rows that show what was typed, how the record is sorted, and that directions keep their lines.
- That a restaurant can withdraw any drum that its driver hasn't arrived for, and that the dispatcher's card shows who is at a door.
- That nobody joins without an invitation, or acts after they've been disabled.
- That no other reply gives away an address, a phone, directions or an email address, and the rest of who may see and do what.

The tests include races, stale screens, lost replies and crashes, and src/models/drum_list.tests compares the whole server with a plain list of drums. src/models/truck.tests compares it with a plain model of where a truck is and what it carries. src/old_screens.tests presses an old screen's buttons after any steps, and src/searching.tests compares a table's search with the text on the screen. test/busy_day.py runs the built server with 2,000 drums and 12 drivers at once.

## Reading the code

- src/route.stet and src/offers.stet do the planning, as plain functions. src/gaps.stet sums up a route once, so that each drum can be tried quickly.
- src/driving.stet has what a driver reports from the road.
- src/state.stet has what's saved, src/rules.stet, src/route_rules.stet and src/invariants.stet test each write, and src/access.stet says who may see and do what.
- src/routes.stet lists the files whose queries and mutations the page calls. The page starts in site/src/app.stet.

The page uses Stet's look, data tables, dialogs, menus, tabs, toasts and combobox. It leaves out extra/sortable, since the planner decides the order of the stops, and the data table's grid, since a district's times are checked and saved together, in one form.

## Putting it online
Stet's pages are experimental, and `stet doc KNOWN.pages` lists their known bugs.

This release saves routes in a new form. It opens older data, but going back to an older release takes a backup from before it. A page that was open before it has to be reloaded to undo a drive, or to finish or end a route.

For a hosting service, run `stet release --verify --target x86_64-linux-gnu` and then `stet deploy docker`, which adds a Dockerfile and out/backup. Ship everything in out/, and give it these settings. `stet doc DEPLOY BACKUPS` has the rest.
- HOST=0.0.0.0 serves other machines, and PORT is 8080 by default. HOSTS lists the names that people call it by, separated by commas, such as notes.example.com or a router's nas.lan or nas.fritz.box. The server refuses any other, apart from an address or a local name such as localhost.
- STET_BEHIND_PROXY=https says that a proxy in front of it handles TLS. With no proxy, as on a local network, set it to `none`. Passwords and cookies then travel unencrypted.
- DATA is the folder that it saves in, which has to be on a disk that lasts. After the first start, set DATA_THERE=1, so that it won't start empty if that disk is missing. Back it up with `out/backup --from FOLDER --to NEW_FOLDER`, and never with cp.
- ADMIN_EMAIL and ADMIN_PASSWORD add an admin. Use an address that's yours, since its mail can reset the password. If no admin can sign in, a new address adds another.
- SMTP is the mail relay's HOST:PORT, and SMTP_LOGIN is user:password@HOST if it needs a login. MAIL_FROM is the sender's address, and SITE_URL is where a mail's links lead.
