# Oil on Your Way

Oil on Your Way is a pickup board for used cooking oil. A restaurant posts a drum when it's full, with its liters and the hours that its back door is open. Each driver is offered the drums that fit today's route, with the most liters per extra minute first, and takes the ones that they want. When the tank has no room, an offer can include a trip to the depot to unload. On collecting a drum, its driver enters the liters that were really pumped, and those go in the record. A dispatcher keeps the travel times between districts, invites everyone else and watches the day.

It's a web app with its own server, written in Stet. SPEC.md is the owner's brief, and NOTES.md has the rules.

## Trying it

You need Stet, and Node 22.15 or later. Start the server from this folder:

    ADMIN_EMAIL=you@example.com ADMIN_PASSWORD=a-long-password stet run

It saves its data in data/, and prints any mail in place of sending it. The steps below work from 00:00 until 22:30 on the depot's clock, since a route has to end before midnight. That clock is on UTC until you change it. If it's later than that, choose a time zone where it's daytime, under Travel times, before step 5.

1. **Sign in** at http://127.0.0.1:8080 once the server says that it's listening, as you@example.com with the password a-long-password.
2. **Add a district.** Under Travel times, press "Add a district". Name it Harbor, and enter 4 minutes between its stops, 22 to Depot and 20 back from Depot. Press "Save district".
3. **Invite a restaurant and a driver,** since nobody can join without an invitation. Under People, press "Invite someone", and invite Luigi, at luigi@example.com, as a restaurant. Then invite Ann, at ann@example.com, as a driver. The server prints a mail with a link for each.
4. **Post a drum as Luigi.** Open his link, set the password a-long-password, press "Sign in with it" and sign in as luigi@example.com. Enter the name Luigi's, the district Harbor and the address 1 Quay Lane, and press "Save details". Then enter 200 liters, with a back door that opens at 00:00 and closes at 23:59, and press "Post drum".
5. **Start a route as Ann.** Open her link, and sign in as ann@example.com in the same way. Enter a tank of 1000 liters and hours from 00:00 to 23:59, and press "Start my route".
6. **Take the offer.** Ann is offered "200 L for +52 min", which is 3.8 liters a minute. Those are 20 minutes to Harbor, 10 to load and 22 back. Press Take, and her route goes from 0 to 52 minutes.
7. **Collect the drum.** Press "Set off", "I've arrived" and "Mark collected". You needn't wait between them. Enter 180 as the liters pumped, and press "Yes, it's in the tank".
8. **Read the record.** Under Collected there's now one row, with the time, Luigi's, Ann and "180 posted as 200 L". Luigi and the dispatcher see the same row.

## Its limits

### On the road
- **The app doesn't track a truck, so offers are only as true as its driver's last report.** A driver who leaves without saying so is still planned from where they were.
- **A driver should press "I've arrived" before pumping.** Until then, the restaurant can withdraw that drum and a dispatcher can release it. Even afterwards, the drum goes if the route is ended, at midnight, or if its driver or its restaurant is disabled or given another role. Any oil pumped from it is then in no record and isn't counted in the tank, and the driver is told so.
- **"I've arrived" counts for one drum.** With two at one door, a driver should collect the first and then press it again. Otherwise the second can show as late near closing time.
- **"Unload first" can come when the unloading isn't next,** even with an empty tank. It happens when a driver goes early to a drum in a later load. They have to collect or release the drums before that unloading first.
- **An unloading that wasn't planned can't be recorded.** Giving the depot as the truck's place leaves its oil counted as aboard.
- **A driver who has gone home still shows as coming,** for any drum that they left on their route. The dispatcher is warned that the route ends late, but the restaurant isn't, and no other driver is offered the drum.
- **A route's minutes forget a given place at the next collection,** so they aren't a record of the day's driving.

### The record and accounts
- The record uses a restaurant's present name, so renaming one renames its past collections, and two with one name look alike.
- On the night that the clocks go back, the record can put the repeated hour's collections in the wrong order.
- A former driver keeps their record. If they're made a restaurant, they still see the names and liters of the restaurants that they collected from.
- Any driver can read a restaurant's address, phone and directions by taking one of its drums. If they then release it, no screen shows that they did.
- Any admin can demote or disable another.
- Stet's pages are experimental, and `stet doc KNOWN.pages` lists their known bugs.

## What's proved, and what's only tested

A rule that's proved holds for every input. The proofs are about the server, so what the page shows and sends is only tested. A *load* is the drums that are in the tank together.

### The spec's promises are proved
- **A drum is only offered, or taken, if the route works with it.** From the driver's last report, every stop ahead stays within its hours, no load overfills the tank, and the driver is back on time.
- **Every waiting drum that fits is offered,** once, with its smallest detour, in order of liters per extra minute. An offer only adds an unloading if the drum fits nowhere without one.
- **The quoted detour is exact.** An offer can be taken if nothing has changed and no time has passed, and the route's minutes then change by just what was quoted.
- **Only one driver gets a drum.** It can only be taken while it's waiting, and is then on that driver's route once, and on no other. A driver can release any drum that they have, and no other.

### These are proved too
- **The tank.** A driver can collect their drum just when what was pumped fits with what's aboard and the rest of that load. While a route lasts, every drum that it has collected is aboard or in exactly one finished unloading.
- **The record.** A collection is saved with the liters that its driver sent, and is never changed. Whoever is sent it gets those liters, and the posted ones if they differ.
- **A driver's reports.** Only its driver says when a truck sets off or arrives, or gives its place. Nothing is put before a stop that a truck has set off for or reached. A truck that has set off to finish, or for a stop that has since left its route, is offered nothing.
- **Arriving.** A restaurant's withdrawal or a dispatcher's release never takes the drum that a driver has arrived for. If they arrived with time to load it, that stop isn't marked late before its door closes.
- **Old screens.** A call to undo a drive, or to finish or end a route, only acts on the one that it names.
- **Who changes what.** Only a restaurant changes its details, or posts or edits its drums. Only a dispatcher changes the districts, the travel times or the depot's settings. Only a route's driver sets its tank and hours.
- **Private details.** Only one function can read a restaurant's address, phone and directions. It answers only that restaurant, a dispatcher, or a driver with a stop ahead there.

The claims in the code have the finer points, and those about every write are in src/rules.stet and src/route_rules.stet.

### Where the proofs stop
- They know only the oil that's been entered. A drum counts as posted until it's marked collected. If it leaves the route before then, any oil that was pumped from it is in no load, so an offer could overfill the real tank.
- They take the travel times and a driver's reports to be true, and a new route's truck to be at the depot with an empty tank.
- They count whole minutes, and ignore seconds. They take it as given when a route's day ends and how the clocks change in it.
- They trust Stet's store, and don't cover a call that panics.

### These are checked on every write, but not proved
- Nobody else takes away a drum that its driver has arrived for in any other way, unless the route ends or the restaurant is disabled or has another role. The driver is then told about the oil.
- Every two districts have a travel time, and every drum, stop and given place is in a district that exists.
- A drum is only posted by someone who is still a restaurant, and a route is only started by a driver.
- A job or a visitor doesn't end a route early, or free its drums.

That a new unloading's id isn't already on the route is checked each time a drum is taken.

### The rest is only tested
- **The page.** All of it is only tested, including its searches, its sorting, and that a press names what its screen showed.
- **The other things that people are shown.** These include names, arrival times, reasons, warnings, news, the dispatcher's best fits, how ties are broken, and which collections and totals are in the record.
- **What's entered.** Only tests show that travel times, posted liters, hours and a press of Set off are saved as they were sent, and that each new route gets a new id.
- **Days and old data.** Finding a day's end and its change of the clocks is only tested. So are ending routes at midnight, and reading the routes that earlier releases saved.
- **The rest of who may see and do what.** Only tests show that nobody joins without an invitation or acts once they're disabled, and that no other reply gives away an address, a phone, directions or an email address.

The tests include races, old screens, lost replies and crashes, and they break each rule about a write on purpose. Two of them compare the whole server with a plain model. test/busy_day.py runs the built server with 2,000 drums and 12 drivers at once.

## Working on it

To check a change, run `stet prove --thorough` and then `stet test --thorough --scripts`. Some tests need Chromium, and one needs Python. AGENTS.md has what to watch for.

`stet run --watch` shows your edits as you make them, at http://127.0.0.1:8081. A mailed link still names port 8080 then, so change that to 8081 before you open it.

- src/route.stet has a driver's route, and its parts in src/route/ work out its liters, minutes and timetable. src/offers.stet finds where a drum fits, with src/gaps.stet, which sums up a route once so that each drum can be tried quickly.
- src/routes.stet lists the files whose queries and mutations the page calls. Among them, src/board.stet has the offers, and src/driving.stet has what a driver reports from the road.
- src/state.stet has what's saved, and src/access.stet says who may see and do what. src/rules.stet, src/route_rules.stet and src/invariants.stet test each write.
- The page starts in site/src/app.stet, and share/ has the code that both it and the server use.
- The tests are beside the code. Their helpers are in src/helpers/, and the two models of the server are in src/models/.

The page uses Stet's look, data tables, dialogs, menus, tabs, toasts and combobox. It leaves out extra/sortable, since the planner decides the order of the stops, and the data table's grid, since a district's times are checked and saved together, in one form.

## Putting it online

For a hosting service, run `stet release --verify --target x86_64-linux-gnu` and then `stet deploy docker`, which adds a Dockerfile and out/backup. Ship everything in out/, and give it these settings. `stet doc DEPLOY BACKUPS` has the rest.
- HOST=0.0.0.0 serves other machines, and PORT is 8080 by default. HOSTS lists the names that people call it by, separated by commas, such as notes.example.com or a router's nas.lan or nas.fritz.box. The server refuses any other, apart from an address or a local name such as localhost.
- STET_BEHIND_PROXY=https says that a proxy in front of it handles TLS. With no proxy, as on a local network, set it to `none`. Passwords and cookies then travel unencrypted.
- DATA is the folder that it saves in, which has to be on a disk that lasts. After the first start, set DATA_THERE=1, so that it won't start empty if that disk is missing. Back it up with `out/backup --from FOLDER --to NEW_FOLDER`, and never with cp.
- ADMIN_EMAIL and ADMIN_PASSWORD add an admin. Use an address that's yours, since its mail can reset the password. If no admin can sign in, a new address adds another.
- SMTP is the mail relay's HOST:PORT, and SMTP_LOGIN is user:password@HOST if it needs a login. MAIL_FROM is the sender's address, and SITE_URL is where a mail's links lead.

## Upgrading

1. Back up the data, as above.
2. Stop the old server, and start the new one with the same DATA. It opens what any earlier release saved. If that breaks a rule about all the rows, as an overfilled tank would, it won't start, and it changes nothing.
3. Ask everyone to reload any page that they have open, since a new server may refuse an old page's calls.

A release may save data in a form that an older one can't open. So to go back, start the older release on the backup from before the upgrade. Anything that was saved since is then lost.
