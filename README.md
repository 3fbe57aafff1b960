# Oil on Your Way

A pickup board for used cooking oil, written in Stet. Restaurants post drums. Each driver is offered the ones that fit today's route, best liters per extra minute first, and takes, releases and collects them. A dispatcher keeps the travel times and watches the day. NOTES.md has the rules, and the questions that the spec leaves open.

## Starting it

    ADMIN_EMAIL=you@example.com ADMIN_PASSWORD=a-long-password stet run --watch

That needs Node 22.15 or later, and prints any mail in place of sending it. Sign in at http://127.0.0.1:8081. Under Travel times, set the depot's time zone and add your districts, and under People, invite your drivers. Restaurants join by themselves. Any admin can demote or disable another.

To check a change, run `stet prove --thorough` and `stet test --thorough --scripts`. Some tests need Chromium, and one needs Python.

## What's proved, and what's only tested

**Proved,** for calls that return, against the definitions in src/definitions.stet:
- With an offered drum in it, a route keeps every stop ahead within its hours, doesn't overfill the tank, and ends on time.
- A drum that would work at any position still ahead gets an offer, with the smallest detour of those positions. Offers are in order of liters per extra minute.
- Taking a drum changes the route's minutes by exactly the detour that the driver was quoted.
- No mutation or job gives a driver a drum that another has, or one that leaves their route unworkable. None changes a recorded collection.
- Only one function can read a restaurant's address, phone and directions. It answers only that restaurant, a dispatcher, or a driver with a stop ahead there.

**Checked on every write,** and tested by breaking each rule on purpose: that a taken drum is on its driver's route and no other, that no tank overfills later on, that a collection matches its drum, and who may change a drum, a shift, a restaurant or the travel times.

**Only tested:** turning the time and people's hours into the depot's minutes, finding the waiting drums, the arrival times and reasons that are shown, ending routes at midnight, the rest of who sees what, and the whole page. The tests include drivers who race for a drum, stale screens, lost replies and crashes. test/busy_day.py runs the built server with 600 drums and 12 drivers at once.

## Reading the code

- src/route.stet and src/offers.stet do the planning, as plain functions.
- src/state.stet has what's saved, src/rules.stet tests each write, and src/access.stet says who may see and do what.
- src/routes.stet lists the files whose queries and mutations the page calls. The page starts in site/src/app.stet.

The page uses Stet's look, data tables, dialogs, menus, tabs, toasts and combobox. It leaves out extra/sortable, since the planner decides the order of the stops, and the data table's grid, since a district's times are checked and saved together, in one form.

## Putting it online
Stet's pages are experimental, and `stet doc KNOWN.pages` lists their known bugs.

For a hosting service, run `stet release --verify --target x86_64-linux-gnu` and then `stet deploy docker`, which adds a Dockerfile and out/backup. Ship everything in out/, and give it these settings. `stet doc DEPLOY BACKUPS` has the rest.
- HOST=0.0.0.0 serves other machines, and PORT is 8080 by default. HOSTS lists the names that people call it by, separated by commas, such as notes.example.com or a router's nas.lan or nas.fritz.box. The server refuses any other, apart from an address or a local name such as localhost.
- STET_BEHIND_PROXY=https says that a proxy in front of it handles TLS. With no proxy, as on a local network, set it to `none`. Passwords and cookies then travel unencrypted.
- DATA is the folder that it saves in, which has to be on a disk that lasts. After the first start, set DATA_THERE=1, so that it won't start empty if that disk is missing. Back it up with `out/backup --from FOLDER --to NEW_FOLDER`, and never with cp.
- ADMIN_EMAIL and ADMIN_PASSWORD add an admin. Use an address that's yours, since its mail can reset the password. If no admin can sign in, a new address adds another.
- SMTP is the mail relay's HOST:PORT, and SMTP_LOGIN is user:password@HOST if it needs a login. MAIL_FROM is the sender's address, and SITE_URL is where a mail's links lead.
