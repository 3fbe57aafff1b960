#!/usr/bin/env python3
"""Runs the built server for a city of 30 districts and 2,000 drums. Twelve drivers race each other
for their best offer until nothing fits, and each route is checked against the travel times here.
Then they all drive their routes, pumping more or less than was posted, and the record is checked."""
import itertools, json, os, random, re, subprocess, tempfile, time, urllib.error, urllib.request
from concurrent.futures import ThreadPoolExecutor

PASSWORD = "a-long-password"
DEPOT, LOADING, UNLOADING, START, END = 0, 10, 20, 8 * 60, 18 * 60
DISTRICTS, RESTAURANTS, TANKS = 30, 100, [1000] * 9 + [4000] * 3
dice = random.Random(1)
travel = {(DEPOT, DEPOT): 0}
district_ids = {}


class Client:
    def __init__(self):
        self.opener = urllib.request.build_opener(
            urllib.request.HTTPCookieProcessor(), urllib.request.ProxyHandler({}))

    def call(self, export, **arguments):
        request = urllib.request.Request(
            f"{os.environ['URL']}/_calls/{export}", json.dumps(arguments).encode(),
            {"content-type": "application/json"})
        return json.load(self.opener.open(request, timeout=60))


def logged(log, pattern, count=1):
    """Waits for the server to have logged `count` matches, and returns the last."""
    for _ in range(3000):
        with open(log) as lines:
            found = re.findall(pattern, lines.read())
        if len(found) >= count:
            return found[-1]
        time.sleep(0.02)
    raise TimeoutError(pattern)


def hours(start, end):
    return {"from": f"{start // 60:02}:{start % 60:02}", "until": f"{end // 60:02}:{end % 60:02}"}


def minute(text):
    return int(text[:2]) * 60 + int(text[3:5])


def add_district(admin, name):
    legs = [{"other": other, "there": dice.randint(5, 45), "back": dice.randint(5, 45)}
            for other in [DEPOT, *district_ids.values()]]
    new = admin.call("districts/add", details={"name": name, "within": 3, "legs": legs})
    district_ids[name] = new
    travel[new, new] = 3
    for leg in legs:
        travel[new, leg["other"]], travel[leg["other"], new] = leg["there"], leg["back"]


def invite(admin, log, number, role):
    client, email = Client(), f"person{number}@example.com"
    admin.call("people/invite", name=f"Person {number}", email=email, role=role)
    client.call("reset/set_password", code=logged(log, r"/reset#([\w.-]+)", number), password=PASSWORD)
    client.call("account/sign_in", email=email, password=PASSWORD)
    return client


def post_drums(restaurant, number):
    district = number % DISTRICTS + 1
    profile = {"name": f"Diner {number}", "district": district, "entrance": {"address": "1 Back Lane"}}
    restaurant.call("restaurants/save", change={"was": None, "now": profile})
    for _ in range(20):
        opens = dice.randint(6 * 60, 14 * 60)
        door = hours(opens, opens + dice.randint(30, 8 * 60))
        restaurant.call("drums/post", posting={"liters": dice.randint(20, 200), "door": door})


def fill_route(driver, tank):
    """Returns the sum of the detours that they were quoted."""
    driver.call("shifts/start", shift={"tank": tank, "hours": hours(START, END)})
    quoted = 0
    while listings := driver.call("board/mine")["listings"]:
        quote = listings[0]["quote"]
        try:
            driver.call("board/take_drum", seen=quote)
            quoted += quote["extra_minutes"]
        except urllib.error.HTTPError as refusal:
            message = json.load(refusal)["message"]
            assert message == "Another driver has just taken that drum.", message
    return quoted


def check_route(pickups, tank, quoted):
    """A pickup that's None is an unloading."""
    clock, waited, place, door, aboard = START, 0, DEPOT, None, 0
    for pickup in pickups:
        if pickup is None:
            clock, place, door, aboard = clock + travel[place, DEPOT] + UNLOADING, DEPOT, None, 0
            continue
        district = district_ids[pickup["district"]]
        clock += 0 if pickup["restaurant"] == door else travel[place, district]
        door = pickup["restaurant"]
        wait = max(0, minute(pickup["door"]["from"]) - clock)
        clock, waited, place = clock + wait + LOADING, waited + wait, district
        aboard += pickup["liters"]
        assert clock <= minute(pickup["door"]["until"]) and aboard <= tank, pickup
    clock += travel[place, DEPOT]
    assert clock <= END and (tank > 1000 or None in pickups)
    assert pickups and clock - START - waited == quoted


def drive_route(driver, tank):
    """Returns the pumped liters of each drum, by its id, and the posted ones if they differ."""
    meter, entered, aboard, unloaded = random.Random(tank), {}, 0, []
    stops = driver.call("shifts/today")["plan"]["ahead"]
    posted = [stop["task"]["collect"][0]["liters"] if "collect" in stop["task"] else None for stop in stops]
    for i, stop in enumerate(stops):
        if posted[i] is None:
            driver.call("driving/unload", stop_id=stop["id"])
            aboard, unloaded = 0, unloaded + [aboard]
            continue
        room = tank - aboard - sum(itertools.takewhile(bool, posted[i + 1:]))
        try:
            driver.call("driving/collect", drum_id=stop["id"], pumped=room + 1)
            raise AssertionError("a load overfills its tank")
        except urllib.error.HTTPError as refusal:
            assert "your tank" in json.load(refusal)["message"]
        pumped = min(room, posted[i] + meter.randint(-15, 15))
        driver.call("driving/collect", drum_id=stop["id"], pumped=pumped)
        entered[stop["id"]] = (pumped, None if pumped == posted[i] else posted[i])
        aboard += pumped
    plan = driver.call("shifts/today")["plan"]
    assert (plan["liters_aboard"], [load["liters"] for load in plan["unloaded"]]) == (aboard, unloaded)
    assert record_of(driver) == entered
    return entered


def record_of(client):
    return {row["id"]: (row["liters"], row.get("posted_as")) for row in client.call("history/ledger")["records"]}


def play(log):
    admin = Client()
    admin.call("account/sign_in", email="admin@example.com", password=PASSWORD)

    # Put the depot where it's between 03:00 and 04:00, so that the whole day is still ahead.
    usual = admin.call("depot/settings")
    zone = f"Etc/GMT{(time.gmtime().tm_hour + 9) % 24 - 12:+}"
    admin.call("depot/save_settings", change={"was": usual, "now": {**usual, "zone": zone}})

    for number in range(1, DISTRICTS + 1):
        add_district(admin, f"District {number}")
    for number in range(1, RESTAURANTS + 1):
        post_drums(invite(admin, log, number, "restaurant"), number)
    drivers = [invite(admin, log, RESTAURANTS + 1 + i, "driver") for i in range(len(TANKS))]
    with ThreadPoolExecutor(len(drivers)) as pool:
        quotes = list(pool.map(fill_route, drivers, TANKS))

    taken = []
    for driver, tank, quoted in zip(drivers, TANKS, quotes):
        tasks = [stop["task"] for stop in driver.call("shifts/today")["plan"]["ahead"]]
        pickups = [task["collect"][0] if "collect" in task else None for task in tasks]
        check_route(pickups, tank, quoted)
        taken += [pickup["drum_id"] for pickup in pickups if pickup]
    assert len(set(taken)) == len(taken) == 20 * RESTAURANTS - len(admin.call("dispatch/overview")["waiting"])

    for client, export in [(drivers[0], "board/mine"), (admin, "dispatch/overview")]:
        began = time.monotonic()
        client.call(export)
        print(f"With {len(taken)} drums taken, {export} took {time.monotonic() - began:.3f} s.")

    with ThreadPoolExecutor(len(drivers)) as pool:
        entered = {drum: liters for route in pool.map(drive_route, drivers, TANKS) for drum, liters in route.items()}
    assert record_of(admin) == entered and sorted(entered) == sorted(taken)
    assert admin.call("dispatch/overview")["liters_collected"] == sum(pumped for pumped, _ in entered.values())


with tempfile.TemporaryDirectory() as folder, open(f"{folder}/log", "w") as output:
    settings = {"DATA": f"{folder}/data", "SMTP": "log",
                "ADMIN_EMAIL": "admin@example.com", "ADMIN_PASSWORD": PASSWORD}
    server = subprocess.Popen([os.environ["PROGRAM"]], env={**os.environ, **settings},
                              stdout=output, stderr=output)
    try:
        logged(output.name, "listening on")
        play(output.name)
    finally:
        server.terminate()
        server.wait()
