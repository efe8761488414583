#!/usr/bin/env python3
# Times the built server's plans and moves on a sheet of 143 slots, 40 volunteers and 300 farmers.
import collections, datetime, http.client, json, os, subprocess, sys, time, uuid

SLOTS, VOLUNTEERS, FARMERS = 143, 40, int(os.environ.get("FARMERS", 300))
BEFORE_FIRST_SHIFT = 0  # the absence of a volunteer who has never been on duty
EMAIL, PASSWORD = "meg@example.com", "a long made-up password"
connection = http.client.HTTPConnection("127.0.0.1", int(os.environ["PORT"]), timeout=60)
headers = {"Content-Type": "application/json", "Origin": os.environ["URL"]}


def call(name, **arguments):
    key = {"Idempotency-Key": str(uuid.uuid4())}
    connection.request("POST", "/_calls/" + name, json.dumps(arguments), headers | key)
    reply = connection.getresponse()
    body = reply.read()
    assert reply.status == 200, (name, reply.status, body)
    if cookie := reply.getheader("Set-Cookie"):
        headers["Cookie"] = cookie.split(";")[0]
    return json.loads(body)


def timed(name, **arguments):
    start = time.monotonic()
    result = call(name, **arguments)
    seconds = time.monotonic() - start
    print(f"{name}: {seconds:.3f} s")
    assert seconds < 2
    return result


def sign_in():
    for _ in range(300):
        try:
            return call("account/sign_in", email=EMAIL, password=PASSWORD)
        except ConnectionError:
            connection.close()
            time.sleep(0.1)
    sys.exit("The server didn't start.")


def add_people(kind, count):
    profiles = [{"name": f"{kind} {i}", "kind": kind, "is_cleared": True} for i in range(count)]
    return [call("people/add_on_paper", profile=profile) for profile in profiles]


def add_sheet(days_ahead, volunteers):
    date = datetime.date.today() + datetime.timedelta(days_ahead)
    hours = dict(date=str(date), opens="00:00:00", closes="23:50:00", slot_minutes=10, zone_name="UTC")
    sheet_id = call("days/add", title="A long market", hours=hours)
    for id in volunteers:
        set_shift(sheet_id, id, None, {"from": 0, "until": SLOTS})
    return sheet_id


def set_shift(sheet_id, id, was, now):
    known_absence = None if was else BEFORE_FIRST_SHIFT
    form = {"known_absence": known_absence, "change": {"was": was, "now": now}}
    call("covering/set_shift", sheet_id=sheet_id, volunteer_id=id, **form)


def ask(sheet_id, slot, farmer_id, need):
    call("breaks/ask", sheet_id=sheet_id, spot={"slot": slot, "farmer_id": farmer_id}, need=need)


# Saves the plan, and returns it with how many stalls each volunteer then has.
def fill(sheet_id):
    plan = timed("plans/preview", sheet_id=sheet_id, may_move=True)
    timed("plans/save", seen=plan["terms"])
    assert call("plans/preview", sheet_id=sheet_id, may_move=True)["changes"] == []
    lines = [line for slot in call("sheets/one", id=sheet_id)["slots"] for line in slot["lines"]]
    return plan, collections.Counter(it["volunteer"]["id"] for it in lines if it.get("volunteer"))


# Moves a covered break to the last slot with its volunteer, and back without them.
def move(sheet_id):
    slots = call("sheets/one", id=sheet_id)["slots"]
    busy = [it["volunteer"] for it in slots[-1]["lines"]]
    waiting = [it["farmer"] for it in slots[-1]["lines"]]
    line = next(
        it for slot in slots for it in slot["lines"]
        if it["volunteer"] not in busy and it["farmer"] not in waiting
    )
    for to, kept in [(SLOTS - 1, line["volunteer"]), (line["terms"]["spot"]["slot"], None)]:
        box = {"shown_id": line["volunteer"]["id"]} | ({"kept_id": kept["id"]} if kept else {})
        timed("breaks/change", seen=line["terms"], slot=to, need=line["terms"]["need"], **box)
        moved = call("sheets/one", id=sheet_id)["slots"][to]["lines"][-1]
        assert moved["farmer"] == line["farmer"] and moved.get("volunteer") == kept
        line = moved


def main():
    sign_in()
    volunteers, farmers = add_people("volunteer", VOLUNTEERS), add_people("farmer", FARMERS)

    # The breaks are spread evenly, and so are the stalls.
    sheet_id = add_sheet(2, volunteers)
    for i, id in enumerate(farmers):
        ask(sheet_id, i % SLOTS, id, "sell" if i % 2 else "watch")
    plan, stalls = fill(sheet_id)
    assert len(plan["changes"]) == FARMERS and plan["gaps"] == []
    assert len(stalls) == VOLUNTEERS and sum(stalls.values()) == FARMERS
    assert max(stalls.values()) - min(stalls.values()) <= 1
    move(sheet_id)

    # This is slower. The first slots are packed with selling breaks that nobody can take, and each
    # is tried again before every move of a watching break, from the last slots, which have no crew.
    sheet_id = add_sheet(3, volunteers)
    for id in volunteers:
        call("people/set_cleared", id=id, is_cleared=False)
    places, half = VOLUNTEERS - 1, FARMERS // 2
    for i in range(half):
        ask(sheet_id, i // places, farmers[i], "sell")
        ask(sheet_id, SLOTS - 1 - i // places, farmers[half + i], "watch")
    for id in volunteers:
        shorter = {"from": 0, "until": SLOTS - 1 - half // places}
        set_shift(sheet_id, id, {"from": 0, "until": SLOTS}, shorter)
    plan, stalls = fill(sheet_id)
    assert len(plan["changes"]) == len(plan["gaps"]) == sum(stalls.values()) == half


settings = {"ADMIN_EMAIL": EMAIL, "ADMIN_PASSWORD": PASSWORD, "DATA": "data"}
with open("server.log", "w") as log:
    server = subprocess.Popen([os.environ["PROGRAM"]], env=os.environ | settings, stderr=log)
try:
    main()
finally:
    server.terminate()
    server.wait()
