#!/usr/bin/env python3
"""Fills a sheet for the largest plaza through the built server, eight calls at a time. Then it kills
the server, reads the sheet back, and disables the busiest relief. It also has the server plan and fill
other days' sheets, and gives the longest route on one of them to a stand-in."""
import concurrent.futures, datetime, http.cookiejar, json, os, subprocess, sys, tempfile
import time, urllib.error, urllib.request, uuid

LANES, RELIEFS, CAP, SWAP = 30, 30, 4, 2
USUAL_STARTS = {"first_rest": 120, "meal": 240, "second_rest": 375}
ADMIN = {"email": "admin@example.com", "password": "a-password"}
SHEET = {"day": str(datetime.date.today() + datetime.timedelta(days=3)), "shift": "morning"}

URL = os.environ["URL"]

browser = urllib.request.build_opener(
    urllib.request.ProxyHandler({}), urllib.request.HTTPCookieProcessor(http.cookiejar.CookieJar())
)


def call(export, **arguments):
    headers = {"content-type": "application/json", "idempotency-key": str(uuid.uuid4())}
    request = urllib.request.Request(f"{URL}/_calls/{export}", json.dumps(arguments).encode(), headers)
    return json.load(browser.open(request, timeout=30))


def start_server(data):
    settings = {"DATA": data, "SMTP": "log"}
    settings.update(ADMIN_EMAIL=ADMIN["email"], ADMIN_PASSWORD=ADMIN["password"])
    server = subprocess.Popen([os.environ["PROGRAM"]], env={**os.environ, **settings}, stderr=subprocess.DEVNULL)
    for _ in range(300):
        try:
            browser.open(f"{URL}/healthz", timeout=5)
            return server
        except OSError:
            time.sleep(0.1)
    server.kill()
    sys.exit("The server didn't start.")


def hire(role, count):
    for number in range(count):
        call("people/invite", name=f"{role} {number}", email=f"{role}{number}@example.com", role=role)
    return [person["id"] for person in call("people/list") if person["role"] == role]


def set_up():
    """Returns the collectors' ids."""
    call("account/sign_in", **ADMIN)
    plaza = call("plaza/show")
    layout = {"lanes": [{"label": "", "crossing": 1}] * LANES, "swap": SWAP}
    call("plaza/change", change={"was": plaza, "now": {**plaza, "layout": layout}})
    call("caps/set", sheet_id=SHEET, span={"from": 60, "to": 180}, limit=CAP)
    for relief in hire("relief", RELIEFS):
        call("hours/sign_up", sheet_id=SHEET, relief=relief, span={"from": 0, "to": 480})
    collectors = hire("collector", LANES)
    for lane, collector in enumerate(collectors, 1):
        call("lanes/take_lane", sheet_id=SHEET, collector=collector, lane=lane)
    return collectors


def claim(break_id):
    """Tries the open time that's nearest to the usual one, and looks again after losing a race."""
    for _ in range(100):
        openings = call("breaks/openings", sheet_id=SHEET, break_id=break_id)
        starts = [opening["start"] for opening in openings if opening.get("offer")]
        assert starts, (break_id, {opening["reason"] for opening in openings})
        start = min(starts, key=lambda start: abs(start - USUAL_STARTS[break_id["kind"]]))
        try:
            return call("breaks/book", sheet_id=SHEET, id=break_id, held=None, start=start)
        except urllib.error.HTTPError as refusal:
            assert refusal.code == 400, refusal.read()
    sys.exit(f"{break_id} was never confirmed.")


def check(breaks):
    bookings = [shown["booking"] for shown in breaks]
    for minute in range(60, 180):
        assert sum(it["span"]["from"] <= minute < it["span"]["to"] for it in bookings) <= CAP

    last_stops = {}
    for booking in bookings:
        lane, free_at = last_stops.get(booking["relief"], (0, 0))
        assert free_at + abs(booking["lane"] - lane) + SWAP <= booking["span"]["from"], booking
        last_stops[booking["relief"]] = (booking["lane"], booking["span"]["to"] + SWAP)


def dismiss_busiest(breaks):
    reliefs = [shown["booking"]["relief"] for shown in breaks]
    busiest = max(reliefs, key=reliefs.count)
    assert call("people/breaks_to_come", id=busiest) == reliefs.count(busiest)
    call("people/set_disabled", id=busiest, is_disabled=True)

    # Every relief is busy while the 30 meals are, so a break then can't be passed on.
    left = call("board/show", sheet_id=SHEET)["breaks"]
    check(left)
    assert len(left) + len(call("history/notices")) == len(breaks)
    assert all(shown["booking"]["relief"] != busiest for shown in left)
    assert all(shown in left for shown in breaks if shown["booking"]["relief"] != busiest)


def fill(days_ahead, collectors, reliefs, cap):
    """Plans and confirms an empty sheet with a cap on the whole shift, and returns its breaks."""
    sheet = {**SHEET, "day": str(datetime.date.today() + datetime.timedelta(days=days_ahead))}
    call("caps/set", sheet_id=sheet, span={"from": 0, "to": 480}, limit=cap)
    for relief in reliefs:
        call("hours/sign_up", sheet_id=sheet, relief=relief, span={"from": 0, "to": 480})
    for lane, collector in enumerate(collectors, 1):
        call("lanes/take_lane", sheet_id=sheet, collector=collector, lane=lane)

    began = time.monotonic()
    plan = call("filling/plan", sheet_id=sheet)
    seconds = time.monotonic() - began
    print(f"With {len(reliefs)} reliefs and a cap of {cap}, a plan took {seconds * 1000:.0f} ms.")
    assert seconds < 2 or len(reliefs) > 12

    shown = [planned["booking"] for planned in plan["added"]]
    call("filling/confirm", sheet_id=sheet, shown=shown)
    assert [it["booking"] for it in call("board/show", sheet_id=sheet)["breaks"]] == shown
    assert call("filling/plan", sheet_id=sheet) == {**plan, "added": []}
    return plan["added"]


def fill_other_days(collectors):
    working = [person for person in call("people/list") if not person["is_disabled"]]
    reliefs = [person["id"] for person in working if person["role"] == "relief"]
    for days_ahead, count in [(4, 12), (5, RELIEFS)]:
        added = fill(days_ahead, collectors, reliefs[:count], LANES)
        assert len(added) == 3 * LANES and all(planned["is_in_window"] for planned in added)

    # A search is slowest when the reliefs are free, and a cap leaves no room for second rests.
    ids = [planned["booking"]["id"] for planned in fill(6, collectors, reliefs[:12], 3)]
    assert {it["collector"] for it in ids if it["kind"] == "meal"} == set(collectors)
    assert {it["collector"] for it in ids if it["kind"] != "meal"} == set(collectors)


def take_over(days_ahead):
    sheet = {**SHEET, "day": str(datetime.date.today() + datetime.timedelta(days=days_ahead))}
    before = call("board/show", sheet_id=sheet)
    reliefs = [shown["booking"]["relief"] for shown in before["breaks"]]
    busiest = max(reliefs, key=reliefs.count)

    began = time.monotonic()
    preview = call("takeovers/preview", sheet_id=sheet, relief=busiest)
    stand_in = next(it["relief"]["id"] for it in preview["stand_ins"] if not it.get("obstacle"))
    passed = call("takeovers/confirm", sheet_id=sheet, relief=busiest, stand_in=stand_in)
    milliseconds = (time.monotonic() - began) * 1000
    print(f"Trying {len(preview['stand_ins'])} stand-ins and passing {passed} breaks took {milliseconds:.0f} ms.")

    after = call("board/show", sheet_id=sheet)
    assert passed == preview["breaks"] == reliefs.count(busiest)
    assert all(it["relief"]["id"] != busiest for it in after["rounds"])
    assert [it["booking"] for it in after["breaks"]] == [
        {**it["booking"], "relief": stand_in if relief == busiest else relief}
        for it, relief in zip(before["breaks"], reliefs)
    ]


with tempfile.TemporaryDirectory() as folder:
    server = start_server(folder + "/data")
    try:
        collectors = set_up()
        wanted = [{"collector": who, "kind": kind} for who in collectors for kind in USUAL_STARTS]
        with concurrent.futures.ThreadPoolExecutor(8) as pool:
            list(pool.map(claim, wanted))
        breaks = call("board/show", sheet_id=SHEET)["breaks"]
        assert len(breaks) == LANES * len(USUAL_STARTS)
        check(breaks)

        server.kill()
        server.wait()
        server = start_server(folder + "/data")
        assert call("board/show", sheet_id=SHEET)["breaks"] == breaks

        began = time.monotonic()
        call("breaks/openings", sheet_id=SHEET, break_id=wanted[1])
        print(f"On the full sheet, finding openings took {(time.monotonic() - began) * 1000:.0f} ms.")
        dismiss_busiest(breaks)
        fill_other_days(collectors)
        take_over(6)
    finally:
        server.kill()
        server.wait()
