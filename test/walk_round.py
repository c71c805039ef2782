#!/usr/bin/env python3
# Runs the built server for an organization of 60 kits. It plans a round, buys what's asked for and
# walks the round, while keeping its own count of every pack to hold each list to the rules. Then
# it does the same with the busy kits first and carry-overs on, and goes on to deliver those.
# Every stop is undone once, and recorded again.
import collections, datetime, http.client, json, os, random, subprocess, time

TOKEN = "a-token-for-this-script-alone"
KITS, SUPPLIES = 60, 8

# The server's zone is one where it's now about noon, so that the day can't end during the run.
now = datetime.datetime.now(datetime.timezone.utc)
today = now.date()
settings = {**os.environ, "ADMIN_TOKEN": TOKEN, "TZ": f"NOON{now.hour - 12}"}


def call(method, path, body=None):
    connection = http.client.HTTPConnection("127.0.0.1", int(os.environ["PORT"]), timeout=60)
    headers = {"Authorization": "Bearer " + TOKEN, "Content-Type": "application/json"}
    connection.request(method, path, None if body is None else json.dumps(body), headers)
    reply = connection.getresponse()
    text = reply.read()
    connection.close()
    assert reply.status < 300, (method, path, reply.status, text)
    return json.loads(text) if text else None


def wait_until_up():
    for _ in range(600):
        try:
            return call("GET", "/supplies")
        except ConnectionError:
            time.sleep(0.1)
    raise SystemExit("the server didn't start")


def in_days(days):
    return str(today + datetime.timedelta(days))


def in_date(stock, supply):
    return sum(n for (s, expires), n in stock.items() if s == supply and expires >= str(today))


def stored(path):
    supplies = call("GET", path)["supplies"]
    return {(s["supply_id"], lot["expires"]): lot["packs"] for s in supplies for lot in s["lots"]}


def is_busy(n):
    return n % 4 == 3


def set_up(kit_numbers, carry_over=False):
    rng = random.Random(1)
    supplies = [supply["id"] for supply in call("GET", "/supplies")["supplies"]]
    stock, required = {}, {}
    for n in kit_numbers:
        kit = call("POST", "/kits", {"name": f"kit {n}"})["id"]
        stock[kit] = collections.Counter()
        required[kit] = {supply: rng.randint(2, 6) for supply in supplies}
        lines = [{"supply_id": supply, "packs": packs} for supply, packs in required[kit].items()]
        call("PUT", f"/kits/{kit}/required", {"required": lines})
        for supply in supplies:
            for days in [rng.randint(-20, 200), rng.randint(60, 900)]:
                lot = {"supply_id": supply, "expires": in_days(days), "packs": rng.randint(1, 4)}
                call("POST", f"/kits/{kit}/stock", lot)
                stock[kit][supply, lot["expires"]] += lot["packs"]
            if is_busy(n):
                used = {"supply_id": supply, "expires": in_days(1000), "packs": rng.randint(2, 8)}
                call("POST", f"/kits/{kit}/stock", used)
                call("POST", f"/kits/{kit}/uses", used)
    call("PUT", "/round", {"stops": list(stock), "every_days": 30, "horizon_days": 180, "carry_over": carry_over})
    return stock, required


def holds():
    return {(h["kit_id"], h["supply_id"], h["expires"]): h["packs"] for h in call("GET", "/bag")["held"]}


def record_undo_and_record(plan_id, stop):
    def everything():
        return [call("GET", path) for path in [f"/kits/{stop['kit_id']}/stock", "/bag"]]

    path = f"/plans/{plan_id}/stops/{stop['number']}/done"
    before = everything()
    call("POST", path)
    recorded_once = everything()
    call("DELETE", path)
    assert everything() == before, stop
    call("POST", path)
    assert everything() == recorded_once, stop


def walk(stock, required, bag):
    plan_id = call("POST", "/plans", {})["id"]
    plan = call("GET", "/plans/current")["plan"]
    set_aside = collections.Counter()
    for stop in plan["stops"]:
        kit = stock[stop["kit_id"]]
        for name, source, target in [("leave", bag, kit), ("take", kit, bag), ("discard", kit, None)]:
            for line in stop[name]:
                lot = (line["supply_id"], line["expires"])
                assert 0 < line["packs"] <= source[lot], (name, stop)
                assert (line["expires"] < str(today)) == (name == "discard"), (name, stop)
                source[lot] -= line["packs"]
                if target is not None:
                    target[lot] += line["packs"]
        for line in stop["take"]:
            assert in_date(kit, line["supply_id"]) >= required[stop["kit_id"]][line["supply_id"]], stop
        for swap in plan["swaps"]:
            if swap["held_for"] and swap["aging"]["from_stop"] == stop["number"]:
                taker, lot = swap["held_for"]["kit_id"], (swap["supply_id"], swap["aging"]["expires"])
                assert taker not in [later["kit_id"] for later in plan["stops"][stop["number"] - 1 :]], swap
                set_aside[(taker, *lot)] += swap["aging"]["packs"]
        for lot, packs in bag.items():
            assert sum(n for hold, n in set_aside.items() if hold[1:] == lot) <= packs, stop
        record_undo_and_record(plan_id, stop)
        assert stored(f"/kits/{stop['kit_id']}/stock") == +kit, stop
        assert holds() == set_aside, stop
    assert stored("/bag") == +bag
    return plan


def buy(lines, bag):
    for line in lines:
        lot = {"supply_id": line["supply_id"], "expires": in_days(1100), "packs": line["packs"]}
        call("POST", "/bag", lot)
        bag[lot["supply_id"], lot["expires"]] += lot["packs"]


def check_round(stock, required, bag):
    waste_before = call("GET", "/forecast")["waste"]
    plan = walk(stock, required, bag)
    waste_after = call("GET", "/forecast")["waste"]
    print(f"{len(plan['swaps'])} swaps took the projected waste from {waste_before} to {waste_after}")

    assert (plan["waste_before"], plan["waste_after"]) == (waste_before, waste_after)
    assert all(swap["packs_saved"] > 0 for swap in plan["swaps"])
    assert waste_after < waste_before / 2 and plan["purchases"] == []
    for kit, contents in required.items():
        assert all(in_date(stock[kit], supply) >= packs for supply, packs in contents.items())


def main():
    wait_until_up()
    for n in range(SUPPLIES):
        call("POST", "/supplies", {"name": f"supply {n}"})
    stock, required = set_up(range(KITS))
    bag = collections.Counter()
    buy(call("GET", "/plans/preview")["purchases"], bag)
    check_round(stock, required, bag)

    for kit in stock:
        call("DELETE", f"/kits/{kit}")
    for supply, expires in list(bag):
        call("PUT", "/bag", {"supply_id": supply, "expires": expires, "packs": 0})
    bag.clear()

    stock, required = set_up(sorted(range(KITS), key=lambda n: not is_busy(n)), carry_over=True)
    preview = call("GET", "/plans/preview")
    buy(preview["purchases"] + preview["spares_wanted"], bag)
    check_round(stock, required, bag)
    assert holds()

    waste = call("GET", "/forecast")["waste"]
    assert walk(stock, required, bag)["waste_after"] == call("GET", "/forecast")["waste"] <= waste


server = subprocess.Popen([os.environ["PROGRAM"]], env=settings, stderr=open("server.log", "w"))
try:
    main()
finally:
    server.terminate()
    server.wait()
