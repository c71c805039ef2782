#!/usr/bin/env python3
# Runs the built server for an organization of 60 kits. It plans a round, buys what's asked for and
# walks the round, while keeping its own count of every pack to hold each list to the rules.
import collections, datetime, http.client, json, os, random, subprocess, time

TOKEN = "a-token-for-this-script-alone"
KITS, SUPPLIES = 60, 8

# The server's zone is one where it's now about noon, so that the day can't end during the run.
now = datetime.datetime.now(datetime.timezone.utc)
today = now.date()
settings = {**os.environ, "ADMIN_TOKEN": TOKEN, "TZ": f"NOON{now.hour - 12}"}


def call(method, path, body=None):
    connection = http.client.HTTPConnection("127.0.0.1", int(os.environ["PORT"]), timeout=60)
    headers = {"Authorization": "Bearer " + TOKEN, "Content-Type": "application/json"}
    connection.request(method, path, None if body is None else json.dumps(body), headers)
    reply = connection.getresponse()
    text = reply.read()
    connection.close()
    assert reply.status < 300, (method, path, reply.status, text)
    return json.loads(text) if text else None


def wait_until_up():
    for _ in range(600):
        try:
            return call("GET", "/supplies")
        except ConnectionError:
            time.sleep(0.1)
    raise SystemExit("the server didn't start")


def in_days(days):
    return str(today + datetime.timedelta(days))


def in_date(held, supply):
    return sum(n for (s, expires), n in held.items() if s == supply and expires >= str(today))


def stored(path):
    supplies = call("GET", path)["supplies"]
    return {(s["supply_id"], lot["expires"]): lot["packs"] for s in supplies for lot in s["lots"]}


def set_up():
    rng = random.Random(1)
    supplies = [call("POST", "/supplies", {"name": f"supply {n}"})["id"] for n in range(SUPPLIES)]
    held, required = {}, {}
    for n in range(KITS):
        kit = call("POST", "/kits", {"name": f"kit {n}"})["id"]
        held[kit] = collections.Counter()
        required[kit] = {supply: rng.randint(2, 6) for supply in supplies}
        lines = [{"supply_id": supply, "packs": packs} for supply, packs in required[kit].items()]
        call("PUT", f"/kits/{kit}/required", {"required": lines})
        for supply in supplies:
            for days in [rng.randint(-20, 200), rng.randint(60, 900)]:
                lot = {"supply_id": supply, "expires": in_days(days), "packs": rng.randint(1, 4)}
                call("POST", f"/kits/{kit}/stock", lot)
                held[kit][supply, lot["expires"]] += lot["packs"]
            if n % 4 == 3:
                used = {"supply_id": supply, "expires": in_days(1000), "packs": rng.randint(2, 8)}
                call("POST", f"/kits/{kit}/stock", used)
                call("POST", f"/kits/{kit}/uses", used)
    call("PUT", "/round", {"stops": list(held), "every_days": 30, "horizon_days": 180})
    return held, required


def walk(held, required, bag):
    plan_id = call("POST", "/plans", {})["id"]
    plan = call("GET", "/plans/current")["plan"]
    for stop in plan["stops"]:
        kit = held[stop["kit_id"]]
        for name, source, target in [("leave", bag, kit), ("take", kit, bag), ("discard", kit, None)]:
            for line in stop[name]:
                lot = (line["supply_id"], line["expires"])
                assert 0 < line["packs"] <= source[lot], (name, stop)
                assert (line["expires"] < str(today)) == (name == "discard"), (name, stop)
                source[lot] -= line["packs"]
                if target is not None:
                    target[lot] += line["packs"]
        for line in stop["take"]:
            assert in_date(kit, line["supply_id"]) >= required[stop["kit_id"]][line["supply_id"]], stop
        call("POST", f"/plans/{plan_id}/stops/{stop['number']}/done")
        assert stored(f"/kits/{stop['kit_id']}/stock") == +kit, stop
    assert stored("/bag") == +bag
    return plan


def main():
    wait_until_up()
    held, required = set_up()
    bag = collections.Counter()
    for purchase in call("GET", "/plans/preview")["purchases"]:
        lot = {"supply_id": purchase["supply_id"], "expires": in_days(1100), "packs": purchase["packs"]}
        call("POST", "/bag", lot)
        bag[lot["supply_id"], lot["expires"]] += lot["packs"]

    waste_before = call("GET", "/forecast")["waste"]
    plan = walk(held, required, bag)
    waste_after = call("GET", "/forecast")["waste"]
    print(f"{len(plan['swaps'])} swaps took the projected waste from {waste_before} to {waste_after}")

    assert (plan["waste_before"], plan["waste_after"]) == (waste_before, waste_after)
    assert all(swap["packs_saved"] > 0 for swap in plan["swaps"])
    assert waste_after < waste_before / 2 and plan["purchases"] == []
    for kit, contents in required.items():
        assert all(in_date(held[kit], supply) >= packs for supply, packs in contents.items())


server = subprocess.Popen([os.environ["PROGRAM"]], env=settings, stderr=open("server.log", "w"))
try:
    main()
finally:
    server.terminate()
    server.wait()
