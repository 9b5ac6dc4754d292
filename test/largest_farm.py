#!/usr/bin/env python3
"""Runs the built server on the largest farm that it allows, and checks the plan against the rules.

The checks work from what was sent, and share no code with the server.
"""
import json
import os
import random
import subprocess
import time
import urllib.error
import urllib.request
from bisect import bisect_right
from collections import Counter, defaultdict
from concurrent.futures import ThreadPoolExecutor
from datetime import date, timedelta
from fractions import Fraction

TOKEN = "a-token-for-this-test-only"
CAGES, SAMPLE_SIZE, SAMPLE_LIFE, FISH = 200, 2000, 60, 10_000_000
EDGES = [200, 300, 400, 600, 800, 1000, 1500]
BANDS = ["0-200", "200-300", "300-400", "400-600", "600-800", "800-1000", "1000-1500", "1500+"]

rng = random.Random(1)


def call(path, body=None, method=None):
    request = urllib.request.Request(
        os.environ["URL"] + path,
        data=None if body is None else json.dumps(body, default=str).encode(),
        headers={"Authorization": f"Bearer {TOKEN}", "Content-Type": "application/json"},
        method=method,
    )
    with urllib.request.urlopen(request, timeout=60) as reply:
        return json.load(reply)


def wait_for_today():
    for _ in range(600):
        try:
            return date.fromisoformat(call("/plan")["through"]) - timedelta(SAMPLE_LIFE)
        except OSError:
            time.sleep(0.1)
    raise SystemExit("the server didn't start")


def add_cage(number, today):
    cage_id = call("/cages", {"name": f"Cage {number}"})["id"]
    mean = rng.randint(150, 1600)
    grams = [round(mean * rng.triangular(0.4, 1.6)) for _ in range(SAMPLE_SIZE)]
    taken_on = today - timedelta(rng.randint(0, 5))
    held_from = today + timedelta(rng.randint(1, SAMPLE_LIFE))
    held_to = held_from + timedelta(2)

    call(f"/cages/{cage_id}/counts", {"fish": FISH, "counted_on": taken_on})
    call(f"/cages/{cage_id}/samples", {"grams": grams, "taken_on": taken_on})
    call(f"/cages/{cage_id}/holds", {"reason": "Bath", "starts_on": held_from, "ends_on": held_to})
    harvest = call(f"/cages/{cage_id}/harvests", {"fish": 1000, "day": today})
    is_withheld = number % 2 == 0
    if is_withheld:
        late_hold = {"reason": "Treated", "starts_on": today, "ends_on": today}
        assert call(f"/cages/{cage_id}/holds", late_hold)["withheld_fish"] == 1000

    return cage_id, {
        "fish": FISH - 1000,
        "sample": Counter(BANDS[bisect_right(EDGES, weight)] for weight in grams),
        "taken_on": taken_on,
        "held": (held_from, held_to),
        "harvest": (today, is_withheld, Counter(harvest["estimate"])),
    }


def add_orders(today):
    orders = {}
    # These begin tomorrow, so that the test can run across midnight.
    for day in (today + timedelta(ahead) for ahead in range(1, SAMPLE_LIFE + 1)):
        for band in BANDS:
            terms = {"buyer": "Agora", "band": band, "fish": rng.randint(1, FISH)}
            order_id = call("/orders", terms | {"day": day})["id"]
            orders.setdefault(day, []).append(terms | {"id": order_id})
    return orders


def check_proposal(proposal, cage, day):
    assert not cage["held"][0] <= day <= cage["held"][1], proposal
    assert (day - cage["taken_on"]).days <= SAMPLE_LIFE, proposal

    estimate = Counter(proposal["estimate"])
    assert sum(estimate.values()) == proposal["fish"], proposal
    errors = [
        estimate[band] - Fraction(proposal["fish"] * cage["sample"][band], SAMPLE_SIZE)
        for band in BANDS
    ]
    assert max(errors) - min(errors) <= 1, proposal


def harvested(cages, day, withheld):
    harvests = (cage["harvest"] for cage in cages.values())
    return sum((fish for *kind, fish in harvests if kind == [day, withheld]), Counter())


def check_plan(plan, cages, orders):
    assert {str(day) for day in orders} <= {shown["day"] for shown in plan["days"]}
    taken = Counter()
    for shown in plan["days"]:
        day, supplied = date.fromisoformat(shown["day"]), Counter()
        for proposal in shown["proposals"]:
            check_proposal(proposal, cages[proposal["cage_id"]], day)
            taken[proposal["cage_id"]] += proposal["fish"]
            supplied.update(proposal["estimate"])

        landed = Counter({band: balance["landed"] for band, balance in shown["bands"].items()})
        assert +landed == harvested(cages, day, withheld=False), day
        assert shown["withheld"] == harvested(cages, day, withheld=True), day

        supplied.update(landed)
        due = orders.get(day, [])
        ordered = Counter({order["band"]: order["fish"] for order in due})
        assert shown["shortages"] == ordered - supplied, day
        assert shown["surplus"] == supplied - ordered, day
        at_risk = [order for order in due if order["band"] in shown["shortages"]]
        assert shown["orders_at_risk"] == at_risk, day

    assert all(fish <= cages[cage_id]["fish"] for cage_id, fish in taken.items())
    return sum(taken.values())


def check_limits(plan, cages, limits_by_day):
    left = {cage_id: cage["fish"] for cage_id, cage in cages.items()}
    for shown in plan["days"]:
        day = date.fromisoformat(shown["day"])
        limits = limits_by_day[day]
        netted = {cage_id for cage_id, cage in cages.items() if cage["harvest"][0] == day}
        recorded = {"cages": len(netted), "fish": 1000 * len(netted)}
        for proposal in shown["proposals"]:
            left[proposal["cage_id"]] -= proposal["fish"]
            assert proposal["fish"] >= limits["smallest_haul"] or left[proposal["cage_id"]] == 0
            netted.add(proposal["cage_id"])

        fish = recorded["fish"] + sum(proposal["fish"] for proposal in shown["proposals"])
        assert shown["limits"] == limits and shown["work"] == {"cages": len(netted), "fish": fish}
        assert len(netted) <= max(limits["most_cages"], recorded["cages"]), day
        assert fish <= max(limits["most_fish"] or fish, recorded["fish"]), day


def run_checks():
    today = wait_for_today()
    cages = dict(add_cage(number, today) for number in range(CAGES))
    orders = add_orders(today)
    assert len(call("/cages")["items"]) == CAGES
    try:
        call("/cages", {"name": "One too many"})
        raise SystemExit("a cage was added beyond the limit")
    except urllib.error.HTTPError as refusal:
        assert json.load(refusal)["code"] == "too_many_cages"

    started = time.monotonic()
    with ThreadPoolExecutor(max_workers=2) as pool:
        paths = ["/plan", "/plan?unsold_per_sold=1", "/plan?unsold_per_sold=1000"]
        plans = list(pool.map(call, paths))
    print(f"three plans, two at a time, took {time.monotonic() - started:.1f} s")
    for plan in plans:
        assert check_plan(plan, cages, orders) > CAGES * FISH // 2, "most of these fish have buyers"

    # Two days in three have no most fish, since one makes the plan quicker to find.
    standing = {"smallest_haul": FISH // 4, "most_cages": 6, "most_fish": None}
    call("/limits", standing, method="PUT")
    limits = defaultdict(lambda: standing)
    for day in (today + timedelta(ahead) for ahead in range(1, SAMPLE_LIFE, 3)):
        call(f"/limits/{day}", {"most_fish": FISH}, method="PUT")
        limits[day] = standing | {"most_fish": FISH}

    started = time.monotonic()
    plan = call("/plan")
    print(f"a plan with limits took {time.monotonic() - started:.1f} s")
    assert check_plan(plan, cages, orders) > CAGES * FISH // 2, "the crew can still land most"
    check_limits(plan, cages, limits)


settings = {"ADMIN_TOKEN": TOKEN, "SAMPLE_LIFE_DAYS": str(SAMPLE_LIFE)}
with subprocess.Popen([os.environ["PROGRAM"]], env=os.environ | settings) as server:
    try:
        run_checks()
    finally:
        server.terminate()
