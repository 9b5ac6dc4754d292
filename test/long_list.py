#!/usr/bin/env python3
"""Has the built server send a very long list of orders at risk, whose buyers have long names."""
import json
import os
import subprocess
import time
import urllib.request

TOKEN = "a-token-for-this-test-only"
ORDERS, BUYER = 400_000, "Ρώμη" * 25


def get(path):
    headers = {"Authorization": f"Bearer {TOKEN}"}
    request = urllib.request.Request(os.environ["URL"] + path, headers=headers)
    with urllib.request.urlopen(request, timeout=60) as reply:
        return json.load(reply)


def wait_for_last_day():
    for _ in range(600):
        try:
            return get("/plan")["through"]
        except OSError:
            time.sleep(0.1)
    raise SystemExit("the server didn't start")


def add_orders(day):
    # These go straight into the database, since entering each would take many minutes.
    insert = f"""
        set client_encoding = 'UTF8';
        insert into buyer_order (id, buyer, day, band, fish)
        select n, '{BUYER}', '{day}', '1500+', 1 + n % 100 from generate_series(1, {ORDERS}) n
        """
    psql = ["psql", "-Xq", "-v", "ON_ERROR_STOP=1", os.environ["DATABASE_URL"]]
    subprocess.run(psql, input=insert.encode(), check=True)
    return [
        {"id": n, "buyer": BUYER, "band": "1500+", "fish": 1 + n % 100}
        for n in range(1, ORDERS + 1)
    ]


def run_checks():
    day = wait_for_last_day()
    expected = sorted(add_orders(day), key=lambda order: -order["fish"])
    assert get(f"/plan/{day}")["orders_at_risk"] == expected
    assert get("/plan")["days"][0]["orders_at_risk"] == expected


with subprocess.Popen([os.environ["PROGRAM"]], env=os.environ | {"ADMIN_TOKEN": TOKEN}) as server:
    try:
        run_checks()
    finally:
        server.terminate()
