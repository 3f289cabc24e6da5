#!/usr/bin/env python3
"""Runs two copies of the built server on the largest field, with many operators at once."""
import json
import os
import random
import subprocess
import time
import urllib.error
import urllib.request
from concurrent.futures import ThreadPoolExecutor
from decimal import Decimal

TOKEN = "an admin's token for this script"
PORTS = [int(os.environ["PORT"]), int(os.environ["PORT"]) + 1]
PONDS = range(1, 201)
rng = random.Random(1)


def call(path, body=None, copy=0):
    request = urllib.request.Request(
        f"http://127.0.0.1:{PORTS[copy]}{path}",
        data=None if body is None else json.dumps(body).encode(),
        headers={"authorization": f"Bearer {TOKEN}", "content-type": "application/json"},
    )
    with urllib.request.urlopen(request, timeout=60) as reply:
        return json.loads(reply.read(), parse_float=Decimal)


def wait_until_up(copy):
    for _ in range(300):
        try:
            return call("/site", copy=copy)
        except OSError:
            time.sleep(0.1)
    raise SystemExit("the server didn't start")


def fill_quota(path, quota, make):
    for n in range(1, quota + 1):
        call(path, {"name": f"{n:0100}", **make(n)})
    try:
        call(path, {"name": "one too many", **make(1)})
    except urllib.error.HTTPError as refusal:
        assert refusal.code == 409, refusal
    else:
        raise SystemExit(f"{path} has no quota")


def pipe(n):
    source, target = rng.sample(PONDS, 2)
    end = "outlet_id" if n % 5 == 0 else "to_pond_id"
    return {"pond_id": source, end: target, "kl_per_hour": rng.randint(5, 60)}


def plant(_):
    feed, clean, brine = rng.sample(PONDS, 3)
    return {
        "feed_pond_id": feed, "clean_pond_id": clean, "brine_pond_id": brine,
        "kl_per_hour": 50, "recovery_percent": 83.33, "rejection_percent": 98.5,
    }


def build_field():
    storage = [{"level_m": n / 10, "volume_kl": n * 1000} for n in range(1, 101)]
    pond = {"surface_m2": 10_000, "catchment_m2": 40_000, "storage": storage}
    fill_quota("/ponds", 200, lambda _: pond)
    fill_quota("/outlets", 200, lambda _: {"salinity_limit_mg_l": 1000})
    fill_quota("/pipes", 500, pipe)
    fill_quota("/plants", 50, plant)


def record_out_of_order():
    records = []
    for pond in PONDS:
        salinity = rng.choice([200, 900, 4000, 60_000])
        entries = [
            {"kind": "opening", "level_m": 8, "salinity_mg_l": salinity},
            {"kind": "evaporation", "mm_per_day": 5.5},
            {"kind": "inflow", "volume_kl": 1000, "salinity_mg_l": 4000},
            {"kind": "transfer", "to_pond_id": pond % 200 + 1, "volume_kl": 777.777},
            {"kind": "release", "outlet_id": pond, "volume_kl": 33.333},
            {"kind": "haul", "outlet_id": pond, "salt_kg": 100_000_000},
        ]
        for day, entry in enumerate(entries):
            at = time.strftime("%Y-%m-%dT%H:%M:%SZ", time.gmtime(time.time() - (9 - day) * 86400))
            records.append({"at": at, "pond_id": pond, "note": "n" * 1000, **entry})
        records.append({"kind": "level", "pond_id": pond, "level_m": rng.randint(75, 100) / 10})
        records.append({"kind": "sample", "pond_id": pond, "salinity_mg_l": salinity})
    rng.shuffle(records)
    with ThreadPoolExecutor(8) as pool:
        list(pool.map(lambda n: call("/records", records[n], copy=n % 2), range(len(records))))


def check_balance():
    balance = call("/balance")
    assert balance["wells"] == {"water_kl": 200_000, "salt_kg": 800_000}, balance["wells"]
    came_in = balance["opening"]["salt_kg"] + balance["wells"]["salt_kg"]
    places = balance["ponds"] + balance["outlets"] + call("/losses")["ponds"]
    assert came_in == sum(place["salt_kg"] for place in places)
    assert all(outlet["hauled_kg"] == 100_000_000 for outlet in balance["outlets"])
    assert len(call("/records?limit=100")["items"]) == 100


def largest_plan(**more):
    wells = [{"pond_id": n % 50 + 1, "kl_per_hour": 1, "salinity_mg_l": 4000} for n in range(500)]
    return call("/plan", {"rain_mm": 400, "hours": 336, "wells": wells, **more})


def check_leaks():
    report = call("/leaks")["ponds"]
    leaking = [pond["pond_id"] for pond in report if pond["leaking"]]
    assert [pond["pond_id"] for pond in report] == sorted(PONDS, key=lambda n: n not in leaking)
    losses = {pond["pond_id"]: pond["water_kl"] for pond in call("/losses")["ponds"]}
    assert all(pond["water"]["loss_kl"] == losses.get(pond["pond_id"], 0) for pond in report)

    plan = largest_plan(leaks_since="1970-01-01T00:00:00Z")
    assert leaking and leaking == [pond["pond_id"] for pond in plan["ponds"] if pond["leaking"]]
    assert plan["runs"]
    site = call("/site")
    for run in plan["runs"]:
        kind = "pipe" if "pipe_id" in run else "plant"
        pump = next(each for each in site[f"{kind}s"] if each["id"] == run[f"{kind}_id"])
        for end in ["to_pond_id", "clean_pond_id", "brine_pond_id"]:
            assert pump.get(end) not in leaking, run


def check_plan():
    plan = largest_plan()
    to_outlets = {each["id"] for each in call("/site")["pipes"] if "outlet_id" in each}
    releases = [run for run in plan["runs"] if run.get("pipe_id") in to_outlets]
    assert releases and all(run["salinity_mg_l"] <= 1000 for run in releases)
    assert all(pond["room_kl"] >= min(pond["room_without_plan_kl"], 0) for pond in plan["ponds"])
    unplanned = sum(max(-pond["room_without_plan_kl"], 0) for pond in plan["ponds"])
    assert plan["spill_kl"] < unplanned
    print(f"{len(plan['runs'])} runs cut the spill from {unplanned} to {plan['spill_kl']} kL")


servers = [
    subprocess.Popen(
        [os.environ["PROGRAM"]],
        env={**os.environ, "PORT": str(port), "ADMIN_TOKEN": TOKEN},
        stderr=open(f"{port}.log", "w"),
    )
    for port in PORTS
]
try:
    wait_until_up(0)
    wait_until_up(1)
    for step in [build_field, record_out_of_order, check_balance, check_leaks, check_plan]:
        began = time.monotonic()
        step()
        print(f"{step.__name__}: {time.monotonic() - began:.2f} s")
finally:
    for server in servers:
        server.kill()
        server.wait()
