#!/usr/bin/env python3
"""Takes the largest treatment that the limits allow through the built server, and kills it twice."""
from datetime import datetime, timedelta, timezone

from server import Server

READINGS, BATCH, ICE_TESTS = 100_000, 5_000, 100
BEGAN = datetime.now(timezone.utc).replace(microsecond=0) - timedelta(days=80)


def name(kind, number):
    return f"{kind}{number}".rjust(40, "x")


def at(minute):
    return (BEGAN + timedelta(minutes=minute)).isoformat()


with Server() as server:
    call = server.call
    positions = [name("position", i) for i in range(12)]
    protocol = {
        "positions": positions,
        "max_probe_error": 0.3,
        "lowest_plausible": -3,
        "precool_to": 0.5,
        "max_gap_minutes": 1,
        "schedules": [{"name": f"s{i}", "limit": 1 + i, "days": 60 + i} for i in range(10)],
    }
    call("PUT", "/destinations/far", protocol, 201)
    lot = {"lot": "L" * 200, "fruit": "grapes", "destination": "far", "schedule": "s0"}
    path = "/treatments/" + call("POST", "/treatments", lot, 201)["id"]

    # The last position's probe is replaced again and again, so the others are slowest to find.
    for i in range(ICE_TESTS):
        probe = name("probe", i)
        call("POST", f"{path}/ice-tests", {"probe": probe, "readings": [0.1] * 10, "at": at(0)})
        placement = {"position": positions[min(i, 11)], "probe": probe, "at": at(0)}
        call("POST", f"{path}/placements", placement)
    probes = [name("probe", i) for i in [*range(11), ICE_TESTS - 1]]

    def reading(minute):
        celsius = 1.5 if minute == 50_000 else 0.5
        return {"at": at(minute), "values": {probe: celsius for probe in probes}}

    for first in range(0, READINGS, BATCH):
        batch = [reading(minute) for minute in range(first, first + BATCH)]
        call("POST", f"{path}/readings", {"readings": batch})
    refusal = call("POST", f"{path}/readings", {"readings": [reading(READINGS)]}, 409)
    assert refusal["error"] == "too_many"

    # At the limit, values can still be added. These are from probes that had been replaced.
    added = {name("probe", i): 9 for i in range(11, 23)}
    batch = [{"at": at(minute), "values": added} for minute in range(BATCH)]
    call("POST", f"{path}/readings", {"readings": batch})

    server.kill()
    server.start()
    guide = call("GET", path)
    assert guide["stage"] == "decide" and len(guide["offers"]) == 10
    assert call("POST", f"{path}/restart")["credit"]["minutes"] == READINGS - 50_002
    assert call("POST", f"{path}/switch", {"schedule": "s9"})["stage"] == "issue_record"

    cursor, minute = "", 0
    while cursor is not None:
        page = call("GET", f"{path}/readings?limit=1000&from={cursor}")
        for saved in page["readings"]:
            later = added if minute < BATCH else {}
            assert saved["values"] == reading(minute)["values"] | later
            assert [part["values"] for part in saved["added"]] == ([later] if later else [])
            minute += 1
        cursor = page.get("next")
    assert minute == READINGS

    record = call("POST", f"{path}/record", status=201)
    assert record["minutes"] == 69 * 1440 and record["warmest"] == 1.4

    server.kill()
    server.start()
    assert call("GET", f"{path}/record") == record
    server.stop()
