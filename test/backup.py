#!/usr/bin/env python3
"""Takes a backup as README.md says, and starts the built server on the copy alone."""
import shutil
from datetime import datetime, timedelta, timezone

from server import Server

BEGAN = datetime(2026, 1, 1, tzinfo=timezone.utc)

with Server() as server:
    call = server.call
    protocol = {
        "positions": ["front", "back"],
        "max_probe_error": 0.3,
        "lowest_plausible": -3,
        "precool_to": 1.67,
        "max_gap_minutes": 120,
        "schedules": [
            {"name": "warm", "limit": 2.22, "days": 18},
            {"name": "cold", "limit": 1.11, "days": 14},
            {"name": "mild", "limit": 1.67, "days": 16},
        ],
    }
    call("PUT", "/destinations/usa", protocol, 201)
    lot = {"lot": "MSCU-1", "fruit": "grapes", "destination": "usa", "schedule": "cold"}
    path = "/treatments/" + call("POST", "/treatments", lot, 201)["id"]
    for probe, position in [("a", "front"), ("b", "back")]:
        step = {"probe": probe, "at": BEGAN.isoformat()}
        call("POST", f"{path}/ice-tests", step | {"readings": [0, 0]})
        call("POST", f"{path}/placements", step | {"position": position})

    rows = [f"{BEGAN + timedelta(hours=hour):%Y-%m-%d %H:%M},0.2,0.2\n" for hour in range(337)]
    text = "Time,Front,Back\n" + "".join(rows)
    probes = {"a": "Front", "b": "Back"}
    settings = {"time_column": "Time", "probes": probes, "date_order": "ymd", "offset": "+00:00"}
    call("POST", f"{path}/files", {"name": "reefer.csv", "text": text} | settings)
    record = call("POST", f"{path}/record", status=201)
    assert record["minutes"] == 20_160

    server.stop()
    shutil.copytree("data", "backup")
    shutil.rmtree("data")
    server.start(DATA="backup")
    assert call("GET", f"{path}/record") == record
    assert call("GET", f"{path}/files/1")["text"] == text
    server.stop()
