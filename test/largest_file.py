#!/usr/bin/env python3
"""Sends the built server the files that cost the most, within the limits on lines and bytes."""
import hashlib
import json
from datetime import datetime, timedelta, timezone

from server import Server

LINES, REQUEST_BYTES = 50_000, 4 << 20
ROWS = LINES - 1
BEGAN = datetime(2026, 1, 1, tzinfo=timezone.utc)
PROBES = [f"probe{i}".rjust(40, "x") for i in range(24)]


def file_of(text, columns):
    probes = {PROBES[i]: f"T{i}" for i in columns}
    settings = {"time_column": "At", "probes": probes, "date_order": "ymd", "offset": "+00:00"}
    return {"name": "n" * 1_000, "text": text} | settings


def logged(minutes, columns):
    header = ",".join(["At", *(f"T{i}" for i in columns)])
    cells = ",0" * len(columns)
    rows = [f"{BEGAN + timedelta(minutes=minute):%Y-%m-%d %H:%M}{cells}" for minute in minutes]
    return file_of("\n".join([header, *rows]), columns)


def filled(start, filler, end=""):
    """A file that makes the request as large as it may be."""
    room = REQUEST_BYTES - len(json.dumps(file_of(start + end, [0])))
    return file_of(start + filler * (room // len(json.dumps(filler)[1:-1])) + end, [0])


with Server() as server:
    call = server.call
    positions = [f"position{i}".rjust(40, "x") for i in range(12)]
    protocol = {
        "positions": positions,
        "max_probe_error": 0.3,
        "lowest_plausible": -18,  # The cells are all 0, which in °F is -17.77… °C.
        "precool_to": 0.5,
        "max_gap_minutes": 1,
        "schedules": [{"name": "long", "limit": 1, "days": 69}],
    }
    call("PUT", "/destinations/far", protocol, 201)
    lot = {"lot": "L", "fruit": "grapes", "destination": "far", "schedule": "long"}
    path = "/treatments/" + call("POST", "/treatments", lot, 201)["id"]

    # The first 24 probes are placed last, so they're the slowest to find.
    for i, probe in enumerate([f"spare{i}".rjust(40, "x") for i in range(76)] + PROBES):
        step = {"probe": probe, "at": BEGAN.isoformat()}
        call("POST", f"{path}/ice-tests", step | {"readings": [0, 0]})
        call("POST", f"{path}/placements", step | {"position": positions[i % 12]})

    def send(file, status=200):
        return call("POST", f"{path}/files", file, status)

    # These have the most cells, the longest cell and the most lines that fit in a request.
    assert send(filled("At,T0", ","))["file"]["saved"] == 0
    for start_of_file, filler in [("", ","), ("At,T0\n", ","), ("At,T0\n,", "1"), ("", "\n")]:
        assert send(filled(start_of_file, filler), 400)["error"] == "bad_file"

    # These have the most rows above the header. In the last, each runs on into the next.
    for filler in ["x\r", '"\r', 'x","\r']:
        refusal = send(filled("", filler, "\n2026-01-01 00:00,6\nAt,T0"), 400)
        assert refusal["message"] == "line 2: it's a reading above the header"

    # Values that are added to a reading are written twice, so the last of these writes the most.
    first = logged(range(ROWS), range(24))
    assert send(first)["file"]["saved"] == ROWS * 24
    assert send(first | {"offset": "-00:01"}, 409)["error"] == "already_used"
    assert send(logged(range(ROWS, 2 * ROWS), [0]) | {"unit": "F"})["file"]["saved"] == ROWS
    last = logged(range(ROWS, 2 * ROWS), range(24)) | {"unit": "F"}
    previewed = send(last | {"preview": True})
    assert send(last) == previewed
    assert (previewed["file"]["saved"], previewed["file"]["repeated"]) == (ROWS * 23, ROWS)

    assert send(logged(range(2 * ROWS, 100_001), [0]), 409)["error"] == "too_many"
    full = logged(range(2 * ROWS, 100_000), [0])
    full = filled(full["text"] + "\n", "-")
    assert send(full)["stage"] == "issue_record"

    server.kill()
    server.start()
    record = call("POST", f"{path}/record", status=201)
    assert record["files"] == call("GET", f"{path}/files")["files"] and len(record["files"]) == 4
    for number, file in [(1, first), (3, last), (4, full)]:
        kept = call("GET", f"{path}/files/{number}")
        assert kept["text"] == file["text"] and kept["unit"] == file.get("unit", "C")
        assert kept["sha256"] == hashlib.sha256(file["text"].encode()).hexdigest()
    server.stop()
