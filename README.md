# Fruit Cold Treatment Guide

Some buyers of Chilean fruit require it to stay below a set temperature for many days in a row. This HTTP service leads export inspectors through that cold treatment, and issues a record when the fruit has had it.

A compliance officer enters each destination's schedules. An inspector then opens a treatment for a lot, tests its probes in ice water, places them in the fruit, and sends their readings or a logger's file. The service corrects each reading for its probe's error, and answers each step with what to do next. If a warm spell, missing data or a faulty probe breaks the cold spell, it offers a restart or a longer, warmer schedule.

It's proved that a record is only issued if the saved readings show an unbroken cold spell that lasts the whole schedule, and that no submitted value or issued record is ever changed. Reading a logger's file, signing in and surviving a crash are only tested. A warm value that's misread from a file can still lead to a wrong record, so read the [known limits](#known-limits) before you rely on one. [The last section](#whats-proved-and-whats-tested) says exactly what's proved, and [NOTES.md](NOTES.md) has the finer rules.

## Trying it

You need Stet, bash, curl 7.82 or later, and jq. Run `stet build` in this folder, and then paste the examples into one shell, in order. What each prints is shown below it.

### Start the server

This starts it in a new, temporary folder, and makes the account of its first officer, olga.

```bash
program=$PWD/tmp/main url=http://127.0.0.1:${PORT:-8080}
cd "$(mktemp -d)"
wait_for_server() { curl -s --retry 30 --retry-delay 1 --retry-connrefused -o /dev/null "$url/healthz"; }

OFFICER_NAME=olga OFFICER_PASSWORD='a long password' "$program" > server.log 2>&1 &
server=$!
wait_for_server
```

### Take a lot through a treatment

The schedules here are a day or two long, to keep it short.

```bash
api() { curl -s -X "$1" "$url$2" -H "Authorization: Bearer $token" ${3:+--json "$3"}; }
log_in() { curl -s "$url/login" --json "$1" | jq -r .token; }

# The officer enters a destination's schedules, and adds an inspector.
token=$(log_in '{"name": "olga", "password": "a long password"}')
api PUT /destinations/demo '{
  "positions": ["front", "back"], "max_probe_error": 0.3, "lowest_plausible": -3,
  "precool_to": 0.5, "max_gap_minutes": 1440,
  "schedules": [{"name": "cold", "limit": 1.11, "days": 1}, {"name": "mild", "limit": 1.67, "days": 2}]
}' | jq -r .name
api POST /people '{"name": "ines", "password": "another long one", "role": "inspector"}' | jq -r .name

# The inspector opens a treatment, tests two probes in ice water and places them.
token=$(log_in '{"name": "ines", "password": "another long one"}')
t=/treatments/$(api POST /treatments '{"lot": "MSCU-1", "fruit": "grapes", "destination": "demo", "schedule": "cold"}' | jq -r .id)
api POST $t/ice-tests '{"probe": "a", "readings": [0.2, 0.2], "at": "2025-01-01T08:00:00Z"}' | jq -r .instruction
api POST $t/ice-tests '{"probe": "b", "readings": [-0.1, 0], "at": "2025-01-01T08:00:00Z"}' | jq -r .instruction
api POST $t/placements '{"position": "front", "probe": "a", "at": "2025-01-01T09:00:00Z"}' | jq -r .instruction
api POST $t/placements '{"position": "back", "probe": "b", "at": "2025-01-01T09:00:00Z"}' | jq -r .instruction

# Probe b's 1.1 °C is really 1.2 °C, which is too warm. The milder schedule keeps the credit.
api POST $t/readings '{"readings": [
  {"at": "2025-01-01T12:00:00Z", "values": {"a": 0.6, "b": 0.3}},
  {"at": "2025-01-02T12:00:00Z", "values": {"a": 0.9, "b": 1.1}}]}' | jq -r '
  .instruction, (.offers[] | "\(.choice) \(.schedule.name) keeps \(.credit.minutes) min")'
api POST $t/switch '{"schedule": "mild"}' | jq -r .instruction
api POST $t/readings '{"readings": [{"at": "2025-01-03T12:00:00Z", "values": {"a": 0.9, "b": 0.8}}]}' | jq -r .instruction
api POST $t/record | jq -c '{schedule: .schedule.name, from, through, minutes}'
```

```text
demo
ines
Test 1 probe in ice water, for front, back. Take at least two readings of each, which all have to be within 0.30 °C of zero.
Place a probe at front, back. Ready: a, b.
Place a probe at back. Ready: b.
Precool the fruit, and submit readings. Credit begins once every probe is at or below 0.50 °C.
The stretch was broken at 2025-01-02T12:00:00.000Z, because the fruit was warmer than the limit. Choose one of the offers.
restart cold keeps 0 min
switch mild keeps 1440 min
Keep every probe at or below 1.67 °C for another 1 d 0 h 0 min. Readings have to be at most 1440 min apart.
The cold spell is complete. Issue the treatment record.
{"schedule":"mild","from":"2025-01-01T12:00:00.000Z","through":"2025-01-03T12:00:00.000Z","minutes":2880}
```

### Send a logger's file

Send a download as it is, and say how to read it. The first treatment is closed now, so this opens another. The file's first row is from before the probes were placed, so its values are skipped.

```bash
t=/treatments/$(api POST /treatments '{"lot": "MSCU-2", "fruit": "grapes", "destination": "demo", "schedule": "cold"}' | jq -r .id)
api POST $t/ice-tests '{"probe": "a", "readings": [0, 0], "at": "2026-01-01T00:00:00Z"}' | jq -r .stage
api POST $t/ice-tests '{"probe": "b", "readings": [0, 0], "at": "2026-01-01T00:00:00Z"}' | jq -r .stage
api POST $t/placements '{"position": "front", "probe": "a", "at": "2026-01-01T00:00:00Z"}' | jq -r .stage
api POST $t/placements '{"position": "back", "probe": "b", "at": "2026-01-01T00:00:00Z"}' | jq -r .stage

cat > reefer.csv <<'EOF'
Contenedor;MSCU 40" HC
Fecha;Aire;USDA 1;USDA 2
31/12/2025 20:00;-1,0;14,5;15,0
31/12/2025 21:00;-1,0;0,4;0,5
31/12/2025 22:00;-1,0;0,3;0,6
EOF

# This takes a file's name, and its settings as JSON.
send_file() {
  jq --arg name "$1" --rawfile text "$1" '. + {name: $name, text: $text}' <<< "$2" |
    api POST $t/files @- | jq -c 'if .file then .file | del(.sha256) else . end'
}

# A wrong offset can't be undone, so check `from` and `through` in a preview first.
chilean='"time_column": "Fecha", "probes": {"a": "USDA 1", "b": "USDA 2"},
  "date_order": "dmy", "offset": "-03:00", "separator": ";"'
send_file reefer.csv "{$chilean, \"preview\": true}"
send_file reefer.csv "{$chilean}"
```

```text
test_probes
place_probes
place_probes
precool
{"saved":4,"repeated":0,"skipped":2,"from":"2026-01-01T00:00:00.000Z","through":"2026-01-01T01:00:00.000Z"}
{"saved":4,"repeated":0,"skipped":2,"from":"2026-01-01T00:00:00.000Z","through":"2026-01-01T01:00:00.000Z"}
```

If the logger is set to °F, add `"unit": "F"`. Check that first, since the unit is never guessed, and 33 °F that's saved as 33 °C can't be undone.

```bash
cat > export.csv <<'EOF'
Date,Air,USDA 1,USDA 2
01/01/2026 02:00,30.2,32.72,33.08
EOF

send_file export.csv '{"unit": "F", "time_column": "Date", "probes": {"a": "USDA 1", "b": "USDA 2"},
  "date_order": "mdy", "offset": "+00:00"}'
api GET $t | jq -r .instruction
```

```text
{"saved":2,"repeated":0,"skipped":0,"from":"2026-01-01T02:00:00.000Z","through":"2026-01-01T02:00:00.000Z"}
Keep every probe at or below 1.11 °C for another 0 d 22 h 0 min. Readings have to be at most 1440 min apart.
```

### Take a backup

Stop the server cleanly with SIGTERM, wait for it to exit, and copy its whole data folder. To restore the backup, start the server with `DATA` set to the copy. This does both, and then stops the server for good.

```bash
kill -TERM $server && wait $server
cp -a data backup

DATA=backup "$program" >> server.log 2>&1 &
server=$!
wait_for_server
api GET $t/files/2 | jq -j .text
kill -TERM $server && wait $server
```

```text
Date,Air,USDA 1,USDA 2
01/01/2026 02:00,30.2,32.72,33.08
```

## Running it

The server takes its settings from the environment.

| Setting | What it does |
|-|-|
| `HOST`, `PORT` | It listens there. The default is 127.0.0.1:8080. |
| `DATA` | It keeps its data in that folder. The default is `data`. |
| `OFFICER_NAME`, `OFFICER_PASSWORD` | The first start makes that officer's account. Starting with a new name makes another, which outranks all the earlier ones and so can close them. |
| `HOSTS` | When you deploy it, set this to the names that it answers to. |

[Take a backup](#take-a-backup) before an upgrade, since an older build may not open the data afterward. Don't copy the folder while the server runs or after it was killed, because such a copy may be accepted even if it has lost its last writes.

Data from an older build differs in a few ways. A record from before files were kept has no `files`, and a file from before there were units has no `unit`, in a record too. A treatment that was closed before retests could raise a correction keeps its corrections and its credit. Accounts that an older build made from different values of `OFFICER_NAME` may have equal rank, so neither can close the other, but a start with a new name makes one that can close both.

## Routes

Temperatures are in °C, with at most two decimal places, apart from those in the text of a file in °F. Times are RFC 3339. Tests, placements and readings may be dated in the past, but not in the future. The service saves who sent each and when, and takes its time as true. Every route needs a bearer token, apart from /login and /healthz. A refusal has an `error` code and a `message`.

| Route | Body | What it does |
|-|-|-|
| `POST /login` | `name`, `password` | Returns a `token`, which `POST /logout` ends |
| `POST /password` | `old_password`, `new_password` | Changes your password, and returns a new `token` |
| `POST /people` | `name`, `password`, `role` | An officer adds an `inspector` or an `officer` |
| `DELETE /people/:name` | | An officer closes an account |
| `PUT /destinations/:name` | As above | An officer sets a destination's rules |
| `GET /destinations`, `GET /destinations/:name` | | Shows them |
| `POST /treatments` | `lot`, `fruit`, `destination`, `schedule` | Opens a treatment |
| `GET /treatments?status=` | | Lists those that are `open` (the default), `recorded` or `abandoned`, newest first |
| `GET /treatments/:id` | | Returns the guide |
| `POST /treatments/:id/ice-tests` | `probe`, `readings`, optional `at` | Tests a probe. Its `correction` is null if it failed. A passed retest may raise that of the probe's last placement |
| `POST /treatments/:id/placements` | `position`, `probe`, optional `at` | Places or replaces a probe |
| `POST /treatments/:id/readings` | `readings`, each with `at` and `values` | Saves all of them or none. A probe that gave no value is null or left out, but each reading names 1 to 24 probes. Values for a time that has a reading are added to it |
| `GET /treatments/:id/readings` | | Lists one for each time, with its values in °C, before and after correction. `entered` is the first sender's, and `added` has each later part's new `values` and `entered`, oldest first |
| `POST /treatments/:id/files` | `name`, `text`, the settings above, optional `preview` | Saves a logger's values, and keeps the file if any was new. A preview gives the same reply or refusal, and changes nothing |
| `GET /treatments/:id/files` | | Lists the kept `files`, oldest first. Each has its `number`, `name`, settings, `entered` and the fields of the reply's `file`. One from before there were units has no `unit`, and is in °C |
| `GET /treatments/:id/files/:number` | | Shows one, with its exact `text` |
| `POST /treatments/:id/restart` | | Accepts a break, and stays on the schedule |
| `POST /treatments/:id/switch` | `schedule` | Moves to a longer, warmer schedule, or back to an earlier one that the readings now meet |
| `POST /treatments/:id/abandon` | `reason` | Closes it without a record |
| `POST /treatments/:id/record` | | Issues the record, which `GET` then returns. It lists the `files`, without their text |

Each step before the record responds with **the guide**. That has an `instruction` in words, the `credit` so far, and the `stage`, which is `test_probes`, `place_probes`, `precool`, `hold_cold`, `decide`, `issue_record`, `recorded` or `abandoned`. At `decide` it also has the `open_break`, and `offers`, each with the credit that it keeps and its `steps_left`. If the readings meet a longer, warmer schedule in full, or one that the treatment had earlier, `offers` has a switch to it at any stage, until the one in force is met. Nothing switches by itself.

A list takes `limit` and `from`. While a page has a `next`, pass that as `from`. A write that repeats an `idempotency-key` header within a day isn't done again. It gets the first response, or 409 `already_done` if it added a person.

## How a file is read

The text has to be UTF-8, and `sha256` is then what `sha256sum` gives for the file. Convert any other encoding first, as with `iconv -f latin1 -t utf-8`.

- `time_column`, an optional `date_column` and each of 1 to 24 `probes` name different headings. The header is the first line that has them all. Its repeats, the other columns and rows with no value are ignored. A header belongs on one line, and one with a line break in a heading may be refused.
- Above the header, a row with a good time and a digit in a probe's cell, going by the header's columns, gets `bad_file`. A CR ends a row there too, though lines are numbered by LF. All else above the header is ignored.
- Downloads may be joined. Below the header, a line with no good time and a named heading in any cell is a header too. Unless it has every named heading in its original column, the file gets `bad_file`.
- `date_order` is `ymd`, `dmy` or `mdy`, and `offset` is the logger clock's, written as in RFC 3339. `separator` is `","` (the default), `";"` or `"\t"`.
- `unit` is `"C"` (the default) or `"F"`, and covers all of the file's probes. A value in °F is kept and judged as exactly (F − 32) × 5 / 9 °C, and replies round it up to two decimal places. So 34 °F is shown as 1.12, is above a limit of 1.11, and `differs` from a copy that was rounded by hand.
- A time is a date with `-` or `/` and a four-digit year, a space or `T`, and 24-hour hours and minutes, with optional seconds. A probe's cell with no digit is no value. Any other has to be a temperature, with a point or a comma.
- A value from before its probe's first placement is skipped, and the rest are treated as one batch. A probe that was never placed gets 409 `not_placed`, and a file that can't be read gets 400 `bad_file`. A refusal saves nothing. If a line caused it, the message begins with that, as in `line 8:`.
- A file that would save a value gets 409 `already_used` if its treatment has kept the same text, and either of these holds. The message gives the kept file's number.
  - One of these columns was given to another probe, and both probes were in the fruit at the time of any value in it. A replaced probe is out from the moment of the swap, so its spare can take over its column.
  - One of these probe columns was read at other times, as by another offset or date order.
- The reply is the guide with `file` added. That has the `sha256`, how many values were `saved`, `repeated` and `skipped`, and `from` and `through`, which span those that weren't skipped or are null.

## Known limits

### What a file can hide

The rules for files can't catch everything, so check for these yourself.

- A warm value can be hidden by two stray quotes in one row, by a row that has the wrong separator or is quoted whole, by a cell such as `HI`, by decimal commas with no quotes in a file that's separated by commas, or by a file that's cut short.
- A later header with no named heading is taken for a note, and its rows are read by the first header's columns.
- A row above the header is ignored if, by the header's columns, it has no good time or no digit for a probe.
- A file whose text differs at all, as by one more row or another line ending, is a new file, and its values can count a second time.
- One file can certify several treatments, and a record doesn't mention its lot's other treatments.

### Entering a treatment

- A saved value is never changed or removed, so wrong settings can only be put right by abandoning the treatment and entering it again.
- A file's `preview` and `unit` belong in the body. In the URL they're ignored, and the file is saved.
- Loggers whose times differ, even by seconds, never give a complete reading.
- A limit of exactly 34 °F can't be entered, since it lies between 1.11 and 1.12 °C.
- An ice test or a placement with no `at` is dated now, so no earlier one can follow it.

### Accounts

- An ordinary restart with the same `OFFICER_NAME` logs a false warning that no working admin has the officer's name. Ignore it.
- No route lists the accounts, so a closed officer may still use one that they added.

### Sizes

A destination has up to 12 positions and 10 schedules, with up to 365 days in a schedule and a day in a gap. A treatment has up to 100 ice tests, 1,000 decisions and 100,000 readings, sent up to 5,000 and 4 MiB at a time. A decision that leaves only the record to issue is allowed past that limit. Each step rechecks all of its readings while other writes wait, which takes about 1 s for the largest.

A treatment also keeps up to 100 files, each of up to 50,000 lines in a request of 4 MiB. The largest, with 24 values in every row, holds up other writes for about 6 s, even as a preview, and takes the server to about 1.2 GB of memory. Megabytes of unmatched quotes above a header of hundreds of columns can take longer than a request may, and get 503.

## What's proved, and what's tested

`stet prove --thorough` checks the proofs, and `stet test --thorough --scripts` runs the tests.

The proofs trust the store's library, and are about calls that return. They take the times and values that people enter as true, and know nothing of a reading or a test that was refused. Nor do they cover reading a file's text, or sending it twice, so a value that's missed, misread or counted twice there can still lead to a wrong record. The [known limits](#what-a-file-can-hide) list such cases.

The proofs call a run of a treatment's saved readings an *unbroken stretch* if all of these hold ([src/facts.stet](src/facts.stet)):

- The first and last readings are *complete*, with a value for every position, and the first is precooled.
- Every position has a valid probe at every moment.
- No valid probe's value is above the limit once it's corrected, or implausible by the test that it was placed on. Both go by the exact value.
- No gap between complete readings is too long.

These are proved of every route, and are also checked on every write:

- No submitted value, sender, record or closed treatment is changed or removed. A closed treatment takes no readings. A treatment is `recorded` just when it gets a record.
- No kept file or its text is changed or removed, and a closed treatment keeps no new one.
- No ice test or decision is rewritten. A placement only changes when its probe is marked as out or faulty, or its correction is raised, and none of those is ever undone.
- A new test or placement is dated after the latest reading. No test, placement or reading is dated in the future.
- Only an officer sets a destination's rules. A treatment begins with a copy of them, keeps it, and has its ice tests judged by it.
- The schedule in force is one of the treatment's own, and only changes by a switch to one that's both longer and warmer, or to one that it has had. A record quotes that schedule, and its treatment's lot, rules, tests, placements and decisions.
- No new record corrects a placement more kindly than that probe's next test gives, if that passed. This proof starts from an empty store. Another shows that an older build's open treatments get those corrections as they're read.

These are proved of every route, but aren't checked as it runs:

- A new record's times are those of an unbroken stretch that lasts the schedule's days. Its `minutes` are that stretch's whole minutes, and its `warmest` is the highest corrected value that a valid probe gave during it, rounded up to a hundredth.
- A probe is faulty from its first implausible value, in whatever order the readings arrive. Only that or a failed retest makes it faulty. This proof starts from an empty store, so it doesn't cover data that was edited by other means.

These are proved of the functions that the routes call:

- A probe passes just when every ice reading is within tolerance, and its correction never makes the fruit look colder than any of them would. Every placement has a passed test of its own. It uses that correction, or a higher one from its probe's next test.
- A probe is out of the fruit once it's replaced or retested, and not before. A failed retest makes it faulty from the start of each earlier placement.
- A temperature in °F converts to exactly (F − 32) × 5 / 9 °C. One in °C keeps its exact value.
- A batch that's accepted has all of its values saved. A reading is refused as `differs` only if some probe already has another value at that time.
- Each value that was read from an accepted file is among the readings at its row's time, unless its probe hadn't been placed by then.
- If the reply says that a file saved a value, the file is kept with the text and the unit that were sent. A preview tells the store to discard all of this. That only a preview does so is tested, not proved.
- Under any schedule, credit is the whole minutes of an unbroken stretch, or else zero.
- If the saved readings have an unbroken stretch that meets the schedule in force, it's found. An open treatment then needs at most a restart, to accept an earlier break, before its record is made. The limit on decisions doesn't stop that restart, and the guide asks for nothing more.
- If an open treatment hasn't met that schedule, but has met a longer, warmer one or one that it has had, the guide offers a switch to it with only the record left. The limit on decisions doesn't stop that switch. Any other switch that's offered or allowed is to a longer, warmer schedule.
- At an open break, the guide offers a restart and, unless the schedule has been met, each longer, warmer one. An offer's credit is what choosing it gives. A decision leaves no break open, and changes nothing but the list of decisions.

That a new record lists just its treatment's kept files is checked on every write, but isn't proved.

The rest is only tested:

- How a file's text becomes rows: finding its header and cells, and reading their times, and their temperatures in the unit that was sent. src/logger_file.tests reads back generated tables, and checks that stray quotes in one other column can't hide a value. Two in the same row, on either side of a value, can. It also draws joined downloads and rows above the header, and checks that no value is dropped or given to the wrong probe.
- That sending a kept file again counts no value twice. src/reuse.tests draws swaps of probes and settings for one text, and checks each `already_used` against a separate model.
- A file's counts, span and `sha256`, its kept name and other settings, the line that a refusal names, that a preview's reply is the real one, and that a refusal saves nothing.
- That the routes accept a valid test, placement, batch or file, pass it on as it was sent, and save no value that wasn't sent. The proofs would allow a route that refused everything.
- That the guide and the decisions are given all of the treatment's readings.
- That tests and placements are in order of time, so that a probe's test is dated no later than its placement.
- Which break is open, and its cause and time. That an unfinished stretch gets all of its credit, and not just no more than it earned. The stages before `issue_record`, that each switch that would finish is offered once and in order, and the corrected values and `added` in the list of readings. src/histories.tests takes random histories through the routes, with restarts, switches, retests, late readings, second loggers and files in both units, and compares all of these with a separate model.
- The guide's words and `steps_left`, the JSON of replies, signatures, who can sign in, become an officer or close an account, opening an older build's data, the limits, races, and surviving crashes and disk faults. test/largest.py and test/largest_file.py run the largest treatment and files through the built server. test/backup.py starts it on a backup, and test/readme.py runs the examples above.
