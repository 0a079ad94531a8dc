[{"id":"066493cda9a08069b32d8ebb5f2d9afc","stage":"hold_cold","instruction":"Keep every probe at or below 1.11 °C for another 0 d 21 h 0 min. Readings have to be at most 1440 min apart.","credit":{"from":"2026-01-01T00:00:00.000Z","through":"2026-01-01T03:00:00.000Z","minutes":180,"remaining_minutes":1260},"offers":[],"lot":"MSCU-1","fruit":"grapes","destination":"usa","schedule":{"name":"cold","limit":1.11,"days":1},"protocol":{"positions":["front","back"],"max_probe_error":0.30,"lowest_plausible":-3.00,"precool_to":1.11,"max_gap_minutes":1440,"schedules":[{"name":"cold","limit":1.11,"days":1}]},"ice_tests":[{"probe":"a","readings":[0.00,0.00],"correction":0.00,"at":"2026-01-01T00:00:00.000Z","entered":{"by":"olga","at":"2027-01-08T19:17:13.682Z"}},{"probe":"b","readings":[0.00,0.00],"correction":0.00,"at":"2026-01-01T00:00:00.000Z","entered":{"by":"olga","at":"2027-01-08T19:17:13.685Z"}}],"placements":[{"position":"front","probe":"a","test":0,"correction":0.00,"at":"2026-01-01T00:00:00.000Z","entered":{"by":"olga","at":"2027-01-08T19:17:13.684Z"}},{"position":"back","probe":"b","test":1,"correction":0.00,"at":"2026-01-01T00:00:00.000Z","entered":{"by":"olga","at":"2027-01-08T19:17:13.687Z"}}],"decisions":[]},{"readings":[{"at":"2026-01-01T00:00:00.000Z","values":{"a":0.40,"b":0.60},"corrected":{"front":0.40,"back":0.60},"entered":{"by":"olga","at":"2027-01-08T19:17:13.689Z"},"added":[{"values":{"b":0.60},"entered":{"by":"olga","at":"2027-01-08T19:17:13.691Z"}}]},{"at":"2026-01-01T01:00:00.000Z","values":{"a":-0.25},"corrected":{"front":-0.25,"back":null},"entered":{"by":"olga","at":"2027-01-08T19:17:13.691Z"},"added":[]},{"at":"2026-01-01T03:00:00.000Z","values":{"a":1.11,"b":-3.00},"corrected":{"front":1.11,"back":-3.00},"entered":{"by":"olga","at":"2027-01-08T19:17:13.691Z"},"added":[]}]},{"files":[{"number":1,"name":"reefer.csv","time_column":"Time","probes":{"a":"USDA 1","b":"USDA 2"},"date_order":"ymd","offset":"+00:00","separator":",","entered":{"by":"olga","at":"2027-01-08T19:17:13.691Z"},"sha256":"e9333f98ab21f01bc255f9344c51522b26ae0b589350b403235987bb0bceecfa","saved":4,"repeated":1,"skipped":0,"from":"2026-01-01T00:00:00.000Z","through":"2026-01-01T03:00:00.000Z"}]}]