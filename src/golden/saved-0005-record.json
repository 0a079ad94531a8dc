{"treatment":"066493cda95e18ba0d81d03897a20c99","lot":"MSCU-1","fruit":"grapes","destination":"usa","schedule":{"name":"cold","limit":1.11,"days":1},"from":"2026-01-01T00:00:00.000Z","through":"2026-01-02T00:00:00.000Z","minutes":1440,"warmest":1.11,"issued":{"by":"olga","at":"2027-01-08T19:17:13.678Z"},"protocol":{"positions":["front","back"],"max_probe_error":0.30,"lowest_plausible":-3.00,"precool_to":1.11,"max_gap_minutes":1440,"schedules":[{"name":"cold","limit":1.11,"days":1}]},"ice_tests":[{"probe":"a","readings":[0.00,0.00],"correction":0.00,"at":"2026-01-01T00:00:00.000Z","entered":{"by":"olga","at":"2027-01-08T19:17:13.665Z"}},{"probe":"b","readings":[0.00,0.00],"correction":0.00,"at":"2026-01-01T00:00:00.000Z","entered":{"by":"olga","at":"2027-01-08T19:17:13.669Z"}}],"placements":[{"position":"front","probe":"a","test":0,"correction":0.00,"at":"2026-01-01T00:00:00.000Z","entered":{"by":"olga","at":"2027-01-08T19:17:13.667Z"}},{"position":"back","probe":"b","test":1,"correction":0.00,"at":"2026-01-01T00:00:00.000Z","entered":{"by":"olga","at":"2027-01-08T19:17:13.672Z"}}],"decisions":[],"files":[{"number":1,"name":"reefer.csv","time_column":"Time","probes":{"a":"USDA 1","b":"USDA 2"},"date_order":"ymd","offset":"+00:00","separator":",","entered":{"by":"olga","at":"2027-01-08T19:17:13.676Z"},"sha256":"7a011ff13e3654722faf8ecb112b99efbebc88d8060807da7887f2c573f475bd","saved":6,"repeated":1,"skipped":0,"from":"2026-01-01T00:00:00.000Z","through":"2026-01-02T00:00:00.000Z"}]}