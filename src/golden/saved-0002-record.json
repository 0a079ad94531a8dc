{"treatment":"066492026193c061cea5d630d7f63ce7","lot":"MSCU-1","fruit":"grapes","destination":"usa","schedule":{"name":"cold","limit":1.11,"days":14},"from":"2026-12-01T00:00:00.000Z","through":"2026-12-15T00:00:00.000Z","minutes":20160,"warmest":1.11,"issued":{"by":"olga","at":"2027-01-08T17:08:48.229Z"},"protocol":{"positions":["front","back"],"max_probe_error":0.30,"lowest_plausible":-3.00,"precool_to":1.11,"max_gap_minutes":1440,"schedules":[{"name":"cold","limit":1.11,"days":14},{"name":"mild","limit":1.67,"days":16}]},"ice_tests":[{"probe":"a","readings":[0.30,0.30],"correction":-0.30,"at":"2026-12-01T00:00:00.000Z","entered":{"by":"olga","at":"2027-01-08T17:08:48.218Z"}},{"probe":"b","readings":[0.00,0.00],"correction":0.00,"at":"2026-12-01T00:00:00.000Z","entered":{"by":"olga","at":"2027-01-08T17:08:48.220Z"}},{"probe":"a","readings":[-0.30,-0.30],"correction":0.30,"at":"2026-12-15T01:00:00.000Z","entered":{"by":"olga","at":"2027-01-08T17:08:48.227Z"}}],"placements":[{"position":"front","probe":"a","test":0,"correction":-0.30,"at":"2026-12-01T00:00:00.000Z","entered":{"by":"olga","at":"2027-01-08T17:08:48.221Z"},"removed_at":"2026-12-15T01:00:00.000Z"},{"position":"back","probe":"b","test":1,"correction":0.00,"at":"2026-12-01T00:00:00.000Z","entered":{"by":"olga","at":"2027-01-08T17:08:48.223Z"}}],"decisions":[]}