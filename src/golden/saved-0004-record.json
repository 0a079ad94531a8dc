{"treatment":"066492efb31248bdafd68da7c3d74474","lot":"MSCU-1","fruit":"grapes","destination":"daily","schedule":{"name":"cold","limit":1.11,"days":14},"from":"2026-01-01T00:00:00.000Z","through":"2026-01-15T00:00:00.000Z","minutes":20160,"warmest":0.20,"issued":{"by":"olga","at":"2027-01-08T18:15:09.771Z"},"protocol":{"positions":["front","back"],"max_probe_error":0.30,"lowest_plausible":-3.00,"precool_to":1.11,"max_gap_minutes":1440,"schedules":[{"name":"cold","limit":1.11,"days":14}]},"ice_tests":[{"probe":"a","readings":[0.00,0.00],"correction":0.00,"at":"2026-01-01T00:00:00.000Z","entered":{"by":"olga","at":"2027-01-08T18:15:09.759Z"}},{"probe":"b","readings":[0.00,0.00],"correction":0.00,"at":"2026-01-01T00:00:00.000Z","entered":{"by":"olga","at":"2027-01-08T18:15:09.761Z"}}],"placements":[{"position":"front","probe":"a","test":0,"correction":0.00,"at":"2026-01-01T00:00:00.000Z","entered":{"by":"olga","at":"2027-01-08T18:15:09.764Z"}},{"position":"back","probe":"b","test":1,"correction":0.00,"at":"2026-01-01T00:00:00.000Z","entered":{"by":"olga","at":"2027-01-08T18:15:09.766Z"}}],"decisions":[]}