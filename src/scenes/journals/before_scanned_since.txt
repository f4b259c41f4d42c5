intake journal 1
1458aa00 {"at":"2027-01-08T00:14:54.591846Z","tray":"T1","events":[{"counted":{"code":"A"}},{"counted":{"code":"B"}},{"counted":{"code":"C"}},{"counted":{"code":"D"}},{"counted":{"code":"E"}}]}
4b5effe4 {"at":"2027-01-08T00:14:54.593559Z","tray":"T1","events":[{"corrected":{"remove":[4,5]}}]}
b22188e2 {"at":"2027-01-08T00:14:54.595562Z","tray":"T1","events":[{"held":{"code":"B"}},{"aligned":[2,[{"code":"B"},{"code":"C"}]]},{"counted":{"code":"D"}},{"counted":{"code":"E"}},{"counted":{"code":"F"}}]}
afe5fda4 {"at":"2027-01-08T00:14:54.597857Z","tray":"T2","events":[{"counted":{"code":"G"}},{"counted":{"code":"H"}},{"counted":{"code":"I"}},{"counted":{"code":"J"}},{"counted":"unreadable"}]}
cd5b4f58 {"at":"2027-01-08T00:14:54.599727Z","tray":"T2","events":[{"corrected":{"pull":4}}]}
27b56b27 {"at":"2027-01-08T00:14:54.602008Z","tray":"T2","events":[{"held":{"code":"H"}},{"held":{"code":"I"}},{"aligned":[3,[{"code":"H"},{"code":"I"},{"code":"J"}]]},{"counted":{"code":"K"}}]}
2662f514 {"at":"2027-01-08T00:14:54.604340Z","tray":"T3","events":[{"counted":{"code":"L"}},{"counted":{"code":"M"}},{"counted":{"code":"N"}}]}
72b8238c {"at":"2027-01-08T00:14:54.605891Z","tray":"T3","events":[{"corrected":{"insert":[4,"unreadable"]}}]}
e669cca9 {"at":"2027-01-08T00:14:54.608091Z","tray":"T3","events":[{"held":{"code":"L"}},{"held":{"code":"M"}},{"held":{"code":"N"}},{"aligned":[4,[{"code":"L"},{"code":"M"},{"code":"N"},{"code":"L"}]]},{"counted":{"code":"O"}}]}
ad539da8 {"at":"2027-01-08T00:14:54.610205Z","tray":"T4","events":[{"counted":{"code":"P"}},{"counted":{"code":"Q"}},{"counted":{"code":"R"}},{"counted":{"code":"S"}},{"counted":{"code":"T"}}]}
7d99b8e3 {"at":"2027-01-08T00:14:54.611995Z","tray":"T4","events":[{"corrected":{"remove":[4,5]}}]}
3563a8f8 {"at":"2027-01-08T00:14:54.614155Z","tray":"T4","events":[{"held":{"code":"Q"}},{"aligned":[2,[{"code":"Q"},{"code":"R"}]]}]}
291ba970 {"at":"2027-01-08T00:14:54.616577Z","tray":"T5","events":[{"counted":{"code":"U"}},{"counted":{"code":"V"}},{"counted":{"code":"W"}}]}
2b15331f {"at":"2027-01-08T00:14:54.618160Z","tray":"T5","events":[{"corrected":{"insert":[4,{"code":"X"}]}}]}
adbe2247 {"at":"2027-01-08T00:14:54.620531Z","tray":"T5","events":[{"held":{"code":"V"}},{"held":{"code":"W"}},{"aligned":[3,[{"code":"V"},{"code":"W"},{"code":"X"}]]},{"counted":{"code":"Y"}}]}
535c8275 {"at":"2027-01-08T00:14:54.622129Z","tray":"T5","events":[{"corrected":"undo"}]}
