intake journal 1
61674a9d {"at":"2027-01-07T23:01:04.922550Z","tray":"T1","events":[{"counted":{"code":"A"}},{"counted":{"code":"B"}},{"counted":"unreadable"},{"counted":{"code":"D"}},{"counted":{"code":"E"}},{"counted":{"code":"F"}}]}
6552d75c {"at":"2027-01-07T23:01:04.924436Z","tray":"T1","events":[{"corrected":{"remove":[2,3]}}]}
43d2b849 {"at":"2027-01-07T23:01:04.926630Z","tray":"T2","events":[{"counted":{"code":"P"}},{"counted":{"code":"Q"}},{"counted":{"code":"R"}},{"counted":{"code":"S"}},{"counted":{"code":"T"}}]}
a93b2132 {"at":"2027-01-07T23:01:04.928381Z","tray":"T2","events":[{"corrected":{"pull":2}}]}
a89ea30d {"at":"2027-01-07T23:01:04.930470Z","tray":"T2","events":[{"held":{"code":"R"}},{"held":{"code":"S"}},{"aligned":[3,[{"code":"R"},{"code":"S"},{"code":"T"}]]},{"counted":"unreadable"},{"counted":{"code":"V"}}]}
dd12e2e3 {"at":"2027-01-07T23:01:04.932613Z","tray":"T3","events":[{"counted":{"code":"K"}},{"counted":{"code":"Q"}},{"counted":{"code":"V"}}]}
48ed43c7 {"at":"2027-01-07T23:01:04.934381Z","tray":"T3","events":[{"corrected":{"insert":[2,{"code":"K"}]}}]}
