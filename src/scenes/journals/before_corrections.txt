intake journal 1
9c59f695 {"at":"2027-01-07T22:18:49.682832Z","tray":"T0","events":[{"counted":{"code":"Z"}},{"counted":{"code":"A"}}]}
c67b3749 {"at":"2027-01-07T22:18:49.684909Z","tray":"T0","events":[{"closed":2}]}
c9371f83 {"at":"2027-01-07T22:18:49.688246Z","tray":"T1","events":[{"counted":{"code":"X"}}]}
c94b99cb {"at":"2027-01-07T22:18:49.690036Z","tray":"T1","events":["restarted"]}
f485e28b {"at":"2027-01-07T22:18:49.691735Z","tray":"T1","events":[{"counted":{"code":"B"}},{"counted":"unreadable"},{"counted":{"code":"C"}},{"counted":{"code":"E"}},{"counted":{"code":"F"}},{"counted":{"code":"G"}},{"counted":{"code":"F"}},{"counted":{"code":"G"}}]}
