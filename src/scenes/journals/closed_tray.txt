intake journal 1
a31a9c88 {"at":"2027-01-08T00:14:54.625781Z","tray":"T1","events":[{"counted":{"code":"A"}},{"counted":{"code":"B"}},{"counted":{"code":"C"}}]}
6222b3b2 {"at":"2027-01-08T00:14:54.627393Z","tray":"T1","events":[{"closed":3}]}
