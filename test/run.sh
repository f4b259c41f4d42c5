#!/bin/sh
# Takes the built program through a tray that's resumed. It runs in an empty folder.
set -eu

"$PROGRAM" init records
printf '%s\n' A1 A2 NOREAD A4 | "$PROGRAM" scan records T1 > out
printf '%s\r' A2 A3 A4 A5 | "$PROGRAM" scan records T1 > out
grep -qx 'lined up: the refeed began at envelope 2' out
"$PROGRAM" status records | grep -qx 'tray T1 is open: 5 envelopes, 5 readable and 0 unreadable'
