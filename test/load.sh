#!/bin/sh
# Runs the built program at a large center's size, and with several scanners at once.
set -eu

# One tray of a million envelopes is fed, fed again from its first envelope, and closed.
"$PROGRAM" init large
seq 1000000 | "$PROGRAM" scan large T1 > /dev/null
seq 1000001 | "$PROGRAM" scan large T1 > /dev/null
"$PROGRAM" close large T1 1000001 > receipt
echo 'tray T1 is closed: 1000001 envelopes, 1000001 readable and 0 unreadable' | diff - receipt

# As many are held before a scanner's first JAM, and none of them is counted.
"$PROGRAM" init waiting
{ seq 1000000; echo JAM; seq 3; } > port
"$PROGRAM" scan waiting T1 --scanner port > shown
test "$(grep -c '^held ' shown)" = 1000000
test "$(grep -c '^not counting' shown)" = 1
tail -n 1 shown | grep -qx 'tray T1 is open: 3 envelopes, 3 readable and 0 unreadable'

# As many are corrected at the front of their tray, and then all removed, returned and removed again.
"$PROGRAM" init mended
seq 1000000 | "$PROGRAM" scan mended T1 > /dev/null
"$PROGRAM" key mended T1 1 X > /dev/null
"$PROGRAM" insert mended T1 1 X > /dev/null
"$PROGRAM" pull mended T1 1 > /dev/null
"$PROGRAM" list mended T1 > listed
"$PROGRAM" remove mended T1 1 1000000 > /dev/null
"$PROGRAM" undo mended T1 > shown
test "$(grep -c '^undid removed ' shown)" = 1000000
"$PROGRAM" list mended T1 | cmp - listed
"$PROGRAM" remove mended T1 1 1000000 > shown
test "$(grep -c '^removed ' shown)" = 1000000
"$PROGRAM" corrections mended T1 > record
test "$(wc -l < record)" = 3000003
"$PROGRAM" close mended T1 0 | grep '^correction: ' | cmp - record

# As many are being written while other commands read, and none takes a line for an unfinished end.
"$PROGRAM" init watched
seq 1000000 | "$PROGRAM" scan watched T1 > /dev/null 2>> warnings &
for _ in $(seq 10); do "$PROGRAM" status watched > /dev/null 2>> warnings; done
wait $!
test ! -s warnings

# A scanner reads nothing for a long stretch, so the advice has to reach back by more than that.
"$PROGRAM" init blind
{ seq 20000 | sed 's/.*/?/'; seq 20001 50000; } | "$PROGRAM" scan blind T1 > /dev/null
seq 30000 50000 | "$PROGRAM" scan blind T1 > refeed
grep -q 'back up to envelope 30000 ' refeed
grep -qx 'lined up: the refeed began at envelope 30000' refeed

# Four scanners share a journal. Each jams half way, and sees one barcode that the others see too.
feed() {
  for envelope in $(seq 1 50) JAM $(seq 46 100); do
    case $envelope in
      JAM) echo JAM ;;
      70) echo SHARED ;;
      *) echo "$1-$envelope" ;;
    esac
    sleep 0.005
  done
}

"$PROGRAM" init busy
for tray in A B C D; do feed $tray | "$PROGRAM" scan busy $tray > $tray.out & done
wait
for tray in A B C D; do "$PROGRAM" close busy $tray 100 | grep -c DUPLICATE | grep -qx 1; done

# Whichever scanner was first couldn't know yet, and the other three all flagged it.
test "$(cat A.out B.out C.out D.out | grep -c 'SHARED DUPLICATE')" = 3
