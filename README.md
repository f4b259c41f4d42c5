# intake

Records trays of mail ballot envelopes from a barcode scanner, on Linux. After a jam or a crash, the
operator backs up by a handful and feeds them again. `intake` lines that refeed up with what it had
saved, counts each envelope once, and asks for a longer overlap when it's unsure. A tray closes
against a hand count, and its duplicates are flagged for staff.

## Try it

    stet build -o tmp/intake
    cd tmp
    ./intake init records
    printf '%s\n' A1 A2 NOREAD A4 | ./intake scan records T1
    printf '%s\n' A2 A3 A4 A5 A1  | ./intake scan records T1
    ./intake close records T1 6

The second scan resumes the tray. It and the close print:

    tray T1 has 4 envelopes saved: back up to envelope 1 (A1) or earlier, and feed again
    held A2
    held A3
    lined up: the refeed began at envelope 2
    rescan 2 A2
    rescan 3 A3
    rescan 4 A4
    counted 5 A5
    counted 6 A1 DUPLICATE: 2 times in this tray
    tray T1 is open: 6 envelopes, 6 readable and 0 unreadable
    tray T1 is closed: 6 envelopes, 6 readable and 0 unreadable
    DUPLICATE A1: tray T1 envelope 1, tray T1 envelope 6

## Commands

| Command | What it does |
|-|-|
| `init FOLDER` | Sets up the records. Use one folder for all of an election's scanners |
| `scan FOLDER TRAY` | Records or resumes a tray, until the input ends or Ctrl-C |
| `close FOLDER TRAY HAND-COUNT` | Commits the list if the count is right, and prints its duplicates |
| `restart FOLDER TRAY` | Empties an open tray's list, so that all of it can be fed again |
| `list FOLDER TRAY` | Prints a tray's envelopes in order |
| `duplicates FOLDER` | Prints the duplicates in all the trays |
| `status FOLDER` | Prints each tray's counts |

The exit code is 1 if a request was refused or a scan ended without being lined up, and 2 for a
wrong command line or trouble with the files.

`scan` reads standard input, or the serial port or named pipe given by `--scanner PATH`. Set a port
up first, with `stty`'s `raw -echo` and the scanner's speed. Each line is a barcode, or `?` or
`NOREAD` for an unreadable envelope. **After a jam, send the line `JAM`** (a card with that barcode
will do) or start `scan` again, and only then feed the handful.

A refeed is accepted when one overlap has at least two barcodes that match in place and none that
conflict, and no other overlap without a conflict has even one match. That's judged once the refeed
has passed the end of every such overlap. Otherwise `scan` prints `UNSURE`, names an envelope to
back up to, and counts nothing until the next `JAM`. NOTES.md has the one case that can fool this
rule, which the hand count then catches.

The records are one text file, FOLDER/journal, with a checksum on each line. Scans are synced to it
before they're shown. Several scanners can share it, and each holds a lock on its tray and its
device. Every command reads all of it, which takes about a second and 200 MB for a million
envelopes.

## What's proved

- The recorder accepts a refeed only under the rule above, and holds its scans uncounted until then.
  A refeed that meets the rule when it's judged is always accepted.
- Suppose that the envelopes keep their order, each pass scans every one that it goes over, and a
  barcode is read correctly or not at all. Then an accepted overlap is the true one if any refed
  envelope was read both times. If none was, it's still the true one, unless the tray has two pairs
  of true duplicates that are equally far apart.
- Accepting an overlap adds just the envelopes after it, and changes no barcode that was saved.
- An open tray closes exactly when its readable and unreadable envelopes add up to the hand count,
  and a closed tray refuses every change.
- A tray remembers each barcode that was recorded for it, even after a restart. The set of
  duplicates is exactly the barcodes that were seen in two trays or are twice on one tray's list.

## What's only tested

Reading the scanner's lines, the commands that connect those rules, the advice on how far to back
up, and everything that's printed, which includes picking out a receipt's duplicates and their
places. So are the journal and the locks. It's proved that `scan` waits for a successful sync before
it shows a scan, but that the scans then survive is tested, with simulated kills, power cuts, disk
failures and concurrent runs. The scripts in test/ use a pseudo-terminal, a named pipe, real signals,
four scanners at once and a million envelopes. No real scanner has been tried.
