# intake

`intake` is a Linux program that records trays of sealed mail ballot envelopes as they pass a
barcode scanner. After a jam or a crash, nobody knows just which envelopes were recorded, so the
operator backs up by a handful and feeds them again. `intake` works out which of those it already
has, and counts each envelope once. If it can't be sure, it asks for another try and doesn't guess.

A tray closes only when its list agrees with a count by hand. A barcode that turns up in two trays,
or on two envelopes of one tray, is flagged for staff to look at.

## Words used here

- A tray's **list** has its envelopes in order, numbered from 1. An envelope whose barcode couldn't
  be read is listed as `?`.
- A **refeed** is what the operator feeds after backing up.
- The **overlap** is the part of a refeed that's already at the end of the list. Those scans are
  **rescans**, and add no envelope. A refeed is **lined up** once `intake` is sure of its overlap.
- A scan is **held** if it's saved but not counted, because its place in the tray isn't known yet.
- A barcode is **seen** in a tray once it has been scanned or typed there, even if it was only held.
  It stays seen whatever happens to the list.
- A **copy** of a barcode is an envelope that has it, and is either on the list or was taken out of
  the tray with `pull`. A rescan isn't another copy.
- **Twins**, or true duplicates, are different envelopes that have the same barcode.
- A **flag** is the word `DUPLICATE` beside a barcode that was seen in two trays, or has two copies
  in one.

## Scan, resume and close a tray

Run these commands from the project's top. They build the program, and set up a folder for its
records.

    stet build -o tmp/intake
    cd tmp
    ./intake init records

**Scan the tray.** Here `printf` stands in for the scanner, which sends a line for each envelope. It
can't read the third one, and it stops after the fourth.

    $ printf '%s\n' A1 A2 NOREAD A4 | ./intake scan records T1
    tray T1 is empty: feed it from its first envelope
    counted 1 A1
    counted 2 A2
    counted 3 ?
    counted 4 A4
    tray T1 is open: 4 envelopes, 3 readable and 1 unreadable

**Resume it** by starting `scan` again, sending the line `JAM`, and feeding from a few envelopes
back. `scan` says how far to go back, both when it starts and at each `JAM`. This operator goes back
only to the second envelope, which turns out to be enough.

    $ printf '%s\n' JAM A2 A3 A4 A5 A1 | ./intake scan records T1
    tray T1 has 4 envelopes saved: back up to envelope 1 (A1) or earlier, and feed again
    send JAM before you feed, in case older scans are still waiting
    tray T1 has 4 envelopes saved: back up to envelope 1 (A1) or earlier, and feed again
    held A2
    held A3
    lined up: the refeed began at envelope 2
    rescan 2 A2
    rescan 3 A3
    rescan 4 A4
    counted 5 A5
    counted 6 A1 DUPLICATE: 2 times in this tray
    tray T1 is open: 6 envelopes, 6 readable and 0 unreadable

The first two scans were held until `A4` completed the overlap. The rescan of the third envelope
supplied the barcode that had been missed. The last envelope is a twin of the first, so it's counted
and flagged.

**Close it** with the number of envelopes that you counted by hand.

    $ ./intake close records T1 6
    tray T1 is closed: 6 envelopes, 6 readable and 0 unreadable
    DUPLICATE A1: tray T1 envelope 1, tray T1 envelope 6

That's the tray's **receipt**. A receipt has the tally, the numbers of any unreadable envelopes, the
corrections, the barcodes that were seen but aren't on the list, and the duplicates, in that order.
Duplicates count as envelopes, and don't keep a tray from closing.

## Commands

| Command | What it does |
|-|-|
| `init FOLDER` | Sets up the records. Use one folder for all of an election's scanners |
| `scan FOLDER TRAY` | Records or resumes a tray, until the input ends or Ctrl-C |
| `close FOLDER TRAY HAND-COUNT` | Commits the list if the count is right, and prints its receipt |
| `restart FOLDER TRAY` | Empties an open tray's list, so that all of it can be fed again |
| `key FOLDER TRAY NUMBER CODE` | Replaces an envelope's barcode |
| `insert FOLDER TRAY NUMBER CODE` | Adds an envelope as NUMBER, up to one past the end |
| `remove FOLDER TRAY FIRST LAST` | Removes scans that have no envelopes behind them |
| `pull FOLDER TRAY NUMBER` | Takes a real envelope off the list |
| `undo FOLDER TRAY` | Takes back the tray's last `key`, `insert`, `remove` or `pull` |
| `corrections FOLDER TRAY` | Prints a tray's corrections and restarts, oldest first |
| `list FOLDER TRAY` | Prints a tray's envelopes in order |
| `duplicates FOLDER` | Prints the duplicates in all the trays |
| `status FOLDER` | Prints each tray's counts |

The exit code is 1 if a request was refused, or if a scan ended in the middle of a line or with
scans that were still held. It's 2 for a wrong command line or trouble with the files.

## Using a real scanner

`scan` reads standard input, or the serial port or named pipe given by `--scanner PATH`. Set a port
up first, with `stty`'s `raw -echo` and the scanner's speed. Each line is a barcode, or `?` or
`NOREAD` for an unreadable envelope. Press Ctrl-C when the tray is done.

**After a jam, send the line `JAM`** (a card with that barcode will do), and only then feed the
handful. After a crash, start `scan` again. An empty tray has no overlap to find, so feed it from
its first envelope.

**Send `JAM` at every start too, even for an empty tray,** since a port or a pipe may still hold
older scans. With `--scanner`, whatever kind of file it names, or with a terminal or a serial port
on standard input, `scan` counts nothing until that first `JAM`. It shows each earlier scan as
`held`, with its flags, and prints `not counting: send JAM first` after the first of them. They're
never lined up, and never fill in an unreadable envelope.

## How a refeed is lined up

`scan` lays the start of the refeed against the end of the list, trying every length of overlap. An
envelope *matches* if it gave the same barcode both times, and *conflicts* if it gave two different
ones. One that was unreadable either time does neither.

A refeed is accepted when the longest overlap without a conflict has at least two matches, and no
shorter overlap without a conflict has even one. That's judged once the refeed has reached the end
of that overlap. Otherwise `scan` prints `UNSURE`, says what to do next, and counts nothing until
the next `JAM`.

The envelope that `scan` says to back up to is usually the third from the end. It's further back
when unreadable envelopes or twins could make that refeed ambiguous, and if no envelope will do,
`scan` says to restart the tray. After `UNSURE` it asks for a longer refeed. If no longer one will
do, it says to back up to `exactly` the envelope that a fresh `JAM` would name, and to restart only
if that keeps failing. The advice is sure rather than short, so after a run of 20 unreadable
envelopes it goes back by more than 20. It's only advice, and any refeed that meets the rule is
accepted.

## Correcting a tray

Staff can correct an open tray's list by hand. Each correction or restart goes on the tray's
**record**, which `corrections` and the receipt both print. First stop the tray's scan, and find the
numbers with `list`. When a refeed doesn't match, `scan` also shows the last five saved envelopes.

| Mishap | Mend |
|-|-|
| A torn, unreadable or misread barcode | `key` it |
| An envelope that the scanner missed | `insert` it |
| A double read, or a handful counted twice after a forgotten `JAM` | `remove` the extra scans |
| A real envelope that's taken out, such as a duplicate | `pull` it |
| A slip in the last correction, such as the wrong number or range | `undo` it |
| A list that's too far gone, or too little to line up with | `restart`, and feed the whole tray |

Later envelopes are renumbered. Refeeds, advice and the hand count then go by the corrected list.
CODE is read like a scanner's line, so `NOREAD` and `'?'` (quoted, for the shell) mean unreadable.
It can't be `JAM`, blank, or anything but printable ASCII. A correction is refused, and records
nothing, if the tray is unknown, closed or being scanned, a number is out of range, FIRST is after
LAST, or it keys what's already there.

A barcode that was typed, replaced, removed or pulled stays seen in its tray. A removed or replaced
scan is no longer a copy, so removing a double read clears its flag. A pulled envelope stays a copy,
even after `restart`, and a `DUPLICATE` line gives it as `tray T1 (pulled)`.

`undo` gives a keyed envelope back what it had, takes an inserted one off the list, or returns
removed or pulled ones to their old numbers. An inserted one is then no longer a copy, and one that
returns no longer counts as pulled. Envelopes that were scanned since stay on the list, in order,
and every barcode stays seen. The record keeps the first correction's lines, and adds each again
after `undid `. There's only one step back: if the record is empty, or ends with a restart or an
undo, there's `nothing to undo`.

`undo` is refused, with `scanned since`, once later scans rest on the correction:

- for a `remove` or `pull`, if `scan` has counted an envelope at the first number that it named, or
  has lined up one refeed that covers the envelopes on both sides of the gap;
- for a `key` or `insert`, if a lined-up refeed has covered that envelope.

Only positions matter, readable or not, and held scans prevent nothing. Mend the list with another
correction instead.

**After any failure, look at `corrections` before you repeat a command,** since the same number may
now name another envelope. It syncs the records to the disk first, and warns if it can't, as for a
user who may only read them.

## The journal

The records are one text file, FOLDER/journal, with a checksum on each line. Scans are synced to it
before they're shown. Several scanners can share it, and each holds a lock on its tray and its
device. Every command but `init` reads all of it, which takes up to about two seconds and 280 MB for
a million envelopes, or 330 MB if they were all removed and returned.

Runs take turns at the journal, however busy a scanner is. A turn usually takes one or two syncs,
and a waiting run can expect each other one to go first once or twice. With syncs of 250 ms, a scan
of one envelope takes about 2.5 seconds beside a scanner that's never idle, and 9 beside four.

## Older builds

Update all the scanners that share a folder together. A build from before corrections reports a
journal that has one as damaged, and a build from before `undo` does the same for an undo. Older
builds also don't take turns, so a busy one can keep the others waiting.

This build reads all of their journals. An undo that an older build recorded stands, even if it
would now be refused with `scanned since`.

## Limits

### Scanners

- Standard input that isn't a terminal or a serial port needs no `JAM`, so that scripts work. Older
  scans that are waiting in it are taken for new ones, and can be counted twice. **So give a live
  named pipe by `--scanner`,** and not by `<` or through `cat`.
- A `JAM` that was left waiting looks like the operator's, so the old scans behind it are counted or
  lined up. Send a new one all the same, and do as `scan` then says.
- Half a line joins the next one, so it spoils a `JAM`, which has to be sent again. Before a
  scanner's first `JAM`, the joined line is only held. In mid-tray it can be counted as an envelope,
  and so can the refeed behind it.
- Barcodes that a scanner frames by STX and ETX are unreadable, so they get no flags.
- A port that's set to `min 0 time 0` ends a scan at its first pause.
- The lock on a device holds within one folder only, and doesn't see through `/dev/tty` to the
  terminal behind it. In those cases two scans can read one device.

### Refeeds

- No scan can tell a rescan from a twin that sits where the rescan would. A refeed that shares no
  readable envelope with the saved list, but has twins of two of its last envelopes in just the same
  places, is taken for a rescan. The list is then short, and won't close against a true hand count.
- A refeed that's out of order can close with a wrong list. If `P Q R` is saved, and a new
  unreadable envelope slips ahead of `R`, then `P Q ? R S` is listed as `P Q R R S`.
- The advice says "or earlier", but backing up as far as a twin of one of the last envelopes can
  make the refeed ambiguous, as feeding all of `A X B A` does. Nothing is miscounted, and `scan`
  says what to do next.
- A long run of unreadable or identical envelopes is slow to line up, and the other scanners wait
  meanwhile. A run of 40,000 takes a few seconds.

### Corrections and flags

- A correction can be saved though its command exits with 2, so look at `corrections` after any
  failure.
- Nothing can tell that `remove` or `key` was used on a real twin, which clears its flag in that
  tray. The receipt still shows the correction.
- `restart` can clear a real twin's flag too, if one of the two isn't read again. The receipt then
  needn't name that barcode.
- A barcode that was keyed by mistake stays seen after `undo`, and can flag another tray. In the
  same way, staff may get a flag for an envelope that only moved between trays.
- A pulled envelope that's put back by a scan or `insert` looks like a twin, so it's flagged. Use
  `undo`, if the pull was the tray's last correction.
- Two pairs of twins that are equally far apart can fool `undo`. Save `X Y Z A B A B`, `remove 4 5`
  by mistake, and refeed `A B A B`. That lines up beyond the gap, so an `undo` is still taken, and
  lists 9 envelopes for 7. They're flagged, and won't close against a true hand count.

### Files

- **Damage at the journal's end can lose any number of trays,** with their flags, or reopen a closed
  one. A last line that's cut short or has zeros in it can't be told from a power cut's, however
  long it is, so it doesn't stop the program. Every command that reads the journal ignores it, and
  the next change drops it. Each says so on standard error, with the number of bytes and
  `records may be missing`, so then check `status` against the trays. **A cut at a line's end gets
  no warning.** Any other damage stops every command that reads the journal, with the line's number.
- A journal mustn't be shared by a hard link, or moved during a scan.
- A second user needs to be able to write FOLDER/locks/, as well as the folder and the journal.
  Scans from pipes leave empty folders in locks/.

## What's proved

`stet prove` shows that the rules below hold for every input. They're proved of the parts that
decide: the recorder, which takes one scan at a time, and the trays' records. Much of what feeds
those parts, and prints their answers, is only tested. The next section lists it.

**Counted once.**

- `scan` accepts a refeed only under the rule in "How a refeed is lined up", judged against the list
  that the tray has at that moment. The recorder holds the refeed's scans uncounted until then, and
  always accepts one that meets the rule when it's judged.
- An accepted refeed adds just the envelopes after the overlap, and changes no saved barcode.
- Before it reads anything, `scan` starts the recorder as if there had just been a jam, or else has
  it wait for the first `JAM`.
- With `--scanner`, or a terminal on standard input, every scan before the first `JAM` is only held.
  Those scans change neither the list nor how the feed after that `JAM` is judged.

The next three rules suppose that the tray is fed properly. The envelopes keep their order, and each
pass scans them one by one, with none missed or read twice. Each pass begins with a `JAM`, or at the
start of input that needs none. An empty tray is fed from its first envelope. A barcode is read
correctly or not at all, and any correction leaves the list right.

- However often it jams, the list is the start of the real tray, with each envelope once. While the
  recorder is counting, the list ends at the last envelope fed. The exception is a tray with two
  pairs of true duplicates that are equally far apart. Even there, an accepted overlap is the true
  one if any refed envelope was read both times.
- Whatever the duplicates, a refeed never makes a correct list too long. It stays correct, or comes
  out too short.
- An operator who backs up to the advised envelope, and gets clean reads, is lined up at the last
  saved envelope, whatever is on the unreadable ones. So is one who backs up further, unless two of
  the envelopes that are fed again have the same barcode.

**Always flagged.**

- A tray remembers each barcode that was recorded for it, even after a restart or a correction.
- The duplicates are exactly the barcodes that were seen in two trays, or have two copies in one,
  listed or pulled. `duplicates` has a `DUPLICATE` line for each, and a receipt has one for each
  that its tray saw.
- The places that are found for a duplicate are exactly the envelopes that list it, its pulled
  copies, and the trays that saw it but have neither.
- Nothing clears the flag of a barcode seen in two trays, and pulling clears no flag at all. Two
  copies in one tray are less safe: `key`, `remove`, `undo` or `restart` can drop a copy, and with
  it the flag.
- When `scan` records a barcode that it knows was seen in another tray, what it prints flags that
  barcode, whether it's counted, held or ends a refeed. A barcode that's in no other tray, and has
  at most one copy in this one, is labeled with no flag.

**Corrections.**

- An open tray takes a `key`, `insert`, `remove` or `pull` exactly when its numbers fit the list,
  and it doesn't key what's already there. It takes a new `undo` exactly when its record ends with
  one of those four, and that hasn't been scanned since, under the rule in "Correcting a tray". A
  correction that's refused changes nothing.
- A correction makes just the change that was asked for. The other envelopes keep their barcodes and
  their order.
- Undoing a correction straight away leaves the list, and each barcode's copies and pulled copies,
  exactly as they were before it.
- A later `undo` keeps the envelopes that were added since, in order.
- Suppose that the list was right before a slip, and the real envelopes are then fed properly. After
  each scan that's counted or lined up, an `undo` is either refused, or leaves the start of the real
  tray, with each envelope once and every barcode that those scans read. The exception is again two
  pairs of true duplicates that are equally far apart. This is proved a scan at a time, and whole
  runs of them are only tested.
- Each correction adds one entry to its tray's record, with the number and the old and new barcodes.
  An undo's entry repeats the one that it takes back. A restart adds one too, and nothing else
  changes the record. A receipt has every entry's lines, oldest first.

**Closing and saving.**

- An open tray closes exactly when its readable and unreadable envelopes add up to the hand count.
  `close` makes a receipt only for a tray that's closed at the count it was given, and succeeds only
  if it prints it. A closed tray refuses every change, and a change to one tray alters no other.
- Each change goes to the journal once, as one record, with all that's needed to make it again.
- `scan` waits for a successful sync before it shows a scan, and so does `close` before its receipt,
  and a correction before it prints.
- A command takes a tray's lock before it changes that tray.

## What's only tested

`stet test --scripts` tries the rules below on examples and on random inputs, but they aren't
proved.

- The scanner's lines are read correctly, and each is handed to the recorder once and in order.
- `scan` doesn't lose track of a jam between one line and the next, including the jam at its start.
  A slip there could count a refeed twice.
- A correction's numbers and CODE are read correctly. `key` and `insert` print their flags, and
  `undo` prints none.
- Standard input that isn't a terminal or a serial port needs no `JAM`.
- The rest of what's printed is right. That covers the numbers, which line a flag is on, the places
  on a `DUPLICATE` line, the lines for each correction, and that a receipt has no extra lines.
- The exit codes are right, and the other commands call the proved parts as they should.
- `scan` prints the advice that it worked out. After `UNSURE` it asks for a longer overlap than any
  that fitted, or else for the one that a `JAM` would.
- The advice stays near the end of the list, in the examples that were tried.
- A restart alone is advised only when no envelope with a barcode of its own is sure to work. This
  is tried on random refeeds, and on every list of up to five envelopes over three barcodes.
- Every command that reads the journal warns of an unfinished end, and never of a sound one.
- Runs get their turns on a slow disk, even if a waiting run is killed or suspended.
- A journal line reads back as it was written, each run catches up with the others' lines, and the
  locks keep other runs out.
- Synced scans survive simulated kills, power cuts, disk failures and concurrent runs. Under the
  same faults, a correction is saved whole or not at all, and lasts once its command has shown it,
  or `corrections` has with no warning.

The tests in src/scenes/ run whole commands on a simulated machine, with a file for each subject.
One runs three recorders through random jams, kills, restarts and waiting scans, and compares their
scan lines and receipts with a model that knows the real envelopes. Another compares random
corrections, and undos before and after more scans, with that model. A third compares undos of
random slips with the real tray.

The scripts in test/ run the built program with a pseudo-terminal, named pipes, real signals, a
removed lock, four scanners at once, syncs slowed by `strace` and a million envelopes. No real
scanner, slow disk, power cut or second user has been tried.

## What's checked as it runs

A command that reads the journal checks each line's checksum, and that the tray accepts the line's
events. `scan` also checks at every turn that no other run has changed its tray, and stops if one
has. The proof that a refeed is judged against the current list rests on that check.
