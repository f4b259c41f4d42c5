# Notes

## Open questions
- **Should `undo` also refuse when twins have lined a refeed up in the wrong place?** Save
  `X Y Z A B A B`, `remove 4 5` by mistake, and refeed `A B A B`. That lines up beyond the gap, so
  by position nothing prevents an `undo`, which lists 9 for 7. The records are just those of a real
  tray of 9, and the ticket has every other undo work as before, so it's taken. It needs two pairs
  of true duplicates that are equally far apart, which rule 1 already can't cover. The flags and the
  hand count show it.

## Rules that must always hold
1. An envelope that's fed again is counted once. In a properly fed tray, `undo` never lists it
   twice, and never drops or overwrites what a later scan counted or lined up.
2. A barcode that was seen in another tray is always flagged, even while it's held, and so is one
   with two copies in one tray. A copy is an envelope that's on the list or was pulled from it, even
   before a restart. One whose pull was undone no longer counts as pulled. A rescan alone is never
   flagged.
3. An ambiguous overlap is never resolved by guessing. The operator is asked for a longer one, or
   else an exact one or a restart, and nothing is counted meanwhile.
4. A tray closes only when its readable and unreadable envelopes add up to the hand count.
5. A closed tray's list never changes.
6. What `scan` has shown as counted, or `close` as closed, survives a crash or a power cut.
7. An operator who backs up to the advised envelope, sends `JAM` and gets clean reads is lined up.
8. Whatever a scanner sent before its first `JAM`, the tray's list is the same as if it had sent
   nothing. A scanner is `--scanner PATH`, or a terminal or a serial port on standard input.
9. Every correction that was shown survives a crash or a power cut, and is on all its tray's
   receipts. No list changes by hand without that record, and a restart is on it too. An undo is a
   correction, here and below. The one exception is what `corrections` prints with its warning that
   it couldn't sync, which may not survive.
10. A correction happens whole or not at all, and the envelopes that it doesn't name keep their
    barcodes and their order.
11. No correction clears the flag of a barcode seen in two trays, and pulling clears no flag at all.
12. Undoing a correction straight away leaves the list and the pulled copies exactly as they were
    before it.
13. No command passes over part of the journal silently, and a sound journal never warns.
14. No busy scanner keeps another command waiting indefinitely, and killing a waiting run holds
    nobody up.

## Other rules
- A line ends with CR, LF or both. Blank lines and the spaces around a barcode are ignored.
- A barcode is printable ASCII, and its case matters. Any other line is an unreadable envelope.
  `JAM` and `NOREAD` are never barcodes, in any case.
- A last line with no ending may be half of a barcode, so it's reported and not recorded.
- Half a line that was left waiting joins the next, so it spoils a `JAM`. The joined line is held,
  and `JAM` has to be sent again.
- A tray's name has only letters, digits, `-` and `_`. Its first scan creates it, even if that's
  only held, and any number of trays may be open.
- A tray with nothing saved has no overlap to find, so it's fed from its first envelope.
- A rescan supplies a barcode that the first pass missed. An unreadable rescan erases nothing.
- Duplicates are counted as envelopes, and don't keep a tray from closing.
- A tray can be closed after a refeed that wasn't lined up, if its saved list meets the hand count.
  The receipt names each barcode that was seen in the tray but isn't on its list.
- Closing a tray again with the same count prints its receipt again, with any newer duplicates.
- A tray can't be closed, restarted or corrected while it's being scanned. If its lock is removed
  and another run does change it, `scan` stops at its next line with exit code 2, and records
  nothing more.
- The spaces around a typed CODE are ignored, but a tab or a line ending anywhere in it is a wrong
  command line. So is a number that's too large for a signed 64-bit integer.
- A barcode can be keyed as unreadable. Keying `?` on an unreadable envelope is keying what's
  already there.
- Ctrl-C, SIGTERM or SIGHUP saves the scans that have been read, prints the tally, and ends `scan`
  by that signal. If saving takes over 5 seconds, it ends without them.
- A `JAM` gives up the scans held before it, so a scan that ends right after one exits with 0.
- A run that's suspended while it writes the journal holds up all the others until it goes on or
  ends. One that's suspended while it waits adds up to a third of a second to each of their turns,
  and they then go in no set order.
- A sync that fails or is killed leaves a file named `syncing.N` in the folder. The next change or
  `corrections` then replaces the journal with a fresh copy, and needs room for it. So whoever makes
  changes has to be able to write the folder, as well as the journal.
- A command that changes the records warns of an unfinished end twice: when it reads the journal and
  ignores that end, and when it drops it. `init` reads nothing, so it doesn't warn.
