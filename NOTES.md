# Notes

## Open questions
- **How much overlap is enough?** No scan can tell a rescan from a true duplicate that sits where
  the rescan would. We take two barcodes that match in place as enough, if no longer overlap fits
  and no shorter one has a match. So a refeed that shares no readable envelope with the saved list,
  but has true duplicates of two of its last envelopes in just the same places, is taken for a
  rescan. The list is then short, and won't close against a true hand count. The alternative is to
  ask for more matches, which makes that rarer and each refeed longer.
- **Does a scan that was never counted still count as "seen"?** We say yes. A barcode from a refeed
  that couldn't be lined up, or from before a tray was restarted, still flags that barcode in other
  trays. Staff may get a flag for an envelope that only moved.
- **Should the advice be sure, or short?** We say sure: it has to work even if the tray has no more
  envelopes, or an unreadable one hides a duplicate. So after a run of 20 unreadable envelopes
  anywhere in a tray, the operator is asked to back up by more than 20, and `A ? B` is restarted,
  though a shorter refeed would usually have lined up.
- **Should the advice still say "or earlier"?** We kept it. But backing up further, to a true
  duplicate of one of the last envelopes, can make the refeed ambiguous, as feeding all of `A X B A`
  does. Nothing is miscounted, and the operator is told what to do next.
- **Should a start require `JAM`?** It only asks for one, so that a file of scans needs none. But a
  port or a pipe that something else holds open keeps scans from before the start. If the operator
  skips the `JAM`, one of those can be listed in place of an unreadable envelope, and on an empty
  tray they're counted. Both show on the screen. The alternative is to hold everything until a
  `JAM`.
- **Should staff be able to correct a list?** They can only restart it. If a jam reads the last
  envelope twice, or reads a wrong barcode, no refeed will match, and `scan` keeps asking for one.
- **Should zeros at the journal's end stop the program?** They don't, since a power cut leaves those
  and the center has to carry on. But a disk that zeroes or cuts off saved lines at the end can look
  the same, and that could reopen a closed tray. The alternative is for staff to approve each
  repair.

## Rules that must always hold
1. An envelope that's fed again is counted once.
2. A barcode that was seen in another tray is always flagged, and so is one that's twice on the
   same tray's list. A rescan alone is never flagged.
3. An ambiguous overlap is never resolved by guessing. The operator is asked for a longer one, and
   nothing is counted meanwhile.
4. A tray closes only when its readable and unreadable envelopes add up to the hand count.
5. A closed tray's list never changes.
6. What `scan` has shown as counted, or `close` as closed, survives a crash or a power cut.
7. An operator who backs up to the advised envelope, sends `JAM` and gets clean reads is lined up.

## Other rules
- A line ends with CR, LF or both. Blank lines and the spaces around a barcode are ignored.
- A barcode is printable ASCII, and its case matters. Any other line is an unreadable envelope.
  `JAM` and `NOREAD` are never barcodes, in any case.
- A last line with no ending may be half of a barcode, so it's reported and not recorded.
- A tray's name has only letters, digits, `-` and `_`. Its first scan creates it, and any number of
  trays may be open.
- A tray with nothing saved has no overlap to find, so it's fed from its first envelope.
- A rescan supplies a barcode that the first pass missed. An unreadable rescan erases nothing.
- Duplicates are counted as envelopes, and don't keep a tray from closing.
- A tray can be closed after a refeed that wasn't lined up, if its saved list meets the hand count.
  The receipt names each barcode that was seen in the tray but isn't on its list.
- Closing a tray again with the same count prints its receipt again, with any newer duplicates.
- A tray can't be closed or restarted while it's being scanned. If its lock is removed and another
  run does change it, `scan` stops at its next line with exit code 2, and records nothing more.
- Ctrl-C, SIGTERM or SIGHUP saves the scans that have been read, prints the tally, and ends `scan`
  by that signal. If saving takes over 5 seconds, it ends without them.
- A `JAM` gives up the refeed before it, so a scan that ends right after one exits with 0.
- A run that's suspended while it writes the journal holds up all the others until it goes on or
  ends.
- A last journal line that's cut short, or has zeros in it, is dropped with a message at the next
  change. Any other damage stops every command that reads the journal, with the line's number.
- A sync that fails or is killed leaves a file named `syncing.N` in the folder. The next change then
  replaces the journal with a fresh copy, and needs room for it. So whoever makes changes has to be
  able to write the folder, as well as the journal.
