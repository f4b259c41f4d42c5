# Notes

## Open questions
- **Should a `JAM` that was left waiting count as the first?** It does, since it looks just like the
  operator's. The old scans behind it are then counted or lined up. So the operator still has to
  send `JAM` at every start, and nothing enforces it in that case: if `JAM A B` is waiting and an
  empty tray is fed with no new `JAM`, A and B are counted twice. The alternative is a `JAM` that
  differs at each start, which a card can't give.

## Rules that must always hold
1. An envelope that's fed again is counted once.
2. A barcode that was seen in another tray is always flagged, even while it's held, and so is one
   that's twice on the same tray's list. A rescan alone is never flagged.
3. An ambiguous overlap is never resolved by guessing. The operator is asked for a longer one, and
   nothing is counted meanwhile.
4. A tray closes only when its readable and unreadable envelopes add up to the hand count.
5. A closed tray's list never changes.
6. What `scan` has shown as counted, or `close` as closed, survives a crash or a power cut.
7. An operator who backs up to the advised envelope, sends `JAM` and gets clean reads is lined up.
8. Whatever a scanner sent before its first `JAM`, the tray's list is the same as if it had sent
   nothing. A scanner is `--scanner PATH`, or a terminal or a serial port on standard input.

## Other rules
- A line ends with CR, LF or both. Blank lines and the spaces around a barcode are ignored.
- A barcode is printable ASCII, and its case matters. Any other line is an unreadable envelope.
  `JAM` and `NOREAD` are never barcodes, in any case.
- A last line with no ending may be half of a barcode, so it's reported and not recorded.
- Half a line that was left waiting joins the next, so it spoils a `JAM`. The joined line is held,
  and `JAM` has to be sent again.
- A tray's name has only letters, digits, `-` and `_`. Its first scan creates it, even if that's
  only held, and any number of trays may be open.
- A tray with nothing saved has no overlap to find, so it's fed from its first envelope.
- A rescan supplies a barcode that the first pass missed. An unreadable rescan erases nothing.
- Duplicates are counted as envelopes, and don't keep a tray from closing.
- A tray can be closed after a refeed that wasn't lined up, if its saved list meets the hand count.
  The receipt names each barcode that was seen in the tray but isn't on its list.
- Closing a tray again with the same count prints its receipt again, with any newer duplicates.
- A tray can't be closed or restarted while it's being scanned. If its lock is removed and another
  run does change it, `scan` stops at its next line with exit code 2, and records nothing more.
- Ctrl-C, SIGTERM or SIGHUP saves the scans that have been read, prints the tally, and ends `scan`
  by that signal. If saving takes over 5 seconds, it ends without them.
- A `JAM` gives up the scans held before it, so a scan that ends right after one exits with 0.
- A run that's suspended while it writes the journal holds up all the others until it goes on or
  ends.
- A sync that fails or is killed leaves a file named `syncing.N` in the folder. The next change then
  replaces the journal with a fresh copy, and needs room for it. So whoever makes changes has to be
  able to write the folder, as well as the journal.
