# Notes

## Rules that must always hold
1. An envelope that's fed again is counted once. In a properly fed tray, `undo` never lists it
   twice, and never drops or overwrites what a later scan counted or lined up. The exception is a
   tray with two pairs of true duplicates that are equally far apart. They can line a refeed up in
   the wrong place, and an `undo` that they have fooled is still taken.
2. A barcode that was seen in another tray is always flagged, even while it's held, and no
   correction clears that flag. A barcode with two copies in one tray is always flagged too. Pulling
   clears no flag at all, and a rescan alone is never flagged.
3. An ambiguous overlap is never resolved by guessing. The operator is asked for a longer one, or
   else an exact one or a restart, and nothing is counted meanwhile.
4. An operator who backs up to the advised envelope, sends `JAM` and gets clean reads is lined up.
5. Whatever a scanner sent before its first `JAM`, the tray's list is the same as if it had sent
   nothing. A scanner is `--scanner PATH`, or a terminal or a serial port on standard input.
6. A tray closes only when its readable and unreadable envelopes add up to the hand count, and its
   list never changes after that.
7. Whatever was shown as counted, closed or corrected survives a crash or a power cut. The one
   exception is what `corrections` prints with its warning that it couldn't sync.
8. A correction happens whole or not at all, and the envelopes that it doesn't name keep their
   barcodes and their order. No list changes by hand without an entry that's on all of its tray's
   receipts, and that goes for a restart too. An undo counts as a correction in all these rules.
9. Undoing a correction straight away leaves the list and the pulled copies exactly as they were
   before it.
10. No command passes over part of the journal silently, and a sound journal never warns.
11. No busy scanner keeps another command waiting indefinitely, and killing a waiting run holds
    nobody up.

## Other rules
- A line ends with CR, LF or both. Blank lines and the spaces around a barcode are ignored.
- A barcode is printable ASCII, and its case matters. Any other line is an unreadable envelope.
  `JAM` and `NOREAD` are never barcodes, in any case.
- A last line with no ending may be half of a barcode, so it's reported and not recorded.
- A tray's name has only letters, digits, `-` and `_`, and any number of trays may be open.
- A tray is created by its first envelope, even one that's unreadable or only held. A `scan` that
  reads no envelope prints a tally, but creates no tray.
- A tray can be closed after a refeed that wasn't lined up, if its saved list meets the hand count.
- Closing a tray again with the same count prints its receipt again, with any newer duplicates.
- A tray can't be closed or restarted while it's being scanned. If its lock is removed and another
  run does change it, `scan` stops at its next line with exit code 2, and records nothing more.
- The spaces around a typed CODE are ignored, but a tab or a line ending anywhere in it is a wrong
  command line. So is a number that's too large for a signed 64-bit integer.
- Keying `?` on an unreadable envelope is refused, as keying what's already there.
- Ctrl-C, SIGTERM or SIGHUP saves the scans that have been read, prints the tally, and ends `scan`
  by that signal. If saving takes over 5 seconds, it ends without them.
- A `JAM` gives up the scans held before it, so a scan that ends right after one exits with 0.
- A run that's suspended while it writes the journal holds up all the others until it goes on or
  ends. One that's suspended while it waits adds up to a third of a second to each of their turns,
  and they then go in no set order.
- A sync that fails or is killed leaves a file named `syncing.N` in the folder. The next change or
  `corrections` then replaces the journal with a fresh copy, and needs room for it.
