# Notes

## Open questions
- **How much overlap is enough?** No scan can tell a rescan from a true duplicate that sits where
  the rescan would. We take two barcodes that match in place as enough, if no other overlap matches
  even one. So a refeed that shares no readable envelope with the saved list, but has true
  duplicates of two of its last envelopes in just the same places, is taken for a rescan. The tray's
  count is then off, and it won't close against a true hand count.
- **Does a scan that was never counted still count as "seen"?** We say yes. A barcode from a refeed
  that couldn't be lined up, or from before a tray was restarted, still flags that barcode in other
  trays. Staff may get a flag for an envelope that only moved.

## Rules that must always hold
1. An envelope that's fed again is counted once.
2. A barcode that was seen in another tray is always flagged, and so is one that's on two envelopes
   of the same tray. A rescan alone is never flagged.
3. An ambiguous overlap is never resolved by guessing. The operator is asked for a longer one, and
   nothing is counted meanwhile.
4. A tray closes only when its readable and unreadable envelopes add up to the hand count.
5. A closed tray's list never changes.
6. What the operator has been shown as recorded survives a crash or a power cut.
