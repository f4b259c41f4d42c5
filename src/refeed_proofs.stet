// Each function here plays a whole refeed through `handle`, so that its claims cover all of it. The
// program never calls them.
part of scanning

import ./overlap_rules { can_mimic_rescan, is_pass, true_without_mimics }
import ./scans { Scan }

// `real` is what's printed on the tray's envelopes, and `pass` scans them from index `start`. What
// this claims of the list is what it requires, so it holds after any number of jams.
pub fn refeed_counts_each_once(
  real: [Barcode],
  start: Size,
  pass: [Scan],
  edit mode: Mode,
  edit draft: Draft,
) {
  spec saved = (old draft).tray().scans
  proved require not draft.tray().is_closed() and is_pass(draft.tray().scans, real, 0)
  proved require is_pass(pass, real, start) and not can_mimic_rescan(real)
  proved require start == 0 or not draft.tray().scans.is_empty()
  claim succeeds and not draft.tray().is_closed() and is_pass(draft.tray().scans, real, 0)
  claim draft.tray().scans.size == if mode is :counting { start + pass.size } else { saved.size }

  _ = handle(:jam, edit mode, edit draft)
  for at, scan in pass {
    invariant not draft.tray().is_closed() and is_pass(draft.tray().scans, real, 0)
    invariant draft.tray().scans.size == if mode is :counting { start + at } else { saved.size }
    invariant mode.is_current(draft.tray().scans)
    invariant if mode is :aligning(refeed) { refeed.fed == pass[..at] }

    spec list = draft.tray().scans
    prove pass[..at] + [scan] == pass[..at + 1]
    prove every overlap in 0..list.size + 1 {
      if is_certain(list, pass[..at + 1], overlap) { overlap == list.size - start }
    } by {
      true_without_mimics(real, list, pass[..at + 1], start, overlap)
    }

    _ = handle(:envelope(scan), edit mode, edit draft)
  }
}
