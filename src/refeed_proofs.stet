// Each function here plays a whole refeed through `handle`, so that its claims cover all of it. The
// program never calls them.
part of scanning

import ./align
import ./overlap_rules {
  can_mimic_rescan, certain_from_sure_start, has_duplicate_in, is_clean_refeed, is_pass,
  is_possible, true_without_mimics,
}
import ./scans { Scan }

// `real` is what's printed on the tray's envelopes, and `pass` scans them from index `start`. What
// this claims of the list is what it requires, so it holds after any number of jams.
pub fn refeed_counts_each_once(
  real: [Barcode],
  start: Size,
  pass: [Scan],
  edit mode: Mode,
  edit draft: Draft,
) {
  spec saved = (old draft).tray().scans
  proved require not draft.tray().is_closed() and is_pass(draft.tray().scans, real, 0)
  proved require is_pass(pass, real, start) and not can_mimic_rescan(real)
  proved require start == 0 or not draft.tray().scans.is_empty()
  claim succeeds and not draft.tray().is_closed() and is_pass(draft.tray().scans, real, 0)
  claim draft.tray().scans.size == if mode is :counting { start + pass.size } else { saved.size }

  _ = handle(:jam, edit mode, edit draft)
  for at, scan in pass {
    invariant not draft.tray().is_closed() and is_pass(draft.tray().scans, real, 0)
    invariant draft.tray().scans.size == if mode is :counting { start + at } else { saved.size }
    invariant mode.is_current(draft.tray().scans)
    invariant if mode is :aligning(refeed) { refeed.fed == pass[..at] }

    spec list = draft.tray().scans
    prove pass[..at] + [scan] == pass[..at + 1]
    prove every overlap in 0..list.size + 1 {
      if is_certain(list, pass[..at + 1], overlap) { overlap == list.size - start }
    } by {
      true_without_mimics(real, list, pass[..at + 1], start, overlap)
    }

    _ = handle(:envelope(scan), edit mode, edit draft)
  }
}

// Duplicates that mimic a rescan can only leave the list short, which the hand count shows. If the
// list has the right size, it's right.
pub fn refeed_counts_none_twice(
  real: [Barcode],
  start: Size,
  pass: [Scan],
  edit mode: Mode,
  edit draft: Draft,
) {
  spec saved = (old draft).tray().scans
  proved require not draft.tray().is_closed() and is_pass(draft.tray().scans, real, 0)
  proved require is_pass(pass, real, start)
  claim succeeds
    and if mode is :counting {
      is_right_or_short(draft.tray().scans, real, start + pass.size)
    } else {
      draft.tray().scans == saved
    }

  _ = handle(:jam, edit mode, edit draft)
  for at, scan in pass {
    invariant not draft.tray().is_closed() and mode.is_current(draft.tray().scans)
    invariant if mode is :aligning(refeed) { refeed.fed == pass[..at] }
    invariant if mode is :counting {
      is_right_or_short(draft.tray().scans, real, start + at)
    } else {
      draft.tray().scans == saved
    }

    prove pass[..at] + [scan] == pass[..at + 1]
    prove if start <= saved.size { is_possible(saved, pass[..at + 1], saved.size - start) }
    _ = handle(:envelope(scan), edit mode, edit draft)
  }
}

spec fn is_right_or_short(list: [Scan], real: [Barcode], count: Int) -> Bool {
  list.size < count or (list.size == count and is_pass(list, real, 0))
}

// An operator who backs up as advised, and gets clean reads, is lined up at the last saved
// envelope.
pub fn advised_refeed_lines_up(
  real: [Barcode],
  reach: Size,
  start: Size,
  pass: [Scan],
  edit mode: Mode,
  edit draft: Draft,
) {
  spec saved = (old draft).tray().scans
  proved require not draft.tray().is_closed() and is_pass(draft.tray().scans, real, 0)
  proved require is_clean_refeed(pass, draft.tray().scans, real, start)
  proved require align.suggest_start(draft.tray().scans, reach) is some(advised)
    and (start == advised
      or (start < advised and not has_duplicate_in(real, start, start + pass.size)))
  claim succeeds and mode is :counting and draft.tray().scans == saved[..start] + pass

  spec sure = align.suggest_start(saved, reach) else 0
  proof certain_from_sure_start(real, saved, pass, sure, start)
  _ = handle(:jam, edit mode, edit draft)
  for at, scan in pass {
    invariant not draft.tray().is_closed()
    invariant if at < pass.size {
      draft.tray().scans == saved
        and mode is :aligning(refeed)
        and refeed.saved == saved
        and refeed.fed == pass[..at]
    } else {
      mode is :counting and draft.tray().scans == saved[..start] + pass
    }

    // The true overlap keeps the recorder waiting until the last scan, and is then the only certain
    // one.
    prove pass[..at] + [scan] == pass[..at + 1]
    prove if at + 1 == pass.size { pass[..at] + [scan] == pass }
    prove is_possible(saved, pass[..at + 1], pass.size)
    prove is_certain(saved, pass, pass.size)
    prove every overlap in 0..saved.size + 1 {
      if is_certain(saved, pass, overlap) { overlap == pass.size }
    }

    _ = handle(:envelope(scan), edit mode, edit draft)
    prove if at + 1 < pass.size { mode is :aligning(_) } else { mode is :counting }
    prove if mode is :aligning(refeed) { refeed.fed == pass[..at] + [scan] }
    prove if at + 1 == pass.size {
      draft.tray().scans.size == saved.size
        and (every i in 0..start { draft.tray().scans[i] == saved[i] })
        and every i in 0..pass.size { draft.tray().scans[start + i] == pass[i] }
    }
  }
}
