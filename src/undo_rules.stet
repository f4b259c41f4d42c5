// Why an undo that's still allowed does no harm, however the tray has been fed since its
// correction. Nothing here runs. `real` is what's printed on the tray's envelopes.
import ./overlap_rules {
  can_mimic_rescan, has_two_matches, is_certain, is_pass, true_without_mimics,
}
import ./scans { Barcode, Scan }
import ./trays { Correction, Tray }

// Undoing a correction straight away leaves the list and the copies as they were before it.
pub proof fn undo_restores(was: Tray, correction: Correction, corrected: Tray, now: Tray) {
  require correction is not :undo and corrected.follows(was, :corrected(correction))
  claim corrected.accepts(:corrected(:undo))
  claim if now.follows(corrected, :corrected(:undo)) {
    now.scans == was.scans and every barcode: Barcode {
      now.pulled_copies(barcode) == was.pulled_copies(barcode)
        and (now.copies.get(barcode) else 0) == (was.copies.get(barcode) else 0)
    }
  }
}

// An undo would be taken, and would leave the start of the real tray, with each envelope once.
spec fn undoes_to_real(tray: Tray, real: [Barcode]) -> Bool {
  tray.can_undo() and is_pass(tray.undone_list(), real, 0)
}

// `now` is `was` with a pass from index `start`. It has each of their envelopes once, with its
// barcode if either read it.
spec fn is_merged(was: [Scan], pass: [Scan], start: Int, now: [Scan]) -> Bool {
  now.size == max(was.size, start + pass.size)
    and every at in 0..was.size {
      if was[at] is :code(_) { now[at] == was[at] }
    }
    and every i in 0..pass.size {
      if pass[i] is :code(_) { now[start + i] == pass[i] }
    }
}

// Counting the real tray's index `next` either puts it in its true place on the list that an undo
// would leave, or prevents that undo.
spec fn is_safe_to_count(tray: Tray, next: Int) -> Bool {
  next == tray.undone_list().size or tray.is_crossed_by(0, 1)
}

// If an undo is still allowed after a refeed is lined up, it leaves the real tray, with every
// barcode that the refeed read.
pub proof fn undo_is_right_after_refeed(
  real: [Barcode],
  was: Tray,
  start: Size,
  fed: List<Scan>,
  overlap: Size,
  now: Tray,
) {
  require is_pass(was.undone_list(), real, 0), is_pass(fed, real, start), not can_mimic_rescan(real)
  require is_certain(was.scans, fed, overlap), now.follows(was, :aligned(overlap, fed))
  require now.can_undo()
  claim undoes_to_real(now, real) and is_safe_to_count(now, start + fed.size)
  claim is_merged(was.undone_list(), fed, start, now.undone_list())

  spec before = was.undone_list()
  spec after = now.undone_list()
  spec size = was.scans.size
  if was.is_crossed_by(0, 1) {
    // The gap is at the list's end, and the refeed stopped there.
    prove fed.size == overlap and size <= before.size and before[..size] == was.scans
    true_without_mimics(real, was.scans, fed, start, overlap)
  } else {
    // The refeed began after the correction, where an undo changes nothing.
    prove overlap <= before.size and before[before.size - overlap..] == was.scans[size - overlap..]
    prove after == before[..before.size - overlap] + now.scans[size - overlap..]

    two_matches_are_true(real, before, fed, start, overlap)
  }
}

proof fn two_matches_are_true(
  real: [Barcode],
  list: [Scan],
  fed: [Scan],
  start: Int,
  overlap: Int,
) {
  require is_pass(list, real, 0), is_pass(fed, real, start), not can_mimic_rescan(real)
  require has_two_matches(list, fed, overlap)
  claim start == list.size - overlap
}

// The same goes for each envelope that's counted.
pub proof fn undo_is_right_after_count(
  real: [Barcode],
  was: Tray,
  next: Size,
  scan: Scan,
  now: Tray,
) {
  require is_pass(was.undone_list(), real, 0),
    is_pass([scan], real, next),
    is_safe_to_count(was, next)
  require now.follows(was, :counted(scan)), now.can_undo()
  claim undoes_to_real(now, real) and is_safe_to_count(now, next + 1)
  claim now.undone_list() == was.undone_list() + [scan]
}
