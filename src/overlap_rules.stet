// What it means for an overlap to be certain, and why that counts each envelope once. Nothing here
// runs, and it calls nothing of the code that it judges.
import ./scans { Barcode, Scan }

pub spec fn could_be_same(first: Scan, second: Scan) -> Bool {
  first is :unreadable or second is :unreadable or first == second
}

// The refeed could have begun `overlap` envelopes before the end of the saved list.
pub spec fn is_possible(saved: [Scan], fed: [Scan], overlap: Int) -> Bool {
  0 <= overlap <= saved.size and every i in 0..fed.size {
    if i < overlap { could_be_same(saved[saved.size - overlap + i], fed[i]) }
  }
}

pub spec fn is_longest(saved: [Scan], fed: [Scan], overlap: Int) -> Bool {
  is_possible(saved, fed, overlap)
    and every other in overlap + 1..saved.size + 1 { not is_possible(saved, fed, other) }
}

// With this overlap, the refeed's envelope `i` gave the same barcode on both passes.
pub spec fn is_match(saved: [Scan], fed: [Scan], overlap: Int, i: Int) -> Bool {
  0 <= i < overlap <= saved.size
    and i < fed.size
    and fed[i] is :code(_)
    and saved[saved.size - overlap + i] == fed[i]
}

pub spec fn has_match(saved: [Scan], fed: [Scan], overlap: Int) -> Bool {
  any i in 0..overlap { is_match(saved, fed, overlap, i) }
}

pub spec fn has_two_matches(saved: [Scan], fed: [Scan], overlap: Int) -> Bool {
  any b in 0..overlap {
    is_match(saved, fed, overlap, b) and any a in 0..b { is_match(saved, fed, overlap, a) }
  }
}

// This overlap has two matches. Any other that's possible is shorter, and has none.
pub spec fn is_certain(saved: [Scan], fed: [Scan], overlap: Int) -> Bool {
  overlap <= fed.size
    and is_possible(saved, fed, overlap)
    and has_two_matches(saved, fed, overlap)
    and every other in 0..saved.size + 1 {
      if other != overlap and is_possible(saved, fed, other) {
        other < overlap and not has_match(saved, fed, other)
      }
    }
}

// The list from `at` on has two barcodes. It conflicts with every other place in the list where a
// refeed could begin and find a match, so it doesn't matter what's on the unreadable envelopes.
pub spec fn is_sure_start(saved: [Scan], at: Int) -> Bool {
  0 <= at < saved.size
    and saved[at] is :code(_)
    and has_code_from(saved, at + 1)
    and every other in 0..saved.size {
      if other != at and has_code_from(saved, other) {
        not is_possible(saved, saved[at..], saved.size - other)
      }
    }
}

pub spec fn has_code_from(saved: [Scan], start: Int) -> Bool {
  any at in 0..saved.size { at >= start and saved[at] is :code(_) }
}

// It's also more than `reach` from the end, and the operator can find it by its barcode.
pub spec fn is_good_advice(saved: [Scan], reach: Int, at: Int) -> Bool {
  is_sure_start(saved, at) and saved.size - at > reach and saved.count_of(saved[at]) == 1
}

// `tray` is what's printed on the real envelopes, and these scans are a pass over it from `start`.
pub spec fn is_pass(scans: [Scan], tray: [Barcode], start: Int) -> Bool {
  0 <= start and start + scans.size <= tray.size and every i in 0..scans.size {
    if scans[i] is :code(barcode) { barcode == tray[start + i] }
  }
}

// If any refed envelope was read on both passes, a certain overlap is the true one, whatever
// duplicates the tray has.
pub proof fn true_if_one_was_reread(
  tray: [Barcode],
  saved: [Scan],
  fed: [Scan],
  start: Int,
  overlap: Int,
  reread: Int,
) {
  require is_pass(saved, tray, 0), is_pass(fed, tray, start), is_certain(saved, fed, overlap)
  require 0 <= reread < fed.size, start + reread < saved.size
  require saved[start + reread] is :code(_), fed[reread] is :code(_)
  claim overlap == saved.size - start

  // The true overlap is possible and has a match, and only a certain one can be both.
  prove is_possible(saved, fed, saved.size - start)
  prove is_match(saved, fed, saved.size - start, reread)  // The reread envelope is that match.
}

// Wherever the refeed began, even past the saved list, a certain overlap is the true one unless the
// tray has two pairs of true duplicates that are equally far apart.
pub proof fn true_unless_duplicates_mimic_it(
  tray: [Barcode],
  saved: [Scan],
  fed: [Scan],
  start: Int,
  overlap: Int,
) {
  require is_pass(saved, tray, 0), is_pass(fed, tray, start), is_certain(saved, fed, overlap)

  spec assumed = saved.size - overlap
  claim assumed == start or any b in 0..overlap {
    tray[assumed + b] == tray[start + b] and any a in 0..b { tray[assumed + a] == tray[start + a] }
  }
}

// Two pairs of true duplicates are equally far apart, so one stretch can pass for another's rescan.
pub spec fn can_mimic_rescan(tray: [Barcode]) -> Bool {
  any a in 0..tray.size {
    any b in a + 1..tray.size {
      any gap in 1..tray.size - b { repeats(tray, a, gap) and repeats(tray, b, gap) }
    }
  }
}

spec fn repeats(tray: [Barcode], at: Int, gap: Int) -> Bool {
  0 <= at < at + gap < tray.size and tray[at] == tray[at + gap]
}

pub proof fn true_without_mimics(
  tray: [Barcode],
  saved: [Scan],
  fed: [Scan],
  start: Int,
  overlap: Int,
) {
  require is_pass(saved, tray, 0), is_pass(fed, tray, start), is_certain(saved, fed, overlap)
  require not can_mimic_rescan(tray)
  claim overlap == saved.size - start
}

// The pass reads every envelope from `start` to the end of the saved list.
pub spec fn is_clean_refeed(fed: [Scan], saved: [Scan], tray: [Barcode], start: Int) -> Bool {
  is_pass(fed, tray, start)
    and start + fed.size == saved.size
    and every scan in fed { scan is :code(_) }
}

pub spec fn has_duplicate_in(tray: [Barcode], start: Int, end: Int) -> Bool {
  any at in start..end {
    any gap in 1..end - at { repeats(tray, at, gap) }
  }
}

// A clean refeed from a sure start is certain. So is one from further back, unless it has a true
// duplicate: all of A X B A could also be a rescan of just the last A.
pub proof fn certain_from_sure_start(
  tray: [Barcode],
  saved: [Scan],
  fed: [Scan],
  sure: Int,
  start: Int,
) {
  require is_pass(saved, tray, 0),
    is_clean_refeed(fed, saved, tray, start),
    is_sure_start(saved, sure)
  require start == sure or (start < sure and not has_duplicate_in(tray, start, saved.size))
  claim is_certain(saved, fed, fed.size)

  spec extra = sure - start

  // A rival of the refeed would be a rival of the sure start too.
  prove every other in extra..saved.size + 1 {
    if is_possible(saved, fed, other) { is_possible(saved, saved[sure..], other - extra) }
  }
}
