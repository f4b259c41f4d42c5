// Lines up a refeed with the end of a tray's saved list.
//
// An `overlap` of k says that the refeed began k envelopes before the end of the saved list. It
// *fits* if no envelope then has two different barcodes, and an envelope *matches* if its barcode
// was read both times.
import ./overlap_rules {
  has_match, has_two_matches, is_certain, is_good_advice, is_longest, is_match, is_possible,
}
import ./scans { Scan }

// A single match could be a true duplicate that happens to follow its twin.
pub const min_matches = 2

pub type Doubt =
  | no_match  // The refeed began too late, or it's out of order.
  | too_few_matches
  | several_overlaps  // Duplicates or failed reads make more than one fit.

// `reach` is the longest overlap that fits. The advice goes back further if it can, but the next
// try is judged afresh, so a shorter one may line up.
pub type Verdict = undecided | aligned(overlap: Size) | unsure(doubt: Doubt, reach: Size)

// `longest` is the longest overlap that fits the scans so far. An overlap of 0 always fits.
pub type Refeed { pub readonly saved: List<Scan>, pub readonly fed: List<Scan>, longest: Size }
  claim @longest <= @saved.size and is_possible(@saved, @fed, @longest)
  claim every overlap in @longest + 1..@saved.size + 1 { not is_possible(@saved, @fed, overlap) }

pub fn Refeed.new(take saved: List<Scan>) -> Refeed {
  claim result.saved == old saved and result.fed.is_empty()

  longest = saved.size
  Refeed { saved, fed: [], longest }
}

pub fn Refeed.add(edit self, take scan: Scan) {
  claim @saved == old @saved and @fed == old @fed + [old scan]

  at = @fed.size
  still_fits = at >= @longest or not differ(@saved[@saved.size - @longest + at], scan)
  @fed.push(scan)
  if still_fits { return }

  @longest -= 1
  while not fits(@saved, @fed, @longest) { @longest -= 1 }
}

// Nothing is decided until the refeed has passed the end of every overlap that fits, since the next
// scan could rule one out or give it a match.
pub fn Refeed.verdict(self) -> Verdict {
  // It never guesses, and it never turns down an overlap that's certain.
  claim if result is :aligned(overlap) { is_certain(@saved, @fed, overlap) }
  claim every overlap in 0..@saved.size + 1 {
    if is_certain(@saved, @fed, overlap) { result is :aligned(chosen) and chosen == overlap }
  }

  claim (result is :undecided)
    == any overlap in @fed.size + 1..@saved.size + 1 { is_possible(@saved, @fed, overlap) }

  claim if result is :unsure(_, reach) { is_longest(@saved, @fed, reach) }

  if @fed.size < @longest { return :undecided }

  var found: Size? = none
  for overlap in reverse 1..@longest + 1 {
    invariant if found is some(longer) {
      overlap <= longer <= @longest
        and is_possible(@saved, @fed, longer)
        and has_match(@saved, @fed, longer)
    }

    invariant every other in overlap..@longest + 1 {
      if is_possible(@saved, @fed, other) and has_match(@saved, @fed, other) { found == other }
    }

    if fits(@saved, @fed, overlap) and count_matches(@saved, @fed, overlap) > 0 {
      if found is not none { return :unsure(:several_overlaps, @longest) }
      found = overlap
    }
  }

  best = found else return :unsure(:no_match, @longest)
  if count_matches(@saved, @fed, best) < min_matches { return :unsure(:too_few_matches, @longest) }

  // Failed reads could hide every match of the true overlap, and a shorter one would count twice.
  if best < @longest { return :unsure(:several_overlaps, @longest) }
  :aligned(best)
}

fn differ(first: Scan, second: Scan) -> Bool {
  first is :code(_) and second is :code(_) and first != second
}

pub fn fits(saved: [Scan], fed: [Scan], overlap: Size) -> Bool {
  require overlap <= saved.size
  claim result == is_possible(saved, fed, overlap)

  start = saved.size - overlap
  for i in 0..min(overlap, fed.size) {
    if differ(saved[start + i], fed[i]) { return false }
  }

  true
}

fn count_matches(saved: [Scan], fed: [Scan], overlap: Size) -> Int {
  require overlap <= saved.size, overlap <= fed.size
  claim (result > 1) == has_two_matches(saved, fed, overlap)
  claim (result > 0) == has_match(saved, fed, overlap)

  start = saved.size - overlap
  var matches = 0
  for i in 0..overlap {
    invariant (matches > 0) == any a in 0..i { is_match(saved, fed, overlap, a) }
    invariant (matches > 1) == any b in 0..i {
      is_match(saved, fed, overlap, b) and any a in 0..b { is_match(saved, fed, overlap, a) }
    }

    if fed[i] is :code(_) and saved[start + i] == fed[i] { matches += 1 }
  }

  matches
}

// Where the operator should back up to, by its index in the saved list.
pub type Advice = at_or_before(Size) | exactly(Size) | restart

pub fn advise(saved: [Scan]) -> Advice {
  if suggest_start(saved, reach: 0) is some(at) { :at_or_before(at) } else { :restart }
}

// After a refeed has failed, this goes back by more than `reach` envelopes if it can.
pub fn advise_retry(saved: [Scan], reach: Size) -> Advice {
  if suggest_start(saved, reach) is some(at) { return :at_or_before(at) }

  // No longer refeed is sure to work, but a shorter one may be. Going further back has just failed.
  if advise(saved) is :at_or_before(at) { :exactly(at) } else { :restart }
}

// Returns the index of an envelope that's more than `reach` from the end, and from which a clean
// refeed is sure to line up. If it can, it leaves a readable envelope to spare. This is only
// advice: the refeed is judged like any other.
pub fn suggest_start(saved: [Scan], reach: Size) -> Size? {
  claim if result is some(at) {
    is_good_advice(saved, reach, at)
  } else {
    every at in 0..saved.size { not is_good_advice(saved, reach, at) }
  }

  last_code = try saved.find_last_where(scan => scan is :code(_))
  copies = count_copies(saved)
  var readable = 1, enough: Size? = none, shift = 0
  for at in reverse 0..last_code {
    invariant if enough is some(found) {
      is_good_advice(saved, reach, found)
    } else {
      every later in at..saved.size { not is_good_advice(saved, reach, later) }
    }

    if saved[at] is :unreadable { continue }
    readable += 1
    if saved.size - at <= reach or copies.get(saved[at]) != 1 { continue }

    // A run of unreadable envelopes gives one start after another a rival at the same distance.
    if find_rival(saved, at, last_code, likely: at + shift) is some(rival) {
      shift = rival - at
    } else if readable > min_matches {
      return at
    } else {
      enough = at
    }
  }

  enough
}

fn count_copies(scans: [Scan]) -> Map<Scan, Int> {
  claim every scan: Scan { (result.get(scan) else 0) == scans.count_of(scan) }

  var copies = Map<Scan, Int>()
  for scan in scans { copies.increment(scan) }
  copies
}

// Returns another index, up to `last`, where a refeed from `at` could seem to begin.
fn find_rival(saved: [Scan], at: Size, last: Size, likely: Int) -> Size? {
  require at <= last < saved.size
  claim if result is some(rival) {
    rival != at and rival <= last and is_possible(saved, saved[at..], saved.size - rival)
  } else {
    every other in 0..last + 1 {
      other == at or not is_possible(saved, saved[at..], saved.size - other)
    }
  }

  tail = saved[at..]
  if 0 <= likely <= last and likely != at and fits(saved, tail, saved.size - likely) {
    return likely
  }

  for other in reverse 0..last + 1 {
    if other != at and fits(saved, tail, saved.size - other) { return other }
  }

  none
}
