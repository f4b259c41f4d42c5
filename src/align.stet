// Lines up a refeed with the end of a tray's saved list.
//
// An `overlap` of k says that the refeed began k envelopes before the end of the saved list. It
// *fits* if no envelope then has two different barcodes, and an envelope *matches* if its barcode
// was read both times.
import ./overlap_rules { has_match, is_certain, is_possible, has_two_matches, is_match }
import ./scans { Scan }

// A single match could be a true duplicate that happens to follow its twin.
pub const min_matches = 2

pub type Doubt =
  | no_match  // The refeed began too late, or it's out of order.
  | too_few_matches
  | several_overlaps  // Duplicates make more than one fit.

// `reach` is the longest overlap that fits and has a match, which the next try has to exceed.
pub type Verdict = undecided | aligned(overlap: Size) | unsure(doubt: Doubt, reach: Size)

// `longest` is the longest overlap that fits the scans so far. An overlap of 0 always fits.
pub type Refeed { pub readonly saved: List<Scan>, pub readonly fed: List<Scan>, longest: Size }
  claim @longest <= @saved.size and is_possible(@saved, @fed, @longest)
  claim every overlap in @longest + 1..@saved.size + 1 { not is_possible(@saved, @fed, overlap) }

pub fn Refeed.new(take saved: List<Scan>) -> Refeed {
  claim result.saved == old saved and result.fed.is_empty()

  longest = saved.size
  Refeed { saved, fed: [], longest }
}

pub fn Refeed.add(edit self, take scan: Scan) {
  claim @saved == old @saved and @fed == old @fed + [old scan]

  at = @fed.size
  still_fits = at >= @longest or not differ(@saved[@saved.size - @longest + at], scan)
  @fed.push(scan)
  if still_fits { return }

  @longest -= 1
  while not fits(@saved, @fed, @longest) { @longest -= 1 }
}

// Nothing is decided until the refeed has passed the end of every overlap that fits, since the next
// scan could rule one out or give it a match.
pub fn Refeed.verdict(self) -> Verdict {
  // It never guesses, and it never turns down an overlap that's certain.
  claim if result is :aligned(overlap) { is_certain(@saved, @fed, overlap) }
  claim every overlap in 0..@saved.size + 1 {
    if is_certain(@saved, @fed, overlap) { result is :aligned(chosen) and chosen == overlap }
  }

  if @fed.size < @longest { return :undecided }

  var found: Size? = none
  for overlap in reverse 1..@longest + 1 {
    invariant if found is some(longer) {
      overlap <= longer <= @longest
        and is_possible(@saved, @fed, longer)
        and has_match(@saved, @fed, longer)
    }

    invariant every other in overlap..@longest + 1 {
      if is_possible(@saved, @fed, other) and has_match(@saved, @fed, other) { found == other }
    }

    if fits(@saved, @fed, overlap) and count_matches(@saved, @fed, overlap) > 0 {
      if found is some(longer) { return :unsure(:several_overlaps, longer) }
      found = overlap
    }
  }

  best = found else return :unsure(:no_match, 0)
  if count_matches(@saved, @fed, best) < min_matches { return :unsure(:too_few_matches, best) }
  :aligned(best)
}

fn differ(first: Scan, second: Scan) -> Bool {
  first is :code(_) and second is :code(_) and first != second
}

pub fn fits(saved: [Scan], fed: [Scan], overlap: Size) -> Bool {
  require overlap <= saved.size
  claim result == is_possible(saved, fed, overlap)

  start = saved.size - overlap
  for i in 0..min(overlap, fed.size) {
    if differ(saved[start + i], fed[i]) { return false }
  }

  true
}

fn count_matches(saved: [Scan], fed: [Scan], overlap: Size) -> Int {
  require overlap <= saved.size, overlap <= fed.size
  claim (result > 1) == has_two_matches(saved, fed, overlap)
  claim (result > 0) == has_match(saved, fed, overlap)

  start = saved.size - overlap
  var matches = 0
  for i in 0..overlap {
    invariant (matches > 0) == any a in 0..i { is_match(saved, fed, overlap, a) }
    invariant (matches > 1) == any b in 0..i {
      is_match(saved, fed, overlap, b) and any a in 0..b { is_match(saved, fed, overlap, a) }
    }

    if fed[i] is :code(_) and saved[start + i] == fed[i] { matches += 1 }
  }

  matches
}

// Returns the index of an envelope to back up to, which is more than `reach` from the end. Its
// barcode is on no other saved envelope, and there's a readable one to spare after it. Returns none
// if the list has no such envelope. This is only advice: the refeed is judged like any other.
pub fn suggest_start(saved: [Scan], reach: Size) -> Size? {
  var copies = Map<Scan, Int>()
  for scan in saved { copies.increment(scan) }

  var readable = 0, enough: Size? = none
  for at, scan in reverse saved {
    if scan is :unreadable { continue }
    readable += 1
    if readable >= min_matches and saved.size - at > reach and copies.get(scan) == 1 {
      if readable > min_matches { return at }
      enough = at
    }
  }

  enough
}
