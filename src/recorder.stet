// Decides what each scan does to a tray: counts it, holds it, or ends a refeed.
import ./align { Doubt, Refeed }
import ./overlap_rules { is_certain, is_longest, is_possible }
import ./scans { Scan }
import ./trays { Event }

// Once it's `unsure`, nobody knows where in the tray the scanner is, until the operator backs up.
pub type Mode =
  | awaiting_jam(has_held: Bool)  // What the scanner sends may be left over from before the start.
  | counting
  | aligning(Refeed)
  | unsure(doubt: Doubt, reach: Size)

// What became of one scan. These are the only events that a scanner causes.
pub type Outcome = counted(Scan) | held(Scan) | aligned(overlap: Size, fed: List<Scan>)

pub fn Outcome.event(self) -> Event {
  match self {
    :counted(scan) => :counted(scan)
    :held(scan) => :held(scan)
    :aligned(overlap, fed) => :aligned(overlap, fed)
  }
}

// Any refeed is being lined up against this list.
pub spec fn Mode.is_current(self, list: [Scan]) -> Bool {
  if self is :aligning(refeed) { refeed.saved == list } else { true }
}

// Every start counts as a jam, since envelopes may have gone by while nothing was recording. With
// `needs_jam`, the input may also hold older scans, and only the operator knows where they end.
pub fn at_start(saved: [Scan], needs_jam: Bool) -> Mode {
  if needs_jam { :awaiting_jam(has_held: false) } else { after_jam(saved) }
}

pub fn after_jam(saved: [Scan]) -> Mode {
  claim if saved.is_empty() {
    result is :counting
  } else {
    result is :aligning(refeed) and refeed.saved == saved and refeed.fed.is_empty()
  }

  if saved.is_empty() { :counting } else { :aligning(Refeed.new(saved)) }
}

// Some scans have been held since the last jam or the start, and haven't been lined up.
pub fn Mode.has_uncounted_scans(self) -> Bool {
  match self {
    :awaiting_jam(has_held) => has_held
    :counting => false
    :aligning(refeed) => not refeed.fed.is_empty()
    :unsure(_, _) => true
  }
}

pub fn Mode.step(edit self, scan: Scan) -> Outcome {
  claim match old self {
    :awaiting_jam(_) => result == :held(scan) and self is :awaiting_jam(true)
    :counting => result == :counted(scan) and self is :counting
    :unsure(_, _) => result == :held(scan) and self is :unsure(_, _)
    :aligning(was) => if result is :aligned(overlap, fed) {
      fed == was.fed + [scan] and is_certain(was.saved, fed, overlap) and self is :counting
    } else {
      result == :held(scan)
        and (self is :unsure(_, _)
          or (self is :aligning(now) and now.saved == was.saved and now.fed == was.fed + [scan]))
    }
  }

  // A recorder that was always unsure wouldn't do.
  claim if old self is :aligning(was) {
    every overlap in 0..was.saved.size + 1 {
      if is_certain(was.saved, was.fed + [scan], overlap) { result is :aligned(_, _) }
    }
  }

  // Nor would one that gave up while an overlap was still being fed.
  claim if old self is :aligning(was) {
    every overlap in was.fed.size + 2..was.saved.size + 1 {
      if is_possible(was.saved, was.fed + [scan], overlap) { self is :aligning(_) }
    }
  }

  // One that gives up says how far the operator can have backed up.
  claim if old self is :aligning(was) and self is :unsure(_, reach) {
    is_longest(was.saved, was.fed + [scan], reach)
  }

  match edit self {
    :awaiting_jam(_) => self = :awaiting_jam(has_held: true)
    :counting => return :counted(scan)
    :unsure(_, _) => {}
    :aligning(refeed) => {
      refeed.add(scan)
      match refeed.verdict() {
        :undecided => {}
        :unsure(doubt, reach) => self = :unsure(doubt, reach)
        :aligned(overlap) => {
          outcome = Outcome.aligned(overlap, refeed.fed)
          self = :counting
          return outcome
        }
      }
    }
  }

  :held(scan)
}
