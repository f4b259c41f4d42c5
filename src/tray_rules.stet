// Which events a tray takes, and what each makes of it. These are the terms that the claims use,
// and nothing here runs.
part of trays

import ./overlap_rules { is_possible }

// An open tray takes any event but a refeed that contradicts it, a close with the wrong count, or a
// correction that doesn't fit it. That's all that a saved event has to meet, so it includes an undo
// that's too late. A new event has to meet `accepts_new`.
pub spec fn Tray.accepts(self, event: Event) -> Bool {
  @hand_count is none and match event {
    :counted(_) | :held(_) | :restarted => true
    :aligned(overlap, fed) => overlap <= fed.size and is_possible(@scans, fed, overlap)
    :closed(total) => total == @scans.size
    :corrected(correction) => correction.fits(self)
  }
}

// A command may record this event now.
pub spec fn Tray.accepts_new(self, event: Event) -> Bool {
  if event is :corrected(:undo) { @can_undo() } else { @accepts(event) }
}

// A new undo is also refused once later scans rest on the correction, by `refuse_late_undo`.
pub spec fn Tray.can_undo(self) -> Bool { @accepts(:corrected(:undo)) and not @is_scanned_since }

spec fn Correction.fits(self, tray: Tray) -> Bool {
  list = tray.scans
  match self {
    :key(number, scan) => 1 <= number <= list.size and list[number - 1] != scan
    :insert(number, _) => 1 <= number <= list.size + 1
    :remove(first, last) => 1 <= first <= last <= list.size
    :pull(number) => 1 <= number <= list.size
    :undo => tray.corrections.last() is some(:made(_))
  }
}

// This is what the event makes of `was`.
pub spec fn Tray.follows(self, was: Tray, event: Event) -> Bool {
  has_right_list = match event {
    :counted(scan) => @scans == was.scans + [scan]
    :aligned(overlap, fed) => is_spliced(was.scans, fed, overlap, @scans)
    :restarted => @scans.is_empty()
    :held(_) | :closed(_) => @scans == was.scans
    :corrected(correction) => @is_corrected(was, correction)
  }

  keeps_record = event is :corrected(_)
    or @corrections
      == if event is :restarted { was.corrections + [:restarted] } else { was.corrections }

  closes_if_asked = if event is :closed(total) { @hand_count == total } else { @hand_count is none }

  knows_if_scanned_since = @is_scanned_since == match event {
    :counted(_) => was.is_scanned_since or was.is_crossed_by(0, 1)
    :aligned(overlap, fed) => was.is_scanned_since or was.is_crossed_by(overlap, fed.size)
    :held(_) | :closed(_) => was.is_scanned_since
    :restarted | :corrected(_) => false
  }

  // No barcode that was seen is overlooked or forgotten, and none is made up.
  has_right_barcodes = every barcode: Barcode {
    @copies.has(barcode) == (was.copies.has(barcode) or shows(event, barcode))
  }

  has_right_list
    and keeps_record
    and closes_if_asked
    and knows_if_scanned_since
    and has_right_barcodes
}

// `now` is `was` with the refeed's last envelopes added. The first `overlap` add none.
spec fn is_spliced(was: [Scan], fed: [Scan], overlap: Int, now: [Scan]) -> Bool {
  start = was.size - overlap
  0 <= start and overlap <= fed.size and now.size == start + fed.size and every at in 0..now.size {
    now[at]
      == if at < start or (at < was.size and was[at] is :code(_)) {
        was[at]
      } else {
        fed[at - start]
      }
  }
}

// This tray is `was` with just the named envelopes changed, and one more entry that says how.
spec fn Tray.is_corrected(self, was: Tray, correction: Correction) -> Bool {
  list = was.scans
  correction.fits(was)
    and @corrections.last() is some(entry)
    and @corrections == was.corrections + [entry]
    and match correction {
      :key(number, scan) => @scans == list[..number - 1] + [scan] + list[number..]
        and entry == :made(:keyed(number, list[number - 1], scan))
      :insert(number, scan) => @scans == list[..number - 1] + [scan] + list[number - 1..]
        and entry == :made(:inserted(number, scan))
      :remove(first, last) => @scans == list[..first - 1] + list[last..]
        and entry == :made(:removed(first, list[first - 1..last]))
      :pull(number) => @scans == list[..number - 1] + list[number..]
        and entry == :made(:pulled(number, list[number - 1]))
      :undo => was.corrections.last() is some(:made(effect))
        and @scans == was.undone_list()
        and entry == :undid(effect)
    }
}

// The list with just its last correction reversed, if the record ends with one.
pub spec fn Tray.undone_list(self) -> [Scan] {
  some(:made(effect)) = @corrections.last() else return @scans
  if not effect.is_within(@scans.size) { return @scans }
  match effect {
    :keyed(number, scan, _) => @scans[..number - 1] + [scan] + @scans[number..]
    :inserted(number, _) => @scans[..number - 1] + @scans[number..]
    :removed(first, scans) => @scans[..first - 1] + scans + @scans[first - 1..]
    :pulled(number, scan) => @scans[..number - 1] + [scan] + @scans[number - 1..]
  }
}

// A list of this size has the envelope that the correction left, or the gap.
spec fn Effect.is_within(self, size: Int) -> Bool {
  match self {
    :keyed(number, _, _) | :inserted(number, _) => 1 <= number <= size
    :removed(number, _) | :pulled(number, _) => 1 <= number <= size + 1
  }
}

// The correction dropped a copy of this barcode.
spec fn Effect.dropped(self, barcode: Barcode) -> Bool {
  match self {
    :keyed(_, was, _) => was == :code(barcode)
    :removed(_, scans) => scans.has(:code(barcode))
    :inserted(_, _) | :pulled(_, _) => false
  }
}

// `count` scans, of which the first `overlap` are rescans, make it too late to undo the last
// correction.
pub spec fn Tray.is_crossed_by(self, overlap: Int, count: Int) -> Bool {
  start = @scans.size - overlap
  @corrections.last() is some(:made(effect)) and match effect {
    :keyed(number, _, _) | :inserted(number, _) => covers(start, count, number)
    :removed(number, _) | :pulled(number, _) => covers(@scans.size, count - overlap, number)
      or (covers(start, count, number - 1) and covers(start, count, number))
  }
}

spec fn covers(start: Int, count: Int, number: Int) -> Bool { start < number <= start + count }

pub spec fn shows(event: Event, barcode: Barcode) -> Bool {
  match event {
    :counted(scan) | :held(scan) => scan == :code(barcode)
    :corrected(:key(_, scan)) | :corrected(:insert(_, scan)) => scan == :code(barcode)
    :aligned(_, fed) => fed.has(:code(barcode))
    :restarted | :closed(_) | :corrected(:remove(_, _) | :pull(_) | :undo) => false
  }
}

// A pull that was undone doesn't count.
pub spec fn count_pulls(entries: [Entry], barcode: Barcode) -> Int {
  entries.count(entry => entry is :made(:pulled(_, scan)) and scan == :code(barcode))
    - entries.count(entry => entry is :undid(:pulled(_, scan)) and scan == :code(barcode))
}

// What these events make of the tray, in order. It's none if any is refused.
pub spec fn Tray.replayed(self, events: [Event]) -> Tray? {
  last = events.last() else return self
  before = try @replayed(events[..events.size - 1])
  before.applied(last)
}

// Returns none if the event is refused. It's for claims, which can't call `apply`.
fn Tray.applied(self, event: Event) -> Tray? {
  var next = copy self
  next.apply(event) catch _ { return none }
  next
}
