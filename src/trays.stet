// One tray's list of envelopes, and the events that change it.
import ./align
import ./overlap_rules { is_possible }
import ./scans { Barcode, Scan }

// An event is a decision that has been made, so a saved one means the same if the rules for lining
// up a refeed later change.
pub type Event =
  | counted(Scan)
  | held(Scan)  // It's part of a refeed that hasn't been lined up, so it's seen but not counted.
  | aligned(overlap: Size, fed: List<Scan>)
  | restarted
  | closed(hand_count: Size)
  | corrected(Correction)

// A change that staff make by hand. Envelopes are numbered from 1, as the list stands before it.
pub type Correction =
  | key(number: Int, scan: Scan)
  | insert(number: Int, scan: Scan)
  | remove(first: Int, last: Int)
  | pull(number: Int)
  | undo  // It takes back the record's last entry, which has to be one of the others.

// What a correction did to the list.
pub type Change =
  | keyed(number: Int, was: Scan, now: Scan)
  | inserted(number: Int, scan: Scan)
  | removed(first: Int, scans: List<Scan>)
  | pulled(number: Int, scan: Scan)

// One item on the tray's record.
pub type Entry = made(Change) | undid(Change) | restarted

pub table Refusal   | message: LogLine {
  already_closed    | "that tray is already closed"
  wrong_count       | "the tray doesn't add up to the hand count"
  overlap_conflicts | "the refeed contradicts the saved list"
  out_of_range      | "that number is out of range for the tray's list"
  first_after_last  | "the first number is after the last"
  nothing_to_key    | "that's what the list already has there"
  nothing_to_undo   | "nothing to undo"
  scanned_since     | "that place in the list has been scanned since, so it can't be undone"
}

// `copies` has every barcode that was ever seen in this tray, and how many envelopes have it, on
// the list or pulled from it. That is 0 for one that was only held, was replaced, removed or
// undone, or was only read before a restart. `pulled` has how many of those copies were pulled.
pub type Tray {
  pub readonly scans: List<Scan> = [],
  pub readonly copies: Map<Barcode, Int> = Map(),
  pulled: Map<Barcode, Int> = Map(),
  pub readonly corrections: List<Entry> = [],
  // The record ends with a correction, and later scans rest on it, so it's too late to undo it.
  pub readonly is_scanned_since: Bool = false,
  pub readonly hand_count: Size? = none,
}
  claim if @hand_count is some(total) {
    @scans.count(scan => scan is :code(_)) + @scans.count(scan => scan is :unreadable) == total
  }
  claim every barcode: Barcode {
    (@copies.get(barcode) else 0)
      == @scans.count(scan => scan == :code(barcode)) + count_pulls(@corrections, barcode)
  }
  claim every barcode: Barcode {
    (@pulled.get(barcode) else 0) == count_pulls(@corrections, barcode)
  }
  claim every barcode: Barcode { count_pulls(@corrections, barcode) >= 0 }
  // Whatever has been scanned since, the last correction's place is still on the list.
  claim if @corrections.last() is some(:made(change)) { change.is_within(@scans.size) }
  claim if @corrections.last() is some(:made(:pulled(_, :code(barcode)))) {
    count_pulls(@corrections, barcode) > 0
  }

// A pull that was undone doesn't count.
pub spec fn count_pulls(entries: [Entry], barcode: Barcode) -> Int {
  entries.count(entry => entry is :made(:pulled(_, scan)) and scan == :code(barcode))
    - entries.count(entry => entry is :undid(:pulled(_, scan)) and scan == :code(barcode))
}

pub spec fn shows(event: Event, barcode: Barcode) -> Bool {
  match event {
    :counted(scan) | :held(scan) => scan == :code(barcode)
    :corrected(:key(_, scan)) | :corrected(:insert(_, scan)) => scan == :code(barcode)
    :aligned(_, fed) => fed.has(:code(barcode))
    :restarted | :closed(_) | :corrected(:remove(_, _) | :pull(_) | :undo) => false
  }
}

// `now` is `was` with the refeed's last envelopes added. The first `overlap` add none.
spec fn is_spliced(was: [Scan], fed: [Scan], overlap: Int, now: [Scan]) -> Bool {
  start = was.size - overlap
  0 <= start and overlap <= fed.size and now.size == start + fed.size and every at in 0..now.size {
    now[at]
      == if at < start or (at < was.size and was[at] is :code(_)) {
        was[at]
      } else {
        fed[at - start]
      }
  }
}

// An open tray takes any event but a refeed that contradicts it, a close with the wrong count, or a
// correction that doesn't fit it.
pub spec fn Tray.accepts(self, event: Event) -> Bool {
  @hand_count is none and match event {
    :counted(_) | :held(_) | :restarted => true
    :aligned(overlap, fed) => overlap <= fed.size and is_possible(@scans, fed, overlap)
    :closed(total) => total == @scans.size
    :corrected(correction) => correction.fits(self)
  }
}

spec fn Correction.fits(self, tray: Tray) -> Bool {
  list = tray.scans
  match self {
    :key(number, scan) => 1 <= number <= list.size and list[number - 1] != scan
    :insert(number, _) => 1 <= number <= list.size + 1
    :remove(first, last) => 1 <= first <= last <= list.size
    :pull(number) => 1 <= number <= list.size
    :undo => tray.corrections.last() is some(:made(_))
  }
}

// This tray is `was` with just the named envelopes changed, and one more entry that says how.
spec fn Tray.is_corrected(self, was: Tray, correction: Correction) -> Bool {
  list = was.scans
  correction.fits(was)
    and @corrections.last() is some(entry)
    and @corrections == was.corrections + [entry]
    and match correction {
      :key(number, scan) => @scans == list[..number - 1] + [scan] + list[number..]
        and entry == :made(:keyed(number, list[number - 1], scan))
      :insert(number, scan) => @scans == list[..number - 1] + [scan] + list[number - 1..]
        and entry == :made(:inserted(number, scan))
      :remove(first, last) => @scans == list[..first - 1] + list[last..]
        and entry == :made(:removed(first, list[first - 1..last]))
      :pull(number) => @scans == list[..number - 1] + list[number..]
        and entry == :made(:pulled(number, list[number - 1]))
      :undo => was.corrections.last() is some(:made(change))
        and @scans == was.undone_list()
        and entry == :undid(change)
    }
}

// The list with just its last correction reversed, if the record ends with one.
pub spec fn Tray.undone_list(self) -> [Scan] {
  some(:made(change)) = @corrections.last() else return @scans
  if not change.is_within(@scans.size) { return @scans }
  match change {
    :keyed(number, scan, _) => @scans[..number - 1] + [scan] + @scans[number..]
    :inserted(number, _) => @scans[..number - 1] + @scans[number..]
    :removed(first, scans) => @scans[..first - 1] + scans + @scans[first - 1..]
    :pulled(number, scan) => @scans[..number - 1] + [scan] + @scans[number - 1..]
  }
}

pub spec fn Tray.can_undo(self) -> Bool { @accepts(:corrected(:undo)) and not @is_scanned_since }

// A list of this size has the envelope that the change left, or the gap.
spec fn Change.is_within(self, size: Int) -> Bool {
  match self {
    :keyed(number, _, _) | :inserted(number, _) => 1 <= number <= size
    :removed(number, _) | :pulled(number, _) => 1 <= number <= size + 1
  }
}

// `count` scans, of which the first `overlap` are rescans, make it too late to undo the last
// correction.
pub spec fn Tray.is_crossed_by(self, overlap: Int, count: Int) -> Bool {
  start = @scans.size - overlap
  @corrections.last() is some(:made(change)) and match change {
    :keyed(number, _, _) | :inserted(number, _) => covers(start, count, number)
    :removed(number, _) | :pulled(number, _) => covers(@scans.size, count - overlap, number)
      or (covers(start, count, number - 1) and covers(start, count, number))
  }
}

spec fn covers(start: Int, count: Int, number: Int) -> Bool { start < number <= start + count }

// This is what the event makes of `was`.
pub spec fn Tray.follows(self, was: Tray, event: Event) -> Bool {
  @has_changed(was, event)
    and @is_scanned_since == match event {
      :counted(_) => was.is_scanned_since or was.is_crossed_by(0, 1)
      :aligned(overlap, fed) => was.is_scanned_since or was.is_crossed_by(overlap, fed.size)
      :held(_) | :closed(_) => was.is_scanned_since
      :restarted | :corrected(_) => false
    }
}

spec fn Tray.has_changed(self, was: Tray, event: Event) -> Bool {
  has_right_list = match event {
    :counted(scan) => @scans == was.scans + [scan]
    :aligned(overlap, fed) => is_spliced(was.scans, fed, overlap, @scans)
    :restarted => @scans.is_empty()
    :held(_) | :closed(_) => @scans == was.scans
    :corrected(correction) => @is_corrected(was, correction)
  }

  keeps_record = event is :corrected(_)
    or @corrections
      == if event is :restarted { was.corrections + [:restarted] } else { was.corrections }

  closes_if_asked = if event is :closed(total) { @hand_count == total } else { @hand_count is none }

  // No barcode that was seen is overlooked or forgotten, and none is made up.
  has_right_list and keeps_record and closes_if_asked and every barcode: Barcode {
    @copies.has(barcode) == (was.copies.has(barcode) or shows(event, barcode))
  }
}

pub fn Tray.new() -> Tray {
  claim result.scans.is_empty() and result.copies.is_empty() and result.hand_count is none

  Tray {}
}

pub fn Tray.is_closed(self) -> Bool { @hand_count is not none }
pub fn Tray.readable(self) -> Int { @scans.count(scan => scan is :code(_)) }
pub fn Tray.unreadable(self) -> Int { @scans.count(scan => scan is :unreadable) }

pub fn Tray.pulled_copies(self, barcode: Barcode) -> Int {
  claim result == count_pulls(@corrections, barcode)

  @pulled.get(barcode) else 0
}

// This is the only way to change a tray.
pub fn Tray.apply(edit self, event: Event) {
  claim if (old @hand_count) is not none { fails }
  claim succeeds == (old self).accepts(event)
  claim if succeeds { @follows(old self, event) } else { identical(self, old self) }

  if @is_closed() { fail Refusal.already_closed }
  is_scanned_since = match event {
    :counted(_) => @is_scanned_since or @crosses_correction(overlap: 0, count: 1)
    :aligned(overlap, fed) => @is_scanned_since or @crosses_correction(overlap, fed.size)
    :held(_) | :closed(_) => @is_scanned_since
    :restarted | :corrected(_) => false
  }

  @change(event)
  @is_scanned_since = is_scanned_since
}

fn Tray.change(edit self, event: Event) {
  proved require @hand_count is none
  claim succeeds == (old self).accepts(event)
  claim if succeeds { @has_changed(old self, event) } else { identical(self, old self) }

  match event {
    :counted(scan) => @count(scan)
    :held(scan) => @see(scan)
    :aligned(overlap, fed) => @splice(overlap, fed)
    :restarted => @restart()
    :closed(hand_count) => @close(hand_count)
    :corrected(:key(number, scan)) => @key(number, scan)
    :corrected(:insert(number, scan)) => @insert(number, scan)
    :corrected(:remove(first, last)) => @remove(first, last)
    :corrected(:pull(number)) => @pull(number)
    :corrected(:undo) => @undo()
  }
}

// These `count` scans begin with the list's last `overlap` envelopes.
fn Tray.crosses_correction(self, overlap: Size, count: Size) -> Bool {
  some(:made(change)) = @corrections.last() else return false
  first = @scans.size - overlap + 1
  match change {
    :keyed(number, _, _) | :inserted(number, _) => first <= number
    :removed(number, _) | :pulled(number, _) => if number > @scans.size {
      count > overlap
    } else {
      first < number
    }
  }
}

// Returns none if the event is refused. It's for claims, which can't call `apply`.
fn Tray.applied(self, event: Event) -> Tray? {
  var next = copy self
  next.apply(event) catch _ { return none }
  next
}

// Undoing a correction straight away leaves the list and the copies as they were before it.
pub proof fn undo_restores(was: Tray, correction: Correction, corrected: Tray, now: Tray) {
  require correction is not :undo and corrected.follows(was, :corrected(correction))
  claim corrected.accepts(:corrected(:undo))
  claim if now.follows(corrected, :corrected(:undo)) {
    now.scans == was.scans and every barcode: Barcode {
      now.pulled_copies(barcode) == was.pulled_copies(barcode)
        and (now.copies.get(barcode) else 0) == (was.copies.get(barcode) else 0)
    }
  }
}

// What these events make of the tray, in order. It's none if any is refused.
pub spec fn Tray.replayed(self, events: [Event]) -> Tray? {
  last = events.last() else return self
  before = try @replayed(events[..events.size - 1])
  before.applied(last)
}

fn Tray.count(edit self, scan: Scan) {
  proved require @hand_count is none

  @scans.push(scan)
  if scan is :code(barcode) { @copies.increment(barcode) }
}

fn Tray.see(edit self, scan: Scan) {
  if scan is :code(barcode) and not @copies.has(barcode) { @copies[barcode] = 0 }
}

fn Tray.splice(edit self, overlap: Size, fed: [Scan]) {
  proved require @hand_count is none

  if overlap > @scans.size or overlap > fed.size or not align.fits(@scans, fed, overlap) {
    fail Refusal.overlap_conflicts
  }

  start = @scans.size - overlap
  spec was = self
  for i, scan in fed {
    invariant @hand_count is none and @scans.size == max(was.scans.size, start + i)
    invariant every at in 0..@scans.size {
      @scans[at]
        == if at < start or at >= start + i or (at < was.scans.size and was.scans[at] is :code(_)) {
          was.scans[at]
        } else {
          fed[at - start]
        }
    }

    invariant every barcode: Barcode {
      @copies.has(barcode) == (was.copies.has(barcode) or fed[..i].has(:code(barcode)))
    }

    if i < overlap { @reread(start + i, scan) } else { @count(scan) }
  }
}

// A rescan adds no envelope, but it may supply a barcode that the first pass missed.
fn Tray.reread(edit self, at: Size, scan: Scan) {
  require at < @scans.size

  if @scans[at] is :unreadable and scan is :code(barcode) {
    @scans[at] = scan
    @copies.increment(barcode)
  }
}

fn Tray.restart(edit self) {
  proved require @hand_count is none

  @scans.clear()
  keep_only_pulled(edit @copies, @pulled)
  @corrections.push(:restarted)
}

fn keep_only_pulled(edit copies: Map<Barcode, Int>, pulled: Map<Barcode, Int>) {
  claim every barcode: Barcode {
    copies.get(barcode)
      == if (old copies).has(barcode) { some(pulled.get(barcode) else 0) } else { none }
  }

  for barcode, edit count in copies { count = pulled.get(barcode) else 0 }
}

fn Tray.key(edit self, number: Int, scan: Scan) {
  proved require @hand_count is none

  if number < 1 or number > @scans.size { fail Refusal.out_of_range }
  if @scans[number - 1] == scan { fail Refusal.nothing_to_key }

  was = replace(edit @scans[number - 1], scan)
  if was is :code(barcode) { @copies[barcode] -= 1 }
  if scan is :code(barcode) { @copies.increment(barcode) }
  @corrections.push(:made(:keyed(number, was, scan)))
}

fn Tray.insert(edit self, number: Int, scan: Scan) {
  proved require @hand_count is none

  if number < 1 or number > @scans.size + 1 { fail Refusal.out_of_range }

  @scans.insert(number - 1, scan)
  if scan is :code(barcode) { @copies.increment(barcode) }
  @corrections.push(:made(:inserted(number, scan)))
}

fn Tray.remove(edit self, first: Int, last: Int) {
  proved require @hand_count is none

  if first > last { fail Refusal.first_after_last }
  if first < 1 or last > @scans.size { fail Refusal.out_of_range }

  removed = copy @scans[first - 1..last]
  @scans.remove_range(first - 1, last)
  for scan in removed {
    if scan is :code(barcode) { @copies[barcode] -= 1 }
  }

  @corrections.push(:made(:removed(first, removed)))
}

// The envelope is real, so it stays among the copies.
fn Tray.pull(edit self, number: Int) {
  proved require @hand_count is none

  if number < 1 or number > @scans.size { fail Refusal.out_of_range }

  scan = @scans.remove(number - 1)
  if scan is :code(barcode) { @pulled.increment(barcode) }
  @corrections.push(:made(:pulled(number, scan)))
}

// Later scans only add to the list's end, so the change's numbers still hold. In an older journal,
// a rescan may have read an envelope that was typed as unreadable, so the copy to drop is the one
// on the list.
fn Tray.undo(edit self) {
  proved require @hand_count is none

  some(:made(change)) = @corrections.last() else fail Refusal.nothing_to_undo
  match change {
    :keyed(number, was, _) => {
      listed = replace(edit @scans[number - 1], was)
      if listed is :code(barcode) { @copies[barcode] -= 1 }
      if was is :code(barcode) { @copies[barcode] += 1 }
    }
    :inserted(number, _) => {
      listed = @scans.remove(number - 1)
      if listed is :code(barcode) { @copies[barcode] -= 1 }
    }
    :removed(first, removed) => {
      @scans.replace_range(first - 1, first - 1, removed)
      return_copies(edit @copies, removed)
    }
    :pulled(number, scan) => {
      @scans.insert(number - 1, scan)
      if scan is :code(barcode) { @pulled[barcode] -= 1 }
    }
  }

  @corrections.push(:undid(change))
}

fn return_copies(edit copies: Map<Barcode, Int>, returned: [Scan]) {
  claim every barcode: Barcode {
    copies.has(barcode) == (old copies).has(barcode)
      and (copies.get(barcode) else 0)
        == ((old copies).get(barcode) else 0) + returned.count(scan => scan == :code(barcode))
  }

  for scan in returned {
    if scan is :code(barcode) { copies[barcode] += 1 }
  }
}

fn Tray.close(edit self, hand_count: Size) {
  if @scans.size != hand_count { fail Refusal.wrong_count }
  @hand_count = hand_count
}
