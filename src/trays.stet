// One tray's list of envelopes, and the events that change it.
part tray_rules

import ./align
import ./counts { Counts }
import ./scans { Barcode, Scan }

// An event is a decision that has been made, so a saved one means the same if the rules for lining
// up a refeed later change.
pub type Event =
  | counted(Scan)
  | held(Scan)  // It's part of a refeed that hasn't been lined up, so it's seen but not counted.
  | aligned(overlap: Size, fed: List<Scan>)
  | restarted
  | closed(hand_count: Size)
  | corrected(Correction)

// A change that staff make by hand. Envelopes are numbered from 1, as the list stands before it.
pub type Correction =
  | key(number: Int, scan: Scan)
  | insert(number: Int, scan: Scan)
  | remove(first: Int, last: Int)
  | pull(number: Int)
  | undo  // It takes back the record's last entry, which has to be one of the others.

// What a correction did to the list.
pub type Effect =
  | keyed(number: Int, was: Scan, now: Scan)
  | inserted(number: Int, scan: Scan)
  | removed(first: Int, scans: List<Scan>)
  | pulled(number: Int, scan: Scan)

// One item on the tray's record.
pub type Entry = made(Effect) | undid(Effect) | restarted

pub table Refusal   | message: LogLine {
  already_closed    | "that tray is already closed"
  wrong_count       | "the tray doesn't add up to the hand count"
  overlap_conflicts | "the refeed contradicts the saved list"
  out_of_range      | "that number is out of range for the tray's list"
  first_after_last  | "the first number is after the last"
  nothing_to_key    | "that's what the list already has there"
  nothing_to_undo   | "nothing to undo"
  scanned_since     | "that place in the list has been scanned since, so it can't be undone"
}

// `copies` has every barcode that was ever seen in this tray, and how many envelopes have it, on
// the list or pulled from it. That is 0 for one that was only held, was replaced, removed or
// undone, or was only read before a restart. `pulled` has how many of those copies were pulled.
pub type Tray {
  pub readonly scans: List<Scan> = [],
  pub readonly copies: Counts = Map(),
  pulled: Counts = Map(),
  pub readonly corrections: List<Entry> = [],
  // The record ends with a correction, and later scans rest on it, so it's too late to undo it.
  pub readonly is_scanned_since: Bool = false,
  pub readonly hand_count: Size? = none,
}
  claim if @hand_count is some(total) {
    @scans.count(scan => scan is :code(_)) + @scans.count(scan => scan is :unreadable) == total
  }
  claim every barcode: Barcode {
    (@copies.get(barcode) else 0)
      == @scans.count(scan => scan == :code(barcode)) + count_pulls(@corrections, barcode)
  }
  claim every barcode: Barcode {
    (@pulled.get(barcode) else 0) == count_pulls(@corrections, barcode)
  }
  claim every barcode: Barcode { count_pulls(@corrections, barcode) >= 0 }
  // Whatever has been scanned since, the last correction's place is still on the list.
  claim if @corrections.last() is some(:made(effect)) { effect.is_within(@scans.size) }
  // An undo can only return barcodes that the tray has seen, and pulls that it has counted.
  claim every barcode: Barcode {
    if @corrections.last() is some(:made(effect)) and effect.dropped(barcode) {
      @copies.has(barcode)
    }
  }
  claim if @corrections.last() is some(:made(:pulled(_, :code(barcode)))) {
    count_pulls(@corrections, barcode) > 0
  }

pub fn Tray.new() -> Tray {
  claim result.scans.is_empty() and result.copies.is_empty() and result.hand_count is none

  Tray {}
}

pub fn Tray.is_closed(self) -> Bool { @hand_count is not none }
pub fn Tray.readable(self) -> Int { @scans.count(scan => scan is :code(_)) }
pub fn Tray.unreadable(self) -> Int { @scans.count(scan => scan is :unreadable) }

pub fn Tray.pulled_copies(self, barcode: Barcode) -> Int {
  claim result == count_pulls(@corrections, barcode)

  @pulled.get(barcode) else 0
}

// Refuses an undo that later scans rest on. `Draft.record` asks this of each new event. It isn't
// part of `apply`, which also replays the journal: older builds saved such undos, and those stand.
pub fn Tray.refuse_late_undo(self, event: Event) {
  // For a closed tray, `apply` gives the better reason.
  if event is :corrected(:undo) and @is_scanned_since and not @is_closed() {
    fail Refusal.scanned_since
  }
}

// This is the only way to change a tray, for new events and saved ones alike.
pub fn Tray.apply(edit self, event: Event) {
  claim if (old @hand_count) is not none { fails }
  claim succeeds == (old self).accepts(event)
  claim if succeeds { @follows(old self, event) } else { identical(self, old self) }

  if @is_closed() { fail Refusal.already_closed }
  match event {
    :counted(scan) => @count(scan)
    :held(scan) => @see(scan)
    :aligned(overlap, fed) => @splice(overlap, fed)
    :restarted => @restart()
    :closed(hand_count) => @close(hand_count)
    :corrected(correction) => @correct(correction)
  }
}

// Notes whether the next `count` scans make it too late to undo the last correction. They begin
// with the list's last `overlap` envelopes, and haven't been added to it yet.
fn Tray.note_pass(edit self, overlap: Size, count: Size) {
  some(:made(effect)) = @corrections.last() else return
  first = @scans.size - overlap + 1
  crosses_correction = match effect {
    :keyed(number, _, _) | :inserted(number, _) => first <= number
    :removed(number, _) | :pulled(number, _) => if number > @scans.size {
      count > overlap
    } else {
      first < number
    }
  }

  if crosses_correction { @is_scanned_since = true }
}

fn Tray.count(edit self, scan: Scan) {
  proved require @hand_count is none

  @note_pass(overlap: 0, count: 1)
  @append(scan)
}

fn Tray.append(edit self, scan: Scan) {
  proved require @hand_count is none

  @scans.push(scan)
  counts.add(edit @copies, scan)
}

fn Tray.see(edit self, scan: Scan) {
  if scan is :code(barcode) and not @copies.has(barcode) { @copies[barcode] = 0 }
}

fn Tray.splice(edit self, overlap: Size, fed: [Scan]) {
  proved require @hand_count is none

  if overlap > @scans.size or overlap > fed.size or not align.fits(@scans, fed, overlap) {
    fail Refusal.overlap_conflicts
  }

  @note_pass(overlap, fed.size)
  start = @scans.size - overlap
  spec was = self
  for i, scan in fed {
    invariant @hand_count is none and @scans.size == max(was.scans.size, start + i)
    invariant every at in 0..@scans.size {
      @scans[at]
        == if at < start or at >= start + i or (at < was.scans.size and was.scans[at] is :code(_)) {
          was.scans[at]
        } else {
          fed[at - start]
        }
    }

    invariant every barcode: Barcode {
      @copies.has(barcode) == (was.copies.has(barcode) or fed[..i].has(:code(barcode)))
    }

    if i < overlap { @reread(start + i, scan) } else { @append(scan) }
  }
}

// A rescan adds no envelope, but it may supply a barcode that the first pass missed.
fn Tray.reread(edit self, at: Size, scan: Scan) {
  require at < @scans.size

  if @scans[at] is :unreadable {
    @scans[at] = scan
    counts.add(edit @copies, scan)
  }
}

fn Tray.restart(edit self) {
  proved require @hand_count is none

  @scans.clear()
  keep_only_pulled(edit @copies, @pulled)
  @corrections.push(:restarted)
  @is_scanned_since = false
}

fn keep_only_pulled(edit copies: Counts, pulled: Counts) {
  claim every barcode: Barcode {
    copies.get(barcode)
      == if (old copies).has(barcode) { some(pulled.get(barcode) else 0) } else { none }
  }

  for barcode, edit count in copies { count = pulled.get(barcode) else 0 }
}

fn Tray.close(edit self, hand_count: Size) {
  if @scans.size != hand_count { fail Refusal.wrong_count }
  @hand_count = hand_count
}

fn Tray.correct(edit self, correction: Correction) {
  proved require @hand_count is none
  claim succeeds == correction.fits(old self)
  claim if succeeds {
    @follows(old self, :corrected(correction))
  } else {
    identical(self, old self)
  }

  match correction {
    :key(number, scan) => @key(number, scan)
    :insert(number, scan) => @insert(number, scan)
    :remove(first, last) => @remove(first, last)
    :pull(number) => @pull(number)
    :undo => @undo()
  }

  @is_scanned_since = false
}

fn Tray.key(edit self, number: Int, scan: Scan) {
  proved require @hand_count is none

  if number < 1 or number > @scans.size { fail Refusal.out_of_range }
  if @scans[number - 1] == scan { fail Refusal.nothing_to_key }

  was = replace(edit @scans[number - 1], scan)
  counts.subtract(edit @copies, was)
  counts.add(edit @copies, scan)
  @corrections.push(:made(:keyed(number, was, scan)))
}

fn Tray.insert(edit self, number: Int, scan: Scan) {
  proved require @hand_count is none

  if number < 1 or number > @scans.size + 1 { fail Refusal.out_of_range }

  @scans.insert(number - 1, scan)
  counts.add(edit @copies, scan)
  @corrections.push(:made(:inserted(number, scan)))
}

fn Tray.remove(edit self, first: Int, last: Int) {
  proved require @hand_count is none

  if first > last { fail Refusal.first_after_last }
  if first < 1 or last > @scans.size { fail Refusal.out_of_range }

  removed = copy @scans[first - 1..last]
  @scans.remove_range(first - 1, last)
  counts.subtract_all(edit @copies, removed)
  @corrections.push(:made(:removed(first, removed)))
}

// The envelope is real, so it stays among the copies.
fn Tray.pull(edit self, number: Int) {
  proved require @hand_count is none

  if number < 1 or number > @scans.size { fail Refusal.out_of_range }

  scan = @scans.remove(number - 1)
  counts.add(edit @pulled, scan)
  @corrections.push(:made(:pulled(number, scan)))
}

// This goes ahead even if the correction has been scanned since, which `refuse_late_undo` allows
// only for an undo that's already in the journal. Later scans only add to the list's end, so the
// correction's numbers still hold. But a rescan may have read an envelope that was typed as
// unreadable, so the copy to drop is the one on the list.
fn Tray.undo(edit self) {
  proved require @hand_count is none

  some(:made(effect)) = @corrections.last() else fail Refusal.nothing_to_undo
  match effect {
    :keyed(number, was, _) => {
      listed = replace(edit @scans[number - 1], was)
      counts.subtract(edit @copies, listed)
      counts.add(edit @copies, was)
    }
    :inserted(number, _) => {
      listed = @scans.remove(number - 1)
      counts.subtract(edit @copies, listed)
    }
    :removed(first, removed) => {
      @scans.replace_range(first - 1, first - 1, removed)
      counts.add_all(edit @copies, removed)
    }
    :pulled(number, scan) => {
      @scans.insert(number - 1, scan)
      counts.subtract(edit @pulled, scan)
    }
  }

  @corrections.push(:undid(effect))
}
