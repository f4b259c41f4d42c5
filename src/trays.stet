// One tray's list of envelopes, and the events that change it.
import ./align
import ./scans { Barcode, Scan }

// An event is a decision that has been made, so a saved one means the same if the rules for lining
// up a refeed later change.
pub type Event =
  | counted(Scan)
  | held(Scan)  // It's part of a refeed that hasn't been lined up, so it's seen but not counted.
  | aligned(overlap: Size, fed: List<Scan>)
  | restarted
  | closed(hand_count: Size)

pub type Refusal = already_closed | wrong_count | overlap_conflicts

// `copies` has every barcode that was ever seen in this tray, and how many of `scans` have it. That
// is 0 for one that was only held, or was only read before a restart.
pub type Tray {
  pub readonly scans: List<Scan> = [],
  pub readonly copies: Map<Barcode, Int> = Map(),
  pub readonly hand_count: Size? = none,
}

pub fn Tray.new() -> Tray { Tray {} }
pub fn Tray.is_closed(self) -> Bool { @hand_count is not none }
pub fn Tray.readable(self) -> Int { @scans.count(scan => scan is :code(_)) }
pub fn Tray.unreadable(self) -> Int { @scans.count(scan => scan is :unreadable) }

// A refused event changes nothing.
pub fn Tray.apply(edit self, event: Event) {
  if @is_closed() { fail Refusal.already_closed }
  match event {
    :counted(scan) => @count(scan)
    :held(scan) => @see(scan)
    :aligned(overlap, fed) => @splice(overlap, fed)
    :restarted => @restart()
    :closed(hand_count) => @close(hand_count)
  }
}

fn Tray.count(edit self, scan: Scan) {
  @scans.push(scan)
  if scan is :code(barcode) { @copies.increment(barcode) }
}

fn Tray.see(edit self, scan: Scan) {
  if scan is :code(barcode) and not @copies.has(barcode) { @copies[barcode] = 0 }
}

fn Tray.splice(edit self, overlap: Size, fed: [Scan]) {
  if overlap > @scans.size or overlap > fed.size or not align.fits(@scans, fed, overlap) {
    fail Refusal.overlap_conflicts
  }

  start = @scans.size - overlap
  for i, scan in fed {
    if i < overlap { @reread(start + i, scan) } else { @count(scan) }
  }
}

// A rescan adds no envelope, but it may supply a barcode that the first pass missed.
fn Tray.reread(edit self, at: Size, scan: Scan) {
  require at < @scans.size

  if @scans[at] is :unreadable and scan is :code(barcode) {
    @scans[at] = scan
    @copies.increment(barcode)
  }
}

fn Tray.restart(edit self) {
  @scans.clear()
  for _, edit count in @copies { count = 0 }
}

fn Tray.close(edit self, hand_count: Size) {
  if @scans.size != hand_count { fail Refusal.wrong_count }
  @hand_count = hand_count
}
