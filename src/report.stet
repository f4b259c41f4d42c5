// What the operator and the staff are shown.
import ./align { Advice, Doubt }
import ./drafts { Draft }
import ./duplicates { Place }
import ./ledger { Ledger, TrayName }
import ./recorder { Mode, Outcome }
import ./scans { Barcode, Scan }
import ./trays { Correction, Effect, Entry, Tray, shows }

// The text has the line that sends staff after this barcode.
pub spec fn lists_duplicate(text: [u8], barcode: Barcode) -> Bool {
  opaque
  text.contains("DUPLICATE {barcode}: ".bytes)
}

// The text warns the operator about this barcode.
pub spec fn warns_of(text: [u8], barcode: Barcode) -> Bool {
  opaque
  text.contains("{barcode} DUPLICATE: ".bytes)
}

// Joining two texts loses no flag of either.
pub proof fn joining_keeps_flags(first: [u8], second: [u8]) {
  claim every barcode: Barcode {
    if lists_duplicate(first, barcode) or lists_duplicate(second, barcode) {
      lists_duplicate(first + second, barcode)
    }
  }

  claim every barcode: Barcode {
    if warns_of(first, barcode) or warns_of(second, barcode) { warns_of(first + second, barcode) }
  }
}

fn envelopes(tray: Tray) -> Text {
  if tray.scans.size == 1 { "1 envelope" } else { "{tray.scans.size} envelopes" }
}

pub fn tally(name: TrayName, tray: Tray) -> Text {
  state = if tray.is_closed() { "closed" } else { "open" }
  "tray {name} is {state}: {envelopes(tray)}, {tray.readable()} readable and {tray.unreadable()} unreadable\n"
}

pub fn status(ledger: Ledger) -> Text {
  var text = ""
  for name, tray in ledger.trays { text += tally(name, tray) }
  text
}

pub fn list(tray: Tray) -> Text {
  var text = ""
  for at, scan in tray.scans { text += "{at + 1} {scan.label()}\n" }
  text
}

pub fn corrections(tray: Tray) -> Text {
  claim result.bytes == tray.corrections.flat_map(entry => record_lines(entry).bytes)

  var text = ""
  for entry in tray.corrections { text += record_lines(entry) }
  text
}

fn record_lines(entry: Entry) -> Text { entry_lines(entry, "correction: ", typed => typed.label()) }

// A command and the record both print these, so they can't disagree.
fn entry_lines(entry: Entry, prefix: Str, label_typed: fn(Scan) -> Text) -> Text {
  match entry {
    :made(effect) => effect_lines(effect, prefix, label_typed)
    :undid(effect) => effect_lines(effect, "{prefix}undid ", typed => typed.label())
    :restarted => "{prefix}restarted\n"
  }
}

fn effect_lines(effect: Effect, prefix: Str, label_typed: fn(Scan) -> Text) -> Text {
  match effect {
    :keyed(number, was, now) => "{prefix}keyed {number} {was.label()} as {label_typed(now)}\n"
    :inserted(number, scan) => "{prefix}inserted {number} {label_typed(scan)}\n"
    :removed(first, scans) => {
      var text = ""
      for i, scan in scans { text += "{prefix}removed {first + i} {scan.label()}\n" }
      text
    }
    :pulled(number, scan) => "{prefix}pulled {number} {scan.label()}\n"
  }
}

pub fn miscount(name: TrayName, tray: Tray, hand_count: Size) -> Text {
  sum = "{tray.readable()} readable and {tray.unreadable()} unreadable make {tray.scans.size}"
  "tray {name} stays open: {sum}, but the hand count is {hand_count}"
}

// What staff get when a tray closes.
pub fn receipt(ledger: Ledger, name: TrayName) -> Text {
  claim every barcode: Barcode {
    if ledger.is_duplicate_in(name, barcode) { lists_duplicate(result, barcode) }
  }

  claim result.bytes.contains(corrections(ledger.tray(name)).bytes)

  tray = ledger.tray(name)
  tally(name, tray)
    + unreadable_line(tray)
    + corrections(tray)
    + unlisted_lines(tray)
    + duplicate_lines(ledger, duplicates.in_tray(ledger, name))
}

fn unlisted_lines(tray: Tray) -> Text {
  var text = ""
  for barcode, count in tray.copies {
    if count == tray.pulled_copies(barcode) { text += "seen but not on the list: {barcode}\n" }
  }

  text
}

fn unreadable_line(tray: Tray) -> Text {
  var numbers = List<Text>()
  for at, scan in tray.scans {
    if scan is :unreadable { numbers.push("{at + 1}") }
  }

  if numbers.is_empty() { "" } else { "unreadable at: {numbers.join(", ")}\n" }
}

pub fn all_duplicates(ledger: Ledger) -> Text {
  claim every barcode: Barcode {
    if ledger.has_twin(barcode) { lists_duplicate(result, barcode) }
  }

  duplicate_lines(ledger, duplicates.in_all_trays(ledger))
}

fn duplicate_lines(ledger: Ledger, barcodes: Set<Barcode>) -> Text {
  claim every barcode in barcodes {
    if ledger.has_twin(barcode) { lists_duplicate(result, barcode) }
  }

  found = duplicates.places_of(ledger, barcodes)
  var text = ""
  for barcode, places in found {
    invariant every done in barcodes {
      if ledger.has_twin(done) and not _rest.has(done) { lists_duplicate(text, done) }
    }

    line = duplicate_line(barcode, places)
    proof joining_keeps_flags(text, line)
    text += line
  }

  text
}

fn duplicate_line(barcode: Barcode, places: [Place]) -> Text {
  claim lists_duplicate(result, barcode)

  "DUPLICATE {barcode}: {places.map(describe_place).join(", ")}\n"
}

fn describe_place(place: Place) -> Text {
  match place.spot {
    :envelope(number) => "tray {place.tray} envelope {number}"
    :pulled(_) => "tray {place.tray} (pulled)"
    :only_seen => "tray {place.tray} (seen but not on its list)"
  }
}

// Tells the operator where to feed from, at the start and after a jam.
pub fn instructions(name: TrayName, tray: Tray) -> Text {
  if tray.scans.is_empty() {
    return "tray {name} is empty: feed it from its first envelope\n"
  }

  steps = next_steps(tray, align.advise(tray.scans), needs_jam: false)
  "tray {name} has {envelopes(tray)} saved: {steps}\n"
}

// What a scan prints before it reads anything.
pub fn opening(name: TrayName, tray: Tray, mode: Mode) -> Text {
  text = instructions(name, tray)
  if mode is :counting { text } else { text + jam_reminder }
}

const jam_reminder = "send JAM before you feed, in case older scans are still waiting\n"
pub const jam_missing = "not counting: send JAM first\n"

const restart_advice = "use `intake restart` and feed the whole tray"

// Puts the advice in words, to end a line with.
fn next_steps(tray: Tray, advice: Advice, needs_jam: Bool) -> Text {
  refeed = if needs_jam { "send JAM, and feed again" } else { "and feed again" }
  match advice {
    :at_or_before(at) => "back up to {envelope_at(tray, at)} or earlier, {refeed}"
    :exactly(at) => "back up to exactly {envelope_at(tray, at)}, {refeed}"
    :restart => "there's too little to line up with, so {restart_advice}"
  }
}

// An exact refeed is the last one that's left to try. Other advice needs no such line.
fn last_resort_line(advice: Advice) -> Text {
  if advice is :exactly(_) { "if that keeps failing, {restart_advice}\n" } else { "" }
}

fn envelope_at(tray: Tray, at: Size) -> Text { "envelope {at + 1} ({tray.scans[at].label()})" }

table reason(doubt: Doubt) -> Str {
  :no_match         => "the refeed doesn't match the end of the saved list"
  :too_few_matches  => "only one barcode matches, and it could be a true duplicate"
  :several_overlaps => "the refeed fits in more than one place"
}

pub fn unsure(tray: Tray, doubt: Doubt, reach: Size) -> Text {
  advice = align.advise_retry(tray.scans, reach)
  text = "UNSURE: {reason(doubt)}\n"
    + "not counting: {next_steps(tray, advice, needs_jam: true)}\n"
    + last_resort_line(advice)
  if doubt is :no_match { text + correction_hint(tray) } else { text }
}

const envelopes_in_hint = 5

// No refeed matches a list whose end is wrong, so the operator is shown that end.
fn correction_hint(tray: Tray) -> Text {
  var ending = List<Text>()
  for at in max(tray.scans.size - envelopes_in_hint, 0)..tray.scans.size {
    ending.push("{at + 1} {tray.scans[at].label()}")
  }

  "if the list is wrong, stop and correct it: it ends {ending.join(", ")}\n"
}

// What a scan prints when it ends. With `is_cut_short`, its last line had no ending.
pub fn summary(name: TrayName, tray: Tray, mode: Mode, is_cut_short: Bool) -> Text {
  var text = ""
  if mode is :aligning(refeed) and mode.has_uncounted_scans() {
    text += unfinished(tray, refeed.fed.size)
  }

  if is_cut_short { text += "not counted: the last scan was cut short\n" }
  text + tally(name, tray)
}

// For a refeed that stopped after `fed` scans, with no verdict.
fn unfinished(tray: Tray, fed: Size) -> Text {
  advice = align.advise_retry(tray.scans, reach: fed)
  "UNSURE: the refeed ended before it could be lined up\n"
    + "not counted: {next_steps(tray, advice, needs_jam: false)}\n"
    + last_resort_line(advice)
}

// Describes the scan that the draft has just recorded.
pub fn scanned(draft: Draft, outcome: Outcome) -> Text {
  spec event = outcome.event()
  claim every was: Tray, barcode: Barcode {
    if was.accepts(event)
        and draft.tray().follows(was, event)
        and shows(event, barcode)
        and draft.ledger.is_duplicate_in(draft.name, barcode) {
      warns_of(result, barcode)
    }
  }

  list = draft.tray().scans
  match outcome {
    :counted(scan) => "counted {list.size} {flagged(draft, scan)}\n"
    :held(scan) => "held {flagged(draft, scan)}\n"
    :aligned(overlap, fed) => {
      start = list.size - fed.size
      var text = "lined up: the refeed began at envelope {start + 1}\n"
      for at in start..list.size {
        invariant every done in start..at {
          if list[done] is :code(barcode) and draft.ledger.is_duplicate_in(draft.name, barcode) {
            warns_of(text, barcode)
          }
        }

        kind = if at < start + overlap { "rescan" } else { "counted" }
        text += "{kind} {at + 1} {flagged(draft, list[at])}\n"
      }

      text
    }
  }
}

// Describes the correction that the draft has just recorded.
pub fn corrected(draft: Draft) -> Text {
  claim every was: Tray, correction: Correction, barcode: Barcode {
    if draft.tray().follows(was, :corrected(correction))
        and shows(:corrected(correction), barcode)
        and draft.ledger.is_duplicate_in(draft.name, barcode) {
      warns_of(result, barcode)
    }
  }

  entry = draft.tray().corrections.last() else panic("a correction leaves an entry")
  entry_lines(entry, "", typed => flagged(draft, typed))
}

fn flagged(draft: Draft, scan: Scan) -> Text {
  claim if scan is :code(barcode) {
    if draft.ledger.is_duplicate_in(draft.name, barcode) {
      warns_of(result, barcode)
    } else if draft.ledger.was_seen(draft.name, barcode) {
      result == barcode
    }
  }

  :code(barcode) = scan else return scan.label()
  var warnings =
    duplicates.other_trays(draft.ledger, draft.name, barcode).map(other => "seen in tray {other}")
  if draft.tray().copies.get(barcode) is some(count) and count > 1 {
    warnings.push("{count} times in this tray")
  }

  if warnings.is_empty() { barcode } else { "{barcode} DUPLICATE: {warnings.join(", ")}" }
}
