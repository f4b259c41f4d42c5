// Records a tray from a scanner, until the scanner's input ends or the task is canceled.
part refeed_proofs

import io
import tasks
import ./drafts { Draft }
import ./journal { Journal }
import ./ledger { TrayName }
import ./overlap_rules { is_certain }
import ./recorder { Mode }
import ./report
import ./scans { Barcode, Decoder, Message }
import ./trays { Refusal }

// Returns whether everything that was fed since the last jam was accounted for. With `needs_jam`,
// scans are held, and never counted, until the scanner sends its first JAM.
pub fn record(
  edit journal: Journal,
  name: TrayName,
  edit scanner: io.Reader,
  needs_jam: Bool,
) -> Bool {
  // Every start counts as a jam, so a resumed tray's refeed isn't counted as new.
  claim before next_chunk(_) { begin returned _ }

  // With `needs_jam`, only the scanner's JAM lets a scan be counted or lined up.
  claim before Draft.record(_, event) {
    if needs_jam and handle(:jam).calls.size == 0 { event is :held(_) }
  }

  // An overlap is certain for the list that the tray has when it's recorded.
  claim before Draft.record(draft, event) {
    if event is :aligned(overlap, fed) { is_certain(draft.tray().scans, fed, overlap) }
  }

  claim before handle(message, given, draft) {
    message is :jam or given.is_current(draft.tray().scans)
  }

  var mode = begin(edit journal, name, needs_jam), decoder = Decoder.new()

  // The scans that arrive during one sync share the next, so a slow disk doesn't fall behind.
  while next_chunk(edit scanner) is some(chunk) {
    invariant is_up_to_date(journal, name, mode)
    invariant if needs_jam and handle(:jam).calls.size == 0 { mode is :awaiting_jam(_) }

    messages = decoder.decode(chunk)
    if messages.is_empty() { continue }
    change_and_show(edit journal, name, messages, edit mode)
  }

  is_cut_short = decoder.is_mid_line()
  summary = report.summary(name, journal.ledger.tray(name), mode, is_cut_short)
  as_cleanup(() => io.write_stdout(summary))
  not mode.has_uncounted_scans() and not is_cut_short
}

// Catches up with the journal, tells the operator where to feed from, and returns the first mode.
fn begin(edit journal: Journal, name: TrayName, needs_jam: Bool) -> Mode {
  claim if succeeds { is_up_to_date(journal, name, result) }
  claim if succeeds {
    if needs_jam {
      result is :awaiting_jam(_)
    } else {
      result == recorder.after_jam(journal.ledger.tray_or_new(name).scans)
    }
  }

  claim before io.write_stdout(_) { Journal.change returned _ }
  claim if succeeds {
    last report.opening returned text and io.printed() == text.bytes
  }

  // A scan that a signal ends this early still needs its tray, for the tally.
  tasks.uncanceled(forever, () => {
    // This turn records nothing. After it, another run's change to the tray stops this one.
    journal.change(name, (edit draft) => {
      if draft.tray().is_closed() { fail Refusal.already_closed }
    })

    tray = journal.ledger.tray(name)
    mode = recorder.at_start(tray.scans, needs_jam)
    io.write_stdout(report.opening(name, tray, mode))
    mode
  })
}

fn next_chunk(edit scanner: io.Reader) -> List<u8>? {
  if tasks.is_canceled() { return none }
  scanner.next() catch io.Error { reason: :canceled, .. } { none }
}

// Records these messages, and shows what became of them once that's on the disk.
fn change_and_show(edit journal: Journal, name: TrayName, messages: [Message], edit mode: Mode) {
  proved require is_up_to_date(journal, name, mode)
  claim if succeeds { is_up_to_date(journal, name, mode) }
  claim before io.write_stdout(_) { Journal.change returned _ }
  claim if succeeds {
    last handle_all(handled) returned text and handled == messages and io.printed() == text.bytes
  }

  // A signal doesn't drop scans that have already been read.
  tasks.uncanceled(forever, () => {
    var text = ""
    journal.change(name, (edit draft) => text = handle_all(messages, edit mode, edit draft))
    io.write_stdout(text)
  })
}

// The mode is right for the tray's list, and the journal will take no other run's change to it.
spec fn is_up_to_date(journal: Journal, name: TrayName, mode: Mode) -> Bool {
  journal.own_tray == name
    and journal.ledger.trays.get(name) is some(tray)
    and mode.is_current(tray.scans)
}

fn handle_all(messages: [Message], edit mode: Mode, edit draft: Draft) -> Text {
  claim draft.name == (old draft).name
  claim if old mode is :awaiting_jam(_) and handle(:jam).calls.size == 0 {
    mode is :awaiting_jam(_)
  }

  claim if succeeds and (old mode).is_current((old draft).tray().scans) {
    mode.is_current(draft.tray().scans)
  }

  claim every barcode: Barcode, other: TrayName {
    if succeeds
        and messages.has(:envelope(:code(barcode)))
        and other != draft.name
        and (old draft).ledger.was_seen(other, barcode) {
      report.warns_of(result, barcode)
    }
  }

  var text = ""
  for at, message in messages {
    invariant draft.name == (old draft).name and identical(draft.start, (old draft).start)
    invariant if old mode is :awaiting_jam(_) and handle(:jam).calls.size == 0 {
      mode is :awaiting_jam(_)
    }

    invariant if (old mode).is_current((old draft).tray().scans) {
      mode.is_current(draft.tray().scans)
    }

    invariant every barcode: Barcode, other: TrayName {
      if messages[..at].has(:envelope(:code(barcode)))
          and other != draft.name
          and (old draft).ledger.was_seen(other, barcode) {
        report.warns_of(text, barcode)
      }
    }

    lines = handle(message, edit mode, edit draft)
    proof report.joining_keeps_flags(text, lines)
    text += lines
  }

  text
}

// Returns what to tell the operator.
fn handle(message: Message, edit mode: Mode, edit draft: Draft) -> Text {
  spec was = (old draft).ledger.tray_or_new((old draft).name)
  claim draft.name == (old draft).name and identical(draft.start, (old draft).start)

  // The mode keeps up with the tray's list, and an open tray refuses none of its events.
  claim if message is :jam or (old mode).is_current(was.scans) {
    (succeeds or was.is_closed()) and mode.is_current(draft.tray().scans)
  }

  // If the mode is up to date, an overlap that's recorded is certain for the tray's list.
  claim before Draft.record(recording, event) {
    if (old mode).is_current((old draft).tray().scans) and event is :aligned(overlap, fed) {
      is_certain(recording.tray().scans, fed, overlap)
    }
  }

  // Scans from before the first JAM leave no trace in the list, or in how later ones are judged.
  claim if old mode is :awaiting_jam(_) {
    draft.tray().scans == was.scans
      and if message is :jam {
        mode == recorder.after_jam(was.scans)
      } else {
        mode is :awaiting_jam(_)
      }
  }

  // A barcode is remembered, and if it's a duplicate the operator is told, whatever the mode.
  claim if succeeds and message is :envelope(:code(barcode)) {
    draft.ledger.was_seen(draft.name, barcode)
      and if draft.ledger.is_duplicate_in(draft.name, barcode) { report.warns_of(result, barcode) }
  }

  :envelope(scan) = message else {
    mode = recorder.after_jam(draft.tray().scans)
    return report.instructions(draft.name, draft.tray())
  }

  was_aligning = mode is :aligning(_)
  is_first_held = mode is :awaiting_jam(false)
  outcome = mode.step(scan)
  draft.record(outcome.event())
  var text = report.scanned(draft, outcome)
  if is_first_held { text += report.jam_missing }
  if was_aligning and mode is :unsure(doubt, reach) {
    text += report.unsure(draft.tray(), doubt, reach)
  }

  text
}
