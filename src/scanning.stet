// Records a tray from a scanner, until the scanner's input ends or the task is canceled.
import io
import tasks
import ./journal { Journal }
import ./ledger { Draft, TrayName }
import ./recorder { Mode }
import ./report
import ./scans { Decoder, Message }
import ./trays { Refusal }

// Returns whether everything that was fed since the last jam was accounted for.
pub fn record(edit journal: Journal, name: TrayName, edit scanner: io.Reader) -> Bool {
  var mode = Mode.counting, decoder = Decoder.new()
  change_and_show(edit journal, name, (edit draft) => {
    if draft.tray().is_closed() { fail Refusal.already_closed }
    handle(:jam, edit mode, edit draft)
  })

  // The scans that arrive during one sync share the next, so a slow disk doesn't fall behind.
  while next_chunk(edit scanner) is some(chunk) {
    messages = decoder.decode(chunk)
    if messages.is_empty() { continue }
    change_and_show(edit journal, name, (edit draft) => {
      var text = ""
      for message in messages { text += handle(message, edit mode, edit draft) }
      text
    })
  }

  tray = journal.ledger.tray(name)
  var summary = "", is_complete = mode is not :unsure(_, _)
  if mode is :aligning(refeed) and not refeed.fed.is_empty() {
    summary += report.unfinished(tray, refeed.fed.size)
    is_complete = false
  }

  if decoder.is_mid_line() {
    summary += "not counted: the last scan was cut short\n"
    is_complete = false
  }

  as_cleanup(() => io.write_stdout(summary + report.tally(name, tray)))
  is_complete
}

fn next_chunk(edit scanner: io.Reader) -> List<u8>? {
  if tasks.is_canceled() { return none }
  scanner.next() catch io.Error { reason: :canceled, .. } { none }
}

// Makes a change, and shows the text that `decide` returns once the change is on the disk.
fn change_and_show<E>(
  edit journal: Journal,
  name: TrayName,
  decide: fn(edit Draft) -> Text fails E,
) {
  claim before io.write_stdout(_) { Journal.change returned _ }

  // A signal doesn't drop scans that have already been read.
  tasks.uncanceled(forever, () => {
    var text = ""
    journal.change(name, (edit draft) => text = decide(edit draft))
    io.write_stdout(text)
  })
}

// Returns what to tell the operator.
fn handle(message: Message, edit mode: Mode, edit draft: Draft) -> Text {
  :envelope(scan) = message else {
    mode = recorder.after_jam(draft.tray().scans)
    return report.instructions(draft.name, draft.tray())
  }

  was_aligning = mode is :aligning(_)
  event = mode.step(scan)
  draft.record(event)
  var text = report.progress(draft, event)
  if was_aligning and mode is :unsure(doubt, reach) {
    text += report.unsure(draft.tray(), doubt, reach)
  }

  text
}
