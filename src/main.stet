// intake: records trays of envelopes from a barcode scanner, and resumes them after a jam or crash.
import cli
import io
import sockets
import system
import ./drafts { Draft }
import ./journal { Journal, Trouble }
import ./ledger { TrayName }
import ./records { Damaged, TrayTaken }
import ./report
import ./scanning
import ./scans { Scan }
import ./trays { Correction, Refusal }

// No command changes a tray without first taking its lock.
claim before Journal.change(_, name, _) { Journal.lock_tray(_, name) returned _ }

// Records trays of envelopes, and tells rescans from true duplicates.
type Command =
  | init(folder: cli.File)                               // set up a folder for the records
  | scan(folder: cli.File, tray: TrayName, ScanOptions)  // record a tray, or resume it
  // commit a tray's list, and flag its duplicates
  | close(folder: cli.File, tray: TrayName, hand_count: Size)
  | restart(folder: cli.File, tray: TrayName)  // empty an open tray's list, to feed all of it again
  // type in a barcode that was unreadable or misread
  | key(folder: cli.File, tray: TrayName, number: Number, code: cli.AnyText)
  // add an envelope that the scanner missed
  | insert(folder: cli.File, tray: TrayName, number: Number, code: cli.AnyText)
  // remove extra scans, which have no envelopes behind them
  | remove(folder: cli.File, tray: TrayName, first: Number, last: Number)
  // take a real envelope out of a tray
  | pull(folder: cli.File, tray: TrayName, number: Number)
  | undo(folder: cli.File, tray: TrayName)         // take back a tray's last correction
  | corrections(folder: cli.File, tray: TrayName)  // print a tray's corrections, oldest first
  | list(folder: cli.File, tray: TrayName)         // print a tray's envelopes in order
  | duplicates(folder: cli.File)                   // print the duplicates in all the trays
  | status(folder: cli.File)                       // list the trays and their counts

// Any other number is for the tray to accept or refuse.
type Number = Int where it >= 0, "can't be negative"

data ScanOptions {
  scanner: cli.File?,  // a serial port or named pipe to read, in place of standard input
}

Command is cli.Cli
ScanOptions is cli.Cli { scanner as "--scanner PATH" }

// The exit codes for a request that the rules turn down, and for a fault of the machine or its
// files.
const refused: u8 = 1
const broken: u8 = 2

data NoSuchTray {}
data Miscount { message: Text }

fn scan(folder: Path, name: TrayName, options: ScanOptions) -> u8 {
  // It does without a JAM only on a standard input that's known not to be a terminal.
  claim before scanning.record(_, _, _, waits) {
    waits != (options.scanner is none and Terminal.is_terminal(:input) returned false)
  }

  var intake = Journal.open(folder)
  _tray_lock = intake.lock_tray(name)
  var scanner = open_scanner(intake, options)

  // A device has no end, so Ctrl-C is the usual way to finish a tray.
  (is_complete, received) = sockets.until_signal([:int, :term, :hup], 5s, () => {
    scanning.record(edit intake, name, edit scanner.input, scanner.needs_jam)
  })

  if received is some(signal) { Signals.exit_with_signal(signal) }
  if is_complete { 0 } else { refused }
}

// The lock keeps other recorders off the device until this is dropped.
type Scanner { input: io.Reader, lock: io.Lock?, needs_jam: Bool }

fn open_scanner(intake: Journal, options: ScanOptions) -> Scanner {
  if options.scanner is some(device) {
    file = io.open(device.path())
    lock = intake.lock_scanner(file.stat())
    return Scanner { input: file.into_reader(), lock, needs_jam: true }
  }

  // A serial port is a terminal too. Any other input is taken for a script's.
  needs_jam = Terminal.is_terminal(:input)

  // Readers of a plain file take no scans from each other, so it needs no lock.
  var lock: io.Lock? = none
  if io.stat("/dev/stdin") is some(input) and input.kind is not :file {
    lock = intake.lock_scanner(input)
  }

  Scanner { input: io.stdin(), lock, needs_jam }
}

// Opens the journal for a command that doesn't start a new tray.
fn open_with_tray(folder: Path, name: TrayName) -> Journal {
  intake = Journal.open(folder)
  if not intake.ledger.trays.has(name) { fail NoSuchTray {} }
  intake
}

fn close(folder: Path, name: TrayName, hand_count: Size) {
  // All that's printed is the receipt of a tray that's saved as closed, at this hand count.
  claim before report.receipt(ledger, closed) {
    Journal.change returned _
      and closed == name
      and ledger.tray_or_new(name).hand_count == hand_count
  }

  claim if succeeds {
    last report.receipt returned text and io.printed() == text.bytes
  }

  var intake = open_with_tray(folder, name)
  _lock = intake.lock_tray(name)
  intake.change(name, (edit draft) => {
    // A crash may have kept the receipt from being printed, so the same close can be repeated.
    if draft.tray().hand_count == hand_count { return }
    draft.record(:closed(hand_count)) catch Refusal.wrong_count {
      fail Miscount { message: report.miscount(name, draft.tray(), hand_count) }
    }
  })

  io.write_stdout(report.receipt(intake.ledger, name))
}

fn restart(folder: Path, name: TrayName) {
  var intake = open_with_tray(folder, name)
  _lock = intake.lock_tray(name)
  intake.change(name, (edit draft) => draft.record(:restarted))
  io.write_stdout(report.instructions(name, intake.ledger.tray(name)))
}

fn correct(folder: Path, name: TrayName, correction: Correction) {
  // It records just the correction that was asked for, and shows it only once that's on the disk.
  claim before Draft.record(_, recorded) { recorded == :corrected(correction) }
  claim before io.write_stdout(_) {
    Draft.record returned _ and Draft.record.calls.size == 1 and Journal.change returned _
  }

  var intake = open_with_tray(folder, name), text = ""
  _lock = intake.lock_tray(name)
  intake.change(name, (edit draft) => {
    draft.record(:corrected(correction))
    text = report.corrected(draft)
  })

  io.write_stdout(text + report.tally(name, intake.ledger.tray(name)))
}

// Staff go by this after a crash, so what it shows has to last. But like `list`, it also has to
// work on records that can't be written.
fn show_corrections(folder: Path, name: TrayName) {
  intake = open_with_tray(folder, name)
  tray = intake.ledger.tray(name)
  if tray.corrections.is_empty() { return }
  intake.make_durable() catch e {
    Log.line("intake: couldn't make sure that these corrections are on the disk: {e}")
  }

  io.write_stdout(report.corrections(tray))
}

// A barcode may start with a dash, which only an AnyText lets through.
fn typed_scan(code: cli.AnyText) -> Scan {
  scans.parse_typed(code.text())
    else fail cli.invalid("intake", "CODE has to be printable ASCII, and can't be blank or JAM")
}

fn run(command: Command) -> u8 {
  match command {
    :init(folder) => journal.create(folder.path())
    :scan(folder, name, options) => return scan(folder.path(), name, options)
    :close(folder, name, hand_count) => close(folder.path(), name, hand_count)
    :restart(folder, name) => restart(folder.path(), name)
    :key(folder, name, number, code) => correct(folder.path(), name, :key(number, typed_scan(code)))
    :insert(folder, name, number, code) =>
      correct(folder.path(), name, :insert(number, typed_scan(code)))
    :remove(folder, name, first, last) => correct(folder.path(), name, :remove(first, last))
    :pull(folder, name, number) => correct(folder.path(), name, :pull(number))
    :undo(folder, name) => correct(folder.path(), name, :undo)
    :corrections(folder, name) => show_corrections(folder.path(), name)
    :list(folder, name) =>
      io.write_stdout(report.list(open_with_tray(folder.path(), name).ledger.tray(name)))
    :duplicates(folder) =>
      io.write_stdout(report.all_duplicates(Journal.open(folder.path()).ledger))
    :status(folder) => io.write_stdout(report.status(Journal.open(folder.path()).ledger))
  }

  0
}

fn main() -> u8 {
  command = cli.read<Command>("intake") catch e { return cli.report(e) }
  run(command) catch e {
    match e {
      cli.Error(error) => cli.report(error)
      Refusal(refusal) => io.report(refused, "intake: {refusal.message}")
      Miscount(miscount) => io.report(refused, "intake: {system.unquoted_line(miscount.message)}")
      NoSuchTray(_) => io.report(refused, "intake: nothing has been scanned in that tray")
      Trouble(:scanner_busy) => io.report(refused, "intake: that scanner is in use")
      Trouble(:tray_busy) =>
        io.report(refused, "intake: that tray is in use, so stop its scan first")
      Trouble(:not_set_up) =>
        io.report(broken, "intake: that folder has no journal (see `intake init`)")
      Trouble(:rewritten) => io.report(broken, "intake: the journal was changed by something else")
      TrayTaken(_) =>
        io.report(broken, "intake: another run changed this tray, so start `scan` again")
      Damaged(damage) => io.report(broken, "intake: the journal is damaged at line {damage.line}")
      io.Error(error) => io.report(broken, "intake: {error}")
    }
  }
}
