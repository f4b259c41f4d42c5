// intake: records trays of envelopes from a barcode scanner, and resumes them after a jam or crash.
import cli
import io
import ./journal { Journal, Trouble }
import ./ledger { TrayName }
import ./records { Damaged }
import ./report
import ./scanning
import ./trays { Refusal }

// Records trays of envelopes, and tells rescans from true duplicates.
type Command =
  | init(folder: cli.File)                  // set up a folder for the records
  | scan(folder: cli.File, tray: TrayName)  // record a tray, or resume it
  | status(folder: cli.File)                // list the trays and their counts

Command is cli.Cli

// The exit codes for a request that the rules turn down, and for a fault of the machine or its
// files.
const refused: u8 = 1
const broken: u8 = 2

fn scan(folder: Path, name: TrayName) -> u8 {
  var intake = Journal.open(folder)
  _lock = intake.lock_tray(name)
  if scanning.record(edit intake, name, io.stdin()) { 0 } else { refused }
}

fn run(command: Command) -> u8 {
  match command {
    :init(folder) => journal.create(folder.path())
    :scan(folder, name) => return scan(folder.path(), name)
    :status(folder) => io.write_stdout(report.status(Journal.open(folder.path()).ledger))
  }

  0
}

fn main() -> u8 {
  command = cli.read<Command>("intake") catch e { return cli.report(e) }
  run(command) catch e {
    match e {
      Refusal(refusal) => io.report(refused, "intake: {refusal.message}")
      Trouble(:tray_busy) =>
        io.report(refused, "intake: that tray is in use, so stop its scan first")
      Trouble(:not_set_up) =>
        io.report(broken, "intake: that folder has no journal (see `intake init`)")
      Trouble(:rewritten) => io.report(broken, "intake: the journal was changed by something else")
      Damaged(damage) => io.report(broken, "intake: the journal is damaged at line {damage.line}")
      io.Error(error) => io.report(broken, "intake: {error}")
    }
  }
}
