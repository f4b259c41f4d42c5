import random
import ./align
import ./helpers { scans_of }
import ./scans { Barcode }
import ./trays { Tray }

fn feed(edit tray: Tray, scans: [Scan]) -> Mode {
  var mode = after_jam(tray.scans)
  for scan in scans { tray.apply(mode.step(scan).event()) }
  mode
}

test "counting goes on after a refeed is lined up" {
  var tray = Tray.new()
  _ = feed(edit tray, scans_of("A B C D"))
  expect feed(edit tray, scans_of("C D E C")) is :counting
  expect tray.scans == scans_of("A B C D E C")
}

test "once it's unsure, later scans can't line it up by chance" {
  var tray = Tray.new()
  _ = feed(edit tray, scans_of("A B C"))
  expect feed(edit tray, scans_of("E B C D")) is :unsure(:no_match, _)
  expect tray.scans == scans_of("A B C")
}

// The real envelopes are numbered from 0, and some are true duplicates of an earlier one. No two
// pairs are equally far apart, since that could mimic a rescan (README.md).
fn barcode_of(envelope: Int) -> Barcode {
  number = if envelope % 7 == 6 { envelope - 1 - envelope / 7 } else { envelope }
  Barcode.of("E{number}") else panic("it's printable")
}

// Each pass misses a fifth of the codes, and stops at random. The operator backs up by a random
// amount, or sometimes skips ahead, and restarts the tray if it has too little to line up with.
fn check_jams(seed: u32) {
  var rng = random.new(seed), tray = Tray.new()
  for _ in 0..40 {
    if align.suggest_start(tray.scans, 0) is none { tray.apply(:restarted) }
    saved = tray.scans.size
    start = if saved == 0 { 0 } else { max(saved + 2 - rng.below(12), 0) }
    pass = List.filled_by(1 + rng.below(20), i => {
      if rng.below(5) == 0 { Scan.unreadable } else { Scan.code(barcode_of(start + i)) }
    })

    mode = feed(edit tray, pass)
    expect tray.scans.size == if mode is :counting { start + pass.size } else { saved }
    for at, scan in tray.scans { expect scan is :unreadable or scan == :code(barcode_of(at)) }
  }

  // Backing up at random may never go far enough, but following the advice does.
  advised = align.suggest_start(tray.scans, 0)
  if advised is none { tray.apply(:restarted) }
  real = List.filled_by(tray.scans.size + 21, at => Scan.code(barcode_of(at)))
  from = advised else 0
  expect feed(edit tray, real[from..]) is :counting
  expect tray.scans[from..] == real[from..]
}

test "however often it jams, the list is the start of the real tray" (seed: u32) {
  check_jams(seed)
}

test "a tail that no random handful gets past is lined up by the advice" { check_jams(735535500) }
