// Drawn scans and corrections have to print and leave just what the model in model.tests does.
import random
import server/scenarios { CommandResult, HostProcess, becomes_true, run_command, start_command }
import ../main { drawn_word, feed, send, with_intake }
import ./model { Center, printed_on }

fn is_about_a_scan(line: Str) -> Bool {
  ["held ", "lined up", "rescan ", "counted "].any(word => line.starts_with(word))
}

// Compares what was shown with the model's lines for a pass that really began at index `start`.
// Returns how many of its scans were held.
fn expect_pass(shown: Str, tray: Int, start: Int, words: [Text], edit center: Center) -> Int {
  lines = shown.lines().filter(is_about_a_scan)
  held = lines.count(line => line.starts_with("held "))
  expect lines.join("\n") == center.pass(tray, start, words, held).join("\n")
  held
}

// T0's recorder reads a pipe. The others read terminals, where any tray's scans may be waiting.
fn start_recorder(tray: Int, edit center: Center, edit rng: random.Rng) -> HostProcess {
  scanner = start_command("scan d T{tray}", has_terminal: tray > 0)
  if tray == 0 { return scanner }

  waiting = List.filled_by(rng.below(5), _ => {
    if rng.below(5) == 0 { "?" } else { printed_on(rng.below(3), rng.below(30)) }
  })

  send(scanner, "{waiting.join(" ")} JAM", until: "\ntray ")
  lines = scanner.stdout().lines()
  expect lines[1] == "send JAM before you feed, in case older scans are still waiting"
  expect lines[2..].join("\n") == (center.hold(tray, waiting) + [lines[0]]).join("\n")
  scanner
}

// Each pass misses a fifth of the codes, and ends in a jam. The operator backs up by a random
// amount, or sometimes skips ahead. Now and then a recorder is killed, or its tray restarted.
test "three recorders that keep jamming show what's really in their trays" (seed: u32)
    with scenarios {
  set_time_limit(120s)
  with_intake(() => {
    var rng = random.new(seed), center = Center.new(3), lined_up = 0
    var scanners = List.filled_by(3, tray => start_recorder(tray, edit center, edit rng))
    for round in 0..30 {
      tray = if round < 3 { round } else { rng.below(3) }
      edit scanner = scanners[tray]
      if rng.below(4) == 0 {
        scanner.signal(:kill)
        _ = scanner.wait_for_exit(1s)
        if round >= 3 and rng.below(3) == 0 {
          expect run_command("restart d T{tray}").exit_code == 0
          center.restart(tray)
        }

        scanner = start_recorder(tray, edit center, edit rng)
      }

      saved = center.lists[tray].size
      start = if saved == 0 { 0 } else { max(saved + 1 - rng.below(9), 0) }
      words = List.filled_by(3 + rng.below(12), i => {
        if rng.below(5) == 0 { "?" } else { printed_on(tray, start + i) }
      })

      expect becomes_true(1s, () => not scanner.stdout().is_empty())
      earlier = scanner.stdout().size
      send(scanner, "{words.join(" ")} JAM", until: "\ntray ")
      held = expect_pass(scanner.stdout()[earlier..], tray, start, words, edit center)
      if saved > 0 and held < words.size { lined_up += 1 }
    }

    expect lined_up > 0
    var flags = Set<Text>()
    for tray, scanner in scanners {
      scanner.close_input()
      expect scanner.wait_for_exit(1s) == 0
      receipt = run_command("close d T{tray} {center.lists[tray].size}").stdout
      expect receipt.lines().sorted().join("\n") == center.receipt(tray).join("\n")
      flags.extend(center.receipt(tray).filter(line => line.starts_with("DUPLICATE")))
    }

    duplicates = run_command("duplicates d").stdout
    expect duplicates.lines().sorted().join("\n") == flags.keys().sorted().join("\n")
  })
}

// Feeds the list again, just as it was read, and up to two new envelopes. It begins at the first
// envelope or at a readable one, so that twins can't line it up in the wrong place.
fn feed_more(tray: Int, edit center: Center, edit rng: random.Rng) {
  list = center.lists[tray]
  start = list[..rng.below(list.size + 1)].find_last_where(word => word != "?") else 0
  words = list[start..] + List.filled_by(rng.below(3), _ => drawn_word(edit rng))
  shown = feed("T{tray}", words.join(" ")).stdout
  _ = expect_pass(shown, tray, start, words, edit center)
}

fn expect_correction(command: Str, lines: [Text], tally: Str) {
  shown = run_command(command)
  if lines.is_empty() {
    expect shown.exit_code == 1 and shown.stdout == ""
  } else {
    expect shown == CommandResult { stdout: "{lines.join("\n")}\n{tally}\n" }
  }
}

fn correct_at_random(tray: Int, edit center: Center, edit rng: random.Rng) {
  if rng.below(10) == 0 {
    expect run_command("restart d T{tray}").exit_code == 0
    center.restart(tray)
    return
  }

  number = rng.below(center.lists[tray].size + 3)
  last = max(number - 1 + rng.below(4), 0)
  word = drawn_word(edit rng)
  (command, lines) = match rng.below(4) {
    0 => ("key d T{tray} {number} '{word}'", center.key(tray, number, word))
    1 => ("insert d T{tray} {number} '{word}'", center.insert(tray, number, word))
    2 => ("remove d T{tray} {number} {last}", center.remove(tray, number, last))
    else => ("pull d T{tray} {number}", center.pull(tray, number))
  }

  expect_correction(command, lines, center.tally(tray, "open"))
}

// Most barcodes have twins, and some numbers are out of range.
test "drawn corrections print and leave what a plain model does" (seed: u32) with scenarios {
  set_time_limit(120s)
  with_intake(() => {
    var rng = random.new(seed), center = Center.new(2)
    for round in 0..20 {
      tray = round % 2
      if center.lists[tray].is_empty() {
        words = List.filled_by(1 + rng.below(6), _ => drawn_word(edit rng))
        lines = center.pass(tray, 0, words, 0) + [center.tally(tray, "open")]
        expect feed("T{tray}", words.join(" ")).stdout.lines()[1..].join("\n") == lines.join("\n")
      }

      correct_at_random(tray, edit center, edit rng)
      for _ in 0..rng.below(3) { feed_more(tray, edit center, edit rng) }
      if rng.below(2) == 0 {
        expect_correction("undo d T{tray}", center.undo(tray), center.tally(tray, "open"))
      }
    }

    for tray, list in center.lists {
      listed = run_command("list d T{tray}").stdout
      expect listed == List.filled_by(list.size, at => "{at + 1} {list[at]}\n").join("")
      record = run_command("corrections d T{tray}").stdout
      expect record.lines().join("\n") == center.records[tray].join("\n")
      receipt = run_command("close d T{tray} {list.size}").stdout
      expect receipt.contains(record)
      expect receipt.lines().sorted().join("\n") == center.receipt(tray).join("\n")
    }
  })
}
