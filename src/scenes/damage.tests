// No command passes over part of the journal silently.
import random
import server/scenarios { CommandResult, read_file, run_command, write_file }
import ../main { feed, send, start_scan, with_intake }

// T1 is A B C, and is closed.
const closed_tray: [u8] = embed "journals/closed_tray.txt"

fn warning(action: Str, bytes: Int) -> Text {
  "intake: {action} an unfinished end of the journal ({bytes} bytes), so records may be missing\n"
}

// Saves three trays and closes one, and returns the journal.
fn save_three_trays() -> List<u8> {
  for (tray, words) in [("T1", "A B C"), ("T2", "D E A"), ("T3", "F")] { _ = feed(tray, words) }
  expect run_command("pull d T2 1").exit_code == 0 and run_command("close d T1 3").exit_code == 0
  scenarios.read_file_bytes("d/journal") else panic("it was set up")
}

test "a missing or damaged journal, or a bad name, stops the command" with scenarios {
  with_intake(() => {
    expect run_command("scan typo T1") == CommandResult {
      exit_code: 2,
      stderr: "intake: that folder has no journal (see `intake init`)\n",
    }

    expect run_command("scan d ../T1").exit_code == 2
    write_file("d/journal", "intake journal 1\nnonsense\n")
    damaged = CommandResult { exit_code: 2, stderr: "intake: the journal is damaged at line 2\n" }
    expect feed("T1", "A") == damaged
    expect run_command("status d") == damaged
  })
}

test "trays don't vanish without a word if the journal's end is zeroed" with scenarios {
  with_intake(() => {
    saved = save_three_trays()
    write_file("d/journal", saved[..40] + List.filled(saved.size - 40, u8(0)))
    lost = saved.size - "intake journal 1\n".size
    for command in ["status d", "duplicates d"] {
      expect run_command(command) == CommandResult { stderr: warning("ignored", lost) }
    }

    expect feed("T4", "A").stderr == warning("ignored", lost) + warning("dropped", lost)
    expect run_command("status d")
      == CommandResult { stdout: "tray T4 is open: 1 envelope, 1 readable and 0 unreadable\n" }
  })
}

test "the trays before a zeroed end are still shown" with scenarios {
  with_intake(() => {
    unfinished = `31877a60 {"at":"2027` + "\u{0}".repeat(200)
    write_file("d/journal", concat([closed_tray, unfinished]))
    expect run_command("status d") == CommandResult {
      stdout: "tray T1 is closed: 3 envelopes, 3 readable and 0 unreadable\n",
      stderr: warning("ignored", 220),
    }
  })
}

// The journal is cut anywhere, and zeros may follow. Some of these commands are then refused.
test "every command warns of just the bytes that it passes over, and otherwise acts the same" (
  seed: u32,
) with scenarios {
  set_time_limit(120s)
  with_intake(() => {
    var rng = random.new(seed)
    saved = save_three_trays()
    for command in [
      "scan d T2", "close d T2 2", "restart d T2", "key d T2 1 K", "insert d T2 1 K",
      "remove d T2 1 1", "pull d T2 1", "undo d T2", "corrections d T2", "list d T2",
      "duplicates d", "status d",
    ] {
      kept = saved[..saved.size - rng.below(saved.size - "intake journal 1".size)]
      sound = kept[..(kept.find_last('\n') else panic("it has the header")) + 1]
      write_file("d/journal", sound)
      expected = run_command(command)
      expect not expected.stderr.contains("records may be missing")

      damaged = kept + List.filled(rng.below(2) * rng.below(2000), u8(0))
      write_file("d/journal", damaged)
      shown = run_command(command)
      lost = damaged.size - sound.size
      var warnings = if lost > 0 { warning("ignored", lost) } else { "" }
      if scenarios.read_file_bytes("d/journal") is some(left) and not left.starts_with(damaged) {
        warnings += warning("dropped", lost)
      }

      expect shown == CommandResult { ..expected, stderr: warnings + expected.stderr }
    }
  })
}

test "a running scan warns of an unfinished end that another run left" with scenarios {
  with_intake(() => {
    scanner = start_scan("T1", "A")
    write_file("d/journal", "{read_file("d/journal") else panic("it was set up")}1")
    send(scanner, "B", until: "counted 2 B\n")
    expect scanner.stderr() == warning("dropped", 1)
  })
}
