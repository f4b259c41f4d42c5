// Whatever was shown survives a signal, a kill, a power cut or a failing disk.
import server/scenarios {
  CommandResult, becomes_true, check_all_or_nothing, power_loss, run_command, start_command,
}
import ../main { feed, lines_of, start_scan, with_intake }

test "a signal ends the scan with its tally" with scenarios {
  with_intake(() => {
    scanner = start_scan("T1", "A")
    scanner.signal(:int)
    expect scanner.wait_for_exit(1s) == 130
    expect scanner.stdout().ends_with("tray T1 is open: 1 envelope, 1 readable and 0 unreadable\n")
  })
}

test "whatever fails, a command happens completely or not at all" with scenarios {
  (command, input) = each(("scan d T1", "B C D E F"), ("close d T1 4", ""), ("restart d T1", ""))
  with_intake(() => {
    _ = feed("T1", "A B ? D")
    check_all_or_nothing(command, input: lines_of(input), reads: ["status d", "list d T1"])
  })
}

test "a close that's repeated after a failed sync survives a power cut" with scenarios {
  faults = "error(Disk.sync_yielding, 3, failed(other)), error(Disk.size, 2, failed(other)), late_power_loss(after_failed_sync, 1)"
  with_intake(() => {
    _ = feed("T1", "A B ? D")
    check_all_or_nothing("close d T1 4", reads: ["status d", "list d T1"], replay: faults)
  })
}

test "what was shown as counted survives, and a refeed then finishes the tray" with scenarios {
  with_intake(() => {
    _ = feed("T1", "A B C")
    shown = simulate(() => {
      scanner = start_command("scan d T1")
      for word in ["B", "C", "D", "E", "F"] {
        scanner.type_text("{word}\n")
        _ = becomes_true(1s, () => scanner.stdout().contains(" {word}\n"))
      }

      scanner.close_input()
      _ = scanner.wait_for_exit(1m)
      scanner.stdout()
    })

    power_loss()
    saved = run_command("list d T1").stdout
    expect saved.starts_with("1 A\n2 B\n3 C\n")
    for line in shown.lines() {
      if line.strip_prefix("counted ") is some(envelope) { expect saved.contains("{envelope}\n") }
    }

    expect feed("T1", "B C D E F G").exit_code == 0
    expect run_command("close d T1 7")
      == CommandResult { stdout: "tray T1 is closed: 7 envelopes, 7 readable and 0 unreadable\n" }
  })
}

fn list_and_record() -> Text {
  run_command("list d T1").stdout + run_command("corrections d T1").stdout
}

test "a correction happens whole or not at all, and survives once it's shown" with scenarios {
  set_time_limit(120s)
  (command, corrected) = each(
    ("key d T1 2 K", "1 A\n2 K\n3 C\ncorrection: keyed 2 B as K\n"),
    ("insert d T1 2 K", "1 A\n2 K\n3 B\n4 C\ncorrection: inserted 2 K\n"),
    ("remove d T1 1 2", "1 C\ncorrection: removed 1 A\ncorrection: removed 2 B\n"),
    ("pull d T1 2", "1 A\n2 C\ncorrection: pulled 2 B\n"),
  )

  with_intake(() => {
    _ = feed("T1", "A B C")
    shown = simulate(() => run_command(command).stdout) + run_command("corrections d T1").stdout
    power_loss()
    saved = list_and_record()
    expect saved == corrected or (shown.is_empty() and saved == "1 A\n2 B\n3 C\n")
  })
}

test "an undo happens whole or not at all, and survives once it's shown" with scenarios {
  set_time_limit(120s)
  removal = "correction: removed 1 A\ncorrection: removed 2 B\n"
  undoing = "correction: undid removed 1 A\ncorrection: undid removed 2 B\n"
  with_intake(() => {
    _ = feed("T1", "A B C")
    expect run_command("remove d T1 1 2").exit_code == 0
    shown = simulate(() => run_command("undo d T1").stdout) + run_command("corrections d T1").stdout
    power_loss()
    saved = list_and_record()
    expect saved == "1 A\n2 B\n3 C\n{removal}{undoing}"
      or (shown == removal and saved == "1 C\n{removal}")
  })
}

test "the corrections are shown with a warning if the journal can't be synced" with scenarios {
  with_intake(() => {
    _ = feed("T1", "A B")
    expect run_command("pull d T1 1").exit_code == 0
    scenarios.main_host().edit_disk(disk => { disk.syncs_before_failure = 0 })
    shown = run_command("corrections d T1")
    expect shown.exit_code == 0 and shown.stdout == "correction: pulled 1 A\n"
    expect shown.stderr.contains("couldn't make sure that these corrections are on the disk")
  })
}
