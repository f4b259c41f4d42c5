// What `key`, `insert`, `remove` and `pull` do to a tray, and when a correction is refused.
import server/scenarios { CommandResult, run_command, write_file }
import ../main { each_correction, expect_refusal, feed, start_scan, with_intake }

// This is from a build that had no corrections. T0 is Z A, and is closed. T1 saw X before a
// restart, and is now B ? C E F G F G.
const before_corrections: [u8] = embed "journals/before_corrections.txt"

test "removing a double read clears its flag, but not that of another tray" with scenarios {
  with_intake(() => {
    _ = feed("T0", "X")
    _ = feed("T1", "A B B ? X C")
    expect run_command("corrections d T1") == CommandResult {}
    expect run_command("remove d T1 3 5") == CommandResult {
      stdout: """
        removed 3 B
        removed 4 ?
        removed 5 X
        tray T1 is open: 3 envelopes, 3 readable and 0 unreadable

        """,
    }

    expect feed("T1", "B C D").stdout.contains("rescan 2 B\nrescan 3 C\ncounted 4 D\n")
    record = "correction: removed 3 B\ncorrection: removed 4 ?\ncorrection: removed 5 X\n"
    expect run_command("close d T1 4").stdout == """
      tray T1 is closed: 4 envelopes, 4 readable and 0 unreadable
      {record}seen but not on the list: X
      DUPLICATE X: tray T0 envelope 1, tray T1 (seen but not on its list)

      """
    expect run_command("corrections d T1") == CommandResult { stdout: record }
  })
}

test "a typed barcode is flagged as a scan is, and the one that it replaces stays seen"
    with scenarios {
  with_intake(() => {
    _ = feed("T0", "X")
    _ = feed("T1", "A ? A")
    for (command, line) in [
      ("key d T1 2 X", "keyed 2 ? as X DUPLICATE: seen in tray T0"),
      ("insert d T1 4 X", "inserted 4 X DUPLICATE: seen in tray T0, 2 times in this tray"),
      ("key d T1 3 C", "keyed 3 A as C"),
      ("key d T1 2 B", "keyed 2 X as B"),
      ("key d T1 4 NOREAD", "keyed 4 X as ?"),
      ("insert d T1 1 '?'", "inserted 1 ?"),
    ] {
      shown = run_command(command)
      tally = run_command("status d").stdout
      expect shown == CommandResult { stdout: "{line}\n{tally.lines()[1]}\n" }
    }

    expect run_command("list d T1").stdout == "1 ?\n2 A\n3 B\n4 C\n5 ?\n"
    expect run_command("duplicates d").stdout
      == "DUPLICATE X: tray T0 envelope 1, tray T1 (seen but not on its list)\n"
  })
}

test "a code is read like a scanner's line, unless it's no envelope or is garbled" with scenarios {
  command = each("key", "insert")
  with_intake(() => {
    _ = feed("T1", "A")
    for code in ["JAM", " jam ", "", " ", "é", "A\tB", "B\t", "B\n", "\u{7f}"] {
      expect run_command("{command} d T1 1 '{code}'").exit_code == 2
    }

    expect run_command("corrections d T1") == CommandResult {}
    for (code, listed) in [(" B 2 ", "B 2"), ("noread", "?"), ("-B", "-B"), ("JAM1", "JAM1")] {
      expect run_command("{command} d T1 1 '{code}'").exit_code == 0
      expect run_command("list d T1").stdout.starts_with("1 {listed}\n")
    }
  })
}

test "a pulled envelope stays a copy, even after a restart" with scenarios {
  with_intake(() => {
    _ = feed("T1", "A A ? B C")
    for label in ["A", "A", "?", "B"] {
      expect run_command("pull d T1 1").stdout.starts_with("pulled 1 {label}\ntray T1 is open: ")
    }

    expect run_command("restart d T1").exit_code == 0
    expect feed("T1", "B C").stdout
      .contains("counted 1 B DUPLICATE: 2 times in this tray\ncounted 2 C\n")
    expect run_command("close d T1 2").stdout == """
      tray T1 is closed: 2 envelopes, 2 readable and 0 unreadable
      correction: pulled 1 A
      correction: pulled 1 A
      correction: pulled 1 ?
      correction: pulled 1 B
      correction: restarted
      seen but not on the list: A
      DUPLICATE B: tray T1 envelope 1, tray T1 (pulled)
      DUPLICATE A: tray T1 (pulled), tray T1 (pulled)

      """
  })
}

test "a tray in older records is corrected in each way, resumed and closed" with scenarios {
  with_intake(() => {
    write_file("d/journal", before_corrections)
    expect feed("T1", "E F G H") == CommandResult {
      exit_code: 1,
      stdout: """
        tray T1 has 8 envelopes saved: back up to envelope 4 (E) or earlier, and feed again
        send JAM before you feed, in case older scans are still waiting
        held E
        held F DUPLICATE: 2 times in this tray
        held G DUPLICATE: 2 times in this tray
        held H
        UNSURE: the refeed doesn't match the end of the saved list
        not counting: back up to envelope 4 (E) or earlier, send JAM, and feed again
        if the list is wrong, stop and correct it: it ends 4 E, 5 F, 6 G, 7 F, 8 G
        tray T1 is open: 8 envelopes, 7 readable and 1 unreadable

        """,
    }

    expect run_command("remove d T1 7 8") == CommandResult {
      stdout: """
        removed 7 F
        removed 8 G
        tray T1 is open: 6 envelopes, 5 readable and 1 unreadable

        """,
    }

    expect run_command("key d T1 2 A") == CommandResult {
      stdout: """
        keyed 2 ? as A DUPLICATE: seen in tray T0
        tray T1 is open: 6 envelopes, 6 readable and 0 unreadable

        """,
    }

    expect run_command("insert d T1 4 B") == CommandResult {
      stdout: """
        inserted 4 B DUPLICATE: 2 times in this tray
        tray T1 is open: 7 envelopes, 7 readable and 0 unreadable

        """,
    }

    expect run_command("pull d T1 1") == CommandResult {
      stdout: "pulled 1 B\ntray T1 is open: 6 envelopes, 6 readable and 0 unreadable\n",
    }

    expect feed("T1", "E F G H ? NOREAD B") == CommandResult {
      stdout: """
        tray T1 has 6 envelopes saved: back up to envelope 4 (E) or earlier, and feed again
        send JAM before you feed, in case older scans are still waiting
        held E
        held F
        lined up: the refeed began at envelope 4
        rescan 4 E
        rescan 5 F
        rescan 6 G
        counted 7 H
        counted 8 ?
        counted 9 ?
        counted 10 B DUPLICATE: 3 times in this tray
        tray T1 is open: 10 envelopes, 8 readable and 2 unreadable

        """,
    }

    expect run_command("close d T1 10") == CommandResult {
      stdout: """
        tray T1 is closed: 10 envelopes, 8 readable and 2 unreadable
        unreadable at: 8, 9
        correction: restarted
        correction: removed 7 F
        correction: removed 8 G
        correction: keyed 2 ? as A
        correction: inserted 4 B
        correction: pulled 1 B
        seen but not on the list: X
        DUPLICATE A: tray T0 envelope 2, tray T1 envelope 1
        DUPLICATE B: tray T1 envelope 3, tray T1 envelope 10, tray T1 (pulled)

        """,
    }

    expect_refusal("key d T1 8 K", "that tray is already closed")
  })
}

test "a tray that's unknown, being scanned or closed isn't corrected" with scenarios {
  command = each_correction()
  with_intake(() => {
    expect_refusal(command, "nothing has been scanned in that tray")
    scanner = start_scan("T1", "A B")
    expect_refusal(command, "that tray is in use, so stop its scan first")
    expect run_command("corrections d T1") == CommandResult {}
    scanner.close_input()
    expect scanner.wait_for_exit(1s) == 0 and run_command("close d T1 2").exit_code == 0
    expect_refusal(command, "that tray is already closed")
  })
}

test "keying what's already there is refused" with scenarios {
  with_intake(() => {
    _ = feed("T1", "A ?")
    for operands in ["1 A", "1 ' A'", "2 NOREAD"] {
      expect_refusal("key d T1 {operands}", "that's what the list already has there")
    }
  })
}

test "a number that's out of range is refused, and a malformed one is a wrong command line"
    with scenarios {
  out_of_range = "that number is out of range for the tray's list"
  with_intake(() => {
    _ = feed("T1", "A ? C")
    for numbers in ["0 0", "0 1", "3 4", "1 {Int.max_value()}"] {
      expect_refusal("remove d T1 {numbers}", out_of_range)
    }

    for command in [
      "key d T1 0 K", "key d T1 4 K", "insert d T1 0 K", "insert d T1 5 K", "pull d T1 0",
      "pull d T1 4",
    ] {
      expect_refusal(command, out_of_range)
    }

    expect_refusal("remove d T1 3 2", "the first number is after the last")
    for number in ["-1", "x", "1.0", "''"] {
      for command in [
        "key d T1 {number} K",
        "insert d T1 {number} K",
        "pull d T1 {number}",
        "remove d T1 {number} 1",
        "remove d T1 1 {number}",
      ] {
        expect run_command(command).exit_code == 2
      }
    }
  })
}
