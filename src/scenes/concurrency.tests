// Runs that share a folder act as if one came after the other, and keep off each other's trays.
import server/scenarios { CommandResult, check_concurrent, run_command, start_command }
import ../main { each_correction, expect_refusal, feed, send, start_scan, with_intake }

test "a tray that's being scanned is kept from other commands until its recorder dies"
    with scenarios {
  with_intake(() => {
    scanner = start_scan("T1", "A B")
    for command in ["scan d T1", "close d T1 2", "restart d T1"] {
      expect_refusal(command, "that tray is in use, so stop its scan first")
    }

    expect run_command("list d T1").stdout == "1 A\n2 B\n"
    scanner.signal(:kill)
    _ = scanner.wait_for_exit(1s)
    expect run_command("close d T1 2").exit_code == 0
  })
}

test "the corrections can be read while their tray is being scanned" with scenarios {
  with_intake(() => {
    _ = feed("T1", "A")
    expect run_command("remove d T1 1 1").exit_code == 0
    scanner = start_command("scan d T1")
    for at, word in ["A", "B"] {
      send(scanner, word, until: "counted {at + 1} {word}\n")
      expect run_command("corrections d T1")
        == CommandResult { stdout: "correction: removed 1 A\n" }
    }
  })
}

test "a correction and another command act as if one ran after the other" with scenarios {
  set_time_limit(120s)
  first = each_correction()
  second = each("pull d T1 1", "close d T1 3", "key d T2 1 K", "corrections d T1", "undo d T1")
  with_intake(() => {
    _ = feed("T1", "A B C")
    _ = feed("T2", "A D")
    if first == "undo d T1" or second == "undo d T1" {
      expect run_command("key d T1 3 D").exit_code == 0
    }

    check_concurrent(
      first,
      second,
      reads: ["list d T1", "corrections d T1", "duplicates d"],
      busy: ["in use"],
    )
  })
}

test "two commands at once act as if one ran after the other" with scenarios {
  set_time_limit(120s)
  commands = ["close d T1 3", "restart d T1", "close d T2 2", "duplicates d"]
  (first, second) = (commands[each(0..commands.size)], commands[each(0..commands.size)])
  with_intake(() => {
    _ = feed("T1", "A B C")
    _ = feed("T2", "A D")
    check_concurrent(first, second, reads: ["status d", "duplicates d"], busy: ["in use"])
  })
}

test "two scanners at once can't both miss a duplicate" with scenarios {
  with_intake(() => {
    check_concurrent(
      "scan d T1",
      "scan d T2",
      reads: ["list d T1", "list d T2"],
      first_input: "A\nB\n",
      second_input: "C\nA\n",
    )
  })
}
