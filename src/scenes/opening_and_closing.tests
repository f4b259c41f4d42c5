// Only an envelope creates a tray, and only the right hand count closes it.
import server/scenarios { CommandResult, run_command }
import ../main { expect_refusal, feed, feed_from_port, with_intake }

test "only scan starts a tray" with scenarios {
  with_intake(() => {
    for command in ["close d T1 0", "restart d T1", "list d T1", "corrections d T1"] {
      expect_refusal(command, "nothing has been scanned in that tray")
    }

    expect run_command("close d T1 -1").exit_code == 2
  })
}

test "a tray is created by its first envelope, and not by a scan that reads none" with scenarios {
  with_intake(() => {
    _ = run_command("scan d T1", input: each("", "JAM\n", "A"))
    expect run_command("status d") == CommandResult {}
    _ = feed_from_port("T1", "?")
    expect run_command("status d")
      == CommandResult { stdout: "tray T1 is open: 0 envelopes, 0 readable and 0 unreadable\n" }
  })
}

test "a tray closes only at its hand count, and then stays as it is" with scenarios {
  with_intake(() => {
    _ = feed("T1", "A ? C")
    for count in [2, 4] {
      expect_refusal(
        "close d T1 {count}",
        "tray T1 stays open: 2 readable and 1 unreadable make 3, but the hand count is {count}",
      )
    }

    receipt = CommandResult {
      stdout: "tray T1 is closed: 3 envelopes, 2 readable and 1 unreadable\nunreadable at: 2\n",
    }

    expect run_command("close d T1 3") == receipt
    expect run_command("close d T1 3") == receipt
    for command in ["close d T1 4", "restart d T1", "scan d T1"] {
      expect_refusal(command, "that tray is already closed")
    }

    expect run_command("list d T1") == CommandResult { stdout: "1 A\n2 ?\n3 C\n" }
  })
}
