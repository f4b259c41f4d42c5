// A scanner may still hold older scans, so nothing is counted until its first JAM.
import server/scenarios { CommandResult, run_command }
import ../main { feed, feed_from_port, feed_from_terminal, with_intake }

// Resumes T1 with these scans still waiting in the device, and does just as the recorder says.
fn resume_as_told(waiting: Str, refeed: Str) {
  is_told_to_jam = feed("T1", "").stdout.contains("send JAM")
  _ = feed("T1", if is_told_to_jam { "{waiting} JAM {refeed}" } else { "{waiting} {refeed}" })
}

test "a scan that was left waiting by a crash isn't taken for part of the refeed" with scenarios {
  with_intake(() => {
    _ = feed("T1", "A ? C D E")
    resume_as_told("F", "C D E F")
    expect run_command("list d T1").stdout == "1 A\n2 ?\n3 C\n4 D\n5 E\n6 F\n"
  })
}

test "whatever was left waiting, an operator who does as told gets the real tray" with scenarios {
  saved = "A {each("B", "?")} {each("C", "?")} D E F"
  waiting = each("", "G", "?", "G H", "? H", "D", "D E", "D E F G")
  with_intake(() => {
    expect feed("T1", "{saved} JAM").stdout.contains("back up to envelope 4 (D)")
    resume_as_told(waiting, "D E F G H")
    listed = run_command("list d T1").stdout
    expect listed.lines().map(line => line[2..]).join(" ") == "{saved} G H"
  })
}

test "scans that were left waiting aren't counted in an empty tray" with scenarios {
  with_intake(() => {
    _ = feed_from_port("T1", "A B A B C D")
    expect run_command("list d T1").stdout == ""
  })
}

test "scans that were left waiting don't spoil a restarted tray" with scenarios {
  with_intake(() => {
    _ = feed("T1", "A ?")
    expect run_command("restart d T1").exit_code == 0
    _ = feed_from_port("T1", "C D JAM A B C D")
    expect run_command("close d T1 4") == CommandResult {
      stdout: "tray T1 is closed: 4 envelopes, 4 readable and 0 unreadable\ncorrection: restarted\n",
    }
  })
}

test "a waiting scan doesn't fill in an unreadable envelope if JAM is forgotten" with scenarios {
  with_intake(() => {
    _ = feed("T1", "A ? C D E")
    _ = feed_from_port("T1", "F C D E F")
    expect run_command("list d T1").stdout == "1 A\n2 ?\n3 C\n4 D\n5 E\n"
  })
}

test "a scanner's scans are held until its first JAM, and still count as seen" with scenarios {
  with_intake(() => {
    expect feed_from_port("T1", "A B JAM A B C D") == CommandResult {
      stdout: """
        tray T1 is empty: feed it from its first envelope
        send JAM before you feed, in case older scans are still waiting
        held A
        not counting: send JAM first
        held B
        tray T1 is empty: feed it from its first envelope
        counted 1 A
        counted 2 B
        counted 3 C
        counted 4 D
        tray T1 is open: 4 envelopes, 4 readable and 0 unreadable

        """,
    }

    expect feed_from_port("T3", "D JAM X Y") == CommandResult {
      stdout: """
        tray T3 is empty: feed it from its first envelope
        send JAM before you feed, in case older scans are still waiting
        held D DUPLICATE: seen in tray T1
        not counting: send JAM first
        tray T3 is empty: feed it from its first envelope
        counted 1 X
        counted 2 Y
        tray T3 is open: 2 envelopes, 2 readable and 0 unreadable

        """,
    }

    expect run_command("close d T3 2") == CommandResult {
      stdout: """
        tray T3 is closed: 2 envelopes, 2 readable and 0 unreadable
        seen but not on the list: D
        DUPLICATE D: tray T1 envelope 4, tray T3 (seen but not on its list)

        """,
    }
  })
}

test "a pipe needs no JAM, but a scanner that resumes its tray does" with scenarios {
  with_intake(() => {
    expect feed("T2", "P ? Q R S") == CommandResult {
      stdout: """
        tray T2 is empty: feed it from its first envelope
        counted 1 P
        counted 2 ?
        counted 3 Q
        counted 4 R
        counted 5 S
        tray T2 is open: 5 envelopes, 4 readable and 1 unreadable

        """,
    }

    expect feed_from_port("T2", "U Q R S U") == CommandResult {
      exit_code: 1,
      stdout: """
        tray T2 has 5 envelopes saved: back up to envelope 3 (Q) or earlier, and feed again
        send JAM before you feed, in case older scans are still waiting
        held U
        not counting: send JAM first
        held Q
        held R
        held S
        held U
        tray T2 is open: 5 envelopes, 4 readable and 1 unreadable

        """,
    }

    expect feed_from_port("T2", "NOREAD U JAM Q R S U") == CommandResult {
      stdout: """
        tray T2 has 5 envelopes saved: back up to envelope 3 (Q) or earlier, and feed again
        send JAM before you feed, in case older scans are still waiting
        held ?
        not counting: send JAM first
        held U
        tray T2 has 5 envelopes saved: back up to envelope 3 (Q) or earlier, and feed again
        held Q
        held R
        lined up: the refeed began at envelope 3
        rescan 3 Q
        rescan 4 R
        rescan 5 S
        counted 6 U
        tray T2 is open: 6 envelopes, 5 readable and 1 unreadable

        """,
    }

    expect run_command("close d T2 6") == CommandResult {
      stdout: "tray T2 is closed: 6 envelopes, 5 readable and 1 unreadable\nunreadable at: 2\n",
    }
  })
}

test "a scanner that ends with nothing held has left nothing uncounted" with scenarios {
  with_intake(() => {
    silent = CommandResult {
      stdout: """
        tray T1 is empty: feed it from its first envelope
        send JAM before you feed, in case older scans are still waiting
        tray T1 is open: 0 envelopes, 0 readable and 0 unreadable

        """,
    }

    expect feed_from_port("T1", "") == silent
    expect feed_from_terminal("T1", "") == silent
    expect feed_from_terminal("T1", "A JAM").exit_code == 0
  })
}

test "half a line that was left waiting spoils the JAM, and nothing is counted" with scenarios {
  with_intake(() => {
    shown = feed_from_port("T1", "A1JAM A12 B12")
    expect shown.exit_code == 1
      and shown.stdout.contains("held A1JAM\nnot counting: send JAM first\nheld A12\nheld B12\n")
  })
}

test "scans behind a JAM that was left waiting are counted once, if a new JAM is sent"
    with scenarios {
  with_intake(() => {
    _ = feed_from_port("T1", "JAM A B JAM A B C D")
    expect run_command("list d T1").stdout == "1 A\n2 B\n3 C\n4 D\n"
  })
}

// There are few barcodes, so that old scans often match the saved ones, or the ones that follow.
table Line | word: Str {
  a        | "A"
  b        | "B"
  c        | "C"
  d        | "D"
  missed   | "?"
  garbled  | "é"
}

fn words_of(lines: [Line]) -> Text { lines.map(line => line.word).join(" ") }

test "whatever a scanner sent before its first JAM, the list is as if it had sent nothing" (
  saved: List<Line>,
  waiting: List<Line>,
  passes: List<List<Line>>,
  is_terminal: Bool,
) with scenarios {
  fed = passes.map(pass => "JAM {words_of(pass)}").join(" ")
  with_intake(() => {
    for tray in ["T1", "T2"] { _ = feed(tray, words_of(saved)) }
    for (tray, sent) in [("T1", "{words_of(waiting)} {fed}"), ("T2", fed)] {
      _ = if is_terminal { feed_from_terminal(tray, sent) } else { feed_from_port(tray, sent) }
    }

    expect run_command("list d T1").stdout == run_command("list d T2").stdout
  })
}
