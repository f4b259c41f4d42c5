// A refed envelope is counted once, and an ambiguous overlap is never resolved by guessing.
import server/scenarios { CommandResult, run_command }
import ../main { expect_refusal, feed, feed_from_port, with_intake }

test "a refed stack is counted once" with scenarios {
  with_intake(() => {
    expect feed("T1", "A B ? D") == CommandResult {
      stdout: """
        tray T1 is empty: feed it from its first envelope
        counted 1 A
        counted 2 B
        counted 3 ?
        counted 4 D
        tray T1 is open: 4 envelopes, 3 readable and 1 unreadable

        """,
    }

    expect feed("T1", "B C D E") == CommandResult {
      stdout: """
        tray T1 has 4 envelopes saved: back up to envelope 1 (A) or earlier, and feed again
        send JAM before you feed, in case older scans are still waiting
        held B
        held C
        lined up: the refeed began at envelope 2
        rescan 2 B
        rescan 3 C
        rescan 4 D
        counted 5 E
        tray T1 is open: 5 envelopes, 5 readable and 0 unreadable

        """,
    }
  })
}

test "an ambiguous overlap counts nothing until a longer one is fed" with scenarios {
  with_intake(() => {
    _ = feed("T1", "X A B A B")
    unsure = feed("T1", "A B A B C")
    expect unsure.exit_code == 1 and unsure.stdout.ends_with("""
      UNSURE: the refeed fits in more than one place
      not counting: back up to envelope 1 (X) or earlier, send JAM, and feed again
      held C
      tray T1 is open: 5 envelopes, 5 readable and 0 unreadable

      """)
    expect feed("T1", "A B A B C JAM X A B A B C").exit_code == 0
    expect run_command("status d").stdout
      == "tray T1 is open: 6 envelopes, 6 readable and 0 unreadable\n"
  })
}

// The tray is really P Q A B A B, and its last four envelopes are fed again.
test "a refeed isn't counted twice when failed reads hide its true overlap" with scenarios {
  with_intake(() => {
    _ = feed("T1", "P Q ? ? A B")
    refeed = feed("T1", "A B ? ?")
    expect run_command("list d T1").stdout == "1 P\n2 Q\n3 ?\n4 ?\n5 A\n6 B\n"
    expect refeed.exit_code == 1 and refeed.stdout.contains("UNSURE: the refeed fits in more than")
  })
}

test "one matching barcode isn't enough, and the overlap that's then advised is" with scenarios {
  with_intake(() => {
    shown = feed("T1", "A B C D JAM D E JAM B C D E")
    expect shown.stdout.contains("""
      held D
      UNSURE: only one barcode matches, and it could be a true duplicate
      not counting: back up to envelope 2 (B) or earlier, send JAM, and feed again
      held E
      """)
    expect shown.exit_code == 0 and shown.stdout.contains("rescan 4 D\ncounted 5 E\n")
  })
}

test "a refeed or a line that stops early isn't counted" with scenarios {
  with_intake(() => {
    _ = feed("T1", "A B C D")
    early = feed("T1", "B C")
    expect early.exit_code == 1
      and early.stdout.contains("the refeed ended before it could be lined up")
    cut = run_command("scan d T1", input: "C\nD\nE")
    expect cut.exit_code == 1 and cut.stdout.contains("cut short\ntray T1 is open: 4 envelopes")
  })
}

test "half a line spoils a JAM in mid-tray too, and is then counted" with scenarios {
  with_intake(() => {
    expect feed_from_port("T1", "JAM A B C DJAM B C D1").exit_code == 0
    expect run_command("list d T1").stdout == "1 A\n2 B\n3 C\n4 DJAM\n5 B\n6 C\n7 D1\n"
  })
}

test "three trays go through garbled lines, a restart, twins and an unfinished refeed"
    with scenarios {
  with_intake(() => {
    garbled = "A\r\n B \r\n\r\nnoread\rA\n\u{2}C\u{3}\nD"
    expect run_command("scan d T1", input: garbled) == CommandResult {
      exit_code: 1,
      stdout: """
        tray T1 is empty: feed it from its first envelope
        counted 1 A
        counted 2 B
        counted 3 ?
        counted 4 A DUPLICATE: 2 times in this tray
        counted 5 ?
        not counted: the last scan was cut short
        tray T1 is open: 5 envelopes, 3 readable and 2 unreadable

        """,
    }

    expect run_command("restart d T1")
      == CommandResult { stdout: "tray T1 is empty: feed it from its first envelope\n" }
    expect feed("T2", "X P Q P Q JAM P Q P Q B jam X P Q P Q B") == CommandResult {
      stdout: """
        tray T2 is empty: feed it from its first envelope
        counted 1 X
        counted 2 P
        counted 3 Q
        counted 4 P DUPLICATE: 2 times in this tray
        counted 5 Q DUPLICATE: 2 times in this tray
        tray T2 has 5 envelopes saved: back up to envelope 1 (X) or earlier, and feed again
        held P DUPLICATE: 2 times in this tray
        held Q DUPLICATE: 2 times in this tray
        held P DUPLICATE: 2 times in this tray
        held Q DUPLICATE: 2 times in this tray
        UNSURE: the refeed fits in more than one place
        not counting: back up to envelope 1 (X) or earlier, send JAM, and feed again
        held B DUPLICATE: seen in tray T1
        tray T2 has 5 envelopes saved: back up to envelope 1 (X) or earlier, and feed again
        held X
        held P DUPLICATE: 2 times in this tray
        held Q DUPLICATE: 2 times in this tray
        held P DUPLICATE: 2 times in this tray
        lined up: the refeed began at envelope 1
        rescan 1 X
        rescan 2 P DUPLICATE: 2 times in this tray
        rescan 3 Q DUPLICATE: 2 times in this tray
        rescan 4 P DUPLICATE: 2 times in this tray
        rescan 5 Q DUPLICATE: 2 times in this tray
        counted 6 B DUPLICATE: seen in tray T1
        tray T2 is open: 6 envelopes, 6 readable and 0 unreadable

        """,
    }

    expect feed("T3", "? E F G H JAM Z E F G") == CommandResult {
      exit_code: 1,
      stdout: """
        tray T3 is empty: feed it from its first envelope
        counted 1 ?
        counted 2 E
        counted 3 F
        counted 4 G
        counted 5 H
        tray T3 has 5 envelopes saved: back up to envelope 3 (F) or earlier, and feed again
        held Z
        held E
        held F
        held G
        UNSURE: the refeed ended before it could be lined up
        not counted: back up to exactly envelope 3 (F), and feed again
        if that keeps failing, use `intake restart` and feed the whole tray
        tray T3 is open: 5 envelopes, 4 readable and 1 unreadable

        """,
    }

    expect run_command("duplicates d") == CommandResult {
      stdout: """
        DUPLICATE B: tray T1 (seen but not on its list), tray T2 envelope 6
        DUPLICATE P: tray T2 envelope 2, tray T2 envelope 4
        DUPLICATE Q: tray T2 envelope 3, tray T2 envelope 5

        """,
    }

    expect_refusal(
      "close d T3 6",
      "tray T3 stays open: 4 readable and 1 unreadable make 5, but the hand count is 6",
    )

    expect run_command("corrections d T1") == CommandResult { stdout: "correction: restarted\n" }
  })
}
