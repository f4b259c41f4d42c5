// A barcode is flagged if it was seen in another tray, or has two copies in one.
import server/scenarios { run_command }
import ../main { feed, with_intake }

test "a duplicate is flagged as it goes by, even while it's held" with scenarios {
  with_intake(() => {
    expect feed("T1", "A B A").stdout.contains("counted 3 A DUPLICATE: 2 times in this tray\n")
    shown = feed("T2", "B C JAM A").stdout
    expect shown.contains("counted 1 B DUPLICATE: seen in tray T1\n")
    expect shown.contains("held A DUPLICATE: seen in tray T1\n")
  })
}

test "a lined-up refeed flags a barcode that a rescan supplies, and one that it adds"
    with scenarios {
  with_intake(() => {
    _ = feed("T1", "X Y")
    _ = feed("T2", "A ? ? ? ? ? B ? C")
    expect feed("T2", "B X C Y D C").stdout.ends_with("""
      held X DUPLICATE: seen in tray T1
      held C
      held Y DUPLICATE: seen in tray T1
      held D
      lined up: the refeed began at envelope 7
      rescan 7 B
      rescan 8 X DUPLICATE: seen in tray T1
      rescan 9 C DUPLICATE: 2 times in this tray
      counted 10 Y DUPLICATE: seen in tray T1
      counted 11 D
      counted 12 C DUPLICATE: 2 times in this tray
      tray T2 is open: 12 envelopes, 7 readable and 5 unreadable

      """)
  })
}

test "a receipt flags its tray's duplicates, and no rescan" with scenarios {
  with_intake(() => {
    _ = feed("T1", "A Z Z")
    _ = feed("T2", "B ? C D JAM A C D B")
    expect run_command("close d T2 5").stdout == """
      tray T2 is closed: 5 envelopes, 5 readable and 0 unreadable
      DUPLICATE A: tray T1 envelope 1, tray T2 envelope 2
      DUPLICATE B: tray T2 envelope 1, tray T2 envelope 5

      """
    expect run_command("duplicates d").stdout == """
      DUPLICATE A: tray T1 envelope 1, tray T2 envelope 2
      DUPLICATE Z: tray T1 envelope 2, tray T1 envelope 3
      DUPLICATE B: tray T2 envelope 1, tray T2 envelope 5

      """
  })
}

test "a tray that can't be lined up is restarted, and what it saw is still flagged" with scenarios {
  with_intake(() => {
    _ = feed("T1", "A ?")
    expect feed("T1", "").stdout.contains("use `intake restart`")
    expect run_command("restart d T1").stdout
      == "tray T1 is empty: feed it from its first envelope\n"
    _ = feed("T1", "? B")
    _ = feed("T2", "A")
    expect run_command("close d T1 2").stdout == """
      tray T1 is closed: 2 envelopes, 1 readable and 1 unreadable
      unreadable at: 1
      correction: restarted
      seen but not on the list: A
      DUPLICATE A: tray T1 (seen but not on its list), tray T2 envelope 1

      """
  })
}
