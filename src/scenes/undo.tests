// What `undo` takes back, and when it's too late.
import random
import server/scenarios { CommandResult, run_command, write_file }
import ../main { expect_refusal, feed, feed_from_port, with_intake }

// This is from a build that had no `undo`.
// - T1 was A B ? D E F, and 2 and 3 were removed.
// - T2 was P Q R S T, 2 was pulled, and R S T ? V was fed.
// - T3 was K Q V, and K was inserted as 2.
const before_undo: [u8] = embed "journals/before_undo.txt"

// This is from a build that took an `undo` whatever had been scanned since.
// - T1 was A B C D E, 4 and 5 were removed, and B C D E F was fed.
// - T2 was G H I J ?, 4 was pulled, and H I J K was fed.
// - T3 was L M N, ? was inserted as 4, and L M N L O was fed.
// - T4 was P Q R S T, 4 and 5 were removed, and Q R was fed.
// - T5 was U V W, X was inserted as 4, V W X Y was fed, and the insert was undone.
const before_scanned_since: [u8] = embed "journals/before_scanned_since.txt"

const scanned_since = "that place in the list has been scanned since, so it can't be undone"

test "each kind of correction is undone, even in older records and after more scans"
    with scenarios {
  with_intake(() => {
    write_file("d/journal", before_undo)
    expect run_command("undo d T1") == CommandResult {
      stdout: """
        undid removed 2 B
        undid removed 3 ?
        tray T1 is open: 6 envelopes, 5 readable and 1 unreadable

        """,
    }

    expect_refusal("undo d T1", "nothing to undo")
    expect run_command("key d T1 3 X") == CommandResult {
      stdout: "keyed 3 ? as X\ntray T1 is open: 6 envelopes, 6 readable and 0 unreadable\n",
    }

    expect run_command("undo d T1") == CommandResult {
      stdout: "undid keyed 3 ? as X\ntray T1 is open: 6 envelopes, 5 readable and 1 unreadable\n",
    }

    expect run_command("close d T1 6") == CommandResult {
      stdout: """
        tray T1 is closed: 6 envelopes, 5 readable and 1 unreadable
        unreadable at: 3
        correction: removed 2 B
        correction: removed 3 ?
        correction: undid removed 2 B
        correction: undid removed 3 ?
        correction: keyed 3 ? as X
        correction: undid keyed 3 ? as X
        seen but not on the list: X

        """,
    }

    expect run_command("undo d T2") == CommandResult {
      stdout: "undid pulled 2 Q\ntray T2 is open: 7 envelopes, 6 readable and 1 unreadable\n",
    }

    expect run_command("undo d T3") == CommandResult {
      stdout: "undid inserted 2 K\ntray T3 is open: 3 envelopes, 3 readable and 0 unreadable\n",
    }

    expect run_command("close d T3 3") == CommandResult {
      stdout: """
        tray T3 is closed: 3 envelopes, 3 readable and 0 unreadable
        correction: inserted 2 K
        correction: undid inserted 2 K
        DUPLICATE Q: tray T2 envelope 2, tray T3 envelope 2
        DUPLICATE V: tray T2 envelope 7, tray T3 envelope 3

        """,
    }
  })
}

test "there's nothing to undo if the record is empty, or ends with a restart or an undo"
    with scenarios {
  with_intake(() => {
    for tray in ["T1", "T2"] { _ = feed(tray, "A B C") }
    expect run_command("pull d T2 1").exit_code == 0
    expect_refusal("undo d T1", "nothing to undo")
    for command in ["pull d T1 1", "key d T1 1 K", each("restart d T1", "undo d T1")] {
      expect run_command(command).exit_code == 0
    }

    expect_refusal("undo d T1", "nothing to undo")
    expect feed("T1", "B C D").exit_code == 0
    expect_refusal("undo d T1", "nothing to undo")
  })
}

test "an undo prints no flag, and clears none of a barcode seen in two trays" with scenarios {
  with_intake(() => {
    _ = feed("T0", "X")
    _ = feed("T1", "A B")
    for (command, line) in [("key", "keyed 2 B as X"), ("insert", "inserted 2 X")] {
      expect run_command("{command} d T1 2 X").exit_code == 0
      expect run_command("undo d T1").stdout.starts_with("undid {line}\ntray ")
      expect run_command("duplicates d").stdout
        == "DUPLICATE X: tray T0 envelope 1, tray T1 (seen but not on its list)\n"
    }
  })
}

test "an undo doesn't return envelopes that a refeed has counted again" with scenarios {
  (saved, slip, refeed) = each(
    ("A B C D E", "remove d T1 4 5", "B C D E F"),
    ("A B C D ?", "pull d T1 4", "B C D E"),
    ("A B C", "remove d T1 3 3", "A B C D"),
    ("A B", "remove d T1 1 2", "? B"),
  )

  with_intake(() => {
    _ = feed("T1", saved)
    expect run_command(slip).exit_code == 0 and feed("T1", refeed).exit_code == 0
    expect_refusal("undo d T1", scanned_since)
  })
}

test "an undo doesn't drop or overwrite an envelope that a refeed has covered" with scenarios {
  (saved, slip, refeed, line) = each(
    ("A B C", "insert d T1 4 '?'", "A B C A E", "envelope 4"),
    ("A B C D", "insert d T1 3 '?'", "A B A C D E", "envelope 3"),
    ("A B C D", "key d T1 3 '?'", "A B A D E", "envelope 3"),
    ("A B C D", "key d T1 2 A", "? C D", "envelope 2"),
  )

  with_intake(() => {
    _ = feed("T1", saved)
    expect run_command(slip).exit_code == 0 and feed("T1", refeed).exit_code == 0
    expect_refusal("undo d T1", scanned_since)
    expect run_command("duplicates d").stdout == "DUPLICATE A: tray T1 envelope 1, tray T1 {line}\n"
  })
}

test "a refeed prevents the undo of a removal only if it covers both sides of the gap"
    with scenarios {
  with_intake(() => {
    for tray in ["T1", "T2"] {
      _ = feed(tray, "A ? C ? E F")
      expect run_command("remove d {tray} 3 3").exit_code == 0
    }

    expect feed("T1", "? ? E F JAM E F G").exit_code == 0
    expect_refusal("undo d T1", scanned_since)
    expect feed_from_port("T2", "A ? ? E F JAM A ? ? JAM D E F G").exit_code == 0
    expect run_command("undo d T2").exit_code == 0
    expect run_command("list d T2").stdout == "1 A\n2 ?\n3 C\n4 D\n5 E\n6 F\n7 G\n"
  })
}

test "an undo that's too late stays refused until the record moves on" with scenarios {
  (command, reason) = each(
    ("undo d T1", scanned_since),
    ("restart d T1", "nothing to undo"),
    ("close d T1 4", "that tray is already closed"),
  )

  with_intake(() => {
    _ = feed("T1", "A B C")
    expect run_command("pull d T1 3").exit_code == 0 and feed("T1", "A B C D").exit_code == 0
    _ = run_command(command)
    expect_refusal("undo d T1", reason)
  })
}

test "older records' corrections can be too late to undo, but their undos stand" with scenarios {
  with_intake(() => {
    write_file("d/journal", before_scanned_since)
    for tray in ["T1", "T2", "T3"] { expect_refusal("undo d {tray}", scanned_since) }
    expect run_command("undo d T4") == CommandResult {
      stdout: """
        undid removed 4 S
        undid removed 5 T
        tray T4 is open: 5 envelopes, 5 readable and 0 unreadable

        """,
    }

    expect run_command("close d T3 5") == CommandResult {
      stdout: """
        tray T3 is closed: 5 envelopes, 5 readable and 0 unreadable
        correction: inserted 4 ?
        DUPLICATE L: tray T3 envelope 1, tray T3 envelope 4

        """,
    }

    expect run_command("list d T5") == CommandResult { stdout: "1 U\n2 V\n3 W\n4 Y\n" }
    expect_refusal("undo d T5", "nothing to undo")
  })
}

// The real envelopes are E0, E1 and so on, and a quarter of the reads fail.
fn drawn_pass(start: Int, end: Int, edit rng: random.Rng) -> List<Text> {
  List.filled_by(end - start, i => if rng.below(4) == 0 { "?" } else { "E{start + i}" })
}

fn drawn_slip(tray: Str, list: [Text], edit rng: random.Rng) -> Text {
  number = 1 + rng.below(list.size)
  typed = if list[number - 1] == "?" { "E{number - 1}" } else { "NOREAD" }
  match rng.below(4) {
    0 => "remove d {tray} {number} {number + rng.below(list.size - number + 1)}"
    1 => "pull d {tray} {number}"
    2 => "key d {tray} {number} {typed}"
    else => "insert d {tray} {number + rng.below(2)} {typed}"
  }
}

// The slip is only in the list, so the operator goes on feeding the real envelopes in order. `real`
// has each one that has been counted or lined up, with its barcode if that was ever read.
test "after a slip and any refeeds, an undo leaves the real tray or is refused" (seed: u32)
    with scenarios {
  set_time_limit(120s)
  with_intake(() => {
    var rng = random.new(seed)
    for round in 0..8 {
      tray = "T{round}"
      var real = drawn_pass(0, 1 + rng.below(7), edit rng), was_lined_up = false
      _ = feed(tray, real.join(" "))
      expect run_command(drawn_slip(tray, real, edit rng)).exit_code == 0
      for _ in 0..rng.below(4) {
        start = rng.below(real.size)
        pass = drawn_pass(start, start + 1 + rng.below(real.size - start + 3), edit rng)
        if feed(tray, pass.join(" ")).exit_code != 0 { continue }
        was_lined_up = true
        real.grow_to(start + pass.size, "?")
        for i, word in pass {
          if word != "?" { real[start + i] = word }
        }
      }

      undone = run_command("undo d {tray}")
      if was_lined_up and undone.stderr.contains("scanned since") { continue }
      expect undone.exit_code == 0
      expect run_command("list d {tray}").stdout
        == List.filled_by(real.size, at => "{at + 1} {real[at]}\n").join("")
    }
  })
}
