// Where the operator is told to back up to, and that a refeed from there lines up.
import random
import server/scenarios { CommandResult }
import ../main { drawn_word, feed, with_intake }

const last_resort = "if that keeps failing, use `intake restart` and feed the whole tray"

test "the advised refeed lines up, even if the tray has no more envelopes" with scenarios {
  with_intake(() => {
    expect feed("T1", "? ? ? A B C D JAM").stdout.contains("back up to envelope 4 (A) or earlier")
    refeed = feed("T1", "A B C D")
    expect refeed.exit_code == 0 and refeed.stdout.contains("the refeed began at envelope 4\n")
  })
}

test "a refeed that couldn't be read is followed by a request for a longer one" with scenarios {
  with_intake(() => {
    shown = feed("T1", "A B C D E F G H JAM ? ? ? ? ? I").stdout
    expect shown.contains("not counting: back up to envelope 3 (C) or earlier")
  })
}

test "a restart isn't advised while a shorter refeed would line up" with scenarios {
  with_intake(() => {
    _ = feed("T1", "A B C D E")
    expect feed("T1", "? ? ? ? ? JAM C D E F") == CommandResult {
      stdout: """
        tray T1 has 5 envelopes saved: back up to envelope 3 (C) or earlier, and feed again
        send JAM before you feed, in case older scans are still waiting
        held ?
        held ?
        held ?
        held ?
        held ?
        UNSURE: the refeed doesn't match the end of the saved list
        not counting: back up to exactly envelope 3 (C), send JAM, and feed again
        {last_resort}
        if the list is wrong, stop and correct it: it ends 1 A, 2 B, 3 C, 4 D, 5 E
        tray T1 has 5 envelopes saved: back up to envelope 3 (C) or earlier, and feed again
        held C
        held D
        lined up: the refeed began at envelope 3
        rescan 3 C
        rescan 4 D
        rescan 5 E
        counted 6 F
        tray T1 is open: 6 envelopes, 6 readable and 0 unreadable

        """,
    }

    expect feed("T2", "e f g e JAM e f g e").stdout.contains("""
      UNSURE: the refeed fits in more than one place
      not counting: back up to exactly envelope 2 (f), send JAM, and feed again
      {last_resort}
      tray T2 is open
      """)
    expect feed("T3", "P Q ? JAM P Q").stdout.contains("""
      UNSURE: the refeed ended before it could be lined up
      not counted: back up to envelope 1 (P) or earlier, and feed again
      tray T3 is open
      """)
    expect feed("T4", "e f g e JAM e f g").stdout.contains("""
      UNSURE: the refeed ended before it could be lined up
      not counted: back up to exactly envelope 2 (f), and feed again
      {last_resort}
      tray T4 is open
      """)
  })
}

test "a refeed that doesn't match is followed by the end of the saved list" with scenarios {
  (saved, fed, ending) = each(
    ("A", "X", "1 A"),
    ("A B ? D E", "X Y", "1 A, 2 B, 3 ?, 4 D, 5 E"),
    ("A B C D E F", "X", "2 B, 3 C, 4 D, 5 E, 6 F"),
  )

  with_intake(() => {
    _ = feed("T1", saved)
    shown = feed("T1", "{fed} Z").stdout
    lines = shown.lines()[2 + fed.words().count()..]
    expect lines[0] == "UNSURE: the refeed doesn't match the end of the saved list"
    expect lines[1].starts_with("not counting: ")
    expect lines[2] == "if the list is wrong, stop and correct it: it ends {ending}"
    expect lines[3] == "held Z" and lines.size == 5
  })
}

// The refeed is the list's end, read just as before or not at all, and it may stop early.
test "after UNSURE, the advice lines up, and is only to restart if a JAM's is too" (seed: u32)
    with scenarios {
  set_time_limit(120s)
  with_intake(() => {
    var rng = random.new(seed)
    for round in 0..8 {
      tray = "T{round}"
      saved = List.filled_by(1 + rng.below(6), _ => drawn_word(edit rng))
      start = rng.below(saved.size)
      refeed = saved[start..saved.size - rng.below(2)].map(word => if rng.below(3) == 0 {
        word
      } else {
        "?"
      })

      _ = feed(tray, saved.join(" "))
      shown = feed(tray, refeed.join(" ")).stdout
      (before, some(after)) = shown.cut_text("\nnot count") else continue
      (_, some(named)) = after.lines()[0].cut_text(" envelope ") else {
        expect after.contains("use `intake restart`") and before.contains("use `intake restart`")
        continue
      }

      number = named.cut(' ').0.to_int() else panic("it's numbered")
      clean = saved[number - 1..].map(word => if word == "?" { "NEW" } else { word })
      expect feed(tray, clean.join(" ")).stdout.contains("the refeed began at envelope {number}\n")
    }
  })
}
