import ./duplicates
import ./helpers { scans_of }

fn journal_of(changes: [List<Event>]) -> Text {
  var position = Position.start(), ledger = Ledger.new(), text: Text = header
  position.replay(header, edit ledger)
  for events in changes {
    text += position.write(Record { at: Moment.epoch(), tray: "T1", events })
  }

  text
}

fn sample() -> Text {
  journal_of([
    [:counted(:code("A")), :counted(:unreadable), :counted(:code("C"))],
    [:held(:code("A")), :aligned(3, scans_of("A B C"))],
    [:closed(3)],
  ])
}

fn replayed(contents: [u8]) -> Ledger {
  var position = Position.start(), ledger = Ledger.new()
  position.replay(contents, edit ledger)
  ledger
}

test "what's written replays" {
  ledger = replayed(sample())
  expect ledger.trays.get("T1") is some(tray)
    and tray.scans == scans_of("A B C")
    and tray.is_closed()
}

test "a real journal, with each kind of event, replays" {
  ledger = replayed("""
    intake journal 1
    eb6b80b8 \{"at":"2027-01-07T21:27:43.814612Z","tray":"T1","events":[\{"counted":\{"code":"X"}}]}
    acd69a5f \{"at":"2027-01-07T21:27:43.815759Z","tray":"T1","events":["restarted"]}
    38cf4365 \{"at":"2027-01-07T21:27:43.817117Z","tray":"T2","events":[\{"counted":\{"code":"A"}},\{"counted":"unreadable"}]}
    c8f518c7 \{"at":"2027-01-07T21:27:43.818498Z","tray":"T1","events":[\{"counted":\{"code":"A"}},\{"counted":\{"code":"B"}}]}
    272a4b18 \{"at":"2027-01-07T21:27:43.820157Z","tray":"T1","events":[\{"held":\{"code":"A"}},\{"aligned":[2,[\{"code":"A"},\{"code":"B"}]]}]}
    507cce11 \{"at":"2027-01-07T21:27:43.821057Z","tray":"T1","events":[\{"closed":2}]}

    """)

  expect ledger.tray("T1").scans == scans_of("A B") and ledger.tray("T1").hand_count == 2
  expect ledger.tray("T2").scans == scans_of("A ?") and not ledger.tray("T2").is_closed()
  expect duplicates.other_trays(ledger, "T2", "X") == ["T1"]
}

test "a real journal, with each kind of correction, replays" {
  ledger = replayed("""
    intake journal 1
    caca5d89 \{"at":"2027-01-07T22:42:58.497355Z","tray":"T1","events":[\{"counted":\{"code":"A"}},\{"counted":"unreadable"},\{"counted":\{"code":"C"}},\{"counted":\{"code":"C"}}]}
    d78328da \{"at":"2027-01-07T22:42:58.499589Z","tray":"T1","events":[\{"corrected":\{"key":[2,\{"code":"B"}]}}]}
    7d896dfd \{"at":"2027-01-07T22:42:58.502058Z","tray":"T1","events":[\{"corrected":\{"insert":[5,"unreadable"]}}]}
    99f758b4 \{"at":"2027-01-07T22:42:58.503510Z","tray":"T1","events":[\{"corrected":\{"remove":[3,4]}}]}
    348fb766 \{"at":"2027-01-07T22:42:58.504756Z","tray":"T1","events":[\{"corrected":\{"pull":1}}]}

    """)

  expect ledger.tray("T1").scans == scans_of("B ?")
  expect ledger.tray("T1").corrections == [
    :made(:keyed(2, :unreadable, :code("B"))),
    :made(:inserted(5, :unreadable)),
    :made(:removed(3, scans_of("C C"))),
    :made(:pulled(1, :code("A"))),
  ]
}

test "a real journal, with an undo, replays" {
  ledger = replayed("""
    intake journal 1
    e0913561 \{"at":"2027-01-07T23:05:38.106129Z","tray":"T1","events":[\{"counted":\{"code":"A"}},\{"counted":\{"code":"B"}}]}
    5dfbc23a \{"at":"2027-01-07T23:05:38.107848Z","tray":"T1","events":[\{"corrected":\{"pull":1}}]}
    cf2bc195 \{"at":"2027-01-07T23:05:38.109245Z","tray":"T1","events":[\{"corrected":"undo"}]}

    """)

  expect ledger.tray("T1").scans == scans_of("A B")
  expect ledger.tray("T1").corrections
    == [:made(:pulled(1, :code("A"))), :undid(:pulled(1, :code("A")))]
}

test "a journal that's cut anywhere replays up to its last whole line" {
  whole = sample()
  for size in header.size..=whole.size {
    var position = Position.start(), ledger = Ledger.new()
    position.replay(whole.bytes[..size], edit ledger)
    expect whole.bytes[..size].find_last('\n') == position.end - 1
  }
}

test "zeros are a torn write in the last line, and damage in any other" {
  var contents = copy sample().bytes
  contents[contents.size - 5] = 0
  expect replayed(contents).trays.get("T1")?.is_closed() == false
  contents[header.size + 5] = 0
  expect replayed(contents) fails Damaged { line: 2 }
}

test "any changed byte is damage, unless it's a zero in the last line" {
  whole = sample()
  last_line = whole.size - whole.lines()[3].size - 1
  byte = u8(each(0..256))
  for at in 0..whole.size {
    if whole[at] == byte { continue }
    var contents = copy whole.bytes
    contents[at] = byte
    if byte == 0 and at >= last_line {
      expect replayed(contents) == replayed(whole.bytes[..last_line])
    } else {
      expect replayed(contents) fails Damaged { .. }
    }
  }
}

test "a damaged line ending doesn't reopen a closed tray" {
  var contents = copy sample().bytes
  contents[contents.size - 1] ^= 1
  expect replayed(contents) fails Damaged { line: 4 }
}

test "a missing line, or an event that the rules refuse, is damage" {
  whole = sample()
  lines = whole.lines()
  expect replayed("{lines[0]}\n{lines[1]}\n{lines[3]}\n") fails Damaged { line: 3 }
  expect replayed(journal_of([[:closed(1)]])) fails Damaged { line: 2 }
  expect replayed("") fails Damaged { line: 1 }
}

test "a saved undo drops the copy that a rescan read on an envelope typed as unreadable" {
  (correction, refeed) = each(
    (Event.corrected(:key(3, :unreadable)), "A B A D"),
    (Event.corrected(:insert(3, :unreadable)), "A B A C D"),
  )

  fed = scans_of(refeed)
  ledger = replayed(journal_of([
    scans_of("A B C D").map(scan => Event.counted(scan)),
    [correction, :aligned(fed.size, fed), :corrected(:undo)],
  ]))

  expect ledger.tray("T1").scans == scans_of("A B C D")
    and duplicates.in_all_trays(ledger).is_empty()
}
