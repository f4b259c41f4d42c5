import ./helpers { scans_of }

fn Ledger.count(edit self, name: TrayName, words: Str) {
  for scan in scans_of(words) { @apply(name, :counted(scan)) }
}

test "a barcode is flagged in two trays or twice in one, and unreadable envelopes aren't" {
  var ledger = Ledger.new()
  ledger.count("T1", "A B ? B ?")
  ledger.count("T2", "C ? A")
  expect ledger.duplicates() == Set.of(["A", "B"])
  expect ledger.duplicates_in("T2") == Set.of(["A"])
  expect ledger.other_trays("T2", "A") == ["T1"] and ledger.other_trays("T1", "B").is_empty()
  expect ledger.places(Set.of(["A"])) == Map.of_pairs([
    ("A", [Place { tray: "T1", spot: :envelope(1) }, Place { tray: "T2", spot: :envelope(3) }]),
  ])
}

test "a rescan isn't a duplicate, even after a restart" {
  var ledger = Ledger.new()
  ledger.count("T1", "A B")
  ledger.apply("T1", :held(:code("A")))
  ledger.apply("T1", :aligned(2, scans_of("A B C")))
  expect ledger.duplicates().is_empty()
  ledger.apply("T1", :restarted)
  ledger.count("T1", "A B C")
  expect ledger.duplicates().is_empty()
}

test "a barcode that was read only before a restart still flags another tray's" {
  var ledger = Ledger.new()
  ledger.count("T1", "A")
  ledger.apply("T1", :restarted)
  ledger.count("T1", "?")
  ledger.count("T2", "A")
  expect ledger.places(ledger.duplicates()) == Map.of_pairs([
    ("A", [Place { tray: "T1", spot: :only_seen }, Place { tray: "T2", spot: :envelope(1) }]),
  ])
}

expect TrayName.of("north-7_b") is not none
  and TrayName.of("../x") is none
  and TrayName.of("") is none
