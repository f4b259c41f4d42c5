import ./helpers { scans_of }

fn Ledger.count(edit self, name: TrayName, words: Str) {
  for scan in scans_of(words) { @apply(name, :counted(scan)) }
}

test "a barcode is flagged in two trays or twice in one, and unreadable envelopes aren't" {
  var ledger = Ledger.new()
  ledger.count("T1", "A B ? B ?")
  ledger.count("T2", "C ? A")
  expect in_all_trays(ledger) == Set.of(["A", "B"])
  expect in_tray(ledger, "T2") == Set.of(["A"])
  expect other_trays(ledger, "T2", "A") == ["T1"] and other_trays(ledger, "T1", "B").is_empty()
  expect places_of(ledger, Set.of(["A"])) == Map.of_pairs([
    ("A", [Place { tray: "T1", spot: :envelope(1) }, Place { tray: "T2", spot: :envelope(3) }]),
  ])
}

test "a rescan isn't a duplicate, even after a restart" {
  var ledger = Ledger.new()
  ledger.count("T1", "A B")
  ledger.apply("T1", :held(:code("A")))
  ledger.apply("T1", :aligned(2, scans_of("A B C")))
  expect in_all_trays(ledger).is_empty()
  ledger.apply("T1", :restarted)
  ledger.count("T1", "A B C")
  expect in_all_trays(ledger).is_empty()
}

test "a barcode that was read only before a restart still flags another tray's" {
  var ledger = Ledger.new()
  ledger.count("T1", "A")
  ledger.apply("T1", :restarted)
  ledger.count("T1", "?")
  ledger.count("T2", "A")
  expect places_of(ledger, in_all_trays(ledger)) == Map.of_pairs([
    ("A", [Place { tray: "T1", spot: :only_seen }, Place { tray: "T2", spot: :envelope(1) }]),
  ])
}
