import ./helpers { scans_of }

fn tray_of(words: Str) -> Tray {
  var tray = Tray.new()
  for scan in scans_of(words) { tray.apply(:counted(scan)) }
  tray
}

test "a refeed adds only its new envelopes, and keeps the better read of the others" {
  var tray = tray_of("A B ? D")
  tray.apply(:aligned(3, scans_of("? C D E ?")))
  expect tray.scans == scans_of("A B C D E ?")
  expect tray.copies == Map.of_pairs([("A", 1), ("B", 1), ("C", 1), ("D", 1), ("E", 1)])
}

test "an overlap that contradicts the list is refused" {
  var tray = tray_of("A B C")
  (overlap, fed) = each((2, "A C"), (4, "A B C D"), (2, "B"))
  expect tray.apply(:aligned(overlap, scans_of(fed))) fails :overlap_conflicts
  expect tray == tray_of("A B C")
}

test "a tray closes only at its hand count, and then takes nothing more" {
  var tray = tray_of("A ? A")
  expect tray.readable() == 2 and tray.unreadable() == 1
  expect tray.apply(:closed(each(0, 2, 4))) fails :wrong_count
  tray.apply(:closed(3))
  event: Event = each(:counted(:unreadable), :held(:unreadable), :restarted, :closed(3))
  expect tray.apply(event) fails :already_closed
}

test "a barcode stays seen after a restart, or if it was only held" {
  var tray = tray_of("A A")
  tray.apply(:held(:code("B")))
  tray.apply(:restarted)
  tray.apply(:counted(:code("C")))
  expect tray.scans == scans_of("C")
  expect tray.copies == Map.of_pairs([("A", 0), ("B", 0), ("C", 1)])
}
