import ./helpers { scans_of }
import ./ledger { Ledger }

test "the refeeds that are proved about can be played, with a duplicate and failed reads" {
  real: List<Barcode> = ["A", "B", "C", "D", "A", "F"]
  var mode = Mode.counting, draft = Draft.new(Ledger.new(), "T1")
  refeed_counts_each_once(real, 0, scans_of("A B ? D"), edit mode, edit draft)
  refeed_counts_each_once(real, 1, scans_of("B C D A ?"), edit mode, edit draft)
  expect mode is :counting and draft.tray().scans == scans_of("A B C D A ?")
  advised_refeed_lines_up(real, 0, 2, scans_of("C D A F"), edit mode, edit draft)
  expect mode is :counting and draft.tray().scans == scans_of("A B C D A F")
}
