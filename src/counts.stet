// How many envelopes have each barcode. An unreadable envelope counts for none, and a barcode keeps
// its entry when its count falls to 0.
import ./scans { Barcode, Scan }

pub type Counts = Map<Barcode, Int>

pub fn add(edit counts: Counts, scan: Scan) {
  if scan is :code(barcode) { counts.get_or_insert(barcode, 0) += 1 }
}

pub fn subtract(edit counts: Counts, scan: Scan) {
  if scan is :code(barcode) { counts[barcode] -= 1 }
}

pub fn add_all(edit counts: Counts, scans: [Scan]) {
  claim every barcode: Barcode {
    counts.has(barcode) == ((old counts).has(barcode) or scans.has(:code(barcode)))
      and (counts.get(barcode) else 0)
        == ((old counts).get(barcode) else 0) + scans.count(scan => scan == :code(barcode))
  }

  for scan in scans { add(edit counts, scan) }
}

pub fn subtract_all(edit counts: Counts, scans: [Scan]) {
  claim every barcode: Barcode {
    counts.has(barcode) == (old counts).has(barcode)
      and (counts.get(barcode) else 0)
        == ((old counts).get(barcode) else 0) - scans.count(scan => scan == :code(barcode))
  }

  for scan in scans { subtract(edit counts, scan) }
}
