import ./scans { Barcode, Scan }

// Reads a list such as "A B ? D".
pub fn scans_of(words: Str) -> List<Scan> {
  words.words().map(word => {
    if word == "?" { Scan.unreadable } else { Scan.code(Barcode.of(word) else panic("a barcode")) }
  })
}
