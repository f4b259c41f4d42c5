// What the scanner says about each envelope, and how its bytes are split into those messages.

const printable = ascii_set_where(c => c is ' '..='~')

pub type Barcode = Text where not it.is_empty() and it.bytes.all(c => printable.has(c))

// One envelope's pass under the scanner.
pub type Scan = code(Barcode) | unreadable

pub fn Scan.label(self) -> Text {
  match self {
    :code(barcode) => barcode
    :unreadable => "?"
  }
}

// `jam` says that the operator is backing up, so the scans that follow are a refeed.
pub type Message = envelope(Scan) | jam

// Returns none for a blank line. A garbled line still stands for an envelope that went by.
fn parse_line(line: [u8]) -> Message? {
  word = line.trim()
  if word.is_empty() { return none }
  if word.equals_no_case_ascii("JAM") { return :jam }
  if word == "?".bytes or word.equals_no_case_ascii("NOREAD") { return :envelope(:unreadable) }
  text = word.utf8() else return :envelope(:unreadable)
  barcode = Barcode.of(text) else return :envelope(:unreadable)
  :envelope(:code(barcode))
}

// Reads a code that staff typed. It's none for a JAM, a blank or anything that isn't printable.
pub fn parse_typed(code: Str) -> Scan? {
  if not code.bytes.all(c => printable.has(c)) { return none }
  some(:envelope(scan)) = parse_line(code) else return none
  scan
}

// Scanners end their lines with CR, LF or both, and a read may stop in the middle of one.
pub type Decoder { line: List<u8> = [] }

pub fn Decoder.new() -> Decoder { Decoder {} }

// Returns the messages whose lines end in this chunk.
pub fn Decoder.decode(edit self, chunk: [u8]) -> List<Message> {
  var messages = List<Message>()
  for byte in chunk {
    if byte is '\r' | '\n' {
      if parse_line(@line) is some(message) { messages.push(message) }
      @line.clear()
    } else {
      @line.push(byte)
    }
  }

  messages
}

// A line with no end may be half of a barcode, so it never becomes a message.
pub fn Decoder.is_mid_line(self) -> Bool { not @line.trim().is_empty() }
