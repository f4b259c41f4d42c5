// The journal's format: a header, and then a line for each change, with a checksum and some JSON.
// Each checksum covers the whole file up to that line too, so a line can't be lost or moved unseen.
import crc
import json { Json }
import ./ledger { Ledger, TrayName }
import ./trays { Event }

pub const header = "intake journal 1\n"

// A record's events happen together or not at all.
pub data Record { at: Moment, tray: TrayName, events: List<Event> }
Record is Json { is_saved = true }

pub data Damaged { line: Int }

// Another run has changed the tray that this one is recording.
pub data TrayTaken {}

// How much of the journal has been read or written, and the checksum of those bytes.
pub type Position { pub readonly end: Size = 0, pub readonly checksum: u32 = 0, lines: Int = 0 }

pub fn Position.start() -> Position { Position {} }

fn Position.pass(edit self, line: [u8]) {
  @end += line.size
  @checksum = crc.crc32c(@checksum, line)
  @lines += 1
}

fn Position.seal(self, payload: [u8]) -> Text { Int(crc.crc32c(@checksum, payload)).hex(8) }

// Returns the line to add here, and moves past it.
pub fn Position.write(edit self, record: Record) -> Text {
  payload = json.encode(record)
  line = "{@seal(payload)} {payload}\n"
  @pass(line)
  line
}

// Applies `rest`, which is all of the file from here on. It stops before a last line that a crash
// left unfinished. Anything else that's wrong is damage, which is never skipped.
pub fn Position.replay(edit self, rest: [u8], edit ledger: Ledger, own_tray: TrayName? = none) {
  claim if own_tray is some(name) {
    identical(ledger.trays.get(name), (old ledger).trays.get(name))
  }

  var unread = rest
  if @end == 0 {
    unread = rest.strip_prefix(header) else fail Damaged { line: 1 }
    @pass(header)
  }

  while not is_unfinished(unread) {
    size = unread.find_or_end('\n')
    damaged = Damaged { line: @lines + 1 }
    record = @parse(unread[..size]) else fail damaged
    if own_tray == record.tray { fail TrayTaken {} }
    ledger.replay(record.tray, record.events) catch _ { fail damaged }
    @pass(unread[..size + 1])
    unread = unread[size + 1..]
  }

  if @has_damaged_ending(unread) { fail Damaged { line: @lines + 1 } }
}

// A kill can cut a line short, and a power cut can leave zeros in it. Each line is synced before
// the next is written, so only the last can be unfinished.
fn is_unfinished(unread: [u8]) -> Bool {
  end = unread.find('\n') else return true
  end == unread.size - 1 and unread.has(0)
}

// A whole record that's followed by anything but zeros wasn't cut short by a crash.
fn Position.has_damaged_ending(self, unfinished: [u8]) -> Bool {
  (seal, some(_)) = unfinished.cut(' ') else return false
  end = unfinished.find_last_where(byte => byte != 0) else panic("it has a space")
  sealed = seal.parse_digits(16) else return false
  var checksum = @checksum
  for at in seal.size + 1..end {
    checksum = crc.crc32c(checksum, unfinished[at..at + 1])
    if checksum == sealed and @parse(unfinished[..at + 1]) is not none { return true }
  }

  false
}

fn Position.parse(self, line: [u8]) -> Record? {
  (seal, some(payload)) = line.cut(' ') else return none
  if seal != @seal(payload).bytes { return none }
  json.decode_saved<Record>(payload) catch _ { return none }
}
