// A plain model of a center, which knows the real envelopes. It shares no code with the program.

// Trays are named T0, T1 and so on. A list has "?" for an envelope that hasn't been read.
// `seen` has the trays in the order of their first scans, which is how flags name them.
pub type Center {
  pub readonly lists: List<List<Text>>,
  seen: Map<Int, Set<Text>>,
  pulled: List<List<Text>>,
  pub readonly records: List<List<Text>>,
  undoable: Map<Int, Snapshot> = Map(),
}

// A tray as it was before its last correction, and how many envelopes that left on the list.
type Snapshot {
  list: List<Text>,
  pulled: List<Text>,
  record_size: Int,
  size_after: Int,
  number: Int,  // The first that the correction named.
}

pub fn Center.new(trays: Size) -> Center {
  empty = List.filled(trays, List<Text>())
  Center { lists: empty, seen: Map(), pulled: empty, records: empty }
}

// Some barcodes are in two trays, and some are twice in one. No two pairs in a tray are equally far
// apart, since that could mimic a rescan (README.md).
pub fn printed_on(tray: Int, envelope: Int) -> Text {
  number = if envelope % 7 == 6 { envelope - 1 - envelope / 7 } else { envelope }
  if number % 4 == 1 and number % 3 != tray { "S{number}" } else { "E{tray}-{number}" }
}

fn Center.label(self, tray: Int, word: Str) -> Text {
  if word == "?" { return word }
  var warnings = List<Text>()
  for other, seen in @seen {
    if other != tray and seen.has(word) { warnings.push("seen in tray T{other}") }
  }

  copies = (@lists[tray] + @pulled[tray]).count(envelope => envelope == word)
  if copies > 1 { warnings.push("{copies} times in this tray") }
  if warnings.is_empty() { word } else { "{word} DUPLICATE: {warnings.join(", ")}" }
}

fn Center.see(edit self, tray: Int, word: Str) {
  edit seen = @seen.get_or_insert(tray, Set())
  if word != "?" { seen.add(word) }
}

fn Center.put(edit self, tray: Int, envelope: Int, word: Str) {
  edit list = @lists[tray]
  if envelope == list.size { list.push(word) } else if word != "?" { list[envelope] = word }
}

// Returns the lines for scans that came before a scanner's first JAM. They're only seen.
pub fn Center.hold(edit self, tray: Int, words: [Text]) -> List<Text> {
  var lines = List<Text>()
  for at, word in words {
    @see(tray, word)
    lines.push("held {@label(tray, word)}")
    if at == 0 { lines.push("not counting: send JAM first") }
  }

  lines
}

// Returns the lines for a pass that really began at `start`, and whose first scans were held. The
// scan after those, if there is one, lines it up.
pub fn Center.pass(edit self, tray: Int, start: Int, words: [Text], held: Int) -> List<Text> {
  for word in words { @see(tray, word) }

  saved = @lists[tray].size
  var lines = words[..held].map(word => "held {@label(tray, word)}"), done = held
  if saved > 0 and held < words.size {
    done += 1
    lines.push("lined up: the refeed began at envelope {start + 1}")
    for i in 0..done { @put(tray, start + i, words[i]) }
    for at in start..start + done {
      kind = if at < saved { "rescan" } else { "counted" }
      lines.push("{kind} {at + 1} {@label(tray, @lists[tray][at])}")
    }
  }

  for i in done..words.size {
    @put(tray, start + i, words[i])
    lines.push("counted {start + i + 1} {@label(tray, words[i])}")
  }

  if held < words.size {
    numbers = List.filled_by(words.size, i => start + i + 1)
    @pass_over(tray, numbers.filter(number => number > saved), lined_up: numbers[..done])
  }

  lines
}

pub fn Center.restart(edit self, tray: Int) {
  @lists[tray].clear()
  _ = @undoable.swap_remove(tray)
  @records[tray].push("correction: restarted")
}

fn Center.remember(edit self, tray: Int, number: Int, added: Int) {
  @undoable[tray] = Snapshot {
    list: @lists[tray],
    pulled: @pulled[tray],
    record_size: @records[tray].size,
    size_after: @lists[tray].size + added,
    number,
  }
}

// Forgets a correction that this pass has made it too late to undo.
fn Center.pass_over(edit self, tray: Int, counted: [Int], lined_up: [Int]) {
  before = @undoable.get(tray) else return
  number = before.number
  is_too_late = if before.size_after < before.list.size {
    counted.has(number) or (lined_up.has(number - 1) and lined_up.has(number))
  } else {
    lined_up.has(number)
  }

  if is_too_late { _ = @undoable.swap_remove(tray) }
}

// Each correction returns its lines, without the tally. It has none if it's refused.
pub fn Center.key(edit self, tray: Int, number: Int, word: Str) -> List<Text> {
  was = @lists[tray].get(number - 1) else return []
  if was == word { return [] }
  @remember(tray, number, added: 0)
  action = "keyed {number} {was} as"
  @lists[tray][number - 1] = word
  @note_typed(tray, action, word)
}

pub fn Center.insert(edit self, tray: Int, number: Int, word: Str) -> List<Text> {
  if number == 0 or number > @lists[tray].size + 1 { return [] }
  @remember(tray, number, added: 1)
  @lists[tray].insert(number - 1, word)
  @note_typed(tray, "inserted {number}", word)
}

fn Center.note_typed(edit self, tray: Int, action: Str, word: Str) -> List<Text> {
  @see(tray, word)
  @records[tray].push("correction: {action} {word}")
  ["{action} {@label(tray, word)}"]
}

pub fn Center.remove(edit self, tray: Int, first: Int, last: Int) -> List<Text> {
  if first == 0 or first > last or last > @lists[tray].size { return [] }
  @remember(tray, first, added: first - last - 1)
  var lines = List<Text>()
  for number in first..=last {
    lines.push("removed {number} {@lists[tray].remove(first - 1)}")
  }

  @records[tray].append(lines.map(line => "correction: {line}"))
  lines
}

pub fn Center.pull(edit self, tray: Int, number: Int) -> List<Text> {
  if number == 0 or number > @lists[tray].size { return [] }
  @remember(tray, number, added: -1)
  word = @lists[tray].remove(number - 1)
  @pulled[tray].push(word)
  @records[tray].push("correction: pulled {number} {word}")
  ["pulled {number} {word}"]
}

// It goes back to the snapshot, so it supposes that no rescan has supplied a barcode since.
pub fn Center.undo(edit self, tray: Int) -> List<Text> {
  before = @undoable.swap_remove(tray) else return []
  @lists[tray] = before.list + @lists[tray][before.size_after..]
  @pulled[tray] = before.pulled
  lines = @records[tray][before.record_size..].map(line => line.replace("correction: ", "undid "))
  @records[tray].append(lines.map(line => "correction: {line}"))
  lines
}

fn Center.places(self, barcode: Str) -> List<Text> {
  var places = List<Text>()
  for tray, seen in @seen {
    list = @lists[tray]
    for at, word in list {
      if word == barcode { places.push("tray T{tray} envelope {at + 1}") }
    }

    for word in @pulled[tray] {
      if word == barcode { places.push("tray T{tray} (pulled)") }
    }

    if seen.has(barcode) and not list.has(barcode) and not @pulled[tray].has(barcode) {
      places.push("tray T{tray} (seen but not on its list)")
    }
  }

  places
}

pub fn Center.tally(self, tray: Int, state: Str) -> Text {
  list = @lists[tray]
  missed = list.count(word => word == "?")
  total = list.size.with_noun("envelope", "envelopes")
  "tray T{tray} is {state}: {total}, {list.size - missed} readable and {missed} unreadable"
}

// Returns the lines of a closed tray's receipt, sorted.
pub fn Center.receipt(self, tray: Int) -> List<Text> {
  list = @lists[tray]
  var lines: List<Text> = [@tally(tray, "closed")]
  numbers = List.filled_by(list.size, at => at + 1).filter(number => list[number - 1] == "?")
  if not numbers.is_empty() {
    lines.push("unreadable at: {numbers.map(n => "{n}").join(", ")}")
  }

  lines.extend(@records[tray])
  for barcode in @seen[tray] {
    if not list.has(barcode) { lines.push("seen but not on the list: {barcode}") }
    places = @places(barcode)
    if places.size > 1 { lines.push("DUPLICATE {barcode}: {places.join(", ")}") }
  }

  lines.sorted()
}
