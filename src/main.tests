// The helpers for the tests in scenes/, which run the real main on a simulated machine. Each file
// there has one subject.
import random
import server/scenarios {
  CommandResult, HostProcess, becomes_true, read_file, run_command, start_command, write_file,
}

// Plays the scene with fresh records in the folder d.
pub fn with_intake(scene: fn()) {
  scenarios.run(main, autostart: false, () => {
    expect run_command("init d") == CommandResult {}
    scene()
  })
}

pub fn lines_of(words: Str) -> Text { words.words().map(word => "{word}\n").join("") }

pub fn feed(tray: Str, words: Str) -> CommandResult {
  run_command("scan d {tray}", input: lines_of(words))
}

pub fn feed_from_port(tray: Str, words: Str) -> CommandResult {
  write_file("port", lines_of(words))
  run_command("scan d {tray} --scanner port")
}

pub fn feed_from_terminal(tray: Str, words: Str) -> CommandResult {
  run_command("scan d {tray}", input: lines_of(words), has_terminal: true)
}

// Sends these lines to a running scan, which then has to print `until`.
pub fn send(scanner: HostProcess, words: Str, until: Str) {
  earlier = scanner.stdout().size
  scanner.type_text(lines_of(words))
  expect becomes_true(1s, () => scanner.stdout()[earlier..].contains(until))
}

// Returns a scan that has counted these envelopes in an empty tray, and is waiting for more.
pub fn start_scan(tray: Str, words: Str) -> HostProcess {
  fed = words.words().list()
  scanner = start_command("scan d {tray}")
  send(scanner, words, until: "counted {fed.size} {fed[fed.size - 1]}\n")
  scanner
}

// The command has to be turned down for this reason, and leave the journal as it was.
pub fn expect_refusal(command: Str, reason: Str) {
  saved = read_file("d/journal")
  expect run_command(command) == CommandResult { exit_code: 1, stderr: "intake: {reason}\n" }
  expect read_file("d/journal") == saved
}

// Runs the test once with each kind of correction to T1.
pub fn each_correction() -> Text {
  each("key d T1 1 K", "insert d T1 1 K", "remove d T1 1 2", "pull d T1 1", "undo d T1")
}

// There are few barcodes, so that most have twins.
pub fn drawn_word(edit rng: random.Rng) -> Text {
  if rng.below(6) == 0 { "?" } else { "E{rng.below(9)}" }
}
