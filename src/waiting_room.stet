// Keeps a busy run from taking the journal's lock again and again while others wait, as an flock
// alone would allow. Each run holds a shared lock on the folder, the *room*, until it has the
// journal's. A writer first stays outside until the room is empty, so writers go in batches, and a
// run waits for the rest of one batch and then its own.
//
// The room has no files, so a user who may only read can enter it, and a killed run has left it. It
// only decides who goes first. So a run that can't enter does without, and its use of the journal
// reports whatever is wrong.
import io

// A run that waits for a lock tries it about every millisecond, so it has noticed a change by then.
const time_to_notice = 20ms

// After a second it tries only every 64 ms. So a run waits for the room in shorter stretches.
const stretch = 100ms

// If the journal is free after this many in a row, the runs in the room must be suspended.
const idle_stretches = 3

// After 10 s, std has a run in the room say that it's waiting, so one outside does too.
const stretches_before_message = 100

// Drop the result as soon as the journal is locked.
pub fn enter(folder: Path) -> io.Lock? {
  io.lock("{folder}/", stretch, shared: true) catch _ { none }
}

// Like `enter`, but it lets those who are already waiting go first.
pub fn enter_when_empty(folder: Path, journal: Path) -> io.Lock? {
  wait_until_empty(folder, journal) catch _ {}
  enter(folder)
}

fn wait_until_empty(folder: Path, journal: Path) {
  var stretches = 0, idle = 0
  while idle < idle_stretches and not becomes_empty(folder, stretch) {
    idle = if becomes_free(journal, 0s) { idle + 1 } else { 0 }
    stretches += 1
    if stretches == stretches_before_message {
      Log.line("waiting for the lock on {journal}: end the run that has it")
    }
  }

  // Entering at once would shut out the others who have been waiting outside.
  _ = becomes_free(journal, time_to_notice)
}

fn becomes_empty(folder: Path, wait: Duration) -> Bool {
  _lock = io.lock("{folder}/", wait) catch io.Error { reason: :busy, .. } { return false }
  true
}

fn becomes_free(journal: Path, wait: Duration) -> Bool {
  io.open(journal).lock(wait, shared: true) catch io.Error { reason: :busy, .. } { return false }
  true
}
