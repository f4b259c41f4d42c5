import clock { FakeRandom }
import file_details
import system { FakeDisk, FakeLog }
import ./duplicates
import ./helpers { scans_of }
import ./records { TrayTaken }
import ./scans { Scan }
import ./trays { Event }

with Fs, Disk, FileInfo, FileControl = FakeDisk.new(),
  Random = FakeRandom.new(),
  Log = FakeLog.new()

fn Journal.count(edit self, name: TrayName, words: Str) {
  @change(name, (edit draft) => for scan in scans_of(words) { draft.record(:counted(scan)) })
}

fn saved_scans(name: TrayName) -> List<Scan> {
  journal = Journal.open("d")
  journal.ledger.trays.get(name)?.scans else []
}

test "only create makes a journal, and it leaves an old one alone" {
  expect Journal.open("d") fails Trouble.not_set_up
  create("d")
  var journal = Journal.open("d")
  journal.count("T1", "A")
  create("d")
  expect saved_scans("T1") == scans_of("A")
}

test "each run sees what the other has added" {
  create("d")
  var first = Journal.open("d"), second = Journal.open("d")
  first.count("T1", "A")
  second.count("T2", "B")
  first.count("T1", "B")
  expect duplicates.other_trays(first.ledger, "T1", "B") == ["T2"]
  expect saved_scans("T1") == scans_of("A B") and saved_scans("T2") == scans_of("B")
}

test "a torn end is cut off before the next line is added" {
  create("d")
  var journal = Journal.open("d")
  journal.count("T1", "A")
  io.save("d/journal", io.read_text("d/journal") + "1234abcd \{\"at")
  journal.count("T1", "B")
  expect saved_scans("T1") == scans_of("A B")
}

test "a run stops if an older journal is put back under it" {
  create("d")
  var journal = Journal.open("d")
  journal.count("T1", "A")
  io.save("d/journal", records.header)
  expect journal.count("T1", "B") fails Trouble.rewritten
}

test "whatever else fails with a sync, what's saved afterward survives a power cut" {
  create("d")
  var first = Journal.open("d"), second = Journal.open("d")
  if each(false, true) { second.count("T2", "A") }

  // The line is long enough to begin a new block, which a failed sync loses for good.
  Disk.syncs_before_failure = each(0..4)
  Disk.failing_calls = [each(0..120)]
  first.count("T1", "B".repeat(5000)) catch _ {}
  Disk.syncs_before_failure = none
  Disk.failing_calls = []

  second.count("T2", "C")
  Disk.restart(0)
  expect Journal.open("d").ledger == second.ledger
}

type Changes = List<(Bool, List<Event>)> where it.size <= 8

test "reopening gives the ledger that the drafts left, whatever they refused" (changes: Changes) {
  create("d")
  var journal = Journal.open("d")
  journal.count("T1", "A ? \"\\")
  journal.count("T2", "?")
  for (is_first, events) in changes {
    journal.change(if is_first { "T1" } else { "T2" }, (edit draft) => {
      for event in events {
        draft.record(event) catch _ {}
      }
    })

    expect Journal.open("d").ledger == journal.ledger
  }
}

test "a run stops if another changes its tray between two of its own changes" {
  create("d")
  var first = Journal.open("d"), second = Journal.open("d")
  first.count("T1", "A")
  event: Event = each(:counted(:code("B")), :restarted, :closed(1))
  second.change("T1", (edit draft) => draft.record(event))
  expect first.count("T1", "B") fails TrayTaken {}
  expect Journal.open("d").ledger == second.ledger
}

test "a user who may only read waits in the room like any other" {
  create("d")
  file_details.chmod("d/journal", 0o444)
  file_details.chmod("d", 0o555)
  expect waiting_room.enter("d") is not none and saved_scans("T1").is_empty()
}
