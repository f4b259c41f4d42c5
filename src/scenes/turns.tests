// No busy scanner keeps another run waiting indefinitely for the journal.
import unix
import server/scenarios { HostProcess, becomes_true, start_command }
import ../main { feed, with_intake }

// Scanners T0, T1 and so on, which are fed an envelope at every `gap`.
type Belts { scanners: List<HostProcess>, gap: Duration, fed: Int = 0 }

fn Belts.start(count: Size, gap: Duration) -> Belts {
  Belts { scanners: List.filled_by(count, tray => start_command("scan d T{tray}")), gap }
}

// Returns whether `is_done` became true in that time.
fn Belts.feed_until(edit self, limit: Duration, is_done: fn() -> Bool) -> Bool {
  end = Clock.monotonic() + limit
  while not is_done() {
    if Clock.monotonic() >= end { return false }
    @fed += 1
    for tray, scanner in @scanners { scanner.type_text("T{tray}-{@fed}\n") }
    scenarios.wait(@gap)
  }

  true
}

fn Belts.feed_for(edit self, time: Duration) { _ = @feed_until(time, () => false) }

// The command has to succeed in that time. It's given T0's first barcode as its input.
fn Belts.expect_finished(edit self, command: Str, limit: Duration) -> Text {
  waiter = start_command(command, piped_input: "T0-1\n".bytes)
  expect @feed_until(limit, () => waiter.exit_code() is not none)
  expect waiter.exit_code() == 0 and waiter.stderr() == ""
  waiter.stdout()
}

// Each scanner has to show an envelope that's fed from now on, in that time.
fn Belts.expect_counting(edit self, limit: Duration) {
  line = "\ncounted {@fed + 1} "
  scanners = @scanners
  expect @feed_until(limit, () => scanners.all(scanner => scanner.stdout().contains(line)))
}

// A turn has two syncs, and a scan waits for three turns: to read, to begin, and to count. Each
// time, every other scanner may go first twice.
test "however slow the disk and busy the scanners, every run gets its turns" with scenarios {
  set_time_limit(120s)
  (count, sync) = each((1, 250ms), (1, 3s), (2, 250ms), (3, 1s))
  turn = sync * 2 + 100ms
  wait = turn * (2 * count + 1)
  with_intake(() => {
    _ = feed("old", "A B")
    scenarios.set_disk_fault(:slow(sync))
    var belts = Belts.start(count, gap: sync / 2)
    belts.feed_for(wait * 3)
    expect belts.expect_finished("scan d new", wait * 3).contains("DUPLICATE: seen in tray T0\n")
    for command in ["pull d old 1", "corrections d old", "close d old 1"] {
      _ = belts.expect_finished(command, wait * 2)
    }

    _ = belts.expect_finished("status d", wait)

    // A scanner may already be waiting with earlier envelopes.
    belts.expect_counting(wait * 2)
  })
}

test "a waiting run that's killed or suspended doesn't lock the others out" with scenarios {
  set_time_limit(120s)
  signal: unix.SignalKind = each(:kill, :stop)
  (command, delay) = each(("status d", 50ms), ("close d old 1", 50ms), ("close d old 1", 1100ms))
  with_intake(() => {
    _ = feed("old", "A")
    scenarios.set_disk_fault(:slow(1s))
    var belts = Belts.start(1, gap: 50ms)
    belts.expect_counting(10s)
    waiter = start_command(command)
    belts.feed_for(delay)
    expect waiter.exit_code() is none
    waiter.signal(signal)
    belts.expect_counting(if signal is :kill { 2500ms } else { 3500ms })
    _ = belts.expect_finished("list d old", 2s)
    if signal is :stop {
      waiter.signal(:cont)
      expect belts.feed_until(5s, () => waiter.exit_code() == 0)
    }
  })
}

test "every run that waits long for a suspended writer says so" with scenarios {
  with_intake(() => {
    scanners = List.filled_by(3, tray => start_command("scan d T{tray}"))
    expect becomes_true(1s, () => scanners.all(scanner => not scanner.stdout().is_empty()))
    scenarios.set_disk_fault(:slow(1s))
    for scanner in scanners {
      scanner.type_text("A\n")
      scenarios.wait(200ms)
      scanners[0].signal(:stop)
    }

    scenarios.wait(12s)
    for scanner in scanners[1..] {
      expect scanner.stderr()
        .starts_with("waiting for the lock on d/journal: end the run that has it")
    }
  })
}
