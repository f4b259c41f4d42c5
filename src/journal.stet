// The intake folder on disk. Every scanner's recorder adds to one journal, taking turns by its
// flock, and each reads what the others have added before it decides anything.
import crc
import io
import ./drafts { Draft }
import ./ledger { Ledger, TrayName }
import ./records { Position, Record }
import ./waiting_room

pub type Trouble = not_set_up | rewritten | tray_busy | scanner_busy

pub program_only unique type Journal {
  folder: Path,
  pub readonly ledger: Ledger,
  position: Position,
  bookmark: io.Bookmark? = none,
  // The tray of this run's last change. Its lock keeps other runs off it, but a lock's folder can
  // be removed, and a recorder that carried on from an old list would count envelopes twice.
  pub readonly own_tray: TrayName? = none,
}

fn journal_path(folder: Path) -> Path { "{folder}/journal" }

// Leaves a journal that's already there as it is.
pub fn create(folder: Path) {
  io.make_folders(folder)
  io.save_new(journal_path(folder), records.header) catch io.Error { reason: :exists, .. } {
    io.sync(folder)
  }
}

// A mistyped folder mustn't start a second journal, which would hide duplicates, so only `create`
// makes one.
pub fn Journal.open(folder: Path) -> Journal {
  file = io.open(journal_path(folder)) catch io.Error { reason: :missing, .. } {
    fail Trouble.not_set_up
  }

  // The lock is released before the replay, so that no scanner waits for that.
  place = waiting_room.enter(folder)
  file.lock(shared: true)
  _ = take place
  contents = file.read_all()
  file.unlock()

  var ledger = Ledger.new(), position = Position.start()
  position.replay(contents, edit ledger)
  if contents.size > position.end { warn_of_end("ignored", contents.size - position.end) }
  Journal { folder, ledger, position }
}

// A crash leaves an unfinished end, but so does damage that has wiped out any number of lines.
fn warn_of_end(action: Str, bytes: Int) {
  Log.line(
    "intake: {action} an unfinished end of the journal ({bytes} bytes), so records may be missing"
  )
}

// Lets `decide` add events to an up-to-date ledger, and returns once they're on the disk. After a
// failure, the ledger may be ahead of the disk, so the Journal mustn't be used again.
pub fn Journal.change<E>(edit self, name: TrayName, decide: fn(edit Draft) fails E) {
  claim if succeeds { last io.Appender.sync returned _ }
  claim if succeeds {
    after io.Appender.add returned _ { io.Appender.sync returned _ }
  }

  // The line that's added has all of the draft's events, and its ledger is the one that's kept.
  claim before Position.write(_, record) {
    last Draft.finish(finished) returned _
      and record.tray == finished.name
      and record.events == finished.events
  }

  claim before io.Appender.add(_, added) {
    last Position.write returned line and added == line.bytes
  }

  claim if succeeds {
    last Draft.finish(finished) returned _
      and identical(@ledger, finished.ledger)
      and io.Appender.add.calls.size == if finished.events.is_empty() { 0 } else { 1 }
  }

  var log = take_turn(@folder, @bookmark.take())
  if log.change is not :same { @catch_up(edit log) }

  var draft = Draft.new(replace(edit @ledger, Ledger.new()), name)
  decide(edit draft)
  (ledger, events) = draft.finish()
  @ledger = ledger
  @own_tray = name

  if not events.is_empty() {
    log.add(@position.write(Record { at: Clock.now(), tray: name, events }))
  }

  sync(@folder, edit log)
  @bookmark = log.into_bookmark()
}

// Puts all that has been read on the disk, since a run that was killed may have left its line
// unsynced.
pub fn Journal.make_durable(self) {
  claim if succeeds { last io.Appender.sync returned _ }

  var log = take_turn(@folder, none)
  sync(@folder, edit log)
}

// What a failed sync leaves in the file still reads back, but no later sync saves it. So a marker
// stays behind unless the sync succeeds, and the next turn then writes the file afresh. A power cut
// may lose the marker, but it also clears away those bytes.
fn sync(folder: Path, edit log: io.Appender) {
  claim before io.remove(_, _) { io.Appender.sync returned _ }

  marker = sync_marker(folder, log)
  _ = io.open_to_write(marker, durable: false)
  log.sync()
  io.remove(marker, durable: false)
}

// It's named for the inode, so that it says nothing about the file that replaces this one.
fn sync_marker(folder: Path, log: io.Appender) -> Path {
  "{folder}/syncing.{log.file.stat().inode}"
}

fn take_turn(folder: Path, take bookmark: io.Bookmark?) -> io.Appender {
  claim io.Appender.add never called

  loop {
    place = waiting_room.enter_when_empty(folder, journal_path(folder))
    log = io.open_appender(journal_path(folder), bookmark.take())
    _ = take place
    marker = sync_marker(folder, log)
    if not io.exists(marker) { return log }
    io.save(journal_path(folder), log.file.read_all())
    io.remove(marker, durable: false)
  }
}

fn Journal.catch_up(edit self, edit log: io.Appender) {
  claim if @own_tray is some(name) {
    identical(@ledger.trays.get(name), (old @ledger).trays.get(name))
  }

  if log.change is :other {
    var checksum: u32 = 0
    log.file.read_with(max_bytes: @position.end, piece => checksum = crc.crc32c(checksum, piece))
    if checksum != @position.checksum { fail Trouble.rewritten }
  }

  rest = log.file.read_exact(@position.end, log.size - @position.end) else fail Trouble.rewritten
  @position.replay(rest, edit @ledger, @own_tray)
  if log.size > @position.end {
    warn_of_end("dropped", log.size - @position.end)
    log.cut_to(@position.end)
  }

  // A run that was killed may have left a line unsynced. If ours reached the disk and that one
  // didn't, the journal would look damaged.
  sync(@folder, edit log)
}

// Keeps other runs from changing this tray until the result is dropped.
pub fn Journal.lock_tray(self, name: TrayName) -> io.Lock { @lock("tray.{name}", :tray_busy) }

// Two recorders on one device would each get some of its scans. A device has several names in /dev,
// so the lock is named for its inode.
pub fn Journal.lock_scanner(self, scanner: io.Stat) -> io.Lock {
  @lock("scanner.{scanner.device}.{scanner.inode}", :scanner_busy)
}

// The system releases the lock however the process ends. It's on a folder so that different users
// can take it.
fn Journal.lock(self, name: Str, if_busy: Trouble) -> io.Lock {
  io.make_folders("{@folder}/locks/{name}", durable: false)
  io.lock("{@folder}/locks/{name}/", 0s) catch io.Error { reason: :busy, .. } { fail if_busy }
}
