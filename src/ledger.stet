// Keeps every tray, and applies events to them. Its specs say what a duplicate is, and
// duplicates.stet finds them.
import ./scans { Barcode }
import ./trays { Event, Tray, count_pulls }

const name_bytes = ascii_set_where(c => c is 'a'..='z' | 'A'..='Z' | '0'..='9' | '-' | '_')

pub type TrayName = Text
  where not it.is_empty() and it.bytes.all(c => name_bytes.has(c)),
    "may only have letters, digits, - and _"

pub type Ledger { pub readonly trays: Map<TrayName, Tray> = Map() }

pub fn Ledger.new() -> Ledger { Ledger {} }

pub fn Ledger.tray(self, name: TrayName) -> read Tray {
  @trays.get(name) else panic("only a tray that exists is looked up")
}

// A tray that hasn't been used yet starts out open and empty.
pub spec fn Ledger.tray_or_new(self, name: TrayName) -> Tray { @trays.get(name) else Tray.new() }

pub fn Ledger.add_if_new(edit self, name: TrayName) { _ = @trays.get_or_insert(name, Tray.new()) }

pub fn Ledger.apply(edit self, name: TrayName, event: Event) {
  spec before = (old self).tray_or_new(name)
  claim succeeds == before.accepts(event)
  claim @trays.get(name) is some(now)
    and if succeeds { now.follows(before, event) } else { identical(now, before) }

  claim every other: TrayName {
    if other != name { identical(@trays.get(other), (old @trays).get(other)) }
  }

  claim if (old @trays).get(name) is some(was) and was.is_closed() {
    fails and identical(@trays.get(name), some(was))
  }

  // Nothing clears the flag of a barcode seen in two trays, and pulling clears no flag at all.
  claim every barcode: Barcode, one: TrayName, other: TrayName {
    if one != other and (old self).was_seen(one, barcode) and (old self).was_seen(other, barcode) {
      @is_duplicate_in(one, barcode)
    }
  }

  claim every barcode: Barcode, one: TrayName {
    if event is :corrected(:pull(_)) and (old self).is_duplicate_in(one, barcode) {
      @is_duplicate_in(one, barcode)
    }
  }

  @trays.get_or_insert(name, Tray.new()).apply(event)
}

// This ledger is `start` with these events applied to one tray, and no other change.
pub spec fn Ledger.is_replay_of(self, start: Ledger, name: TrayName, events: [Event]) -> Bool {
  identical(some(@tray_or_new(name)), start.tray_or_new(name).replayed(events))
    and every other: TrayName {
      if other != name { identical(@trays.get(other), start.trays.get(other)) }
    }
}

// Applies the events that a Draft kept.
pub fn Ledger.replay(edit self, name: TrayName, events: [Event]) {
  claim succeeds == ((old self).tray_or_new(name).replayed(events) is not none)
  claim if succeeds { @is_replay_of(old self, name, events) }

  for at, event in events {
    invariant @is_replay_of(old self, name, events[..at])

    @apply(name, event)
  }
}

pub spec fn Ledger.was_seen(self, name: TrayName, barcode: Barcode) -> Bool {
  @trays.get(name) is some(tray) and tray.copies.has(barcode)
}

pub spec fn Ledger.has_two_copies(self, name: TrayName, barcode: Barcode) -> Bool {
  @trays.get(name) is some(tray)
    and tray.scans.count(scan => scan == :code(barcode)) + count_pulls(tray.corrections, barcode)
      > 1
}

// This tray saw the barcode, and either has two copies of it or shares it with another tray.
pub spec fn Ledger.is_duplicate_in(self, name: TrayName, barcode: Barcode) -> Bool {
  @was_seen(name, barcode)
    and (@has_two_copies(name, barcode)
      or any other: TrayName { other != name and @was_seen(other, barcode) })
}

pub spec fn Ledger.has_twin(self, barcode: Barcode) -> Bool {
  any name: TrayName { @is_duplicate_in(name, barcode) }
}
