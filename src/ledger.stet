// Every tray, and the barcodes that staff have to look at.
import ./scans { Barcode }
import ./trays { Event, Refusal, Tray, count_pulls }

const name_bytes = ascii_set_where(c => c is 'a'..='z' | 'A'..='Z' | '0'..='9' | '-' | '_')

pub type TrayName = Text
  where not it.is_empty() and it.bytes.all(c => name_bytes.has(c)),
    "may only have letters, digits, - and _"

pub type Ledger { pub readonly trays: Map<TrayName, Tray> = Map() }

// Envelopes are numbered from 1, and so are a barcode's pulled copies. It's `only_seen` in a tray
// that has neither.
pub type Spot = envelope(Int) | pulled(Int) | only_seen
pub data Place { tray: TrayName, spot: Spot }

pub fn Ledger.new() -> Ledger { Ledger {} }

pub fn Ledger.tray(self, name: TrayName) -> read Tray {
  @trays.get(name) else panic("only a tray that exists is looked up")
}

// A tray that hasn't been used yet starts out open and empty.
pub spec fn Ledger.tray_or_new(self, name: TrayName) -> Tray { @trays.get(name) else Tray.new() }

pub fn Ledger.add_if_new(edit self, name: TrayName) { _ = @trays.get_or_insert(name, Tray.new()) }

pub fn Ledger.apply(edit self, name: TrayName, event: Event) {
  spec before = (old self).tray_or_new(name)
  claim succeeds == before.accepts(event)
  claim @trays.get(name) is some(now)
    and if succeeds { now.follows(before, event) } else { identical(now, before) }

  claim every other: TrayName {
    if other != name { identical(@trays.get(other), (old @trays).get(other)) }
  }

  claim if (old @trays).get(name) is some(was) and was.is_closed() {
    fails and identical(@trays.get(name), some(was))
  }

  // Nothing clears the flag of a barcode seen in two trays, and pulling clears no flag at all.
  claim every barcode: Barcode, one: TrayName, other: TrayName {
    if one != other and (old self).was_seen(one, barcode) and (old self).was_seen(other, barcode) {
      @is_duplicate_in(one, barcode)
    }
  }

  claim every barcode: Barcode, one: TrayName {
    if event is :corrected(:pull(_)) and (old self).is_duplicate_in(one, barcode) {
      @is_duplicate_in(one, barcode)
    }
  }

  @trays.get_or_insert(name, Tray.new()).apply(event)
}

// Returns the trays besides `name` in which this barcode was seen.
pub fn Ledger.other_trays(self, name: TrayName, barcode: Barcode) -> List<TrayName> {
  claim every other: TrayName {
    result.has(other) == (other != name and @was_seen(other, barcode))
  }

  var others = List<TrayName>()
  for other, tray in @trays {
    if other != name and tray.copies.has(barcode) { others.push(other) }
  }

  others
}

pub spec fn Ledger.was_seen(self, name: TrayName, barcode: Barcode) -> Bool {
  @trays.get(name) is some(tray) and tray.copies.has(barcode)
}

pub spec fn Ledger.has_two_copies(self, name: TrayName, barcode: Barcode) -> Bool {
  @trays.get(name) is some(tray)
    and tray.scans.count(scan => scan == :code(barcode)) + count_pulls(tray.corrections, barcode)
      > 1
}

// Returns the barcodes that were seen in two trays, or are on two envelopes of one, listed or
// pulled.
pub fn Ledger.duplicates(self) -> Set<Barcode> {
  claim every barcode: Barcode, name: TrayName, other: TrayName {
    if name != other and @was_seen(name, barcode) and @was_seen(other, barcode) {
      result.has(barcode)
    }
  }

  claim every barcode: Barcode, name: TrayName {
    if @has_two_copies(name, barcode) { result.has(barcode) }
  }

  claim every barcode in result { @has_twin(barcode) }

  var seen = Set<Barcode>(), flagged = Set<Barcode>()
  for _, tray in @trays {
    invariant every barcode: Barcode, name: TrayName {
      if not _rest.has(name) and @was_seen(name, barcode) { seen.has(barcode) }
    }

    invariant every barcode in seen {
      any name: TrayName { not _rest.has(name) and @was_seen(name, barcode) }
    }

    invariant every barcode: Barcode, name: TrayName, other: TrayName {
      if name != other
          and not _rest.has(name)
          and not _rest.has(other)
          and @was_seen(name, barcode)
          and @was_seen(other, barcode) {
        flagged.has(barcode)
      }
    }

    invariant every barcode: Barcode, name: TrayName {
      if not _rest.has(name) and @has_two_copies(name, barcode) { flagged.has(barcode) }
    }

    invariant every barcode in flagged { @has_twin(barcode) }

    add_sightings(tray.copies, edit seen, edit flagged)
  }

  flagged
}

pub spec fn Ledger.has_twin(self, barcode: Barcode) -> Bool {
  any name: TrayName { @is_duplicate_in(name, barcode) }
}

fn add_sightings(copies: Map<Barcode, Int>, edit seen: Set<Barcode>, edit flagged: Set<Barcode>) {
  claim every barcode: Barcode {
    seen.has(barcode) == ((old seen).has(barcode) or copies.has(barcode))
  }

  claim every barcode: Barcode {
    flagged.has(barcode)
      == ((old flagged).has(barcode)
        or (copies.get(barcode) is some(count) and (count > 1 or (old seen).has(barcode))))
  }

  for barcode, count in copies {
    is_new = seen.add(barcode)
    if count > 1 or not is_new { flagged.add(barcode) }
  }
}

// This tray saw the barcode, and either has two copies of it or shares it with another tray.
pub spec fn Ledger.is_duplicate_in(self, name: TrayName, barcode: Barcode) -> Bool {
  @was_seen(name, barcode)
    and (@has_two_copies(name, barcode)
      or any other: TrayName { other != name and @was_seen(other, barcode) })
}

// Returns the duplicates that go on this tray's receipt.
pub fn Ledger.duplicates_in(self, name: TrayName) -> Set<Barcode> {
  claim every barcode: Barcode { result.has(barcode) == @is_duplicate_in(name, barcode) }

  tray = @tray(name)
  var duplicates = @duplicates()
  duplicates.retain(barcode => tray.copies.has(barcode))
  duplicates
}

// Staff who go to this place find the barcode there, or find that it's not on the tray's list.
spec fn is_at(tray: Tray, spot: Spot, barcode: Barcode) -> Bool {
  pulls = count_pulls(tray.corrections, barcode)
  match spot {
    :envelope(n) => 1 <= n <= tray.scans.size and tray.scans[n - 1] == :code(barcode)
    :pulled(n) => 1 <= n <= pulls
    :only_seen => tray.copies.has(barcode) and not tray.scans.has(:code(barcode)) and pulls == 0
  }
}

pub type Places = Map<Barcode, List<Place>>

spec fn names(found: Places, barcode: Barcode, place: Place) -> Bool {
  found.get(barcode) is some(places) and places.has(place)
}

// Returns everywhere that each of these barcodes was seen.
pub fn Ledger.places(self, barcodes: Set<Barcode>) -> Places {
  claim every barcode: Barcode {
    result.has(barcode)
      == (barcodes.has(barcode) and any name: TrayName { @was_seen(name, barcode) })
  }

  claim every barcode: Barcode, place: Place {
    names(result, barcode, place)
      == (barcodes.has(barcode)
        and @trays.get(place.tray) is some(tray)
        and is_at(tray, place.spot, barcode))
  }

  var found: Places = Map()
  for name, tray in @trays {
    invariant every barcode: Barcode {
      found.has(barcode)
        == (barcodes.has(barcode)
          and any done: TrayName { not _rest.has(done) and @was_seen(done, barcode) })
    }

    invariant every barcode: Barcode, place: Place {
      names(found, barcode, place)
        == (barcodes.has(barcode)
          and not _rest.has(place.tray)
          and @trays.get(place.tray) is some(done)
          and is_at(done, place.spot, barcode))
    }

    add_listed(name, tray, barcodes, edit found)
    add_unlisted(name, tray, barcodes, edit found)
  }

  found
}

fn add_listed(name: TrayName, tray: Tray, barcodes: Set<Barcode>, edit found: Places) {
  claim every barcode: Barcode {
    found.has(barcode)
      == ((old found).has(barcode) or (barcodes.has(barcode) and tray.scans.has(:code(barcode))))
  }

  claim every barcode: Barcode, place: Place {
    names(found, barcode, place)
      == (names(old found, barcode, place)
        or (barcodes.has(barcode)
          and place.tray == name
          and place.spot is :envelope(_)
          and is_at(tray, place.spot, barcode)))
  }

  for at, scan in tray.scans {
    invariant every barcode: Barcode {
      found.has(barcode)
        == ((old found).has(barcode)
          or (barcodes.has(barcode) and tray.scans[..at].has(:code(barcode))))
    }

    invariant every barcode: Barcode, place: Place {
      names(found, barcode, place)
        == (names(old found, barcode, place)
          or (barcodes.has(barcode)
            and place.tray == name
            and place.spot is :envelope(n)
            and n <= at
            and is_at(tray, place.spot, barcode)))
    }

    if scan is :code(barcode) and barcodes.has(barcode) {
      found.get_or_insert(barcode, []).push(Place { tray: name, spot: :envelope(at + 1) })
    }
  }
}

fn add_unlisted(name: TrayName, tray: Tray, barcodes: Set<Barcode>, edit found: Places) {
  claim every barcode: Barcode {
    found.has(barcode)
      == ((old found).has(barcode)
        or (barcodes.has(barcode)
          and (tray.copies.get(barcode) == 0 or count_pulls(tray.corrections, barcode) > 0)))
  }

  claim every barcode: Barcode, place: Place {
    names(found, barcode, place)
      == (names(old found, barcode, place)
        or (barcodes.has(barcode)
          and place.tray == name
          and place.spot is not :envelope(_)
          and is_at(tray, place.spot, barcode)))
  }

  for barcode, count in tray.copies {
    invariant every code: Barcode {
      found.has(code)
        == ((old found).has(code)
          or (barcodes.has(code)
            and not _rest.has(code)
            and (tray.copies.get(code) == 0 or count_pulls(tray.corrections, code) > 0)))
    }

    invariant every code: Barcode, place: Place {
      names(found, code, place)
        == (names(old found, code, place)
          or (barcodes.has(code)
            and not _rest.has(code)
            and place.tray == name
            and place.spot is not :envelope(_)
            and is_at(tray, place.spot, code)))
    }

    pulled = tray.pulled_copies(barcode)
    if (count == 0 or pulled > 0) and barcodes.has(barcode) {
      found.get_or_insert(barcode, []).append(unlisted_places(name, pulled))
    }
  }
}

fn unlisted_places(name: TrayName, pulled: Int) -> List<Place> {
  claim every place: Place {
    result.has(place)
      == (place.tray == name and match place.spot {
        :envelope(_) => false
        :pulled(n) => 1 <= n <= pulled
        :only_seen => pulled == 0
      })
  }

  if pulled == 0 { return [Place { tray: name, spot: :only_seen }] }
  List.filled_by(pulled, i => Place { tray: name, spot: :pulled(i + 1) })
}

// This ledger is `start` with these events applied to one tray, and no other change.
pub spec fn Ledger.is_replay_of(self, start: Ledger, name: TrayName, events: [Event]) -> Bool {
  identical(some(@tray_or_new(name)), start.tray_or_new(name).replayed(events))
    and every other: TrayName {
      if other != name { identical(@trays.get(other), start.trays.get(other)) }
    }
}

// Applies the events that a Draft kept.
pub fn Ledger.replay(edit self, name: TrayName, events: [Event]) {
  claim succeeds == ((old self).tray_or_new(name).replayed(events) is not none)
  claim if succeeds { @is_replay_of(old self, name, events) }

  for at, event in events {
    invariant @is_replay_of(old self, name, events[..at])

    @apply(name, event)
  }
}
