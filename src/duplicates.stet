// Finds the barcodes that staff have to look at, and the places where each was seen.
import ./counts { Counts }
import ./ledger { Ledger, TrayName }
import ./scans { Barcode }
import ./trays { Tray, count_pulls }

// Envelopes are numbered from 1, and so are a barcode's pulled copies. It's `only_seen` in a tray
// that has neither.
pub type Spot = envelope(Int) | pulled(Int) | only_seen
pub data Place { tray: TrayName, spot: Spot }
pub type Places = Map<Barcode, List<Place>>

// Returns the trays besides `name` in which this barcode was seen.
pub fn other_trays(ledger: Ledger, name: TrayName, barcode: Barcode) -> List<TrayName> {
  claim every other: TrayName {
    result.has(other) == (other != name and ledger.was_seen(other, barcode))
  }

  var others = List<TrayName>()
  for other, tray in ledger.trays {
    if other != name and tray.copies.has(barcode) { others.push(other) }
  }

  others
}

// Returns the barcodes that were seen in two trays, or are on two envelopes of one, listed or
// pulled.
pub fn in_all_trays(ledger: Ledger) -> Set<Barcode> {
  claim every barcode: Barcode, name: TrayName, other: TrayName {
    if name != other and ledger.was_seen(name, barcode) and ledger.was_seen(other, barcode) {
      result.has(barcode)
    }
  }

  claim every barcode: Barcode, name: TrayName {
    if ledger.has_two_copies(name, barcode) { result.has(barcode) }
  }

  claim every barcode in result { ledger.has_twin(barcode) }

  var seen = Set<Barcode>(), flagged = Set<Barcode>()
  for _, tray in ledger.trays {
    invariant every barcode: Barcode, name: TrayName {
      if not _rest.has(name) and ledger.was_seen(name, barcode) { seen.has(barcode) }
    }

    invariant every barcode in seen {
      any name: TrayName { not _rest.has(name) and ledger.was_seen(name, barcode) }
    }

    invariant every barcode: Barcode, name: TrayName, other: TrayName {
      if name != other
          and not _rest.has(name)
          and not _rest.has(other)
          and ledger.was_seen(name, barcode)
          and ledger.was_seen(other, barcode) {
        flagged.has(barcode)
      }
    }

    invariant every barcode: Barcode, name: TrayName {
      if not _rest.has(name) and ledger.has_two_copies(name, barcode) { flagged.has(barcode) }
    }

    invariant every barcode in flagged { ledger.has_twin(barcode) }

    add_sightings(tray.copies, edit seen, edit flagged)
  }

  flagged
}

fn add_sightings(copies: Counts, edit seen: Set<Barcode>, edit flagged: Set<Barcode>) {
  claim every barcode: Barcode {
    seen.has(barcode) == ((old seen).has(barcode) or copies.has(barcode))
  }

  claim every barcode: Barcode {
    flagged.has(barcode)
      == ((old flagged).has(barcode)
        or (copies.get(barcode) is some(count) and (count > 1 or (old seen).has(barcode))))
  }

  for barcode, count in copies {
    is_new = seen.add(barcode)
    if count > 1 or not is_new { flagged.add(barcode) }
  }
}

// Returns the duplicates that go on this tray's receipt.
pub fn in_tray(ledger: Ledger, name: TrayName) -> Set<Barcode> {
  claim every barcode: Barcode { result.has(barcode) == ledger.is_duplicate_in(name, barcode) }

  tray = ledger.tray(name)
  var flagged = in_all_trays(ledger)
  flagged.retain(barcode => tray.copies.has(barcode))
  flagged
}

// Staff who go to this place find the barcode there, or find that it's not on the tray's list.
spec fn is_at(tray: Tray, spot: Spot, barcode: Barcode) -> Bool {
  pulls = count_pulls(tray.corrections, barcode)
  match spot {
    :envelope(n) => 1 <= n <= tray.scans.size and tray.scans[n - 1] == :code(barcode)
    :pulled(n) => 1 <= n <= pulls
    :only_seen => tray.copies.has(barcode) and not tray.scans.has(:code(barcode)) and pulls == 0
  }
}

spec fn names(found: Places, barcode: Barcode, place: Place) -> Bool {
  found.get(barcode) is some(places) and places.has(place)
}

// Returns everywhere that each of these barcodes was seen.
pub fn places_of(ledger: Ledger, barcodes: Set<Barcode>) -> Places {
  claim every barcode: Barcode {
    result.has(barcode)
      == (barcodes.has(barcode) and any name: TrayName { ledger.was_seen(name, barcode) })
  }

  claim every barcode: Barcode, place: Place {
    names(result, barcode, place)
      == (barcodes.has(barcode)
        and ledger.trays.get(place.tray) is some(tray)
        and is_at(tray, place.spot, barcode))
  }

  var found: Places = Map()
  for name, tray in ledger.trays {
    invariant every barcode: Barcode {
      found.has(barcode)
        == (barcodes.has(barcode)
          and any done: TrayName { not _rest.has(done) and ledger.was_seen(done, barcode) })
    }

    invariant every barcode: Barcode, place: Place {
      names(found, barcode, place)
        == (barcodes.has(barcode)
          and not _rest.has(place.tray)
          and ledger.trays.get(place.tray) is some(done)
          and is_at(done, place.spot, barcode))
    }

    add_listed(name, tray, barcodes, edit found)
    add_unlisted(name, tray, barcodes, edit found)
  }

  found
}

fn add_listed(name: TrayName, tray: Tray, barcodes: Set<Barcode>, edit found: Places) {
  claim every barcode: Barcode {
    found.has(barcode)
      == ((old found).has(barcode) or (barcodes.has(barcode) and tray.scans.has(:code(barcode))))
  }

  claim every barcode: Barcode, place: Place {
    names(found, barcode, place)
      == (names(old found, barcode, place)
        or (barcodes.has(barcode)
          and place.tray == name
          and place.spot is :envelope(_)
          and is_at(tray, place.spot, barcode)))
  }

  for at, scan in tray.scans {
    invariant every barcode: Barcode {
      found.has(barcode)
        == ((old found).has(barcode)
          or (barcodes.has(barcode) and tray.scans[..at].has(:code(barcode))))
    }

    invariant every barcode: Barcode, place: Place {
      names(found, barcode, place)
        == (names(old found, barcode, place)
          or (barcodes.has(barcode)
            and place.tray == name
            and place.spot is :envelope(n)
            and n <= at
            and is_at(tray, place.spot, barcode)))
    }

    if scan is :code(barcode) and barcodes.has(barcode) {
      found.get_or_insert(barcode, []).push(Place { tray: name, spot: :envelope(at + 1) })
    }
  }
}

fn add_unlisted(name: TrayName, tray: Tray, barcodes: Set<Barcode>, edit found: Places) {
  claim every barcode: Barcode {
    found.has(barcode)
      == ((old found).has(barcode)
        or (barcodes.has(barcode)
          and (tray.copies.get(barcode) == 0 or count_pulls(tray.corrections, barcode) > 0)))
  }

  claim every barcode: Barcode, place: Place {
    names(found, barcode, place)
      == (names(old found, barcode, place)
        or (barcodes.has(barcode)
          and place.tray == name
          and place.spot is not :envelope(_)
          and is_at(tray, place.spot, barcode)))
  }

  for barcode, count in tray.copies {
    invariant every code: Barcode {
      found.has(code)
        == ((old found).has(code)
          or (barcodes.has(code)
            and not _rest.has(code)
            and (tray.copies.get(code) == 0 or count_pulls(tray.corrections, code) > 0)))
    }

    invariant every code: Barcode, place: Place {
      names(found, code, place)
        == (names(old found, code, place)
          or (barcodes.has(code)
            and not _rest.has(code)
            and place.tray == name
            and place.spot is not :envelope(_)
            and is_at(tray, place.spot, code)))
    }

    pulled = tray.pulled_copies(barcode)
    if (count == 0 or pulled > 0) and barcodes.has(barcode) {
      found.get_or_insert(barcode, []).append(unlisted_places(name, pulled))
    }
  }
}

fn unlisted_places(name: TrayName, pulled: Int) -> List<Place> {
  claim every place: Place {
    result.has(place)
      == (place.tray == name and match place.spot {
        :envelope(_) => false
        :pulled(n) => 1 <= n <= pulled
        :only_seen => pulled == 0
      })
  }

  if pulled == 0 { return [Place { tray: name, spot: :only_seen }] }
  List.filled_by(pulled, i => Place { tray: name, spot: :pulled(i + 1) })
}
