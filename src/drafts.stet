// The new events that a command records for one tray, on their way to the journal.
import ./ledger { Ledger, TrayName }
import ./trays { Event, Tray }

// A ledger while one tray is being changed. It keeps the events, so none can be left unsaved.
pub type Draft {
  pub readonly ledger: Ledger,
  pub readonly name: TrayName,
  pub readonly events: List<Event> = [],
  pub readonly start: ProofOnly<Ledger>,  // The ledger that it was made from.
}
  claim @ledger.trays.has(@name)
  claim @ledger.is_replay_of(@start, @name, @events)

pub fn Draft.new(take ledger: Ledger, name: TrayName) -> Draft {
  claim identical(result.start, old ledger) and result.name == name and result.events.is_empty()

  spec start = ledger
  ledger.add_if_new(name)
  Draft { ledger, name, start: proof_only(start) }
}

pub fn Draft.tray(self) -> read Tray { @ledger.tray(@name) }

pub fn Draft.record(edit self, take event: Event) {
  claim identical(@start, old @start) and @name == old @name
  claim @events == if succeeds { old @events + [old event] } else { old @events }
  claim succeeds == (old self).tray().accepts_new(old event)

  @tray().refuse_late_undo(event)
  @ledger.apply(@name, event)
  @events.push(event)
}

pub fn Draft.finish(take self) -> (Ledger, List<Event>) {
  claim result.0.is_replay_of((old self).start, (old self).name, result.1)

  (@ledger, @events)
}
