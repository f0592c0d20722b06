// Decides which of the wrapper's signals go to which processes.
import unix { SignalKind }
import ./process { Id }

// The rest are about the wrapper itself: its children, its timers, and its being suspended.
pub fn is_forwarded(kind: SignalKind) -> Bool {
  kind.can_be_received and kind is not :chld | :tstp | :xcpu | :prof | :vtalrm
}

pub data Delivery { to: Id, kind: SignalKind }

pub type Relay {
  // Signals wait here while there's nobody to take them, as in the middle of a handover.
  pub readonly held: List<SignalKind> = [],
  // SIGTERM asks for the work to stop, so each later successor gets one too.
  pub readonly is_stopping: Bool = false,
  told_to_stop: Set<Id> = Set(),
}

pub fn Relay.new() -> Relay { Relay {} }

pub fn Relay.receive(edit self, kind: SignalKind) {
  claim @held == if is_forwarded(kind) { old @held + [kind] } else { old @held }

  if is_forwarded(kind) { @held.push(kind) }
  if kind is :term { @is_stopping = true }
}

// What to send now, given who is being awaited.
pub fn Relay.deliveries(edit self, awaited: [Id]) -> List<Delivery> {
  claim every delivery in result { awaited.has(delivery.to) }
  claim every to in awaited {
    every kind in old @held { result.has(Delivery { to, kind }) }
  }

  claim @held == if awaited.is_empty() { old @held } else { [] }

  if awaited.is_empty() { return [] }
  due = awaited.flat_map(to => @owed_to(to).map(kind => Delivery { to, kind }))
  @held.clear()
  if @is_stopping { @told_to_stop.extend(awaited) }
  due
}

fn Relay.owed_to(self, id: Id) -> List<SignalKind> {
  missed_stop = @is_stopping and not @told_to_stop.has(id) and not @held.has(:term)
  if missed_stop { @held + [SignalKind.term] } else { @held }
}
