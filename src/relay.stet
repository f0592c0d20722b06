// Decides which of the wrapper's signals go to which processes.
import unix { SignalKind }
import ./member { Member }
import ./process { Id }

// The rest are about the wrapper itself: its children, its timers, and its being suspended.
pub fn is_forwarded(kind: SignalKind) -> Bool {
  kind.can_be_received and kind is not :chld | :tstp | :xcpu | :prof | :vtalrm
}

pub data Delivery { to: Id, kind: SignalKind }

// `last_look` is the time of the last survey before the signal was sent.
pub data Forwarded { kind: SignalKind, last_look: Duration }

pub type Relay {
  // Signals wait here while there's nobody to take them, as in the middle of a handover.
  pub readonly held: List<SignalKind> = [],
  // SIGTERM asks for the work to stop, so each later successor gets one too.
  pub readonly is_stopping: Bool = false,
  // What each process has been sent, in order, with only the latest of each kind.
  sent: Map<Id, List<Forwarded>> = Map(),
  // What's owed to those that have just taken the place of a go-between.
  passed_on: Map<Id, List<SignalKind>> = Map(),
  last_look: Duration = 0s,
}

pub fn Relay.new() -> Relay { Relay {} }

pub fn Relay.receive(edit self, kind: SignalKind) {
  claim @held == if is_forwarded(kind) { old @held + [kind] } else { old @held }

  if is_forwarded(kind) { @held.push(kind) }
  if kind is :term { @is_stopping = true }
}

// What to send after the survey at `now`, given who is being awaited.
pub fn Relay.deliveries(edit self, awaited: [Id], now: Duration) -> List<Delivery> {
  claim every delivery in result { awaited.has(delivery.to) }
  claim every to in awaited {
    every kind in old @held { result.has(Delivery { to, kind }) }
  }

  claim @held == if awaited.is_empty() { old @held } else { [] }

  @last_look = now
  if awaited.is_empty() { return [] }
  due = awaited.flat_map(to => @owed_to(to).map(kind => Delivery { to, kind }))
  @held.clear()
  @passed_on.clear()
  for delivery in due {
    edit history = @sent.get_or_insert(delivery.to, [])
    history.retain(each => each.kind != delivery.kind)
    history.push(Forwarded { kind: delivery.kind, last_look: now })
  }

  due
}

fn Relay.owed_to(self, id: Id) -> List<SignalKind> {
  owed = (@passed_on.get(id) else []).filter(kind => not @held.has(kind)) + @held
  was_told_to_stop = (@sent.get(id) else []).any(each => each.kind is :term)
  missed_stop = @is_stopping and not was_told_to_stop and not owed.has(:term)
  if missed_stop { owed + [SignalKind.term] } else { owed }
}

// The forwarded signal that killed a process, if one did, and then those that came too late for it.
// One that's yet to be sent counts too, since a signal to the whole group may get there first.
pub fn Relay.last_signals(self, process: Member) -> List<Forwarded> {
  some(:killed(number)) = process.ending else return []
  unsent = @owed_to(process.id).map(kind => Forwarded { kind, last_look: @last_look })
  history = (@sent.get(process.id) else []) + unsent
  fatal = history.find_where(each => each.kind.number == number) else return []
  copy history[fatal..]
}

pub fn Relay.pass_on(edit self, signals: [Forwarded], to: Id) {
  @passed_on[to] = signals.map(each => each.kind)
}
