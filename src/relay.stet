// Decides which of the wrapper's signals go to which processes.
import unix { SignalKind, SignalNumber }
import ./ending { Ending }
import ./member { Member }
import ./process { Id }

// The rest are about the wrapper itself: its children, its timers, and its being suspended.
pub fn is_forwarded(kind: SignalKind) -> Bool {
  kind.can_be_received and kind is not :chld | :tstp | :xcpu | :prof | :vtalrm
}

pub data Delivery { to: Id, kind: SignalKind }

// Whoever follows a process that outlasted its grace is asked to stop, and has a grace of its own.
pub fn as_passed_on(kind: SignalKind) -> SignalKind {
  if kind is :kill { :term } else { kind }
}

// `last_look` is the time of the last survey before the signal was sent.
pub data Forwarded { kind: SignalKind, last_look: Duration }

pub type Relay {
  // Signals wait here while there's nobody to take them, as in the middle of a handover.
  pub readonly held: List<SignalKind> = [],
  // What went to others while each of these was handing over. It's kept for their successors.
  missed: Map<Id, List<SignalKind>> = Map(),
  // SIGTERM asks for the work to stop, so each later successor gets one too.
  pub readonly is_stopping: Bool = false,
  // What each process has been sent, in order, with only the latest of each kind. This leaves out
  // most of what goes through a group, for the reason at the top of forwarding.stet.
  sent: Map<Id, List<Forwarded>> = Map(),
  // The last look before the latest signal of each kind came.
  received_after: Map<SignalKind, Duration> = Map(),
  // What's owed to those that have just taken another's place, unless they've already had it.
  passed_on: Map<Id, Set<SignalKind>> = Map(),
  // For each process that has been sent a signal that it can't survive, the first of those, or
  // SIGKILL if it took that.
  doomed: Map<Id, SignalKind> = Map(),
  last_look: Duration = 0s,
}
  // SIGKILL is never owed to anyone.
  claim not @held.has(:kill)
  claim every _, kinds in @missed { not kinds.has(:kill) }
  claim every _, kinds in @passed_on { not kinds.has(:kill) }

pub fn Relay.new() -> Relay { Relay {} }

pub spec fn Relay.was_sent(self, to: Id, kind: SignalKind) -> Bool {
  @sent.get(to) is some(history) and history.any(each => each.kind == kind)
}

pub spec fn Relay.was_passed_on(self, to: Id, kind: SignalKind) -> Bool {
  @passed_on.get(to) is some(kinds) and kinds.has(kind)
}

pub spec fn Relay.has_only_passed_on_since(self, earlier: Relay) -> Bool {
  identical(self, Relay { ..earlier, passed_on: @passed_on })
}

pub spec fn Relay.times_waiting(self, id: Id, kind: SignalKind) -> Int {
  @held.count_of(kind) + if @missed.get(id) is some(kinds) { kinds.count_of(kind) } else { 0 }
}

// How many of that signal a process is to get, if it's awaited at the next delivery.
pub spec fn Relay.times_due(self, to: Id, kind: SignalKind) -> Int {
  waiting = @times_waiting(to, kind)
  if waiting > 0 { return waiting }
  has_missed_stop = kind is :term and @is_stopping and not @was_sent(to, :term)
  is_owed = @was_passed_on(to, kind) and not @was_sent_since_it_came(to, kind)
  if is_owed or has_missed_stop { 1 } else { 0 }
}

// It's due just what it was due `earlier`.
pub spec fn Relay.is_due_the_same(self, id: Id, earlier: Relay) -> Bool {
  every kind: SignalKind { @times_due(id, kind) == earlier.times_due(id, kind) }
}

pub fn Relay.receive(edit self, kind: SignalKind) {
  claim @held == if is_forwarded(kind) { old @held + [kind] } else { old @held }
  claim @is_stopping == (old @is_stopping or kind is :term)
  claim identical(self, Relay {
    ..old self,
    held: @held,
    is_stopping: @is_stopping,
    received_after: @received_after,
  })

  if is_forwarded(kind) { @held.push(kind) }
  if kind is :term { @is_stopping = true }
  @received_after[kind] = @last_look
}

// Call this just before `deliveries`. A later look won't do, since a process that has caught a
// signal often drops its handlers as it exits.
pub fn Relay.foresee_deaths(edit self, awaited: [Member]) {
  claim identical(self, Relay { ..old self, doomed: @doomed })

  for process in awaited {
    if @doomed.has(process.id) { continue }
    if @owed_to(process.id).first_where(kind => process.fatal_signals.has(kind)) is some(kind) {
      @doomed[process.id] = kind
    }
  }
}

// Only a parent sees a status. But one that's gone after a signal that it can't survive died of it.
pub fn Relay.cause_of_death(self, id: Id, how: Ending?) -> SignalNumber? {
  claim if how is some(:killed(number)) { result == number }
  claim result is none or how is some(:killed(_) | :unknown)

  match how {
    some(:killed(number)) => number
    some(:unknown) => @doomed.get(id)?.number
    else => none
  }
}

// What to send after the survey at `now`, given who is running and awaited, and who is handing
// over.
pub fn Relay.deliveries(edit self, awaited: [Id], departed: [Id], now: Duration) -> List<Delivery> {
  proved require every id in departed { not awaited.has(id) }
  claim every delivery in result { awaited.has(delivery.to) }
  claim every delivery in result { delivery.kind is not :kill }
  claim every to in awaited {
    every kind in old @held { result.has(Delivery { to, kind }) }
  }

  claim @held == if awaited.is_empty() { old @held } else { [] }

  claim every to in awaited {
    every kind: SignalKind {
      result.count_of(Delivery { to, kind }) == (old self).times_due(to, kind)
    }
  }

  // None of it is sent again, and a request to stop stands for whoever comes next.
  claim every to in awaited {
    every kind: SignalKind { @times_due(to, kind) == 0 }
  }

  claim @is_stopping == old @is_stopping
  claim every to: Id {
    every kind: SignalKind {
      @was_sent(to, kind) == ((old self).was_sent(to, kind) or result.has(Delivery { to, kind }))
    }
  }

  // Nothing is lost to one that's handing over, or doubled.
  claim every id in departed {
    every kind: SignalKind {
      @times_waiting(id, kind) == (old self).times_waiting(id, kind)
    }
  }

  @last_look = now
  if awaited.is_empty() { return [] }
  due = @owed_to_all(awaited)
  prove every delivery in due { awaited.has(delivery.to) and delivery.kind is not :kill } by {
    prove due.count_of(Delivery { to: delivery.to, kind: delivery.kind }) > 0
  }

  @missed = @waiting_for_all(departed)
  @held.clear()
  @passed_on.clear()
  for at, delivery in due {
    invariant every to: Id {
      every kind: SignalKind {
        @was_sent(to, kind)
          == ((old self).was_sent(to, kind) or due[..at].has(Delivery { to, kind }))
      }
    }

    @note_sent(delivery, now)
  }

  due
}

// From here on, that SIGKILL counts as a forwarded signal.
pub fn Relay.note_killed(edit self, id: Id, now: Duration) {
  @note_sent(Delivery { to: id, kind: :kill }, now)
  @doomed[id] = :kill
}

// The process isn't awaited, and was sent that signal through its group.
pub fn Relay.note_shared(edit self, process: Member, kind: SignalKind, now: Duration) {
  claim identical(self, Relay { ..old self, sent: @sent, doomed: @doomed })
  claim every id: Id { id == process.id or @is_due_the_same(id, old self) }

  @note_sent(Delivery { to: process.id, kind }, now)
  if process.fatal_signals.has(kind) and not @doomed.has(process.id) { @doomed[process.id] = kind }
}

fn Relay.note_sent(edit self, delivery: Delivery, now: Duration) {
  claim identical(self, Relay { ..old self, sent: @sent })
  claim every id: Id { id == delivery.to or @sent.get(id) == (old @sent).get(id) }
  claim every to: Id {
    every kind: SignalKind {
      @was_sent(to, kind) == ((old self).was_sent(to, kind) or delivery == Delivery { to, kind })
    }
  }

  edit history = @sent.get_or_insert(delivery.to, [])
  history.retain(each => each.kind != delivery.kind)
  history.push(Forwarded { kind: delivery.kind, last_look: now })
}

fn Relay.owed_to_all(self, ids: [Id]) -> List<Delivery> {
  claim every to: Id {
    every kind: SignalKind {
      result.count_of(Delivery { to, kind }) == if ids.has(to) { @times_due(to, kind) } else { 0 }
    }
  }

  var due = List<Delivery>(), served = Set<Id>()
  for at, id in ids {
    invariant every to: Id { served.has(to) == ids[..at].has(to) }
    invariant every to: Id {
      every kind: SignalKind {
        due.count_of(Delivery { to, kind }) == if served.has(to) { @times_due(to, kind) } else { 0 }
      }
    }

    if served.add(id) { due += addressed(@owed_to(id), id) }
  }

  due
}

fn addressed(kinds: [SignalKind], id: Id) -> List<Delivery> {
  claim every to: Id {
    every kind: SignalKind {
      result.count_of(Delivery { to, kind }) == if to == id { kinds.count_of(kind) } else { 0 }
    }
  }

  kinds.map(kind => Delivery { to: id, kind })
}

pub fn Relay.owes(self, id: Id) -> Bool {
  claim result == any kind: SignalKind { @times_due(id, kind) > 0 }
  claim result or @held.is_empty()

  owed = @owed_to(id)
  prove owed.is_empty() or @times_due(id, owed[0]) > 0
  prove @held.is_empty() or @times_due(id, @held[0]) > 0
  not owed.is_empty()
}

fn Relay.owed_to(self, id: Id) -> List<SignalKind> {
  claim every kind: SignalKind { result.count_of(kind) == @times_due(id, kind) }

  inherited = @passed_on.get(id)?.keys() else []
  prove every kind: SignalKind {
    inherited.count_of(kind) == if @was_passed_on(id, kind) { 1 } else { 0 }
  }

  passed_on = inherited.filter(kind => not @was_sent_since_it_came(id, kind))
  waiting = @waiting_for(id)
  extra = passed_on.filter(kind => not waiting.has(kind))
  prove every kind: SignalKind { waiting.has(kind) == (@times_waiting(id, kind) > 0) }
  owed = extra + waiting
  prove every kind: SignalKind {
    owed.count_of(kind)
      == if @times_waiting(id, kind) > 0 {
        @times_waiting(id, kind)
      } else {
        passed_on.count_of(kind)
      }
  }

  missed_stop = @is_stopping and not @has_sent_term(id) and not owed.has(:term)
  if missed_stop { owed + [SignalKind.term] } else { owed }
}

fn Relay.waiting_for(self, id: Id) -> List<SignalKind> {
  claim every kind: SignalKind { result.count_of(kind) == @times_waiting(id, kind) }

  (@missed.get(id) else []) + @held
}

fn Relay.waiting_for_all(self, ids: [Id]) -> Map<Id, List<SignalKind>> {
  claim every id: Id { result.has(id) == ids.has(id) }
  claim every id, kinds in result {
    every kind: SignalKind { kinds.count_of(kind) == @times_waiting(id, kind) }
  }

  var waiting = Map<Id, List<SignalKind>>()
  for id in ids { waiting[id] = @waiting_for(id) }

  waiting
}

pub fn Relay.has_missed(self, id: Id) -> Bool {
  @missed.get(id) is some(kinds) and not kinds.is_empty()
}

pub fn Relay.count_last_signals_as_missed(edit self, process: Member) {
  claim identical(self, Relay { ..old self, missed: @missed })
  claim every id: Id { id == process.id or @is_due_the_same(id, old self) }

  waiting = @waiting_for(process.id)
  sent = kinds_to_pass_on(@last_signals(process)).keys().filter(kind => not waiting.has(kind))
  prove not sent.has(:kill)
  @missed[process.id] = sent + (copy @missed.get(process.id) else [])
}

pub fn Relay.pass_on_missed(edit self, predecessor: Id, to: Id) {
  claim identical(self, Relay { ..old self, missed: @missed, passed_on: @passed_on })
  claim every id: Id { id == to or @is_due_the_same(id, old self) }

  kinds = @missed.get(predecessor) else return

  // One that has been awaited before may have had them then.
  if @sent.has(to) { @passed_on[to] = Set.of(kinds) } else { @missed[to] = kinds }
}

// Whether it has been sent that kind since the wrapper last got one. A go-between's child may have
// been awaited before, and had the signal then.
fn Relay.was_sent_since_it_came(self, id: Id, kind: SignalKind) -> Bool {
  claim not result or @was_sent(id, kind)

  came_after = @received_after.get(kind) else return false
  (@sent.get(id) else []).any(each => each.kind == kind and each.last_look > came_after)
}

pub fn Relay.has_signaled(self, id: Id) -> Bool { @sent.has(id) }

pub fn Relay.has_sent_term(self, id: Id) -> Bool {
  claim result == @was_sent(id, :term)

  (@sent.get(id) else []).any(each => each.kind is :term)
}

// Whether the process died of that signal, and it came from the wrapper or was about to.
pub spec fn Relay.has_killed(self, process: Member, kind: SignalKind) -> Bool {
  @cause_of_death(process.id, process.ending) == kind.number
    and (@was_sent(process.id, kind) or @times_due(process.id, kind) > 0)
}

// The forwarded signal that killed a process, if one did, and then those that came too late for it.
// One that's yet to be sent counts too, since a signal to the whole group may get there first.
pub fn Relay.last_signals(self, process: Member) -> List<Forwarded> {
  claim every kind: SignalKind {
    @has_killed(process, kind) == (result.size > 0 and result[0].kind == kind)
  }

  claim every each in result {
    @was_sent(process.id, each.kind) or @times_due(process.id, each.kind) > 0
  }

  number = @cause_of_death(process.id, process.ending) else return []
  unsent = @owed_to(process.id).map(kind => Forwarded { kind, last_look: @last_look })
  prove every kind: SignalKind {
    unsent.any(each => each.kind == kind) == (@times_due(process.id, kind) > 0)
  }

  history = (@sent.get(process.id) else []) + unsent

  prove every a: SignalKind {
    every b: SignalKind { a == b or a.number != b.number }
  }

  fatal = history.find_where(each => each.kind.number == number) else return []
  copy history[fatal..]
}

pub fn Relay.pass_on(edit self, signals: [Forwarded], to: Id) {
  claim @has_only_passed_on_since(old self)
  claim every kind: SignalKind {
    @was_passed_on(to, kind) == signals.any(each => as_passed_on(each.kind) == kind)
  }

  claim every other: Id {
    every kind: SignalKind {
      other == to or @was_passed_on(other, kind) == (old self).was_passed_on(other, kind)
    }
  }

  @passed_on[to] = kinds_to_pass_on(signals)
}

fn kinds_to_pass_on(signals: [Forwarded]) -> Set<SignalKind> {
  claim not result.has(:kill)

  Set.of(signals.map(each => as_passed_on(each.kind)))
}
