// Tells the relay who is to get the wrapper's signals.
//
// Three records say what has been sent, and none can stand in for another:
// - The relay's has what a process was sent for its own part in the work. It decides what that one
//   is still owed, and whether a signal killed it. A signal that a late worker only had through its
//   group stays owed, since being owed one is what makes it awaited.
// - With `--group`, the groups' has what went to everyone, by number. It drops what the relay owes
//   a process that has already had it, so that nothing arrives twice.
// - The graces' (grace.stet) has the SIGTERMs that the system really took, and when. The other two
//   are written before anything is sent, and end with the work.
part of succession

pub fn Succession.receive(edit self, kind: SignalKind) {
  claim @relay.held
    == if relay.is_forwarded(kind) { old @relay.held + [kind] } else { old @relay.held }
  claim @relay.is_stopping == (old @relay.is_stopping or kind is :term)

  @relay.receive(kind)
}

// These were sent SIGKILL after the survey at `now`, since their graces were over.
pub fn Succession.note_killed(edit self, ids: [Id], now: Duration) {
  for id in ids { @relay.note_killed(id, now) }
}

// This needs both records. The groups' is empty without `--group`, and the relay's lacks a process
// that got SIGTERM through its group and ended before it was awaited.
fn Succession.has_told_to_stop(self, id: Id) -> Bool {
  @relay.has_sent_term(id) or @groups.has_reached(id, :term)
}

// The signals to send after the survey at `now`. Call this whenever `advance` has returned none.
pub fn Succession.deliveries(edit self, now: Duration) -> List<Delivery> {
  proved require @is_up_to_date()
  claim every at, delivery in result {
    @roster.is_running(delivery.to)
      and (@stage.awaited.has(delivery.to)
        or (@rules.signals_groups and @follows_one_awaited(delivery, result[..at])))
  }

  claim every delivery in result { delivery.kind is not :kill }

  // Every running worker whose ending counts gets each signal, and is awaited from then on.
  claim every to in @answerable + @late_workers {
    every kind in old @relay.held {
      not @roster.is_running(to) or (result.has(Delivery { to, kind }) and @stage.awaited.has(to))
    }
  }

  // Each that's awaited gets all of the held signals, and none of them again later.
  claim every to in @stage.awaited {
    every kind: SignalKind {
      if @roster.is_running(to) {
        result.count_of(Delivery { to, kind }) >= (old @relay.held).count_of(kind)
          and @relay.times_due(to, kind) == 0
      }
    }
  }

  // With `--group`, the held signals go at once to all that are running in those processes' groups.
  claim not @rules.signals_groups or @covers_the_groups(result, old @relay.held)

  // Without it, only one that has just been picked or called up may get more than it was due.
  claim every to in old @stage.awaited {
    every kind: SignalKind {
      if @roster.is_running(to) and not (old self).may_catch_up(to) and not @rules.signals_groups {
        result.count_of(Delivery { to, kind }) == (old @relay).times_due(to, kind)
      }
    }
  }

  claim @relay.is_stopping == old @relay.is_stopping
  claim @relay.held == old @relay.held or @stage.awaited.any(id => @roster.is_running(id))
  claim @has_only_added_to(old self)

  @catch_up_successors()
  @call_up_late_workers(now)
  if @rules.signals_groups { @serve_groups(now) } else { @serve_awaited(now) }
}

spec fn Succession.follows_one_awaited(self, delivery: Delivery, earlier: [Delivery]) -> Bool {
  any first in earlier {
    @stage.awaited.has(first.to)
      and first.kind == delivery.kind
      and groups.share_a_group(@roster, first.to, delivery.to)
  }
}

spec fn Succession.covers_the_groups(self, sent: [Delivery], kinds: [SignalKind]) -> Bool {
  every id in @stage.awaited {
    every to: Id {
      if @roster.is_running(id)
          and @roster.is_running(to)
          and groups.share_a_group(@roster, id, to) {
        every kind in kinds { sent.has(Delivery { to, kind }) }
      }
    }
  }
}

spec fn Succession.may_catch_up(self, id: Id) -> Bool {
  not @served.has(id)
    and not @replaced.has(id)
    and (@cancelled_by is not none or @served.any(other => @relay.has_missed(other)))
}

// Nothing that `advance` decided has been undone.
spec fn Succession.has_only_added_to(self, earlier: Succession) -> Bool {
  (every id in earlier.stage.awaited { @stage.awaited.has(id) or not @roster.is_running(id) })
    and (every id in earlier.answerable { @answerable.has(id) })
    and @late_workers == earlier.late_workers
    and @counts(@launcher) == earlier.counts(@launcher)
    and @cancelled_by == earlier.cancelled_by
}

fn Succession.serve_awaited(edit self, now: Duration) -> List<Delivery> {
  claim every delivery in result {
    @stage.awaited.has(delivery.to) and @roster.is_running(delivery.to)
  }

  claim every delivery in result { delivery.kind is not :kill }

  claim every to in @stage.awaited {
    every kind: SignalKind {
      if @roster.is_running(to) {
        result.count_of(Delivery { to, kind }) == (old @relay).times_due(to, kind)
          and @relay.times_due(to, kind) == 0
      }
    }
  }

  claim @relay.is_stopping == old @relay.is_stopping
  claim @relay.held == old @relay.held or @stage.awaited.any(id => @roster.is_running(id))

  @served = @stage.awaited.filter(id => not @settled.has(id))
  awaited = @incumbents()
  @relay.foresee_deaths(@roster.get_all(awaited))
  @relay.deliveries(awaited, @departed().map(each => each.id), now)
}

// Of the others that get a signal, the relay is only told of future supervisors, which may be
// go-betweens.
fn Succession.serve_groups(edit self, now: Duration) -> List<Delivery> {
  claim every at, delivery in result {
    @roster.is_running(delivery.to)
      and delivery.kind is not :kill
      and (@stage.awaited.has(delivery.to) or @follows_one_awaited(delivery, result[..at]))
  }

  claim every to in @stage.awaited {
    every kind: SignalKind {
      if @roster.is_running(to) {
        result.count_of(Delivery { to, kind }) >= (old @relay.held).count_of(kind)
          and ((old @relay).times_due(to, kind) == 0
            or @groups.has_had_latest_number(Delivery { to, kind }))
          and @relay.times_due(to, kind) == 0
      }
    }
  }

  claim @covers_the_groups(result, old @relay.held)
  claim @relay.is_stopping == old @relay.is_stopping
  claim @relay.held == old @relay.held or @stage.awaited.any(id => @roster.is_running(id))

  @trace_future_supervisors()
  fresh = copy @relay.held
  owed = @serve_awaited(now)
  prove every to in @stage.awaited {
    every kind: SignalKind {
      is_due = fresh.has(kind) or (old @relay).times_due(to, kind) > 0
      if @roster.is_running(to) and is_due { owed.has(Delivery { to, kind }) }
    }
  }

  if owed.is_empty() { return [] }
  due = @groups.deliveries(fresh, owed, @roster, @losers)
  if not @is_unsettled() { @groups.forget_superseded() }
  @note_signaled_future_supervisors(due, now)
  due
}

// One that has had a signal is kept, since that may kill the shell between it and the program.
fn Succession.trace_future_supervisors(edit self) {
  elders = Set.of(@answerable.map(id => @roster.get(id).elder))
  signaled = Set.of(@future_supervisors.keys().filter(id => @relay.has_signaled(id)))
  @future_supervisors = @roster.ancestors(@answerable)
  @future_supervisors.retain(id => elders.has(@roster.get(id).elder) or signaled.has(id))
}

fn Succession.note_signaled_future_supervisors(edit self, sent: [Delivery], now: Duration) {
  claim @relay.held == old @relay.held and @relay.is_stopping == old @relay.is_stopping
  claim every id in @stage.awaited { @relay.is_due_the_same(id, old @relay) }

  for Delivery { to, kind } in sent {
    if @future_supervisors.has(to) and not @stage.awaited.has(to) {
      @relay.note_shared(@roster.get(to), kind, now)
    }
  }
}

// Those that have just been picked are owed the signals that came during the handover. For the
// first program, that includes one that killed the launcher.
fn Succession.catch_up_successors(edit self) {
  claim @relay.held == old @relay.held and @relay.is_stopping == old @relay.is_stopping
  claim every to: Id {
    not @roster.is_running(to)
      or (old self).may_catch_up(to)
      or @relay.is_due_the_same(to, old @relay)
  }

  is_first = @served.has(@launcher)
  launcher = @roster.get(@launcher)
  if is_first and @cancelled_by is not none and @is_guess(launcher) {
    @relay.count_last_signals_as_missed(launcher)
  }

  if not @served.any(id => @relay.has_missed(id)) { return }
  served = Set.of(@served)
  late = @late_workers.filter(id => @roster.get(id).is_running())
  prove @cancelled_by is not none or @served.any(other => (old @relay).has_missed(other))
  for id in @stage.awaited + late {
    invariant @relay.held == old @relay.held and @relay.is_stopping == old @relay.is_stopping
    invariant every to: Id {
      if @roster.is_running(to) and (@served.has(to) or @replaced.has(to)) {
        @relay.is_due_the_same(to, old @relay)
      }
    }

    if served.has(id) or @settled.has(id) or @replaced.has(id) { continue }
    predecessor = if is_first { @launcher } else { @roster.origin(id, @served) else continue }
    @relay.pass_on_missed(predecessor, to: id)
  }
}
