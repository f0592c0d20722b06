// Keeps those that lost a choice from coming back, by their names or through their orphans.
part of succession

// Call this once the winners have been appointed, and the late workers listed.
fn Succession.note_named_losers(edit self, contenders: [Member], undecided: Set<Id>) {
  claim every id in @stage.awaited { @named_losers.has(id) == (old @named_losers).has(id) }

  // Of those whose names come to be ignored, just the ones beneath another are marked as nested.
  claim every id in @nameless {
    (old @nameless).has(id) or @nested_losers.has(id) or @roster.members.get(id)?.depth == 0
  }

  claim every id in @nested_losers {
    (old @nested_losers).has(id) or @roster.members.get(id)?.depth != 0
  }

  workers = Set.of(@stage.awaited + @late_workers)
  losers = contenders
    .filter(each => each.is_running() and each.signs.is_named)
    .map(each => each.id)
    .filter(id => not workers.has(id) and not undecided.has(id))
  @named_losers.extend(losers)

  // A program's own child may be left as its successor, and that's a new choice.
  own = @roster.with_descendants(workers.keys())
  rivals = losers.filter(id => not own.has(id))
  @nameless.extend(rivals)
  @nested_losers.extend(rivals.filter(id => @roster.get(id).depth > 0))
}

// It lost with the name that it has, or is a worker or a subshell of a rival that did. One beneath
// a supervisor may be a restart.
fn Succession.has_lost_with_its_name(self, id: Id) -> Bool {
  claim result or not @named_losers.has(id)

  if @named_losers.has(id) { return true }
  rivals = @roster.ancestors([id]).difference(@roster.ancestors(@answerable))
  rivals.any(rival => {
    (@nameless.has(rival) or @nested_losers.has(rival)) and @roster.get(rival).is_running()
  })
}

// It's part of the work though it lost with the name, so that name mustn't push anyone out.
fn Succession.is_readmitted(self, id: Id) -> Bool {
  @named_losers.has(id) and @late_workers.has(id)
}

// Call this once the pid files' holders have been appointed. It starts afresh, since a holder may
// come from one that had lost before.
fn Succession.cast_out_rivals(edit self, now: Duration, undecided: Set<Id>) {
  workers = @stage.awaited + @late_workers
  kin = @roster.ancestors(workers).union(@roster.with_descendants(workers))
  @outcasts = @roster.ids_where(each => each.is_running()).difference(kin.union(undecided))
  @cast_out_at = now
}

// Descendants are marked at each look, since those that they come from are soon forgotten.
fn Succession.trace_outcasts(edit self) {
  if @outcasts.is_empty() { return }
  recalled = (@stage.awaited + @late_workers).filter(id => @outcasts.has(id))
  still_out = @outcasts.difference(@roster.with_descendants(recalled)).keys()
  @outcasts = @roster.with_descendants(still_out + @unseen_orphans_of(still_out))
}

// Once a program has stopped running, an orphan whose parent nobody saw may be its successor.
fn Succession.unseen_orphans_of(self, outcasts: [Id]) -> List<Id> {
  is_handing_over = @departed().any(each => each.has_stepped_aside())
    or @incumbents().any(id => @roster.get(id).is_exiting)
  if is_handing_over or @stage.role is :supervisor { return [] }

  // A script's later commands end all the time, and a supervisor's may come before a restart.
  rivals = outcasts.filter(id => {
    each = @roster.get(id)
    each.depth == 0 or (id.started() <= @cast_out_at and @outcasts.has(each.elder))
  })

  spared = Set.of(@early_successors())
  @unweighed_orphans().filter(id => {
    @roster.get(id).parent is none
      and not @outcasts.has(id)
      and not spared.has(id)
      and rivals.any(rival => @roster.was_left_by(id, rival, margin: @rules.settle))
  })
}
