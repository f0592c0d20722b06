// Records who has lost a choice, and keeps them from coming back by their names or their orphans.
part of succession

// Call this just before the winners are awaited. Everyone at the top of the tree is passed over,
// except for late workers and the `undecided`.
fn Succession.pass_over_rivals(edit self, undecided: Set<Id>) {
  for id, other in @roster.members {
    if other.depth > 0 or @late_workers.has(id) or undecided.has(id) { continue }
    is_news = not @losers.has_passed_over(id) or @stage.awaited.has(id)
    if is_news { @losers.note_beaten(id, is_named: @losers.has_name(other)) }
  }
}

// Call this once the winners have been appointed, and the late workers listed.
fn Succession.note_lost_names(edit self, contenders: [Member], undecided: Set<Id>) {
  claim every id in @stage.awaited {
    @losers.lost_names.has(id) == (old @losers.lost_names).has(id)
  }

  claim @has_noted_where_names_were_lost(old @losers)

  workers = Set.of(@stage.awaited + @late_workers)
  beaten = contenders
    .filter(each => each.is_running() and @losers.has_name(each))
    .map(each => each.id)
    .filter(id => not workers.has(id) and not undecided.has(id))

  // A program's own child may be left as its successor, and that's a new choice.
  own = @roster.with_descendants(workers.keys())
  for id in beaten {
    invariant @has_noted_where_names_were_lost(old @losers)

    @losers.note_lost_name(@roster.get(id), comes_from_worker: own.has(id))
  }
}

// Of the names that have come to be ignored since `earlier`, just those that were lost beneath
// another, then or before, can be given back.
spec fn Succession.has_noted_where_names_were_lost(self, earlier: Losers) -> Bool {
  every id: Id {
    was = earlier.lost_names.get(id)
    is_at_top = @roster.members.get(id)?.depth == 0
    @losers.lost_names.get(id) == was or match @losers.lost_names.get(id) {
      some(:kept) => was is none
      some(:ignored) => is_at_top
      some(:ignored_until_orphaned) => not is_at_top or was is some(:given_back)
      some(:given_back) | none => false
    }
  }
}

// It's part of the work though it lost with the name, so that name mustn't push anyone out. The
// next two functions are all that this changes.
fn Succession.is_readmitted(self, id: Id) -> Bool {
  @losers.lost_names.has(id) and @late_workers.has(id)
}

// Winners that all have the expected name rule out the late workers that lack it, unless they're
// only readmitted workers having their turn.
fn Succession.rules_out_the_unnamed(self, winners: [Member]) -> Bool {
  winners.all(each => @losers.has_name(each)) and not winners.all(each => @is_readmitted(each.id))
}

// A readmitted worker that comes from `program`, by way of `head`, isn't weighed against that
// program's successors unless it was left by the program's ending.
fn Succession.works_beside(self, id: Id, head: Id, program: Id) -> Bool {
  @is_readmitted(id)
    and not [head, id].any(each => @roster.was_left_by(each, program, margin: @rules.settle))
}

// Call this once the pid files' holders have been appointed.
fn Succession.cast_out_rivals(edit self, now: Duration, undecided: Set<Id>) {
  workers = @stage.awaited + @late_workers
  kin = @roster.ancestors(workers).union(@roster.with_descendants(workers))
  running = @roster.ids_where(each => each.is_running())
  @losers.cast_out(running.difference(kin.union(undecided)), now)
}

// An outcast that has been given a part in the work is recalled, along with its descendants.
fn Succession.trace_outcasts(edit self) {
  if @losers.outcasts.is_empty() { return }
  recalled = (@stage.awaited + @late_workers).filter(id => @losers.outcasts.has(id))
  still_out = @losers.outcasts.difference(@roster.with_descendants(recalled)).keys()
  @losers.trace_outcasts(still_out + @unseen_orphans_of(still_out), @roster)
}

// Once a program has stopped running, an orphan whose parent nobody saw may be its successor.
fn Succession.unseen_orphans_of(self, outcasts: [Id]) -> List<Id> {
  is_handing_over = @departed().any(each => each.has_stepped_aside())
    or @incumbents().any(id => @roster.get(id).is_exiting)
  if is_handing_over or @stage.role is :supervisor { return [] }

  // A script's later commands end all the time, and a supervisor's may come before a restart.
  rivals = outcasts.filter(id => {
    each = @roster.get(id)
    each.depth == 0 or (id.started() <= @losers.cast_out_at and @losers.outcasts.has(each.elder))
  })

  spared = Set.of(@early_successors())
  @unweighed_orphans().filter(id => {
    @roster.get(id).parent is none
      and not @losers.outcasts.has(id)
      and not spared.has(id)
      and rivals.any(rival => @roster.was_left_by(id, rival, margin: @rules.settle))
  })
}
