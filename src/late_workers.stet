// Keeps track of the workers whose endings count, though their turn to be awaited hasn't come.
part of succession

fn Succession.list_late_workers(edit self, ids: [Id]) {
  claim every id: Id {
    @late_workers.has(id) == ((old @late_workers).has(id) or ids.has(id))
  }

  claim @stage.awaited == old @stage.awaited and @stage.role == old @stage.role

  added = ids.filter(id => not @late_workers.has(id)).sorted()
  @stage.late_workers += added
  @late_workers += added
  @on_record.extend(ids)
}

// The name picked the program, so an orphan that turns up with it is part of the work too, and so
// is a beaten rival that takes it. That includes an orphan that lost while it was beneath another.
fn Succession.list_named_orphans(edit self) {
  proved require every id in @settled { not @roster.is_running(id) }
  claim @has_only_given_names_back(old self)
  claim every id in old @late_workers { @late_workers.has(id) }
  claim @late_workers.has(@launcher) == (old @late_workers).has(@launcher)
  claim @stage.awaited == old @stage.awaited and @stage.role == old @stage.role

  // No new orphan with the name is missed, unless it's suspected of being debris.
  claim every id, _ in @roster.members {
    not (old self).is_new_named_worker(id)
      or @late_workers.has(id)
      or @losers.suspected_debris.has(id)
  }

  programs = @stage.awaited.filter(id => @hinted.has(id) and not @settled.has(id))
  if not @holders().is_empty() or programs.is_empty() { return }
  is_running = programs.any(id => @roster.get(id).is_running())
  @suspect_debris()
  workers = (@unweighed_orphans() + @idle_rivals()).filter(id => @joins_by_name(id, is_running))
  prove every id, _ in @roster.members {
    if (old self).is_new_named_worker(id) { workers.has(id) or @losers.suspected_debris.has(id) }
  } by {
    prove is_running
    prove @unweighed_orphans().has(id)
  }

  @losers.readmit(workers)
  @list_late_workers(workers)
}

fn Succession.joins_by_name(self, id: Id, is_program_running: Bool) -> Bool {
  orphan = @roster.get(id)

  // A parent's status may only come at the next look, and show that this is debris.
  is_undecided = orphan.parent is some(parent) and @roster.members.get(parent)?.is_running() == true

  // Once the program has ended, a name that isn't ignored is left to the coming choice.
  name_counts = (is_program_running and @losers.has_name(orphan))
    or (orphan.signs.is_named and @losers.may_give_name_back(id))
  name_counts and not @losers.suspected_debris.has(id) and not is_undecided
}

// Those that lost without the expected name, and have been given no part in the work since.
fn Succession.idle_rivals(self) -> List<Id> {
  @losers.beaten_unnamed().filter(id => {
    id != @launcher and not @hinted.has(id) and not @answerable.has(id)
  })
}

fn Succession.unweighed_orphans(self) -> List<Id> {
  @roster.members.filter_map((id, each) => {
    is_unweighed = each.depth == 0 and not @on_record.has(id) and not @losers.has_passed_over(id)
    if is_unweighed { id } else { none }
  })
}

// A late worker may hand over before its turn. What it leaves is only weighed when the older one
// ends, so any of that which ends first is listed in its stead.
fn Succession.list_early_successors(edit self) {
  claim every id in old @late_workers { @late_workers.has(id) }
  claim @late_workers.has(@launcher) == (old @late_workers).has(@launcher)
  claim @stage.awaited == old @stage.awaited and @stage.role == old @stage.role

  successors = @early_successors().filter(id => not @roster.get(id).is_running())
  if successors.is_empty() { return }
  @list_late_workers(successors)
  @list_early_successors()
}

// What late workers have left before their turn, and nobody has weighed yet.
fn Succession.early_successors(self) -> List<Id> {
  claim every id in result { not @on_record.has(id) }

  gone = @gone_before_their_turn()
  @unweighed_orphans().filter(id => {
    not @roster.get(id).signs.is_helper
      and gone.any(worker => @roster.was_left_by(id, worker, margin: @rules.settle))
  })
}

// The late workers that may have handed over without ever being awaited.
fn Succession.gone_before_their_turn(self) -> List<Id> {
  @late_workers.filter(id => {
    @roster.get(id).has_stepped_aside() and not @stage.awaited.has(id) and not @settled.has(id)
  })
}

// A signal doesn't wait for a late worker's turn. From then on, it's awaited as one of a tie.
fn Succession.call_up_late_workers(edit self, now: Duration) {
  proved require @is_up_to_date()
  claim @awaits_its_programs() and @has_only_added_to(old self)
  claim @relay.has_only_passed_on_since(old @relay)
  claim every id in @late_workers {
    not @roster.is_running(id) or @relay.held.is_empty() or @stage.awaited.has(id)
  }

  claim every to in old @stage.awaited {
    not @roster.is_running(to) or @relay.is_due_the_same(to, old @relay)
  } by {
    prove every kind: SignalKind {
      not @roster.is_running(to)
        or @relay.was_passed_on(to, kind) == (old @relay).was_passed_on(to, kind)
    }
  }

  due = @due_a_signal(now)
  if due.is_empty() { return }
  others = @stage.awaited.filter(id => not @settled.has(id))
  role = if @stage.role is :program(_) { Role.program(:signaled) } else { @stage.role }
  @begin(Stage { role, began: now, awaited: others + due })
  @answerable += due
  @hinted.extend(due.filter(id => @losers.has_name(@roster.get(id))))
  @replace_go_betweens(now, due)
}

// The late workers and their successors that are owed a signal, and aren't awaited yet.
fn Succession.due_a_signal(self, now: Duration) -> List<Id> {
  claim every id in result { @late_workers.has(id) or not @on_record.has(id) }
  claim every id in @late_workers {
    if @roster.is_running(id) and not @relay.held.is_empty() {
      result.has(id) or @answerable.has(id) or @stage.awaited.has(id)
    }
  }

  have_had_turn = Set.of(@stage.awaited + @answerable)
  (@late_workers + @early_successors()).filter(id => {
    each = @roster.get(id)
    if have_had_turn.has(id) or @roster.ended_before(id, now) { return false }

    // A signal to the whole group may just have killed it, and then it may be a go-between.
    if each.is_running() { @relay.owes(id) } else { not @relay.last_signals(each).is_empty() }
  })
}
