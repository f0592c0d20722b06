// Puts the children of a go-between in its place.
part of succession

// It's an awaited guess with no parent in the launch, and one of the wrapper's signals killed it.
spec fn Succession.is_go_between(self, process: Member, files: [PidFile]) -> Bool {
  is_guess = match @stage.role {
    :launcher => not process.signs.is_named and not files.any(file => file.holder == process.id)
    :program(_) => not @hinted.has(process.id) and not process.signs.is_named
    :supervisor => @hinted.is_empty()
  }

  is_guess
    and @stage.awaited.has(process.id)
    and process.elder == process.id
    and any kind: SignalKind { @relay.has_killed(process, kind) }
}

spec fn is_orphan_of(job: Member, parent: Id) -> Bool {
  job.is_running() and job.parent == parent and job.depth == 0 and not job.signs.is_helper
}

// Each of its orphans that had no part in the succession before has taken its place.
spec fn Succession.has_replaced(self, go_between: Id, earlier: Succession) -> Bool {
  every id, job in @roster.members {
    if is_orphan_of(job, go_between) and not earlier.on_record.has(id) {
      @replaced.get(id) == go_between
        and @stage.awaited.has(id)
        and (@answerable.has(id) or not earlier.hands_down_a_part(go_between))
    }
  }
}

// If it was a go-between at `earlier`, its orphans have taken its place, unless a hint has just
// pointed elsewhere.
spec fn Succession.has_seen_past(self, process: Member, earlier: Succession) -> Bool {
  not earlier.is_go_between(@losers.as_weighed(process), @pid_files)
    or @has_replaced(process.id, earlier)
    or @followed_holders != earlier.followed_holders
    or @follows_the_name()
}

// Those that take its place answer for the work.
spec fn Succession.hands_down_a_part(self, go_between: Id) -> Bool {
  go_between == @launcher or @answerable.has(go_between)
}

// Each that has taken a place since `earlier` is owed the signal that killed its go-between, or
// SIGTERM for SIGKILL. That's the only change to what anyone is owed.
spec fn Succession.has_passed_signals_on(self, earlier: Succession) -> Bool {
  @relay.has_only_passed_on_since(earlier.relay) and every id: Id {
    if @replaced.get(id) is some(go_between) and not earlier.replaced.has(id) {
      any kind: SignalKind {
        @relay.cause_of_death(go_between, @roster.ending_of(go_between)) == kind.number
          and @relay.was_passed_on(id, relay.as_passed_on(kind))
      }
    } else {
      @replaced.get(id) == earlier.replaced.get(id) and every kind: SignalKind {
        @relay.was_passed_on(id, kind) == earlier.relay.was_passed_on(id, kind)
      }
    }
  }
}

// The go-betweens were replaced between `surveyed` and `reacted`, and nothing around that undoes
// it.
proof fn passing_outlasts(
  first: Succession,
  surveyed: Succession,
  reacted: Succession,
  last: Succession,
) {
  require identical(first.relay, surveyed.relay), identical(first.replaced, surveyed.replaced)
  require reacted.has_passed_signals_on(surveyed)
  require identical(last.relay, reacted.relay), identical(last.replaced, reacted.replaced)
  require every _, id in reacted.replaced {
    last.roster.ending_of(id) == reacted.roster.ending_of(id)
  }

  claim last.has_passed_signals_on(first)
}

proof fn replacing_outlasts(
  go_between: Id,
  first: Succession,
  surveyed: Succession,
  reacted: Succession,
  last: Succession,
) {
  require identical(first.on_record, surveyed.on_record), first.answerable == surveyed.answerable
  require first.launcher == surveyed.launcher
  require reacted.has_replaced(go_between, surveyed), identical(last.replaced, reacted.replaced)
  require every id, each in last.roster.members { reacted.roster.members.get(id) == each }
  require last.has_dropped_nobody(reacted)
  claim last.has_replaced(go_between, first)
}

// A guess that's killed by a forwarded signal may only have stood between the wrapper and the work,
// as a subshell does. There's no settling time, or its children could miss the next signal.
fn Succession.replace_go_betweens(edit self, now: Duration, suspects: [Id]) {
  proved require @awaits_its_programs(), every id in @settled { not @roster.is_running(id) }
  claim @has_passed_signals_on(old self)
  claim every id in suspects {
    if @roster.members.get(id) is some(each)
        and (old self).is_go_between(@losers.as_weighed(each), @pid_files) {
      @has_replaced(id, old self)
    }
  }

  claim @awaits_its_programs()
  claim every id in old @stage.awaited { not @roster.is_running(id) or @stage.awaited.has(id) }
  claim (@stage.role is :launcher) == (old @stage.role is :launcher)
    and (@stage.role is :supervisor) == (old @stage.role is :supervisor)
  claim every id in old @answerable { @answerable.has(id) }
  claim @answerable.has(@launcher) == (old @answerable).has(@launcher)
  claim every id in old @stage.awaited {
    not @roster.is_running(id) or @replaced.has(id) == (old @replaced).has(id)
  }

  claim @stage == old @stage or suspects.any(id => (old self).may_be_go_between(id))

  children = @hand_down_all(now, suspects)
  if children.is_empty() { return }
  @await_stand_ins(now, children)

  // A signal to the whole group may have killed some of the children too.
  spec begun = self
  @replace_go_betweens(now, children)
  prove every id, go_between in begun.replaced { @replaced.get(id) == go_between }
  prove every id in children { not @roster.is_running(id) or @stage.awaited.has(id) }
}

spec fn Succession.may_be_go_between(self, id: Id) -> Bool {
  not @roster.is_running(id) and (@stage.role is not :program(_) or not @hinted.has(id))
}

fn Succession.await_stand_ins(edit self, now: Duration, children: [Id]) {
  proved require every id in @settled { not @roster.is_running(id) }
  claim every id in children { @stage.awaited.has(id) }
  claim every id in old @stage.awaited { not @roster.is_running(id) or @stage.awaited.has(id) }
  claim (@stage.role is :launcher) == (old @stage.role is :launcher)
    and (@stage.role is :supervisor) == (old @stage.role is :supervisor)

  if @stage.role is :launcher {
    @on_record.extend(children)
    @stage.awaited += children
    return
  }

  others = @stage.awaited.filter(id => {
    other = @roster.get(id)
    not @settled.has(id)
      and not other.has_failed()
      and @relay.cause_of_death(id, other.ending) is none
  })

  if others.is_empty() { @pass_over_all_as_debris() }
  role = if @stage.role is :supervisor { Role.supervisor } else { Role.program(:go_between) }
  @begin(Stage { role, began: now, awaited: others + children })
}

fn Succession.hand_down_all(edit self, now: Duration, suspects: [Id]) -> List<Id> {
  claim @has_passed_signals_on(old self) and @has_added_stand_ins(result, old self)
  claim result.is_empty() or suspects.any(id => @may_be_go_between(id))
  claim every id in suspects {
    if @roster.members.get(id) is some(each)
        and (old self).is_go_between(@losers.as_weighed(each), @pid_files) {
      every child, job in @roster.members {
        if is_orphan_of(job, id) and not (old @on_record).has(child) {
          result.has(child) and @replaced.get(child) == id
        }
      }
    }
  } by {
    prove every child, job in @roster.members {
      not is_orphan_of(job, id) or @direct_parent(child) == id
    }
  }

  var children = List<Id>()
  for at, suspect in @roster.get_all(suspects) {
    invariant @has_passed_signals_on(old self) and @has_added_stand_ins(children, old self)
    invariant children.is_empty() or suspects.any(id => @may_be_go_between(id))
    invariant every id in suspects[..at] {
      if @roster.members.get(id) is some(each)
          and (old self).is_go_between(@losers.as_weighed(each), @pid_files) {
        @has_taken_orphans_of(id)
      }
    }

    if not @is_guess(suspect) { continue }
    spec earlier = self
    prove every kind: SignalKind {
      not @stage.awaited.has(suspect.id)
        or @relay.has_killed(suspect, kind) == (old @relay).has_killed(suspect, kind)
    }

    more = @hand_down(now, suspect)
    proof stand_ins_add_up(old self, earlier, self, children, more)
    children += more
  }

  children
}

// Since `earlier`, just these have taken a place. Each answers for the work if its go-between did.
spec fn Succession.has_added_stand_ins(self, children: [Id], earlier: Succession) -> Bool {
  (every id: Id {
    children.has(id) == (@replaced.has(id) and not earlier.replaced.has(id))
  })
    and (every id in earlier.answerable { @answerable.has(id) })
    and (every id in @answerable { earlier.answerable.has(id) or children.has(id) })
    and every id in children {
      id != @launcher
        and not @stage.awaited.has(id)
        and @replaced.get(id) is some(go_between)
        and (@direct_parent(id) is none or @direct_parent(id) == go_between)
        and (@answerable.has(id) or not earlier.hands_down_a_part(go_between))
    }
}

spec fn Succession.has_taken_orphans_of(self, go_between: Id) -> Bool {
  every id, job in @roster.members {
    not is_orphan_of(job, go_between)
      or id == @launcher
      or @stage.awaited.has(id)
      or @replaced.has(id)
  }
}

proof fn stand_ins_add_up(
  first: Succession,
  middle: Succession,
  last: Succession,
  some_ids: [Id],
  more: [Id],
) {
  require identical(last.roster, middle.roster),
    identical(last.groups, middle.groups),
    last.stage == middle.stage,
    last.launcher == middle.launcher,
    middle.launcher == first.launcher
  require middle.has_passed_signals_on(first), middle.has_added_stand_ins(some_ids, first)
  require last.has_passed_signals_on(middle), last.has_added_stand_ins(more, middle)
  claim last.has_passed_signals_on(first)
  claim last.has_added_stand_ins(some_ids + more, first)
  claim every id: Id {
    not middle.has_taken_orphans_of(id) or last.has_taken_orphans_of(id)
  }
}

// With `--group`, a signal can kill a supervisor before its turn to be awaited. These are the ones
// that have just died so, if the program is a guess.
fn Succession.killed_supervisors(self, now: Duration) -> List<Id> {
  claim every id in result { not @roster.is_running(id) and @hinted.is_empty() }

  if not @hinted.is_empty() { return [] }
  @future_supervisors.keys().filter(id => {
    not @stage.awaited.has(id)
      and not @roster.ended_before(id, now)
      and not @relay.last_signals(@roster.get(id)).is_empty()
  })
}

// A supervisor is as much of a guess as the program that it outlived.
fn Succession.is_guess(self, process: Member) -> Bool {
  if @stage.role is :supervisor { return @hinted.is_empty() }

  // Nobody has been picked by a hint while the launcher's stage lasts.
  is_pointed_to = if @stage.role is :launcher {
    @holders().has(process.id)
  } else {
    @hinted.has(process.id)
  }

  not is_pointed_to and not @losers.has_name(process)
}

// If a forwarded signal killed the process, this puts its children in its place and returns them.
fn Succession.hand_down(edit self, now: Duration, process: Member) -> List<Id> {
  proved require @roster.members.get(process.id) == process
  claim @has_passed_signals_on(old self) and @has_added_stand_ins(result, old self)
  claim if any kind: SignalKind { (old @relay).has_killed(process, kind) } {
    @has_taken_orphans_of(process.id)
  } else {
    result.is_empty()
  }

  signals = @relay.last_signals(process)
  fatal = signals.first() else return []
  children = @stand_ins(process.id, fatal, now)
  @on_record.add(process.id)
  @on_record.extend(children)
  if process.id == @launcher { @answerable += children }
  if process.id == @launcher or @interrupted.has(process.id) { @interrupted.extend(children) }
  prove (old @relay).has_killed(process, fatal.kind)
  for done, child in children {
    invariant @relay.has_only_passed_on_since(old @relay)
    invariant every id: Id {
      @replaced.get(id)
        == if children[..done].has(id) { process.id } else { (old @replaced).get(id) }
    }

    invariant every id in children[..done] {
      @relay.was_passed_on(id, relay.as_passed_on(fatal.kind))
    }

    invariant every id: Id {
      every kind: SignalKind {
        children.has(id) or @relay.was_passed_on(id, kind) == (old @relay).was_passed_on(id, kind)
      }
    }

    invariant every id: Id {
      @answerable.has(id)
        == ((old @answerable).has(id)
          or (children.has(id) and process.id == @launcher)
          or (children[..done].has(id) and (old @answerable).has(process.id)))
    }

    @replaced[child] = process.id
    @relay.pass_on(signals, to: child)
    if @answerable.find(process.id) is some(at) { @answerable.insert(at, child) }
  }

  children
}

fn Succession.stand_ins(self, go_between: Id, fatal: Forwarded, now: Duration) -> List<Id> {
  claim every id in result {
    id != @launcher and not @stage.awaited.has(id) and not @replaced.has(id)
  }

  claim every id in result {
    if @direct_parent(id) is some(parent) { parent == go_between }
  }

  claim every id, job in @roster.members {
    is_free = id != @launcher and not @stage.awaited.has(id) and not @replaced.has(id)
    if is_orphan_of(job, go_between) and is_free { result.has(id) }
  }

  orphans = @left_by_go_between(go_between, fatal, now)
    .filter(each => @may_stand_in(each, now))
    .map(each => each.id)
  orphans
    .filter(id => id != @launcher and not @stage.awaited.has(id) and not @replaced.has(id))
    .sorted()
}

// One that has just died may be a go-between too. But if that's the program, dying along with its
// supervisor, it already has a place.
fn Succession.may_stand_in(self, orphan: Member, now: Duration) -> Bool {
  is_in_time = not @roster.ended_before(orphan.id, now) and not @answerable.has(orphan.id)
  not orphan.signs.is_helper and (orphan.is_running() or is_in_time)
}

// The roster's guess, corrected by what the group's signal has shown.
fn Succession.left_by_go_between(
  self,
  go_between: Id,
  fatal: Forwarded,
  now: Duration,
) -> List<Member> {
  claim every _, job in @roster.members { not is_orphan_of(job, go_between) or result.has(job) }
  claim every each in result {
    if @direct_parent(each.id) is some(parent) { parent == go_between }
  }

  kind = relay.as_passed_on(fatal.kind)
  own = @roster.orphans_of(go_between, fatal.last_look).filter(each => {
    // If the signal reached its parent, it's known whether that was beneath a nearer go-between.
    parent = each.parent else return true
    parent == go_between or @on_record.has(parent) or not @groups.has_reached(parent, kind)
  })

  own + @cut_off_from(go_between, kind, now)
}

// With `--group`, the signal may end those between a go-between and its job before they can take
// its place. These are the orphans that they left.
fn Succession.cut_off_from(self, go_between: Id, kind: SignalKind, now: Duration) -> List<Member> {
  claim every each in result {
    @roster.members.get(each.id) == each and @direct_parent(each.id) is none
  }

  links = @groups.reached_beneath(go_between, kind, each => @has_missed_its_turn(each, now))
  if links.is_empty() { return [] }
  @roster.members.values().filter(each => {
    each.depth == 0 and each.parent is some(parent) and links.has(parent)
  })
}

// It could have been a go-between too, if it hadn't ended too soon to be awaited. `process` is how
// it was weighed when it was signalled.
fn Succession.has_missed_its_turn(self, process: Member, now: Duration) -> Bool {
  id = process.id
  is_pointed_to = process.signs.is_named or @holders().has(id)
  if process.signs.is_helper or is_pointed_to or @on_record.has(id) { return false }
  latest = @roster.members.get(id) else return true
  not latest.is_running() and (latest.depth > 0 or @roster.ended_before(id, now))
}

// Its last parent, if that was at the top of the tree and can't have missed its turn. Then it can
// be nobody else's orphan.
spec fn Succession.direct_parent(self, id: Id) -> Id? {
  parent = try (try @roster.members.get(id)).parent
  if not @stage.awaited.has(parent) and any kind: SignalKind { @groups.has_reached(parent, kind) } {
    return none
  }

  if @roster.members.get(parent)?.elder == parent { parent } else { none }
}
