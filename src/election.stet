// Picks who is awaited next, when a hint turns up or an awaited process has ended.
part of succession

// A guess gives way as soon as a pid file or the expected name points to a process.
fn Succession.reconsider(edit self, now: Duration) {
  proved require @awaits_its_programs(), every id in @settled { not @roster.is_running(id) }
  claim @awaits_its_programs()
  claim @relay.is_stopping or @followed_holders == @holders()
  claim identical(self, old self)
    or if @followed_holders == old @followed_holders {
      @follows_the_name()
        and not (old @stage.role is :program(_)
          and (old @stage.awaited).any(id => (old @hinted).has(id)))
    } else {
      @followed_holders == @holders() and @awaits_the_holders()
    }

  claim @has_kept_sure_failures(old self)
  claim @stage.role is not :launcher or identical(self, old self)
  claim every id in @settled { (old @settled).has(id) }
  claim every id in old @late_workers { @late_workers.has(id) or @has_ruled_out(id, old self) }
  claim (old self).counts(@launcher) or not @counts(@launcher) or @is_pointed_to(@launcher)

  if @has_new_holders()
      and not @roster.get_all(@holders()).any(each => @is_unwanted_restart(each)) {
    return @follow_holders(now)
  }

  is_hinted = @stage.awaited.any(id => @hinted.has(id)) or @continues_a_hinted_tie()
  if @stage.role is :program(_) and is_hinted { return }
  named = @roster.running().filter(each => @losers.has_name(each) and @may_take_over(each))
  if named.is_empty() { return }

  // The failure of another in a tie is no guess, if a hint pointed to that one.
  @answerable.retain(id => {
    @interrupted.has(id) or (@hinted.has(id) and @roster.get(id).has_failed())
  })

  @elect(now, named, lines: Map(), alongside: @incumbents().filter(id => @interrupted.has(id)))
}

fn Succession.holders(self) -> List<Id> { pid_file.holders(@pid_files) }

fn Succession.has_new_holders(self) -> Bool { @holders() != @followed_holders }

// The user named each of the files, so their holders aren't weighed against each other.
fn Succession.follow_holders(edit self, now: Duration) {
  proved require @awaits_its_programs(), every id in @settled { not @roster.is_running(id) }
  proved require @has_new_holders()
  claim @followed_holders == @holders() and @stage.role == :program(:pid_file)
  claim every id in @followed_holders { @stage.awaited.has(id) }
  claim every id: Id {
    is_successor = (old @answerable).has(id) and not (old @followed_holders).has(id)
    @answerable.has(id)
      == (@followed_holders.has(id)
        or ((old @answerable).has(id) and @interrupted.has(id))
        or (is_successor and (old self).has_a_holder_handed_over()))
  }

  claim @awaits_its_programs()
  claim @is_waiting()
  claim every id in @settled { (old @settled).has(id) }
  claim every id in @late_workers {
    (old @late_workers).has(id) and (old self).has_a_holder_handed_over()
  }

  holders = @holders()
  if @has_a_holder_handed_over() {
    // One file has no say over the successors of a process that another still names.
    named = Set.of(@followed_holders + holders)
    @answerable.retain(id => @interrupted.has(id) or not named.has(id))
  } else {
    @answerable.retain(id => @interrupted.has(id))
    @late_workers.clear()
  }

  @followed_holders = holders
  successors = @stage.awaited.filter(id => @answerable.has(id) and not @settled.has(id))
  winners = @roster.get_all(holders)
  undecided =
    @roster.ids_where(other => winners.any(winner => weighing.may_have_started(winner, other)))
  @appoint(now, winners, :pid_file, successors, undecided)
  @note_lost_names(@roster.running(), undecided)
  @cast_out_rivals(now, undecided)
  prove not holders.is_empty()
  prove @stage.awaited.has(holders[0]) and not @settled.has(holders[0])
}

fn Succession.has_a_holder_handed_over(self) -> Bool {
  @holders().any(id => @followed_holders.has(id) and @roster.get(id).has_stepped_aside())
}

fn Succession.may_take_over(self, process: Member) -> Bool {
  is_supervisor = @stage.role is :supervisor and @stage.awaited.has(process.id)
  not is_supervisor
    and not @is_unwanted_restart(process)
    and not @losers.bars_takeover(process.id, @answerable, @roster)
}

// If each restart were followed, a request to stop would never reach the supervisor behind them.
fn Succession.is_unwanted_restart(self, process: Member) -> Bool {
  @relay.is_stopping and process.depth > 0
}

fn Succession.fill_vacancy(edit self, now: Duration) {
  proved require @awaits_its_programs(), every id in @settled { not @roster.is_running(id) }

  // Once the settling time is over, the pid files or the candidates decide who comes next.
  claim if (old self).is_choice_due(now) and @followed_holders == old @followed_holders {
    @has_placed_the_eligible(old self)
  }

  claim @followed_holders == old @followed_holders
    or (old @stage.role is :launcher and @followed_holders == @holders() and @awaits_the_holders())

  // The rest are for `advance`.
  claim @is_up_to_date()
  claim if @followed_holders == old @followed_holders { @has_dropped_nobody(old self) }
  claim (old self).counts(@launcher) or not @counts(@launcher) or @may_trust_launcher()
  claim @is_waiting() or @stage.awaited.is_empty() or @stage == old @stage
  claim if (old self).is_unsettled() { @is_waiting() or not @has_a_supervisor() }
  claim every id in @stage.awaited {
    if not @is_waiting() and (old self).has_departed(id) {
      every _, each in @roster.members { not @may_succeed(each, id) }
    }
  }

  departed = @departed()
  if not departed.all(each => @roster.ended_before(each.id, now - @rules.settle)) { return }
  candidates = if @stage.role is :launcher { @first_candidates() } else { @heirs(departed) }
  prove every _, each in @roster.members { not @may_fill_vacancy(each) or candidates.has(each) }
  lines = @lines_of(candidates)
  @settled.extend(departed.map(each => each.id))
  if @stage.role is :launcher and @has_new_holders() { return @follow_holders(now) }
  if candidates.is_empty() { return @await_supervisors(now) }
  weighed = candidates.map(each => @losers.as_weighed(each))
  @pick_successors(now, weighed, lines)
  prove if (old self).is_choice_due(now) { @has_placed_the_eligible(old self) } by {
    placing_candidates_places_the_eligible(old self, self, candidates, weighed, lines)
  }
}

// Everyone eligible that no rival beats is awaited, so a tie is awaited in full. One that loses by
// age alone is a late worker.
spec fn Succession.has_placed_the_eligible(self, earlier: Succession) -> Bool {
  every id, each in earlier.roster.members {
    weighed = earlier.losers.as_weighed(each)
    is_beaten = any _, rival in earlier.roster.members {
      earlier.may_push_out(rival, each)
        and weighing.beats(earlier.losers.as_weighed(rival), weighed)
    }

    is_outweighed = any _, rival in earlier.roster.members {
      earlier.may_push_out(rival, each)
        and weighing.outweighs(earlier.losers.as_weighed(rival), weighed)
    }

    not earlier.may_fill_vacancy(each) or @has_placed(id, is_beaten, is_outweighed)
  }
}

spec fn Succession.has_placed_all(self, candidates: [Member], lines: Map<Id, Id>) -> Bool {
  every each in candidates {
    is_beaten = weighing.is_beaten(each, candidates, lines)
    is_outweighed = weighing.is_outweighed(each, candidates, lines)
    not each.is_running() or @has_placed(each.id, is_beaten, is_outweighed)
  }
}

spec fn Succession.has_placed(self, id: Id, is_beaten: Bool, is_outweighed: Bool) -> Bool {
  is_picked = @stage.awaited.has(id) and @answerable.has(id)
  is_picked or is_outweighed or (is_beaten and @late_workers.has(id))
}

proof fn placing_candidates_places_the_eligible(
  earlier: Succession,
  later: Succession,
  candidates: [Member],
  weighed: [Member],
  lines: Map<Id, Id>,
) {
  require every _, each in earlier.roster.members {
    not earlier.may_fill_vacancy(each) or candidates.has(each)
  }

  require candidates.size == 1 or every each in candidates { earlier.is_rival(each) }
  require every each in candidates { earlier.roster.members.get(each.id) == each }
  require earlier.puts_children_in_their_lines(candidates, lines)
  require weighed == candidates.map(each => earlier.losers.as_weighed(each))
  require later.has_placed_all(weighed, lines)
  claim later.has_placed_the_eligible(earlier)
}

// All that's lost is a success that a successor answers for, or a late worker that a name rules
// out.
spec fn Succession.has_dropped_nobody(self, earlier: Succession) -> Bool {
  (every id in earlier.stage.awaited { @stage.awaited.has(id) or not @roster.is_running(id) })
    and (every id in earlier.answerable {
      @answerable.has(id) or @roster.ending_of(id) == :exited(0)
    })
    and (every id in earlier.late_workers {
      @late_workers.has(id) or (not @is_named(id) and @awaits_the_name())
    })
}

fn Succession.pick_successors(edit self, now: Duration, candidates: [Member], lines: Map<Id, Id>) {
  require not candidates.is_empty()
  proved require @awaits_its_programs()
  proved require every each in candidates { @weighed(each.id) == each }
  claim @has_placed_all(candidates, lines) and @has_dropped_nobody(old self)
  claim @awaits_its_programs() and @is_waiting()
  claim every id in @settled { (old @settled).has(id) }
  claim (old self).counts(@launcher)
    or not @counts(@launcher)
    or candidates.any(each => each.id == @launcher)

  // A successor only answers for those that were seen to end well.
  @answerable.retain(id => not @roster.get(id).has_succeeded())
  @elect(now, candidates, lines, alongside: @incumbents())
  for id in @stage.awaited {
    if lines.get(id) is some(line) { @lines[id] = line }
  }
}

fn Succession.await_supervisors(edit self, now: Duration) {
  claim @is_waiting() or (identical(self, old self) and not @has_a_supervisor())
  claim every id in old @stage.awaited { @stage.awaited.has(id) or not @roster.is_running(id) }

  if not @incumbents().is_empty() { return }
  awaited = @supervisors()
  if not awaited.is_empty() { @begin(Stage { role: :supervisor, began: now, awaited }) }
}

fn Succession.first_candidates(self) -> List<Member> {
  proved require @stage.role is :launcher
  claim every _, each in @roster.members { not @is_eligible(each) or result.has(each) }
  claim every each in result { @roster.members.get(each.id) == each }
  claim every each in result { @is_rival(each) or result == [each] }
  claim every each in result { each.id != @launcher or @may_trust_launcher() }

  others = @roster.members.values().filter(each => each.id != @launcher and not is_errand(each))
  found = others.filter(each => not @is_left_by_cancel(each) and not @was_bypassed(each))
  launcher = @roster.get(@launcher)
  if @losers.has_name(launcher) { return found + [launcher] }

  // If it collected a child, that may have been the real program, and its own status says nothing.
  is_alone = others.is_empty() and not launcher.may_have_reaped
  if is_alone and @rules.trusts_lone_launcher() { return [launcher] }

  // Nor does the status of a helper that's all that is left, unless a helper is what was launched.
  has_only_helpers = found.all(each => each.signs.is_helper and not each.signs.is_named)
  if has_only_helpers and not launcher.signs.is_helper { [] } else { found }
}

// It was run and collected by another process of the launch, as a script's commands are.
fn is_errand(process: Member) -> Bool {
  not process.is_running() and process.depth > 0 and not process.signs.is_named
}

// The group's signal killed it before the launcher, and the job beneath it has taken a place.
fn Succession.was_bypassed(self, process: Member) -> Bool {
  kind = relay.as_passed_on(@cancelled_by else return false)
  is_victim = process.ending is some(:killed(_)) and @groups.has_reached(process.id, kind)
  if not is_victim or @on_record.has(process.id) { return false }
  beneath = @groups.reached_beneath(process.id, kind, _ => true)
  @interrupted.any(id => {
    @roster.get(id).parent is some(parent) and (parent == process.id or beneath.has(parent))
  })
}

fn Succession.heirs(self, departed: [Member]) -> List<Member> {
  proved require @stage.role is not :launcher
  proved require every each in departed { @roster.members.get(each.id) == each }
  claim every gone in departed {
    every _, each in @roster.members { not @may_succeed(each, gone.id) or result.has(each) }
  }

  claim every each in result {
    @roster.members.get(each.id) == each and @is_rival(each) and each.id != @launcher
  }

  // What a failed program leaves behind is debris, and waiting for that would hide the failure.
  if departed.all(each => each.has_failed()) { return [] }

  // One that ends after it's sent SIGTERM is taken to have obeyed, and not to have handed over.
  was_stopped = departed.all(each => each.has_failed() or @has_told_to_stop(each.id))
  @roster.members.values().filter(each => @may_inherit(each, was_stopped))
}

fn Succession.may_inherit(self, process: Member, was_stopped: Bool) -> Bool {
  is_next = if @on_record.has(process.id) {
    @is_due_a_turn(process, was_stopped)
  } else {
    process.depth == 0
  }

  needs_hint = process.signs.is_helper or was_stopped or @losers.outcasts.has(process.id)
  is_next
    and process.id != @launcher
    and not @losers.has_passed_over(process.id)
    and (@losers.has_name(process) or not needs_hint)
}

fn Succession.is_due_a_turn(self, process: Member, was_stopped: Bool) -> Bool {
  id = process.id
  if not process.is_running() or not @late_workers.has(id) or @stage.awaited.has(id) {
    return false
  }

  if process.depth == 0 { return true }

  // A supervisor goes before a guess, since it may be restarting the older one.
  not was_stopped and (@losers.has_name(process) or @supervisors().is_empty())
}

fn Succession.supervisors(self) -> List<Id> {
  claim every id in result { @roster.is_running(id) }
  claim not (result.is_empty() and @has_a_supervisor())

  beneath = @stage.awaited + @answerable + @holders() + @future_supervisors.keys()
  elders = Set.of(beneath.map(id => @roster.get(id).elder))
  running = @roster.running().map(each => each.id)

  // Without these steps, the second claim needs a long search.
  prove every id: Id { not @roster.is_running(id) or running.has(id) }
  prove every id in @answerable {
    @roster.members.get(id) is some(each) and elders.has(each.elder)
  }

  running.filter(id => elders.has(id))
}

fn Succession.elect(
  edit self,
  now: Duration,
  candidates: [Member],
  lines: Map<Id, Id>,
  alongside: [Id],
) {
  require not candidates.is_empty()
  proved require every each in candidates { @weighed(each.id) == each }
  claim @has_placed_all(candidates, lines)

  // A failure counts too, if it came before the choice.
  claim every each in candidates {
    if each.has_failed() and not candidates.any(rival => weighing.beats(rival, each)) {
      @answerable.has(each.id)
    }
  }

  // Nobody's open files hide one, unless SIGTERM caused it.
  claim every each in candidates {
    if each.has_failed() and each.ending != :killed(15) {
      @answerable.has(each.id)
        or candidates.any(rival => weighing.outweighs_without_files(rival, each))
    }
  }

  claim @stage.role is :program(_)
  claim candidates.any(each => @stage.awaited.has(each.id) and not @settled.has(each.id))
  claim every id in alongside { @stage.awaited.has(id) }
  claim every id in @stage.awaited {
    @losers.lost_names.has(id) == (old @losers.lost_names).has(id)
  }

  claim every id in @stage.awaited { alongside.has(id) or candidates.any(each => each.id == id) }
  claim every id in @settled { (old @settled).has(id) }
  claim every id in old @answerable { @answerable.has(id) }
  claim every id in @answerable { (old @answerable).has(id) or @stage.awaited.has(id) }
  claim every id: Id {
    (old self).counts(id) or not @counts(id) or candidates.any(each => each.id == id)
  }

  claim every id in old @late_workers {
    @late_workers.has(id) or (not @is_named(id) and @awaits_the_name())
  }

  everyone = @roster.members.map((_, each) => @losers.as_weighed(each))
  choice = weighing.choose(candidates, lines, everyone)
  @appoint(now, choice.picked, choice.reason, alongside, choice.undecided)
  prove @stage.awaited.has(choice.picked[0].id) and candidates.has(choice.picked[0])
  @list_late_workers(choice.late.map(each => each.id))
  @note_lost_names(candidates, choice.undecided)
}

// The `undecided` haven't won, but may yet follow a winner.
fn Succession.appoint(
  edit self,
  now: Duration,
  winners: [Member],
  reason: Reason,
  alongside: [Id],
  undecided: Set<Id>,
) {
  claim every id: Id {
    @stage.awaited.has(id) == (alongside.has(id) or winners.any(each => each.id == id))
  }

  claim every id: Id {
    @answerable.has(id) == ((old @answerable).has(id) or winners.any(each => each.id == id))
  }

  claim @stage.role == :program(reason)
  claim every id: Id {
    @settled.has(id) == ((old @settled).has(id) and not winners.any(each => each.id == id))
  }

  claim every id in @late_workers { (old @late_workers).has(id) }
  claim every id in old @late_workers {
    @late_workers.has(id) or (not @is_named(id) and winners.all(each => @losers.has_name(each)))
  }

  // Only a hint can rule out a late worker.
  if @rules_out_the_unnamed(winners) {
    @late_workers.retain(id => @losers.has_name(@roster.get(id)))
  }

  @pass_over_rivals(undecided)
  ids = winners.map(each => each.id).sorted()
  awaited = alongside.filter(id => not ids.has(id)) + ids
  @begin(Stage { role: :program(reason), began: now, awaited })
  @answerable += ids
  hinted = winners.filter(each => reason is :pid_file or @losers.has_name(each))
  @hinted.extend(hinted.map(each => each.id))

  // The launcher may be picked after it has ended, and then it too may have a successor.
  @settled.retain(id => not ids.has(id))
}
