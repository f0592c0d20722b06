// The words that the succession's claims use. None of this is built.
part of succession

spec fn Succession.awaits_its_programs(self) -> Bool {
  every id in @answerable { not @roster.is_running(id) or @stage.awaited.has(id) }
}

spec fn Succession.has_recorded(self, survey: Survey, earlier: Roster) -> Bool {
  (every id, _ in @roster.members {
    earlier.members.has(id) or survey.members.any(seen => seen.id == id)
  })
    and (every id, each in @roster.members {
      if each.ending is some(how) and how is not :unknown {
        earlier.ending_of(id) == how
          or survey.members.any(seen => seen.id == id and seen.ending == how)
      }
    })
    and every at, seen in survey.members {
      if roster.is_last_sighting(survey.members, at) and seen.is_running() and not seen.is_exiting {
        @roster.is_running(seen.id)
      }
    }
}

// It has reacted to its last survey.
pub spec fn Succession.is_up_to_date(self) -> Bool {
  @awaits_its_programs() and every id in @settled { not @roster.is_running(id) }
}

// It's awaited and has ended, and its successors are yet to be looked for.
spec fn Succession.has_departed(self, id: Id) -> Bool {
  @stage.awaited.has(id) and @roster.ending_of(id) is not none and not @settled.has(id)
}

// Since `earlier`, the pid files have named others, or the expected name has overturned a guess.
spec fn Succession.has_overruled(self, id: Id, earlier: Succession) -> Bool {
  was_guess = earlier.stage.role is not :program(_) or not earlier.hinted.has(id)
  @followed_holders != earlier.followed_holders or (was_guess and @follows_the_name())
}

// Since `earlier`, the pid files have named others, or another has the expected name and it hasn't.
spec fn Succession.has_ruled_out(self, id: Id, earlier: Succession) -> Bool {
  @followed_holders != earlier.followed_holders or (not @is_named(id) and @awaits_the_name())
}

spec fn Succession.has_followed_a_hint(self, earlier: Succession) -> Bool {
  @followed_holders != earlier.followed_holders or (not earlier.is_sure() and @follows_the_name())
}

spec fn Succession.has_kept_sure_failures(self, earlier: Succession) -> Bool {
  @followed_holders != earlier.followed_holders or every id in earlier.answerable {
    has_failed = @roster.ending_of(id) is some(how) and how.is_failure()
    @answerable.has(id) or not has_failed or not earlier.hinted.has(id)
  }
}

// A hint pointed to everyone that's awaited.
spec fn Succession.is_sure(self) -> Bool {
  @stage.role is :program(_)
    and not @stage.awaited.is_empty()
    and @stage.awaited.all(id => @hinted.has(id))
}

// The signal is recorded if one has killed the launcher since `earlier`, and only if one has.
spec fn Succession.has_noted_cancellation(self, earlier: Succession) -> Bool {
  launcher = @roster.members.get(@launcher) else return @cancelled_by == earlier.cancelled_by
  is_news = earlier.roster.ending_of(@launcher) is none
  (@cancelled_by == earlier.cancelled_by
      or (@cancelled_by is some(kind) and earlier.relay.has_killed(launcher, kind)))
    and every kind: SignalKind {
      not (is_news and earlier.relay.has_killed(launcher, kind)) or @cancelled_by == kind
    }
}

spec fn Succession.is_cancellation(self, how: Ending) -> Bool {
  @cancelled_by is some(kind) and how is :killed(number) and number == kind.number
}

spec fn Succession.counts(self, id: Id) -> Bool { @answerable.has(id) or @late_workers.has(id) }

// A hint points to it, or else there are no hints and nothing else could have been the program.
spec fn Succession.may_trust_launcher(self) -> Bool {
  if @is_pointed_to(@launcher) { return true }
  if @rules.expects_name or not @rules.pid_file_names.is_empty() { return false }
  @rules.sees_every_orphan and every id, each in @roster.members {
    if id == @launcher {
      not each.may_have_reaped
    } else {
      not each.is_running() and each.depth > 0
    }
  }
}

spec fn Succession.follows_the_name(self) -> Bool {
  (any id in @stage.awaited { @is_named(id) and @roster.is_running(id) })
    and every id in @stage.awaited {
      has_fresh_name = @is_named(id) and not @losers.lost_names.has(id)
      (has_fresh_name or @interrupted.has(id)) and @roster.is_running(id)
    }
}

spec fn Succession.awaits_the_name(self) -> Bool {
  any id in @stage.awaited { @is_named(id) }
}

spec fn Succession.is_pointed_to(self, id: Id) -> Bool {
  @is_named(id) or @pid_files.any(file => file.holder == id)
}

spec fn Succession.is_named(self, id: Id) -> Bool {
  @roster.members.get(id) is some(each)
    and each.signs.is_named
    and not @losers.ignored_names.has(id)
}

spec fn Succession.weighed(self, id: Id) -> Member? {
  @losers.as_weighed(try @roster.members.get(id))
}

// No name has come to be ignored since `earlier`, and the launcher's is as it was.
spec fn Succession.has_only_given_names_back(self, earlier: Succession) -> Bool {
  (every id in @losers.ignored_names { earlier.losers.ignored_names.has(id) })
    and @losers.ignored_names.has(@launcher) == earlier.losers.ignored_names.has(@launcher)
}

// It's a new orphan with the expected name, which it hasn't lost with at the top of the tree. A
// program that the name picked is running, and no pid file names one.
spec fn Succession.is_new_named_worker(self, id: Id) -> Bool {
  orphan = @roster.members.get(id) else return false
  is_left = orphan.depth == 0 and not (orphan.parent is some(parent) and @roster.is_running(parent))
  is_left
    and not @on_record.has(id)
    and not @losers.defeats.has(id)
    and orphan.signs.is_named
    and (@is_named(id) or @losers.lost_names.get(id) is some(:ignored_until_orphaned))
    and @pid_files.all(file => file.holder is none)
    and any program in @stage.awaited { @hinted.has(program) and @roster.is_running(program) }
}

spec fn Succession.awaits_the_holders(self) -> Bool {
  every file in @pid_files {
    if file.holder is some(id) and @roster.is_running(id) { @answerable.has(id) }
  }
}

spec fn Succession.may_hand_over(self, id: Id) -> Bool {
  @roster.members.get(id) is some(each) and (@stage.role is :launcher or not each.has_failed())
}

// It's running, and nothing but a rival can keep it from being picked at the next vacancy.
spec fn Succession.is_eligible(self, process: Member) -> Bool {
  id = process.id
  is_wanted = @losers.has_name(process) or not process.signs.is_helper
  if not process.is_running() or id == @launcher or not is_wanted { return false }
  if @stage.role is :launcher {
    return not (process.depth == 0 and process.parent is some(parent) and @interrupted.has(parent))
  }

  is_new = not @on_record.has(id) or (@late_workers.has(id) and not @stage.awaited.has(id))
  has_lost = @losers.defeats.has(id) or (@losers.outcasts.has(id) and not @losers.has_name(process))
  is_new and process.depth == 0 and not has_lost
}

// It's eligible to follow that one. A program that was sent SIGTERM may have obeyed instead.
spec fn Succession.may_succeed(self, process: Member, id: Id) -> Bool {
  was_stopped = @relay.was_sent(id, :term) or @groups.has_reached(id, :term)
  @is_eligible(process)
    and @may_hand_over(id)
    and (@stage.role is :launcher or @losers.has_name(process) or not was_stopped)
}

spec fn Succession.may_fill_vacancy(self, process: Member) -> Bool {
  any id in @stage.awaited { @has_departed(id) and @may_succeed(process, id) }
}

// Only these can stand in the way of one that's eligible. No name is lost before the first choice.
spec fn Succession.is_rival(self, process: Member) -> Bool {
  id = process.id
  if @stage.role is :launcher {
    return process.signs.is_named
      or (id != @launcher and (process.is_running() or process.depth == 0))
  }

  is_due = process.is_running() and @late_workers.has(id) and not @stage.awaited.has(id)
  not @losers.defeats.has(id) and (is_due or (not @on_record.has(id) and process.depth == 0))
}

// The child of one awaited program never stands in the way of another's.
spec fn Succession.may_push_out(self, rival: Member, process: Member) -> Bool {
  are_apart =
    @awaited_parent(process) is some(own) and @awaited_parent(rival) is some(other) and own != other
  @is_rival(rival) and not are_apart
}

// The awaited process that it was last seen directly beneath, if it has no part of its own yet.
spec fn Succession.awaited_parent(self, process: Member) -> Id? {
  parent = try process.parent
  is_new = @stage.role is not :launcher and not @on_record.has(process.id)
  is_awaited =
    @stage.awaited.has(parent) and @roster.members.has(parent) and not @settled.has(parent)
  if is_new and is_awaited { parent } else { none }
}

spec fn Succession.puts_children_in_their_lines(
  self,
  candidates: [Member],
  lines: Map<Id, Id>,
) -> Bool {
  every each in candidates {
    if @awaited_parent(each) is some(parent) { lines.get(each.id) == parent }
  }
}

// The settling time is over for all that have departed.
spec fn Succession.is_choice_due(self, now: Duration) -> Bool {
  every id in @stage.awaited {
    not @has_departed(id) or @roster.ended_before(id, now - @rules.settle)
  }
}

spec fn Succession.is_waiting(self) -> Bool {
  any id in @stage.awaited { @roster.is_running(id) or @has_departed(id) }
}

// A process is running that was last seen at the top of the tree above one of the programs.
spec fn Succession.has_a_supervisor(self) -> Bool {
  any id in @answerable {
    @roster.members.get(id) is some(each) and @roster.is_running(each.elder)
  }
}
