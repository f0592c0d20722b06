// Decides who is awaited, from the launcher to the last of its successors. It's given one look at
// the launch after another, and never touches the system itself. This file has its state and the
// steps of a look, and each part has the rules on one subject.
part conclusion
part debris
part election
part forgetting
part forwarding
part go_betweens
part helpers
part late_workers
part lines
part rivals
part succession_terms
part time_limit

import unix { SignalKind }
import ./ending { Ending, Outcome }
import ./groups { Groups }
import ./losers { Losers }
import ./member { Member }
import ./pid_file { PidFile, Reading }
import ./process { Id }
import ./relay { Delivery, Forwarded, Relay }
import ./roster { Roster }
import ./weighing { Reason }

pub data Rules {
  // How long a successor has to appear, and to show its signs, after an awaited process ends.
  settle: Duration,
  // If this is false, an orphan that has shed its marker and its pipe goes unnoticed.
  sees_every_orphan: Bool = true,
  expects_name: Bool = false,
  pid_file_names: List<Text> = [],
  // When the time limit passes.
  deadline: Duration? = none,
  // Whether a signal for an awaited process goes to the rest of its process group too.
  signals_groups: Bool = false,
}

// Whether a launcher that had no children can be taken for the program itself.
fn Rules.trusts_lone_launcher(self) -> Bool {
  @sees_every_orphan and not @expects_name and @pid_file_names.is_empty()
}

// A supervisor is an ancestor that has outlived the program. It's awaited because it may start
// another, but its own status says nothing about the work.
pub type Role = launcher | program(Reason) | supervisor

// A stretch of time in which the same processes are awaited. The launcher's lasts until the first
// choice, so any that take its place are added to it.
pub data Stage {
  role: Role,
  began: Duration,
  awaited: List<Id>,
  // Those that became late workers in it.
  late_workers: List<Id> = [],
  // How many of those awaited only stand in for a supervisor, so that their endings don't count.
  uncounted: Size = 0,
}

pub fn Stage.is_tie(self) -> Bool { @role is :program(_) and @awaited.size - @uncounted > 1 }

// One look at the launch, with a reading for each pid file.
pub data Survey { now: Duration, members: List<Member>, readings: List<Reading> = [] }

pub type Succession {
  rules: Rules,
  pub readonly launcher: Id,
  pub readonly roster: Roster = Roster.new(),
  pub readonly pid_files: List<PidFile>,
  pub readonly stage: Stage,
  pub readonly past_stages: List<Stage> = [],
  // The programs that answer for the work. A go-between comes after those that took its place.
  pub readonly answerable: List<Id> = [],
  // Those that lost by age alone or turned up with the program's name, and their successors that
  // ended before anyone weighed them. Their endings count too, even if their turn never comes.
  pub readonly late_workers: List<Id> = [],
  // For each process that took the place of a go-between, that go-between.
  pub readonly replaced: Map<Id, Id> = Map(),
  pub readonly has_timed_out: Bool = false,
  // The forwarded signal that killed the launcher, if one did.
  cancelled_by: SignalKind? = none,
  // Those that took the launcher's place then, or the place of one of these. No hint unseats them.
  interrupted: Set<Id> = Set(),
  // Every process that has been awaited, or has been a late worker.
  on_record: Set<Id>,
  // Those of them that were picked by the user's hints, and not by a guess.
  hinted: Set<Id> = Set(),
  // Those of them that have ended, and whose successors were looked for after the settling time.
  settled: Set<Id> = Set(),
  pub readonly losers: Losers = Losers.new(),
  // Those that are helpers because they were seen beneath one.
  helpers_descendants: Set<Id> = Set(),
  // With `--group`, the programs' ancestors. One is only a supervisor once it has outlived the
  // program, but a signal can reach it before that.
  future_supervisors: Set<Id> = Set(),
  // For each successor, the line that it was picked from.
  lines: Map<Id, Id> = Map(),
  // Who the pid files named when they were last obeyed.
  followed_holders: List<Id> = [],
  // Who was awaited, or handing over, when signals were last sent.
  served: List<Id>,
  relay: Relay = Relay.new(),
  groups: Groups = Groups.new(),
}
  // A pid file's holder is a process that a survey has shown.
  claim every file in @pid_files {
    if file.holder is some(id) { @roster.members.has(id) }
  }

  // A file that has had a holder always has one.
  claim @followed_holders.is_empty() or @pid_files.any(file => file.holder is not none)

  // Whoever matters is on record, and so is never forgotten.
  claim @on_record.has(@launcher)
  claim every id in @stage.awaited { @on_record.has(id) }
  claim every id in @answerable { @on_record.has(id) }
  claim every id in @late_workers { @on_record.has(id) }
  claim every id, go_between in @replaced { @on_record.has(id) and @on_record.has(go_between) }

// The first survey has to include the launcher.
pub fn Succession.new(rules: Rules, launcher: Id) -> Succession {
  claim result.roster.members.is_empty()

  stage = Stage { role: :launcher, began: launcher.started(), awaited: [launcher] }
  pid_files = rules.pid_file_names.map(name => PidFile.new(name))
  Succession {
    rules,
    launcher,
    pid_files,
    stage,
    on_record: Set.of([launcher]),
    served: [launcher],
  }
}

// Takes in a survey, and returns how the work ended if there's nothing more to wait for.
pub fn Succession.advance(edit self, survey: Survey) -> Ending? {
  claim if result is not none {
    every id in @stage.awaited { not @roster.get(id).is_running() }
  }

  claim if result is some(how) and how is not :unknown {
    @is_cancellation(how) or any id in @answerable + @late_workers { @roster.get(id).ending == how }
  }

  claim if result is some(:exited(0)) {
    every id in @answerable { @roster.get(id).has_succeeded() }
  }

  claim if result is some(how) {
    every id in @answerable {
      if @roster.ending_of(id) is some(own) and own.is_failure() { how.is_failure() }
    }
  }

  // No late worker's failure is lost, and a success never covers for its unknown ending.
  claim if result is some(how) {
    every id in @late_workers {
      if @roster.get(id).has_failed() { how.is_failure() }
    }
  }

  claim if result is some(:exited(0)) {
    every id in @late_workers { @roster.get(id).ending is none | some(:exited(0)) }
  }

  // It's never a success once one of the wrapper's signals has killed the launcher.
  claim @has_noted_cancellation(old self)
  claim @cancelled_by is none or result is not some(:exited(0))

  // It's never a success unless each pid file has named a process of the launch.
  claim if result is some(:exited(0)) {
    every file in @pid_files { file.holder is some(id) and @roster.members.has(id) }
  }

  // A program is awaited for as long as it runs, and only a hint ends the wait for anyone early.
  claim @is_up_to_date()
  claim every id in old @stage.awaited {
    if @roster.is_running(id) { @stage.awaited.has(id) or @has_overruled(id, old self) }
  }

  // The wait doesn't go on for nobody.
  claim (result is none) == (@is_waiting() or not @due_a_signal(survey.now).is_empty())

  // It doesn't end while a successor runs, unless what came before that has failed or was stopped.
  claim every id in @stage.awaited {
    if result is not none and not (old @settled).has(id) {
      every _, each in @roster.members { not @may_succeed(each, id) }
    }
  }

  // Nor does it end while anything that may restart one of the programs runs.
  claim if result is not none and any id in @stage.awaited { not (old @settled).has(id) } {
    not @has_a_supervisor()
  }

  // When the pid files name others, all of those are awaited.
  claim if old @stage.role is not :launcher and not @relay.is_stopping {
    @followed_holders == @holders()
  }

  claim @followed_holders == old @followed_holders
    or (@followed_holders == @holders() and @awaits_the_holders())

  // A late worker stays on the list until a hint rules it out.
  claim every id in old @late_workers { @late_workers.has(id) or @has_ruled_out(id, old self) }

  // The launcher's status only comes to count if it's the program itself.
  claim (old self).counts(@launcher) or not @counts(@launcher) or @may_trust_launcher()

  // A failure or an unknown ending goes on counting, unless a hint points to another program.
  claim every id in old @answerable {
    @answerable.has(id) or @roster.ending_of(id) == :exited(0) or @has_followed_a_hint(old self)
  }

  // If a hint pointed to the one that failed, only the pid files can do that.
  claim @has_kept_sure_failures(old self)

  // No process and no status is made up, and nobody that the survey shows running has ended.
  claim @has_recorded(survey, old @roster)

  // The job beneath a go-between takes its place, and is owed the signal that killed it.
  claim @has_passed_signals_on(old self)
  claim every id, each in @roster.members {
    if (old @roster).is_running(id) { @has_seen_past(each, old self) }
  }

  now = survey.now
  @take_in(survey)
  @note_cancellation(now)
  spec surveyed = self
  @react(now)
  spec reacted = self
  if @is_unsettled() { @fill_vacancy(now) } else { @forget_ended_before(now - @rules.settle) }
  prove every id, each in @roster.members { reacted.roster.members.get(id) == each }
  prove not reacted.follows_the_name() or @follows_the_name()

  // Without this step, the claim about supervisors needs a long search.
  prove if not @is_waiting() and any id in @stage.awaited { not (old @settled).has(id) } {
    reacted.is_unsettled()
  }

  proof passing_outlasts(old self, surveyed, reacted, self)
  prove every id, each in @roster.members {
    if (old @roster).is_running(id) { @has_seen_past(each, old self) }
  } by {
    if (old self).is_go_between(@losers.as_weighed(each), @pid_files) {
      prove surveyed.is_go_between(reacted.losers.as_weighed(each), @pid_files)
        and not surveyed.roster.ended_before(id, now)
      if reacted.has_replaced(id, surveyed) and @followed_holders == old @followed_holders {
        replacing_outlasts(id, old self, surveyed, reacted, self)
      }
    }
  }

  if @due_a_signal(now).is_empty() { @conclusion() } else { none }
}

fn Succession.take_in(edit self, survey: Survey) {
  claim @has_recorded(survey, old @roster)
  claim every id: Id {
    (old @roster).ending_of(id) is not none or not @roster.ended_before(id, survey.now)
  }

  @roster.update(survey.now, survey.members)
  @losers.begin_look()
  kin = @roster.members.keys()
  for at, reading in survey.readings { @pid_files[at].update(reading, survey.now, kin) }

  @helpers_descendants = @traced_helpers_descendants()
  @roster.mark_as_helpers(@helpers_descendants)
}

// Makes the changes that don't wait for a settling time.
fn Succession.react(edit self, now: Duration) {
  claim @has_only_given_names_back(old self)
  claim @awaits_its_programs()
  claim (@stage.role is :launcher) == (old @stage.role is :launcher)
  claim every id in @settled { (old @settled).has(id) and not @roster.is_running(id) }

  claim if @stage.role is :launcher {
    @followed_holders == old @followed_holders
  } else {
    @relay.is_stopping or @followed_holders == @holders()
  }

  claim @followed_holders == old @followed_holders
    or (@followed_holders == @holders() and @awaits_the_holders())

  claim every id in old @stage.awaited {
    if @roster.is_running(id) { @stage.awaited.has(id) or @has_overruled(id, old self) }
  }

  claim every id in old @answerable { @answerable.has(id) or @has_followed_a_hint(old self) }
  claim @has_kept_sure_failures(old self)
  claim every id in old @late_workers {
    @late_workers.has(id)
      or @followed_holders != old @followed_holders
      or (not @is_named(id) and @follows_the_name())
  }

  claim (old self).counts(@launcher) or not @counts(@launcher) or @is_pointed_to(@launcher)

  claim @has_passed_signals_on(old self)
  claim every id, each in @roster.members {
    if not @roster.ended_before(id, now) { @has_seen_past(each, old self) }
  }

  @take_back(now)
  suspects =
    @stage.awaited.filter(id => not @roster.ended_before(id, now)) + @killed_supervisors(now)
  @replace_go_betweens(now, suspects)
  if @stage.role is :launcher { return }
  prove if (old self).is_sure() {
    @stage.role is :program(_)
      and @stage.awaited.has((old @stage.awaited)[0])
      and @hinted.has((old @stage.awaited)[0])
  }

  spec placed = self
  @list_named_orphans()
  prove every id, each in @roster.members {
    was_go_between = (old self).is_go_between(@losers.as_weighed(each), @pid_files)
    if not @roster.ended_before(id, now) and was_go_between { @has_replaced(id, old self) }
  } by {
    prove (old self).is_go_between(placed.losers.as_weighed(each), @pid_files)
    prove placed.has_replaced(id, old self)
  }

  @list_early_successors()
  @pass_over_debris()
  @trace_outcasts()
  @reconsider(now)
}

fn Succession.note_cancellation(edit self, now: Duration) {
  claim @roster.members.get(@launcher) is some(seen) and every kind: SignalKind {
    if not @roster.ended_before(@launcher, now) and @relay.has_killed(seen, kind) {
      @cancelled_by == kind
    }
  }

  claim @cancelled_by == old @cancelled_by
    or (@cancelled_by is some(kind)
      and @roster.members.get(@launcher) is some(seen)
      and @relay.has_killed(seen, kind))

  if @roster.ended_before(@launcher, now) { return }
  if @relay.last_signals(@roster.get(@launcher)).first() is some(fatal) {
    @cancelled_by = fatal.kind
  }
}

// The stages in order, without the first `count` of them.
pub fn Succession.stages_from(self, count: Size) -> List<Stage> {
  if count > @past_stages.size { [] } else { @past_stages[count..] + [@stage] }
}

// The awaited processes that are still running.
pub fn Succession.incumbents(self) -> List<Id> {
  claim every id: Id {
    result.has(id) == (@stage.awaited.has(id) and @roster.is_running(id))
  }

  @stage.awaited.filter(id => @roster.get(id).is_running())
}

// Whether a successor may be about to be picked.
pub fn Succession.is_unsettled(self) -> Bool {
  claim result == @stage.awaited.any(id => @has_departed(id))

  not @departed().is_empty()
}

// The awaited processes that have ended, and may yet have successors.
fn Succession.departed(self) -> List<Member> {
  claim every each in result {
    @has_departed(each.id) and @roster.members.get(each.id) == each
  }

  claim every id in @stage.awaited {
    if @has_departed(id) { result.any(each => each.id == id) }
  }

  @roster.get_all(@stage.awaited)
    .filter(each => not each.is_running() and not @settled.has(each.id))
}

// A process that /proc hides is taken to have ended, but it may be seen running again.
fn Succession.take_back(edit self, now: Duration) {
  claim @awaits_its_programs()
  claim every id in old @stage.awaited { @stage.awaited.has(id) }
  claim every id in @settled { (old @settled).has(id) and not @roster.is_running(id) }
  claim @stage.role == old @stage.role
  claim every id in @stage.awaited { (old @stage.awaited).has(id) or @roster.is_running(id) }
  claim every id: Id { @on_record.has(id) == (old @on_record).has(id) }

  @settled.retain(id => not @roster.get(id).is_running())
  awaited = Set.of(@stage.awaited)
  returned = @answerable.filter(id => @roster.get(id).is_running() and not awaited.has(id))
  if returned.is_empty() { return }
  @begin(Stage { role: @stage.role, began: now, awaited: @stage.awaited + returned })
}

fn Succession.begin(edit self, take stage: Stage) {
  @on_record.extend(stage.awaited)
  stage.uncounted = stage.awaited.count(id => @replaced.has(id) and not @answerable.has(id))
  @past_stages.push(replace(edit @stage, stage))
}
