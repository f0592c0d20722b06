// Decides who is awaited, from the launcher to the last of its successors. It's given one look at
// the launch after another, and never touches the system itself.
import unix { SignalKind }
import ./ending { Ending }
import ./member { Member }
import ./pid_file { PidFile, Reading }
import ./process { Id }
import ./relay { Delivery, Relay }
import ./roster { Roster }
import ./weighing { Reason }

pub data Rules {
  // How long a successor has to appear, and to show its signs, after an awaited process ends.
  settle: Duration,
  // If this is false, an orphan that has shed its marker and its pipe goes unnoticed.
  sees_every_orphan: Bool = true,
  expects_name: Bool = false,
  pid_file_names: List<Text> = [],
}

// Whether a launcher that had no children can be taken for the program itself.
fn Rules.trusts_lone_launcher(self) -> Bool {
  @sees_every_orphan and not @expects_name and @pid_file_names.is_empty()
}

// A supervisor is an ancestor that has outlived the program. It's awaited because it may start
// another, but its own status says nothing about the work.
pub type Role = launcher | program(Reason) | supervisor

// A stretch of time in which the same processes are awaited.
pub data Stage {
  role: Role,
  began: Duration,
  awaited: List<Id>,
  // Those that became latecomers as it began.
  latecomers: List<Id> = [],
}

pub fn Stage.is_tie(self) -> Bool { @role is :program(_) and @awaited.size > 1 }

// Why the ending of the work is unknown.
pub table Doubt  | description: Str {
  no_program     | "no real program was found, and the launcher's status doesn't speak for one"
  unobserved     | "only the parent of the real program could see it"
  missed_program | "a pid file named a process that ended unseen"
  name_not_found | "no process had the expected name"
}

// One look at the launch, with a reading for each pid file.
pub data Survey { now: Duration, members: List<Member>, readings: List<Reading> = [] }

pub type Succession {
  rules: Rules,
  pub readonly launcher: Id,
  pub readonly roster: Roster = Roster.new(),
  pub readonly pid_files: List<PidFile>,
  pub readonly stage: Stage,
  pub readonly past_stages: List<Stage> = [],
  // The programs that answer for the work. A go-between comes after those that took its place.
  pub readonly answerable: List<Id> = [],
  // Those that lost by age alone. Their endings count too, even if their turn never comes.
  pub readonly latecomers: List<Id> = [],
  // For each process that took the place of a go-between, that go-between.
  pub readonly replaced: Map<Id, Id> = Map(),
  // Every process that has been awaited, or has been a latecomer.
  on_record: Set<Id>,
  // Those of them that were picked by the user's hints, and not by a guess.
  identified: Set<Id> = Set(),
  // Those of them that have ended, and whose successors have been looked for.
  spent: Set<Id> = Set(),
  // Those that lost to the program. They don't become its successors just by outliving it.
  passed_over: Set<Id> = Set(),
  // Who the pid files named when they were last obeyed.
  followed_holders: List<Id> = [],
  relay: Relay = Relay.new(),
}
  // A pid file's holder is a process that a survey has shown.
  claim every file in @pid_files {
    if file.holder is some(id) { @roster.members.has(id) }
  }

  // Whoever matters is on record, and so is never forgotten.
  claim @on_record.has(@launcher)
  claim every id in @stage.awaited { @on_record.has(id) }
  claim every id in @answerable { @on_record.has(id) }
  claim every id in @latecomers { @on_record.has(id) }
  claim every id, go_between in @replaced { @on_record.has(id) and @on_record.has(go_between) }

// The first survey has to include the launcher.
pub fn Succession.new(rules: Rules, launcher: Id) -> Succession {
  claim result.roster.members.is_empty()

  stage = Stage { role: :launcher, began: launcher.started(), awaited: [launcher] }
  pid_files = rules.pid_file_names.map(name => PidFile.new(name))
  Succession { rules, launcher, pid_files, stage, on_record: Set.of([launcher]) }
}

// Takes in a survey, and returns how the work ended if there's nothing more to wait for.
pub fn Succession.advance(edit self, survey: Survey) -> Ending? {
  claim if result is not none {
    every id in @stage.awaited { not @roster.get(id).is_running() }
  }

  claim if result is some(how) and how is not :unknown {
    any id in @answerable + @latecomers { @roster.get(id).ending == how }
  }

  claim if result is some(:exited(0)) {
    every id in @answerable { @roster.get(id).has_succeeded() }
  }

  // No late worker's failure is lost, and a success never covers for its unknown ending.
  claim if result is some(how) {
    every id in @latecomers {
      if @roster.get(id).has_failed() { how.is_failure() }
    }
  }

  claim if result is some(:exited(0)) {
    every id in @latecomers { @roster.get(id).ending is none | some(:exited(0)) }
  }

  // A program is awaited for as long as it runs, and only a hint ends the wait for anyone early.
  claim @awaits_its_programs()
  claim every id in old @stage.awaited {
    if @roster.is_running(id) { @stage.awaited.has(id) or @has_overruled(id, old self) }
  }

  // The wait doesn't go on for nobody.
  claim (result is none) == @is_waiting()

  // It doesn't end while a successor runs, unless what came before that has failed.
  claim if result is not none
      and any id in @stage.awaited { not (old @spent).has(id) and @may_hand_over(id) } {
    every _, each in @roster.members { not @is_in_line(each) }
  }

  // When the pid files name others, all of those are awaited.
  claim if old @stage.role is not :launcher and not @relay.is_stopping {
    @followed_holders == @holders()
  }

  claim @followed_holders == old @followed_holders or @awaits_the_holders()

  // A late worker stays on the list until a hint rules it out.
  claim every id in old @latecomers { @latecomers.has(id) or @has_ruled_out(id, old self) }
  claim @followed_holders == old @followed_holders or @followed_holders == @holders()

  // The launcher's status only comes to count if it's the program itself.
  claim (old self).counts(@launcher) or not @counts(@launcher) or @may_trust_launcher()

  // A failure or an unknown ending goes on counting, unless a hint points to another program.
  claim every id in old @answerable {
    @answerable.has(id) or @roster.ending_of(id) == :exited(0) or @has_followed_a_hint(old self)
  }

  // No process and no status is made up, and nobody that the survey shows running has ended.
  claim every id, _ in @roster.members {
    (old @roster.members).has(id) or survey.members.any(seen => seen.id == id)
  }

  claim every id, each in @roster.members {
    if each.ending is some(how) and how is not :unknown {
      (old @roster).ending_of(id) == how
        or survey.members.any(seen => seen.id == id and seen.ending == how)
    }
  }

  claim every at, seen in survey.members {
    if roster.is_last_sighting(survey.members, at) and seen.is_running() and not seen.is_exiting {
      @roster.is_running(seen.id)
    }
  }

  // The job beneath a go-between takes its place, and is owed the signal that killed it.
  claim @has_passed_signals_on(old self)
  claim every id, each in @roster.members {
    if (old @roster).is_running(id) and (old self).is_go_between(each) {
      @has_replaced(id, old self)
        or @followed_holders != old @followed_holders
        or @follows_the_name()
    }
  }

  now = survey.now
  @take_in(survey)
  spec surveyed = self
  @react(now)
  spec reacted = self
  if @is_unsettled() { @fill_vacancy(now) } else { @forget_ended_before(now - @rules.settle) }
  prove every id in reacted.on_record { @roster.ending_of(id) == reacted.roster.ending_of(id) }
  prove every id, each in @roster.members { reacted.roster.members.get(id) == each }
  prove not reacted.follows_the_name() or @follows_the_name()
  proof passing_outlasts(old self, surveyed, reacted, self)
  prove every id, each in @roster.members {
    if (old @roster).is_running(id) and (old self).is_go_between(each) {
      @has_replaced(id, old self)
        or @followed_holders != old @followed_holders
        or @follows_the_name()
    }
  } by {
    prove surveyed.is_go_between(each) and not surveyed.roster.ended_before(id, now)
    if reacted.has_replaced(id, surveyed) and @followed_holders == old @followed_holders {
      replacing_outlasts(id, old self, surveyed, reacted, self)
    }
  }

  @conclusion()
}

spec fn Succession.awaits_its_programs(self) -> Bool {
  every id in @answerable { not @roster.is_running(id) or @stage.awaited.has(id) }
}

// It's awaited and has ended, and its successors are yet to be looked for.
spec fn Succession.has_departed(self, id: Id) -> Bool {
  @stage.awaited.has(id) and @roster.ending_of(id) is not none and not @spent.has(id)
}

// Since `earlier`, the pid files have named others, or the expected name has overturned a guess.
spec fn Succession.has_overruled(self, id: Id, earlier: Succession) -> Bool {
  was_guess = earlier.stage.role is not :program(_) or not earlier.identified.has(id)
  @followed_holders != earlier.followed_holders or (was_guess and @follows_the_name())
}

// Since `earlier`, the pid files have named others, or another has the expected name and it hasn't.
spec fn Succession.has_ruled_out(self, id: Id, earlier: Succession) -> Bool {
  @followed_holders != earlier.followed_holders or (not @is_named(id) and @awaits_the_name())
}

spec fn Succession.has_followed_a_hint(self, earlier: Succession) -> Bool {
  @followed_holders != earlier.followed_holders or (not earlier.is_sure() and @follows_the_name())
}

// A hint pointed to everyone that's awaited.
spec fn Succession.is_sure(self) -> Bool {
  @stage.role is :program(_)
    and not @stage.awaited.is_empty()
    and @stage.awaited.all(id => @identified.has(id))
}

spec fn Succession.counts(self, id: Id) -> Bool { @answerable.has(id) or @latecomers.has(id) }

// A hint points to it, or else there are no hints and nothing else could have been the program.
spec fn Succession.may_trust_launcher(self) -> Bool {
  if @is_hinted_at(@launcher) { return true }
  if @rules.expects_name or not @rules.pid_file_names.is_empty() { return false }
  @rules.sees_every_orphan and every id, each in @roster.members {
    if id == @launcher {
      not each.may_have_reaped
    } else {
      not each.is_running() and each.depth > 0
    }
  }
}

spec fn Succession.follows_the_name(self) -> Bool {
  not @stage.awaited.is_empty()
    and every id in @stage.awaited { @is_named(id) and @roster.is_running(id) }
}

spec fn Succession.awaits_the_name(self) -> Bool {
  any id in @stage.awaited { @is_named(id) }
}

spec fn Succession.is_hinted_at(self, id: Id) -> Bool {
  @is_named(id) or @pid_files.any(file => file.holder == id)
}

spec fn Succession.is_named(self, id: Id) -> Bool {
  @roster.members.get(id) is some(each) and each.signs.is_named
}

spec fn Succession.awaits_the_holders(self) -> Bool {
  every file in @pid_files {
    if file.holder is some(id) and @roster.is_running(id) { @answerable.has(id) }
  }
}

spec fn Succession.may_hand_over(self, id: Id) -> Bool {
  @roster.members.get(id) is some(each) and (@stage.role is :launcher or not each.has_failed())
}

// It's running, and nothing but a rival can keep it from being picked at the next vacancy.
spec fn Succession.is_in_line(self, process: Member) -> Bool {
  id = process.id
  is_wanted = process.signs.is_named or not process.signs.is_helper
  if not process.is_running() or id == @launcher or not is_wanted { return false }
  if @stage.role is :launcher { return true }
  is_new = not @on_record.has(id) or (@latecomers.has(id) and not @stage.awaited.has(id))
  is_new
    and process.depth == 0
    and not @passed_over.has(id)
    and (process.signs.is_named or not @relay.is_stopping)
}

// Only these can stand in the way of one that's in line.
spec fn Succession.is_rival(self, process: Member) -> Bool {
  id = process.id
  if @stage.role is :launcher {
    return process.signs.is_named
      or (id != @launcher and (process.is_running() or process.depth == 0))
  }

  is_due = process.is_running() and @latecomers.has(id) and not @stage.awaited.has(id)
  not @passed_over.has(id) and (is_due or (not @on_record.has(id) and process.depth == 0))
}

// The settling time is over for all that have departed, and one of them may have a successor.
spec fn Succession.is_choice_due(self, now: Duration) -> Bool {
  departed = @stage.awaited.filter(id => @has_departed(id))
  departed.all(id => @roster.ended_before(id, now - @rules.settle))
    and departed.any(id => @may_hand_over(id))
}

spec fn Succession.is_waiting(self) -> Bool {
  any id in @stage.awaited { @roster.is_running(id) or @has_departed(id) }
}

fn Succession.take_in(edit self, survey: Survey) {
  claim every id: Id {
    not (old @roster).is_running(id) or not @roster.ended_before(id, survey.now)
  }

  @roster.update(survey.now, survey.members)
  kin = @roster.members.keys()
  for at, reading in survey.readings {
    invariant every file in @pid_files {
      if file.holder is some(id) { @roster.members.has(id) }
    }

    @pid_files[at].update(reading, survey.now, kin)
  }
}

// Makes the changes that don't wait for a settling time.
fn Succession.react(edit self, now: Duration) {
  claim @awaits_its_programs()
  claim (@stage.role is :launcher) == (old @stage.role is :launcher)
  claim every id in @spent { (old @spent).has(id) }

  claim if @stage.role is :launcher {
    @followed_holders == old @followed_holders
  } else {
    @relay.is_stopping or @followed_holders == @holders()
  }

  claim @followed_holders == old @followed_holders
    or (@followed_holders == @holders() and @awaits_the_holders())

  claim every id in old @stage.awaited {
    if @roster.is_running(id) { @stage.awaited.has(id) or @has_overruled(id, old self) }
  }

  claim every id in old @answerable { @answerable.has(id) or @has_followed_a_hint(old self) }
  claim every id in old @latecomers {
    @latecomers.has(id)
      or @followed_holders != old @followed_holders
      or (not @is_named(id) and @follows_the_name())
  }

  claim (old self).counts(@launcher) or not @counts(@launcher) or @is_hinted_at(@launcher)

  claim @has_passed_signals_on(old self)
  claim every id, each in @roster.members {
    if not @roster.ended_before(id, now) and (old self).is_go_between(each) {
      @has_replaced(id, old self)
        or @followed_holders != old @followed_holders
        or @follows_the_name()
    }
  }

  @take_back(now)
  if @stage.role is :launcher { return }
  @replace_go_betweens(now, @stage.awaited.filter(id => not @roster.ended_before(id, now)))
  prove if (old self).is_sure() {
    @stage.role is :program(_)
      and @stage.awaited.has((old @stage.awaited)[0])
      and @identified.has((old @stage.awaited)[0])
  }

  @reconsider(now)
}

// After SIGTERM, a program that ends is taken to have obeyed, and not to have handed over.
pub fn Succession.receive(edit self, kind: SignalKind) {
  claim every to: Id {
    not relay.is_forwarded(kind) or @relay.times_due(to, kind) > 0
  }

  @relay.receive(kind)
}

// The signals to send after the survey at `now`.
pub fn Succession.deliveries(edit self, now: Duration) -> List<Delivery> {
  claim every delivery in result {
    @stage.awaited.has(delivery.to) and @roster.is_running(delivery.to)
  }

  claim every to in @stage.awaited {
    every kind: SignalKind {
      if @roster.is_running(to) {
        result.count_of(Delivery { to, kind }) == (old @relay).times_due(to, kind)
          and @relay.times_due(to, kind) == 0
      }
    }
  }

  @relay.deliveries(@incumbents(), now)
}

// The stages in order, without the first `count` of them.
pub fn Succession.stages_from(self, count: Size) -> List<Stage> {
  if count > @past_stages.size { [] } else { @past_stages[count..] + [@stage] }
}

// The awaited processes that are still running.
pub fn Succession.incumbents(self) -> List<Id> {
  claim every id: Id {
    result.has(id) == (@stage.awaited.has(id) and @roster.is_running(id))
  }

  @stage.awaited.filter(id => @roster.get(id).is_running())
}

// Whether a successor may be about to be picked.
pub fn Succession.is_unsettled(self) -> Bool {
  claim result == @stage.awaited.any(id => @has_departed(id))

  not @departed().is_empty()
}

// The awaited processes that have ended, and may yet have successors.
fn Succession.departed(self) -> List<Member> {
  claim every each in result {
    @has_departed(each.id) and @roster.members.get(each.id) == each
  }

  claim every id in @stage.awaited {
    if @has_departed(id) { result.any(each => each.id == id) }
  }

  @roster.get_all(@stage.awaited).filter(each => not each.is_running() and not @spent.has(each.id))
}

fn Succession.conclusion(self) -> Ending? {
  claim (result is none) == @is_waiting()
  claim result is none or every id in @stage.awaited { not @roster.get(id).is_running() }
  claim if result is some(how) and how is not :unknown {
    any id in @answerable + @latecomers { @roster.get(id).ending == how }
  }

  claim if result is some(how) {
    every id in @answerable + @latecomers {
      if @roster.members.get(id) is some(each) and each.ending is some(own) {
        (how.is_failure() or not own.is_failure()) and (own.is_success() or not how.is_success())
      }
    }
  }

  claim if result is some(:exited(0)) {
    every id in @answerable { @roster.get(id).has_succeeded() }
  }

  if not @incumbents().is_empty() or @is_unsettled() { return none }
  if @doubt() is none { @combined_ending() } else { :unknown }
}

fn Succession.combined_ending(self) -> Ending {
  ending.combine(@counted().map(id => @roster.get(id).ending else panic("it was awaited")))
}

// Those whose endings make up the ending of the work, oldest first.
fn Succession.counted(self) -> List<Id> {
  claim every id in result { @answerable.has(id) or @latecomers.has(id) }
  claim every id in @answerable { result.has(id) }
  claim every id in @latecomers { @roster.get(id).is_running() or result.has(id) }

  ended = @latecomers.filter(id => not @roster.get(id).is_running())
  (@answerable + ended).sorted_by(id => @seniority(id))
}

// A process that took the place of a go-between ranks as that one did.
fn Succession.seniority(self, id: Id) -> Id {
  var first = id
  while @replaced.get(first) is some(go_between) { first = go_between }
  first
}

// Ask this once `advance` has returned an ending.
pub fn Succession.doubt(self) -> Doubt? {
  if @counted().is_empty() { return :no_program }
  match @combined_ending() {
    :unknown => :unobserved
    :exited(0) if @pid_files.any(file => file.verdict is :never_seen(_)) => :missed_program
    :exited(0) if @rules.expects_name and @identified.is_empty() => :name_not_found
    else => none
  }
}

// A process that /proc hides is taken to have ended, but it may be seen running again.
fn Succession.take_back(edit self, now: Duration) {
  claim @awaits_its_programs()
  claim every id in old @stage.awaited { @stage.awaited.has(id) }
  claim every id in @spent { (old @spent).has(id) and not @roster.is_running(id) }
  claim @stage.role == old @stage.role
  claim every id in @stage.awaited { (old @stage.awaited).has(id) or @roster.is_running(id) }
  claim every id: Id { @on_record.has(id) == (old @on_record).has(id) }

  @spent.retain(id => not @roster.get(id).is_running())
  awaited = Set.of(@stage.awaited)
  returned = @answerable.filter(id => @roster.get(id).is_running() and not awaited.has(id))
  if returned.is_empty() { return }
  @begin(Stage { role: @stage.role, began: now, awaited: @stage.awaited + returned })
}

// It's an awaited guess with no parent in the launch, and one of the wrapper's signals killed it.
spec fn Succession.is_go_between(self, process: Member) -> Bool {
  is_guess = match @stage.role {
    :launcher => false
    :program(_) => not @identified.has(process.id) and not process.signs.is_named
    :supervisor => @identified.is_empty()
  }

  is_guess
    and @stage.awaited.has(process.id)
    and process.elder == process.id
    and any kind: SignalKind { @relay.has_killed(process, kind) }
}

spec fn is_orphan_of(job: Member, parent: Id) -> Bool {
  job.is_running() and job.parent == parent and job.depth == 0 and not job.signs.is_helper
}

// Each of its orphans that had no part in the succession before has taken its place.
spec fn Succession.has_replaced(self, go_between: Id, earlier: Succession) -> Bool {
  every id, job in @roster.members {
    if is_orphan_of(job, go_between) and not earlier.on_record.has(id) {
      @replaced.get(id) == go_between
        and @stage.awaited.has(id)
        and (@answerable.has(id) or not earlier.answerable.has(go_between))
    }
  }
}

// Each that has taken a place since `earlier` is owed the signal that killed its go-between. That's
// the only change to what anyone is owed.
spec fn Succession.has_passed_signals_on(self, earlier: Succession) -> Bool {
  @relay.has_only_passed_on_since(earlier.relay) and every id: Id {
    if @replaced.get(id) is some(go_between) and not earlier.replaced.has(id) {
      any kind: SignalKind {
        @roster.ending_of(go_between) == :killed(kind.number) and @relay.was_passed_on(id, kind)
      }
    } else {
      @replaced.get(id) == earlier.replaced.get(id) and every kind: SignalKind {
        @relay.was_passed_on(id, kind) == earlier.relay.was_passed_on(id, kind)
      }
    }
  }
}

// The go-betweens were replaced between `surveyed` and `reacted`, and nothing around that undoes
// it.
proof fn passing_outlasts(
  first: Succession,
  surveyed: Succession,
  reacted: Succession,
  last: Succession,
) {
  require identical(first.relay, surveyed.relay), identical(first.replaced, surveyed.replaced)
  require reacted.has_passed_signals_on(surveyed)
  require identical(last.relay, reacted.relay), identical(last.replaced, reacted.replaced)
  require every _, id in reacted.replaced {
    last.roster.ending_of(id) == reacted.roster.ending_of(id)
  }

  claim last.has_passed_signals_on(first)
}

proof fn replacing_outlasts(
  go_between: Id,
  first: Succession,
  surveyed: Succession,
  reacted: Succession,
  last: Succession,
) {
  require identical(first.on_record, surveyed.on_record), first.answerable == surveyed.answerable
  require reacted.has_replaced(go_between, surveyed), identical(last.replaced, reacted.replaced)
  require every id, each in last.roster.members { reacted.roster.members.get(id) == each }
  require last.has_dropped_nobody(reacted)
  claim last.has_replaced(go_between, first)
}

// A guess that's killed by a forwarded signal may only have stood between the wrapper and the work,
// as a subshell does. There's no settling time, or its children could miss the next signal.
fn Succession.replace_go_betweens(edit self, now: Duration, suspects: [Id]) {
  proved require @awaits_its_programs(), every id in @spent { not @roster.is_running(id) }
  proved require @stage.role is not :launcher, every id in suspects { @stage.awaited.has(id) }
  claim @has_passed_signals_on(old self)
  claim every id in suspects {
    if @roster.members.get(id) is some(each) and (old self).is_go_between(each) {
      @has_replaced(id, old self)
    }
  }

  claim @awaits_its_programs()
  claim every id in old @stage.awaited { not @roster.is_running(id) or @stage.awaited.has(id) }
  claim @stage.role is not :launcher
    and (@stage.role is :supervisor) == (old @stage.role is :supervisor)
  claim every id in old @answerable { @answerable.has(id) }
  claim @answerable.has(@launcher) == (old @answerable).has(@launcher)
  claim @stage == old @stage or suspects.any(id => (old self).may_be_go_between(id))

  children = @hand_down_all(now, suspects)
  if children.is_empty() { return }
  @await_stand_ins(now, children)

  // A signal to the whole group may have killed some of the children too.
  spec begun = self
  @replace_go_betweens(now, children)
  prove every id, go_between in begun.replaced { @replaced.get(id) == go_between }
  prove every id in children { not @roster.is_running(id) or @stage.awaited.has(id) }
}

spec fn Succession.may_be_go_between(self, id: Id) -> Bool {
  not @roster.is_running(id) and (@stage.role is :supervisor or not @identified.has(id))
}

fn Succession.await_stand_ins(edit self, now: Duration, children: [Id]) {
  proved require every id in @spent { not @roster.is_running(id) }
  claim every id in children { @stage.awaited.has(id) }
  claim every id in old @stage.awaited { not @roster.is_running(id) or @stage.awaited.has(id) }
  claim @stage.role is not :launcher
    and (@stage.role is :supervisor) == (old @stage.role is :supervisor)

  others = @stage.awaited.filter(id => not @spent.has(id) and not @roster.get(id).has_failed())

  // As after any failure, whatever else is left is debris.
  if others.is_empty() {
    for id, each in @roster.members {
      if each.depth == 0 { @passed_over.add(id) }
    }
  }

  role = if @stage.role is :supervisor { Role.supervisor } else { Role.program(:go_between) }
  @begin(Stage { role, began: now, awaited: others + children })
}

fn Succession.hand_down_all(edit self, now: Duration, suspects: [Id]) -> List<Id> {
  proved require every id in suspects { @stage.awaited.has(id) }
  claim @has_passed_signals_on(old self) and @has_added_stand_ins(result, old self)
  claim result.is_empty() or suspects.any(id => @may_be_go_between(id))
  claim every id in suspects {
    if @roster.members.get(id) is some(each) and (old self).is_go_between(each) {
      every child, job in @roster.members {
        if is_orphan_of(job, id) and not (old @on_record).has(child) {
          result.has(child) and @replaced.get(child) == id
        }
      }
    }
  } by {
    prove every child, job in @roster.members {
      not is_orphan_of(job, id) or @direct_parent(child) == id
    }
  }

  var children = List<Id>()
  for at, suspect in @roster.get_all(suspects) {
    invariant @has_passed_signals_on(old self) and @has_added_stand_ins(children, old self)
    invariant children.is_empty() or suspects.any(id => @may_be_go_between(id))
    invariant every id in suspects[..at] {
      if @roster.members.get(id) is some(each) and (old self).is_go_between(each) {
        @has_taken_orphans_of(id)
      }
    }

    if not @is_guess(suspect) { continue }
    spec earlier = self
    prove every kind: SignalKind {
      @relay.has_killed(suspect, kind) == (old @relay).has_killed(suspect, kind)
    }

    more = @hand_down(now, suspect)
    proof stand_ins_add_up(old self, earlier, self, children, more)
    children += more
  }

  children
}

// Since `earlier`, just these have taken a place. Each answers for the work if its go-between did.
spec fn Succession.has_added_stand_ins(self, children: [Id], earlier: Succession) -> Bool {
  (every id: Id {
    children.has(id) == (@replaced.has(id) and not earlier.replaced.has(id))
  })
    and (every id in earlier.answerable { @answerable.has(id) })
    and (every id in @answerable { earlier.answerable.has(id) or children.has(id) })
    and every id in children {
      id != @launcher
        and not @stage.awaited.has(id)
        and @replaced.get(id) is some(go_between)
        and (@direct_parent(id) is none or @direct_parent(id) == go_between)
        and (@answerable.has(id) or not earlier.answerable.has(go_between))
    }
}

spec fn Succession.has_taken_orphans_of(self, go_between: Id) -> Bool {
  every id, job in @roster.members {
    not is_orphan_of(job, go_between)
      or id == @launcher
      or @stage.awaited.has(id)
      or @replaced.has(id)
  }
}

proof fn stand_ins_add_up(
  first: Succession,
  middle: Succession,
  last: Succession,
  some_ids: [Id],
  more: [Id],
) {
  require identical(last.roster, middle.roster),
    last.stage == middle.stage,
    last.launcher == middle.launcher
  require middle.has_passed_signals_on(first), middle.has_added_stand_ins(some_ids, first)
  require last.has_passed_signals_on(middle), last.has_added_stand_ins(more, middle)
  claim last.has_passed_signals_on(first)
  claim last.has_added_stand_ins(some_ids + more, first)
  claim every id: Id {
    not middle.has_taken_orphans_of(id) or last.has_taken_orphans_of(id)
  }
}

// A supervisor is as much of a guess as the program that it outlived.
fn Succession.is_guess(self, process: Member) -> Bool {
  if @stage.role is :supervisor { return @identified.is_empty() }
  not @identified.has(process.id) and not process.signs.is_named
}

// If a forwarded signal killed the process, this puts its children in its place and returns them.
fn Succession.hand_down(edit self, now: Duration, process: Member) -> List<Id> {
  proved require @stage.awaited.has(process.id), @roster.members.get(process.id) == process
  claim @has_passed_signals_on(old self) and @has_added_stand_ins(result, old self)
  claim if any kind: SignalKind { (old @relay).has_killed(process, kind) } {
    @has_taken_orphans_of(process.id)
  } else {
    result.is_empty()
  }

  signals = @relay.last_signals(process)
  fatal = signals.first() else return []
  children = @stand_ins(process.id, fatal.last_look, now)
  @on_record.extend(children)
  prove (old @relay).has_killed(process, fatal.kind)
  for done, child in children {
    invariant @relay.has_only_passed_on_since(old @relay)
    invariant every id: Id {
      @replaced.get(id)
        == if children[..done].has(id) { process.id } else { (old @replaced).get(id) }
    }

    invariant every id in children[..done] { @relay.was_passed_on(id, fatal.kind) }
    invariant every id: Id {
      every kind: SignalKind {
        children.has(id) or @relay.was_passed_on(id, kind) == (old @relay).was_passed_on(id, kind)
      }
    }

    invariant every id: Id {
      @answerable.has(id)
        == ((old @answerable).has(id)
          or (children[..done].has(id) and (old @answerable).has(process.id)))
    }

    @replaced[child] = process.id
    @relay.pass_on(signals, to: child)
    if @answerable.find(process.id) is some(at) { @answerable.insert(at, child) }
  }

  children
}

fn Succession.stand_ins(self, go_between: Id, last_look: Duration, now: Duration) -> List<Id> {
  claim every id in result {
    id != @launcher and not @stage.awaited.has(id) and not @replaced.has(id)
  }

  claim every id in result {
    if @direct_parent(id) is some(parent) { parent == go_between }
  }

  claim every id, job in @roster.members {
    is_free = id != @launcher and not @stage.awaited.has(id) and not @replaced.has(id)
    if is_orphan_of(job, go_between) and is_free { result.has(id) }
  }

  orphans = @roster.orphans_of(go_between, last_look)
    .filter(each => not each.signs.is_helper and not @roster.ended_before(each.id, now))
    .map(each => each.id)
  orphans
    .filter(id => id != @launcher and not @stage.awaited.has(id) and not @replaced.has(id))
    .sorted()
}

// Its last parent, if that was at the top of the tree. Then it can be nobody else's orphan.
spec fn Succession.direct_parent(self, id: Id) -> Id? {
  parent = try (try @roster.members.get(id)).parent
  if @roster.members.get(parent)?.elder == parent { parent } else { none }
}

// A guess gives way as soon as a pid file or the expected name points to a process.
fn Succession.reconsider(edit self, now: Duration) {
  proved require @awaits_its_programs()
  claim @awaits_its_programs()
  claim @relay.is_stopping or @followed_holders == @holders()
  claim identical(self, old self)
    or if @followed_holders == old @followed_holders {
      @follows_the_name()
        and not (old @stage.role is :program(_)
          and (old @stage.awaited).any(id => (old @identified).has(id)))
    } else {
      @followed_holders == @holders() and @awaits_the_holders()
    }

  claim @stage.role is not :launcher or identical(self, old self)
  claim every id in @spent { (old @spent).has(id) }
  claim every id in old @latecomers { @latecomers.has(id) or @has_ruled_out(id, old self) }
  claim (old self).counts(@launcher) or not @counts(@launcher) or @is_hinted_at(@launcher)

  if @has_new_holders()
      and not @roster.get_all(@holders()).any(each => @is_unwanted_restart(each)) {
    return @follow_holders(now)
  }

  if @stage.role is :program(_) and @stage.awaited.any(id => @identified.has(id)) { return }
  named = @roster.running().filter(each => each.signs.is_named and @may_take_over(each))
  if named.is_empty() { return }
  @answerable.clear()
  @elect(now, named, alongside: [])
}

fn Succession.holders(self) -> List<Id> { pid_file.holders(@pid_files) }

fn Succession.has_new_holders(self) -> Bool { @holders() != @followed_holders }

// The user named each of the files, so their holders aren't weighed against each other.
fn Succession.follow_holders(edit self, now: Duration) {
  claim @followed_holders == @holders() and @stage.role == :program(:pid_file)
  claim every id: Id { @stage.awaited.has(id) == @followed_holders.has(id) }
  claim every id: Id { @answerable.has(id) == @followed_holders.has(id) }
  claim @is_waiting() or @stage.awaited.is_empty()
  claim every id in @spent { (old @spent).has(id) }
  claim @latecomers.is_empty()

  @followed_holders = @holders()
  @answerable.clear()
  @appoint(now, @roster.get_all(@followed_holders), :pid_file, alongside: [])
}

fn Succession.may_take_over(self, process: Member) -> Bool {
  is_supervisor = @stage.role is :supervisor and @stage.awaited.has(process.id)
  not is_supervisor and not @is_unwanted_restart(process)
}

// If each restart were followed, a request to stop would never reach the supervisor behind them.
fn Succession.is_unwanted_restart(self, process: Member) -> Bool {
  @relay.is_stopping and process.depth > 0
}

fn Succession.fill_vacancy(edit self, now: Duration) {
  proved require @awaits_its_programs()

  // Once the settling time is over, the pid files or the line decide who comes next.
  claim if (old self).is_choice_due(now) and @followed_holders == old @followed_holders {
    @has_placed_the_line(old self)
  }

  claim @followed_holders == old @followed_holders
    or (old @stage.role is :launcher and @followed_holders == @holders() and @awaits_the_holders())

  // The rest are for `advance`.
  claim @awaits_its_programs()
  claim if @followed_holders == old @followed_holders { @has_dropped_nobody(old self) }
  claim (old self).counts(@launcher) or not @counts(@launcher) or @may_trust_launcher()
  claim @is_waiting() or @stage.awaited.is_empty() or @stage == old @stage
  claim if not @is_waiting()
      and any id in @stage.awaited { (old self).has_departed(id) and @may_hand_over(id) } {
    every _, each in @roster.members { not @is_in_line(each) }
  }

  departed = @departed()
  if not departed.all(each => @roster.ended_before(each.id, now - @rules.settle)) { return }
  candidates = if @stage.role is :launcher { @first_candidates() } else { @heirs(departed) }
  prove if (old self).is_choice_due(now) {
    every _, each in @roster.members { not @is_in_line(each) or candidates.has(each) }
  }

  prove candidates.size == 1 or every each in candidates { @is_rival(each) }
  prove every each in candidates { @roster.members.get(each.id) == each }
  prove every each in candidates { each.id != @launcher or @may_trust_launcher() }
  @spent.extend(departed.map(each => each.id))
  if @stage.role is :launcher and @has_new_holders() { return @follow_holders(now) }
  if candidates.is_empty() { return @await_supervisors(now) }
  @pick_successors(now, candidates)
  prove if (old self).is_choice_due(now) { @has_placed_the_line(old self) } by {
    placing_candidates_places_the_line(old self, self, candidates)
  }
}

// Everyone in line that no rival beats is awaited, so a tie is awaited in full. One that loses by
// age alone is a late worker.
spec fn Succession.has_placed_the_line(self, earlier: Succession) -> Bool {
  every id, each in earlier.roster.members {
    is_beaten = any _, rival in earlier.roster.members {
      earlier.is_rival(rival) and weighing.beats(rival, each)
    }

    is_outweighed = any _, rival in earlier.roster.members {
      earlier.is_rival(rival) and weighing.outweighs(rival, each)
    }

    not earlier.is_in_line(each) or @has_placed(id, is_beaten, is_outweighed)
  }
}

spec fn Succession.has_placed_all(self, candidates: [Member]) -> Bool {
  every each in candidates {
    is_beaten = candidates.any(rival => weighing.beats(rival, each))
    is_outweighed = candidates.any(rival => weighing.outweighs(rival, each))
    not each.is_running() or @has_placed(each.id, is_beaten, is_outweighed)
  }
}

spec fn Succession.has_placed(self, id: Id, is_beaten: Bool, is_outweighed: Bool) -> Bool {
  is_picked = @stage.awaited.has(id) and @answerable.has(id)
  is_picked or is_outweighed or (is_beaten and @latecomers.has(id))
}

proof fn placing_candidates_places_the_line(
  earlier: Succession,
  later: Succession,
  candidates: [Member],
) {
  require every _, each in earlier.roster.members {
    not earlier.is_in_line(each) or candidates.has(each)
  }

  require candidates.size == 1 or every each in candidates { earlier.is_rival(each) }
  require every each in candidates { earlier.roster.members.get(each.id) == each }
  require later.has_placed_all(candidates)
  claim later.has_placed_the_line(earlier)
}

// All that's lost is a success that a successor answers for, or a late worker that a name rules
// out.
spec fn Succession.has_dropped_nobody(self, earlier: Succession) -> Bool {
  (every id in earlier.stage.awaited { @stage.awaited.has(id) or not @roster.is_running(id) })
    and (every id in earlier.answerable {
      @answerable.has(id) or @roster.ending_of(id) == :exited(0)
    })
    and (every id in earlier.latecomers {
      @latecomers.has(id) or (not @is_named(id) and @awaits_the_name())
    })
}

fn Succession.pick_successors(edit self, now: Duration, candidates: [Member]) {
  require not candidates.is_empty()
  proved require @awaits_its_programs()
  proved require every each in candidates { @roster.members.get(each.id) == each }
  claim @has_placed_all(candidates) and @has_dropped_nobody(old self)
  claim @awaits_its_programs() and @is_waiting()
  claim (old self).counts(@launcher)
    or not @counts(@launcher)
    or candidates.any(each => each.id == @launcher)

  // A successor only answers for those that were seen to end well.
  @answerable.retain(id => not @roster.get(id).has_succeeded())
  @elect(now, candidates, alongside: @incumbents())
}

fn Succession.await_supervisors(edit self, now: Duration) {
  claim identical(self, old self) or @is_waiting()
  claim every id in old @stage.awaited { @stage.awaited.has(id) or not @roster.is_running(id) }

  if not @incumbents().is_empty() { return }
  awaited = @supervisors()
  if not awaited.is_empty() { @begin(Stage { role: :supervisor, began: now, awaited }) }
}

fn Succession.first_candidates(self) -> List<Member> {
  proved require @stage.role is :launcher
  claim every _, each in @roster.members { not @is_in_line(each) or result.has(each) }
  claim every each in result { @roster.members.get(each.id) == each }
  claim every each in result { @is_rival(each) or result == [each] }
  claim every each in result { each.id != @launcher or @may_trust_launcher() }

  found = @roster.members.values().filter(each => each.id != @launcher and not is_errand(each))
  launcher = @roster.get(@launcher)
  if launcher.signs.is_named { return found + [launcher] }

  // If it collected a child, that may have been the real program, and its own status says nothing.
  is_alone = found.is_empty() and not launcher.may_have_reaped
  if is_alone and @rules.trusts_lone_launcher() { return [launcher] }

  // Nor does the status of a helper that's all that is left, unless a helper is what was launched.
  has_only_helpers = found.all(each => each.signs.is_helper and not each.signs.is_named)
  if has_only_helpers and not launcher.signs.is_helper { [] } else { found }
}

// It was run and collected by another process of the launch, as a script's commands are.
fn is_errand(process: Member) -> Bool {
  not process.is_running() and process.depth > 0 and not process.signs.is_named
}

fn Succession.heirs(self, departed: [Member]) -> List<Member> {
  proved require @stage.role is not :launcher
  claim if departed.any(each => not each.has_failed()) {
    every _, each in @roster.members { not @is_in_line(each) or result.has(each) }
  }

  claim every each in result {
    @roster.members.get(each.id) == each and @is_rival(each) and each.id != @launcher
  }

  // What a failed program leaves behind is debris, and waiting for that would hide the failure.
  if departed.all(each => each.has_failed()) { return [] }
  @roster.members.values().filter(each => @may_inherit(each))
}

fn Succession.may_inherit(self, process: Member) -> Bool {
  is_in_line = if @on_record.has(process.id) { @is_due_a_turn(process) } else { process.depth == 0 }
  is_in_line
    and process.id != @launcher
    and not @passed_over.has(process.id)
    and (process.signs.is_named or not (process.signs.is_helper or @relay.is_stopping))
}

fn Succession.is_due_a_turn(self, process: Member) -> Bool {
  id = process.id
  if not process.is_running() or not @latecomers.has(id) or @stage.awaited.has(id) { return false }
  if process.depth == 0 { return true }

  // A supervisor goes before a guess, since it wouldn't be looked for again afterward.
  not @relay.is_stopping and (process.signs.is_named or @supervisors().is_empty())
}

fn Succession.supervisors(self) -> List<Id> {
  claim every id in result { @roster.is_running(id) }

  elders = Set.of((@stage.awaited + @holders()).map(id => @roster.get(id).elder))
  @roster.running().map(each => each.id).filter(id => elders.has(id))
}

fn Succession.elect(edit self, now: Duration, candidates: [Member], alongside: [Id]) {
  require not candidates.is_empty()
  proved require every each in candidates { @roster.members.get(each.id) == each }
  claim @has_placed_all(candidates)

  // A failure counts too, if it came before the choice.
  claim every each in candidates {
    if each.has_failed() and not candidates.any(rival => weighing.beats(rival, each)) {
      @answerable.has(each.id)
    }
  }

  claim @stage.role is :program(_)
  claim candidates.any(each => @stage.awaited.has(each.id) and not @spent.has(each.id))
  claim every id in alongside { @stage.awaited.has(id) }
  claim every id in @stage.awaited { alongside.has(id) or candidates.any(each => each.id == id) }
  claim every id in @spent { (old @spent).has(id) }
  claim every id in old @answerable { @answerable.has(id) }
  claim every id in @answerable { (old @answerable).has(id) or @stage.awaited.has(id) }
  claim every id: Id {
    (old self).counts(id) or not @counts(id) or candidates.any(each => each.id == id)
  }

  claim every id in old @latecomers {
    @latecomers.has(id) or (not @is_named(id) and @awaits_the_name())
  }

  winners = weighing.leaders(candidates)
  elected = Set.of(winners.map(each => each.id))
  losers = candidates.filter(each => not elected.has(each.id))
  @appoint(now, winners, weighing.reason(winners[0], losers), alongside)

  younger = losers.filter(each => weighing.lost_by_age(each, winners[0])).map(each => each.id)
  prove every each in candidates {
    if each.is_running() and not candidates.any(rival => weighing.outweighs(rival, each)) {
      elected.has(each.id) or younger.has(each.id)
    }
  } by {
    prove candidates.has(winners[0])
    prove weighing.lost_by_age(each, winners[0])
  }

  prove every id in younger { candidates.any(each => each.id == id) }
  @list_latecomers(younger)
}

fn Succession.list_latecomers(edit self, ids: [Id]) {
  claim every id: Id {
    @latecomers.has(id) == ((old @latecomers).has(id) or ids.has(id))
  }

  claim @stage.awaited == old @stage.awaited and @stage.role == old @stage.role

  @stage.latecomers = ids.filter(id => not @latecomers.has(id)).sorted()
  @latecomers += @stage.latecomers
  @on_record.extend(ids)
}

fn Succession.appoint(
  edit self,
  now: Duration,
  winners: [Member],
  reason: Reason,
  alongside: [Id],
) {
  claim every id: Id {
    @stage.awaited.has(id) == (alongside.has(id) or winners.any(each => each.id == id))
  }

  claim every id: Id {
    @answerable.has(id) == ((old @answerable).has(id) or winners.any(each => each.id == id))
  }

  claim @stage.role == :program(reason)
  claim every id: Id {
    @spent.has(id) == ((old @spent).has(id) and not winners.any(each => each.id == id))
  }

  claim every id in @latecomers { (old @latecomers).has(id) and reason is not :pid_file }
  claim every id in old @latecomers {
    @latecomers.has(id)
      or reason is :pid_file
      or (not @is_named(id) and winners.all(each => each.signs.is_named))
  }

  // Only a hint can rule out a latecomer.
  are_named = winners.all(each => each.signs.is_named)
  if reason is :pid_file { @latecomers.clear() }
  if are_named { @latecomers.retain(id => @roster.get(id).signs.is_named) }

  for id, other in @roster.members {
    if other.depth > 0 or @latecomers.has(id) { continue }
    if not winners.any(winner => may_follow(other, winner, reason)) { @passed_over.add(id) }
  }

  ids = winners.map(each => each.id).sorted()
  @begin(Stage { role: :program(reason), began: now, awaited: alongside + ids })
  @answerable += ids
  if reason is :pid_file or are_named { @identified.extend(ids) }

  // The launcher may be picked after it has ended, and then it too may have a successor.
  @spent.retain(id => not ids.has(id))
}

fn may_follow(other: Member, winner: Member, reason: Reason) -> Bool {
  // A winner that has already gone may have been one more launcher, and started the other.
  if winner.has_stepped_aside() and winner.id < other.id { return true }

  // Age decides who goes first, but is too weak a reason to stop waiting for the younger.
  reason is not :pid_file and weighing.lost_by_age(other, winner)
}

fn Succession.begin(edit self, take stage: Stage) {
  @on_record.extend(stage.awaited)
  @past_stages.push(replace(edit @stage, stage))
}

// A service may start millions of processes in its life, so those that can't matter are dropped.
fn Succession.forget_ended_before(edit self, time: Duration) {
  claim every id, each in @roster.members { (old @roster.members).get(id) == each }
  claim every id, each in old @roster.members {
    if each.is_running() or @on_record.has(id) { @roster.members.get(id) == each }
  }

  // While the launcher runs, no kind of ending is lost, so it isn't later taken to have been alone.
  claim if @stage.role is :launcher {
    every id, each in old @roster.members {
      if id != @launcher and not is_errand(each) {
        any other, kept in @roster.members {
          other != @launcher and not is_errand(kept) and kept.ending == each.ending
        }
      }
    }
  }

  holders = @holders()
  var kinds_kept = Set<(weighing.Weight, Ending?)>()
  everyone = @roster.members.values()
  for at, each in everyone {
    invariant every id, kept in @roster.members { (old @roster.members).get(id) == kept }
    invariant every kept in everyone[at..] { @roster.members.has(kept.id) }
    invariant every id, kept in old @roster.members {
      if kept.is_running() or @on_record.has(id) or holders.has(id) { @roster.members.has(id) }
    }

    invariant every kind in kinds_kept {
      any kept in everyone[..at] {
        @roster.members.has(kept.id)
          and kept.id != @launcher
          and not is_errand(kept)
          and kept.ending == kind.1
      }
    }

    invariant if @stage.role is :launcher {
      every gone in everyone[..at] {
        @roster.members.has(gone.id)
          or is_errand(gone)
          or kinds_kept.has((weighing.weight(gone), gone.ending))
      }
    }

    is_needed = @on_record.has(each.id) or holders.has(each.id)
    if is_needed or not @roster.ended_before(each.id, time) { continue }

    // While the launcher runs, any of them may yet be picked. But one of each kind will do.
    kind = (weighing.weight(each), each.ending)
    if @stage.role is :launcher and not is_errand(each) and not kinds_kept.has(kind) {
      kinds_kept.add(kind)
      continue
    }

    @roster.forget(each.id)
    @passed_over.swap_remove(each.id)
  }
}
