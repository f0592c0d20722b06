// Decides who is awaited, from the launcher to the last of its successors. It's given one look at
// the launch after another, and never touches the system itself.
import ./ending { Ending }
import ./member { Member }
import ./process { Id }
import ./roster { Roster }
import ./weighing { Reason }

pub data Rules {
  // How long a successor has to appear, and to show its signs, after an awaited process ends.
  settle: Duration,
  // Whether a launcher that had no children can be taken for the program itself.
  trusts_lone_launcher: Bool = true,
}

// A supervisor is an ancestor that has outlived the program. It's awaited because it may start
// another, but its own status says nothing about the work.
pub type Role = launcher | program(Reason) | supervisor

// A stretch of time in which the same processes are awaited.
pub data Stage { role: Role, began: Duration, awaited: List<Id> }

// Why the ending of the work is unknown.
pub table Doubt | description: Str {
  no_program    | "no real program was found, and the launcher's status doesn't speak for one"
  unobserved    | "only the parent of the real program could see it"
}

// One look at the launch.
pub data Survey { now: Duration, members: List<Member> }

pub type Succession {
  rules: Rules,
  pub readonly launcher: Id,
  pub readonly roster: Roster = Roster.new(),
  pub readonly stage: Stage,
  pub readonly past_stages: List<Stage> = [],
  // The processes whose endings make up the ending of the work.
  pub readonly answerable: List<Id> = [],
  // Every process that has been awaited.
  on_record: Set<Id>,
  // Those of them that were picked by the user's hints, and not by a guess.
  identified: Set<Id> = Set(),
  // Those of them that have ended, and whose successors have been looked for.
  spent: Set<Id> = Set(),
  // Those that lost to the program. They don't become its successors just by outliving it.
  passed_over: Set<Id> = Set(),
  is_stopping: Bool = false,
}

// The first survey has to include the launcher.
pub fn Succession.new(rules: Rules, launcher: Id) -> Succession {
  stage = Stage { role: :launcher, began: launcher.started(), awaited: [launcher] }
  Succession { rules, launcher, stage, on_record: Set.of([launcher]) }
}

// Takes in a survey, and returns how the work ended if there's nothing more to wait for.
pub fn Succession.advance(edit self, survey: Survey) -> Ending? {
  claim if result is not none {
    every id in @stage.awaited { not @roster.get(id).is_running() }
  }

  now = survey.now
  @roster.update(now, survey.members)
  if @stage.role is not :launcher { @reconsider(now) }
  departed = @departed()
  if departed.is_empty() {
    @forget_ended_before(now - @rules.settle)
    return none
  }

  if not departed.all(each => @roster.ended_before(each.id, now - @rules.settle)) { return none }
  @fill_vacancy(now, departed)
  @conclusion()
}

// From now on a program that ends is taken to have obeyed, and not to have handed over.
pub fn Succession.expect_stop(edit self) { @is_stopping = true }

// The stages in order, without the first `count` of them.
pub fn Succession.stages_from(self, count: Size) -> List<Stage> {
  if count > @past_stages.size { [] } else { @past_stages[count..] + [@stage] }
}

// The awaited processes that are still running.
pub fn Succession.incumbents(self) -> List<Id> {
  @stage.awaited.filter(id => @roster.get(id).is_running())
}

// Whether a successor may be about to be picked.
pub fn Succession.is_unsettled(self) -> Bool { not @departed().is_empty() }

// The awaited processes that have ended, and may yet have successors.
fn Succession.departed(self) -> List<Member> {
  @roster.get_all(@stage.awaited).filter(each => not each.is_running() and not @spent.has(each.id))
}

fn Succession.conclusion(self) -> Ending? {
  if not @incumbents().is_empty() or @is_unsettled() { return none }
  @combined_ending()
}

fn Succession.combined_ending(self) -> Ending {
  ending.combine(@answerable.map(id => @roster.get(id).ending else panic("it was awaited")))
}

// Ask this once `advance` has returned an ending.
pub fn Succession.doubt(self) -> Doubt? {
  if @answerable.is_empty() { return :no_program }
  if @combined_ending() is :unknown { :unobserved } else { none }
}

// A guess gives way as soon as a process with the expected name turns up.
fn Succession.reconsider(edit self, now: Duration) {
  if @stage.role is :program(_) and @stage.awaited.any(id => @identified.has(id)) { return }
  named = @roster.running().filter(each => each.signs.is_named and @may_take_over(each))
  if named.is_empty() { return }
  @answerable.clear()
  @elect(now, named, alongside: [])
}

fn Succession.may_take_over(self, process: Member) -> Bool {
  is_supervisor = @stage.role is :supervisor and @stage.awaited.has(process.id)
  not is_supervisor and not @is_unwanted_restart(process)
}

// If each restart were followed, a request to stop would never reach the supervisor behind them.
fn Succession.is_unwanted_restart(self, process: Member) -> Bool {
  @is_stopping and process.depth > 0
}

fn Succession.fill_vacancy(edit self, now: Duration, departed: [Member]) {
  @spent.extend(departed.map(each => each.id))
  candidates = if @stage.role is :launcher { @first_candidates() } else { @heirs(departed) }
  if not candidates.is_empty() {
    // A successor only answers for those that were seen to end well.
    @answerable.retain(id => not @roster.get(id).has_succeeded())
    @elect(now, candidates, alongside: @incumbents())
  } else if @incumbents().is_empty() {
    awaited = @supervisors()
    if not awaited.is_empty() { @begin(Stage { role: :supervisor, began: now, awaited }) }
  }
}

fn Succession.first_candidates(self) -> List<Member> {
  found = @roster.members.values().filter(each => each.id != @launcher and not is_errand(each))
  launcher = @roster.get(@launcher)
  if launcher.signs.is_named { return found + [launcher] }

  // If it collected a child, that may have been the real program, and its own status says nothing.
  is_alone = found.is_empty() and not launcher.may_have_reaped
  if is_alone and @rules.trusts_lone_launcher { [launcher] } else { found }
}

// It was run and collected by another process of the launch, as a script's commands are.
fn is_errand(process: Member) -> Bool {
  not process.is_running() and process.depth > 0 and not process.signs.is_named
}

fn Succession.heirs(self, departed: [Member]) -> List<Member> {
  // What a failed program leaves behind is debris, and waiting for that would hide the failure.
  if departed.all(each => each.has_failed()) { return [] }
  @roster.members.values().filter(each => @may_inherit(each))
}

fn Succession.may_inherit(self, process: Member) -> Bool {
  if @on_record.has(process.id) or @passed_over.has(process.id) { return false }
  process.depth == 0 and (process.signs.is_named or not (process.signs.is_helper or @is_stopping))
}

fn Succession.supervisors(self) -> List<Id> {
  elders = Set.of(@stage.awaited.map(id => @roster.get(id).elder))
  @roster.running().map(each => each.id).filter(id => elders.has(id))
}

fn Succession.elect(edit self, now: Duration, candidates: [Member], alongside: [Id]) {
  require not candidates.is_empty()

  winners = weighing.leaders(candidates)
  elected = winners.map(each => each.id).sorted()
  reason = weighing.reason(winners[0], candidates.filter(each => not elected.has(each.id)))
  @pass_over_rivals_of(winners)
  @answerable += elected
  if winners[0].signs.is_named { @identified.extend(elected) }
  @spent.retain(id => not elected.has(id))
  @begin(Stage { role: :program(reason), began: now, awaited: alongside + elected })
}

fn Succession.pass_over_rivals_of(edit self, winners: [Member]) {
  for id, other in @roster.members {
    if other.depth == 0 and not winners.any(winner => may_follow(other, winner)) {
      @passed_over.add(id)
    }
  }
}

fn may_follow(other: Member, winner: Member) -> Bool {
  // A winner that has already gone may have been one more launcher, and started the other.
  if winner.has_stepped_aside() and winner.id < other.id { return true }

  // Age decides who goes first, but is too weak a reason to stop waiting for the younger.
  other.is_running() and weighing.weight(other) == weighing.weight(winner)
}

fn Succession.begin(edit self, take stage: Stage) {
  @on_record.extend(stage.awaited)
  @past_stages.push(replace(edit @stage, stage))
}

// A service may start millions of processes in its life, so those that can't matter are dropped.
fn Succession.forget_ended_before(edit self, time: Duration) {
  for each in @roster.members.values() {
    may_be_picked = @stage.role is :launcher and not is_errand(each)
    if may_be_picked or @on_record.has(each.id) { continue }
    if @roster.ended_before(each.id, time) {
      @roster.forget(each.id)
      @passed_over.swap_remove(each.id)
    }
  }
}
