// Generated launches that are played in a model of the kernel, for the tests of the succession.
import unix { SignalKind }
import ./ending { Ending }
import ./member { Member, Signs }
import ./narrator { Narrator }
import ./process { Id }
import ./relay { Delivery }
import ./report
import ./samples { in_group }
import ./stories { Story }
import ./succession { Succession }
import ./worlds { World }

// These types are drawn by the tests of several subjects.
pub type Slot = Int where 0 <= it <= 4

// After `lifetime`, it starts the next and exits. That may come between two looks.
pub data Link { lifetime: Slot, is_seen_forking: Bool }

pub type Hint = no_hint | name | pid_file | late_name | late_pid_file

pub type Sequel = nothing | successor | cancel

pub data OpenFiles { is_listening: Bool, holds_lock: Bool }

pub fn OpenFiles.signs(self, is_named: Bool) -> Signs {
  Signs { is_named, is_listening: @is_listening, holds_lock: @holds_lock }
}

pub type Event =
  | fork(Slot, Signs)
  | exit(Slot, is_clean: Bool)
  | write_pid(Slot)
  | signal(is_stop: Bool)
  | hide(Slot)
  | show_all
  | regroup(Slot, group: Slot)
  | wait(Slot)

// A launch that's looked at and sent its signals in turn, as the wrapper does it.
pub data Drill {
  story: Story,
  world: World = World {},
  // /proc may hide a process that isn't the wrapper's child.
  hidden: Set<Id> = Set(),
  received: List<SignalKind> = [],
  sent: List<Delivery> = [],
  teller: Narrator = Narrator.new(),
  told: List<Text> = [],
}

pub fn Drill.start(edit self, parent: Member, signs: Signs = Signs {}) -> Member {
  @world.fork(parent, signs, @story.now)
  @world.running[@world.running.size - 1]
}

pub fn Drill.start_apart(edit self, parent: Member, signs: Signs) -> Member {
  @start(in_group(parent, @world.last_pid + 1), signs)
}

pub fn Drill.hand_over(edit self, process: Member, is_seen_forking: Bool) -> Member {
  successor = @start(process, process.signs)
  if is_seen_forking { @expect_waiting(1) }
  @world.exit(process, is_clean: true)
  successor
}

pub fn Drill.give_name(edit self, process: Member) {
  for edit each in @world.running {
    if each.id == process.id { each.signs.is_named = true }
  }

  @expect_waiting(1)
}

pub fn Drill.receive(edit self, kind: SignalKind) {
  @received.push(kind)
  @story.succession.receive(kind)
}

// A pid file names one of five processes, from `lowest_pid` on.
pub fn Drill.apply(edit self, event: Event, lowest_pid: Int = 2) {
  running = copy @world.running
  if running.is_empty() { return }
  match event {
    :fork(slot, signs) => _ = @start(running[slot % running.size], signs)
    :exit(slot, is_clean) => @world.exit(running[slot % running.size], is_clean)
    :write_pid(slot) => @story.write_pid_file(lowest_pid + slot)
    :signal(is_stop) => @receive(if is_stop { :term } else { :hup })
    :hide(slot) => @hidden.add(running[slot % running.size].id)
    :show_all => @hidden.clear()
    :regroup(slot, group) => @world.running[slot % running.size].group = group
    :wait(slot) => @story.now += 600ms * slot
  }
}

pub fn Drill.in_sight(self) -> List<Id> {
  @world.running.map(each => each.id).filter(id => not @hidden.has(id))
}

pub fn Drill.signals_to(self, process: Member) -> List<SignalKind> {
  @sent.filter(each => each.to == process.id).map(each => each.kind)
}

// Every running program that can be seen has to be awaited afterward.
pub fn Drill.look(edit self) -> Ending? {
  members = @world.survey()
  @hidden.retain(id => members.any(each => each.id == id and each.depth > 0))
  outcome = @story.glimpse(members.filter(each => not @hidden.has(each.id)))
  succession = @story.succession
  expect @in_sight().all(id => succession.incumbents().has(id) or not succession.answerable.has(id))
  outcome
}

// No process may get a signal more often than the wrapper did.
fn Drill.deliver(edit self, mortal: [Member]) {
  for delivery in @story.succession.deliveries(@story.now) {
    @sent.push(delivery)
    expect @sent.count(each => each == delivery) <= @received.count(each => each == delivery.kind)
    target = copy @world.running.first_where(each => each.id == delivery.to)
    if target is some(process) and mortal.any(each => each.id == process.id) {
      @world.end(process, :killed(delivery.kind.number))
    }
  }
}

// Those in `mortal` die of any signal, and the rest carry on.
pub fn Drill.turn(edit self, mortal: [Member] = []) -> Ending? {
  outcome = @look()
  if outcome is none { @deliver(mortal) }
  @told += @teller.news(@story.succession)
  if outcome is some(how) {
    expect_told(@story.succession, @told, report.render(@story.succession, :ended(how)))
  }

  outcome
}

pub fn Drill.expect_waiting(edit self, turns: Int, mortal: [Member] = []) {
  for _ in 0..turns { expect @turn(mortal) is none }
}

// The wait has to be over within two seconds.
pub fn Drill.outcome(edit self) -> Ending { play_until_over(20, _ => @turn()) }

// Plays each turn by its number, until one returns how the work ended.
pub fn play_until_over(most_turns: Int, play_turn: fn(Int) -> Ending?) -> Ending {
  for turn in 0..most_turns {
    if play_turn(turn) is some(how) { return how }
  }

  panic("it's still waiting, though the work has ended")
}

fn expect_told(succession: Succession, told: [Text], json: Str) {
  ties = succession.stages_from(0).filter(stage => {
    stage.role is :program(_) and stage.awaited.size - stage.uncounted > 1
  })

  expect json.count(`"is_tie":true`) == ties.size
  for tie in ties {
    labels = tie.awaited.map(id => "p{id.pid}[{id.pid}]")
    expect told.has("tie, so waiting for all of {labels.join(", ")}")
  }

  for id in succession.answerable + succession.late_workers {
    expect told.any(news => news.contains("p{id.pid}[{id.pid}]"))
    expect json.contains("\"pid\":{id.pid},")
  }
}
