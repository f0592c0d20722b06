import system
import unix { FakeProcess, SignalKind }
import ./member { Member, Signs }
import ./pid_file { Reading }
import ./samples { top }
import ./worlds { World }

// A real launcher is never process 1, which can't be signalled.
const launcher = top(2)

data Sent { pid: Int, kind: SignalKind, time: Duration }

shared type Kernel { foreign: Set<Int> = Set(), sent: List<Sent> = [] }

Kernel is ProcessControl {
  forward signal, signal_group, set_resource_limit, nice, set_affinity, lock_memory, umask

  fn wait_for_exit(self, _pid: Int, _start_time: Int) -> ProcessControl.wait_for_exit {
    :failed(:unsupported)
  }

  fn signal_exact(
    edit self,
    pid: Int,
    _start_time: Int,
    what: SignalKind,
  ) -> ProcessControl.signal_exact {
    if @foreign.has(pid) { return :failed(:denied) }
    @sent.push(Sent { pid, kind: what, time: now() })
    :done
  }
}

with Process = FakeProcess.new(), ProcessControl = Kernel {}

fn now() -> Duration { procfs.time_since_boot() }

fn times_sent(pid: Int, kind: SignalKind) -> List<Duration> {
  ProcessControl.sent.filter(each => each.pid == pid and each.kind == kind).map(each => each.time)
}

type Slot = Int where 0 <= it <= 4

// What a process does about SIGTERM. No signal can be sent to one that's foreign.
type Reaction = dies | obeys | ignores | hands_over | is_foreign | turns_foreign

// Its parent is one of those before it. With no `lifetime`, it hangs for half a minute.
data Node { parent: Slot, reaction: Reaction, lifetime: Slot?, signs: Signs }

data Actor { process: Member, reaction: Reaction, exits_at: Duration }

const tick = 200ms

// A launch that's looked at on each tick, and sent its signals by the wrapper's own code.
type Play {
  errors: Outlet,
  graces: Graces,
  world: World = World { running: [launcher], last_pid: launcher.id.pid },
  actors: Map<Int, Actor> = Map(),
  signals_felt: Size = 0,
  ticks: Size = 0,
}

fn Play.new(nodes: [Node], grace: Duration) -> Play {
  Exec.standard_stream.answer_next(:failed(:unsupported))
  var play = Play { errors: Outlet.new(), graces: Graces.new(grace) }
  for at, node in nodes {
    if at > 0 {
      play.world.fork(play.world.running[node.parent % at], node.signs, now())
    }

    play.cast_youngest(node.reaction, node.lifetime.map(slot => 700ms * slot) else 30s)
  }

  play
}

fn Play.cast_youngest(edit self, reaction: Reaction, lifetime: Duration) {
  process = @world.running[@world.running.size - 1]
  @actors[process.id.pid] = Actor { process, reaction, exits_at: now() + lifetime }
  if reaction is :is_foreign { ProcessControl.foreign.add(process.id.pid) }
}

fn Play.is_running(self, id: Id) -> Bool { @world.running.any(each => each.id == id) }

fn Play.feel(edit self, signal: Sent) {
  actor = copy @actors[signal.pid]
  if not @is_running(actor.process.id) or signal.kind is :hup { return }
  if signal.kind is :kill { return @world.end(actor.process, :killed(9)) }
  match actor.reaction {
    :dies => @world.end(actor.process, :killed(15))
    :obeys => @world.exit(actor.process, is_clean: true)
    :hands_over => {
      @world.fork(actor.process, actor.process.signs, now())
      @cast_youngest(:ignores, 30s)
      @world.exit(actor.process, is_clean: true)
    }
    :turns_foreign => _ = ProcessControl.foreign.add(signal.pid)
    :ignores | :is_foreign => {}
  }
}

// At the last look, just those whose graces were over have been sent SIGKILL.
fn Play.expect_graces_kept(self) {
  grace = @graces.length else return
  for each in @world.running {
    pid = each.id.pid
    is_due = times_sent(pid, :term).first() is some(asked) and asked + grace <= now()
    expect times_sent(pid, :kill).size
      == if is_due and not ProcessControl.foreign.has(pid) { 1 } else { 0 }
  }
}

fn Play.look(edit self) -> Survey {
  @ticks += 1
  expect tick * @ticks < 2m
  Process.time_asleep += tick
  for signal in copy ProcessControl.sent[@signals_felt..] { @feel(signal) }
  @signals_felt = ProcessControl.sent.size
  for each in @world.running.filter(each => @actors[each.id.pid].exits_at <= now()) {
    @world.exit(each, is_clean: true)
  }

  Survey { now: now(), members: @world.survey() }
}

// The first two happen after so many seconds. The whole launch is in one process group.
data Script { cancel: Slot?, pid_file_writes: [(Slot, Slot)?; 2], signals_groups: Bool = false }

// Plays until the work is over, and returns whether it should have timed out.
fn Play.run_work(
  edit self,
  edit succession: Succession,
  script: Script,
  deadline: Duration?,
) -> Bool {
  var is_cancelled = false, is_late = false, reading = Reading { contents: :nothing }
  var ever_awaited = Set<Int>(), requests_served = 0
  loop {
    survey = @look()
    for (second, node) in script.pid_file_writes.filter_map(write => write) {
      if tick * @ticks == 1s * second {
        reading.contents = :number(launcher.id.pid + node, system.FileTime.from_seconds(second))
      }
    }

    if script.cancel is some(second) and tick * @ticks == 1s * second {
      succession.receive(:term)
      is_cancelled = true
    }

    readings = succession.pid_files.map(_ => reading)
    if succession.advance(Survey { ..survey, readings }) is not none { return is_late }
    _ = signal_work(edit succession, now(), edit @graces, edit @errors)
    _ = succession.enforce_deadline(now())
    @expect_graces_kept()

    awaited = succession.stage.awaited.filter(id => @is_running(id)).map(id => Int(id.pid))
    ever_awaited.extend(awaited)
    expect script.signals_groups or ProcessControl.sent.all(each => ever_awaited.has(each.pid))
    requests = [is_late, is_cancelled].count(was_made => was_made)
    expect @actors.all((pid, _) => times_sent(pid, :term).size <= requests)
    if script.signals_groups and not awaited.is_empty() and requests > requests_served {
      reachable = @world.running.filter(each => not ProcessControl.foreign.has(each.id.pid))
      expect reachable.all(each => times_sent(each.id.pid, :term).last() == now())
      requests_served = requests
    }

    for pid in awaited.filter(pid => not ProcessControl.foreign.has(pid)) {
      expect min(requests, 1) <= times_sent(pid, :term).size <= requests
    }

    if deadline is some(limit) and now() >= limit and not is_cancelled and not awaited.is_empty() {
      is_late = true
    }
  }
}

// The wrapper is sent SIGHUP before the first look.
fn Play.run_sweep(edit self, succession: Succession) {
  var cleanup = Sweep.new(succession.roster), seen = Set<Id>()
  var received: List<SignalKind> = [:hup, :chld]
  earlier = copy ProcessControl.sent
  while not cleanup.is_over() {
    survey = @look()
    _ = signal_leftovers(edit cleanup, survey, received, edit @graces, edit @errors)
    @expect_graces_kept()
    for each in @world.running.filter(each => not ProcessControl.foreign.has(each.id.pid)) {
      seen.add(each.id)
      had = earlier.count(signal => signal.pid == each.id.pid and signal.kind is :term)
      expect times_sent(each.id.pid, :term).size == max(had, 1)
      expect received.is_empty() or times_sent(each.id.pid, :hup).size == 1
    }

    received.clear()
  }

  expect @world.running.all(each => ProcessControl.foreign.has(each.id.pid))
  expect Set.of(cleanup.leftovers()) == Set.of(@world.running.map(each => each.id))
  expect seen.all(id => cleanup.stopped.has(id) or ProcessControl.foreign.has(id.pid))
  expect cleanup.stopped.all(id => not @is_running(id))
  expect ProcessControl.sent.all(each => each.kind is not :chld)
}

test "whatever a launch does about SIGTERM, its limit and graces are kept, and nothing is left" (
  nodes: [Node; 6],
  script: Script,
  timeout: Slot?,
  grace: Slot,
  has_pid_file: Bool,
) {
  var play = Play.new(nodes, 300ms * (grace + 1))
  deadline = timeout.map(slot => now() + 600ms * (slot + 1))
  rules = Rules {
    settle: 500ms,
    deadline,
    pid_file_names: if has_pid_file { ["pid"] } else { [] },
    signals_groups: script.signals_groups,
  }

  var succession = Succession.new(rules, launcher.id)
  is_late = play.run_work(edit succession, script, deadline)
  expect succession.outcome(:exited(0)).exit_code() == if is_late { 124 } else { 0 }

  // It takes two graces at most, since one that's handed over to doesn't hand over again.
  began = now()
  play.run_sweep(succession)
  expect now() - began <= 600ms * (grace + 1) + tick * 5
}

test "a leftover that can't be signalled is tried at each look, and reported as left running" {
  node = Node { parent: 0, reaction: :dies, lifetime: none, signs: Signs { is_helper: true } }
  nodes = [Node { ..node, lifetime: 0 }, Node { ..node, reaction: :is_foreign }]
  var play = Play.new(nodes + [nodes[1]], 400ms)
  var succession = Succession.new(Rules { settle: 0s }, launcher.id)
  _ = play.run_work(edit succession, Script { cancel: none, pid_file_writes: [none, none] }, none)

  var cleanup = Sweep.new(succession.roster)
  while not cleanup.is_over() {
    survey = play.look()
    _ = signal_leftovers(edit cleanup, survey, [], edit play.graces, edit play.errors)
    ProcessControl.foreign.swap_remove(3)
  }

  expect tick * play.ticks < 2s
  expect narrator.closing(succession, cleanup.roster, :timed_out)
    == ["left running: p4[4]", "result: timed out"]
  json = report.render(succession, :timed_out, cleanup)
  expect json.contains(`"stopped":[{"pid":3,`) and json.contains(`}}],"left_running":[{"pid":4,`)
}
