import ./drills { Drill, Link, Slot, play_until_over }
import ./member { Signs }
import ./samples { below, ended, exiting, top }
import ./stories { Story, listening, named, no_hints, with_both_hints, with_name, with_pid_file }
import ./worlds { World, launcher }

test "a rival that only lost by age has its turn" {
  var story = Story.new()
  younger = top(3, start_ticks: 900)
  story.expect_awaited([ended(launcher), top(2), younger], [2])
  story.expect_awaited([ended(top(2)), younger], [3])
}

test "a late worker's early ending counts, after a handover or a request to stop too" {
  how = each(Ending.exited(3), :unknown)
  var story = Story.new()
  late = top(3, start_ticks: 900)
  story.expect_awaited([ended(launcher), top(2), late], [2])
  story.expect_awaited([top(2), ended(late, how)], [2])
  story.expect_awaited([ended(top(2)), top(4)], [4])
  if each(true, false) { expect story.send([:term]) == "term>4" }
  expect story.see([ended(top(4))]) == how
}

test "a late worker has no turn if the older failed, and no signal was forwarded" {
  var story = Story.new()
  late = top(3, start_ticks: 900)
  story.expect_awaited([ended(launcher), top(2), late], [2])
  expect story.send([:chld]) == ""
  expect story.see([ended(top(2), :exited(2)), late]) == :exited(2)
}

test "a late worker gets a signal before its turn, and is then awaited however the older ends" {
  older: u8 = each(0, 2)
  var story = Story.new()
  late = top(3, start_ticks: 900)
  story.expect_awaited([ended(launcher), top(2), late], [2])
  expect story.send([:term]) == "term>2 term>3"
  story.expect_awaited([ended(top(2), :exited(older)), late], [3])
  expect story.send() == ""
  expect story.see([ended(late, :exited(7))]) == :exited(if older == 0 { u8(7) } else { older })
}

test "a late go-between isn't said to tie with the child that has taken its place" {
  var story = Story.new()
  late = top(3, start_ticks: 900)
  story.expect_awaited([ended(launcher), top(2), late, below(late, 4)], [2])
  expect story.send([:hup]) == "hup>2 hup>3"
  expect story.glimpse([ended(top(2), :killed(1)), ended(late, :killed(1)), top(4)]) is none
  expect story.send() == "hup>4" and not story.succession.stage.is_tie()
}

test "a late worker's successor is a go-between even if it dies just as a choice is made" {
  var story = Story.new()
  late = top(3, start_ticks: 900)
  story.expect_awaited([ended(launcher), top(2), late], [2])
  story.expect_awaited([top(2), ended(late), top(4), below(top(4), 5)], [2])
  expect story.glimpse([ended(top(2)), top(4), below(top(4), 5)]) is none
  story.now += 1s
  story.succession.receive(:hup)
  expect story.glimpse([ended(top(4), :killed(1)), top(5)]) is none
  expect story.send() == "hup>5"
  expect story.see([ended(top(5), :exited(7))]) == :exited(7)
}

test "a hint that turns up later rules a late worker out" {
  rules = each(with_name, with_pid_file)
  var story = Story.new(rules)
  late = top(3, start_ticks: 900)
  story.expect_awaited([ended(launcher), top(2), late], [2])
  story.expect_awaited([top(2), ended(late, :exited(3))], [2])
  story.write_pid_file(2)
  program = top(2, Signs { is_named: rules.expects_name })
  if rules.expects_name { story.expect_awaited([program], [2]) }
  expect story.see([ended(program)]) == :exited(0)
}

test "a name doesn't rule out a late worker that has it" {
  var story = Story.new(with_name)
  late = top(3, named, start_ticks: 900)
  story.expect_awaited([ended(launcher), top(2, named), late], [2])
  story.expect_awaited([ended(top(2, named)), ended(late, :exited(3)), top(4)], [4])
  story.expect_awaited([top(4, named)], [4])
  expect story.see([ended(top(4, named))]) == :exited(3)
}

test "a name doesn't rule out a late worker whose own name couldn't be read as it exited" {
  var story = Story.new(with_name)
  late = top(3, named, start_ticks: 900)
  story.expect_awaited([ended(launcher), top(2, named), late], [2])
  expect story.glimpse([top(2, named), exiting(late)]) is none
  story.expect_awaited([top(2, named), ended(exiting(late), :exited(3))], [2])
  story.expect_awaited([ended(top(2, named)), top(4, named)], [4])
  expect story.see([ended(top(4, named))]) == :exited(3)
}

test "a new orphan with the expected name is a late worker, unless a pid file names the program" {
  has_pid_file = each(false, true)
  var story = Story.new(if has_pid_file { with_both_hints } else { with_name })
  story.write_pid_file(3)
  story.expect_awaited([ended(launcher), top(2), below(top(2), 3, named)], [3])
  story.expect_awaited([ended(top(2)), top(3, named), top(4, named)], [3])
  story.expect_awaited([top(3, named), ended(top(4, named), :exited(5))], [3])
  expect story.see([ended(top(3, named))]) == if has_pid_file { :exited(0) } else { :exited(5) }
}

test "a late worker keeps its turn when a successor outweighs it" {
  var story = Story.new()
  late = top(3, start_ticks: 900)
  story.expect_awaited([ended(launcher), top(2), late], [2])
  story.expect_awaited([ended(top(2)), late, top(4, listening)], [4])
  story.expect_awaited([ended(top(4)), late], [3])
}

test "a successor that loses by age counts too, unlike one that loses by more" {
  var story = Story.new()
  late = top(4, listening, start_ticks: 900)
  story.expect_awaited([ended(launcher), top(2)], [2])
  story.expect_awaited([ended(top(2)), top(3, listening), late, top(5)], [3])
  story.expect_awaited([top(3), ended(late, :exited(4)), ended(top(5), :exited(5))], [3])
  expect story.see([ended(top(3))]) == :exited(4)
}

test "a late worker beneath a shell has its turn after the older one's supervisor" {
  var story = Story.new()
  late = Member { ..below(top(3), 5, listening), id: top(5, start_ticks: 900).id }
  story.expect_awaited([ended(launcher), top(2), top(3), below(top(2), 4, listening), late], [4])
  story.expect_awaited([top(2), top(3), late], [2])
  story.expect_awaited([ended(top(2)), top(3), late], [5])
}

test "a named late worker beneath a shell goes before the older one's supervisor, stopped or not" {
  is_stopped = each(true, false)
  var story = Story.new(with_name)
  late = Member { ..below(top(3), 5, named), id: top(5, start_ticks: 900).id }
  story.expect_awaited([ended(launcher), top(2), top(3), below(top(2), 4, named), late], [4])
  if is_stopped { expect story.send([:term]) == "term>4 term>5" }
  for _ in 0..7 { expect story.glimpse([top(2), top(3), late]) is none }
  expect story.succession.stages_from(2)[0].awaited.filter(id => id.pid != 4) == [late.id]
  story.expect_awaited([top(2), top(3), late], [5])
  story.expect_awaited([top(2), top(3)], [2, 3])
}

test "a late worker that loses twice is reported once" {
  var story = Story.new()
  later = [top(3, start_ticks: 900), top(4, start_ticks: 1800)]
  story.expect_awaited([ended(launcher), top(2)] + later, [2])
  story.expect_awaited([ended(top(2))] + later, [3])
  expect story.succession.stages_from(0).flat_map(stage => copy stage.late_workers)
    == later.map(each => each.id)
}

test "a request to stop that comes between the older and a late worker reaches the late worker" {
  var story = Story.new()
  late = top(3, start_ticks: 900)
  story.expect_awaited([ended(launcher), top(2), late], [2])
  expect story.glimpse([ended(top(2)), late]) is none
  expect story.send([:term]) == "term>3"
  story.expect_awaited([late], [3])
  expect story.send() == ""
}

type Fate = succeeds | crashes | vanishes

// It starts `gap` seconds after the one before it.
data Worker { gap: Slot, lifetime: Slot, fate: Fate }

fn Worker.ending(self, pid: Int) -> Ending {
  match @fate {
    :succeeds => :exited(0)
    :crashes => :exited(u8(pid))
    :vanishes => :unknown
  }
}

test "staggered workers end as a tie does, in whatever order they end" (
  workers: [Worker; 4],
  is_named: Bool,
) {
  var story = Story.new(if is_named { with_name } else { no_hints }), world = World {}
  for worker in workers {
    story.now += 1s * worker.gap
    world.fork(launcher, Signs { is_named }, story.now)
  }

  world.exit(launcher, is_clean: true)
  processes = copy world.running
  expect story.see(world.survey()) is none

  var endings = List<Ending?>.filled(workers.size, none)
  outcome = play_until_over(100, turn => {
    for at, worker in workers {
      if turn != 5 * worker.lifetime { continue }
      how = worker.ending(processes[at].id.pid)
      world.end(processes[at], how)
      endings[at] = how
    }

    story.glimpse(world.survey())
  })

  first_failed = endings.find_where(how => how is some(:exited(1..=255)))
  if first_failed is some(at) {
    expect outcome == endings[at]
    expect not endings[..at].has(none)
  } else {
    expect outcome == if endings.has(:unknown) { :unknown } else { :exited(0) }
    expect not endings.has(none)
  }
}

test "a late worker's last successor speaks for it, whenever the older one ends" (
  links: [Link; 3],
  older_lifetime: Slot,
  is_clean: Bool,
) {
  var drill = Drill { story: Story.new() }
  for start in [0s, 3s] { drill.world.fork(launcher, Signs {}, start) }
  drill.world.exit(launcher, is_clean: true)
  older = copy drill.world.running[0]
  var worker = copy drill.world.running[1], done = 0, due = 0
  drill.expect_waiting(31)

  outcome = play_until_over(200, turn => {
    if turn == 30 * older_lifetime { drill.world.exit(older, is_clean: true) }
    while done < links.size and turn == due {
      worker = drill.hand_over(worker, links[done].is_seen_forking)
      due += 7 * links[done].lifetime
      done += 1
    }

    if turn == due { drill.world.exit(worker, is_clean) }
    drill.turn()
  })

  expect outcome == :exited(if is_clean { u8(0) } else { u8(worker.id.pid) })
  expect drill.world.running.is_empty()
}

// If `is_go_between`, a signal kills it, and a job beneath it does the work.
data Shift { gap: Slot, handover: Link?, is_go_between: Bool, is_clean: Bool }

test "a signal reaches each staggered worker at once, and then all of them are awaited" (
  shifts: [Shift; 4],
  is_stop: Bool,
  is_to_group: Bool,
  oldest_ended_ago: Slot?,
  signals_groups: Bool,
) {
  kind = if is_stop { SignalKind.term } else { SignalKind.hup }
  var drill = Drill { story: Story.new(Rules { ..no_hints, signals_groups }) }
  var workers = List<Member>()
  for shift in shifts {
    drill.story.now += 1s * shift.gap
    workers.push(drill.start(launcher))
  }

  drill.world.exit(launcher, is_clean: true)
  drill.expect_waiting(10)

  var mortal = List<Member>(), failures = List<(Id, Ending)>()
  for at, shift in shifts {
    if shift.handover is some(link) {
      workers[at] = drill.hand_over(workers[at], link.is_seen_forking)
      drill.expect_waiting(1 + link.lifetime)
      while drill.story.succession.is_unsettled() { drill.expect_waiting(1) }
    }

    rank = workers[at].id
    is_go_between = shift.is_go_between and (at > 0 or oldest_ended_ago is none)
    if is_go_between {
      mortal.push(workers[at])
      workers[at] = drill.start(workers[at])
      drill.expect_waiting(1)
    }

    if not shift.is_clean { failures.push((rank, :exited(u8(workers[at].id.pid)))) }
    if is_go_between { failures.push((rank, :killed(kind.number))) }
  }

  // The signal may come as late as the look that ends the oldest's settling time.
  if oldest_ended_ago is some(turns) {
    drill.world.exit(workers[0], shifts[0].is_clean)
    drill.expect_waiting(2 + turns)
  }

  drill.receive(kind)
  if is_to_group {
    for each in mortal { drill.world.end(each, :killed(kind.number)) }
  }

  drill.expect_waiting(2, mortal)
  expect drill.world.running.all(each => drill.signals_to(each) == [kind])
  for at, shift in shifts {
    if at == 0 and oldest_ended_ago is not none { continue }
    drill.expect_waiting(10)
    expect drill.signals_to(workers[at]) == [kind]
    drill.world.exit(workers[at], shift.is_clean)
  }

  expect drill.outcome() == (failures.min_by(each => each.0).map(each => each.1) else :exited(0))
}

type Source = shell | program | crashed | child_of_crashed

// It's orphaned by a double fork, and one with no `lifetime` is first seen when it has ended.
data Stray { source: Source, is_seen_forking: Bool, is_named: Bool, lifetime: Slot, is_clean: Bool }

test "of the orphans that turn up beside a named program, the named count unless they're debris" (
  strays: [Stray; 4],
  is_cancelled: Bool,
) {
  var drill = Drill { story: Story.new(with_name) }
  shell = drill.start(launcher)
  program = drill.start(launcher, named)
  rival = drill.start(launcher, named)
  rivals_child = drill.start(rival)
  drill.world.exit(launcher, is_clean: true)
  drill.expect_waiting(10)

  var failures = List<Ending>(), lasting = List<Member>()
  if strays.any(stray => stray.source is :crashed | :child_of_crashed) {
    for stray in strays.filter(stray => stray.source is :crashed) {
      _ = drill.start(rival, Signs { is_named: stray.is_named })
      if stray.is_seen_forking { drill.expect_waiting(1) }
    }

    drill.world.exit(rival, is_clean: false)
    failures.push(:exited(u8(rival.id.pid)))
  } else {
    drill.world.wind_up(rival, is_clean: true)
  }

  drill.expect_waiting(10)
  var counted = List<Id>()
  for stray in strays {
    middle = drill.start(match stray.source {
      :shell => shell
      :program => program
      :child_of_crashed => rivals_child
      :crashed => continue
    })

    orphan = drill.start(middle, Signs { is_named: stray.is_named })
    if stray.is_seen_forking { drill.expect_waiting(1) }
    drill.world.exit(middle, is_clean: true)

    // So long after the crash, only a parent that was seen can show that it's debris.
    counts = stray.is_named and not (stray.source is :child_of_crashed and stray.is_seen_forking)
    if counts { counted.push(orphan.id) }
    if counts and stray.lifetime == 4 {
      lasting.push(orphan)
    } else {
      drill.expect_waiting(stray.lifetime)
      drill.world.exit(orphan, stray.is_clean)
      if counts and not stray.is_clean { failures.push(:exited(u8(orphan.id.pid))) }
    }

    drill.expect_waiting(10)
  }

  expect drill.story.succession.late_workers == counted
  if is_cancelled {
    drill.receive(:term)
    drill.expect_waiting(1)
    expect drill.sent.map(each => each.to) == [program.id] + lasting.map(each => each.id)
  }

  drill.world.exit(program, is_clean: true)
  if not lasting.is_empty() { drill.expect_waiting(10) }
  for each in copy drill.world.running { drill.world.exit(each, is_clean: true) }
  expect drill.outcome() == (failures.first() else :exited(0))
}
