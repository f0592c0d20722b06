// Named workers that lose a choice beneath their start scripts, and are readmitted as orphans.
import ./drills { Drill, OpenFiles, Sequel, Slot, play_until_over }
import ./member { Signs }
import ./process { Id }
import ./samples { below, ended, top }
import ./stories { Story, listening, named, with_name }
import ./succession { Rules }
import ./worlds { launcher }

test "a named worker that was beneath its start script at the choice counts once it's orphaned" {
  program = top(2, Signs { ..named, is_listening: each(false, true) })
  var story = Story.new(with_name)
  story.expect_awaited([ended(launcher), program, top(3), below(top(3), 4, named)], [2])
  story.expect_awaited([program, ended(top(3)), top(4, named)], [2])
  story.expect_awaited([program, ended(top(4, named), :exited(5))], [2])
  expect story.see([ended(program)]) == :exited(5)
}

test "a named worker that its start script leaves gets a cancel once, and is then awaited" {
  program = top(2, named)
  var story = Story.new(with_name)
  story.expect_awaited([ended(launcher), program, top(3), below(top(3), 4, named)], [2])
  story.expect_awaited([program, ended(top(3)), top(4, named)], [2])
  expect story.send([:term]) == "term>2 term>4"
  story.expect_awaited([ended(program), top(4, named)], [4])
  expect story.send() == ""
  expect story.see([ended(top(4, named), :exited(7))]) == :exited(7)
}

test "neither a readmitted worker nor its child takes over from a program whose ending is unknown" {
  program = below(top(2), 4, Signs { ..named, is_listening: true })
  var story = Story.new(with_name)
  story.expect_awaited([ended(launcher), top(2), top(3), program, below(top(3), 5, named)], [4])
  story.expect_awaited([top(2), ended(top(3)), program, top(5, named)], [4])

  // A successor that fails leaves the late worker no turn, so the supervisor is awaited.
  successor = top(6, program.signs)
  others = [top(2), top(5, named), below(top(5), 7, named)]
  story.expect_awaited(others + [successor], [6])
  story.expect_awaited(others + [ended(successor, :exited(3))], [2])
  expect story.succession.answerable == [program.id, successor.id]
}

test "a start script's orphan is no late worker if it's debris, or no longer has the name" {
  is_debris = each(true, false)
  script = top(3, Signs { is_named: is_debris })
  var story = Story.new(with_name)
  story.expect_awaited([ended(launcher), top(2, named), top(3), below(top(3), 4, named)], [2])
  story.expect_awaited([top(2, named), script, below(script, 4, named)], [2])
  story.expect_awaited([top(2, named), ended(script, :exited(1)), top(4, script.signs)], [2])
  expect story.send([:term]) == "term>2"
}

test "a start script's named orphan counts if it's left in a handover, but not beside a guess" {
  is_in_time = each(true, false)
  starting = [top(3), below(top(3), 4, named)]
  successor = top(5, listening)
  var story = Story.new(with_name)
  story.expect_awaited([ended(launcher), top(2, named)] + starting, [2])
  expect story.glimpse([ended(top(2, named)), successor] + starting) is none
  if not is_in_time { story.expect_awaited([successor] + starting, [5]) }
  awaited: List<Int> = if is_in_time { [4, 5] } else { [5] }
  story.expect_awaited([ended(top(3)), top(4, named), successor], awaited)
}

test "a readmitted worker doesn't push out the successor, even if the program ran its script" {
  program = top(2, named)
  script = below(program, 3)
  var story = Story.new(with_name)
  story.expect_awaited([ended(launcher), program, script, below(script, 4, named)], [2])
  story.expect_awaited([program, top(4, named)], [2])
  story.expect_awaited([ended(program), top(4, named), top(5)], [4, 5])
  expect story.see([ended(top(4, named)), ended(top(5), :exited(5))]) == :exited(5)
}

test "a readmitted worker's turn doesn't rule out the failed successor of another late worker" {
  program = top(2, named)
  var story = Story.new(with_name)
  story.expect_awaited([ended(launcher), program, top(3), below(top(3), 4, named)], [2])
  story.expect_awaited([program, ended(top(3)), top(4, named), top(5, named)], [2])
  story.expect_awaited([program, top(4, named), ended(top(5)), ended(top(6), :exited(5))], [2])
  story.expect_awaited([ended(program), top(4, named)], [4])
  expect story.see([ended(top(4, named))]) == :exited(5)
}

type Starter = launcher | subshell | program

// If `hands_over`, it leaves a successor, which ends at once.
data SlowStart { starter: Starter, pause: Slot, lifetime: Slot, hands_over: Bool, is_clean: Bool }

// This may be the turn that the program ends, unless it would then be that one's own orphan.
fn SlowStart.turn_left(self) -> Int {
  @pause * if @starter is :program { 4 } else { 5 }
}

fn SlowStart.last_turn(self) -> Int { @turn_left() + 10 * @lifetime }

test "each named worker that a start script leaves while the program runs is part of the work" (
  starts: [SlowStart; 3],
  files: OpenFiles,
  is_named_late: Bool,
  sequel: Sequel,
  successor: OpenFiles,
  is_successor_named: Bool,
  is_clean: Bool,
  signals_groups: Bool,
) {
  var drill = Drill { story: Story.new(Rules { ..with_name, signals_groups }) }
  program = drill.start(launcher, files.signs(is_named: not is_named_late))
  subshell = drill.start(launcher)
  scripts = starts.map(start => {
    drill.start(match start.starter {
      :launcher => launcher
      :subshell => subshell
      :program => program
    })
  })

  workers = scripts.map(script => drill.start(script, Signs { is_named: not is_named_late }))
  var work = [program.id] + workers.map(each => each.id), failed = List<Id>()
  drill.world.exit(launcher, is_clean: true)
  drill.expect_waiting(10)
  for edit each in drill.world.running { each.signs.is_named = work.has(each.id) }
  drill.expect_waiting(1)

  // An unnamed orphan is no successor after SIGTERM, and the program's named one would rule it out.
  needs_name = sequel is :cancel or (sequel is :successor and is_successor_named)
  var last = program
  outcome = play_until_over(100, turn => {
    for at, start in starts {
      if turn == start.turn_left() { drill.world.exit(scripts[at], start.is_clean) }
      if turn != start.last_turn() { continue }
      var finisher = workers[at]
      if start.hands_over {
        finisher = drill.start(workers[at], Signs { is_named: needs_name })
        drill.world.exit(workers[at], is_clean: true)
      }

      drill.world.exit(finisher, start.is_clean)
      if not start.is_clean { failed.push(finisher.id) }
    }

    if turn == 12 and sequel is :cancel { drill.receive(:term) }
    if turn == 20 and sequel is :successor {
      last = drill.start(program, successor.signs(is_successor_named))
      work.push(last.id)
      drill.world.exit(program, is_clean: true)
    }

    if turn == if sequel is :successor { 40 } else { 20 } {
      drill.world.exit(last, is_clean)
      if not is_clean { failed.push(last.id) }
    }

    drill.turn()
  })

  expect outcome == :exited(failed.min().map(id => u8(id.pid)) else 0)

  // Only the program's failure ends the wait early, and not after a cancel.
  is_abandoned = drill.world.running.any(each => work.has(each.id))
  expect not is_abandoned or (failed.has(last.id) and sequel is not :cancel)
  for at, each in workers {
    is_in_reach = starts[at].last_turn() > 12 and (starts[at].lifetime > 0 or signals_groups)
    expect drill.signals_to(each).size == if sequel is :cancel and is_in_reach { 1 } else { 0 }
    expect drill.story.succession.late_workers.has(each.id)
    expect drill.told.any(news => news.contains("[{each.id.pid}]"))
  }
}
