import ./drills { Drill, Event, Slot, play_until_over }
import ./member { Signs }
import ./samples { below, ended, exiting, top }
import ./stories { Story, listening, no_hints, with_pid_file }
import ./worlds { launcher }

test "the program's status is given, and not the launcher's" {
  var story = Story.new()
  story.expect_awaited([launcher, below(launcher, 2)], [1])
  story.expect_awaited([ended(launcher, :exited(each(0, 9))), top(2)], [2])
  expect story.see([ended(top(2), :exited(7))]) == :exited(7)
}

test "a program may appear a little after the launcher has ended" {
  var story = Story.new()
  expect story.glimpse([ended(launcher)]) is none
  expect story.glimpse([]) is none
  story.expect_awaited([top(2)], [2])
}

test "all of a tie are awaited, and an early failure is kept" {
  var story = Story.new()
  story.expect_awaited([ended(launcher), top(2), top(3)], [2, 3])
  story.expect_awaited([ended(top(2), :exited(4)), top(3)], [3])
  expect story.see([ended(top(3))]) == :exited(4)
}

test "a program that vanishes has an unknown ending" {
  var story = Story.new()
  story.expect_awaited([ended(launcher), top(2)], [2])
  expect story.see([]) == :unknown
}

test "a vanished program that's seen again gets a new settling time when it next vanishes" {
  var story = Story.new()
  story.expect_awaited([ended(launcher), top(2)], [2])
  for _ in 0..2 {
    expect story.glimpse([]) is none
    story.expect_awaited([top(2)], [2])
  }
}

test "one of a tie that was out of sight for a while still ends the wait" {
  var story = Story.new()
  story.expect_awaited([ended(launcher), top(2), top(3)], [2, 3])
  story.expect_awaited([top(3)], [3])
  story.expect_awaited([top(2), ended(top(3))], [2])
  expect story.see([ended(top(2), :exited(7))]) == :exited(7)
}

test "a program that was out of sight is awaited again, beside its supposed successor" {
  var story = Story.new()
  story.expect_awaited([ended(launcher), top(2)], [2])
  story.expect_awaited([top(3)], [3])
  story.expect_awaited([top(2), top(3)], [3, 2])
  expect story.send([:usr1]) == "usr1>3 usr1>2"
  story.expect_awaited([top(2), ended(top(3))], [2])
  expect story.see([ended(top(2), :exited(7))]) == :exited(7)
}

test "a predecessor's zombie may be adopted just as the wait ends" {
  var story = Story.new()
  program = below(top(2), 3, listening)
  story.expect_awaited([ended(launcher), top(2), program], [3])
  story.expect_awaited([top(2), ended(program, :unknown), top(4)], [4])
  expect story.glimpse([top(2), ended(program, :unknown), ended(top(4))]) is none
  story.now += 1s
  expect story.glimpse([ended(top(2)), exiting(top(3))]) == :unknown
}

type PlainEvent = Event
  where it is :fork(_, _) | :exit(_, _) | :write_pid(_) | :signal(true) | :wait(_)

test "whatever happens, the wait ends, and with an honest status" (
  events: [PlainEvent; 24],
  has_pid_file: Bool,
) {
  var drill = Drill { story: Story.new(if has_pid_file { with_pid_file } else { no_hints }) }
  _ = drill.start(launcher)
  var observed: List<Ending> = [:unknown], was_launcher_in_file = false
  outcome = play_until_over(200, turn => {
    event = events.get(turn) else :exit(0, is_clean: true)
    drill.apply(event, lowest_pid: 1)
    if event is :write_pid(0) { was_launcher_in_file = has_pid_file }
    observed += drill.world.collected.filter_map(each => each.ending)
    drill.look()
  })

  succession = drill.story.succession
  expect observed.has(outcome)
  expect outcome != :exited(1) or was_launcher_in_file
  expect not drill.world.running.any(each => succession.stage.awaited.has(each.id))
  expect not drill.world.running.any(each => succession.holders().has(each.id))
}

// The launcher starts the first few in a row. Those that listen are picked over their parents.
test "nothing is sent twice, left untold or given up, when signals kill and /proc hides" (
  first: [(Slot, Bool); 4],
  events: [Event; 30],
  has_pid_file: Bool,
  launcher_stays: Bool,
  signals_groups: Bool,
) {
  hints = if has_pid_file { with_pid_file } else { no_hints }
  var drill = Drill { story: Story.new(Rules { ..hints, signals_groups }) }
  for (slot, is_listening) in first { drill.apply(:fork(slot, Signs { is_listening })) }
  if not launcher_stays { drill.world.exit(launcher, is_clean: false) }
  outcome = play_until_over(300, turn => {
    drill.apply(events.get(turn) else :exit(0, is_clean: true))

    // Every third process survives its signals.
    mortal = drill.world.running.filter(each => each.id.pid % 3 != 0)
    drill.turn(mortal)
  })

  succession = drill.story.succession
  in_sight = drill.in_sight()
  expect outcome != :exited(1)
  expect not (outcome.is_success() and drill.sent.any(each => each.to == launcher.id))
  expect not (drill.received.has(:term) and in_sight.any(id => succession.late_workers.has(id)))
  expect not in_sight.any(id => succession.answerable.has(id) or succession.holders().has(id))
}
