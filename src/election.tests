import ./drills { Drill }
import ./member { Signs }
import ./samples { below, ended, top }
import ./stories { Story, listening, named, no_hints, with_name, with_pid_file }
import ./worlds { launcher }

test "a double fork that's over before the first look gives the daemon's status" {
  var story = Story.new()
  expect story.see([ended(launcher), ended(top(2)), ended(top(3), :exited(7))]) == :exited(7)
}

test "a server that crashes before the choice counts, though another listens" {
  var story = Story.new()
  story.expect_awaited([ended(launcher), ended(top(2), :exited(5)), top(3, listening)], [3])
  expect story.see([ended(top(3))]) == :exited(5)
}

test "a launcher is only the program if nothing else could have been" {
  rules = each(no_hints, with_name, with_pid_file, Rules { ..no_hints, sees_every_orphan: false })
  is_trusted = rules == no_hints
  may_have_reaped = each(true, false)
  code: u8 = each(0, 3)
  var story = Story.new(rules)
  outcome = story.see([Member { ..launcher, may_have_reaped, ending: :exited(code) }])
  expect outcome == if is_trusted and not may_have_reaped { :exited(code) } else { :unknown }
}

test "a name that turns up late settles a tie, or overturns a guess" {
  var story = Story.new()
  expect story.see([ended(launcher), top(2, each(Signs {}, listening)), top(3)]) is none
  story.expect_awaited([top(2), top(3, named)], [3])
  expect story.see([top(2), ended(top(3, named))]) == :exited(0)
}

test "one of a named tie that restarts doesn't cover for the other's failure" {
  var story = Story.new(with_name)
  story.expect_awaited([ended(launcher), top(2, named), top(3, named)], [2, 3])
  story.expect_awaited([ended(top(2, named), :exited(3)), top(3, named)], [3])
  story.expect_awaited([ended(top(3, named)), top(4)], [4])
  story.expect_awaited([top(4, named)], [4])
  expect story.see([ended(top(4, named))]) == :exited(3)
}

test "a launcher with the expected name can still hand over" {
  var story = Story.new(with_name)
  story.expect_awaited([ended(top(1, named)), top(2)], [2])
}

test "a named program that the launcher collected has an unknown ending" {
  var story = Story.new(with_name)
  story.expect_awaited([launcher, below(launcher, 2), below(launcher, 3, named)], [1])
  story.expect_awaited([launcher, below(launcher, 2)], [1])
  expect story.see([ended(launcher), top(2)]) == :unknown
}

table Crash  | how: Ending {
  exits      | :exited(5)
  faults     | :killed(11)
  is_stopped | :killed(15)
}

// One that crashes does so before anyone has seen its open files.
data Entrant { is_listening: Bool, holds_lock: Bool, is_helper: Bool, crash: Crash? }

test "no socket or lock hides a failure that came before the choice, unless that was SIGTERM" (
  entrants: [Entrant; 4],
  has_socket: Bool,
  is_named: Bool,
  is_handover: Bool,
) {
  var drill = Drill { story: Story.new() }, starter = launcher
  if is_handover {
    starter = drill.start(launcher, Signs { is_named })
    drill.world.exit(launcher, is_clean: true)
    drill.expect_waiting(10)
  }

  var sound: List<Member> = [
    drill.start(starter, Signs { is_named, is_listening: has_socket, holds_lock: not has_socket }),
  ]
  var crashes = List<(Member, Ending)>()
  for Entrant { is_listening, holds_lock, is_helper, crash } in entrants {
    if crash is some(kind) {
      crashes.push((drill.start(starter, Signs { is_named, is_helper }), kind.how))
    } else {
      sound.push(drill.start(starter, Signs { is_named, is_listening, holds_lock }))
    }
  }

  drill.world.exit(starter, is_clean: true)
  for (process, how) in crashes { drill.world.end(process, how) }
  drill.expect_waiting(20)

  // Those that were running, and lost, are left alone.
  for each in weighing.leaders(sound) { drill.world.exit(each, is_clean: true) }
  counted = crashes.filter(((process, how)) => not process.signs.is_helper and how != :killed(15))
  expect drill.outcome() == (counted.first().map(each => each.1) else :exited(0))
}
