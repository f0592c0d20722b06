// The processes that pid files name, as the succession follows them.
import system
import ./drills { Slot, play_until_over }
import ./member { Signs }
import ./pid_file { Reading }
import ./samples { below, ended, top }
import ./stories { Story, listening, named, no_hints, with_both_hints, with_pid_file }
import ./succession { Rules, Succession, Survey }
import ./worlds { World, launcher }

test "a pid file outweighs every other sign" {
  var story = Story.new(with_pid_file)
  story.write_pid_file(3)
  story.expect_awaited([ended(launcher), top(2, named), top(3), top(4)], [3])
  expect story.see([top(2, named), ended(top(3)), top(4)]) == :exited(0)
}

test "the name still picks a successor among the children of a pid file's holder" {
  var story = Story.new(with_both_hints)
  story.write_pid_file(2)
  story.expect_awaited([ended(launcher), top(2), below(top(2), 3, named), below(top(2), 4)], [2])
  story.expect_awaited([ended(top(2)), top(3, named), top(4, listening)], [3])
}

test "a rewritten pid file is a handover, which may be taken back" {
  var story = Story.new(with_pid_file)
  story.write_pid_file(2)
  story.expect_awaited([ended(launcher), top(2)], [2])
  for pid in [3, 2] {
    story.write_pid_file(pid)
    story.expect_awaited([top(2), below(top(2), 3)], [pid])
  }

  expect story.see([ended(top(2))]) == :exited(0)
}

test "a pid file that names the parent of a daemon doesn't end the wait" {
  var story = Story.new(with_pid_file)
  story.write_pid_file(2)
  story.expect_awaited([ended(launcher), ended(top(2)), top(3)], [3])
}

test "a request to stop reaches a pid file's new holder through its parent" {
  var story = Story.new(with_pid_file)
  story.write_pid_file(2)
  story.expect_awaited([ended(launcher), top(2), top(3)], [2])
  story.succession.receive(:term)
  story.write_pid_file(4)
  story.expect_awaited([ended(top(2)), top(3), below(top(3), 4)], [3])
  story.expect_awaited([ended(top(3), :killed(15)), top(4)], [4])
}

// It writes its own pid file, and may then hand over to a daemon that writes none.
data Service { writes_at: Slot, hands_over_after: Slot?, lifetime: Slot, is_clean: Bool }

test "services with a pid file each end as a tie does, in whatever order they write them" (
  services: [Service; 3],
) {
  var succession =
    Succession.new(Rules { ..no_hints, pid_file_names: ["a", "b", "c"] }, launcher.id)
  var world = World {}, readings = services.map(_ => Reading { contents: :nothing })
  for _ in services { world.fork(launcher, Signs {}, 0s) }
  world.exit(launcher, is_clean: true)

  var workers = copy world.running
  outcome = play_until_over(200, turn => {
    now = 100ms * turn
    for at, service in services {
      if turn == 10 * service.writes_at {
        readings[at].contents = :number(workers[at].id.pid, system.FileTime.from_seconds(0))
      }

      if service.hands_over_after is some(delay) and turn == 10 * (service.writes_at + delay) + 1 {
        world.fork(workers[at], Signs {}, now)
        world.exit(workers[at], is_clean: true)
        workers[at] = world.running[world.running.size - 1]
      }

      if turn == 100 + 10 * service.lifetime { world.exit(workers[at], service.is_clean) }
    }

    succession.advance(Survey { now, members: world.survey(), readings })
  })

  expect outcome.is_success() == services.all(service => service.is_clean)
  expect outcome is not :unknown

  // A daemon that has only lost by age has no turn after a failure.
  expect not world.running.any(each => not succession.late_workers.has(each.id))
}
