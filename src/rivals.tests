import ./drills { Drill, Hint, Link, Sequel, Slot, play_until_over }
import ./member { Signs }
import ./samples { below, ended, exiting, top }
import ./stories { Story, listening, named, with_both_hints, with_name, with_pid_file }
import ./worlds { launcher }

test "neither a beaten rival nor a helper succeeds by outliving the program" {
  var story = Story.new()
  story.expect_awaited([ended(launcher), top(2, listening), top(3)], [2])
  expect story.see([ended(top(2)), top(3), top(4, Signs { is_helper: true })]) == :exited(0)
}

test "a beaten rival that takes the name is a late worker, unless a pid file names the program" {
  has_pid_file = each(false, true)
  var story = Story.new(if has_pid_file { with_both_hints } else { with_name })
  story.write_pid_file(2)
  story.expect_awaited([ended(launcher), top(2, named), top(3)], [2])
  renamed = Member { ..top(3, named), name: "job" }
  story.expect_awaited([top(2, named), ended(renamed, :exited(5))], [2])
  expect story.see([ended(top(2, named))]) == if has_pid_file { :exited(0) } else { :exited(5) }
}

test "a rival that had the name when it lost at the top of the tree is no late worker" {
  server = top(2, Signs { ..named, is_listening: true })
  var story = Story.new(with_name)
  story.expect_awaited([ended(launcher), server, top(3, named)], [2])
  story.expect_awaited([server, ended(top(3, named), :exited(5))], [2])
  expect story.see([ended(server)]) == :exited(0)
}

test "a rival that had the name when it lost doesn't hide the program's unknown ending" {
  var story = Story.new(with_both_hints)
  story.write_pid_file(4)
  story.expect_awaited([ended(launcher), top(2), top(3, named), below(top(2), 4, named)], [4])
  story.expect_awaited([top(2), top(3, named)], [2])
  expect story.see([ended(top(2)), top(3, named)]) == :unknown
}

test "a rival that had the name when it lost doesn't displace the program's successor" {
  var story = Story.new(with_both_hints)
  story.write_pid_file(2)
  story.expect_awaited([ended(launcher), top(2), top(3, named)], [2])
  story.expect_awaited([ended(top(2)), top(3, named), top(4)], [4])
  expect story.see([top(3, named), ended(top(4), :exited(5))]) == :exited(5)
}

test "a rival's named worker displaces no successor, unless the rival only takes the name then" {
  had_name = each(true, false)
  var story = Story.new(with_both_hints)
  story.write_pid_file(2)
  rival = top(3, Signs { is_named: had_name })
  story.expect_awaited([ended(launcher), top(2), rival], [2])
  story.expect_awaited([ended(top(2)), rival, top(4)], [4])
  story.expect_awaited(
    [top(3, named), top(4), below(rival, 5, named)],
    [if had_name { 4 } else { 3 }],
  )
}

test "a process beneath an older rival has lost, even if the pid file's holder had already gone" {
  var story = Story.new(with_both_hints)
  story.write_pid_file(3)
  story.expect_awaited(
    [ended(launcher), top(2), ended(top(3)), below(top(2), 4, named), top(5)],
    [5],
  )
}

test "what a rival leaves after losing to a pid file has lost too" {
  var story = Story.new(with_pid_file)
  story.write_pid_file(2)
  story.expect_awaited([ended(launcher), top(2), top(3)], [2])
  story.expect_awaited([top(2), ended(top(3)), top(4)], [2])
  expect story.see([ended(top(2)), top(4)]) == :exited(0)
}

test "a nested rival's unseen orphan has lost to the pid file too, but a later command's hasn't" {
  start_ticks = each(0, 900)
  inner = Member { ..below(top(3), 4), id: top(4, start_ticks: start_ticks).id }
  var story = Story.new(with_pid_file)
  story.write_pid_file(2)
  story.expect_awaited([ended(launcher), top(2), top(3), inner], [2])
  story.expect_awaited([top(2), top(3), top(5)], [2])
  expect (story.see([ended(top(2)), top(3), top(5)]) is none) == (start_ticks > 0)
}

test "an orphan may succeed if it turns up long after a rival's ending, or as the program exits" {
  var story = Story.new(with_pid_file)
  story.write_pid_file(2)
  story.expect_awaited([ended(launcher), top(2), top(3)], [2])
  if each(true, false) {
    story.expect_awaited([top(2), ended(top(3))], [2])
    story.expect_awaited([top(2), top(4)], [2])
  } else {
    expect story.glimpse([exiting(top(2)), ended(top(3)), top(4)]) is none
  }

  story.expect_awaited([ended(top(2)), top(4)], [4])
}

test "the ancestor of a pid file's program isn't a rival beside it" {
  var story = Story.new(with_pid_file)
  story.write_pid_file(3)
  story.expect_awaited([ended(launcher), top(2), below(top(2), 3), below(top(2), 4)], [3])
  story.expect_awaited([ended(top(2)), top(3), top(5)], [3])
  story.expect_awaited([ended(top(3)), top(5)], [5])
}

data Rival { gap: Slot, takes_name: Bool, outlives_program: Bool, is_clean: Bool }

test "of the rivals that the name beats, sooner or later, just those that take it count" (
  rivals: [Rival; 3],
  is_named_late: Bool,
  is_signaled: Bool,
) {
  var drill = Drill { story: Story.new(with_name) }, processes = List<Member>()
  program = drill.start(launcher, Signs { is_named: not is_named_late })
  for rival in rivals {
    drill.story.now += 500ms * rival.gap
    processes.push(drill.start(launcher))
  }

  drill.world.exit(launcher, is_clean: true)
  drill.expect_waiting(10)
  drill.give_name(program)
  for at, rival in rivals {
    if rival.takes_name { drill.give_name(processes[at]) }
    if not rival.outlives_program { drill.world.exit(processes[at], rival.is_clean) }
  }

  if is_signaled { drill.receive(:hup) }
  drill.expect_waiting(10)
  expect drill.told.count(news => news.contains("has the expected name, so"))
    == rivals.count(rival => rival.takes_name)

  // The youngest go first, since they'd have no turn after an older one's failure.
  drill.world.exit(program, is_clean: true)
  for at, rival in reverse rivals {
    is_working = rival.takes_name and rival.outlives_program
    expect drill.signals_to(processes[at]).size == if is_working and is_signaled { 1 } else { 0 }
    if not is_working { continue }
    drill.expect_waiting(10)
    drill.world.exit(processes[at], rival.is_clean)
  }

  blamed = rivals.find_where(rival => rival.takes_name and not rival.is_clean)
  expect drill.outcome() == :exited(blamed.map(at => u8(processes[at].id.pid)) else 0)
}

type Defeat = by_pid_file | by_late_pid_file | by_socket
type Place = at_top | beneath_shell | beneath_supervisor | beneath_worker
type Naming = unnamed | before_defeat | after_defeat

data Rivalry {
  defeat: Defeat,
  place: Place,
  is_orphaned: Bool,
  is_supervised: Bool,
  sequel: Sequel,
  is_clean: Bool,
}

// Who is awaited at each look after the rival's defeat, and how the work ends.
fn play(rivalry: Rivalry, naming: Naming) -> (List<List<Id>>, Ending) {
  var drill = Drill {
    story: Story.new(if rivalry.defeat is :by_socket { with_name } else { with_both_hints }),
  }

  supervisor = if rivalry.is_supervised { drill.start(launcher) } else { launcher }
  program = drill.start(supervisor, Signs { ..named, is_listening: rivalry.defeat is :by_socket })
  shell = drill.start(if rivalry.place is :beneath_worker { program } else { launcher })
  parent = match rivalry.place {
    :at_top => launcher
    :beneath_supervisor => supervisor
    :beneath_shell | :beneath_worker => shell
  }

  rival = drill.start(parent, Signs { is_named: naming is :before_defeat })
  drill.world.exit(launcher, is_clean: true)
  if rivalry.defeat is :by_late_pid_file { drill.expect_waiting(10) }
  drill.story.write_pid_file(program.id.pid)
  drill.expect_waiting(10)
  if naming is :after_defeat { drill.give_name(rival) } else { drill.expect_waiting(1) }

  var awaited = List<List<Id>>()
  outcome = play_until_over(100, turn => {
    if turn == 0 and rivalry.is_orphaned and rivalry.place is :beneath_shell {
      drill.world.exit(shell, is_clean: true)
    }

    if turn == 9 and rivalry.sequel is :cancel { drill.receive(:term) }
    if turn == 9 and rivalry.sequel is :successor { _ = drill.start(program, listening) }
    if turn == 10 { drill.world.exit(program, rivalry.is_clean) }
    if turn == 30 {
      for each in copy drill.world.running { drill.world.exit(each, is_clean: false) }
    }

    conclusion = drill.turn()
    if conclusion is none { awaited.push(drill.story.succession.incumbents()) }
    conclusion
  })

  (awaited, outcome)
}

test "the name that a rival lost with changes nothing, unless it's a new orphan's" (
  rivalry: Rivalry,
) {
  is_late_worker =
    rivalry.defeat is :by_socket and rivalry.place is :beneath_shell and rivalry.is_orphaned
  expect play(rivalry, :before_defeat)
    == play(rivalry, if is_late_worker { :after_defeat } else { :unnamed })
}

// The rival hands over along `links`, and a hint may then point to the last of them.
test "nothing that comes from a rival follows a pid file's program, unless a hint points to it" (
  links: [Link; 3],
  hint: Hint,
  is_clean: Bool,
  own_handover: Link?,
) {
  var drill = Drill { story: Story.new(with_both_hints) }
  var program = drill.start(launcher), stray = drill.start(launcher, listening)
  drill.world.exit(launcher, is_clean: true)
  drill.story.write_pid_file(program.id.pid)
  drill.expect_waiting(10)
  for link in links {
    drill.expect_waiting(3 * link.lifetime)
    next = drill.start(stray, listening)
    if link.is_seen_forking { drill.expect_waiting(1) }
    drill.world.exit(stray, is_clean)
    stray = next
  }

  if hint is :late_name | :late_pid_file { drill.expect_waiting(10) }
  if hint is :name | :late_name { drill.give_name(stray) }
  if hint is :pid_file | :late_pid_file { drill.story.write_pid_file(stray.id.pid) }
  drill.expect_waiting(1)
  if hint is not :no_hint {
    drill.world.exit(program, is_clean: true)
    drill.expect_waiting(10)
    program = stray
  }

  // The program's own successor is followed, even if it turns up just as the rival ends.
  if own_handover is some(link) {
    drill.expect_waiting(link.lifetime)
    program = drill.hand_over(program, link.is_seen_forking)
    drill.expect_waiting(10)
  }

  expect drill.story.succession.incumbents() == [program.id]
  drill.world.exit(program, is_clean: true)
  expect drill.outcome() == :exited(0)
}
