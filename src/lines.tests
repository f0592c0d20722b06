import ./drills { Drill, OpenFiles, Slot }
import ./member { Signs }
import ./samples { below, ended, top }
import ./stories { Story, listening, named, with_name }
import ./worlds { launcher }

test "handovers are followed, one after another" {
  var story = Story.new()
  story.expect_awaited([ended(launcher), top(2), below(top(2), 3)], [2])
  story.expect_awaited([ended(top(2)), top(3)], [3])
  story.expect_awaited([ended(top(3)), ended(top(4)), top(5)], [5])
  expect story.see([ended(top(5), :killed(9))]) == :killed(9)
}

test "a successor that fails just before its predecessor ends still counts" {
  var story = Story.new()
  story.expect_awaited([ended(launcher), top(2)], [2])
  expect story.glimpse([top(2), ended(top(3), :exited(9))]) is none
  expect story.see([ended(top(2))]) == :exited(9)
}

test "one of a tie can hand over while the other runs on" {
  var story = Story.new()
  story.expect_awaited([ended(launcher), top(2), top(3)], [2, 3])
  story.expect_awaited([ended(top(2)), top(3), top(4)], [3, 4])
  story.expect_awaited([top(3), ended(top(4), :exited(6))], [3])
  story.expect_awaited([ended(top(3)), top(5)], [5])
  expect story.see([ended(top(5))]) == :exited(6)
}

test "what a program leaves when it's told to stop isn't a successor" {
  var story = Story.new()
  story.succession.receive(:term)
  story.expect_awaited([ended(launcher), top(2), below(top(2), 3)], [2])
  expect story.send() == "term>2"
  expect story.see([ended(top(2)), top(3)]) == :exited(0)
}

test "when two of a tie hand over together, one's successor doesn't push out the other's" {
  var story = Story.new()
  story.expect_awaited([ended(launcher), top(2), top(3)], [2, 3])
  story.expect_awaited([ended(top(2)), ended(top(3)), top(4, listening), top(5)], [4, 5])
  story.expect_awaited([ended(top(4)), top(5)], [5])
  expect story.see([ended(top(5), :exited(5))]) == :exited(5)
}

test "if hints picked a tie, one's successor never pushes out another's by having the name" {
  var story = Story.new(with_name)
  story.expect_awaited([ended(launcher), top(2, named), top(3, named)], [2, 3])
  successors = [top(4, each(named, Signs {})), top(5)]
  story.expect_awaited([ended(top(2)), ended(top(3))] + successors, [4, 5])
  story.expect_awaited([top(4, named), top(5)], [4, 5])
  expect story.see([ended(top(4)), ended(top(5), :exited(5))]) == :exited(5)
}

test "unseen orphans are weighed together if the other in the tie can't have left them" {
  may_have_reaped = each(true, false)
  other = Member { ..top(3), may_have_reaped }
  var story = Story.new()
  story.expect_awaited([ended(launcher), top(2), other], [2, 3])
  awaited: List<Int> = if may_have_reaped { [3, 4, 5] } else { [3, 4] }
  story.expect_awaited([ended(top(2)), other, top(4, listening), top(5)], awaited)
}

test "an orphan that could have come from either is weighed against its own descendants" {
  var story = Story.new()
  story.expect_awaited([ended(launcher), top(2), top(3)], [2, 3])
  orphans = [top(4), top(5), below(top(5), 6), below(top(5), 7)]
  expect story.glimpse([ended(top(2)), ended(top(3))] + orphans) is none
  story.expect_awaited([top(4), ended(top(5)), top(6, listening), top(7)], [4, 6])
  expect story.see([ended(top(4)), ended(top(6)), top(7)]) == :exited(0)
}

test "neither a late worker nor its successor pushes out the older one's successor" {
  late = top(3, listening, start_ticks: 900)
  worker = each(late, top(5, listening, start_ticks: 900))
  var story = Story.new()
  story.expect_awaited([ended(launcher), top(2, listening), late], [2])
  if worker != late { story.expect_awaited([top(2), ended(late), worker], [2]) }
  story.expect_awaited([ended(top(2)), top(4), worker], [4, worker.id.pid])
}

test "a successor that became a late worker by its name still beats what else its program leaves" {
  var story = Story.new(with_name)
  story.expect_awaited([ended(launcher), top(2, named), top(3, named)], [2, 3])
  if each(true, false) {
    story.expect_awaited([top(2, named), top(3, named), below(top(2), 4), below(top(2), 5)], [2, 3])
  }

  story.expect_awaited([ended(top(2)), top(3, named), top(4, named), top(5)], [3, 4])
}

test "a beaten rival's orphan can lose to the successor, but can't push it out" {
  is_listening = each(true, false)
  var story = Story.new()
  story.expect_awaited([ended(launcher), top(2, listening), top(3), below(top(3), 4)], [2])
  orphans = [top(4, Signs { is_listening }), top(5, Signs { holds_lock: true })]
  awaited: List<Int> = if is_listening { [4, 5] } else { [5] }
  story.expect_awaited([ended(top(2)), ended(top(3))] + orphans, awaited)
}

// How a program's heirs start: as its children, beneath a shell that it collects, or unseen.
type Descent = seen | through_shell | unseen | detached_unseen

data Estate { heirs: [OpenFiles; 2], descent: Descent, lifetime: Slot }

// Returns the heirs that have to be picked.
fn Drill.start_heirs(edit self, program: Member, estate: Estate) -> List<Member> {
  has_shell = estate.descent is :through_shell | :detached_unseen
  parent = if has_shell { @start(program) } else { copy program }
  var heirs = List<Member>()
  for OpenFiles { is_listening, holds_lock } in estate.heirs {
    heirs.push(@start(parent, Signs { is_listening, holds_lock }))
  }

  is_seen = estate.descent is :seen | :through_shell
  if is_seen { @expect_waiting(1) }
  if has_shell { @world.exit(parent, is_clean: true) }
  if is_seen { weighing.leaders(heirs) } else { heirs }
}

test "each program in a tie keeps its own best successors, whatever the others leave" (
  estates: [Estate; 3],
  failing: Slot,
) {
  var drill = Drill { story: Story.new() }, successors = List<Member>()
  tie = estates.map(_ => drill.start(launcher))
  drill.world.exit(launcher, is_clean: true)

  // Each has run a command, so any of them could have left an orphan.
  for program in tie { drill.world.exit(drill.start(program), is_clean: true) }
  drill.expect_waiting(10)
  for at, estate in estates {
    if estate.descent is not :unseen { successors += drill.start_heirs(tie[at], estate) }
  }

  drill.expect_waiting(10)
  for turn in 0..20 {
    for at, estate in estates {
      if turn != estate.lifetime { continue }
      if estate.descent is :unseen { successors += drill.start_heirs(tie[at], estate) }
      drill.world.exit(tie[at], is_clean: true)
    }

    drill.expect_waiting(1)
  }

  expect drill.story.succession.incumbents() == successors.map(each => each.id)
  failed = successors[failing % successors.size].id
  for each in successors { drill.world.exit(each, is_clean: each.id != failed) }
  expect drill.outcome() == :exited(u8(failed.pid))
}
