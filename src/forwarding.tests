import ./drills { Drill, Link, Slot }
import ./member { Signs }
import ./samples { below, ended, in_group, top }
import ./stories { Story, listening, named, no_hints, with_groups, with_name, with_pid_file }
import ./worlds { launcher }

test "a successor in a tie gets a signal that came during its handover" {
  var story = Story.new()
  story.expect_awaited([ended(launcher), top(2), top(3)], [2, 3])
  expect story.glimpse([ended(top(2)), top(3), top(4)]) is none
  expect story.send([:hup]) == "hup>3"
  story.expect_awaited([top(3), top(4)], [3, 4])
  expect story.send() == "hup>4"
  expect story.send() == ""
}

test "a signal from a handover reaches a successor after a double fork, and one that loses by age" {
  var story = Story.new()
  late = top(6, start_ticks: 900)
  story.expect_awaited([ended(launcher), top(2), top(3), below(top(2), 4)], [2, 3])
  expect story.glimpse([ended(top(2)), top(3), top(4), below(top(4), 5), late]) is none
  expect story.send([:hup]) == "hup>3"
  story.expect_awaited([top(3), ended(top(4)), top(5), late], [3, 5])
  expect story.send() == "hup>5 hup>6"
}

test "a successor that had a handover's signal while it was awaited before doesn't get it again" {
  var story = Story.new(with_pid_file)
  story.expect_awaited([ended(launcher), top(2), top(3)], [2, 3])
  expect story.glimpse([ended(top(2)), top(3)]) is none
  expect story.send([:hup]) == "hup>3"
  for pid in [2, 3] {
    story.write_pid_file(pid)
    expect story.glimpse([top(3)]) is none
    expect story.send() == ""
  }
}

test "a go-between's child only gets its signal if the group didn't bring it" {
  var story = Story.new(with_groups)
  moved = in_group(below(top(2), 4), 4)
  story.expect_awaited([ended(launcher), top(2), below(top(2), 3), moved], [2])
  expect story.send([:hup]) == "hup>2 hup>3"
  apart = [top(4), below(top(4), 5)].map(each => in_group(each, 4))
  story.expect_awaited([ended(top(2), :killed(1)), top(3)] + apart, [3, 4])
  expect story.send() == "hup>4 hup>5"
  expect story.see([ended(top(3), :exited(7)), ended(top(4))]) == :exited(7)
}

test "a held signal goes to the group that the program is in by the time that it's sent" {
  var story = Story.new(with_groups)
  expect story.glimpse([ended(launcher), top(2, listening), top(3), in_group(top(4), 4)]) is none
  expect story.send([:hup]) == ""
  story.expect_awaited([in_group(top(2, listening), 4), top(3), in_group(top(4), 4)], [2])
  expect story.send() == "hup>2 hup>4"
}

test "a successor in a tie gets just those of the kept signals that the group didn't bring" {
  var story = Story.new(with_groups)
  story.expect_awaited([ended(launcher), top(2), top(3)], [2, 3])
  expect story.glimpse([ended(top(2)), top(3)]) is none
  expect story.send([:hup, :hup]) == "hup>3 hup>3"
  expect story.glimpse([top(3), top(4)]) is none
  expect story.send([:hup, :term]) == "hup>3 term>3 hup>4 term>4"
  story.expect_awaited([top(3), top(4)], [3, 4])
  expect story.send() == "hup>4 hup>4"
}

test "a rival that becomes a late worker after its group was cancelled is awaited all the same" {
  var story = Story.new(Rules { ..with_groups, expects_name: true })
  story.expect_awaited([ended(launcher), top(2, named), top(3)], [2])
  expect story.send([:term]) == "term>2 term>3"
  story.expect_awaited([top(2, named), top(3, named)], [2])
  expect story.send() == ""
  story.expect_awaited([ended(top(2, named), :exited(2)), top(3, named)], [3])
}

test "a rival that only gets a signal through the group isn't awaited, and doesn't count" {
  var story = Story.new(with_groups)
  story.expect_awaited([ended(launcher), top(2, listening), top(3), top(4)], [2])
  expect story.send([:term]) == "term>2 term>3 term>4"
  expect story.see([ended(top(2)), ended(top(3), :killed(15)), top(4)]) == :exited(0)
}

data Interruption { after: Slot, is_reload: Bool }

test "each line of a tie gets each signal once and in order, whenever it hands over" (
  lines: [Link?; 3],
  interruptions: [Interruption; 4],
  is_named: Bool,
  signals_groups: Bool,
  group_numbers: [Slot; 3],
) {
  hints = if is_named { with_name } else { no_hints }
  var drill = Drill { story: Story.new(Rules { ..hints, signals_groups }) }
  tie = group_numbers.map(group => drill.start(in_group(launcher, group), Signs { is_named }))
  drill.world.exit(launcher, is_clean: true)
  drill.expect_waiting(10)

  var successors = Map<Int, Member>(), received_before = Map<Int, Size>()
  for turn in 0..30 {
    for at, handover in lines {
      link = handover else continue
      if turn == 3 * link.lifetime + if link.is_seen_forking { 0 } else { 1 } {
        successors[at] = drill.start(tie[at], tie[at].signs)
        received_before[at] = drill.received.size
      }

      if turn == 3 * link.lifetime + 1 { drill.world.exit(tie[at], is_clean: true) }
    }

    for each in interruptions.filter(each => turn == 4 * each.after) {
      drill.receive(if each.is_reload { :hup } else { :usr1 })
    }

    drill.expect_waiting(1)
    for each in tie {
      if drill.world.running.has(each) { expect drill.signals_to(each) == drill.received }
    }
  }

  for at, successor in successors {
    if signals_groups {
      expect drill.signals_to(successor) == drill.received[received_before[at]..]
    } else {
      expect drill.signals_to(tie[at]) + drill.signals_to(successor) == drill.received
    }
  }
}
