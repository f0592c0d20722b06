import ./member { Signs }
import ./samples { ended, top }
import ./stories { Story, no_hints }
import ./worlds { launcher }

const deadline = 1m
const with_deadline = Rules { ..no_hints, deadline }

test "a launcher or a program that's running at the deadline gets one SIGTERM, and has timed out" {
  members: List<Member> = if each(true, false) { [launcher] } else { [ended(launcher), top(2)] }
  awaited = members[members.size - 1]
  var story = Story.new(with_deadline)
  expect story.see(members) is none
  story.now = deadline - 1us
  expect not story.times_out()
  story.now = deadline
  expect story.times_out() and not story.times_out()
  expect story.send() == "term>{awaited.id.pid}"
  how = story.see([ended(awaited, each(Ending.exited(0), :exited(7), :unknown))])
  expect how.map(own => story.succession.outcome(own)) == :timed_out
}

test "a launch that has been sent SIGTERM doesn't time out, but no other signal saves it" {
  kind = each(SignalKind.term, :int)
  var story = Story.new(with_deadline)
  story.expect_awaited([ended(launcher), top(2)], [2])
  expect story.send([kind]) == "{kind}>2"
  story.now = deadline
  expect story.times_out() == (kind is :int)
}

test "a deadline in the settling time only counts if a running successor is then picked" {
  is_helper = each(true, false)
  orphan = top(3, Signs { is_helper })
  var story = Story.new(with_deadline)
  story.expect_awaited([ended(launcher), top(2)], [2])
  story.now = deadline - 200ms
  for _ in 0..4 {
    expect story.glimpse([ended(top(2)), orphan]) is none and not story.times_out()
  }

  _ = story.see([orphan])
  expect story.times_out() == not is_helper
}

test "a deadline in the settling time counts if a signal makes a late worker awaited" {
  late = top(3, start_ticks: 900)
  var story = Story.new(with_deadline)
  story.expect_awaited([ended(launcher), top(2), late], [2])
  story.now = deadline
  expect story.glimpse([ended(top(2), :exited(2)), late]) is none and not story.times_out()
  expect story.send([:hup]) == "hup>3" and story.times_out()
}
