import ./member { Signs }
import ./samples { below, ended, pids, top }

test "a process that vanishes has an unknown ending" {
  var roster = Roster.new()
  roster.update(1s, [top(2), top(3)])
  roster.update(2s, [top(3)])
  roster.update(3s, [top(3)])
  expect roster.get(top(2).id).ending == :unknown
  expect roster.running() == [top(3)]
  expect roster.ended_before(top(2).id, 2001ms) and not roster.ended_before(top(2).id, 2s)
}

test "another parent's zombie gets a status if it's adopted, and keeps it" {
  var roster = Roster.new()
  roster.update(1s, [ended(top(2), :unknown)])
  roster.update(2s, [ended(top(2), :exited(7))])
  roster.update(3s, [])
  expect roster.get(top(2).id).ending == :exited(7)
}

test "a process keeps its signs when it ends, unless it had become another program" {
  var roster = Roster.new()
  listening = Signs { is_listening: true }
  roster.update(1s, [top(2, listening), top(3, listening)])
  roster.update(2s, [ended(top(2)), Member { ..ended(top(3)), name: "other" }])
  expect roster.get(top(2).id).signs == listening
  expect roster.get(top(3).id).signs == Signs {}
}

test "a process's orphans are the children that outlived it, and any that nobody saw start" {
  var roster = Roster.new()
  collected = below(top(2), 3)
  roster.update(1s, [top(2), collected, below(collected, 4), below(top(2), 5), top(6)])
  for time in [2s, 3s] {
    roster.update(time, [top(2), top(4), below(top(2), 5), top(6)])
  }

  roster.update(4s, [ended(top(2)), top(4), top(5), top(6), top(7), below(top(7), 8)])
  expect pids(roster.orphans_of(top(2).id, last_look: 3s)) == [5, 7]
}

test "they include the children of one that it collected as it died" {
  var roster = Roster.new()
  collected = below(top(2), 3)
  roster.update(1s, [top(2), collected, below(collected, 4)])
  roster.update(2s, [ended(top(2)), top(4)])
  expect pids(roster.orphans_of(top(2).id, last_look: each(1s, 2s))) == [4]
}
