import ./member { Signs }
import ./samples { below, ended, pids, top }

fn expect_win(winner: Member, loser: Member, why: Reason) {
  expect leaders([winner, loser]) == [winner]
  expect leaders([loser, winner]) == [winner]
  expect reason(winner, [loser]) == why
}

test "each sign outweighs those after it" {
  busy = Signs { is_listening: true, holds_lock: true }
  locking = Signs { holds_lock: true }
  expect_win(below(top(9), 2, Signs { is_named: true, is_helper: true }), top(3, busy), :named)
  expect_win(top(2), top(3, Signs { ..busy, is_helper: true }), :not_a_helper)
  expect_win(below(top(3), 2, Signs { is_listening: true }), top(3, locking), :listening)
  expect_win(top(2), below(top(2), 3, locking), :topmost)
  expect_win(top(2, locking, start_ticks: 900), top(3), :lock)
  expect_win(top(2), top(3, start_ticks: 201), :age)
}

test "the middle of a double fork loses to the process that it started" {
  expect_win(top(3), ended(top(2)), :lasting)
  expect_win(ended(top(3), :exited(7)), ended(top(2)), :lasting)
}

test "a job that has finished still beats a helper" {
  expect_win(ended(top(2)), top(3, Signs { is_helper: true }), :not_a_helper)
}

test "processes of about the same age tie" {
  expect pids(leaders([top(2), top(3, start_ticks: 200)])) == [2, 3]
}

test "a failure isn't hidden by a peer that's running, and doesn't hide it" {
  expect pids(leaders([ended(top(2), :exited(1)), top(3, start_ticks: 900)])) == [2, 3]
  expect pids(leaders([top(2), ended(top(3, start_ticks: 900), :killed(9))])) == [2, 3]
}
