test "exit codes follow the shell's" {
  expect Ending.exited(7).exit_code() == 7
  expect Ending.killed(15).exit_code() == 143
  expect Ending.unknown.exit_code() == 123
}

test "the first failure speaks for a tie" {
  expect combine([:exited(0), :unknown, :killed(9), :exited(2)]) == :killed(9)
}

test "a tie only succeeds if everyone was seen to" {
  expect combine([:exited(0), :exited(0)]) == :exited(0)
  expect combine([:exited(0), :unknown]) == :unknown
  expect combine([]) == :unknown
}
