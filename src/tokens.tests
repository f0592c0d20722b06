fn is_marked(entries: Str) -> Bool {
  has_marker(entries.bytes.map(byte => if byte == ' ' { u8(0) } else { byte }), "abc")
}

test "the marker is found among those of nested wrappers" {
  expect is_marked("A=1 WAITREAL_LAUNCH={each("abc", "abc:def", "def:abc")} B=2 ")
}

test "nothing else is taken for the marker" {
  expect not is_marked(each("", "WAITREAL_LAUNCH=abcd", "OLD_WAITREAL_LAUNCH=abc", "A=abc"))
}

test "the pipe never takes or hides an inherited descriptor" (
  is_inherited: [Bool; 8],
  has_high: Bool,
) {
  var inherited = List<Int>()
  for at, is_open in is_inherited {
    if is_open { inherited.push(3 + at) }
  }

  if has_high { inherited.push(63) }

  plan = place_pipe(inherited)
  expect plan.number >= 3 and not inherited.has(plan.number)
  expect plan.carried == inherited.filter(number => number < plan.number)
  expect plan.carried.is_empty() or plan.carried.size == plan.number - 3
}
