import ./process { Id }

const running = Stat { id: Id { start_ticks: 0, pid: 7 }, parent: 6 }
const zombie = Stat { ..running, is_zombie: true }
const released = Stat { ..zombie, parent: 0 }

// The last of `looks` is repeated.
fn stat_after(looks: [Stat?]) -> Stat? {
  var count = 0
  steady_stat(() => {
    count += 1
    copy looks[min(count, looks.size) - 1]
  })
}

test "a process isn't missed while one of its threads turns it into another program" {
  expect stat_after([released, running]) == running
  expect stat_after([released, released, running]) == running
}

test "one that's being collected is gone, unlike a zombie" {
  expect stat_after([released, none]) is none
  expect stat_after([released]) is none
  expect stat_after([zombie, none]) == zombie
}
