const wrapper = 10
const launcher = 11

fn child(pid: Pid, of: Int, start_ticks: Size = 100) -> Stat {
  Stat { id: Id { start_ticks, pid }, parent: of }
}

fn new_family(adopts_only_kin: Bool = true) -> Family {
  Family.new(wrapper, Id { start_ticks: 100, pid: launcher }, adopts_only_kin)
}

fn Family.pids(edit self, table: [Stat], marked: [Int] = []) -> List<Int> {
  kin = @trace(table, markers(table.filter(stat => marked.has(stat.id.pid))))
  kin.map(each => Int(each.stat.id.pid))
}

fn markers(carriers: [Stat]) -> Map<Id, Evidence> {
  Map.of(carriers, stat => (stat.id, Evidence.marker))
}

test "descendants and adopted orphans belong, and others don't" {
  var family = new_family()
  table = [child(launcher, wrapper), child(12, launcher), child(13, 1), child(14, wrapper)]
  expect family.pids(table) == [launcher, 12, 14]
}

test "each process is placed below its topmost ancestor, in any order" {
  var family = new_family()
  table = [child(5, 12), child(12, launcher), child(launcher, wrapper)]
  kin = family.trace(table, markers(family.unproven(table)))
  expect kin.map(each => Int(each.depth)) == [2, 1, 0]
  expect kin.map(each => each.parent) == [kin[1].stat.id, kin[2].stat.id, none]
  expect kin.all(each => each.elder.pid == launcher and each.evidence is :descent)
}

test "a marked outsider brings its children, and stays when the marker is gone" {
  var family = new_family()
  table = [child(20, 1), child(21, 20), child(22, 1)]
  expect family.pids(table, marked: [20]) == [20, 21]
  expect family.pids(table) == [20, 21]
}

test "a reused number inherits nothing" {
  var family = new_family()
  expect family.pids([child(12, wrapper)]) == [12]
  expect family.pids([child(12, 1, 500)]) == []

  // 30's parent ended while /proc was being read, and one of the launch took its number.
  expect family.pids([child(30, 31, 200), child(31, wrapper, 500)]) == [31]
}

test "neither the wrapper nor an older process belongs, whatever it holds" {
  var family = new_family()
  expect family.pids([child(wrapper, 1), child(7, 1, 99)], marked: [wrapper, 7]) == []
}

test "an orphan needs a token if it may come from an earlier child" {
  var family = new_family(adopts_only_kin: false)
  table = [child(launcher, wrapper), child(12, wrapper), child(13, wrapper)]
  expect family.pids(table, marked: [13]) == [launcher, 13]
}

test "only a process that could belong, and isn't known to, is searched for a token" {
  table = [
    child(7, 1, 99),
    child(wrapper, 1),
    child(launcher, wrapper),
    child(12, wrapper),
    child(13, 1),
  ]
  expect new_family().unproven(table) == table[4..]
  expect new_family(adopts_only_kin: false).unproven(table) == table[3..]
}

type Nearby = Int where 9 <= it <= 17

test "matches a slow model, even if parents form loops" (parents: [Nearby; 6], marked: Nearby) {
  table = List.filled_by(6, at => child(12 + at, parents[at]))
  var reached = Set<Int>()
  for _ in table {
    for stat in table {
      if stat.parent == wrapper or stat.id.pid == marked or reached.has(stat.parent) {
        reached.add(stat.id.pid)
      }
    }
  }

  var family = new_family()
  expect family.pids(table, [marked]) == reached.keys().sorted()
}
