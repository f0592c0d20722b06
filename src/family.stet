// Which of the machine's processes belong to the launch.
import ./process { Id, Pid, Stat }

pub table Evidence | description: Str {
  descent          | "descends from the launch"
  marker           | "carries the launch's marker"
  pipe             | "holds the launch's pipe"
}

// A process of the launch, and its place among the others.
pub data Kin {
  stat: Stat,
  evidence: Evidence,
  // Its topmost ancestor in the launch, which is itself if it has none, and how far up that is.
  elder: Id,
  depth: Size,
  // This is none if its parent isn't of the launch.
  parent: Id?,
}

pub type Family {
  wrapper: Pid,
  launcher: Id,
  // This is false if the wrapper had children before the launch, as after `other & exec waitreal`.
  // It adopts their orphans too, so being adopted then proves nothing.
  adopts_only_kin: Bool,
  // Evidence is remembered, since a daemon may go on to shed its parent, variables and files.
  known: Map<Id, Evidence>,
}

pub fn Family.new(wrapper: Pid, launcher: Id, adopts_only_kin: Bool) -> Family {
  Family { wrapper, launcher, adopts_only_kin, known: Map.of_pairs([(launcher, Evidence.descent)]) }
}

// Finds the launch's processes in `table`. `token` says whether one has the marker or the pipe.
pub fn Family.trace<E>(
  edit self,
  table: [Stat],
  token: fn(Stat) -> Evidence? fails E,
) -> List<Kin> {
  suspects = table.filter(stat => @could_include(stat.id))
  var direct = Map<Id, Evidence>()
  for stat in suspects {
    if (@plain_evidence(stat) else token(stat)) is some(evidence) { direct[stat.id] = evidence }
  }

  by_pid = Map.of(suspects, stat => (Int(stat.id.pid), stat))
  kin = suspects.filter_map(stat => {
    line = ancestry(stat, by_pid)
    depth = try line.find_last_where(id => direct.has(id))
    evidence = @known.get(stat.id) else if depth > 0 { :descent } else { direct[stat.id] }
    Kin { stat, evidence, elder: line[depth], depth, parent: line[..depth + 1].get(1) }
  })

  @known = Map.of(kin, each => (each.stat.id, each.evidence))
  kin
}

// A server that was there first doesn't join the launch by being handed its pipe.
fn Family.could_include(self, id: Id) -> Bool {
  id.start_ticks >= @launcher.start_ticks and id.pid != @wrapper
}

fn Family.plain_evidence(self, stat: Stat) -> Evidence? {
  if @known.get(stat.id) is some(evidence) { return evidence }
  if @adopts_only_kin and stat.parent == @wrapper { :descent } else { none }
}

// The process, its parent, and so on upward. /proc isn't read all at once, so a parent's number may
// have passed to a younger process, and the links may even form a loop.
fn ancestry(stat: Stat, by_pid: Map<Int, Stat>) -> List<Id> {
  var line: List<Id> = [stat.id], next = stat.parent, child_start = stat.id.start_ticks
  while line.size < by_pid.size and by_pid.get(next) is some(parent) {
    if parent.id.start_ticks > child_start { break }
    line.push(parent.id)
    next = parent.parent
    child_start = parent.id.start_ticks
  }

  line
}
