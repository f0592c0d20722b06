// Which of the machine's processes belong to the launch.
import ./process { Id, Pid, Stat }

pub table Evidence | description: Str {
  descent          | "descends from the launch"
  marker           | "carries the launch's marker"
  pipe             | "holds the launch's pipe"
}

// A process of the launch, and its place among the others.
pub data Kin {
  stat: Stat,
  evidence: Evidence,
  // Its topmost ancestor in the launch, which is itself if it has none, and how far up that is.
  elder: Id,
  depth: Size,
  // This is none if its parent isn't of the launch.
  parent: Id?,
}

pub type Family {
  wrapper: Pid,
  launcher: Id,
  // This is false if the wrapper had children before the launch, as after `other & exec waitreal`.
  // It adopts their orphans too, so being adopted then proves nothing.
  adopts_only_kin: Bool,
  // Evidence is remembered, since a daemon may go on to shed its parent, variables and files.
  known: Map<Id, Evidence>,
}

pub fn Family.new(wrapper: Pid, launcher: Id, adopts_only_kin: Bool) -> Family {
  claim every id: Id { result.knows(id) == (id == launcher) }

  Family { wrapper, launcher, adopts_only_kin, known: Map.of_pairs([(launcher, Evidence.descent)]) }
}

// Whether it's the launcher, before the first trace, or was found by the last one.
pub spec fn Family.knows(self, id: Id) -> Bool { @known.has(id) }

// Whether there's evidence for the process itself, or for an ancestor at most `generations` above
// it.
pub spec fn Family.has_evidence(
  self,
  id: Id,
  table: [Stat],
  tokens: Map<Id, Evidence>,
  generations: Int,
) -> Bool {
  decreases max(generations, 0)

  if id.start_ticks < @launcher.start_ticks or id.pid == @wrapper { return false }
  is_adopted = table.any(stat => stat.id == id and stat.parent == @wrapper)
  if @known.has(id) or tokens.has(id) or (is_adopted and @adopts_only_kin) { return true }
  generations > 0 and any parent in table {
    is_parent(parent.id, id, table) and @has_evidence(parent.id, table, tokens, generations - 1)
  }
}

spec fn is_parent(parent: Id, child: Id, table: [Stat]) -> Bool {
  parent.start_ticks <= child.start_ticks
    and table.any(stat => stat.id == child and stat.parent == parent.pid)
}

// The processes that are worth searching for the marker or the pipe.
pub fn Family.unproven(self, table: [Stat]) -> List<Stat> {
  table.filter(stat => @could_include(stat.id) and @plain_evidence(stat) is none)
}

// Finds the launch's processes in `table`. `tokens` has those with the marker or the pipe.
pub fn Family.trace(edit self, table: [Stat], tokens: Map<Id, Evidence>) -> List<Kin> {
  // No stranger is taken in, now or by being remembered.
  claim every each in result {
    table.has(each.stat) and (old self).has_evidence(each.stat.id, table, tokens, each.depth)
  }

  claim every id: Id { @knows(id) == result.any(each => each.stat.id == id) }
  claim identical(self, Family { ..old self, known: @known })

  // Nobody with evidence of its own is left out.
  claim every stat in table {
    if (old self).has_evidence(stat.id, table, tokens, 0) { result.any(each => each.stat == stat) }
  }

  suspects = table.filter(stat => @could_include(stat.id))
  var direct = Map<Id, Evidence>()
  for at, stat in suspects {
    invariant every id, _ in direct { @has_evidence(id, table, tokens, 0) }
    invariant every earlier in suspects[..at] {
      if @plain_evidence(earlier) is not none or tokens.has(earlier.id) { direct.has(earlier.id) }
    }

    if (@plain_evidence(stat) else tokens.get(stat.id)) is some(evidence) {
      direct[stat.id] = evidence
    }
  }

  prove every stat in suspects {
    direct.has(stat.id) == @has_evidence(stat.id, table, tokens, 0)
  }

  by_pid = Map.of(suspects, stat => (Int(stat.id.pid), stat))
  prove every pid, stat in by_pid { stat.id.pid == pid and suspects.has(stat) }
  var kin = List<Kin>()
  for at, stat in suspects {
    invariant every each in kin {
      table.has(each.stat) and @has_evidence(each.stat.id, table, tokens, each.depth)
    }

    invariant every earlier in suspects[..at] {
      if direct.has(earlier.id) { kin.any(each => each.stat == earlier) }
    }

    chain = ancestry(stat, by_pid, proof_only(table))
    depth = chain.find_last_where(id => direct.has(id)) else continue
    proof evidence_descends(self, chain, table, tokens, 0, depth)
    evidence = @known.get(stat.id) else if depth > 0 { :descent } else { direct[stat.id] }
    kin.push(Kin { stat, evidence, elder: chain[depth], depth, parent: chain[..depth + 1].get(1) })
  }

  @known = Map.of(kin, each => (each.stat.id, each.evidence))
  kin
}

// A server that was there first doesn't join the launch by being handed its pipe.
fn Family.could_include(self, id: Id) -> Bool {
  id.start_ticks >= @launcher.start_ticks and id.pid != @wrapper
}

fn Family.plain_evidence(self, stat: Stat) -> Evidence? {
  if @known.get(stat.id) is some(evidence) { return evidence }
  if @adopts_only_kin and stat.parent == @wrapper { :descent } else { none }
}

// The process, its parent, and so on upward. /proc isn't read all at once, so a parent's number may
// have passed to a younger process, and the links may even form a loop.
fn ancestry(stat: Stat, by_pid: Map<Int, Stat>, table: ProofOnly<[Stat]>) -> List<Id> {
  proved require table.has(stat)
  proved require every pid, each in by_pid { each.id.pid == pid and table.has(each) }
  claim result.size > 0 and result[0] == stat.id
  claim every at in 1..result.size {
    is_parent(result[at], result[at - 1], table) and by_pid.get(result[at].pid)?.id == result[at]
  }

  var chain: List<Id> = [stat.id], next = stat.parent, child_start = stat.id.start_ticks
  while chain.size < by_pid.size and by_pid.get(next) is some(parent) {
    invariant child_start == chain[chain.size - 1].start_ticks
    invariant table.any(each => each.id == chain[chain.size - 1] and each.parent == next)

    if parent.id.start_ticks > child_start { break }
    chain.push(parent.id)
    next = parent.parent
    child_start = parent.id.start_ticks
  }

  chain
}

// Evidence for the ancestor at `top` of a chain is evidence for the one at `at`.
proof fn evidence_descends(
  family: Family,
  chain: [Id],
  table: [Stat],
  tokens: Map<Id, Evidence>,
  at: Int,
  top: Int,
) {
  require 0 <= at <= top < chain.size
  require every id in chain {
    family.could_include(id) and table.any(stat => stat.id == id)
  }

  require every up in 1..chain.size { is_parent(chain[up], chain[up - 1], table) }
  require family.has_evidence(chain[top], table, tokens, 0)
  claim family.has_evidence(chain[at], table, tokens, top - at)
  decreases top - at

  if at < top { evidence_descends(family, chain, table, tokens, at + 1, top) }
}
