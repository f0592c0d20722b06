// Widens the signals for awaited processes to the rest of their process groups. Each process is
// signalled by itself, since a group can also hold strangers, the wrapper, and some that have had
// the signal already.
import unix { SignalKind }
import ./losers { Losers }
import ./member { Member }
import ./process { Id }
import ./relay { Delivery }
import ./roster { Roster }

// `number` says which of the wrapper's signals of that kind it is, counting from 1.
data Dispatch { delivery: Delivery, number: Int }

pub type Groups {
  // How many of each kind have come, and how many had come when the superseded were last forgotten.
  received: Map<SignalKind, Int> = Map(),
  oldest_kept: Map<SignalKind, Int> = Map(),
  // Who has had which of them, so that nobody gets one twice.
  sent: Set<Dispatch> = Set(),
  // The kinds that each process has been sent, and how it looked when it was first sent each. This
  // outlasts `sent`, since a go-between may die long after its signal was superseded.
  reached: Map<Delivery, Member> = Map(),
  // All that `deliveries` has ever returned, including what's since been forgotten.
  history: ProofOnly<List<Dispatch>> = proof_only([]),
}
  // No process is given the same signal twice, or one that never came.
  claim every each: Dispatch { @history.count_of(each) <= 1 }
  claim every each in @history {
    1 <= each.number <= (@received.get(each.delivery.kind) else 0)
  }

  claim every each: Dispatch {
    is_kept = each.number >= (@oldest_kept.get(each.delivery.kind) else 1)
    @sent.has(each) == (@history.has(each) and is_kept)
  }

  claim every delivery, each in @reached { each.id == delivery.to }
  claim every _, count in @received { count >= 1 }
  claim every kind, oldest in @oldest_kept { 1 <= oldest <= (@received.get(kind) else 0) }

pub fn Groups.new() -> Groups { Groups {} }

fn Groups.latest(self, kind: SignalKind) -> Int { @received.get(kind) else 0 }

fn Groups.is_forgotten(self, dispatch: Dispatch) -> Bool {
  dispatch.number < (@oldest_kept.get(dispatch.delivery.kind) else 1)
}

pub spec fn share_a_group(roster: Roster, a: Id, b: Id) -> Bool {
  roster.members.get(a) is some(first) and roster.members.get(b)?.group == first.group
}

// What to send in place of `due`, which is what the awaited processes are owed. `fresh` has the
// signals that are being forwarded for the first time.
pub fn Groups.deliveries(
  edit self,
  fresh: [SignalKind],
  due: [Delivery],
  roster: Roster,
  losers: Losers,
) -> List<Delivery> {
  claim @history.map(each => each.delivery) == (old @history).map(each => each.delivery) + result

  // Nobody else gets a signal, except after an awaited process in its group.
  claim every at, each in result {
    due.has(each)
      or (roster.is_running(each.to) and any first in result[..at] {
        due.has(first) and first.kind == each.kind and share_a_group(roster, first.to, each.to)
      })
  }

  // An awaited process only goes without a signal that it has had.
  claim every each in due { @has_had_latest_number(each) }
  claim every each: Delivery {
    result.count_of(each) >= min(due.count_of(each), fresh.count_of(each.kind))
  }

  // A fresh signal goes at once to all that are running in its group.
  claim every first in due {
    every to: Id {
      if fresh.has(first.kind) and roster.is_running(to) and share_a_group(roster, first.to, to) {
        result.has(Delivery { to, kind: first.kind })
      }
    }
  }

  @receive(fresh)
  numbered = @number(due)
  direct = @admit(numbered)
  widened = widen(direct, roster)
  spec firsts = direct
  dispatches = direct + @admit(widened)
  admitted = dispatches.map(each => each.delivery)
  prove every delivery in due {
    numbered.has(Dispatch { delivery, number: @latest(delivery.kind) })
  }

  prove every each in firsts { due.has(each.delivery) }
  prove every at, each in dispatches {
    if at < firsts.size { each == firsts[at] } else { widened.has(each) }
  }

  prove every first in due {
    every to: Id {
      if fresh.has(first.kind) and roster.is_running(to) and share_a_group(roster, first.to, to) {
        admitted.has(Delivery { to, kind: first.kind })
      }
    }
  } by {
    number = @latest(first.kind)
    shared = Dispatch { delivery: Delivery { to, kind: first.kind }, number }
    prove number > (old self).latest(first.kind)
    prove firsts.has(Dispatch { delivery: first, number })
    prove widened.has(shared)
    prove dispatches.has(shared)
  }

  prove every each: Delivery {
    admitted.count_of(each) >= min(due.count_of(each), fresh.count_of(each.kind))
  } by {
    count = min(due.count_of(each), fresh.count_of(each.kind))
    distinct_numbers_add_up(dispatches, each, @latest(each.kind), count)
  }

  @note_reached(admitted, roster, losers)
  admitted
}

// Whether it has been given the wrapper's latest signal of that kind, awaited or not.
pub spec fn Groups.has_had_latest_number(self, delivery: Delivery) -> Bool {
  @history.has(Dispatch { delivery, number: @latest(delivery.kind) })
}

fn Groups.receive(edit self, fresh: [SignalKind]) {
  claim every kind: SignalKind {
    @latest(kind) == (old self).latest(kind) + fresh.count_of(kind)
  }

  for at, kind in fresh {
    invariant every _, count in @received { count >= 1 }
    invariant every other: SignalKind {
      (@received.get(other) else 0) == (old self).latest(other) + fresh[..at].count_of(other)
    }

    @received.get_or_insert(kind, 0) += 1
  }
}

// Signals are held and kept in the order that they came, so one who is owed two of a kind is owed
// the latest two.
fn Groups.number(self, due: [Delivery]) -> List<Dispatch> {
  claim result.map(each => each.delivery) == due
  claim every each: Dispatch {
    latest = @latest(each.delivery.kind)
    result.has(each) == (latest - due.count_of(each.delivery) < each.number <= latest)
  }

  var to_come = Map<Delivery, Int>(), numbered = List<Dispatch>()
  for at, delivery in due {
    invariant every each: Delivery { (to_come.get(each) else 0) == due[..at].count_of(each) }

    to_come.increment(delivery)
  }

  for at, delivery in due {
    invariant every each: Delivery { (to_come.get(each) else 0) == due[at..].count_of(each) }
    invariant numbered.map(each => each.delivery) == due[..at]
    invariant every each: Dispatch {
      later = @latest(each.delivery.kind) - each.number
      numbered.has(each)
        == (due[at..].count_of(each.delivery) <= later < due.count_of(each.delivery))
    }

    to_come[delivery] -= 1
    numbered.push(Dispatch { delivery, number: @latest(delivery.kind) - to_come[delivery] })
  }

  numbered
}

// The same signals, for everyone in the groups that they go to.
fn widen(direct: [Dispatch], roster: Roster) -> List<Dispatch> {
  claim every each: Dispatch {
    result.has(each)
      == (roster.is_running(each.delivery.to) and any first in direct {
        first.delivery.kind == each.delivery.kind
          and first.number == each.number
          and share_a_group(roster, first.delivery.to, each.delivery.to)
      })
  }

  by_group = signals_by_group(direct, roster)
  running = roster.top_down()
  var widened = List<Dispatch>()
  for at, to in running {
    invariant every each: Dispatch {
      widened.has(each)
        == (running[..at].has(each.delivery.to)
          and by_group.get(roster.members[each.delivery.to].group) is some(shared)
          and shared.has((each.delivery.kind, each.number)))
    }

    if by_group.get(roster.get(to).group) is some(signals) { widened += addressed(signals, to) }
  }

  widened
}

fn signals_by_group(direct: [Dispatch], roster: Roster) -> Map<Int, Set<(SignalKind, Int)>> {
  var by_group = Map<Int, Set<(SignalKind, Int)>>()
  for at, each in direct {
    invariant every first in direct[..at] {
      roster.members.get(first.delivery.to) is some(to)
        and by_group.get(to.group) is some(signals)
        and signals.has((first.delivery.kind, first.number))
    }

    invariant every key: Int {
      every signal: (SignalKind, Int) {
        (by_group.get(key) is some(signals) and signals.has(signal)) == any first in direct[..at] {
          (first.delivery.kind, first.number) == signal
            and roster.members.get(first.delivery.to)?.group == key
        }
      }
    }

    group = roster.get(each.delivery.to).group
    by_group.get_or_insert(group, Set()).add((each.delivery.kind, each.number))
  }

  by_group
}

fn addressed(signals: Set<(SignalKind, Int)>, to: Id) -> List<Dispatch> {
  claim every each: Dispatch {
    result.has(each) == (each.delivery.to == to and signals.has((each.delivery.kind, each.number)))
  }

  signals.map(((kind, number)) => Dispatch { delivery: Delivery { to, kind }, number })
}

// Returns those that haven't been sent before, and records them as sent.
fn Groups.admit(edit self, wanted: [Dispatch]) -> List<Dispatch> {
  require wanted.all(each => not @is_forgotten(each))
  proved require every each in wanted { each.number <= @latest(each.delivery.kind) }
  claim @history == old @history + result
  claim every each: Dispatch {
    result.has(each) == (wanted.has(each) and not (old @history).has(each))
  }

  var admitted = List<Dispatch>()
  for at, each in wanted {
    invariant every other: Dispatch {
      is_new = wanted[..at].has(other) and not (old @sent).has(other)
      @sent.has(other) == ((old @sent).has(other) or is_new)
        and admitted.count_of(other) == if is_new { 1 } else { 0 }
    }

    if @sent.add(each) { admitted.push(each) }
  }

  @history = proof_only(@history + admitted)
  admitted
}

// Call this when nothing is being kept for a successor. Only the latest signal of each kind can
// then be passed on or repeated.
pub fn Groups.forget_superseded(edit self) {
  claim every each: Delivery {
    @has_had_latest_number(each) == (old self).has_had_latest_number(each)
  }

  @oldest_kept = @received
  @sent.retain(each => each.number == @received[each.delivery.kind])
}

// A service's children come and go, so one that the roster has dropped is only kept as a parent.
fn Groups.note_reached(edit self, deliveries: [Delivery], roster: Roster, losers: Losers) {
  parents = Set.of((roster.members.values() + @reached.values()).filter_map(each => each.parent))
  @reached.retain((_, each) => roster.members.has(each.id) or parents.has(each.id))
  for delivery in deliveries {
    if not @reached.has(delivery) {
      @reached[delivery] = losers.as_weighed(roster.get(delivery.to))
    }
  }
}

pub fn Groups.has_reached(self, to: Id, kind: SignalKind) -> Bool {
  @reached.has(Delivery { to, kind })
}

// Those that were sent that signal while they were beneath `elder`, and that pass the test, as all
// between them and it do. One pass finds them, since a group is signalled from the top down.
pub fn Groups.reached_beneath(
  self,
  elder: Id,
  kind: SignalKind,
  passes: fn(Member) -> Bool,
) -> Set<Id> {
  claim every to in result {
    @reached.get(Delivery { to, kind }) is some(each) and passes(each)
  }

  var found = Set<Id>()
  for delivery, each in @reached {
    invariant every to in found {
      @reached.get(Delivery { to, kind }) is some(was) and passes(was)
    }

    is_beneath = each.parent is some(parent) and (parent == elder or found.has(parent))
    if delivery.kind == kind and is_beneath and passes(each) { found.add(each.id) }
  }

  found
}

proof fn distinct_numbers_add_up(all: [Dispatch], delivery: Delivery, latest: Int, count: Int) {
  require 0 <= count <= latest <= Int.max_value()
  require every each: Dispatch {
    if each.delivery == delivery and latest - count < each.number <= latest { all.has(each) }
  }

  claim all.count(each => each.delivery == delivery and each.number > latest - count) >= count
  decreases count

  if count > 0 {
    distinct_numbers_add_up(all, delivery, latest, count - 1)
    prove all.has(Dispatch { delivery, number: latest - count + 1 })
  }
}
