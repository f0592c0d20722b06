// Widens the signals for awaited processes to the rest of their process groups. Each process is
// signalled by itself, since a group can also hold strangers, the wrapper, and some that have had
// the signal already.
import unix { SignalKind }
import ./member { Member }
import ./process { Id }
import ./relay { Delivery }
import ./roster { Roster }

// `number` says which of the wrapper's signals of that kind it is, counting from 1.
data Dispatch { delivery: Delivery, number: Int }

pub type Groups {
  // How many of each kind have come, and how many had come when the superseded were last forgotten.
  received: Map<SignalKind, Int> = Map(),
  oldest_kept: Map<SignalKind, Int> = Map(),
  sent: Set<Dispatch> = Set(),
  // The kinds that each process has been sent, and how it looked when it was first sent each.
  reached: Map<Delivery, Member> = Map(),
}

pub fn Groups.new() -> Groups { Groups {} }

fn Groups.latest(self, kind: SignalKind) -> Int { @received.get(kind) else 0 }

fn Groups.is_forgotten(self, dispatch: Dispatch) -> Bool {
  dispatch.number < (@oldest_kept.get(dispatch.delivery.kind) else 1)
}

// What to send in place of `due`, which is what the awaited processes are owed. `fresh` has the
// signals that are being forwarded for the first time.
pub fn Groups.deliveries(
  edit self,
  fresh: [SignalKind],
  due: [Delivery],
  roster: Roster,
) -> List<Delivery> {
  for kind in fresh { @received.increment(kind) }
  direct = @admit(@number(due))
  shared = @admit(widen(direct, roster))
  admitted = (direct + shared).map(each => each.delivery)
  @note_reached(admitted, roster)
  admitted
}

// Signals are held and kept in the order that they came, so one who is owed two of a kind is owed
// the latest two.
fn Groups.number(self, due: [Delivery]) -> List<Dispatch> {
  var to_come = Map<Delivery, Int>(), numbered = List<Dispatch>()
  for delivery in due { to_come.increment(delivery) }
  for delivery in due {
    to_come[delivery] -= 1
    numbered.push(Dispatch { delivery, number: @latest(delivery.kind) - to_come[delivery] })
  }

  numbered
}

// The same signals, for everyone in the groups that they go to.
fn widen(direct: [Dispatch], roster: Roster) -> List<Dispatch> {
  var by_group = Map<Int, Set<(SignalKind, Int)>>()
  for each in direct {
    group = roster.get(each.delivery.to).group
    by_group.get_or_insert(group, Set()).add((each.delivery.kind, each.number))
  }

  roster.top_down().flat_map(to => {
    signals = by_group.get(roster.get(to).group)?.keys() else []
    signals.map(((kind, number)) => Dispatch { delivery: Delivery { to, kind }, number })
  })
}

// Returns those that haven't been sent before, and records them as sent.
fn Groups.admit(edit self, wanted: [Dispatch]) -> List<Dispatch> {
  require wanted.all(each => not @is_forgotten(each))

  var admitted = List<Dispatch>()
  for each in wanted {
    if @sent.add(each) { admitted.push(each) }
  }

  admitted
}

// Call this when nothing is being kept for a successor. Only the latest signal of each kind can
// then be passed on or repeated.
pub fn Groups.forget_superseded(edit self) {
  @oldest_kept = @received
  @sent = @sent.filter(each => not @is_forgotten(each))
}

// A service's children come and go, so one that the roster has dropped is only kept as a parent.
fn Groups.note_reached(edit self, deliveries: [Delivery], roster: Roster) {
  parents = Set.of((roster.members.values() + @reached.values()).filter_map(each => each.parent))
  @reached.retain((_, each) => roster.members.has(each.id) or parents.has(each.id))
  for delivery in deliveries {
    if not @reached.has(delivery) { @reached[delivery] = roster.get(delivery.to) }
  }
}

pub fn Groups.has_reached(self, to: Id, kind: SignalKind) -> Bool {
  @reached.has(Delivery { to, kind })
}

// Those that were sent that signal while they were beneath `elder`, and that pass the test, as all
// between them and it do. One pass finds them, since a group is signalled from the top down.
pub fn Groups.reached_beneath(
  self,
  elder: Id,
  kind: SignalKind,
  passes: fn(Member) -> Bool,
) -> Set<Id> {
  var found = Set<Id>()
  for delivery, each in @reached {
    is_beneath = each.parent is some(parent) and (parent == elder or found.has(parent))
    if delivery.kind == kind and is_beneath and passes(each) { found.add(each.id) }
  }

  found
}
