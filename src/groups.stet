// Widens the signals for awaited processes to the rest of their process groups. Each process is
// signalled by itself, since a group can also hold strangers, the wrapper, and some that have had
// the signal already.
import unix { SignalKind }
import ./member { Member }
import ./process { Id }
import ./relay { Delivery }
import ./roster { Roster }

// One of the signals that the wrapper got. Its serial number tells it from others of its kind.
data Signal { serial: Size, kind: SignalKind }

data Dispatch { to: Id, signal: Signal }

pub type Groups {
  next_serial: Size = 0,
  // The signals that may yet be owed to someone, oldest first, and who has been sent them.
  recent: List<Signal> = [],
  sent: Set<Dispatch> = Set(),
  // The kinds that each process has been sent, and how it looked when it was first sent each.
  reached: Map<Delivery, Member> = Map(),
}

pub fn Groups.new() -> Groups { Groups {} }

// What to send in place of `due`, which is what the awaited processes are owed. `fresh` has the
// signals that are being forwarded for the first time.
pub fn Groups.deliveries(
  edit self,
  fresh: [SignalKind],
  due: [Delivery],
  roster: Roster,
) -> List<Delivery> {
  for kind in fresh {
    @recent.push(Signal { serial: @next_serial, kind })
    @next_serial += 1
  }

  direct = @identify(due).filter(each => not @sent.has(each))
  widened = @without_repeats(direct + @widen(direct, roster))
  @note_reached(widened, roster)
  widened
}

// Signals are held and kept in the order that they came, so one who is owed two of a kind is owed
// the latest two.
fn Groups.identify(self, due: [Delivery]) -> List<Dispatch> {
  by_kind = @recent.group_by(signal => signal.kind)
  var owed = Map<Delivery, Int>(), found = List<Dispatch>()
  for delivery in due { owed.increment(delivery) }
  for delivery in due {
    signals = by_kind[delivery.kind]
    found.push(Dispatch { to: delivery.to, signal: signals[signals.size - owed[delivery]] })
    owed[delivery] -= 1
  }

  found
}

// The same signals, for everyone in the groups that they go to.
fn Groups.widen(self, direct: [Dispatch], roster: Roster) -> List<Dispatch> {
  wanted = Set.of(direct.map(each => (roster.get(each.to).group, each.signal)))
  roster.top_down().flat_map(to => {
    group = roster.get(to).group
    @recent.filter(signal => wanted.has((group, signal))).map(signal => Dispatch { to, signal })
  })
}

fn Groups.without_repeats(edit self, wanted: [Dispatch]) -> List<Delivery> {
  var due = List<Delivery>()
  for each in wanted {
    if @sent.add(each) { due.push(Delivery { to: each.to, kind: each.signal.kind }) }
  }

  due
}

// Call this when nothing is being kept for a successor. Only the latest signal of each kind can
// then be passed on or repeated.
pub fn Groups.forget_superseded(edit self) {
  latest = Map.of(@recent, signal => (signal.kind, signal))
  @recent.retain(signal => latest[signal.kind] == signal)
  @sent.retain(each => latest[each.signal.kind] == each.signal)
}

// A service's children come and go, so one that the roster has dropped is only kept as a parent.
fn Groups.note_reached(edit self, deliveries: [Delivery], roster: Roster) {
  parents = Set.of((roster.members.values() + @reached.values()).filter_map(each => each.parent))
  @reached.retain((_, each) => roster.members.has(each.id) or parents.has(each.id))
  for delivery in deliveries {
    if not @reached.has(delivery) { @reached[delivery] = roster.get(delivery.to) }
  }
}

pub fn Groups.has_reached(self, to: Id, kind: SignalKind) -> Bool {
  @reached.has(Delivery { to, kind })
}

// Those that were sent that signal while they were beneath `elder`, and that pass the test, as all
// between them and it do. One pass finds them, since a group is signalled from the top down.
pub fn Groups.reached_beneath(
  self,
  elder: Id,
  kind: SignalKind,
  passes: fn(Member) -> Bool,
) -> Set<Id> {
  var found = Set<Id>()
  for delivery, each in @reached {
    is_beneath = each.parent is some(parent) and (parent == elder or found.has(parent))
    if delivery.kind == kind and is_beneath and passes(each) { found.add(each.id) }
  }

  found
}
