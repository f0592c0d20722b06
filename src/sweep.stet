// The processes that are stopped once the work is over. The succession hears nothing of them, so
// none can change the result or become a successor.
import unix { SignalKind }
import ./grace { Graces }
import ./member { Member }
import ./process { Id }
import ./relay { Delivery }
import ./roster { Roster }

// /proc isn't read all at once, so one look can miss the child of a process that has just gone.
const clear_looks_needed = 2

pub type Sweep {
  pub readonly roster: Roster,
  // Those that have been stopped, or are being.
  pub readonly stopped: Set<Id> = Set(),
  // How many looks in a row have found nobody to wait for.
  clear_looks: Size = 0,
}

pub fn Sweep.new(take roster: Roster) -> Sweep { Sweep { roster } }

pub fn Sweep.take_in(edit self, now: Duration, present: [Member]) {
  claim every id: Id {
    not @roster.is_running(id) or present.any(each => each.id == id)
  }

  claim every at, each in present {
    not is_seen_running(present, at) or @roster.is_running(each.id)
  }

  @roster.update(now, present)
}

pub spec fn is_seen_running(present: [Member], at: Int) -> Bool {
  present.get(at) is some(each)
    and each.is_running()
    and not each.is_exiting
    and roster.is_last_sighting(present, at)
}

pub fn Sweep.leftovers(self) -> List<Id> {
  claim every id: Id { result.has(id) == @roster.is_running(id) }

  @roster.top_down()
}

// Where the signals that the wrapper has received are to go.
pub fn Sweep.deliveries(self, received: [SignalKind]) -> List<Delivery> {
  claim every delivery in result {
    @roster.is_running(delivery.to) and delivery.kind is not :kill
  }

  kinds = received.filter(kind => relay.is_forwarded(kind))
  @leftovers().flat_map(to => kinds.map(kind => Delivery { to, kind }))
}

// Call this once a look's signals have been sent, since that shows who is out of reach.
pub fn Sweep.take_stock(edit self, graces: Graces) {
  claim @is_clear() == every id: Id { not @roster.is_running(id) or graces.unreachable.has(id) }

  awaited = @leftovers().filter(id => not graces.unreachable.has(id))
  @stopped.retain(id => not graces.unreachable.has(id))
  @stopped.extend(awaited)
  @clear_looks = if awaited.is_empty() { @clear_looks + 1 } else { 0 }
}

// The last look found nobody to wait for.
pub fn Sweep.is_clear(self) -> Bool { @clear_looks > 0 }

pub fn Sweep.is_over(self) -> Bool { @clear_looks >= clear_looks_needed }
