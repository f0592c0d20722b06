// Keeps a clock for each process that has been sent SIGTERM, and says when SIGKILL is due.
import ./process { Id }
import ./relay { Delivery }
import ./roster { Roster }

pub type Graces {
  // If this is none, nothing is killed.
  pub readonly length: Duration?,
  // When each process was first sent SIGTERM.
  pub readonly began: Map<Id, Duration> = Map(),
  pub readonly killed: Set<Id> = Set(),
  // Those that are due their first SIGTERM or their SIGKILL, which the system has refused to send.
  pub readonly unreachable: Set<Id> = Set(),
}

pub fn Graces.new(length: Duration?) -> Graces { Graces { length } }

pub spec fn Graces.has_run_out(self, id: Id, now: Duration) -> Bool {
  @length is some(length) and @began.get(id) is some(start) and start + length <= now
}

// `time` is read after the signal has gone, so that a slow look takes nothing from the grace.
pub fn Graces.note_sent(edit self, delivery: Delivery, time: Duration) {
  if not @starts_or_ends_one(delivery) { return }
  @unreachable.swap_remove(delivery.to)
  if delivery.kind is :kill { @killed.add(delivery.to) } else { @began[delivery.to] = time }
}

pub fn Graces.note_refused(edit self, delivery: Delivery) {
  if @starts_or_ends_one(delivery) { @unreachable.add(delivery.to) }
}

fn Graces.starts_or_ends_one(self, delivery: Delivery) -> Bool {
  delivery.kind is :kill or (delivery.kind is :term and not @began.has(delivery.to))
}

// Those that are due SIGKILL after the survey at `now`, in the order that they were sent SIGTERM.
pub fn Graces.overdue(self, roster: Roster, now: Duration) -> List<Id> {
  claim every id: Id {
    result.has(id) == (roster.is_running(id) and @has_run_out(id, now) and not @killed.has(id))
  }

  @began.keys().filter(id => @end(id, roster) is some(end) and end <= now)
}

// The first time after `now` that a grace ends.
pub fn Graces.next_end(self, roster: Roster, now: Duration) -> Duration? {
  @began.keys().filter_map(id => @end(id, roster)).filter(end => end > now).min()
}

// The roster forgets a process that has ended without ever being awaited.
fn Graces.end(self, id: Id, roster: Roster) -> Duration? {
  length = try @length
  process = try roster.members.get(id)
  if @killed.has(id) or not process.is_running() { none } else { @began[id] + length }
}
