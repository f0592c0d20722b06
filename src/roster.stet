// The launch's processes over time, including some that have ended.
import ./member { Member }
import ./process { Id }

pub type Roster {
  pub readonly members: Map<Id, Member> = Map(),
  first_seen: Map<Id, Duration> = Map(),
  noticed_ending: Map<Id, Duration> = Map(),
}

pub fn Roster.new() -> Roster { Roster {} }

pub fn Roster.get(self, id: Id) -> read Member {
  @members.get(id) else panic("a process isn't forgotten while anything refers to it")
}

pub fn Roster.get_all(self, ids: [Id]) -> List<Member> { ids.map(id => copy @get(id)) }

pub fn Roster.running(self) -> List<Member> { @members.values().filter(each => each.is_running()) }

// Whether the process was already known to have ended before that time.
pub fn Roster.ended_before(self, id: Id, time: Duration) -> Bool {
  @noticed_ending.get(id) is some(noticed) and noticed < time
}

// The children that a process left behind. It may have started some since `last_look`, or have been
// collecting one, so this includes new orphans with no known parent or one that has just gone.
pub fn Roster.orphans_of(self, parent: Id, last_look: Duration) -> List<Member> {
  @members.filter_map((id, each) => {
    is_child = match each.parent {
      some(last) => last == parent or @was_collected_below(last, parent, since: last_look)
      none => @first_seen[id] > last_look
    }

    if is_child and each.depth == 0 { each } else { none }
  })
}

fn Roster.was_collected_below(self, id: Id, elder: Id, since: Duration) -> Bool {
  noticed = @noticed_ending.get(id) else return false
  noticed >= since and @get(id).elder == elder
}

// `present` has all of the launch's processes that could be seen at `now`.
pub fn Roster.update(edit self, now: Duration, present: [Member]) {
  for sighting in present {
    @members[sighting.id] = if @members.get(sighting.id) is some(earlier) {
      merge(earlier, sighting)
    } else {
      @first_seen[sighting.id] = now
      sighting
    }
  }

  seen = Set.of(present.map(each => each.id))
  for id, edit each in @members {
    // Some other parent has collected it, along with its status.
    if each.is_running() and not seen.has(id) { each.ending = :unknown }
    if each.is_running() {
      @noticed_ending.swap_remove(id)
    } else if not @noticed_ending.has(id) {
      @noticed_ending[id] = now
    }
  }
}

// A process that's exiting has no arguments or open files left, so it keeps the signs that it had.
// Nor does another parent's zombie come back to life by being adopted.
fn merge(earlier: Member, sighting: Member) -> Member {
  var merged = Member { ..sighting, parent: sighting.parent else earlier.parent }
  if sighting.is_running() and not sighting.is_exiting { return merged }
  merged.ending = sighting.ending else earlier.ending
  if sighting.name == earlier.name { merged.signs = earlier.signs }
  merged
}

pub fn Roster.forget(edit self, id: Id) {
  @members.swap_remove(id)
  @first_seen.swap_remove(id)
  @noticed_ending.swap_remove(id)
}
