// The launch's processes over time, including some that have ended.
part orphans

import ./ending { Ending }
import ./member { Member }
import ./process { Id }

pub type Roster {
  pub readonly members: Map<Id, Member> = Map(),
  first_seen: Map<Id, Duration> = Map(),
  noticed_ending: Map<Id, Duration> = Map(),
}
  claim every id, each in @members { each.id == id }
  claim every id: Id {
    @noticed_ending.has(id) == (@members.get(id) is some(each) and not each.is_running())
  }

pub fn Roster.new() -> Roster { Roster {} }

pub fn Roster.get(self, id: Id) -> read Member {
  @members.get(id) else panic("a process isn't forgotten while anything refers to it")
}

// These two are for claims, and have an answer even for a process that isn't on the roster.
pub spec fn Roster.ending_of(self, id: Id) -> Ending? {
  if @members.get(id) is some(each) { each.ending } else { none }
}

pub spec fn Roster.is_running(self, id: Id) -> Bool {
  @members.get(id) is some(each) and each.ending is none
}

pub fn Roster.get_all(self, ids: [Id]) -> List<Member> { ids.map(id => copy @get(id)) }

pub fn Roster.running(self) -> List<Member> { @members.values().filter(each => each.is_running()) }

pub fn Roster.ids_where(self, passes: fn(Member) -> Bool) -> Set<Id> {
  Set.of(@members.filter_map((id, each) => if passes(each) { id } else { none }))
}

// The running processes in the order to signal them. A parent comes before its children, so that it
// doesn't go on to its next step when they stop.
pub fn Roster.top_down(self) -> List<Id> {
  claim every id: Id { result.has(id) == @is_running(id) }

  @running().sorted_by(each => (each.depth, each.id)).map(each => each.id)
}

// Whether the process was already known to have ended before that time.
pub fn Roster.ended_before(self, id: Id, time: Duration) -> Bool {
  @noticed_ending.get(id) is some(noticed) and noticed < time
}

// Its last parent, or the elder above that if the parent has been forgotten.
pub fn Roster.forebear(self, id: Id) -> Id? {
  process = @get(id)
  if process.parent is some(parent) and @members.has(parent) { return parent }
  if process.former_elder is some(elder) and @members.has(elder) { elder } else { none }
}

// All that these were seen to descend from, including those that have since ended.
pub fn Roster.ancestors(self, ids: [Id]) -> Set<Id> {
  var found = Set<Id>()
  for id in ids {
    var last = id
    while @forebear(last) is some(next) and found.add(next) { last = next }
  }

  found
}

// Those that were seen to descend from any of these, and that pass the test, as all between do.
pub fn Roster.descendants(self, take ids: List<Id>, passes: fn(Member) -> Bool) -> Set<Id> {
  var found = Set<Id>()
  if ids.is_empty() { return found }
  children = @ids_where(passes).keys().group_by(id => @forebear(id))
  while ids.pop() is some(parent) {
    for child in children.get(parent) else [] {
      if found.add(child) { ids.push(child) }
    }
  }

  found
}

pub fn Roster.with_descendants(self, ids: [Id]) -> Set<Id> {
  Set.of(ids).union(@descendants(ids, _ => true))
}

// The last that's reached by going up from a process, without getting to any of `landmarks`.
pub fn Roster.topmost_below(self, landmarks: Set<Id>, id: Id) -> Id {
  claim if @members.get(id)?.parent is some(parent)
      and @members.has(parent)
      and landmarks.has(parent) {
    result == id
  }

  var last = id, passed = Set.of([id])
  while @forebear(last) is some(next) and not landmarks.has(next) and passed.add(next) {
    last = next
  }

  last
}

// `present` has all of the launch's processes that could be seen at `now`.
pub fn Roster.update(edit self, now: Duration, present: [Member]) {
  claim every id: Id {
    @members.has(id) == ((old @members).has(id) or present.any(each => each.id == id))
  }

  // A status is only ever recorded for the process that it was seen for.
  claim every id: Id {
    if @ending_of(id) is some(how) and how is not :unknown {
      (old self).ending_of(id) == how or present.any(each => each.id == id and each.ending == how)
    }
  }

  // One that's gone keeps the ending that it had, and otherwise that's unknown.
  claim every id, earlier in old @members {
    if not present.any(each => each.id == id) { @ending_of(id) == (earlier.ending else :unknown) }
  }

  // One that's there is recorded as it was seen.
  claim every at, sighting in present {
    if is_last_sighting(present, at) and not (sighting.is_exiting and sighting.is_running()) {
      @ending_of(sighting.id) == sighting.ending
    }
  }

  // An ending dates from when it's first noticed, so its settling time is neither cut nor
  // restarted.
  claim every id, noticed in @noticed_ending { noticed == ((old @noticed_ending).get(id) else now) }

  for done, sighting in present {
    invariant every id, each in @members { each.id == id }
    invariant every id: Id {
      @members.has(id) == ((old @members).has(id) or present[..done].any(each => each.id == id))
    }

    invariant every id, each in @members {
      if each.ending is some(how) and how is not :unknown {
        (old self).ending_of(id) == how
          or present.any(other => other.id == id and other.ending == how)
      }
    }

    invariant every id, earlier in old @members {
      if not present.any(each => each.id == id) { @members[id].ending == earlier.ending }
    }

    invariant every at in 0..done {
      if is_last_sighting(present, at)
          and not (present[at].is_exiting and present[at].is_running()) {
        @members[present[at].id].ending == present[at].ending
      }
    }

    @members[sighting.id] = if @members.get(sighting.id) is some(earlier) {
      merge(earlier, sighting)
    } else {
      @first_seen[sighting.id] = now
      sighting
    }
  }

  seen = Set.of(present.map(each => each.id))
  spec merged = @members
  for id, edit each in @members {
    invariant every other: Id { @members.has(other) == merged.has(other) }
    invariant every other, was in merged {
      has_vanished = not _rest.has(other) and was.is_running() and not seen.has(other)
      @members[other].id == other
        and @members[other].ending == if has_vanished { :unknown } else { was.ending }
    }

    invariant every other: Id {
      before = (old @noticed_ending).get(other)
      is_done = merged.has(other) and not _rest.has(other)
      @noticed_ending.get(other)
        == if not is_done {
          before
        } else if @members[other].is_running() {
          none
        } else {
          before else now
        }
    }

    // Some other parent has collected it, along with its status.
    if each.is_running() and not seen.has(id) { each.ending = :unknown }
    if each.is_running() {
      @noticed_ending.swap_remove(id)
    } else if not @noticed_ending.has(id) {
      @noticed_ending[id] = now
    }
  }
}

// A real survey lists each process once.
pub spec fn is_last_sighting(present: [Member], at: Int) -> Bool {
  every later in 0..present.size { later <= at or at < 0 or present[later].id != present[at].id }
}

// A process that's exiting has no arguments or open files left, so it keeps the signs that it had.
// Nor does another parent's zombie come back to life by being adopted.
fn merge(earlier: Member, sighting: Member) -> Member {
  var merged = Member { ..sighting, parent: sighting.parent else earlier.parent }
  merged.former_elder = if earlier.depth > 0 { earlier.elder } else { earlier.former_elder }
  if sighting.is_running() and not sighting.is_exiting { return merged }
  merged.ending = sighting.ending else earlier.ending
  if sighting.name == earlier.name { merged.signs = earlier.signs }
  merged
}

// For a running process, this lasts until the next update.
pub fn Roster.mark_as_helpers(edit self, ids: Set<Id>) {
  claim every id: Id {
    @members.has(id) == (old @members).has(id) and @ending_of(id) == (old self).ending_of(id)
  }

  for id in ids {
    invariant every other: Id { @members.has(other) == (old @members).has(other) }
    invariant every other, each in @members {
      each.id == other and each.ending == (old self).ending_of(other)
    }

    @members[id].signs.is_helper = true
  }
}

pub fn Roster.forget(edit self, id: Id) {
  claim every other: Id {
    @members.get(other) == if other == id { none } else { (old @members).get(other) }
  }

  @members.swap_remove(id)
  @first_seen.swap_remove(id)
  @noticed_ending.swap_remove(id)
}
