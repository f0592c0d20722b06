// Works out who left an orphan. A parent that was seen settles it, but a process can start and be
// orphaned between two looks. Then each of these four guesses in its own way, because each is asked
// at another time, and a wrong answer has another cost:
//
//   Function          Asked for                       An orphan whose parent nobody saw comes from
//   orphans_of        a go-between's children         it, if the orphan is new since the signal
//   was_left_by       debris, outcasts, late workers  it, if it ended about when that turned up
//   possible_sources  a successor's line              any that could have left it
//   origin            the signals kept for it         the one that ended nearest to its turning up
part of roster

// The children that a process left behind. They take its place at once, so there's no settling time
// to go by. It may have started some since `last_look`, or have been collecting one, so this
// includes new orphans with no known parent or one that has just gone.
pub fn Roster.orphans_of(self, parent: Id, last_look: Duration) -> List<Member> {
  claim every _, each in @members {
    if each.parent == parent and each.depth == 0 { result.has(each) }
  }

  claim every each in result { @members.get(each.id) == each }
  claim every each in result {
    if each.parent is some(last) { last == parent or @members.get(last)?.elder == parent }
  }

  @members.filter_map((id, each) => {
    is_child = match each.parent {
      some(last) => @leads_to(last, parent, since: last_look)
      none => @first_seen[id] > last_look
    }

    if is_child and each.depth == 0 { each } else { none }
  })
}

// Whether it's an orphan of one that has ended. This can rule a process out, so an unseen parent is
// only taken to be that one if the orphan turned up within `margin` of its ending.
pub fn Roster.was_left_by(self, id: Id, parent: Id, margin: Duration) -> Bool {
  orphan = @get(id)
  noticed = @noticed_ending.get(parent) else return false
  if orphan.depth > 0 { return false }
  match orphan.parent {
    some(last) => @leads_to(last, parent, since: noticed)
    none => noticed - margin <= @first_seen[id] <= noticed + margin
  }
}

// Whether an orphan's `last` parent was `elder`, or was beneath it and has ended `since` then.
fn Roster.leads_to(self, last: Id, elder: Id, since: Duration) -> Bool {
  if last == elder { return true }
  noticed = @noticed_ending.get(last) else return false
  noticed >= since and @get(last).elder == elder
}

// Those of `suspects` that an orphan could have come from, if nobody saw which did. It errs toward
// too many, even some that still run, since a wrong single answer lets one program's successor push
// out another's.
pub fn Roster.possible_sources(
  self,
  id: Id,
  suspects: [Id],
  bereaved: Set<Id>,
  margin: Duration,
) -> List<Id> {
  // Anyone can ask another server to start a process.
  if @get(id).evidence is not :descent { return suspects }
  latest_ending = @first_seen[id] + margin
  suspects.filter(each => bereaved.has(each) or @ended_before(each, latest_ending))
}

// Those that could have left an orphan while they ran, since a process beneath them has ended.
pub fn Roster.bereaved(self) -> Set<Id> {
  ended = @ids_where(each => not each.is_running())
  reapers = @ids_where(each => each.may_have_reaped)
  reapers.union(@ancestors(ended.keys() + reapers.keys()))
}

// Which of `earlier` a process came from, through any number of parents. It settles on one however
// long the gap, since a signal that's kept for a successor would otherwise be lost or doubled.
pub fn Roster.origin(self, id: Id, earlier: [Id]) -> Id? {
  var chain: List<Id> = [id]
  while @members.get(chain[chain.size - 1])?.parent is some(parent) and not chain.has(parent) {
    if earlier.has(parent) { return parent }
    chain.push(parent)
  }

  appeared = try chain.filter_map(each => @first_seen.get(each)).min()
  ended = earlier.filter(each => @noticed_ending.has(each))
  ended.min_by(each => max(@noticed_ending[each] - appeared, appeared - @noticed_ending[each]))
}
