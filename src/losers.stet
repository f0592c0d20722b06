// Who has lost, and how. Only this module changes that record, mostly at the word of rivals.stet
// and debris.stet. It answers four questions about a process, and no answer settles another:
// - Has it been passed over, so that it can't be a successor? That's its `Defeat`.
// - Did it lose with the expected name, and what's that name worth now? That's its `LostName`.
// - Is it an outcast, which only a hint can make a successor?
// - Is it suspected of being debris, so that the name can't make it a late worker?
import ./member { Member, Signs }
import ./process { Id }
import ./roster { Roster }

// Why a process at the top of the tree was passed over. A winner has one too, so that it doesn't
// come back once it has been unseated.
pub type Defeat =
  | beaten          // It was there at a choice, with the expected name.
  | beaten_unnamed  // It lacked the name then, so taking it makes it a late worker.
  | debris          // A failed program left it.

// What became of the expected name of one that lost with it by more than age, wherever it was in
// the tree. In none of these does the name let it take over from a program.
pub type LostName =
  | kept                    // It comes from a worker, and may yet be weighed as a successor.
  | ignored                 // It was a rival at the top of the tree.
  | ignored_until_orphaned  // It was a rival beneath another, such as its start script.
  | given_back              // It was that, and has since been readmitted as a late worker.

pub type Losers {
  pub readonly defeats: Map<Id, Defeat> = Map(),
  pub readonly lost_names: Map<Id, LostName> = Map(),
  // The rivals beside the program that lost to a pid file, all that come from them, and when they
  // lost.
  pub readonly outcasts: Set<Id> = Set(),
  pub readonly cast_out_at: Duration = 0s,
  pub readonly suspected_debris: Set<Id> = Set(),
  // The names that `lost_names` said to ignore when this look began. One that's lost during a look
  // counts until the next, so that a choice doesn't change the signs that it was made by.
  pub readonly ignored_names: Set<Id> = Set(),
}

pub fn Losers.new() -> Losers { Losers {} }

pub fn Losers.begin_look(edit self) {
  @ignored_names = Set.of(@lost_names.filter_map((id, name) => {
    if name is :ignored | :ignored_until_orphaned { id } else { none }
  }))
}

// It has the expected name, and that isn't being ignored.
pub fn Losers.has_name(self, process: Member) -> Bool {
  claim result == if @ignored_names.has(process.id) { false } else { process.signs.is_named }

  process.signs.is_named and not @ignored_names.has(process.id)
}

// A copy for code that only goes by the signs.
pub fn Losers.as_weighed(self, process: Member) -> Member {
  claim result.signs.is_named == @has_name(process)
  claim Member { ..result, signs: Signs { ..result.signs, is_named: process.signs.is_named } }
    == process

  Member { ..process, signs: Signs { ..process.signs, is_named: @has_name(process) } }
}

pub fn Losers.has_passed_over(self, id: Id) -> Bool { @defeats.has(id) }

pub fn Losers.beaten_unnamed(self) -> List<Id> {
  @defeats.filter_map((id, defeat) => if defeat is :beaten_unnamed { id } else { none })
}

// One that has lost without the name keeps its second chance, whatever it's called later.
pub fn Losers.note_beaten(edit self, id: Id, is_named: Bool) {
  if not is_named {
    @defeats[id] = :beaten_unnamed
  } else if not @defeats.has(id) {
    @defeats[id] = :beaten
  }
}

pub fn Losers.note_debris(edit self, id: Id) {
  if not @defeats.has(id) { @defeats[id] = :debris }
}

pub fn Losers.suspect_as_debris(edit self, id: Id) { @suspected_debris.add(id) }

pub fn Losers.note_lost_name(edit self, loser: Member, comes_from_worker: Bool) {
  earlier = copy @lost_names.get(loser.id)
  @lost_names[loser.id] = if comes_from_worker {
    earlier else :kept
  } else if loser.depth > 0 or earlier is some(:ignored_until_orphaned | :given_back) {
    :ignored_until_orphaned
  } else {
    :ignored
  }
}

// It lost with the name that it has, or is a worker or a subshell of a rival that did. One beneath
// a supervisor of the `programs` may be a restart.
pub fn Losers.bars_takeover(self, id: Id, programs: [Id], roster: Roster) -> Bool {
  claim result or not @lost_names.has(id)

  if @lost_names.has(id) { return true }
  roster.ancestors([id]).difference(roster.ancestors(programs)).any(rival => {
    @lost_names.get(rival) is some(name) and name is not :kept and roster.get(rival).is_running()
  })
}

pub fn Losers.may_give_name_back(self, id: Id) -> Bool {
  @lost_names.get(id) is some(:ignored_until_orphaned)
}

// These have become late workers by the expected name. One that lost with it has it back at once.
pub fn Losers.readmit(edit self, ids: [Id]) {
  claim every id: Id {
    @ignored_names.has(id) == ((old @ignored_names).has(id) and not ids.has(id))
  }

  for id in ids {
    @defeats.swap_remove(id)
    @ignored_names.swap_remove(id)
    if @may_give_name_back(id) { @lost_names[id] = :given_back }
  }
}

// This starts afresh, since a pid file's new holder may come from one that had lost before.
pub fn Losers.cast_out(edit self, take rivals: Set<Id>, now: Duration) {
  @outcasts = rivals
  @cast_out_at = now
}

// The outcasts are now these and their descendants. Those are marked at each look, since the ones
// that they come from are soon forgotten.
pub fn Losers.trace_outcasts(edit self, ids: [Id], roster: Roster) {
  @outcasts = roster.with_descendants(ids)
}

pub fn Losers.forget(edit self, id: Id) {
  @defeats.swap_remove(id)
  @lost_names.swap_remove(id)
  @outcasts.swap_remove(id)
  @suspected_debris.swap_remove(id)
}
