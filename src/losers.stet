// Keeps those that lost a choice from coming back, whatever they're called.
part of succession

// Call this once the winners have been appointed, and the latecomers listed.
fn Succession.note_named_losers(edit self, contenders: [Member], undecided: Set<Id>) {
  workers = Set.of(@stage.awaited + @latecomers)
  losers = contenders
    .filter(each => each.is_running() and each.signs.is_named)
    .map(each => each.id)
    .filter(id => not workers.has(id) and not undecided.has(id))
  @named_losers.extend(losers)

  // A program's own child may be left as its successor, and that's a new choice.
  own = @roster.descendants(workers.keys(), _ => true)
  @nameless.extend(losers.filter(id => not own.has(id)))
}

// It lost with the name that it has, or is a worker or a subshell of a rival that did. One beneath
// a supervisor may be a restart.
fn Succession.has_spent_its_name(self, id: Id) -> Bool {
  if @named_losers.has(id) { return true }
  rivals = @roster.ancestors([id]).difference(@roster.ancestors(@answerable))
  rivals.any(rival => @nameless.has(rival) and @roster.get(rival).is_running())
}
