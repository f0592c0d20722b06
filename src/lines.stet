// Works out which program each possible successor comes from. Those from the same one are its line.
part of succession

// Gives a line the id of its program, or of the orphan that heads it if that could have come from
// several. An orphan that was seen to come from a beaten rival is in no line, and nor is a
// late worker that no program has left.
fn Succession.lines_of(self, candidates: [Member]) -> Map<Id, Id> {
  proved require every each in candidates { @roster.members.get(each.id) == each }
  claim @puts_children_in_their_lines(candidates, result)

  var lines = Map<Id, Id>()
  if @stage.role is :launcher { return lines }

  awaited = @stage.awaited.filter(id => not @settled.has(id))
  workers = Set.of(awaited + @late_workers)
  gone_early = @gone_before_their_turn()
  bereaved = @roster.bereaved()

  // Coming from a supervisor or the launcher doesn't say which program an orphan follows.
  above = @roster.ancestors(awaited).union(Set.of([@launcher]))
  landmarks = workers.union(above).union(Set.of(@losers.defeats.keys()))
  for at, each in candidates {
    invariant @puts_children_in_their_lines(candidates[..at], lines)

    head = @roster.topmost_below(landmarks, each.id)
    if @roster.forebear(head) is some(source) {
      if workers.has(source) and not @works_beside(each.id, head, source) {
        lines[each.id] = source
      }

      if workers.has(source) or not above.has(source) { continue }
    }

    is_left = awaited.any(id => @roster.was_left_by(head, id, margin: @rules.settle))
    if workers.has(each.id) and not is_left { continue }

    likely = @roster.possible_sources(head, awaited, bereaved, margin: @rules.settle)
      + gone_early.filter(worker => @roster.was_left_by(head, worker, margin: @rules.settle))
    sources = if likely.is_empty() { awaited } else { likely }
    lines[each.id] = if sources is [only] { only } else { head }
  }

  lines
}

// The successors of several programs answer for work that a hint has picked. If a name overturned
// them, one could push out another.
fn Succession.continues_a_hinted_tie(self) -> Bool {
  not @hinted.is_empty() and Set.of(@answerable.filter_map(id => @lines.get(id))).size > 1
}
