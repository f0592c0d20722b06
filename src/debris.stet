// Debris is what a program leaves by failing. Waiting for it would hide the failure, so if all that
// have departed failed, nobody succeeds them. These four rules find it while the work goes on. They
// differ on purpose, in the evidence that they need and in what they do about it:
//
//   Rule                     Evidence                             Effect
//   pass_over_debris         its parent was seen, and failed      it's passed over
//   pass_over_all_as_debris  only dead go-betweens were awaited   it's passed over
//   suspect_debris           it may come from one that failed     its name makes it no late worker
//   is_left_by_cancel        its parent failed or obeyed SIGTERM  it's no candidate at first
part of succession

// Debris mustn't pass for the successor of another in the tie. This needs a parent that was seen,
// since a wrong guess would drop that successor.
fn Succession.pass_over_debris(edit self) {
  for id, each in @roster.members {
    if each.depth > 0 or @on_record.has(id) or @losers.has_passed_over(id) { continue }
    parent = each.parent else continue
    has_part = @answerable.has(parent) or @late_workers.has(parent)
    if has_part and @roster.get(parent).has_failed() { @losers.note_debris(id) }
  }
}

// Call this when go-betweens have died and nobody else is awaited. It needs no parent, since only a
// late worker could still have a successor.
fn Succession.pass_over_all_as_debris(edit self) {
  spared = Set.of(@early_successors())
  for id, each in @roster.members {
    if each.depth == 0 and not spared.has(id) { @losers.note_debris(id) }
  }
}

// A crashed master's workers often have its name, so this guesses at unseen parents and takes in
// descendants. That's why it only suspects them, and one can still be a successor. Descendants are
// marked as they're seen, since their parents may be forgotten by the time that they're orphaned.
fn Succession.suspect_debris(edit self) {
  failed = (@answerable + @late_workers).filter(id => @roster.get(id).has_failed())
  for id, each in @roster.members {
    if @on_record.has(id) { continue }
    is_left = each.depth == 0
      and failed.any(program => @roster.was_left_by(id, program, margin: @rules.settle))
    if is_left or (@losers.suspected_debris.has(each.elder) and not @on_record.has(each.elder)) {
      @losers.suspect_as_debris(id)
    }
  }
}

// The work beneath a cancelled launcher may fail or stop before the first choice. Nobody has been
// picked yet, so what it leaves may be the real program, and is only debris if it wouldn't have
// been picked over its parent. That's asked once, at the choice, and so isn't recorded.
fn Succession.is_left_by_cancel(self, process: Member) -> Bool {
  id = process.parent else return false
  if process.depth > 0 or not @interrupted.has(id) or @interrupted.has(process.id) { return false }
  parent = @roster.get(id)
  (parent.has_failed() or @has_told_to_stop(id))
    and weighing.weight(process) <= weighing.weight(parent)
}
