// Keeps track of the workers whose endings count, though their turn to be awaited hasn't come.
part of succession

fn Succession.list_latecomers(edit self, ids: [Id]) {
  claim every id: Id {
    @latecomers.has(id) == ((old @latecomers).has(id) or ids.has(id))
  }

  claim @stage.awaited == old @stage.awaited and @stage.role == old @stage.role

  added = ids.filter(id => not @latecomers.has(id)).sorted()
  @stage.latecomers += added
  @latecomers += added
  @on_record.extend(ids)
}

// A latecomer may hand over before its turn. What it leaves is only weighed when the older one
// ends, so any of that which ends first is listed in its stead.
fn Succession.list_early_successors(edit self) {
  claim every id in old @latecomers { @latecomers.has(id) }
  claim @latecomers.has(@launcher) == (old @latecomers).has(@launcher)
  claim @stage.awaited == old @stage.awaited and @stage.role == old @stage.role

  gone = @latecomers.filter(id => {
    @roster.get(id).has_stepped_aside() and not @stage.awaited.has(id) and not @spent.has(id)
  })

  successors = @roster.members.keys().filter(id => {
    is_new = not @on_record.has(id) and not @passed_over.has(id)
    each = @roster.get(id)
    is_new
      and not each.is_running()
      and not each.signs.is_helper
      and gone.any(worker => @roster.was_left_by(id, worker, margin: @rules.settle))
  })

  if successors.is_empty() { return }
  @list_latecomers(successors)
  @list_early_successors()
}
