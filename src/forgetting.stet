// A service may start millions of processes in its life, so those that can't matter are dropped.
part of succession

fn Succession.forget_ended_before(edit self, time: Duration) {
  claim every id, _ in @losers.lost_names { (old @losers.lost_names).has(id) }
  claim every id, each in @roster.members { (old @roster.members).get(id) == each }
  claim every id, each in old @roster.members {
    if each.is_running() or @on_record.has(id) { @roster.members.get(id) == each }
  }

  // While the launcher runs, no kind of ending is lost, so it isn't later taken to have been alone.
  claim if @stage.role is :launcher {
    every id, each in old @roster.members {
      if id != @launcher and not is_errand(each) {
        any other, kept in @roster.members {
          other != @launcher and not is_errand(kept) and kept.ending == each.ending
        }
      }
    }
  }

  holders = @holders()
  var kinds_kept = Set<(weighing.Weight, Ending?)>()
  everyone = @roster.members.values()
  for at, each in everyone {
    invariant every id, _ in @losers.lost_names { (old @losers.lost_names).has(id) }
    invariant every id, kept in @roster.members { (old @roster.members).get(id) == kept }
    invariant every kept in everyone[at..] { @roster.members.has(kept.id) }
    invariant every id, kept in old @roster.members {
      if kept.is_running() or @on_record.has(id) or holders.has(id) { @roster.members.has(id) }
    }

    invariant every kind in kinds_kept {
      any kept in everyone[..at] {
        @roster.members.has(kept.id)
          and kept.id != @launcher
          and not is_errand(kept)
          and kept.ending == kind.1
      }
    }

    invariant if @stage.role is :launcher {
      every gone in everyone[..at] {
        @roster.members.has(gone.id)
          or is_errand(gone)
          or kinds_kept.has((weighing.weight(gone), gone.ending))
      }
    }

    is_needed = @on_record.has(each.id) or holders.has(each.id)
    if is_needed or not @roster.ended_before(each.id, time) { continue }

    // While the launcher runs, any of them may yet be picked. But one of each kind will do.
    kind = (weighing.weight(each), each.ending)
    if @stage.role is :launcher and not is_errand(each) and not kinds_kept.has(kind) {
      kinds_kept.add(kind)
      continue
    }

    @roster.forget(each.id)
    @losers.forget(each.id)
    @future_supervisors.swap_remove(each.id)
    @helpers_descendants.swap_remove(each.id)
  }

  // Without this step, the claim about the launcher needs a long search.
  prove every id, each in old @roster.members { each.id == id and everyone.has(each) }
}
