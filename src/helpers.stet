// Makes a helper of whatever is seen beneath one that the user has named.
part of succession

// A process stays one when it's orphaned. But if a hint comes to point to it or to the helper above
// it, all that's beneath may be the program's work.
fn Succession.traced_attendants(self) -> Set<Id> {
  helpers = @roster.ids_where(each => each.signs.is_users_helper and each.id != @launcher)
  if helpers.is_empty() and @attendants.is_empty() { return Set() }

  hinted = @roster.ids_where(each => each.signs.is_named).union(Set.of(@holders()))
  exempt = hinted.union(Set.of(@answerable + @latecomers))
  cleared = helpers.intersection(hinted).union(@attendants.intersection(exempt))
  kept = @attendants.difference(@roster.with_descendants(cleared.keys()))
  above = kept.union(helpers.difference(hinted)).keys()
  kept.union(@roster.descendants(above, each => each.depth > 0 and not exempt.has(each.id)))
}
