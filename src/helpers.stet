// Makes a helper of whatever is seen beneath one that the user has named.
part of succession

// A process stays one when it's orphaned. But if a hint comes to point to it or to the helper above
// it, all that's beneath may be the program's work.
fn Succession.traced_helpers_descendants(self) -> Set<Id> {
  helpers = @roster.ids_where(each => each.signs.is_users_helper and each.id != @launcher)
  if helpers.is_empty() and @helpers_descendants.is_empty() { return Set() }

  pointed_to = @roster.ids_where(each => @losers.has_name(each)).union(Set.of(@holders()))
  exempt = pointed_to.union(Set.of(@answerable + @late_workers))
  cleared = helpers.intersection(pointed_to).union(@helpers_descendants.intersection(exempt))
  kept = @helpers_descendants.difference(@roster.with_descendants(cleared.keys()))
  above = kept.union(helpers.difference(pointed_to)).keys()
  kept.union(@roster.descendants(above, each => each.depth > 0 and not exempt.has(each.id)))
}
