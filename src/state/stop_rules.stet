// The rules about stops.
part of state

fn stop_rules(before: State, after: State, edit tx: saved_state.Tx) {
  is_supervisor = roles.is_supervisor(tx.role)

  takes_in_own_name =
    after.stops.all_new_values(before.stops, it => it.added_by, id => id == tx.user_id)
  kept_takers = tx.keeps_rule("nobody takes a stop in someone else's name", takes_in_own_name)
  proved require kept_takers

  ends_own_stops =
    after.stops.all_old_rows(before.stops, it => it.added_by == tx.user_id or it.has_ended(tx.now))
  kept_stops = tx.keeps_rule("a crew releases only its own stops", is_supervisor or ends_own_stops)
  proved require kept_stops

  taken_trees_stay = after.last_stops.all_changes(before.last_stops, (tag, _, _) => {
    before.stop_of(tag, tx.now) is none or not after.trees.has(tag)
  })

  kept_taken = tx.keeps_rule("a tree stays in its stop for as long as both last", taken_trees_stay)
  proved require kept_taken

  removed_trees_leave = after.trees.all_changes(before.trees, (tag, _, now) => {
    now is not none or not after.last_stops.has(tag)
  })

  kept_removed = tx.keeps_rule("a tree that's removed leaves its stop", removed_trees_leave)
  proved require kept_removed
}
