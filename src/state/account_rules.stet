// The rules about people's names and invitations.
part of state

fn account_rules(before: State, after: State, edit tx: saved_state.Tx) {
  is_supervisor = roles.is_supervisor(tx.role)

  only_own_name =
    after.names.all_changes(before.names, (member_id, _, _) => member_id == tx.user_id)
  kept_names =
    tx.keeps_rule("only a supervisor sets someone else's name", only_own_name or is_supervisor)
  proved require kept_names

  invites_in_own_name =
    after.inviters.all_new_values(before.inviters, it => it, id => id == tx.user_id)
  changes_no_invitation = after.inviters.all_changes(before.inviters, (_, _, _) => false)
    and after.sendings.all_changes(before.sendings, (_, _, _) => false)
  kept_invitations = tx.keeps_rule(
    "only a supervisor invites, in their own name",
    invites_in_own_name and (is_supervisor or changes_no_invitation),
  )
  proved require kept_invitations
}
