// The rules for an account's name and address.
part of state

fn guard_accounts(before: State, after: State, edit tx: saved_state.Tx) {
  only_own_name = after.names.all_changes(before.names, (id, _, _) => id == tx.user_id)
  is_staff = tx.role >= Role.staff.rank()
  kept_names = tx.keeps_rule("only staff can set someone else's name", only_own_name or is_staff)
  proved require kept_names

  is_confirmed = after.addresses.all_changes(before.addresses, (id, _, address) => {
    address == tx.members.get(id).map(member => address_key(member.name))
  })

  // A proof doesn't know which member a sign-up has added, so this one is only checked.
  tx.guard_rule("an account's address is the one that it signs in with", is_confirmed)
}
