import server/saved_state

test "another admin is found, however many accounts joined before them" {
  var tx = saved_state.fake_tx("", Moment.epoch())
  for number in 0..each(0, 999, 1_000, 2_500) {
    _ = members.add_account(edit tx, "resident{number}", members.no_password(), database)
  }

  admin = members.add_account(edit tx, "deputy", members.no_password(), database)
  members.set_role(edit tx, admin.id, access.admin_role, members.allowed_by_app(), database)
  expect has_other_admin(tx.members, "chief") and not has_other_admin(tx.members, admin.id)
}
