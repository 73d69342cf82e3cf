// The rules on who holds a role, and who owns a test.
part of state

// NOTES.md, rule 2. Whoever gives out roles or tests can choose who approves a quarantine.
inline fn keep_catalog_rules(before: State, after: State, edit tx: Tx) {
  State { people, tests, .. } = after

  roles_by_admin = people.all_changes(before.people, (_, _, _) => tx.role >= admin_role)
  tx.guard_rule("only an admin gives out roles", roles_by_admin)

  catalog_by_lead = tests.all_changes(before.tests, (_, was, now) => {
    before.role_of(tx.user_id) == :quality_lead
      or (was?.owner_id == now?.owner_id and was?.features == now?.features)
  })

  kept_catalog_by_lead = tx.keeps_rule("only a quality lead edits the catalog", catalog_by_lead)
  proved require kept_catalog_by_lead

  none_taken = tests.all_changes(before.tests, (_, was, now) => {
    test = was else return true
    test.owner_id == tx.user_id or now?.owner_id != tx.user_id
  })

  kept_none_taken = tx.keeps_rule("nobody takes another's test for themselves", none_taken)
  proved require kept_none_taken
}
