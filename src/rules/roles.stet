// The rules on who may make each kind of change. Who may revise is in revisions.stet.
part of state

fn role_rules(before: State, after: State, edit tx: Tx) {
  is_registrar = tx.role == Role.registrar.number
  is_conveyancer = tx.role == Role.conveyancer.number

  by_registrar = after.entries.all_changes(before.entries, (_, _, entry) => {
    is_registrar and entry?.registrar == tx.user_id
  })

  tx.guard_rule("only a registrar makes an entry, and in their own name", by_registrar)

  by_conveyancer = after.applications.all_changes(before.applications, (_, was, changed) => {
    was is not none or (is_conveyancer and changed?.conveyancer == tx.user_id)
  })

  tx.guard_rule("only a conveyancer lodges, and in their own name", by_conveyancer)

  by_decider = after.applications.all_changes(before.applications, (_, _, changed) => {
    application = changed else return true
    decision = application.decisions.last() else return true
    decision.by == tx.user_id
      and if decision.status is :withdrawn {
        is_conveyancer and application.conveyancer == tx.user_id
      } else {
        is_registrar
      }
  })

  tx.guard_rule("a registrar decides an application, or its conveyancer withdraws it", by_decider)

  by_another = after.applications.all_changes(before.applications, (_, _, changed) => {
    application = changed else return true
    application.status() is not :recorded or application.conveyancer != tx.user_id
  })

  kept_by_another = tx.keeps_rule("nobody records their own application", by_another)
  proved require kept_by_another

  // A conveyancer's change moves a parcel's time and its count of applications.
  may_list = is_registrar
    or (after.parcels.all_changes(before.parcels, (_, was, _) => is_conveyancer and was is not none)
      and after.ever_held.all_changes(before.ever_held, (_, _, _) => false))
  tx.guard_rule("only a registrar adds a parcel or an owner", may_list)
}
