// The rules on who may revise an application, how often, and what's kept. What a revision may do
// ahead of a notice is in notices.stet, and the bytes that it counts for are in quotas.stet.
part of state

fn revision_rules(before: State, after: State, edit tx: Tx) {
  // This is the rule's own limit, so it isn't `max_revisions`. An earlier version of the program
  // had none, so an application that has more may keep them.
  few_revisions = after.applications.all_changes(before.applications, (_, was, changed) => {
    application = changed else return true
    application.last_revision <= 10 or was?.last_revision == application.last_revision
  })

  kept_few_revisions = tx.keeps_rule("no application gains too many revisions", few_revisions)
  proved require kept_few_revisions

  none_lost = saves_replaced_dealings(before, after)
  kept_none_lost = tx.keeps_rule("a revision keeps the dealing that it replaced", none_lost)
  proved require kept_none_lost

  by_lodger = after.revisions.all_changes(before.revisions, ((parcel, number, _), _, _) => {
    before.applications.get((parcel, number))?.conveyancer == tx.user_id
  })

  kept_by_lodger = tx.keeps_rule("nobody revises someone else's application", by_lodger)
  proved require kept_by_lodger

  may_revise = tx.role == Role.conveyancer.number
    or after.revisions.all_changes(before.revisions, (_, _, _) => false)
  tx.guard_rule("only a conveyancer revises", may_revise)
}

// Whether each application that's revised has its old dealing saved, and no other revision is.
fn saves_replaced_dealings(before: State, after: State) -> Bool {
  after.applications.all_changes(before.applications, ((id, number), was, changed) => {
    (some(earlier), some(later)) = (was, changed) else return true
    key = (id, number, later.last_revision)
    later.last_revision == earlier.last_revision
      or (after.revisions.get(key)?.was == earlier.dealing and not before.revisions.has(key))
  })
    and after.revisions.all_changes(before.revisions, ((id, number, revision), _, _) => {
      before.applications.get((id, number)) is some(earlier)
        and earlier.last_revision < revision
        and after.applications.get((id, number))?.last_revision == revision
    })
}
