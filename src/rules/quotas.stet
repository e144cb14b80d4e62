// The rules on how many bytes of dealings a conveyancer may send in a day. The other quotas are
// tested only by their routes, apart from the one in revisions.stet.
part of state

// This is the rule's own limit, so it isn't the routes' `max_bytes_in_a_day`.
const daily_byte_quota = 5_000_000

fn quota_rules(before: State, after: State, edit tx: Tx) {
  // A decision isn't tested, since an earlier version of the program may have let a day pass the
  // quota.
  within_quota = after.applications.all_changes(before.applications, (_, was, changed) => {
    application = changed else return true
    was is not none or after.bytes_used(application.quota_day()) <= daily_byte_quota
  })
    and after.revisions.all_changes(before.revisions, (_, _, changed) => {
      revision = changed else return true
      after.bytes_used(revision.quota_day()) <= daily_byte_quota
    })

  tx.guard_rule("no conveyancer passes a day's quota of bytes", within_quota)

  is_counted = after.revisions.all_changes(before.revisions, ((parcel, number, _), _, revision) => {
    revised = after.applications.get((parcel, number)) else return true
    revision?.conveyancer == revised.conveyancer and revision?.new_size == revised.dealing.size()
  })

  tx.guard_rule("a revision counts in full toward its conveyancer's quota", is_counted)
}
