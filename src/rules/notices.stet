// The rules on what a priority notice protects, and what it holds up.
//
// That a notice protects only one application is up to the index `by_notice`.
part of state

fn notice_rules(before: State, after: State, edit tx: Tx) {
  as_notified = after.applications.all_changes(
    before.applications,
    ((parcel, number), was, changed) => {
      application = changed else return true
      :protected(notice) = application.kind else return true
      was is not none or after.protects(parcel, notice, number, application.lodged_at)
    },
  )

  kept_as_notified =
    tx.keeps_rule("a notice protects only what it covers, while it's live", as_notified)
  proved require kept_as_notified

  in_turn = after.entries.all_changes(before.entries, ((parcel, _), _, changed) => {
    entry = changed else return true
    :recording(recording) = entry.act else return true
    application = before.applications.get((parcel, recording.application)) else return false
    application.dealing.steps().all(step => step is :release(_))
      or not before.overtakes(parcel, recording.application, entry.at)
  })

  tx.guard_rule("nothing is recorded ahead of an earlier live notice", in_turn)

  revised_in_turn = after.revisions.all_changes(
    before.revisions,
    ((parcel, number, _), _, changed) => {
      revision = changed else return true
      not after.cuts_in(parcel, number, revision)
    },
  )

  tx.guard_rule("no revision changes what's ahead of a live notice", revised_in_turn)

  // These are proved, and never run. promises.stet defines them.
  if not tx.skips_proof {
    proved require if before.is_valid() { respects_notices(before, after) }
    proved require if before.is_valid() { revisions_respect_notices(before, after, tx.now) }
  }
}

// This is the rule's own test, so it doesn't call `blockers`.
fn State.overtakes(self, parcel_id: Str, number: Int, now: Moment) -> Bool {
  first = @live_notices(parcel_id, now).first()?.number else return false
  first < number and not @protects(parcel_id, first, number, now)
}

// Whether the revision has given the application a dealing that a live notice would have held up,
// but now won't. This is the rule's own test, so it doesn't call `check_notices`.
fn State.cuts_in(self, parcel_id: Str, number: Int, revision: Revision) -> Bool {
  application = @applications.get((parcel_id, number)) else return false
  is_notified =
    application.kind is :protected(own) and @protects(parcel_id, own, number, revision.at)
  if application.dealing.transfers_and_charges().is_empty() or is_notified { return false }

  is_new = application.dealing != revision.was
  @live_notices(parcel_id, revision.at).any(notice => {
    application.kind == Kind.protected(notice.number) or (is_new and number < notice.number)
  })
}

// Whether the notice is live, and the application was lodged under it by its own conveyancer, for
// a dealing that it covers.
fn State.protects(self, parcel_id: Str, notice_number: Int, number: Int, now: Moment) -> Bool {
  notice = @applications.get((parcel_id, notice_number)) else return false
  application = @applications.get((parcel_id, number)) else return false
  notice.kind is :notice(expires_at)
    and now < expires_at
    and notice.stands()
    and application.kind == Kind.protected(notice_number)
    and application.conveyancer == notice.conveyancer
    and notice.dealing.covers(application.dealing)
}
