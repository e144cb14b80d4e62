// The rules on what a correction may amend. That its title is right is proved in `State.rules`.
part of state

fn correction_rules(before: State, after: State, edit tx: Tx) {
  amends_earlier = after.entries.all_changes(before.entries, ((parcel, _), _, entry) => {
    :correction(correction) = entry?.act else return true
    correction.amendments.all(amendment => before.can_amend(parcel, amendment))
  })

  kept_amends_earlier = tx.keeps_rule("an amendment suits an earlier entry", amends_earlier)
  proved require kept_amends_earlier

  stays_whole = after.entries.all_changes(before.entries, ((parcel, _), _, entry) => {
    :correction(correction) = entry?.act else return true
    correction.amendments.all(amendment => not after.splits_at(parcel, amendment.entry()))
  })

  tx.guard_rule("no entry of a completion stands without its transfers and charges", stays_whole)
}

// Whether that entry's completion has a transfer or a charge struck out, and an entry that stands.
// This is the rule's own test, so it doesn't call `splits_completion`.
fn State.splits_at(self, parcel_id: Str, number: Int) -> Bool {
  act = @entries.get((parcel_id, number))?.act else return false
  var any_stands = false, any_is_missing = false
  for other in number - act.steps_before()..=number + act.steps_after() {
    if not @is_struck(parcel_id, other) {
      any_stands = true
    } else if @entries.get((parcel_id, other))?.act is some(:recording(recording))
        and recording.dealing is not :release(_) {
      any_is_missing = true
    }
  }

  any_stands and any_is_missing
}

fn State.is_struck(self, parcel_id: Str, number: Int) -> Bool {
  amending = @entries.all_with_key(it => it.by_amended, (parcel_id, number))
  (_, latest) = amending.reversed().limit(1).keys().first() else return false
  @entries.get((parcel_id, latest))?.act is some(:correction(correction))
    and correction.amendments.any(it => it is :strike(strike) and strike.entry == number)
}
