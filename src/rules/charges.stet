// The rules on what can end a charge.
part of state

fn charge_rules(before: State, after: State, edit tx: Tx) {
  charges_stay = after.entries.all_changes(before.entries, ((parcel, number), _, entry) => {
    :recording(recording) = entry?.act else return true
    leaves_charges(after.titles, parcel, number, recording.dealing)
  })

  kept_charges_stay = tx.keeps_rule("no dealing but its release ends a charge", charges_stay)
  proved require kept_charges_stay

  // An entry never changes, so the number can't come to mean someone else's charge. A decision
  // isn't tested, since an earlier version of the program let any number be lodged.
  names_charges = after.applications.all_changes(
    before.applications,
    ((parcel, _), was, changed) => {
      application = changed else return true
      was?.last_revision == application.last_revision or application.dealing.steps().all(step => {
        :release(release) = step else return true
        before.entries.get((parcel, release.charge))?.act is some(:recording(recording))
          and recording.dealing is :charge(_)
      })
    },
  )

  kept_names_charges =
    tx.keeps_rule("a release names a charge that's already recorded", names_charges)
  proved require kept_names_charges
}

// Whether each charge from before that entry is still there, unless the step released it.
//
// It repeats `keeps_charges_at` on purpose. That's a spec function, which proofs use but which is
// never built, while this runs on every change. The claim shows that the two agree.
fn leaves_charges(titles: Titles, parcel_id: Str, number: Int, step: Step) -> Bool {
  claim result == keeps_charges_at(titles, parcel_id, number, step)

  earlier = titles.get((parcel_id, number.checked_sub(1) else return false)) else return false
  later = titles.get((parcel_id, number)) else return false
  every kept, charge in earlier.charges {
    (step is :release(release) and release.charge == kept)
      or later.charges.get(kept)?.terms == charge.terms
  }
}
