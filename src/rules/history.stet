// The rules that keep a parcel's history fixed, dated and numbered.
part of state

fn history_rules(before: State, after: State, edit tx: Tx) {
  is_fixed = after.entries.all_old_rows(before.entries, _ => false)
    and after.titles.all_old_rows(before.titles, _ => false)
    and after.revisions.all_old_rows(before.revisions, _ => false)
    and after.ever_held.all_changes(before.ever_held, (_, _, held) => held is not none)
  kept_is_fixed = tx.keeps_rule("history is never edited or erased", is_fixed)
  proved require kept_is_fixed

  in_order = after.entries.all_changes(before.entries, ((parcel, number), _, changed) => {
    entry = changed else return true
    number == 1
      or (after.entries.get((parcel, number - 1)) is some(previous) and previous.at <= entry.at)
  })

  tx.guard_rule("a parcel's entries have no gaps, and are in order of date", in_order)
  if not tx.skips_proof {
    proved require if before.is_valid() { in_order }
  }

  // A notice is judged by an entry's date, so that can't be the route's to choose.
  dated_now = is_dated_now(before, after, tx.now)
  kept_dated_now = tx.keeps_rule("a change is dated now, unless that would go back", dated_now)
  proved require kept_dated_now

  numbered = takes_next_numbers(before, after)
  kept_numbered = tx.keeps_rule("an entry or an application takes the next number", numbered)
  proved require kept_numbered

  is_entered = after.titles.all_changes(before.titles, (key, _, _) => {
    after.entries.has(key) and not before.entries.has(key)
  })

  kept_is_entered = tx.keeps_rule("a title changes only by a new entry", is_entered)
  proved require kept_is_entered
}

// Whether all that has changed in a parcel has that parcel's time, and has moved its clock on to
// it.
fn is_dated_now(before: State, after: State, now: Moment) -> Bool {
  after.parcels.all_changes(before.parcels, (id, _, parcel) => {
    parcel?.changed_at == before.time_of(id, now)
  })
    and after.entries.all_changes(before.entries, ((id, _), _, entry) => {
      entry?.at == before.time_of(id, now) and after.parcels.get(id)?.changed_at == entry?.at
    })
    and after.applications.all_changes(before.applications, ((id, number), was, changed) => {
      application = changed else return true
      revision = after.revisions.get((id, number, application.last_revision))
      revised_at = if was is none { none } else { revision?.at }
      at = application.decisions.last()?.at else revised_at else application.lodged_at
      at == before.time_of(id, now) and after.parcels.get(id)?.changed_at == at
    })
}

// Whether each new row goes behind the parcel's others, and its counts move only for such a row. A
// completion's entries go there together.
fn takes_next_numbers(before: State, after: State) -> Bool {
  after.entries.all_changes(before.entries, ((id, number), _, entry) => {
    act = entry?.act else return false
    before.last_entry(id) == number - act.steps_before() - 1
      and after.last_entry(id) == number + act.steps_after()
  })
    and after.applications.all_changes(before.applications, ((id, number), was, _) => {
      was is not none
        or (before.last_application(id) == number - 1 and after.last_application(id) == number)
    })
    and after.parcels.all_changes(before.parcels, (id, _, _) => {
      key = (id, after.last_entry(id))
      key.1 == before.last_entry(id) or (after.entries.has(key) and not before.entries.has(key))
    })
    and after.parcels.all_changes(before.parcels, (id, _, _) => {
      key = (id, after.last_application(id))
      key.1 == before.last_application(id)
        or (after.applications.has(key) and not before.applications.has(key))
    })
}

// This is the rule's own test, so it doesn't call `Parcel.time`.
fn State.time_of(self, parcel_id: Str, now: Moment) -> Moment {
  if @parcels.get(parcel_id) is some(parcel) and now < parcel.changed_at {
    parcel.changed_at
  } else {
    now
  }
}
