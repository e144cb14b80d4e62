// The stored data, and the rules that every change to it has to follow.
part state/lookups, state/changes, promises, proofs/state

import error
import time
import server/saved_state { Tx }
import server/store
import ./access { Role }
import ./application { Application, ApplicationIndexes, Decision, Kind, Revision, RevisionIndexes }
import ./chain { Chain }
import ./dealing { Dealing, leaves_out_releases }
import ./entry { Act, Amendment, Entry, EntryIndexes, Recording }
import ./priority { Notice }
import ./replay { Replay }
import ./step { Step }
import ./title { Title }
import ./whole_replay { amends_only_after, amends_only_through, replays_to, resumes_to }

pub data Parcel { changed_at: Moment, last_entry: Int = 0, last_application: Int = 0 }

// The parcel's own time, which doesn't go back when the machine's clock does. So its entries stay
// in order of date, and a notice that something has passed stays expired.
pub fn Parcel.time(self, now: Moment) -> Moment { max(now, @changed_at) }

// Entries and applications are kept by parcel and number.
//
// `titles` has the title as each entry left it, under that entry's key. So a search for a past date
// reads what was saved then, whatever has changed since.
//
// `revisions` are kept by their application's key and their own number. They aren't in its row,
// since a change writes the whole of each row that it touches.
pub type State {
  pub parcels: store.Table<Text, Parcel> = store.Table(),
  pub entries: store.Table<(Text, Int), Entry, store.InMemory, EntryIndexes> = store.Table(),
  pub titles: store.Table<(Text, Int), Title> = store.Table(),
  pub ever_held: store.Table<(Text, Text), ()> = store.Table(),  // by owner and parcel
  pub applications: store.Table<(Text, Int), Application, store.InMemory, ApplicationIndexes> =
    store.Table(),
  pub revisions: store.Table<(Text, Int, Int), Revision, store.InMemory, RevisionIndexes> =
    store.Table(),
}

pub State is store.Tables

pub const database = saved_state.Database<State>.new()

pub State is saved_state.Stored {
  fn rules(before: State, after: State, edit tx: Tx) {
    // A new table won't compile until it's listed here.
    State { parcels, entries, titles, ever_held, applications, revisions } = after
    is_registrar = tx.role == Role.registrar.number
    is_conveyancer = tx.role == Role.conveyancer.number

    history_is_fixed = entries.all_old_rows(before.entries, _ => false)
      and titles.all_old_rows(before.titles, _ => false)
      and revisions.all_old_rows(before.revisions, _ => false)
      and ever_held.all_changes(before.ever_held, (_, _, now) => now is not none)
    kept_history_is_fixed = tx.keeps_rule("history is never edited or erased", history_is_fixed)
    proved require kept_history_is_fixed

    by_registrar = entries.all_changes(before.entries, (_, _, entry) => {
      is_registrar and entry?.registrar == tx.user_id
    })

    tx.guard_rule("only a registrar makes an entry, and in their own name", by_registrar)

    in_order = entries.all_changes(before.entries, ((parcel, number), _, now) => {
      entry = now else return true
      number == 1
        or (entries.get((parcel, number - 1)) is some(previous) and previous.at <= entry.at)
    })

    tx.guard_rule("a parcel's entries have no gaps, and are in order of date", in_order)

    // A notice is judged by an entry's date, so that can't be the route's to choose.
    dated_now = is_dated_now(before, after, tx.now)
    kept_dated_now = tx.keeps_rule("a change is dated now, unless that would go back", dated_now)
    proved require kept_dated_now

    numbered = takes_next_numbers(before, after)
    kept_numbered = tx.keeps_rule("an entry or an application takes the next number", numbered)
    proved require kept_numbered

    is_entered = titles.all_changes(before.titles, (key, _, _) => {
      entries.has(key) and not before.entries.has(key)
    })

    kept_is_entered = tx.keeps_rule("a title changes only by a new entry", is_entered)
    proved require kept_is_entered

    amends_earlier = entries.all_changes(before.entries, ((parcel, _), _, entry) => {
      :correction(correction) = entry?.act else return true
      correction.amendments.all(amendment => before.can_amend(parcel, amendment))
    })

    kept_amends_earlier = tx.keeps_rule("an amendment suits an earlier entry", amends_earlier)
    proved require kept_amends_earlier

    stays_whole = entries.all_changes(before.entries, ((parcel, _), _, entry) => {
      :correction(correction) = entry?.act else return true
      correction.amendments.all(amendment => not after.splits_at(parcel, amendment.entry()))
    })

    tx.guard_rule("no entry of a completion stands without its transfers and charges", stays_whole)

    by_conveyancer = applications.all_changes(before.applications, (_, was, now) => {
      was is not none or (is_conveyancer and now?.conveyancer == tx.user_id)
    })

    tx.guard_rule("only a conveyancer lodges, and in their own name", by_conveyancer)

    // This is the rule's own limit, so it isn't `max_bytes_in_a_day`. A decision isn't tested,
    // since an earlier release may have let a day pass the quota.
    within_quota = applications.all_changes(before.applications, (_, was, now) => {
      new = now else return true
      was is not none or after.bytes_used(new.quota_day()) <= 5_000_000
    })
      and revisions.all_changes(before.revisions, (_, _, now) => {
        new = now else return true
        after.bytes_used(new.quota_day()) <= 5_000_000
      })

    tx.guard_rule("no conveyancer passes a day's quota of bytes", within_quota)

    is_counted = revisions.all_changes(before.revisions, ((parcel, number, _), _, revision) => {
      revised = applications.get((parcel, number)) else return true
      revision?.conveyancer == revised.conveyancer and revision?.new_size == revised.dealing.size()
    })

    tx.guard_rule("a revision counts in full toward its conveyancer's quota", is_counted)

    // This is the rule's own limit, so it isn't `max_revisions`. An earlier release had none, so an
    // application that has more may keep them.
    few_revisions = applications.all_changes(before.applications, (_, was, now) => {
      new = now else return true
      new.last_revision <= 10 or was?.last_revision == new.last_revision
    })

    kept_few_revisions = tx.keeps_rule("no application gains too many revisions", few_revisions)
    proved require kept_few_revisions

    only_gains = applications.all_changes(before.applications, (_, was, now) => {
      match (was, now) {
        (some(earlier), some(later)) =>
          is_one_decision_on(earlier, later) or is_one_revision_on(earlier, later)
        (none, some(new)) => new.decisions.is_empty() and new.last_revision == 0
        (_, none) => false
      }
    })

    kept_only_gains =
      tx.keeps_rule("an application changes only by gaining a decision or a revision", only_gains)
    proved require kept_only_gains

    none_lost = saves_replaced_dealings(before, after)
    kept_none_lost = tx.keeps_rule("a revision keeps the dealing that it replaced", none_lost)
    proved require kept_none_lost

    by_lodger = revisions.all_changes(before.revisions, ((parcel, number, _), _, _) => {
      before.applications.get((parcel, number))?.conveyancer == tx.user_id
    })

    kept_by_lodger = tx.keeps_rule("nobody revises someone else's application", by_lodger)
    proved require kept_by_lodger

    may_revise = is_conveyancer or revisions.all_changes(before.revisions, (_, _, _) => false)
    tx.guard_rule("only a conveyancer revises", may_revise)

    by_decider = applications.all_changes(before.applications, (_, _, now) => {
      application = now else return true
      decision = application.decisions.last() else return true
      decision.by == tx.user_id
        and if decision.status is :withdrawn {
          is_conveyancer and application.conveyancer == tx.user_id
        } else {
          is_registrar
        }
    })

    tx.guard_rule("a registrar decides an application, or its conveyancer withdraws it", by_decider)

    by_another = applications.all_changes(before.applications, (_, _, now) => {
      application = now else return true
      application.status() is not :recorded or application.conveyancer != tx.user_id
    })

    kept_by_another = tx.keeps_rule("nobody records their own application", by_another)
    proved require kept_by_another

    // A conveyancer's change moves a parcel's time and its count of applications.
    may_list = is_registrar
      or (parcels.all_changes(before.parcels, (_, was, _) => is_conveyancer and was is not none)
        and ever_held.all_changes(before.ever_held, (_, _, _) => false))
    tx.guard_rule("only a registrar adds a parcel or an owner", may_list)

    recorded_once = entries.all_changes(before.entries, ((parcel, number), _, entry) => {
      act = entry?.act else return true
      :recording(recording) = act else return true
      key = (parcel, recording.application)
      before.applications.get(key) is some(was)
        and was.status() is :pending
        and was.kind is not :notice(_)
        and is_as_lodged(recording, was.dealing)
        and applications.get(key) is some(now)
        and now.status() is :recorded
        and now.decisions.last()?.entry == number - act.steps_before()
    })

    kept_recorded_once =
      tx.keeps_rule("a dealing is entered once, just as it was lodged", recorded_once)
    proved require kept_recorded_once

    // Otherwise an application could be made pending again, and so be recorded twice.
    is_final = applications.all_changes(before.applications, (_, was, now) => {
      earlier = was else return true
      match (earlier.status(), now?.status()) {
        (:pending, some(:pending)) => now?.decisions == earlier.decisions
        (:pending, some(:recorded | :rejected | :withdrawn)) => true
        (:recorded, some(:rejected | :withdrawn)) => earlier.kind is :notice(_)
        else => false
      }
    })

    kept_is_final = tx.keeps_rule("a decision is final, unless it only accepted a notice", is_final)
    proved require kept_is_final

    has_entry = applications.all_changes(before.applications, ((parcel, number), _, now) => {
      application = now else return true
      if application.status() is not :recorded or application.kind is :notice(_) { return true }
      first = application.decisions.last()?.entry else return false
      every entry in first..first + application.dealing.steps().size {
        entries.get((parcel, entry))?.act is some(:recording(recording))
          and recording.application == number
      }
    })

    kept_has_entry = tx.keeps_rule("a recorded dealing has its entry, for every step", has_entry)
    proved require kept_has_entry

    charges_stay = entries.all_changes(before.entries, ((parcel, number), _, entry) => {
      :recording(recording) = entry?.act else return true
      leaves_charges(titles, parcel, number, recording.dealing)
    })

    kept_charges_stay = tx.keeps_rule("no dealing but its release ends a charge", charges_stay)
    proved require kept_charges_stay

    // An entry never changes, so the number can't come to mean someone else's charge. A decision
    // isn't tested, since an earlier release let any number be lodged.
    names_charges = applications.all_changes(before.applications, ((parcel, _), was, now) => {
      new = now else return true
      was?.last_revision == new.last_revision or new.dealing.steps().all(step => {
        :release(release) = step else return true
        before.entries.get((parcel, release.charge))?.act is some(:recording(recording))
          and recording.dealing is :charge(_)
      })
    })

    kept_names_charges =
      tx.keeps_rule("a release names a charge that's already recorded", names_charges)
    proved require kept_names_charges

    as_notified = applications.all_changes(before.applications, ((parcel, number), was, now) => {
      new = now else return true
      :protected(notice) = new.kind else return true
      was is not none or after.protects(parcel, notice, number, new.lodged_at)
    })

    kept_as_notified =
      tx.keeps_rule("a notice protects only what it covers, while it's live", as_notified)
    proved require kept_as_notified

    in_turn = entries.all_changes(before.entries, ((parcel, _), _, now) => {
      entry = now else return true
      :recording(recording) = entry.act else return true
      application = before.applications.get((parcel, recording.application)) else return false
      application.dealing.steps().all(step => step is :release(_))
        or not before.overtakes(parcel, recording.application, entry.at)
    })

    tx.guard_rule("nothing is recorded ahead of an earlier live notice", in_turn)

    revised_in_turn = revisions.all_changes(before.revisions, ((parcel, number, _), _, now) => {
      revision = now else return true
      not after.cuts_in(parcel, number, revision)
    })

    tx.guard_rule("no revision changes what's ahead of a live notice", revised_in_turn)

    // These are proved, and never run. Every register that began empty is valid.
    if not tx.skips_proof {
      proved require titles_follow_dealings(before, after)
      proved require if before.is_valid() { after.is_valid() }
      proved require if before.is_valid() { in_order }
      proved require if before.is_valid() { respects_notices(before, after) }
      proved require if before.is_valid() { revisions_respect_notices(before, after, tx.now) }

      // Every saved title is what a whole replay gives, as it is in an empty register.
      spec was_replayed = before.is_valid() and is_replayed(before.entries, before.titles)
      proof next_titles_stay_replayed(before, after)
      proved require if was_replayed { is_replayed(after.entries, after.titles) }
    }
  }
}

// Whether each charge from before that entry is still there, unless the step released it.
fn leaves_charges(titles: Titles, parcel_id: Str, number: Int, step: Step) -> Bool {
  claim result == keeps_charges_at(titles, parcel_id, number, step)

  was = titles.get((parcel_id, number.checked_sub(1) else return false)) else return false
  now = titles.get((parcel_id, number)) else return false
  every kept, charge in was.charges {
    (step is :release(release) and release.charge == kept)
      or now.charges.get(kept)?.terms == charge.terms
  }
}

// Whether that entry's completion has a transfer or a charge struck out, and an entry that stands.
// This is the rule's own test, so it doesn't call `splits_completion`.
fn State.splits_at(self, parcel_id: Str, number: Int) -> Bool {
  act = @entries.get((parcel_id, number))?.act else return false
  var any_stands = false, any_is_missing = false
  for other in number - act.steps_before()..=number + act.steps_after() {
    if not @is_struck(parcel_id, other) {
      any_stands = true
    } else if @entries.get((parcel_id, other))?.act is some(:recording(recording))
        and recording.dealing is not :release(_) {
      any_is_missing = true
    }
  }

  any_stands and any_is_missing
}

fn State.is_struck(self, parcel_id: Str, number: Int) -> Bool {
  amending = @entries.all_with_key(it => it.by_amended, (parcel_id, number))
  (_, latest) = amending.reversed().limit(1).keys().first() else return false
  @entries.get((parcel_id, latest))?.act is some(:correction(correction))
    and correction.amendments.any(it => it is :strike(strike) and strike.entry == number)
}

// Whether it has the whole dealing, or just the step of a completion that it says it has. This is
// the rule's own test, so it doesn't call `Recording.of`.
fn is_as_lodged(recording: Recording, dealing: Dealing) -> Bool {
  if dealing is :completion(completion) {
    recording.steps == completion.steps.size
      and recording.step is some(step)
      and 1 <= step <= completion.steps.size
      and completion.steps[step - 1] == recording.dealing
  } else {
    recording.steps is none and recording.step is none and dealing.as_step() == recording.dealing
  }
}

// This is the rule's own test, so it doesn't call `blockers`.
fn State.overtakes(self, parcel_id: Str, number: Int, now: Moment) -> Bool {
  first = @live_notices(parcel_id, now).first()?.number else return false
  first < number and not @protects(parcel_id, first, number, now)
}

// Whether the revision has given the application a dealing that a live notice would have held up,
// but now won't. This is the rule's own test, so it doesn't call `check_notices`.
fn State.cuts_in(self, parcel_id: Str, number: Int, revision: Revision) -> Bool {
  application = @applications.get((parcel_id, number)) else return false
  is_notified =
    application.kind is :protected(own) and @protects(parcel_id, own, number, revision.at)
  if application.dealing.transfers_and_charges().is_empty() or is_notified { return false }

  is_new = application.dealing != revision.was
  @live_notices(parcel_id, revision.at).any(notice => {
    application.kind == Kind.protected(notice.number) or (is_new and number < notice.number)
  })
}

// Whether the notice is live, and the application was lodged under it by its own conveyancer, for
// a dealing that it covers.
fn State.protects(self, parcel_id: Str, notice_number: Int, number: Int, now: Moment) -> Bool {
  notice = @applications.get((parcel_id, notice_number)) else return false
  application = @applications.get((parcel_id, number)) else return false
  notice.kind is :notice(expires_at)
    and now < expires_at
    and notice.stands()
    and application.kind == Kind.protected(notice_number)
    and application.conveyancer == notice.conveyancer
    and notice.dealing.covers(application.dealing)
}

// Whether all that has changed in a parcel has that parcel's time, and has moved its clock on to
// it.
fn is_dated_now(before: State, after: State, now: Moment) -> Bool {
  after.parcels.all_changes(before.parcels, (id, _, parcel) => {
    parcel?.changed_at == before.time_of(id, now)
  })
    and after.entries.all_changes(before.entries, ((id, _), _, entry) => {
      entry?.at == before.time_of(id, now) and after.parcels.get(id)?.changed_at == entry?.at
    })
    and after.applications.all_changes(before.applications, ((id, number), was, changed) => {
      application = changed else return true
      revision = after.revisions.get((id, number, application.last_revision))
      revised_at = if was is none { none } else { revision?.at }
      at = application.decisions.last()?.at else revised_at else application.lodged_at
      at == before.time_of(id, now) and after.parcels.get(id)?.changed_at == at
    })
}

// Whether each new row goes behind the parcel's others, and its counts move only for such a row. A
// completion's entries go there together.
fn takes_next_numbers(before: State, after: State) -> Bool {
  after.entries.all_changes(before.entries, ((id, number), _, entry) => {
    act = entry?.act else return false
    before.last_entry(id) == number - act.steps_before() - 1
      and after.last_entry(id) == number + act.steps_after()
  })
    and after.applications.all_changes(before.applications, ((id, number), was, _) => {
      was is not none
        or (before.last_application(id) == number - 1 and after.last_application(id) == number)
    })
    and after.parcels.all_changes(before.parcels, (id, _, _) => {
      key = (id, after.last_entry(id))
      key.1 == before.last_entry(id) or (after.entries.has(key) and not before.entries.has(key))
    })
    and after.parcels.all_changes(before.parcels, (id, _, _) => {
      key = (id, after.last_application(id))
      key.1 == before.last_application(id)
        or (after.applications.has(key) and not before.applications.has(key))
    })
}

// This is the rule's own test, so it doesn't call `Parcel.time`.
fn State.time_of(self, parcel_id: Str, now: Moment) -> Moment {
  if @parcels.get(parcel_id) is some(parcel) and now < parcel.changed_at {
    parcel.changed_at
  } else {
    now
  }
}

fn is_one_decision_on(earlier: Application, later: Application) -> Bool {
  decision = later.decisions.last() else return false
  later == Application { ..earlier, decisions: earlier.decisions + [decision] }
}

fn is_one_revision_on(earlier: Application, later: Application) -> Bool {
  last_revision = earlier.last_revision.checked_add(1) else return false
  earlier.decisions.is_empty()
    and earlier.kind is not :notice(_)
    and later.dealing.is_same_type(earlier.dealing)
    and later == Application {
      ..earlier,
      dealing: later.dealing,
      last_revision,
      first_size: earlier.lodged_size(),
    }
}

// Whether each application that's revised has its old dealing saved, and no other revision is.
fn saves_replaced_dealings(before: State, after: State) -> Bool {
  after.applications.all_changes(before.applications, ((id, number), was, now) => {
    (some(earlier), some(later)) = (was, now) else return true
    key = (id, number, later.last_revision)
    later.last_revision == earlier.last_revision
      or (after.revisions.get(key)?.was == earlier.dealing and not before.revisions.has(key))
  })
    and after.revisions.all_changes(before.revisions, ((id, number, revision), _, _) => {
      before.applications.get((id, number)) is some(earlier)
        and earlier.last_revision < revision
        and after.applications.get((id, number))?.last_revision == revision
    })
}
