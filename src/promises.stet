// What's proved of the stored data as a whole. It reads the rows themselves, and not their indexes.
// None of this is built.
part of state

// When the application with that number expires, if it's a live notice.
pub spec fn State.live_until(self, parcel_id: Str, number: Int, now: Moment) -> Moment? {
  application = try @applications.row((parcel_id, number))
  :notice(expires_at) = application.kind else return none
  is_ended = application.decisions.last()?.status is some(:rejected | :withdrawn)
  if now < expires_at and not is_ended { expires_at } else { none }
}

// Whether a notice holds up an application. It does if it's live and came first, and the
// application is pending and has a transfer or a charge, unless that was lodged under a live notice
// which is this one or an earlier one.
pub spec fn State.holds_up(self, parcel_id: Str, notice: Int, number: Int, now: Moment) -> Bool {
  application = @applications.row((parcel_id, number)) else return false
  is_protected = application.kind is :protected(own)
    and own <= notice
    and @live_until(parcel_id, own, now) is not none

  @live_until(parcel_id, notice, now) is not none
    and notice < number
    and application.decisions.last()?.status is none | some(:pending)
    and application.kind is not :notice(_)
    and sells_or_charges(application.dealing)
    and not is_protected
}

// Whether it's a transfer or a charge, or has one among its steps.
pub spec fn sells_or_charges(dealing: Dealing) -> Bool {
  :completion(completion) = dealing else return dealing is :transfer(_) | :charge(_)
  any step in completion.steps { step is :transfer(_) | :charge(_) }
}

// Every change keeps this true, so the other proofs may start from it.
pub spec fn State.is_valid(self) -> Bool { @is_numbered() and @is_dated() and @is_as_notified() }

pub proof fn new_state_is_valid() {
  spec new = State {}
  claim new.is_valid() and is_replayed(new.entries, new.titles)
}

// Each parcel's entries, titles and applications are numbered from 1, with no gaps.
spec fn State.is_numbered(self) -> Bool {
  every id: Text {
    @last_entry(id) >= 0 and @last_application(id) >= 0 and every number: Int {
      (@entries.row((id, number)) is not none) == (1 <= number <= @last_entry(id))
        and (@titles.row((id, number)) is not none) == (1 <= number <= @last_entry(id))
        and (@applications.row((id, number)) is not none) == (1 <= number <= @last_application(id))
    }
  }
}

// No entry is dated after its parcel's time.
spec fn State.is_dated(self) -> Bool {
  every id: Text {
    every number: Int {
      if @entries.row((id, number)) is some(entry) {
        @parcels.row(id) is some(parcel) and entry.at <= parcel.changed_at
      }
    }
  }
}

// A protected application came after its notice, and has the same conveyancer. The notice covers
// its dealing too, unless that's of releases alone, or the notice has ended.
spec fn State.is_as_notified(self) -> Bool {
  every id: Text {
    every number: Int {
      if @applications.row((id, number)) is some(application)
          and application.kind is :protected(own) {
        own < number
          and @parcels.row(id) is some(parcel)
          and @applications.row((id, own)) is some(notice)
          and notice.kind is :notice(_)
          and notice.conveyancer == application.conveyancer
          and (leaves_out_releases(notice.dealing.steps(), application.dealing.steps())
            or not sells_or_charges(application.dealing)
            or @live_until(id, own, parcel.changed_at) is none)
      }
    }
  }
}

spec fn State.is_notice_of(self, parcel_id: Str, number: Int, application: Application) -> Bool {
  @applications.row((parcel_id, number)) is some(notice)
    and notice.kind is :notice(_)
    and notice.conveyancer == application.conveyancer
    and leaves_out_releases(notice.dealing.steps(), application.dealing.steps())
}

// While my notice is live, a transfer or a charge is entered only if it was lodged before my
// notice, or is covered by my notice or an earlier live one. The same goes for every step of a
// completion that has one.
spec fn respects_notices(before: State, after: State) -> Bool {
  every id: Text {
    every number: Int {
      if before.entries.row((id, number)) is none
          and after.entries.row((id, number)) is some(entry)
          and entry.act is :recording(recording)
          and (recording.dealing is :transfer(_) | :charge(_)
            or (before.applications.row((id, recording.application)) is some(lodged)
              and sells_or_charges(lodged.dealing))) {
        every mine: Int {
          if before.live_until(id, mine, entry.at) is not none {
            recording.application < mine
              or (before.applications.row((id, recording.application)) is some(application)
                and application.kind is :protected(own)
                and own <= mine
                and before.live_until(id, own, entry.at) is not none
                and before.is_notice_of(id, own, application))
          }
        }
      }
    }
  }
}

// Nor does an application that's ahead of my live notice have its dealing changed in any way,
// except to releases alone, or to what its own live notice covers.
spec fn revisions_respect_notices(before: State, after: State, now: Moment) -> Bool {
  every id: Text {
    every number: Int {
      if before.applications.row((id, number)) is some(earlier)
          and after.applications.row((id, number)) is some(later)
          and sells_or_charges(later.dealing)
          and later.dealing != earlier.dealing {
        at = before.time_of(id, now)
        every mine: Int {
          if before.live_until(id, mine, at) is not none
              and not after.holds_up(id, mine, number, at) {
            later.kind is :protected(own)
              and own <= mine
              and before.live_until(id, own, at) is not none
              and before.is_notice_of(id, own, later)
          }
        }
      }
    }
  }
}

// The title that's saved with a step is the one that it leads to from the title before.
spec fn titles_follow_steps(before: State, after: State) -> Bool {
  every id: Text {
    every number: Int {
      if before.entries.row((id, number)) is none
          and after.entries.row((id, number))?.act is some(:recording(recording)) {
        after.titles.row((id, number - 1)) is some(earlier)
          and after.titles.row((id, number)) is some(later)
          and is_made_on(earlier, number, recording.dealing, later)
      }
    }
  }
}

// It makes no difference what order a title keeps its owners and charges in, so `==` will do.
spec fn is_made_on(earlier: Title, number: Int, step: Step, later: Title) -> Bool {
  opaque
  any start: Title { start == earlier and step.leads(start, number, later) }
}

pub type Entries = store.Table<(Text, Int), Entry, store.InMemory, EntryIndexes>
pub type Titles = store.Table<(Text, Int), Title>

// The acts of a parcel's entries, from the first through that one.
pub spec fn history(entries: Entries, parcel_id: Str, through: Int) -> [Act] {
  if through < 1 { return [] }
  earlier = history(entries, parcel_id, through - 1)
  if entries.row((parcel_id, through)) is some(entry) { earlier + [entry.act] } else { earlier }
}

// Every saved title is what a whole replay of the history up to then gives, and no correction
// amends an entry that came after it.
pub spec fn is_replayed(entries: Entries, titles: Titles) -> Bool {
  opaque
  every id: Text {
    every number: Int {
      if titles.row((id, number)) is not none { is_replayed_at(entries, titles, id, number) }
    }
  }
}

spec fn is_replayed_at(entries: Entries, titles: Titles, parcel_id: Str, number: Int) -> Bool {
  acts = history(entries, parcel_id, number)
  acts.size == number
    and amends_only_through(acts, number)
    and replays_to(acts, number, titles.row((parcel_id, number)))
}

// Whether a whole replay gives that title, once the act is added after entry `last`.
pub spec fn is_next_title(
  entries: Entries,
  parcel_id: Str,
  last: Int,
  act: Act,
  title: Title,
) -> Bool {
  opaque
  replays_to(history(entries, parcel_id, last) + [act], last + 1, title)
}
