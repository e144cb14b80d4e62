// The questions that routes and rules ask of the tables.
part of state

pub fn State.parcel(self, id: Str) -> Parcel { error.found(@parcels.get(id)) }

pub fn State.application(self, parcel_id: Str, number: Int) -> Application {
  error.found(@applications.get((parcel_id, number)))
}

pub fn State.last_entry(self, parcel_id: Str) -> Int { @parcels.get(parcel_id)?.last_entry else 0 }

fn State.last_application(self, parcel_id: Str) -> Int {
  @parcels.get(parcel_id)?.last_application else 0
}

// The size of all the dealings that a conveyancer has sent on that day, by lodging or by revising.
pub fn State.bytes_used(self, day: (Text, time.Date)) -> Int {
  @applications.sum_by(it => it.by_day, day) + @revisions.sum_by(it => it.by_day, day)
}

// An application's revisions, from the first through that one.
pub fn State.revisions_of(self, parcel_id: Str, number: Int, through: Int) -> List<Revision> {
  claim result.size == through
  claim every at in 0..through {
    identical(@revisions.row((parcel_id, number, at + 1)), some(result[at]))
  }

  List.filled_by(through, at => {
    @revisions.get((parcel_id, number, at + 1)) else panic("revisions have no gaps")
  })
}

// A parcel's whole history, from its first entry.
pub fn State.acts(self, parcel_id: Str) -> List<Act> {
  claim result == history(@entries, parcel_id, @last_entry(parcel_id))

  var acts = List<Act>()
  for done in 0..@last_entry(parcel_id) {
    invariant acts == history(@entries, parcel_id, done)

    entry = @entries.get((parcel_id, done + 1)) else panic("entries have no gaps")
    acts.push(take entry.act)
  }

  acts
}

pub fn State.can_amend(self, parcel_id: Str, amendment: Amendment) -> Bool {
  @entries.get((parcel_id, amendment.entry())) is some(entry) and amendment.suits(entry.act)
}

// The numbers of the corrections that amend an entry, from first to last.
pub fn State.corrections_of(self, parcel_id: Str, entry: Int) -> List<Int> {
  @entries.all_with_key(it => it.by_amended, (parcel_id, entry)).keys().map(key => key.1)
}

// A parcel's live notices, in the order of the queue.
pub fn State.live_notices(self, parcel_id: Str, now: Moment) -> List<Notice> {
  claim every notice in result {
    @live_until(parcel_id, notice.number, now) == notice.expires_at
  }

  claim every number: Int {
    if @live_until(parcel_id, number, now) is some(expires_at) {
      result.has(Notice { number, expires_at })
    }
  }

  claim every later in 0..result.size {
    every at in 0..later { result[at].number < result[later].number }
  }

  var numbers = @live_keys(parcel_id, now).map(key => key.1).sorted()
  numbers.dedup()  // The index has each only once, but a proof doesn't know that.
  prove every number: Int {
    if @live_until(parcel_id, number, now) is not none { numbers.has(number) }
  }

  numbers.map(number => Notice {
    number,
    expires_at: @applications.get((parcel_id, number))?.expires_at()
      else panic("only notices are indexed by expiry"),
  })
}

fn State.live_keys(self, parcel_id: Str, now: Moment) -> List<(Text, Int)> {
  claim every key in result {
    key.0 == parcel_id and @live_until(parcel_id, key.1, now) is not none
  }

  claim every number: Int {
    if @applications.row((parcel_id, number)) is some(notice)
        and notice.kind is :notice(end)
        and now < end
        and notice.stands() {
      result.has((parcel_id, number))
    }
  }

  @applications.all_by(it => it.by_expiry).under(parcel_id).after((parcel_id, now)).keys()
}

// The notices that stop an application from being recorded now.
pub fn State.blockers(self, parcel_id: Str, number: Int, now: Moment) -> List<Notice> {
  claim succeeds == (@applications.row((parcel_id, number)) is not none)
  claim if succeeds {
    every notice: Int {
      result.any(blocker => blocker.number == notice) == @holds_up(parcel_id, notice, number, now)
    }
  }

  application = @application(parcel_id, number)
  if application.status() is not :pending or not application.can_be_blocked() { return [] }
  priority.blockers(@live_notices(parcel_id, now), number, application.protected_by(), now)
}

// It may be from between two of a completion's steps, so it isn't safe to show. A search uses
// `title_to_show`, in searching.stet.
pub fn State.saved_title(self, parcel_id: Str, entry: Int) -> Title {
  require @entries.has((parcel_id, entry))

  @titles.get((parcel_id, entry)) else panic("every entry has a title")
}

// Works out the title after entry `through`, in the light of every correction in `acts`. That's the
// parcel's whole history, and may end with an act that's still to be entered.
pub fn State.replay(self, parcel_id: Str, take acts: List<Act>, through: Int) -> Replay {
  require 1 <= through <= acts.size

  spec last = @last_entry(parcel_id)
  claim if succeeds
      and is_replayed(@entries, @titles)
      and history(@entries, parcel_id, last).is_prefix_of(acts) {
    replays_to(acts, through, result.title)
  }

  spec whole = acts
  start = replay.last_sound_entry(acts, min(through, @last_entry(parcel_id)))
  made = Replay(start, @titles.get((parcel_id, start)), acts.split_off(start), through)
  proof if is_replayed(@entries, @titles)
      and history(@entries, parcel_id, last).is_prefix_of(whole) {
    history_is_prefix(@entries, parcel_id, start, last)
    resumes(@entries, @titles, parcel_id, made)
  }

  made
}
