// The edits that routes make to the tables. A route does its own checks first, and `State.rules`
// judges the result.
part of state

// Adds an entry to the end of a parcel's history, with the title that it leads to, and returns its
// number.
pub fn State.enter(edit self, parcel_id: Str, take entry: Entry, take title: Title) -> Int {
  var parcel = @parcel(parcel_id)
  parcel.last_entry += 1
  parcel.changed_at = entry.at
  for owner in entry.act.new_owners() { @ever_held.put((owner, parcel_id), ()) }
  @entries.insert((parcel_id, parcel.last_entry), entry)
  @titles.insert((parcel_id, parcel.last_entry), title)
  @parcels.put(parcel_id, parcel)
  parcel.last_entry
}

// Makes an entry for each of an application's steps, and returns the number of the first.
pub fn State.enter_chain(
  edit self,
  parcel_id: Str,
  application: Int,
  chain: Chain,
  registrar: Str,
  at: Moment,
) -> Int {
  require chain.misfit is none and @ends_at_start_of(parcel_id, chain)
  require not chain.steps.is_empty()
    and @parcels.get(parcel_id) is some(parcel)
    and parcel.changed_at <= at

  spec made = Entering { parcel_id, application, chain, registrar, at }
  claim if succeeds {
    result == chain.last + 1 and made.takes(old self, self, chain.steps.size)
  }

  claim if succeeds { made.keeps_promises(old self, self) }

  for done in 0..chain.steps.size {
    invariant made.takes(old self, self, done)

    act = Act.recording(Recording.of(application, chain.steps, done))
    _ = @enter(parcel_id, Entry { at, registrar, act }, chain.titles[done + 1])
  }

  proof entering_keeps_promises(made, old self, self)
  chain.last + 1
}

// Whether the parcel's last entry and title are the ones that the chain was worked out from.
pub fn State.ends_at_start_of(self, parcel_id: Str, chain: Chain) -> Bool {
  chain.last == @last_entry(parcel_id)
    and @titles.get((parcel_id, chain.last)) is some(saved)
    and chain.titles[0] == saved
}

// Enters a title that was worked out before the change began. It fails unless that was from just
// what's stored now, and ended with this entry's act. Checking is far quicker than the replay was.
pub fn State.enter_replayed(edit self, parcel_id: Str, take entry: Entry, replay: Replay) -> Int {
  if not @is_basis_of(parcel_id, entry.act, replay) {
    fail error.conflict("another entry was made meanwhile, so look again", code: "history_changed")
  }

  @enter(parcel_id, entry, replay.title)
}

fn State.is_basis_of(self, parcel_id: Str, act: Act, replay: Replay) -> Bool {
  claim if result and is_replayed(@entries, @titles) {
    is_next_title(@entries, parcel_id, @last_entry(parcel_id), act, replay.title)
  }

  last = @last_entry(parcel_id)
  if replay.through != last + 1 or replay.acts.size != replay.through - replay.start {
    return false
  }

  if replay.acts.last() != act or replay.start > last { return false }
  if replay.saved != @titles.get((parcel_id, replay.start)) { return false }

  for done in 0..last - replay.start {
    invariant history(@entries, parcel_id, replay.start + done)
      == history(@entries, parcel_id, replay.start) + replay.acts[..done]

    if @entries.get((parcel_id, replay.start + done + 1))?.act != replay.acts[done] { return false }
  }

  proof if is_replayed(@entries, @titles) { resumes(@entries, @titles, parcel_id, replay) }

  true
}

// Adds an application behind all of the parcel's others, and returns its number.
pub fn State.lodge(edit self, parcel_id: Str, take application: Application) -> Int {
  var parcel = @parcel(parcel_id)
  parcel.last_application += 1
  parcel.changed_at = application.lodged_at
  @applications.insert((parcel_id, parcel.last_application), application)
  @parcels.put(parcel_id, parcel)
  parcel.last_application
}

// Gives an application a new dealing, and saves the one that it had.
pub fn State.revise(edit self, parcel_id: Str, number: Int, take dealing: Dealing, at: Moment) {
  var parcel = @parcel(parcel_id), application = @application(parcel_id, number)
  parcel.changed_at = at
  revision = Revision {
    conveyancer: application.conveyancer,
    at,
    was: application.dealing,
    new_size: dealing.size(),
  }

  application.first_size = application.lodged_size()
  application.dealing = dealing
  application.last_revision += 1
  @revisions.insert((parcel_id, number, application.last_revision), revision)
  @applications.put((parcel_id, number), application)
  @parcels.put(parcel_id, parcel)
}

pub fn State.decide(edit self, parcel_id: Str, number: Int, take decision: Decision) {
  var parcel = @parcel(parcel_id), application = @application(parcel_id, number)
  parcel.changed_at = decision.at
  application.decisions.push(decision)
  @applications.put((parcel_id, number), application)
  @parcels.put(parcel_id, parcel)
}
