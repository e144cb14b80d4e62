// Proofs that an outsider learns nothing from who lodged an application, or what it's for. Each
// changes both of those in someone else's application, along with one of its revisions, and
// compares the answers. Nothing calls them.
import ./access { Practitioner }
import ./application { Application, Revision }
import ./dealing { Dealing }
import ./lodging
import ./queue
import ./state { State }

type Outcome<T, E> = replied(T) | refused(E)

fn outcome<T, E>(f: fn() -> T fails E) -> Outcome<T, E> {
  :replied(f() catch failure { return :refused(failure) })
}

pub data Secret {
  parcel: Text,
  number: Int,
  conveyancer: Text,
  dealing: Dealing,
  revision_number: Int,
  revision: Revision,
}

// Returns false unless the application is, and stays, someone else's.
fn swap_in(edit state: State, secret: Secret, outsider: Str) -> Bool {
  key = (secret.parcel, secret.number)
  was = state.applications.get(key) else return false
  if was.conveyancer == outsider or secret.conveyancer == outsider { return false }
  state.applications.put(key, Application {
    ..was,
    conveyancer: secret.conveyancer,
    dealing: secret.dealing,
  })

  state.revisions.put((secret.parcel, secret.number, secret.revision_number), secret.revision)
  true
}

proof fn notices_agree(one: State, other: State, parcel: Str, now: Moment) {
  require every number: Int {
    one.live_until(parcel, number, now) == other.live_until(parcel, number, now)
  }

  claim one.live_notices(parcel, now) == other.live_notices(parcel, now)

  same_members_sorted(
    one.live_notices(parcel, now),
    other.live_notices(parcel, now),
    (a, b) => a.number < b.number,
  )
}

// A search shows these.
pub fn live_notices_keep_secret(
  edit state: State,
  secret: Secret,
  outsider: Str,
  parcel: Str,
  now: Moment,
) -> Bool fails nothing {
  claim result

  before = state.live_notices(parcel, now)
  spec was = state
  if not swap_in(edit state, secret, outsider) { return true }
  after = state.live_notices(parcel, now)
  proof notices_agree(was, state, parcel, now)
  after == before
}

pub fn view_keeps_secret(
  edit state: State,
  secret: Secret,
  caller: Practitioner,
  key: (Text, Int),
  now: Moment,
) -> ProofOnly<Bool> fails nothing {
  claim result

  outsider = caller.only_conveyancer else return proof_only(true)
  before = outcome(() => queue.view_for(caller, state, key, now))
  spec was = state
  if not swap_in(edit state, secret, outsider) { return proof_only(true) }
  proof if state.parcels.row(key.0) is some(parcel) {
    notices_agree(was, state, key.0, parcel.time(now))
  }

  after = outcome(() => queue.view_for(caller, state, key, now))
  proof_only(identical(before, after))
}

// So a rival can't guess at a notice's dealing by lodging under it.
pub fn lodging_keeps_secret(
  edit state: State,
  secret: Secret,
  parcel: Str,
  notice: Int,
  guess: Application,
) -> ProofOnly<Bool> fails nothing {
  claim result

  before = outcome(() => lodging.check_protection(state, parcel, notice, guess))
  spec was = state
  if not swap_in(edit state, secret, guess.conveyancer) { return proof_only(true) }
  proof notices_agree(was, state, parcel, guess.lodged_at)
  after = outcome(() => lodging.check_protection(state, parcel, notice, guess))
  proof_only(identical(before, after))
}
