// The route by which a conveyancer fixes a slip in a pending application.
import error
import json { Json }
import time
import server/http { Later, Request, Response }
import server/verbs { Verbs }
import ./access { Conveyancer }
import ./application { Application }
import ./dealing { Dealing }
import ./queue
import ./refusals
import ./state { database, State }

// Every reply that shows an application has all of its revisions, and may be kept for a repeat.
const max_revisions = 10

pub fn add_routes(edit router: http.Router<Text>) {
  router.write("POST /parcels/:parcel/applications/:number/revise", revise)
}

data NewRevision is Json { dealing: Dealing }

fn revise(
  conveyancer: Conveyancer,
  request: Request,
  parcel: Str,
  number: Int,
  new: Later<NewRevision>,
) -> Response {
  database.write(request, conveyancer.by, (state, tx) => {
    now = state.parcel(parcel).time(tx.now)
    application = refusals.lodged_by(state, parcel, number, tx.user_id)
    dealing = new.read().dealing
    check_revisable(application, dealing)
    check_notices(state, parcel, number, dealing, now)
    refusals.check_releases(state, parcel, dealing)
    refusals.check_room(state, (application.conveyancer, time.date(now)), dealing)
    state.revise(parcel, number, dealing, now)
    http.json_of(200, queue.view(state, (parcel, number), now))
  })
}

fn check_revisable(application: Application, dealing: Dealing) {
  if not application.decisions.is_empty() { fail refusals.already_decided(application) }
  if application.kind is :notice(_) {
    fail error.conflict("a notice can't be revised", code: "not_revisable")
  }

  if not dealing.is_same_type(application.dealing) {
    fail error.conflict("a revision can't change the dealing's type", code: "not_revisable")
  }

  if application.last_revision >= max_revisions {
    fail error.conflict(
      "an application may have {max_revisions} revisions",
      code: "too_many_revisions",
    )
  }
}

// A revised application keeps its place in the queue, so it mustn't change ahead of a live
// notice. That goes for its releases too, since one that fails keeps a sale beside it from being
// recorded.
fn check_notices(state: State, parcel: Str, number: Int, dealing: Dealing, now: Moment) {
  if dealing.only_releases() { return }

  application = state.application(parcel, number)
  live = state.live_notices(parcel, now)
  if application.protected_by() is some(own) and live.any(notice => notice.number == own) {
    if state.application(parcel, own).dealing.covers(dealing) { return }
    fail error.conflict("its notice is for another dealing", code: "not_as_notified")
  }

  if dealing == application.dealing { return }
  if live.first_where(notice => notice.number > number) is some(later) {
    fail error.conflict(
      "notice {later.number} blocks a change to this dealing until {later.expires_at}",
      code: "blocked",
    )
  }
}
