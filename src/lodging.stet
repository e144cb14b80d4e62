// The routes by which a conveyancer lodges an application.
import error
import json { Json }
import settings
import server/http { Created, Reply, Request, Response }
import server/verbs { Verbs }
import ./access { Conveyancer }
import ./application { Application }
import ./dealing { Dealing }
import ./queue
import ./refusals
import ./state { database, State }

const max_lodged_in_a_day = 10_000
const max_live_notices = 20  // for one conveyancer on one parcel

pub data NoticePeriod { length: Duration }

pub fn notice_period_from_settings() -> NoticePeriod {
  length = settings.duration("NOTICE_PERIOD") else (24h * 30)
  if not (1s <= length <= 24h * 3_650) {
    fail settings.invalid("NOTICE_PERIOD", "must be from 1s to 3650d")
  }

  NoticePeriod { length }
}

pub fn add_routes(edit router: http.Router<Text>) {
  router.write("POST /parcels/:parcel/applications", lodge_dealing)
  router.write("POST /parcels/:parcel/notices", lodge_notice)
}

data NewApplication is Json { dealing: Dealing, notice: Int? }

// Whether the dealing fits the title is only tested when it's recorded, since it may depend on
// another that's still pending, as in a chain of sales.
fn lodge_dealing(
  conveyancer: Conveyancer,
  request: Request,
  parcel: Str,
  new: NewApplication,
) -> Response {
  database.write(request, conveyancer.by, (state, tx) => {
    now = state.parcel(parcel).time(tx.now)
    var application = Application { conveyancer: tx.user_id, lodged_at: now, dealing: new.dealing }
    if new.notice is some(notice) {
      check_protection(state, parcel, notice, application)
      application.kind = :protected(notice)
    }

    accept(edit state, parcel, application)
  })
}

// A notice protects one application, which is by the same conveyancer and for a dealing that the
// notice covers.
pub fn check_protection(state: State, parcel: Str, number: Int, application: Application) {
  is_live = state.live_notices(parcel, application.lodged_at).any(notice => notice.number == number)
  if not is_live or state.application(parcel, number).conveyancer != application.conveyancer {
    fail error.conflict("you have no live notice with that number", code: "no_live_notice")
  }

  if not state.application(parcel, number).dealing.covers(application.dealing) {
    fail error.conflict("that notice is for another dealing", code: "not_as_notified")
  }

  if state.applications.count_by(it => it.by_notice, (parcel, number)) > 0 {
    fail error.conflict("that notice already protects an application", code: "notice_used")
  }
}

data NewNotice is Json { dealing: Dealing }

// The period runs from now even if the notice has to queue, so that a pile of notices can't hold a
// parcel for longer than one period after the last.
fn lodge_notice(
  conveyancer: Conveyancer,
  request: Request,
  parcel: Str,
  new: NewNotice,
) -> Response {
  period = settings.Given<NoticePeriod>.get().length
  database.write(request, conveyancer.by, (state, tx) => {
    now = state.parcel(parcel).time(tx.now)
    live = state.live_notices(parcel, now).map(notice => state.application(parcel, notice.number))
    if live.count(notice => notice.conveyancer == tx.user_id) >= max_live_notices {
      fail error.conflict(
        "you have {max_live_notices} live notices on this parcel",
        code: "too_many_notices",
      )
    }

    notice = Application {
      conveyancer: tx.user_id,
      lodged_at: now,
      dealing: new.dealing,
      kind: :notice(now + period),
    }

    accept(edit state, parcel, notice)
  })
}

fn accept(edit state: State, parcel: Str, application: Application) -> Response {
  day = application.quota_day()
  if state.applications.count_by(it => it.by_day, day) >= max_lodged_in_a_day {
    fail error.conflict("you've lodged {max_lodged_in_a_day} today", code: "too_many_applications")
  }

  refusals.check_releases(state, parcel, application.dealing)
  refusals.check_room(state, day, application.dealing)
  number = state.lodge(parcel, application)
  Created(queue.view(state, (parcel, number), application.lodged_at)).respond()
}
