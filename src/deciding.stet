// The routes that record, reject or withdraw an application. Each checks and acts in one change, so
// approvals that arrive together are taken one at a time, each against the title that the last
// left.
import error
import json { Json }
import server/http { Request, Response }
import server/verbs { Verbs }
import ./access { Conveyancer, Registrar }
import ./application { Application, Decision, Status }
import ./entry { Act, Entry, Recording }
import ./names { Remark }
import ./queue
import ./state { database, dealing_is_replayed, is_replayed, State }

pub fn add_routes(edit router: http.Router<Text>) {
  router.write("POST /parcels/:parcel/applications/:number/record", record)
  router.write("POST /parcels/:parcel/applications/:number/reject", reject)
  router.write("POST /parcels/:parcel/applications/:number/withdraw", withdraw)
}

fn record(registrar: Registrar, request: Request, parcel: Str, number: Int) -> Response {
  database.write(request, registrar.by, (state, tx) => {
    now = state.parcel(parcel).time(tx.now)
    application = state.application(parcel, number)
    check_may_become(application, :recorded)
    if application.conveyancer == tx.user_id {
      fail error.forbidden(
        "another registrar has to record what you lodged",
        code: "own_application",
      )
    }

    if state.blockers(parcel, number, now).first() is some(notice) {
      fail error.conflict(
        "notice {notice.number} blocks it until {notice.expires_at}",
        code: "blocked",
      )
    }

    // Recording a notice accepts it, and leaves the title alone.
    var entry: Int? = none
    if application.kind is not :notice(_) {
      recording = Recording { application: number, dealing: application.dealing.as_step() }
      entry = enter_dealing(edit state, parcel, recording, tx.user_id, now)
    }

    state.decide(parcel, number, Decision { status: :recorded, by: tx.user_id, at: now, entry })
    http.json_of(200, queue.view(state, (parcel, number), now))
  })
}

fn enter_dealing(
  edit state: State,
  parcel: Str,
  recording: Recording,
  registrar: Str,
  now: Moment,
) -> Int {
  last = state.parcel(parcel).last_entry
  next = recording.dealing.applied_to(state.title_after(parcel, last), last + 1) catch misfit {
    fail misfit.error(409)
  }

  act = Act.recording(recording)
  proof if last >= 0 and is_replayed(state.entries, state.titles) {
    dealing_is_replayed(state.entries, state.titles, parcel, last, act, next)
  }

  state.enter(parcel, Entry { at: now, registrar, act }, next)
}

data Rejection is Json { reason: Remark }

fn reject(
  registrar: Registrar,
  request: Request,
  parcel: Str,
  number: Int,
  rejection: Rejection,
) -> Response {
  database.write(request, registrar.by, (state, tx) => {
    now = state.parcel(parcel).time(tx.now)
    check_may_become(state.application(parcel, number), :rejected)
    state.decide(parcel, number, Decision {
      status: :rejected,
      by: tx.user_id,
      at: now,
      reason: rejection.reason,
    })

    http.json_of(200, queue.view(state, (parcel, number), now))
  })
}

fn withdraw(conveyancer: Conveyancer, request: Request, parcel: Str, number: Int) -> Response {
  database.write(request, conveyancer.by, (state, tx) => {
    now = state.parcel(parcel).time(tx.now)
    application = state.application(parcel, number)
    if application.conveyancer != tx.user_id { fail error.not_found() }
    check_may_become(application, :withdrawn)
    state.decide(parcel, number, Decision { status: :withdrawn, by: tx.user_id, at: now })
    http.json_of(200, queue.view(state, (parcel, number), now))
  })
}

fn check_may_become(application: Application, status: Status) {
  if not application.may_become(status) {
    fail error.conflict("it's already {application.status()}", code: "already_decided")
  }
}
