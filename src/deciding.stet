// The routes that record, reject or withdraw an application. Each checks and acts in one change, so
// approvals that arrive together are taken one at a time, each against the title that the last
// left.
import error
import json { Json }
import server/http { Later, Request, Response }
import server/saved_state { Tx }
import server/verbs { Verbs }
import ./access { Conveyancer, Registrar }
import ./application { Application, Decision, Status }
import ./chain { Chain }
import ./dealing { Dealing }
import ./names { Remark }
import ./queue
import ./refusals
import ./state { database, State }

pub fn add_routes(edit router: http.Router<Text>) {
  router.write("POST /parcels/:parcel/applications/:number/record", record)
  router.write("POST /parcels/:parcel/applications/:number/reject", reject)
  router.write("POST /parcels/:parcel/applications/:number/withdraw", withdraw)
}

// How many of the application's revisions the registrar saw.
data Approval is Json { revisions: Int = 0 }

fn record(
  registrar: Registrar,
  request: Request,
  parcel: Str,
  number: Int,
  body: http.Body,
  approval: Later<Approval>,
) -> Response {
  seen = if body.bytes.is_empty() { 0 } else { approval.read().revisions }
  record_as_seen(registrar, request, parcel, number, seen)
}

// A dealing that's too long to work out inside a change is drafted while other writers go on. The
// change is then tried again, with all of its checks.
fn record_as_seen(
  registrar: Registrar,
  request: Request,
  parcel: Str,
  number: Int,
  seen: Int,
) -> Response {
  // Its dealing is entered only while it has had just the revisions that the registrar saw.
  claim before State.enter_chain(register, id, entered, _, _, _) {
    id == parcel
      and entered == number
      and register.applications.row((id, entered))?.last_revision == seen
  }

  var draft: Chain? = none
  loop {
    attempt = write_or_put_off(request, registrar, (state, tx) => {
      now = state.parcel(parcel).time(tx.now)
      check_approval(state, tx, parcel, number, seen, now)
      enter_approved(edit state, tx, parcel, number, draft, now)
    })

    if attempt is some(response) { return response }
    draft = database.read(request, state => {
      chain_of(state, parcel, state.application(parcel, number).dealing)
    })
  }
}

// Like `database.write`, but if the change returns none, so does this. Nothing is then saved, and
// the request may write again.
//
// The store allows a second write only after a rollback and a refusal. So this refuses the first,
// and catches that at once. No client ever sees it.
fn write_or_put_off(
  request: Request,
  registrar: Registrar,
  change: saved_state.Edit<State, Response?>,
) -> Response? {
  database.write(request, registrar.by, (state, tx) => change(edit state, edit tx) else {
    tx.rollback()
    fail error.conflict(code: "put_off")
  }) catch error.Error { code: "put_off", .. } {
    return none
  }
}

fn check_approval(state: State, tx: Tx, parcel: Str, number: Int, seen: Int, now: Moment) {
  application = state.application(parcel, number)
  check_may_become(application, :recorded)
  if application.conveyancer == tx.user_id {
    fail error.forbidden("another registrar has to record what you lodged", code: "own_application")
  }

  if application.last_revision != seen {
    fail error.conflict("that isn't how many revisions it has, so look again", code: "revised")
  }

  if state.blockers(parcel, number, now).first() is some(notice) {
    fail error.conflict(
      "notice {notice.number} blocks it until {notice.expires_at}",
      code: "blocked",
    )
  }
}

// Enters the application's steps, and marks it as recorded. If it needs a new draft, this returns
// none and edits nothing.
fn enter_approved(
  edit state: State,
  tx: Tx,
  parcel: Str,
  number: Int,
  draft: Chain?,
  now: Moment,
) -> Response? {
  application = state.application(parcel, number)

  // Recording a notice accepts it, and leaves the title alone.
  var entry: Int? = none
  if application.kind is not :notice(_) {
    chain = try ready_chain(state, parcel, application.dealing, draft)
    if chain.misfit is some(misfit) {
      fail application.dealing.refusal_at(chain.made(), misfit.error(409))
    }

    entry = state.enter_chain(parcel, number, chain, tx.user_id, now)
  }

  state.decide(parcel, number, Decision { status: :recorded, by: tx.user_id, at: now, entry })
  http.json_of(200, queue.view(state, (parcel, number), now))
}

// Other writers wait for a change, so it's stopped after a second. That's ample for the moves of
// one transfer on the largest title, but a completion may have twenty times as many.
const max_moves_in_a_change = 50

// It's none for a long dealing that has no draft, or if an entry has been made since its draft.
fn ready_chain(state: State, parcel: Str, dealing: Dealing, draft: Chain?) -> Chain? {
  if dealing.move_count() <= max_moves_in_a_change { return chain_of(state, parcel, dealing) }
  chain = try draft
  if chain.steps == dealing.steps() and state.ends_at_start_of(parcel, chain) {
    chain
  } else {
    none
  }
}

fn chain_of(state: State, parcel: Str, dealing: Dealing) -> Chain {
  last = state.parcel(parcel).last_entry
  Chain(last, state.saved_title(parcel, last), dealing.steps())
}

data Rejection is Json { reason: Remark }

fn reject(
  registrar: Registrar,
  request: Request,
  parcel: Str,
  number: Int,
  rejection: Rejection,
) -> Response {
  database.write(request, registrar.by, (state, tx) => {
    end_application(edit state, tx, parcel, number, :rejected, rejection.reason)
  })
}

fn withdraw(conveyancer: Conveyancer, request: Request, parcel: Str, number: Int) -> Response {
  database.write(request, conveyancer.by, (state, tx) => {
    _ = refusals.lodged_by(state, parcel, number, tx.user_id)
    end_application(edit state, tx, parcel, number, :withdrawn, reason: none)
  })
}

fn end_application(
  edit state: State,
  tx: Tx,
  parcel: Str,
  number: Int,
  status: Status,
  take reason: Remark?,
) -> Response {
  now = state.parcel(parcel).time(tx.now)
  check_may_become(state.application(parcel, number), status)
  state.decide(parcel, number, Decision { status, by: tx.user_id, at: now, reason })
  http.json_of(200, queue.view(state, (parcel, number), now))
}

fn check_may_become(application: Application, status: Status) {
  if not application.may_become(status) { fail refusals.already_decided(application) }
}
