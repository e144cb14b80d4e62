// The route by which a conveyancer fixes a slip in a pending application.
import error
import json { Json }
import server/http { Later, Request, Response }
import server/verbs { Verbs }
import ./access { Conveyancer }
import ./application { Application }
import ./dealing { Dealing }
import ./queue
import ./state { database }

pub fn add_routes(edit router: http.Router<Text>) {
  router.write("POST /parcels/:parcel/applications/:number/revise", revise)
}

data NewRevision is Json { dealing: Dealing }

fn revise(
  conveyancer: Conveyancer,
  request: Request,
  parcel: Str,
  number: Int,
  new: Later<NewRevision>,
) -> Response {
  database.write(request, conveyancer.by, (state, tx) => {
    now = state.parcel(parcel).time(tx.now)
    application = state.application(parcel, number)
    if application.conveyancer != tx.user_id { fail error.not_found() }
    dealing = new.read().dealing
    check_revisable(application, dealing)
    state.revise(parcel, number, dealing, now)
    http.json_of(200, queue.view(state, (parcel, number), now))
  })
}

fn check_revisable(application: Application, dealing: Dealing) {
  if not application.decisions.is_empty() {
    fail error.conflict("it's already {application.status()}", code: "already_decided")
  }

  if application.kind is :notice(_) {
    fail error.conflict("a notice can't be revised", code: "not_revisable")
  }

  if not dealing.is_same_type(application.dealing) {
    fail error.conflict("a revision can't change the dealing's type", code: "not_revisable")
  }
}
