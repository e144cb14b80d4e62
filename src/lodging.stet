// The routes by which a conveyancer lodges an application.
import error
import json { Json }
import time
import server/http { Created, Reply, Request, Response }
import server/verbs { Verbs }
import ./access { Conveyancer }
import ./application { Application }
import ./dealing { Dealing }
import ./queue
import ./state { database, State }

const max_lodged_in_a_day = 10_000

pub fn add_routes(edit router: http.Router<Text>) {
  router.write("POST /parcels/:parcel/applications", lodge_dealing)
}

data NewApplication is Json { dealing: Dealing }

// Whether the dealing fits the title is only tested when it's recorded, since it may depend on
// another that's still pending, as in a chain of sales.
fn lodge_dealing(
  conveyancer: Conveyancer,
  request: Request,
  parcel: Str,
  new: NewApplication,
) -> Response {
  database.write(request, conveyancer.by, (state, tx) => {
    now = state.parcel(parcel).time(tx.now)
    accept(edit state, parcel, Application {
      conveyancer: tx.user_id,
      lodged_at: now,
      dealing: new.dealing,
    })
  })
}

fn accept(edit state: State, parcel: Str, application: Application) -> Response {
  day = (application.conveyancer, time.date(application.lodged_at))
  if state.applications.count_by(it => it.by_day, day) >= max_lodged_in_a_day {
    fail error.conflict("you've lodged {max_lodged_in_a_day} today", code: "too_many_applications")
  }

  number = state.lodge(parcel, application)
  Created(queue.view((parcel, number), application)).respond()
}
