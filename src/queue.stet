// The routes that show applications.
import error
import json { Json }
import server/http { Request }
import server/verbs { Verbs }
import ./access { Practitioner }
import ./application { Application, Decision, Status }
import ./dealing { Dealing }
import ./paging { Page, Wanted }
import ./state { database }

pub fn add_routes(edit router: http.Router<Text>) {
  router.read("GET /applications", list)
  router.read("GET /parcels/:parcel/applications", list_for_parcel)
  router.read("GET /parcels/:parcel/applications/:number", show)
}

pub data ApplicationView is Json {
  parcel: Text,
  number: Int,
  conveyancer: Text,
  lodged_at: Moment,
  dealing: Dealing,
  status: Status,
  decisions: List<Decision>,
}

pub fn view(key: (Text, Int), application: Application) -> ApplicationView {
  ApplicationView {
    parcel: key.0,
    number: key.1,
    conveyancer: application.conveyancer,
    lodged_at: application.lodged_at,
    dealing: application.dealing,
    status: application.status(),
    decisions: application.decisions,
  }
}

data Filter is http.Query { status: Status = :pending }

// The oldest comes first.
fn list(
  caller: Practitioner,
  request: Request,
  filter: Filter,
  wanted: Wanted,
) -> Page<ApplicationView> {
  database.read(request, state => {
    page = if caller.only_conveyancer is some(conveyancer) {
      own = state.applications
        .all_by(it => it.by_conveyancer)
        .under((conveyancer, filter.status.name))
      own.page(wanted.from, wanted.limit, (key, application) => view(key, application))
    } else {
      all = state.applications.all_by(it => it.by_status).under(filter.status.name)
      all.page(wanted.from, wanted.limit, (key, application) => view(key, application))
    }

    Page { items: page.items, next: page.next }
  })
}

fn list_for_parcel(
  caller: Practitioner,
  request: Request,
  parcel: Str,
  wanted: Wanted,
) -> Page<ApplicationView> {
  database.read(request, state => {
    _ = state.parcel(parcel)
    page = state.applications.all()
      .under(parcel)
      .page(wanted.from, wanted.limit, (key, application) => {
        if caller.may_see(application) { view(key, application) } else { none }
      })

    Page { items: page.items, next: page.next }
  })
}

fn show(caller: Practitioner, request: Request, parcel: Str, number: Int) -> ApplicationView {
  database.read(request, state => {
    application = state.application(parcel, number)
    if not caller.may_see(application) { fail error.not_found() }
    view((parcel, number), application)
  })
}
