// The routes that show applications.
import error
import format { Flat }
import json { Json }
import server/http { Later, Request }
import server/verbs { Verbs }
import ./access { Practitioner }
import ./application { Decision, Status }
import ./dealing { Dealing }
import ./paging { Page, Wanted }
import ./priority { Notice }
import ./query
import ./state { database, State }

pub fn add_routes(edit router: http.Router<Text>) {
  router.read("GET /applications", list)
  router.read("GET /parcels/:parcel/applications", list_for_parcel)
  router.read("GET /parcels/:parcel/applications/:number", show)
}

pub type KindName = dealing | notice

pub data RevisionView { at: Moment, was: Dealing }

pub data ApplicationView is Json {
  parcel: Text,
  number: Int,
  conveyancer: Text,
  lodged_at: Moment,
  kind: KindName,
  dealing: Dealing,
  expires_at: Moment?,  // if it's a notice
  notice: Int?,         // the one that it was lodged under
  status: Status,
  revisions: List<RevisionView>,
  decisions: List<Decision>,
  blocked_by: List<Notice>,
}

pub fn view(state: State, key: (Text, Int), now: Moment) -> ApplicationView {
  (parcel, number) = key
  application = state.application(parcel, number)
  ApplicationView {
    parcel,
    number,
    conveyancer: application.conveyancer,
    lodged_at: application.lodged_at,
    kind: if application.kind is :notice(_) { :notice } else { :dealing },
    dealing: application.dealing,
    expires_at: application.expires_at(),
    notice: application.protected_by(),
    status: application.status(),
    revisions: state.revisions_of(parcel, number, application.last_revision)
      .map(it => RevisionView { at: it.at, was: it.was }),
    decisions: application.decisions,
    blocked_by: state.blockers(parcel, number, state.parcel(parcel).time(now)),
  }
}

data Filter is http.Query { status: Status = :pending, wanted: Flat<Wanted> }

// The oldest comes first.
fn list(caller: Practitioner, request: Request, asked: Later<Filter>) -> Page<ApplicationView> {
  filter = query.read(request, asked)
  wanted = filter.wanted.value
  now = Clock.now()
  database.read(request, state => {
    if caller.only_conveyancer is some(conveyancer) {
      own = state.applications
        .all_by(it => it.by_conveyancer)
        .under((conveyancer, filter.status.name))
      wanted.page(own, (key, _) => view(state, key, now))
    } else {
      all = state.applications.all_by(it => it.by_status).under(filter.status.name)
      wanted.page(all, (key, _) => view(state, key, now))
    }
  })
}

fn list_for_parcel(
  caller: Practitioner,
  request: Request,
  parcel: Str,
  asked: Later<Wanted>,
) -> Page<ApplicationView> {
  wanted = query.read(request, asked)
  now = Clock.now()
  database.read(request, state => {
    _ = state.parcel(parcel)
    wanted.page(state.applications.all().under(parcel), (key, application) => {
      if caller.may_see(application) { view(state, key, now) } else { none }
    })
  })
}

fn show(caller: Practitioner, request: Request, parcel: Str, number: Int) -> ApplicationView {
  query.refuse_any(request)
  now = Clock.now()
  database.read(request, state => view_for(caller, state, (parcel, number), now))
}

pub fn view_for(
  caller: Practitioner,
  state: State,
  key: (Text, Int),
  now: Moment,
) -> ApplicationView {
  if not caller.may_see(state.application(key.0, key.1)) { fail error.not_found() }
  view(state, key, now)
}
