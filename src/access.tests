import server/access_test { Customer }
import server/request_search
import server/scenarios { anonymous }
import ./scenes {
  amend, charge, conveyancer, lodge, lodge_under, notify, record, record_as_seen, register_mill,
  registrar, reject, release, revise, rival, sale, searcher, strike, user, with_server, withdraw,
}

with scenarios

const everyone = "searcher conveyancer registrar"

// Each route, with the roles that may call it.
const routes: List<(Text, Text, Text)> = [
  ("GET", "/parcels/mill", everyone),
  ("GET", "/parcels/mill/history", everyone),
  ("GET", "/parcels/mill/history/1/title", everyone),
  ("GET", "/owners/ann/holdings", everyone),
  ("GET", "/applications", "conveyancer registrar"),
  ("GET", "/parcels/mill/applications", "conveyancer registrar"),
  ("GET", "/parcels/mill/applications/1", "conveyancer registrar"),
  ("POST", "/parcels/mill/applications", "conveyancer"),
  ("POST", "/parcels/mill/notices", "conveyancer"),
  ("POST", "/parcels/mill/applications/1/revise", "conveyancer"),
  ("POST", "/parcels/mill/applications/1/withdraw", "conveyancer"),
  ("POST", "/parcels", "registrar"),
  ("POST", "/parcels/mill/applications/1/record", "registrar"),
  ("POST", "/parcels/mill/applications/1/reject", "registrar"),
  ("POST", "/parcels/mill/corrections", "registrar"),
]

test "each route admits just its own roles" {
  with_server(() => {
    callers = [
      ("searcher", searcher()),
      ("conveyancer", conveyancer()),
      ("registrar", registrar()),
      ("unknown", user("una")),
    ]
    for (method, path, allowed) in routes {
      for stranger in [anonymous(), user("nobody")] {
        expect stranger.call(method, path, "").status() == 401
      }

      for (role, client) in callers {
        status = client.call(method, path, "").status()
        expect if allowed.contains(role) { status is 200 | 400 | 404 } else { status == 403 }
      }
    }
  })
}

// Passes through each kind of write, so that the search can replay them in other orders.
fn set_up(name: Str) -> Customer {
  _ = register_mill()
  client = if name == access_test.names[0] { conveyancer() } else { rival() }
  _ = record(lodge(client, charge("ann", "1/4")))
  notice = notify(client, sale("ann", "cy", "1/8"))
  _ = lodge(client, sale("bo", "di", "1/4"))
  _ = record(lodge_under(client, notice, sale("ann", "cy", "1/8")))
  _ = reject(lodge(client, release(2)))
  _ = withdraw(client, notice)
  revised = revise(client, lodge(client, charge("bo", "1/4")), charge("bo", "1/8"))
  _ = record_as_seen(revised, 1)
  _ = amend(strike(3))
  Customer { people: [registrar(), client, searcher()] }
}

test "no sequence of requests breaks a rule, panics or gets a 500" (seed: request_search.Seed) {
  request_search.run(with_server, seed, set_up)
}
