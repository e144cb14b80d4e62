// A search never ignores part of what was asked.
import json
import server/scenarios { Reply, anonymous }
import ./scenes {
  charge, conveyancer, lodge, record, refusal, register_to_ann, registrar, reject, sale, searcher,
  with_anns_mill, with_server, with_shared_mill,
}

with scenarios

fn unknown_name(reply: Reply) -> Text {
  expect refusal(reply) == "400 unknown_name"
  reply.text_at("field")
}

fn refuses_from(reply: Reply) -> Bool {
  refusal(reply) == "400 bad_request" and reply.text_at("field") == "from"
}

test "a mistyped search is refused, and isn't answered as if for today" {
  with_shared_mill(() => {
    for path in ["/parcels/mill?date=2020-01-01", "/owners/ann/holdings?date=2020-01-01"] {
      expect unknown_name(searcher().get(path)) == "date"
      expect anonymous().get(path).status() == 401
    }

    for (path, name) in [
      ("/parcels/mill?corected=true", "corected"),
      ("/applications?staus=recorded", "staus"),
      ("/parcels/mill/applications?status=pending", "status"),
      ("/parcels/mill/history?on=2020-01-01", "on"),
      ("/parcels/mill/history/1/title?corrected=true", "corrected"),
      ("/parcels/mill?limit=1", "limit"),
    ] {
      expect unknown_name(registrar().get(path)) == name
    }

    expect searcher().get("/applications?staus=recorded").status() == 403
    expect anonymous().get("/healthz?x=1").status() == 200
  })
}

test "a search by owner takes a date and a page together" {
  with_anns_mill(() => {
    register_to_ann("barn")
    path = "/owners/ann/holdings?on=2027-03-01&corrected=true&limit=1"
    first = searcher().get(path)
    expect first.int_at("items.size") == 1 and first.text_at("items.0.parcel") == "barn"
    expect searcher().get("{path}&from={first.text_at("next")}").text_at("items.0.parcel") == "mill"
  })
}

test "a `from` that's no page's `next` is refused, and isn't answered with the first page" {
  with_shared_mill(() => {
    for path in ["/owners/ann/holdings?from=2020-01-01", "/parcels/mill/history?from=2"] {
      expect refuses_from(searcher().get(path))
    }
  })
}

// Each GET route, with the parameters that README.md gives it.
table Search   | path: Str                       | takes: Str {
  title        | "/parcels/mill"                 | "on corrected"
  holdings     | "/owners/ann/holdings"          | "on corrected limit from"
  history      | "/parcels/mill/history"         | "limit from"
  past_title   | "/parcels/mill/history/1/title" | ""
  queue        | "/applications"                 | "status limit from"
  parcel_queue | "/parcels/mill/applications"    | "limit from"
  application  | "/parcels/mill/applications/1"  | ""
}

// A parameter that some route takes, with a value that suits it.
table Usual | value: Str {
  on        | "2027-03-01"
  corrected | "true"
  status    | "recorded"
  limit     | "1"
  from      | ""
}

type Asked = usual(Usual) | other(name: Text, value: Text)

fn Asked.param(self) -> (Text, Text) {
  match self {
    :usual(usual) => (usual.name, usual.value)
    :other(name, value) => (name, value)
  }
}

fn with_one_application(scene: fn()) {
  with_shared_mill(() => {
    expect lodge(conveyancer(), charge("ann", "1/2")).status() == 201
    scene()
  })
}

test "each search takes just its own parameters" {
  with_one_application(() => {
    for search in Search.all {
      for usual in Usual.all {
        reply = registrar().get("{search.path}?{usual.name}={usual.value}")
        if search.takes.words().has(usual.name) {
          expect reply.status() == 200
        } else {
          expect unknown_name(reply) == usual.name
        }
      }
    }
  })
}

test "a parameter that's sent twice is refused, so that neither value is ignored" {
  with_one_application(() => {
    for search in Search.all {
      for usual in Usual.all.filter(usual => search.takes.words().has(usual.name)) {
        param = "{usual.name}={usual.value}"
        reply = registrar().get("{search.path}?{param}&{param}")
        expect refusal(reply) == "400 bad_request" and reply.text_at("field") == usual.name
      }
    }
  })
}

test "a search names a parameter that it doesn't take, whatever else is asked" (asked: [Asked]) {
  params = asked.first_items(6).map(one => one.param())
  query = params.map(((name, value)) => "{name.percent_encode()}={value.percent_encode()}")
  with_one_application(() => {
    for search in Search.all {
      unknown = params.map(param => param.0).filter(name => not search.takes.words().has(name))
      reply = registrar().get("{search.path}?{query.join("&")}")
      refused = json.parse(reply.body)
      expect (refused.at("error").opt_text() == "unknown_name") == not unknown.is_empty()
      if not unknown.is_empty() {
        expect reply.status() == 400 and unknown.has(refused.at("field").opt_text() else "")
      }
    }
  })
}

// Each of these has two items, in `with_lists`.
const lists: List<Text> = [
  "/owners/ann/holdings?",
  "/owners/cy/holdings?",
  "/parcels/mill/history?",
  "/parcels/barn/history?",
  "/parcels/mill/applications?",
  "/parcels/barn/applications?",
  "/applications?status=pending&",
  "/applications?status=recorded&",
]

fn with_lists(scene: fn()) {
  with_server(() => {
    for parcel in ["mill", "barn"] {
      register_to_ann(parcel)
      lodged = [1, 2].map(_ => lodge(conveyancer(), sale("ann", "cy", "1/2"), parcel))
      expect record(lodged[0]).status() == 200
    }

    scene()
  })
}

test "a list goes on from its own `next`, and refuses any other list's" {
  with_lists(() => {
    for client in [registrar(), conveyancer()] {
      for source in lists {
        next = client.get("{source}limit=1").text_at("next")
        for list in lists {
          reply = client.get("{list}from={next}")
          if list == source {
            expect reply.json_at("items") == "[{client.get(list).json_at("items.1")}]"
          } else {
            expect refuses_from(reply)
          }
        }
      }
    }
  })
}

test "a list refuses any made-up `from`, and a blank one is its first page" (from: Text) {
  with_lists(() => {
    for list in lists {
      reply = registrar().get("{list}from={from.percent_encode()}")
      expect if from.is_empty() { reply.int_at("items.size") == 2 } else { refuses_from(reply) }
    }
  })
}

test "a `next` stays good, whichever applications have left the queue since" {
  is_rejected = [each(false, true), each(false, true), each(false, true), each(false, true)]
  with_shared_mill(() => {
    lodged = is_rejected.map(_ => lodge(conveyancer(), charge("ann", "1/2")))
    next = registrar().get("/applications?limit=2").text_at("next")
    for at, application in lodged {
      if is_rejected[at] { _ = reject(application) }
    }

    rest = registrar().get("/applications?from={next}")
    expect rest.int_at("items.size") == is_rejected[2..].count(is_gone => not is_gone)
  })
}
