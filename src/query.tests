// A search never ignores part of what was asked.
import server/scenarios { Reply, anonymous }
import ./scenes { refusal, register_mill, registrar, searcher, with_server }

with scenarios

fn unknown_name(reply: Reply) -> Text {
  expect refusal(reply) == "400 unknown_name"
  reply.text_at("field")
}

test "a mistyped search is refused, and isn't answered as if for today" {
  with_server(() => {
    _ = register_mill()
    for path in ["/parcels/mill?date=2020-01-01", "/owners/ann/holdings?date=2020-01-01"] {
      expect unknown_name(searcher().get(path)) == "date"
      expect anonymous().get(path).status() == 401
    }

    for (path, name) in [
      ("/parcels/mill?corected=true", "corected"),
      ("/applications?staus=recorded", "staus"),
      ("/parcels/mill/applications?status=pending", "status"),
      ("/parcels/mill/history?on=2020-01-01", "on"),
      ("/parcels/mill/history/1/title?corrected=true", "corrected"),
      ("/parcels/mill?limit=1", "limit"),
    ] {
      expect unknown_name(registrar().get(path)) == name
    }

    expect searcher().get("/applications?staus=recorded").status() == 403
    expect anonymous().get("/healthz?x=1").status() == 200
  })
}

test "a search by owner takes a date and a page together" {
  with_server(() => {
    for parcel in ["mill", "barn"] { scenes.register_to_ann(parcel) }
    path = "/owners/ann/holdings?on=2027-03-01&corrected=true&limit=1"
    first = searcher().get(path)
    expect first.int_at("items.size") == 1 and first.text_at("items.0.parcel") == "barn"
    expect searcher().get("{path}&from={first.text_at("next")}").text_at("items.0.parcel") == "mill"
  })
}
