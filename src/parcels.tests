import server/scenarios { anonymous, kill, start }
import ./scenes {
  conveyancer, mill_owners, refusal, register_mill, registrar, searcher, user, with_server,
}

with scenarios

fn field(owners: Str) -> Text {
  `{"id":"field","description":"A field","owners":[` + owners + "]}"
}

test "a parcel is registered once, and survives a crash" {
  with_server(() => {
    expect searcher().get("/parcels/mill").status() == 404
    expect register_mill().status() == 201
    kill()
    start([])
    expect refusal(register_mill()) == "409 already_registered"
    expect mill_owners() == "ann 1/2, bo 1/2"
  })
}

test "a parcel whose shares don't add up to one isn't registered" {
  with_server(() => {
    nearly = field(`{"owner":"ann","share":"1/3"},{"owner":"bo","share":"6666/10000"}`)
    expect refusal(registrar().post("/parcels", nearly)) == "400 shares_not_one"
    expect registrar().post("/parcels", field(`{"owner":"ann","share":1.0}`)).status() == 400
    expect registrar().post("/parcels", field(`{"owner":"Ann","share":"1"}`)).status() == 400
    expect searcher().get("/parcels/field").status() == 404
  })
}

test "only a registrar registers a parcel" {
  with_server(() => {
    body = field(`{"owner":"ann","share":"1"}`)
    for client in [anonymous(), user("nobody")] {
      expect client.post("/parcels", body).status() == 401
    }

    for client in [searcher(), conveyancer()] {
      expect client.post("/parcels", body).status() == 403
    }
  })
}
