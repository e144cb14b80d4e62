import server/scenarios { anonymous, kill, start }
import ./scenes { conveyancer, refusal, registrar, searcher, user, with_server }

with scenarios

const mill = `{"id":"mill","description":"The old mill"}`

test "a parcel is registered once, and survives a crash" {
  with_server(() => {
    expect registrar().post("/parcels", mill).status() == 201
    kill()
    start([])
    expect refusal(registrar().post("/parcels", mill)) == "409 already_registered"
  })
}

test "only a registrar registers a parcel" {
  with_server(() => {
    for client in [anonymous(), user("nobody")] {
      expect client.post("/parcels", mill).status() == 401
    }

    for client in [searcher(), conveyancer()] {
      expect client.post("/parcels", mill).status() == 403
    }
  })
}
