import server/scenarios
import ./scenes {
  conveyancer, lodge, mill_owners, path_of, register_mill, registrar, rival, sale, searcher,
  with_server,
}

with scenarios

test "applications are numbered in order, and lodging changes no title" {
  with_server(() => {
    expect lodge(conveyancer(), sale("ann", "cy", "1/2")).status() == 404
    _ = register_mill()
    expect lodge(conveyancer(), sale("ann", "cy", "1/2")).int_at("number") == 1
    expect lodge(rival(), sale("ann", "di", "1/2")).int_at("number") == 2
    expect mill_owners() == "ann 1/2, bo 1/2"
  })
}

test "a malformed dealing is refused" {
  with_server(() => {
    _ = register_mill()
    for dealing in [
      `{"type":"gift"}`,
      `{"type":"transfer","moves":[]}`,
      `{"type":"transfer","moves":[{"from":"ann","to":"ann","share":"1/2"}]}`,
      `{"type":"transfer","moves":[{"from":"ann","to":"cy","share":"0/2"}]}`,
      `{"type":"charge","owner":"ann","share":"1/2","lender":"bank","amount":0}`,
    ] {
      expect lodge(conveyancer(), dealing).status() == 400
    }
  })
}

test "a conveyancer sees only their own applications, and a registrar sees them all" {
  with_server(() => {
    _ = register_mill()
    first = path_of(lodge(conveyancer(), sale("ann", "cy", "1/2")))
    _ = lodge(rival(), sale("ann", "di", "1/2"))
    expect conveyancer().get(first).text_at("dealing.moves.0.to") == "cy"
    expect registrar().get(first).status() == 200
    expect rival().get(first).status() == 404
    expect searcher().get(first).status() == 403

    for list in ["/applications", "/parcels/mill/applications"] {
      own = rival().get(list)
      expect own.int_at("items.size") == 1 and own.int_at("items.0.number") == 2

      page = registrar().get("{list}?limit=1")
      expect page.int_at("items.0.number") == 1
      expect registrar().get("{list}?from={page.text_at("next")}").int_at("items.0.number") == 2
    }
  })
}
