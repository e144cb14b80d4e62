// The limits on one request, each tried on both sides.
import server/scenarios { Reply }
import ./scenes {
  charge, conveyancer, lodge, refusal_at, register, register_to_ann, registrar, sale, with_server,
}

with scenarios

test "a parcel's id has up to 64 letters, and its description up to 2,000 bytes" {
  with_server(() => {
    expect register("a".repeat(64), "Some land").status() == 201
    expect register("a".repeat(65), "Some land").status() == 400
    expect register("field", "é".repeat(1_000) + "x").status() == 400
    expect register("field", "é".repeat(1_000)).status() == 201
  })
}

fn charge_for(amount: Int) -> Text { charge("ann", "1").replace("500", "{amount}") }

fn sale_in_hundredths(moves: Size) -> Text {
  move = `{"from":"ann","to":"cy","share":"1/100"}`
  `{"type":"transfer","moves":[` + List.filled(moves, move).join(",") + "]}"
}

fn lodge_padded(size: Size) -> Reply {
  body = `{"dealing":` + sale("ann", "cy", "1") + "}"
  conveyancer().post("/parcels/yard/applications", body.pad_end(size))
}

test "an amount has up to 15 digits, a transfer 50 moves, and a body 64 KiB" {
  with_server(() => {
    register_to_ann("yard")
    expect lodge(conveyancer(), charge_for(1_000_000_000_000_000), "yard").status() == 400
    expect lodge(conveyancer(), sale_in_hundredths(51), "yard").status() == 400
    expect lodge(conveyancer(), charge_for(999_999_999_999_999), "yard").int_at("number") == 1
    expect lodge_padded(65_537).status() == 413
    expect lodge_padded(65_536).int_at("number") == 2
    expect lodge(conveyancer(), sale_in_hundredths(50), "yard").int_at("number") == 3
  })
}

test "a page has 50 items, unless its `limit` asks for 1 to 200" {
  with_server(() => {
    register_to_ann("croft")
    for _ in 0..51 {
      expect lodge(conveyancer(), sale("ann", "cy", "1"), "croft").status() == 201
    }

    list = "/parcels/croft/applications"
    first = registrar().get(list)
    expect first.int_at("items.size") == 50
    rest = registrar().get("{list}?from={first.text_at("next")}")
    expect rest.int_at("items.size") == 1 and rest.int_at("items.0.number") == 51
    expect rest.json_at("next") == "null"

    expect registrar().get("{list}?limit=200").int_at("items.size") == 51
    for limit in [0, 201] {
      expect refusal_at(registrar().get("{list}?limit={limit}")) == "400 bad_request at limit"
    }
  })
}
