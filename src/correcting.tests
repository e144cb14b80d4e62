import tasks
import server/scenarios { day, kill, move_clock, start }
import ./scenes {
  amend, amend_by, charge, complete, conveyancer, holdings_at, lodge, mill_owners, notify, record,
  refusal, registrar, sale, searcher, strike, swap_in, with_shared_mill,
}

with scenarios

fn reregister(owner: Str, share: Str) -> Text {
  holding = json.object().put("owner", owner).put("share", share).finish()
  `{"type":"reregister","description":"The new mill","owners":[` + holding + "]}"
}

// Entry 2, on March 1, sells Ann's half to Cy. It's now March 2.
fn with_sale(scene: fn()) {
  with_shared_mill(() => {
    complete(sale("ann", "cy", "1/2"))
    move_clock(day)
    scene()
  })
}

test "a correction puts the title right, and leaves the mistake in the history" {
  with_sale(() => {
    mistake = searcher().get("/parcels/mill/history").json_at("items.1.act")
    expect amend(swap_in(2, sale("ann", "di", "1/2"))).int_at("entry") == 3
    kill()
    start([])
    expect mill_owners() == "bo 1/2, di 1/2"
    expect searcher().get("/parcels/mill").json_at("later_corrections") == "[]"

    history = searcher().get("/parcels/mill/history")
    expect history.json_at("items.1.act") == mistake
      and history.json_at("items.1.corrected_by") == "[3]"
    expect history.text_at("items.2.act.reason") == "A slip of the pen"
  })
}

test "a past search shows what the register said, or on request what it should have said" {
  with_sale(() => {
    _ = amend(swap_in(2, sale("ann", "di", "1/2")))
    then = searcher().get("/parcels/mill?on=2027-03-01")
    expect holdings_at(then, "owners") == "bo 1/2, cy 1/2"
      and then.json_at("later_corrections") == "[3]"
    expect searcher().get("/parcels/mill/history/1/title").json_at("later_corrections") == "[]"

    query = "on=2027-03-01&corrected=true"
    expect holdings_at(searcher().get("/parcels/mill?{query}"), "owners") == "bo 1/2, di 1/2"
    expect searcher().get("/owners/di/holdings?{query}").int_at("items.size") == 1
    expect searcher().get("/owners/cy/holdings?{query}").int_at("items.size") == 0
    expect searcher().get("/owners/cy/holdings?on=2027-03-01").int_at("items.size") == 1
  })
}

test "the first registration can be made again" {
  with_sale(() => {
    expect refusal(amend(reregister("ann", "1/2"))) == "409 shares_not_one"
    expect amend(reregister("ann", "1")).status() == 201
    expect mill_owners() == "ann 1/2, cy 1/2"
    for (query, description) in [
      ("", "new"),
      ("?on=2027-03-01", "old"),
      ("?on=2027-03-01&corrected=true", "new"),
    ] {
      expect searcher().get("/parcels/mill{query}").text_at("description")
        == "The {description} mill"
    }
  })
}

test "a second new registration replaces the first, and its owners are found by a search" {
  with_sale(() => {
    complete(sale("cy", "di", "1/2"))
    _ = amend(reregister("ann", "1"))
    again = reregister("zed", "1").replace("new mill", "newest mill")
    expect amend("{again},{strike(2)},{strike(3)}").int_at("entry") == 5

    expect searcher().get("/parcels/mill").text_at("description") == "The newest mill"
    expect searcher().get("/parcels/mill/history/4/title").text_at("description") == "The new mill"
    expect searcher().get("/parcels/mill?on=2027-03-01").json_at("later_corrections") == "[4,5]"
    for query in ["", "?on=2027-03-01&corrected=true"] {
      expect searcher().get("/owners/zed/holdings{query}").json_at("items")
        == `[{"parcel":"mill","share":"1/1","charges":[]}]`
    }
  })
}

test "a correction can't leave a later entry without its share" {
  with_sale(() => {
    complete(charge("cy", "1/2"))
    refused = amend(strike(2))
    expect refusal(refused) == "409 share_not_held" and refused.contains("entry 3")
    expect amend("{strike(2)},{strike(3)}").status() == 201
    expect mill_owners() == "ann 1/2, bo 1/2"
  })
}

test "an amendment has to suit its entry" {
  with_sale(() => {
    _ = amend(strike(2))
    for amendment in [
      strike(0),
      strike(1),
      strike(3),
      strike(4),
      swap_in(2, charge("ann", "1/2")),
    ] {
      expect refusal(amend(amendment)) == "409 not_amendable"
    }

    expect amend("").status() == 400
    expect amend(strike(2), "field").status() == 404
  })
}

test "a notice doesn't block a correction" {
  with_sale(() => {
    _ = notify(conveyancer(), sale("cy", "ed", "1/2"))
    expect amend(strike(2)).status() == 201
  })
}

test "a repeated correction gets its first response, even if it would no longer work" {
  with_sale(() => {
    client = registrar().with_header("idempotency-key", "once")
    expect amend_by(client, strike(2)).int_at("entry") == 3
    _ = amend(swap_in(2, sale("ann", "cy", "1/2")))
    complete(charge("cy", "1/2"))
    expect amend_by(client, strike(2)).int_at("entry") == 3
    expect mill_owners() == "bo 1/2, cy 1/2"
  })
}

test "a correction never loses an approval that arrives with it" {
  with_sale(() => {
    lodged = lodge(conveyancer(), sale("bo", "ed", "1/2"))
    (recorded, corrected) =
      simulate(only: [], () => tasks.all(() => record(lodged), () => amend(strike(2))))
    expect recorded.status() == 200
    if corrected.status() != 201 {
      expect refusal(corrected) == "409 history_changed"
      expect amend(strike(2)).status() == 201
    }

    expect mill_owners() == "ann 1/2, ed 1/2"
  })
}
