// Revisions, through the routes.
import tasks
import server/scenarios { Reply, day, kill, move_clock, start }
import ./scenes {
  charge, completion, conveyancer, holdings_at, lodge, lodge_under, long_purchase, mill_owners,
  notify, path_of, record, record_as_seen, refusal, registrar, reject, release, revise, rival, sale,
  searcher, with_anns_mill, with_two_charges, withdraw,
}

with scenarios

fn half_to(buyer: Str) -> Text { sale("ann", buyer, "1/2") }

fn shown(lodged: Reply) -> Reply { registrar().get(path_of(lodged)) }

// Every dealing that the application has had, from the first to the latest.
fn dealings_of(lodged: Reply) -> List<Text> {
  latest = shown(lodged)
  List.filled_by(latest.int_at("revisions.size"), at => latest.json_at("revisions.{at}.was"))
    + [latest.json_at("dealing")]
}

test "a revised application keeps its number and its date, and shows what it replaced" {
  with_anns_mill(() => {
    lodged = lodge(conveyancer(), half_to("cyy"))
    expect lodged.json_at("revisions") == "[]"
    move_clock(day)
    revised = revise(conveyancer(), lodged, half_to("cy"))
    expect revised.status() == 200 and revised.body == shown(lodged).body
    expect revised.int_at("number") == 1 and revised.text_at("status") == "pending"
    expect revised.text_at("lodged_at") == lodged.text_at("lodged_at")
    expect revised.text_at("revisions.0.at").starts_with("2027-03-02T")
    expect dealings_of(lodged) == [half_to("cyy"), half_to("cy")]
    expect searcher().get("/parcels/mill").int_at("entry") == 1 and mill_owners() == "ann 1/1"

    expect revise(conveyancer(), lodged, half_to("cy")).int_at("revisions.size") == 2
    expect lodge(conveyancer(), half_to("di")).json_at("revisions") == "[]"
  })
}

test "a refused revision changes nothing" {
  with_anns_mill(() => {
    revised = revise(conveyancer(), lodge(conveyancer(), half_to("cyy")), half_to("cy"))
    for dealing in [half_to("di"), half_to("cy").replace("cy", "ann"), charge("ann", "1")] {
      expect revise(rival(), revised, dealing).status() == 404
      for other in [searcher(), registrar()] {
        expect revise(other, revised, dealing).status() == 403
      }
    }

    to_herself = half_to("cy").replace("cy", "ann")
    invalid = revise(conveyancer(), revised, to_herself)
    expect invalid.status() == 400 and invalid.body == lodge(conveyancer(), to_herself).body
    for dealing in [charge("ann", "1"), release(2), completion([half_to("cy"), half_to("di")])] {
      expect refusal(revise(conveyancer(), revised, dealing)) == "409 not_revisable"
    }

    body = `{"dealing":` + half_to("di") + "}"
    expect conveyancer().post("/parcels/mill/applications/9/revise", body).status() == 404
    expect shown(revised).body == revised.body
  })
}

test "revisions outlast a kill, and only a registrar who saw them all enters the latest" {
  with_anns_mill(() => {
    lodged = lodge(conveyancer(), half_to("cyy"))
    third = sale("ann", "cy", "1/3")
    for dealing in [half_to("cy"), third] { _ = revise(conveyancer(), lodged, dealing) }
    kill()
    start([])
    expect dealings_of(lodged) == [half_to("cyy"), half_to("cy"), third]
    for list in ["/applications?status=pending", "/parcels/mill/applications"] {
      expect registrar().get(list).json_at("items.0") == shown(lodged).body
    }

    for reply in [record(lodged), record_as_seen(lodged, 1), record_as_seen(lodged, 3)] {
      expect refusal(reply) == "409 revised"
    }

    expect shown(lodged).text_at("status") == "pending"
    recorded = record_as_seen(lodged, 2)
    expect recorded.int_at("decisions.0.entry") == 2 and recorded.int_at("revisions.size") == 2
    expect searcher().get("/parcels/mill/history").json_at("items.1.act.dealing") == third
    expect mill_owners() == "ann 2/3, cy 1/3"
    expect searcher().get("/owners/cyy/holdings").json_at("items") == "[]"
    expect refusal(revise(conveyancer(), lodged, half_to("cy"))) == "409 already_decided"
    expect dealings_of(lodged) == [half_to("cyy"), half_to("cy"), third]
  })
}

fn purchase(charged: Str, amount: Int) -> Text {
  completion([half_to("di"), charge("di", charged).replace("500", "{amount}")])
}

test "a completion that didn't fit is recorded once it's revised" {
  with_anns_mill(() => {
    lodged = lodge(conveyancer(), purchase("3/4", 15))
    misfit = record(lodged)
    expect refusal(misfit) == "409 share_not_held" and misfit.text_at("field") == "dealing.steps[1]"
    expect revise(conveyancer(), lodged, purchase("1/2", 150)).status() == 200
    expect record_as_seen(lodged, 1).int_at("decisions.0.entry") == 2

    title = searcher().get("/parcels/mill")
    expect title.int_at("entry") == 3 and title.int_at("charges.0.number") == 3
    expect title.int_at("charges.0.amount") == 150
    expect holdings_at(title, "charges.0.burdens") == "di 1/2"
    expect lodge(conveyancer(), release(3)).int_at("number") == 2
  })
}

test "a notice isn't revised" {
  with_anns_mill(() => {
    notice = notify(conveyancer(), sale("ann", "cy", "1/1"))
    expect refusal(revise(conveyancer(), notice, half_to("cy"))) == "409 not_revisable"
    expect withdraw(conveyancer(), notice).status() == 200
    expect refusal(revise(conveyancer(), notice, half_to("cy"))) == "409 already_decided"
  })
}

test "rejecting and withdrawing need no count, and keep the revisions" {
  with_two_charges(() => {
    revised = [0, 1].map(_ => revise(conveyancer(), lodge(conveyancer(), release(2)), release(3)))
    for ended in [reject(revised[0]), withdraw(conveyancer(), revised[1])] {
      expect ended.json_at("revisions.0.was") == release(2)
      expect revise(conveyancer(), ended, `{"type":"gift"}`).status() == 400
      expect refusal(revise(conveyancer(), ended, half_to("cy"))) == "409 already_decided"
    }
  })
}

test "an earlier application goes ahead of a notice as it was, and can't become another sale" {
  with_anns_mill(() => {
    earlier = revise(conveyancer(), lodge(conveyancer(), half_to("cyy")), half_to("cy"))
    mortgage = lodge(conveyancer(), charge("ann", "1/8"))
    _ = notify(each(rival(), conveyancer()), half_to("ed"))
    expect refusal(revise(conveyancer(), earlier, sale("ann", "di", "1"))) == "409 blocked"
    expect refusal(revise(conveyancer(), mortgage, charge("ann", "1/2"))) == "409 blocked"
    expect shown(earlier).body == earlier.body

    expect revise(conveyancer(), earlier, half_to("cy")).json_at("blocked_by") == "[]"
    expect record_as_seen(earlier, 2).status() == 200 and mill_owners() == "ann 1/2, cy 1/2"
  })
}

test "a later application is revised while it waits for a notice, and still waits" {
  with_anns_mill(() => {
    _ = notify(rival(), half_to("ed"))
    later = revise(conveyancer(), lodge(conveyancer(), half_to("cyy")), half_to("cy"))
    expect later.int_at("blocked_by.0.number") == 1
    expect refusal(record_as_seen(later, 1)) == "409 blocked"
  })
}

test "ahead of a notice, a dealing stays as it is, or becomes releases alone" {
  with_two_charges(() => {
    (sold, charged) = (half_to("cy"), charge("ann", "1/2"))
    single = lodge(conveyancer(), release(2))
    steps = lodge(conveyancer(), completion([release(2), sold, charged]))
    _ = notify(rival(), half_to("ed"))
    expect revise(conveyancer(), single, release(3)).status() == 200
    for (dealing, status) in [
      (completion([release(2), sold, charged]), 200),
      (completion([release(3), sold, charged]), 409),
      (completion([sold, charged]), 409),
      (completion([release(3), charged, sold]), 409),
      (completion([release(3), sold]), 409),
      (completion([release(2), release(3)]), 200),
      (completion([release(2), sold, charged]), 409),
    ] {
      expect revise(conveyancer(), steps, dealing).status() == status
    }
  })
}

test "an application under a live notice has no transfer or charge but as that notice named it" {
  with_two_charges(() => {
    notified = completion([release(2), half_to("cy")])
    protected = lodge_under(conveyancer(), notify(conveyancer(), notified), notified)
    _ = notify(rival(), half_to("ed"))
    for other in [
      completion([release(2), half_to("di")]),
      completion([release(3), half_to("cy")]),
    ] {
      expect refusal(revise(conveyancer(), protected, other)) == "409 not_as_notified"
    }

    for dealing in [notified, completion([release(2), release(3)]), notified] {
      expect revise(conveyancer(), protected, dealing).json_at("blocked_by") == "[]"
    }
  })
}

test "once a notice has ended it stops no revision, even if the clock goes back" {
  with_anns_mill(() => {
    earlier = lodge(conveyancer(), half_to("dii"))
    notice = notify(conveyancer(), half_to("cyy"))
    protected = lodge_under(conveyancer(), notice, half_to("cyy"))
    if each(false, true) { _ = withdraw(conveyancer(), notice) } else { move_clock(day * 30) }

    expect revise(conveyancer(), earlier, half_to("di")).status() == 200

    move_clock(day * -1)
    expect searcher().get("/parcels/mill").json_at("notices") == "[]"
    expect revise(conveyancer(), protected, half_to("cy")).status() == 200
    for revised in [protected, earlier] { expect record_as_seen(revised, 1).status() == 200 }
    expect mill_owners() == "cy 1/2, di 1/2"
  })
}

// Rita approves a sale of the whole mill to Cy, while Cora revises it.
fn race(to_cy: Str) {
  lodged = lodge(conveyancer(), to_cy)
  to_di = to_cy.replace("cy", "di")
  (recorded, revised) = simulate(only: [], () => {
    tasks.all(() => record(lodged), () => revise(conveyancer(), lodged, to_di))
  })

  if recorded.status() == 200 {
    expect refusal(revised) == "409 already_decided" and mill_owners() == "cy 1/1"
    expect dealings_of(lodged) == [to_cy]
  } else {
    expect revised.status() == 200 and refusal(recorded) == "409 revised"
    expect mill_owners() == "ann 1/1" and shown(lodged).text_at("status") == "pending"
    expect dealings_of(lodged) == [to_cy, to_di]
  }
}

test "of a revision and an approval that arrive together, just one is accepted" {
  with_anns_mill(() => race(sale("ann", "cy", "1/1")))
}

test "of a long completion's approval and a revision that arrives meanwhile, just one is accepted" {
  with_anns_mill(() => race(long_purchase("cy")))
}

fn revise_with_key(lodged: Reply, buyer: Str) -> Reply {
  revise(conveyancer().with_header("idempotency-key", buyer), lodged, half_to(buyer))
}

test "whatever fails, revisions that arrive together lose no dealing, and a retry counts once" {
  with_anns_mill(() => {
    lodged = lodge(conveyancer(), half_to("cy"))
    buyers = ["di", "ed"]
    replies = simulate(() => tasks.map_index(2, i => revise_with_key(lodged, buyers[i])))
    for at, reply in replies {
      if reply.end is :status(200) { expect dealings_of(lodged).has(half_to(buyers[at])) }
    }

    expect buyers.all(buyer => revise_with_key(lodged, buyer).status() == 200)
    kept = dealings_of(lodged)
    expect kept[0] == half_to("cy") and kept[1..].sorted() == [half_to("di"), half_to("ed")]
  })
}

test "an application has ten revisions and no more, even when they arrive together" {
  with_anns_mill(() => {
    to_cy = sale("ann", "cy", "1")
    lodged = lodge(conveyancer(), to_cy)
    for _ in 0..9 { expect revise(conveyancer(), lodged, to_cy).status() == 200 }
    replies =
      simulate(only: [], () => tasks.map_index(5, _ => revise(conveyancer(), lodged, to_cy)))
    refused = replies.filter(reply => reply.status() != 200)
    expect refused.size == 4 and refused.all(reply => refusal(reply) == "409 too_many_revisions")

    kill()
    start([])
    before = shown(lodged).body
    expect refusal(revise(conveyancer(), lodged, to_cy)) == "409 too_many_revisions"
    expect refusal(revise(conveyancer(), lodged, charge("ann", "1"))) == "409 not_revisable"
    expect shown(lodged).body == before
    expect record_as_seen(lodged, 10).int_at("decisions.0.entry") == 2
  })
}

test "the tenth revision can be repeated, and an eleventh is refused ahead of what a notice says" {
  with_two_charges(() => {
    bought = completion([release(2), half_to("cy")])
    earlier = lodge(conveyancer(), bought)
    protected = lodge_under(conveyancer(), notify(conveyancer(), bought), bought)
    for lodged in [earlier, protected] {
      for _ in 0..9 { expect revise(conveyancer(), lodged, bought).status() == 200 }
      with_key = conveyancer().with_header("idempotency-key", lodged.json_at("number"))
      tenth = revise(with_key, lodged, bought)
      expect tenth.status() == 200 and revise(with_key, lodged, bought).body == tenth.body
      for last in [half_to("di"), release(9)] {
        expect refusal(revise(conveyancer(), lodged, completion([release(2), last])))
          == "409 too_many_revisions"
      }
    }
  })
}
