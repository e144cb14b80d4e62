// What a release can and can't do to other people's dealings, through the routes.
import server/scenarios
import ./scenes {
  amend, charge, complete, completion, conveyancer, lodge, lodge_under, mill_owners, mill_title,
  notify, path_of, record, record_as_seen, refusal, refusal_at, register_to_ann, registrar, release,
  revise, rival, sale, searcher, strike, strikes, summary, swap_in, with_mortgage, with_server,
  with_shared_mill, with_two_charges, withdraw,
}

with scenarios

fn all_to(buyer: Str) -> Text { sale("ann", buyer, "1") }

test "after an early release, the step that's left is lodged under the same notice" {
  with_mortgage(() => {
    purchase = completion([release(2), all_to("di")])
    notice = notify(conveyancer(), purchase)
    protected = lodge_under(conveyancer(), notice, purchase)
    competing = lodge(rival(), all_to("zed"))
    expect record(lodge(rival(), release(2))).int_at("decisions.0.entry") == 3
    expect refusal_at(record(protected)) == "409 no_such_charge at dealing.steps[0]"
    expect refusal(lodge_under(conveyancer(), notice, all_to("di"))) == "409 notice_used"

    expect withdraw(conveyancer(), protected).status() == 200
    expect refusal(lodge_under(conveyancer(), notice, sale("ann", "di", "1/2")))
      == "409 not_as_notified"
    rest = lodge_under(conveyancer(), notice, all_to("di"))
    expect rest.status() == 201
      and rest.int_at("number") == 6
      and rest.json_at("blocked_by") == "[]"
    expect record(rest).int_at("decisions.0.entry") == 4 and mill_title() == "entry 4: di 1/1"
    expect refusal(record(competing)) == "409 blocked"
  })
}

test "after an early release, a protected completion is revised to its other steps, in order" {
  with_mortgage(() => {
    (sold, charged) = (all_to("di"), charge("di", "1"))
    purchase = completion([release(2), sold, charged])
    protected = lodge_under(conveyancer(), notify(conveyancer(), purchase), purchase)
    expect notify(rival(), all_to("zed")).int_at("number") == 4
    expect record(lodge(rival(), release(2))).int_at("decisions.0.entry") == 3
    for other in [completion([release(2), sold]), completion([charged, sold])] {
      expect refusal(revise(conveyancer(), protected, other)) == "409 not_as_notified"
    }

    expect revise(conveyancer(), protected, completion([sold, charged])).status() == 200
    expect record_as_seen(protected, 1).int_at("decisions.0.entry") == 4
    expect mill_title() == "entry 5: di 1/1; 5 on di 1/1"
  })
}

// Several steps are a completion.
fn dealing_of(steps: [Text]) -> Text {
  if steps.size == 1 { steps[0] } else { completion(steps) }
}

test "whichever releases go first, the rest of a protected purchase is recorded in its place" {
  set_time_limit(120s)
  var steps: List<Text> = [all_to("di")]
  if each(false, true) { steps.push(charge("di", "1")) }
  for number in [2, 3] { steps.insert(each(0..=steps.size), release(number)) }
  early = [release(2), release(3)].filter(_ => each(false, true))
  rest = steps.filter(step => not early.has(step))
  revises = rest.size > 1 and each(false, true)
  with_two_charges(() => {
    notice = notify(conveyancer(), completion(steps))
    protected = lodge_under(conveyancer(), notice, completion(steps))
    competing = lodge_under(rival(), notify(rival(), all_to("zed")), all_to("zed"))
    for released in early { expect record(lodge(rival(), released)).status() == 200 }

    ready = if revises {
      revise(conveyancer(), protected, dealing_of(rest))
    } else {
      _ = withdraw(conveyancer(), protected)
      lodge_under(conveyancer(), notice, dealing_of(rest))
    }

    expect ready.status() < 300 and refusal(record(competing)) == "409 blocked"
    expect record_as_seen(ready, ready.int_at("revisions.size")).status() == 200
    expect mill_owners() == "di 1/1"
  })
}

test "a sale that's parked behind a failing release can't be set off after a notice" {
  with_mortgage(() => {
    (failing, mended) =
      (completion([release(2), release(2), all_to("zed")]), completion([release(2), all_to("zed")]))
    parked = lodge(rival(), failing)
    expect refusal_at(record(parked)) == "409 no_such_charge at dealing.steps[1]"
    notice = notify(conveyancer(), all_to("di"))
    protected = lodge_under(conveyancer(), notice, all_to("di"))
    expect refusal(revise(rival(), parked, mended)) == "409 blocked"
    expect revise(rival(), parked, failing).status() == 200
    expect record(protected).int_at("decisions.0.entry") == 3
    expect mill_title() == "entry 3: di 1/1; 2 on di 1/1"

    expect withdraw(conveyancer(), notice).status() == 200
    expect revise(rival(), parked, mended).status() == 200
  })
}

test "a release names only an entry that has already recorded a charge" {
  with_shared_mill(() => {
    charges = [lodge(rival(), charge("bo", "1/2")), lodge(conveyancer(), charge("ann", "1/2"))]
    for early in [lodge(conveyancer(), release(2)), notify(conveyancer(), release(2))] {
      expect refusal(early) == "409 no_such_charge" and not early.contains("field")
    }

    expect refusal_at(lodge(conveyancer(), completion([sale("ann", "di", "1/2"), release(2)])))
      == "409 no_such_charge at dealing.steps[1]"
    for at, lodged in charges { expect record(lodged).int_at("decisions.0.entry") == at + 2 }

    released = lodge(conveyancer(), release(3))
    expect released.int_at("number") == 3
    for other in [1, 4] {
      expect refusal(revise(conveyancer(), released, release(other))) == "409 no_such_charge"
    }

    expect record(released).int_at("decisions.0.entry") == 4
    expect mill_title() == "entry 4: ann 1/2, bo 1/2; 2 on bo 1/2"
    again = lodge(conveyancer(), release(3))
    expect again.status() == 201 and refusal(record(again)) == "409 no_such_charge"
  })
}

test "a completion's release is struck out alone, and may stay so when the rest is restored" {
  with_shared_mill(() => {
    for owner in ["ann", "bo"] { complete(charge(owner, "1/2")) }
    steps = [release(2), release(3), sale("ann", "di", "1/2"), charge("di", "1/2")]
    complete(completion(steps))

    mended = "bo 1/2, di 1/2; 3 on bo 1/2; 7 on di 1/2"
    expect amend(strike(5)).status() == 201 and mill_title() == "entry 8: {mended}"
    for struck in [strike(7), "{strike(6)},{strike(7)}"] {
      expect refusal(amend(struck)) == "409 completion_split"
    }

    expect amend(strikes([4, 6, 7])).status() == 201
    expect mill_title() == "entry 9: ann 1/2, bo 1/2; 2 on ann 1/2; 3 on bo 1/2"
    restoring = [4, 6, 7].map(entry => swap_in(entry, steps[entry - 4]))
    expect refusal(amend(restoring[0])) == "409 completion_split"
    expect amend(restoring.join(",")).status() == 201 and mill_title() == "entry 10: {mended}"

    expect amend(swap_in(5, release(3))).status() == 201
    expect mill_title() == "entry 11: bo 1/2, di 1/2; 7 on di 1/2"
  })
}

test "a release of a charge that's struck out is lodged, and recorded once the charge is restored" {
  with_server(() => {
    register_to_ann("house")
    charged = lodge(conveyancer(), charge("ann", "1"), "house")
    expect record(charged).int_at("decisions.0.entry") == 2
    expect amend(strike(2), "house").int_at("entry") == 3
    expect registrar().get(path_of(charged)).text_at("status") == "recorded"
    expect refusal(record(charged)) == "409 already_decided"

    expect refusal(lodge(conveyancer(), release(3), "house")) == "409 no_such_charge"
    released = lodge(conveyancer(), release(2), "house")
    expect released.status() == 201 and released.int_at("number") == 2
    expect refusal(record(released)) == "409 no_such_charge"

    expect amend(swap_in(2, charge("ann", "1")), "house").int_at("entry") == 4
    expect record(released).int_at("decisions.0.entry") == 5
    expect summary(searcher().get("/parcels/house")) == "entry 5: ann 1/1"
  })
}

test "a protected completion that's recorded as releases alone has used up its notice" {
  with_server(() => {
    register_to_ann("barn")
    for _ in 0..2 { complete(charge("ann", "1"), "barn") }
    purchase = completion([release(2), release(3), all_to("di")])
    notice = notify(conveyancer(), purchase, "barn")
    protected = lodge_under(conveyancer(), notice, purchase, "barn")
    expect notice.int_at("number") == 3 and protected.int_at("number") == 4
    expect revise(conveyancer(), protected, completion([release(2), release(3)])).status() == 200
    expect record_as_seen(protected, 1).status() == 200

    expect refusal(lodge_under(conveyancer(), notice, all_to("di"), "barn")) == "409 notice_used"
    unprotected = lodge(conveyancer(), all_to("di"), "barn")
    expect unprotected.int_at("number") == 5 and refusal(record(unprotected)) == "409 blocked"
    expect withdraw(conveyancer(), notice).status() == 200
    expect record(unprotected).int_at("decisions.0.entry") == 6
  })
}
