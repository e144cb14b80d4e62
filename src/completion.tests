// Completions, through the routes.
import json
import tasks
import server/scenarios { Reply, day, kill, move_clock, start }
import ./samples
import ./scenes {
  amend, charge, complete, completion, conveyancer, lodge, lodge_under, long_purchase, mill_owners,
  mill_title, notify, pat_as_conveyancer, pat_as_registrar, path_of, record, record_by, refusal,
  refusal_at, registrar, reject, release, rival, sale, searcher, strike, strikes, summary, swap_in,
  user, with_anns_mill, with_mortgage, withdraw,
}

with scenarios

fn purchase_steps() -> List<Text> {
  moves = [samples.move("ann", "cy", "1/2"), samples.move("ann", "di", "1/2")]
  [release(2), json.encode(samples.transfer(moves)), charge("cy", "1/2"), charge("di", "1/2")]
}

fn purchase() -> Text { completion(purchase_steps()) }

test "each of a completion's steps is an entry of its own, and they outlast a kill" {
  with_mortgage(() => {
    expect record(lodge(conveyancer(), purchase())).int_at("decisions.0.entry") == 3
    kill()
    start([])
    expect mill_title() == "entry 6: cy 1/2, di 1/2; 5 on cy 1/2; 6 on di 1/2"

    history = searcher().get("/parcels/mill/history")
    expect history.int_at("items.size") == 6
    expect history.json_at("items.1.act")
      == `{"type":"recording","application":1,"dealing":` + charge("ann", "1") + "}"
    for at, step in purchase_steps() {
      item = "items.{at + 2}"
      expect history.text_at("{item}.at") == history.text_at("items.2.at")
      expect history.text_at("{item}.registrar") == "rita"
      expect history.int_at("{item}.act.application") == 2
      expect history.json_at("{item}.act.dealing") == step
      expect history.int_at("{item}.act.step") == at + 1 and history.int_at("{item}.act.steps") == 4
    }

    complete(release(5))
    expect mill_title() == "entry 7: cy 1/2, di 1/2; 6 on di 1/2"
  })
}

test "if a step fails, nothing is entered, and the reply names the first that did" {
  with_mortgage(() => {
    too_much = completion([release(2), sale("ann", "cy", "1/2"), charge("cy", "3/4")])
    for (dealing, expected) in [
      (too_much, "409 share_not_held at dealing.steps[2]"),
      (completion([release(2), release(2)]), "409 no_such_charge at dealing.steps[1]"),
      (
        completion([charge("cy", "1"), release(2), release(2)]),
        "409 share_not_held at dealing.steps[0]",
      ),
    ] {
      lodged = lodge(conveyancer(), dealing)
      expect refusal_at(record(lodged)) == expected
      expect registrar().get(path_of(lodged)).text_at("status") == "pending"
    }

    expect mill_title() == "entry 2: ann 1/1; 2 on ann 1/1"
    expect searcher().get("/owners/cy/holdings").int_at("items.size") == 0
    complete(release(2))
    alone = record(lodge(conveyancer(), release(2)))
    expect refusal(alone) == "409 no_such_charge" and not alone.contains("field")
  })
}

test "a completion has 2 to 20 valid steps, and none is a completion" {
  with_mortgage(() => {
    to_herself = sale("ann", "cy", "1/2").replace("cy", "ann")
    for steps in [
      List<Text>(),
      [release(2)],
      List.filled(21, release(2)),
      [release(2), purchase()],
      [release(2), to_herself],
    ] {
      expect lodge(conveyancer(), completion(steps)).status() == 400
      expect notify(conveyancer(), completion(steps)).status() == 400
    }

    longest = completion(List.filled(20, release(2)))
    expect lodge(conveyancer(), longest).json_at("dealing") == longest
  })
}

test "a notice protects a completion with all of its transfers and charges, in the same order" {
  with_mortgage(() => {
    notice = notify(conveyancer(), purchase())
    competing = lodge(rival(), sale("ann", "ed", "1"))
    var swapped = purchase_steps()
    swapped.swap(2, 3)
    for other in [completion(swapped), completion(swapped[..3]), swapped[1]] {
      expect refusal(lodge_under(conveyancer(), notice, other)) == "409 not_as_notified"
    }

    protected = lodge_under(conveyancer(), notice, purchase())
    expect protected.int_at("number") == 4
    expect refusal(record(competing)) == "409 blocked"
    expect record(notice).status() == 200 and mill_title() == "entry 2: ann 1/1; 2 on ann 1/1"
    expect record(protected).int_at("decisions.0.entry") == 3
    expect mill_title() == "entry 6: cy 1/2, di 1/2; 5 on cy 1/2; 6 on di 1/2"
  })
}

test "a transfer or a charge anywhere in a completion holds up its releases, but releases alone go" {
  with_mortgage(() => {
    complete(charge("ann", "1/4"))
    notice = notify(rival(), sale("ann", "ed", "1/2"))
    for step in [charge("ann", "1/2"), sale("ann", "cy", "1/2"), sale("zed", "cy", "1/2")] {
      for at in 0..=2 {
        var steps: List<Text> = [release(2), release(3)]
        steps.insert(at, step)
        lodged = lodge(conveyancer(), completion(steps))
        expect lodged.int_at("blocked_by.0.number") == notice.int_at("number")
        expect refusal(record(lodged)) == "409 blocked"
      }
    }

    expect mill_title() == "entry 3: ann 1/1; 2 on ann 1/1; 3 on ann 1/4"
    releases = lodge(conveyancer(), completion([release(2), release(3)]))
    expect releases.int_at("blocked_by.size") == 0 and record(releases).status() == 200
    expect mill_title() == "entry 5: ann 1/1"
  })
}

test "a completion is decided whole, by the usual people" {
  with_mortgage(() => {
    own = lodge(pat_as_conveyancer(), completion([release(2), release(2)]))
    expect refusal(record_by(pat_as_registrar(), own)) == "403 own_application"

    lodged = [0, 1, 2].map(_ => lodge(conveyancer(), purchase()))
    expect rival().get(path_of(lodged[0])).status() == 404
    expect withdraw(rival(), lodged[0]).status() == 404
    expect withdraw(conveyancer(), lodged[0]).text_at("status") == "withdrawn"
    expect reject(lodged[1]).text_at("status") == "rejected"
    expect record(lodged[2]).int_at("decisions.0.entry") == 3
    for decided in lodged { expect refusal(record(decided)) == "409 already_decided" }
  })
}

test "a completion counts for the bytes of its whole JSON" {
  set_time_limit(120s)
  with_mortgage(() => {
    largest = completion(List.filled(20, json.encode(samples.big())))
    expect largest.size == 62_551
    for number in 2..=80 {
      expect lodge(user("cleo"), largest).int_at("number") == number
    }

    expect refusal(lodge(user("cleo"), largest)) == "409 too_many_bytes"
  })
}

fn title_for(entry: Int) -> Reply { searcher().get("/parcels/mill/history/{entry}/title") }

test "the title for any of a completion's entries is the one after its last" {
  with_mortgage(() => {
    complete(purchase())
    complete(completion([release(5), release(6)]))
    expect summary(title_for(2)) == "entry 2: ann 1/1; 2 on ann 1/1"
    expect summary(title_for(6)) == "entry 6: cy 1/2, di 1/2; 5 on cy 1/2; 6 on di 1/2"
    for entry in 3..=5 { expect title_for(entry).body == title_for(6).body }
    expect summary(title_for(7)) == "entry 8: cy 1/2, di 1/2" and title_for(9).status() == 404
  })
}

test "someone may buy in one step and sell in another, and is never shown as an owner" {
  with_mortgage(() => {
    move_clock(day)
    complete(completion([sale("ann", "bo", "1/2"), charge("bo", "1/4"), sale("bo", "cy", "1/2")]))
    move_clock(day)
    expected = "entry 5: ann 1/2, cy 1/2; 2 on ann 1/2, cy 1/2; 4 on cy 1/4"
    expect summary(title_for(3)) == expected
    for query in ["", "?on=2027-03-02", "?on=2027-03-02&corrected=true"] {
      expect summary(searcher().get("/parcels/mill{query}")) == expected
      expect searcher().get("/owners/bo/holdings{query}").json_at("items") == "[]"
      expect searcher().get("/owners/cy/holdings{query}").json_at("items.0.charges") == "[2,4]"
    }

    expect searcher().get("/parcels/mill?on=2027-03-01").int_at("entry") == 2
  })
}

// Two registrars record rival purchases of the whole mill, while Sam keeps reading its title. Each
// would end with a charge, as entry `last`.
fn race(to_cy: Str, to_di: Str, last: Int) {
  lodged = [lodge(conveyancer(), to_cy), lodge(conveyancer(), to_di)]
  (replies, seen) = simulate(
    only: [],
    () => tasks.all(
      () => tasks.map_index(2, i => record_by(user(["rita", "rob"][i]), lodged[i])),
      () => List.filled_by(4, _ => mill_title()),
    ),
  )

  (winner, won, lost) = if replies[0].status() == 200 { ("cy", 0, 1) } else { ("di", 1, 0) }
  expect replies[won].status() == 200
  expect refusal_at(replies[lost]) == "409 share_not_held at dealing.steps[0]"
  after = "entry {last}: {winner} 1/1; {last} on {winner} 1/1"
  expect mill_title() == after
  expect seen.all(title => title == "entry 1: ann 1/1" or title == after)
}

test "of two purchases that are approved together, one is entered, and none is seen half done" {
  short = ["cy", "di"].map(buyer => completion([sale("ann", buyer, "1"), charge(buyer, "1")]))
  with_anns_mill(() => race(short[0], short[1], last: 3))
}

test "of two long purchases that are approved together, one is entered, and none is seen half done" {
  with_anns_mill(() => race(long_purchase("cy"), long_purchase("di"), last: 4))
}

test "a long completion is made on the title as it is when it's entered, and a repeat isn't" {
  with_mortgage(() => {
    long = lodge(conveyancer(), long_purchase("cy"))
    released = lodge(rival(), release(2))
    client = registrar().with_header("idempotency-key", "once")
    (bought, other) =
      simulate(only: [], () => tasks.all(() => record_by(client, long), () => record(released)))
    expect other.status() == 200
    expect mill_title() == "entry 6: cy 1/1; {bought.int_at("decisions.0.entry") + 2} on cy 1/1"
    expect record_by(client, long).body == bought.body
  })
}

test "a long completion that's withdrawn while it's being worked out isn't entered" {
  with_mortgage(() => {
    long = lodge(conveyancer(), long_purchase("cy"))
    (recorded, withdrawn) = simulate(only: [], () => {
      tasks.all(() => record(long), () => withdraw(conveyancer(), long))
    })

    is_entered = recorded.status() == 200
    expect (if is_entered { withdrawn } else { recorded }).text_at("error") == "already_decided"
    expect mill_owners() == if is_entered { "cy 1/1" } else { "ann 1/1" }
  })
}

test "whatever fails, a completion is entered whole or not at all, and a retry enters it once" {
  with_mortgage(() => {
    lodged = lodge(conveyancer(), purchase())
    client = registrar().with_header("idempotency-key", "once")
    reply = simulate(() => record_by(client, lodged))

    whole = "entry 6: cy 1/2, di 1/2; 5 on cy 1/2; 6 on di 1/2"
    is_recorded = registrar().get("/parcels/mill/applications/2").text_at("status") == "recorded"
    expect is_recorded or reply.end is not :status(200)
    expect mill_title() == if is_recorded { whole } else { "entry 2: ann 1/1; 2 on ann 1/1" }
    expect searcher().get("/parcels/mill/history").int_at("items.size")
      == if is_recorded { 6 } else { 2 }

    expect record_by(client, lodged).int_at("decisions.0.entry") == 3
    expect mill_title() == whole
  })
}

fn restoring(entries: [Int]) -> Text {
  entries.map(entry => swap_in(entry, purchase_steps()[entry - 3])).join(",")
}

test "a step is replaced alone, but a transfer or a charge is struck out only with all the rest" {
  with_mortgage(() => {
    complete(purchase())
    move_clock(day)
    for some_steps in [strikes([4]), strikes([5, 6]), "{strikes([3, 4, 5])},{restoring([6])}"] {
      expect refusal(amend(some_steps)) == "409 completion_split"
    }

    expect refusal(amend(swap_in(5, purchase()))) == "409 not_amendable"
    expect amend(swap_in(5, charge("cy", "1/2").replace("500", "175"))).int_at("entry") == 7
    expect searcher().get("/parcels/mill").int_at("charges.0.amount") == 175
    expect title_for(3).json_at("later_corrections") == "[7]"

    as_corrected = "/parcels/mill?on=2027-03-01&corrected=true"
    expect amend(strikes([3, 4, 5, 6])).int_at("entry") == 8
    expect mill_title() == "entry 8: ann 1/1; 2 on ann 1/1"
    expect summary(searcher().get(as_corrected)) == "entry 6: ann 1/1; 2 on ann 1/1"

    for some_steps in [restoring([3]), restoring([3, 4, 5])] {
      expect refusal(amend(some_steps)) == "409 completion_split"
    }

    expect amend(restoring([3, 4, 5, 6])).int_at("entry") == 9
    bought = "cy 1/2, di 1/2; 5 on cy 1/2; 6 on di 1/2"
    expect mill_title() == "entry 9: {bought}"
    expect summary(searcher().get(as_corrected)) == "entry 6: {bought}"
    expect refusal(amend(strike(6))) == "409 completion_split"
  })
}

test "a split is refused after an amendment that doesn't suit, and ahead of a misfit" {
  with_mortgage(() => {
    complete(purchase())
    complete(completion([release(5), release(6)]))
    for unsuited in [swap_in(2, purchase()), swap_in(5, release(2)), strike(9)] {
      expect refusal(amend("{strike(4)},{unsuited}")) == "409 not_amendable"
    }

    expect refusal(amend(strikes([2, 6]))) == "409 completion_split"
    expect refusal(amend(strikes([4, 5, 6, 7]))) == "409 completion_split"
    for struck in [strikes([3, 4, 5, 6]), strikes([3, 4, 5, 6, 7])] {
      expect refusal(amend(struck)) == "409 no_such_charge"
    }

    // The one next to it is another completion, which may stand.
    expect amend(strikes([7, 8])).int_at("entry") == 9

    // With releases alone, each comes back by itself.
    expect amend(swap_in(8, release(6))).status() == 201
    expect mill_title() == "entry 10: cy 1/2, di 1/2; 5 on cy 1/2"
  })
}

test "corrections that arrive together don't split a completion between them" {
  with_mortgage(() => {
    complete(purchase())
    head_start = each(0s, 1s)  // for the replacement
    (struck, replaced) = simulate(
      only: [],
      () => tasks.all(
        () => {
          scenarios.wait(head_start)
          amend(strikes([3, 4, 5, 6]))
        },
        () => amend(restoring([3])),
      ),
    )

    if struck.status() != 201 {
      expect refusal(struck) == "409 history_changed" and replaced.int_at("entry") == 7
      expect mill_title() == "entry 7: cy 1/2, di 1/2; 5 on cy 1/2; 6 on di 1/2"
    } else if replaced.status() == 201 {
      expect replaced.int_at("entry") == 7 and mill_title() == "entry 8: ann 1/1; 2 on ann 1/1"
    } else {
      expect refusal(replaced) is "409 history_changed" | "409 completion_split"
      expect mill_title() == "entry 7: ann 1/1; 2 on ann 1/1"
    }
  })
}
