import tasks
import server/scenarios { Reply, TestClient }
import ./entry { Entry, Registration }
import ./samples
import ./scenes {
  amend_by, charge, complete, conveyancer, holdings_at, lodge, lodge_under, mill_owners, notify,
  pat_as_conveyancer, pat_as_registrar, path_of, record_by, refusal, register_to_ann, registrar,
  release, revise, rival, sale, searcher, strike, with_anns_mill, with_mortgage, with_server,
  with_shared_mill,
}
import ./state { Parcel }

with scenarios

test "a recorded transfer changes the title, and leaves the queue" {
  with_shared_mill(() => {
    recorded = scenes.record(lodge(conveyancer(), sale("ann", "cy", "1/3")))
    expect recorded.text_at("status") == "recorded" and recorded.int_at("decisions.0.entry") == 2
    expect mill_owners() == "ann 1/6, bo 1/2, cy 1/3"
    expect registrar().get("/applications").int_at("items.size") == 0
    expect conveyancer().get("/applications?status=recorded").int_at("items.size") == 1
  })
}

test "a decision is final" {
  with_shared_mill(() => {
    lodged = [0, 1, 2].map(_ => lodge(conveyancer(), sale("ann", "cy", "1/8")))
    expect scenes.record(lodged[0]).text_at("status") == "recorded"
    expect scenes.reject(lodged[1]).text_at("decisions.0.reason") == "The deed isn't signed."
    expect scenes.withdraw(rival(), lodged[2]).status() == 404
    expect scenes.withdraw(conveyancer(), lodged[2]).text_at("status") == "withdrawn"

    for decided in lodged {
      expect refusal(scenes.record(decided)) == "409 already_decided"
      expect refusal(scenes.reject(decided)) == "409 already_decided"
      expect refusal(scenes.withdraw(conveyancer(), decided)) == "409 already_decided"
    }

    expect mill_owners() == "ann 3/8, bo 1/2, cy 1/8"
  })
}

// The applications in a client's list for that status, as in "barn 3, shed 2".
fn listed(client: TestClient, status: Str) -> Text {
  page = client.get("/applications?status={status}")
  List
    .filled_by(page.int_at("items.size"), at => {
      "{page.text_at("items.{at}.parcel")} {page.int_at("items.{at}.number")}"
    })
    .join(", ")
}

test "a rejection needs a reason, and a rival can't tell that an application has ended" {
  with_server(() => {
    for parcel in ["barn", "shed"] { register_to_ann(parcel) }
    to_cy = sale("ann", "cy", "1")
    for _ in 0..2 { complete(charge("ann", "1"), "barn") }
    expect scenes.withdraw(conveyancer(), notify(conveyancer(), to_cy, "barn")).status() == 200

    lodged = [1, 2].map(_ => lodge(conveyancer(), to_cy, "shed"))
    for (number, reason, status) in [(1, " ", 400), (9, " ", 400), (9, "no", 404), (1, "no", 200)] {
      body = json.object().put("reason", reason).finish()
      expect registrar().post("/parcels/shed/applications/{number}/reject", body).status() == status
    }

    expect scenes.withdraw(conveyancer(), lodged[1]).status() == 200
    for ended in lodged {
      expect refusal(scenes.withdraw(rival(), ended)) == "404 not_found"
      expect refusal(revise(rival(), ended, to_cy)) == "404 not_found"
    }

    expect listed(conveyancer(), "rejected") == "shed 1"
    expect listed(conveyancer(), "withdrawn") == "barn 3, shed 2"
    expect listed(rival(), "rejected") == "" and listed(rival(), "withdrawn") == ""
  })
}

test "a dealing that doesn't fit the title yet stays pending" {
  with_shared_mill(() => {
    onward = lodge(conveyancer(), sale("cy", "di", "1/2"))
    expect refusal(scenes.record(onward)) == "409 share_not_held"
    complete(sale("ann", "cy", "1/2"))
    expect scenes.record(onward).status() == 200
    expect mill_owners() == "bo 1/2, di 1/2"
  })
}

test "a title shows whose shares a charge burdens, until it's released" {
  with_shared_mill(() => {
    complete(charge("ann", "1/2"))
    complete(sale("ann", "cy", "1/3"))
    shown = searcher().get("/parcels/mill")
    expect shown.int_at("charges.0.number") == 2 and shown.text_at("charges.0.lender") == "bank"
    expect shown.int_at("charges.0.amount") == 500 and shown.text_at("charges.0.share") == "1/2"
    expect holdings_at(shown, "charges.0.burdens") == "ann 1/6, cy 1/3"

    complete(release(2))
    expect searcher().get("/parcels/mill").int_at("charges.size") == 0
    expect refusal(scenes.record(lodge(conveyancer(), release(2)))) == "409 no_such_charge"
  })
}

test "when approvals arrive together, a share is sold only once" {
  with_shared_mill(() => {
    buyers = ["cy", "di", "ed"]
    lodged = buyers.map(buyer => lodge(conveyancer(), sale("ann", buyer, "1/3")))
    statuses =
      simulate(only: [], () => tasks.map_index(6, i => scenes.record(lodged[i % 3]).status()))
    expect statuses.sorted() == [200, 409, 409, 409, 409, 409]

    winner = statuses.find(200) else panic("one succeeded")
    expect mill_owners() == "ann 1/6, bo 1/2, {buyers[winner % 3]} 1/3"
  })
}

fn record_as_pat(lodged: Reply) -> Reply { record_by(pat_as_registrar(), lodged) }

test "someone with both roles leaves their own application for another registrar" {
  with_anns_mill(() => {
    own = lodge(pat_as_conveyancer(), sale("ann", "pat", "1/2"))
    expect refusal(record_as_pat(own)) == "403 own_application"
    shown = registrar().get(path_of(own))
    expect shown.text_at("status") == "pending" and shown.int_at("decisions.size") == 0
    expect mill_owners() == "ann 1/1"

    expect scenes.record(own).status() == 200
    expect mill_owners() == "ann 1/2, pat 1/2"
    expect refusal(record_as_pat(own)) == "409 already_decided"

    // Pat is still a registrar for everything else.
    expect record_as_pat(lodge(conveyancer(), sale("ann", "pat", "1/4"))).status() == 200
    expect amend_by(pat_as_registrar(), strike(2)).status() == 201
  })
}

test "a registrar can't record their own application, whatever else stops it, but may reject it" {
  with_mortgage(() => {
    complete(release(2))
    (pat, to_pat) = (pat_as_conveyancer(), sale("ann", "pat", "1/2"))
    misfit = lodge(pat, release(2))
    notice = notify(pat, to_pat)
    blocked = lodge(pat, to_pat)
    protected = lodge_under(pat, notice, to_pat)
    expect refusal(scenes.record(misfit)) == "409 no_such_charge"
    expect refusal(scenes.record(blocked)) == "409 blocked"

    for own in [misfit, blocked, protected, notice] {
      expect refusal(record_as_pat(own)) == "403 own_application"
      expect pat_as_registrar().post("{path_of(own)}/reject", `{"reason":"No."}`).status() == 200
      expect refusal(record_as_pat(own)) == "409 already_decided"
    }
  })
}

test "a wrong count of revisions is refused straight after one's own application" {
  with_mortgage(() => {
    complete(release(2))
    misfit = lodge(pat_as_conveyancer(), release(2))
    notice = notify(pat_as_conveyancer(), sale("ann", "cy", "1/2"))
    blocked = lodge(pat_as_conveyancer(), sale("ann", "di", "1/2"))
    for lodged in [misfit, blocked, notice] {
      expect refusal(pat_as_registrar().post("{path_of(lodged)}/record", `{"revisions":1}`))
        == "403 own_application"
      for count in [-1, 1] {
        expect refusal(scenes.record_as_seen(lodged, count)) == "409 revised"
      }

      expect scenes.reject(lodged).status() == 200
      expect refusal(scenes.record_as_seen(lodged, 1)) == "409 already_decided"
    }
  })
}

test "an approval with no count of revisions means 0, and a body that can't be read is refused" {
  with_shared_mill(() => {
    for body in ["", `{}`, `{"revisions":0}`] {
      path = "{path_of(lodge(conveyancer(), sale("ann", "cy", "1/8")))}/record"
      for bad in [`{"revisions":"0"}`, `{"revisions":null}`, `{"revision":1}`, `{"revisions":0`] {
        expect registrar().post(path, bad).status() == 400
      }

      expect registrar().post(path, body).text_at("status") == "recorded"
    }
  })
}

fn record_with_key(lodged: Reply) -> Reply {
  record_by(registrar().with_header("idempotency-key", path_of(lodged)), lodged)
}

test "whatever fails, an acknowledged approval is kept, and a retry doesn't record it twice" {
  with_shared_mill(() => {
    lodged = ["cy", "di"].map(buyer => lodge(conveyancer(), sale("ann", buyer, "1/7")))
    replies = simulate(() => tasks.map_index(2, i => record_with_key(lodged[i])))
    for at, answer in replies {
      if answer.end is :status(200) {
        expect registrar().get(path_of(lodged[at])).text_at("status") == "recorded"
      }
    }

    expect lodged.all(application => record_with_key(application).status() == 200)
    expect mill_owners() == "ann 3/14, bo 1/2, cy 1/7, di 1/7"
  })
}

test "a draft is used only for its own steps, and only until another entry is made" {
  var state = State {}
  state.parcels.insert("mill", Parcel { changed_at: Moment.epoch() })
  first = Entry {
    at: Moment.epoch(),
    registrar: "rita",
    act: :registration(Registration { description: "A mill", owners: [] }),
  }

  _ = state.enter("mill", first, samples.halves())
  long = samples.completion(List.filled(3, samples.big()))
  draft = chain_of(state, "mill", long)
  expect ready_chain(state, "mill", long, none) is none
  expect ready_chain(state, "mill", long, draft) is not none
  expect ready_chain(state, "mill", samples.completion(List.filled(4, samples.big())), draft)
    is none

  _ = state.enter("mill", first, samples.halves())
  expect ready_chain(state, "mill", long, draft) is none
}
