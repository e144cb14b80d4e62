import server/scenarios
import ./application { Decision, Kind }
import ./entry { Act, Entry, Recording }
import ./samples
import ./state { Parcel }
import ./step { Step }
import ./scenes {
  conveyancer, lodge, mill_owners, path_of, register_mill, registrar, rival, sale, searcher,
  with_mortgage, with_server, with_shared_mill,
}

with scenarios

test "applications are numbered in order, and lodging changes no title" {
  with_server(() => {
    expect lodge(conveyancer(), sale("ann", "cy", "1/2")).status() == 404
    _ = register_mill()
    expect lodge(conveyancer(), sale("ann", "cy", "1/2")).int_at("number") == 1
    expect lodge(rival(), sale("ann", "di", "1/2")).int_at("number") == 2
    expect mill_owners() == "ann 1/2, bo 1/2"
  })
}

test "a malformed dealing is refused" {
  with_shared_mill(() => {
    for dealing in [
      `{"type":"gift"}`,
      `{"type":"transfer","moves":[]}`,
      `{"type":"transfer","moves":[{"from":"ann","to":"ann","share":"1/2"}]}`,
      `{"type":"transfer","moves":[{"from":"ann","to":"cy","share":"0/2"}]}`,
      `{"type":"charge","owner":"ann","share":"1/2","lender":"bank","amount":0}`,
    ] {
      expect lodge(conveyancer(), dealing).status() == 400
    }
  })
}

test "a conveyancer sees only their own applications, and a registrar sees them all" {
  with_shared_mill(() => {
    first = path_of(lodge(conveyancer(), sale("ann", "cy", "1/2")))
    _ = lodge(rival(), sale("ann", "di", "1/2"))
    expect conveyancer().get(first).text_at("dealing.moves.0.to") == "cy"
    expect registrar().get(first).status() == 200
    expect registrar().get(first).json_at("revisions") == "[]"
    expect rival().get(first).status() == 404
    expect searcher().get(first).status() == 403

    for list in ["/applications", "/parcels/mill/applications"] {
      own = rival().get(list)
      expect own.int_at("items.size") == 1 and own.int_at("items.0.number") == 2

      page = registrar().get("{list}?limit=1")
      expect page.int_at("items.0.number") == 1
      expect registrar().get("{list}?from={page.text_at("next")}").int_at("items.0.number") == 2
    }
  })
}

// It has just what lodging looks at. On each parcel, entries 2 to 10 have recorded a charge.
fn two_parcels() -> State {
  var state = State {}
  act = Act.recording(Recording { application: 0, dealing: samples.charge("ann", "1/2") })
  for parcel in ["mill", "field"] {
    state.parcels.insert(parcel, Parcel { changed_at: Moment.epoch() })
    for number in 2..=10 {
      state.entries.insert((parcel, number), Entry { at: Moment.epoch(), registrar: "rita", act })
    }
  }

  state
}

// Returns the code of the refusal, or "accepted".
fn lodge_directly(
  edit state: State,
  parcel: Str,
  by: Str,
  at: Moment,
  kind: Kind = :ordinary,
  step: Step = samples.release(2),
) -> Text {
  application = Application { conveyancer: by, lodged_at: at, dealing: samples.alone(step), kind }

  _ = accept(edit state, parcel, application) catch e { return "{e.status} {e.code}" }
  "accepted"
}

// test/run.py fills the same quota through the routes.
test "a conveyancer lodges 10,000 a day, of any kind, on any parcels, and however they end" {
  set_time_limit(120s)
  (first, last) = (Moment.epoch() + 24h, Moment.epoch() + 48h - 1ms)
  var state = two_parcels()
  expect lodge_directly(edit state, "mill", "cora", first - 1ms) == "accepted"

  expect lodge_directly(edit state, "field", "cora", first, :notice(last)) == "accepted"
  state.decide("field", 1, Decision { status: :withdrawn, by: "cora", at: first })
  for _ in 1..10_000 {
    expect lodge_directly(edit state, "mill", "cora", first) == "accepted"
  }

  for kind in [Kind.ordinary, :notice(last + 24h)] {
    expect lodge_directly(edit state, "field", "cora", last, kind) == "409 too_many_applications"
  }

  expect state.applications.size() == 10_001
  expect lodge_directly(edit state, "field", "carl", last) == "accepted"
  expect lodge_directly(edit state, "field", "cora", last + 1ms) == "accepted"
}

test "a dealing's size is that of its JSON as the registry shows it" {
  with_mortgage(() => {
    for (sent, size) in [
      (`{ "moves": [{"share": "02/6", "to": "c\u0079", "from": "ann"}], "type": "transfer" }`, 68),
      (`{"type":"charge","owner":"ann","share":"1","lender":"bank","amount":500}`, 74),
      (`{"type": "release", "charge": 2}`, 29),
    ] {
      expect json.decode<Dealing>(sent).size() == size
      expect lodge(conveyancer(), sent).json_at("dealing").size == size
    }
  })
}

test "a conveyancer lodges 5,000,000 bytes in a UTC day, and not one more" {
  (first, last) = (Moment.epoch() + 24h, Moment.epoch() + 48h - 1ms)
  var state = two_parcels()
  big = samples.big()
  expect lodge_directly(edit state, "mill", "cora", first - 1ms, step: big) == "accepted"
  for kind in [Kind.notice(last), :protected(1)] {
    expect lodge_directly(edit state, "field", "cora", first, kind, big) == "accepted"
  }

  state.decide("field", 1, Decision { status: :withdrawn, by: "cora", at: first })
  state.decide("field", 2, Decision { status: :rejected, by: "rita", at: first })
  for _ in 2..1_599 {
    expect lodge_directly(edit state, "mill", "cora", first, step: big) == "accepted"
  }

  // That leaves 3,125 bytes, and these leave 29.
  for step in List.filled(36, samples.sale("ann", "c".repeat(20), "1/3")) {
    expect lodge_directly(edit state, "mill", "cora", first, step: step) == "accepted"
  }

  (fits, too_long) = (samples.release(9), samples.release(10))
  expect lodge_directly(edit state, "field", "cora", last, step: too_long) == "409 too_many_bytes"
  expect lodge_directly(edit state, "field", "cora", last, step: fits) == "accepted"
  expect lodge_directly(edit state, "field", "cora", last, step: fits) == "409 too_many_bytes"
  expect lodge_directly(edit state, "field", "cora", last, step: samples.release(11))
    == "409 no_such_charge"
  expect state.parcel("field").last_application == 3

  expect lodge_directly(edit state, "field", "carl", last, step: big) == "accepted"
  expect lodge_directly(edit state, "field", "cora", last + 1ms, step: big) == "accepted"
}

test "a lodging that passes both of a day's quotas is refused for their number" {
  set_time_limit(120s)
  var state = State {}
  state.parcels.insert("mill", Parcel { changed_at: Moment.epoch() })
  var application = Application {
    conveyancer: "cora",
    lodged_at: Moment.epoch(),
    dealing: samples.alone(samples.big()),
  }

  for done in 0..10_000 {
    if done == 1_600 { application.dealing = samples.alone(samples.release(2)) }
    _ = state.lodge("mill", application)
  }

  expect lodge_directly(edit state, "mill", "cora", Moment.epoch()) == "409 too_many_applications"
}
