import server/scenarios { day, move_clock }
import ./entry
import ./samples
import ./scenes {
  charge, complete, holdings_at, refusal, release, sale, searcher, with_shared_mill,
}

with scenarios

fn owners_at(path: Str) -> Text { holdings_at(searcher().get(path), "owners") }

// The mill is registered on March 1, at 09:00. It's charged just before midnight on the 2nd, Ann
// sells up in two steps just after, and the charge is released on the 5th.
fn with_history(scene: fn()) {
  with_shared_mill(() => {
    move_clock(day + 14h + 59m)
    complete(charge("ann", "1/2"))
    move_clock(1m)
    complete(sale("ann", "cy", "1/3"))
    complete(sale("ann", "di", "1/6"))
    move_clock(day * 2)
    complete(release(2))
    scene()
  })
}

test "a search gives the title at the end of that day" {
  with_history(() => {
    expect searcher().get("/parcels/mill?on=2027-02-28").status() == 404
    expect searcher().get("/parcels/mill?on=2027-03-01").int_at("charges.size") == 0
    expect searcher().get("/parcels/mill?on=2027-03-02").int_at("charges.size") == 1
    expect owners_at("/parcels/mill?on=2027-03-02") == "ann 1/2, bo 1/2"
    expect owners_at("/parcels/mill?on=2027-03-03") == "bo 1/2, cy 1/3, di 1/6"
    expect searcher().get("/parcels/mill?on=2027-03-04").int_at("entry") == 4
    expect searcher().get("/parcels/mill?on=2027-03-05").int_at("charges.size") == 0
  })
}

// Every entry is made within a millisecond of midnight, and many share a time.
test "the entry for a date is the parcel's last one before the next midnight" {
  (early, exact, late) = (each(0, 1, 12), each(0, 1, 12), each(0, 1))
  midnight = Moment.epoch() + day * 2
  times = List.filled(early, midnight - 1ms)
    + List.filled(exact, midnight)
    + List.filled(late, midnight + 1ms)

  var state = State {}
  act = Act.recording(entry.Recording { application: 1, dealing: samples.release(2) })
  for parcel in ["mil", "mill", "mills"] {
    for done, at in if parcel == "mill" { times } else { List.filled(30, Moment.epoch()) } {
      state.entries.insert((parcel, done + 1), entry.Entry { at, registrar: "rita", act })
    }
  }

  for (on, made) in [(midnight - day * 2, 0), (midnight - day, early), (midnight, times.size)] {
    expect When { on: time.date(on) }.last_entry(state, "mill")
      == if made > 0 { some(made) } else { none }
  }
}

test "a date that's malformed or hasn't come is refused" {
  with_history(() => {
    for path in ["/parcels/mill", "/owners/ann/holdings"] {
      expect refusal(searcher().get("{path}?on=2027-03-06")) == "400 future_date"
      for date in ["9999-12-31", "2027-02-30", "yesterday", ""] {
        expect searcher().get("{path}?on={date}").status() == 400
      }
    }
  })
}

test "the history has every entry, and the title after each" {
  with_history(() => {
    history = searcher().get("/parcels/mill/history")
    expect history.int_at("items.size") == 5
    expect history.text_at("items.0.act.description") == "The old mill"
    expect history.text_at("items.2.act.dealing.moves.0.to") == "cy"
    expect history.text_at("items.2.registrar") == "rita"
    expect owners_at("/parcels/mill/history/3/title") == "ann 1/6, bo 1/2, cy 1/3"
    for path in ["mill/history/0/title", "mill/history/6/title", "mil/history"] {
      expect searcher().get("/parcels/{path}").status() == 404
    }
  })
}

test "a search by owner gives what they held on that date" {
  with_history(() => {
    before = searcher().get("/owners/ann/holdings?on=2027-03-02")
    expect before.json_at("items") == `[{"parcel":"mill","share":"1/2","charges":[2]}]`
    expect searcher().get("/owners/bo/holdings?on=2027-03-03").json_at("items.0.charges") == "[]"
    expect searcher().get("/owners/cy/holdings").text_at("items.0.share") == "1/3"
    for path in [
      "ann/holdings", "ann/holdings?on=2027-02-28", "cy/holdings?on=2027-03-02", "c/holdings",
    ] {
      expect searcher().get("/owners/{path}").int_at("items.size") == 0
    }
  })
}

test "an entry isn't dated before the last, even if the clock is set back" {
  with_history(() => {
    move_clock(day * -3)
    complete(sale("bo", "ed", "1/2"))
    move_clock(day * 3)
    expect owners_at("/parcels/mill?on=2027-03-04") == "bo 1/2, cy 1/3, di 1/6"
    expect owners_at("/parcels/mill?on=2027-03-05") == "cy 1/3, di 1/6, ed 1/2"
  })
}
