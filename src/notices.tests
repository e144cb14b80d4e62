import tasks
import server/scenarios { day, kill, move_clock, start }
import ./scenes {
  charge, complete, conveyancer, lodge, lodge_under, mill_owners, notify, path_of, record, refusal,
  registrar, reject, release, rival, sale, searcher, with_shared_mill, withdraw,
}

with scenarios

fn to_cy() -> Text { sale("ann", "cy", "1/8") }
fn to_di() -> Text { sale("ann", "di", "1/8") }

test "a later transfer is blocked until the notice expires, while earlier and protected ones proceed" {
  with_shared_mill(() => {
    earlier = lodge(rival(), sale("bo", "ed", "1/2"))
    notice = notify(conveyancer(), to_cy())
    competing = lodge(rival(), to_di())
    expect competing.json_at("blocked_by.0.number") == notice.json_at("number")
    expect searcher().get("/parcels/mill").text_at("notices.0.expires_at")
      == notice.text_at("expires_at")
    expect refusal(record(competing)) == "409 blocked"

    expect record(notice).status() == 200
    expect record(earlier).status() == 200
    expect record(lodge_under(conveyancer(), notice, to_cy())).status() == 200

    kill()
    start([])
    move_clock(day * 30 - 1m)
    expect refusal(record(competing)) == "409 blocked"
    move_clock(1m)
    expect registrar().get(path_of(competing)).int_at("blocked_by.size") == 0
    expect record(competing).status() == 200
    expect mill_owners() == "ann 1/4, cy 1/8, di 1/8, ed 1/2"
  })
}

test "a notice blocks a later charge, but not a release" {
  with_shared_mill(() => {
    complete(charge("ann", "1/2"))
    _ = notify(conveyancer(), to_cy())
    expect refusal(record(lodge(rival(), charge("ann", "1/2")))) == "409 blocked"
    expect record(lodge(rival(), release(2))).status() == 200
  })
}

test "overlapping notices queue in the order that they were lodged" {
  with_shared_mill(() => {
    first = notify(conveyancer(), to_cy())
    move_clock(day * 10)
    second = notify(rival(), to_di())
    queued = lodge_under(rival(), second, to_di())
    expect refusal(record(queued)) == "409 blocked"
    expect record(lodge_under(conveyancer(), first, to_cy())).status() == 200

    unprotected = lodge(conveyancer(), to_cy())
    move_clock(day * 20)
    expect record(queued).status() == 200
    expect refusal(record(unprotected)) == "409 blocked"
    move_clock(day * 10)
    expect record(unprotected).status() == 200
  })
}

test "a notice protects one application, by its own conveyancer, for the dealing that it named" {
  with_shared_mill(() => {
    plain = lodge(conveyancer(), to_cy())
    notice = notify(conveyancer(), to_cy())
    expect refusal(lodge_under(conveyancer(), plain, to_cy())) == "409 no_live_notice"
    expect refusal(lodge_under(rival(), notice, to_cy())) == "409 no_live_notice"
    expect refusal(lodge_under(conveyancer(), notice, to_di())) == "409 not_as_notified"

    _ = reject(lodge_under(conveyancer(), notice, to_cy()))
    expect record(lodge_under(conveyancer(), notice, to_cy())).status() == 200
    expect refusal(lodge_under(conveyancer(), notice, to_cy())) == "409 notice_used"

    move_clock(day * 30)
    expect refusal(lodge_under(conveyancer(), notice, to_cy())) == "409 no_live_notice"
  })
}

test "a notice that's rejected or withdrawn blocks nothing, even if it had been recorded" {
  with_shared_mill(() => {
    notices = [0, 1].map(_ => notify(conveyancer(), to_cy()))
    competing = lodge(rival(), to_di())
    for notice in notices { expect record(notice).text_at("status") == "recorded" }
    expect withdraw(rival(), notices[0]).status() == 404
    expect withdraw(conveyancer(), notices[0]).int_at("decisions.size") == 2
    expect refusal(record(competing)) == "409 blocked"
    expect reject(notices[1]).status() == 200
    expect refusal(record(notices[1])) == "409 already_decided"
    expect record(competing).status() == 200
  })
}

test "a notice's period is a setting, and a change to it leaves earlier notices alone" {
  with_shared_mill(() => {
    _ = notify(conveyancer(), to_cy())
    kill()
    start(["NOTICE_PERIOD=2d"])
    _ = notify(rival(), to_di())
    move_clock(day * 2)
    notices = searcher().get("/parcels/mill")
    expect notices.int_at("notices.size") == 1 and notices.int_at("notices.0.number") == 1
  })
}

test "setting the clock back doesn't revive a notice that something has passed" {
  with_shared_mill(() => {
    notice = notify(conveyancer(), to_cy())
    move_clock(day * 30)
    complete(to_di())
    move_clock(day * -5)
    expect refusal(lodge_under(conveyancer(), notice, to_cy())) == "409 no_live_notice"
  })
}

test "a notice lasts for the whole period, even if it's lodged after the clock is set back" {
  with_shared_mill(() => {
    move_clock(day * 40)
    complete(to_di())
    move_clock(day * -35)
    _ = notify(conveyancer(), to_cy())
    competing = lodge(rival(), to_di())
    move_clock(day * 65 - 1m)
    expect refusal(record(competing)) == "409 blocked"
    move_clock(1m)
    expect record(competing).status() == 200
  })
}

test "one conveyancer's quota of notices doesn't shut out another" {
  with_shared_mill(() => {
    for _ in 0..20 { expect notify(rival(), to_di()).status() == 201 }
    for dealing in [to_di(), release(9)] {
      expect refusal(notify(rival(), dealing)) == "409 too_many_notices"
    }

    expect notify(conveyancer(), to_cy()).status() == 201
  })
}

test "when a notice and a transfer arrive together, their numbers settle which came first" {
  with_shared_mill(() => {
    (notice, transfer) = simulate(
      only: [],
      () => tasks.all(() => notify(conveyancer(), to_cy()), () => lodge(rival(), to_di())),
    )
    is_later = transfer.int_at("number") > notice.int_at("number")
    expect record(transfer).status() == if is_later { 409 } else { 200 }
  })
}
