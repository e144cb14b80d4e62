// An application's contents are for its own conveyancer and the registrars. Others may only tell
// that it exists, from the numbering, and when a live notice expires.
//
// Each scene registers the mill itself, since the outsiders try only the words that a scene uses.
import server/scenarios
import server/two_worlds
import ./scenes {
  amend_by, charge, completion, conveyancer, lodge, lodge_under, notify, record, record_as_seen,
  register_mill, registrar, revise, rival, sale, searcher, strike, user, with_server,
}

with scenarios

fn to_cy() -> Text { sale("ann", "cy", "1/8") }

// The rival also guesses at the dealing, and lodges one that's blocked.
test "nobody else can tell what a notice is for" {
  two_worlds.run(with_server, worlds => {
    _ = register_mill()
    notice = worlds.secretly_either(
      owner: conveyancer(),
      outsiders: [rival(), searcher()],
      () => notify(conveyancer(), to_cy()),
      () => notify(conveyancer(), charge("bo", "1/2")),
    )

    _ = lodge_under(rival(), notice, to_cy())
    _ = lodge(rival(), to_cy())
    worlds.also_get(["/parcels/mill/applications?limit=1", "/applications?limit=1"])
  })
}

test "nobody else can tell who lodged a notice" {
  two_worlds.run(with_server, worlds => {
    _ = register_mill()
    notice = worlds.secretly_either(
      owner: registrar(),
      outsiders: [rival(), searcher()],
      () => notify(conveyancer(), to_cy()),
      () => notify(user("cleo"), to_cy()),
    )

    _ = record(notice)
    for outsider in [rival(), searcher()] { _ = amend_by(outsider, strike(1)) }

    _ = lodge_under(rival(), notice, to_cy())
    _ = lodge(rival(), to_cy())
  })
}

test "nobody else can tell what a pending application is for" {
  two_worlds.run(with_server, worlds => {
    _ = register_mill()
    _ = worlds.secretly_either(
      owner: conveyancer(),
      outsiders: [rival(), searcher()],
      () => lodge(conveyancer(), to_cy()),
      () => lodge(conveyancer(), sale("bo", "di", "1/2")),
    )

    _ = lodge(rival(), to_cy())
    worlds.also_get(["/owners/cy/holdings", "/parcels/mill/applications?limit=1"])
  })
}

test "nobody else can tell that a notice is for a completion" {
  two_worlds.run(with_server, worlds => {
    _ = register_mill()
    purchase = completion([to_cy(), charge("cy", "1/8")])
    notice = worlds.secretly_either(
      owner: conveyancer(),
      outsiders: [rival(), searcher()],
      () => notify(conveyancer(), purchase),
      () => notify(conveyancer(), to_cy()),
    )

    _ = lodge_under(rival(), notice, purchase)
    _ = lodge(rival(), purchase)
    for outsider in [rival(), searcher()] { _ = revise(outsider, notice, purchase) }
    worlds.also_get(["/owners/cy/holdings", "/parcels/mill/applications?limit=1"])
  })
}

test "nobody else can tell what an application was revised from, even once it's entered" {
  two_worlds.run(with_server, worlds => {
    _ = register_mill()
    lodged = lodge(conveyancer(), to_cy())
    _ = worlds.secretly_either(
      owner: conveyancer(),
      outsiders: [rival(), searcher()],
      () => revise(conveyancer(), lodged, sale("ann", "di", "1/8")),
      () => revise(conveyancer(), lodged, sale("bo", "ed", "1/2")),
    )

    _ = revise(rival(), lodged, sale("ann", "di", "1/8"))
    expect record_as_seen(revise(conveyancer(), lodged, to_cy()), 2).status() == 200
    worlds.also_get(["/owners/di/holdings", "/parcels/mill/applications?limit=1"])
  })
}
