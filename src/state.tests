// These tests break each rule in `State.rules` on purpose. The routes never do, so nothing else
// would notice if a rule were weakened or removed.
import ./entry { Amendments, Correction, Recording, Registration, Replacement, Strike }
import ./samples { charge, halves, holding, sale }
import ./step { Step }

const today = Moment.epoch() + 24h

// Cora's, whose dealing is just that step.
fn application_for(step: Step, kind: Kind = :ordinary) -> Application {
  Application { conveyancer: "cora", lodged_at: today, dealing: samples.alone(step), kind }
}

fn decision(status: application.Status, by: Str) -> Decision { Decision { status, by, at: today } }

// Entry 2 charges Ann's half. Applications 2 and 4 are pending sales, and 3 is a live notice.
// Those are all Cora's, and 5 is Carl's notice.
fn mill() -> State {
  var state = State {}
  state.parcels.insert("mill", Parcel { changed_at: today })
  first = Registration {
    description: "A mill",
    owners: [holding("ann", "1/2"), holding("bo", "1/2")],
  }

  _ = state.enter(
    "mill",
    Entry { at: today, registrar: "rita", act: :registration(first) },
    halves(),
  )
  _ = state.lodge("mill", application_for(charge("ann", "1/2")))
  record(edit state, 1)
  for kind in [Kind.ordinary, :notice(today + 24h), :ordinary] {
    _ = state.lodge("mill", application_for(sale("ann", "cy", "1/8"), kind))
  }

  notice = application_for(charge("bo", "1/2"), :notice(today + 24h))
  _ = state.lodge("mill", Application { ..notice, conveyancer: "carl" })
  state
}

// Does what the route does, with none of its checks.
fn record(edit state: State, number: Int, by: Str = "rita") {
  record_steps(edit state, number, state.application("mill", number).dealing.steps(), by)
}

fn record_steps(edit state: State, number: Int, steps: [Step], by: Str = "rita") {
  last = state.parcel("mill").last_entry
  chain = Chain(last, state.saved_title("mill", last), copy steps)
  entry = state.enter_chain("mill", number, chain, by, today)
  state.decide("mill", number, Decision { ..decision(:recorded, by), entry })
}

// Returns the name of the rule that the edit breaks, or "none".
fn broken_from<E>(before: State, user: Str, role: Role, make_edit: fn(edit State) fails E) -> Text {
  var after = copy before, tx = saved_state.fake_tx(user, today, role: role.number)
  make_edit(edit after)
  saved_state.run_rules(before, after, edit tx)
  if tx.broken_rule is some(rule) { "{rule.text()}" } else { "none" }
}

fn broken_by<E>(user: Str, role: Role, make_edit: fn(edit State) fails E) -> Text {
  broken_from(mill(), user, role, make_edit)
}

fn broken_by_rita<E>(make_edit: fn(edit State) fails E) -> Text {
  broken_by("rita", :registrar, make_edit)
}

test "fair changes break no rule" {
  expect broken_by_rita(state => record(edit state, 2)) == "none"
  expect broken_by(
    "cora",
    :conveyancer,
    state => state.decide("mill", 3, decision(:withdrawn, "cora")),
  ) == "none"
}

test "history is kept" {
  expect broken_by_rita(state => state.entries.remove(("mill", 2))).contains("never edited")
  expect broken_by_rita(state => state.titles.put(("mill", 2), halves())).contains("never edited")
  expect broken_by_rita(state => state.ever_held.remove(("ann", "mill"))).contains("never edited")
  expect broken_by_rita(state => state.titles.put(("mill", 3), halves())).contains("by a new entry")
  expect broken_by_rita(state => state.applications.remove(("mill", 3)))
    .contains("gaining a decision")
  expect broken_by_rita(state => {
    _ = state.applications.update(("mill", 3), notice => notice.kind = :notice(today))
  }).contains("gaining a decision")

  expect broken_by_rita(state => {
    record(edit state, 2)
    _ = state.entries.update(("mill", 3), entry => entry.at = Moment.epoch())
  }).contains("order of date")
}

test "each role keeps to its own part" {
  expect broken_by("rita", :conveyancer, state => record(edit state, 2))
    .contains("only a registrar")
  expect broken_by("ron", :registrar, state => record(edit state, 2)).contains("only a registrar")
  for (user, role) in [("cora", Role.searcher), ("carl", Role.conveyancer)] {
    expect broken_by(user, role, state => {
      _ = state.lodge("mill", application_for(charge("bo", "1/2")))
    }).contains("only a conveyancer")
  }

  for status in [application.Status.withdrawn, :rejected] {
    expect broken_by(
      "carl",
      :conveyancer,
      state => state.decide("mill", 3, decision(status, "carl")),
    ).contains("a registrar decides")
  }
}

type Deed = lodge | revise | withdraw | reject | record | add_parcel | add_owner

// Cora lodged every application but Carl's notice, which is the one that she records. So only her
// role can stand in her way.
fn do_as_cora(edit state: State, deed: Deed) {
  match deed {
    :lodge => _ = state.lodge("mill", application_for(charge("bo", "1/2")))
    :revise => revise_sale(edit state)
    :withdraw => state.decide("mill", 3, decision(:withdrawn, "cora"))
    :reject => state.decide("mill", 3, decision(:rejected, "cora"))
    :record => state.decide("mill", 5, decision(:recorded, "cora"))
    :add_parcel => state.parcels.insert("field", Parcel { changed_at: today })
    :add_owner => state.ever_held.put(("zed", "mill"), ())
  }
}

table may_do(role: Role, deed: Deed) -> Bool {
  :conveyancer | :lodge or :revise or :withdraw => true
  :registrar   | :reject or :record or :add_parcel or :add_owner => true
  _            | _                              => false
}

test "each kind of change takes its own role, even for someone who used to have that role" {
  (role, deed) = (each(Role.all), each(Deed.all))
  expect (broken_by("cora", role, state => do_as_cora(edit state, deed)) == "none")
    == may_do(role, deed)
}

test "nobody records their own dealing or notice" {
  expect broken_by("cora", :registrar, state => record(edit state, 2, by: "cora"))
    .contains("their own application")
  expect broken_by(
    "cora",
    :registrar,
    state => state.decide("mill", 3, decision(:recorded, "cora")),
  ).contains("their own application")
}

test "a notice that its conveyancer recorded under an earlier version can still be ended" {
  (role, status) = each((Role.conveyancer, application.Status.withdrawn), (:registrar, :rejected))
  var before = mill()
  before.decide("mill", 3, decision(:recorded, "cora"))
  expect broken_from(
    before,
    "cora",
    role,
    state => state.decide("mill", 3, decision(status, "cora")),
  ) == "none"
}

test "a day's quota of bytes stops a lodging, and never a decision" {
  (earlier, rule) = each((1_599, "none"), (1_600, "no conveyancer passes a day's quota of bytes"))
  big = Application { ..application_for(samples.big()), conveyancer: "cleo" }
  var before = mill()
  for _ in 0..earlier { _ = before.lodge("mill", big) }
  expect broken_from(before, "cleo", :conveyancer, state => { _ = state.lodge("mill", big) })
    == rule

  // An earlier version of the program had no such quota.
  last = before.lodge("mill", big)
  expect broken_from(before, "cleo", :conveyancer, state => {
    state.decide("mill", last, decision(:withdrawn, "cleo"))
  }) == "none"
}

test "the rule on a day's bytes allows exactly 5,000,000" {
  (size, rule) = each((3_125, "none"), (3_126, "no conveyancer passes a day's quota of bytes"))
  big = Application { ..application_for(samples.big()), conveyancer: "cleo" }
  longer = samples.move("a".repeat(47), "b".repeat(47 + size - 3_125), "1/50")
  moves = List.filled(23, samples.move("a".repeat(47), "b".repeat(47), "1/50")) + [longer]
  last = Application { ..big, dealing: samples.alone(samples.transfer(moves)) }
  expect last.dealing.size() == size

  var before = mill()
  for _ in 0..1_599 { _ = before.lodge("mill", big) }
  expect broken_from(before, "cleo", :conveyancer, state => { _ = state.lodge("mill", last) })
    == rule
}

test "a day's quota of bytes stops a revision, which can't understate its size or use another's" {
  (earlier, rule) = each((1_599, "none"), (1_600, "no conveyancer passes a day's quota of bytes"))
  big = Application { ..application_for(samples.big()), conveyancer: "cleo" }
  var before = mill()
  var number = 0
  for done in 0..earlier {
    if done % 10 == 0 {
      number = before.lodge("mill", big)
    } else {
      before.revise("mill", number, big.dealing, today)
    }
  }

  expect broken_from(before, "cleo", :conveyancer, state => {
    state.revise("mill", number, big.dealing, today)
  }) == rule

  for (conveyancer, new_size) in [("cora", Size(1)), ("carl", Size(68))] {
    expect broken_by_cora(state => {
      revise_sale(edit state)
      _ = state.revisions.update(("mill", 2, 1), it => it = Revision {
        ..it,
        conveyancer,
        new_size,
      })
    }).contains("counts in full")
  }
}

test "a dealing is entered once, in its turn, and leaves the charges in place" {
  expect broken_by_rita(state => record(edit state, 1)).contains("entered once")
  expect broken_by_rita(state => record(edit state, 3)).contains("entered once")
  expect broken_by_rita(state => record(edit state, 4)).contains("earlier live notice")
  expect broken_by_rita(state => {
    record(edit state, 2)
    state.titles.put(("mill", 3), halves())
  }).contains("ends a charge")
}

test "a change isn't dated ahead, where it could pass a notice, or behind" {
  at = each(today + 24h, today - 1ms)
  for (number, status) in [(2, application.Status.rejected), (3, :recorded)] {
    expect broken_by_rita(state => state.decide("mill", number, Decision {
      status,
      by: "rita",
      at,
    })).contains("dated now")
  }

  expect broken_by("cora", :conveyancer, state => {
    _ = state.lodge("mill", Application { ..application_for(charge("bo", "1/2")), lodged_at: at })
  }).contains("dated now")

  expect broken_by_rita(state => {
    _ = state.parcels.update("mill", parcel => parcel.changed_at = at)
  }).contains("dated now")

  expect broken_by_rita(state => {
    record(edit state, 4)
    _ = state.entries.update(("mill", 3), entry => entry.at = today + 24h)
  }).contains("dated now")
}

test "nobody jumps the queue by their number, or hides an entry" {
  expect broken_by("cora", :conveyancer, state => {
    state.applications.insert(("mill", 0), application_for(charge("bo", "1/2")))
  }).contains("next number")

  expect broken_by_rita(state => {
    _ = state.parcels.update("mill", parcel => parcel.last_entry = 1)
  }).contains("next number")

  expect broken_by_rita(state => {
    _ = state.parcels.update("mill", parcel => parcel.last_application = 9)
  }).contains("next number")

  expect broken_by_rita(state => {
    record(edit state, 2)
    _ = state.parcels.update("mill", parcel => parcel.last_entry = 2)
  }).contains("next number")
}

test "a recorded dealing is never reopened, and always has its entry" {
  for status in [application.Status.pending, :rejected, :recorded] {
    expect broken_by_rita(state => state.decide("mill", 1, decision(status, "rita")))
      .contains("is final")
  }

  for entry in [none, some(2)] {
    expect broken_by_rita(state => {
      state.decide("mill", 2, Decision { ..decision(:recorded, "rita"), entry })
    }).contains("has its entry")
  }
}

// Sends application 2's own dealing again, which no notice stands in the way of.
fn revise_sale(edit state: State, at: Moment = today) {
  state.revise("mill", 2, samples.alone(sale("ann", "cy", "1/8")), at)
}

fn broken_by_cora<E>(make_edit: fn(edit State) fails E) -> Text {
  broken_by("cora", :conveyancer, make_edit)
}

test "only its own conveyancer revises a pending dealing, to one of its type, and dated now" {
  expect broken_by("carl", :conveyancer, state => revise_sale(edit state))
    .contains("someone else's")
  expect broken_by_cora(state => revise_sale(edit state, today + 1ms)).contains("dated now")
  for (number, step) in [
    (1, charge("ann", "1/2")),
    (2, samples.release(2)),
    (3, sale("ann", "cy", "1/8")),
  ] {
    expect broken_by_cora(state => state.revise("mill", number, samples.alone(step), today))
      .contains("or a revision")
  }
}

test "an application gains no revision past its tenth, but one that has more can be recorded" {
  earlier = each(9, 10, 12)
  var before = mill()
  for _ in 0..earlier { revise_sale(edit before) }
  expect broken_from(before, "cora", :conveyancer, state => revise_sale(edit state))
    == if earlier == 9 { "none" } else { "no application gains too many revisions" }
  expect broken_from(before, "rita", :registrar, state => record(edit state, 2)) == "none"
}

test "an earlier dealing is never lost, altered or made up" {
  key = ("mill", 2, 1)
  other = samples.alone(sale("ann", "di", "1/8"))
  expect broken_by_cora(state => {
    _ = state.applications.update(("mill", 2), it => it.dealing = other)
  }).contains("or a revision")

  expect broken_by_cora(state => {
    revise_sale(edit state)
    state.revisions.remove(key)
  }).contains("that it replaced")

  expect broken_by_cora(state => {
    revise_sale(edit state)
    _ = state.revisions.update(key, it => it.was = other)
  }).contains("that it replaced")

  var revised = mill()
  revise_sale(edit revised)
  expect broken_by_cora(state => state.revisions.insert(key, revised.revisions_of("mill", 2, 1)[0]))
    .contains("that it replaced")
  expect broken_from(revised, "cora", :conveyancer, state => state.revisions.remove(key))
    .contains("never edited")
}

test "a dealing that has been replaced isn't entered" {
  var before = mill()
  before.revise("mill", 2, samples.alone(sale("ann", "di", "1/8")), today)
  expect broken_from(before, "rita", :registrar, state => record(edit state, 2)) == "none"
  expect broken_from(before, "rita", :registrar, state => {
    record_steps(edit state, 2, [sale("ann", "cy", "1/8")])
  }).contains("just as it was lodged")
}

fn purchase() -> List<Step> {
  [samples.release(2), sale("ann", "cy", "1/2"), charge("cy", "1/2")]
}

// Application 6 is a completion. Unless it's `blocked`, the two notices are withdrawn.
fn with_completion(steps: [Step], blocked: Bool = false) -> State {
  var state = mill()
  _ = state.lodge("mill", Application {
    ..application_for(steps[0]),
    dealing: samples.completion(steps),
  })

  if not blocked {
    for notice in [3, 5] { state.decide("mill", notice, decision(:rejected, "rita")) }
  }

  state
}

fn broken_by_entering(steps: [Step]) -> Text {
  broken_from(with_completion(purchase()), "rita", :registrar, state => {
    record_steps(edit state, 6, steps)
  })
}

test "a completion's entries are all of its steps, in order, and no others" {
  [released, sold, charged] = purchase() else panic("it has three steps")
  expect broken_by_entering([released, sold, charged]) == "none"
  for steps in [
    List.filled(1, released),
    [released, sold],
    [sold, released, charged],
    [released, sold, charge("cy", "1/4")],
    [released, sold, charged, charged],
  ] {
    expect broken_by_entering(steps).contains("just as it was lodged")
  }
}

test "a change can't stop partway through a completion, or leave out a step" {
  kept = each([0, 1], [1, 2], [0, 2])
  expect broken_from(with_completion(purchase()), "rita", :registrar, state => {
    for at in kept {
      act = Act.recording(Recording.of(6, purchase(), at))
      _ = state.enter("mill", Entry { at: today, registrar: "rita", act }, halves())
    }

    state.decide("mill", 6, Decision { ..decision(:recorded, "rita"), entry: 3 })
  }).contains("next number")
}

test "a completion is entered in its turn" {
  expect broken_from(with_completion(purchase(), blocked: true), "rita", :registrar, state => {
    record(edit state, 6)
  }).contains("earlier live notice")
}

fn protected(step: Step, notice: Int) -> Application { application_for(step, :protected(notice)) }

fn broken_by_lodging(application: Application) -> Text {
  broken_by(application.conveyancer, :conveyancer, state => {
    _ = state.lodge("mill", application)
  })
}

test "a release is lodged or revised only for a recorded charge, but an old one can be decided" {
  (named, kind) = (each(0..=4), each(Kind.ordinary, :notice(today + 24h)))
  rule = if named == 2 { "none" } else { "a release names a charge that's already recorded" }
  var before = mill()
  record(edit before, 2)
  old_one = before.lodge("mill", application_for(samples.release(99)))
  application = Application {
    ..application_for(samples.release(2), kind),
    dealing: samples.completion([charge("bo", "1/2"), samples.release(named)]),
  }

  expect broken_from(before, "cora", :conveyancer, state => {
    _ = state.lodge("mill", application)
  }) == rule

  expect broken_from(before, "cora", :conveyancer, state => {
    state.revise("mill", old_one, samples.alone(samples.release(named)), today)
  }) == rule

  expect broken_from(before, "cora", :conveyancer, state => {
    state.decide("mill", old_one, decision(:withdrawn, "cora"))
  }) == "none"
}

test "a notice protects only its own conveyancer and dealing" {
  notified = protected(sale("ann", "cy", "1/8"), 3)
  expect broken_by_lodging(notified) == "none"
  for application in [
    Application { ..notified, conveyancer: "carl" },
    protected(sale("ann", "cy", "1/4"), 3),
    protected(sale("ann", "cy", "1/8"), 2),
    protected(sale("ann", "cy", "1/8"), 7),
  ] {
    expect broken_by_lodging(application).contains("only what it covers")
  }
}

test "under a notice for a completion, only its releases may be left out" {
  steps = purchase().filter(_ => each(false, true))
  if steps.is_empty() { return }

  var before = mill()
  notice = before.lodge("mill", Application {
    ..application_for(steps[0], :notice(today + 24h)),
    dealing: samples.completion(purchase()),
  })

  var application = protected(steps[0], notice)
  if steps.size > 1 { application.dealing = samples.completion(steps) }
  expect broken_from(before, "cora", :conveyancer, state => {
    _ = state.lodge("mill", application)
  })
    == if steps.ends_with(purchase()[1..]) {
      "none"
    } else {
      "a notice protects only what it covers, while it's live"
    }
}

test "a revision takes nothing new past a later notice, or under its own" {
  (number, share) = (each(2, 4, 6), each("1/8", "1/4"))
  var before = mill()
  _ = before.lodge("mill", protected(sale("ann", "cy", "1/8"), 3))
  expect broken_from(before, "cora", :conveyancer, state => {
    state.revise("mill", number, samples.alone(sale("ann", "cy", share)), today)
  }) == if share == "1/8" { "none" } else { "no revision changes what's ahead of a live notice" }
}

test "ahead of a notice, a completion's releases aren't dropped, moved or added to" {
  [released, sold, charged] = purchase() else panic("it has three steps")
  var before = with_completion(purchase())
  _ = before.lodge("mill", application_for(sold, :notice(today + 24h)))
  changed: List<List<Step>> = [
    [sold, charged],
    [sold, released, charged],
    [released, released, sold, charged],
  ]
  for steps in changed + [purchase(), [released, released]] {
    expect broken_from(before, "cora", :conveyancer, state => {
      state.revise("mill", 6, samples.completion(steps), today)
    }).contains("ahead of a live notice") == changed.has(steps)
  }
}

test "the store refuses a second application under a notice, while the first stands" {
  var state = mill()
  notified = protected(sale("ann", "cy", "1/8"), 3)
  first = state.lodge("mill", notified)
  expect state.applications.has_conflict(("mill", first + 1), notified)
  state.decide("mill", first, decision(:withdrawn, "cora"))
  expect not state.applications.has_conflict(("mill", first + 1), notified)
}

test "an application passes a notice only if it matches it, even if it was saved as protected" {
  (conveyancer, share) = each(("cora", "1/8"), ("carl", "1/8"), ("cora", "1/4"))
  var state = mill()
  number =
    state.lodge("mill", Application { ..protected(sale("ann", "cy", share), 3), conveyancer })
  expect state.overtakes("mill", number, today) == (conveyancer != "cora" or share != "1/8")
  expect not state.overtakes("mill", number, today + 24h)
}

fn striking(number: Int) -> Entry {
  correction = Correction { reason: "A slip", amendments: [:strike(Strike { entry: number })] }
  Entry { at: today, registrar: "rita", act: :correction(correction) }
}

test "a correction amends only an earlier entry that it suits" {
  for number in [0, 1, 3] {
    expect broken_by_rita(state => { _ = state.enter("mill", striking(number), halves()) })
      .contains("suits an earlier")
  }
}

// Strikes out those of the purchase's entries, 3 to 5, or puts them back as they were.
fn amend_purchase(edit state: State, numbers: [Int], strikes: Bool) {
  amendments = numbers.map(entry => if strikes {
    Amendment.strike(Strike { entry })
  } else {
    Amendment.replace(Replacement { entry, dealing: samples.alone(purchase()[entry - 3]) })
  })

  correction = Correction {
    reason: "A slip",
    amendments: Amendments.of(amendments) else panic("they're to different entries"),
  }

  _ = state.enter(
    "mill",
    Entry { at: today, registrar: "rita", act: :correction(correction) },
    halves(),
  )
}

test "a correction leaves a completion whole, or without its release, or all struck out" {
  fair: List<List<Int>> = [[], [3], [3, 4, 5]]
  numbers = [3, 4, 5].filter(_ => each(false, true))
  (was_struck, strikes) = (each(fair), each(false, true))
  if numbers.is_empty() { return }

  var before = with_completion(purchase())
  record(edit before, 6)
  if not was_struck.is_empty() { amend_purchase(edit before, was_struck, strikes: true) }
  struck =
    [3, 4, 5].filter(entry => if numbers.has(entry) { strikes } else { was_struck.has(entry) })
  expect broken_from(
    before,
    "rita",
    :registrar,
    state => amend_purchase(edit state, numbers, strikes),
  )
    == if fair.has(struck) {
      "none"
    } else {
      "no entry of a completion stands without its transfers and charges"
    }
}

fn draft(state: State, entry: Entry) -> Replay {
  acts = state.acts("mill") + [entry.act]
  state.replay("mill", acts, acts.size)
}

test "a replay is entered only on the history and the title that it was made from" {
  var state = mill()
  stale = draft(state, striking(2))
  record(edit state, 2)

  var other_act = copy state, other_title = copy state
  _ = other_act.entries.update(("mill", 3), entry => {
    entry.act = :recording(Recording { application: 2, dealing: sale("bo", "di", "1/2") })
  })

  other_title.titles.put(("mill", 2), halves())
  for replay in [
    stale,
    draft(state, striking(2)),
    draft(other_act, striking(3)),
    draft(other_title, striking(3)),
  ] {
    expect state.enter_replayed("mill", striking(3), replay) fails error.Error { status: 409, .. }
  }

  expect state.enter_replayed("mill", striking(3), draft(state, striking(3))) == 4
  expect state.saved_title("mill", 4) == state.saved_title("mill", 2)
}
