// Compares the server with a slow model, which shares none of its code. The model cuts the land
// into lots, each with one owner and one set of charges, and sells a slice of every lot.
import big { Nat }
import json
import random
import time
import server/scenarios { Reply, day, move_clock }
import ./samples
import ./scenes {
  holdings_at, pat_as_conveyancer, pat_as_registrar, registrar, searcher, with_shared_mill,
}

data Ratio { above: Nat, below: Nat }

fn ratio(above: u64, below: u64) -> Ratio {
  Ratio { above: Nat.from_u64(above), below: Nat.from_u64(below) }
}

fn lowest(above: Nat, below: Nat) -> Ratio {
  common = above.gcd(below)
  Ratio {
    above: above.div_rem(common)?.quotient else panic("not zero"),
    below: below.div_rem(common)?.quotient else panic("not zero"),
  }
}

fn Ratio.plus(self, other: Ratio) -> Ratio {
  lowest(@above.mul(other.below).add(other.above.mul(@below)), @below.mul(other.below))
}

fn Ratio.minus(self, other: Ratio) -> Ratio? {
  lowest(try @above.mul(other.below).checked_sub(other.above.mul(@below)), @below.mul(other.below))
}

fn Ratio.times(self, other: Ratio) -> Ratio {
  lowest(@above.mul(other.above), @below.mul(other.below))
}

fn Ratio.over(self, other: Ratio) -> Ratio {
  @times(Ratio { above: other.below, below: other.above })
}

type Person = ann | bo | cy

table Portion | below: u64 {
  half        | 2
  third       | 3
  seventh     | 7
  tenth       | 10
}

// A deal is the model's Step. To divide is to sell that much to each of the other two, in one
// transfer.
type Deal =
  | sell(Person, Person, Portion)
  | divide(Person, Portion)
  | mortgage(Person, Portion)
  | pay_off(Int)

fn Deal.kind(self) -> Str {
  match self {
    :sell(_, _, _) | :divide(_, _) => "transfer"
    :mortgage(_, _) => "charge"
    :pay_off(_) => "release"
  }
}

fn Person.others(self) -> List<Person> { Person.all.filter(other => other != self) }

fn Deal.json(self) -> Text {
  match self {
    :sell(from, to, size) => scenes.sale(from.name, to.name, "1/{size.below}")
    :divide(from, size) => json.encode(
      samples.transfer(from.others().map(to => samples.move(from.name, to.name, "1/{size.below}")))
    )
    :mortgage(owner, size) => scenes.charge(owner.name, "1/{size.below}")
    :pay_off(charge) => scenes.release(charge)
  }
}

// Several deals are a completion.
fn dealing_json(deals: [Deal]) -> Text {
  if deals.size == 1 { deals[0].json() } else { scenes.completion(deals.map(deal => deal.json())) }
}

data Lot { owner: Person, size: Ratio, charges: List<Int> }

fn held(lots: [Lot], owner: Person) -> Ratio {
  var total = ratio(0, 1)
  for lot in lots {
    if lot.owner == owner { total = total.plus(lot.size) }
  }

  total
}

fn listed(lots: [Lot]) -> Text {
  shares = Person.all
    .map(owner => (owner, held(lots, owner)))
    .filter(((_, share)) => not share.above.is_zero())
  shares.map(((owner, share)) => "{owner} {share.above}/{share.below}").join(", ")
}

// Cuts that much of the parcel evenly from the owner's lots, and alters the slices.
fn cut(lots: [Lot], owner: Person, size: Portion, alter: fn(edit Lot)) -> List<Lot>? {
  _ = try held(lots, owner).minus(ratio(1, size.below))
  portion = ratio(1, size.below).over(held(lots, owner))
  var next = List<Lot>()
  for lot in lots {
    var slice = Lot {
      ..lot,
      size: lot.size.times(if lot.owner == owner { portion } else { ratio(0, 1) }),
    }

    alter(edit slice)
    for piece in [Lot { ..lot, size: try lot.size.minus(slice.size) }, slice] {
      if piece.size.above.is_zero() { continue }
      match next.find_where(
        other => other.owner == piece.owner and other.charges == piece.charges
      ) {
        some(at) => next[at].size = next[at].size.plus(piece.size)
        none => next.push(piece)
      }
    }
  }

  next
}

// `entries` begins with entry 2. One that's struck out, or is a correction, is none.
fn lots_after(entries: [Deal?]) -> List<Lot>? {
  var lots = [Person.ann, Person.bo].map(owner => Lot { owner, size: ratio(1, 2), charges: [] })
  for at, entry in entries {
    match entry else continue {
      :sell(from, to, size) => lots = try cut(lots, from, size, lot => lot.owner = to)
      :divide(from, size) => for to in from.others() {
        lots = try cut(lots, from, size, lot => lot.owner = to)
      }
      :mortgage(owner, size) => lots = try cut(lots, owner, size, lot => lot.charges.push(at + 2))
      :pay_off(charge) => {
        if not lots.any(lot => lot.charges.has(charge)) { return none }
        for edit lot in lots { lot.charges.retain(other => other != charge) }
      }
    }
  }

  lots
}

data Lodged {
  deals: List<Deal>,
  notice_on: Int? = none,
  under: Int? = none,
  is_open: Bool = true,
  is_rejected: Bool = false,
  replaced: List<List<Deal>> = [],
}

// `recorded` has each dealing as it was first entered, by its place in `entries`. `together` has
// the places that each application filled.
data Model {
  today: Int = 0,
  entries: List<Deal?> = [],
  recorded: Map<Int, Deal> = Map(),
  together: List<List<Int>> = [],
  lodged: List<Lodged> = [],
}

// The numbers of the entries that recorded a charge, whatever has become of it.
fn Model.charges(self) -> List<Int> {
  @recorded.filter_map((at, deal) => if deal is :mortgage(_, _) { at + 2 } else { none })
}

fn Model.is_live(self, at: Int) -> Bool {
  @lodged[at].notice_on is some(on) and @today < on + 30 and not @lodged[at].is_rejected
}

fn Model.is_blocked(self, at: Int) -> Bool {
  if @lodged[at].deals.all(deal => deal is :pay_off(_)) { return false }
  for earlier in 0..at {
    if @is_live(earlier) { return @lodged[at].under != earlier }
  }

  false
}

// Whether a release names no entry that has recorded a charge. If so, the reply has to say which.
fn Model.is_too_early(self, deals: [Deal], reply: Reply) -> Bool {
  step = deals.find_where(deal => deal is :pay_off(charge) and not @charges().has(charge))
    else return false
  expect scenes.refusal(reply) == "409 no_such_charge"
  if deals.size > 1 { expect reply.text_at("field") == "dealing.steps[{step}]" }
  true
}

fn Model.lodge(edit self, lodged: Lodged, reply: Reply, records: Bool = false) {
  if @is_too_early(lodged.deals, reply) { return }
  @lodged.push(lodged)
  expect reply.int_at("number") == @lodged.size
  if records { @record(@lodged.size - 1) }
}

fn approval(seen: Int) -> Text {
  if seen == 0 { "" } else { json.object().put("revisions", seen).finish() }
}

// Pat lodges everything, and tries to record it before Rita does.
fn Model.record(edit self, at: Int) {
  path = "/parcels/mill/applications/{at + 1}/record"
  expect scenes.refusal(pat_as_registrar().post(path, ""))
    == if @lodged[at].is_open { "403 own_application" } else { "409 already_decided" }

  is_notice = @lodged[at].notice_on is not none
  deals = if is_notice { List<Deal>() } else { @lodged[at].deals }
  var entries = copy @entries, failing: Int? = none
  for step, deal in deals {
    entries.push(deal)
    if failing is none and lots_after(entries) is none { failing = step }
  }

  is_due = @lodged[at].is_open and (is_notice or not @is_blocked(at))
  works = is_due and failing is none
  seen = @lodged[at].replaced.size
  if seen > 0 and @lodged[at].is_open {
    expect scenes.refusal(registrar().post(path, approval(seen - 1))) == "409 revised"
  }

  reply = registrar().post(path, approval(seen))
  expect reply.status() == if works { 200 } else { 409 }
  if is_due and deals.size > 1 and failing is some(step) {
    expect reply.text_at("field") == "dealing.steps[{step}]"
  } else {
    expect not reply.contains("dealing.steps")
  }

  if works {
    for step, deal in deals { @recorded[@entries.size + step] = deal }
    @together.push(List.filled_by(deals.size, step => @entries.size + step))
    @entries = entries
    @lodged[at].is_open = false
  }
}

// A withdrawal comes to the same as a rejection.
fn Model.reject(edit self, at: Int, is_withdrawal: Bool) {
  edit lodged = @lodged[at]
  works = lodged.is_open or (lodged.notice_on is not none and not lodged.is_rejected)
  reply = if is_withdrawal {
    pat_as_conveyancer().post("/parcels/mill/applications/{at + 1}/withdraw", "")
  } else {
    registrar().post("/parcels/mill/applications/{at + 1}/reject", `{"reason":"No."}`)
  }

  expect reply.status() == if works { 200 } else { 409 }
  if works {
    lodged = Lodged { ..lodged, is_open: false, is_rejected: true }
  }
}

fn type_of(deals: [Deal]) -> Text {
  if deals.size == 1 { deals[0].kind() } else { "completion" }
}

// Every dealing that a notice covers: its own, with any of the releases left out.
fn covered_by(notified: [Deal]) -> List<List<Deal>> {
  var ways: List<List<Deal>> = [[]]
  for deal in notified {
    with_it = ways.map(way => way + [deal])
    ways = if deal is :pay_off(_) { ways + with_it } else { with_it }
  }

  ways
}

// Often leaves out releases, and now and then another deal, or changes their order.
fn near_to(notified: [Deal], edit rng: random.Rng) -> List<Deal> {
  var deals = notified.filter(deal => rng.below(if deal is :pay_off(_) { 2 } else { 8 }) > 0)
  if rng.below(8) == 0 { rng.shuffle(edit deals) }
  if deals.is_empty() { copy notified } else { deals }
}

fn Model.why_not_revised(self, at: Int, deals: [Deal]) -> Text? {
  lodged = @lodged[at]
  if not lodged.is_open { return "already_decided" }
  if lodged.notice_on is not none or type_of(deals) != type_of(lodged.deals) {
    return "not_revisable"
  }

  if lodged.replaced.size >= 10 { return "too_many_revisions" }
  if deals.all(deal => deal is :pay_off(_)) { return none }
  if lodged.under is some(own) and @is_live(own) {
    if not covered_by(@lodged[own].deals).has(copy deals) { return "not_as_notified" }
  } else if deals != lodged.deals {
    for later in at..@lodged.size {
      if @is_live(later) { return "blocked" }
    }
  }

  none
}

// Mostly picks a pending application, often under a notice or with a release among other deals, and
// has a few tries at its type.
fn Model.revise(edit self, edit rng: random.Rng) {
  places = List.filled_by(@lodged.size, at => at).filter(at => @lodged[at].is_open or at % 8 == 0)
  protected = places.filter(at => @lodged[at].under is not none)
  mixed = places.filter(
    at => 0 < @lodged[at].deals.count(deal => deal is :pay_off(_)) < @lodged[at].deals.size
  )
  at = rng.choice(places + protected + protected + mixed + mixed) else return
  var deals = copy @lodged[at].deals
  for _ in 0..rng.below(6) {
    deals = @random_deals(edit rng, completions: true)
    if type_of(deals) == type_of(@lodged[at].deals) { break }
  }

  if rng.below(2) == 0 {
    deals = near_to(@lodged[@lodged[at].under else at].deals, edit rng)
  }

  // Now and then the client is stuck in a loop.
  for _ in 0..if rng.below(8) == 0 { 11 } else { 1 } { @revise_to(at, deals) }
  if rng.below(3) == 0 { @record(at) }
}

fn Model.revise_to(edit self, at: Int, deals: [Deal]) {
  body = `{"dealing":` + dealing_json(deals) + "}"
  reply = pat_as_conveyancer().post("/parcels/mill/applications/{at + 1}/revise", body)
  if @why_not_revised(at, deals) is some(code) {
    expect scenes.refusal(reply) == "409 {code}"
    return
  }

  if @is_too_early(deals, reply) { return }

  edit lodged = @lodged[at]
  lodged.replaced.push(replace(edit lodged.deals, copy deals))
  expect reply.int_at("revisions.size") == lodged.replaced.size
  for index, was in lodged.replaced {
    expect reply.json_at("revisions.{index}.was") == dealing_json(was)
  }
}

fn Model.use_notice(edit self, edit rng: random.Rng, at: Int, records: Bool = true) {
  deals = near_to(@lodged[at].deals, edit rng)
  body = json.object()
    .put("notice", at + 1)
    .finish()
    .replace("}", `,"dealing":` + dealing_json(deals) + "}")
  reply = pat_as_conveyancer().post("/parcels/mill/applications", body)
  if not @is_live(at) {
    expect scenes.refusal(reply) == "409 no_live_notice"
  } else if not covered_by(@lodged[at].deals).has(deals) {
    expect scenes.refusal(reply) == "409 not_as_notified"
  } else if @lodged.any(other => other.under == at and not other.is_rejected) {
    expect scenes.refusal(reply) == "409 notice_used"
  } else {
    @lodge(Lodged { deals, under: at }, reply, records)
  }
}

// Replaces each entry's dealing, or with no deals strikes it out, even if it has been amended
// before.
fn Model.amend(edit self, changes: [(Int, List<Deal>)]) {
  var entries = @entries + [none]
  for (at, deals) in changes { entries[at] = deals.first() }
  amendments = changes.map(((at, deals)) => {
    if deals.is_empty() {
      scenes.strike(at + 2)
    } else {
      scenes.swap_in(at + 2, dealing_json(deals))
    }
  })

  suits = changes.all(((at, deals)) => {
    @recorded.get(at) is some(first)
      and deals.size <= 1
      and deals.all(it => it.kind() == first.kind())
  })

  splits = @together.any(places => {
    places.any(at => entries[at] is none and @recorded[at] is not :pay_off(_))
      and places.any(at => entries[at] is not none)
  })

  reply = scenes.amend(amendments.join(","))
  if not suits {
    expect scenes.refusal(reply) == "409 not_amendable"
  } else if splits {
    expect scenes.refusal(reply) == "409 completion_split"
  } else if lots_after(entries) is none {
    expect scenes.refusal(reply) is "409 share_not_held" | "409 no_such_charge"
  } else {
    expect reply.status() == 201
    @entries = entries
  }
}

// Strikes out or restores one application's entries, though now and then it treats one differently.
// Or it does so to just some of its releases.
fn Model.amend_together(edit self, edit rng: random.Rng) {
  all = rng.choice(@together.filter(places => places.size > 1)) else return
  releases = all.filter(at => @recorded[at] is :pay_off(_) and rng.below(2) == 0)
  places = if releases.is_empty() { all } else { releases }
  restores = @entries[places[0]] is none
  @amend(places.map(at => (at, [@recorded[at]].filter(_ => restores != (rng.below(8) == 0)))))
}

// `query` says which date to search for.
fn Model.compare_holdings(self, query: Str) {
  lots = lots_after(@entries) else panic("the model only takes entries that work")
  for person in Person.all {
    own = lots.filter(lot => lot.owner == person)
    shown = searcher().get("/owners/{person}/holdings{query}")
    expect shown.int_at("items.size") == min(own.size, 1)
    if own.is_empty() { continue }
    expect "{person} {shown.text_at("items.0.share")}" == listed(own)
    expect shown.json_at("items.0.charges")
      == json.encode(Set.of(own.flat_map(lot => lot.charges)).keys().sorted())
  }
}

fn Model.compare(self, shown: Reply) {
  lots = lots_after(@entries) else panic("the model only takes entries that work")
  expect holdings_at(shown, "owners") == listed(lots)
  charges = Set.of(lots.flat_map(lot => lot.charges)).keys().sorted()
  expect shown.int_at("charges.size") == charges.size
  for at, charge in charges {
    expect shown.int_at("charges.{at}.number") == charge
    expect holdings_at(shown, "charges.{at}.burdens")
      == listed(lots.filter(lot => lot.charges.has(charge)))
  }
}

// Each entry that's new since `earlier` gives the title as it is now.
fn Model.compare_new_entries(self, earlier: Int) {
  for at in earlier..@entries.size {
    shown = searcher().get("/parcels/mill/history/{at + 2}/title")
    expect shown.int_at("entry") == @entries.size + 1
    @compare(shown)
  }
}

// It would follow that many entries, after the registration. Half of the releases name any of them,
// or the next.
fn Model.random_deal(self, edit rng: random.Rng, entries: Int) -> Deal {
  owner = rng.below(3)
  size = Portion.all[rng.below(4)]
  match rng.below(7) {
    0 if rng.below(2) == 0 and rng.choice(@charges()) is some(charge) => :pay_off(charge)
    0 => :pay_off(2 + rng.below(entries + 1))
    1 | 2 => :mortgage(Person.all[owner], size)
    3 => :divide(Person.all[owner], size)
    else => :sell(Person.all[owner], Person.all[(owner + 1 + rng.below(2)) % 3], size)
  }
}

// One deal, or with `completions` often several. Those get more than one try at fitting the title.
fn Model.random_deals(self, edit rng: random.Rng, completions: Bool) -> List<Deal> {
  if not completions or rng.below(2) == 0 { return [@random_deal(edit rng, @entries.size)] }
  var deals = List<Deal>(), entries = copy @entries
  for _ in 0..2 + rng.below(3) {
    var deal = @random_deal(edit rng, entries.size)
    for _ in 0..2 {
      if lots_after(entries + [some(deal)]) is none { deal = @random_deal(edit rng, entries.size) }
    }

    deals.push(deal)
    entries.push(deal)
  }

  // Many also release a charge, which may have ended already.
  if rng.choice(@charges()) is some(charge) and rng.below(2) == 0 {
    deals.insert(rng.below(deals.size + 1), :pay_off(charge))
  }

  deals
}

// In a `plain` run, every dealing is a single deal. In the other two, about half are completions.
type Run = plain | completions | revisions

// What a run can do on each turn. A column has the weights for one kind of run, so a plain one
// lodges a notice on 2 turns in 18.
//
// `record_protected` lodges under a recent application, whether or not that's a notice, and
// `end_recent` rejects or withdraws one. `lodge_to_revise` and `protect_to_revise` leave more
// applications pending for revisions to work on, the second of them under the latest notice.
table Action        | plain: Int | completions: Int | revisions: Int {
  notify            | 2          | 2                | 2
  record_protected  | 3          | 3                | 3
  record_recent     | 2          | 2                | 2
  end_recent        | 1          | 1                | 1
  strike_entry      | 1          | 1                | 1
  lodge             | 1          | 1                | 1
  replace_entry     | 2          | 2                | 2
  lodge_and_record  | 6          | 6                | 6
  amend_completion  | 0          | 3                | 3
  lodge_to_revise   | 0          | 0                | 2
  protect_to_revise | 0          | 0                | 4
  revise            | 0          | 0                | 9
}

fn Run.weight_of(self, action: Action) -> Int {
  match self {
    :plain => action.plain
    :completions => action.completions
    :revisions => action.revisions
  }
}

fn Run.draw(self, edit rng: random.Rng) -> Action {
  weighted = Action.all.flat_map(action => List.filled(@weight_of(action), action))
  weighted[rng.below(weighted.size)]
}

// Does something at random, in both the model and the server.
fn Model.take_turn(edit self, edit rng: random.Rng, run: Run) {
  deals = @random_deals(edit rng, completions: run is not :plain)
  dealing = dealing_json(deals)
  recent = max(@lodged.size - 1 - rng.below(4), 0)
  match run.draw(edit rng) {
    :notify =>
      @lodge(Lodged { deals, notice_on: @today }, scenes.notify(pat_as_conveyancer(), dealing))
    :record_protected if not @lodged.is_empty() => @use_notice(edit rng, recent)
    :record_recent if not @lodged.is_empty() => @record(recent)
    :end_recent if not @lodged.is_empty() => @reject(recent, is_withdrawal: rng.below(2) == 0)
    :strike_entry if not @entries.is_empty() => @amend([(rng.below(@entries.size), [])])
    :replace_entry if not @entries.is_empty() => @amend([(rng.below(@entries.size), deals)])
    :lodge | :lodge_to_revise =>
      @lodge(Lodged { deals }, scenes.lodge(pat_as_conveyancer(), dealing))
    :amend_completion => @amend_together(edit rng)
    :protect_to_revise if @lodged.find_last_where(it => it.notice_on is not none) is some(notice) =>
      @use_notice(edit rng, notice, records: false)
    :revise => @revise(edit rng)

    // This also stands in for an action that has nothing to work on yet.
    :lodge_and_record | :record_protected | :record_recent | :end_recent | :strike_entry
      | :replace_entry | :protect_to_revise =>
        @lodge(Lodged { deals }, scenes.lodge(pat_as_conveyancer(), dealing), records: true)
  }
}

// Takes 4 turns on each of 12 dates, which are 10 to 30 days apart, and compares the title after
// every turn. It then searches each of those dates, as it was and as corrected.
fn compare_run(seed: Int, run: Run) {
  var rng = random.new(seed)
  with_shared_mill(() => {
    var model = Model {}, past = List<(time.Date, Model)>()
    for _ in 0..12 {
      for _ in 0..4 {
        earlier = model.entries.size
        model.take_turn(edit rng, run)
        model.compare_new_entries(earlier)
        model.compare(searcher().get("/parcels/mill"))
      }

      model.compare_holdings("")
      past.push((time.date(Moment.from_ms(scenarios.checkpoint().at)), model))
      days = 10 * (1 + rng.below(3))
      move_clock(day * days)
      model.today += days
    }

    for (date, then) in past {
      then.compare(searcher().get("/parcels/mill?on={date}"))
      corrected = Model { entries: copy model.entries[..then.entries.size] }
      corrected.compare(searcher().get("/parcels/mill?on={date}&corrected=true"))
      then.compare_holdings("?on={date}")
      corrected.compare_holdings("?on={date}&corrected=true")
    }
  })
}

test "the server agrees with the model on single dealings, now and on each past date"
    with scenarios {
  set_time_limit(120s)
  compare_run(each(0..25), :plain)
}

test "the server agrees with the model on completions, whose steps it makes one after another"
    with scenarios {
  set_time_limit(120s)
  compare_run(each(0..25), :completions)
}

test "the server agrees with the model on revised dealings and completions" with scenarios {
  set_time_limit(120s)
  compare_run(each(0..50), :revisions)
}
