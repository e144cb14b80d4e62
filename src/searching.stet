// The routes that say who owned what, now or in the past. Any role may call them.
import error
import format { Flat }
import json { Json }
import time
import server/http { Later, Request }
import server/verbs { Verbs }
import ./access { AnyRole }
import ./entry { Act }
import ./names { Reference }
import ./paging { Page, Wanted }
import ./priority { Notice }
import ./query
import ./share { Share }
import ./state { database, history, is_replayed, State }
import ./title { Holding, Title }
import ./whole_replay

pub fn add_routes(edit router: http.Router<Text>) {
  router.read("GET /parcels/:parcel", show_title)
  router.read("GET /parcels/:parcel/history", list_entries)
  router.read("GET /parcels/:parcel/history/:entry/title", show_title_after)
  router.read("GET /owners/:owner/holdings", list_holdings)
}

// `on` means the end of that day in UTC. A blank one is refused, and not taken for today.
//
// A search shows what the register said then. With `corrected`, it shows what it should have said,
// in the light of every correction since.
data When { on: time.Date?, corrected: Bool = false }
When is http.Query { null_is_none = false }

// Returns the number of the parcel's last entry by then, or none if it wasn't yet registered. A
// completion's entries share one time, so a date never falls between them.
fn When.last_entry(self, state: State, parcel: Str) -> Int? {
  day = @on else return state.parcel(parcel).last_entry
  so_far =
    state.entries.all_by(it => it.by_time).under(parcel).before((parcel, day.start_of_day() + 24h))
  so_far.reversed().limit(1).keys().first()?.1
}

fn When.refuse_future(self, now: Moment) {
  if @on is some(day) and day > time.date(now) {
    fail error.bad_request("that date hasn't come yet, in UTC", code: "future_date")
  }
}

// The corrections that came after an entry, and amend it or an earlier one.
fn later_corrections(state: State, parcel: Str, entry: Int) -> List<Int> {
  amending = state.entries.all_by(it => it.by_amended).under(parcel).through((parcel, entry))
  var numbers = amending.keys().map(key => key.1).filter(number => number > entry).sorted()
  numbers.dedup()
  numbers
}

// The title after that entry. Every one that a search shows, or finds holdings in, comes from here.
fn title_to_show(state: State, parcel: Str, entry: Int, corrected: Bool) -> Title {
  // The titles between a completion's steps are saved only for a replay to start from.
  require state.entries.get((parcel, entry))?.act.steps_after() == 0

  // It's what a whole replay gives, of the history as it stood then, or if `corrected`, as it is
  // now.
  spec known = if corrected { state.last_entry(parcel) } else { entry }
  claim if is_replayed(state.entries, state.titles) {
    whole_replay.replays_to(history(state.entries, parcel, known), entry, result)
  }

  if not corrected { return state.saved_title(parcel, entry) }
  state.replay(parcel, state.acts(parcel), entry).title catch _ {
    panic("a correction is only entered if the whole history can be replayed")
  }
}

fn description_after(state: State, parcel: Str, entry: Int, corrected: Bool) -> Text {
  source = state.corrections_of(parcel, 1).last_where(number => corrected or number <= entry) else 1
  registration = state.entries.get((parcel, source))?.act.registers()
    else panic("that entry registers the parcel")
  registration.description
}

// `entry` is the last entry that the title takes in. Only the current title shows `notices`.
data TitleView is Json {
  id: Text,
  description: Text,
  entry: Int,
  owners: List<Holding>,
  charges: List<ChargeView>,
  later_corrections: List<Int>,
  notices: List<Notice>? = none,
}

// `number` is the entry that recorded it, and `burdens` says who holds the charged share.
data ChargeView { number: Int, lender: Text, amount: Int, share: Share, burdens: List<Holding> }

fn show_title(_: AnyRole, request: Request, parcel: Str, asked: Later<When>) -> TitleView {
  when = query.read(request, asked)
  now = Clock.now()
  when.refuse_future(now)
  database.read(request, state => {
    var view =
      title_view(state, parcel, error.found(when.last_entry(state, parcel)), when.corrected)
    if when.on is none {
      view.notices = state.live_notices(parcel, state.parcel(parcel).time(now))
    }

    view
  })
}

fn show_title_after(_: AnyRole, request: Request, parcel: Str, entry: Int) -> TitleView {
  query.refuse_any(request)
  database.read(request, state => {
    asked = error.found(state.entries.get((parcel, entry)))
    title_view(state, parcel, entry + asked.act.steps_after(), corrected: false)
  })
}

fn title_view(state: State, parcel: Str, entry: Int, corrected: Bool) -> TitleView {
  shown = title_to_show(state, parcel, entry, corrected)
  TitleView {
    id: parcel,
    description: description_after(state, parcel, entry, corrected),
    entry,
    owners: title.holdings(shown.owners),
    charges: charge_views(shown),
    later_corrections: later_corrections(state, parcel, entry),
  }
}

fn charge_views(shown: Title) -> List<ChargeView> {
  views = shown.charges.map((number, charge) => ChargeView {
    number,
    lender: charge.terms.lender,
    amount: charge.terms.amount,
    share: charge.terms.share,
    burdens: title.holdings(charge.burden),
  })

  views.sorted_by(view => view.number)
}

data EntryView is Json {
  number: Int,
  at: Moment,
  registrar: Text,
  act: Act,
  corrected_by: List<Int>,
}

fn list_entries(
  _: AnyRole,
  request: Request,
  parcel: Str,
  asked: Later<Wanted>,
) -> Page<EntryView> {
  wanted = query.read(request, asked)
  database.read(request, state => {
    _ = state.parcel(parcel)
    wanted.page(state.entries.all().under(parcel), ((_, number), entry) => EntryView {
      number,
      at: entry.at,
      registrar: entry.registrar,
      act: entry.act,
      corrected_by: state.corrections_of(parcel, number),
    })
  })
}

// `charges` has the numbers of those that burden this owner's share.
data HoldingView is Json { parcel: Text, share: Share, charges: List<Int> }

data HoldingsQuery is http.Query { when: Flat<When>, wanted: Flat<Wanted> }

fn list_holdings(
  _: AnyRole,
  request: Request,
  owner: Reference,
  asked: Later<HoldingsQuery>,
) -> Page<HoldingView> {
  search = query.read(request, asked)
  (when, wanted) = (search.when.value, search.wanted.value)
  when.refuse_future(Clock.now())
  database.read(request, state => {
    wanted.page(state.ever_held.all().under(owner), ((_, parcel), _) => {
      shown = title_to_show(state, parcel, try when.last_entry(state, parcel), when.corrected)
      share = try shown.owners.share_of(owner)
      charges = shown.charges.keys().filter(number => shown.charges[number].burden.units.has(owner))
      HoldingView { parcel, share, charges: charges.sorted() }
    })
  })
}
