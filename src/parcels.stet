// The routes that put a parcel on the register, and show its title.
import error
import json { Json }
import server/http { Created, Reply, Request, Response, SignedIn }
import server/verbs { Verbs }
import ./access { AnyRole, Registrar }
import ./entry { Entry, Registration }
import ./names { Reference, Remark }
import ./priority { Notice }
import ./share { Share }
import ./state { database, Parcel, State }
import ./title { Holding, Title }

pub fn add_routes(edit router: http.Router<Text>) {
  router.write("POST /parcels", register)
  router.read("GET /parcels/:parcel", show)
}

data NewParcel is Json { id: Reference, description: Remark, owners: List<Holding> }
data Registered is Json { id: Text, entry: Int }

fn register(registrar: Registrar, request: Request, new: NewParcel) -> Response {
  first_title = request.compute(() => Title(new.owners) catch misfit { fail misfit.error(400) })
  database.write(request, registrar.by, (state, tx) => {
    if state.parcels.has(new.id) {
      fail error.conflict("that parcel is already registered", code: "already_registered")
    }

    state.parcels.insert(new.id, Parcel { description: new.description, changed_at: tx.now })
    entry = Entry {
      at: tx.now,
      registrar: tx.user_id,
      act: :registration(Registration { owners: new.owners }),
    }

    Created(Registered { id: new.id, entry: state.enter(new.id, entry, first_title) }).respond()
  })
}

// `entry` is the number of the last entry that the title takes in.
data TitleView is Json {
  id: Text,
  description: Text,
  entry: Int,
  owners: List<Holding>,
  charges: List<ChargeView>,
  notices: List<Notice>,
}

// `number` is the entry that recorded it, and `burdens` says who holds the charged share.
data ChargeView { number: Int, lender: Text, amount: Int, share: Share, burdens: List<Holding> }

fn charge_views(shown: Title) -> List<ChargeView> {
  views = shown.charges.map((number, charge) => ChargeView {
    number,
    lender: charge.terms.lender,
    amount: charge.terms.amount,
    share: charge.terms.share,
    burdens: title.holdings(charge.burden),
  })

  views.sorted_by(view => view.number)
}

fn show(_: AnyRole, request: Request, parcel: Str) -> TitleView {
  now = Clock.now()
  database.read(request, state => {
    found = state.parcel(parcel)
    current = state.title_after(parcel, found.last_entry)
    TitleView {
      id: parcel,
      description: found.description,
      entry: found.last_entry,
      owners: title.holdings(current.owners),
      charges: charge_views(current),
      notices: state.live_notices(parcel, found.time(now)),
    }
  })
}
