// The route that puts a parcel on the register.
import error
import json { Json }
import server/http { Created, Reply, Request, Response }
import server/verbs { Verbs }
import ./access { Registrar }
import ./entry { Act, Entry, Registration }
import ./names { Reference, Remark }
import ./replay { Replay }
import ./state { database, Parcel }
import ./title { Holding }

pub fn add_routes(edit router: http.Router<Text>) { router.write("POST /parcels", register) }

data NewParcel is Json { id: Reference, description: Remark, owners: List<Holding> }
data Registered is Json { id: Text, entry: Int }

fn register(registrar: Registrar, request: Request, new: NewParcel) -> Response {
  registration = Registration { description: new.description, owners: new.owners }
  first = request.compute(() => Replay(0, none, [Act.registration(registration)], 1) catch e {
    fail e.misfit.error(400)
  })

  database.write(request, registrar.by, (state, tx) => {
    if state.parcels.has(new.id) {
      fail error.conflict("that parcel is already registered", code: "already_registered")
    }

    state.parcels.insert(new.id, Parcel { changed_at: tx.now })
    entry = Entry { at: tx.now, registrar: tx.user_id, act: :registration(registration) }
    Created(Registered { id: new.id, entry: state.enter_replayed(new.id, entry, first) }).respond()
  })
}
