// The route that puts a parcel on the register.
import error
import json { Json }
import server/http { Created, Reply, Request, Response }
import server/verbs { Verbs }
import ./access { Registrar }
import ./entry { Entry, Registration }
import ./names { Reference, Remark }
import ./priority
import ./state { database, Parcel }
import ./title { Holding, Title }

pub fn add_routes(edit router: http.Router<Text>) { router.write("POST /parcels", register) }

data NewParcel is Json { id: Reference, description: Remark, owners: List<Holding> }
data Registered is Json { id: Text, entry: Int }

fn register(registrar: Registrar, request: Request, new: NewParcel) -> Response {
  first_title = request.compute(() => Title(new.owners) catch misfit { fail misfit.error(400) })
  database.write(request, registrar.by, (state, tx) => {
    if state.parcels.has(new.id) {
      fail error.conflict("that parcel is already registered", code: "already_registered")
    }

    state.parcels.insert(new.id, Parcel { changed_at: tx.now })
    entry = Entry {
      at: tx.now,
      registrar: tx.user_id,
      act: :registration(Registration { description: new.description, owners: new.owners }),
    }

    Created(Registered { id: new.id, entry: state.enter(new.id, entry, first_title) }).respond()
  })
}
