// The routes that put a parcel on the register.
import error
import json { Json }
import server/http { Created, Reply, Request, Response }
import server/verbs { Verbs }
import ./access { Registrar }
import ./names { Reference, Remark }
import ./state { database, Parcel }

pub fn add_routes(edit router: http.Router<Text>) { router.write("POST /parcels", register) }

data NewParcel is Json { id: Reference, description: Remark }

fn register(registrar: Registrar, request: Request, new: NewParcel) -> Response {
  database.write(request, registrar.by, (state, _) => {
    if state.parcels.has(new.id) {
      fail error.conflict("that parcel is already registered", code: "already_registered")
    }

    state.parcels.insert(new.id, Parcel { description: new.description })
    Created(new).respond()
  })
}
