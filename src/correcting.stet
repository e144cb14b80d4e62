// The route by which a registrar puts a mistake right, with a new entry.
import error
import json { Json }
import server/http { Created, Reply, Request, Response }
import server/verbs { Verbs }
import ./access { Registrar }
import ./entry { Correction, Entry }
import ./replay { Replay, splits_completion }
import ./state { database, State }

pub fn add_routes(edit router: http.Router<Text>) {
  // The server only goes on checking the token of a write that it may cancel.
  router.with(http.Options { time_limit: 10m, cancel_on_disconnect: true }, group => {
    group.write("POST /parcels/:parcel/corrections", correct)
  })
}

type Draft = ready(Replay) | refused(error.Error)
data Corrected is Json { id: Text, entry: Int }

// Replaying a long history is slow, so it's done before the change, while other writers go on. A
// refusal waits for the change too, so that a repeated request still gets its first response.
fn correct(
  registrar: Registrar,
  request: Request,
  parcel: Str,
  correction: Correction,
) -> Response {
  draft = database.read(request, state => draft_title(state, parcel, correction) catch e {
    Draft.refused(e)
  })

  database.write(request, registrar.by, (state, tx) => match draft {
    :refused(refusal) => fail refusal
    :ready(replay) => {
      check_amendments(state, parcel, correction)
      at = state.parcel(parcel).time(tx.now)
      entry = Entry { at, registrar: tx.user_id, act: :correction(correction) }
      Created(Corrected { id: parcel, entry: state.enter_replayed(parcel, entry, replay) })
        .respond()
    }
  })
}

fn check_amendments(state: State, parcel: Str, correction: Correction) {
  for amendment in correction.amendments {
    if not state.can_amend(parcel, amendment) {
      fail error.conflict(
        "entry {amendment.entry()} can't be amended in that way",
        code: "not_amendable",
      )
    }
  }
}

fn draft_title(state: State, parcel: Str, correction: Correction) -> Draft {
  number = state.parcel(parcel).last_entry + 1
  check_amendments(state, parcel, correction)
  var acts = state.acts(parcel)
  acts.push(:correction(correction))
  if splits_completion(acts) {
    fail error.conflict(
      "a completion's transfers and charges have to stand while any of its entries does",
      code: "completion_split",
    )
  }

  replay = state.replay(parcel, acts, number) catch e {
    fail error.conflict("entry {e.entry} would then fail: {e.misfit.message}", code: "{e.misfit}")
  }

  :ready(replay)
}
