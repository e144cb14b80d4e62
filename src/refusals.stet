// The refusals that more than one route gives.
import error
import time
import ./application { Application }
import ./dealing { Dealing }
import ./entry { Recording }
import ./state { State }

const max_bytes_in_a_day = 5_000_000  // of one conveyancer's dealings

// To a conveyancer, someone else's application is as if it didn't exist.
pub fn lodged_by(state: State, parcel: Str, number: Int, conveyancer: Str) -> Application {
  application = state.application(parcel, number)
  if application.conveyancer != conveyancer { fail error.not_found() }
  application
}

pub fn already_decided(application: Application) -> error.Error {
  error.conflict("it's already {application.status()}", code: "already_decided")
}

pub fn check_room(state: State, day: (Text, time.Date), dealing: Dealing) {
  if state.bytes_used(day) + dealing.size() > max_bytes_in_a_day {
    fail error.conflict(
      "that would take your dealings past {max_bytes_in_a_day} bytes today",
      code: "too_many_bytes",
    )
  }
}

// Until an entry has taken a number, it could still go to anyone's charge. Whether a charge is in
// force is left until its release is recorded.
pub fn check_releases(state: State, parcel: Str, dealing: Dealing) {
  for at, step in dealing.steps() {
    :release(release) = step else continue
    act = state.entries.get((parcel, release.charge))?.act
    if act is not some(:recording(Recording { dealing: :charge(_), .. })) {
      refusal =
        error.conflict("no charge has been recorded with that number", code: "no_such_charge")
      fail dealing.refusal_at(at, refusal)
    }
  }
}
