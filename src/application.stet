// Something that a conveyancer has lodged. A parcel's applications are numbered from 1, in the
// order that they were lodged.
import time
import server/store
import ./dealing { Dealing }
import ./names { Remark }

// Nothing in it ever changes, except that decisions are added.
pub data Application {
  conveyancer: Text,
  lodged_at: Moment,
  dealing: Dealing,
  decisions: List<Decision> = [],
}

pub type Status = pending | recorded | rejected | withdrawn

// `entry` is the entry that recording it made.
pub data Decision {
  status: Status,
  by: Text,
  at: Moment,
  reason: Remark? = none,
  entry: Int? = none,
}

pub fn Application.status(self) -> Status { @decisions.last()?.status else :pending }

pub fn Application.may_become(self, status: Status) -> Bool {
  @status() is :pending and status is not :pending
}

pub data ApplicationIndexes {
  by_status: store.Index<(Text, Moment)>,
  by_conveyancer: store.Index<(Text, Text, Moment)>,  // and then by status
  by_day: store.Index<(Text, time.Date)>,             // by conveyancer, for their quota
}

pub ApplicationIndexes is store.Indexes<(Text, Int), Application> {
  fn add_keys(edit self, _key: (Text, Int), application: Application) {
    status = application.status().name
    @by_status.add((status, application.lodged_at))
    @by_conveyancer.add((application.conveyancer, status, application.lodged_at))
    @by_day.add((application.conveyancer, time.date(application.lodged_at)))
  }
}
