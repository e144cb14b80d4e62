// Something that a conveyancer has lodged. A parcel's applications are numbered from 1, in the
// order that they were lodged.
import time
import server/store
import ./dealing { Dealing }

pub data Application { conveyancer: Text, lodged_at: Moment, dealing: Dealing }

pub data ApplicationIndexes {
  by_time: store.Index<Moment>,
  by_conveyancer: store.Index<(Text, Moment)>,
  by_day: store.Index<(Text, time.Date)>,  // by conveyancer, for their quota
}

pub ApplicationIndexes is store.Indexes<(Text, Int), Application> {
  fn add_keys(edit self, _key: (Text, Int), application: Application) {
    @by_time.add(application.lodged_at)
    @by_conveyancer.add((application.conveyancer, application.lodged_at))
    @by_day.add((application.conveyancer, time.date(application.lodged_at)))
  }
}
