// Something that a conveyancer has lodged. A parcel's applications are numbered from 1, in the
// order that they were lodged.
import time
import server/store
import ./dealing { Dealing }
import ./names { Remark }

// Nothing in it ever changes, except that decisions are added, and that its dealing may be revised
// while it's pending.
pub data Application {
  conveyancer: Text,
  lodged_at: Moment,
  dealing: Dealing,
  kind: Kind = :ordinary,
  decisions: List<Decision> = [],
  last_revision: Int = 0,
  first_size: Size? = none,  // of the dealing that was lodged, once that has been replaced
}

// An application's revisions are numbered from 1. `was` is the dealing that this one replaced, and
// `new_size` is the size of the one that took its place.
pub data Revision { conveyancer: Text, at: Moment, was: Dealing, new_size: Size }

// A priority notice is an application too, whose `dealing` is the one that's intended. A protected
// application names the notice that it was lodged under.
pub type Kind = ordinary | protected(notice: Int) | notice(expires_at: Moment)

pub type Status = pending | recorded | rejected | withdrawn

// `entry` is the first entry that recording it made.
pub data Decision {
  status: Status,
  by: Text,
  at: Moment,
  reason: Remark? = none,
  entry: Int? = none,
}

pub fn Application.status(self) -> Status { @decisions.last()?.status else :pending }

pub fn Application.stands(self) -> Bool { @status() is :pending | :recorded }

// A decision is final, except that a recorded notice can still be ended early.
pub fn Application.may_become(self, status: Status) -> Bool {
  match status {
    :pending => false
    :recorded => @status() is :pending
    :rejected | :withdrawn => if @kind is :notice(_) { @stands() } else { @status() is :pending }
  }
}

// Releases alone harm no buyer, so they never wait, and a notice is recorded while it queues.
pub fn Application.can_be_blocked(self) -> Bool {
  @kind is not :notice(_) and not @dealing.only_releases()
}

pub fn Application.protected_by(self) -> Int? {
  if @kind is :protected(notice) { notice } else { none }
}

pub fn Application.expires_at(self) -> Moment? {
  if @kind is :notice(end) { end } else { none }
}

// The conveyancer and the UTC day whose quotas it counts against.
pub fn Application.quota_day(self) -> (Text, time.Date) { (@conveyancer, time.date(@lodged_at)) }

pub fn Revision.quota_day(self) -> (Text, time.Date) { (@conveyancer, time.date(@at)) }

// What lodging it took from that day's bytes, which no revision changes.
pub fn Application.lodged_size(self) -> Size { @first_size else @dealing.size() }

pub data ApplicationIndexes {
  by_status: store.Index<(Text, Moment)>,
  by_conveyancer: store.Index<(Text, Text, Moment)>,  // and then by status
  by_day: store.Index<(Text, time.Date)>,  // by conveyancer, with sizes, for their quotas

  // These have only the applications that stand, by parcel.
  by_expiry: store.Index<(Text, Moment)>,
  by_notice: store.Index<(Text, Int)>,
}

pub ApplicationIndexes is store.Indexes<(Text, Int), Application> {
  fn add_keys(edit self, key: (Text, Int), application: Application) {
    status = application.status().name
    @by_status.add((status, application.lodged_at))
    @by_conveyancer.add((application.conveyancer, status, application.lodged_at))
    @by_day.add_amount(application.quota_day(), application.lodged_size())
    if not application.stands() { return }

    match application.kind {
      :ordinary => {}
      :protected(notice) => @by_notice.add_unique((key.0, notice))  // A notice protects only one.
      :notice(expires_at) => @by_expiry.add((key.0, expires_at))
    }
  }
}

pub data RevisionIndexes { by_day: store.Index<(Text, time.Date)> }

pub RevisionIndexes is store.Indexes<(Text, Int, Int), Revision> {
  fn add_keys(edit self, _key: (Text, Int, Int), revision: Revision) {
    @by_day.add_amount(revision.quota_day(), revision.new_size)
  }
}
