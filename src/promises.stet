// What's proved of the stored data as a whole. It reads the rows themselves, and none of the
// indexes or helpers that the routes use. None of this is built.
part of state

// When the application with that number expires, if it's a live notice.
pub spec fn State.live_until(self, parcel_id: Str, number: Int, now: Moment) -> Moment? {
  application = try @applications.row((parcel_id, number))
  :notice(expires_at) = application.kind else return none
  is_ended = application.decisions.last()?.status is some(:rejected | :withdrawn)
  if now < expires_at and not is_ended { expires_at } else { none }
}

// Whether a notice holds up an application. It does if it's live and came first, and the
// application is a pending transfer or charge, unless that was lodged under a live notice which is
// this one or an earlier one.
pub spec fn State.holds_up(self, parcel_id: Str, notice: Int, number: Int, now: Moment) -> Bool {
  application = @applications.row((parcel_id, number)) else return false
  is_protected = application.kind is :protected(own)
    and own <= notice
    and @live_until(parcel_id, own, now) is not none

  @live_until(parcel_id, notice, now) is not none
    and notice < number
    and application.decisions.last()?.status is none | some(:pending)
    and application.kind is not :notice(_)
    and application.dealing is :transfer(_) | :charge(_)
    and not is_protected
}
