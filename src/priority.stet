// Which priority notices hold an application up. Notices queue in the order that they were lodged.
// They share the numbers of a parcel's applications, so a tie in time can't arise.
import json { Json }

// A notice that hasn't been rejected or withdrawn.
pub data Notice is Json { number: Int, expires_at: Moment }

// Returns the notices that block application `number`. While the notice that protects it is live,
// it takes that notice's place in the queue.
pub fn blockers(notices: [Notice], number: Int, protected_by: Int?, now: Moment) -> List<Notice> {
  // Only a notice that's live, and was lodged before it, holds anything up.
  claim every notice in result {
    notices.has(notice) and now < notice.expires_at and notice.number < number
  }

  // It never passes such a notice, unless its own notice is that one or an earlier one, and is
  // live.
  claim every notice in notices {
    if now < notice.expires_at and notice.number < number {
      result.has(notice) != any own in notices {
        protected_by == own.number and now < own.expires_at and own.number <= notice.number
      }
    }
  }

  live = notices.filter(notice => now < notice.expires_at)
  place = if protected_by is some(own) and live.any(notice => notice.number == own) {
    min(own, number)
  } else {
    number
  }

  live.filter(notice => notice.number < place)
}

// While a notice is live, a buyer who relies on it can't be overtaken by anything that came later,
// whatever later notice that may have.
pub proof fn latecomers_wait(
  notices: [Notice],
  mine: Notice,
  later: Int,
  their_notice: Int?,
  now: Moment,
) {
  require notices.has(mine), now < mine.expires_at, mine.number < later
  require if their_notice is some(theirs) { mine.number < theirs }
  claim not blockers(notices, later, their_notice, now).is_empty()
}

// Notices never deadlock, since the first live one's transaction is free to go.
pub proof fn first_notice_proceeds(notices: [Notice], first: Notice, number: Int, now: Moment) {
  require notices.has(first), now < first.expires_at
  require every notice in notices { notice.expires_at <= now or first.number <= notice.number }
  claim blockers(notices, number, first.number, now).is_empty()
}
