// The inductions behind `resuming_is_replaying`.
part of whole_replay

proof fn is_unaffected(earlier: [Act], later: [Act], through: Int) {
  require amends_only_after(later, earlier.size), 0 <= through <= earlier.size
  decreases through
  claim identical(replayed(earlier + later, through), replayed(earlier, through))

  if through > 0 {
    is_unaffected(earlier, later, through - 1)
    later_amendment_wins(earlier, later, through)
    amendment_is_made(later, through)
  }
}

proof fn later_amendment_wins(earlier: [Act], later: [Act], entry: Int) {
  decreases later.size
  claim amendment_to(earlier + later, entry)
    == (amendment_to(later, entry) else amendment_to(earlier, entry))

  if later.size > 0 {
    later_amendment_wins(earlier, later[..later.size - 1], entry)
  }
}

proof fn amendment_is_made(acts: [Act], entry: Int) {
  decreases acts.size
  claim if amendment_to(acts, entry) is not none {
    not amends_only_after(acts, entry) and not amends_only_through(acts, entry - 1)
  }

  if acts.last() is some(last) {
    amendment_is_made(acts[..acts.size - 1], entry)
    if last is :correction(correction) { amendment_is_listed(correction.amendments, entry) }
  }
}

proof fn amendment_is_listed(amendments: [Amendment], entry: Int) {
  claim if last_to(amendments, entry) is not none {
    any amendment in amendments { amendment.entry() == entry }
  }
}

pub proof fn stays_unworkable(saved: Title?, start: Int, acts: [Act], entry: Int, through: Int) {
  require max(start, 1) <= entry <= through, resumed(saved, start, acts, entry) is none
  decreases through - entry
  claim resumed(saved, start, acts, through) is none

  if entry < through { stays_unworkable(saved, start, acts, entry, through - 1) }
}
