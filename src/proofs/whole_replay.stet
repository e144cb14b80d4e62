// The inductions behind `resuming_is_replaying`.
part of whole_replay

pub proof fn equal_title_replays(history: [Act], through: Int, title: Title?, other: Title?) {
  require replays_to(history, through, title), other == title
  claim replays_to(history, through, other)

  if through >= 1 {
    (act, amendment) = (history[through - 1], amendment_to(history, through))
    prove every previous: Title? {
      if entry_leads(previous, through, act, amendment, title) {
        entry_leads(previous, through, act, amendment, other)
      }
    }
  }
}

pub proof fn resumes_one_more(
  saved: Title?,
  start: Int,
  acts: [Act],
  number: Int,
  previous: Title?,
  title: Title,
) {
  require start < number <= start + acts.size, resumes_to(saved, start, acts, number - 1, previous)
  require makes(previous, number, acts[number - start - 1], amendment_to(acts, number), title)
  claim resumes_to(saved, start, acts, number, title)
}

proof fn is_unaffected(earlier: [Act], later: [Act], through: Int, title: Title?) {
  require amends_only_after(later, earlier.size), 0 <= through <= earlier.size
  require replays_to(earlier, through, title)
  decreases through
  claim replays_to(earlier + later, through, title)

  if through > 0 {
    later_amendment_wins(earlier, later, through)
    amendment_is_made(later, through)
    prove every previous: Title? {
      if replays_to(earlier, through - 1, previous) {
        replays_to(earlier + later, through - 1, previous)
      }
    } by {
      is_unaffected(earlier, later, through - 1, previous)
    }
  }
}

proof fn later_amendment_wins(earlier: [Act], later: [Act], entry: Int) {
  decreases later.size
  claim amendment_to(earlier + later, entry)
    == (amendment_to(later, entry) else amendment_to(earlier, entry))

  if later.size > 0 {
    later_amendment_wins(earlier, later[..later.size - 1], entry)
  }
}

proof fn amendment_is_made(acts: [Act], entry: Int) {
  decreases acts.size
  claim if amendment_to(acts, entry) is not none {
    not amends_only_after(acts, entry) and not amends_only_through(acts, entry - 1)
  }

  if acts.last() is some(last) { amendment_is_made(acts[..acts.size - 1], entry) }
}
