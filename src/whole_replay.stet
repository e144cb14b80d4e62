// What a title should be, by going through the whole history from its first entry. It rests on what
// each step should do, and calls none of the code that does it. None of this is built.
part proofs/whole_replay

import ./entry { Act, Amendment, Recording }
import ./step { Step }
import ./title { Title, is_as_listed }

// Whether that's the title after entry `through`, in the light of every correction in the history.
// There's none before entry 1.
pub spec fn replays_to(history: [Act], through: Int, title: Title?) -> Bool {
  decreases max(through, 0)

  if through < 1 { return title is none }
  act = history.get(through - 1) else return false
  any previous: Title? {
    replays_to(history, through - 1, previous)
      and entry_leads(previous, through, act, amendment_to(history, through), title)
  }
}

// The same, from the title that was saved with entry `start`, and only the acts that came after it.
pub spec fn resumes_to(
  saved: Title?,
  start: Int,
  acts: [Act],
  through: Int,
  title: Title?,
) -> Bool {
  decreases max(through - start, 0)

  if through <= start { return title == saved }
  act = acts.get(through - start - 1) else return false
  any previous: Title? {
    resumes_to(saved, start, acts, through - 1, previous)
      and entry_leads(previous, through, act, amendment_to(acts, through), title)
  }
}

// Whether the entry with that number, whatever its act, takes `previous` to `title`. It makes no
// difference what order a title keeps its owners and charges in, so `==` will do.
pub spec fn entry_leads(
  previous: Title?,
  number: Int,
  act: Act,
  amendment: Amendment?,
  title: Title?,
) -> Bool {
  opaque
  any made: Title {
    title == made and makes(previous, number, act, amendment, made)
  }
}

pub spec fn makes(
  previous: Title?,
  number: Int,
  act: Act,
  amendment: Amendment?,
  title: Title,
) -> Bool {
  if number == 1 {
    return match (amendment, act) {
      (some(:reregister(registration)), _) | (none, :registration(registration)) =>
        is_as_listed(title.owners, registration.owners) and title.charges.is_empty()
      else => false
    }
  }

  before = previous else return false
  step = step_in_force(act, amendment) else return identical(title, before)
  step.leads(before, number, title)
}

// It's none if the entry is struck out, or is a correction.
pub spec fn step_in_force(act: Act, amendment: Amendment?) -> Step? {
  if amendment is some(:replace(replacement)) { return replacement.dealing.as_step() }
  if amendment is none and act is :recording(recording) { recording.dealing } else { none }
}

// The latest amendment to an entry is the one that counts.
pub spec fn amendment_to(acts: [Act], entry: Int) -> Amendment? {
  last = try acts.last()
  earlier = amendment_to(acts[..acts.size - 1], entry)
  if last is :correction(correction) {
    last_to(correction.amendments, entry) else earlier
  } else {
    earlier
  }
}

pub spec fn last_to(amendments: [Amendment], entry: Int) -> Amendment? {
  last = try amendments.last()
  if last.entry() == entry { last } else { last_to(amendments[..amendments.size - 1], entry) }
}

// Whether all of a completion's transfers and charges stand, whenever any of its entries does.
pub spec fn keeps_completions(history: [Act]) -> Bool {
  every at, act in history {
    if act is :recording(Recording {
      dealing: :transfer(_) | :charge(_),
      step: some(step),
      steps: some(steps),
      ..,
    }) {
      first = at + 2 - step
      every other in first..first + steps {
        if not is_struck(history, other) { not is_struck(history, at + 1) }
      }
    }
  }
}

pub spec fn is_struck(history: [Act], entry: Int) -> Bool {
  amendment_to(history, entry) is some(:strike(_))
}

pub spec fn amends_only_after(acts: [Act], entry: Int) -> Bool {
  every act in acts {
    if act is :correction(correction) {
      every amendment in correction.amendments { amendment.entry() > entry }
    }
  }
}

pub spec fn amends_only_through(acts: [Act], entry: Int) -> Bool {
  every act in acts {
    if act is :correction(correction) {
      every amendment in correction.amendments { amendment.entry() <= entry }
    }
  }
}

// Starting from a saved title gives what a whole replay would, if that title was right when it was
// saved, and no later correction reaches back to it.
pub proof fn resuming_is_replaying(
  earlier: [Act],
  saved: Title?,
  later: [Act],
  through: Int,
  title: Title?,
) {
  require replays_to(earlier, earlier.size, saved)
  require amends_only_through(earlier, earlier.size), amends_only_after(later, earlier.size)
  require earlier.size <= through, resumes_to(saved, earlier.size, later, through, title)
  decreases through
  claim replays_to(earlier + later, through, title)

  if through == earlier.size {
    equal_title_replays(earlier, through, saved, title)
    is_unaffected(earlier, later, through, title)
  } else {
    later_amendment_wins(earlier, later, through)
    amendment_is_made(earlier, through)
    prove every previous: Title? {
      if resumes_to(saved, earlier.size, later, through - 1, previous) {
        replays_to(earlier + later, through - 1, previous)
      }
    } by {
      resuming_is_replaying(earlier, saved, later, through - 1, previous)
    }
  }
}
