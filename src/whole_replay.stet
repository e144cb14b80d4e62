// What a title should be, by going through the whole history from its first entry. Claims compare
// the code's shorter replays with this, and nothing else uses it.
part proofs/whole_replay

import ./dealing { Dealing }
import ./entry { Act, Amendment, Registration }
import ./title { Title }

// The title after entry `through`, in the light of every correction in the history. It's none if
// an entry up to there can't be made.
pub spec fn replayed(history: [Act], through: Int) -> Title? {
  if through < 1 or through > history.size { return none }
  amendment = amendment_to(history, through)
  next_title(replayed(history, through - 1), through, history[through - 1], amendment)
}

// The same, from the title that was saved with entry `start`, and only the acts that came after it.
pub spec fn resumed(saved: Title?, start: Int, acts: [Act], through: Int) -> Title? {
  decreases max(through - start, 0)

  if through <= start { return saved }
  act = try acts.get(through - start - 1)
  next_title(resumed(saved, start, acts, through - 1), through, act, amendment_to(acts, through))
}

pub spec fn next_title(previous: Title?, number: Int, act: Act, amendment: Amendment?) -> Title? {
  if number == 1 {
    return match (amendment, act) {
      (some(:reregister(again)), _) => registered(again)
      (none, :registration(registration)) => registered(registration)
      else => none
    }
  }

  title = try previous
  if not (1 <= number <= Int.max_value()) { return none }
  match (amendment, act) {
    (some(:replace(replacement)), _) => dealt(title, number, replacement.dealing)
    (none, :recording(recording)) => dealt(title, number, recording.dealing)
    else => title  // It's struck out, or is a correction.
  }
}

// These two have claims of their own, which say what the titles are.
pub fn registered(registration: Registration) -> Title? {
  Title(registration.owners) catch _ { return none }
}

pub fn dealt(title: Title, number: Int, dealing: Dealing) -> Title? {
  dealing.applied_to(title, number) catch _ { return none }
}

// The latest amendment to an entry is the one that counts.
pub spec fn amendment_to(acts: [Act], entry: Int) -> Amendment? {
  last = try acts.last()
  earlier = amendment_to(acts[..acts.size - 1], entry)
  if last is :correction(correction) {
    last_to(correction.amendments, entry) else earlier
  } else {
    earlier
  }
}

pub spec fn last_to(amendments: [Amendment], entry: Int) -> Amendment? {
  last = try amendments.last()
  if last.entry() == entry { last } else { last_to(amendments[..amendments.size - 1], entry) }
}

pub spec fn amends_only_after(acts: [Act], entry: Int) -> Bool {
  every act in acts {
    if act is :correction(correction) {
      every amendment in correction.amendments { amendment.entry() > entry }
    }
  }
}

pub spec fn amends_only_through(acts: [Act], entry: Int) -> Bool {
  every act in acts {
    if act is :correction(correction) {
      every amendment in correction.amendments { amendment.entry() <= entry }
    }
  }
}

// Starting from a saved title gives what a whole replay would, if that title was right when it was
// saved, and no later correction reaches back to it.
pub proof fn resuming_is_replaying(earlier: [Act], later: [Act], through: Int) {
  require amends_only_through(earlier, earlier.size), amends_only_after(later, earlier.size)
  require earlier.size <= through <= earlier.size + later.size
  decreases through
  claim identical(
    resumed(replayed(earlier, earlier.size), earlier.size, later, through),
    replayed(earlier + later, through),
  )

  if through == earlier.size {
    is_unaffected(earlier, later, through)
  } else {
    resuming_is_replaying(earlier, later, through - 1)
    later_amendment_wins(earlier, later, through)
    amendment_is_made(earlier, through)
  }
}
