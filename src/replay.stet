// Works out a title as if each mistake had never been made, by going through the history again.
//
// A sale in the other direction wouldn't do. It would take its proportion of the charges on all
// that the wrong buyer owns, and leave some of the seller's behind.
import ./dealing { Dealing }
import ./entry { Act, Amendment }
import ./title { Misfit, Title }

// With the amendments, that entry can't be made.
pub data Unworkable { entry: Int, misfit: Misfit }

// Returns the title after entry `through`, in the light of every correction in `acts`, which is a
// parcel's whole history. `saved_title` gives the title that was saved with an entry.
pub fn corrected_title(acts: [Act], through: Int, saved_title: fn(Int) -> Title) -> Title {
  require 1 <= through <= acts.size

  amendments = latest_amendments(acts)
  start = last_sound_entry(acts, through)
  var title = if start > 0 {
    saved_title(start)
  } else {
    first_title(acts[0], amendments.get(1)) catch misfit { fail Unworkable { entry: 1, misfit } }
  }

  for number in max(start, 1) + 1..=through {
    dealing = standing_dealing(acts[number - 1], amendments.get(number)) else continue
    title = dealing.applied_to(title, number) catch misfit {
      fail Unworkable { entry: number, misfit }
    }
  }

  title
}

// Returns the last entry up to `through` whose saved title no later correction affects, or 0 if
// there's none. Starting there keeps a recent mistake quick to correct, however long the history
// is.
fn last_sound_entry(acts: [Act], through: Int) -> Int {
  var sound = through
  for at, act in reverse acts {
    if at < sound { break }
    :correction(correction) = act else continue
    for amendment in correction.amendments { sound = min(sound, amendment.entry() - 1) }
  }

  sound
}

// By the number of the entry that each amends.
fn latest_amendments(acts: [Act]) -> Map<Int, Amendment> {
  var latest = Map<Int, Amendment>()
  for act in acts {
    :correction(correction) = act else continue
    for amendment in correction.amendments { latest[amendment.entry()] = amendment }
  }

  latest
}

fn first_title(act: Act, amendment: Amendment?) -> Title {
  match (amendment, act) {
    (some(:reregister(registration)), _) | (none, :registration(registration)) =>
      Title(registration.owners)
    else => panic("a history begins with a registration, which can only be made again")
  }
}

// Returns none if the entry is struck out, or is a correction.
fn standing_dealing(act: Act, amendment: Amendment?) -> Dealing? {
  match (amendment, act) {
    (some(:replace(replacement)), _) => replacement.dealing
    (none, :recording(recording)) => recording.dealing
    else => none
  }
}
