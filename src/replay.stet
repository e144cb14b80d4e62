// Works out a title as if each mistake had never been made, by going through the history again.
//
// A sale in the other direction wouldn't do. It would take its proportion of the charges on all
// that the wrong buyer owns, and leave some of the seller's behind.
import ./entry { Act, Amendment, Recording }
import ./step { Step }
import ./title { Misfit, Title }
import ./whole_replay {
  amendment_to, amends_only_after, step_in_force, resumes_one_more, resumes_to,
}

// With the amendments, that entry can't be made.
pub data Unworkable { entry: Int, misfit: Misfit }

// The `title` after entry `through`, and all that it was worked out from: the title that was
// `saved` with entry `start`, and the `acts` of the entries after that. Entry 0 has no title.
pub type Replay {
  pub readonly start: Int,
  pub readonly saved: Title?,
  pub readonly acts: List<Act>,
  pub readonly through: Int,
  pub readonly title: Title,
}
  claim 0 <= @start <= @through <= @start + @acts.size and amends_only_after(@acts, @start)
  claim (@saved is none) == (@start == 0)
  claim resumes_to(@saved, @start, @acts, @through, @title)

pub fn Replay.new(start: Int, take saved: Title?, take acts: List<Act>, through: Int) -> Replay {
  require 0 <= start <= through and 1 <= through <= start + acts.size
  require (saved is none) == (start == 0)
  proved require amends_only_after(acts, start)

  // Apart from the quotas, a later entry is refused only if it doesn't fit the title before it.
  claim if fails Unworkable { entry, misfit } and entry > 1 and misfit is not :title_too_large {
    start < entry <= through
      and step_in_force(acts[entry - start - 1], amendment_to(acts, entry)) is some(step)
      and any before: Title {
        resumes_to(saved, start, acts, entry - 1, before) and not step.fits(before)
      }
  }

  claim if succeeds {
    result.start == start
      and identical(result.saved, saved)
      and result.acts == acts
      and result.through == through
  }

  amendments = latest_amendments(acts)
  var title = if saved is some(sound) {
    copy sound
  } else {
    first_title(acts[0], amendments.get(1)) catch misfit { fail Unworkable { entry: 1, misfit } }
  }

  proof if start == 0 { resumes_one_more(saved, start, acts, 1, none, title) }
  for done in max(start, 1)..through {
    invariant resumes_to(saved, start, acts, done, title)

    number = done + 1
    spec previous = title
    if standing_step(acts[done - start], amendments.get(number)) is some(step) {
      title = step.applied_to(title, number) catch misfit {
        fail Unworkable { entry: number, misfit }
      }
    }

    proof resumes_one_more(saved, start, acts, number, previous, title)
  }

  Replay { start, saved, acts, through, title }
}

// Returns the last entry up to `through` whose saved title no later correction affects, or 0 if
// there's none. Starting there keeps a recent mistake quick to correct, however long the history
// is.
pub fn last_sound_entry(acts: [Act], through: Int) -> Int {
  require through <= acts.size
  claim result <= through and amends_only_after(acts[max(result, 0)..], result)

  var sound = through
  for at, act in reverse acts {
    invariant sound <= through and amends_only_after(acts[at..], sound)

    if at < sound { break }
    :correction(correction) = act else continue
    for amendment in correction.amendments { sound = min(sound, amendment.entry() - 1) }
  }

  sound
}

// Whether a parcel's whole history leaves one of a completion's transfers or charges struck out,
// while any of its entries stands.
pub fn splits_completion(acts: [Act]) -> Bool {
  claim result == not whole_replay.keeps_completions(acts)

  amendments = latest_amendments(acts)
  for at, act in acts {
    :recording(Recording { dealing, step: some(step), steps: some(steps), .. }) = act else continue
    if dealing is :release(_) or amendments.get(at + 1) is not some(:strike(_)) { continue }
    first = at + 2 - step
    for other in first..first + steps {
      if amendments.get(other) is not some(:strike(_)) { return true }
    }
  }

  false
}

// By the number of the entry that each amends.
fn latest_amendments(acts: [Act]) -> Map<Int, Amendment> {
  claim every entry: Int { result.get(entry) == amendment_to(acts, entry) }

  var latest = Map<Int, Amendment>()
  for done, act in acts {
    invariant every entry: Int { latest.get(entry) == amendment_to(acts[..done], entry) }

    :correction(correction) = act else continue
    for made, amendment in correction.amendments {
      invariant every entry: Int {
        latest.get(entry)
          == (whole_replay.last_to(correction.amendments[..made], entry)
            else amendment_to(acts[..done], entry))
      }

      latest[amendment.entry()] = amendment
    }
  }

  latest
}

fn first_title(act: Act, amendment: Amendment?) -> Title {
  match (amendment, act) {
    (some(:reregister(registration)), _) | (none, :registration(registration)) =>
      Title(registration.owners)
    else => panic("a history begins with a registration, which can only be made again")
  }
}

// Returns none if the entry is struck out, or is a correction.
fn standing_step(act: Act, amendment: Amendment?) -> Step? {
  match (amendment, act) {
    (some(:replace(replacement)), _) =>
      replacement.dealing.as_step() else panic("a completion never replaces an entry")
    (none, :recording(recording)) => recording.dealing
    else => none
  }
}
