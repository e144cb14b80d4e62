import ./entry { Amendments, Correction, Recording, Registration, Replacement, Strike }
import ./samples { charge, halves, holding, release, sale }
import ./title { Holding, holdings }

fn registration(take owners: List<Holding>) -> Registration {
  Registration { description: "A mill", owners }
}

// Ann and Bo each own half, and the steps are entries 2 and up.
fn history(steps: [Step]) -> List<Act> {
  first: List<Act> = [:registration(registration([holding("ann", "1/2"), holding("bo", "1/2")]))]
  first + steps.map(step => Act.recording(Recording { application: 0, dealing: step }))
}

fn correction(take amendments: Amendments) -> Act {
  :correction(Correction { reason: "A slip", amendments })
}

fn strike(entry: Int) -> Amendment { :strike(Strike { entry }) }

fn swap_in(entry: Int, step: Step) -> Amendment {
  :replace(Replacement { entry, dealing: samples.alone(step) })
}

// The title as of the last entry. Each saved title is worked out from the history up to that point.
fn latest(acts: [Act]) -> Title {
  var saved: List<Title> = [halves()]
  for number in 2..=acts.size {
    next = if acts[number - 1] is :recording(recording) {
      recording.dealing.applied_to(saved[number - 2], number)
    } else {
      start = last_sound_entry(acts[..number], number - 1)
      Replay(start, saved.get(start - 1), copy acts[start..number], number).title
    }

    saved.push(next)
  }

  saved[acts.size - 1]
}

fn after(steps: [Step], take amendments: Amendments) -> Title {
  latest(history(steps) + [correction(amendments)])
}

test "striking out a sale leaves none of its charges on the wrong buyer" {
  title = after([charge("ann", "1/2"), sale("ann", "bo", "1/2")], [strike(3)])
  expect holdings(title.owners) == [holding("ann", "1/2"), holding("bo", "1/2")]
  expect holdings(title.charges[2].burden) == [holding("ann", "1/2")]
}

test "a charge that was wrongly released follows the sales that came after" {
  title = after([charge("ann", "1/2"), release(2), sale("ann", "cy", "1/2")], [strike(3)])
  expect holdings(title.charges[2].burden) == [holding("cy", "1/2")]
}

test "an entry that a later one depends on is amended only together with it" {
  steps = [sale("ann", "cy", "1/2"), charge("cy", "1/2")]
  expect after(steps, [strike(2)]) fails Unworkable { entry: 3, misfit: :share_not_held }

  title = after(steps, [swap_in(2, sale("ann", "di", "1/2")), swap_in(3, charge("di", "1/2"))])
  expect holdings(title.charges[3].burden) == [holding("di", "1/2")]
}

test "the first owners can be corrected, but still add up to one" {
  steps = [sale("ann", "cy", "1/3")]
  thirds = registration([holding("ann", "1/3"), holding("bo", "2/3")])
  expect holdings(after(steps, [:reregister(thirds)]).owners)
    == [holding("bo", "2/3"), holding("cy", "1/3")]
  expect after(steps, [:reregister(registration([holding("ann", "1/3")]))]) fails Unworkable {
    entry: 1,
    misfit: :shares_not_one,
  }
}

test "the latest amendment to an entry is the one that counts" {
  sold = sale("ann", "cy", "1/2")
  acts = history([sold]) + [correction([strike(2)]), correction([swap_in(2, sold)])]
  expect latest(acts) == latest(history([sold]))
  expect Amendments.of([strike(2), swap_in(2, sold)]) is none
}

test "a replay doesn't start from a title that an earlier correction has outdated" {
  acts = history([sale("ann", "cy", "1/4"), sale("bo", "di", "1/4")])
    + [correction([strike(2)]), correction([strike(3)])]
  expect last_sound_entry(acts[..4], 3) == 1 and last_sound_entry(acts, 5) == 5
  expect latest(acts) == halves()
}
