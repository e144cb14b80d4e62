// What a conveyancer can ask to have done to a title. A dealing is all that one application asks
// for, which is a single Step, or a completion of several.
import error
import json { Json }
import ./step { Release, Step, Transfer }
import ./title { ChargeTerms }

pub type Dealing =
  | transfer(Transfer)
  | charge(ChargeTerms)
  | release(Release)
  | completion(Completion)

pub Dealing is Json { tag = :member("type") }

// Several steps, such as a purchase and its mortgage. They're entered in order, and all or none.
pub data Completion { steps: Steps }

pub type Steps = List<Step> where 2 <= it.size <= 20, "must have 2 to 20 steps"

// The one step that it is, unless it's a completion.
pub fn Dealing.as_step(self) -> Step? {
  match self {
    :transfer(transfer) => Step.transfer(transfer)
    :charge(terms) => Step.charge(terms)
    :release(release) => Step.release(release)
    :completion(_) => none
  }
}

// Recording it makes an entry for each of these.
pub fn Dealing.steps(self) -> List<Step> {
  match self {
    :transfer(transfer) => [:transfer(transfer)]
    :charge(terms) => [:charge(terms)]
    :release(release) => [:release(release)]
    :completion(completion) => completion.steps
  }
}

pub fn Dealing.is_same_type(self, other: Dealing) -> Bool {
  (self, other) is (:transfer(_), :transfer(_))
    | (:charge(_), :charge(_))
    | (:release(_), :release(_))
    | (:completion(_), :completion(_))
}

pub fn Dealing.only_releases(self) -> Bool {
  match self {
    :transfer(_) | :charge(_) => false
    :release(_) => true
    :completion(completion) => completion.steps.all(step => step is :release(_))
  }
}

// The steps that a notice is there to hold up.
pub fn Dealing.transfers_and_charges(self) -> List<Step> {
  claim result == @steps().filter(step => step is :transfer(_) | :charge(_))

  @steps().filter(step => step is not :release(_))
}

// Whether a notice for this dealing protects the other. Anyone's release may be recorded ahead of a
// notice, so the other may leave out any of its releases.
pub fn Dealing.covers(self, other: Dealing) -> Bool {
  claim result == leaves_out_releases(@steps(), other.steps())

  // A notice reserves no other transfer or charge than it named, and always protects its own
  // dealing.
  claim if result { other.transfers_and_charges() == @transfers_and_charges() }
  claim if other == self { result }

  (notified, wanted) = (@steps(), other.steps())
  var found = 0
  for at, step in notified {
    invariant leaves_out_releases(notified, wanted)
      == leaves_out_releases(notified[at..], wanted[found..])

    if wanted.get(found) == step {
      proof first_release_may_go(notified[at + 1..], wanted[found..])
      found += 1
    } else if step is not :release(_) {
      return false
    }
  }

  found == wanted.size
}

// Whether `part` is `whole` with any of its releases left out, and its other steps in the same
// order.
pub spec fn leaves_out_releases(whole: [Step], part: [Step]) -> Bool {
  claim if part == whole { result }
  claim if result {
    part.filter(step => step is :transfer(_) | :charge(_))
      == whole.filter(step => step is :transfer(_) | :charge(_))
  }

  first = whole.first() else return part.is_empty()
  (part.first() == first and leaves_out_releases(whole[1..], part[1..]))
    or (first is :release(_) and leaves_out_releases(whole[1..], part))
}

// So it does no harm to match a release with the first one that's the same.
proof fn first_release_may_go(whole: [Step], part: [Step]) {
  claim if part.first() is some(:release(_)) and leaves_out_releases(whole, part) {
    leaves_out_releases(whole, part[1..])
  }

  if not whole.is_empty() { first_release_may_go(whole[1..], part) }
}

// The refusal of the step at that position, which only a completion has to name.
pub fn Dealing.refusal_at(self, at: Int, take refusal: error.Error) -> error.Error {
  if self is :completion(_) { error.with_field(refusal, "dealing.steps[{at}]") } else { refusal }
}

// How many shares it moves, in all. That's what the time to work out its titles depends on.
pub fn Dealing.move_count(self) -> Int {
  @steps().sum(step => if step is :transfer(transfer) { transfer.moves.size } else { 0 })
}

// The length of its JSON as the registry shows it, however it was sent.
pub fn Dealing.size(self) -> Size { json.encode(self).size }
