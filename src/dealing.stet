// What a conveyancer can ask to have done to a title.
import json { Json }
import ./step { Release, Step, Transfer }
import ./title { ChargeTerms }

pub type Dealing =
  | transfer(Transfer)
  | charge(ChargeTerms)
  | release(Release)
  | completion(Completion)

pub Dealing is Json { tag = :member("type") }

// Several steps, such as a purchase and its mortgage. They're entered in order, and all or none.
pub data Completion { steps: Steps }

pub type Steps = List<Step> where 2 <= it.size <= 20, "must have 2 to 20 steps"

// The one step that it is, unless it's a completion.
pub fn Dealing.as_step(self) -> Step? {
  match self {
    :transfer(transfer) => Step.transfer(transfer)
    :charge(terms) => Step.charge(terms)
    :release(release) => Step.release(release)
    :completion(_) => none
  }
}

// Recording it makes an entry for each of these.
pub fn Dealing.steps(self) -> List<Step> {
  match self {
    :transfer(transfer) => [:transfer(transfer)]
    :charge(terms) => [:charge(terms)]
    :release(release) => [:release(release)]
    :completion(completion) => completion.steps
  }
}

pub fn Dealing.is_same_type(self, other: Dealing) -> Bool {
  (self, other) is (:transfer(_), :transfer(_))
    | (:charge(_), :charge(_))
    | (:release(_), :release(_))
    | (:completion(_), :completion(_))
}

pub fn Dealing.only_releases(self) -> Bool {
  match self {
    :transfer(_) | :charge(_) => false
    :release(_) => true
    :completion(completion) => completion.steps.all(step => step is :release(_))
  }
}

// The steps that a notice is there to hold up.
pub fn Dealing.transfers_and_charges(self) -> List<Step> {
  claim result == @steps().filter(step => step is :transfer(_) | :charge(_))

  @steps().filter(step => step is not :release(_))
}

// How many shares it moves, in all. That's what the time to work out its titles depends on.
pub fn Dealing.move_count(self) -> Int {
  @steps().sum(step => if step is :transfer(transfer) { transfer.moves.size } else { 0 })
}

// The length of its JSON as the registry shows it, however it was sent.
pub fn Dealing.size(self) -> Size { json.encode(self).size }
