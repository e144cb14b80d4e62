// A line in a parcel's history.
import json { Json }
import server/store
import ./dealing { Dealing }
import ./names { Reference, Remark }
import ./step { Step }
import ./title { Holding }

// Entries are numbered from 1 in each parcel.
pub data Entry { at: Moment, registrar: Text, act: Act }

pub type Act = registration(Registration) | recording(Recording) | correction(Correction)
pub Act is Json { tag = :member("type") }

pub data Registration { description: Remark, owners: List<Holding> }

// `dealing` is one Step, and never a whole completion. It's saved and shown under that name, which
// is older than completions.
//
// `step` and `steps` are numbers, which only a completion's entries have. `step` is this one's
// place, counting from 1, and `steps` is the total.
pub data Recording { application: Int, dealing: Step, step: Int? = none, steps: Int? = none }

// The recording of the step at that position, among all of an application's.
pub fn Recording.of(application: Int, steps: [Step], at: Int) -> Recording {
  whole = Recording { application, dealing: steps[at] }
  if steps.size == 1 { whole } else { Recording { ..whole, step: at + 1, steps: steps.size } }
}

// How many of the same completion's entries come before this one, and how many after.
pub fn Act.steps_before(self) -> Int {
  if self is :recording(recording) and recording.step is some(step) { step - 1 } else { 0 }
}

pub fn Act.steps_after(self) -> Int {
  :recording(Recording { step: some(step), steps: some(steps), .. }) = self else return 0
  steps - step
}

// Says how earlier entries should have read. They stay in the history as they were.
pub data Correction is Json { reason: Remark, amendments: Amendments }

pub type Amendments = List<Amendment>
  where 1 <= it.size <= 100 and it.all(one => it.count(other => other.entry() == one.entry()) == 1),
    "must have 1 to 100 amendments, each to a different entry"

pub type Amendment = strike(Strike) | replace(Replacement) | reregister(Registration)
pub Amendment is Json { tag = :member("type") }

pub data Strike { entry: Int }

// `dealing` is read as any Dealing, so that a completion gets `not_amendable` and not 400. One
// that's saved is always a single step.
pub data Replacement { entry: Int, dealing: Dealing }

// The number of the entry that it amends.
pub fn Amendment.entry(self) -> Int {
  match self {
    :strike(strike) => strike.entry
    :replace(replacement) => replacement.entry
    :reregister(_) => 1
  }
}

// Whether it can amend an entry with that act. A correction is never amended itself, but a later
// one can amend the same entries again.
pub fn Amendment.suits(self, act: Act) -> Bool {
  match (self, act) {
    (:strike(_), :recording(_)) | (:reregister(_), :registration(_)) => true
    (:replace(replacement), :recording(recording)) =>
      replacement.dealing.as_step() is some(step) and step.is_same_kind(recording.dealing)
    else => false
  }
}

fn Amendment.new_owners(self) -> List<Reference> {
  match self {
    :strike(_) => []
    :replace(replacement) => replacement.dealing.steps().flat_map(step => step.buyers())
    :reregister(registration) => registration.owners.map(holding => holding.owner)
  }
}

// The registration that it makes, or makes again.
pub fn Act.registers(self) -> Registration? {
  match self {
    :registration(registration) => registration
    :recording(_) => none
    :correction(correction) => {
      :reregister(registration) =
        correction.amendments.first_where(it => it.entry() == 1) else return none
      registration
    }
  }
}

// Everyone to whom it gives a share.
pub fn Act.new_owners(self) -> List<Reference> {
  match self {
    :registration(registration) => registration.owners.map(holding => holding.owner)
    :recording(recording) => recording.dealing.buyers()
    :correction(correction) => correction.amendments.flat_map(amendment => amendment.new_owners())
  }
}

pub data EntryIndexes {
  by_time: store.Index<(Text, Moment)>,
  by_amended: store.Index<(Text, Int)>,  // corrections, by the key of each entry that they amend
}

pub EntryIndexes is store.Indexes<(Text, Int), Entry> {
  fn add_keys(edit self, key: (Text, Int), entry: Entry) {
    @by_time.add((key.0, entry.at))
    if entry.act is :correction(correction) {
      for amendment in correction.amendments { @by_amended.add((key.0, amendment.entry())) }
    }
  }
}
