// What a conveyancer can ask to have done to a title.
import json { Json }
import ./step { Release, Step, Transfer }
import ./title { ChargeTerms }

pub type Dealing = transfer(Transfer) | charge(ChargeTerms) | release(Release)
pub Dealing is Json { tag = :member("type") }

// The one step that it is.
pub fn Dealing.as_step(self) -> Step {
  match self {
    :transfer(transfer) => :transfer(transfer)
    :charge(terms) => :charge(terms)
    :release(release) => :release(release)
  }
}

// The length of its JSON as the registry shows it, however it was sent.
pub fn Dealing.size(self) -> Size { json.encode(self).size }
