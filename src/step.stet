// One change to a title, which is what an entry records.
import json { Json }
import ./names { Reference }
import ./settlement
import ./title { ChargeTerms, Move, Title }

pub type Step = transfer(Transfer) | charge(ChargeTerms) | release(Release)
pub Step is Json { tag = :member("type") }

// Several moves make one sale by joint owners, or divide a share. All of them are made, or none.
pub data Transfer { moves: Moves }

// With nobody on both sides, the order of the moves makes no difference to the result.
pub type Moves = List<Move>
  where 1 <= it.size <= 50 and it.all(move => it.all(other => move.from != other.to)),
    "must have 1 to 50 moves, with nobody both selling and buying"

// `charge` is the number of the entry that recorded the charge.
pub data Release { charge: Int }

pub fn Step.is_same_kind(self, other: Step) -> Bool {
  (self, other) is (:transfer(_), :transfer(_))
    | (:charge(_), :charge(_))
    | (:release(_), :release(_))
}

pub fn Step.buyers(self) -> List<Reference> {
  if self is :transfer(transfer) { transfer.moves.map(move => move.to) } else { [] }
}

pub spec fn Step.fits(self, title: Title) -> Bool {
  match self {
    :transfer(transfer) => not settlement.oversells(title, transfer.moves)
    :charge(terms) => title.holds(terms.owner, terms.share)
    :release(release) => title.charges.has(release.charge)
  }
}

// Whether the step, as the entry with that number, takes one title to the other.
pub spec fn Step.leads(self, before: Title, number: Int, after: Title) -> Bool {
  match self {
    :transfer(transfer) => after.follows_moves(before, transfer.moves)
    :charge(terms) => after.follows_charge(before, number, terms)
    :release(release) => after.follows_release(before, release.charge)
  }
}

pub spec fn Step.keeps_charges(self, before: Title, after: Title) -> Bool {
  every kept, charge in before.charges {
    (self is :release(release) and release.charge == kept)
      or after.charges.get(kept)?.terms == charge.terms
  }
}

// Returns the title that the step leads to as the entry with that number, or fails with a
// Misfit.
pub fn Step.applied_to(self, title: Title, number: Int) -> Title {
  require not title.charges.has(number)
  claim if succeeds { @leads(title, number, result) }
  claim if succeeds and self is :transfer(transfer) {
    settlement.is_settled(title, transfer.moves, result)
  }

  // Apart from the quotas, it's refused only if it doesn't fit the title.
  claim if fails { fails :title_too_large or not @fits(title) }

  // A charge stays, on the same terms, through every step but its own release.
  claim if succeeds { @keeps_charges(title, result) }

  // Only a transfer changes who owns what.
  claim if succeeds and self is not :transfer(_) { identical(result.owners, title.owners) }

  match self {
    :transfer(transfer) => transferred(title, transfer.moves)
    :charge(terms) => {
      charged = title.charging(number, terms)
      charged.check_size()
      charged
    }
    :release(release) => title.releasing(release.charge)
  }
}

fn transferred(title: Title, moves: Moves) -> Title {
  claim if succeeds { settlement.is_settled(title, moves, result) }
  claim if succeeds {
    result.follows_moves(title, moves) and result.keeps_charges_of(title)
  }

  claim if fails { fails :title_too_large or settlement.oversells(title, moves) }

  var next = copy title
  for done, move in moves {
    // The moves so far have been made, and nothing else has happened to the title.
    invariant next.follows_moves(title, moves[..done]) and next.keeps_charges_of(title)

    proof if not next.holds(move.from, move.share) {
      settlement.moves_settle(title, moves[..done], next)
      settlement.first_shortfall(title, moves[..done + 1], next)
    }

    next = next.moving(move)
    next.check_denominators()  // Or each move could add 300 digits to every number.
  }

  next.check_size()
  proof settlement.moves_settle(title, moves, next)
  next
}
