// Short ways for tests to write the register's values.
import ./dealing { Completion, Dealing, Steps }
import ./names { Reference }
import ./share { Share }
import ./step { Moves, Release, Step, Transfer }
import ./title { ChargeTerms, Holding, Move, Title }

pub fn reference(text: Str) -> Reference { Reference.of(text) else panic("that's a reference") }
pub fn fraction(text: Str) -> Share { Share.read(text) else panic("that's a share") }

pub fn holding(owner: Str, share: Str) -> Holding {
  Holding { owner: reference(owner), share: fraction(share) }
}

pub fn move(from: Str, to: Str, share: Str) -> Move {
  Move { from: reference(from), to: reference(to), share: fraction(share) }
}

pub fn transfer(moves: [Move]) -> Step {
  :transfer(Transfer { moves: Moves.of(copy moves) else panic("that's a transfer") })
}

pub fn sale(from: Str, to: Str, share: Str) -> Step { transfer([move(from, to, share)]) }

// It's 3,125 bytes, so 1,600 of them are a day's quota.
pub fn big() -> Step {
  transfer(List.filled(24, move("a".repeat(47), "b".repeat(47), "1/50")))
}

pub fn charge(owner: Str, share: Str) -> Step {
  :charge(ChargeTerms {
    owner: reference(owner),
    share: fraction(share),
    lender: "bank",
    amount: 500,
  })
}

pub fn release(number: Int) -> Step { :release(Release { charge: number }) }

// The dealing that's just that step.
pub fn alone(step: Step) -> Dealing {
  match step {
    :transfer(moves) => :transfer(moves)
    :charge(terms) => :charge(terms)
    :release(ended) => :release(ended)
  }
}

pub fn completion(steps: [Step]) -> Dealing {
  :completion(Completion { steps: Steps.of(copy steps) else panic("that's a completion") })
}

// Ann and Bo each own half.
pub fn halves() -> Title { Title([holding("ann", "1/2"), holding("bo", "1/2")]) }
