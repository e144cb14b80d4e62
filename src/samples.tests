// Short ways for tests to write the register's values.
import ./dealing { Dealing, Moves, Transfer }
import ./names { Reference }
import ./share { Share }
import ./title { Holding, Move, Title }

pub fn reference(text: Str) -> Reference { Reference.of(text) else panic("that's a reference") }
pub fn fraction(text: Str) -> Share { Share.read(text) else panic("that's a share") }

pub fn holding(owner: Str, share: Str) -> Holding {
  Holding { owner: reference(owner), share: fraction(share) }
}

pub fn move(from: Str, to: Str, share: Str) -> Move {
  Move { from: reference(from), to: reference(to), share: fraction(share) }
}

pub fn transfer(moves: [Move]) -> Dealing {
  :transfer(Transfer { moves: Moves.of(copy moves) else panic("that's a transfer") })
}

pub fn sale(from: Str, to: Str, share: Str) -> Dealing { transfer([move(from, to, share)]) }

// Ann and Bo each own half.
pub fn halves() -> Title { Title([holding("ann", "1/2"), holding("bo", "1/2")]) }
