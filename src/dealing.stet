// What a conveyancer can ask to have done to a title.
import json { Json }
import ./title { Move, Title }

pub type Dealing = transfer(Transfer)
pub Dealing is Json { tag = :member("type") }

// Several moves make one sale by joint owners, or divide a share. All of them are made, or none.
pub data Transfer { moves: Moves }

// With nobody on both sides, the order of the moves makes no difference.
pub type Moves = List<Move>
  where 1 <= it.size <= 50 and it.all(move => it.all(other => move.from != other.to)),
    "must have 1 to 50 moves, with nobody both selling and buying"

// Returns the title that the dealing leads to, or fails with a Misfit.
pub fn Dealing.applied_to(self, title: Title) -> Title {
  match self {
    :transfer(transfer) => transferred(title, transfer.moves)
  }
}

fn transferred(title: Title, moves: [Move]) -> Title {
  var next = copy title
  for move in moves {
    next = next.moving(move)
    next.check_size()
  }

  next
}
