// What a whole transfer comes to for each person. It's worked out from the title before the
// transfer alone, and not a move at a time as the code does. None of this is built.
part proofs/settlement

import ./fraction { Fraction }
import ./share { Share }
import ./split { Split }
import ./title { Move, Title }

// Whether everyone has what they had, plus all that they bought, less all that they sold, and has
// taken on or shed each charge along with that land.
pub spec fn is_settled(before: Title, moves: [Move], after: Title) -> Bool {
  (every owner: Text {
    after.owners.part(owner).equals(before.owners.part(owner).plus(land_gained(moves, owner)))
  })
    and every number, charge in before.charges {
      after.charges.get(number) is some(now)
        and is_carried(charge.burden, before.owners, moves, now.burden)
    }
}

pub spec fn is_carried(burden: Split, land: Split, moves: [Move], after: Split) -> Bool {
  every owner: Text {
    after.part(owner).equals(burden.part(owner).plus(burden_gained(burden, land, moves, owner)))
  }
}

pub spec fn land_gained(moves: [Move], owner: Str) -> Fraction {
  last = moves.last() else return Fraction.zero()
  land_gained(moves[..moves.size - 1], owner).plus(net(last, owner, last.share.exact()))
}

pub spec fn burden_gained(burden: Split, land: Split, moves: [Move], owner: Str) -> Fraction {
  last = moves.last() else return Fraction.zero()
  burden_gained(burden, land, moves[..moves.size - 1], owner)
    .plus(net(last, owner, carried(burden, land, last)))
}

// If a quarter of the seller's land was charged, so is a quarter of each share that they sell.
pub spec fn carried(burden: Split, land: Split, move: Move) -> Fraction {
  move.share.exact().times(burden.part(move.from)).over(land.part(move.from))
}

// The buyer gains the amount, and the seller loses it.
pub spec fn net(move: Move, owner: Str, amount: Fraction) -> Fraction {
  amount.scaled((if owner == move.to { 1 } else { 0 }) - (if owner == move.from { 1 } else { 0 }))
}

// Whether the moves up to some point add up to more than a seller has.
pub spec fn oversells(before: Title, moves: [Move]) -> Bool {
  any at, move in moves {
    before.owners.part(move.from).plus(land_gained(moves[..at + 1], move.from)).above < 0
  }
}

pub proof fn moves_settle(before: Title, moves: [Move], after: Title) {
  require every move in moves {
    every other in moves { move.from != other.to }
  }

  require after.follows_moves(before, moves)
  claim is_settled(before, moves, after)

  settles_evenly(before, moves, after)
}
