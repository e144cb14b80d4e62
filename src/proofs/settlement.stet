// The induction behind `moves_settle`. It rests on the fact that selling doesn't change what
// fraction of the seller's land is charged.
part of settlement

// Whether the same fraction of the owner's land is burdened as at first, if they have any left.
spec fn is_as_dense(burden: Split, land: Split, now: Split, land_now: Split, owner: Str) -> Bool {
  now.part(owner).times(land.part(owner)).equals(burden.part(owner).times(land_now.part(owner)))
    and (land.units_of(owner) > 0 or land_now.units_of(owner) == 0)
}

spec fn buys(moves: [Move], owner: Str) -> Bool {
  any move in moves { move.to == owner }
}

spec fn is_even(burden: Split, land: Split, moves: [Move], now: Split, land_now: Split) -> Bool {
  is_carried(burden, land, moves, now) and every owner: Text {
    buys(moves, owner) or is_as_dense(burden, land, now, land_now, owner)
  }
}

spec fn is_settled_evenly(before: Title, moves: [Move], after: Title) -> Bool {
  (every owner: Text {
    after.owners.part(owner).equals(before.owners.part(owner).plus(land_gained(moves, owner)))
  })
    and every number, charge in before.charges {
      after.charges.get(number) is some(now)
        and is_even(charge.burden, before.owners, moves, now.burden, after.owners)
    }
}

proof fn settles_evenly(before: Title, moves: [Move], after: Title) {
  require every move in moves {
    every other in moves { move.from != other.to }
  }

  require after.follows_moves(before, moves)
  decreases moves.size
  claim is_settled_evenly(before, moves, after)

  if moves.last() is some(last) {
    earlier = moves[..moves.size - 1]
    prove every previous: Title {
      if previous.follows_moves(before, earlier) and after.follows_move(previous, last) {
        is_settled_evenly(before, moves, after)
      }
    } by {
      settles_evenly(before, earlier, previous)
      prove every portion: Share {
        if previous.is_portion(portion, last.from, last.share)
            and after.is_after_passing(previous, last, portion) {
          is_settled_evenly(before, moves, after)
        }
      } by {
        last_move_settles(before, moves, previous, portion, after)
      }
    }
  }
}

proof fn last_move_settles(
  before: Title,
  moves: [Move],
  previous: Title,
  portion: Share,
  after: Title,
) {
  require moves.size > 0

  spec last = moves[moves.size - 1]
  spec earlier = moves[..moves.size - 1]

  require not buys(moves, last.from), is_settled_evenly(before, earlier, previous)
  require after.is_after_move(previous, last), previous.is_portion(portion, last.from, last.share)
  require after.is_after_passing(previous, last, portion)

  claim is_settled_evenly(before, moves, after)

  prove every owner: Text {
    after.owners.part(owner).equals(before.owners.part(owner).plus(land_gained(moves, owner)))
  } by {
    move_adds_net(previous, last, after, owner)
    adds_a_step(
      before.owners.part(owner),
      land_gained(earlier, owner),
      previous.owners.part(owner),
      net(last, owner, last.share.exact()),
      after.owners.part(owner),
    )
  }

  prove every number, charge in before.charges {
    after.charges.get(number) is some(now)
      and is_even(charge.burden, before.owners, moves, now.burden, after.owners)
  } by {
    stays_even(
      charge.burden,
      before.owners,
      moves,
      previous.charges[number].burden,
      previous.owners,
      portion,
      after.charges[number].burden,
      after.owners,
    )
  }
}

proof fn move_adds_net(before: Title, move: Move, after: Title, owner: Str) {
  require after.is_after_move(before, move)
  claim after.owners.part(owner)
    .equals(before.owners.part(owner).plus(net(move, owner, move.share.exact())))
}

proof fn stays_even(
  burden: Split,
  land: Split,
  moves: [Move],
  now: Split,
  land_now: Split,
  portion: Share,
  next: Split,
  land_next: Split,
) {
  require moves.size > 0

  spec last = moves[moves.size - 1]
  spec earlier = moves[..moves.size - 1]

  require not buys(moves, last.from), is_even(burden, land, earlier, now, land_now)
  require portion.exact().times(land_now.part(last.from)).equals(last.share.exact())
  require next.is_after_passing(now, last.from, last.to, portion)
  require land_next.is_after_passing(land_now, last.from, last.to, portion)

  claim is_even(burden, land, moves, next, land_next)

  prove is_as_dense(burden, land, now, land_now, last.from)
  carries_its_portion(
    burden.part(last.from),
    land.part(last.from),
    now.part(last.from),
    land_now.part(last.from),
    portion.exact(),
    last.share.exact(),
  )
  prove every owner: Text {
    next.part(owner).equals(burden.part(owner).plus(burden_gained(burden, land, moves, owner)))
  } by {
    passing_adds_net(now, last, portion, carried(burden, land, last), next, owner)
    adds_a_step(
      burden.part(owner),
      burden_gained(burden, land, earlier, owner),
      now.part(owner),
      net(last, owner, carried(burden, land, last)),
      next.part(owner),
    )
  }

  prove every owner: Text {
    if not buys(moves, owner) { is_as_dense(burden, land, next, land_next, owner) }
  } by {
    kept = Fraction {
      above: portion.denominator.value()
        - (if owner == last.from { portion.numerator.value() } else { 0 }),
      below: portion.denominator.value(),
    }

    keeps_the_rest(now, last, portion, next, owner, kept)
    keeps_the_rest(land_now, last, portion, land_next, owner, kept)
    stays_as_dense(
      burden.part(owner),
      land.part(owner),
      now.part(owner),
      land_now.part(owner),
      kept,
      next.part(owner),
      land_next.part(owner),
    )
  }
}

proof fn keeps_the_rest(
  now: Split,
  move: Move,
  portion: Share,
  next: Split,
  owner: Str,
  kept: Fraction,
) {
  require owner != move.to, next.is_after_passing(now, move.from, move.to, portion)
  require kept.above
      == portion.denominator.value()
        - (if owner == move.from { portion.numerator.value() } else { 0 }),
    kept.below == portion.denominator.value()
  claim next.part(owner).equals(now.part(owner).times(kept))
}

proof fn passing_adds_net(
  now: Split,
  move: Move,
  portion: Share,
  amount: Fraction,
  next: Split,
  owner: Str,
) {
  require next.is_after_passing(now, move.from, move.to, portion)
  require amount.equals(portion.exact().times(now.part(move.from)))
  claim next.part(owner).equals(now.part(owner).plus(net(move, owner, amount)))

  passed = portion.exact().times(now.part(move.from))
  prove next.gives(owner, now.due(owner, move.from, move.to, portion), passed.below)
  prove next.part(owner).equals(now.part(owner).plus(net(move, owner, passed)))
  adds_the_same(
    now.part(owner),
    net(move, owner, passed),
    net(move, owner, amount),
    next.part(owner),
  )
}

proof fn adds_the_same(start: Fraction, one: Fraction, other: Fraction, sum: Fraction) {
  require sum.equals(start.plus(one)), one.equals(other)
  claim sum.equals(start.plus(other))
}

proof fn adds_a_step(
  start: Fraction,
  so_far: Fraction,
  now: Fraction,
  step: Fraction,
  next: Fraction,
) {
  require now.equals(start.plus(so_far)), next.equals(now.plus(step))
  claim next.equals(start.plus(so_far.plus(step)))
}

proof fn carries_its_portion(
  burden: Fraction,
  land: Fraction,
  now: Fraction,
  land_now: Fraction,
  portion: Fraction,
  share: Fraction,
) {
  require now.times(land).equals(burden.times(land_now)), portion.times(land_now).equals(share)
  require share.above > 0, land.above > 0 or land_now.above == 0
  claim share.times(burden).over(land).equals(portion.times(now))
}

proof fn stays_as_dense(
  burden: Fraction,
  land: Fraction,
  now: Fraction,
  land_now: Fraction,
  kept: Fraction,
  next: Fraction,
  land_next: Fraction,
) {
  require now.times(land).equals(burden.times(land_now))
  require next.equals(now.times(kept)), land_next.equals(land_now.times(kept))
  claim next.times(land).equals(burden.times(land_next))
  claim if land_now.above == 0 { land_next.above == 0 }

  is_transitive(next.times(land), now.times(land).times(kept), burden.times(land_now).times(kept))
  is_transitive(next.times(land), burden.times(land_now).times(kept), burden.times(land_next))
}

proof fn is_transitive(one: Fraction, middle: Fraction, other: Fraction) {
  require one.equals(middle), middle.equals(other)
  claim one.equals(other)
}

pub proof fn first_shortfall(before: Title, moves: [Move], previous: Title) {
  require moves.size > 0

  spec last = moves[moves.size - 1]

  require is_settled(before, moves[..moves.size - 1], previous),
    not previous.holds(last.from, last.share),
    last.from != last.to

  claim before.owners.part(last.from).plus(land_gained(moves, last.from)).above < 0

  left = previous.owners.part(last.from).plus(net(last, last.from, last.share.exact()))
  adds_a_step(
    before.owners.part(last.from),
    land_gained(moves[..moves.size - 1], last.from),
    previous.owners.part(last.from),
    net(last, last.from, last.share.exact()),
    left,
  )
  prove left.above < 0
}
