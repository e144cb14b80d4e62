// The algebra behind the claims in title.stet.
part of title

proof fn portion_moves_share(before: Title, after: Title, move: Move, portion: Share) {
  require before.is_portion(portion, move.from, move.share)
  require after.owners.is_after_passing(before.owners, move.from, move.to, portion)
  claim after.is_after_move(before, move)

  denominator = before.owners.denominator.value() * move.share.denominator.value()
  prove every owner: Text {
    after.owners.gives(owner, before.due(owner, move), denominator)
  } by {
    portion_gives_due(before, after.owners, move, portion, owner)
  }
}

proof fn portion_gives_due(title: Title, after: Split, move: Move, portion: Share, owner: Str) {
  require title.is_portion(portion, move.from, move.share)
  require after.is_after_passing(title.owners, move.from, move.to, portion)
  claim after.gives(
    owner,
    title.due(owner, move),
    title.owners.denominator.value() * move.share.denominator.value(),
  )

  by_portion = title.owners.due(owner, move.from, move.to, portion)
  prove by_portion * move.share.denominator.value()
    == title.due(owner, move) * portion.denominator.value()
  prove after.gives(
    owner,
    by_portion,
    title.owners.denominator.value() * portion.denominator.value(),
  )
}

proof fn stays_secured(
  before: Charge,
  after: Charge,
  land: Split,
  land_after: Split,
  move: Move,
  portion: Share,
) {
  require before.is_secured(land), after.follows(before, move, portion)
  require land_after.is_after_passing(land, move.from, move.to, portion)
  claim after.is_secured(land_after)

  split.passing_keeps_extent(before.burden, after.burden, before.terms.share)
  split.passing_stays_within(
    before.burden, after.burden, land, land_after, move.from, move.to, portion,
  )
}
