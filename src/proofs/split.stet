// The algebra behind the claims in split.stet.
part of split

proof fn division_keeps_passing(
  before: Split,
  after: Split,
  reduced: Split,
  factor: Int,
  seller: Str,
  buyer: Str,
  portion: Share,
) {
  require factor > 0, after.is_multiple(reduced, factor)
  require after.has_extent_of(before), after.is_after_passing(before, seller, buyer, portion)
  claim reduced.has_extent_of(before)
  claim reduced.is_after_passing(before, seller, buyer, portion)

  denominator = before.denominator.value() * portion.denominator.value()
  prove every owner: Text {
    reduced.gives(owner, before.due(owner, seller, buyer, portion), denominator)
  } by {
    division_keeps_share(
      after,
      reduced,
      factor,
      owner,
      before.due(owner, seller, buyer, portion),
      denominator,
    )
  }
}

proof fn division_keeps_share(
  split: Split,
  reduced: Split,
  factor: Int,
  owner: Str,
  numerator: Int,
  denominator: Int,
) {
  require factor > 0, split.is_multiple(reduced, factor), split.gives(owner, numerator, denominator)
  claim reduced.gives(owner, numerator, denominator)
}

pub proof fn passing_keeps_extent(before: Split, after: Split, share: Share) {
  require before.has_extent(share), after.has_extent_of(before)
  claim after.has_extent(share)
}

// If the same portion of a burden and of its land is passed, the burden is still within the land.
pub proof fn passing_stays_within(
  burden: Split,
  burden_after: Split,
  land: Split,
  land_after: Split,
  seller: Str,
  buyer: Str,
  portion: Share,
) {
  require burden.is_within(land)
  require burden_after.is_after_passing(burden, seller, buyer, portion)
  require land_after.is_after_passing(land, seller, buyer, portion)
  claim burden_after.is_within(land_after)

  prove every owner: Text { burden_after.is_within_for(owner, land_after) } by {
    dues_stay_within(burden, land, owner, seller, buyer, portion)
    order_is_kept(
      burden.due(owner, seller, buyer, portion),
      burden.denominator.value() * portion.denominator.value(),
      land.due(owner, seller, buyer, portion),
      land.denominator.value() * portion.denominator.value(),
      burden_after.units_of(owner),
      burden_after.denominator.value(),
      land_after.units_of(owner),
      land_after.denominator.value(),
    )
  }
}

proof fn dues_stay_within(
  burden: Split,
  land: Split,
  owner: Str,
  seller: Str,
  buyer: Str,
  portion: Share,
) {
  require burden.is_within_for(owner, land), burden.is_within_for(seller, land)
  claim burden.due(owner, seller, buyer, portion)
      * (land.denominator.value() * portion.denominator.value())
    <= land.due(owner, seller, buyer, portion)
      * (burden.denominator.value() * portion.denominator.value())

  (burden_size, land_size) = (burden.denominator.value(), land.denominator.value())
  (passed, whole) = (portion.numerator.value(), portion.denominator.value())
  owner_room = land.units_of(owner) * burden_size - burden.units_of(owner) * land_size
  seller_room = land.units_of(seller) * burden_size - burden.units_of(seller) * land_size
  room = land.due(owner, seller, buyer, portion) * burden_size
    - burden.due(owner, seller, buyer, portion) * land_size
  prove room
    == owner_room * whole
      - (if owner == seller { seller_room * passed } else { 0 })
      + (if owner == buyer { seller_room * passed } else { 0 })
  prove room >= 0
}

// If a/b <= c/d, and e/f and g/h are other ways to write those two, then e/f <= g/h.
proof fn order_is_kept(a: Int, b: Int, c: Int, d: Int, e: Int, f: Int, g: Int, h: Int) {
  require b > 0, d > 0, f > 0, h > 0
  require a * d <= c * b, e * b == a * f, g * d == c * h
  claim e * h <= g * f
}
