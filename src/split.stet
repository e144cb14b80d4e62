// A fraction of a parcel, split among owners. A parcel's ownership is one of these, and so is the
// land that each charge burdens.
import big { Nat }
import server/store
import ./share { Share, divide_exactly }

// Each owner has `units / denominator` of the parcel. With one denominator for all of them, adding
// up the shares is just adding up the units.
pub type Split { pub readonly denominator: Nat, pub readonly units: Map<Text, Nat> }
  where not @denominator.is_zero()

pub Split is store.Row
pub Split is Equal

pub spec fn Split.units_of(self, owner: Str) -> Int {
  if @units.get(owner) is some(units) { units.value() } else { 0 }
}

pub spec fn Split.total(self) -> Int { @units.entry_list().sum(entry => entry.value.value()) }

// Whether the two add up to the same fraction of the parcel.
pub spec fn Split.has_extent_of(self, other: Split) -> Bool {
  @total() * other.denominator.value() == other.total() * @denominator.value()
}

// Whether the owner has exactly that fraction of the parcel.
pub spec fn Split.gives(self, owner: Str, numerator: Int, denominator: Int) -> Bool {
  @units_of(owner) * denominator == numerator * @denominator.value()
}

// What an owner should have after `seller` passes a portion of their part to `buyer`, over the
// product of the two denominators. The seller loses just what the buyer gains, and everyone else
// has what they had.
pub spec fn Split.due(self, owner: Str, seller: Str, buyer: Str, portion: Share) -> Int {
  passed = @units_of(seller) * portion.numerator.value()
  lost = if owner == seller { passed } else { 0 }
  gained = if owner == buyer { passed } else { 0 }
  @units_of(owner) * portion.denominator.value() - lost + gained
}

pub spec fn Split.is_after_passing(
  self,
  before: Split,
  seller: Str,
  buyer: Str,
  portion: Share,
) -> Bool {
  denominator = before.denominator.value() * portion.denominator.value()
  every owner: Text {
    @gives(owner, before.due(owner, seller, buyer, portion), denominator)
  }
}

pub fn Split.new() -> Split {
  claim result.total() == 0

  Split { denominator: Nat.from_u64(1), units: Map() }
}

pub fn Split.share_of(self, owner: Str) -> Share? { Share.of(try @units.get(owner), @denominator) }

pub fn Split.is_whole(self) -> Bool {
  claim result == (@total() == @denominator.value())

  var total = Nat.zero()
  for _, units in @units { total = total.add(units) }
  total.compare(@denominator) == 0
}

// Returns the split with `share` added to the owner's part.
pub fn Split.adding(self, owner: Str, share: Share) -> Split {
  var next = @scaled(share.denominator)
  next.credit(owner, share.numerator.mul(@denominator))
  next.divided(next.common_factor())
}

// Returns the split after `seller` has passed a portion of their part to `buyer`. A portion of 1/2
// is half of what the seller has, and not half of the parcel.
pub fn Split.passing(self, seller: Str, buyer: Str, portion: Share) -> Split {
  claim result.has_extent_of(self)
  claim result.is_after_passing(self, seller, buyer, portion)

  held = @units.get(seller) else return self
  passed = held.mul(portion.numerator)
  var next = @scaled(portion.denominator)
  next.debit(seller, passed)
  next.credit(buyer, passed)
  prove next.has_extent_of(self)
  prove next.is_after_passing(self, seller, buyer, portion)

  factor = next.common_factor()
  reduced = next.divided(factor)
  proof division_keeps_passing(self, next, reduced, factor.value(), seller, buyer, portion)
  reduced
}

fn Split.credit(edit self, owner: Str, amount: Nat) {
  claim @denominator == old @denominator
  claim @total() == (old self).total() + amount.value()
  claim every other: Text {
    @units_of(other)
      == (old self).units_of(other) + (if other == owner { amount.value() } else { 0 })
  }

  @units[owner] = if @units.get(owner) is some(held) { held.add(amount) } else { amount }
}

fn Split.debit(edit self, owner: Str, amount: Nat) {
  proved require @units.has(owner) and amount.value() <= @units_of(owner)
  claim @denominator == old @denominator
  claim @total() == (old self).total() - amount.value()
  claim every other: Text {
    @units_of(other)
      == (old self).units_of(other) - (if other == owner { amount.value() } else { 0 })
  }

  left = @units[owner].checked_sub(amount) else panic("the owner has that much")
  if left.is_zero() { @units.swap_remove(owner) } else { @units[owner] = left }
}

// Whether this is `other`, with every number multiplied by `factor`.
spec fn Split.is_multiple(self, other: Split, factor: Int) -> Bool {
  @denominator.value() == other.denominator.value() * factor
    and @total() == other.total() * factor
    and every owner: Text { @units_of(owner) == other.units_of(owner) * factor }
}

fn Split.scaled(self, factor: Nat) -> Split {
  require not factor.is_zero()
  claim result.is_multiple(self, factor.value())
  claim every owner: Text { result.units.has(owner) == @units.has(owner) }

  var units = Map<Text, Nat>()
  for owner, held in @units { units[owner] = held.mul(factor) }
  Split { denominator: @denominator.mul(factor), units }
}

fn Split.divided(self, factor: Nat) -> Split {
  claim factor.value() > 0 and @is_multiple(result, factor.value())

  var units = Map<Text, Nat>()
  for owner, held in @units { units[owner] = divide_exactly(held, factor) }
  Split { denominator: divide_exactly(@denominator, factor), units }
}

// Dividing by this gives the lowest common denominator, so that numbers don't grow needlessly.
fn Split.common_factor(self) -> Nat {
  var factor = copy @denominator
  for _, units in @units { factor = factor.gcd(units) }
  factor
}

proof fn division_keeps_passing(
  before: Split,
  after: Split,
  reduced: Split,
  factor: Int,
  seller: Str,
  buyer: Str,
  portion: Share,
) {
  require factor > 0, after.is_multiple(reduced, factor)
  require after.has_extent_of(before), after.is_after_passing(before, seller, buyer, portion)
  claim reduced.has_extent_of(before)
  claim reduced.is_after_passing(before, seller, buyer, portion)

  denominator = before.denominator.value() * portion.denominator.value()
  prove every owner: Text {
    reduced.gives(owner, before.due(owner, seller, buyer, portion), denominator)
  } by {
    division_keeps_share(
      after,
      reduced,
      factor,
      owner,
      before.due(owner, seller, buyer, portion),
      denominator,
    )
  }
}

proof fn division_keeps_share(
  split: Split,
  reduced: Split,
  factor: Int,
  owner: Str,
  numerator: Int,
  denominator: Int,
) {
  require factor > 0, split.is_multiple(reduced, factor), split.gives(owner, numerator, denominator)
  claim reduced.gives(owner, numerator, denominator)
}
