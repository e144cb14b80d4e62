// A fraction of a parcel, split among owners. A parcel's ownership is one of these, and so is the
// land that each charge burdens.
part proofs/split

import big { Nat }
import server/store
import ./fraction { Fraction }
import ./share { Share, divide_exactly }

// Each owner has `units / denominator` of the parcel. With one denominator for all of them, adding
// up the shares is just adding up the units.
pub type Split { pub readonly denominator: Nat, pub readonly units: Map<Text, Nat> }
  where not @denominator.is_zero()

pub Split is store.Row
pub Split is Equal

pub spec fn Split.units_of(self, owner: Str) -> Int {
  if @units.get(owner) is some(units) { units.value() } else { 0 }
}

// The owner's fraction of the parcel.
pub spec fn Split.part(self, owner: Str) -> Fraction {
  Fraction { above: @units_of(owner), below: @denominator.value() }
}

pub spec fn Split.total(self) -> Int { @units.entry_list().sum(entry => entry.value.value()) }

// Whether the two add up to the same fraction of the parcel.
pub spec fn Split.has_extent_of(self, other: Split) -> Bool {
  @total() * other.denominator.value() == other.total() * @denominator.value()
}

pub spec fn Split.has_extent(self, share: Share) -> Bool {
  share.equals(@total(), @denominator.value())
}

// Whether nobody has more of the parcel here than in `other`.
pub spec fn Split.is_within(self, other: Split) -> Bool {
  every owner: Text { @is_within_for(owner, other) }
}

pub spec fn Split.is_within_for(self, owner: Str, other: Split) -> Bool {
  @units_of(owner) * other.denominator.value() <= other.units_of(owner) * @denominator.value()
}

// Whether the owner has exactly that fraction of the parcel.
pub spec fn Split.gives(self, owner: Str, numerator: Int, denominator: Int) -> Bool {
  @units_of(owner) * denominator == numerator * @denominator.value()
}

// What an owner should have after `seller` passes a portion of their part to `buyer`, over the
// product of the two denominators. The seller loses just what the buyer gains, and everyone else
// has what they had.
pub spec fn Split.due(self, owner: Str, seller: Str, buyer: Str, portion: Share) -> Int {
  passed = @units_of(seller) * portion.numerator.value()
  lost = if owner == seller { passed } else { 0 }
  gained = if owner == buyer { passed } else { 0 }
  @units_of(owner) * portion.denominator.value() - lost + gained
}

pub spec fn Split.is_after_passing(
  self,
  before: Split,
  seller: Str,
  buyer: Str,
  portion: Share,
) -> Bool {
  denominator = before.denominator.value() * portion.denominator.value()
  every owner: Text {
    @gives(owner, before.due(owner, seller, buyer, portion), denominator)
  }
}

pub fn Split.new() -> Split {
  claim result.total() == 0 and every owner: Text { result.units_of(owner) == 0 }

  Split { denominator: Nat.from_u64(1), units: Map() }
}

pub fn Split.sole(owner: Str, share: Share) -> Split {
  claim result.denominator == share.denominator and result.total() == share.numerator.value()
  claim every other: Text {
    result.units_of(other) == (if other == owner { share.numerator.value() } else { 0 })
  }

  var split = Split { denominator: share.denominator, units: Map() }
  split.credit(owner, share.numerator)
  split
}

pub fn Split.share_of(self, owner: Str) -> Share? { Share.of(try @units.get(owner), @denominator) }

pub fn Split.is_whole(self) -> Bool {
  claim result == (@total() == @denominator.value())

  @sum().compare(@denominator) == 0
}

pub fn Split.adds_up_to(self, share: Share) -> Bool {
  claim result == @has_extent(share)

  @sum().mul(share.denominator).compare(share.numerator.mul(@denominator)) == 0
}

fn Split.sum(self) -> Nat {
  claim result.value() == @total()

  var total = Nat.zero()
  for _, units in @units { total = total.add(units) }
  total
}

pub fn Split.fits_in(self, other: Split) -> Bool {
  claim if result { @is_within(other) }

  for owner, units in @units {
    held = other.units.get(owner) else return false
    if units.mul(other.denominator).compare(held.mul(@denominator)) > 0 { return false }
  }

  true
}

// Returns the split with `share` added to the owner's part.
pub fn Split.adding(self, owner: Str, share: Share) -> Split {
  claim every other: Text {
    result.part(other).equals(@part(other).plus(share.exact().only_if(other == owner)))
  }

  var next = @scaled(share.denominator)
  next.credit(owner, share.numerator.mul(@denominator))
  next.divided(next.common_factor())
}

// Returns the split after `seller` has passed a portion of their part to `buyer`. A portion of 1/2
// is half of what the seller has, and not half of the parcel.
pub fn Split.passing(self, seller: Str, buyer: Str, portion: Share) -> Split {
  claim result.has_extent_of(self)
  claim result.is_after_passing(self, seller, buyer, portion)

  held = @units.get(seller) else return self
  passed = held.mul(portion.numerator)
  var next = @scaled(portion.denominator)
  next.debit(seller, passed)
  next.credit(buyer, passed)
  prove next.has_extent_of(self)
  prove next.is_after_passing(self, seller, buyer, portion)

  factor = next.common_factor()
  reduced = next.divided(factor)
  proof division_keeps_passing(self, next, reduced, factor.value(), seller, buyer, portion)
  reduced
}

fn Split.credit(edit self, owner: Str, amount: Nat) {
  claim @denominator == old @denominator
  claim @total() == (old self).total() + amount.value()
  claim every other: Text {
    @units_of(other)
      == (old self).units_of(other) + (if other == owner { amount.value() } else { 0 })
  }

  @units[owner] = if @units.get(owner) is some(held) { held.add(amount) } else { amount }
}

fn Split.debit(edit self, owner: Str, amount: Nat) {
  proved require @units.has(owner) and amount.value() <= @units_of(owner)
  claim @denominator == old @denominator
  claim @total() == (old self).total() - amount.value()
  claim every other: Text {
    @units_of(other)
      == (old self).units_of(other) - (if other == owner { amount.value() } else { 0 })
  }

  left = @units[owner].checked_sub(amount) else panic("the owner has that much")
  if left.is_zero() { @units.swap_remove(owner) } else { @units[owner] = left }
}

// Whether this is `other`, with every number multiplied by `factor`.
spec fn Split.is_multiple(self, other: Split, factor: Int) -> Bool {
  @denominator.value() == other.denominator.value() * factor
    and @total() == other.total() * factor
    and every owner: Text { @units_of(owner) == other.units_of(owner) * factor }
}

fn Split.scaled(self, factor: Nat) -> Split {
  require not factor.is_zero()
  claim result.is_multiple(self, factor.value())
  claim every owner: Text { result.units.has(owner) == @units.has(owner) }

  var units = Map<Text, Nat>()
  for owner, held in @units { units[owner] = held.mul(factor) }
  Split { denominator: @denominator.mul(factor), units }
}

fn Split.divided(self, factor: Nat) -> Split {
  claim factor.value() > 0 and @is_multiple(result, factor.value())

  var units = Map<Text, Nat>()
  for owner, held in @units { units[owner] = divide_exactly(held, factor) }
  Split { denominator: divide_exactly(@denominator, factor), units }
}

// Dividing by this gives the lowest common denominator, so that numbers don't grow needlessly.
fn Split.common_factor(self) -> Nat {
  var factor = copy @denominator
  for _, units in @units { factor = factor.gcd(units) }
  factor
}
