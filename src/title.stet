// Who owns a parcel at one point in its history, and what charges burden it.
// Only this module can make or change a Title.
part proofs/title

import error
import json { Json }
import ./fraction { Fraction }
import ./names { Reference }
import ./share { Share }
import ./split { Split }

// These quotas bound the work of one request. A title that would pass one is refused, and never
// rounded. A denominator of this many bits has at most `share.max_digits` digits, so any holding
// can be named in a request.
const max_denominator_bits = 996
const max_parts = 2_000  // holdings and burdens together
const max_charges = 100

pub data Holding is Json { owner: Reference, share: Share }

// `share` is a fraction of the whole parcel, and not of what the seller has.
pub data Move is Json { from: Reference, to: Reference, share: Share }

// In the currency's smallest unit. The limit keeps it exact for a client that reads JSON as floats.
pub type Amount = Int where 1 <= it <= 999_999_999_999_999

// A debt to `lender`, secured on that share of the parcel, which `owner` holds when it's recorded.
pub data ChargeTerms { owner: Reference, share: Share, lender: Reference, amount: Amount }

// `burden` says who holds the charged share now.
pub data Charge { terms: ChargeTerms, burden: Split }

// Why a title can't be made, or can't take a change.
pub table Misfit  | message: Literal {
  shares_not_one  | "the shares have to add up to exactly one"
  share_not_held  | "the owner doesn't hold that much of the parcel"
  no_such_charge  | "no charge in force has that number"
  title_too_large | "the title would have too many owners or charges, or too fine a share"
}

pub fn Misfit.error(self, status: u16) -> error.Error {
  error.new(status, "{@message}", code: "{self}")
}

// A charge's key is the number of the entry that recorded it.
pub type Title { pub readonly owners: Split, pub readonly charges: Map<Int, Charge> }
  // The shares add up to exactly one.
  claim @owners.total() == @owners.denominator.value()
  claim every _, charge in @charges { charge.is_secured(@owners) }

pub Title is Equal

// Whether the charge burdens exactly the share that it was secured on, and more of nobody's land
// than they own.
pub spec fn Charge.is_secured(self, owners: Split) -> Bool {
  @burden.has_extent(@terms.share) and @burden.is_within(owners)
}

// A title is saved as this, and is checked as it's read back.
pub data SavedTitle { owners: Split, charges: Map<Int, Charge> }

pub Title is StandIn {
  fn stand_in(self) -> SavedTitle { SavedTitle { owners: @owners, charges: @charges } }

  fn from_stand_in(take saved: SavedTitle) -> Title? {
    if not saved.owners.is_whole() { return none }
    for _, charge in saved.charges {
      if not charge.burden.adds_up_to(charge.terms.share) { return none }
      if not charge.burden.fits_in(saved.owners) { return none }
    }

    Title { owners: saved.owners, charges: saved.charges }
  }
}

// The sum of the shares that are listed for an owner.
pub spec fn listed_share(holdings: [Holding], owner: Str) -> Fraction {
  last = holdings.last() else return Fraction.zero()
  listed_share(holdings[..holdings.size - 1], owner)
    .plus(last.share.exact().only_if(owner == last.owner))
}

// Whether everyone has just what's listed for them.
pub spec fn is_as_listed(owners: Split, holdings: [Holding]) -> Bool {
  every owner: Text { owners.part(owner).equals(listed_share(holdings, owner)) }
}

pub fn Title.new(holdings: [Holding]) -> Title {
  claim if succeeds {
    is_as_listed(result.owners, holdings) and result.charges.is_empty()
  }

  var owners = Split()
  for done, holding in holdings {
    invariant is_as_listed(owners, holdings[..done])

    owners = owners.adding(holding.owner, holding.share)
    if is_too_fine(owners) or owners.units.size > max_parts { fail Misfit.title_too_large }
  }

  if not owners.is_whole() { fail Misfit.shares_not_one }
  Title { owners, charges: Map() }
}

pub spec fn Title.holds(self, owner: Str, share: Share) -> Bool {
  share.numerator.value() * @owners.denominator.value()
    <= share.denominator.value() * @owners.units_of(owner)
}

// Whether the seller has `move.share` less than they had, the buyer has that much more, and
// everyone else has the same.
pub spec fn Title.is_after_move(self, before: Title, move: Move) -> Bool {
  denominator = before.owners.denominator.value() * move.share.denominator.value()
  every owner: Text { @owners.gives(owner, before.due(owner, move), denominator) }
}

pub spec fn Title.due(self, owner: Str, move: Move) -> Int {
  moved = move.share.numerator.value() * @owners.denominator.value()
  lost = if owner == move.from { moved } else { 0 }
  gained = if owner == move.to { moved } else { 0 }
  @owners.units_of(owner) * move.share.denominator.value() - lost + gained
}

// Whether it has the same charges as `before`, on the same terms.
pub spec fn Title.keeps_charges_of(self, before: Title) -> Bool {
  every number: Int {
    @charges.get(number)?.terms == before.charges.get(number)?.terms
  }
}

// Whether that portion of the seller's land, and the same portion of each burden on it, has gone to
// the buyer.
pub spec fn Title.is_after_passing(self, before: Title, move: Move, portion: Share) -> Bool {
  @owners.is_after_passing(before.owners, move.from, move.to, portion)
    and every number, charge in before.charges {
      @charges.get(number) is some(after)
        and after.burden.is_after_passing(charge.burden, move.from, move.to, portion)
    }
}

// Whether just that move has been made, and has taken its proportion of each charge with it.
pub spec fn Title.follows_move(self, before: Title, move: Move) -> Bool {
  before.holds(move.from, move.share)
    and @is_after_move(before, move)
    and @keeps_charges_of(before)
    and any portion: Share {
      before.is_portion(portion, move.from, move.share) and @is_after_passing(before, move, portion)
    }
}

// Whether each of the moves has been made in turn, and nothing else.
pub spec fn Title.follows_moves(self, before: Title, moves: [Move]) -> Bool {
  last = moves.last() else return identical(self, before)
  any previous: Title {
    previous.follows_moves(before, moves[..moves.size - 1]) and @follows_move(previous, last)
  }
}

// Returns the title after one owner passes a share to another. Each charge goes with it in
// proportion, so whoever buys a third of a holding takes on a third of what burdens that holding.
pub fn Title.moving(self, move: Move) -> Title {
  claim succeeds == @holds(move.from, move.share)
  claim if succeeds { result.follows_move(self, move) }

  portion = @portion_of_holding(move.from, move.share) else fail Misfit.share_not_held
  next = @passing(move, portion)
  proof portion_moves_share(self, next, move, portion)
  next
}

fn Title.passing(self, move: Move, portion: Share) -> Title {
  claim result.keeps_charges_of(self)
  claim result.is_after_passing(self, move, portion)

  owners = @owners.passing(move.from, move.to, portion)
  var charges = Map<Int, Charge>()
  for number, charge in @charges {
    invariant every done: Int {
      charges.has(done) == (@charges.has(done) and not _rest.has(done))
    }

    invariant every done, after in charges {
      after.is_secured(owners)
        and @charges.get(done) is some(before)
        and after.follows(before, move, portion)
    }

    charges[number] = charge.passing(move, portion)
    proof stays_secured(charge, charges[number], @owners, owners, move, portion)
  }

  Title { owners, charges }
}

fn Charge.passing(self, move: Move, portion: Share) -> Charge {
  claim result.follows(self, move, portion)

  Charge { terms: @terms, burden: @burden.passing(move.from, move.to, portion) }
}

spec fn Charge.follows(self, before: Charge, move: Move, portion: Share) -> Bool {
  @terms == before.terms
    and @burden.has_extent_of(before.burden)
    and @burden.is_after_passing(before.burden, move.from, move.to, portion)
}

// Whether the only difference is that new charge, which burdens the share of an owner who held it.
pub spec fn Title.follows_charge(self, before: Title, number: Int, terms: ChargeTerms) -> Bool {
  before.holds(terms.owner, terms.share)
    and identical(@owners, before.owners)
    and @keeps_charges_except(before, number)
    and @charges.get(number) is some(charge)
    and charge.terms == terms
    and charge.burden.gives(
      terms.owner,
      terms.share.numerator.value(),
      terms.share.denominator.value(),
    )
}

// Returns the title with a new charge, which the entry with that number records.
pub fn Title.charging(self, number: Int, terms: ChargeTerms) -> Title {
  require not @charges.has(number)
  claim succeeds == @holds(terms.owner, terms.share)
  claim if succeeds { result.follows_charge(self, number, terms) }

  if @portion_of_holding(terms.owner, terms.share) is none { fail Misfit.share_not_held }
  var charges = copy @charges
  charges[number] = Charge { terms, burden: Split.sole(terms.owner, terms.share) }
  Title { owners: copy @owners, charges }
}

// Whether the only difference is that the charge has gone.
pub spec fn Title.follows_release(self, before: Title, number: Int) -> Bool {
  before.charges.has(number)
    and not @charges.has(number)
    and identical(@owners, before.owners)
    and @keeps_charges_except(before, number)
}

// Returns the title without that charge.
pub fn Title.releasing(self, number: Int) -> Title {
  claim succeeds == @charges.has(number)
  claim if succeeds { result.follows_release(self, number) }

  var charges = copy @charges
  if charges.swap_remove(number) is none { fail Misfit.no_such_charge }
  Title { owners: copy @owners, charges }
}

pub spec fn Title.keeps_charges_except(self, before: Title, changed: Int) -> Bool {
  every number: Int {
    number == changed or identical(@charges.get(number), before.charges.get(number))
  }
}

// How much of the owner's holding that share of the parcel is. It's none if they don't hold so
// much.
fn Title.portion_of_holding(self, owner: Str, share: Share) -> Share? {
  claim (result is not none) == @holds(owner, share)
  claim if result is some(portion) { @is_portion(portion, owner, share) }

  held = try @owners.units.get(owner)
  Share.of(share.numerator.mul(@owners.denominator), share.denominator.mul(held))
}

pub spec fn Title.is_portion(self, portion: Share, owner: Str, share: Share) -> Bool {
  portion.equals(
    share.numerator.value() * @owners.denominator.value(),
    share.denominator.value() * @owners.units_of(owner),
  )
}

pub fn Title.check_size(self) {
  @check_denominators()
  var parts = @owners.units.size
  for _, charge in @charges { parts += charge.burden.units.size }
  if parts > max_parts or @charges.size > max_charges { fail Misfit.title_too_large }
}

pub fn Title.check_denominators(self) {
  if is_too_fine(@owners) or @charges.any((_, charge) => is_too_fine(charge.burden)) {
    fail Misfit.title_too_large
  }
}

// In the order of the owners' references.
pub fn holdings(split: Split) -> List<Holding> {
  split.units.keys().sorted().map(owner => Holding {
    owner: Reference.of(owner) else panic("only references are given shares"),
    share: split.share_of(owner) else panic("a listed owner has a share"),
  })
}

fn is_too_fine(split: Split) -> Bool { split.denominator.bit_length() > max_denominator_bits }
