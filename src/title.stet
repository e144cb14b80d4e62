// Who owns a parcel at one point in its history. Only this module can make or change a Title.
import error
import json { Json }
import ./names { Reference }
import ./share { Share }
import ./split { Split }

// These quotas bound the work of one request. A title that would pass one is refused, and never
// rounded. A denominator of this many bits has at most `share.max_digits` digits, so any holding
// can be named in a request.
const max_denominator_bits = 996
const max_parts = 2_000

pub data Holding is Json { owner: Reference, share: Share }

// `share` is a fraction of the whole parcel, and not of what the seller has.
pub data Move is Json { from: Reference, to: Reference, share: Share }

// Why a title can't be made, or can't take a change.
pub table Misfit  | message: Literal {
  shares_not_one  | "the shares have to add up to exactly one"
  share_not_held  | "the owner doesn't hold that much of the parcel"
  title_too_large | "the title would have over 2,000 parts, or a denominator of about 300 digits"
}

pub fn Misfit.error(self, status: u16) -> error.Error {
  error.new(status, "{@message}", code: "{self}")
}

pub type Title { pub readonly owners: Split }
  // The shares add up to exactly one.
  claim @owners.total() == @owners.denominator.value()

pub Title is Equal

// A title is saved as this, and is checked as it's read back.
pub data SavedTitle { owners: Split }

pub Title is StandIn {
  fn stand_in(self) -> SavedTitle { SavedTitle { owners: @owners } }

  fn from_stand_in(take saved: SavedTitle) -> Title? {
    if saved.owners.is_whole() { Title { owners: saved.owners } } else { none }
  }
}

pub fn Title.new(holdings: [Holding]) -> Title {
  var owners = Split()
  for holding in holdings {
    owners = owners.adding(holding.owner, holding.share)
    check_size(owners)
  }

  if not owners.is_whole() { fail Misfit.shares_not_one }
  Title { owners }
}

pub spec fn Title.holds(self, owner: Str, share: Share) -> Bool {
  share.numerator.value() * @owners.denominator.value()
    <= share.denominator.value() * @owners.units_of(owner)
}

// Whether the seller has `move.share` less than they had, the buyer has that much more, and
// everyone else has the same.
pub spec fn Title.is_after_move(self, before: Title, move: Move) -> Bool {
  denominator = before.owners.denominator.value() * move.share.denominator.value()
  every owner: Text { @owners.gives(owner, before.due(owner, move), denominator) }
}

pub spec fn Title.due(self, owner: Str, move: Move) -> Int {
  moved = move.share.numerator.value() * @owners.denominator.value()
  lost = if owner == move.from { moved } else { 0 }
  gained = if owner == move.to { moved } else { 0 }
  @owners.units_of(owner) * move.share.denominator.value() - lost + gained
}

// Returns the title after one owner passes a share to another.
pub fn Title.moving(self, move: Move) -> Title {
  claim succeeds == @holds(move.from, move.share)
  claim if succeeds { result.is_after_move(self, move) }

  portion = @portion_of_holding(move.from, move.share) else fail Misfit.share_not_held
  owners = @owners.passing(move.from, move.to, portion)
  prove every owner: Text {
    owners.gives(
      owner,
      @due(owner, move),
      @owners.denominator.value() * move.share.denominator.value(),
    )
  } by {
    portion_moves_share(self, owners, move, portion, owner)
  }

  Title { owners }
}

// How much of the owner's holding that share of the parcel is. It's none if they don't hold so
// much.
fn Title.portion_of_holding(self, owner: Str, share: Share) -> Share? {
  claim (result is not none) == @holds(owner, share)
  claim if result is some(portion) { @is_portion(portion, owner, share) }

  held = try @owners.units.get(owner)
  Share.of(share.numerator.mul(@owners.denominator), share.denominator.mul(held))
}

spec fn Title.is_portion(self, portion: Share, owner: Str, share: Share) -> Bool {
  portion.equals(
    share.numerator.value() * @owners.denominator.value(),
    share.denominator.value() * @owners.units_of(owner),
  )
}

pub fn Title.check_size(self) { check_size(@owners) }

// In the order of the owners' references.
pub fn holdings(split: Split) -> List<Holding> {
  split.units.keys().sorted().map(owner => Holding {
    owner: Reference.of(owner) else panic("only references are given shares"),
    share: split.share_of(owner) else panic("a listed owner has a share"),
  })
}

fn check_size(split: Split) {
  if split.denominator.bit_length() > max_denominator_bits or split.units.size > max_parts {
    fail Misfit.title_too_large
  }
}

proof fn portion_moves_share(title: Title, after: Split, move: Move, portion: Share, owner: Str) {
  require title.is_portion(portion, move.from, move.share)
  require after.is_after_passing(title.owners, move.from, move.to, portion)
  claim after.gives(
    owner,
    title.due(owner, move),
    title.owners.denominator.value() * move.share.denominator.value(),
  )

  by_portion = title.owners.due(owner, move.from, move.to, portion)
  prove by_portion * move.share.denominator.value()
    == title.due(owner, move) * portion.denominator.value()
  prove after.gives(
    owner,
    by_portion,
    title.owners.denominator.value() * portion.denominator.value(),
  )
}
