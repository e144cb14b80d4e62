// Who owns a parcel at one point in its history. Only this module can make or change a Title.
import error
import json { Json }
import server/store
import ./names { Reference }
import ./share { Share }
import ./split { Split }

// These quotas bound the work of one request. A title that would pass one is refused, and never
// rounded. A denominator of this many bits has at most `share.max_digits` digits, so any holding
// can be named in a request.
const max_denominator_bits = 996
const max_parts = 2_000

pub data Holding is Json { owner: Reference, share: Share }

// Why a title can't be made, or can't take a change.
pub table Misfit  | message: Literal {
  shares_not_one  | "the shares have to add up to exactly one"
  title_too_large | "the title would have over 2,000 parts, or a denominator of about 300 digits"
}

pub fn Misfit.error(self, status: u16) -> error.Error {
  error.new(status, "{@message}", code: "{self}")
}

pub type Title { pub readonly owners: Split }
  claim @owners.is_whole()

pub Title is store.Row
pub Title is Equal

pub fn Title.new(holdings: [Holding]) -> Title {
  var owners = Split()
  for holding in holdings {
    owners = owners.adding(holding.owner, holding.share)
    if is_too_fine(owners) or owners.units.size > max_parts { fail Misfit.title_too_large }
  }

  if not owners.is_whole() { fail Misfit.shares_not_one }
  Title { owners }
}

// In the order of the owners' references.
pub fn holdings(split: Split) -> List<Holding> {
  split.units.keys().sorted().map(owner => Holding {
    owner: Reference.of(owner) else panic("only references are given shares"),
    share: split.share_of(owner) else panic("a listed owner has a share"),
  })
}

fn is_too_fine(split: Split) -> Bool { split.denominator.bit_length() > max_denominator_bits }
