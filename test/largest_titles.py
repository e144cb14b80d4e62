"""Builds the largest titles that the quotas allow, checking them as it goes. This isn't a script itself."""
from fractions import Fraction

from harness import charge, complete, lodge, owners, record, register, strike, transfer


def most_owners():
    """Parcel `wide` gets 2,000 owners, over a denominator of nearly 300 digits."""
    register("wide", {f"o{n}": Fraction(1, 1750) for n in range(1750)})
    for batch in range(5):
        moves = [(f"o{n}", f"n{n}", Fraction(3**600 + n, 7**349)) for n in range(50 * batch, 50 * batch + 50)]
        complete("wide", transfer(*moves))
    assert len(owners("wide")) == 2000
    status, reply = record(lodge("wide", transfer(("o0", "late", Fraction(1, 3500)))))
    assert (status, reply["error"]) == (409, "title_too_large")
    strike("wide", 2)
    assert len(owners("wide")) == 1950


def most_charges():
    """Parcel `deep` gets 100 charges with long fractions, and the most moves, each of which divides every charge."""
    register("deep", {"ann": Fraction(1)})
    for n in range(100):
        complete("deep", charge("ann", Fraction(3**300 + n, 7**170)))
    complete("deep", transfer(*[("ann", f"b{n % 18}", Fraction(2**470 + n, 11**139)) for n in range(50)]))
    assert len(owners("deep")) == 19
    strike("deep", 2)
    assert len(owners("deep")) == 19
