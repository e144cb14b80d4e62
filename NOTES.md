# Notes

## Open questions about the spec

- **Does a notice end once its transaction is recorded?** The spec says that a competing transfer
  "stays blocked until the notice expires", so it doesn't. Its conveyancer can withdraw it, and a
  registrar can reject it, to free the parcel sooner.
- **Does a notice block charges too?** The spec names only transfers, but it also says that a notice
  "reserves a parcel". A later charge would follow the share to the protected buyer, so it's blocked.
- **Does a notice count before a registrar records it?** Yes, from the moment that it's lodged.
  Otherwise a competitor could get in while it waits.
- **Does a notice block a correction?** No, or a conveyancer could keep a mistake on the register.
  So a correction can take away the share that a protected transaction was going to sell.
- **What is a "division"?** It's taken to be the division of a share among several owners. Parcels
  themselves aren't split or merged.

## Rules that must always hold

1. The shares in a parcel add up to exactly one, with no rounding, even when approvals arrive
   together.
2. Nobody's share changes except as a recorded entry says, and nobody sells or charges more than
   they own.
3. While my priority notice is live, no transfer or charge that was lodged after it is recorded
   ahead of it. It holds up neither my own transaction nor anything that was lodged earlier.
4. My charge burdens the same fraction of the parcel, whoever comes to own that fraction, until it's
   released, or a registrar corrects its entry.
5. History is never edited or erased. A mistake is put right by a new entry, and I can still see
   what the register said on any date.
6. Only a registrar changes the register, only a conveyancer lodges, and a searcher changes nothing.
7. An application is recorded at most once, and what was acknowledged survives a crash.
