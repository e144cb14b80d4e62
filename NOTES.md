# Notes

## Rules that must always hold

1. The shares in a parcel add up to exactly one, with no rounding, even when approvals arrive
   together.
2. Nobody's share changes except as a recorded entry says, and nobody sells or charges more than
   they own.
3. My charge burdens the same fraction of the parcel, whoever comes to own that fraction, until it's
   released, or a registrar corrects its entry.
4. A release that I lodge can only end a charge that was already recorded when I lodged or last
   revised it. The exception is a release that was already pending before the registry had this rule.
5. While my priority notice is live, my purchase keeps its priority.
   - No transfer or charge that was lodged after the notice is recorded ahead of it, even inside a
     completion or by revising an application.
   - Nothing ahead of it is changed, except to releases alone or what its own live notice covers.
   - The notice holds up neither my own transaction nor anything that was lodged earlier.
   - No release costs my purchase its priority, with one exception. If I revise my protected completion
     to releases alone, and that's recorded, I have used up my notice.
6. A completion is in the register whole or not at all, through refusals, simultaneous approvals,
   crashes and corrections. It leaves the same owners and charges as its steps would, recorded one after
   another, and no title that I'm shown has it half done. The one exception is that a correction may
   strike out its releases. Whenever any of its entries stands, so do all of its transfers and charges.
7. An application is recorded at most once. What's entered is its latest dealing, and the one that the
   registrar approved, even when a revision and an approval arrive together.
8. Nothing that was acknowledged is lost, even in a crash. History is never edited or erased, and nor
   are an application's earlier dealings. A mistake is put right by a new entry, and I can still see
   what the register said on any date.
9. Only a registrar changes the register, only a conveyancer lodges, and a searcher changes nothing.
   Nobody else can revise my application, and it's never recorded by the name that lodged it.
10. Only I and the registrars can tell that an application is mine, or until it's entered, what it's
    for.
11. A search never ignores part of what I asked.
12. No conveyancer lodges more than 5,000,000 bytes of dealings in a day, counting revisions, even
    when they arrive together.

## Other rules

These are the ones that neither SPEC.md nor README.md gives.

Shares and charges
- Parcels, owners and lenders are named by references of up to 64 lower-case letters, digits, hyphens
  or underscores. There's no register of people, and an owner who is listed twice has both shares.
- A "division" is of a share, among several owners. Parcels themselves aren't split or merged.
- A transfer's moves are made together or not at all, and nobody may be on both sides of it.
- A seller can't choose to sell only uncharged land, and a sale needs no consent from the lender.
- The same share may carry several charges. A charge is released whole.
- A charge's amount is a whole number of the currency's smallest unit, of up to 15 digits.

Applications
- A dealing is tested against the title when it's recorded, and not when it's lodged, so a chain of
  sales can be lodged at once. One that's refused with 409 stays pending.
- A release may be lodged for a charge that has since been released or struck out.
- In lodging, `no_such_charge` and then `too_many_bytes` come after every other refusal. A refused
  lodging or revision takes no number and uses no quota.
- Apart from notices, a registrar may record applications in any order.
- A name may have both roles. It may reject its own application or notice. If it tries to record one
  that's pending, `own_application` comes ahead of `blocked` or a misfit.

Revisions
- A revision's refusals come in this order: 403, 404, 400, `already_decided`, `not_revisable`,
  `too_many_revisions`, `not_as_notified` or `blocked`, `no_such_charge`, and `too_many_bytes`.
- A later live notice stops a change even if it's the same conveyancer's, and even to fix a slip. That
  waits for the notice to end, or is withdrawn and lodged again. The same dealing may be sent again.
- A completion's steps may change in number and kind.
- A revision's `at` is its parcel's time. Earlier dealings are shown only with the application, so a
  searcher never sees them, even once it's entered.
- In recording, `{}` means a count of 0. A body that isn't such an object, with a whole number for any
  count, gets 400, ahead of 404.

Completions
- Someone may buy in one step and sell in another. Each step is tested against the title that the one
  before left, quotas included, and a refusal names the first that fails.
- A completion is one application and one lodging, whose size is that of its whole JSON.
- One with over 50 moves in all may take seconds to record. It's worked out while other writers go on,
  and again if its parcel gains an entry meanwhile. After 30 seconds it gets 503, and stays pending.
  Like any approval, it goes on if its client hangs up or its token is revoked after it arrived.
- Its entries share one registrar and application, and the decision's `entry` is the first. The title
  for any of them has the number of the last as its `entry`.

Notices
- A notice counts from the moment that it's lodged, before any registrar records it. It stays live even
  once its transaction is recorded.
- Overlapping notices queue in the order that they were lodged. Each one's period runs from its own
  lodging, even while it waits, and a change to the setting only affects new ones.
- If the application that a notice protects is rejected or withdrawn, its conveyancer may lodge another.
- A notice blocks its own conveyancer's other dealings too. A blocked completion's releases wait with it.
- Searchers see a live notice's number and expiry.

Corrections and dates
- A correction replays the history with its amendments. It's refused if a later entry would no longer
  work, unless it amends that one too.
- A replacement has to be the same kind of step as its entry. Any other, or a completion, gets 409
  `not_amendable`.
- `completion_split` counts earlier corrections. It comes after `not_amendable`, and ahead of an entry
  that would no longer work. A struck completion is restored by replacing all of its transfers and charges
  in one correction, with any of its releases.
- The latest amendment to an entry counts, so a wrong correction is undone by another.
- A correction gets 409 `history_changed` if another entry is made while it's being worked out. It's
  dropped if meanwhile its token is revoked or its client hangs up.
- An application stays `recorded` even if its entry is struck out.
- A search for a future date is refused, and a parcel is 404 on a date before it was registered.
- A parcel's time never goes back, and can't be set back. If the machine's clock goes back, that time
  stands still until the clock catches up.

Queries
- A parameter that's sent twice gets 400, with its name in `field`.
- A `from` that doesn't mark a place in that list gets 400, with `field` "from", unless the list has
  no rows at all. A blank one asks for the first page.
- A search is its path and its query. A body that's sent with a GET isn't read.

Quotas, past which a request is refused, and nothing is rounded
- A transfer has up to 50 moves, a correction 100 amendments, and a description or a reason 2,000 bytes.
  A description or a reason can't be blank.
- The common denominator of a title's shares, and of each charge's burdens, has to be below 2^996, or about
  300 digits. A sale whose fractions would be longer is refused, and that's tested after each of its moves.
- A conveyancer may have 20 live notices on a parcel.
- The daily quotas are across all parcels. They count notices, and applications under them, and rejecting
  or withdrawing gives nothing back. A lodging's day is that of its `lodged_at`, which is its parcel's time.
- A dealing's size is measured in lowest terms and with no spaces.
- A revision's new dealing counts in full, on the day of the revision, even if it's the same. The one that
  it replaces gives nothing back. A revision isn't one of the day's 10,000 lodgings.
- Being out of quota stops nothing but lodging and revising.
