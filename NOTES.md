# Notes

## Rules that must always hold

1. The shares in a parcel add up to exactly one, with no rounding, even when approvals arrive
   together.
2. Nobody's share changes except as a recorded entry says, and nobody sells or charges more than
   they own.
3. My charge burdens the same fraction of the parcel, whoever comes to own that fraction, until it's
   released, or a registrar corrects its entry.
4. A release that I lodge can only end a charge that was already recorded when I lodged or last
   revised it. The exception is a release that was already pending before the registry had this rule.
5. While my priority notice is live, my purchase keeps its priority.
   - No transfer or charge that was lodged after the notice is recorded ahead of it, even inside a
     completion or by revising an application.
   - Nothing ahead of it is changed, except to releases alone or what its own live notice covers.
   - The notice holds up neither my own transaction nor anything that was lodged earlier.
   - No release costs my purchase its priority, with one exception. If I revise my protected completion
     to releases alone, and that's recorded, I have used up my notice.
6. A completion is in the register whole or not at all, through refusals, simultaneous approvals,
   crashes and corrections. It leaves the same owners and charges as its steps would, recorded one after
   another, and no title that I'm shown has it half done. The one exception is that a correction may
   strike out its releases. Whenever any of its entries stands, so do all of its transfers and charges.
7. An application is recorded at most once. What's entered is its latest dealing, and the one that the
   registrar approved, even when a revision and an approval arrive together.
8. Nothing that was acknowledged is lost, even in a crash. History is never edited or erased, and nor
   are an application's earlier dealings. A mistake is put right by a new entry, and I can still see
   what the register said on any date.
9. Only a registrar changes the register, only a conveyancer lodges, and a searcher changes nothing.
   Nobody else can revise my application, and it's never recorded by the name that lodged it.
10. Only I and the registrars can tell that an application is mine, or until it's entered, what it's
    for.
11. A search never ignores part of what I asked.
12. No conveyancer lodges more than 5,000,000 bytes of dealings in a day, counting revisions, even
    when they arrive together.

## Other rules

Shares and charges
- Parcels, owners and lenders are named by references of up to 64 lower-case letters, digits, hyphens
  or underscores. There's no register of people, and an owner who is listed twice has both shares.
- A "division" is of a share, among several owners. Parcels themselves aren't split or merged.
- A transfer's moves are made together or not at all, and nobody may be on both sides of it.
- A seller can't choose to sell only uncharged land. Whoever buys a third of a holding takes on a third
  of each burden on it. A sale needs no consent from the lender.
- The same share may carry several charges. A charge is released whole.
- A charge's amount is a whole number of the currency's smallest unit, of up to 15 digits.

Applications
- A dealing is tested against the title when it's recorded, and not when it's lodged, so a chain of
  sales can be lodged at once. One that's refused with 409 stays pending.
- But in lodging or revising, each release has to name an entry that has recorded a charge on that parcel,
  even one that's since been released or struck out. Otherwise it gets 409 `no_such_charge`, after every
  other refusal but `too_many_bytes`, and takes no number and uses no quota.
- Apart from notices, a registrar may record applications in any order.
- A name may have both roles. Recording a pending application or notice that it lodged gets 403
  `own_application`, ahead of `blocked` or a misfit, and leaves it for another registrar. It may reject
  its own. One that an earlier release let it record stands.
- A decision is final, except that a recorded notice can still be rejected or withdrawn.
- Searchers see a live notice's number and expiry, but not who lodged it or what for.

Revisions
- A revision's refusals come in this order: 403, 404, 400, `already_decided`, `not_revisable`,
  `too_many_revisions`, `not_as_notified` or `blocked`, `no_such_charge`, and `too_many_bytes`.
- An application that had more than 10 revisions before that limit keeps them all, and may be decided.
- While the notice that an application was lodged under is live, revising it to a dealing that the notice
  doesn't cover gets 409 `not_as_notified`. Once the notice has ended, it's revised like any other.
- Any other application can't have its dealing changed in any way while a notice that was lodged after
  it is live, even its own conveyancer's. That gets 409 `blocked`. The same dealing may be sent again.
- That goes for a slip too, which waits for the notice to end, or is withdrawn and lodged again.
- Neither refusal stops a revision to releases alone, since no notice holds those up.
- A completion's steps may change in number and kind, since its `type` stays the same.
- A revision's `at` is its parcel's time. Earlier dealings are shown only with the application, so a
  searcher never sees them, even once it's entered.
- In recording, `{}` means a count of 0, and any other whole number than the true one gets `revised`.
  A body that isn't such an object gets 400, ahead of 404.

Completions
- A completion has 2 to 20 steps, each a transfer, a charge or a release. Someone may buy in one step
  and sell in another. It's one application and one lodging, whose size is that of its whole JSON.
- Each step is tested against the title that the one before left, quotas included. The first that fails
  gives its 409, with `field` as in "dealing.steps[0]", and the application stays pending.
- One with over 50 moves in all may take seconds to record. It's worked out while other writers go on,
  and again if its parcel gains an entry meanwhile. After 30 seconds it gets 503, and stays pending.
  Like any approval, it goes on if its client hangs up or its token is revoked after it arrived.
- Each step is an entry of its own, with `step` and `steps`. They have consecutive numbers, and one
  time, registrar and application. The decision's `entry` is the first.
- The title for any of those entries is the one after the last, with that number as its `entry`.
- A step's entry may be replaced by a dealing of its own kind. A completion as a replacement gets 409
  `not_amendable`.
- `completion_split` counts earlier corrections. It comes after `not_amendable`, and ahead of an entry
  that would no longer work. A struck completion is restored by replacing all of its transfers and charges
  in one correction, with any of its releases.

Notices
- A notice counts from the moment that it's lodged, before any registrar records it. It lasts until it
  expires or is withdrawn or rejected, even once its transaction is recorded.
- Overlapping notices queue in the order that they were lodged. Each one's period runs from its own
  lodging, even while it waits, and a change to the setting only affects new ones.
- A notice protects one application by the same conveyancer, which has to name the notice and have a
  dealing that it covers. That's the notice's own, with any of its releases left out and the other steps
  in the same order. If the application is rejected or withdrawn, they may lodge another.
- Protection ends with the notice. An application that's still pending then has only its own place.
- A notice blocks later charges as well as transfers, including its own conveyancer's others. It never
  blocks a release or a correction, so a correction can take away the share that it was to protect.
- A completion with any transfer or charge is blocked as a transfer is, and its releases wait with it.
  One of releases alone is never blocked.

Corrections and dates
- A correction replays the history with its amendments. It's refused if a later entry would no longer
  work, unless it amends that one too. A replacement has to be the same kind of dealing.
- The latest amendment to an entry counts, so a wrong correction is undone by another.
- A correction gets 409 `history_changed` if another entry is made while it's being worked out.
- A correction that's still being worked out is dropped if its token is revoked or its client hangs up.
- An application stays `recorded` even if its entry is struck out.
- A search for a future date is refused, and a parcel is 404 on a date before it was registered.
- A parcel's time never goes back, and can't be set back. If the machine's clock goes back, that time
  stands still until the clock catches up.

Queries
- A parameter that's sent twice gets 400, with its name in `field`.
- A `from` that doesn't mark a place in that list gets 400, with `field` "from", unless the list has
  no rows at all. A blank one asks for the first page.
- A search is its path and its query. A body that's sent with a GET isn't read.

Quotas, past which a request is refused, and nothing is rounded
- A body has up to 64 KiB, a transfer 50 moves, a correction 100 amendments, and a description or a
  reason 2,000 bytes.
- A title has up to 100 charges in force, and 2,000 holdings and burdens together. The common
  denominator of its shares, and of each charge's burdens, has to be below 2^996, or about 300 digits.
  A sale whose fractions would be longer is refused, and that's tested after each of its moves.
- A conveyancer may lodge 10,000 applications in a UTC day, counting notices and any that are
  rejected or withdrawn, and have 20 live notices on a parcel. A lodging's day is that of
  its `lodged_at`, which is its parcel's time.
- Their dealings in that day may total 5,000,000 bytes, across all parcels. A dealing's size is the
  length of its JSON as the registry shows it, in lowest terms and with no spaces. Notices count, as do
  applications under them, and rejecting or withdrawing gives nothing back.
- A revision's new dealing counts in full toward those bytes, on the day of the revision, even if it's
  the same. The one that it replaces gives nothing back. A revision isn't one of the 10,000.
- A lodging or a revision that would pass that total gets 409 `too_many_bytes`, after any other refusal.
  It takes no number and uses no quota. Being out of quota stops nothing but lodging and revising.
