# Reviews

## 2027-01-06, of 2da6699

I found two bugs, both in what many revisions of one application cost. Each takes a hostile
conveyancer, or a client that's stuck in a loop. I found no wrong title and no lost data.

### Bugs

**1. One conveyancer's revisions make the registrars' queue fail with 500.**
- Input: carl lodges an application on parcel `q`. Cora lodges one on `p`: a completion of 20 transfers,
  each with 50 moves of `{"from":"a","to":"b","share":"1"}`. Carl lodges another. Cora revises hers to
  the same dealing until she gets `too_many_bytes`, which is about 135 times and takes 8 seconds. She
  does so on five days, for 679 revisions. (I shifted the built server's clock for those days, and then
  read the data with the clock as it is.) Rita asks for `GET /applications`.
- Right answer: 200, with the pending applications. Every request was within its quota, and carl's
  applications have nothing to do with cora's.
- What it did: 500 `over_cpu`, in one try of three after the fourth day, and in all three after the
  fifth. So did the application's own page, and `GET /parcels/p/applications`. Some requests of that size
  still got through, including one with `limit=1`. Rejecting it worked, and cleared the pending list, but
  the parcel's list and the application's page still got 500, and nothing ever makes it smaller.
- NOTES.md names a gap here, but expects about two weeks, and only that the one application can't be
  decided.

**2. Revisions with an `Idempotency-Key` let one conveyancer fill the server, far inside their quota.**
- Input: cora lodges `{"type":"release","charge":1}`, and revises it to the same dealing 4,000 times,
  each with a new `Idempotency-Key`. That's 116,000 bytes, or about 2% of her day's quota.
- Right answer: about what it takes without the keys, which is 3 MB on disk and 16 MB of memory. The
  owner asked for the quota of bytes because one account had stored 379 MB in 26 seconds.
- What it did: in 20 seconds it took 675 MB on disk and 600 MB of memory, and a restart didn't free the
  memory. It grows with the square of the count. With `STET_MEMORY=1G`, 6,000 such revisions took 25
  seconds. Carl then lodged a transfer of 50 moves with a key, and repeated it. He got 409
  `already_done`, with no application number, where beforehand he got his 2.5 KB reply again. I saw no
  write refused for lack of memory, and didn't test how long the space is held.

### For the owner to decide

- **Should a release be able to undo a notice's protection?** `house` is ann's, under charge 2. Cora has
  a notice, and an application under it, for a completion that releases charge 2 and sells to di. Carl
  lodges a sale to zed, which is blocked, and a release of charge 2, which is recorded, since releases
  never wait. Cora's completion now gets `no_such_charge`. Revising it to drop the release gets
  `not_as_notified`, and lodging the sale alone gets `blocked`, by her own notice. Once she withdraws the
  notice, the sale to zed can be recorded, and then di's gets `share_not_held`. Each step follows
  NOTES.md, but the protected buyer loses the house, just because the seller's lender released early.
- **Should anyone's notice stop a slip from being fixed?** This is the first open question in NOTES.md.
  Cora lodges a sale to `cyy`. Carl lodges a notice, even one for the release of a charge that doesn't
  exist. Cora's revision to `cy` gets 409 `blocked`, where the ticket gives 200. If she lodges again,
  she's behind his notice.

The owner has already accepted these three, which still happen:
- A sale is refused once a charge's fractions are too long. With owners of 33/100, 33/100 and 34/100, the
  first wholly mortgaged, who pass 7/100 round in turn, the 283rd sale gets `title_too_large`.
- After one lodging while the clock is a year fast, the parcel's later sales are dated next year, so
  `?on=` today leaves them out.
- One registrar's correction can end a mortgage, and give away land that a live notice reserves.

### What I tried, on the built server

- 30,000 drawn steps on 250 parcels, against a model in Python that I wrote for this review: lodging,
  notices, revisions, completions, decisions and corrections, with kills between parcels. Every refusal,
  past title, burden, list and holding agreed. So did paging through the queue while emptying it.
- 300 races of a revision against two approvals, half of them on long completions, and 8 kills during
  simultaneous revisions. Nothing unseen was entered, and no acknowledged revision was lost.
- Strangers and wrong roles, repeated keys, odd counts and bodies in recording, odd shares, text, numbers
  and queries, and dates from year 0 to 9999.
- Searches by date over 40 days of shifted clock, with and without `corrected`, and a notice's expiry.
- The largest titles, where each approval took under half a second, and lists of the largest dealings.

## 2027-01-06, a second review, of f50e942

I looked where the review above didn't, and found no new bug. The code hasn't changed since then, so its
two bugs stand. I didn't try them again, and didn't shift the clock.

### For the owner to decide

I saw each of these on the built server. The first four follow NOTES.md, but could hurt a user.

- **Should one wrong release in a completion be correctable?** Ann and bo own half each, under charges 2
  and 3. A completion releases 2, releases 3 by mistake, sells ann's half to di, and charges it, as entries
  4 to 7. Striking entry 5 gets `completion_split`. Replacing it with a release of 2, or of no real charge,
  gets `no_such_charge`, and with a charge, `not_amendable`. Striking all four brings charge 3 back, but
  also takes away di's land and her lender's charge. A new charge wouldn't mend the dates in between.
- **Should a buyer be told that an earlier application is pending?** Carl lodges a completion that
  releases charge 99, which doesn't exist, and sells ann's land to zed. It can't be recorded, and stays
  pending. The title doesn't show it. Cora lodges a notice and a sale to di, with nothing in `blocked_by`.
  Carl then revises 99 to the real charge, which a notice doesn't stop. His sale is recorded, and di's gets
  `share_not_held`. So a sale can be parked, out of a buyer's sight, and set off after their notice.
- **Should a release be able to name a charge that isn't recorded yet?** On a new parcel, cora lodges a
  charge of ann's half, and a release of charge 2, which is the number that she expects. Carl's pending
  charge of bo's half, which she can't see, is recorded first and takes that number. Her release then ends
  bo's mortgage, and leaves ann's. A release names no lender, so the registrar has nothing to compare.
- **Are a title's quotas enough for a block of flats?** With 150 equal shares, each bought with a
  mortgage, the 101st purchase gets `title_too_large`. So does the 1,000th sale of 1,200 shares by a
  developer who has one mortgage, since each buyer counts as a holding and a burden.
- **Should a notice be endable when memory is full?** Each sale on a parcel of 1,500 owners takes about
  180 KB for good. With `STET_MEMORY=512M`, writes got 507 after 2,047 sales, including withdrawing or
  rejecting a notice on another parcel. Searches and a restart still worked.
- **Should README.md say how to take a backup?** I killed the server, and cut its journal in half, as an
  unfinished copy would. It started with 150 of 201 entries, and logged only that it had removed 891
  incomplete bytes. That's how the store recovers from a crash. After a clean stop, it refuses a cut file.

### What I tried, on the built server

- Registers written by three earlier releases (dedef8c, 21a1f5f and 7e85444), upgraded directly and in
  turn. Titles, histories, lists, cursors and repeated keys gave the same answers, apart from the new
  `revisions`. Old applications could be revised and recorded. Going back was refused, and lost nothing.
- Each data file missing, emptied, cut short or with a bit flipped. The data folder replaced or removed
  while in use, reached through a link or a broken one, and opened by a second server.
- Long completions that were withdrawn, rejected, stripped of their notice, or cut off by a stop or a kill,
  while being worked out. Twelve at once, with other callers meanwhile. Simultaneous repeats of one key, for
  a long completion and for a long correction. Each was entered whole and once, or not at all.
- 100,000 parcels with one owner, a history of 200,000 entries, and 6,000 sales among 1,500 owners. No
  search, correction or restart took two seconds.
- A misspelt owner with 120 later sales, which is past one correction's limit. It can be done in two.
- Cursors that were cut, mistyped or from another list, odd paths, chunked and mislabeled approvals, odd
  files of tokens, and odd values of `NOTICE_PERIOD`.
