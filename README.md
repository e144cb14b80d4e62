# Parcel title transfer registry

An HTTP land registry, written in Stet. It records who owns what fraction of each parcel, the charges
on those shares, and the whole history. Conveyancers lodge applications, registrars record or reject
them, and searchers look up any date. NOTES.md has the finer rules.

## Running it

Build it with `stet build`, which writes tmp/main. Each line of the file of tokens has a name, a
role and a token. The roles are 1 for a searcher, 2 for a conveyancer and 3 for a registrar.

```sh
SAM=$(openssl rand -hex 16) CORA=$(openssl rand -hex 16) RITA=$(openssl rand -hex 16)
printf 'sam 1 %s\ncora 2 %s\nrita 3 %s\n' $SAM $CORA $RITA > tokens.txt
tmp/main &
```

| Setting | Default | |
|-|-|-|
| `TOKENS_FILE` | tokens.txt | It's read again when it changes, so removing a line revokes a token within about two seconds. If it's missing or has a bad line, all of the old tokens stay, and the log says so. Removing the last one takes a file with just a comment, and a SIGHUP. A line may have `sha256:HEX` in place of the token |
| `NOTICE_PERIOD` | 30d | How long a priority notice lasts |
| `DATA` | data | Where the register is saved. It also has to fit in memory, with a copy of the title for each entry. A release from before revisions won't open it once they're in use, so take a backup before you upgrade |
| `HOST`, `PORT` | 127.0.0.1, 8080 | |

Here Ann's half is reserved for Cy, a later sale to Di is blocked, and Cy's goes through:

```sh
post() { curl -s -H "Authorization: Bearer $1" "127.0.0.1:8080$2" --json "${3:-}"; echo; }
to_cy='{"type":"transfer","moves":[{"from":"ann","to":"cy","share":"1/3"}]}'
to_di='{"type":"transfer","moves":[{"from":"ann","to":"di","share":"1/2"}]}'

post $RITA /parcels '{"id":"mill","description":"The old mill",
  "owners":[{"owner":"ann","share":"1/2"},{"owner":"bo","share":"1/2"}]}'
post $CORA /parcels/mill/notices '{"dealing":'$to_cy'}'                   # application 1
post $CORA /parcels/mill/applications '{"dealing":'$to_di'}'              # 2
post $CORA /parcels/mill/applications '{"dealing":'$to_cy',"notice":1}'   # 3
post $RITA /parcels/mill/applications/2/record                            # 409 blocked
post $RITA /parcels/mill/applications/3/record
curl -s -H "Authorization: Bearer $SAM" "127.0.0.1:8080/parcels/mill?on=$(date -u +%F)"
```

A completion records a whole purchase as one. Here Di buys Ann's house with a mortgage, under a notice.
Ann's own mortgage is released, the land is transferred, and it's charged to Di's lender, or else none
of that happens:

```sh
post $RITA /parcels '{"id":"house","description":"The house","owners":[{"owner":"ann","share":"1"}]}'
post $CORA /parcels/house/applications '{"dealing":
  {"type":"charge","owner":"ann","share":"1","lender":"oldbank","amount":100}}'   # application 1
post $RITA /parcels/house/applications/1/record                                   # entry 2

purchase='{"type":"completion","steps":[
  {"type":"release","charge":2},
  {"type":"transfer","moves":[{"from":"ann","to":"di","share":"1"}]},
  {"type":"charge","owner":"di","share":"1","lender":"newbank","amount":150}]}'
post $CORA /parcels/house/notices '{"dealing":'"$purchase"'}'                     # application 2
post $CORA /parcels/house/applications '{"dealing":'"$purchase"',"notice":2}'     # 3
post $RITA /parcels/house/applications/3/record                                   # entries 3 to 5
curl -s -H "Authorization: Bearer $SAM" 127.0.0.1:8080/parcels/house              # Di, under charge 5
```

A slip in a pending application is fixed under the same number. The registrar then says how many
revisions they saw:

```sh
post $CORA /parcels/house/applications '{"dealing":{"type":"release","charge":2}}'    # application 4
post $CORA /parcels/house/applications/4/revise '{"dealing":{"type":"release","charge":5}}'
post $RITA /parcels/house/applications/4/record                                       # 409 revised
post $RITA /parcels/house/applications/4/record '{"revisions":1}'                     # entry 6
```

## Routes

| Route | Who | |
|-|-|-|
| `POST /parcels` | registrar | Registers `{id, description, owners}` as entry 1 |
| `POST /parcels/:parcel/notices` | conveyancer | Lodges a priority notice for `{dealing}` |
| `POST /parcels/:parcel/applications` | conveyancer | Lodges `{dealing}`, with `notice` if one protects it |
| `POST /parcels/:parcel/applications/:number/revise` | its conveyancer | Gives a pending application a new `{dealing}` |
| `POST /parcels/:parcel/applications/:number/record` | registrar | Not the name that lodged it, which gets 403 `own_application`. Takes `{revisions}`, which is how many they saw, or no body for 0. A wrong count gets 409 `revised` |
| `POST /parcels/:parcel/applications/:number/reject` | registrar | Takes `{reason}` |
| `POST /parcels/:parcel/applications/:number/withdraw` | its conveyancer | |
| `POST /parcels/:parcel/corrections` | registrar | Takes `{reason, amendments}`. It needs only one registrar, and no second person looks at it |
| `GET /applications?status=pending` | registrar, or a conveyancer for their own | The oldest first. Also `recorded`, `rejected` or `withdrawn` |
| `GET /parcels/:parcel/applications`, and `…/:number` | the same | Each has its `revisions`, its `decisions`, and the notices that it's `blocked_by` |
| `GET /parcels/:parcel` | any role | Owners, charges and live notices |
| `GET /owners/:owner/holdings` | any role | |
| `GET /parcels/:parcel/history`, and `…/:entry/title` | any role | The entries, and the title just after one, or after the whole of its completion |

A title or an owner's holdings can be asked for `?on=2027-03-01`, which gives what the register said
at the end of that day, in UTC. Add `&corrected=true` for what it should have said. That replays the
history from the first mistake to that date, and gets 504 if it takes over 30 seconds. Lists take
`limit`, and `from` with the last page's `next`. A write that repeats an `Idempotency-Key` gets its
first reply, or 409 `already_done` if that was too large to keep, as one over 1 MiB is.
A refusal looks like `{"error":"blocked","message":"…"}`. A GET with a parameter that its
route doesn't take gets 400 `unknown_name`, with that name in `field`. `GET /healthz` takes anything,
and needs no token.

A share is a fraction of the whole parcel, as text. A dealing is one of these:

    {"type":"transfer","moves":[{"from":"ann","to":"cy","share":"1/3"}]}
    {"type":"charge","owner":"ann","share":"1/6","lender":"bank","amount":5000000}
    {"type":"release","charge":3}
    {"type":"completion","steps":[DEALING, DEALING, …]}

A completion has 2 to 20 steps, of the other three kinds. Each becomes an entry of its own, with `step`
and `steps` beside its `dealing`. If one fails, nothing is entered, and the 409 has a `field` such as
"dealing.steps[0]". A notice blocks a completion unless all of its steps are releases.

A notice covers its dealing with any of the releases left out, and the other steps in the same order. So
if someone else releases a charge first, revise the completion to leave that release out. Where one step
is left, withdraw the completion, and lodge that step under the same notice.

Don't revise a protected completion to releases alone. Once that's recorded, it has used up the notice, so
the sale gets 409 `notice_used` under it, and is `blocked` without it. Lodge such releases by themselves.

A body may have 64 KiB, and a larger one gets 413. A completion needs to leave room under that limit, to
be lodged under its notice or restored. Lodging it under a notice takes about 15 bytes more than the
notice did. Restoring it once it's struck out takes up to about 900 more than lodging it, plus the reason.

An application's `revisions` come oldest first. Each has its time as `at`, and the dealing that it
replaced as `was`. Revising a notice, or changing a dealing's `type`, gets 409 `not_revisable`. An
application may have 10 revisions, and another gets 409 `too_many_revisions`.

A revised application keeps its place in the queue, so a live notice limits what it can become. Under its
own notice it has to be a dealing that the notice covers, or it gets 409 `not_as_notified`. Otherwise, ahead
of a later notice its dealing can't change at all, or it gets 409 `blocked`. A revision to releases alone
is free of both.

A conveyancer may lodge 10,000 dealings in a UTC day, and 5,000,000 bytes of them as the registry shows
them. Past those, they get 409 `too_many_applications` or `too_many_bytes`. A revision's dealing counts
toward the bytes.

A charge is known by the number of the entry that recorded it. So a chain of sales has to wait for a charge
to be recorded before lodging its release, or a notice for that. Lodging or revising any sooner gets 409
`no_such_charge`, with a `field` for a completion's first such step. Whether the charge is still in force
is tested only on recording.

An amendment is one of these:

    {"type":"strike","entry":2}
    {"type":"replace","entry":2,"dealing":{"type":"transfer","moves":[{"from":"ann","to":"di","share":"1/3"}]}}
    {"type":"reregister","description":"The new mill","owners":[{"owner":"ann","share":"1"}]}

One step of a completion can be replaced alone, and one of its releases can be struck out or restored
alone. But a correction gets 409 `completion_split` if it would leave one of a completion's transfers or
charges struck out while any of that completion's entries stands.

## What's proved, and what isn't

The proofs take the store's own code and its indexes on trust. Those about the saved data are proved
for every route, including any that's added later. Some start from the fact that the data was right
before the change. That's proved of an empty register, and isn't checked when saved data is opened.

Two gaps apply throughout:

- The proofs about routes say what never happens. That a fair request is accepted, and that what's saved
  is what was sent, are only tested.
- The rules about applications and notices don't bind a correction. One registrar can strike out or
  replace an entry with no application, whatever notices are live. That can move a share, or end or alter
  a charge, though the history still shows it.

Proved about shares and charges:

- The shares in every title add up to exactly one. A first registration gives each owner just what's
  listed for them, and has no charges.
- After a transfer, everyone has what they had, plus all that they bought, less all that they sold.
  Nobody sells more than they hold, and no one charge is for more than its owner holds. A charge or a
  release changes nobody's share.
- In every title, each charge burdens exactly the fraction that it was secured on, and no more of
  anyone's land than they own. Each share that's sold is charged in the same proportion as its
  seller's holding was, and the rest of the burden stays where it was. Recording an application never
  alters a charge's terms, and ends a charge only by releasing it.
- No route lodges or revises a dealing or a notice unless each of its releases names an entry that has
  already recorded a charge on that parcel. An application from before this rule may name any number.
- A title refuses a dealing only because a share isn't held, a charge isn't in force, or the title would
  be too large. What counts as too large is only tested.

Proved about notices:

- While a notice is live, no route records a transfer or a charge that was lodged after it, unless
  that was lodged under this notice or an earlier live one, by its conveyancer and for a dealing that it
  covers. The same goes for every step of a completion that has a transfer or a charge among its steps.
  This doesn't promise that the protected dealing will still fit the title, since an earlier application
  may take its share.
- A notice covers just its dealing with any of the releases left out, so never other transfers or charges
  than it named. That what's left after someone else's release can be lodged or revised under the notice,
  and then recorded, is only tested.
- The notices that are found to block an application are just those that the rule above names.
- While a notice is live, an application that it doesn't hold up can't be revised to a different dealing,
  unless that's releases alone, or one that its own live notice covers.
- No route chooses an application's place in the queue, or a date. Each takes the next number and the
  current time, or the time of the parcel's last change if that's later. That a notice lasts for the
  configured period is only tested.

Proved about completions:

- A change that enters any step of a completion enters all of them, just as they were lodged or last
  revised, in order, with consecutive numbers and one time, and marks the application as recorded. That a
  change is saved whole through a crash is the store's job, and is only tested.
- The title that's saved with each step is the one that it leads to from the title before, by the same
  rules as if it were a dealing by itself. That the quotas apply at each step, and which step a refusal
  names, are only tested.
- The check behind `completion_split` fails just when a correction would leave one of a completion's
  transfers or charges struck out while any of its entries stands. That no route skips it isn't proved,
  but is checked on every change.
- That no search uses a title from between two steps is checked on every call, and isn't proved.

Proved about revisions:

- Only the conveyancer named on an application revises it, only while it's pending, and never if it's a
  notice. Its number, its date and the notice that it was lodged under stay as they were.
- Each change to a dealing adds one revision, which holds the dealing that it replaced. No route edits or
  erases a revision. That a reply shows them all, and that a dealing keeps its `type`, are only tested.
- No route gives an application more than 10 revisions. One that got tens of megabytes of them before that
  limit may still be too large to show. What revisions take on disk is only tested.
- The route that records enters a dealing only if, in that same change, the application has just as many
  revisions as the registrar said. Reading that count from the body is only tested.

Proved about history:

- No route edits or erases an entry or a past title, or changes an application except by adding a
  decision or a revision. A decision is final, except that a recorded notice can be ended. Entries have
  no gaps, and are in order of date.
- A dealing is entered only from a pending application, just as it was lodged or last revised, and so at
  most once. Each recorded dealing has an entry for each of its steps, saved with the title that it leads to.
- No route lets the conveyancer named on an application or a notice record it. That this is who lodged
  it is checked on every change. The server can't tell that two names are one person.
- Every saved title, including a correction's, is what replaying the whole history up to then gives,
  with the latest amendment to each entry. A correction amends only earlier entries. Which kinds of
  amendment suit an entry is only tested.
- For a given entry, a search uses that title, or with `corrected=true` the one that a whole replay
  with every correction gives. Finding the entry for a date, finding an owner's parcels, and writing
  the reply are only tested.

Proved about privacy: who lodged someone else's application, and what it's for or was revised from, make
no difference to a parcel's live notices, to what a conveyancer is shown of any one application, or to
whether they may lodge under a notice. That trusts each handler to pass the real caller. The lists and
other replies are only tested, by comparing two servers that differ in the secret.

Proved about searches: no route that only reads, apart from `/healthz`, gives an answer without first
passing the check for unknown parameters. That the check refuses just the right names, that the route
then uses the others, and that a list refuses a `from` that isn't its own, are only tested.

Checked at run time, on every change, and not proved: only the right role makes each kind of change,
in their own name, a notice protects only one application at a time, and no lodging or revision takes a
conveyancer past 5,000,000 bytes in a day. Measuring a dealing's bytes is only tested.

Also only tested: reading requests and shares from JSON, signing in, which roles may read what,
simultaneous approvals and revisions, and crashes. Some of the tests compare the server with a slow model,
and the scripts in test/ run the built program with the largest titles, the longest completions and a full
day's quotas, and on a register that an earlier release wrote.
