# Parcel title transfer registry

This is a land registry that runs as an HTTP service, and is written in Stet. It records who owns what
fraction of each parcel of land, and which debts are secured on those shares. It keeps the whole history,
so you can ask who owned what on any date.

It has three kinds of user. A *conveyancer* lodges applications for clients, a *registrar* records or
rejects them, and a *searcher* looks things up. This page also uses these words:

- A *title* says who owns a parcel, and what charges are on it. A *charge* is a debt, such as a mortgage,
  and its *burdens* say whose shares carry it now. A *release* ends a charge.
- A *dealing* is what an application asks for. It's a transfer, a charge, a release, or a *completion*,
  which is several of those *steps* made as one.
- An *entry* is a numbered line in a parcel's history. Recording an application makes one for each step.
- A *priority notice* reserves a parcel for one dealing. It's *live* until it expires, or is withdrawn or
  rejected, and meanwhile it blocks the transfers and charges that were lodged after it.

NOTES.md has the rules that must always hold, and the finer rules that this page leaves out.

## Running it

You need `stet`, and for these examples `openssl` and `curl` 7.82 or later. Run them in order, in one shell,
from the top of a fresh checkout.

First build the server, give three people a token each, and start it. Each line of tokens.txt has a name, a
role and a token. The roles are 1 for a searcher, 2 for a conveyancer and 3 for a registrar.

```sh
stet build
SAM=$(openssl rand -hex 16) CORA=$(openssl rand -hex 16) RITA=$(openssl rand -hex 16)
printf 'sam 1 %s\ncora 2 %s\nrita 3 %s\n' $SAM $CORA $RITA > tokens.txt
tmp/main > server.log 2>&1 &
curl -s --retry 10 --retry-connrefused 127.0.0.1:8080/healthz; echo   # waits until it's ready

get() { curl -s -H "Authorization: Bearer $1" "127.0.0.1:8080$2"; echo; }
post() { curl -s -H "Authorization: Bearer $1" "127.0.0.1:8080$2" --json "${3:-}"; echo; }
```

### A sale under a notice

Rita registers a mill, which Ann and Bo own equally. Cora lodges a notice for Ann's sale of a third of it to
Cy. A later sale to Di is then blocked, and the sale to Cy goes through.

```sh
to_cy='{"type":"transfer","moves":[{"from":"ann","to":"cy","share":"1/3"}]}'
to_di='{"type":"transfer","moves":[{"from":"ann","to":"di","share":"1/2"}]}'

post $RITA /parcels '{"id":"mill","description":"The old mill",
  "owners":[{"owner":"ann","share":"1/2"},{"owner":"bo","share":"1/2"}]}'
post $CORA /parcels/mill/notices '{"dealing":'$to_cy'}'                   # application 1
post $CORA /parcels/mill/applications '{"dealing":'$to_di'}'              # application 2
post $CORA /parcels/mill/applications '{"dealing":'$to_cy',"notice":1}'   # application 3
post $RITA /parcels/mill/applications/2/record                            # 409 blocked
post $RITA /parcels/mill/applications/3/record                            # entry 2
get $SAM "/parcels/mill?on=$(date -u +%F)"
```

The last line prints the title as of today, all on one line:

```json
{"id":"mill","description":"The old mill","entry":2,
 "owners":[{"owner":"ann","share":"1/6"},{"owner":"bo","share":"1/2"},{"owner":"cy","share":"1/3"}],
 "charges":[],"later_corrections":[]}
```

### A purchase with a mortgage

Di buys Ann's house with a mortgage, as one completion. Ann's own mortgage is released, the land is
transferred, and it's charged to Di's lender, or else none of that happens.

```sh
post $RITA /parcels '{"id":"house","description":"The house","owners":[{"owner":"ann","share":"1"}]}'
post $CORA /parcels/house/applications '{"dealing":
  {"type":"charge","owner":"ann","share":"1","lender":"oldbank","amount":100}}'   # application 1
post $RITA /parcels/house/applications/1/record                                   # entry 2

purchase='{"type":"completion","steps":[
  {"type":"release","charge":2},
  {"type":"transfer","moves":[{"from":"ann","to":"di","share":"1"}]},
  {"type":"charge","owner":"di","share":"1","lender":"newbank","amount":150}]}'
post $CORA /parcels/house/notices '{"dealing":'"$purchase"'}'                     # application 2
post $CORA /parcels/house/applications '{"dealing":'"$purchase"',"notice":2}'     # application 3
post $RITA /parcels/house/applications/3/record                                   # entries 3 to 5
get $SAM /parcels/house                                                           # Di, under charge 5
```

### Fixing a slip

Cora names the wrong charge in a release, and revises her application while it's pending. Rita then has to
say how many revisions she saw. The last line stops the server.

```sh
post $CORA /parcels/house/applications '{"dealing":{"type":"release","charge":2}}'    # application 4
post $CORA /parcels/house/applications/4/revise '{"dealing":{"type":"release","charge":5}}'
post $RITA /parcels/house/applications/4/record                                       # 409 revised
post $RITA /parcels/house/applications/4/record '{"revisions":1}'                     # entry 6
kill $!
```

## Settings

The server reads these from its environment.

| Setting | Default | What it does |
|-|-|-|
| `TOKENS_FILE` | tokens.txt | It names the file of tokens. |
| `NOTICE_PERIOD` | 30d | It says how long a priority notice lasts. |
| `DATA` | data | It names the folder where the register is saved. |
| `STET_MEMORY` | all of the machine's or container's | It limits the server's memory, as in `2G`. |
| `HOST`, `PORT` | 127.0.0.1, 8080 | They say where the server listens. |

The file of tokens is read again when it changes, so removing a line revokes a token within about two
seconds. If the file is missing or has a bad line, all of the old tokens stay, and the log says so. To remove
the last token, leave just a comment in the file, and send the server a SIGHUP. A line may have `sha256:HEX`
in place of the token.

## Limits to know about

If you run the registry:

- Stop the server before copying its data folder, since a partial copy may open with entries missing.
- The register has to fit in memory, with a copy of the title for each entry. When memory is full, writes get
  507, even withdrawing a notice. A restart with a larger `STET_MEMORY` mends that.
- Take a backup before you upgrade. A version from before revisions won't open a register that has them.
- What an earlier version accepted still stands. An old application may have more than 10 revisions, or
  release a number that no charge has taken yet, and it's decided like any other.

If you use it:

- A title holds up to 100 charges, and 2,000 holdings and burdens together, so a large block of flats needs
  several parcels. Past those, recording gets 409 `title_too_large`.
- A search doesn't show an earlier pending application, and a notice doesn't hold one up. So it may still
  take the share that your notice was to protect.
- Protection ends with the notice, even for an application that was lodged in time. One that's still pending
  then has only its own place in the queue.
- Don't revise a protected completion to releases alone. Once that's recorded, it has used up your notice. The
  sale then gets 409 `notice_used` under the notice, and is `blocked` without it until the notice ends.
  Lodge such releases apart from the notice.

## Routes

| Route | Who may call it | What it does |
|-|-|-|
| `POST /parcels` | a registrar | It registers `{id, description, owners}` as entry 1. |
| `POST /parcels/:parcel/notices` | a conveyancer | It lodges a priority notice for `{dealing}`. |
| `POST /parcels/:parcel/applications` | a conveyancer | It lodges `{dealing}`, with `notice` if one protects it. |
| `POST /parcels/:parcel/applications/:number/revise` | its conveyancer | It gives a pending application a new `{dealing}`. |
| `POST /parcels/:parcel/applications/:number/record` | a registrar | It records the application, and may take `{revisions}`. |
| `POST /parcels/:parcel/applications/:number/reject` | a registrar | It rejects the application, and takes `{reason}`. |
| `POST /parcels/:parcel/applications/:number/withdraw` | its conveyancer | It withdraws the application. |
| `POST /parcels/:parcel/corrections` | a registrar | It corrects earlier entries, and takes `{reason, amendments}`. |
| `GET /applications?status=pending` | a registrar, or a conveyancer for their own | It lists applications, the oldest first. The status may also be `recorded`, `rejected` or `withdrawn`. |
| `GET /parcels/:parcel/applications`, and `…/:number` | the same | They show each application with its `revisions`, its `decisions`, and the notices that it's `blocked_by`. |
| `GET /parcels/:parcel` | any role | It shows the owners, the charges and the live notices. |
| `GET /owners/:owner/holdings` | any role | It lists an owner's share of each parcel. |
| `GET /parcels/:parcel/history`, and `…/:entry/title` | any role | They show the entries, and the title just after one, or after the whole of its completion. |
| `GET /healthz` | anyone, with no token | It says that the server is ready. |

### Requests and refusals

A refusal looks like `{"error":"blocked","message":"…"}`. A body may have 64 KiB, and a larger one gets 413.

A write that repeats an `Idempotency-Key` gets its first reply, or 409 `already_done` if that was too large to
keep, as one over 1 MiB is.

### Searches and lists

You can ask for a title or an owner's holdings `?on=2027-03-01`, which gives what the register said at the end
of that day, in UTC. Add `&corrected=true` for what it should have said. That replays the history from the
first mistake to that date, and gets 504 if it takes over 30 seconds.

A list comes in pages of 50 items, or of `limit`, which is from 1 to 200. For the next page, pass the last
one's `next` as `from`. On the final page, `next` is null.

A GET with a parameter that its route doesn't take gets 400 `unknown_name`, with that name in `field`. Only
`/healthz` takes anything.

### Dealings

A share is a fraction of the whole parcel, as text. A dealing is one of these:

    {"type":"transfer","moves":[{"from":"ann","to":"cy","share":"1/3"}]}
    {"type":"charge","owner":"ann","share":"1/6","lender":"bank","amount":5000000}
    {"type":"release","charge":3}
    {"type":"completion","steps":[DEALING, DEALING, …]}

A charge is known by the number of the entry that recorded it. So a chain of sales has to wait for a charge
to be recorded before lodging its release, or a notice for that. Lodging or revising any sooner gets 409
`no_such_charge`, with a `field` for a completion's first such step. Whether the charge is still in force
is tested only on recording.

### Decisions

A registrar can't record an application that was lodged under their own name, and gets 403 `own_application`.
A decision is final, except that a recorded notice can still be rejected or withdrawn.

### Completions

A completion has 2 to 20 steps, of the other three kinds. Each becomes an entry of its own, with `step`
and `steps` beside its `dealing`. If one fails, nothing is entered, and the 409 has a `field` such as
"dealing.steps[0]".

A completion needs to leave room under the limit on a body, to be lodged under its notice or restored.
Lodging it under a notice takes about 15 bytes more than the notice did. Restoring it once it's struck out
takes up to about 900 more than lodging it, plus the reason.

### Notices

A live notice blocks a later transfer or charge, unless that's protected by this notice or an earlier live
one. It never blocks a release, and it blocks a completion unless all of its steps are releases.

A notice protects one application by the same conveyancer, which has to name the notice and have a dealing
that it covers. It covers its own dealing with any of the releases left out, and the other steps in the same
order. So if someone else releases a charge first, revise the completion to leave that release out. Where one
step is left, withdraw the completion, and lodge that step under the same notice.

### Revisions

An application's `revisions` come oldest first. Each has its time as `at`, and the dealing that it
replaced as `was`. Revising a notice, or changing a dealing's `type`, gets 409 `not_revisable`. An
application may have 10 revisions, and another gets 409 `too_many_revisions`.

To record an application, a registrar sends `{revisions}` with how many they saw, or no body for 0. A wrong
count gets 409 `revised`.

A revised application keeps its place in the queue, so a live notice limits what it can become. While its
own notice is live, it has to be a dealing that the notice covers, or it gets 409 `not_as_notified`. Otherwise,
ahead of a later live notice its dealing can't change at all, or it gets 409 `blocked`. A revision to releases
alone is free of both, but see the warning under "Limits to know about".

### Corrections

A correction puts a mistake right with a new entry, and the old one stays in the history. It needs only one
registrar, and no second person looks at it. Each of its amendments is one of these:

    {"type":"strike","entry":2}
    {"type":"replace","entry":2,"dealing":{"type":"transfer","moves":[{"from":"ann","to":"di","share":"1/3"}]}}
    {"type":"reregister","description":"The new mill","owners":[{"owner":"ann","share":"1"}]}

One step of a completion can be replaced alone, and one of its releases can be struck out or restored
alone. But a correction gets 409 `completion_split` if it would leave one of a completion's transfers or
charges struck out while any of that completion's entries stands.

### Daily quotas

A conveyancer may lodge 10,000 dealings in a UTC day, and 5,000,000 bytes of them as the registry shows
them. Past those, they get 409 `too_many_applications` or `too_many_bytes`. A revision's dealing counts
toward the bytes.

## What's proved, and what isn't

### In short

Something that's *proved* has been shown by the compiler to hold for every request that anyone could send.
Something that's *only tested* has been tried on many examples, and could still be wrong on another.

These things are proved:

- The shares in a parcel add up to exactly one, and nobody sells more than they hold.
- A charge follows its share through every sale, and no dealing but its release ends it.
- While a notice is live, a transfer or a charge that was lodged after it is recorded only if that notice, or
  an earlier live one, protects it.
- An application is entered at most once, with all of its steps, as it was lodged or last revised. The
  conveyancer who is named on it can't record it.
- No entry is ever edited or erased.

The proofs leave two large gaps. They say what never happens, so it's only tested that a fair request is
accepted, and that what's saved is what was sent. And the rules about applications and notices don't bind a
correction. One registrar can strike out or replace an entry with no application, whatever notices are live.
That can move a share, or end or alter a charge, though the history still shows it.

That only the right role makes each change isn't proved, but is checked every time. Signing in, who may read
what, finding the entry for a date, and surviving a crash are only tested.

### In detail

`stet prove --thorough` checks the proofs, and `stet test --thorough --scripts` runs the tests.

The proofs take the store's own code and its indexes on trust. Those about the saved data are proved
for every route, including any that's added later. Some start from the fact that the data was right
before the change. That's proved of an empty register, and isn't checked when saved data is opened.

These are proved about shares and charges:

- The shares in every title add up to exactly one. A first registration gives each owner just what's
  listed for them, and has no charges.
- After a transfer, everyone has what they had, plus all that they bought, less all that they sold.
  Nobody sells more than they hold, and no one charge is for more than its owner holds. A charge or a
  release changes nobody's share.
- In every title, each charge burdens exactly the fraction that it was secured on, and no more of
  anyone's land than they own. Each share that's sold is charged in the same proportion as its
  seller's holding was, and the rest of the burden stays where it was. Recording an application never
  alters a charge's terms, and ends a charge only by releasing it.
- No route lodges or revises a dealing or a notice unless each of its releases names an entry that has
  already recorded a charge on that parcel. An application from before this rule may name any number.
- A title refuses a dealing only because a share isn't held, a charge isn't in force, or the title would
  be too large. What counts as too large is only tested.

These are proved about notices:

- While a notice is live, no route records a transfer or a charge that was lodged after it, unless
  that was lodged under this notice or an earlier live one, by its conveyancer and for a dealing that it
  covers. The same goes for every step of a completion that has a transfer or a charge among its steps.
  This doesn't promise that the protected dealing will still fit the title, since an earlier application
  may take its share.
- A notice covers just its dealing with any of the releases left out, so never other transfers or charges
  than it named. That what's left after someone else's release can be lodged or revised under the notice,
  and then recorded, is only tested.
- The notices that are found to block an application are just those that the rule above names.
- While a notice is live, an application that it doesn't hold up can't be revised to a different dealing,
  unless that's releases alone, or one that its own live notice covers.
- No route chooses an application's place in the queue, or a date. Each takes the next number and the
  current time, or the time of the parcel's last change if that's later. That a notice lasts for the
  configured period is only tested.

These are proved about completions:

- A change that enters any step of a completion enters all of them, just as they were lodged or last
  revised, in order, with consecutive numbers and one time, and marks the application as recorded. That a
  change is saved whole through a crash is the store's job, and is only tested.
- The title that's saved with each step is the one that it leads to from the title before, by the same
  rules as if it were a dealing by itself. That the quotas apply at each step, and which step a refusal
  names, are only tested.
- The check behind `completion_split` fails just when a correction would leave one of a completion's
  transfers or charges struck out while any of its entries stands. That no route skips it isn't proved,
  but is checked on every change.
- That no search uses a title from between two steps is checked on every call, and isn't proved.

These are proved about revisions:

- Only the conveyancer named on an application revises it, only while it's pending, and never if it's a
  notice. Its number, its date and the notice that it was lodged under stay as they were.
- Each change to a dealing adds one revision, which holds the dealing that it replaced. No route edits or
  erases a revision. That a reply shows them all, and that a dealing keeps its `type`, are only tested.
- No route gives an application more than 10 revisions. One that got tens of megabytes of them before that
  limit may still be too large to show. What revisions take on disk is only tested.
- The route that records enters a dealing only if, in that same change, the application has just as many
  revisions as the registrar said. Reading that count from the body is only tested.

These are proved about history:

- No route edits or erases an entry or a past title, or changes an application except by adding a
  decision or a revision. A decision is final, except that a recorded notice can be ended. Entries have
  no gaps, and are in order of date.
- A dealing is entered only from a pending application, just as it was lodged or last revised, and so at
  most once. Each recorded dealing has an entry for each of its steps, saved with the title that it leads to.
- No route lets the conveyancer named on an application or a notice record it. That this is who lodged
  it is checked on every change. The server can't tell that two names are one person.
- Every saved title, including a correction's, is what replaying the whole history up to then gives,
  with the latest amendment to each entry. A correction amends only earlier entries. Which kinds of
  amendment suit an entry is only tested.
- For a given entry, a search uses that title, or with `corrected=true` the one that a whole replay
  with every correction gives. Finding the entry for a date, finding an owner's parcels, and writing
  the reply are only tested.

For privacy, it's proved that who lodged someone else's application, and what it's for or was revised from,
make no difference to a parcel's live notices, to what a conveyancer is shown of any one application, or to
whether they may lodge under a notice. That trusts each handler to pass the real caller. The lists and other
replies are only tested, by comparing two servers that differ in the secret.

For searches, it's proved that no route that only reads, apart from `/healthz`, gives an answer without
first passing the check for unknown parameters. That the check refuses just the right names, that the route
then uses the others, and that a list refuses a `from` that isn't its own, are only tested.

Three rules aren't proved, but are checked on every change. Only the right role makes each kind of change,
in their own name. A notice protects only one application at a time. No lodging or revision takes a
conveyancer past 5,000,000 bytes in a day. Measuring a dealing's bytes is only tested.

Reading requests and shares from JSON, signing in, which roles may read what, simultaneous approvals and
revisions, and crashes are also only tested. Some of the tests compare the server with a slow model, and the
scripts in test/ run the built program with the largest titles, the longest completions and a full day's
quotas, and on a register that an earlier version wrote.
