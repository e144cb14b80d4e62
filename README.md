# Parcel title transfer registry

An HTTP land registry, written in Stet. It records who owns what fraction of each parcel, the charges
on those shares, and the whole history. Conveyancers lodge applications, registrars record or reject
them, and searchers look up any date. NOTES.md has the open questions and the finer rules.

## Running it

Build it with `stet build`, which writes tmp/main. Each line of the file of tokens has a name, a
role and a token. The roles are 1 for a searcher, 2 for a conveyancer and 3 for a registrar.

```sh
SAM=$(openssl rand -hex 16) CORA=$(openssl rand -hex 16) RITA=$(openssl rand -hex 16)
printf 'sam 1 %s\ncora 2 %s\nrita 3 %s\n' $SAM $CORA $RITA > tokens.txt
tmp/main &
```

| Setting | Default | |
|-|-|-|
| `TOKENS_FILE` | tokens.txt | It's read again when it changes, so removing a line revokes a token. A line may have `sha256:HEX` in place of the token |
| `NOTICE_PERIOD` | 30d | How long a priority notice lasts |
| `DATA` | data | Where the register is saved. It also has to fit in memory, with a copy of the title for each entry |
| `HOST`, `PORT` | 127.0.0.1, 8080 | |

Here Ann's half is reserved for Cy, a later sale to Di is blocked, and Cy's goes through:

```sh
post() { curl -s -H "Authorization: Bearer $1" "127.0.0.1:8080$2" --json "${3:-}"; echo; }
to_cy='{"type":"transfer","moves":[{"from":"ann","to":"cy","share":"1/3"}]}'
to_di='{"type":"transfer","moves":[{"from":"ann","to":"di","share":"1/2"}]}'

post $RITA /parcels '{"id":"mill","description":"The old mill",
  "owners":[{"owner":"ann","share":"1/2"},{"owner":"bo","share":"1/2"}]}'
post $CORA /parcels/mill/notices '{"dealing":'$to_cy'}'                   # application 1
post $CORA /parcels/mill/applications '{"dealing":'$to_di'}'              # 2
post $CORA /parcels/mill/applications '{"dealing":'$to_cy',"notice":1}'   # 3
post $RITA /parcels/mill/applications/2/record                            # 409 blocked
post $RITA /parcels/mill/applications/3/record
curl -s -H "Authorization: Bearer $SAM" "127.0.0.1:8080/parcels/mill?on=$(date -u +%F)"
```

## Routes

| Route | Who | |
|-|-|-|
| `POST /parcels` | registrar | Registers `{id, description, owners}` as entry 1 |
| `POST /parcels/:parcel/notices` | conveyancer | Lodges a priority notice for `{dealing}` |
| `POST /parcels/:parcel/applications` | conveyancer | Lodges `{dealing}`, with `notice` if one protects it |
| `POST /parcels/:parcel/applications/:number/record` | registrar | |
| `POST /parcels/:parcel/applications/:number/reject` | registrar | Takes `{reason}` |
| `POST /parcels/:parcel/applications/:number/withdraw` | its conveyancer | |
| `POST /parcels/:parcel/corrections` | registrar | Takes `{reason, amendments}` |
| `GET /applications?status=pending` | registrar, or a conveyancer for their own | The oldest first. Also `recorded`, `rejected` or `withdrawn` |
| `GET /parcels/:parcel/applications`, and `…/:number` | the same | Each has its `decisions`, and the notices that it's `blocked_by` |
| `GET /parcels/:parcel` | any role | Owners, charges and live notices |
| `GET /owners/:owner/holdings` | any role | |
| `GET /parcels/:parcel/history`, and `…/:entry/title` | any role | The entries, and the title just after one |

A title or an owner's holdings can be asked for `?on=2027-03-01`, which gives what the register said
at the end of that day, in UTC. Add `&corrected=true` for what it should have said. Lists take `limit`,
and `from` with the last page's `next`. A write that repeats an `Idempotency-Key` gets its first reply.
A refusal looks like `{"error":"blocked","message":"…"}`. `GET /healthz` needs no token.

A share is a fraction of the whole parcel, as text. A dealing is one of these:

    {"type":"transfer","moves":[{"from":"ann","to":"cy","share":"1/3"}]}
    {"type":"charge","owner":"ann","share":"1/6","lender":"bank","amount":5000000}
    {"type":"release","charge":3}

A charge is known by the number of the entry that recorded it. An amendment is one of these:

    {"type":"strike","entry":2}
    {"type":"replace","entry":2,"dealing":{"type":"transfer","moves":[{"from":"ann","to":"di","share":"1/3"}]}}
    {"type":"reregister","description":"The new mill","owners":[{"owner":"ann","share":"1"}]}

## What's proved, and what isn't

Proved, taking the store's own code on trust:

- The shares in every title add up to exactly one.
- Each move of a transfer takes just its share from the seller and gives it to the buyer, and leaves
  everyone else's alone. A move or a charge needs the owner to hold that much. A charge or a release
  changes nobody's share.
- In every title, each charge burdens exactly the fraction that it was secured on, and no more of
  anyone's land than they own. Each move takes its proportion of every charge to the buyer. No
  recorded dealing but its own release ends a charge or alters its terms.
- Given a parcel's notices, an application is blocked by just those that are live and earlier than
  it, unless its own notice is live and no later than they are. Finding the notices is only tested.
- No route edits or erases an entry or a past title, or changes an application except by adding a
  decision. A dealing is entered only from a pending application, just as it was lodged.

Checked at run time, on every change: nothing is recorded ahead of an earlier live notice, only the
right role makes each kind of change, and entries are in order of date.

Only tested: that the routes save the title that the proved steps lead to, first registration,
searches, replaying a correction, matching an application to its notice, who may read what,
simultaneous approvals, and crashes. Some of those tests compare the server with a slow model, and
test/run.py runs the built program with the largest titles.
