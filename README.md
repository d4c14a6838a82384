# Drama Licensing Windows

This HTTP service keeps a television distributor from selling the same rights twice. Its staff book
exclusive showing periods for dramas, and a period can start a set time after another buyer's
premiere or finale, whose date isn't known yet. The service works out the earliest and latest dates
along those chains, narrows them as airings are recorded, and reports what's safe to sell.

## How a sale works

A **deal** gives one buyer some **rights** for a period, such as a year of broadcast in Spain, in
Spanish. Every deal is exclusive. It can also have **holdbacks**, which are periods when no other
buyer may show the drama in some way, such as by streaming it.

A deal starts on a fixed date, or it **follows** another deal and starts some days after one of that
deal's **airings**, which are its premiere and its finale. The contract gives each airing a range of
days, so a deal that follows one has a range of starts. Its **widest period** runs from its earliest
start to its latest end, and so has every day that it could turn out to cover.

Sales agents reserve deals, and managers approve them and record airings. A deal has one of four
statuses, and it's **sold** in any of them but the first.

| Status | What it means |
|-|-|
| `reserved` | Someone has asked for it. It may overlap other deals, and doesn't stop their sale. |
| `confirmed` | A manager approved it, and its widest period was clear of every other sale. |
| `secured` | A manager approved it. Its widest period overlaps a holdback, but it **waits out** that holdback, since its start is counted from the same airing as the holdback's end, and comes later. |
| `disputed` | An airing was forced outside its range or withdrawn, and that pushed it into another sale's way. |

## Running it

Build the server and start it:

    stet build
    MANAGER_NAME=meral MANAGER_PASSWORD='a long password' tmp/main

Those two settings create the **head manager**, who adds the rest of the staff. The server listens
on `HOST` and `PORT` (127.0.0.1:8080), and keeps its data in the folder `DATA` (data/).

## An example

This needs bash, curl and Python, and a server that has no dramas yet. In another shell, log in and
add a drama:

```sh
api() { curl -s "127.0.0.1:8080$1" ${TOKEN:+-H "Authorization: Bearer $TOKEN"} "${@:2}"; }
field() { python3 -c "import json, sys; print(json.load(sys.stdin)['$1'])"; }
TOKEN=$(api /login --json '{"name": "meral", "password": "a long password"}' | field token)
DRAMA=/dramas/$(api /dramas --json '{"title": "Kara Sevda"}' | field id)
```

Nova buys a year of Spanish broadcast. It will premiere within 30 days of the start, and air the
finale 100 to 160 days after the premiere. Nobody else may stream the drama in Spain until 90 days
after that. Mega's year in Chile starts 30 days after Nova's finale.

```sh
NOVA=$(api $DRAMA/deals --json '{
  "buyer": "Nova",
  "rights": {"territories": ["ES"], "languages": ["es"], "media": ["broadcast"]},
  "start": {"on": "2026-03-01"},
  "days": 365,
  "premiere": {"min_days": 0, "max_days": 30},
  "finale": {"min_days": 100, "max_days": 160},
  "holdbacks": [{
    "rights": {"territories": ["ES"], "languages": ["all"], "media": ["streaming"]},
    "from": {"event": "start"},
    "until": {"event": "finale", "days": 90}
  }]
}' | field id)
api $DRAMA/deals/$NOVA/confirm --json '{"revision": 1}' | field status  # confirmed

api $DRAMA/deals --json '{
  "buyer": "Mega",
  "rights": {"territories": ["CL"], "languages": ["es"], "media": ["broadcast"]},
  "start": {"after": {"deal": "'$NOVA'", "airing": "finale", "days": 30}},
  "days": 365,
  "premiere": {"min_days": 0, "max_days": 30},
  "finale": {"min_days": 100, "max_days": 160}
}' | field dates  # It starts between 2026-07-09 and 2026-10-07.
```

Vix wants to stream it in Spain from the day after the holdback ends. A fixed date is only safe if
it allows for the latest finale, but the report also gives the start that waits out the holdback.
Vix's widest period overlaps the holdback, so the deal can't be confirmed yet. It can be secured,
which keeps rivals out just as well:

```sh
SPAIN="$DRAMA/availability?territory=ES&language=es&medium=streaming&from=2026-03-01"
api "$SPAIN" | field safe       # from 2026-12-07
api "$SPAIN" | field obstacles  # Nova's holdback, with an `after` of 91 days from the finale

VIX=$(api $DRAMA/deals --json '{
  "buyer": "Vix",
  "rights": {"territories": ["ES"], "languages": ["es"], "media": ["streaming"]},
  "start": {"after": {"deal": "'$NOVA'", "airing": "finale", "days": 91}},
  "days": 365,
  "premiere": {"min_days": 0, "max_days": 30},
  "finale": {"min_days": 100, "max_days": 160}
}' | field id)
api $DRAMA/deals/$VIX | field conflicts                               # Nova, as waited_out
api $DRAMA/deals/$VIX/confirm --json '{"revision": 1}' | field error  # conflict
api $DRAMA/deals/$VIX/secure --json '{"revision": 1}' | field status  # secured
api "$SPAIN" | field safe                                             # from 2027-12-07
```

Nova's airings fix Mega's and Vix's starts, confirm Vix's deal, and free 54 more days of streaming:

```sh
api $DRAMA/deals/$NOVA/airings/premiere -X PUT --json '{"date": "2026-03-10"}' > /dev/null
api $DRAMA/deals/$VIX | field status         # secured
api $DRAMA/deals/$NOVA/airings/finale -X PUT --json '{"date": "2026-07-15"}' > /dev/null
api $DRAMA/deals/$VIX | field status         # confirmed
api $DRAMA/deals/$VIX | field widest_period  # from 2026-10-14 until 2027-10-13
api "$SPAIN" | field safe                    # from 2027-10-14
```

## Routes

Staff are agents and managers. They send the token from `POST /login` with each request, as in the
example.

| Route | Who | What it does |
|-|-|-|
| `POST /login` | anyone | Takes `name` and `password`, and returns a bearer `token` |
| `POST /logout`, `POST /password` | staff | Ends the session, or takes `password` and `new_password` |
| `GET /staff` | staff | Lists the staff |
| `POST /staff`, `DELETE /staff/:id` | managers | Adds someone (`name`, `password`, and `job`, which is `agent` or `manager`), or disables them |
| `GET /dramas` | staff | Lists dramas, `limit` at a time. Pass a page's `next` as `from` |
| `POST /dramas` | managers | Adds a drama, with a `title` that the catalog doesn't have |
| `GET /healthz` | anyone | Says whether the server is ready |

These are under `/dramas/:drama`:

| Route | Who | What it does |
|-|-|-|
| `GET /deals` | staff | Lists the deals with their date ranges, each after the one that it follows |
| `GET /deals/:id` | staff | Shows one, with its `conflicts` |
| `POST /deals` | staff | Reserves a deal |
| `PUT /deals/:id`, `DELETE /deals/:id` | managers, or its agent while it's reserved | Replaces its terms, given their `revision`, or cancels it. A sold deal takes `?sold=true` |
| `POST /deals/:id/confirm` | managers | Confirms it, given the `revision` that the manager has read |
| `POST /deals/:id/secure` | managers | The same, except that holdbacks which it waits out don't stop it |
| `POST /reservations/clear` | managers | Cancels the reservations that are stale `before` a date, and returns them as `canceled` |
| `PUT /deals/:id/airings/:airing` | managers | Records the `date` of the `premiere` or the `finale`, and returns the deals that `changed` |
| `DELETE /deals/:id/airings/:airing` | managers | Withdraws a record that was a mistake |
| `GET /availability` | staff | Reports the `safe` periods, the `obstacles`, and any airings that are `overdue` |

## The rules

NOTES.md lists the rules that must always hold, and the finer points that this section leaves out.

### Titles

Adding a title that the catalog already has gets 409 `title_taken`, with that drama's id in the
message. So a remake needs its own title, such as "Kara Sevda (2027)".

Titles are compared ignoring capitals, spaces at either end, and whether an accented letter was
typed as one character or two. I, İ, ı and i count as one letter. Other differences count, so
"Diriliş" and "Dirilis" are two dramas. A title is shown as it was typed.

If an earlier release saved a title twice, both copies keep working. Each has its own deals, so sell
from only one.

### A deal's terms

Rights list ISO 3166-1 territories and ISO 639-1 languages, or `all`. The media are `broadcast`,
`pay_tv`, `streaming`, `home_video` and `in_flight`.

Every length and delay is in days, and a period includes its first and last days. The `premiere` is
counted from the start, and the `finale` from the premiere. A holdback's `from` and `until` are each
counted in `days` from the deal's `start`, `premiere`, `finale` or `end`. A negative number is
before that event, and leaving `days` out means on its day.

A holdback binds only other buyers' deals. Two deals have the same buyer when their `buyer` texts
are exactly equal, capitals and spaces included. Two exclusive periods conflict whoever bought them.

### Confirming and securing

A manager confirms or secures a deal by sending the `revision` of its terms that they've read.
Securing gets 409 `conflict` if the deal's widest period overlaps a sold deal's, or if a holdback of
either could reach the other, which doesn't wait it out. Confirming is stricter, and also refuses a
deal that would be `secured`. So of two rival reservations, the first to be approved wins. A chain
has to be sold from its beginning.

A deal waits out a holdback when it starts after an airing of the holdback's own deal, the
holdback's `until` counts from that same airing, and the delay is greater than `until`'s `days`.
Where nothing else overlaps, the two list each other in `conflicts` as `waited_out`.

An approved deal is `secured` while its widest period overlaps a holdback that binds it and that it
waits out, and `confirmed` otherwise. Airings and amendments move it between the two, either way,
and its revision doesn't rise for that.

### Amending and canceling

An amendment sends all of the terms, and beside them the `revision` that it replaces. If that isn't
the current one, it gets 409 `stale_revision`, so read the deal again. An amendment that leaves out
`holdbacks` gets 400, so send an empty list to remove them. A new reservation takes no revision, and
may leave its holdbacks out.

A deal can't be canceled if it has aired, or while another follows it.

An amendment that stops a deal from waiting out a holdback gets `conflict` if both deals are sold
and their widest days still overlap, unless those days were in dispute anyway.

Amending or canceling a sold deal takes `sold=true` in the query. Otherwise it gets 409 `is_sold`,
which comes after `not_allowed` and `stale_revision`, and before the other refusals. So leave the
flag out for a deal that you read as reserved, in case it's since been sold. `sold=false` counts as
left out. The flag gives an agent no more rights, and makes no difference to a reservation.

### Airings and disputes

Airings are recorded only on sold deals, and a premiere before its finale. Recording one narrows the
dates of its deal, and of those that follow it. A date outside the agreed range takes
`"force": true`, and is shown as `in_breach`.

If a forced or withdrawn airing pushes a sold deal into another's way, that deal becomes `disputed`.
It still keeps others out. A manager settles the dispute by amending or canceling one of the two,
and then confirming or securing the disputed deal again.

### The report of what's safe

The report takes one or more each of `territory`, `language` and `medium`, and a day is safe if all
of them are free. `from` and `until` default to the next ten years. Reservations count as obstacles
unless you send `ignore_reservations=true`. The report names no buyer, so every holdback counts.

It assumes that buyers keep to their ranges. An airing is `overdue` if its range has passed with
nothing recorded, so chase those before relying on the report.

A holdback whose end is counted from an airing has `after`, which is the start with the least delay
that waits it out, unless that's over 100 years. That start promises nothing about other obstacles.

### Clearing stale reservations

Clearing takes a body such as `{"before": "2026-10-08"}`. A reservation is **stale** if its latest
start is earlier than that day, whichever agent made it. A `before` that's later than today, in UTC,
gets 422 `not_yet_stale`.

A stale reservation stays if one that isn't stale comes after it in a chain, so amend or cancel that
one first. `canceled` has each deal as `GET /deals` showed it just before, and in that order.

### Refusals and retries

A refusal is `{"error": code, "message": …}`, and src/refusal.stet lists the codes about deals.

The report and every route that isn't a GET refuse a query parameter that they don't know, and
change nothing. They answer 400 `unknown_name`, with its name in `field`. The only one that a write
knows is `sold`, on amending and canceling. Someone who needs a sign-in and has none still gets 401.
The other GET routes ignore what they don't know.

To retry a write safely, send an `idempotency-key` header. If the first reply was over 1 MiB, the
retry gets 409 `already_done` in its place.

### Limits

A drama can have 1,000 deals, and a deal can have 5 holdbacks. A length or a delay can be up to 100
years, and dates run from 1900 to 8999. At those sizes a change takes up to about 1 s
(slow/largest.py), or 3 s in the largest dispute (slow/largest_dispute.sh). Other writes wait for
it, and it's stopped after 30 s.

## Head managers

Starting with a `MANAGER_NAME` that no account has adds a head manager who can disable every earlier
one, and whom none of them can disable. That disables nobody by itself. Starting with a name that an
account already has changes nothing: not its password, its rank or its being disabled.

### If a head manager's account is stolen, or its password is lost

1. Restart the server with a new `MANAGER_PASSWORD`, and a `MANAGER_NAME` that no account has ever
   had, whatever its capitals. A new password alone does nothing.
2. Log in with those. If you can't, the log says why: the name may be taken, even by an account that
   the thief added, or the password may be too weak. Go back to step 1.
3. Find the old account's `id` in `GET /staff`, and send `DELETE /staff/:id`. That ends its sessions
   at once, and for good.
4. Check `GET /staff` for accounts that the thief added, and disable each one, since they still
   work. The list is in the order that people joined. Any manager can add more, so read it again
   until it has nobody enabled whom you don't know.
5. Check the dramas and deals, since nothing that the thief did is undone. A colleague whom they
   disabled needs a new account, under a new name.

## What's proved, and what's tested

`stet prove` proves the rules in the first three lists below for every input, and
`stet test --scripts` runs the tests. The scripts in slow/ are run by hand.

A **schedule** is one drama's deals. An overlap that's waited out isn't a conflict. What's said of
real days assumes that each airing that isn't recorded falls in its agreed range, even if it's
overdue. It's about the days that a deal licenses or holds back, so it doesn't cover a buyer who
airs outside its own period.

### Proved for every schedule that the server can hold

- Two deals that are each confirmed or secured never license the same rights on the same day. Nor
  does one license what the other holds back, unless they have the same buyer.
- A confirmed deal's widest period avoids the widest period of every other confirmed or secured deal
  for those rights, and each of their holdbacks that binds it.
- A sold deal that isn't disputed is secured exactly when its widest period overlaps a holdback that
  binds it and that it waits out. Otherwise it's confirmed.
- A disputed deal still keeps others out. Only a forced or withdrawn airing can make two sold deals
  conflict anywhere new, and whichever of them had its dates widened is then disputed. The other
  keeps its status, so a confirmed deal can conflict with a disputed one.
- An airing never disputes a deal that conflicts with no sold deal.
- A deal's real dates fall between its earliest and its latest, and the contracts allow both of
  those. Its widest period and holdbacks run from their earliest first day to their latest last day.
- An airing within the range that's shown for it never widens a range, and changes no status but
  from secured to confirmed. That leaves out corrections, since a recorded airing's range is one
  day.
- No deals depend on each other in a circle, or on one that's gone.
- A day that's found to be safe never turns out to be licensed or held back by any of the deals,
  apart from reservations if those were ignored. Every day that was asked about is found safe unless
  it's in such a deal's widest period or holdback.
- The delay that's found for a holdback is the least allowed one that waits it out, and none is
  found only if none would do.
- Turning a request's terms into a deal's loses and changes none of them. Two sets of rights overlap
  exactly when they name a territory, a language and a medium in common, counting `all` as any.
- A new deal is reserved and has no airings. Confirming or securing changes only a status, amending
  only one deal's terms and revision, and recording only that airing, apart from the dates and
  statuses that follow. A refused change leaves the schedule as it was.
- An amendment is refused unless it names the deal's current revision, and a deal's terms never
  change without its revision rising.
- A sale is undone, or its terms changed, only by an amendment or a cancellation that says that the
  deal is sold.
- Clearing never cancels or changes a sold deal, or a reservation that could still start on or after
  `before`. The list of canceled deals names each one that's gone, once, and no other.

### Proved about what a schedule accepts

These apply once a request has been read and allowed.

- A reservation with valid terms is accepted unless the drama is full, the deal that it follows is
  missing or its dates leave the calendar.
- A holdback is refused as backward exactly when no airings in the agreed ranges would give it a
  day.
- A deal can be canceled unless it has aired, another follows it, or it's sold and the request
  doesn't say so.
- Clearing is accepted unless `before` is later than today. It cancels every stale reservation but
  those that a remaining deal follows.
- Securing is accepted if the deal's revision is current, any deal that it follows is found to be
  sold, and it conflicts with no sold deal. So is confirming, unless the deal would be secured. A
  buyer's own holdback never keeps it out.
- An airing within its range is accepted if its deal is sold, and a finale has a premiere on or
  before its day. So is a forced one, unless the chain would leave the calendar.
- An amendment is accepted if its revision is current, it says so if the deal is sold, its chain has
  no circle or missing deal and stays in the calendar, no sold deal is found to follow a
  reservation, and no sold deals conflict.
- Two sold deals that conflict already don't stop it, if they keep their rights and holdbacks, get
  no wider dates, don't go from one buyer to two, and still wait out the holdbacks that they did.

### Proved for every route, including any that's added later

- Only a manager changes the catalog, confirms or secures a deal, records an airing, or changes,
  moves or cancels a sold deal. An agent changes only their own reservations, though a colleague's
  that follows one moves with it. Each write checks this too.
- No drama is added or renamed under a title that another has. Each write checks this too. Which
  spellings count as the same title is only tested.
- Every route but `POST /login` and `GET /healthz` needs a sign-in.

### Where the proofs stop

The first two lists are about a schedule and its terms, and not about the HTTP requests that lead to
them. So a route that refused everyone, or showed a wrong answer, would only be caught by tests. The
proofs take the word of Stet's libraries for the store and for who is signed in, and say nothing of
a request that panics or runs out of time, which saves nothing.

### Only tested

- A model that lists every outcome of five short deals, valid or not, checks three more things
  (src/model.tests). They are that the contracts allow each day between the earliest and the latest,
  just when an airing disputes a deal that overlapped already, and which other amendments a dispute
  allows, such as a change of buyer.
- The rule that a chain is sold from its beginning rests on finding whether the deal that another
  follows is sold, and that's only tested.
- Reading requests is only tested. That includes which terms and codes are valid, that the report
  and the writes skip no parameter, whether a request leaves out `holdbacks` or says `sold`, whether
  an airing is forced or is refused as still to come, and which day is today.
- So is writing replies. That includes which refusal is given, the order and details of `canceled`,
  and the `obstacles`, `after`, `conflicts`, `changed`, `in_breach` and `overdue` fields.
- Tests cover signing in, who is made a manager or a head manager, who may add or disable staff,
  that staff are let in to do what they may, and that an agent can't clear even their own
  reservations.
- They also cover simultaneous requests, surviving crashes and disk faults, and finishing in time.
