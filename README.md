# Integration Mistakes by Merchant

An HTTP service that checks streams of payment calls against expected orderings and deadlines.
Gateways report events, engineers define expectations, and each merchant sees its kept, broken and
pending totals, the events that prove each violation, and whether a fix has held. Totals can be for
any period or day by day, and engineers can rank the merchants who break an expectation.

## Running it

    stet build
    ADMIN_NAME=admin ADMIN_PASSWORD='a long password' tmp/main

It listens on `HOST` and `PORT` (127.0.0.1:8080), and keeps its data in the folder `DATA` (data/).
The two `ADMIN_` settings add an admin, who can add other engineers. Then, in another shell:

```sh
api() { curl -s -X "$2" "127.0.0.1:8080$3" -H "Authorization: Bearer $1" ${4:+--json "$4"}; echo; }
field() { sed "s/.*\"$1\":\"\([^\"]*\)\".*/\1/"; }

admin=$(curl -s 127.0.0.1:8080/login --json '{"name": "admin", "password": "a long password"}' | field token)
api $admin POST /gateways '{"name": "lagos"}'
lagos=$(api $admin POST /gateways/lagos/keys '{}' | field key)
buka=$(api $admin POST /merchants/buka/keys '{}' | field key)
id=$(api $admin POST /expectations '{"title": "Acknowledge within a minute",
  "pattern": {"type": "within", "call": "ack", "trigger": "webhook", "seconds": 60}}' | field id)

api $lagos POST /reports '{"reported_to": "2026-12-01T10:00:00Z", "events": [
  {"id": "1", "merchant": "buka", "payment": "p1", "call": "webhook", "at": "2026-12-01T09:00:00Z"},
  {"id": "2", "merchant": "buka", "payment": "p1", "call": "ack", "at": "2026-12-01T09:01:15Z"},
  {"id": "3", "merchant": "buka", "payment": "p2", "call": "webhook", "at": "2026-12-01T09:40:00Z"},
  {"id": "4", "merchant": "buka", "payment": "p2", "call": "ack", "at": "2026-12-01T09:40:02Z"}]}'

api $buka GET /merchants/buka  # 1 kept, and 1 broken: "There was no ack in the 60s after webhook. …"
api $buka PUT /merchants/buka/expectations/$id/fix '{"at": "2026-12-01T09:30:00Z"}'  # "held"
```

## How cases are judged

An expectation applies to every merchant, and to payments from before it was defined. Its `trigger`
call opens a *case*, which looks for its `call` among the same payment's events, from any gateway.

| `type` | Example | A case for | Deadline | If the call is found | If it isn't |
|-|-|-|-|-|-|
| `before` | verify before fulfilling | each trigger | the trigger | kept | broken |
| `within` | acknowledge within a minute | each trigger | `seconds` later | kept | broken |
| `never_after` | never retry after success | a payment's first trigger | `quiet_seconds` later | broken, even after the deadline | kept |

A call that's found decides its case at once. Otherwise the case is pending until every gateway has
reported past the deadline. Here and below, that leaves out a gateway that starts after the deadline,
so long as some gateway has reported past it. A tie goes to the merchant: a required call at the very
instant of the trigger or the deadline is in time, and a forbidden one at the instant of the trigger
isn't after it.

A deadline has passed only once the server's clock has passed it too, so `all_gateways_reported_to` is
never in the future. If a fast clock is set back, a gateway's own `reported_to` stays, and is believed
as the clock reaches it. So until then, a call that's made in time but reported after its deadline
counts as missing until it arrives. To drop that `reported_to`, retire the gateway and add it again.

A missing call's example shows the first such call after the deadline, as `too_late`. Under `within`
it also shows the latest one before the trigger, as `too_early`, which may mean that two gateways'
clocks disagree. Each is left out if there's none, and neither changes the verdict.

A gateway's `reported_to` means "I've sent every event from before this time". So it should send one
only when those events are in the same report or have been acknowledged, and keep sending it while
it's idle. A report is saved whole or not at all, and is safe to repeat.

A fix has `relapsed` if a case that was triggered since it is broken, or a forbidden call has been
made since. Failing that, it has `held` once such a case is kept and every gateway has reported past
its deadline, and until then it's `unproven`. So `held` speaks for the time up to the summary's
`all_gateways_reported_to`.

## Adding a gateway ahead of its launch

A new gateway holds back every case that rests on a missing call, until it reports. To keep the
figures meanwhile, give it a `starts_at`, the time from which it carries calls:

```sh
launch=$(date -u -d '7 days' +%FT%TZ)  # GNU date

api $admin POST /gateways "{\"name\": \"kano\", \"starts_at\": \"$launch\"}"
kano=$(api $admin POST /gateways/kano/keys '{}' | field key)
api $buka GET /merchants/buka  # as it was
```

The other gateways' reports go on deciding the cases whose deadlines are before that start. A case
whose deadline is at or after it waits for the new gateway too, so if the launch slips,
`all_gateways_reported_to` stops at the start. A start can't be edited. To correct one, retire the
gateway, add it again and issue it new keys.

A start may be in the past, or up to 366 days ahead. One that's malformed, further ahead, or not after
the start of 1970 gets 400. The reply and `GET /gateways` show it in UTC, or null if there's none, and
the gateway's `reported_to` is null until it sends one.

**If it launches early,** and sends an event from before its `starts_at`, it's treated as having started
at the earliest such event. So cases that are due from then on wait for it, even if they'd been decided.
`GET /gateways` shows that time as `started_early_at`, or null if there's none, and `starts_at` stays as
it was. Repeats and refused reports don't count. Nor do events that were stored before the gateway was
last added, or before the service had `started_early_at`. If a gateway has launched early and only sent
those, retire it and add it again with its real start.

**On data from before there were starts,** the stored gateways have none. Take a backup before you add
one with a start, since the earlier build can't open the data afterwards. A build from before
`started_early_at` can't open it once a gateway has started early.

## Routes

Send a session's token or an API key as `Authorization: Bearer …`. Times are RFC 3339. Lists that
have a `next` take it back as `?from=`, with a `limit` of up to 100. A `from` that isn't the list's
own gives the first page.

On every `GET` route but `/healthz`, a name in the query that the route doesn't take gets 400, with that
name as its `field`. A 401 or 403 comes before that, and a 404 after it.

| Who | Route | Body |
|-|-|-|
| Anyone | `POST /login`, `GET /healthz` | `name`, `password` |
| Admin | `GET`, `POST /engineers`, `DELETE /engineers/:id` | `name`, `password` |
| Engineer | `PUT /password`, `POST /logout` | `old_password`, `password` |
| Engineer | `GET`, `POST /gateways`, `DELETE /gateways/:name` | `name`, and `starts_at` if you like |
| Engineer | `GET`, `POST /gateways/:name/keys`, `DELETE …/keys/:id`, and the same under `/merchants/:name` | `label` if you like, and your `password` from ten minutes after logging in |
| Engineer | `GET /keys`: every key that works | |
| Engineer | `GET`, `POST /expectations`, `DELETE /expectations/:id` | `title`, `pattern` |
| Engineer | `GET /merchants`: everyone's totals | |
| Engineer | `GET /expectations/:id/merchants`: who breaks it most | |
| Gateway | `POST /reports` | `events`, `reported_to`, or both |
| That merchant, or an engineer | `GET /merchants/:merchant`: totals, the latest example and the fix, for each expectation | |
| The same | `GET /merchants/:merchant/expectations/:id/violations`: newest first | |
| The same | `GET /merchants/:merchant/expectations/:id/days`: totals for each day | |
| The same | `PUT /merchants/:merchant/expectations/:id/fix` | `at`, which is now if it's left out |

There can be 1,000 gateways, 50 expectations, and 500 events in a report. A payment can have any
number of events. The costliest report within those limits needs 3 GB of memory, and holds up other
writes for about ten seconds. With less memory it can get 507 or 500, and has to be sent in parts.

## Periods, days and the ranking

`GET /merchants`, a summary, its violations and the ranking take `?since=`, `?until=` or both. Each is
a time, with any `+` written as `%2B`, or a date such as `2026-12-01`, which means the start of that
day in Lagos (UTC+1). An empty or malformed one gets 400, and so does a `since` that isn't before
`until`. The reply repeats them in UTC.

Totals, violations and the example then cover the cases whose trigger is at or after `since`, and
before `until`. Verdicts and evidence still rest on all of a payment's events, and a `fix` ignores
the period.

**The days** need both bounds, as dates at most 366 days apart. `days` has a `date` and `totals` for
each Lagos day, oldest first, even if it's empty.

**The ranking** lists the `merchants` who have a broken case in the period, each with the `totals`,
`example`, `fix` and `is_catching_up` of its own summary. `?by=broken`, the default, puts the most
broken cases first, and `?by=share` the highest share of broken among triggered. Ties go by name.

To find yesterday's worst merchants, and then see whether one is improving:

```sh
day() { TZ=Africa/Lagos date -d "$1" +%F; }  # GNU date

api $admin GET "/expectations/$id/merchants?since=$(day yesterday)&until=$(day today)&limit=5"
api $admin GET "/merchants/buka/expectations/$id/days?since=$(day '28 days ago')&until=$(day today)"
```

Before you take a short list for good news, look at the page's own fields, which cover every merchant,
listed or not. If `all_gateways_reported_to` is null or early, missing calls are still `pending` in
its `totals`. If `is_catching_up` is true, some events haven't been counted yet.

With a million cases over 1,000 merchants, each of these replies took under 0.1 s. A page of the
ranking counts every merchant, at about a second for each 100,000. Under `never_after`, finding a
period's violations may also pass over cases that were triggered outside it, if they're no further from
it than their forbidden call is from their trigger. That takes about 0.3 s for each 100,000.

**On data from before there were periods,** take a backup first, since the earlier build can't open it
afterwards. The first start rebuilds the cases' indexes, at a few seconds a million. Then each
`never_after` expectation says `is_catching_up` while it goes through the stored events, at about half
a minute a million.

## Keys

`GET /keys` lists gateways' keys and then merchants', by the holder's name and then in the order that
they were issued, even if the clock has gone back between them. Each has its `id`, `label`,
`created_at`, `creator` (an engineer's id), `creator_removed` and `holder`, as in `{"type": "merchant",
"name": "buka"}`, and never its secret. `?creator=ID` keeps one engineer's keys, and
`?creator_removed=true` or `false` those with that value. With both, a key has to match both. A page
goes through the merchants until it's full, at about half a second a million.

A key that was issued before the service had this list is left out while its merchant has no events,
unless that merchant has been issued another since. It still works, and `GET /merchants/:name/keys`
shows it.

**When an engineer leaves,** their keys keep working, so that no gateway or merchant is cut off. But
so does any copy that they kept, so replace them:
1. An admin finds their id in `GET /engineers`, and removes them with `DELETE /engineers/:id`. Do this
   first, so that they can't issue any more.
   - If the leaver is an admin, restart the server with a new `ADMIN_NAME` and `ADMIN_PASSWORD`, and
     remove them as that admin. The name has to be one that no engineer has and no admin has had, or
     nobody is added. Do the same if an admin's password is stolen.
   - An admin can remove every earlier admin. Removing yourself or a later admin gets 403, so a stolen
     password can't remove its replacement. Admins who were stored before this rule can't remove each
     other, but any new one can remove them all.
2. List their keys with `GET /keys?creator=ID`, following `next`. If the id is lost,
   `?creator_removed=true` has those of everyone who has left.
3. For each, issue its `holder` a new key, as with `POST /gateways/:name/keys`, and hand it over.
4. Once the holder has switched, revoke the old one, as with `DELETE /gateways/:name/keys/:id`. Don't
   retire the gateway instead, which would lose its progress.
5. Check that the list in step 2 is now empty. If they issued keys before the service had this list,
   check it again as merchants get their first events.

## What's proved, and what's tested

The proofs are about the functions that judge, count and save. They trust the store, and say nothing of
a request that panics, or runs out of memory, disk or time. The code around those functions is only
tested: reading a request, passing on the right gateway, start, period or time, and building the reply.

**Proved:**
- Given a payment's events, the gateways and the time, a case gets exactly the verdict in the table above.
- A missing call is a violation only once some gateway in service has reported past the deadline, and
  each of the others has too or starts after it, counting an early start. Waiting longer couldn't clear
  it, if the gateways' word is good. An event from a retired gateway could, and so could one from before
  its gateway's start or `reported_to`.
- No merchant is blamed for a missing call while there's still time to make it, whatever the gateways
  have reported. That each route goes by the server's clock for this is only tested.
- While a merchant's late call is still being applied to an expectation, none of that merchant's
  deadlines under it counts as passed.
- Adding a gateway with a start changes no verdict whose deadline is before that start.
- A start passes its check just when it's after 1970 began, and at most 366 days ahead.
- A well-formed report is refused only for a gateway that isn't in service, a time that can't be right
  or a reused id. Otherwise just its events are stored, as they were sent, and only its gateway's
  progress and early start move.
- After a report, its gateway is waited for from the time of each event that it added. An early start
  only moves to such an event, and only if that's before `starts_at`.
- Each example is made of stored events of one of that merchant's payments. It shows the forbidden call,
  or a deadline that has passed. Which violations are listed, or picked as the example, is only tested.
- A fix is judged on just the cases that were triggered since it, or have a forbidden call since.
- For totals, a case is in a period just when its trigger is. Cutting a period in two puts each case in
  exactly one part, with the same verdict. The days fill their period with no gap or overlap. This leaves
  out broken `never_after` cases that were saved before there were periods. Bringing those up to date is
  only tested.
- The ranking's order is consistent: of any two merchants just one goes first, and it never goes round
  in a circle. That the worst come first is only tested.
- No route or background job:
  - changes or removes an event
  - moves a gateway's progress into the future
  - takes a gateway's progress back, changes its `starts_at`, or makes its early start later or clears
    it, while it's in service
  - changes an expectation's pattern, or adds one that doesn't begin by catching up
  - saves a case or a fix for an expectation that has been removed, or never existed
  - forgets a merchant that's been recorded for the list of keys. That issuing a key records its
    merchant is only tested.

**Proved for tables in memory.** The server runs the same code on tables on disk. That it finds the same
rows there is only tested.
- A case is judged on the one or two events that are looked up for it, and gets the verdict that all the
  stored events would give.
- An example leaves out no event that would clear the merchant. Under `within`, if any call came too
  early, it shows the latest. Which of several at one instant is only tested.
- Applying a report to an expectation gives each trigger its case, and loses none. Under `never_after` a
  payment has one case, for its first trigger.
- After each report or step of background work, an expectation's cases agree with the stored events,
  apart from a late call that's still being applied. It's only tested that every expectation gets every
  report, that a new one reaches every earlier event, and that the background work ends.
- Under one expectation, kept, broken and pending each count just that merchant's cases with that verdict
  in the period, so each case is in exactly one. The store's counting, and the sums over expectations
  or merchants, are only tested.
- A fix is `relapsed` just when a stored case since it is broken. It's `held` just when none is, one is
  kept and past its deadline, and nothing is catching up.

**Checked at run time.** If one of these fails, the request gets 500 and saves nothing.
- On each read of a merchant's totals for all time, kept, broken and pending add up to its stored
  cases. For a period, `triggered` is worked out as their sum.
- On each example, its payment is that merchant's, and the events that are looked up do break its case.
- On each change, a case's trigger is the call that its pattern names, a case stays while its
  expectation is in force (or gives way to another of that payment, under `never_after`), a call that
  was found stays found, and a late call isn't marked as applied while a case still lacks it.

**Only tested:**
- The replies as a whole: receipts, totals, fixes, and the list of violations with its order and pages.
  They're compared with a plain model, in memory and through the server, on events that are late or
  repeated, gateways with and without starts or that start early, and expectations that come and go. A
  script checks 30,000 payments on a real disk.
- The same for periods, days and the ranking, with its pages, and that a fix is the same for any
  period. A script checks 1,000 merchants on a real disk, and one in slow/ times a million cases.
- That a gateway's start, early or not, outlasts a restart. A script checks 1,000 gateways' `starts_at`
  on a real disk.
- That only engineers see the ranking.
- That each `GET` route refuses the names in a query that it doesn't take.
- That an admin can remove just the other engineers and the earlier admins, and that they stay shut out.
- That merchants are kept apart: who may call each route, and that a merchant's replies, with their
  counts, cursors and refusals, are the same with or without another's events. The exceptions are how
  long a reply takes, how long `is_catching_up` lasts, and a gateway's early start (NOTES.md).
- That the list of keys has each working key once, in order and under its issuer, and that only
  engineers see it. It's compared with a plain list as keys, gateways and engineers come and go, and
  the clock moves.
- That background work goes on after the server's clock is set back.
- That a reply's figures are final unless it says `is_catching_up`.
- That acknowledged reports survive crashes and disk faults, and that removals work on a full disk.
- That no report within the limits is refused for its size or cost. The slowest one is in slow/,
  which is run by hand.
- The sentence that comes with an example.
