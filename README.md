# Integration Mistakes by Merchant

This HTTP service finds the mistakes that merchants make when they integrate with a payments API, so
that engineers don't have to diagnose them by hand.

Engineers define *expectations*, such as "acknowledge a webhook within a minute". *Gateways* report the
calls that are made for each payment, as *events*. Each time that an expectation applies to a payment,
that's a *case*, and it's kept, broken or still pending. A merchant sees its own totals, the events that
prove each violation, and whether its fix has held. Engineers also see who breaks an expectation most.

Start with [Try it](#try-it) and [What's proved, and what's tested](#whats-proved-and-whats-tested). The
rest is for reference, and NOTES.md has the finer rules.

## Try it

Build the server and start it. The two `ADMIN_` settings add an admin, who can add other engineers.

    stet build
    ADMIN_NAME=admin ADMIN_PASSWORD='a long password' tmp/main

It listens on `HOST` and `PORT` (127.0.0.1:8080), and keeps its data in the folder `DATA` (data/).

In another shell, log in, add the gateway `lagos`, issue keys to it and to the merchant `buka`, and
define an expectation. This prints only the new gateway.

```sh
api() { curl -s -X "$2" "127.0.0.1:8080$3" -H "Authorization: Bearer $1" ${4:+--json} ${4:+"$4"}; echo; }
field() { sed "s/.*\"$1\":\"\([^\"]*\)\".*/\1/"; }

admin=$(curl -s 127.0.0.1:8080/login --json '{"name": "admin", "password": "a long password"}' | field token)
api $admin POST /gateways '{"name": "lagos"}'
lagos=$(api $admin POST /gateways/lagos/keys '{}' | field key)
buka=$(api $admin POST /merchants/buka/keys '{}' | field key)
id=$(api $admin POST /expectations '{"title": "Acknowledge within a minute",
  "pattern": {"type": "within", "call": "ack", "trigger": "webhook", "seconds": 60}}' | field id)
```
```json
{"name":"lagos","reported_to":null,"starts_at":null,"started_early_at":null}
```

The gateway reports two payments, and says that it has now sent every event from before 10:00.

```sh
api $lagos POST /reports '{"reported_to": "2026-12-01T10:00:00Z", "events": [
  {"id": "1", "merchant": "buka", "payment": "p1", "call": "webhook", "at": "2026-12-01T09:00:00Z"},
  {"id": "2", "merchant": "buka", "payment": "p1", "call": "ack", "at": "2026-12-01T09:01:15Z"},
  {"id": "3", "merchant": "buka", "payment": "p2", "call": "webhook", "at": "2026-12-01T09:40:00Z"},
  {"id": "4", "merchant": "buka", "payment": "p2", "call": "ack", "at": "2026-12-01T09:40:02Z"}]}'
```
```json
{"added":4,"late":0,"duplicates":0,"reported_to":"2026-12-01T10:00:00.000Z"}
```

The merchant sees that it kept one case and broke the other, with the events that show it. Each reply
comes on one line, and is wrapped here. Your expectation will have a different `id`.

```sh
api $buka GET /merchants/buka
```
```json
{"merchant":"buka","all_gateways_reported_to":"2026-12-01T10:00:00.000Z",
 "totals":{"triggered":2,"kept":1,"broken":1,"pending":0},
 "expectations":[{
   "expectation":{"id":"0664a0d04a0db8f4200ba3c70ffaf316","title":"Acknowledge within a minute",
     "pattern":{"type":"within","call":"ack","trigger":"webhook","seconds":60},"is_catching_up":false},
   "totals":{"triggered":2,"kept":1,"broken":1,"pending":0},
   "example":{"payment":"p1",
     "summary":"There was no ack in the 60s after webhook. One came 15s too late.",
     "evidence":{"type":"missing_call",
       "trigger":{"gateway":"lagos","id":"1","merchant":"buka","payment":"p1","call":"webhook",
         "at":"2026-12-01T09:00:00.000Z"},
       "call":"ack","deadline":"2026-12-01T09:01:00.000Z",
       "all_gateways_reported_to":"2026-12-01T10:00:00.000Z",
       "too_late":{"gateway":"lagos","id":"2","merchant":"buka","payment":"p1","call":"ack",
         "at":"2026-12-01T09:01:15.000Z"}}},
   "fix":null}]}
```

The merchant says that it fixed the mistake at 09:30, and learns that the fix has held.

```sh
api $buka PUT /merchants/buka/expectations/$id/fix '{"at": "2026-12-01T09:30:00Z"}'
```
```json
{"at":"2026-12-01T09:30:00.000Z","status":"held",
 "since":{"triggered":1,"kept":1,"broken":0,"pending":0},"is_catching_up":false}
```

An engineer asks who broke the expectation most on 1 December. The `…` stands for the example above.

```sh
api $admin GET "/expectations/$id/merchants?since=2026-12-01&until=2026-12-02&limit=5"
```
```json
{"since":"2026-11-30T23:00:00.000Z","until":"2026-12-01T23:00:00.000Z",
 "all_gateways_reported_to":"2026-12-01T10:00:00.000Z",
 "totals":{"triggered":2,"kept":1,"broken":1,"pending":0},"is_catching_up":false,
 "merchants":[{"merchant":"buka","totals":{"triggered":2,"kept":1,"broken":1,"pending":0},
   "example":{"payment":"p1",…},
   "fix":{"at":"2026-12-01T09:30:00.000Z","status":"held",
     "since":{"triggered":1,"kept":1,"broken":0,"pending":0},"is_catching_up":false},
   "is_catching_up":false}],
 "next":null}
```

The engineer then looks at that merchant day by day.

```sh
api $admin GET "/merchants/buka/expectations/$id/days?since=2026-11-30&until=2026-12-02"
```
```json
{"since":"2026-11-29T23:00:00.000Z","until":"2026-12-01T23:00:00.000Z",
 "all_gateways_reported_to":"2026-12-01T10:00:00.000Z","is_catching_up":false,
 "days":[{"date":"2026-11-30","totals":{"triggered":0,"kept":0,"broken":0,"pending":0}},
   {"date":"2026-12-01","totals":{"triggered":2,"kept":1,"broken":1,"pending":0}}]}
```

## What's proved, and what's tested

`stet prove` checks the proofs, and `stet test --scripts` runs the tests. The proofs cover the functions
that judge, count and save. They trust the store, and say nothing of a request that panics, or runs out
of memory, disk or time.

**These are proved:**
- Given a payment's events, the gateways and the time, a case gets exactly the verdict in
  [the table below](#how-cases-are-judged).
- No merchant is blamed for a missing call while there's still time to make it, or until every gateway
  that had started by the deadline has reported past it. Adding a gateway with a start changes no
  verdict whose deadline is before that start.
- Each example is made of stored events of one payment, and shows the forbidden call or a deadline that
  has passed.
- A well-formed report is refused only for a gateway that isn't in service, a time that can't be right or
  a reused id. Otherwise its events are stored as they were sent, and its gateway is waited for from the
  time of each new one.
- No route or background job changes or removes an event, changes an expectation's pattern, or moves a
  gateway's progress back or into the future.
- A fix is judged on just the cases that were triggered since it, or have a forbidden call since.
- For totals, a case is in a period just when its trigger is, and the days fill their period with no gap
  or overlap. Cutting a period in two puts each case in exactly one part, with the same verdict.
- Of any two merchants in the ranking, just one goes first, and the order never goes round in a circle.

**These are proved for tables in memory.** The server runs the same code on tables on disk, and it's only
tested that it finds the same rows there.
- Applying a report to an expectation gives each trigger its case, or each payment one under
  `never_after`. The cases then agree with all the stored events, apart from a late call that's still
  being applied. Meanwhile none of that merchant's deadlines under the expectation counts as passed.
- Under one expectation, kept, broken and pending each pick out just that merchant's cases with that
  verdict in the period, so each case is in exactly one.
- An example leaves out no event that would clear the merchant.
- A fix is `relapsed` just when a stored case since it is broken. It's `held` just when none is, one is
  kept and past its deadline, and nothing is catching up.

**These are checked on every call,** which gets 500 and saves nothing if one fails:
- A merchant's kept, broken and pending cases for all time add up to its stored cases.
- An example's payment is that merchant's, and the events that are looked up do break its case.
- While an expectation is in force, no change loses one of its cases, or a call that was found, or ends
  a late call's work before it's done.

**Everything else is only tested,** including these:
- The routes read each request rightly, and pass on the right gateway, period and time.
- The counting and the sums are right, the right violations are listed and put in words, and the worst
  merchants come first. The replies are compared with a plain model, on events that are late or repeated,
  and on gateways and expectations that come and go.
- Every expectation gets every report, and a new one reaches every earlier event. Background work ends,
  even if the clock is set back, and figures are final unless they say `is_catching_up`.
- Only the right callers can use each route, and a merchant's replies are the same with or without
  another's events. The exceptions are how long a reply takes, how long `is_catching_up` lasts, and the
  time of a gateway's early start.
- The list of keys has each working key once, and an engineer who has been removed stays shut out.
- Acknowledged reports survive crashes and disk faults, and removals work on a full disk.
- No report within the limits is refused for its size or cost. The scripts in test/ try large inputs on a
  real disk, and the slowest are in slow/, to be run by hand.

## How cases are judged

An expectation applies to every merchant, and to payments from before it was defined. Its `trigger`
call opens a case, which looks for its `call` among the same payment's events, from any gateway.

| `type` | Example | A case for | Deadline | If the call is found | If it isn't |
|-|-|-|-|-|-|
| `before` | verify before fulfilling | each trigger | the trigger | kept | broken |
| `within` | acknowledge within a minute | each trigger | `seconds` later | kept | broken |
| `never_after` | never retry after success | a payment's first trigger | `quiet_seconds` later | broken, even after the deadline | kept |

A call that's found decides its case at once. Otherwise the case is pending until the server's clock has
passed the deadline, and every gateway has reported past it. That leaves out a gateway that starts after
the deadline, so long as some gateway has reported past it. Replies show how far deadlines have passed as
`all_gateways_reported_to`.

A tie goes to the merchant. A required call at the very instant of the trigger or the deadline is in
time, and a forbidden one at the instant of the trigger isn't after it.

A missing call's example shows the first such call after the deadline, if there is one, as `too_late`.
Under `within` it also shows the latest one before the trigger, as `too_early`, which may mean that two
gateways' clocks disagree.

A fix has `relapsed` if a case that was triggered since it is broken, or a forbidden call has been made
since. Failing that, it has `held` once such a case is kept and its deadline has passed, and until then
it's `unproven`. So `held` speaks only for the time up to `all_gateways_reported_to`.

## Routes

Send a session's token or an API key as `Authorization: Bearer …`. Times are RFC 3339. A list that has
a `next` takes it back as `?from=`, with a `limit` of up to 100. A `from` that isn't the list's own gives
the first page.

On every `GET` route but `/healthz`, a name in the query that the route doesn't take gets 400, with that
name as its `field`. A 401 or 403 comes before that, and a 404 after it.

| Who | Route | Body |
|-|-|-|
| Anyone | `POST /login`, `GET /healthz` | `name`, `password` |
| Admin | `GET`, `POST /engineers`, `DELETE /engineers/:id` | `name`, `password` |
| Engineer | `PUT /password`, `POST /logout` | `old_password`, `password` |
| Engineer | `GET`, `POST /gateways`, `DELETE /gateways/:name` | `name`, and `starts_at` if you like |
| Engineer | `GET`, `POST /gateways/:name/keys`, `DELETE …/keys/:id`, and the same under `/merchants/:name` | `label` if you like, and your `password` from ten minutes after logging in |
| Engineer | `GET /keys`: every key that works | |
| Engineer | `GET`, `POST /expectations`, `DELETE /expectations/:id` | `title`, `pattern` |
| Engineer | `GET /merchants`: everyone's totals | |
| Engineer | `GET /expectations/:id/merchants`: the ranking | |
| Gateway | `POST /reports` | `events`, `reported_to`, or both |
| That merchant, or an engineer | `GET /merchants/:merchant`: the summary | |
| The same | `GET /merchants/:merchant/expectations/:id/violations`: newest first | |
| The same | `GET /merchants/:merchant/expectations/:id/days` | |
| The same | `PUT /merchants/:merchant/expectations/:id/fix` | `at`, which is now if it's left out |

### Periods, days and the ranking

`GET /merchants`, a summary, its violations and the ranking take `?since=`, `?until=` or both. Each is
a time, with any `+` written as `%2B`, or a date, which means the start of that day in Lagos (UTC+1). An
empty or malformed one gets 400, and so does a `since` that isn't before `until`. The reply then covers
the cases whose trigger is at or after `since`, and before `until`. Verdicts and evidence still rest on
all of a payment's events, and a `fix` ignores the period.

The days need both bounds, as dates at most 366 days apart. Each day is listed, even if it's empty.

The ranking lists the merchants who have a broken case in the period. `?by=broken`, the default, puts the
most broken cases first, and `?by=share` the highest share of broken among triggered. Ties go by name. A
page's own `totals` and `is_catching_up` cover every merchant, listed or not, so look at them before you
take a short list for good news. Missing calls may still be `pending`, and `is_catching_up` means that
some events haven't been counted yet.

### Gateways

A gateway should send a `reported_to` only when all its earlier events are in the same report or have
been acknowledged, and keep sending one while it's idle. A report is saved whole or not at all, and is
safe to repeat.

A new gateway holds back every case that rests on a missing call, until it reports. To keep the figures
meanwhile, give it a `starts_at`, the time from which it carries calls. That has to be after the start of
1970, and at most 366 days ahead, or it gets 400.

```sh
api $admin POST /gateways '{"name": "kano", "starts_at": "2026-12-08T00:00:00+01:00"}'
```
```json
{"name":"kano","reported_to":null,"starts_at":"2026-12-07T23:00:00.000Z","started_early_at":null}
```

Only the cases whose deadlines are at or after that start wait for it. So if its launch slips,
`all_gateways_reported_to` stops at the start. If it sends an event from before its start, it's treated as
having started at the earliest such event, which is shown as `started_early_at`. Cases that are due from
then on wait for it, even if they'd been decided. Repeats and refused reports don't count for this, and
nor do events that were stored before the gateway was last added.

If the server's clock was fast and is set back, a gateway's `reported_to` stays, and is believed as the
clock reaches it. Until then, a call that's made in time but reported after its deadline counts as
missing until it arrives.

To correct a start or a `reported_to`, retire the gateway, add it again and issue it new keys.

### Keys, and engineers who leave

`GET /keys` lists gateways' keys and then merchants', by the holder's name and then in the order that
they were issued. Each has its `id`, `label`, `created_at`, `creator` (an engineer's id),
`creator_removed` and `holder`, and never its secret. `?creator=ID` keeps one engineer's keys, and
`?creator_removed=true` or `false` keeps those with that value. With both, a key has to match both.

When an engineer leaves, their keys keep working, so that no gateway or merchant is cut off. But so does
any copy that they kept, so replace them:
1. An admin finds their id in `GET /engineers`, and removes them with `DELETE /engineers/:id`. Do this
   first, so that they can't issue any more.
2. List their keys with `GET /keys?creator=ID`, following `next`. If the id is lost,
   `?creator_removed=true` has those of everyone who has left.
3. Issue each key's `holder` a new one, and revoke the old one once the holder has switched. Don't retire
   a gateway instead, which would lose its progress.
4. Check that the list in step 2 is now empty.

If the leaver is an admin, or an admin's password is stolen, restart the server with a new `ADMIN_NAME`
and `ADMIN_PASSWORD`, and remove them as that admin. The name has to be one that no engineer has and no
admin has had, or nobody is added. Removing yourself or a later admin gets 403.

## Limits and speed

There can be 1,000 gateways, 50 expectations, and 500 events in a report. A payment can have any number
of events. The costliest report within those limits needs 3 GB of memory, and holds up other writes for
about ten seconds. With less memory it can get 507 or 500, and has to be sent in parts.

With a million cases over 1,000 merchants, each reply about a period took under 0.1 s. Three things take
longer as the data grows:
- A page of the ranking counts every merchant. For each 100,000, that takes up to 1 s for one day, and
  1.6 to 1.9 s for all time.
- Under `never_after`, finding a period's violations may pass over cases that were triggered outside it,
  at about 0.3 s for each 100,000.
- A page of keys goes through the merchants until it's full, at about half a second a million.

## Data from earlier builds

Skip this if you began with an empty data folder. Otherwise **take a backup before you upgrade,** since
an earlier build may not open the data afterwards.

- **From before there were periods.** The earlier build can't open the data again. The first start
  rebuilds the cases' indexes, at a few seconds a million. Each `never_after` expectation then says
  `is_catching_up` while it goes through the stored events, at about half a minute a million. Meanwhile a
  period may lack some of its broken cases. The proofs about periods leave those out, and bringing them
  up to date is only tested.
- **From before there were starts.** The stored gateways have none. The earlier build can't open the data
  once you add a gateway with a start.
- **From before `started_early_at`.** The events that were already stored don't make a gateway start
  early. If one has launched early and only sent those, retire it and add it again with its real start.
  The earlier build can't open the data once a gateway has started early.
- **From before the list of keys.** A merchant's key from then is left out of `GET /keys` while the
  merchant has no events, unless it has been issued another since. The key still works, and
  `GET /merchants/:name/keys` shows it. So check a leaver's list again as merchants get their first events.
- **From before an admin could remove an earlier one.** The stored admins can't remove each other, but
  any new one can remove them all.
