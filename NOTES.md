# Notes

## Open questions
None.

## Rules that must always hold
1. My kept, broken and pending cases add up exactly to the cases that I triggered.
2. I'm never blamed for a missing call while the server's clock still gives me time, or while a gateway
   that had started by my deadline, even early, hasn't reported past it. At least one has to have.
3. Every example that I'm shown is enough to demonstrate its violation, and has only stored events of
   that one payment.
4. My totals depend on what happened, and not on the order in which it was reported, or how often.
5. I'm never told that my fix has held if the reports show that I've made the mistake since.
6. No other merchant can see my totals or my payments.
7. An event that the service has acknowledged is never lost or changed.
8. Every key that still works can be found by its issuer. The one exception is a key from before there
   was a list of keys, while its merchant has no events. Following `next` through that list gives each
   key exactly once, whatever the clock has done.
9. No gateway or merchant can see the list of keys.
10. Each of my cases is in exactly one day. However I split a period, the parts' triggered, kept, broken
    and pending add up to the whole's.
11. Choosing a period never changes a case's verdict, or hides a relapse.
12. No merchant or gateway can see the ranking, and no other merchant can see my days.
13. Adding a gateway with a start doesn't turn a decided case back to pending, if its deadline is before
    that start.
14. A gateway's `starts_at` never changes while it's in service, even across a restart, and its
    `started_early_at` only gets earlier.
15. Whoever runs the server can shut out any engineer, even an admin. No admin can remove a later one.

## Other rules that a user would notice
- An event that arrives after its own gateway has reported past its time is accepted, and its payment
  is judged again, so a violation can be withdrawn.
- "Every gateway" is all those in service, whether or not they carry that merchant's calls. A new one
  has reported nothing, so every verdict that rests on a missing event is pending again until it
  catches up, unless the deadline is before its start. A retired one is no longer waited for, so events
  that it never sent count as missing.
- A start excuses its gateway, but isn't a report. So `all_gateways_reported_to` is never later than the
  furthest `reported_to` of the gateways in service. If none of them has sent one, or there are none,
  it's null and nothing counts as missing, whatever their starts.
- A gateway may report before its start. Its events count like any others, even those from before the
  start, and are `late` only by its own `reported_to`. A `reported_to` alone doesn't make it start
  early, and nor does an event at the very instant of its start. A gateway with no `starts_at` never
  has a `started_early_at`.
- An early start holds back every merchant's cases, whoever's event it was. So a merchant may see that
  event's time as `all_gateways_reported_to`, but not whose it was, or anything else about it.
- "Never" is kept once every gateway has reported past a quiet period that the expectation sets. A
  forbidden call after that still breaks it.
- A fix has held after one kept case since it whose deadline every gateway has passed, and no broken
  one. The counts are shown beside the verdict.
- Background work goes on as usual when the server's clock is set back.
- Reports aren't refused while background work is behind, so long as partial figures say
  `is_catching_up`. So one merchant's traffic can delay another's totals, and leave its missing calls
  pending, for as long as it keeps the server saturated. That tells it nothing about whose events they
  are. Once it ends, its figures depend only on its own events and the gateways' progress.
- A key keeps working when the engineer who issued it is removed, until it's revoked or its gateway is
  retired. A new engineer who takes that name doesn't take over the key.
- In the list of keys, an empty `creator` is an unknown id, and an empty `creator_removed` gets 400. A
  `next` is a place in that list, whatever the filters, and stays good if its key ends. Names are in
  the order of their bytes, so capitals come first.
- Gateways' times are compared as they're sent, with no tolerance for their clocks. So an ack that's
  stamped just before its webhook doesn't answer it. Under `within`, the example shows the latest such
  call as `too_early`. Of several at one instant, it's the last by gateway and then by `id`.
- Events are kept for good.
- An event is known by its gateway and its `id`. A repeat is ignored, and a different event under the
  same id gets 409. If two gateways report one call, that's two events.
- A payment is known by its merchant and its reference. Names and references are compared exactly.
- A name has 1 to 64 letters, digits or `_-.:`, and can't begin with a dot. An event's id and a
  payment's reference have 1 to 200 bytes, and a pattern's seconds go up to 366 days.
- Times are kept to the microsecond. One that's over five minutes ahead, or not after the start of
  1970, gets 400. A `reported_to` that's less far ahead counts only up to now. A gateway's start may be
  up to 366 days ahead, and a bad one gets its 400 before a name that's taken gets its 409.
- A gateway's progress never goes back. To undo a wrong `reported_to`, retire it and add it again.
  Its keys end, and its events stay.
- A merchant needs no registering. Its routes give 404 `no_events` until its first event.
- `is_catching_up` means that some stored events aren't in those figures yet, and no fix is `held`
  meanwhile. Every reply with totals, violations or a fix has it. It's true for a new expectation,
  and when a report's late calls, of any merchants, answer over a thousand cases beyond one each. In
  the second, a merchant whose call is left unfinished has its missing calls under that expectation
  pending till it ends. It's also true, once, for each `never_after` expectation that was saved before
  there were periods. Meanwhile a period may lack some of its broken cases.
- A case is in the period, and the Lagos day, of its trigger. So under `never_after`, a forbidden call
  that was made yesterday counts on the day of its payment's first trigger, which may be long ago.
- A period's bounds are cut to the microsecond before they're compared. A bad bound gets its 400 before
  an unknown merchant or expectation gets its 404.
- A query's names are compared exactly, once they're decoded, and count even with no value. Of several
  that a route doesn't take, its 400 names the first, and comes ahead of one for a bad or missing value.
  Routes that aren't `GET` ignore the query.
- A `next` of the violations is a place in their order, whatever the period. But under `never_after`,
  one from the list for all time gives a period's first page, and the other way round.
- In the ranking, an empty `by` gets 400. A `next` belongs to its expectation, period and `by`, and with
  any other it gives the first page. It's a place in the order, so a merchant whose figures change
  between two pages can be on both, or on neither.
- An expectation can't be edited. Removing it deletes its cases and fixes.
- A new fix replaces the last one, and changes no totals. It counts from its `at`, even if that's a
  few minutes ahead.
- While the disk is full, reports get 507, and reads and removals still work.
