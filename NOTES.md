# Notes

## Open questions
None.

## Rules that must always hold
"I" am a merchant.

1. My kept, broken and pending cases add up exactly to the cases that I triggered. Each is in exactly
   one day, and however I split a period, the parts' totals add up to the whole's.
2. I'm never blamed for a missing call while the server's clock still gives me time, or while a gateway
   that had started by my deadline, even early, hasn't reported past it. At least one has to have.
3. Every example that I'm shown is enough to demonstrate its violation, and has only stored events of
   that one payment.
4. My verdicts and totals depend on what happened, and not on the order in which it was reported, or
   how often. Choosing a period never changes a verdict.
5. I'm never told that my fix has held if the reports show that I've made the mistake since, whatever
   period I choose.
6. No other merchant can see my totals, days or payments. No merchant or gateway can see the ranking or
   the list of keys.
7. An event that the service has acknowledged is kept for good, and never changed.
8. Adding a gateway with a start doesn't turn a decided case back to pending, if its deadline is before
   that start.
9. While a gateway is in service, even across a restart, its `starts_at` never changes, its
   `started_early_at` only gets earlier, and its `reported_to` never goes back.
10. Every key that still works can be found by its issuer. The one exception is a key from before there
    was a list of keys, while its merchant has no events. Following `next` through that list gives each
    key exactly once, whatever the clock has done.
11. Whoever runs the server can shut out any engineer, even an admin. No admin can remove a later one.

## Other rules that a user would notice

### Events and times
- An event is known by its gateway and its `id`. A repeat is ignored, and a different event under the
  same id gets 409. If two gateways report one call, that's two events.
- A payment is known by its merchant and its reference. Names and references are compared exactly.
- A merchant needs no registering. Its routes give 404 `no_events` until its first event.
- A name has 1 to 64 letters, digits or `_-.:`, and can't begin with a dot. An event's id and a
  payment's reference have 1 to 200 bytes. A title has up to 200 characters, and can't be blank. A
  pattern's seconds go up to 366 days.
- Times are kept to the microsecond, and a period's bounds are cut to it. Gateways' times are compared
  with no tolerance for their clocks, so an ack that's stamped just before its webhook doesn't answer it.
- A time in a report or a fix that's over five minutes ahead, or not after the start of 1970, gets 400.
  A `reported_to` that's less far ahead counts only up to now, but a fix counts from its `at`.
- An event from before its own gateway's `reported_to` is accepted, and is `late` in the receipt. Its
  payment is judged again, so a violation can be withdrawn.

### Gateways
- "Every gateway" is all those in service, whether or not they carry that merchant's calls. A retired
  one's keys end and its events stay. Those that it never sent count as missing.
- `all_gateways_reported_to` is never later than the furthest `reported_to` of the gateways in service.
  If none of them has sent one, or there are none, it's null, whatever their starts.
- A `reported_to` alone doesn't make a gateway start early, and nor does an event at the very instant of
  its start. A gateway with no `starts_at` never has a `started_early_at`.
- An early start holds back every merchant's cases, whoever's event it was. So a merchant may see that
  event's time as `all_gateways_reported_to`, but not whose it was, or anything else about it.

### Expectations, figures and fixes
- An expectation can't be edited. Removing it deletes its cases and fixes.
- A new fix replaces the last one, and changes no totals.
- Every reply with totals, violations or a fix has `is_catching_up`, and no fix is `held` while it's
  true. It's true for a new expectation, and when a report's late calls, of any merchants, answer over a
  thousand cases beyond one each. In the second, a merchant whose call is left unfinished has its missing
  calls under that expectation pending till it ends.
- Reports aren't refused while background work is behind. So one merchant's traffic can delay another's
  totals, and leave its missing calls pending, for as long as it keeps the server saturated. That tells
  it nothing about whose events they are.
- Under `never_after`, a forbidden call that was made yesterday counts on the day of its payment's first
  trigger, which may be long ago.
- Of several calls at one instant, `too_early` is the last by gateway and then by `id`.

### Lists
- A `next` of the violations is a place in their order, whatever the period. But under `never_after`,
  one from the list for all time gives a period's first page, and the other way round.
- A `next` of the ranking belongs to its expectation, period and `by`. It's a place in the order, so a
  merchant whose figures change between two pages can be on both, or on neither.
- A `next` of the keys is a place in that list, whatever the filters, and stays good if its key ends.
- In the list of keys, names are in the order of their bytes, so capitals come first. A new engineer who
  takes a leaver's name isn't the `creator` of their keys.

### Refusals
- A query's names are compared exactly, once they're decoded, and count even with no value. Of several
  that a route doesn't take, its 400 names the first, and comes ahead of one for a bad or missing value.
- An empty `by` or `creator_removed` gets 400, and an empty `creator` is an unknown id.
- A bad bound gets its 400 before an unknown merchant or expectation gets its 404. A bad start gets its
  400 before a name that's taken gets its 409.
- A report is refused for its first bad event, before it's refused for its `reported_to`.
- While the disk is full, a report that has a new event or a `reported_to` gets 507, and reads and
  removals still work.
