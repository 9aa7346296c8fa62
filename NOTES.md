# Notes

## Open questions
The spec is a brief, so these were decided here. Each says what the service does today.
- **What if an event arrives after its own gateway has reported past its time?** It's accepted, and
  its payment is judged again, so a violation can be withdrawn. Refusing it would leave a merchant
  accused of something that we know they didn't do.
- **Which gateways are "every gateway"?** All those in service, whether or not they carry that
  merchant's calls. A new one has reported nothing, so every verdict that rests on a missing event is
  pending again until it catches up. A retired one is no longer waited for, so events that it never
  sent count as missing. With no gateway in service, nothing counts as missing.
- **When is "never" kept?** Once every gateway has reported past a quiet period that the expectation
  sets. A forbidden call after that still breaks it.
- **How much shows that a fix has held?** One kept case since the fix whose deadline every gateway
  has passed, and no broken one. The counts are shown beside the verdict.
- **May one merchant's traffic delay another's totals?** Yes, for as long as it keeps the server
  saturated. Background work is shared and reports aren't held back for it, so a merchant can see
  `is_catching_up`, and its missing calls as pending, because of others' events. That tells it nothing
  about whose they are. Once it ends, its figures depend only on its own events and the gateways'
  progress. The alternatives are to refuse reports while that work is behind, or an allowance for each
  merchant, which would let one report hold up the rest.
- **Should a key end when the engineer who issued it is removed?** It keeps working, so that no
  gateway or merchant is cut off when someone leaves. So an engineer who kept a copy can still read
  that merchant's payments, or report as that gateway, until it's revoked. Each holder's list of keys
  gives the issuer's id, but there's no list of all that one engineer issued.
- **How far may gateways' clocks disagree?** Their times are compared as they're sent. So an ack that
  one gateway stamps just before another's webhook doesn't answer it, and the example doesn't show
  that ack. The alternative is a tolerance in each pattern.
- **How long are events kept?** For good. The spec gives no retention period.

## Rules that must always hold
1. My kept, broken and pending cases add up exactly to the cases that I triggered.
2. I'm not blamed for a missing call until every gateway has reported past its deadline.
3. Every example that I'm shown is enough to demonstrate its violation.
4. My totals depend on what happened, and not on the order in which it was reported, or how often.
5. I'm never told that my fix has held if the reports show that I've made the mistake since.
6. No other merchant can see my totals or my payments.
7. An event that the service has acknowledged is never lost or changed.

## Other rules that a user would notice
- An event is known by its gateway and its `id`. A repeat is ignored, and a different event under the
  same id gets 409. If two gateways report one call, that's two events.
- A payment is known by its merchant and its reference. Names and references are compared exactly.
- A name has 1 to 64 letters, digits or `_-.:`, and can't begin with a dot. An event's id and a
  payment's reference have 1 to 200 bytes, and a pattern's seconds go up to 366 days.
- Times are kept to the microsecond. One that's over five minutes ahead, or not after the start of
  1970, gets 400. A `reported_to` that's less far ahead counts only up to now.
- A gateway's progress never goes back. To undo a wrong `reported_to`, retire it and add it again.
  Its keys end, and its events stay.
- A merchant needs no registering. Its routes give 404 `no_events` until its first event.
- `is_catching_up` means that some stored events aren't in those figures yet, and no fix is `held`
  meanwhile. Every reply with totals, violations or a fix has it. It's true for a new expectation,
  and when a report's late calls, of any merchants, answer over a thousand cases beyond one each. In
  the second, a merchant whose call is left unfinished has its missing calls under that expectation
  pending till it ends.
- An expectation can't be edited. Removing it deletes its cases and fixes.
- A new fix replaces the last one, and changes no totals. It counts from its `at`, even if that's a
  few minutes ahead.
- While the disk is full, reports get 507, and reads and removals still work.
