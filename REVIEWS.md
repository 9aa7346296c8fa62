# Reviews

## 2027-01-09, of 601b96d
**No bug was found.**

### What was tried, on the built server
- 239 random histories, against a model written apart from the project's. They had all three patterns,
  ties and one-microsecond gaps, Lagos midnight, gateways with and without starts that came and went,
  repeats, NUL bytes and emoji in references, and kills. Totals, examples, fixes, periods, days, the
  ranking and their pages all agreed.
- Odd times as starts and bounds (leap seconds, nanoseconds, the years 0 and 9999), odd names, misspelled
  fields, and other lists' cursors.
- Strangers, a removed engineer, a retired gateway's key, and keys on routes that aren't theirs.
- Eight callers at once sending the same events, adding one gateway, and issuing keys past the limit.
- One payment with 200,000 triggers, answered by late calls, with kills while it was being revised, and
  while expectations were catching up or being removed. It settled in 22 s with the right totals.
- A ranking of 200,000 merchants. A page took 2 s for a period and 4 s for all time, which is twice what
  README.md says.
- Data from the build before the list of keys, periods and starts, with a kill during its catching up.
  A second server on one folder is refused, and so is a journal or a table that's cut short.
- README.md's shell examples. A full disk and the costliest report weren't tried.

### For the owner to decide
Each of these follows README.md or NOTES.md, but could hurt a user. Times are on 1 December 2026. Unless
it says otherwise, the expectation is `ack` within 60 seconds of `webhook`, and `lagos` has reported to
13:00.

1. **A gateway that launches early isn't waited for, and nothing warns of it.** `kano` is to start on
   8 December, but sends an event of 09:00 and reports to 10:00. A webhook at 11:00 is then broken, with
   `all_gateways_reported_to` at 13:00, until `kano` sends its ack. Under `never_after`, a fix at 10:30 is
   `held` on a case at 11:00 that `kano` hasn't reported past. Should an event from before a gateway's
   start end its excuse, or at least show in its receipt?
2. **If a launch slips, a fix stays `held` while the mistake goes on.** `kano` is to start at 12:00, and
   never reports. After a fix at 09:00, one webhook is acknowledged at 10:00, and 50 over the next two
   days aren't. `lagos` reports past them all. The fix is `held`, with 1 kept and 50 pending, and the
   ranking is empty. Any silent gateway does this. The reply to `PUT …/fix` doesn't even have
   `all_gateways_reported_to`. Should `held` say up to when?
3. **Correcting a start can blame merchants for a moment, and block the gateway's reports.** `kano` has
   reported to 10:00, so a webhook at 11:00 is pending. Between retiring `kano` and adding it again, as
   README.md advises, that case is broken. Afterwards `kano`'s old event ids are still taken, so if it
   numbers its events from 1 again, the whole report gets 409. Should there be one step that replaces a
   gateway?
4. **A deadline that's missed after a fix isn't a relapse, if its trigger came before the fix.** Allow an
   hour for the ack. A webhook at 09:00 never gets one, the fix is at 09:30, and a webhook at 10:00 is
   acknowledged. The fix is `held`, though the merchant could still have acted for 30 minutes after it.
   With a window of days, this could hide many cases. Is that "the mistake since" in rule 5 of NOTES.md?
5. **One call that two gateways report can be a violation by itself.** Under "never `charge` after
   `charge`", `lagos` stamps a charge at 09:00:00 and `kano` stamps the same one 2 ms later. The merchant
   is told "charge came 2ms after charge, which it must never follow." Under `within`, that charge opens
   two cases. Can two gateways ever see one call?
