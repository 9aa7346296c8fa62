# Reviews

## 2027-01-09, of 601b96d
**No bug was found.**

### What was tried, on the built server
- 239 random histories, against a model written apart from the project's. They had all three patterns,
  ties and one-microsecond gaps, Lagos midnight, gateways with and without starts that came and went,
  repeats, NUL bytes and emoji in references, and kills. Totals, examples, fixes, periods, days, the
  ranking and their pages all agreed.
- Odd times as starts and bounds (leap seconds, nanoseconds, the years 0 and 9999), odd names, misspelled
  fields, and other lists' cursors.
- Strangers, a removed engineer, a retired gateway's key, and keys on routes that aren't theirs.
- Eight callers at once sending the same events, adding one gateway, and issuing keys past the limit.
- One payment with 200,000 triggers, answered by late calls, with kills while it was being revised, and
  while expectations were catching up or being removed. It settled in 22 s with the right totals.
- A ranking of 200,000 merchants. A page took 2 s for a period and 4 s for all time, which is twice what
  README.md says.
- Data from the build before the list of keys, periods and starts, with a kill during its catching up.
  A second server on one folder is refused, and so is a journal or a table that's cut short.
- README.md's shell examples. A full disk and the costliest report weren't tried.

### For the owner to decide
Each of these follows README.md or NOTES.md, but could hurt a user. Times are on 1 December 2026. Unless
it says otherwise, the expectation is `ack` within 60 seconds of `webhook`, and `lagos` has reported to
13:00.

1. **A gateway that launches early isn't waited for, and nothing warns of it.** `kano` is to start on
   8 December, but sends an event of 09:00 and reports to 10:00. A webhook at 11:00 is then broken, with
   `all_gateways_reported_to` at 13:00, until `kano` sends its ack. Under `never_after`, a fix at 10:30 is
   `held` on a case at 11:00 that `kano` hasn't reported past. Should an event from before a gateway's
   start end its excuse, or at least show in its receipt?
2. **If a launch slips, a fix stays `held` while the mistake goes on.** `kano` is to start at 12:00, and
   never reports. After a fix at 09:00, one webhook is acknowledged at 10:00, and 50 over the next two
   days aren't. `lagos` reports past them all. The fix is `held`, with 1 kept and 50 pending, and the
   ranking is empty. Any silent gateway does this. The reply to `PUT …/fix` doesn't even have
   `all_gateways_reported_to`. Should `held` say up to when?
3. **Correcting a start can blame merchants for a moment, and block the gateway's reports.** `kano` has
   reported to 10:00, so a webhook at 11:00 is pending. Between retiring `kano` and adding it again, as
   README.md advises, that case is broken. Afterwards `kano`'s old event ids are still taken, so if it
   numbers its events from 1 again, the whole report gets 409. Should there be one step that replaces a
   gateway?
4. **A deadline that's missed after a fix isn't a relapse, if its trigger came before the fix.** Allow an
   hour for the ack. A webhook at 09:00 never gets one, the fix is at 09:30, and a webhook at 10:00 is
   acknowledged. The fix is `held`, though the merchant could still have acted for 30 minutes after it.
   With a window of days, this could hide many cases. Is that "the mistake since" in rule 5 of NOTES.md?
5. **One call that two gateways report can be a violation by itself.** Under "never `charge` after
   `charge`", `lagos` stamps a charge at 09:00:00 and `kano` stamps the same one 2 ms later. The merchant
   is told "charge came 2ms after charge, which it must never follow." Under `within`, that charge opens
   two cases. Can two gateways ever see one call?

## 2027-01-09, of 59e2fa3
**Two bugs were found,** both in who keeps access. This review looked where the one above didn't.

### Bugs, worst first
1. **The first engineer can never be removed, and keeps full access after leaving.** Seen on the built
   server.
   - *Input.* Start with `ADMIN_NAME=admin`, and add the engineer `ada`. Now `admin` leaves. Restart with
     `ADMIN_NAME=bola` and a new password, log in as `bola`, and send `DELETE /engineers/:id` with
     `admin`'s id.
   - *Right answer.* 204, after which `admin`'s sessions and password get 401, or else some other way to
     shut them out. README.md calls `admin` "the first engineer", and says that when an engineer leaves,
     an admin removes them first, "so that they can't issue any more" keys. It names no exception.
   - *What it did.* 403 `outranked`. `admin` gets the same for their own id, and `ada` gets 403
     `forbidden`. A restart with a new `ADMIN_PASSWORD` leaves the old password in force. After all that,
     `admin`'s old session read a merchant's summary. They also logged in, issued a merchant's key, and
     removed `ada` and an expectation. So a stolen admin's password can't be shut out either, if the thief
     changes it first.
2. **`GET /keys` can leave out a working key, once the server has restarted with its clock set back.**
   Seen in a scenario test of the real `main`, since the built server's clock can't be moved here.
   - *Input.* Issue `buka` a key labeled A. Kill the server, set its clock back an hour (`move_clock`), and
     start it. Issue `buka` a key labeled B. Two hours later, issue the merchant `ada` 19 keys. Read
     `GET /keys?limit=20`, following `next`. With `?limit=1`, `ada`'s keys aren't needed.
   - *Right answer.* All 21 keys, each once. README.md says that the list has "every key that works", and
     rule 8 of NOTES.md has no exception for the clock.
   - *What it did.* It gave `ada`'s 19 and B, and then ended with a null `next`. A is on no page, even
     after another restart, though `GET /merchants/buka/keys` has it. A is listed when both fit on one
     page. A clock that went back five seconds with no restart did no harm.

### What else was tried, and was right
- A full disk, in a scenario test, during catching up and a late call, with a power failure and then room
  again. On the built server, a limit on a file's size gave 507 and lost nothing.
- Each data file removed or with bits flipped, and the folder reached through a link. The server either
  refused to start or gave the same summary.
- The costliest reports: slow/one_payment.stet, and the longest texts in 2 GB and in 512 MB. In 512 MB they
  got 507, and went through in parts. The longest texts in cursors, and in 50 expectations catching up.
- 200 gateways reporting at once, and 30,000 triggers on one payment, newest first or answered one by one.
- A million payments of one merchant, each acknowledged in a later report. Reads took about 0.01 s or less,
  a new expectation caught up in 23 s, and removing it took 12 s.
- A ranking of a million merchants took 15 s a page, or 20 s with four at once, and held up no report.
- Pages with bounds in the years 0 and 9999, the sentences for gaps from a microsecond to 30 days, 131
  engineers, logging out, a new password, and repeated idempotency keys.

### For the owner to decide
The expectation is `ack` within 60 seconds of `webhook`, unless it says otherwise.

1. **Correcting a fast clock blames merchants who still have time.** README.md names this gap. With the
   server's clock and `lagos`'s an hour fast, `lagos` reports to 09:00. The clock is set back to 08:00, and
   a webhook at 08:00 is broken at once, with `all_gateways_reported_to` an hour in the future. A `before`
   expectation that was catching up at the restart also stood still for that hour. Should a deadline count
   as passed only once the server's clock has passed it too?
2. **A merchant can wipe a relapse by declaring its fix again.** After a fix at 09:00, a webhook at 10:00
   is missed and one at 11:00 is acknowledged, so the fix has `relapsed`. The merchant backdates a new one
   to 10:30, and the engineers' ranking shows `held` at once. The broken case is still counted, but nothing
   shows that a fix failed. Should engineers see earlier fixes, or when this one was declared?
3. **A misspelled filter is ignored.** `GET /keys?creator_id=…` lists everyone's keys, which someone who is
   replacing a leaver's keys might then revoke. `?sinse=…` gives the totals for all time. Should an unknown
   name in a query get 400?
