// Judges one expectation's cases afresh from the stored events. src/in_step.stet has the words that
// the claims use.
import ./bounds { LongBound }
import ./in_step {
  are_grounded, are_in_step, are_one_per_payment, are_opened, are_rejudged, are_triggered,
  is_called, is_current, reflect, removes_none,
}
import ./patterns { Event, Pattern }
import ./selections
import ./state { CaseKey, Cases, Events, Revision, RevisionKey, Revisions, is_stored }
import ./timeline
import ./verdicts

// Opens or revises the cases that these new events bear on. Beyond one case for each event, it
// revises only `spare`, and saves a revision for each call that answers more. Returns what's left
// of `spare`.
pub fn follow<C: selections.Place, E: timeline.Place>(
  edit cases: Cases<C>,
  edit revisions: Revisions,
  events: Events<E>,
  id: Text,
  pattern: Pattern,
  added: [Event],
  now: Moment,
  spare: Int,
) -> Int {
  proved require every event in added { is_stored(events, event) }

  spec was_in_step = not (C.is_on_disk or E.is_on_disk)
    and are_in_step(old cases, old revisions, events, id, pattern, but_for: added)
  claim if was_in_step {
    are_in_step(cases, revisions, events, id, pattern, but_for: [])
  }

  claim if was_in_step { are_rejudged(cases, old cases, events, id, pattern) }
  claim E.is_on_disk or are_opened(added, cases, old cases, events, id, pattern)
  claim E.is_on_disk
    or if pattern.forbids() and are_one_per_payment(old cases, id) {
      are_one_per_payment(cases, id)
    }

  claim are_triggered(cases, old cases, events, id, pattern)
  claim every key: RevisionKey {
    revisions.row(key) == (old revisions).row(key)
      or (key.0 == id and is_called(key, events, pattern))
  }

  var left = spare
  for done, event in added {
    invariant if was_in_step {
      are_in_step(cases, revisions, events, id, pattern, but_for: added[done..])
    }

    if event.call == pattern.trigger() or (event.call == pattern.call() and pattern.forbids()) {
      judge_for(edit cases, events, id, pattern, event)
    } else if event.call == pattern.call() {
      (revised, is_done) = revise(edit cases, events, id, pattern, event, 1 + left)
      left -= max(revised - 1, 0)
      if not is_done {
        revisions.put((id, event.merchant, event.gateway, event.id), Revision { step_at: now })
      }
    }
  }

  left
}

// Does up to `limit` more cases of a revision. If that isn't all of them, it stays, and `step_at`
// is its new place in line (src/background.stet).
pub fn resume<C: selections.Place, E: timeline.Place>(
  edit cases: Cases<C>,
  edit revisions: Revisions,
  events: Events<E>,
  pattern: Pattern,
  key: RevisionKey,
  step_at: Moment,
  limit: Int,
) {
  spec was_in_step = not (C.is_on_disk or E.is_on_disk)
    and are_in_step(old cases, old revisions, events, key.0, pattern, but_for: [])
  claim if was_in_step {
    are_in_step(cases, revisions, events, key.0, pattern, but_for: [])
  }

  claim if was_in_step { are_rejudged(cases, old cases, events, key.0, pattern) }
  claim removes_none(cases, old cases)
  claim are_triggered(cases, old cases, events, key.0, pattern)
  claim revisions.differs_only_at(old revisions, key)

  (id, _, gateway, event_id) = key
  call = timeline.event_at(events, (gateway, event_id))
  (_, is_done) = revise(edit cases, events, id, pattern, call, limit)
  if is_done { revisions.remove(key) } else { revisions.put(key, Revision { step_at }) }
}

// Judges the one case that a trigger, or a forbidden call, bears on.
pub fn judge_for<C: selections.Place, E: timeline.Place>(
  edit cases: Cases<C>,
  events: Events<E>,
  id: Text,
  pattern: Pattern,
  event: Event,
) {
  proved require is_stored(events, event)
  claim are_triggered(cases, old cases, events, id, pattern)
  claim E.is_on_disk or are_opened([event], cases, old cases, events, id, pattern)
  claim E.is_on_disk
    or if pattern.forbids() and are_one_per_payment(old cases, id) {
      are_one_per_payment(cases, id)
    }

  claim E.is_on_disk or are_rejudged(cases, old cases, events, id, pattern)
  claim E.is_on_disk
    or if are_grounded(old cases, events, id, pattern) {
      reflect(cases, events, id, pattern, event, but_for: [])
    }

  if not pattern.forbids() { return judge(edit cases, events, id, pattern, event) }

  // Only a payment's first trigger has a case here, or one forbidden call would count against every
  // trigger before it. A late event can take over as the first.
  first = timeline.first(events, event, pattern.trigger()) else return
  keys = cases.all().under((id, event.merchant, event.payment)).keys()
  for done, key in keys {
    invariant every other: CaseKey {
      cases.row(other)
        == if keys[..done].has(other) and other != key_of(id, first) {
          none
        } else {
          (old cases).row(other)
        }
    }

    if key != key_of(id, first) { cases.remove(key) }
  }

  judge(edit cases, events, id, pattern, first)
}

// Revises up to `limit` of the cases that have been missing a call, and for which this one is in
// time. Returns how many it revised, and whether that was all of them.
fn revise<C: selections.Place, E: timeline.Place>(
  edit cases: Cases<C>,
  events: Events<E>,
  id: Text,
  pattern: Pattern,
  call: Event,
  limit: Int,
) -> (Int, Bool) {
  proved require is_stored(events, call)
  require not pattern.forbids()

  spec is_provable =
    not (C.is_on_disk or E.is_on_disk) and are_grounded(old cases, events, id, pattern)
  claim removes_none(cases, old cases)
  claim are_triggered(cases, old cases, events, id, pattern)
  claim if is_provable { are_rejudged(cases, old cases, events, id, pattern) }
  claim if is_provable and result.1 { reflect(cases, events, id, pattern, call, but_for: []) }

  (merchant, payment) = (call.merchant, call.payment)
  group = bounds.long_group(id, merchant, payment)
  end = if pattern is :within(_) {
    bounds.long_at(id, merchant, payment, pattern.deadline(call.at))
  } else {
    copy group
  }

  keys = missing(cases, group, bounds.long_at(id, merchant, payment, call.at), end, limit + 1)
  batch = keys.first_items(limit)
  for done, (_, _, _, gateway, event_id) in batch {
    invariant if is_provable and keys.size <= limit {
      reflect(cases, events, id, pattern, call, but_for: batch[done..])
    }

    judge(edit cases, events, id, pattern, timeline.event_at(events, (gateway, event_id)))
  }

  (min(keys.size, limit), keys.size <= limit)
}

// Returns up to `limit` of a payment's cases that lack their call, and have a deadline in this
// range.
fn missing<C: selections.Place>(
  cases: Cases<C>,
  group: LongBound,
  from: LongBound,
  through: LongBound,
  limit: Int,
) -> List<CaseKey> {
  claim C.is_on_disk or result.size >= limit or every key: CaseKey {
    if cases.row(key) is some(case) and not case.is_found {
      position: bounds.Long = (key.0, key.1, key.2, case.at)
      is_in_range = group.covers(position)
        and not from.follows(position)
        and (through.follows(position) or through.covers(position))
      if is_in_range { result.has(key) }
    }
  }

  cases
    .all_by(it => it.absent_by_payment)
    .under(group)
    .from(from)
    .through(through)
    .limit(limit)
    .keys()
}

fn judge<C: selections.Place, E: timeline.Place>(
  edit cases: Cases<C>,
  events: Events<E>,
  id: Str,
  pattern: Pattern,
  trigger: Event,
) {
  proved require is_stored(events, trigger)
  require trigger.call == pattern.trigger()

  spec key = key_of(id, trigger)
  claim cases.differs_only_at(old cases, key)
  claim cases.row(key) is some(case) and (E.is_on_disk or is_current(key, case, events, pattern))

  case = verdicts.judge(pattern, trigger, timeline.candidates(events, pattern, trigger))
  cases.put(key_of(id, trigger), case)
}

fn key_of(id: Str, trigger: Event) -> CaseKey {
  (id, trigger.merchant, trigger.payment, trigger.gateway, trigger.id)
}
