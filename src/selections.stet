// Picks out a merchant's cases by their verdict. A selection is a range of an index, so counting
// one takes no longer for a million cases than for ten. Every total, violation and fix comes from
// one.
import server/store
import ./bounds { ShortBound }
import ./patterns { Pattern }
import ./scopes { Scope }
import ./state { CaseKey, Cases }
import ./verdicts { Case, Verdict, earliest }

pub trait Place = store.Place<Case>

// A range of the index of found calls, or of absent ones.
pub type Selection { is_found: Bool, group: ShortBound, from: ShortBound, before: ShortBound? }

// The scope's cases that have this verdict. With `fixed_at`, only those that bear on a fix that was
// made then.
pub fn with_verdict(scope: Scope, verdict: Verdict, fixed_at: Moment? = none) -> Selection {
  claim every key: CaseKey {
    every case: Case {
      result.has(key, case)
        == (scope.has(key)
          and case.verdict(scope.pattern, scope.horizon) == verdict
          and if fixed_at is some(time) { bears_on_fix(case, scope.pattern, time) })
    }
  }

  is_found = verdict is not :pending and (verdict is :broken) == scope.pattern.forbids()
  from = fixed_at.map(time => start(scope.pattern, time, is_found)) else earliest
  if is_found { return between(scope, is_found, from, none) }

  due_before = max(scope.horizon.bound(), from)
  if verdict is :pending { return between(scope, is_found, due_before, none) }
  between(scope, is_found, from, due_before)
}

// The kept cases since a fix whose deadlines every gateway has reported past.
//
// A required call keeps its case at once, while a missing one waits for the slowest gateway. So
// until a kept case's deadline has passed, the good news may just have come ahead of the bad.
pub fn confirmed(scope: Scope, fixed_at: Moment) -> Selection {
  claim every key: CaseKey {
    every case: Case {
      result.has(key, case)
        == (scope.has(key)
          and case.verdict(scope.pattern, scope.horizon) == :kept
          and bears_on_fix(case, scope.pattern, fixed_at)
          and scope.horizon.has_passed(case.at))
    }
  }

  is_found = not scope.pattern.forbids()
  from = start(scope.pattern, fixed_at, is_found)
  between(scope, is_found, from, max(scope.horizon.bound(), from))
}

// The earliest `Case.at` of the cases that bear on a fix.
fn start(pattern: Pattern, fixed_at: Moment, is_found: Bool) -> Moment {
  if pattern.forbids() and is_found { fixed_at } else { pattern.deadline(fixed_at) }
}

pub spec fn bears_on_fix(case: Case, pattern: Pattern, fixed_at: Moment) -> Bool {
  case.at >= start(pattern, fixed_at, case.is_found)
}

// The selected cases, in the order of their times.
pub fn Selection.walk<In: Place>(
  self,
  cases: Cases<In>,
) -> store.Iter<CaseKey, Case, In, store.ByIndex<bounds.Short>> {
  from cases

  index = if @is_found { cases.all_by(it => it.found) } else { cases.all_by(it => it.absent) }
  index.under(@group).from(@from).before(@before)
}

pub fn Selection.finds_any<In: Place>(self, cases: Cases<In>) -> Bool {
  claim In.is_on_disk
    or result == any key: CaseKey { cases.row(key) is some(case) and @has(key, case) }

  not @walk(cases).limit(1).keys().is_empty()
}

pub spec fn Selection.has(self, key: CaseKey, case: Case) -> Bool {
  position: bounds.Short = (key.0, key.1, case.at)
  case.is_found == @is_found
    and @group.covers(position)
    and not @from.follows(position)
    and if @before is some(end) { end.follows(position) }
}

fn between(scope: Scope, is_found: Bool, from: Moment, before: Moment?) -> Selection {
  claim every key: CaseKey {
    every case: Case {
      result.has(key, case)
        == (scope.has(key)
          and case.is_found == is_found
          and case.at >= from
          and if before is some(end) { case.at < end })
    }
  }

  (id, merchant) = (scope.id, scope.merchant)
  Selection {
    is_found,
    group: bounds.short_group(id, merchant),
    from: bounds.short_at(id, merchant, from),
    before: if before is some(time) { some(bounds.short_at(id, merchant, time)) } else { none },
  }
}
