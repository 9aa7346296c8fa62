// Picks out a merchant's cases by their verdict and their time. A selection is a range of an index,
// so counting one takes no longer for a million cases than for ten. Every total and fix comes from
// one, and so does every violation that src/offenses.stet doesn't list.
import server/store
import ./bounds { ShortBound }
import ./horizons { earliest }
import ./patterns { Event, Pattern }
import ./periods { Period, all_time }
import ./scopes { Scope }
import ./state { CaseKey, Cases }
import ./verdicts { Case, Finding, Verdict, finding_behind }

pub trait Place = store.Place<Case>

// One of `CaseIndexes`.
type Index = found | offended | absent

// A range of an index.
pub type Selection { index: Index, group: ShortBound, from: ShortBound, before: ShortBound? }

// The scope's cases that were triggered in the period, and have this verdict.
pub fn in_period(scope: Scope, verdict: Verdict, period: Period) -> Selection {
  claim every key: CaseKey {
    every case: Case {
      result.has(key, case)
        == (scope.has(key)
          and case.verdict(scope.pattern, scope.horizon) == verdict
          and falls_in(case, scope.pattern, period))
    }
  }

  if needs_offended_index(scope, verdict, period) {
    return between(scope, :offended, period.since else earliest, period.until)
  }

  from = period.since.map(time => scope.pattern.deadline(time)) else earliest
  with_verdict(scope, verdict, from, period.until.map(time => scope.pattern.deadline(time)))
}

// Whether the cases with this verdict are offended, and the period has a bound. Then `in_period`
// has them in the order of their triggers, and not of `Case.at`.
pub fn needs_offended_index(scope: Scope, verdict: Verdict, period: Period) -> Bool {
  finding_behind(verdict, scope.pattern) is :offended and period != all_time
}

// A case that hasn't been given its `triggered_at` since an upgrade only counts for all time.
pub spec fn falls_in(case: Case, pattern: Pattern, period: Period) -> Bool {
  if case.is_offended(pattern) {
    return period == all_time or (case.triggered_at is some(time) and period.has(time))
  }

  (if period.since is some(since) { case.at >= pattern.deadline(since) })
    and if period.until is some(until) { case.at < pattern.deadline(until) }
}

// The scope's cases that bear on a fix that was made at this time, and have this verdict.
pub fn since_fix(scope: Scope, verdict: Verdict, fixed_at: Moment) -> Selection {
  claim every key: CaseKey {
    every case: Case {
      result.has(key, case)
        == (scope.has(key)
          and case.verdict(scope.pattern, scope.horizon) == verdict
          and bears_on_fix(case, scope.pattern, fixed_at))
    }
  }

  from = first_since_fix(finding_behind(verdict, scope.pattern), scope.pattern, fixed_at)
  with_verdict(scope, verdict, from, none)
}

// The scope's cases that have this verdict, and whose `Case.at` is in this range.
fn with_verdict(scope: Scope, verdict: Verdict, from: Moment, before: Moment?) -> Selection {
  claim every key: CaseKey {
    every case: Case {
      result.has(key, case)
        == (scope.has(key)
          and case.verdict(scope.pattern, scope.horizon) == verdict
          and is_between(case.at, from, before))
    }
  }

  if finding_behind(verdict, scope.pattern) is not :absent {
    return between(scope, :found, from, before)
  }

  due_before = max(scope.horizon.bound(), from)
  if verdict is :pending { return between(scope, :absent, due_before, before) }
  between(scope, :absent, from, min(due_before, before else due_before))
}

// The kept cases since a fix whose deadlines every gateway has reported past.
//
// A required call keeps its case at once, while a missing one waits for the slowest gateway. So
// until a kept case's deadline has passed, the good news may just have come ahead of the bad.
pub fn confirmed(scope: Scope, fixed_at: Moment) -> Selection {
  claim every key: CaseKey {
    every case: Case {
      result.has(key, case)
        == (scope.has(key)
          and case.verdict(scope.pattern, scope.horizon) == :kept
          and bears_on_fix(case, scope.pattern, fixed_at)
          and scope.horizon.has_passed(case.at))
    }
  }

  finding = finding_behind(:kept, scope.pattern)
  from = first_since_fix(finding, scope.pattern, fixed_at)
  index: Index = if finding is :absent { :absent } else { :found }
  between(scope, index, from, max(scope.horizon.bound(), from))
}

// The earliest `Case.at` of the cases that have this finding, and bear on a fix.
fn first_since_fix(finding: Finding, pattern: Pattern, fixed_at: Moment) -> Moment {
  if finding is :offended { fixed_at } else { pattern.deadline(fixed_at) }
}

pub spec fn bears_on_fix(case: Case, pattern: Pattern, fixed_at: Moment) -> Bool {
  case.at >= if case.is_offended(pattern) { fixed_at } else { pattern.deadline(fixed_at) }
}

// The selected cases, in the order of their times.
pub fn Selection.walk<In: Place>(
  self,
  cases: Cases<In>,
) -> store.Iter<CaseKey, Case, In, store.ByIndex<bounds.Short>> {
  from cases

  index = match @index {
    :found => cases.all_by(it => it.found)
    :offended => cases.all_by(it => it.offended)
    :absent => cases.all_by(it => it.absent)
  }

  index.under(@group).from(@from).before(@before)
}

pub fn Selection.finds_any<In: Place>(self, cases: Cases<In>) -> Bool {
  claim In.is_on_disk
    or result == any key: CaseKey { cases.row(key) is some(case) and @has(key, case) }

  not @walk(cases).limit(1).keys().is_empty()
}

pub spec fn Selection.has(self, key: CaseKey, case: Case) -> Bool {
  time = time_in(@index, case) else return false
  position: bounds.Short = (key.0, key.1, time)
  @group.covers(position)
    and not @from.follows(position)
    and if @before is some(end) { end.follows(position) }
}

// The time that the index has the case under, if it has it at all.
spec fn time_in(index: Index, case: Case) -> Moment? {
  match index {
    :found => if case.is_found { some(case.at) } else { none }
    :offended => if case.is_found { case.triggered_at } else { none }
    :absent => if case.is_found { none } else { some(case.at) }
  }
}

spec fn is_between(time: Moment, from: Moment, before: Moment?) -> Bool {
  time >= from and if before is some(end) { time < end }
}

fn between(scope: Scope, index: Index, from: Moment, before: Moment?) -> Selection {
  claim every key: CaseKey {
    every case: Case {
      result.has(key, case)
        == (scope.has(key)
          and time_in(index, case) is some(time)
          and is_between(time, from, before))
    }
  }

  (id, merchant) = (scope.id, scope.merchant)
  Selection {
    index,
    group: bounds.short_group(id, merchant),
    from: bounds.short_at(id, merchant, from),
    before: if before is some(time) { some(bounds.short_at(id, merchant, time)) } else { none },
  }
}

// ## What's proved about periods

// Deadlines stop growing at the last Moment, in 18,000 years. A bound that's far ahead is refused.
spec fn is_readable(bound: Moment?) -> Bool {
  if bound is some(time) { time.seconds() < 253_402_300_800 }  // the year 10,000
}

// A case is in a period just when its trigger is. Its deadline and its other calls don't matter.
pub proof fn a_case_goes_by_its_trigger(
  pattern: Pattern,
  trigger: Event,
  events: [Event],
  period: Period,
) {
  require is_readable(period.since), is_readable(period.until)

  claim falls_in(verdicts.judge(pattern, trigger, events), pattern, period)
    == ((if period.since is some(since) { trigger.at.micros() >= since.micros() })
      and if period.until is some(until) { trigger.at.micros() < until.micros() })
}

// Cutting a period in two loses no case, counts none twice, and changes no verdict.
pub proof fn parts_make_up_the_whole(
  scope: Scope,
  verdict: Verdict,
  whole: Period,
  cut: Moment,
  key: CaseKey,
  case: Case,
) {
  require whole.has(cut)
  require not case.is_offended(scope.pattern) or case.triggered_at is not none

  spec is_in_first = in_period(scope, verdict, Period { ..whole, until: cut }).has(key, case)
  spec is_in_second = in_period(scope, verdict, Period { ..whole, since: cut }).has(key, case)
  claim in_period(scope, verdict, whole).has(key, case) == (is_in_first or is_in_second)
  claim not (is_in_first and is_in_second)
  claim if is_in_first or is_in_second { in_period(scope, verdict, all_time).has(key, case) }
}
