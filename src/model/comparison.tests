// Compares the service's replies with what the plain model says that they should be.
import ../fixes
import ../merchants { Standing, Summary }
import ../patterns { Event, Pattern }
import ../periods { Period }
import ../ranking { Entry, Question, Ranking }
import ../samples { counts }
import ../violations { Violation }
import ./plain { Model, ModelCase, tally, triggered_in }

// `list` returns all of the merchant's violations in the period, of the expectation with that id.
pub fn expect_summary(
  model: Model,
  period: Period,
  shown: Summary,
  list: fn(Str) -> List<Violation>,
) {
  expect shown.period.value == period
  expect shown.all_gateways_reported_to == model.passed_up_to()
  expect Map.of(shown.expectations, it => (it.expectation.id, it.expectation.pattern))
    == model.expectations
  parts = shown.expectations.map(standing => standing.totals)
  expect (shown.totals.kept, shown.totals.broken, shown.totals.pending)
    == (parts.sum(it => it.kept), parts.sum(it => it.broken), parts.sum(it => it.pending))

  for standing in shown.expectations {
    listed = list(standing.expectation.id)
    expect listed.size == standing.totals.broken and standing.example == listed.first()
    ever = model.cases(standing.expectation.pattern, shown.merchant)
    expected = triggered_in(ever, period)
    broken = expected.filter(case => case.verdict is :broken)
    expect_violations(model, standing.expectation.pattern, broken, listed)
    expect standing.fix?.at == model.fixes.get((standing.expectation.id, shown.merchant))
    if standing.expectation.is_catching_up {
      expect_no_more_than(expected, standing)
    } else {
      expect_exactly(expected, ever, standing)
    }
  }
}

// Each one that's listed is a different one of the model's, and they come newest first. That holds
// even while the service is catching up.
fn expect_violations(model: Model, pattern: Pattern, broken: [ModelCase], listed: [Violation]) {
  var left = copy broken, times = List<Moment>()
  for violation in listed {
    trigger = match violation.evidence {
      :missing_call(it) => it.trigger
      :forbidden_call(it) => it.trigger
    }

    // Of two triggers at one instant, either can stand for a ban's case.
    is_ban = violation.evidence is :forbidden_call(_)
    position = left.find_where(case => {
      case.trigger == trigger
        or (is_ban
          and Event { ..case.trigger, gateway: trigger.gateway, id: trigger.id } == trigger)
    })

    case = left.remove(position else panic("the model has no such violation"))
    expect model.events.has(trigger) and violation.payment == trigger.payment
    match violation.evidence {
      :missing_call(it) => {
        expect it.all_gateways_reported_to == model.passed_up_to()
        expect it.too_early == model.too_early(pattern, trigger)
        expect it.too_late?.at
          == model.times_of(trigger, it.call).filter(at => at > it.deadline).min()
        times.push(trigger.at)
      }
      :forbidden_call(it) => {
        expect model.events.has(it.offense) and it.offense.at == case.offenses.max()
        times.push(it.offense.at)
      }
    }
  }

  expect times.reversed().is_sorted()
}

fn expect_no_more_than(expected: [ModelCase], shown: Standing) {
  (triggered, kept, broken, _) = tally(expected)
  totals = shown.totals
  expect totals.kept <= kept and totals.broken <= broken and totals.triggered <= triggered
  expect shown.fix?.status != some(fixes.Status.held)
}

// A fix ignores the period, so it's judged by the cases that there have `ever` been.
fn expect_exactly(expected: [ModelCase], ever: [ModelCase], shown: Standing) {
  expect counts(shown.totals) == tally(expected)

  fix = shown.fix else return
  since = ever.filter(case => case.trigger.at >= fix.at or case.offenses.any(at => at >= fix.at))
  expect counts(fix.since) == tally(since)
  expect fix.status
    == if since.any(case => case.verdict is :broken) {
      fixes.Status.relapsed
    } else if since.any(case => case.verdict is :kept and case.is_due) {
      fixes.Status.held
    } else {
      fixes.Status.unproven
    }
}

// `pages` are all of the ranking's, and `summaries` are each merchant's for the same period, which
// have been compared with the model already. With so few cases, a float holds a share well enough.
pub fn expect_ranking(
  model: Model,
  question: Question,
  limit: Int,
  summaries: [Summary],
  pages: [Ranking],
) {
  everyone = summaries.map(summary => {
    own = summary.expectations.first_where(it => it.expectation.id == question.id)
      else panic("the expectation is in force")
    Entry {
      merchant: summary.merchant,
      totals: own.totals,
      example: own.example,
      fix: own.fix,
      is_catching_up: own.expectation.is_catching_up,
    }
  })

  expected = everyone.filter(it => it.totals.broken > 0).sorted_by(it => {
    whole = if question.by is :share { it.totals.triggered } else { 1 }
    (-F64(it.totals.broken) / F64(whole), it.merchant[..])
  })

  expect pages.flat_map(page => page.merchants) == expected
  expect pages.size == max(1, expected.size.ceil_div(limit))
  expect pages[..pages.size - 1].all(page => page.merchants.size == limit)
  for page in pages {
    expect page.period.value == question.period
      and page.all_gateways_reported_to == model.passed_up_to()
    expect page.is_catching_up == everyone.any(it => it.is_catching_up)
    expect (page.totals.kept, page.totals.broken, page.totals.pending)
      == (
        everyone.sum(it => it.totals.kept),
        everyone.sum(it => it.totals.broken),
        everyone.sum(it => it.totals.pending),
      )
  }
}
