// Compares the service's summaries with a plain model, which keeps a list of events and works
// everything out afresh. The model follows README.md, and calls nothing of the code's.
// src/scenes/plain_model.tests puts the whole server through the same steps.
import json
import random
import time
import server/saved_state
import server/store { Page }
import ./cases
import ./days
import ./fixes
import ./horizons { Gateway }
import ./merchants { Standing, Summary }
import ./names { Name }
import ./paging { PageSize, PageWanted }
import ./patterns { Before, Event, NeverAfter, Pattern, Within }
import ./periods { DaysWanted, Period, all_time }
import ./ranking { Entry, Measure, Question, Ranking }
import ./reports { NewEvent, Receipt, Report }
import ./samples { second }
import ./scopes { Scope }
import ./state { Expectation, Fix, State }
import ./violations { Violation }

// With so few values, steps often meet on one payment or at one instant.
pub type Side = one | two
pub type Tick = Int where 0 <= it <= 7
pub type PatternNumber = Int where 0 <= it <= 4

// `is_repeated` sends one of the gateway's earlier events again after this one, or this one twice.
pub data Drawn { merchant: Side, payment: Side, call: Side, at: Tick, is_repeated: Bool }
pub type Batch = List<Drawn> where it.size <= 6

pub type Step =
  | report(Side, Batch, Tick?)
  | repeat_last_report
  | add_or_retire(Side)
  | add_with_start(Side, Tick)  // It's retired first, if it's in service.
  | catch_up
  | declare_fix(Side, Tick)
  | remove_expectation(PatternNumber)

pub type Steps = List<Step> where it.size <= 12

pub const all_patterns: List<Pattern> = [
  :before(Before { call: "two", trigger: "one" }),
  :within(Within { call: "two", trigger: "one", seconds: 2 }),
  :within(Within { call: "one", trigger: "two", seconds: 0 }),
  :never_after(NeverAfter { call: "two", trigger: "one", quiet_seconds: 2 }),
  :never_after(NeverAfter { call: "one", trigger: "one", quiet_seconds: 0 }),
]

const now = second(100)

pub fn Side.as_name(self) -> Name {
  if self is :one { "one" } else { "two" }
}

// ## The model

pub data Model {
  expectations: Map<Text, Pattern> = Map(),  // those in force, by id
  events: List<Event> = [],
  marks: Map<Text, Moment?> = Map(),         // by gateway
  starts: Map<Text, Moment> = Map(),         // by gateway, if it has one, however early
  fixes: Map<(Text, Text), Moment> = Map(),  // by expectation and merchant
  clock: Moment = now,
}

type Verdict = kept | broken | pending

// `offenses` are the times of the forbidden calls.
data ModelCase { trigger: Event, verdict: Verdict, is_due: Bool, offenses: List<Moment> = [] }

pub fn Model.has_merchant(self, name: Str) -> Bool { @events.any(it => it.merchant == name) }

fn Model.have_all_passed(self, time: Moment) -> Bool {
  var has_any_passed = false
  for gateway, mark in @marks {
    if mark is some(reached) and reached > time {
      has_any_passed = true
    } else if time >= (@starts.get(gateway) else time) {
      return false
    }
  }

  has_any_passed and time < @clock
}

// The time up to which deadlines have passed, which can only be at a mark, a start or the clock.
fn Model.passed_up_to(self) -> Moment? {
  times = @marks.filter_map((_, mark) => mark) + @starts.values() + [@clock]
  times.filter(time => @have_all_passed(time - 1us)).max()
}

// Returns the start, which is in the range of the times that gateways report to.
pub fn Model.add_with_start(edit self, gateway: Text, tick: Tick) -> Moment {
  starts_at = second(tick + 2)
  @marks[gateway] = none
  @starts[gateway] = starts_at
  starts_at
}

fn Model.times_of(self, trigger: Event, call: Str) -> List<Moment> {
  same = @events.filter(it => it.merchant == trigger.merchant and it.payment == trigger.payment)
  same.filter(it => it.call == call).map(it => it.at)
}

fn Model.too_early(self, pattern: Pattern, trigger: Event) -> Event? {
  :within(rule) = pattern else return none
  same = @events.filter(it => it.merchant == trigger.merchant and it.payment == trigger.payment)
  earlier = same.filter(it => it.call == rule.call and it.at < trigger.at)
  earlier.max_by(it => (it.at, it.gateway[..], it.id[..]))
}

fn Model.required(self, trigger: Event, is_met: Bool, deadline: Moment) -> ModelCase {
  is_due = @have_all_passed(deadline)
  verdict: Verdict = if is_met { :kept } else if is_due { :broken } else { :pending }
  ModelCase { trigger, verdict, is_due }
}

fn Model.cases(self, pattern: Pattern, merchant: Str) -> List<ModelCase> {
  var found = List<ModelCase>()
  for event in @events.filter(it => it.merchant == merchant).sorted_by(it => it.at) {
    match pattern {
      :before(rule) => if event.call == rule.trigger {
        is_met = @times_of(event, rule.call).any(at => at <= event.at)
        found.push(@required(event, is_met, event.at))
      }
      :within(rule) => if event.call == rule.trigger {
        deadline = event.at + 1s * rule.seconds
        is_met = @times_of(event, rule.call).any(at => event.at <= at <= deadline)
        found.push(@required(event, is_met, deadline))
      }
      :never_after(rule) => {
        has_case = found.any(case => case.trigger.payment == event.payment)
        if event.call != rule.trigger or has_case { continue }
        offenses = @times_of(event, rule.call).filter(at => at > event.at)
        is_due = @have_all_passed(event.at + 1s * rule.quiet_seconds)
        verdict: Verdict = if offenses.size > 0 {
          :broken
        } else if is_due {
          :kept
        } else {
          :pending
        }

        found.push(ModelCase { trigger: event, verdict, is_due, offenses })
      }
    }
  }

  found
}

fn triggered_in(all: [ModelCase], period: Period) -> List<ModelCase> {
  all.filter(case => {
    at = case.trigger.at
    at >= (period.since else at) and at < (period.until else at + 1s)
  })
}

// All time, and one other period, whose bounds are often at the instant of an event.
pub fn some_periods(edit rng: random.Rng) -> List<Period> {
  since = second(rng.below(8))
  until = since + 1s * (1 + rng.below(4))
  [all_time, [Period { since }, Period { until: since }, Period { since, until }][rng.below(3)]]
}

fn counts(all: [ModelCase]) -> (Int, Int, Int, Int) {
  count = Verdict.all.map(verdict => all.count(case => case.verdict == verdict))
  (all.size, count[0], count[1], count[2])
}

// Adds the new events to the model, and returns the report that tells the service of them.
pub fn Model.report(edit self, gateway: Name, batch: Batch, tick: Tick?) -> (Report, Receipt) {
  reached = @marks.get(gateway) else none
  var sent = List<Event>(), receipt = Receipt { added: batch.size, reported_to: reached }
  for drawn in batch {
    id = "{@events.size * 7 % 73}"  // These are unique, and not in the order of arrival.
    (merchant, call, at) = (drawn.merchant.as_name(), drawn.call.as_name(), second(drawn.at))
    event = Event { gateway, id, merchant, payment: drawn.payment.name, call, at }
    sent.push(event)
    @events.push(event)
    if reached is some(mark) and at < mark { receipt.late += 1 }
    if @starts.get(gateway) is some(start) and at < start { @starts[gateway] = at }
    if drawn.is_repeated {
      own = @events.filter(it => it.gateway == gateway)
      sent.push(own[drawn.at % own.size])
      receipt.duplicates += 1
    }
  }

  reported_to = tick.map(n => second(n + 2))
  if reported_to is some(new) { receipt.reported_to = max(new, reached else new) }
  @marks[gateway] = receipt.reported_to
  events = sent.map(it => NewEvent {
    id: it.id,
    merchant: it.merchant,
    payment: it.payment,
    call: it.call,
    at: it.at,
  })

  (Report { events, reported_to }, receipt)
}

// Picks one of the expectations in force, if there are any.
pub fn Model.expectation(self, number: PatternNumber) -> Text? {
  ids = @expectations.keys()
  if ids.is_empty() { none } else { ids[number * 2 % ids.size] }
}

// ## The comparison

// `list` returns all of the merchant's violations in the period, of the expectation with that id.
pub fn Model.expect_summary(
  self,
  period: Period,
  shown: Summary,
  list: fn(Str) -> List<Violation>,
) {
  expect shown.period.value == period
  expect shown.all_gateways_reported_to == @passed_up_to()
  expect Map.of(shown.expectations, it => (it.expectation.id, it.expectation.pattern))
    == @expectations
  parts = shown.expectations.map(standing => standing.totals)
  expect (shown.totals.kept, shown.totals.broken, shown.totals.pending)
    == (parts.sum(it => it.kept), parts.sum(it => it.broken), parts.sum(it => it.pending))

  for standing in shown.expectations {
    listed = list(standing.expectation.id)
    expect listed.size == standing.totals.broken and standing.example == listed.first()
    ever = @cases(standing.expectation.pattern, shown.merchant)
    expected = triggered_in(ever, period)
    broken = expected.filter(case => case.verdict is :broken)
    @expect_violations(standing.expectation.pattern, broken, listed)
    expect standing.fix?.at == @fixes.get((standing.expectation.id, shown.merchant))
    if standing.expectation.is_catching_up {
      expect_no_more_than(expected, standing)
    } else {
      expect_exactly(expected, ever, standing)
    }
  }
}

// Each one that's listed is a different one of the model's, and they come newest first. That holds
// even while the service is catching up.
fn Model.expect_violations(self, pattern: Pattern, broken: [ModelCase], listed: [Violation]) {
  var left = copy broken, times = List<Moment>()
  for violation in listed {
    trigger = match violation.evidence {
      :missing_call(it) => it.trigger
      :forbidden_call(it) => it.trigger
    }

    // Of two triggers at one instant, either can stand for a ban's case.
    is_ban = violation.evidence is :forbidden_call(_)
    position = left.find_where(case => {
      case.trigger == trigger
        or (is_ban
          and Event { ..case.trigger, gateway: trigger.gateway, id: trigger.id } == trigger)
    })

    case = left.remove(position else panic("the model has no such violation"))
    expect @events.has(trigger) and violation.payment == trigger.payment
    match violation.evidence {
      :missing_call(it) => {
        expect it.all_gateways_reported_to == @passed_up_to()
        expect it.too_early == @too_early(pattern, trigger)
        expect it.too_late?.at == @times_of(trigger, it.call).filter(at => at > it.deadline).min()
        times.push(trigger.at)
      }
      :forbidden_call(it) => {
        expect @events.has(it.offense) and it.offense.at == case.offenses.max()
        times.push(it.offense.at)
      }
    }
  }

  expect times.reversed().is_sorted()
}

fn expect_no_more_than(expected: [ModelCase], shown: Standing) {
  (triggered, kept, broken, _) = counts(expected)
  totals = shown.totals
  expect totals.kept <= kept and totals.broken <= broken and totals.triggered <= triggered
  expect shown.fix?.status != some(fixes.Status.held)
}

// A fix ignores the period, so it's judged by the cases that there have `ever` been.
fn expect_exactly(expected: [ModelCase], ever: [ModelCase], shown: Standing) {
  totals = shown.totals
  expect (totals.triggered, totals.kept, totals.broken, totals.pending) == counts(expected)

  fix = shown.fix else return
  since = ever.filter(case => case.trigger.at >= fix.at or case.offenses.any(at => at >= fix.at))
  expect (fix.since.triggered, fix.since.kept, fix.since.broken, fix.since.pending) == counts(since)
  expect fix.status
    == if since.any(case => case.verdict is :broken) {
      fixes.Status.relapsed
    } else if since.any(case => case.verdict is :kept and case.is_due) {
      fixes.Status.held
    } else {
      fixes.Status.unproven
    }
}

// `pages` are all of the ranking's, and `summaries` are each merchant's for the same period, which
// have been compared with the model already. With so few cases, a float holds a share well enough.
pub fn Model.expect_ranking(
  self,
  question: Question,
  limit: Int,
  summaries: [Summary],
  pages: [Ranking],
) {
  everyone = summaries.map(summary => {
    own = summary.expectations.first_where(it => it.expectation.id == question.id)
      else panic("the expectation is in force")
    Entry {
      merchant: summary.merchant,
      totals: own.totals,
      example: own.example,
      fix: own.fix,
      is_catching_up: own.expectation.is_catching_up,
    }
  })

  expected = everyone.filter(it => it.totals.broken > 0).sorted_by(it => {
    whole = if question.by is :share { it.totals.triggered } else { 1 }
    (-F64(it.totals.broken) / F64(whole), it.merchant[..])
  })

  expect pages.flat_map(page => page.merchants) == expected
  expect pages.size == max(1, expected.size.ceil_div(limit))
  expect pages[..pages.size - 1].all(page => page.merchants.size == limit)
  for page in pages {
    expect page.period.value == question.period and page.all_gateways_reported_to == @passed_up_to()
    expect page.is_catching_up == everyone.any(it => it.is_catching_up)
    expect (page.totals.kept, page.totals.broken, page.totals.pending)
      == (
        everyone.sum(it => it.totals.kept),
        everyone.sum(it => it.totals.broken),
        everyone.sum(it => it.totals.pending),
      )
  }
}

// ## The service, as a State

// Makes one change, which the store's rules have to allow.
fn change(edit state: State, make_edit: fn(edit State)) {
  before = copy state
  var tx = saved_state.fake_tx("", now)
  make_edit(edit state)
  saved_state.run_rules(before, state, edit tx)
  expect tx.broken_rule is none
}

// Reads them two at a time, so that a page often ends between cases of one instant.
fn all_pages(
  state: State,
  merchant: Str,
  id: Str,
  period: Period,
  clock: Moment = now,
) -> List<Page<Violation>> {
  expectation = state.expectation_in_force(id) else panic("the summary lists it")
  scope = Scope(state, id, expectation, merchant, state.horizon(clock))
  var pages = List<Page<Violation>>(), cursor = ""
  loop {
    page = violations.page(state, scope, period, cursor, 2)
    pages.push(page)
    cursor = page.next else return pages
  }
}

fn ranking_pages(
  state: State,
  question: Question,
  limit: PageSize,
  clock: Moment = now,
) -> List<Ranking> {
  var pages = List<Ranking>(), from = ""
  loop {
    page = ranking.page(state, question, PageWanted { from, limit }, clock)
    pages.push(page)
    from = page.next else return pages
  }
}

fn expect_all_agree(model: Model, state: State, edit rng: random.Rng) {
  for period in some_periods(edit rng) { expect_agree_in(model, state, period, edit rng) }

  // The clock is set back among the times that gateways report to.
  expect_agree_in(Model { ..model, clock: second(rng.below(10)) }, state, all_time, edit rng)
}

fn expect_agree_in(model: Model, state: State, period: Period, edit rng: random.Rng) {
  clock = model.clock
  summaries = ["one", "two"].map(merchant => merchants.summarize(state, merchant, period, clock))
  for summary in summaries {
    model.expect_summary(period, summary, id => {
      all_pages(state, summary.merchant, id, period, clock).flat_map(page => page.items)
    })
  }

  id = model.expectation(rng.below(5)) else return
  question = Question { id, period, by: Measure.all[rng.below(2)] }
  model.expect_ranking(question, 1, summaries, ranking_pages(state, question, 1, clock))
}

fn define_all(edit state: State, edit model: Model, prefix: Str) {
  for n, pattern in all_patterns {
    state.expectations.insert("{prefix}{n}", Expectation("Test", pattern, now))
    model.expectations["{prefix}{n}"] = pattern
  }
}

// Takes one small step of each piece of background work, and returns whether there was any.
fn catch_up(edit state: State) -> Bool {
  behind = state.expectations.all().to_list().filter(((_, it)) => it.phase is not :live)
  for (id, _) in behind {
    change(edit state, it => cases.take_step(edit it, id, now, 2))
  }

  revisions = state.revisions.all().keys()
  for key in revisions {
    change(edit state, it => cases.revise_more(edit it, key, now, 1))
  }

  behind.size + revisions.size > 0
}

// Half of the expectations are there from the start, and the rest are defined at `late_step`.
fn expect_model_agrees(steps: Steps, late_step: Tick, spare: Size, seed: u64) {
  var state = State {}, model = Model {}, rng = random.new(seed)
  var last: (Name, Report)? = none
  define_all(edit state, edit model, "early")
  _ = catch_up(edit state)
  for gateway in ["one", "two"] {
    state.gateways.insert(gateway, Gateway {})
    model.marks[gateway] = none
  }

  for n, step in steps {
    if n == late_step { define_all(edit state, edit model, "late") }
    match step {
      :report(side, batch, tick) => if model.marks.has(side.name) {
        (report, receipt) = model.report(side.as_name(), batch, tick)
        change(
          edit state,
          it => expect reports.accept(edit it, side.as_name(), report, now, spare) == receipt,
        )
        last = (side.as_name(), report)
      }
      :repeat_last_report => if last is some((gateway, report)) {
        expect reports.accept(edit state, gateway, report, now).duplicates == report.events.size
      }
      :add_or_retire(side) => {
        last = none
        _ = model.starts.swap_remove(side.name)
        if model.marks.swap_remove(side.name) is none {
          model.marks[side.name] = none
          state.gateways.insert(side.name, Gateway {})
        } else {
          state.gateways.remove(side.name)
        }
      }
      :add_with_start(side, tick) => {
        last = none
        state.gateways.put(side.name, Gateway { starts_at: model.add_with_start(side.name, tick) })
      }
      :catch_up => _ = catch_up(edit state)
      :declare_fix(side, tick) => for id in model.expectations.keys() {
        model.fixes[(id, side.name)] = second(tick)
        state.fixes.put((id, side.name), Fix { at: second(tick) })
      }
      :remove_expectation(number) => if model.expectation(number) is some(id) {
        _ = model.expectations.swap_remove(id)
        _ = state.expectations.update(id, it => { it.phase = :removing })
      }
    }

    expect_all_agree(model, state, edit rng)
  }

  // Last, everything settles, so that the calls that are missing count too.
  while catch_up(edit state) {}
  for gateway in model.marks.keys() {
    name = Name.of(gateway) else panic("it was a Name")
    _ = reports.accept(edit state, name, model.report(name, [], 6).0, now)
  }

  expect_all_agree(model, state, edit rng)
  standings =
    ["one", "two"].flat_map(name => merchants.summarize(state, name, all_time, now).expectations)
  expect not standings.any(standing => standing.expectation.is_catching_up)

  // Nothing is left of an expectation that was removed.
  expect state.cases.size() == standings.sum(standing => standing.totals.triggered)
  expect state.fixes.size() == standings.count(standing => standing.fix is not none)
  expect state.expectations.size() == model.expectations.size
}

test "summaries agree with a plain model" (
  steps: Steps,
  late_step: Tick,
  has_spare: Bool,
  seed: u64,
) {
  set_time_limit(3m)
  expect_model_agrees(steps, late_step, if has_spare { 2 } else { 0 }, seed)
}

// Generated lists are mostly short, and seldom leave a revision unfinished. These batches are full,
// and most of their events are of one payment.
fn busy_batch(edit rng: random.Rng) -> Batch {
  List.filled_by(6, _ => Drawn {
    merchant: Side.all[rng.below(2)],
    payment: if rng.below(4) == 0 { :two } else { :one },
    call: if rng.below(4) == 0 { :two } else { :one },
    at: rng.below(8),
    is_repeated: rng.below(4) == 0,
  })
}

test "summaries agree with a plain model on busy payments" (seed: u64, late_step: Tick) {
  set_time_limit(3m)
  var rng = random.new(seed), steps = List<Step>()
  for _ in 0..12 {
    (side, tick) = (Side.all[rng.below(2)], rng.below(8))
    steps.push(match rng.below(9) {
      0 => :catch_up
      1 => :declare_fix(side, tick)
      2 => :remove_expectation(rng.below(5))
      3 => :add_with_start(side, tick)
      else => :report(side, busy_batch(edit rng), tick)
    })
  }

  expect_model_agrees(steps, late_step, spare: rng.below(2), seed: seed)
}

// ## Catching up

fn with_one_gateway() -> State {
  var state = State {}, model = Model {}
  state.gateways.insert("lagos", Gateway {})
  define_all(edit state, edit model, "")
  while catch_up(edit state) {}
  state
}

// The JSON of each reply that has a merchant's figures.
fn figures_of(state: State, merchant: Text, periods: [Period]) -> List<Text> {
  periods.flat_map(period => figures_in(state, merchant, period))
}

fn figures_in(state: State, merchant: Text, period: Period) -> List<Text> {
  var replies: List<Text> = [
    json.encode(merchants.summarize(state, merchant, period, now)),
    json.encode(merchants.lines(state, [merchant], period, now)),
  ]

  for (id, expectation) in state.in_force() {
    scope = Scope(state, id, expectation, merchant, state.horizon(now))
    replies.push(json.encode(merchants.violations_in(state, scope, period, "", 100)))
    replies.push(json.encode(days.count(state, scope, around_new_year(), now)))
    replies.push(
      json.encode(ranking.page(state, Question { id, period, by: :broken }, PageWanted {}, now))
    )
    replies.push(json.encode(fixes.outcome(state, scope) else panic("each has a fix")))
  }

  replies
}

test "a reply says that it's catching up, or else background work won't change it" (
  seed: u64,
  fixed_at: Tick,
  defines_more: Bool,
) {
  set_time_limit(3m)
  var rng = random.new(seed), model = Model {}, state = with_one_gateway()
  for _ in 0..4 {
    (report, _) = model.report("lagos", busy_batch(edit rng), rng.below(8))
    _ = reports.accept(edit state, "lagos", report, now, 0)
  }

  if defines_more { define_all(edit state, edit model, "late") }
  for (id, _) in state.in_force() { state.fixes.put((id, "one"), Fix { at: second(fixed_at) }) }

  periods = some_periods(edit rng)
  var earlier: List<List<Text>> = [figures_of(state, "one", periods)]
  while catch_up(edit state) { earlier.push(figures_of(state, "one", periods)) }

  flag = `"is_catching_up":true`
  for n, settled in figures_of(state, "one", periods) {
    expect not settled.contains(flag)
    for replies in earlier {
      if not replies[n].contains(flag) { expect replies[n] == settled }
    }
  }
}

// ## Many merchants, over several days

// From 29 December 2026 to 3 January 2027.
fn around_new_year() -> DaysWanted {
  DaysWanted { since: time.date(second(0) - 72h), until: time.date(second(0) + 72h) }
}

// Seven merchants make calls within seconds of three of Lagos's midnights. A second gateway may
// start at about one of those.
fn spread_out(edit rng: random.Rng) -> (Model, State) {
  var model = Model {}, state = State {}
  state.gateways.insert("lagos", Gateway {})
  define_all(edit state, edit model, "")
  names: List<Name> = ["a", "a-b", "a:", "B", "c", "d", "e"]
  events = List.filled_by(90, n => NewEvent {
    id: "{n}",
    merchant: names[rng.below(names.size)],
    payment: "{rng.below(3)}",
    call: Side.all[rng.below(2)].as_name(),
    at: second(rng.below(5) - 2) - 1h - 24h * rng.below(3) - 1us * rng.below(2),
  })

  reported_to = second(rng.below(5)) - 1h
  _ = reports.accept(edit state, "lagos", Report { events, reported_to }, now)
  while catch_up(edit state) {}
  model.marks["lagos"] = reported_to
  if rng.below(2) == 0 {
    starts_at = second(rng.below(5)) - 1h - 24h * rng.below(2)
    state.gateways.insert("kano", Gateway { starts_at })
    model.marks["kano"] = none
    model.starts["kano"] = starts_at
  }

  model.events = events.map(it => Event {
    gateway: "lagos",
    id: it.id,
    merchant: it.merchant,
    payment: it.payment,
    call: it.call,
    at: it.at,
  })

  (model, state)
}

test "each case is in just the Lagos day of its trigger" (seed: u64) {
  var rng = random.new(seed)
  (model, state) = spread_out(edit rng)
  for (id, expectation) in state.in_force() {
    for merchant in state.merchants.all().keys() {
      scope = Scope(state, id, expectation, merchant, state.horizon(now))
      listed = days.count(state, scope, around_new_year(), now).days
      ever = model.cases(expectation.pattern, merchant)
      expect listed.sum(day => day.totals.triggered) == ever.size
      for day in listed {
        shown = day.totals
        expect (shown.triggered, shown.kept, shown.broken, shown.pending)
          == counts(ever.filter(case => time.date(case.trigger.at + 1h) == day.date))
      }
    }
  }
}

test "the ranking of many merchants agrees with a plain one" (seed: u64) {
  var rng = random.new(seed)
  (model, state) = spread_out(edit rng)
  cut = second(rng.below(5) - 2) - 25h
  for period in [all_time, Period { since: cut }, Period { until: cut }] {
    summaries =
      state.merchants.all().keys().map(name => merchants.summarize(state, name, period, now))
    for summary in summaries {
      model.expect_summary(period, summary, id => {
        all_pages(state, summary.merchant, id, period).flat_map(page => page.items)
      })
    }

    for id in model.expectations.keys() {
      question = Question { id, period, by: Measure.all[rng.below(2)] }
      limit = 1 + rng.below(4)
      model.expect_ranking(question, limit, summaries, ranking_pages(state, question, limit))
    }
  }
}

// ## Keeping merchants apart

// Merchant "one" is shown the same in both states, apart from an expectation that's catching up.
fn expect_same_for_one(state: State, other: State, period: Period) {
  summary = merchants.summarize(state, "one", period, now)
  other_summary = merchants.summarize(other, "one", period, now)
  for n, standing in summary.expectations {
    other_standing = other_summary.expectations[n]
    if standing.expectation.is_catching_up or other_standing.expectation.is_catching_up { continue }
    id = standing.expectation.id
    expect standing == other_standing
    expect all_pages(state, "one", id, period) == all_pages(other, "one", id, period)
  }
}

// A report's spare revisions are shared by its merchants, so there are few enough to run out.
test "a merchant's totals, examples and cursors are the same without the other's events" (
  seed: u64,
  fixed_at: Tick,
) {
  set_time_limit(3m)
  var model = Model {}, shared = with_one_gateway(), alone = with_one_gateway()
  for (id, _) in shared.in_force() {
    for merchant in ["one", "two"] {
      shared.fixes.put((id, merchant), Fix { at: second(fixed_at) })
    }

    alone.fixes.put((id, "one"), Fix { at: second(fixed_at) })
  }

  var rng = random.new(seed)
  for _ in 0..6 {
    (report, _) = model.report("lagos", busy_batch(edit rng), rng.below(8))
    own = Report { ..report, events: report.events.filter(event => event.merchant == "one") }
    _ = reports.accept(edit shared, "lagos", report, now, 1)
    _ = reports.accept(edit alone, "lagos", own, now, 1)
    for period in some_periods(edit rng) { expect_same_for_one(shared, alone, period) }

    // The other's revisions don't hold up a merchant who has none of its own.
    if not shared.revisions.all().keys().any(key => key.1 == "one") {
      expect not merchants.summarize(shared, "one", all_time, now).expectations
        .any(it => it.expectation.is_catching_up)
    }
  }

  while catch_up(edit shared) {}
  while catch_up(edit alone) {}
  expect merchants.summarize(shared, "one", all_time, now)
    == merchants.summarize(alone, "one", all_time, now)
  for period in some_periods(edit rng) { expect_same_for_one(shared, alone, period) }
}
