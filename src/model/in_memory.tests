// Puts the code and the plain model through the same steps, with the tables in memory.
// src/scenes/plain_model.tests does that with the whole server.
import json
import random
import time
import server/saved_state
import server/store { Page }
import ../cases
import ../days
import ../fixes
import ../horizons { Gateway }
import ../merchants
import ../names { Name }
import ../paging { PageSize, PageWanted }
import ../patterns { Event }
import ../periods { DaysWanted, Period, all_time }
import ../ranking { Measure, Question, Ranking }
import ../reports { NewEvent, Report }
import ../samples { counts, second }
import ../scopes { Scope }
import ../state { Expectation, Fix, State }
import ../violations { Violation }
import ./comparison { expect_ranking, expect_summary }
import ./plain { Model, tally }
import ./steps { Side, Step, Steps, Tick, all_patterns, busy_batch, now, some_periods }

// ## The service, as a State

// Makes one change, which the store's rules have to allow.
fn change(edit state: State, make_edit: fn(edit State)) {
  before = copy state
  var tx = saved_state.fake_tx("", now)
  make_edit(edit state)
  saved_state.run_rules(before, state, edit tx)
  expect tx.broken_rule is none
}

// Reads them two at a time, so that a page often ends between cases of one instant.
fn all_pages(
  state: State,
  merchant: Str,
  id: Str,
  period: Period,
  clock: Moment = now,
) -> List<Page<Violation>> {
  expectation = state.expectation_in_force(id) else panic("the summary lists it")
  scope = Scope(state, id, expectation, merchant, state.horizon(clock))
  var pages = List<Page<Violation>>(), cursor = ""
  loop {
    page = violations.page(state, scope, period, cursor, 2)
    pages.push(page)
    cursor = page.next else return pages
  }
}

fn ranking_pages(
  state: State,
  question: Question,
  limit: PageSize,
  clock: Moment = now,
) -> List<Ranking> {
  var pages = List<Ranking>(), from = ""
  loop {
    page = ranking.page(state, question, PageWanted { from, limit }, clock)
    pages.push(page)
    from = page.next else return pages
  }
}

fn expect_all_agree(model: Model, state: State, edit rng: random.Rng) {
  for period in some_periods(edit rng) { expect_agree_in(model, state, period, edit rng) }

  // The clock is set back among the times that gateways report to.
  expect_agree_in(Model { ..model, clock: second(rng.below(10)) }, state, all_time, edit rng)
}

fn expect_agree_in(model: Model, state: State, period: Period, edit rng: random.Rng) {
  clock = model.clock
  summaries = ["one", "two"].map(merchant => merchants.summarize(state, merchant, period, clock))
  for summary in summaries {
    expect_summary(model, period, summary, id => {
      all_pages(state, summary.merchant, id, period, clock).flat_map(page => page.items)
    })
  }

  id = model.expectation(rng.below(5)) else return
  question = Question { id, period, by: Measure.all[rng.below(2)] }
  expect_ranking(model, question, 1, summaries, ranking_pages(state, question, 1, clock))
}

fn define_all(edit state: State, edit model: Model, prefix: Str) {
  for n, pattern in all_patterns {
    state.expectations.insert("{prefix}{n}", Expectation("Test", pattern, now))
    model.expectations["{prefix}{n}"] = pattern
  }
}

// Takes one small step of each piece of background work, and returns whether there was any.
fn catch_up(edit state: State) -> Bool {
  behind = state.expectations.all().to_list().filter(((_, it)) => it.phase is not :live)
  for (id, _) in behind {
    change(edit state, it => cases.take_step(edit it, id, now, 2))
  }

  revisions = state.revisions.all().keys()
  for key in revisions {
    change(edit state, it => cases.revise_more(edit it, key, now, 1))
  }

  behind.size + revisions.size > 0
}

// Half of the expectations are there from the start, and the rest are defined at `late_step`.
fn expect_model_agrees(steps: Steps, late_step: Tick, spare: Size, seed: u64) {
  var state = State {}, model = Model {}, rng = random.new(seed)
  var last: (Name, Report)? = none
  define_all(edit state, edit model, "early")
  _ = catch_up(edit state)
  for gateway in ["one", "two"] {
    state.gateways.insert(gateway, Gateway {})
    model.reported_to[gateway] = none
  }

  for n, step in steps {
    if n == late_step { define_all(edit state, edit model, "late") }
    match step {
      :report(side, batch, tick) => if model.reported_to.has(side.name) {
        (report, receipt) = model.report(side.as_name(), batch, tick)
        change(
          edit state,
          it => expect reports.accept(edit it, side.as_name(), report, now, spare) == receipt,
        )
        last = (side.as_name(), report)
      }
      :repeat_last_report => if last is some((gateway, report)) {
        expect reports.accept(edit state, gateway, report, now).duplicates == report.events.size
      }
      :add_or_retire(side) => {
        last = none
        _ = model.starts.swap_remove(side.name)
        if model.reported_to.swap_remove(side.name) is none {
          model.reported_to[side.name] = none
          state.gateways.insert(side.name, Gateway {})
        } else {
          state.gateways.remove(side.name)
        }
      }
      :add_with_start(side, tick) => {
        last = none
        state.gateways.put(side.name, Gateway { starts_at: model.add_with_start(side.name, tick) })
      }
      :catch_up => _ = catch_up(edit state)
      :declare_fix(side, tick) => for id in model.expectations.keys() {
        model.fixes[(id, side.name)] = second(tick)
        state.fixes.put((id, side.name), Fix { at: second(tick) })
      }
      :remove_expectation(number) => if model.expectation(number) is some(id) {
        _ = model.expectations.swap_remove(id)
        _ = state.expectations.update(id, it => { it.phase = :removing })
      }
    }

    expect_all_agree(model, state, edit rng)
  }

  // Last, everything settles, so that the calls that are missing count too.
  while catch_up(edit state) {}
  for gateway in model.reported_to.keys() {
    name = Name.of(gateway) else panic("it was a Name")
    _ = reports.accept(edit state, name, model.report(name, [], 6).0, now)
  }

  expect_all_agree(model, state, edit rng)
  standings =
    ["one", "two"].flat_map(name => merchants.summarize(state, name, all_time, now).expectations)
  expect not standings.any(standing => standing.expectation.is_catching_up)

  // Nothing is left of an expectation that was removed.
  expect state.cases.size() == standings.sum(standing => standing.totals.triggered)
  expect state.fixes.size() == standings.count(standing => standing.fix is not none)
  expect state.expectations.size() == model.expectations.size
}

test "summaries agree with a plain model" (
  steps: Steps,
  late_step: Tick,
  has_spare: Bool,
  seed: u64,
) {
  set_time_limit(3m)
  expect_model_agrees(steps, late_step, if has_spare { 2 } else { 0 }, seed)
}

test "summaries agree with a plain model on busy payments" (seed: u64, late_step: Tick) {
  set_time_limit(3m)
  var rng = random.new(seed), steps = List<Step>()
  for _ in 0..12 {
    (side, tick) = (Side.all[rng.below(2)], rng.below(8))
    steps.push(match rng.below(9) {
      0 => :catch_up
      1 => :declare_fix(side, tick)
      2 => :remove_expectation(rng.below(5))
      3 => :add_with_start(side, tick)
      else => :report(side, busy_batch(edit rng), tick)
    })
  }

  expect_model_agrees(steps, late_step, spare: rng.below(2), seed: seed)
}

// ## Catching up

fn with_one_gateway() -> State {
  var state = State {}, model = Model {}
  state.gateways.insert("lagos", Gateway {})
  define_all(edit state, edit model, "")
  while catch_up(edit state) {}
  state
}

// The JSON of each reply that has a merchant's figures.
fn figures_of(state: State, merchant: Text, periods: [Period]) -> List<Text> {
  periods.flat_map(period => figures_in(state, merchant, period))
}

fn figures_in(state: State, merchant: Text, period: Period) -> List<Text> {
  var replies: List<Text> = [
    json.encode(merchants.summarize(state, merchant, period, now)),
    json.encode(merchants.lines(state, [merchant], period, now)),
  ]

  for (id, expectation) in state.in_force() {
    scope = Scope(state, id, expectation, merchant, state.horizon(now))
    replies.push(json.encode(merchants.violations_in(state, scope, period, "", 100)))
    replies.push(json.encode(days.count(state, scope, around_new_year(), now)))
    replies.push(
      json.encode(ranking.page(state, Question { id, period, by: :broken }, PageWanted {}, now))
    )
    replies.push(json.encode(fixes.outcome(state, scope) else panic("each has a fix")))
  }

  replies
}

test "a reply says that it's catching up, or else background work won't change it" (
  seed: u64,
  fixed_at: Tick,
  defines_more: Bool,
) {
  set_time_limit(3m)
  var rng = random.new(seed), model = Model {}, state = with_one_gateway()
  for _ in 0..4 {
    (report, _) = model.report("lagos", busy_batch(edit rng), rng.below(8))
    _ = reports.accept(edit state, "lagos", report, now, 0)
  }

  if defines_more { define_all(edit state, edit model, "late") }
  for (id, _) in state.in_force() { state.fixes.put((id, "one"), Fix { at: second(fixed_at) }) }

  periods = some_periods(edit rng)
  var earlier: List<List<Text>> = [figures_of(state, "one", periods)]
  while catch_up(edit state) { earlier.push(figures_of(state, "one", periods)) }

  flag = `"is_catching_up":true`
  for n, settled in figures_of(state, "one", periods) {
    expect not settled.contains(flag)
    for replies in earlier {
      if not replies[n].contains(flag) { expect replies[n] == settled }
    }
  }
}

// ## Many merchants, over several days

// From 29 December 2026 to 3 January 2027.
fn around_new_year() -> DaysWanted {
  DaysWanted { since: time.date(second(0) - 72h), until: time.date(second(0) + 72h) }
}

// Seven merchants make calls within seconds of three of Lagos's midnights. A second gateway may
// start at about one of those.
fn spread_out(edit rng: random.Rng) -> (Model, State) {
  var model = Model {}, state = State {}
  state.gateways.insert("lagos", Gateway {})
  define_all(edit state, edit model, "")
  names: List<Name> = ["a", "a-b", "a:", "B", "c", "d", "e"]
  events = List.filled_by(90, n => NewEvent {
    id: "{n}",
    merchant: names[rng.below(names.size)],
    payment: "{rng.below(3)}",
    call: Side.all[rng.below(2)].as_name(),
    at: second(rng.below(5) - 2) - 1h - 24h * rng.below(3) - 1us * rng.below(2),
  })

  reported_to = second(rng.below(5)) - 1h
  _ = reports.accept(edit state, "lagos", Report { events, reported_to }, now)
  while catch_up(edit state) {}
  model.reported_to["lagos"] = reported_to
  if rng.below(2) == 0 {
    starts_at = second(rng.below(5)) - 1h - 24h * rng.below(2)
    state.gateways.insert("kano", Gateway { starts_at })
    model.reported_to["kano"] = none
    model.starts["kano"] = starts_at
  }

  model.events = events.map(it => Event {
    gateway: "lagos",
    id: it.id,
    merchant: it.merchant,
    payment: it.payment,
    call: it.call,
    at: it.at,
  })

  (model, state)
}

test "each case is in just the Lagos day of its trigger" (seed: u64) {
  var rng = random.new(seed)
  (model, state) = spread_out(edit rng)
  for (id, expectation) in state.in_force() {
    for merchant in state.merchants.all().keys() {
      scope = Scope(state, id, expectation, merchant, state.horizon(now))
      listed = days.count(state, scope, around_new_year(), now).days
      ever = model.cases(expectation.pattern, merchant)
      expect listed.sum(day => day.totals.triggered) == ever.size
      for day in listed {
        expect counts(day.totals)
          == tally(ever.filter(case => time.date(case.trigger.at + 1h) == day.date))
      }
    }
  }
}

test "the ranking of many merchants agrees with a plain one" (seed: u64) {
  var rng = random.new(seed)
  (model, state) = spread_out(edit rng)
  cut = second(rng.below(5) - 2) - 25h
  for period in [all_time, Period { since: cut }, Period { until: cut }] {
    summaries =
      state.merchants.all().keys().map(name => merchants.summarize(state, name, period, now))
    for summary in summaries {
      expect_summary(model, period, summary, id => {
        all_pages(state, summary.merchant, id, period).flat_map(page => page.items)
      })
    }

    for id in model.expectations.keys() {
      question = Question { id, period, by: Measure.all[rng.below(2)] }
      limit = 1 + rng.below(4)
      expect_ranking(model, question, limit, summaries, ranking_pages(state, question, limit))
    }
  }
}

// ## Keeping merchants apart

// Merchant "one" is shown the same in both states, apart from an expectation that's catching up.
fn expect_same_for_one(state: State, other: State, period: Period) {
  summary = merchants.summarize(state, "one", period, now)
  other_summary = merchants.summarize(other, "one", period, now)
  for n, standing in summary.expectations {
    other_standing = other_summary.expectations[n]
    if standing.expectation.is_catching_up or other_standing.expectation.is_catching_up { continue }
    id = standing.expectation.id
    expect standing == other_standing
    expect all_pages(state, "one", id, period) == all_pages(other, "one", id, period)
  }
}

// A report's spare revisions are shared by its merchants, so there are few enough to run out.
test "a merchant's totals, examples and cursors are the same without the other's events" (
  seed: u64,
  fixed_at: Tick,
) {
  set_time_limit(3m)
  var model = Model {}, shared = with_one_gateway(), alone = with_one_gateway()
  for (id, _) in shared.in_force() {
    for merchant in ["one", "two"] {
      shared.fixes.put((id, merchant), Fix { at: second(fixed_at) })
    }

    alone.fixes.put((id, "one"), Fix { at: second(fixed_at) })
  }

  var rng = random.new(seed)
  for _ in 0..6 {
    (report, _) = model.report("lagos", busy_batch(edit rng), rng.below(8))
    own = Report { ..report, events: report.events.filter(event => event.merchant == "one") }
    _ = reports.accept(edit shared, "lagos", report, now, 1)
    _ = reports.accept(edit alone, "lagos", own, now, 1)
    for period in some_periods(edit rng) { expect_same_for_one(shared, alone, period) }

    // The other's revisions don't hold up a merchant who has none of its own.
    if not shared.revisions.all().keys().any(key => key.1 == "one") {
      expect not merchants.summarize(shared, "one", all_time, now).expectations
        .any(it => it.expectation.is_catching_up)
    }
  }

  while catch_up(edit shared) {}
  while catch_up(edit alone) {}
  expect merchants.summarize(shared, "one", all_time, now)
    == merchants.summarize(alone, "one", all_time, now)
  for period in some_periods(edit rng) { expect_same_for_one(shared, alone, period) }
}
