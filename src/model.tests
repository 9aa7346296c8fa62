// Compares the service's summaries with a plain model, which keeps a list of events and works
// everything out afresh. The model follows README.md, and calls nothing of the code's.
import ./cases
import ./fixes
import ./merchants { Standing }
import ./names { Name }
import ./patterns { Before, Event, NeverAfter, Pattern, Within }
import ./reports { NewEvent, NewEvents, Report }
import ./samples { second }
import ./state { Expectation, Fix, Gateway, State }

// With so few values, steps often meet on one payment or at one instant.
type Side = one | two
type Tick = Int where 0 <= it <= 7
data Drawn { merchant: Side, payment: Side, call: Side, at: Tick }
type Batch = List<Drawn> where it.size <= 6

type Step =
  | report(Side, Batch, Tick?)
  | repeat_last_report
  | add_or_retire(Side)
  | catch_up
  | declare_fix(Side, Tick)

type Steps = List<Step> where it.size <= 12

const all_patterns: List<Pattern> = [
  :before(Before { call: "two", trigger: "one" }),
  :within(Within { call: "two", trigger: "one", seconds: 2 }),
  :within(Within { call: "one", trigger: "two", seconds: 0 }),
  :never_after(NeverAfter { call: "two", trigger: "one", quiet_seconds: 2 }),
  :never_after(NeverAfter { call: "one", trigger: "one", quiet_seconds: 0 }),
]

const now = second(100)

fn Side.as_name(self) -> Name {
  if self is :one { "one" } else { "two" }
}

// ## The model

data Model {
  events: List<Event> = [],
  marks: Map<Text, Moment?> = Map(),  // by gateway
  fixes: Map<Text, Moment> = Map(),   // by merchant, for every pattern
}

type Verdict = kept | broken | pending

// `offenses` are the times of the forbidden calls.
data ModelCase { trigger: Event, verdict: Verdict, is_due: Bool, offenses: List<Moment> = [] }

fn Model.have_all_passed(self, time: Moment) -> Bool {
  @marks.size > 0 and @marks.all((_, mark) => mark is some(reached) and reached > time)
}

fn Model.times_of(self, trigger: Event, call: Str) -> List<Moment> {
  same = @events.filter(it => it.merchant == trigger.merchant and it.payment == trigger.payment)
  same.filter(it => it.call == call).map(it => it.at)
}

fn Model.required(self, trigger: Event, is_met: Bool, deadline: Moment) -> ModelCase {
  is_due = @have_all_passed(deadline)
  verdict: Verdict = if is_met { :kept } else if is_due { :broken } else { :pending }
  ModelCase { trigger, verdict, is_due }
}

fn Model.cases(self, pattern: Pattern, merchant: Str) -> List<ModelCase> {
  var found = List<ModelCase>()
  for event in @events.filter(it => it.merchant == merchant).sorted_by(it => it.at) {
    match pattern {
      :before(rule) => if event.call == rule.trigger {
        is_met = @times_of(event, rule.call).any(at => at <= event.at)
        found.push(@required(event, is_met, event.at))
      }
      :within(rule) => if event.call == rule.trigger {
        deadline = event.at + 1s * rule.seconds
        is_met = @times_of(event, rule.call).any(at => event.at <= at <= deadline)
        found.push(@required(event, is_met, deadline))
      }
      :never_after(rule) => {
        has_case = found.any(case => case.trigger.payment == event.payment)
        if event.call != rule.trigger or has_case { continue }
        offenses = @times_of(event, rule.call).filter(at => at > event.at)
        is_due = @have_all_passed(event.at + 1s * rule.quiet_seconds)
        verdict: Verdict = if offenses.size > 0 {
          :broken
        } else if is_due {
          :kept
        } else {
          :pending
        }

        found.push(ModelCase { trigger: event, verdict, is_due, offenses })
      }
    }
  }

  found
}

fn counts(all: [ModelCase]) -> (Int, Int, Int, Int) {
  count = Verdict.all.map(verdict => all.count(case => case.verdict == verdict))
  (all.size, count[0], count[1], count[2])
}

// ## The comparison

fn expect_agreement(model: Model, merchant: Str, shown: Standing) {
  expected = model.cases(shown.expectation.pattern, merchant)
  (triggered, kept, broken, pending) = counts(expected)
  totals = shown.totals
  if shown.expectation.is_catching_up {
    expect totals.kept <= kept and totals.broken <= broken and totals.triggered <= triggered
    expect shown.fix?.status != some(fixes.Status.held)
    return
  }

  expect (totals.triggered, totals.kept, totals.broken, totals.pending)
    == (triggered, kept, broken, pending)

  violations = expected.filter(case => case.verdict is :broken)
  match shown.example?.evidence {
    none => expect violations.is_empty()
    some(:missing_call(it)) => {
      expect violations.any(case => case.trigger == it.trigger)
      expect violations.all(case => case.trigger.at <= it.trigger.at)
      expect it.too_late?.at
        == model.times_of(it.trigger, it.call).filter(at => at > it.deadline).min()
    }
    some(:forbidden_call(it)) => {
      expect model.events.has(it.trigger) and model.events.has(it.offense)
      expect violations.flat_map(case => case.offenses).max() == it.offense.at
    }
  }

  expect shown.fix?.at == model.fixes.get(merchant)
  fix = shown.fix else return
  since =
    expected.filter(case => case.trigger.at >= fix.at or case.offenses.any(at => at >= fix.at))
  expect (fix.since.triggered, fix.since.kept, fix.since.broken, fix.since.pending) == counts(since)
  expect fix.status
    == if since.any(case => case.verdict is :broken) {
      fixes.Status.relapsed
    } else if since.any(case => case.verdict is :kept and case.is_due) {
      fixes.Status.held
    } else {
      fixes.Status.unproven
    }
}

fn expect_all_agree(model: Model, state: State) {
  for merchant in ["one", "two"] {
    for standing in merchants.summarize(state, merchant).expectations {
      expect_agreement(model, merchant, standing)
    }
  }
}

fn define_all(edit state: State, prefix: Str) {
  for n, pattern in all_patterns {
    state.expectations.insert("{prefix}{n}", Expectation("Test", pattern, now))
  }
}

// Takes one small step of each piece of background work, and returns whether there was any.
fn catch_up(edit state: State) -> Bool {
  behind = state.in_force().filter(((_, it)) => it.phase is not :live)
  for (id, _) in behind { cases.take_step(edit state, id, now, 2) }
  revisions = state.revisions.all().keys()
  for key in revisions { cases.revise_more(edit state, key, now, 1) }
  behind.size + revisions.size > 0
}

// Adds the events to the model, and returns the report that tells the service of them.
fn Model.report(edit self, gateway: Name, batch: Batch, tick: Tick?) -> Report {
  var events = List<NewEvent>()
  for drawn in batch {
    id = "{@events.size * 7 % 73}"  // These are unique, and not in the order of arrival.
    (merchant, call, at) = (drawn.merchant.as_name(), drawn.call.as_name(), second(drawn.at))
    payment = drawn.payment.name
    events.push(NewEvent { id, merchant, payment, call, at })
    @events.push(Event { gateway, id, merchant, payment, call, at })
  }

  reported_to = tick.map(n => second(n + 2))
  if reported_to is some(new) {
    @marks[gateway] = max(new, (@marks.get(gateway) else none) else new)
  }

  Report { events, reported_to }
}

// Half of the expectations are there from the start, and the rest are defined at `late_step`.
test "summaries agree with a plain model" (steps: Steps, late_step: Tick, has_spare: Bool) {
  set_time_limit(3m)
  var state = State {}, model = Model {}
  spare = if has_spare { 2 } else { 0 }
  var last: (Name, Report)? = none
  define_all(edit state, "early")
  _ = catch_up(edit state)
  for gateway in ["one", "two"] {
    state.gateways.insert(gateway, Gateway {})
    model.marks[gateway] = none
  }

  for n, step in steps {
    if n == late_step { define_all(edit state, "late") }
    match step {
      :report(side, batch, tick) => if model.marks.has(side.name) {
        report = model.report(side.as_name(), batch, tick)
        expect reports.accept(edit state, side.as_name(), report, now, spare).added == batch.size
        last = (side.as_name(), report)
      }
      :repeat_last_report => if last is some((gateway, report)) {
        expect reports.accept(edit state, gateway, report, now).duplicates == report.events.size
      }
      :add_or_retire(side) => {
        last = none
        if model.marks.swap_remove(side.name) is none {
          model.marks[side.name] = none
          state.gateways.insert(side.name, Gateway {})
        } else {
          state.gateways.remove(side.name)
        }
      }
      :catch_up => _ = catch_up(edit state)
      :declare_fix(side, tick) => model.fixes[side.name] = second(tick)
    }

    for merchant, at in model.fixes {
      for (id, _) in state.in_force() { state.fixes.put((id, merchant), Fix { at }) }
    }

    expect_all_agree(model, state)
  }

  // Last, everything settles, so that the calls that are missing count too.
  while catch_up(edit state) {}
  for gateway in model.marks.keys() {
    name = Name.of(gateway) else panic("it was a Name")
    _ = reports.accept(edit state, name, model.report(name, [], 6), now)
  }

  expect_all_agree(model, state)
}
