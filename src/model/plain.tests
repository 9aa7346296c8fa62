// A plain model of the service, which keeps a list of events and works everything out afresh. It
// follows README.md. It uses the code's types, but mustn't call any of its functions.
import ../names { Name }
import ../patterns { Event, Pattern }
import ../periods { Period }
import ../reports { NewEvent, Receipt, Report }
import ../samples { Counts, second }
import ./steps { Batch, PatternNumber, Tick, now }

pub data Model {
  expectations: Map<Text, Pattern> = Map(),  // those in force, by id
  events: List<Event> = [],
  reported_to: Map<Text, Moment?> = Map(),   // by gateway
  starts: Map<Text, Moment> = Map(),         // by gateway, if it has one, however early
  fixes: Map<(Text, Text), Moment> = Map(),  // by expectation and merchant
  clock: Moment = now,
}

pub type Verdict = kept | broken | pending

// `offenses` are the times of the forbidden calls.
pub data ModelCase { trigger: Event, verdict: Verdict, is_due: Bool, offenses: List<Moment> = [] }

pub fn Model.has_merchant(self, name: Str) -> Bool { @events.any(it => it.merchant == name) }

fn Model.have_all_passed(self, time: Moment) -> Bool {
  var has_any_passed = false
  for gateway, reported_to in @reported_to {
    if reported_to is some(reached) and reached > time {
      has_any_passed = true
    } else if time >= (@starts.get(gateway) else time) {
      return false
    }
  }

  has_any_passed and time < @clock
}

// The time up to which deadlines have passed, which can only be at a `reported_to`, a start or the
// clock.
pub fn Model.passed_up_to(self) -> Moment? {
  times = @reported_to.filter_map((_, reached) => reached) + @starts.values() + [@clock]
  times.filter(time => @have_all_passed(time - 1us)).max()
}

// Returns the start, which is in the range of the times that gateways report to.
pub fn Model.add_with_start(edit self, gateway: Text, tick: Tick) -> Moment {
  starts_at = second(tick + 2)
  @reported_to[gateway] = none
  @starts[gateway] = starts_at
  starts_at
}

pub fn Model.times_of(self, trigger: Event, call: Str) -> List<Moment> {
  same = @events.filter(it => it.merchant == trigger.merchant and it.payment == trigger.payment)
  same.filter(it => it.call == call).map(it => it.at)
}

pub fn Model.too_early(self, pattern: Pattern, trigger: Event) -> Event? {
  :within(rule) = pattern else return none
  same = @events.filter(it => it.merchant == trigger.merchant and it.payment == trigger.payment)
  earlier = same.filter(it => it.call == rule.call and it.at < trigger.at)
  earlier.max_by(it => (it.at, it.gateway[..], it.id[..]))
}

fn Model.required(self, trigger: Event, is_met: Bool, deadline: Moment) -> ModelCase {
  is_due = @have_all_passed(deadline)
  verdict: Verdict = if is_met { :kept } else if is_due { :broken } else { :pending }
  ModelCase { trigger, verdict, is_due }
}

pub fn Model.cases(self, pattern: Pattern, merchant: Str) -> List<ModelCase> {
  var found = List<ModelCase>()
  for event in @events.filter(it => it.merchant == merchant).sorted_by(it => it.at) {
    match pattern {
      :before(rule) => if event.call == rule.trigger {
        is_met = @times_of(event, rule.call).any(at => at <= event.at)
        found.push(@required(event, is_met, event.at))
      }
      :within(rule) => if event.call == rule.trigger {
        deadline = event.at + 1s * rule.seconds
        is_met = @times_of(event, rule.call).any(at => event.at <= at <= deadline)
        found.push(@required(event, is_met, deadline))
      }
      :never_after(rule) => {
        has_case = found.any(case => case.trigger.payment == event.payment)
        if event.call != rule.trigger or has_case { continue }
        offenses = @times_of(event, rule.call).filter(at => at > event.at)
        is_due = @have_all_passed(event.at + 1s * rule.quiet_seconds)
        verdict: Verdict = if offenses.size > 0 {
          :broken
        } else if is_due {
          :kept
        } else {
          :pending
        }

        found.push(ModelCase { trigger: event, verdict, is_due, offenses })
      }
    }
  }

  found
}

pub fn triggered_in(all: [ModelCase], period: Period) -> List<ModelCase> {
  all.filter(case => {
    at = case.trigger.at
    at >= (period.since else at) and at < (period.until else at + 1s)
  })
}

pub fn tally(all: [ModelCase]) -> Counts {
  count = Verdict.all.map(verdict => all.count(case => case.verdict == verdict))
  (all.size, count[0], count[1], count[2])
}

// Adds the new events to the model, and returns the report that tells the service of them.
pub fn Model.report(edit self, gateway: Name, batch: Batch, tick: Tick?) -> (Report, Receipt) {
  reached = @reported_to.get(gateway) else none
  var sent = List<Event>(), receipt = Receipt { added: batch.size, reported_to: reached }
  for drawn in batch {
    id = "{@events.size * 7 % 73}"  // These are unique, and not in the order of arrival.
    (merchant, call, at) = (drawn.merchant.as_name(), drawn.call.as_name(), second(drawn.at))
    event = Event { gateway, id, merchant, payment: drawn.payment.name, call, at }
    sent.push(event)
    @events.push(event)
    if reached is some(time) and at < time { receipt.late += 1 }
    if @starts.get(gateway) is some(start) and at < start { @starts[gateway] = at }
    if drawn.is_repeated {
      own = @events.filter(it => it.gateway == gateway)
      sent.push(own[drawn.at % own.size])
      receipt.duplicates += 1
    }
  }

  reported_to = tick.map(n => second(n + 2))
  if reported_to is some(new) { receipt.reported_to = max(new, reached else new) }
  @reported_to[gateway] = receipt.reported_to
  events = sent.map(it => NewEvent {
    id: it.id,
    merchant: it.merchant,
    payment: it.payment,
    call: it.call,
    at: it.at,
  })

  (Report { events, reported_to }, receipt)
}

// Picks one of the expectations in force, if there are any.
pub fn Model.expectation(self, number: PatternNumber) -> Text? {
  ids = @expectations.keys()
  if ids.is_empty() { none } else { ids[number * 2 % ids.size] }
}
