import random
import ./samples { no_retry, second }
import ./state { Expectation, State }

// Triggers and delays run from microseconds to decades, and often tie or fall on a group's edge.
fn some_duration(edit rng: random.Rng) -> Duration {
  1s * (1 << [0, 1, 2, 16, 30][rng.below(5)]) + 1us * (rng.below(3) - 1) - 1s * rng.below(2)
}

test "the pages are those of a plain sort" (seed: u64) {
  var rng = random.new(seed), state = State {}, all = List<(Moment, Text, Moment)>()
  for n in 0..60 {
    triggered_at = second(0) + some_duration(edit rng)
    at = triggered_at + max(some_duration(edit rng), 1us)
    (merchant, payment) = (["buka", "buka", "buk", "buka2"][rng.below(4)], "p{n}")
    case = Case { is_found: true, at, triggered_at }
    state.cases.insert(("x", merchant, payment, "lagos", payment), case)
    if merchant == "buka" { all.push((at, payment, triggered_at)) }
  }

  scope =
    Scope(state, "x", Expectation("Test", no_retry, second(0)), "buka", state.horizon(second(0)))
  since = second(0) + some_duration(edit rng)
  until = since + max(some_duration(edit rng), 1us)
  limit = 1 + rng.below(4)
  for period in [Period { since }, Period { until }, Period { since, until }] {
    var pages = List<List<Text>>(), cursor = ""
    loop {
      shown = page(state.cases, scope, period, cursor, limit)
      if not shown.items.is_empty() or cursor != "" {
        pages.push(shown.items.map(key => copy key.1))
      }

      cursor = shown.next else break
    }

    expected = all.filter(it => period.has(it.2)).sorted().reversed().map(it => copy it.1)
    expect pages == expected.chunks(limit).map(chunk => copy chunk)
  }
}

test "a cursor keeps the form that earlier builds gave out" {
  var state = State {}
  for n in 1..=2 {
    case = Case { is_found: true, at: second(n), triggered_at: second(0) }
    state.cases.insert(("x", "buka", "p{n}", "lagos", "e{n}"), case)
  }

  scope =
    Scope(state, "x", Expectation("Test", no_retry, second(0)), "buka", state.horizon(second(0)))
  period = Period { since: second(0) }
  given = "WyIyMDI3LTAxLTAxVDAwOjAwOjAyLjAwMFoiLFsieCIsImJ1a2EiLCJwMiIsImxhZ29zIiwiZTIiXV0"
  expect page(state.cases, scope, period, "", 1).next == given
  expect page(state.cases, scope, period, given, 1).items == [("lagos", "e1")]
}
