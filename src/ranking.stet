// The route that tells engineers whom to call first: the merchants who break one expectation, worst
// first.
//
// A verdict changes whenever a gateway reports, so no order is stored. Each page counts every
// merchant's cases afresh.
import error
import format { Flat }
import json { Json }
import server/http { Request, SignedIn }
import server/verbs { Verbs }
import ./figures { Figures }
import ./fixes
import ./paging { PageWanted }
import ./periods { Period, PeriodWanted }
import ./queries { Only }
import ./scopes { Scope }
import ./state { database, State }
import ./totals { Totals }
import ./violations { Violation }

pub fn add_routes(edit router: http.Router<Text>) {
  router.read("GET /expectations/:id/merchants", list)
}

pub type Measure = broken | share

data OrderWanted is http.Query { by: Measure = :broken }

// Which ranking is wanted. `id` is the expectation's.
pub data Question { id: Text, period: Period, by: Measure }

pub data Entry {
  merchant: Text,
  totals: Totals,
  example: Violation?,
  fix: fixes.Outcome?,
  is_catching_up: Bool,
}

// `totals` and `is_catching_up` cover every merchant, listed or not.
pub data Ranking {
  period: Flat<Period>,
  all_gateways_reported_to: Moment?,
  totals: Totals,
  is_catching_up: Bool,
  merchants: List<Entry>,
  next: Text?,
}

pub Entry is Json { writes_null = true }
pub Ranking is Json { writes_null = true }

fn list(
  _engineer: SignedIn<Text>,
  _: Only<PeriodWanted, OrderWanted, PageWanted>,
  request: Request,
  id: Str,
  bounds: PeriodWanted,
  order: OrderWanted,
  wanted: PageWanted,
) -> Ranking {
  question = Question { id, period: bounds.period(), by: order.by }
  now = Clock.now()
  database.read(request, state => page(state, question, wanted, now))
}

pub fn page(state: State, question: Question, wanted: PageWanted, now: Moment) -> Ranking {
  Question { id, period, by } = question
  (expectation, horizon) = (error.found(state.expectation_in_force(id)), state.horizon(now))
  start = Score.of_cursor(wanted.from, question)

  var overall = Totals.sum([]), is_catching_up = expectation.phase is :catching_up(_)
  var remaining = List<Score>()
  for row in state.merchants.all() {
    scope = Scope(state, id, expectation, row.key(), horizon)
    counted = totals.count(state.cases, scope, period)
    overall = Totals.sum([overall, counted])
    if scope.is_catching_up { is_catching_up = true }
    if counted.broken == 0 { continue }

    score = Score { merchant: scope.merchant, broken: counted.broken, triggered: counted.triggered }
    if start is none or (start is some(last) and last.precedes(score, by)) { remaining.push(score) }
  }

  remaining.sort_with((a, b) => a.precedes(b, by))
  shown = remaining.first_items(wanted.limit)
  Ranking {
    period: Flat(period),
    all_gateways_reported_to: horizon.reported_to,
    totals: overall,
    is_catching_up,
    merchants: shown.map(score => {
      entry_for(state, Scope(state, id, expectation, score.merchant, horizon), period)
    }),
    next: if remaining.size > shown.size { shown.last()?.cursor(question) } else { none },
  }
}

fn entry_for(state: State, scope: Scope, period: Period) -> Entry {
  Figures { totals, example, fix } = Figures.of(state, scope, period)
  Entry { merchant: scope.merchant, totals, example, fix, is_catching_up: scope.is_catching_up }
}

// ## The order

// What decides a merchant's place.
pub data Score { merchant: Text, broken: Int, triggered: Int } where 0 < broken <= triggered

// Shares are compared by multiplying across, so that nothing is rounded.
fn Score.precedes(self, other: Score, by: Measure) -> Bool {
  (own, theirs) = match by {
    :broken => (i128(@broken), i128(other.broken))
    :share => (i128(@broken) * other.triggered, i128(other.broken) * @triggered)
  }

  own > theirs or (own == theirs and @merchant < other.merchant)
}

// Pages could repeat or skip a merchant if the order left two level, or went round in a circle.
pub proof fn the_order_is_total(a: Score, b: Score, c: Score, by: Measure) {
  claim not a.precedes(a, by)
  claim if a.merchant != b.merchant { a.precedes(b, by) != b.precedes(a, by) }
  claim if a.precedes(b, by) and b.precedes(c, by) { a.precedes(c, by) }

  shares_chain(a.broken, a.triggered, b.broken, b.triggered, c.broken, c.triggered)
}

// The shares are a/x, b/y and c/z.
proof fn shares_chain(a: Int, x: Int, b: Int, y: Int, c: Int, z: Int) {
  require x > 0, y > 0, z > 0
  claim if a * y >= b * x and b * z >= c * y {
    a * z >= c * x and if a * y > b * x or b * z > c * y { a * z > c * x }
  }

  // The outer difference is a sum of the inner two, each multiplied by a positive number.
  prove (a * z - c * x) * y == (a * y - b * x) * z + (b * z - c * y) * x
}

// ## Cursors
// A cursor holds the last score of its page, so it stays good if that merchant's figures change.

data Cursor is Json { question: Question, last: Score }

fn Score.cursor(self, question: Question) -> Text {
  paging.write_cursor(Cursor { question, last: self })
}

// Returns none, which stands for the first page, for any text that isn't this ranking's cursor.
fn Score.of_cursor(text: Str, question: Question) -> Score? {
  cursor = try paging.read_cursor<Cursor>(text)
  if cursor.question == question { cursor.last } else { none }
}
