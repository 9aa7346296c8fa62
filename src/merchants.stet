// The routes that show how a merchant is doing.
import format { Flat }
import json { Json }
import server/http { Request, Response, SignedIn }
import server/verbs { Verbs }
import ./access { Viewer }
import ./clocks
import ./expectations { ExpectationView }
import ./figures { Figures }
import ./fixes
import ./paging { PageWanted }
import ./periods { Period, PeriodWanted }
import ./queries { Only }
import ./scopes { Scope }
import ./state { database, Fix, State }
import ./totals { Totals }
import ./violations { Violation }

pub fn add_routes(edit router: http.Router<Text>) {
  router.read("GET /merchants", list)
  router.with(access.sessions_and_keys, group => {
    group.read("GET /merchants/:merchant", show)
    group.read("GET /merchants/:merchant/expectations/:id/violations", list_violations)
    group.write("PUT /merchants/:merchant/expectations/:id/fix", declare_fix)
  })
}

// One merchant's totals, over all of the expectations.
pub data MerchantLine { merchant: Text, totals: Totals, is_catching_up: Bool }
pub MerchantLine is Json

data Merchants { period: Flat<Period>, merchants: List<MerchantLine>, next: Text? }
Merchants is Json { writes_null = true }

fn list(
  _engineer: SignedIn<Text>,
  _: Only<PeriodWanted, PageWanted>,
  request: Request,
  bounds: PeriodWanted,
  wanted: PageWanted,
) -> Merchants {
  (period, now) = (bounds.period(), Clock.now())
  database.read(request, state => {
    page = state.merchants.all().page<Text>(wanted.from, wanted.limit, (merchant, _) => merchant)
    Merchants {
      period: Flat(period),
      merchants: lines(state, page.items, period, now),
      next: page.next,
    }
  })
}

pub fn lines(state: State, merchants: [Text], period: Period, now: Moment) -> List<MerchantLine> {
  (horizon, expected) = (state.horizon(now), state.in_force())
  merchants.map(merchant => {
    scopes = expected.map(((id, it)) => Scope(state, id, it, merchant, horizon))
    MerchantLine {
      merchant,
      totals: Totals.sum(scopes.map(scope => totals.count(state.cases, scope, period))),
      is_catching_up: scopes.any(scope => scope.is_catching_up),
    }
  })
}

// How a merchant stands with one expectation.
pub data Standing {
  expectation: ExpectationView,
  totals: Totals,
  example: Violation?,
  fix: fixes.Outcome?,
}

pub data Summary {
  merchant: Text,
  period: Flat<Period>,
  all_gateways_reported_to: Moment?,
  totals: Totals,
  expectations: List<Standing>,
}

pub Standing is Json { writes_null = true }
pub Summary is Json { writes_null = true }

fn show(viewer: Viewer, _: Only<PeriodWanted>, request: Request, bounds: PeriodWanted) -> Summary {
  (period, now) = (bounds.period(), Clock.now())
  database.read(request, state => {
    scopes.check_known(state, viewer.merchant())
    summarize(state, viewer.merchant(), period, now)
  })
}

pub fn summarize(state: State, merchant: Str, period: Period, now: Moment) -> Summary {
  horizon = state.horizon(now)
  standings = state.in_force().map(((id, expectation)) => {
    scope = Scope(state, id, expectation, merchant, horizon)
    view = ExpectationView {
      ..expectations.view(id, expectation),
      is_catching_up: scope.is_catching_up,
    }

    Figures { totals, example, fix } = Figures.of(state, scope, period)
    Standing { expectation: view, totals, example, fix }
  })

  Summary {
    merchant,
    period: Flat(period),
    all_gateways_reported_to: horizon.reported_to,
    totals: Totals.sum(standings.map(standing => standing.totals)),
    expectations: standings,
  }
}

pub data Violations {
  period: Flat<Period>,
  violations: List<Violation>,
  next: Text?,
  is_catching_up: Bool,
}

pub Violations is Json { writes_null = true }

fn list_violations(
  viewer: Viewer,
  _: Only<PeriodWanted, PageWanted>,
  request: Request,
  id: Str,
  bounds: PeriodWanted,
  wanted: PageWanted,
) -> Violations {
  (period, now) = (bounds.period(), Clock.now())
  database.read(request, state => {
    scope = Scope.find(state, viewer.merchant(), id, now)
    violations_in(state, scope, period, wanted.from, wanted.limit)
  })
}

pub fn violations_in(
  state: State,
  scope: Scope,
  period: Period,
  cursor: Str,
  limit: Int,
) -> Violations {
  page = violations.page(state, scope, period, cursor, limit)
  Violations {
    period: Flat(period),
    violations: page.items,
    next: page.next,
    is_catching_up: scope.is_catching_up,
  }
}

// Without `at`, the fix counts from now.
data NewFix is Json { at: Moment? = none }

// A new fix replaces the last one. It changes no totals.
fn declare_fix(viewer: Viewer, request: Request, id: Str, new: NewFix) -> Response {
  database.write(request, viewer.by, (state, tx) => {
    // `tx.now` can be up to a minute ahead of a clock that has been set back.
    scope = Scope.find(state, viewer.merchant(), id, Clock.now())
    at = new.at else tx.now
    clocks.check_time("at", at, tx.now)

    state.fixes.put(scope.prefix(), Fix { at })
    http.json_of(200, fixes.outcome(state, scope) else panic("the fix has just been saved"))
  })
}
