// The route that shows how a merchant's totals under one expectation change by day.
import format { Flat }
import json { Json }
import time { Date }
import server/http { Request }
import server/verbs { Verbs }
import ./access { Viewer }
import ./periods { DaysWanted, Period }
import ./queries { Only }
import ./scopes { Scope }
import ./state { database, State }
import ./totals { Totals }

pub fn add_routes(edit router: http.Router<Text>) {
  router.with(access.sessions_and_keys, group => {
    group.read("GET /merchants/:merchant/expectations/:id/days", list)
  })
}

pub data Day { date: Date, totals: Totals }

pub data Days {
  period: Flat<Period>,
  all_gateways_reported_to: Moment?,
  is_catching_up: Bool,
  days: List<Day>,
}

pub Day is Json
pub Days is Json { writes_null = true }

fn list(
  viewer: Viewer,
  _: Only<DaysWanted>,
  request: Request,
  id: Str,
  wanted: DaysWanted,
) -> Days {
  now = Clock.now()
  database.read(request, state => {
    count(state, Scope.find(state, viewer.merchant(), id, now), wanted, now)
  })
}

pub fn count(state: State, scope: Scope, wanted: DaysWanted, now: Moment) -> Days {
  Days {
    period: Flat(wanted.period()),
    all_gateways_reported_to: state.horizon(now).reported_to,
    is_catching_up: scope.is_catching_up,
    days: wanted.dates()
      .map(date => Day { date, totals: totals.count(state.cases, scope, Period.of_day(date)) }),
  }
}
