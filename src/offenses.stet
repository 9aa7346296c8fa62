// Lists the offended cases (`verdicts.Finding`) that were triggered in a period, latest offense
// first.
//
// That picks cases by one time and orders them by another, so no single range of an index has them.
// But among cases whose offenses came about equally long after their triggers, the period says
// roughly when the offenses were. So the index groups cases by that delay (`state.span_of`), and
// this merges the top of each group. The only rows that it reads in vain were triggered within
// their own delay of a bound.
import server/store { Page }
import ./paging
import ./periods { Period }
import ./scopes { Scope }
import ./state { CaseKey, Cases, EventKey }
import ./verdicts { Case }

// A case's place in the list: the time of its latest offense, and then its key.
type Position = (Moment, CaseKey)

// Returns the keys of the cases' triggers.
pub fn page(cases: Cases, scope: Scope, period: Period, cursor: Str, limit: Int) -> Page<EventKey> {
  start = position_at(cursor, scope)
  var found = List<Position>(), span = 1
  widest = widest_span(cases, scope)
  while span <= widest {
    found.append(top_of_group(cases, scope, period, span, start, limit + 1))
    span *= 2
  }

  found.sort()
  found.reverse()
  Page {
    items: found.first_items(limit).map(((_, (_, _, _, gateway, id))) => (gateway, id)),
    next: if found.size > limit { paging.write_cursor(found[limit - 1]) } else { none },
  }
}

// Returns 0 if the scope has no group at all.
fn widest_span(cases: Cases, scope: Scope) -> Int {
  last = cases.all_by(it => it.offended_by_delay).under(scope.prefix()).reversed().limit(1)
  last.map(row => row.walk_key().2).first() else 0
}

// Returns the group's first `limit` cases in the period that come after `start`, and maybe a few
// more.
fn top_of_group(
  cases: Cases,
  scope: Scope,
  period: Period,
  span: Int,
  start: Position?,
  limit: Int,
) -> List<Position> {
  (id, merchant) = scope.prefix()
  var walk = cases.all_by(it => it.offended_by_delay).under((id, merchant, span))
  if period.since is some(since) {
    walk = walk.from((id, merchant, span, since + 1s * (span / 2)))
  }

  if period.until is some(until) { walk = walk.before((id, merchant, span, until + 1s * span)) }
  (at, key) = start else return first_in(walk.reversed(), period, limit)

  tied = cases.all_with_key(it => it.offended_by_delay, (id, merchant, span, at)).before(key)
  first_in(tied.reversed(), period, limit)
    + first_in(walk.before((id, merchant, span, at)).reversed(), period, limit)
}

fn first_in<I: store.SavedKey>(
  take walk: store.Iter<CaseKey, Case, store.OnDisk, store.ByIndex<I>>,
  period: Period,
  limit: Int,
) -> List<Position> {
  var found = List<Position>()
  for row in take walk {
    case = row.value()
    if case.triggered_at is some(time) and period.has(time) { found.push((case.at, row.key())) }
    if found.size == limit { break }
  }

  found
}

// Returns none, which stands for the first page, for any text that isn't this scope's cursor.
fn position_at(cursor: Str, scope: Scope) -> Position? {
  (at, key) = try paging.read_cursor<Position>(cursor)
  if (key.0, key.1) == scope.prefix() { (at, key) } else { none }
}
