test "shares that a float can't tell apart aren't a tie" {
  many = 1 << 60
  (higher, lower) = (
    Score { merchant: "b", broken: many, triggered: many + 1 },
    Score { merchant: "a", broken: many - 1, triggered: many },
  )

  expect higher.precedes(lower, :share) and not lower.precedes(higher, :share)
}

test "equal shares go by name, whatever their sizes" {
  small = Score { merchant: "a", broken: 1, triggered: 3 }
  large = Score { merchant: "b", broken: 5, triggered: 15 }
  expect small.precedes(large, :share) and large.precedes(small, :broken)
}

test "a cursor reads back, even with a bound from before the year 0" (score: Score) {
  period = PeriodWanted { since: "0000-01-01", until: "2026-12-01T00:00:00.000001Z" }.period()
  question = Question { id: "x", period, by: :share }
  expect Score.of_cursor(score.cursor(question), question) == score
}
