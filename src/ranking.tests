import ./samples { december }

test "shares that a float can't tell apart aren't a tie" {
  many = 1 << 60
  (higher, lower) = (
    Score { merchant: "b", broken: many, triggered: many + 1 },
    Score { merchant: "a", broken: many - 1, triggered: many },
  )

  expect higher.precedes(lower, :share) and not lower.precedes(higher, :share)
}

test "equal shares go by name, whatever their sizes" {
  small = Score { merchant: "a", broken: 1, triggered: 3 }
  large = Score { merchant: "b", broken: 5, triggered: 15 }
  expect small.precedes(large, :share) and large.precedes(small, :broken)
}

test "a cursor reads back, even with a bound from before the year 0" (score: Score) {
  period = PeriodWanted { since: "0000-01-01", until: "2026-12-01T00:00:00.000001Z" }.period()
  question = Question { id: "x", period, by: :share }
  expect Score.of_cursor(score.cursor(question), question) == score
}

test "a cursor keeps the form that earlier builds gave out" {
  question = Question { id: "x", period: Period { since: december(1, "00:00:00") }, by: :share }
  score = Score { merchant: "a", broken: 1, triggered: 3 }
  given = "eyJxdWVzdGlvbiI6eyJpZCI6IngiLCJwZXJpb2QiOnsic2luY2UiOiIyMDI2LTEyLTAxVDAwOjAwOjAwLjAw"
    + "MFoifSwiYnkiOiJzaGFyZSJ9LCJsYXN0Ijp7Im1lcmNoYW50IjoiYSIsImJyb2tlbiI6MSwidHJpZ2dlcmVk"
    + "IjozfX0"
  expect score.cursor(question) == given and Score.of_cursor(given, question) == score
}
