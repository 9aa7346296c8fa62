import ./samples { second }

const now = second(10_000)

test "a start passes no deadline that no report has passed" {
  kano = Gateway { starts_at: second(900) }
  expect Horizon.of([kano], now).reported_to is none
  expect Horizon.of([kano, Gateway { starts_at: second(500) }], now).reported_to is none
  expect Horizon.of(
    [kano, Gateway { starts_at: second(500), reported_to: second(200) }],
    now,
  ).reported_to == second(200)
  expect Horizon.of([Gateway { ..kano, reported_to: second(950) }], now).reported_to == second(950)
}
