import ./horizons { Gateway }
import ./state { KeyedMerchant, Merchant }

// Those with events alone stand for the merchants whose keys are older than the list.
test "each holder is reached once and in order, however the batches fall" {
  var state = State {}, expected = List<Holder>()
  for n in 0..each(0, holders_per_batch, holders_per_batch + 1) {
    state.gateways.insert(n.zero_pad(3), Gateway {})
    expected.push(:gateway(as_name(n.zero_pad(3))))
  }

  (keyed_every, known_every) = (each(1, 2, 499), each(1, 3, 499))
  for n in 0..3 * holders_per_batch {
    (name, is_keyed, is_known) =
      (as_name(n.zero_pad(3)), n % keyed_every == 0, n % known_every == 0)
    if is_keyed { state.keyed_merchants.insert(name, KeyedMerchant {}) }
    if is_known {
      state.merchants.insert(name, Merchant { first_reported_at: Moment.epoch() })
    }

    if is_keyed or is_known { expected.push(:merchant(name)) }
  }

  var reached = List<Holder>()
  loop {
    batch = holders_after(state, reached.last())
    if batch.is_empty() { break }
    reached.extend(batch)
  }

  expect reached == expected
}

test "a cursor reads back, unless it's cut short" (position: Position) {
  cursor = position.cursor()
  expect Position.of_cursor(cursor) == position
  for size in 0..cursor.size { expect Position.of_cursor(cursor[..size]) is none }
}

test "a cursor keeps the form that earlier builds gave out" {
  position = Position { holder: :merchant("buka"), id: "k1" }
  given = "WyJtZXJjaGFudC9idWthIiwiazEiXQ"
  expect position.cursor() == given and Position.of_cursor(given) == position
}
