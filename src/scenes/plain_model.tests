// Compares the whole server with the plain model in src/model/.
//
// The proofs about indexes, and src/model/in_memory.tests, have their tables in memory. This test
// has them in the disk store, behind the real routes.
import json
import random
import server/scenarios { TestClient, power_loss, start, wait }
import ../main { with_server }
import ../merchants { Summary, Violations }
import ../model/comparison { expect_ranking, expect_summary }
import ../model/plain { Model }
import ../model/steps { PatternNumber, Step, Steps, Tick, all_patterns, some_periods }
import ../periods { Period }
import ../ranking { Question, Ranking }
import ../reports { NewEvent, NewEvents, Report }
import ../samples { second }
import ./helpers { add_gateway, declare_fix, define, log_in, pages_of, report }

fn query_for(period: Period) -> Text {
  (period.since.map(it => "since={it}&") else "") + (period.until.map(it => "until={it}&") else "")
}

// `number` picks the expectation whose ranking is compared.
fn expect_server_agrees(admin: TestClient, plain: Model, period: Period, number: PatternNumber) {
  query = query_for(period)
  var summaries = List<Summary>()
  for merchant in ["one", "two"] {
    reply = admin.get("/merchants/{merchant}?{query}")
    if not plain.has_merchant(merchant) {
      expect reply.status() == 404
      continue
    }

    shown = json.decode<Summary>(reply.body)
    expect not shown.expectations.any(standing => standing.expectation.is_catching_up)
    expect_summary(plain, period, shown, id => {
      list = "/merchants/{merchant}/expectations/{id}/violations?{query}limit=2"
      pages_of<Violations>(admin, list).flat_map(page => page.violations)
    })

    summaries.push(shown)
  }

  everyone = admin.get("/merchants?{query}")
  expect everyone.int_at("merchants.size") == summaries.size
  for n, Summary { merchant, totals, .. } in summaries {
    expect everyone.text_at("merchants.{n}.merchant") == merchant
    expect everyone.json_at("merchants.{n}.totals") == json.encode(totals)
  }

  id = plain.expectation(number) else return
  pages = pages_of<Ranking>(admin, "/expectations/{id}/merchants?{query}by=share&limit=1")
  expect_ranking(plain, Question { id, period, by: :share }, 1, summaries, pages)
}

// The expectations are defined at `first_step`. The server catches up by itself, so that step cuts
// the power instead.
test "the server agrees with the plain model" (steps: Steps, first_step: Tick, seed: u64)
    with scenarios {
  set_time_limit(5m)
  with_server(() => {
    admin = log_in("admin")
    var plain = Model {}, gateways = Map<Text, TestClient>(), rng = random.new(seed)
    var last: (Text, Report)? = none
    setup: List<Step> = [:add_or_retire(:one), :add_or_retire(:two)]
    settling: List<Step> = [:report(:one, [], 6), :report(:two, [], 6)]
    for n, step in setup + steps + settling {
      if n == 2 + first_step % (steps.size + 1) {
        for pattern in all_patterns { plain.expectations[define(admin, pattern)] = pattern }
      }

      match step {
        :report(side, batch, tick) => if gateways.get(side.name) is some(gateway) {
          (sent, receipt) = plain.report(side.as_name(), batch, tick)
          expect report(gateway, sent.events, sent.reported_to).body == json.encode(receipt)
          last = (side.name, sent)
        }
        :repeat_last_report => if last is some((name, sent))
            and gateways.get(name) is some(gateway) {
          expect report(gateway, sent.events).int_at("duplicates") == sent.events.size

          // A report that's refused at its last event leaves no trace of the others.
          if sent.events.first() is some(known) {
            events: NewEvents = [
              NewEvent { ..known, id: "new" },
              NewEvent { ..known, payment: "new" },
            ]
            expect report(gateway, events, second(99)).status() == 409
          }
        }
        :add_or_retire(side) => if gateways.swap_remove(side.name) is none {
          gateways[side.name] = add_gateway(admin, side.name)
          plain.reported_to[side.name] = none
        } else {
          expect admin.delete("/gateways/{side.name}").status() == 204
          _ = plain.reported_to.swap_remove(side.name)
          _ = plain.starts.swap_remove(side.name)
        }
        :add_with_start(side, tick) => {
          if gateways.has(side.name) {
            expect admin.delete("/gateways/{side.name}").status() == 204
          }

          gateways[side.name] = add_gateway(admin, side.name, plain.add_with_start(side.name, tick))
        }
        :catch_up => {
          power_loss()
          start([])
        }
        :declare_fix(side, tick) => for id in plain.expectations.keys() {
          status = declare_fix(admin, id, second(tick), side.name).status()
          expect status == if plain.has_merchant(side.name) { 200 } else { 404 }
          if status == 200 { plain.fixes[(id, side.name)] = second(tick) }
        }
        :remove_expectation(number) => if plain.expectation(number) is some(id) {
          expect admin.delete("/expectations/{id}").status() == 204
          _ = plain.expectations.swap_remove(id)
        }
      }

      wait(2s)
      for period in some_periods(edit rng) {
        expect_server_agrees(admin, plain, period, rng.below(5))
      }
    }
  })
}
