// The steps that are generated for the plain model and the code to take.
import random
import ../names { Name }
import ../patterns { Before, NeverAfter, Pattern, Within }
import ../periods { Period, all_time }
import ../samples { second }

// With so few values, steps often meet on one payment or at one instant.
pub type Side = one | two
pub type Tick = Int where 0 <= it <= 7
pub type PatternNumber = Int where 0 <= it <= 4

// `is_repeated` sends one of the gateway's earlier events again after this one, or this one twice.
pub data Drawn { merchant: Side, payment: Side, call: Side, at: Tick, is_repeated: Bool }
pub type Batch = List<Drawn> where it.size <= 6

pub type Step =
  | report(Side, Batch, Tick?)
  | repeat_last_report
  | add_or_retire(Side)
  | add_with_start(Side, Tick)  // It's retired first, if it's in service.
  | catch_up
  | declare_fix(Side, Tick)
  | remove_expectation(PatternNumber)

pub type Steps = List<Step> where it.size <= 12

pub const all_patterns: List<Pattern> = [
  :before(Before { call: "two", trigger: "one" }),
  :within(Within { call: "two", trigger: "one", seconds: 2 }),
  :within(Within { call: "one", trigger: "two", seconds: 0 }),
  :never_after(NeverAfter { call: "two", trigger: "one", quiet_seconds: 2 }),
  :never_after(NeverAfter { call: "one", trigger: "one", quiet_seconds: 0 }),
]

// The clock, which is well past every time that a step has.
pub const now = second(100)

pub fn Side.as_name(self) -> Name {
  if self is :one { "one" } else { "two" }
}

// All time, and one other period, whose bounds are often at the instant of an event.
pub fn some_periods(edit rng: random.Rng) -> List<Period> {
  since = second(rng.below(8))
  until = since + 1s * (1 + rng.below(4))
  [all_time, [Period { since }, Period { until: since }, Period { since, until }][rng.below(3)]]
}

// Generated lists are mostly short, and seldom leave a revision unfinished. These batches are full,
// and most of their events are of one payment.
pub fn busy_batch(edit rng: random.Rng) -> Batch {
  List.filled_by(6, _ => Drawn {
    merchant: Side.all[rng.below(2)],
    payment: if rng.below(4) == 0 { :two } else { :one },
    call: if rng.below(4) == 0 { :two } else { :one },
    at: rng.below(8),
    is_repeated: rng.below(4) == 0,
  })
}
