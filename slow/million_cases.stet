// With a million cases over 1,000 merchants, each reply about a period has to take under a second.
// The gate doesn't run this. After `stet build`, run it from the project's top:
//
//     (top=$PWD; cd "$(mktemp -d)"; export PROGRAM=$top/tmp/main PORT=8091 URL=http://127.0.0.1:8091
//       stet run "$top/slow/million_cases.stet")
import /test/many_merchants

fn main() { many_merchants.check_on(cases: 1_000_000, allowed: 1s) }
