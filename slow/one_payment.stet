// Sends the costliest reports with all of their events on one payment, where each late call has to
// walk past the cases that the ones before it have answered. The gate doesn't run this. After
// `stet build`, run it from the project's top:
//
//     (top=$PWD; cd "$(mktemp -d)"; export PROGRAM=$top/tmp/main PORT=8091 URL=http://127.0.0.1:8091
//       stet run "$top/slow/one_payment.stet")
import /test/costliest_reports

fn main() { costliest_reports.check_on(payments: 1) }
