// Watches the error rate of a made-up service, which has an outage and then partly recovers. Each
// request is a 1 if it failed, and a 0 if it didn't.

import adwin { Cut, Window }
import random

const request_count = 12_000

// The window isn't told this.
fn true_error_percent(request: Int) -> Int {
  if request < 5000 { 2 } else if request < 7000 { 60 } else { 20 }
}

fn percent(share: F64) -> Text { "{(share * 100.0).to_fixed(1)}%" }

fn describe(cut: Cut) -> Text {
  dropped = "{cut.dropped.count} requests at {percent(cut.dropped.mean())}"
  kept = "{cut.kept.count} at {percent(cut.kept.mean())}"
  "cut at {cut.kept.start}: dropped {dropped}, kept {kept}"
}

fn main() {
  var window = Window.new(0, 1), rng = random.new(1)
  for request in 0..request_count {
    has_failed = rng.below(100) < true_error_percent(request)
    for cut in window.add(Int(has_failed)) { Console.print("after {request + 1}: {describe(cut)}") }

    if (request + 1) % 2000 == 0 and window.mean() is some(mean) {
      Console.print("after {request + 1}: {percent(mean)} of the last {window.count()} failed")
    }
  }
}
