// A latency report. Each service keeps a summary for each minute, and the report merges them.
import random

import powersums { Summary }

data Service { name: Str, typical_ms: F64, spread: F64 }

const services = [
  Service { name: "cache", typical_ms: 4.0, spread: 0.3 },
  Service { name: "search", typical_ms: 60.0, spread: 0.4 },
  Service { name: "checkout", typical_ms: 90.0, spread: 0.45 },
  Service { name: "export", typical_ms: 200.0, spread: 0.5 },
]

const limit_ms = 250.0

fn one_minute(service: Service, edit rng: random.Rng) -> Summary {
  var minute = Summary.new()
  for _ in 0..20 {
    minute.add(service.typical_ms * (service.spread * rng.normal()).exp())
  }

  minute
}

fn report(name: Str, day: Summary) {
  Console.print("{name}: {day.count} requests")
  Console.print("  is p99 over {limit_ms} ms? {day.exceeds(99, limit_ms)}")

  slow = day.count_above(limit_ms)
  Console.print("  slower requests: certainly {slow.at_least} to {slow.at_most}")

  curve = day.fit()
  Console.print("  estimated median: {curve.estimate_percentile(50).to_fixed(1)} ms")
}

fn main() {
  var rng = random.new(1)
  for service in services {
    var day = Summary.new()
    for _ in 0..24 * 60 { day.merge(one_minute(service, edit rng)) }

    // A fit can fail, and that shouldn't cost the other services their reports.
    report(service.name, day) catch problem { Console.print("  {problem}") }
  }
}
