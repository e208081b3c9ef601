// When moving on quickly makes a switch misdirected, and when the device was just passing through.

import handover { Reading, Settings, Tuner, Tuning }

import ./helpers { next_switch, on_a, ruling, scan }

// Returns a tuner that was sent from a to b at 2s, when it could also hear c.
fn on_b(arrived_at: Duration) -> Tuner {
  var tuner = on_a()
  expect next_switch(edit tuner, 1s, scan([("a", 50), ("b", 70), ("c", 40)])) == "b at 2s"
  expect tuner.connected(arrived_at, "b") is none
  tuner
}

// Returns a tuner that reached b at 3s, and dropped out just after one more scan.
fn lost_on_b(now: Duration, qualities: [(Str, Int)]) -> Tuner {
  var tuner = on_b(3s)
  expect tuner.observe(now, scan(qualities)) == :stay
  tuner.lost(now)
  tuner
}

test "moving on isn't misdirected if the old provider reads lower than both of the others" {
  (a, expected, margin, wait) = each((54, "nobody", 3, 1s), (55, "a>b misdirected", 4, 1250ms))
  var tuner = on_b(2s)
  expect next_switch(edit tuner, 4s, scan([("a", a), ("b", 55), ("c", 65)])) == "c at 5s"
  expect ruling(edit tuner, 5s, "c") == expected
  expect tuner.tuning("a", "b") == Tuning { margin, wait }
}

test "with no dropout, the readings that count are those that are live on connecting" {
  (now, expected) = each((10s, "nobody"), (10s + 1us, "a>b misdirected"))
  var tuner = on_b(2s)
  expect next_switch(edit tuner, 4s, scan([("a", 60), ("b", 55), ("c", 65)])) == "c at 5s"
  expect tuner.observe(6s, scan([("a", 54), (each("b", "c"), 60)])) == :switching("c", 5s)
  expect ruling(edit tuner, now, "c") == expected
}

test "a dropout while passing through can be late, and a return is still early" {
  (now, ended_on, expected) =
    each((5s, "c", "b>c late"), (10s, "c", "nobody"), (5s, "a", "a>b early"))
  var tuner = lost_on_b(4s, [("a", 40), ("b", 55), ("c", 65)])
  expect ruling(edit tuner, now, ended_on) == expected
  if expected == "b>c late" {
    expect tuner.tuning("b", "c") == Tuning { margin: 2, wait: 750ms }
  }
}

test "a dropout is misdirected if it ends on a provider that read no higher than the old one" {
  var tuner = lost_on_b(4s, [("a", 40), ("b", 55), ("c", 40)])
  expect ruling(edit tuner, 5s, "c") == "a>b misdirected"
}

test "an old provider whose reading has expired is left behind too" {
  var tuner = lost_on_b(8s, [("b", 45), ("c", 48)])
  expect ruling(edit tuner, 9s, "c") == "b>c late"
}

test "readings from after the dropout don't count" {
  (at_dropout, later, expected) = each((40, 90, "b>c late"), (55, 10, "a>b misdirected"))
  var tuner = lost_on_b(4s, [("a", at_dropout), ("b", 55), ("c", 65)])
  _ = tuner.observe(5s, scan([("a", later), ("b", 55), ("c", 65)]))
  expect ruling(edit tuner, 5s, "c") == expected
}

test "a switch that fails is misdirected however low the old provider reads" {
  var tuner = on_a()
  expect next_switch(edit tuner, 1s, scan([("a", 50), ("b", 70), ("c", 60)])) == "b at 2s"
  expect ruling(edit tuner, 3s, "c") == "a>b misdirected"
}

// Drives past ten providers in a circle, with a scan each second. Each reads 70 at its peak and 5
// less for each second away, can be heard down to 10, and drops the device below 50.
fn dropouts_on_a_circle(settings: Settings, seconds_apart: Int, laps: Int) -> Int {
  var tuner = Tuner.new(settings), dropouts = 0
  lap = 10 * seconds_apart
  for second in 0..laps * lap {
    now = second * 1s
    readings = List.filled_by(10, place => {
      ahead = (place * seconds_apart - second).floor_mod(lap)
      Reading { provider: "p{place}", quality: 70 - 5 * min(ahead, lap - ahead) }
    })

    if readings.any(reading => reading.provider == tuner.provider() and reading.quality < 50) {
      tuner.lost(now)
      dropouts += 1
    }

    advice = tuner.observe(now, readings.filter(reading => reading.quality >= 10))
    if advice is :switch_to(next) | :disconnected(some(next)) { _ = tuner.connected(now, next) }
  }

  dropouts
}

test "tuning doesn't make a device drop out as it passes a provider every 4s" {
  expect dropouts_on_a_circle(Settings { margin_step: 0, wait_step: 0s }, 4, laps: 100) == 0
  expect dropouts_on_a_circle(Settings {}, 4, laps: 100) == 0
}

test "tuning adds no dropouts, however far apart the providers are" {
  seconds_apart = each(1..=12)
  untuned =
    dropouts_on_a_circle(Settings { margin_step: 0, wait_step: 0s }, seconds_apart, laps: 30)
  expect dropouts_on_a_circle(Settings {}, seconds_apart, laps: 30) <= untuned
}
