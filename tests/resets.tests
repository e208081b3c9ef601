// What a reset of one route does, and what it leaves alone.

import handover { Reset, Route, Settings, Tuner, Tuning }

import ./helpers { a_to_b, next_switch, on_a, scan }

const b_to_a = Route { from: "b", to: "a" }
const untuned = Tuning { margin: 3, wait: 1s }

test "a reset forgets one direction of one pair, and returns its tuning before and after" {
  var tuner = on_a(Settings {}, [("a", "b", 9, 3s), ("b", "a", 5, 2s), ("a", "c", 7, 2s)])
  expect tuner.reset("a", "b") == Reset { before: Tuning { margin: 9, wait: 3s }, after: untuned }
  expect tuner.learned() == Map.of_pairs([
    (b_to_a, Tuning { margin: 5, wait: 2s }),
    (Route { from: "a", to: "c" }, Tuning { margin: 7, wait: 2s }),
  ])
}

test "a reset goes back to the settings' values, even if they're higher" {
  var tuner = on_a(Settings { margin: 4, wait: 2s }, [("a", "b", -2, 0s), ("b", "a", 6, 1s)])
  reset = tuner.reset("a", "b")
  expect reset.before == Tuning { margin: -2, wait: 0s }
  expect reset.after == Tuning { margin: 4, wait: 2s }
  expect tuner.tuning("b", "a") == Tuning { margin: 6, wait: 1s }
}

test "it's no error to reset a route that was never heard of" {
  var tuner = on_a()
  if each(false, true) { tuner = Tuner.new() }
  expect tuner.reset("x", each("y", "x", "")) == Reset { before: untuned, after: untuned }
  expect tuner.learned().is_empty()
}

test "a margin falls no further than the pair's sum allows, and is then still listed" {
  (back, margin, is_listed) = each((-6, 8, true), (-2, 4, true), (-1, 3, false))
  var tuner = on_a(Settings {}, [("a", "b", 12, 4s), ("b", "a", back, 0s)])
  after = Tuning { margin, wait: 1s }
  expect tuner.reset("a", "b") == Reset { before: Tuning { margin: 12, wait: 4s }, after }
  expect tuner.tuning("a", "b") == after and tuner.learned().has(a_to_b) == is_listed
  expect tuner.tuning("b", "a") == Tuning { margin: back, wait: 0s }
}

test "a reset can't make steady readings bounce the device between two providers" {
  var tuner = on_a(Settings {}, [("a", "b", 8, 1s), ("b", "a", -6, 1s)])
  _ = tuner.reset("a", "b")
  expect next_switch(edit tuner, 1s, scan([("a", 50), ("b", 55)])) == "none"
}

test "a margin that the way back held up is freed once that has been reset" {
  var tuner = on_a(Settings {}, [("a", "b", 12, 4s), ("b", "a", -6, 0s)])
  expect tuner.reset("a", "b").after.margin == 8
  expect tuner.reset("b", "a").after == untuned
  expect tuner.reset("a", "b").after == untuned and tuner.learned().is_empty()
}

test "the widest margins don't overflow a reset" {
  most = Int.max_value()
  settings = Settings { min_margin: Int.min_value(), max_margin: most }
  var tuner = on_a(settings, [("a", "b", most, 1s), ("b", "a", 2 - most, 1s)])
  expect tuner.reset("a", "b").after.margin == most
  expect tuner.reset("b", "a").after == untuned
}

test "a reset ends its route's pause, and no other" {
  (b, expected) = each((70, "b at 12s"), (50, "c at 69s"))
  var tuner = on_a(Settings {}, [("a", "b", 12, 4s), ("a", "c", 12, 4s)])
  readings = scan([("a", 50), ("b", 70), ("c", 80)])
  expect next_switch(edit tuner, 1s, readings) == "c at 5s"
  expect tuner.connected(5s, "a")?.pause == 60s
  expect next_switch(edit tuner, 6s, readings) == "b at 10s"
  expect tuner.connected(10s, "a")?.pause == 60s
  _ = tuner.reset("a", "b")
  expect next_switch(edit tuner, 11s, scan([("a", 50), ("b", b), ("c", 80)])) == expected
}

test "a reset starts its route's lead again, and no other" {
  (from, to, expected) =
    each(("a", "b", "b at 4s"), ("a", "c", "b at 5s"), ("b", "a", "b at 5s"), ("c", "b", "b at 5s"))

  var tuner = on_a(Settings {}, [("a", "b", 3, 4s)])
  readings = scan([("a", 50), ("b", 60)])
  for now in [1s, 2s] { expect tuner.observe(now, readings) == :stay }
  _ = tuner.reset(from, to)
  expect next_switch(edit tuner, 3s, readings) == expected
}

test "a pause ends and a lead starts again, even if the tuning doesn't change" {
  var tuner = on_a(Settings { max_margin: 3, wait_step: 0s })
  readings = scan([("a", 50), ("b", 60)])
  expect tuner.observe(1s, readings) == :stay
  expect tuner.reset("a", "b").before == untuned
  expect next_switch(edit tuner, 2s, readings) == "b at 3s"
  expect tuner.connected(3s, "a")?.pause == 60s
  expect tuner.reset("a", "b").before == untuned
  expect next_switch(edit tuner, 4s, readings) == "b at 5s"
}

test "a pause ends even if the way back holds the margin up" {
  var tuner = on_a(Settings {}, [("a", "b", 12, 4s), ("b", "a", -6, 0s)])
  readings = scan([("a", 50), ("b", 70)])
  expect next_switch(edit tuner, 1s, readings) == "b at 5s"
  expect tuner.connected(5s, "a")?.pause == 60s
  expect tuner.reset("a", "b").after.margin == 8
  expect next_switch(edit tuner, 6s, readings) == "b at 7s"
}

test "a switch goes on after a reset, and its verdict adjusts the new tuning" {
  var tuner = on_a(Settings {}, [("a", "b", 12, 4s)])
  readings = scan([("a", 50), ("b", 70)])
  expect next_switch(edit tuner, 1s, readings) == "b at 5s"
  _ = tuner.reset("a", "b")
  expect tuner.observe(6s, readings) == :switching("b", 5s)
  made = tuner.connected(6s, "a") else panic("a switch that fails is always judged")
  expect made.blame.route == a_to_b and made.blame.verdict == :early and made.pause is none
  expect made.before == untuned and made.after == Tuning { margin: 4, wait: 1250ms }
}

test "a reset doesn't shorten the interval between rescues" {
  var tuner = on_a(Settings { margin: 8, weak_quality: 40 })
  readings = scan([("a", 35), ("b", 42)])
  expect next_switch(edit tuner, 1s, readings) == "rescue to b at 1s"
  tuner.cancel(1s)
  _ = tuner.reset("a", "b")
  expect next_switch(edit tuner, 2s, readings) == "rescue to b at 6s"
}
