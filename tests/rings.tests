// When the rule on rings holds a switch back, and what reopens a ring.

import handover { Route, Settings, Tuner, Tuning }

import ./helpers { follow, on_a, ruling, scan }

// A device that keeps dropping out on a circular route learns a negative margin for each leg. The
// window is too short for the switches to be judged, so that tuning can't break the ring.
fn on_a_ring() -> Tuner {
  var tuner = on_a(Settings { margin: 1, margin_step: 3, judging_window: 1s })
  for (now, from, to) in [(10s, "a", "b"), (20s, "b", "c"), (30s, "c", "a")] {
    expect tuner.observe(now, scan([(to, 0)])) == :stay
    tuner.lost(now)
    expect ruling(edit tuner, now, to) == "{from}>{to} late"
    expect tuner.tuning(from, to).margin == -2
  }

  tuner
}

test "steady readings don't send the device around a ring forever" {
  var tuner = on_a_ring()
  expect follow(edit tuner, 1h, [("a", 50), ("b", 49), ("c", 48)]) == "bca"
  expect follow(edit tuner, 2h, [("a", 50), ("b", 49), ("c", 48)]) == ""

  // Once a reading changes, the margins apply again, for one more round.
  expect follow(edit tuner, 3h, [("a", 49), ("b", 49), ("c", 48)]) == "bca"
}

test "equal readings send the device around a ring only once" {
  var tuner = on_a_ring()
  expect follow(edit tuner, 1h, [("a", 50), ("b", 50), ("c", 50)]) == "bca"
}

test "a reading that's replaced in the same call doesn't reopen a ring" {
  var tuner = on_a_ring()
  expect follow(edit tuner, 1h, [("a", 7), ("b", 7), ("a", 50), ("b", 49), ("c", 48)]) == "bca"
}

test "a dropout doesn't reopen a ring if the readings are the same afterward" {
  var tuner = on_a_ring()
  expect follow(edit tuner, 1h, [("a", 50), ("b", 49), ("c", 48)]) == "bca"
  tuner.lost(2h)
  expect ruling(edit tuner, 2h, "a") == "nobody"
  expect follow(edit tuner, 2h, [("a", 50), ("b", 49), ("c", 48)]) == ""
}

test "a reset doesn't reopen a ring" {
  var tuner = on_a_ring()
  expect follow(edit tuner, 1h, [("a", 50), ("b", 49), ("c", 48)]) == "bca"
  (from, to) = each(("a", "c"), ("b", "a"), ("b", "c"), ("c", "a"))
  _ = tuner.reset(from, to)
  expect follow(edit tuner, 2h, [("a", 50), ("b", 49), ("c", 48)]) == ""
}

test "a ring isn't reopened by a provider outside it, or by a dropout during each switch" {
  var tuner = on_a_ring(), visited = ""
  drops_out = each(false, true)
  for tick in 0..100 {
    now = 1h + tick * 2s
    advice = tuner.observe(now, scan([("a", 50), ("b", 49), ("c", 48), ("d", tick % 7)]))
    :switch_to(rival) = advice else continue
    if drops_out { tuner.lost(now) }
    _ = tuner.connected(now, rival)
    visited += rival
  }

  expect visited == "bca"
}

test "a ring isn't reopened by a provider outside it that reads highest" {
  var tuner = on_a(), visited = ""
  tuner.restore(Map.of([("a", "b"), ("b", "c"), ("c", "a")], ((from, to)) => {
    (Route { from, to }, Tuning { margin: 0, wait: 0s })
  }))

  for tick in 1..=100 {
    now = tick * 10s
    advice = tuner.observe(now, scan([("a", 50), ("b", 50), ("c", 50), ("d", 51 + tick % 2)]))
    :switch_to(rival) = advice else continue
    expect ruling(edit tuner, now, rival) == "nobody"
    visited += rival
  }

  expect visited == "bca"
}

test "a provider that was left for no better isn't taken to be in range" {
  var tuner = on_a_ring()
  expect follow(edit tuner, 1h, [("a", 50), ("b", 49), ("c", 48)]) == "bca"
  tuner.lost(2h)
  expect ruling(edit tuner, 2h, "b") == "nobody"
}

test "a provider that always reads the same until it vanishes is left in time, on every lap" {
  var tuner = on_a(), laps_with_dropouts = List<Int>()
  for lap in 0..20 {
    for second in 0..60 {
      now = lap * 1m + second * 1s
      var readings: List<(Str, Int)> = [("b", if 10 <= second < 40 { 49 } else { 30 })]
      if not (20 <= second < 35) {
        readings.push(("a", 50))
      } else if tuner.provider() == "a" {
        tuner.lost(now)
        laps_with_dropouts.push(lap)
      }

      if tuner.observe(now, scan(readings)) is :switch_to(next) | :disconnected(some(next)) {
        _ = tuner.connected(now, next)
      }
    }
  }

  // It takes four steps for the margin to fall from 3 to -1.
  expect laps_with_dropouts == [0, 1, 2, 3]
}

// Returns a tuner that began a switch from a, at 50, to b, at 49, at 1s.
fn leaving_a_for_no_better() -> Tuner {
  var tuner = on_a(Settings { wait: 0s, wait_step: 0s })
  tuner.restore(Map.of_pairs([
    (Route { from: "a", to: "b" }, Tuning { margin: -3, wait: 0s }),
    (Route { from: "b", to: "a" }, Tuning { margin: 5, wait: 0s }),
  ]))
  expect tuner.observe(1s, scan([("a", 50), ("b", 49)])) == :switch_to("b")
  tuner
}

test "a switch to no better is advised again if it wasn't made" {
  var tuner = leaving_a_for_no_better()
  if each(true, false) {
    tuner.cancel(2s)
  } else {
    expect ruling(edit tuner, 2s, "a") == "a>b early"
  }

  expect follow(edit tuner, 1m, [("a", 50), ("b", 49)]) == "b"
}

test "it's no ring if a dropout or the caller brought the device back" {
  var tuner = leaving_a_for_no_better()
  expect ruling(edit tuner, 2s, "b") == "nobody"
  if each(true, false) { tuner.lost(1m) }
  (put_on, visited) = each(("a", "b"), ("c", "ab"))
  expect ruling(edit tuner, 1h, put_on) == "nobody"
  expect follow(edit tuner, 2h, [("a", 50), ("b", 49), ("c", 10)]) == visited
}

test "it's no ring if a reading changed along the way" {
  var tuner = leaving_a_for_no_better()
  expect ruling(edit tuner, 2s, "b") == "nobody"
  expect follow(edit tuner, 1h, [("b", 49), ("c", 60)]) == "c"
  expect follow(edit tuner, 2h, [("a", 50), ("b", 49), ("c", 10)]) == "ab"
}

test "a restore doesn't reopen a ring, and a changed reading at any stop does" {
  var tuner = on_a(Settings {}, [("a", "b", 0, 0s), ("b", "c", 0, 0s), ("c", "a", 0, 0s)])
  readings = scan([("a", 50), ("b", 50), ("c", 50)])
  for (now, rival) in [(10s, "b"), (20s, "c"), (30s, "a")] {
    expect tuner.observe(now, readings) == :switch_to(rival)
    expect ruling(edit tuner, now, rival) == "nobody"
  }

  tuner.restore(tuner.learned())
  expect tuner.observe(40s, readings) == :stay
  expect tuner.observe(41s, scan([("a", 50), ("b", 50), ("c", 49)])) == :switch_to("b")
}
