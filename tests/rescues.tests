// When a rescue is advised, and what becomes of it.

import handover { Advice, Route, Settings, Tuner, Tuning, Verdict }

import ./helpers { a_to_b, levels, next_switch, on_a, ruling, scan }

const a_is_weak = scan([("a", 35), ("b", 42)])

// Returns a tuner that began a rescue from a to b at 1s, on a lead that's too small for the route.
fn rescuing_at_max_margin() -> Tuner {
  var tuner = on_a(levels, [("a", "b", 12, 4s)])
  expect next_switch(edit tuner, 1s, a_is_weak) == "rescue to b at 1s"
  tuner
}

test "a weak provider is left at once for the highest rival, and a tie goes by name" {
  (c, expected) = each((44, "rescue to b at 1s"), (45, "rescue to c at 1s"))
  var tuner = on_a(levels)
  expect next_switch(edit tuner, 1s, scan([("a", 39), ("c", c), ("b", 44)])) == expected
}

test "a rescue needs a whole rescue_margin, a weak provider and a usable rival" {
  (ours, theirs) = each((39, 43), (40, 60), (10, 29))
  var tuner = on_a(levels)
  expect tuner.observe(1s, scan([("a", ours), ("b", theirs)])) == :stay
  expect not tuner.is_rescuing()
}

test "a rescue needs both readings to be live, but not to be from the same scan" {
  first = each(0, 1)
  (now, expected) = each((6s, "rescue to b at 6s"), (6s + 1us, "none"))
  var tuner = on_a(levels)
  expect tuner.observe(1s, [a_is_weak[first]]) == :stay
  expect next_switch(edit tuner, now, [a_is_weak[1 - first]]) == expected
}

test "a scan with no readings advises a rescue while the earlier ones are live" {
  (now, expected) = each((7s, Advice.switch_to("b")), (8s, Advice.stay))
  var tuner = on_a(Settings { weak_quality: 40 })
  expect next_switch(edit tuner, 1s, a_is_weak) == "rescue to b at 1s"
  tuner.cancel(1s)
  expect tuner.observe(2s, a_is_weak) == :stay
  expect tuner.observe(now, []) == expected and tuner.is_rescuing() == (expected != :stay)
}

test "a scan that's split can rescue the device to a provider that's no longer usable" {
  var tuner = on_a(Settings { usable_quality: 30, weak_quality: 40 })
  expect tuner.observe(1s, scan([("a", 50), ("b", 45)])) == :stay
  if each(false, true) {
    expect tuner.observe(2s, scan([("a", 35), ("b", 20)])) == :stay
  } else {
    expect next_switch(edit tuner, 2s, scan([("a", 35)])) == "rescue to b at 2s"
  }
}

test "a rescue to a higher rival comes before an ordinary switch that's due" {
  var tuner = on_a(levels)
  expect tuner.observe(1s, scan([("a", 45), ("b", 48)])) == :stay
  expect next_switch(edit tuner, 2s, scan([("a", 35), ("b", 48), ("c", 60)])) == "rescue to c at 2s"
}

test "a rescue comes before an ordinary switch to a provider that's weaker still" {
  var tuner = on_a(Settings { weak_quality: 40 }, [("a", "c", -4, 0s), ("c", "a", 6, 1s)])
  expect next_switch(edit tuner, 1s, scan([("a", 35), ("b", 80), ("c", 31)])) == "rescue to b at 1s"
}

test "a route with no wait gets a rescue once in each interval, and ordinary switches between" {
  var tuner = on_a(Settings { weak_quality: 40 }, [("a", "b", -1, 0s)])
  for second in 1..=600 {
    expect tuner.observe(second * 1s, scan([("a", 20), ("b", 80)])) == :switch_to("b")
    expect tuner.is_rescuing() == (second % 5 == 1)
    tuner.cancel(second * 1s)
  }
}

test "a rescue is in progress until it's ended like any switch" {
  var tuner = rescuing_at_max_margin()
  expect tuner.observe(1m, scan([("a", 80), ("b", 10)])) == :switching("b", 1s)
  tuner.restore(Map())
  expect tuner.is_rescuing()
  match each(0..3) {
    0 => tuner.cancel(1m)
    1 => _ = tuner.connected(1m, each("a", "b"))
    else => tuner.lost(1m)
  }

  expect not tuner.is_rescuing() and tuner.switch_in_progress() is none
}

test "neither a cancel nor a restore shortens the interval between rescues" {
  var tuner = rescuing_at_max_margin()
  tuner.cancel(1s)
  expect tuner.observe(2s, a_is_weak) == :stay
  if each(false, true) { tuner.restore(tuner.learned()) }
  for now in [3s, 4s, 5s, 6s - 1us] { expect tuner.observe(now, a_is_weak) == :stay }
  expect next_switch(edit tuner, 6s, a_is_weak) == "rescue to b at 6s"
}

test "the interval holds on another route, and after a dropout" {
  var tuner = on_a(Settings { ..levels, margin: 12 })
  expect next_switch(edit tuner, 1s, a_is_weak) == "rescue to b at 1s"
  if each(false, true) { tuner.lost(1s) }
  _ = tuner.connected(1s, "b")
  expect next_switch(edit tuner, 2s, scan([("b", 35), ("c", 42)])) == "rescue to c at 6s"
}

test "ordinary switches go on during the interval, and don't lengthen it" {
  var tuner = on_a(levels)
  for (now, expected) in [(1s, "rescue to b at 1s"), (2s, "b at 3s"), (6s, "rescue to b at 6s")] {
    expect next_switch(edit tuner, now, a_is_weak) == expected
    tuner.cancel(now + 1s)
  }
}

test "a rescue passes over a paused route for a lower rival" {
  var tuner = on_a(Settings { ..levels, margin: 12 })
  readings = a_is_weak + scan([("c", 41)])
  expect next_switch(edit tuner, 1s, readings) == "rescue to b at 1s"
  expect tuner.connected(2s, "a")?.pause == 60s
  expect next_switch(edit tuner, 2s, readings) == "rescue to c at 6s"
}

test "readings at opposite ends of the range can cause a rescue, and none back" {
  var tuner = on_a(Settings { weak_quality: 0, rescue_margin: Int.max_value() })
  readings = scan([("a", Int.min_value()), ("b", Int.max_value())])
  expect next_switch(edit tuner, 1s, readings) == "rescue to b at 1s"
  expect tuner.connected(1s, "b") is none
  expect next_switch(edit tuner, 2s, readings) == "none"
}

test "a rescue that fails is judged and paused like any switch, and is called a rescue" {
  var tuner = rescuing_at_max_margin()
  made = tuner.connected(2s, "a") else panic("a switch that fails is always judged")
  expect made.blame.was_rescue and made.pause == 60s
  expect "{made}".starts_with("The rescue from a to b was early: it never completed")
  expect next_switch(edit tuner, 2s, a_is_weak) == "rescue to b at 62s"
}

// Returns a tuner that was rescued from a to b at 1s, when it could also hear c.
fn rescued() -> Tuner {
  var tuner = on_a(levels)
  expect next_switch(edit tuner, 1s, a_is_weak + scan([("c", 20)])) == "rescue to b at 1s"
  expect tuner.connected(1s, "b") is none
  tuner
}

// Returns a tuner that was rescued to b, and began an ordinary switch to this rival at 3s.
fn rescued_and_sent_to(rival: Str) -> Tuner {
  var tuner = rescued()
  expect next_switch(edit tuner, 2s, scan([(rival, 45), ("b", 35)])) == "{rival} at 3s"
  tuner
}

test "a rescue that completed is blamed if the tuner didn't advise leaving" {
  (ended_on, verdict) = each(("a", "early"), ("b", "early"), ("c", "misdirected"))
  var tuner = rescued()
  tuner.lost(2s)
  made = tuner.connected(3s, ended_on) else panic("the dropout came soon after the rescue")
  expect made.blame.was_rescue and "{made}".starts_with("The rescue from a to b was {verdict}:")
  expect tuner.tuning("a", "b") == Tuning { margin: 4, wait: 1250ms }
}

test "a dropout just after a rescue is late if the device was passing through" {
  (a, route, verdict, was_rescue, after) = each(
    (20, Route { from: "b", to: "c" }, Verdict.late, false, Tuning { margin: 2, wait: 750ms }),
    (58, a_to_b, Verdict.misdirected, true, Tuning { margin: 4, wait: 1250ms }),
  )
  var tuner = on_a(Settings { weak_quality: 40 })
  expect next_switch(edit tuner, 1s, scan([("a", 35), ("b", 60), ("c", 45)])) == "rescue to b at 1s"
  expect tuner.connected(1s, "b") is none
  expect tuner.observe(2s, scan([("a", a), ("b", 58), ("c", 60)])) == :stay
  tuner.lost(2s)
  made = tuner.connected(3s, "c") else panic("the dropout came soon after the rescue")
  expect made.blame.route == route and made.blame.verdict == verdict
  expect made.blame.was_rescue == was_rescue and made.after == after
}

test "advice to leave spares a rescue, unless the stay ends in a dropout" {
  (rival, verdict) = each(("a", "early"), ("c", "misdirected"))
  var tuner = rescued_and_sent_to(rival)
  if each(false, true) {
    tuner.lost(3s)
    expect ruling(edit tuner, 3s, rival) == "a>b {verdict}"
  } else {
    expect tuner.connected(3s, rival) is none and tuner.learned().is_empty()
  }
}

test "a rescue to a provider that fades is early if it drops the device during the switch back" {
  var tuner = on_a(Settings { weak_quality: 40 })
  expect next_switch(edit tuner, 1s, scan([("a", 35), ("b", 70)])) == "rescue to b at 1s"
  expect tuner.connected(1s, "b") is none
  expect next_switch(edit tuner, 2s, scan([("a", 35), ("b", 20)])) == "a at 3s"
  if each(false, true) {
    tuner.lost(4s)
    blame = tuner.connected(4s, "a")?.blame
    expect blame?.route == a_to_b and blame?.verdict == :early and blame?.was_rescue == true
    expect tuner.tuning("a", "b") == Tuning { margin: 4, wait: 1250ms }
  } else {
    expect tuner.connected(4s, "a") is none
  }
}

test "advice to leave spares a rescue even if it was canceled or failed, but not after a dropout" {
  var tuner = rescued_and_sent_to("a")
  if each(false, true) { tuner.cancel(3s) } else { _ = tuner.connected(3s, "b") }
  (ended_on, verdict) = each(("a", "early"), ("b", "early"), ("c", "misdirected"))
  if each(false, true) {
    tuner.lost(4s)
    expect ruling(edit tuner, 5s, ended_on) == "a>b {verdict}"
  } else {
    expect tuner.connected(5s, ended_on) is none
    expect tuner.tuning("a", "b") == Tuning { margin: 3, wait: 1s }
  }
}

test "a switch that fails after a rescue is still blamed, and isn't called a rescue" {
  var tuner = rescued_and_sent_to("c")
  blame = tuner.connected(4s, "a")?.blame
  expect blame?.route == Route { from: "b", to: "c" } and blame?.was_rescue == false
}

test "an ordinary switch is early if the device soon has to be rescued back" {
  var tuner = on_a(levels)
  expect next_switch(edit tuner, 1s, scan([("a", 50), ("b", 60)])) == "b at 2s"
  expect tuner.connected(2s, "b") is none
  expect next_switch(edit tuner, 3s, scan([("a", 50), ("b", 35)])) == "rescue to a at 3s"
  blame = tuner.connected(3s, "a")?.blame
  expect blame?.route == a_to_b and blame?.verdict == :early and blame?.was_rescue == false
}

test "a dropout during a rescue, which ends on its target, is late" {
  var tuner = rescuing_at_max_margin()
  tuner.lost(2s)
  blame = tuner.connected(3s, "b")?.blame
  expect blame?.route == a_to_b and blame?.verdict == :late and blame?.was_rescue == false
}

test "a provider that refuses every rescue is soon tried only once a minute" {
  var tuner = on_a(levels), attempts = List<Int>()
  for second in 1..=3600 {
    _ = tuner.connected(second * 1s, "a")
    if tuner.observe(second * 1s, a_is_weak) == :switch_to("b") { attempts.push(second) }
  }

  // The tenth try is at max_margin. Then there's one every 61s.
  expect attempts[9] == 36 and attempts.size == 68
}
