// When a route is paused, what that does and doesn't hold back, and how often a switch that keeps
// failing is retried.

import handover { BadTuning, Route, Settings, Tuner, Tuning }

import ./helpers { a_to_b, next_switch, on_a, ruling, scan }

const b_leads = scan([("a", 50), ("b", 70)])

// Returns a tuner that began a switch from a to b at 2s.
fn switching_to_b(settings: Settings = Settings {}, margin: Int = 12) -> Tuner {
  var tuner = on_a(settings, [("a", "b", margin, 1s)])
  expect next_switch(edit tuner, 1s, b_leads) == "b at 2s"
  tuner
}

// Returns a tuner on a, whose route to b was paused at 3s.
fn paused_to_b() -> Tuner {
  var tuner = switching_to_b()
  expect tuner.connected(3s, "a")?.pause == 60s
  tuner
}

// Returns a tuner that reached b at 2s, and began a switch back at 4s.
fn told_to_leave_b() -> Tuner {
  var tuner = switching_to_b()
  expect tuner.connected(2s, "b") is none
  expect next_switch(edit tuner, 3s, scan([("a", 50), ("b", 40)])) == "a at 4s"
  tuner
}

expect Tuner.new(Settings { retry_pause: -1s }) fails :retry_pause

test "a switch that fails at max_margin pauses its route, and says so" {
  var tuner = switching_to_b()
  made = tuner.connected(3s, "a") else panic("a switch that fails is always judged")
  expect made.after == Tuning { margin: 12, wait: 1250ms } and made.pause == 60s
  expect made.blame.verdict == :early and "{made}".ends_with(" This route is now paused for 60s.")
  expect next_switch(edit tuner, 3s, b_leads) == "b at 65s"
}

test "there's no pause if the margin could still rise, or retry_pause is zero" {
  (margin, retry_pause) = each((11, 60s), (12, 0s))
  var tuner = switching_to_b(Settings { retry_pause }, margin)
  made = tuner.connected(3s, "a") else panic("a switch that fails is always judged")
  expect made.after.margin == 12 and made.pause is none and not "{made}".contains("pause")
  expect next_switch(edit tuner, 4s, b_leads) == "b at 6s"
}

test "a lead can start at the end of a pause, and no sooner" {
  (start, expected) = each((63s, "b at 64.25s"), (63s - 1us, "b at 66.25s"))
  var tuner = paused_to_b()
  expect tuner.observe(start, b_leads) == :stay
  expect next_switch(edit tuner, 64250ms, b_leads) == expected
}

test "a restore ends a pause, which isn't part of what was learned" {
  var tuner = paused_to_b()
  tuner.restore(tuner.learned())
  expect next_switch(edit tuner, 4s, b_leads) == "b at 6s"
}

test "a pause outlasts a refused restore, a late verdict, a move away and expired readings" {
  var tuner = paused_to_b()
  expect tuner.restore(Map.of_pairs([(a_to_b, Tuning { margin: 13, wait: 1s })])) fails BadTuning {
    ..,
  }

  tuner.cancel(3s)
  tuner.lost(4s)
  late = tuner.connected(5s, "b") else panic("b led at the dropout")
  expect late.after.margin == 11 and late.pause is none
  expect tuner.connected(20s, "a") is none
  expect next_switch(edit tuner, 30s, b_leads) == "b at 64s"
}

test "another route to the same provider isn't paused" {
  var tuner = paused_to_b()
  readings = b_leads + scan([("c", 55)])
  expect next_switch(edit tuner, 4s, readings) == "c at 5s"
  expect tuner.connected(5s, "c") is none
  expect next_switch(edit tuner, 6s, readings) == "b at 7s"
}

test "the way back isn't paused" {
  var tuner = paused_to_b()
  expect tuner.connected(4s, "b") is none
  expect next_switch(edit tuner, 5s, scan([("a", 50), ("b", 40)])) == "a at 6s"
}

test "a device that's lost is still told of the provider that refused it" {
  var tuner = paused_to_b()
  tuner.lost(4s)
  expect tuner.observe(5s, b_leads) == :disconnected("b")
}

test "a misdirected switch is paused too, from its verdict and not from its dropout" {
  var tuner = switching_to_b()
  tuner.lost(3s)
  made = tuner.connected(100s, "c")
  expect made?.blame.verdict == :misdirected and made?.pause == 60s
  expect tuner.connected(101s, "a") is none
  expect next_switch(edit tuner, 102s, b_leads) == "b at 162s"
}

test "a quick return that the tuner advised begins no pause" {
  var tuner = told_to_leave_b()
  made = tuner.connected(4s, "a")
  expect made?.blame.route == a_to_b and made?.blame.verdict == :early and made?.pause is none
  expect next_switch(edit tuner, 5s, b_leads) == "b at 7s"
}

test "advice to leave still counts if it was canceled or failed, but not after a dropout" {
  var tuner = told_to_leave_b()
  match each(0..3) {
    0 => tuner.cancel(4s)
    1 => _ = tuner.connected(4s, "b")
    else => {}
  }

  drops_out = each(false, true)
  if drops_out { tuner.lost(4s) }
  made = tuner.connected(5s, "a")
  expect made?.blame.route == a_to_b and made?.pause == if drops_out { 60s } else { none }
}

test "a provider that fades is paused if it drops the device during the switch back" {
  drops_out = each(false, true)
  var tuner = switching_to_b()
  expect tuner.connected(2s, "b") is none
  expect next_switch(edit tuner, 3s, scan([("a", 50), ("b", 20)])) == "a at 4s"
  if drops_out { tuner.lost(5s) }
  made = tuner.connected(5s, "a") else panic("a quick return is judged")
  expect made.blame.route == a_to_b and made.blame.verdict == :early
  expect made.pause == if drops_out { 60s } else { none }
  expect next_switch(edit tuner, 6s, b_leads) == if drops_out { "b at 67s" } else { "b at 8s" }
}

// b reads 70 until it's joined, and drops the device after 3s, before it can switch back to a.
fn dropouts_in_an_hour(settings: Settings, a: Int, b_once_joined: Int) -> Int {
  var tuner = on_a(settings), joined_at = 0s, dropouts = 0
  for second in 1..=3600 {
    now = second * 1s
    if tuner.provider() == "b" and now - joined_at == 3s {
      tuner.lost(now)
      _ = tuner.connected(now, "a")
      dropouts += 1
    }

    b = if tuner.provider() == "b" { b_once_joined } else { 70 }
    if tuner.observe(now, scan([("a", a), ("b", b)])) == :switch_to("b") {
      _ = tuner.connected(now, "b")
      joined_at = now
    }
  }

  dropouts
}

test "a provider that drops the device after each join costs no more dropouts if it fades first" {
  (a, settings) = each((50, Settings {}), (35, Settings { weak_quality: 40 }))
  expect dropouts_in_an_hour(settings, a, b_once_joined: 20)
    == dropouts_in_an_hour(settings, a, b_once_joined: 70)
}

test "a quick return by the caller's own choice, or by a dropout, begins a pause" {
  var tuner = switching_to_b()
  expect tuner.connected(2s, "b") is none
  if each(false, true) { tuner.lost(3s) }
  expect tuner.connected(4s, "a")?.pause == 60s
  expect next_switch(edit tuner, 5s, b_leads) == "b at 66s"
}

// This shows where rule 5 in NOTES.md stops.
test "a margin that can't rise to max_margin begins no pause" {
  var tuner = switching_to_b(Settings { margin_step: 0, wait_step: 0s }, margin: 11)
  for second in 3..100 {
    expect tuner.connected(second * 1s, "a") is some(made) and made.pause is none
    expect next_switch(edit tuner, second * 1s, b_leads) == "b at {(second + 1) * 1s}"
  }
}

test "a refusal that's also a quick return pauses the switch that was refused" {
  var tuner = switching_to_b(Settings { margin: 12 })
  expect tuner.connected(2s, "b") is none
  expect next_switch(edit tuner, 3s, b_leads + scan([("c", 90)])) == "c at 4s"
  tuner.lost(5s)
  made = tuner.connected(6s, "a")
  expect made?.blame.route == Route { from: "b", to: "c" } and made?.pause == 60s
  expect tuner.tuning("a", "b") == Tuning { margin: 12, wait: 1s }
}

test "a failing switch is retried until the margin passes the lead, or else once for each pause" {
  (lead, retry_pause, expected) =
    each((5, 60s, 3), (11, 60s, 9), (12, 60s, 10), (12, 10s, 14), (12, 0s, 50))
  var tuner = on_a(Settings { wait: 0s, wait_step: 0s, retry_pause }), attempts = 0
  for tick in 0..50 {
    if tuner.observe(tick * 1s, scan([("a", 50), ("b", 50 + lead)])) == :stay { continue }
    expect ruling(edit tuner, tick * 1s, "a") == "a>b early"
    attempts += 1
  }

  expect attempts == expected
}

test "a provider that reads well but refuses the device is soon tried only once a minute" {
  var tuner = on_a(), attempts = 0
  for second in 1..=3600 {
    _ = tuner.connected(second * 1s, "a")
    if tuner.observe(second * 1s, scan([("a", 50), ("b", 70)])) == :switch_to("b") { attempts += 1 }
  }

  // The tenth try is at max_margin, at 35s. Then there's one every 65s.
  expect attempts == 64
}

test "a provider that drops the device back on a isn't tried all day by way of b" {
  var tuner = on_a(), attempts = 0
  for second in 1..=3600 {
    now = second * 1s
    :switch_to(rival) = tuner.observe(now, scan([("a", 50), ("b", 70), ("c", 90)])) else continue
    if rival == "c" {
      attempts += 1
      tuner.lost(now)
    }

    _ = tuner.connected(now, if rival == "c" { "a" } else { "b" })
  }

  // The route from b to c soon reaches max_margin, and is then tried once for each pause.
  expect attempts == 66 and tuner.tuning("b", "c").margin == 12
  expect tuner.tuning("a", "b") == Tuning { margin: 3, wait: 1s }
}

test "a switch that ends in an outage isn't retried on the same lead, however long that lasts" {
  outage = each(5s, 5001ms, 8s)
  completes = each(false, true)
  var tuner = on_a(Settings { wait: 0s, wait_step: 0s }), attempts = 0
  for tick in 0..50 {
    now = tick * 10s
    if tuner.observe(now, scan([("a", 50), ("b", 53)])) == :stay { continue }
    if completes { expect ruling(edit tuner, now, "b") == "nobody" }
    tuner.lost(now + 1s)
    _ = tuner.connected(now + 1s + outage, "a")
    attempts += 1
  }

  expect attempts == 1
}

test "a pause runs on through an outage, and may end during one" {
  (back_at, expected) = each((30s, "b at 65s"), (70s, "b at 72s"))
  var tuner = paused_to_b()
  tuner.lost(4s)
  expect ruling(edit tuner, back_at, "a") == "nobody"
  expect next_switch(edit tuner, back_at, b_leads) == expected
}
