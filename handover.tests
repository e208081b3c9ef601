import ./tests/helpers { leaving_a, on_a, ruling, scan }

expect Tuner.new(Settings { wait: 1m }) fails :wait

test "a device with no provider is told the best one" {
  var tuner = Tuner.new()
  expect tuner.observe(0s, scan([])) == :disconnected(none)
  expect tuner.observe(1s, scan([("a", -70), ("b", -60)])) == :disconnected("b")
  expect tuner.observe(7s, scan([("a", -70)])) == :disconnected("a")
  expect tuner.provider() is none
}

test "a provider that was lost isn't recommended until it's heard again" {
  var tuner = on_a()
  expect tuner.observe(1s, scan([("a", 50), ("b", 40)])) == :stay
  tuner.lost(2s)
  expect tuner.observe(2s, scan([])) == :disconnected("b")
  expect tuner.observe(3s, scan([("a", 50)])) == :disconnected("a")
}

test "no second switch starts, however long the first takes" {
  var tuner = leaving_a()
  for now in [12s, 14s, 24h] {
    expect tuner.observe(now, scan([("a", 0), ("b", 0), ("c", 99)])) == :switching("b", 11s)
  }

  expect tuner.provider() == "a" and tuner.switch_in_progress() == Route { from: "a", to: "b" }
}

test "a completed switch makes every rival start its lead again" {
  var tuner = leaving_a()
  expect tuner.connected(12s, "b") is none
  expect tuner.provider() == "b" and tuner.switch_in_progress() is none
  expect tuner.observe(12s, scan([("b", 55), ("c", 70)])) == :stay
  expect tuner.observe(13s, scan([("b", 55), ("c", 70)])) == :switch_to("c")
}

test "a loss ends the switch in progress" {
  var tuner = leaving_a()
  tuner.lost(12s)
  expect tuner.provider() is none and tuner.switch_in_progress() is none
}

test "a canceled switch is advised again after another wait" {
  var tuner = leaving_a()
  tuner.cancel(11s)
  expect tuner.observe(12s, scan([("a", 50), ("b", 55)])) == :stay
  expect tuner.observe(13s, scan([("a", 50), ("b", 55)])) == :switch_to("b")
}

test "a repeated report or a needless cancel doesn't hold up a switch" {
  var tuner = on_a()
  expect tuner.observe(0s, scan([("a", 50), ("b", 55)])) == :stay
  expect tuner.connected(500ms, "a") is none
  tuner.cancel(500ms)
  expect tuner.observe(1s, scan([("a", 50), ("b", 55)])) == :switch_to("b")
}

test "a lead doesn't last through a time when either provider went unheard" {
  var tuner = on_a()
  expect tuner.observe(0s, scan([("a", 50), ("b", 55)])) == :stay
  expect tuner.observe(4s, scan([each(("a"[..], 50), ("b"[..], 55))])) == :stay
  expect tuner.observe(6s, scan([("a", 50), ("b", 55)])) == :stay
  expect tuner.observe(7s, scan([("a", 50), ("b", 55)])) == :switch_to("b")
}

test "a reading counts for exactly its lifetime" {
  var tuner = Tuner.new()
  expect tuner.observe(1s, scan([("a", 50)])) == :disconnected("a")
  expect tuner.observe(6s, scan([])) == :disconnected("a")
  expect tuner.observe(6s + 1us, scan([])) == :disconnected(none)
}

expect "{TimeWentBack { now: 1s, latest: 2s }}" == "the time went back from 2s to 1s"

expect "{BadTuning { route: Route { from: "a", to: "b" } }}"
  == "the settings don't allow the tuning from a to b"

test "a time that goes back is refused" {
  var tuner = leaving_a()
  expect tuner.observe(10s, scan([])) fails TimeWentBack { now: 10s, latest: 11s }
  expect tuner.connected(10s, "b") fails TimeWentBack { .. }
  expect tuner.lost(10s) fails TimeWentBack { .. }
  expect tuner.cancel(10s) fails TimeWentBack { .. }
  expect tuner.observe(11s, scan([])) == :switching("b", 11s)
}

// Gives the same readings for a while, completes each switch, and returns the providers visited.
fn follow(edit tuner: Tuner, start: Duration, readings: [(Str, Int)]) -> Text {
  var visited = ""
  for tick in 0..100 {
    now = start + tick * 2s
    :switch_to(rival) = tuner.observe(now, scan(readings)) else continue
    _ = tuner.connected(now, rival)
    visited += rival
  }

  visited
}

// A device that keeps dropping out on a circular route learns a negative margin for each leg. The
// window is too short for the switches to be judged, so that tuning can't break the ring.
fn on_a_ring() -> Tuner {
  var tuner = on_a(Settings { margin: 1, margin_step: 3, judging_window: 1s })
  for (now, from, to) in [(10s, "a", "b"), (20s, "b", "c"), (30s, "c", "a")] {
    expect tuner.observe(now, scan([(to, 0)])) == :stay
    tuner.lost(now)
    expect ruling(edit tuner, now, to) == "{from}>{to} late"
    expect tuner.tuning(from, to).margin == -2
  }

  tuner
}

test "steady readings don't send the device around a ring forever" {
  var tuner = on_a_ring()
  expect follow(edit tuner, 1h, [("a", 50), ("b", 49), ("c", 48)]) == "bca"
  expect follow(edit tuner, 2h, [("a", 50), ("b", 49), ("c", 48)]) == ""

  // Once a reading changes, the margins apply again, for one more round.
  expect follow(edit tuner, 3h, [("a", 49), ("b", 49), ("c", 48)]) == "bca"
}

test "equal readings send the device around a ring only once" {
  var tuner = on_a_ring()
  expect follow(edit tuner, 1h, [("a", 50), ("b", 50), ("c", 50)]) == "bca"
}

test "a reading that's replaced in the same call doesn't reopen a ring" {
  var tuner = on_a_ring()
  expect follow(edit tuner, 1h, [("a", 7), ("b", 7), ("a", 50), ("b", 49), ("c", 48)]) == "bca"
}

test "a dropout doesn't reopen a ring if the readings are the same afterward" {
  var tuner = on_a_ring()
  expect follow(edit tuner, 1h, [("a", 50), ("b", 49), ("c", 48)]) == "bca"
  tuner.lost(2h)
  expect ruling(edit tuner, 2h, "a") == "nobody"
  expect follow(edit tuner, 2h, [("a", 50), ("b", 49), ("c", 48)]) == ""
}

test "a reset doesn't reopen a ring" {
  var tuner = on_a_ring()
  expect follow(edit tuner, 1h, [("a", 50), ("b", 49), ("c", 48)]) == "bca"
  (from, to) = each(("a", "c"), ("b", "a"), ("b", "c"), ("c", "a"))
  _ = tuner.reset(from, to)
  expect follow(edit tuner, 2h, [("a", 50), ("b", 49), ("c", 48)]) == ""
}

test "a ring isn't reopened by a provider outside it, or by a dropout during each switch" {
  var tuner = on_a_ring(), visited = ""
  drops_out = each(false, true)
  for tick in 0..100 {
    now = 1h + tick * 2s
    advice = tuner.observe(now, scan([("a", 50), ("b", 49), ("c", 48), ("d", tick % 7)]))
    :switch_to(rival) = advice else continue
    if drops_out { tuner.lost(now) }
    _ = tuner.connected(now, rival)
    visited += rival
  }

  expect visited == "bca"
}

test "a ring isn't reopened by a provider outside it that reads highest" {
  var tuner = on_a(), visited = ""
  tuner.restore(Map.of([("a", "b"), ("b", "c"), ("c", "a")], ((from, to)) => {
    (Route { from, to }, Tuning { margin: 0, wait: 0s })
  }))

  for tick in 1..=100 {
    now = tick * 10s
    advice = tuner.observe(now, scan([("a", 50), ("b", 50), ("c", 50), ("d", 51 + tick % 2)]))
    :switch_to(rival) = advice else continue
    expect ruling(edit tuner, now, rival) == "nobody"
    visited += rival
  }

  expect visited == "bca"
}

test "a provider that was left for no better isn't taken to be in range" {
  var tuner = on_a_ring()
  expect follow(edit tuner, 1h, [("a", 50), ("b", 49), ("c", 48)]) == "bca"
  tuner.lost(2h)
  expect ruling(edit tuner, 2h, "b") == "nobody"
}

test "a provider that always reads the same until it vanishes is left in time, on every lap" {
  var tuner = on_a(), laps_with_dropouts = List<Int>()
  for lap in 0..20 {
    for second in 0..60 {
      now = lap * 1m + second * 1s
      var readings: List<(Str, Int)> = [("b", if 10 <= second < 40 { 49 } else { 30 })]
      if not (20 <= second < 35) {
        readings.push(("a", 50))
      } else if tuner.provider() == "a" {
        tuner.lost(now)
        laps_with_dropouts.push(lap)
      }

      if tuner.observe(now, scan(readings)) is :switch_to(next) | :disconnected(some(next)) {
        _ = tuner.connected(now, next)
      }
    }
  }

  // It takes four steps for the margin to fall from 3 to -1.
  expect laps_with_dropouts == [0, 1, 2, 3]
}

// Returns a tuner that began a switch from a, at 50, to b, at 49, at 1s.
fn leaving_a_for_no_better() -> Tuner {
  var tuner = on_a(Settings { wait: 0s, wait_step: 0s })
  tuner.restore(Map.of_pairs([
    (Route { from: "a", to: "b" }, Tuning { margin: -3, wait: 0s }),
    (Route { from: "b", to: "a" }, Tuning { margin: 5, wait: 0s }),
  ]))
  expect tuner.observe(1s, scan([("a", 50), ("b", 49)])) == :switch_to("b")
  tuner
}

test "a switch to no better is advised again if it wasn't made" {
  var tuner = leaving_a_for_no_better()
  if each(true, false) {
    tuner.cancel(2s)
  } else {
    expect ruling(edit tuner, 2s, "a") == "a>b early"
  }

  expect follow(edit tuner, 1m, [("a", 50), ("b", 49)]) == "b"
}

test "it's no ring if a dropout or the caller brought the device back" {
  var tuner = leaving_a_for_no_better()
  expect ruling(edit tuner, 2s, "b") == "nobody"
  if each(true, false) { tuner.lost(1m) }
  (put_on, visited) = each(("a", "b"), ("c", "ab"))
  expect ruling(edit tuner, 1h, put_on) == "nobody"
  expect follow(edit tuner, 2h, [("a", 50), ("b", 49), ("c", 10)]) == visited
}

test "it's no ring if a reading changed along the way" {
  var tuner = leaving_a_for_no_better()
  expect ruling(edit tuner, 2s, "b") == "nobody"
  expect follow(edit tuner, 1h, [("b", 49), ("c", 60)]) == "c"
  expect follow(edit tuner, 2h, [("a", 50), ("b", 49), ("c", 10)]) == "ab"
}

test "a failing switch is retried until the margin passes the lead, or else once for each pause" {
  (lead, retry_pause, expected) =
    each((5, 60s, 3), (11, 60s, 9), (12, 60s, 10), (12, 10s, 14), (12, 0s, 50))
  var tuner = on_a(Settings { wait: 0s, wait_step: 0s, retry_pause }), attempts = 0
  for tick in 0..50 {
    if tuner.observe(tick * 1s, scan([("a", 50), ("b", 50 + lead)])) == :stay { continue }
    expect ruling(edit tuner, tick * 1s, "a") == "a>b early"
    attempts += 1
  }

  expect attempts == expected
}

test "a provider that reads well but refuses the device is soon tried only once a minute" {
  var tuner = on_a(), attempts = 0
  for second in 1..=3600 {
    _ = tuner.connected(second * 1s, "a")
    if tuner.observe(second * 1s, scan([("a", 50), ("b", 70)])) == :switch_to("b") { attempts += 1 }
  }

  // The tenth try is at max_margin, at 35s. Then there's one every 65s.
  expect attempts == 64
}

test "a provider that drops the device back on a isn't tried all day by way of b" {
  var tuner = on_a(), attempts = 0
  for second in 1..=3600 {
    now = second * 1s
    :switch_to(rival) = tuner.observe(now, scan([("a", 50), ("b", 70), ("c", 90)])) else continue
    if rival == "c" {
      attempts += 1
      tuner.lost(now)
    }

    _ = tuner.connected(now, if rival == "c" { "a" } else { "b" })
  }

  // The route from b to c soon reaches max_margin, and is then tried once for each pause.
  expect attempts == 66 and tuner.tuning("b", "c").margin == 12
  expect tuner.tuning("a", "b") == Tuning { margin: 3, wait: 1s }
}

test "a switch that ends in an outage isn't retried on the same lead, however long that lasts" {
  outage = each(5s, 5001ms, 8s)
  completes = each(false, true)
  var tuner = on_a(Settings { wait: 0s, wait_step: 0s }), attempts = 0
  for tick in 0..50 {
    now = tick * 10s
    if tuner.observe(now, scan([("a", 50), ("b", 53)])) == :stay { continue }
    if completes { expect ruling(edit tuner, now, "b") == "nobody" }
    tuner.lost(now + 1s)
    _ = tuner.connected(now + 1s + outage, "a")
    attempts += 1
  }

  expect attempts == 1
}

test "power cuts teach nothing if the rival was too far behind for any margin to help" {
  var tuner = on_a()
  for day in 1..=9 {
    now = day * 24h
    expect tuner.observe(now, scan([("a", 50), ("b", 10)])) == :stay
    tuner.lost(now)
    expect ruling(edit tuner, now + 1s, "b") == "nobody"
    expect follow(edit tuner, now + 1h, [("a", 50), ("b", 10)]) == "a"
  }

  expect tuner.learned().is_empty()
}

test "a dropout is late only if the rival led by min_margin, and the outage was short" {
  (theirs, back_at, is_late) = each((44, 6s, true), (43, 6s, false), (44, 6001ms, false))
  var tuner = on_a()
  expect tuner.observe(1s, scan([("a", 50), ("b", theirs)])) == :stay
  tuner.lost(1s)
  expect ruling(edit tuner, back_at, "b") == if is_late { "a>b late" } else { "nobody" }
  expect tuner.tuning("a", "b")
    == if is_late { Tuning { margin: 2, wait: 750ms } } else { Tuning { margin: 3, wait: 1s } }
}

test "only the latest readings before a dropout say how far behind the rival was" {
  (earlier, latest, expected) = each((50, 10, "nobody"), (10, 50, "a>b late"))
  var tuner = on_a()
  expect tuner.observe(1s, scan([("a", 50), ("b", earlier)])) == :stay
  expect tuner.observe(2s, scan([("b", latest)])) == :stay
  tuner.lost(2s)
  expect tuner.observe(3s, scan([("b", earlier)])) == :disconnected("b")
  expect ruling(edit tuner, 3s, "b") == expected
}

test "a rival's lead matters even if the lost provider's reading has expired" {
  lost_at = each(6s, 7s)
  var tuner = on_a()
  expect tuner.observe(1s, scan([("a", 50), ("b", 10)])) == :stay
  expect tuner.observe(6s, scan([("b", 10)])) == :stay
  tuner.lost(lost_at)
  expect ruling(edit tuner, 8s, "b") == "nobody"
}

test "a reading that ended with one dropout isn't live at the next" {
  var tuner = on_a()
  expect tuner.observe(1s, scan([("a", 50), ("b", 10)])) == :stay
  tuner.lost(1s)
  expect ruling(edit tuner, 2s, "a") == "nobody"
  tuner.lost(3s)
  expect ruling(edit tuner, 4s, "b") == "a>b late"
}

test "a rival's lead doesn't matter if the dropout came during a switch to it" {
  var tuner = on_a()
  expect tuner.observe(1s, scan([("a", 50), ("b", 53)])) == :stay
  expect tuner.observe(2s, scan([("a", 50), ("b", 53)])) == :switch_to("b")
  expect tuner.observe(3s, scan([("a", 50), ("b", 10)])) == :switching("b", 2s)
  tuner.lost(3s)
  expect ruling(edit tuner, 4s, "b") == "a>b late"
}

test "a dropout is judged on readings at opposite ends of the range" {
  (low, high) = (Int.min_value(), Int.max_value())
  (ours, theirs, expected) = each((high, low, "nobody"), (low, high, "a>b late"))
  var tuner = on_a()
  expect tuner.observe(1s, scan([("a", ours), ("b", theirs)])) == :stay
  tuner.lost(1s)
  expect ruling(edit tuner, 2s, "b") == expected
}

test "what one tuner has learned can be given to another" {
  var first = leaving_a(), second = on_a()
  expect ruling(edit first, 12s, "a") == "a>b early"
  second.restore(first.learned())
  expect second.tuning("a", "b") == Tuning { margin: 4, wait: 1250ms }
  second.restore(Map())
  expect second.tuning("a", "b") == Tuning { margin: 3, wait: 1s }
}

test "a restored tuning has to keep to the settings" {
  var tuner = on_a()
  route = Route { from: "a", to: "b" }
  (margin, wait) = each((13, 1s), (-2, 1s), (3, 5s), (3, -1s), (Int.min_value(), 1s))
  expect tuner.restore(Map.of_pairs([(route, Tuning { margin, wait })])) fails BadTuning { route }
  expect tuner.learned().is_empty()
}

test "a lead under the old margin doesn't count toward a restored one" {
  var tuner = on_a()
  expect tuner.observe(0s, scan([("a", 50), ("b", 53)])) == :stay
  tuner.restore(Map.of_pairs([(Route { from: "a", to: "b" }, Tuning { margin: 9, wait: 1s })]))
  expect tuner.observe(1s, scan([("a", 50), ("b", 59)])) == :stay
  expect tuner.observe(2s, scan([("a", 50), ("b", 59)])) == :switch_to("b")
}
