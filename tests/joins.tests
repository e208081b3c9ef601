// Which provider `:disconnected` names after joins have failed.

import handover { Reading, Settings, TimeWentBack, Tuner }

import ./helpers { next_switch, on_a, ruling, scan }

const three = scan([("b", 70), ("c", 60), ("d", 50)])

fn lost_at_1s() -> Tuner {
  var tuner = on_a()
  tuner.lost(1s)
  tuner
}

// Returns a tuner that failed to join b at 2s, when it read 70.
fn failed_to_join_b() -> Tuner {
  var tuner = lost_at_1s()
  expect tuner.observe(2s, three) == :disconnected("b")
  tuner.lost(2s)
  tuner
}

// Scans every second from 2s, reports so many losses after each, and returns the first five names.
fn five_names(take tuner: Tuner, readings: [Reading], losses: Int) -> Text {
  var names = ""
  for second in 2..7 {
    if tuner.observe(second * 1s, readings) is :disconnected(some(name)) { names += name }
    for _ in 0..losses { tuner.lost(second * 1s) }
  }

  names
}

test "providers are named in turn while joins fail, even before the first connection" {
  tuner = if each(false, true) { lost_at_1s() } else { Tuner.new() }
  (losses, expected) = each((1, "bcdbc"), (2, "bcdbc"), (0, "bbbbb"))
  expect five_names(tuner, three, losses) == expected
}

test "providers that tie take their turns by name" {
  expect five_names(lost_at_1s(), scan([("d", 60), ("b", 60), ("c", 60)]), losses: 1) == "bcdbc"
}

test "an unusable provider gets its turn too" {
  var tuner = on_a(Settings { usable_quality: 30 })
  tuner.lost(1s)
  expect five_names(tuner, scan([("b", 70), ("c", 10)]), losses: 1) == "bcbcb"
}

test "a provider that accepts the device and then drops it is named every time" {
  var tuner = lost_at_1s()
  for now in [2s, 4s, 6s] {
    expect tuner.observe(now, scan([("b", 70), ("c", 60)])) == :disconnected("b")
    expect ruling(edit tuner, now, "b") == "nobody"
    tuner.lost(now + 1s)
  }
}

test "a provider is passed over while it reads no higher, until the device connects" {
  var tuner = failed_to_join_b()
  for (now, b, expected) in [(3s, 70, "c"), (4s, 71, "b"), (5s, 69, "c")] {
    expect tuner.observe(now, scan([("b", b), ("c", 60)])) == :disconnected(expected)
  }

  _ = tuner.connected(5s, "c")
  tuner.lost(6s)
  expect tuner.observe(7s, scan([("b", 69), ("c", 60)])) == :disconnected("b")
}

test "a second failure goes by the reading that it was named on" {
  var tuner = failed_to_join_b()
  for (now, b, expected) in [(3s, 75, "b"), (4s, 75, "c"), (5s, 76, "b")] {
    expect tuner.observe(now, scan([("b", b)])) == :disconnected(expected)
    tuner.lost(now)
  }
}

test "a join can fail after the reading that it was named on has expired" {
  var tuner = lost_at_1s()
  expect tuner.observe(2s, three) == :disconnected("b")
  tuner.lost(1m)
  expect tuner.observe(1m, three) == :disconnected("c")
}

test "a failed join outlasts a cancel, a restore, a reset, a refused call and an expired reading" {
  var tuner = failed_to_join_b()
  tuner.cancel(2s)
  tuner.restore(Map())
  _ = tuner.reset("a", "b")
  expect tuner.connected(1s, "b") fails TimeWentBack { .. }
  expect tuner.observe(1m, scan([("d", 50)])) == :disconnected("d")
  expect tuner.observe(1m, three) == :disconnected("c")
}

test "a scan that hears nothing forgets failed joins, and a loss after it means nothing" {
  var tuner = failed_to_join_b()
  expect tuner.observe(3s, three) == :disconnected("c")
  expect tuner.observe(1m, []) == :disconnected(none)
  tuner.lost(1m)
  expect tuner.observe(1m, scan([("c", 60), ("d", 50)])) == :disconnected("c")
  expect tuner.observe(1m, three) == :disconnected("b")
}

// This shows where rule 12 in NOTES.md stops.
test "slow joins take turns if a scan's readings are passed together, and not if they're split" {
  is_split = each(false, true)
  var tuner = failed_to_join_b()
  if is_split { expect tuner.observe(10s, three[..1]) == :disconnected("b") }
  expect tuner.observe(10s, three) == :disconnected(if is_split { "b" } else { "c" })
}

test "a repeated loss means nothing if the device has connected since the last name" {
  var tuner = lost_at_1s()
  expect tuner.observe(2s, three) == :disconnected("b")
  _ = tuner.connected(2s, "c")
  if each(false, true) { expect next_switch(edit tuner, 2s, three) == "b at 3s" }
  for _ in 0..2 { tuner.lost(3s) }
  expect tuner.observe(4s, three) == :disconnected("b")
}

test "a failed join gets no verdict, and doesn't restart the outage" {
  (back_at, expected) = each((6s, "a>c late"), (6s + 1us, "nobody"))
  var tuner = on_a()
  expect tuner.observe(1s, three) == :stay
  tuner.lost(1s)
  expect tuner.observe(2s, three) == :disconnected("b")
  tuner.lost(5s)
  expect tuner.observe(5s, three) == :disconnected("c")
  expect ruling(edit tuner, back_at, "c") == expected
  expect tuner.tuning("a", "b").margin == 3
}

test "each round of failed joins tries every provider, whatever they read" (qualities: List<Int>) {
  readings =
    List.filled_by(qualities.size, at => Reading { provider: "p{at}", quality: qualities[at] })
  var tuner = lost_at_1s()
  for _ in 0..2 {
    var tried = Set<Text>()
    for _ in readings {
      if tuner.observe(1s, readings) is :disconnected(some(name)) { tried.add(name) }
      tuner.lost(1s)
    }

    expect tried.size == readings.size
  }
}
