const out = Route { from: "a", to: "b" }
const back = Route { from: "b", to: "a" }

expect Tunings.new(Settings { margin: 0 }) fails :min_margin_sum

test "raising a route stops at the limits, and leaves the way back alone" {
  var tunings = Tunings.new(Settings {})
  tunings.raise(out)
  expect tunings.get(out) == Tuning { margin: 4, wait: 1250ms }
  for _ in 0..20 { tunings.raise(out) }
  expect tunings.get(out) == Tuning { margin: 12, wait: 4s }
  expect tunings.get(back) == Tuning { margin: 3, wait: 1s }
}

test "lowering a route raises the way back only when the sum needs it" {
  var tunings = Tunings.new(Settings {})
  for _ in 0..4 { tunings.lower(out) }
  expect tunings.get(out) == Tuning { margin: -1, wait: 0s }
  expect tunings.get(back) == Tuning { margin: 3, wait: 1s }
  for _ in 0..20 { tunings.lower(out) }
  expect tunings.get(out) == Tuning { margin: -6, wait: 0s }
  expect tunings.get(back) == Tuning { margin: 8, wait: 1s }
}

test "a margin stops falling when the way back can rise no further" {
  var tunings = Tunings.new(Settings { max_margin: 4 })
  for _ in 0..20 { tunings.lower(out) }
  expect tunings.get(out).margin == -2 and tunings.get(back).margin == 4
}

test "the widest limits and steps don't overflow" {
  most = Int.max_value()
  var tunings =
    Tunings.new(Settings { min_margin: Int.min_value(), max_margin: most, margin_step: most })

  for _ in 0..3 { tunings.raise(out) }
  expect tunings.get(out).margin == most
  for _ in 0..3 { tunings.lower(out) }
  expect tunings.get(out).margin == 2 - most and tunings.get(back).margin == most
}
