import ./episode { Arrival, LastReading, Stay }

fn switch_of(from: Str, to: Str, started_at: Duration) -> Switch {
  alternatives: List<Text> = ["a", "b", "c"]
  Switch {
    route: Route { from, to },
    started_at,
    alternatives: alternatives.filter(name => name != from and name != to),
  }
}

// The device came to b from a at 10s. It could hear c then, but not d.
const stay_on_b = Stay {
  provider: "b",
  arrival: Arrival { switch: switch_of("a", "b", 9s), at: 10s },
}

fn dropped(at: Duration, heard: List<Text> = ["a", "b", "c", "d"]) -> Episode {
  readings = Map.of(heard, name => (name, LastReading { quality: 50, is_live: true }))
  Episode { stay: stay_on_b, dropout: Dropout { at, readings } }
}

fn leaving(to: Str, at: Duration) -> Episode {
  Episode { stay: stay_on_b, attempt: switch_of("b", to, at) }
}

fn leaving_and_dropped(to: Str, at: Duration) -> Episode {
  Episode { ..leaving(to, at), dropout: Dropout { at, readings: Map() } }
}

fn blamed(episode: Episode, ended_on: Str, now: Duration) -> Text {
  blame = judge(episode, ended_on, now, Signals.new(), Settings {}) else return "nobody"
  "{blame.route.from}>{blame.route.to} {blame.verdict.name}"
}

test "a quick return is early, however long the way back takes" {
  expect blamed(leaving("a", 15s), "a", 60s) == "a>b early"
  expect blamed(leaving("a", 15001ms), "a", 16s) == "nobody"
  expect blamed(Episode { stay: stay_on_b }, "a", 12s) == "a>b early"
}

test "moving on quickly is misdirected, if the device could have gone straight there" {
  expect blamed(leaving("c", 12s), "c", 13s) == "a>b misdirected"
  expect blamed(leaving("d", 12s), "d", 13s) == "nobody"
  expect blamed(leaving("c", 20s), "c", 21s) == "nobody"
}

test "a switch that fails is judged by where the device ends up" {
  episode = each(leaving("c", 20s), leaving_and_dropped("c", 20s))
  expect blamed(episode, "b", 21s) == "b>c early"
  expect blamed(episode, "d", 21s) == "b>c misdirected"
}

test "a switch that fails is blamed ahead of a quick return" {
  episode = each(leaving("c", 12s), leaving_and_dropped("c", 12s))
  expect blamed(episode, "a", 13s) == "b>c misdirected"
}

test "a dropout soon after a switch is judged by where the device reconnects" {
  expect blamed(dropped(12s), "a", 13s) == "a>b early"
  expect blamed(dropped(12s), "b", 13s) == "a>b early"
  expect blamed(dropped(12s, ["b"]), "b", 13s) == "nobody"
  expect blamed(dropped(12s), "c", 13s) == "a>b misdirected"
  expect blamed(dropped(12s), "d", 13s) == "b>d late"
}

test "a dropout after a long stay is late, if the rival could be heard" {
  expect blamed(dropped(20s), "a", 21s) == "b>a late"
  expect blamed(dropped(20s, ["b"]), "a", 21s) == "nobody"
  expect blamed(dropped(20s), "b", 21s) == "nobody"
  expect blamed(leaving_and_dropped("c", 20s), "c", 21s) == "b>c late"
}

test "a dropout during a quick return blames the first switch, and not the return" {
  expect blamed(leaving_and_dropped("a", 12s), "a", 13s) == "a>b early"
}

test "a long outage rules out only a late verdict" {
  expect blamed(dropped(20s), "c", 25s) == "b>c late"
  expect blamed(dropped(20s), "c", 25001ms) == "nobody"
  expect blamed(dropped(12s), "a", 1h) == "a>b early"
}

test "the tuner isn't late when it has just been overruled" {
  overruled = Stay { provider: "b", overruled_at: 15s }
  expect blamed(Episode { ..dropped(20s), stay: overruled }, "c", 22s) == "nobody"
  expect blamed(Episode { ..dropped(21s), stay: overruled }, "c", 22s) == "b>c late"
}

test "the evidence says how the stay ended" {
  expect judge(dropped(12s), "a", 13s, Signals.new(), Settings {})?.evidence == :dropped_after(2s)
  expect judge(leaving("a", 11s), "a", 13s, Signals.new(), Settings {})?.evidence == :left_after(1s)
}
