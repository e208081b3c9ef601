// Runs long random sessions through the public interface, beside the slow model.

import handover {
  Adjustment, Blame, Reading, Route, Settings, TimeWentBack, Tuner, Tuning, Verdict,
}
import random

import ./model { Model }

const names: List<Text> = ["a", "b", "c", "d"]

type Session {
  tuner: Tuner,
  model: Model,
  verdicts: Set<Verdict> = Set(),

  // The routes whose latest switch hasn't been blamed.
  unblamed: Set<Route> = Set(),

  // Where the device has set out for since it last connected, even if it then dropped out.
  heading_for: Text? = none,
}

fn Session.new(settings: Settings) -> Session {
  Session { tuner: Tuner.new(settings), model: Model.new(settings) }
}

fn Session.observe(edit self, now: Duration, readings: [Reading]) {
  expect @tuner.observe(now, readings) == @model.observe(now, readings)
  if @tuner.switch_in_progress() is some(route) {
    @unblamed.add(route)
    @heading_for = route.to
  }
}

fn Session.connected(edit self, now: Duration, provider: Text) {
  was_lost = @tuner.provider() is none
  adjustment = @tuner.connected(now, provider)
  expect adjustment == @model.connected(now, provider)

  left_for = @heading_for.take() else provider
  made = adjustment else return
  expect_true_story(made, left_for, provider, was_lost)

  Blame { route, verdict, .. } = made.blame
  @verdicts.add(verdict)
  if verdict == :late {
    expect was_lost and route.to == provider
  } else {
    expect @unblamed.has(route)
    @unblamed.swap_remove(route)
  }
}

// Whatever its wording, an explanation mustn't misplace the device or invent a dropout.
fn expect_true_story(made: Adjustment, left_for: Str, ended_on: Str, was_lost: Bool) {
  explanation = "{made}"
  story = explanation.cut(':').1 else panic("the evidence follows a colon")
  expect was_lost or not story.contains("dropped")
  expect explanation.contains("rescue") == made.blame.was_rescue
  expect story.contains("paused") == (made.pause is not none)
  if made.pause is some(length) { expect story.contains("paused for {length}") }

  words = story.words().map(word => word.trim_suffix(".").trim_suffix(","))
  for at in 1..words.size {
    if not names.any(name => name == words[at]) { continue }
    expect words[at] == if words[at - 1] == "on" { ended_on } else { left_for }
  }
}

fn Session.lost(edit self, now: Duration) {
  @tuner.lost(now)
  @model.lost(now)
}

fn Session.cancel(edit self, now: Duration) {
  if @tuner.switch_in_progress() is not none { @heading_for = none }
  @tuner.cancel(now)
  @model.cancel(now)
}

fn Session.restore(edit self, learned: Map<Route, Tuning>) {
  if @model.restore(learned) {
    @tuner.restore(learned)
  } else {
    expect @tuner.restore(learned) fails _
  }
}

fn Session.reset(edit self, from: Text, to: Text) {
  expect @tuner.reset(from, to) == @model.reset(from, to)
  is_held_up = @model.tuning(from, to).margin != @tuner.settings().margin
  expect @tuner.learned().has(Route { from, to }) == is_held_up
}

fn Session.expect_same_state(self, now: Duration) {
  expect @tuner.provider() == @model.provider
  expect @tuner.switch_in_progress() == @model.switch_in_progress()
  expect @tuner.is_rescuing() == @model.is_rescuing()
  for name in names { expect @tuner.quality(name) == @model.quality(now, name) }
}

fn Session.expect_same_tunings(self) {
  for from in names {
    for to in names { expect @tuner.tuning(from, to) == @model.tuning(from, to) }
  }
}

// Returns the verdicts that were reached.
fn run_session(seed: Int, settings: Settings) -> Set<Verdict> {
  var session = Session.new(settings), rng = random.new(seed), now = 0s, world = Map<Text, Int>()
  for _ in 0..400 {
    now += if rng.chance(0.03) { 5s } else { rng.below(4) * 250ms }
    intended = session.model.switch_in_progress()?.to
    if rng.chance(if intended is not none or session.model.provider is none { 0.5 } else { 0.02 }) {
      provider = if intended is some(to) and rng.chance(0.8) { to } else { names[rng.below(4)] }
      session.connected(now, provider)
    } else if rng.chance(0.04) {
      session.lost(now)
    } else if rng.chance(0.03) {
      session.cancel(now)
    } else {
      session.observe(now, random_scan(edit world, edit rng))
    }

    session.expect_same_state(now)
  }

  session.expect_same_tunings()
  session.verdicts
}

// Reads some of the providers, most of which haven't changed.
fn random_scan(edit world: Map<Text, Int>, edit rng: random.Rng) -> List<Reading> {
  names.filter(_ => rng.chance(0.6)).map(provider => {
    if not world.has(provider) or not rng.chance(0.7) { world[provider] = rng.below(10) }
    Reading { provider, quality: world[provider] }
  })
}

const variants: List<Settings> = [
  Settings {},
  Settings { margin: 1, margin_step: 2, min_margin_sum: 1, max_margin: 3, retry_pause: 10s },
  Settings { margin: 1, wait: 0s, reading_lifetime: 750ms, judging_window: 1s },
  Settings { usable_quality: 2, weak_quality: 5, good_quality: 8, margin: 2, rescue_margin: 2 },
]

test "advice, verdicts and tunings match the model, and no switch is blamed twice" {
  settings = variants[each(0..variants.size)]
  var verdicts = Set<Verdict>()
  for seed in 0..150 { verdicts.add_all(run_session(seed, settings)) }
  expect verdicts == Set.of(Verdict.all)
}

// Times are whole seconds and numbers are small, so that ties and exact limits are common.
fn random_settings(edit rng: random.Rng) -> Settings {
  margin = 1 + rng.below(3)
  wait = rng.below(3)
  Settings {
    margin,
    min_margin: margin - rng.below(7),
    max_margin: margin + rng.below(5),
    margin_step: rng.below(4),
    min_margin_sum: 1 + rng.below(2 * margin),
    wait: wait * 1s,
    min_wait: rng.below(wait + 1) * 1s,
    max_wait: (wait + rng.below(2)) * 1s,
    wait_step: rng.below(3) * 1s,
    reading_lifetime: (1 + rng.below(6)) * 1s,
    judging_window: (1 + rng.below(8)) * 1s,
    retry_pause: rng.below(5) * 3s,
  }
}

// Each level may be unset, or equal to the next.
fn with_random_levels(settings: Settings, edit rng: random.Rng) -> Settings {
  levels = List.filled_by(3, _ => rng.below(11)).sorted()
  Settings {
    ..settings,
    usable_quality: if rng.chance(0.6) { levels[0] } else { none },
    weak_quality: if rng.chance(0.8) { levels[1] } else { none },
    good_quality: if rng.chance(0.6) { levels[2] } else { none },
    rescue_margin: 1 + rng.below(4),
    rescue_interval: rng.below(5) * 1s,
  }
}

fn run_unruly_session(settings: Settings, edit rng: random.Rng) {
  var session = Session.new(settings), now = -1m, world = Map<Text, Int>()
  var in_range = names
  for _ in 0..300 {
    now += rng.below(2) * 1s
    name = names[rng.below(4)]
    match rng.below(22) {
      0 => session.connected(now, name)
      1..=5 => {
        expected = session.model.switch_in_progress()?.to else session.model.provider
        session.connected(now, expected else name)
      }
      6 | 7 => session.lost(now)
      8 => session.cancel(now)
      9 => {
        var learned = session.tuner.learned()
        learned.retain((_, _) => rng.chance(0.9))
        route = Route { from: name, to: names[rng.below(4)] }
        learned[route] = Tuning { margin: rng.below(9) - 3, wait: rng.below(3) * 1s }
        session.restore(learned)
        session.expect_same_tunings()
        continue
      }
      10 | 11 => {
        from = if rng.chance(0.5) { session.model.provider else name } else { name }
        session.reset(from, names[rng.below(4)])
        session.expect_same_tunings()
        continue
      }
      else => {
        if rng.chance(0.1) { in_range = names.filter(_ => rng.chance(0.7)) }
        readings = random_scan(edit world, edit rng) + random_scan(edit world, edit rng)
        session.observe(now, readings.filter(reading => in_range.has(reading.provider)))
      }
    }

    expect session.tuner.connected(now - 1us, name) fails TimeWentBack { .. }
    session.expect_same_state(now)
  }

  session.expect_same_tunings()
}

test "they match under any settings, with restores, resets, repeats and refused calls" (seed: Int) {
  var rng = random.new(seed)
  for _ in 0..5 { run_unruly_session(random_settings(edit rng), edit rng) }
}

test "they match under any levels too" (seed: Int) {
  var rng = random.new(seed)
  for _ in 0..5 {
    settings = random_settings(edit rng)
    run_unruly_session(with_random_levels(settings, edit rng), edit rng)
  }
}

type Step =
  | favor(Text)
  | connect(Text)
  | lose
  | cancel
  | let_time_pass
  | reset(from: Text, to: Text)

const steps: List<Step> = [
  :favor("a"),
  :favor("b"),
  :favor("c"),
  :connect("a"),
  :connect("b"),
  :connect("c"),
  :lose,
  :cancel,
  :let_time_pass,
]

fn try_every_run(start: Session, started_at: Duration, length: Int, choices: [Step] = steps) {
  if length == 0 { return }
  for step in choices {
    var session = copy start, now = started_at
    match step {
      :favor(best) => {
        readings =
          names[..3].map(provider => Reading { provider, quality: 9 * Int(provider == best) })
        session.observe(now, readings)
      }
      :connect(provider) => session.connected(now, provider)
      :lose => session.lost(now)
      :cancel => session.cancel(now)
      :let_time_pass => now += 6s
      :reset(from, to) => session.reset(from, to)
    }

    try_every_run(session, now, length - 1, choices)
  }
}

test "they match in every run of six steps among three providers" {
  var session = Session.new(Settings { wait: 0s })
  session.connected(0s, "a")
  try_every_run(session, 0s, 6)
}

test "they match in every run of five steps when each route starts at max_margin" {
  var session = Session.new(Settings { wait: 0s, wait_step: 0s, max_margin: 3, retry_pause: 6s })
  session.connected(0s, "a")
  try_every_run(session, 0s, 5)
}

test "they match in every run of five steps when a provider that isn't favored is weak" {
  var session =
    Session.new(Settings { weak_quality: 1, rescue_interval: each(0s, 6s), max_margin: 3 })
  session.connected(0s, "a")
  try_every_run(session, 0s, 5)
}

test "they match in every run of five steps with resets, when a to b starts at max_margin" {
  var session = Session.new(Settings { wait: 0s, wait_step: 0s, max_margin: 8 })
  session.connected(0s, "a")
  session.restore(Map.of([("a", "b", 8), ("b", "a", -6)], ((from, to, margin)) => {
    (Route { from, to }, Tuning { margin, wait: 0s })
  }))

  resets: List<Step> = [:reset("a", "b"), :reset("b", "a"), :reset("c", "b")]
  try_every_run(session, 0s, 5, steps + resets)
}
