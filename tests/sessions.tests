// Runs long random sessions through the public interface, beside the slow model.

import handover { Blame, Reading, Route, Settings, Tuner, Verdict }
import random

import ./model { Model }

const names: List<Text> = ["a", "b", "c", "d"]

type Session {
  tuner: Tuner,
  model: Model,
  verdicts: Set<Verdict> = Set(),

  // The routes whose latest switch hasn't been blamed.
  unblamed: Set<Route> = Set(),
}

fn Session.observe(edit self, now: Duration, readings: [Reading]) {
  expect @tuner.observe(now, readings) == @model.observe(now, readings)
  if @tuner.switch_in_progress() is some(route) { @unblamed.add(route) }
}

fn Session.connected(edit self, now: Duration, provider: Text) {
  was_lost = @tuner.provider() is none
  adjustment = @tuner.connected(now, provider)
  expect adjustment == @model.connected(now, provider)

  Blame { route, verdict, .. } = adjustment?.blame else return
  @verdicts.add(verdict)
  if verdict == :late {
    expect was_lost and route.to == provider
  } else {
    expect @unblamed.has(route)
    @unblamed.swap_remove(route)
  }
}

fn Session.lost(edit self, now: Duration) {
  @tuner.lost(now)
  @model.lost(now)
}

fn Session.cancel(edit self, now: Duration) {
  @tuner.cancel(now)
  @model.cancel(now)
}

fn Session.expect_same_state(self, now: Duration) {
  expect @tuner.provider() == @model.provider
  expect @tuner.switch_in_progress() == @model.switch_in_progress()
  for name in names { expect @tuner.quality(name) == @model.quality(now, name) }
}

fn Session.expect_same_tunings(self) {
  for from in names {
    for to in names { expect @tuner.tuning(from, to) == @model.tuning(from, to) }
  }
}

// Returns the verdicts that were reached.
fn run_session(seed: Int, settings: Settings) -> Set<Verdict> {
  var session = Session { tuner: Tuner.new(settings), model: Model.new(settings) }
  var rng = random.new(seed), now = 0s, world = Map<Text, Int>()
  for _ in 0..400 {
    now += if rng.chance(0.03) { 5s } else { rng.below(4) * 250ms }
    intended = session.model.switch_in_progress()?.to
    if rng.chance(if intended is not none or session.model.provider is none { 0.5 } else { 0.02 }) {
      provider = if intended is some(to) and rng.chance(0.8) { to } else { names[rng.below(4)] }
      session.connected(now, provider)
    } else if rng.chance(0.04) {
      session.lost(now)
    } else if rng.chance(0.03) {
      session.cancel(now)
    } else {
      session.observe(now, scan(edit world, edit rng))
    }

    session.expect_same_state(now)
  }

  session.expect_same_tunings()
  session.verdicts
}

// Reads some of the providers, most of which haven't changed.
fn scan(edit world: Map<Text, Int>, edit rng: random.Rng) -> List<Reading> {
  names.filter(_ => rng.chance(0.6)).map(provider => {
    if not world.has(provider) or not rng.chance(0.7) { world[provider] = rng.below(10) }
    Reading { provider, quality: world[provider] }
  })
}

const variants: List<Settings> = [
  Settings {},
  Settings { margin: 1, margin_step: 2, min_margin_sum: 1, max_margin: 3 },
  Settings { margin: 1, wait: 0s, reading_lifetime: 750ms, judging_window: 1s },
]

test "advice, verdicts and tunings match the model, and no switch is blamed twice" {
  settings = variants[each(0..3)]
  var verdicts = Set<Verdict>()
  for seed in 0..150 { verdicts.add_all(run_session(seed, settings)) }
  expect verdicts == Set.of(Verdict.all)
}
