// Runs long random sessions through the public interface, beside a slow model that keeps a history.

import handover { Advice, Reading, Route, Settings, Tuner, Verdict }
import random

const names: List<Text> = ["a", "b", "c", "d"]

data Heard { quality: Int, at: Duration }

// What was known after one call of `observe`.
data Frame { now: Duration, heard: Map<Text, Heard>, leaders: List<Text> }

data Advised { route: Route, at: Duration, is_blamed: Bool = false }

data Model {
  settings: Settings,
  heard: Map<Text, Heard> = Map(),
  provider: Text? = none,
  is_switching: Bool = false,
  advised: List<Advised> = [],
  left_for_no_better: Set<Text> = Set(),

  // These go back to when the device last settled.
  frames: List<Frame> = [],
}

// The tuner is only asked for its margins and waiting times.
fn Model.observe(edit self, now: Duration, readings: [Reading], tuner: Tuner) -> Advice {
  for reading in readings {
    if @heard.get(reading.provider)?.quality != reading.quality {
      @left_for_no_better.swap_remove(reading.provider)
    }

    @heard[reading.provider] = Heard { quality: reading.quality, at: now }
  }

  fresh = @heard.filter((_, heard) => now - heard.at <= @settings.reading_lifetime)
  best_first = fresh.keys().sorted_by(name => (-fresh[name].quality, name[..]))
  current = @provider else return :disconnected(best_first.first())
  if @is_switching and @advised.last() is some(last) { return :switching(last.route.to, last.at) }

  leaders = best_first.filter(rival => {
    if rival == current or not fresh.has(current) { return false }
    lead = fresh[rival].quality - fresh[current].quality
    lead >= tuner.tuning(current, rival).margin
      and (lead > 0 or not @left_for_no_better.has(current))
  })

  @frames.push(Frame { now, heard: fresh, leaders })
  for rival in leaders {
    shown_until = min(fresh[rival].at, fresh[current].at)
    wait = tuner.tuning(current, rival).wait
    if wait > 0s and shown_until - @lead_start(rival, current) < wait { continue }
    if fresh[rival].quality <= fresh[current].quality { @left_for_no_better.add(current) }
    @advised.push(Advised { route: Route { from: current, to: rival }, at: now })
    @is_switching = true
    return :switch_to(rival)
  }

  :stay
}

// Looks back through the frames for as long as the rival led, and both readings held good.
fn Model.lead_start(self, rival: Str, current: Str) -> Duration {
  var start = @frames[@frames.size - 1].now
  for frame in reverse @frames {
    if not frame.leaders.any(leader => leader == rival) { break }
    oldest = min(frame.heard[rival].at, frame.heard[current].at)
    if start - oldest > @settings.reading_lifetime { break }
    start = frame.now
  }

  start
}

fn Model.settle(edit self, provider: Str) {
  if @provider != provider or @is_switching { @frames.clear() }
  @provider = provider
  @is_switching = false
}

// Returns the verdicts that were reached.
fn run_session(seed: Int, settings: Settings) -> Set<Verdict> {
  var rng = random.new(seed), tuner = Tuner.new(settings), model = Model { settings }
  var now = 0s, verdicts = Set<Verdict>()
  for _ in 0..400 {
    now += if rng.chance(0.03) { 5s } else { rng.below(4) * 250ms }
    if rng.chance(if model.is_switching or model.provider is none { 0.5 } else { 0.02 }) {
      intended = tuner.switch_in_progress()?.to
      provider = if intended is some(to) and rng.chance(0.8) { to } else { names[rng.below(4)] }
      adjustment = tuner.connected(now, provider)
      if adjustment?.blame is some(blame) {
        verdicts.add(blame.verdict)
        if blame.verdict == :late {
          expect model.provider is none and blame.route.to == provider
        } else {
          // It's a switch that was advised, and that hasn't been blamed before.
          at = model.advised.find_last_where(each => each.route == blame.route)
            else panic("a switch that was never advised was blamed")
          expect not model.advised[at].is_blamed
          model.advised[at].is_blamed = true
        }
      }

      model.settle(provider)
    } else if rng.chance(0.04) {
      tuner.lost(now)
      if model.provider is some(lost) { model.heard.swap_remove(lost) }
      model.provider = none
      model.is_switching = false
    } else if rng.chance(0.03) {
      tuner.cancel(now)
      if model.provider is some(current) { model.settle(current) }
    } else {
      readings = names.filter(_ => rng.chance(0.6)).map(provider => {
        steady = model.heard.get(provider)?.quality
        quality = if steady is some(same) and rng.chance(0.7) { same } else { rng.below(10) }
        Reading { provider, quality }
      })

      expected = model.observe(now, readings, tuner)
      expect tuner.observe(now, readings) == expected
    }

    expect tuner.provider() == model.provider
    expect (tuner.switch_in_progress() is not none) == model.is_switching
  }

  verdicts
}

const variants: List<Settings> = [
  Settings {},
  Settings { margin: 1, margin_step: 2, min_margin_sum: 1, max_margin: 3 },
  Settings { margin: 1, wait: 0s, reading_lifetime: 750ms, judging_window: 1s },
]

test "the advice matches the model, and no switch is blamed twice" {
  settings = variants[each(0..3)]
  var verdicts = Set<Verdict>()
  for seed in 0..150 { verdicts.add_all(run_session(seed, settings)) }
  expect verdicts == Set.of(Verdict.all)
}
