// The latest reading of each provider, and how long each rival has led the one in use.

import ./pauses { Pauses }
import ./rings { Rings }
import ./settings { Settings }
import ./tunings { Route, Tunings }

// Higher is better, in any unit that all the providers share.
pub data Reading { provider: Text, quality: Int }

pub data Signal { quality: Int, heard_at: Duration, leading_since: Duration? }

pub type Signals { pub readonly heard: Map<Text, Signal> }

pub fn Signals.new() -> Signals { Signals { heard: Map() } }

pub fn Signals.quality(self, provider: Str) -> Int? { @heard.get(provider)?.quality }

pub fn Signals.qualities(self) -> Map<Text, Int> {
  claim every provider: Text { result.get(provider) == @quality(provider) }

  var qualities = Map<Text, Int>()
  for provider, signal in @heard { qualities[provider] = signal.quality }
  qualities
}

// Returns the provider that reads highest. A tie goes to the name that sorts first.
pub fn Signals.best(self) -> Text? { @best_where(_ => true) }

pub fn Signals.forget(edit self, provider: Str) { @heard.swap_remove(provider) }

pub fn Signals.forget_before(edit self, cutoff: Duration) {
  @heard.retain((_, signal) => signal.heard_at >= cutoff)
}

pub fn Signals.record(edit self, now: Duration, readings: [Reading]) {
  claim @has_stored(now, readings, old self) and @only_learned(readings, old self)

  for reading in readings {
    leading_since = @heard.get(reading.provider)?.leading_since
    @heard[reading.provider] = Signal { quality: reading.quality, heard_at: now, leading_since }
  }
}

pub fn Signals.restart_lead(edit self, rival: Str) {
  if edit @heard.get(rival) is some(signal) { signal.leading_since = none }
}

pub fn Signals.restart_leads(edit self) {
  claim @has_same_readings(old self)
  claim every _, signal in @heard { signal.leading_since is none }

  for _, edit signal in @heard { signal.leading_since = none }
}

// Starts the clock for each rival that has just taken the lead, and resets it for each that lost
// it.
pub fn Signals.track_leads(
  edit self,
  now: Duration,
  current: Str,
  tunings: Tunings,
  pauses: Pauses,
  rings: Rings,
) {
  claim @has_same_readings(old self)
  claim every rival, signal in @heard {
    signal.leading_since == (old self).lead_start(now, rival, current, tunings, pauses, rings)
  }

  rivals = @heard.keys()
  for at, rival in rivals {
    invariant @has_same_readings(old self)
    invariant every other, signal in @heard {
      signal.leading_since
        == if rivals[..at].has(other) {
          (old self).lead_start(now, other, current, tunings, pauses, rings)
        } else {
          (old @heard).get(other)?.leading_since
        }
    }

    is_leading = @leads(rival, current, tunings, pauses, rings)
    edit signal = @heard[rival]
    signal.leading_since = if is_leading { signal.leading_since else now } else { none }
  }
}

// Returns the best of the rivals that have led for long enough.
pub fn Signals.due_rival(
  self,
  current: Str,
  tunings: Tunings,
  pauses: Pauses,
  rings: Rings,
) -> Text? {
  claim if result is some(rival) {
    @is_due(rival, current, tunings, pauses, rings)
  } else {
    every rival, _ in @heard { not @is_due(rival, current, tunings, pauses, rings) }
  }

  claim if result is some(chosen) and @quality(chosen) is some(best) {
    every rival, signal in @heard {
      if rival != chosen and @is_due(rival, current, tunings, pauses, rings) {
        best > signal.quality or (best == signal.quality and chosen < rival)
      }
    }
  }

  @best_where(rival => @is_due(rival, current, tunings, pauses, rings))
}

pub fn Signals.is_due(
  self,
  rival: Str,
  current: Str,
  tunings: Tunings,
  pauses: Pauses,
  rings: Rings,
) -> Bool {
  @leads(rival, current, tunings, pauses, rings)
    and @led_for(rival, current) >= tunings.get(Route { from: current, to: rival }).wait
}

pub fn Signals.leads(
  self,
  rival: Str,
  current: Str,
  tunings: Tunings,
  pauses: Pauses,
  rings: Rings,
) -> Bool {
  ours = @quality(current) else return false
  theirs = @quality(rival) else return false
  if tunings.settings.bars(ours, theirs) { return false }
  if rings.holds_back(current, ours, theirs) { return false }
  route = Route { from: current, to: rival }
  rival != current and i128(theirs) - ours >= tunings.get(route).margin and not pauses.has(route)
}

// A lead counts only up to the older of the two readings that show it. Otherwise one freak reading
// would cause a switch just by not being replaced.
pub fn Signals.led_for(self, rival: Str, current: Str) -> Duration {
  ours = @heard.get(current) else return 0s
  theirs = @heard.get(rival) else return 0s
  since = theirs.leading_since else return 0s
  max(min(ours.heard_at, theirs.heard_at) - since, 0s)
}

// Returns the best of the rivals that the device could be rescued to.
pub fn Signals.rescuer(self, current: Str, settings: Settings, pauses: Pauses) -> Text? {
  claim if result is some(rival) {
    @can_rescue(rival, current, settings, pauses)
  } else {
    every rival, _ in @heard { not @can_rescue(rival, current, settings, pauses) }
  }

  claim if result is some(chosen) and @quality(chosen) is some(best) {
    every rival, signal in @heard {
      if rival != chosen and @can_rescue(rival, current, settings, pauses) {
        best > signal.quality or (best == signal.quality and chosen < rival)
      }
    }
  }

  // Most scans find the provider in good health, and needn't search.
  if not settings.is_weak(try @quality(current)) { return none }
  @best_where(rival => @can_rescue(rival, current, settings, pauses))
}

pub fn Signals.can_rescue(
  self,
  rival: Str,
  current: Str,
  settings: Settings,
  pauses: Pauses,
) -> Bool {
  ours = @quality(current) else return false
  theirs = @quality(rival) else return false
  settings.is_weak(ours)
    and i128(theirs) - ours >= settings.rescue_margin
    and not settings.bars(ours, theirs)
    and not pauses.has(Route { from: current, to: rival })
}

pub fn Signals.best_where(self, is_allowed: fn(Str) -> Bool) -> Text? {
  var best: Reading? = none
  for provider, signal in @heard {
    invariant if best is some(top) {
      @quality(top.provider) == top.quality and is_allowed(top.provider)
    }

    invariant every other, seen in @heard {
      if not _rest.has(other) and is_allowed(other) {
        best is some(top) and not outranks(other, seen.quality, top)
      }
    }

    if best is some(other) and not outranks(provider, signal.quality, other) { continue }
    if is_allowed(provider) { best = Reading { provider, quality: signal.quality } }
  }

  best?.provider
}

fn outranks(provider: Str, quality: Int, other: Reading) -> Bool {
  quality > other.quality or (quality == other.quality and provider < other.provider)
}

// The quality that one call's readings give for a provider.
pub spec fn last_reading(readings: [Reading], provider: Text) -> Int? {
  last = try readings.last()
  if last.provider == provider { return last.quality }
  last_reading(readings[..readings.size - 1], provider)
}

pub spec fn Signals.has_same_readings(self, before: Signals) -> Bool {
  every provider: Text {
    @quality(provider) == before.quality(provider)
      and @heard.get(provider)?.heard_at == before.heard.get(provider)?.heard_at
  }
}

// When the rival's lead began, if it's leading now.
pub spec fn Signals.lead_start(
  self,
  now: Duration,
  rival: Str,
  current: Str,
  tunings: Tunings,
  pauses: Pauses,
  rings: Rings,
) -> Duration? {
  if @leads(rival, current, tunings, pauses, rings) {
    @heard.get(rival)?.leading_since else now
  } else {
    none
  }
}

// Whether just the readings from before the cutoff are gone, along with every lead if it restarts.
pub spec fn Signals.has_expired(self, cutoff: Duration, restarts: Bool, before: Signals) -> Bool {
  every provider: Text {
    if before.heard.get(provider) is some(was) and was.heard_at >= cutoff {
      @heard.get(provider) == if restarts { Signal { ..was, leading_since: none } } else { was }
    } else {
      not @heard.has(provider)
    }
  }
}

pub spec fn Signals.has_stored(self, now: Duration, readings: [Reading], before: Signals) -> Bool {
  every provider: Text {
    was = before.heard.get(provider)
    if last_reading(readings, provider) is some(quality) {
      @heard.get(provider) is some(signal)
        and signal.quality == quality
        and signal.heard_at == now
        and signal.leading_since == was?.leading_since
    } else {
      @heard.get(provider) == was
    }
  }
}

// Whether every quality is either one that was known before, or one of these readings.
pub spec fn Signals.only_learned(self, readings: [Reading], before: Signals) -> Bool {
  every provider, signal in @heard {
    (last_reading(readings, provider) else before.quality(provider)) == signal.quality
  }
}
