// The latest reading of each provider, and how long each rival has led the one in use.

// Higher is better, in any unit that all the providers share.
pub data Reading { provider: Text, quality: Int }

pub data Signal { quality: Int, heard_at: Duration, leading_since: Duration? }

pub type Signals { pub readonly heard: Map<Text, Signal> }

pub fn Signals.new() -> Signals { Signals { heard: Map() } }

pub fn Signals.quality(self, provider: Str) -> Int? { @heard.get(provider)?.quality }

pub fn Signals.forget(edit self, provider: Str) { @heard.swap_remove(provider) }

pub fn Signals.forget_before(edit self, cutoff: Duration) {
  @heard.retain((_, signal) => signal.heard_at >= cutoff)
}

pub fn Signals.record(edit self, now: Duration, readings: [Reading]) {
  claim @has_stored(now, readings, old self) and @only_learned(readings, old self)

  for reading in readings {
    leading_since = @heard.get(reading.provider)?.leading_since
    @heard[reading.provider] = Signal { quality: reading.quality, heard_at: now, leading_since }
  }
}

// Starts the clock for each rival that has just taken the lead, and resets it for each that lost
// it. `is_leading` is given a provider and its quality.
pub fn Signals.time_leads(edit self, now: Duration, is_leading: fn(Str, Int) -> Bool) {
  for rival, edit signal in @heard {
    signal.leading_since = if is_leading(rival, signal.quality) {
      signal.leading_since else now
    } else {
      none
    }
  }
}

pub fn Signals.restart_lead(edit self, rival: Str) {
  if edit @heard.get(rival) is some(signal) { signal.leading_since = none }
}

pub fn Signals.restart_leads(edit self) {
  claim @has_same_readings(old self)
  claim every _, signal in @heard { signal.leading_since is none }

  for _, edit signal in @heard { signal.leading_since = none }
}

// A lead counts only up to the older of the two readings that show it. Otherwise one freak reading
// would cause a switch just by not being replaced.
pub fn Signals.led_for(self, rival: Str, current: Str) -> Duration {
  ours = @heard.get(current) else return 0s
  theirs = @heard.get(rival) else return 0s
  since = theirs.leading_since else return 0s
  max(min(ours.heard_at, theirs.heard_at) - since, 0s)
}

pub fn Signals.best(self) -> Text? { @best_where(_ => true) }

// Returns the allowed provider that reads highest. A tie goes to the name that sorts first.
pub fn Signals.best_where(self, is_allowed: fn(Str) -> Bool) -> Text? {
  var best: Reading? = none
  for provider, signal in @heard {
    invariant if best is some(top) {
      @quality(top.provider) == top.quality and is_allowed(top.provider)
    }

    invariant every other, seen in @heard {
      if not _rest.has(other) and is_allowed(other) {
        best is some(top) and not outranks(other, seen.quality, top)
      }
    }

    if best is some(other) and not outranks(provider, signal.quality, other) { continue }
    if is_allowed(provider) { best = Reading { provider, quality: signal.quality } }
  }

  best?.provider
}

fn outranks(provider: Str, quality: Int, other: Reading) -> Bool {
  quality > other.quality or (quality == other.quality and provider < other.provider)
}

// Whether the chosen provider is allowed and ranks above every other that is, or else none is.
pub spec fn Signals.is_best(self, chosen: Text?, is_allowed: fn(Str) -> Bool) -> Bool {
  winner = chosen else return every provider, _ in @heard { not is_allowed(provider) }
  is_allowed(winner) and @quality(winner) is some(best) and every provider, signal in @heard {
    if provider != winner and is_allowed(provider) {
      best > signal.quality or (best == signal.quality and winner < provider)
    }
  }
}

// The quality that one call's readings give for a provider.
pub spec fn last_reading(readings: [Reading], provider: Text) -> Int? {
  last = try readings.last()
  if last.provider == provider { return last.quality }
  last_reading(readings[..readings.size - 1], provider)
}

pub spec fn Signals.has_same_readings(self, before: Signals) -> Bool {
  every provider: Text {
    @quality(provider) == before.quality(provider)
      and @heard.get(provider)?.heard_at == before.heard.get(provider)?.heard_at
  }
}

// Whether just the readings from before the cutoff are gone, along with every lead if it restarts.
pub spec fn Signals.has_expired(self, cutoff: Duration, restarts: Bool, before: Signals) -> Bool {
  every provider: Text {
    if before.heard.get(provider) is some(was) and was.heard_at >= cutoff {
      @heard.get(provider) == if restarts { Signal { ..was, leading_since: none } } else { was }
    } else {
      not @heard.has(provider)
    }
  }
}

pub spec fn Signals.has_stored(self, now: Duration, readings: [Reading], before: Signals) -> Bool {
  every provider: Text {
    was = before.heard.get(provider)
    if last_reading(readings, provider) is some(quality) {
      @heard.get(provider) is some(signal)
        and signal.quality == quality
        and signal.heard_at == now
        and signal.leading_since == was?.leading_since
    } else {
      @heard.get(provider) == was
    }
  }
}

// Whether every quality is either one that was known before, or one of these readings.
pub spec fn Signals.only_learned(self, readings: [Reading], before: Signals) -> Bool {
  every provider, signal in @heard {
    (last_reading(readings, provider) else before.quality(provider)) == signal.quality
  }
}
