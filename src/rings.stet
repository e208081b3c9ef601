// Keeps the device out of rings. Margins of zero or less could send it around three providers
// forever, even though each pair's margins add up to more than zero. So a provider that has been
// left for one that read no higher isn't left that way again, until something reopens the ring.

import ./signals { Signals }
import ./tunings { Route }

// Both fields go back to the last sign that the device wasn't in a ring.
pub type Rings {
  // The providers that the device has left for one that read no higher.
  pub readonly left_downhill: Set<Text>,

  // The readings of both ends of each advised switch. If one changes, the device isn't in a ring.
  pub readonly trail: Map<Text, Int>,
}

pub fn Rings.new() -> Rings { Rings { left_downhill: Set(), trail: Map() } }

// Whether the device mustn't leave a provider that reads `ours` for one that reads `theirs`.
pub fn Rings.holds_back(self, current: Str, ours: Int, theirs: Int) -> Bool {
  theirs <= ours and @left_downhill.has(current)
}

pub fn Rings.note_readings(edit self, signals: Signals) {
  claim @has_traced(none, signals, old self)

  has_changed = signals.heard.any((provider, signal) => {
    @trail.get(provider) is some(was) and was != signal.quality
  })

  if has_changed { @reopen() }
}

pub fn Rings.note_advised(edit self, route: Route, signals: Signals) {
  if signals.quality(route.from) is some(ours) { @trail[route.from] = ours }
  if signals.quality(route.to) is some(theirs) { @trail[route.to] = theirs }
}

// The trail won't have this switch if a reading changed while it was in progress.
pub fn Rings.note_completed(edit self, route: Route) {
  ours = @trail.get(route.from) else return
  theirs = @trail.get(route.to) else return
  if theirs <= ours { @left_downhill.add(route.from) }
}

pub fn Rings.reopen(edit self) {
  @trail.clear()
  @left_downhill.clear()
}

// Whether the trail gained just the ends of the advised switch, and was forgotten first just if a
// reading on it changed.
pub spec fn Rings.has_traced(self, advised: Route?, signals: Signals, before: Rings) -> Bool {
  is_kept = not before.is_contradicted_by(signals)
  every provider: Text {
    was: Int? = if is_kept { before.trail.get(provider) } else { none }
    is_an_end = provider == advised?.from or provider == advised?.to
    @trail.get(provider) == (if is_an_end { signals.quality(provider) } else { was })
      and @left_downhill.has(provider) == (is_kept and before.left_downhill.has(provider))
  }
}

pub spec fn Rings.is_contradicted_by(self, signals: Signals) -> Bool {
  any provider, signal in signals.heard {
    @trail.get(provider) is some(was) and was != signal.quality
  }
}

pub proof fn same_readings_contradict_alike(one: Signals, other: Signals, rings: Rings) {
  require one.has_same_readings(other)

  claim rings.is_contradicted_by(one) == rings.is_contradicted_by(other)
}
