// What the readings show, for the other laws. This shares no rule with the tuner, so that one slip
// can't change both.

import /handover { Route, Tuner }

// Returns the reading if it would still be live at this time. leads.stet proves that each quality
// and its time are those that were passed in.
pub fn live_quality(tuner: Tuner, provider: Text, now: Duration) -> Int? {
  signal = try tuner.signals.heard.get(provider)
  if signal.heard_at >= now - tuner.settings().reading_lifetime { signal.quality } else { none }
}

// Whether the winner reads higher, or reads the same and sorts first.
pub fn ranks_above(tuner: Tuner, winner: Text, loser: Text) -> Bool {
  (some(high), some(low)) = (tuner.quality(winner), tuner.quality(loser)) else return false
  high > low or (high == low and winner < loser)
}

// Whether the device has left the route's start behind, on its way to the next provider.
pub fn is_passing(tuner: Tuner, route: Route, next: Text, now: Duration) -> Bool {
  shows_passing(
    live_quality(tuner, route.from, now),
    live_quality(tuner, route.to, now),
    live_quality(tuner, next, now),
  )
}

// Each of these is a provider's live reading, if it has one.
pub fn shows_passing(behind: Int?, here: Int?, ahead: Int?) -> Bool {
  is_above(here, behind) and is_above(ahead, behind)
}

fn is_above(reading: Int?, other: Int?) -> Bool {
  reading is some(quality) and not (other is some(limit) and quality <= limit)
}
