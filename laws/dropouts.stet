// What a dropout must and mustn't teach a tuner, whatever came before it. Each law returns whether
// its rule held.

import /handover { Blame, Route, Settings, Tuner }

import ./calls { settled_on }
import ./levels { is_barred }

// If a switch would be blamed after an outage of one length, it's blamed alike after any other.
pub fn no_outage_spares_a_switch(
  tuner: Tuner,
  ended_on: Text,
  one_time: Duration,
  another_time: Duration,
) -> Bool {
  require tuner.provider() is none

  claim if succeeds { result }

  blame = blame_on_connecting(tuner, one_time, ended_on) else return true
  blame.verdict == :late or blame_on_connecting(tuner, another_time, ended_on) == blame
}

fn blame_on_connecting(take tuner: Tuner, now: Duration, provider: Text) -> Blame? {
  tuner.connected(now, provider)?.blame
}

// With no switch in progress, a dropout that ends on a rival that was barred or far behind lowers
// no margin.
pub fn a_power_cut_lowers_no_margin(
  edit tuner: Tuner,
  lost_at: Duration,
  back_at: Duration,
  rival: Text,
  route: Route,
) -> Bool {
  require settled_on(tuner) is not none, is_ruled_out(tuner, rival, lost_at)

  claim if succeeds { result }

  before = tuner.tuning(route.from, route.to).margin
  tuner.lost(lost_at)
  _ = tuner.connected(back_at, rival)
  tuner.tuning(route.from, route.to).margin >= before
}

// Whether the readings that are still live now show that no margin would lead to this rival.
pub fn is_ruled_out(tuner: Tuner, rival: Text, now: Duration) -> Bool {
  tuner.provider() is some(current)
    and live_quality(tuner, rival, now) is some(theirs)
    and rules_out(live_quality(tuner, current, now), theirs, tuner.settings())
}

// Whether the rival is barred, or its lead is less than `min_margin`.
pub fn rules_out(ours: Int?, theirs: Int, settings: Settings) -> Bool {
  is_barred(ours, theirs, settings)
    or (ours is some(current) and i128(theirs) - current < settings.min_margin)
}

// leads.stet proves that each quality and its time are those that were passed in.
pub fn live_quality(tuner: Tuner, provider: Text, now: Duration) -> Int? {
  signal = try tuner.signals.heard.get(provider)
  if signal.heard_at >= now - tuner.settings().reading_lifetime { signal.quality } else { none }
}
