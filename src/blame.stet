// Decides which decision, if any, is to blame for how the device came to be where it is.

import ./settings { Settings }
import ./signals { Signals }
import ./tunings { Route }

// A switch that the tuner advised. The alternatives are the other rivals that it could hear then.
pub data Switch {
  route: Route,
  started_at: Duration,
  alternatives: List<Text>,
  is_rescue: Bool = false,
}

pub data Arrival {
  switch: Switch,
  at: Duration,

  // Whether any switch has been advised since, even one that failed or was canceled.
  was_told_to_leave: Bool = false,
}

// The device's time on one provider.
pub data Stay {
  provider: Text,

  // This is none unless the device got here by a switch that the tuner advised.
  arrival: Arrival? = none,

  // When the caller last canceled a switch or made one that wasn't advised, even if that was during
  // an earlier stay.
  overruled_at: Duration? = none,

  // The provider's last reading from this stay, even if it has expired. Each call notes it before
  // dropping old readings, so it lags a scan behind, but is up to date at a dropout.
  last_quality: Int? = none,
}

// A lost connection, with the readings that were live when it happened.
pub data Dropout { at: Duration, heard: Map<Text, Int> }

// Whether the rival was heard, and no reading showed it to be barred, or its lead to be less than
// `min_margin`.
fn Dropout.may_have_led(self, rival: Str, stay: Stay, settings: Settings) -> Bool {
  theirs = @heard.get(rival) else return false
  if settings.bars(stay.last_quality, theirs) { return false }
  ours = stay.last_quality else return true
  i128(theirs) - ours >= settings.min_margin
}

// A stay, and all that has happened since to end it. A switch that ends in a dropout is one
// failure, so the two are judged together.
pub data Episode { stay: Stay, attempt: Switch? = none, dropout: Dropout? = none }

// Whether the episode's switches lead to and from its provider.
pub spec fn Episode.is_consistent(self) -> Bool {
  here = @stay.provider
  (if @stay.arrival?.switch is some(came) { came.route.to == here and came.is_consistent() })
    and (if @attempt is some(going) { going.route.from == here and going.is_consistent() })
}

spec fn Switch.is_consistent(self) -> Bool {
  @route.to != @route.from and not @alternatives.has(@route.to)
}

// Whether the device came by this route, or has tried to leave by it.
pub spec fn Episode.involves(self, route: Route) -> Bool {
  @stay.arrival?.switch.route == route or @attempt?.route == route
}

// Whether the device came by this route, and the tuner then advised it to leave. A provider that
// dropped the device did more than waver.
pub fn Episode.has_wavered(self, route: Route) -> Bool {
  if @dropout is not none { return false }
  @stay.arrival is some(arrival) and arrival.switch.route == route and arrival.was_told_to_leave
}

// Whether the device was just passing through: the route's target and the next provider were both
// heard, and its start was unheard or read lower than both. After a dropout, that goes by the
// readings at the time, so that the outage makes no difference.
fn Episode.was_passing(self, route: Route, next: Str, live: Signals) -> Bool {
  here = @final_quality(route.to, live) else return false
  ahead = @final_quality(next, live) else return false
  behind = @final_quality(route.from, live) else return true
  behind < min(here, ahead)
}

fn Episode.final_quality(self, provider: Str, live: Signals) -> Int? {
  if @dropout is some(dropout) { dropout.heard.get(provider) } else { live.quality(provider) }
}

pub type Verdict = early | late | misdirected

pub type Evidence =
  // The switch never completed.
  | not_completed
  // The switch completed, and the device began to leave again after this long.
  | left_after(Duration)
  // The switch completed, and the connection dropped after this long.
  | dropped_after(Duration)
  // The connection dropped before a switch could be made.
  | dropped_first

// For a late verdict, the route is the switch that should have been made sooner.
pub data Blame {
  route: Route,
  verdict: Verdict,
  evidence: Evidence,
  ended_on: Text,

  // Whether the switch that's judged early or misdirected was a rescue.
  was_rescue: Bool = false,
}

fn Switch.blame(self, verdict: Verdict, evidence: Evidence, ended_on: Str) -> Blame {
  Blame { route: @route, verdict, evidence, ended_on, was_rescue: @is_rescue }
}

// Returns the stay that follows an episode which has just ended with the device on `ended_on`.
pub fn next_stay(episode: Episode, ended_on: Str, now: Duration) -> Stay {
  overruled_at = episode.stay.overruled_at
  if episode.dropout is not none { return Stay { provider: ended_on, overruled_at } }
  if ended_on == episode.stay.provider { return episode.stay }
  if episode.attempt is some(switch) and switch.route.to == ended_on {
    return Stay { provider: ended_on, arrival: Arrival { switch, at: now }, overruled_at }
  }

  Stay { provider: ended_on, overruled_at: now }
}

// Judges an episode that has just ended with the device on `ended_on`.
pub fn judge(
  episode: Episode,
  ended_on: Str,
  now: Duration,
  live: Signals,
  settings: Settings,
) -> Blame? {
  suspect = try find_suspect(episode, ended_on, now, live, settings)

  // A rescue did its job if it kept the device connected until the tuner advised moving on.
  if suspect.was_rescue and episode.has_wavered(suspect.route) { none } else { suspect }
}

// Several decisions may have played a part, and the first of the rules below that fits picks one.
fn find_suspect(
  episode: Episode,
  ended_on: Str,
  now: Duration,
  live: Signals,
  settings: Settings,
) -> Blame? {
  if episode.attempt is some(switch) and ended_on != switch.route.to {
    verdict: Verdict = if ended_on == switch.route.from { :early } else { :misdirected }
    return switch.blame(verdict, :not_completed, ended_on)
  }

  window = settings.judging_window
  recent = recent_switch(episode, now, window)
  if recent is some((switch, evidence)) and ended_on == switch.route.from {
    return switch.blame(:early, evidence, ended_on)
  }

  // Moving on quickly is no mistake if the next provider couldn't be heard at the time, or the
  // device was passing through.
  if recent is some((switch, evidence))
      and switch.alternatives.has(ended_on)
      and not episode.was_passing(switch.route, ended_on, live) {
    return switch.blame(:misdirected, evidence, ended_on)
  }

  dropout = try episode.dropout
  if ended_on == episode.stay.provider {
    // The new provider wasn't ready. That's only a mistake if the old one was still there.
    (switch, evidence) = try recent
    if not dropout.heard.has(switch.route.from) { return none }
    return switch.blame(:early, evidence, ended_on)
  }

  // After a long outage, where the device turns up says nothing about where it should have gone.
  if now - dropout.at > window { return none }

  // No margin would have helped if the rival was unheard, barred or far behind, or the caller took
  // over.
  if episode.attempt is none and not dropout.may_have_led(ended_on, episode.stay, settings) {
    return none
  }

  if episode.stay.overruled_at is some(at) and dropout.at - at <= window { return none }
  route = Route { from: episode.stay.provider, to: ended_on }
  Blame { route, verdict: :late, evidence: :dropped_first, ended_on }
}

// Returns the switch that began the stay and how the stay ended, if it lasted no longer than the
// window. The time that the next switch took doesn't count, so a slow one can't hide a quick
// return.
fn recent_switch(episode: Episode, now: Duration, window: Duration) -> (Switch, Evidence)? {
  arrival = try episode.stay.arrival
  stayed = (episode.attempt?.started_at else episode.dropout?.at else now) - arrival.at
  if stayed > window { return none }
  was_cut_off = episode.attempt is none and episode.dropout is not none
  (arrival.switch, if was_cut_off { :dropped_after(stayed) } else { :left_after(stayed) })
}
