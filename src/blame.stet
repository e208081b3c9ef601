// Decides which decision, if any, is to blame for how the device came to be where it is.

import ./episode { Dropout, Episode, Switch }
import ./settings { Settings }
import ./signals { Signals }
import ./tunings { Route }

pub type Verdict = early | late | misdirected

pub type Evidence =
  // The switch never completed.
  | not_completed
  // The switch completed, and the device began to leave again after this long.
  | left_after(Duration)
  // The switch completed, and the connection dropped after this long.
  | dropped_after(Duration)
  // The connection dropped before a switch could be made.
  | dropped_first

// For a late verdict, the route is the switch that should have been made sooner.
pub data Blame {
  route: Route,
  verdict: Verdict,
  evidence: Evidence,
  ended_on: Text,

  // Whether the switch that's judged early or misdirected was a rescue.
  was_rescue: Bool = false,
}

fn blame_switch(switch: Switch, verdict: Verdict, evidence: Evidence, ended_on: Str) -> Blame {
  Blame { route: switch.route, verdict, evidence, ended_on, was_rescue: switch.is_rescue }
}

// Judges an episode that has just ended with the device on `ended_on`.
pub fn judge(
  episode: Episode,
  ended_on: Str,
  now: Duration,
  live: Signals,
  settings: Settings,
) -> Blame? {
  suspect = try find_suspect(episode, ended_on, now, live, settings)

  // A rescue did its job if it kept the device connected until the tuner advised moving on.
  if suspect.was_rescue and episode.has_wavered(suspect.route) { none } else { suspect }
}

// Several decisions may have played a part, and the first of the rules below that fits picks one.
fn find_suspect(
  episode: Episode,
  ended_on: Str,
  now: Duration,
  live: Signals,
  settings: Settings,
) -> Blame? {
  if episode.attempt is some(switch) and ended_on != switch.route.to {
    verdict: Verdict = if ended_on == switch.route.from { :early } else { :misdirected }
    return blame_switch(switch, verdict, :not_completed, ended_on)
  }

  window = settings.judging_window
  recent = recent_switch(episode, now, window)
  if recent is some((switch, evidence)) and ended_on == switch.route.from {
    return blame_switch(switch, :early, evidence, ended_on)
  }

  // Moving on quickly is no mistake if the next provider couldn't be heard at the time, or the
  // device was passing through.
  if recent is some((switch, evidence))
      and switch.alternatives.has(ended_on)
      and not was_passing(episode, switch.route, ended_on, live) {
    return blame_switch(switch, :misdirected, evidence, ended_on)
  }

  dropout = try episode.dropout
  if ended_on == episode.stay.provider {
    // The new provider wasn't ready. That's only a mistake if the old one was still there.
    (switch, evidence) = try recent
    if dropout.live_quality(switch.route.from) is none { return none }
    return blame_switch(switch, :early, evidence, ended_on)
  }

  // After a long outage, where the device turns up says nothing about where it should have gone.
  if now - dropout.at > window { return none }

  // No margin would have helped if the rival was unheard, barred or far behind, or the caller took
  // over.
  if episode.attempt is none
      and not may_have_led(dropout, ended_on, episode.stay.provider, settings) {
    return none
  }

  if episode.stay.overruled_at is some(at) and dropout.at - at <= window { return none }
  route = Route { from: episode.stay.provider, to: ended_on }
  Blame { route, verdict: :late, evidence: :dropped_first, ended_on }
}

// Returns the switch that began the stay and how the stay ended, if it lasted no longer than the
// window. The time that the next switch took doesn't count, so a slow one can't hide a quick
// return.
fn recent_switch(episode: Episode, now: Duration, window: Duration) -> (Switch, Evidence)? {
  arrival = try episode.stay.arrival
  stayed = (episode.attempt?.started_at else episode.dropout?.at else now) - arrival.at
  if stayed > window { return none }
  was_cut_off = episode.attempt is none and episode.dropout is not none
  (arrival.switch, if was_cut_off { :dropped_after(stayed) } else { :left_after(stayed) })
}

// Whether the device was just passing through: the route's target and the next provider were both
// heard, and its start was unheard or read lower than both. After a dropout, that goes by the
// readings at the time, so that the outage makes no difference.
fn was_passing(episode: Episode, route: Route, next: Str, live: Signals) -> Bool {
  here = final_quality(episode, route.to, live) else return false
  ahead = final_quality(episode, next, live) else return false
  behind = final_quality(episode, route.from, live) else return true
  behind < min(here, ahead)
}

fn final_quality(episode: Episode, provider: Str, live: Signals) -> Int? {
  if episode.dropout is some(dropout) {
    dropout.live_quality(provider)
  } else {
    live.quality(provider)
  }
}

// Whether the rival was heard, and no reading showed it to be barred, or its lead to be less than
// `min_margin`.
fn may_have_led(dropout: Dropout, rival: Str, lost: Str, settings: Settings) -> Bool {
  theirs = dropout.live_quality(rival) else return false
  if settings.bars(dropout.last_quality(lost), theirs) { return false }
  ours = dropout.last_quality(lost) else return true
  i128(theirs) - ours >= settings.min_margin
}
