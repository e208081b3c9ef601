// Decides which decision, if any, is to blame for how the device came to be where it is.

import ./episode { Dropout, Episode, Switch }
import ./settings { Settings }
import ./signals { Signals }
import ./tunings { Route }

pub type Verdict = early | late | misdirected

pub type Evidence =
  // The switch never completed.
  | not_completed
  // The switch completed, and the device began to leave again after this long.
  | left_after(Duration)
  // The switch completed, and the connection dropped after this long.
  | dropped_after(Duration)
  // The connection dropped before a switch could be made.
  | dropped_first

// For a late verdict, the route is the switch that should have been made sooner.
pub data Blame {
  route: Route,
  verdict: Verdict,
  evidence: Evidence,
  ended_on: Text,

  // Whether the switch that's judged early or misdirected was a rescue.
  was_rescue: Bool = false,
}

// An episode that has just ended with the device on `ended_on`, and all else that it's judged by.
data Ending {
  episode: read Episode,
  ended_on: Str,
  now: Duration,
  live: read Signals,
  settings: read Settings,
}

// Several decisions may have played a part, and the first of five rules that fits picks one.
// README.md gives them under the same names.
pub fn judge(
  episode: Episode,
  ended_on: Str,
  now: Duration,
  live: Signals,
  settings: Settings,
) -> Blame? {
  ending = Ending { episode, ended_on, now, live, settings }
  suspect = try (ending.failed_switch()
    else ending.quick_return()
    else ending.detour()
    else ending.false_start()
    else ending.missed_switch())

  // A rescue did its job if it kept the device connected until the tuner advised moving on.
  if suspect.was_rescue and episode.is_spared(suspect.route) { none } else { suspect }
}

// An advised switch ended anywhere but on its target.
fn Ending.failed_switch(self) -> Blame? {
  switch = try @episode.attempt
  if @ended_on == switch.route.to { return none }
  @blame(switch, if @ended_on == switch.route.from { :early } else { :misdirected }, :not_completed)
}

// The device soon left the new provider or dropped out, and ended up back on the old one.
fn Ending.quick_return(self) -> Blame? {
  switch = try @episode.stay.arrival?.switch
  if @ended_on != switch.route.from { return none }
  @blame(switch, :early, try @brief_stay())
}

// The same, but it ended up on a third provider. That's no mistake if the third couldn't be heard
// when the switch was advised, or the device was passing through.
fn Ending.detour(self) -> Blame? {
  switch = try @episode.stay.arrival?.switch
  evidence = try @brief_stay()
  if not switch.alternatives.has(@ended_on) or @was_passing(switch.route) { return none }
  @blame(switch, :misdirected, evidence)
}

// The device soon dropped out, and came back on the new provider, which wasn't ready. That's only a
// mistake if the old one was still there.
fn Ending.false_start(self) -> Blame? {
  switch = try @episode.stay.arrival?.switch
  dropout = try @episode.dropout
  if @ended_on != switch.route.to or dropout.live_quality(switch.route.from) is none { return none }
  @blame(switch, :early, try @brief_stay())
}

// The device dropped out, and soon reconnected to another provider that was in reach.
fn Ending.missed_switch(self) -> Blame? {
  dropout = try @episode.dropout
  stay = @episode.stay
  if @ended_on == stay.provider or not @was_in_reach(dropout) { return none }

  // After a long outage, where the device turns up says nothing about where it should have gone.
  if @now - dropout.at > @settings.judging_window { return none }

  // No margin would have helped if the caller had just taken over.
  if stay.overruled_at is some(at) and dropout.at - at <= @settings.judging_window { return none }

  route = Route { from: stay.provider, to: @ended_on }
  Blame { route, verdict: :late, evidence: :dropped_first, ended_on: @ended_on }
}

// Returns how the stay ended, if an advised switch began it and it lasted no longer than the
// window. The time that the next switch took doesn't count, so a slow one can't hide a quick
// return.
fn Ending.brief_stay(self) -> Evidence? {
  left_at = @episode.attempt?.started_at else @episode.dropout?.at else @now
  stayed = left_at - try @episode.stay.arrival?.at
  if stayed > @settings.judging_window { return none }
  was_cut_off = @episode.attempt is none and @episode.dropout is not none
  if was_cut_off { :dropped_after(stayed) } else { :left_after(stayed) }
}

// Whether the device was just passing through: the route's target and the next provider were both
// heard, and its start was unheard or read lower than both.
fn Ending.was_passing(self, route: Route) -> Bool {
  here = @final_quality(route.to) else return false
  ahead = @final_quality(@ended_on) else return false
  behind = @final_quality(route.from) else return true
  behind < min(here, ahead)
}

// After a dropout, this goes by the readings at the time, so that the outage makes no difference.
fn Ending.final_quality(self, provider: Str) -> Int? {
  dropout = @episode.dropout else return @live.quality(provider)
  dropout.live_quality(provider)
}

// Whether the device was switching to the provider that it ended on, or else that was heard, and no
// reading showed it to be barred, or its lead to be less than `min_margin`.
fn Ending.was_in_reach(self, dropout: Dropout) -> Bool {
  if @episode.attempt is some(switch) and switch.route.to == @ended_on { return true }
  theirs = dropout.live_quality(@ended_on) else return false
  last = dropout.last_quality(@episode.stay.provider)
  if @settings.bars(last, theirs) { return false }
  ours = last else return true
  i128(theirs) - ours >= @settings.min_margin
}

fn Ending.blame(self, switch: Switch, verdict: Verdict, evidence: Evidence) -> Blame {
  Blame {
    route: switch.route,
    verdict,
    evidence,
    ended_on: @ended_on,
    was_rescue: switch.is_rescue,
  }
}
