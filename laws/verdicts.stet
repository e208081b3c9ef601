// Verdicts fit what the caller reported, in any run of calls.

import /handover { Adjustment, Blame, Evidence, Route, Settings, Tuner, Verdict }
import /src/episode { Episode, Switch }

import ./calls { Call, Reply, make_call }
import ./levels { rules_out }
import ./readings { is_passing, live_quality, shows_passing }

// `could_hear` is whether the watched provider had a live reading when the switch was advised.
data Move { route: Route, at: Duration, could_hear: Bool, is_rescue: Bool }

// What a caller could note down, from its own calls and the advice that it got.
data Diary {
  // Where the device last connected.
  provider: Text,

  // The advised switch that brought it there, and when that ended.
  arrived: Move? = none,

  // The switch that has been advised since, and when.
  leaving: Move? = none,

  // Whether any switch has been advised since it arrived, even one that failed or was canceled.
  was_told_to_leave: Bool = false,

  // The last reading of that provider to have been live during this stay.
  last_quality: Int? = none,

  // When the connection dropped, and what the readings then showed of the watched provider.
  lost_at: Duration? = none,
  could_hear_when_lost: Bool = false,
  was_ruled_out_when_lost: Bool = false,

  // Whether the live readings showed the device to be passing through to the watched provider, at
  // the dropout if there was one, and otherwise at the latest call.
  was_passing: Bool = false,

  // When the caller last canceled a switch, or made one that wasn't advised.
  overruled_at: Duration? = none,
}

// Returns whether every verdict and pause was fair, and none was missed. The watched provider can
// be any.
pub fn verdicts_fit_what_happened(settings: Settings, calls: [Call], watched: Text) -> Bool {
  claim if succeeds { result }

  var tuner = Tuner.new(settings), kept: Diary? = none
  for call in calls {
    if not check_call(edit tuner, edit kept, call, watched) { return false }
  }

  true
}

// The diary is none until the device first connects.
fn check_call(edit tuner: Tuner, edit kept: Diary?, call: Call, watched: Text) -> Bool {
  proved require is_up_to_date(kept, tuner, watched)

  claim result
  claim tuner.settings() == (old tuner).settings() and is_up_to_date(kept, tuner, watched)

  window = tuner.settings().judging_window
  was_ruled_out = call is :lost(now)
    and live_quality(tuner, watched, now) is some(theirs)
    and rules_out(kept?.last_quality, theirs, tuner.settings())
  was_passing = call.time() is some(now)
    and kept?.arrived?.route is some(route)
    and is_passing(tuner, route, watched, now)
  reply = make_call(edit tuner, call)
  if reply is :refused { return true }

  // This shortens the search. A new dropout holds the readings that were live.
  prove if call is :lost(_) and (old tuner).provider() is some(from) and watched != from {
    tuner.episode is some(episode)
      and episode.dropout is some(dropout)
      and (dropout.live_quality(watched) is not none) == (tuner.quality(watched) is not none)
      and was_ruled_out == shows_ruled_out(episode, watched, tuner.settings())
  }

  blame: Blame? = if reply is :adjusted(made) { made.blame } else { none }
  edit diary = kept else {
    if call is :connected(_, provider) {
      kept = Diary { provider, last_quality: tuner.quality(provider) }
    }

    return blame is none
  }

  if diary.lost_at is none { diary.was_passing = was_passing }

  var is_right = true
  if call is :connected(now, ended_on) {
    is_right = diary.is_vigilant(blame, ended_on, now, window, watched)
    if blame is some(given) and not diary.is_fair(given, ended_on, now, window) { is_right = false }
    if reply is :adjusted(made) and made.pause != diary.pause_for(made, tuner.settings()) {
      is_right = false
    }
  }

  diary.note(call, reply, tuner.quality(watched) is not none, was_ruled_out, tuner.is_rescuing())
  if tuner.provider() is some(current) {
    diary.last_quality = tuner.quality(current) else diary.last_quality
  }

  is_right
}

// Whether a verdict's evidence is true, and is about the route that's blamed.
fn Diary.is_fair(self, blame: Blame, ended_on: Text, now: Duration, window: Duration) -> Bool {
  if blame.ended_on != ended_on { return false }
  if (blame.verdict == :late) != (blame.evidence == :dropped_first) { return false }
  is_elsewhere = ended_on != blame.route.from and ended_on != blame.route.to
  if (blame.verdict == :misdirected) != is_elsewhere { return false }

  match blame.evidence {
    :not_completed => is_about(blame, @leaving) and ended_on != blame.route.to
    :left_after(_) | :dropped_after(_) => {
      is_about(blame, @arrived)
        and @brief_stay(now, window) == blame.evidence
        and not @is_spared_rescue()
    }
    :dropped_first => {
      @was_briefly_lost_under_advice(now, window)
        and not blame.was_rescue
        and blame.route.from == @provider
        and blame.route.to == ended_on
    }
  }
}

fn is_about(blame: Blame, switch: Move?) -> Bool {
  switch?.route == blame.route and switch?.is_rescue == blame.was_rescue
}

// Whether the tuner advised leaving, and the stay didn't end in a dropout.
fn Diary.is_spared(self) -> Bool { @was_told_to_leave and @lost_at is none }

fn Diary.is_spared_rescue(self) -> Bool { @arrived?.is_rescue == true and @is_spared() }

// Whether the switch that began the stay got this verdict, or is a spared rescue and nothing was
// blamed.
fn Diary.falls_on_arrival(self, blame: Blame?, verdict: Verdict) -> Bool {
  if @is_spared_rescue() { return blame is none }
  blame?.route == @arrived?.route and blame?.verdict == verdict
}

// Whether a switch that failed was blamed, or else a quick return was judged early, or else there
// was a verdict just if the tuner could have done better.
fn Diary.is_vigilant(
  self,
  blame: Blame?,
  ended_on: Text,
  now: Duration,
  window: Duration,
  watched: Text,
) -> Bool {
  if @leaving?.route is some(route) and route.to != ended_on { return blame?.route == route }

  if @arrived?.route.from == ended_on and @brief_stay(now, window) is not none {
    return @falls_on_arrival(blame, :early)
  }

  // The rest turns on whether one provider could be heard, so it's checked when that one is
  // watched.
  if ended_on == @provider {
    if @brief_stay(now, window) is none or @lost_at is none { return blame is none }
    if @arrived?.route.from != watched { return true }
    return if @could_hear_when_lost { @falls_on_arrival(blame, :early) } else { blame is none }
  }

  if ended_on != watched { return true }
  if @brief_stay(now, window) is not none and @arrived?.could_hear == true and not @was_passing {
    return @falls_on_arrival(blame, :misdirected)
  }

  was_in_reach = @leaving is not none or (@could_hear_when_lost and not @was_ruled_out_when_lost)
  is_late = was_in_reach and @was_briefly_lost_under_advice(now, window)
  if is_late { blame?.verdict == :late } else { blame is none }
}

// Returns the pause that should begin with this adjustment.
fn Diary.pause_for(self, made: Adjustment, settings: Settings) -> Duration? {
  if made.blame.verdict == :late or made.before.margin < settings.max_margin { return none }
  if @arrived?.route == made.blame.route and @is_spared() { return none }
  if settings.retry_pause == 0s { none } else { settings.retry_pause }
}

// Whether there was a short outage, and the caller hadn't just overruled the tuner.
fn Diary.was_briefly_lost_under_advice(self, now: Duration, window: Duration) -> Bool {
  lost_at = @lost_at else return false
  now - lost_at <= window and not (@overruled_at is some(at) and lost_at - at <= window)
}

// Returns how the stay ended, if that was soon after the end of the switch that began it.
fn Diary.brief_stay(self, now: Duration, window: Duration) -> Evidence? {
  stayed = (@leaving?.at else @lost_at else now) - try @arrived?.at
  if stayed > window { return none }
  if @leaving is none and @lost_at is not none {
    :dropped_after(stayed)
  } else {
    :left_after(stayed)
  }
}

fn Diary.note(
  edit self,
  call: Call,
  reply: Reply,
  could_hear: Bool,
  was_ruled_out: Bool,
  is_rescue: Bool,
) {
  match call {
    :observe(now, _) => if reply is :advice(:switch_to(to)) {
      @leaving = Move { route: Route { from: @provider, to }, at: now, could_hear, is_rescue }
      @was_told_to_leave = true
    }
    :connected(now, provider) => @note_connection(now, provider)
    :lost(now) => if @lost_at is none {
      @lost_at = now
      @could_hear_when_lost = could_hear
      @was_ruled_out_when_lost = was_ruled_out
    }
    :cancel(now) => if @leaving is not none and @lost_at is none {
      @leaving = none
      @overruled_at = now
    }
    :restore(_) | :reset(_) => {}
  }
}

fn Diary.note_connection(edit self, now: Duration, provider: Text) {
  if @lost_at is not none or provider != @provider { @last_quality = none }
  if @lost_at is not none {
    @arrived = none
  } else if @leaving is some(switch) and switch.route.to == provider {
    @arrived = Move { ..switch, at: now }
    @was_told_to_leave = false
  } else if provider != @provider {
    @arrived = none
    @overruled_at = now
  }

  @provider = provider
  @leaving = none
  @lost_at = none
}

spec fn is_up_to_date(kept: Diary?, tuner: Tuner, watched: Text) -> Bool {
  episode = tuner.episode else return kept is none
  kept is some(diary)
    and diary.provider == episode.stay.provider
    and diary.arrived?.route == episode.stay.arrival?.switch.route
    and diary.arrived?.is_rescue == episode.stay.arrival?.switch.is_rescue
    and diary.arrived?.at == episode.stay.arrival?.at
    and (if episode.stay.arrival is some(came) {
      diary.was_told_to_leave == came.was_told_to_leave
    })
    and diary.leaving?.route == episode.attempt?.route
    and diary.leaving?.is_rescue == episode.attempt?.is_rescue
    and diary.leaving?.at == episode.attempt?.started_at
    and diary.lost_at == episode.dropout?.at
    and diary.overruled_at == episode.stay.overruled_at
    and (if episode.dropout is none { diary.last_quality == episode.stay.last_quality })
    and heard_the_same(diary.arrived, episode.stay.arrival?.switch, watched)
    and heard_the_same(diary.leaving, episode.attempt, watched)
    and (if episode.dropout is some(dropout) and diary.arrived?.route is some(route) {
      diary.was_passing == shows_passing(
        dropout.live_quality(route.from),
        dropout.live_quality(route.to),
        dropout.live_quality(watched),
      )
    })
    and if episode.dropout is some(dropout) and watched != diary.provider {
      diary.could_hear_when_lost == (dropout.live_quality(watched) is not none)
        and diary.was_ruled_out_when_lost == shows_ruled_out(episode, watched, tuner.settings())
    }
}

spec fn heard_the_same(noted: Move?, recorded: Switch?, watched: Text) -> Bool {
  if recorded is some(switch) and watched != switch.route.from and watched != switch.route.to {
    noted?.could_hear == switch.alternatives.has(watched)
  }
}

spec fn shows_ruled_out(episode: Episode, rival: Text, settings: Settings) -> Bool {
  episode.dropout is some(dropout)
    and dropout.live_quality(rival) is some(theirs)
    and rules_out(dropout.last_quality(episode.stay.provider), theirs, settings)
}
