// Verdicts fit what the caller reported, in any run of calls.

import /handover { Blame, Evidence, Route, Settings, Tuner }

import ./calls { Call, Reply, make_call }

data Move { route: Route, at: Duration }

// What a caller could note down, from its own calls and the advice that it got.
data Diary {
  // Where the device last connected.
  provider: Text,

  // The advised switch that brought it there, and when that ended.
  arrived: Move? = none,

  // The switch that has been advised since, and when.
  leaving: Move? = none,
  lost_at: Duration? = none,

  // When the caller last canceled a switch, or made one that wasn't advised.
  overruled_at: Duration? = none,
}

// Returns whether every verdict was fair, and no quick return or failed switch was missed.
pub fn verdicts_fit_what_happened(settings: Settings, calls: [Call]) -> Bool {
  claim if succeeds { result }

  var tuner = Tuner.new(settings), kept: Diary? = none
  for call in calls {
    if not check_call(edit tuner, edit kept, call) { return false }
  }

  true
}

// The diary is none until the device first connects.
fn check_call(edit tuner: Tuner, edit kept: Diary?, call: Call) -> Bool {
  proved require is_up_to_date(kept, tuner)

  claim result
  claim tuner.settings() == (old tuner).settings() and is_up_to_date(kept, tuner)

  window = tuner.settings().judging_window
  reply = make_call(edit tuner, call)
  if reply is :refused { return true }

  blame: Blame? = if reply is :adjusted(made) { made.blame } else { none }
  edit diary = kept else {
    if call is :connected(_, provider) { kept = Diary { provider } }
    return blame is none
  }

  var is_right = true
  if call is :connected(now, ended_on) {
    is_right = diary.is_vigilant(blame, ended_on, now, window)
    if blame is some(given) and not diary.is_fair(given, ended_on, now, window) { is_right = false }
  }

  diary.note(call, reply)
  is_right
}

// Whether a verdict's evidence is true, and is about the route that's blamed.
fn Diary.is_fair(self, blame: Blame, ended_on: Text, now: Duration, window: Duration) -> Bool {
  if blame.ended_on != ended_on or @was_out_too_long(now, window) { return false }
  if (blame.verdict == :late) != (blame.evidence == :dropped_first) { return false }
  is_elsewhere = ended_on != blame.route.from and ended_on != blame.route.to
  if (blame.verdict == :misdirected) != is_elsewhere { return false }

  match blame.evidence {
    :not_completed => @leaving?.route == blame.route and ended_on != blame.route.to
    :left_after(_) | :dropped_after(_) => {
      @arrived?.route == blame.route and @brief_stay(now, window) == blame.evidence
    }
    :dropped_first => {
      lost_at = @lost_at else return false
      if @overruled_at is some(at) and lost_at - at <= window { return false }
      blame.route.from == @provider and blame.route.to == ended_on
    }
  }
}

// Whether a quick return was judged early, or else a switch that failed was blamed.
fn Diary.is_vigilant(self, blame: Blame?, ended_on: Text, now: Duration, window: Duration) -> Bool {
  if @was_out_too_long(now, window) { return true }
  if @arrived?.route.from == ended_on and @brief_stay(now, window) is not none {
    return blame?.route == @arrived?.route and blame?.verdict == :early
  }

  route = @leaving?.route else return true
  route.to == ended_on or blame?.route == route
}

fn Diary.was_out_too_long(self, now: Duration, window: Duration) -> Bool {
  @lost_at is some(at) and now - at > window
}

// Returns how the stay ended, if that was soon after the end of the switch that began it.
fn Diary.brief_stay(self, now: Duration, window: Duration) -> Evidence? {
  stayed = (@leaving?.at else @lost_at else now) - try @arrived?.at
  if stayed > window { return none }
  if @leaving is none and @lost_at is not none {
    :dropped_after(stayed)
  } else {
    :left_after(stayed)
  }
}

fn Diary.note(edit self, call: Call, reply: Reply) {
  match call {
    :observe(now, _) => if reply is :advice(:switch_to(to)) {
      @leaving = Move { route: Route { from: @provider, to }, at: now }
    }
    :connected(now, provider) => @note_connection(now, provider)
    :lost(now) => @lost_at = @lost_at else now
    :cancel(now) => if @leaving is not none and @lost_at is none {
      @leaving = none
      @overruled_at = now
    }
    :restore(_) => {}
  }
}

fn Diary.note_connection(edit self, now: Duration, provider: Text) {
  if @lost_at is not none {
    @arrived = none
  } else if @leaving?.route is some(route) and route.to == provider {
    @arrived = Move { route, at: now }
  } else if provider != @provider {
    @arrived = none
    @overruled_at = now
  }

  @provider = provider
  @leaving = none
  @lost_at = none
}

spec fn is_up_to_date(kept: Diary?, tuner: Tuner) -> Bool {
  episode = tuner.episode else return kept is none
  kept is some(diary)
    and diary.provider == episode.stay.provider
    and diary.arrived?.route == episode.stay.arrival?.switch.route
    and diary.arrived?.at == episode.stay.arrival?.at
    and diary.leaving?.route == episode.attempt?.route
    and diary.leaving?.at == episode.attempt?.started_at
    and diary.lost_at == episode.dropout?.at
    and diary.overruled_at == episode.stay.overruled_at
}
