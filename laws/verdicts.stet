// Verdicts fit what the caller reported, in any run of calls.

import /handover { Adjustment, Blame, Evidence, Route, Settings, Tuner, Verdict }
import /src/episode { Dropout, Switch }

import ./calls { Call, Reply, make_call }
import ./levels { rules_out }
import ./readings { is_passing, live_quality, shows_passing }

// `could_hear` is whether the watched provider had a live reading when the switch was advised.
data Move { route: Route, at: Duration, could_hear: Bool, is_rescue: Bool }

// What the readings showed of the watched provider, just before a call.
data View {
  // It had a live reading.
  could_hear: Bool,

  // That reading was barred, or led by less than `min_margin`.
  is_ruled_out: Bool,

  // The device was passing through on its way there.
  is_passing: Bool,
}

data Loss { at: Duration, view: View }

// What a caller could note down, from its own calls and the advice that it got. Only `note` and its
// helper write in it.
data Diary {
  // The one provider whose readings are noted, besides the one in use.
  watched: Text,

  // Where the device last connected, if it ever has.
  provider: Text? = none,

  // The advised switch that brought it there, and when that ended.
  arrived: Move? = none,

  // The switch that has been advised since, and when.
  leaving: Move? = none,

  // Whether any switch has been advised since it arrived, even one that failed or was canceled.
  was_told_to_leave: Bool = false,

  // The last reading of that provider to have been live during this stay.
  last_quality: Int? = none,

  // The dropout that ended the stay.
  loss: Loss? = none,

  // When the caller last canceled a switch, or made one that wasn't advised.
  overruled_at: Duration? = none,
}

// Returns whether every verdict and pause was fair, and none was missed. The watched provider can
// be any.
pub fn verdicts_fit_what_happened(settings: Settings, calls: [Call], watched: Text) -> Bool {
  claim if succeeds { result }

  var tuner = Tuner.new(settings), diary = Diary { watched }
  for call in calls {
    if not check_call(edit tuner, edit diary, call) { return false }
  }

  true
}

fn check_call(edit tuner: Tuner, edit diary: Diary, call: Call) -> Bool {
  proved require diary.agrees_with(tuner)

  claim result
  claim tuner.settings() == (old tuner).settings() and diary.agrees_with(tuner)

  view = call.time().map(now => diary.view_of(tuner, now))
  reply = make_call(edit tuner, call)
  if reply is :refused { return true }
  before = view else return reply is not :adjusted(_)

  // This shortens the search. A new dropout holds the readings that the view was taken from.
  prove if call is :lost(_) and (old tuner).provider() is some(from) {
    tuner.episode?.dropout is some(dropout)
      and diary.saw_the_same(before, dropout, from, tuner.settings())
  }

  is_right = diary.approves(call, reply, before, tuner.settings())
  diary.note(call, reply, before, tuner)
  prove diary.agrees_with(tuner) by { cases call }
  is_right
}

fn Diary.view_of(self, tuner: Tuner, now: Duration) -> View {
  theirs = live_quality(tuner, @watched, now)
  View {
    could_hear: theirs is not none,
    is_ruled_out: theirs is some(quality) and rules_out(@last_quality, quality, tuner.settings()),
    is_passing: @arrived?.route is some(route) and is_passing(tuner, route, @watched, now),
  }
}

// Notes a call that was accepted, given the view before it and the tuner after it.
fn Diary.note(edit self, call: Call, reply: Reply, view: View, tuner: Tuner) {
  match call {
    :observe(now, _) => if reply is :advice(:switch_to(to)) and @provider is some(from) {
      @leaving = Move {
        route: Route { from, to },
        at: now,
        could_hear: tuner.quality(@watched) is not none,
        is_rescue: tuner.is_rescuing(),
      }

      @was_told_to_leave = true
    }
    :connected(now, provider) => @note_connection(now, provider)
    :lost(now) => if @provider is not none and @loss is none { @loss = Loss { at: now, view } }
    :cancel(now) => if @leaving is not none and @loss is none {
      @leaving = none
      @overruled_at = now
    }
    :restore(_) | :reset(_) => {}
  }

  if tuner.provider() is some(current) { @last_quality = tuner.quality(current) else @last_quality }
}

fn Diary.note_connection(edit self, now: Duration, provider: Text) {
  if @loss is not none or provider != @provider { @last_quality = none }
  if @provider is none or @loss is not none {
    @arrived = none
  } else if @leaving is some(switch) and switch.route.to == provider {
    @arrived = Move { ..switch, at: now }
    @was_told_to_leave = false
  } else if provider != @provider {
    @arrived = none
    @overruled_at = now
  }

  @provider = provider
  @leaving = none
  @loss = none
}

// Whether a call that was accepted gave the right verdict and pause, or rightly gave none.
fn Diary.approves(self, call: Call, reply: Reply, view: View, settings: Settings) -> Bool {
  :connected(now, ended_on) = call else return reply is not :adjusted(_)
  if @provider is none { return reply is not :adjusted(_) }

  // After a dropout, it's the readings at the time that count.
  last_view = @loss?.view else view
  window = settings.judging_window
  :adjusted(made) = reply else return @is_vigilant(none, ended_on, now, window, last_view)
  @is_vigilant(made.blame, ended_on, now, window, last_view)
    and @is_fair(made.blame, ended_on, now, window)
    and made.pause == @pause_for(made, settings)
}

// Whether a verdict's evidence is true, and is about the route that's blamed.
fn Diary.is_fair(self, blame: Blame, ended_on: Text, now: Duration, window: Duration) -> Bool {
  if blame.ended_on != ended_on { return false }
  if (blame.verdict == :late) != (blame.evidence == :dropped_first) { return false }
  is_elsewhere = ended_on != blame.route.from and ended_on != blame.route.to
  if (blame.verdict == :misdirected) != is_elsewhere { return false }

  match blame.evidence {
    :not_completed => is_about(blame, @leaving) and ended_on != blame.route.to
    :left_after(_) | :dropped_after(_) => {
      is_about(blame, @arrived)
        and @brief_stay(now, window) == blame.evidence
        and not @is_spared_rescue()
    }
    :dropped_first => {
      @was_briefly_lost_under_advice(now, window)
        and not blame.was_rescue
        and blame.route.from == @provider
        and blame.route.to == ended_on
    }
  }
}

fn is_about(blame: Blame, switch: Move?) -> Bool {
  switch?.route == blame.route and switch?.is_rescue == blame.was_rescue
}

// Whether the tuner advised leaving, and the stay didn't end in a dropout.
fn Diary.is_spared(self) -> Bool { @was_told_to_leave and @loss is none }

fn Diary.is_spared_rescue(self) -> Bool { @arrived?.is_rescue == true and @is_spared() }

// Whether the switch that began the stay got this verdict, or is a spared rescue and nothing was
// blamed.
fn Diary.falls_on_arrival(self, blame: Blame?, verdict: Verdict) -> Bool {
  if @is_spared_rescue() { return blame is none }
  blame?.route == @arrived?.route and blame?.verdict == verdict
}

// Whether a switch that failed was blamed, or else a quick return was judged early, or else there
// was a verdict just if the tuner could have done better.
fn Diary.is_vigilant(
  self,
  blame: Blame?,
  ended_on: Text,
  now: Duration,
  window: Duration,
  view: View,
) -> Bool {
  if @leaving?.route is some(route) and route.to != ended_on { return blame?.route == route }

  if @arrived?.route.from == ended_on and @brief_stay(now, window) is not none {
    return @falls_on_arrival(blame, :early)
  }

  // The rest turns on whether one provider could be heard, so it's checked when that one is
  // watched.
  if ended_on == @provider {
    if @brief_stay(now, window) is none or @loss is none { return blame is none }
    if @arrived?.route.from != @watched { return true }
    return if view.could_hear { @falls_on_arrival(blame, :early) } else { blame is none }
  }

  if ended_on != @watched { return true }
  if @brief_stay(now, window) is not none and @arrived?.could_hear == true and not view.is_passing {
    return @falls_on_arrival(blame, :misdirected)
  }

  was_in_reach = @leaving is not none or (view.could_hear and not view.is_ruled_out)
  is_late = was_in_reach and @was_briefly_lost_under_advice(now, window)
  if is_late { blame?.verdict == :late } else { blame is none }
}

// Returns the pause that should begin with this adjustment.
fn Diary.pause_for(self, made: Adjustment, settings: Settings) -> Duration? {
  if made.blame.verdict == :late or made.before.margin < settings.max_margin { return none }
  if @arrived?.route == made.blame.route and @is_spared() { return none }
  if settings.retry_pause == 0s { none } else { settings.retry_pause }
}

// Whether there was a short outage, and the caller hadn't just overruled the tuner.
fn Diary.was_briefly_lost_under_advice(self, now: Duration, window: Duration) -> Bool {
  lost_at = @loss?.at else return false
  now - lost_at <= window and not (@overruled_at is some(at) and lost_at - at <= window)
}

// Returns how the stay ended, if that was soon after the end of the switch that began it.
fn Diary.brief_stay(self, now: Duration, window: Duration) -> Evidence? {
  stayed = (@leaving?.at else @loss?.at else now) - try @arrived?.at
  if stayed > window { return none }
  if @leaving is none and @loss is not none { :dropped_after(stayed) } else { :left_after(stayed) }
}

spec fn Diary.agrees_with(self, tuner: Tuner) -> Bool {
  episode = tuner.episode else return self == Diary { watched: @watched }
  @provider == episode.stay.provider
    and is_same_switch(@arrived, episode.stay.arrival?.switch, @watched)
    and @arrived?.at == episode.stay.arrival?.at
    and (if episode.stay.arrival is some(came) { @was_told_to_leave == came.was_told_to_leave })
    and is_same_switch(@leaving, episode.attempt, @watched)
    and @leaving?.at == episode.attempt?.started_at
    and @overruled_at == episode.stay.overruled_at
    and @loss?.at == episode.dropout?.at
    and if episode.dropout is some(dropout) and @loss is some(loss) {
      @saw_the_same(loss.view, dropout, episode.stay.provider, tuner.settings())
    } else {
      @last_quality == episode.stay.last_quality
    }
}

spec fn is_same_switch(noted: Move?, recorded: Switch?, watched: Text) -> Bool {
  noted?.route == recorded?.route
    and noted?.is_rescue == recorded?.is_rescue
    and if recorded is some(switch)
        and watched != switch.route.from
        and watched != switch.route.to {
          noted?.could_hear == switch.alternatives.has(watched)
        }
}

spec fn Diary.saw_the_same(
  self,
  view: View,
  dropout: Dropout,
  lost: Text,
  settings: Settings,
) -> Bool {
  theirs = dropout.live_quality(@watched)
  view.could_hear == (theirs is not none)
    and view.is_ruled_out
      == (theirs is some(quality) and rules_out(dropout.last_quality(lost), quality, settings))
    and if @arrived?.route is some(route) {
      view.is_passing
        == shows_passing(dropout.live_quality(route.from), dropout.live_quality(route.to), theirs)
    }
}
