// What's done about a decision that was blamed, and how that's explained.

import ./blame { Blame }
import ./settings { Settings }
import ./tunings { Route, Tuning, Tunings }

// Interpolate one in a string to get its explanation.
pub data Adjustment {
  blame: Blame,

  // The tuning of the blamed route. These are equal if it was already at its limits.
  before: Tuning,
  after: Tuning,

  // The margin for the way back, which only changes to keep up the pair's sum.
  back_margin_before: Int,
  back_margin_after: Int,

  // If this verdict began a pause of the blamed route, how long that lasts.
  pause: Duration? = none,
}

// Whether an adjustment gives the true numbers, moves them the right way, and leaves nothing out.
pub spec fn describes(made: Adjustment, was: Tunings, is_now: Tunings) -> Bool {
  route = made.blame.route
  back = route.reversed()
  moves_the_right_way = if made.blame.verdict == :late {
    made.after.margin <= made.before.margin and made.after.wait <= made.before.wait
  } else {
    made.after.margin >= made.before.margin and made.after.wait >= made.before.wait
  }

  moves_the_right_way
    and is_one_step(made, was.settings)
    and is_now.settings == was.settings
    and made.before == was.get(route)
    and made.after == is_now.get(route)
    and made.back_margin_before == was.get(back).margin
    and made.back_margin_after == is_now.get(back).margin
    and is_now.get(back).wait == was.get(back).wait
    and every other: Route {
      other == route or other == back or is_now.get(other) == was.get(other)
    }
}

// Whether each number moved by a whole step or up to a limit, and the way back only as it had to.
pub spec fn is_one_step(made: Adjustment, settings: Settings) -> Bool {
  Adjustment { before, after, .. } = made
  floor = max(settings.min_margin, settings.min_margin_sum - settings.max_margin)
  made.back_margin_after == max(made.back_margin_before, settings.min_margin_sum - after.margin)
    and if made.blame.verdict == :late {
      after.margin == max(before.margin - settings.margin_step, floor)
        and after.wait == max(before.wait - settings.wait_step, settings.min_wait)
    } else {
      after.margin == min(before.margin + settings.margin_step, settings.max_margin)
        and after.wait == min(before.wait + settings.wait_step, settings.max_wait)
    }
}

pub fn adjust(edit tunings: Tunings, take blame: Blame, pause: Duration?) -> Adjustment {
  require blame.route.from != blame.route.to

  claim result.blame == old blame and describes(result, old tunings, tunings)

  route = blame.route
  before = tunings.get(route)
  back_margin_before = tunings.get(route.reversed()).margin
  match blame.verdict {
    :early | :misdirected => tunings.raise(route)
    :late => tunings.lower(route)
  }

  Adjustment {
    blame,
    before,
    after: tunings.get(route),
    back_margin_before,
    back_margin_after: tunings.get(route.reversed()).margin,
    pause,
  }
}

pub Adjustment is Shown {
  fn text(self) -> Text {
    route = @blame.route
    kind = if @blame.was_rescue { "rescue" } else { "switch" }
    var text = "The {kind} from {route.from} to {route.to} was {@blame.verdict.name}: "
    text += "{describe_evidence(@blame)}. "
    text += "Its margin {describe_change(@before.margin, @after.margin)}, "
    text += "and its wait {describe_change(@before.wait, @after.wait)}."
    if @back_margin_after != @back_margin_before {
      text += " The margin for the way back "
      text += "{describe_change(@back_margin_before, @back_margin_after)}, to prevent bouncing."
    }

    if @pause is some(length) { text += " This route is now paused for {length}." }
    text
  }
}

fn describe_evidence(blame: Blame) -> Text {
  ended_on = blame.ended_on
  match blame.evidence {
    :not_completed => "it never completed, and the device ended up on {ended_on}"
    :left_after(stayed) => {
      "the device began to leave after only {stayed}, and ended up on {ended_on}"
    }
    :dropped_after(stayed) => "the connection dropped after {stayed}, and came back on {ended_on}"
    :dropped_first => "the connection dropped first, and came back on {ended_on}"
  }
}

fn describe_change<T: Ordered + Shown>(before: T, after: T) -> Text {
  if before < after { return "rose from {before} to {after}" }
  if after < before { return "fell from {before} to {after}" }
  "stays at {before}, as far as the settings allow"
}
