// The margin and waiting time for each direction of each pair. Only this module can change them.

import ./settings { BadSettings, Settings }

// One direction of a pair of providers.
pub data Route { from: Text, to: Text }

pub fn Route.reversed(self) -> Route { Route { from: @to, to: @from } }

// How far, and for how long, a rival has to lead before the device switches to it.
pub data Tuning { margin: Int, wait: Duration }

pub type Tunings { pub readonly settings: Settings, pub readonly learned: Map<Route, Tuning> }
  claim @settings.problem() is none
  claim every route, _ in @learned { is_allowed(route, @learned, @settings) }

// This route's tuning is outside the settings' limits, or its pair's margins add up to too little.
pub data BadTuning { route: Route }

pub BadTuning is Shown {
  fn text(self) -> Text {
    "the settings don't allow the tuning from {@route.from} to {@route.to}"
  }
}

pub fn Tunings.new(settings: Settings) -> Tunings fails BadSettings {
  claim fails == (settings.problem() is not none)

  if settings.problem() is some(problem) { fail problem }
  Tunings { settings, learned: Map() }
}

pub fn Tunings.get(self, route: Route) -> Tuning { tuning_of(route, @learned, @settings) }

fn tuning_of(route: Route, learned: Map<Route, Tuning>, settings: Settings) -> Tuning {
  learned.get(route) else Tuning { margin: settings.margin, wait: settings.wait }
}

pub fn Tunings.restore(edit self, learned: Map<Route, Tuning>) fails BadTuning {
  claim fails == any route, _ in learned { not is_allowed(route, learned, @settings) }
  claim identical(@learned, if succeeds { learned } else { old @learned })

  for route, _ in learned {
    if not is_allowed(route, learned, @settings) { fail BadTuning { route } }
  }

  @learned = learned
}

// Forgets what this route has learned. The way back keeps its own, so if that's too low for the
// settings' margin, this route keeps as much of its margin as the pair's sum needs.
pub fn Tunings.reset(edit self, route: Route) {
  needed = @settings.min_margin_sum - @get(route.reversed()).margin
  if needed > @settings.margin {
    @learned[route] = Tuning { margin: needed, wait: @settings.wait }
  } else {
    @learned.swap_remove(route)
  }
}

// Makes a switch along this route harder, by one step or as far as the limits allow.
pub fn Tunings.raise(edit self, route: Route) {
  spec before = (old self).get(route)

  claim @get(route).margin == min(before.margin + @settings.margin_step, @settings.max_margin)
  claim @get(route).wait == min(before.wait + @settings.wait_step, @settings.max_wait)
  claim every other: Route { other == route or @get(other) == (old self).get(other) }

  Tuning { margin, wait } = @get(route)
  @learned[route] = Tuning {
    margin: Int(min(i128(margin) + @settings.margin_step, @settings.max_margin)),
    wait: min(wait + @settings.wait_step, @settings.max_wait),
  }
}

// Makes a switch along this route easier, by one step or as far as the limits allow. If the pair's
// margins would then add up to too little, the margin for the way back rises to make up for it.
pub fn Tunings.lower(edit self, route: Route) {
  require route.from != route.to

  spec before = (old self).get(route)
  spec back_before = (old self).get(route.reversed())

  claim @get(route).margin == max(before.margin - @settings.margin_step, lowest_margin(@settings))
  claim @get(route).wait == max(before.wait - @settings.wait_step, @settings.min_wait)
  claim @get(route.reversed()).wait == back_before.wait
  claim @get(route.reversed()).margin
    == max(back_before.margin, @settings.min_margin_sum - @get(route).margin)
  claim every other: Route {
    other == route or other == route.reversed() or @get(other) == (old self).get(other)
  }

  current = @get(route)
  back = @get(route.reversed())
  margin = Int(max(i128(current.margin) - @settings.margin_step, lowest_margin(@settings)))
  @learned[route] = Tuning {
    margin,
    wait: max(current.wait - @settings.wait_step, @settings.min_wait),
  }

  @learned[route.reversed()] = Tuning {
    margin: max(back.margin, @settings.min_margin_sum - margin),
    wait: back.wait,
  }
}

// Below this, the way back would need more than max_margin to keep up the pair's sum.
fn lowest_margin(settings: Settings) -> Int {
  require settings.problem() is none

  max(settings.min_margin, settings.min_margin_sum - settings.max_margin)
}

fn is_allowed(route: Route, learned: Map<Route, Tuning>, settings: Settings) -> Bool {
  Tuning { margin, wait } = tuning_of(route, learned, settings)
  back = tuning_of(route.reversed(), learned, settings)
  settings.min_margin <= margin <= settings.max_margin
    and settings.min_wait <= wait <= settings.max_wait
    and i128(margin) + back.margin >= settings.min_margin_sum
}
