import ./blame { Evidence, Verdict }
import ./pauses { Pauses }
import ./settings { Settings }
import ./tunings { Route }

fn explain(settings: Settings, verdict: Verdict, evidence: Evidence, ended_on: Str) -> Text {
  var tunings = Tunings.new(settings), pauses = Pauses.new()
  blame = Blame { route: Route { from: "a", to: "b" }, verdict, evidence, ended_on }
  pause = pauses.begin_for(blame, is_spared: false, tunings, now: 0s)
  "{adjust(edit tunings, blame, pause)}"
}

expect explain(Settings {}, :early, :left_after(2s), "a")
  == "The switch from a to b was early: the device began to leave after only 2s, and ended up "
    + "on a. Its margin rose from 3 to 4, and its wait rose from 1s to 1.25s."

expect explain(Settings {}, :misdirected, :dropped_after(500ms), "c")
  == "The switch from a to b was misdirected: the connection dropped after 500ms, and came back "
    + "on c. Its margin rose from 3 to 4, and its wait rose from 1s to 1.25s."

expect explain(Settings { max_margin: 3 }, :early, :not_completed, "a")
  == "The switch from a to b was early: it never completed, and the device ended up on a. "
    + "Its margin stays at 3, as far as the settings allow, and its wait rose from 1s to 1.25s. "
    + "This route is now paused for 60s."

expect explain(Settings { margin: 1 }, :late, :dropped_first, "b")
  == "The switch from a to b was late: the connection dropped first, and came back on b. "
    + "Its margin fell from 1 to 0, and its wait fell from 1s to 750ms. "
    + "The margin for the way back rose from 1 to 2, to prevent bouncing."
