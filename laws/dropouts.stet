// What a dropout must and mustn't teach a tuner, whatever came before it. Each law returns whether
// its rule held.

import /handover { Blame, Tuner }

// If a switch would be blamed after an outage of one length, it's blamed alike after any other.
pub fn no_outage_spares_a_switch(
  tuner: Tuner,
  ended_on: Text,
  one_time: Duration,
  another_time: Duration,
) -> Bool {
  require tuner.provider() is none

  claim if succeeds { result }

  blame = blame_on_connecting(tuner, one_time, ended_on) else return true
  blame.verdict == :late or blame_on_connecting(tuner, another_time, ended_on) == blame
}

fn blame_on_connecting(take tuner: Tuner, now: Duration, provider: Text) -> Blame? {
  tuner.connected(now, provider)?.blame
}
