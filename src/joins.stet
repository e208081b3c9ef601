// Which provider a disconnected device should try to join, given those that it has failed to.

import ./signals { Reading, Signals }

pub type Joins {
  // The provider that the latest scan named and what it read then, until that join fails.
  pub readonly trying: Reading?,

  // What each provider read when it was named for a join that failed.
  pub readonly failed: Map<Text, Int>,
}

pub fn Joins.new() -> Joins { Joins { trying: none, failed: Map() } }

// Names the highest provider that isn't passed over. If none is left, they all get another turn.
pub fn Joins.name_next(edit self, signals: Signals) -> Text? {
  claim @has_named(result, signals, old self)

  var best = signals.best_where(provider => not @passes_over(provider, signals))
  if best is none {
    @failed.clear()
    best = signals.best()
  }

  @trying = best.map(provider => Reading { provider, quality: signals.heard[provider].quality })
  best
}

pub fn Joins.note_failure(edit self) {
  if @trying.take() is some(tried) { @failed[tried.provider] = tried.quality }
}

fn Joins.passes_over(self, provider: Str, signals: Signals) -> Bool {
  @failed.get(provider) is some(was)
    and signals.quality(provider) is some(quality)
    and quality <= was
}

// Whether failed joins were forgotten just if they left nothing to name, and `best` is then the
// highest of the providers that have no failed join at a reading as high as their live one.
pub spec fn Joins.has_named(self, best: Text?, signals: Signals, before: Joins) -> Bool {
  was_any_left = any name, signal in signals.heard { before.is_open(name, signal.quality) }
  (if was_any_left { identical(@failed, before.failed) } else { @failed.is_empty() })
    and @trying?.provider == best
    and if @trying is some(top) {
      signals.quality(top.provider) == top.quality
        and @is_open(top.provider, top.quality)
        and every name, signal in signals.heard {
          if @is_open(name, signal.quality) { signal.quality <= top.quality }
        }
    } else {
      every name: Text { signals.quality(name) is none }
    }
}

spec fn Joins.is_open(self, provider: Text, quality: Int) -> Bool {
  if @failed.get(provider) is some(was) { quality > was }
}

// Whether the join that was being tried, if any, has been added to those that failed.
pub spec fn Joins.has_noted_failure(self, before: Joins) -> Bool {
  @trying is none and every name: Text {
    @failed.get(name)
      == if before.trying?.provider == name {
        before.trying?.quality
      } else {
        before.failed.get(name)
      }
  }
}
