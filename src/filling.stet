// Finds loads that fill a batch. Taking them in order while they fit isn't enough, since one early
// load can be in the way of several later ones that would fill it.

// The weights from `low` to `high`, in grams.
pub data Span { low: Int, high: Int }

fn Span.has(self, grams: Int) -> Bool { @low <= grams <= @high }

// Returns the positions of some weights whose total is within `goal`, or none if there's no such
// choice. Of all the choices, it's the one that favors the earliest weights, so put the most urgent
// first.
pub fn choose(weights: [Int], goal: Span) -> List<Int>? {
  // With the last n weights still to choose from, the goal can be reached from hopeful[n]. Spans
  // are as wide as the goal, so there are few of them unless that's very narrow.
  var hopeful: List<List<Span>> = [[goal]]
  for weight in reverse weights { hopeful.push(with_weight(hopeful[hopeful.size - 1], weight)) }
  if not hopeful[weights.size].any(span => span.has(0)) { return none }

  var chosen = List<Int>(), total = 0
  for position, weight in weights {
    if hopeful[weights.size - position - 1].any(span => span.has(total + weight)) {
      chosen.push(position)
      total += weight
    }
  }

  chosen
}

// Returns the totals that are in `spans`, or would be after adding `weight`.
fn with_weight(spans: [Span], weight: Int) -> List<Span> {
  lighter = spans.map(span => Span { low: span.low - weight, high: span.high - weight })
  var all = lighter.filter(span => span.high >= 0) + spans
  all.sort_by_int(span => span.low)

  var joined = List<Span>()
  for span in all {
    if edit joined.last() is some(last) and span.low <= last.high + 1 {
      last.high = max(last.high, span.high)
    } else {
      joined.push(span)
    }
  }

  joined
}
