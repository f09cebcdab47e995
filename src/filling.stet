// Finds loads that fill a batch. Taking them in order while they fit isn't enough, since one early
// load can be in the way of several later ones that would fill it.

// The weights from `low` to `high`, in grams.
pub data Span { low: Int, high: Int }

// Totals from which the goal can be reached, as long as the last `needs` weights are still to be
// chosen from. A list of these is sorted and has no overlaps. It stays short unless the goal is
// very narrow, and even then has at most one for each gram.
data Foothold { low: Int, high: Int, needs: Int }

// Returns the positions of some weights whose total is within `goal`, or none if there's no such
// choice. Of all the choices, it's the one that favors the earliest weights, so put the most urgent
// first.
pub fn choose(weights: [Int], goal: Span) -> List<Int>? {
  var footholds: List<Foothold> = [Foothold { low: goal.low, high: goal.high, needs: 0 }]
  for position, weight in reverse weights {
    footholds = widened(footholds, weight, weights.size - position)
  }

  if not can_finish(footholds, 0, weights.size) { return none }

  var chosen = List<Int>(), total = 0
  for position, weight in weights {
    if can_finish(footholds, total + weight, weights.size - position - 1) {
      chosen.push(position)
      total += weight
    }
  }

  chosen
}

fn can_finish(footholds: [Foothold], total: Int, weights_left: Int) -> Bool {
  found = footholds.get(footholds.partition_point(each => each.high < total)) else return false
  found.low <= total and found.needs <= weights_left
}

// Returns the known footholds, with a new one wherever adding `weight` leads from a gap to one.
fn widened(known: [Foothold], weight: Int, needs: Int) -> List<Foothold> {
  var all = List<Foothold>(), next = 0, done = -1  // `all` is complete for totals up to `done`.
  for target in known {
    end = target.high - weight
    while done < end {
      low = max(target.low - weight, done + 1)
      if known[next].low <= low {
        all.push(known[next])
        done = known[next].high
        next += 1
        continue
      }

      done = min(end, known[next].low - 1)
      if edit all.last() is some(last) and last.needs == needs and last.high + 1 == low {
        last.high = done
      } else {
        all.push(Foothold { low, high: done, needs })
      }
    }
  }

  all.extend(known[next..])
  all
}
