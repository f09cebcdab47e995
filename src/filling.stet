// Finds loads that fill a batch. Taking them in order while they fit isn't enough, since one early
// load can be in the way of several later ones that would fill it.

// The weights from `low` to `high`, in grams.
pub data Span { low: Int, high: Int }

// Totals from which the goal can be reached, as long as the last `needs` weights are still to be
// chosen from. A list of these is sorted and has no overlaps. It stays short unless the goal is
// very narrow, and even then has at most one for each gram.
data Foothold { low: Int, high: Int, needs: Int }

// Whether adding some of the weights to `total` brings it within `goal`, by trying every choice.
pub spec fn can_reach(weights: [Int], total: Int, goal: Span) -> Bool {
  claim if result and (every weight in weights { weight > 0 }) { total <= goal.high }

  if weights.size == 0 { return goal.low <= total <= goal.high }
  can_reach(weights[1..], total + weights[0], goal) or can_reach(weights[1..], total, goal)
}

// Returns the positions of some weights whose total is within `goal`, or none if there's no such
// choice. Of all the choices, it's the one that favors the earliest weights, so put the most urgent
// first.
pub fn choose(weights: [Int], goal: Span) -> List<Int>? {
  proved require every weight in weights { weight > 0 }
  proved require goal.low <= goal.high and goal.high >= 0
  claim (result is not none) == can_reach(weights, 0, goal)
  claim if result is some(chosen) {
    is_selection(chosen, weights.size) and goal.low <= total_of(chosen, weights) <= goal.high
  }

  var footholds: List<Foothold> = [Foothold { low: goal.low, high: goal.high, needs: 0 }]
  for position, weight in reverse weights {
    // For each tail of the weights that's been seen, they cover just the totals that it can finish.
    invariant every from in position..=weights.size {
      every total: Int {
        if total >= 0 {
          covers(footholds, total, weights.size - from) == can_reach(weights[from..], total, goal)
        }
      }
    }

    footholds = widened(footholds, weight, weights.size - position)
  }

  if not can_finish(footholds, 0, weights.size) { return none }

  var chosen = List<Int>(), total = 0
  for position, weight in weights {
    invariant is_selection(chosen, position) and total == total_of(chosen, weights) >= 0
    invariant can_reach(weights[position..], total, goal)

    if can_finish(footholds, total + weight, weights.size - position - 1) {
      chosen.push(position)
      total += weight
    }
  }

  chosen
}

// These are different positions below `count`, in order.
pub spec fn is_selection(positions: [Int], count: Int) -> Bool {
  every i, position in positions {
    0 <= position < count and every j in 0..i { positions[j] < position }
  }
}

pub spec fn total_of(positions: [Int], weights: [Int]) -> Int {
  positions.sum(position => weights.get(position) else 0)
}

spec fn is_ordered(footholds: [Foothold]) -> Bool {
  every i, each in footholds {
    each.low <= each.high and each.high >= 0 and every j in 0..i { footholds[j].high < each.low }
  }
}

spec fn covers(footholds: [Foothold], total: Int, weights_left: Int) -> Bool {
  any each in footholds {
    each.low <= total <= each.high and each.needs <= weights_left
  }
}

// What has to be covered once `weight` can be chosen too.
spec fn covers_with(known: [Foothold], weight: Int, needs: Int, total: Int, left: Int) -> Bool {
  covers(known, total, left) or (left >= needs and covers(known, total + weight, needs))
}

fn can_finish(footholds: [Foothold], total: Int, weights_left: Int) -> Bool {
  proved require is_ordered(footholds)
  claim result == covers(footholds, total, weights_left)

  found = footholds.get(footholds.partition_point(each => each.high < total)) else return false
  found.low <= total and found.needs <= weights_left
}

// Returns the known footholds, with a new one wherever adding `weight` leads from a gap to one.
fn widened(known: [Foothold], weight: Int, needs: Int) -> List<Foothold> {
  proved require is_ordered(known) and weight > 0
  proved require every each in known { each.needs < needs }
  claim is_ordered(result)
  claim every each in result { each.needs <= needs }
  claim every total: Int {
    every left: Int {
      if total >= 0 {
        covers(result, total, left) == covers_with(known, weight, needs, total, left)
      }
    }
  }

  var all = List<Foothold>(), next = 0, done = -1  // `all` is complete for totals up to `done`.
  for at, target in known {
    invariant is_merged(all, known, weight, needs, next, done)
    invariant every i in 0..at { known[i].high - weight <= done }

    end = target.high - weight
    while done < end {
      low = max(target.low - weight, done + 1)
      if known[next].low <= low {
        all.push(known[next])
        done = known[next].high
        next += 1
        continue
      }

      done = min(end, known[next].low - 1)
      if edit all.last() is some(last) and last.needs == needs and last.high + 1 == low {
        last.high = done
      } else {
        all.push(Foothold { low, high: done, needs })
      }
    }
  }

  all.extend(known[next..])
  all
}

// `all` has the first `next` known footholds, and is right for every total up to `done`.
spec fn is_merged(
  all: [Foothold],
  known: [Foothold],
  weight: Int,
  needs: Int,
  next: Int,
  done: Int,
) -> Bool {
  0 <= next <= known.size
    and done >= -1
    and is_ordered(all)
    and (every each in all { each.high <= done and each.needs <= needs })
    and (every i in 0..next { known[i].high <= done })
    and (every i in next..known.size { known[i].low > done or (done == -1 and all.size == 0) })
    and every total in 0..=done {
      every left: Int {
        covers(all, total, left) == covers_with(known, weight, needs, total, left)
      }
    }
}
