import tasks

test "a load that's in the way is passed over" {
  expect choose([600, 500, 450], Span { low: 900, high: 1000 }) == [1, 2]
}

test "more than enough fruit may still fill no batch" {
  expect choose([600, 600, 600], Span { low: 900, high: 1000 }) is none
}

test "a batch that's full already is topped up" {
  expect choose([900, 200, 60, 60], Span { low: 900, high: 1000 }) == [0, 2]
}

type Grams = Int where 1 <= it <= 40
type FewWeights = List<Grams> where it.size <= 9

// Tries every choice, with the first weight as the highest bit, from all of them down to none.
fn choose_slowly(weights: [Int], goal: Span) -> List<Int>? {
  for bits in reverse 0..(1 << weights.size) {
    positions =
      List.filled_by(weights.size, i => i).filter(i => ((bits >> (weights.size - 1 - i)) & 1) == 1)
    if goal.low <= positions.sum(i => weights[i]) <= goal.high { return positions }
  }

  none
}

test "matches a search of every choice" (few: FewWeights, high: u8, slack: u8) {
  weights = few.map(grams => Int(grams))
  goal = Span { low: Int(high) % 100 - Int(slack) % 8, high: Int(high) % 100 }
  expect choose(weights, goal) == choose_slowly(weights, goal)
}

// Every total is even and the goal is odd, so no two footholds ever join.
test "a goal of one exact gram takes little memory" {
  weights = List.filled_by(200, i => 2 * (1000 + i * 7919 % 9000))
  limits = tasks.Limits { memory: 32 << 20 }
  expect tasks.isolated(limits: limits, () => choose(weights, Span { low: 200_001, high: 200_001 }))
    is none
}
