import ./loads { Kilograms }
import ./samples { load }

fn shares(weights: [Kilograms], oil: Litres) -> List<Thousandths> {
  share_out(1, weights.map(weight => load("a", weight)), oil).map(receipt => receipt.share)
}

test "shares follow weight" {
  expect shares([100, 300, 600], 180) == [18, 54, 108]
  expect shares([0.001, 999_999.999], 1_000_000) == [0.001, 999_999.999]
  expect shares([100, 300], 0) == [0, 0]
}

test "an odd millilitre goes to whoever rounding cost the most, and then to the earlier load" {
  expect shares([100, 200], 1) == [0.333, 0.667]
  expect shares([100, 100, 100], 1) == [0.334, 0.333, 0.333]
}

test "a heavier load never gets less oil" (first: Kilograms, others: List<Kilograms>, oil: Litres) {
  receipts = share_out(1, ([first] + others).map(weight => load("a", weight)), oil)
  for a in receipts {
    expect receipts.all(b => b.load.weight <= a.load.weight or b.share >= a.share)
  }
}

test "a receipt shows how its share came about" {
  expect share_out(7, [load("n1", 250.5), load("n2", 700)], 171.2)[0].printed() == """
    ticket  n1
    grower  Amina
    olives  250.500 kg of picholine, not organic
    batch   7, which made 171.200 L from 950.500 kg
    share   45.119 L
    """
}
